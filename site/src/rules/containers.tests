import ./fixtures { book_of, march, t_10, visit }

test "a spell lasts until an exit disagrees with it" {
  tickets = [
    visit(1),
    visit(2, exit: 30_100),
    visit(3),
    visit(4, exit: 33_200),
    visit(5, exit: 32_900),
    visit(6, exit: 33_000),
    visit(7),
  ]
  expect spells(book_of(tickets).history(t_10)) == [
    Spell {
      start: 0,
      end: 3,
      weight: 30_100,
      exits: 1,
      first_weighed: march(2),
      weighed_before: none,
    },
    Spell {
      start: 3,
      end: 7,
      weight: 33_000,
      exits: 3,
      first_weighed: march(4),
      weighed_before: march(2),
    },
  ]
}

const steady: List<Int> = [10_200, 9800, 10_000, 10_300, 9700]

expect find_shift(steady + steady.map(load => load + 3000)) == 5
expect shift_between(steady, steady.map(load => load + 3000)) == 3000

expect find_shift(steady + steady + steady.map(load => load - 2010)) == 10
expect shift_between(steady + steady, steady.map(load => load - 2010)) == -2020

test "a step that's small, brief or lost in the scatter isn't a shift" {
  expect find_shift(steady + steady.map(load => load + 1400)) is none
  expect find_shift(steady + [13_000, 13_000, 13_000, 13_000]) is none
  expect find_shift([4000, 16_000, 9000, 14_000, 7000, 18_000, 6000, 15_000, 9000, 17_000]) is none
  expect find_shift([]) is none
}
