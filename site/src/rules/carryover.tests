// What loading another file must and mustn't do to the clerk's decisions.
import random
import time
import ./cases { open_cases }
import ./decisions { Pairing }
import ./doubts { Doubt }
import ./fixtures {
  accept, amend, book_of, carried_to, pair_first, stray, visit, void, weight_from,
}
import ./histories { made_up_book }
import ./tickets { StrayExit }

test "a decision carries over to another file only if its records are unchanged" {
  accept = Decision.accept([Acceptance { ticket: "2", weight: 10_000, settled: :load }])
  dated = Decision.date_weight(weight_from(3, none, 31_000))
  tickets = [visit(1), visit(2), visit(3)]
  book = book_of(tickets, strays: [stray(1, 31_000)], decisions: [pair_first, accept, dated])
  expect carried_to(book, Month(tickets + [visit(4)], [stray(1, 31_000)])) == book.decisions
  expect carried_to(book, Month(tickets, [stray(1, 32_000)])) == [accept, dated]
  expect carried_to(book, Month([1, 2, 3].map(day => visit(day, loaded: 45_000)), [
    stray(1, 31_000),
  ])).is_empty()
}

test "a new empty weight is lost if any ticket in its dates has changed or gone" {
  dated = Decision.date_weight(weight_from(2, none, 33_000))
  book = book_of([visit(1), visit(2), visit(3)], decisions: [dated])
  expect carried_to(book, Month([visit(1, stored: 34_000), visit(2), visit(3)], [])) == [dated]

  // The scale house has mended a figure, which the clerk's older weight mustn't override.
  expect carried_to(book, Month([visit(1), visit(2), visit(3, stored: 34_000)], [])) == []

  // The next period's file begins with the last ticket of this one.
  expect carried_to(book, Month([visit(3), visit(4), visit(5)], [])) == []
}

test "a new empty weight doesn't carry into next month, though that file has all of its tickets" {
  book = book_of([visit(30), visit(31)], decisions: [:date_weight(weight_from(31, none, 33_000))])
  april = Ticket { ..visit(1), date: time.Date.of(2026, 4, 1) else panic("not a day") }
  expect carried_to(book, Month([visit(31), april], [])) == []
}

test "a new empty weight reaches an added ticket only if it has the same figure and hauler" {
  // Older saved work has no hauler, so only that could reach Birch.
  hauler: Text? = each(some("Acme"), none)
  dated = DatedWeight { ..weight_from(1, none, 33_000), hauler }
  book = book_of([visit(1)], decisions: [:date_weight(dated)])
  (added, is_kept) = each(
    (visit(2), true),
    (visit(2, stored: 28_000), false),
    (Ticket { ..visit(2), hauler: "Birch" }, hauler is not none),
    (visit(2, exit: 28_000, stored: 28_000), true),
    (visit(2, stored: none), true),
    (Ticket { ..visit(2, stored: 28_000), vehicle: "T-11" }, true),
  )
  expect (carried_to(book, Month([visit(1), added], [])) == book.decisions) == is_kept
}

test "losing a weight to another file is like taking it back, so an older one applies again" {
  book = book_of([visit(1), visit(2)], decisions: [
    :date_weight(weight_from(1, 1, 31_000)),
    :date_weight(weight_from(1, 2, 33_000)),
  ])
  next = Month([visit(1), visit(2, loaded: 41_000)], [])
  expect carried_to(book, next) == book.decisions_without(1)
  expect Book(Frozen.of(next), carried_to(book, next)).ledger.bill(visit(1))?.weight == 9000
}

test "another file keeps an amendment or a void just when its ticket, as recorded, is unchanged" {
  made = each(amend("1", loaded: 41_000), void("1"))
  book = book_of([visit(1), visit(2)], decisions: [made])
  expect carried_to(book, Month([visit(1), visit(2, loaded: 41_000)], [])) == [made]
  expect carried_to(book, Month([visit(1, loaded: 41_000), visit(2)], [])) == []
  expect carried_to(book, Month([visit(2)], [])) == []
}

fn doubt_about(book: Book, ticket: Ticket) -> Doubt? {
  open_cases(book).first_where(case => case.has(ticket.number))?.doubt
}

// These doubts, and none at all, show that no stray fits and that no exits contradict the figure.
fn has_no_evidence(doubt: Doubt?) -> Bool {
  doubt is none or doubt is some(:no_empty_weight | :skipped_exit(_, _))
}

fn with_all_accepted(take book: Book) -> Book {
  for ticket in copy book.month.tickets { _ = book.decide(accept(book, [ticket])) }
  book
}

test "a fuller export reopens the accepted tickets that it has new evidence about" {
  seed = each(0..2000)
  var rng = random.new(seed)
  next = made_up_book(seed).month
  earlier = book_of(
    next.tickets.filter(it => it.exit is none or rng.chance(0.5)),
    strays: next.strays.filter(_ => rng.chance(0.5)),
  )
  after = Book(next, carried_to(with_all_accepted(earlier), next.value))

  // Accepting an impossible load makes its exit count, so all three books have to have done that.
  weighed = earlier.month.tickets.filter(it => it.exit is not none).map(it => accept(earlier, [it]))
  (before, fresh) = (Book(earlier.month, weighed), Book(next, weighed))

  for ticket in earlier.month.tickets {
    doubt = doubt_about(fresh, ticket)
    if has_no_evidence(doubt) { expect after.is_accepted(ticket) }
    is_new = match doubt else continue {
      :stray_fits(best) => earlier.month.strays.all(it => it.weighing() != best.exit.weighing())
      :weighs_differently(_) | :weighed_later(_) | :weighed_around(_) | :figure_recurs(_) =>
        has_no_evidence(doubt_about(before, ticket))
      else => false
    }

    if is_new { expect doubt_about(after, ticket) == doubt }
  }
}

test "a file with the same evidence reopens nothing, even with strays under new numbers" {
  book = with_all_accepted(made_up_book(each(0..2000)))
  repeats = book.month.strays.map(it => StrayExit { ..it, number: "new {it.number}" })
  kept = carried_to(book, Month(book.month.tickets, book.month.strays + repeats))
  expect kept.filter(it => it is :accept(_)) == book.decisions.filter(it => it is :accept(_))
}

test "an added stray loses the whole acceptance, if it fits one of its tickets and is new" {
  tickets = [visit(1, stored: none), visit(2, stored: none)]
  (old_strays, added, is_kept) = each(
    (List<StrayExit>(), stray(2, 30_000), false),
    (List<StrayExit>(), stray(2, 30_000, vehicle: "Z-9"), true),
    (List<StrayExit>(), stray(3, 30_000), true),
    (List.filled(1, stray(2, 30_000)), StrayExit { ..stray(2, 30_000), number: "Y" }, true),
    (List.filled(1, stray(2, 30_000)), stray(2, 30_020), false),
    (List.filled(1, stray(2, 30_000, vehicle: "")), stray(2, 30_000), false),
  )
  var book = book_of(tickets, strays: old_strays)
  expect book.decide(accept(book, tickets))
  expect carried_to(book, Month(tickets, [added])).is_empty() != is_kept
}

test "a new stray reopens a ticket though an old one fits it better" {
  var book = book_of([visit(1)], strays: [stray(1, 30_000)])
  expect book.decide(accept(book, [visit(1)]))
  added = StrayExit { ..stray(1, 30_100, vehicle: ""), number: "Y" }
  expect carried_to(book, Month([visit(1)], [stray(1, 30_000), added])) == []
}

test "a file's new exits reopen an impossible load, but no figure that was contradicted already" {
  heavy = visit(2, stored: 43_000)
  (first, last) = (visit(1, exit: 30_000), visit(3, exit: 30_000))
  is_known = each(true, false)
  var book = book_of(if is_known { [first, heavy, last] } else { List.filled(1, first) + [heavy] })
  expect book.decide(accept(book, [heavy]))
  next = Month([first, heavy, last, visit(4, exit: 30_000)], [])
  expect carried_to(book, next).is_empty() != is_known
}

test "a paired exit isn't new evidence when the next file puts it on its ticket" {
  var book = book_of([visit(1), visit(2)], strays: [stray(1, 33_000)])
  expect book.decide(:pair(Pairing { ticket: "1", exit: "X1" }))
  expect book.decide(accept(book, [visit(2)]))
  expect carried_to(book, Month([visit(1, exit: 33_000), visit(2)], [])) == book.decisions[1..]
}

test "an old exit isn't new evidence when the next file loses the weight that answered it" {
  var book = book_of([visit(1, exit: 33_000), visit(2), visit(3)])
  expect book.decide(accept(book, [visit(2)]))
  expect book.decide(:date_weight(weight_from(2, none, 33_000)))
  next = Month([visit(1, exit: 33_000), visit(2), visit(3, loaded: 41_000)], [])
  expect carried_to(book, next) == book.decisions[..1]
}
