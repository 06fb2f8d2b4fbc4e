// What amending and voiding must and mustn't do, to the ticket and to the others.
import random
import ./book { Book, Obstacle }
import ./cases { open_cases }
import ./decisions { Decision, Pairing }
import ./doubts { Doubt }
import ./exits { tickets_with_like_exit }
import ./fixtures {
  accept, amend, at, book_of, carried_to, pair_first, stray, visit, void, weight_from,
}
import ./histories { amended_book, any_decision, made_up_book }
import ./ledger { DatedWeight }
import ./matches { Match, Sightings, matches_for }
import ./month { Month }
import ./older_work { dropped_pairings }
import ./saved_work { as_saved }
import ./tickets { Pounds, StrayExit, Ticket, Usd }

fn billed(book: Book) -> List<Int?> {
  book.month.tickets.map(ticket => book.ledger.bill(ticket).map(bill => Int(bill.weight)))
}

fn without(book: Book, index: Size) -> Book { Book(book.month, book.decisions_without(index)) }

test "nothing accepts, amends, pairs, reprices or voids a void ticket" {
  var book = book_of([visit(1), visit(2)], strays: [stray(1, 31_000)])
  expect book.decide(void("1"))
  expect not book.decide(accept(book, [visit(2), visit(1)]))
  expect not book.decide(pair_first) and not book.decide(void("1")) and not book.decide(void("9"))
  expect not book.decide(amend("1", loaded: 41_000))
  expect book.decide(:date_weight(weight_from(1, none, 33_000)))
  expect billed(book) == [none, 7000] and open_cases(book) == []
  expect billed(without(book, 0)) == [7000, 7000]
}

// Ticket 1 was paired with exit X1, which Y repeats, and then voided. Ticket 1b is its double.
fn with_freed_exit() -> Book {
  var book = book_of([visit(1), Ticket { ..visit(1), number: "1b" }], strays: [
    stray(1, 31_000),
    StrayExit { ..stray(1, 31_000), number: "Y" },
  ])
  expect book.decide(pair_first) and book.decide(void("1"))
  book
}

test "a void ticket's paired exit is free, and bills it again once the void is taken back" {
  var book = with_freed_exit()
  expect billed(book) == [none, 10_000] and billed(without(book, 1)) == [9000, 10_000]
  expect book.decide(:pair(Pairing { ticket: "1b", exit: each("X1", "Y") }))
  expect billed(book) == [none, 9000] and billed(without(book, 0)) == [none, 9000]
  expect Book(book.month, book.decisions).decisions == book.decisions
  expect dropped_pairings(as_saved(book.decisions), book, []) == []
}

test "a void can't be taken back while its exit serves another visit" {
  var book = with_freed_exit()
  rival = Pairing { ticket: "1b", exit: each("X1", "Y") }
  expect book.decide(:pair(rival))
  expect without(book, 1) fails Obstacle { pairing: rival, harm: :two_visits }
  expect billed(without(without(book, 2), 1)) == [9000, 10_000]
  expect billed(without(without(book, 0), 0)) == [10_000, 9000]
}

test "of two void tickets that were paired with one exit, either can come back, but not both" {
  var book = with_freed_exit()
  expect book.decide(:pair(Pairing { ticket: "1b", exit: each("X1", "Y") }))
  expect book.decide(void("1b")) and billed(without(book, 3)) == [none, 9000]

  // No void now comes between the two pairings, and both are kept.
  book = without(book, 1)
  expect book.decisions.size == 3 and billed(book) == [9000, none]
  expect dropped_pairings(as_saved(book.decisions), book, []) == []
  expect without(book, 2) fails Obstacle { pairing: Pairing { ticket: "1", exit: "X1" }, .. }
  expect book.decide(void("1")) and billed(without(book, 2)) == [none, 9000]
}

test "a freed exit can be retyped as another ticket's own, and then doesn't come back" {
  tickets = [visit(1), Ticket { ..visit(1, exit: 3000), number: "X1" }]
  var book = book_of(tickets, strays: [stray(1, 30_000)], decisions: [pair_first, void("1")])
  expect book.decide(amend("X1", exit: 30_000))
  expect Book(book.month, book.decisions).decisions.size == 3
  expect without(book, 1) fails Obstacle { harm: :own_exit, .. }
  expect billed(without(without(book, 2), 1)) == [10_000, 37_000]
}

test "a replay sets aside only a pairing that its ticket could have had" {
  strays = [
    stray(1, 31_000),
    stray(2, 31_000),
    StrayExit { ..stray(1, 40_000), number: "Y" },
    StrayExit { ..stray(1, 32_000), number: "Z" },
  ]
  with_exit = ["X2", "Y", "X1", "Z"].map(exit => Decision.pair(Pairing { ticket: "1", exit }))
  expect book_of(
    [visit(1)],
    strays: strays,
    decisions: with_exit + [void("1"), void("1")],
  ).decisions == [pair_first, void("1")]
  expect book_of([visit(1)], strays: strays, decisions: [void("1"), pair_first]).decisions
    == [void("1")]
}

test "an amendment has to change a weight, and can't add or remove an exit" {
  var book = book_of([visit(1), visit(2, exit: 3000)])
  for refused in [amend("1"), amend("1", exit: 30_000), amend("2"), amend("9", loaded: 41_000)] {
    expect not book.decide(refused)
  }

  expect book.decide(amend("2", exit: 31_000)) and not book.decide(amend("2", exit: 31_000))
  expect book.ledger.bill(book.month.tickets[1])?.empty.source == :own_exit
  expect billed(book) == [10_000, 9000]
}

test "the latest amendment counts whole, and taking any back leaves the others" {
  made: List<Decision> = [
    amend("1", loaded: 41_000, exit: 30_000),
    amend("1", exit: 32_000),
    amend("1", loaded: 41_000, exit: 30_000),
  ]
  book = book_of([visit(1, exit: 30_000)], decisions: made)
  expect billed(book) == [11_000] and billed(without(book, 2)) == [8000]
  expect without(book, 1).decisions == [made[0], made[2]]
}

test "an accepted ticket is judged afresh once it's amended, though it's billed the same" {
  var book = book_of([visit(1, exit: 40_000)])
  expect book.decide(accept(book, [book.month.tickets[0]])) and open_cases(book) == []
  expect book.decide(amend("1", loaded: 30_000, exit: 30_000)) and open_cases(book).size == 1
  expect open_cases(without(book, 1)) == []
}

test "a paired exit stays lighter than the loaded truck, even while its ticket is void" {
  var book = book_of([visit(1, loaded: 4000)], strays: [stray(1, 31_000)])
  expect not book.decide(pair_first)
  expect book.decide(amend("1")) and book.decide(pair_first)
  expect not book.decide(amend("1", loaded: 31_000))
  if each(false, true) { expect book.decide(void("1")) }
  expect without(book, 0) fails Obstacle { harm: :too_heavy, .. }
}

test "a pairing outlasts the amendment that let it be made, if a later one allows it too" {
  made: List<Decision> = [amend("1"), pair_first, amend("1", loaded: 31_001)]
  book = without(book_of([visit(1, loaded: 4000)], strays: [stray(1, 31_000)], decisions: made), 0)
  expect book.decisions == made[1..] and billed(book) == [1]
  expect carried_to(book, book.month.value) == made[1..]
}

test "a stray that a ticket's exit is retyped as serves no second visit" {
  tickets = [visit(1), Ticket { ..visit(1, exit: 3000), number: "X1" }]
  var book = book_of(tickets, strays: [stray(1, 30_000)])
  expect book.decide(amend("X1", exit: 30_000)) and not book.decide(pair_first)
  expect book.decide(amend("X1", exit: 30_020)) and book.decide(pair_first)
  expect not book.decide(amend("X1", exit: 30_000))
  expect without(book, 1) fails Obstacle { harm: :own_exit, .. }
}

test "a line is a ticket's own exit, recorded or retyped, just within 24 hours on either side" {
  (day, clock, is_own) = each(
    (1, at(9), false),
    (9, at(9).plus(-1s), false),
    (9, at(9), true),
    (10, at(9), true),
    (11, at(9), true),
    (11, at(9).plus(1s), false),
  )
  exit = StrayExit { ..stray(day, 30_000), number: "10", time: clock }
  other = Ticket { ..visit(day), number: "other", time: at(8) }
  pairing = Decision.pair(Pairing { ticket: "other", exit: "10" })
  expect book_of([visit(10, exit: 30_000), other], strays: [exit], decisions: [pairing]).decisions
      .is_empty()
    == is_own

  // Whichever comes second is refused, and only then.
  retyping = amend("10", exit: 30_000)
  (first, second) = each((pairing, retyping), (retyping, pairing))
  var book = book_of([visit(10, exit: 3000), other], strays: [exit])
  expect book.decide(first) and book.decide(second) != is_own
  expect Book(book.month, book.decisions).decisions == book.decisions
}

test "only a ticket with no exit and no stored figure takes an estimate" {
  var book = book_of([visit(1), visit(2, exit: 30_000, stored: none), visit(3, stored: none)])
  expect not book.decide(amend("1", estimate: 31_000))
  expect not book.decide(amend("2", exit: 30_000, estimate: 31_000))
  expect book.decide(amend("3", estimate: 31_000)) and billed(book) == [10_000, 10_000, 9000]
}

test "a new empty weight doesn't reach an estimate, and a paired exit beats it" {
  var book = book_of([visit(1, stored: none)], strays: [stray(1, 33_000)])
  expect book.decide(amend("1", estimate: 31_000))
  expect book.decide(:date_weight(weight_from(1, none, 32_000))) and billed(book) == [9000]
  expect book.decide(pair_first) and billed(book) == [7000]
  expect billed(without(book, 2)) == [9000]
}

test "an estimated ticket is queued only for a stray that seems to fit, or an impossible load" {
  (estimate, strays, expected) = each<(Pounds, List<StrayExit>, Str)>(
    (25_000, [], ""),
    (25_000, [stray(4, 25_000, vehicle: "")], ""),
    (25_000, [stray(4, 30_000, vehicle: "")], "missing_exit"),
    (40_000, [], "impossible"),
    (3000, [], "impossible"),
  )
  tickets = [1, 2, 3].map(day => visit(day, exit: 30_000)) + [visit(4, stored: none)]
  book = book_of(tickets, strays: strays, decisions: [amend("4", estimate: estimate)])
  expect open_cases(book).map(case => case.doubt.kind.name).join(" ") == expected
}

// Each offer, with the tickets whose exits it may repeat.
fn offers(book: Book, ticket: Ticket) -> List<(Match, List<Text>)> {
  matches_for(book, ticket, Sightings(book.history(ticket.truck()))).map(offer => {
    alike = tickets_with_like_exit(offer.exit, book.month.value, book.ledger)
    (offer, alike.map(it => it.number))
  })
}

test "the other tickets are judged as if the void ones weren't in the file, paired or not" {
  seed = each(0..3000)
  var rng = random.new(seed)
  month = made_up_book(seed).month
  voided = month.tickets.filter(_ => rng.chance(0.3))
  var book = Book(month, [])
  if each(false, true) {
    for ticket in voided {
      for exit in month.strays {
        _ = book.decide(:pair(Pairing { ticket: ticket.number, exit: exit.number }))
      }
    }
  }

  for ticket in voided { expect book.decide(void(ticket.number)) }
  plain = book_of(month.tickets.filter(it => not voided.has(it)), strays: month.strays)

  // Cases of one kind and time come in no set order.
  expect open_cases(book).sorted_by(it => it.ticket().number)
    == open_cases(plain).sorted_by(it => it.ticket().number)
  for ticket in plain.month.tickets { expect offers(book, ticket) == offers(plain, ticket) }
}

// All that the clerk is told of each case.
fn findings(book: Book) -> List<(Doubt, Usd?, DatedWeight?, List<Text>)> {
  open_cases(book).map(case => {
    proposal = case.proposal(book.history(case.ticket().truck()))
    (case.doubt, case.at_stake(), proposal, case.visits.map(it => it.ticket.number))
  })
}

test "an amended month is judged as if the scale house had recorded it so" {
  seed = each(0..3000)
  var rng = random.new(seed)
  right = made_up_book(seed).month
  var wrong = copy right.tickets, made = List<Decision>()
  for edit ticket in wrong {
    if rng.chance(0.7) { continue }
    made.push(amend(ticket.number, loaded: ticket.loaded, exit: ticket.exit))
    ticket.loaded = 1 + rng.below(99_000)
    if ticket.exit is not none { ticket.exit = 1 + rng.below(20_000) }
  }

  (book, plain) = (book_of(wrong, strays: right.strays, decisions: made), Book(right, []))
  expect billed(book) == billed(plain) and findings(book) == findings(plain)
  for index, ticket in wrong {
    expect offers(book, ticket) == offers(plain, right.tickets[index])
  }
}

test "an estimate changes no other ticket's case, and no offer" {
  seed = each(0..3000)
  var rng = random.new(seed)
  month = made_up_book(seed).month
  tickets =
    month.tickets.map(it => if rng.chance(0.2) { Ticket { ..it, stored: none } } else { it })
  ticket = tickets.last_where(lacks_empty_weight) else return
  before = book_of(tickets, strays: month.strays)
  var after = copy before
  expect after.decide(
    amend(ticket.number, loaded: ticket.loaded, estimate: 12_000 + rng.below(22_000))
  )

  expect open_cases(after).filter(it => not it.has(ticket.number))
    == open_cases(before).filter(it => not it.has(ticket.number))
  for other in tickets { expect offers(after, other) == offers(before, other) }
}

// The billed weight as a clerk would work it out with a pencil, straight from her decisions.
fn penciled(ticket: Ticket, decisions: [Decision], month: Month) -> Int? {
  var loaded = ticket.loaded, exit = ticket.exit, figure = ticket.stored
  var paired: Pounds? = none, estimate: Pounds? = none
  for decision in decisions {
    match decision {
      :void(it) if it.ticket == ticket.number => return none
      :amend(it) if it.ticket == ticket.number =>
        (loaded, exit, estimate) = (it.weights.loaded, it.weights.exit, it.weights.estimate)
      :pair(it) if it.ticket == ticket.number => paired = month.stray(it.exit)?.weight
      :date_weight(it) if it.covers(ticket) and figure is not none => figure = it.weight
      else => {}
    }
  }

  loaded - (exit else paired else figure else try estimate)
}

test "any run of deciding and taking back loses no decision, and bills as a pencil would" {
  seed = each(0..2000)
  var rng = random.new(seed), book = amended_book(seed)
  var made = copy book.decisions
  for _ in 0..20 {
    if rng.chance(0.7) or made.is_empty() {
      decision = any_decision(edit rng, book)
      if book.decide(decision) { made.push(decision) }
    } else {
      index = rng.below(made.size)
      book = without(book, index) catch obstacle {
        expect made[index] is :amend(_) | :void(_) and made.has(:pair(obstacle.pairing))
        continue
      }

      _ = made.remove(index)
    }

    expect book.decisions == made and Book(book.month, made).decisions == made
    expect billed(book) == book.month.tickets.map(it => penciled(it, made, book.month.value))
    for ticket in book.month.tickets {
      if book.ledger.bill(ticket) is some(bill) and bill.empty.source == :paired_exit {
        expect bill.weight > 0
      }
    }
  }
}

// The weight of each exit that bills a ticket, straight from the decisions.
fn exits_in_use(decisions: [Decision], month: Month) -> List<Pounds> {
  decisions.filter_map(decision => {
    :pair(it) = decision else return none
    if decisions.has(void(it.ticket)) { none } else { month.stray(it.exit)?.weight }
  })
}

test "as three tickets vie for two weighings, just what would use one twice is refused" {
  var rng = random.new(each(0..1000)), made = List<Decision>()
  tickets = ["1", "2", "3"].map(number => Ticket { ..visit(1), number })
  exit = stray(1, 31_000)
  strays = [
    exit,
    StrayExit { ..exit, number: "Y" },
    StrayExit { ..exit, number: "Z", weight: 32_000 },
  ]
  var book = book_of(tickets, strays: strays)
  month = copy book.month
  for _ in 0..40 {
    var next = copy made
    if rng.chance(0.4) and not made.is_empty() {
      index = rng.below(made.size)
      _ = next.remove(index)
      book = without(book, index) catch _ { book }
    } else {
      ticket = tickets[rng.below(3)].number
      pairing = Decision.pair(Pairing { ticket, exit: strays[rng.below(3)].number })
      decision = if rng.chance(0.4) { void(ticket) } else { pairing }
      _ = book.decide(decision)
      is_paired = made.any(it => it is :pair(other) and other.ticket == ticket)
      if not made.has(void(ticket)) and not (is_paired and decision == pairing) {
        next.push(decision)
      }
    }

    used = exits_in_use(next, month.value)
    if Set.of(used).size == used.size { made = next }
    expect book.decisions == made and Book(month, made).decisions == made
    expect carried_to(book, month.value) == made
      and dropped_pairings(as_saved(made), book, []) == []
    expect billed(book) == tickets.map(it => penciled(it, made, month.value))

    plain =
      Book(month, made.filter(it => not (it is :pair(other) and made.has(void(other.ticket)))))
    for ticket in tickets { expect offers(book, ticket) == offers(plain, ticket) }
  }
}
