// Makes up a month from a seed. Each month has habits of its own, since a doubt such as a step in
// the loads needs a long, quiet run. The numbers cluster on both sides of the limits in README.md.
import random { Rng }
import time
import ./book { Book }
import ./decisions { Decision, Pairing }
import ./fixtures { accept, amend, at, book_of, march, visit, void }
import ./ledger { DatedWeight }
import ./tickets { Pounds, StrayExit, Ticket }

const empties: List<Pounds> = [
  29_399, 29_400, 30_000, 30_000, 30_300, 30_600, 30_601, 31_200, 33_000, 33_300,
]

// Any two of these are one keystroke apart.
pub const near_names: List<Text> = ["T-10", "T-11", "T-01"]

fn one_of<T: Copy + Owned>(edit rng: Rng, choices: [T]) -> T { choices[rng.below(choices.size)] }

pub fn made_up_book(seed: Int) -> Book {
  var rng = random.new(seed)
  tickets = made_up_tickets(edit rng)
  var strays =
    List.filled_by(one_of(edit rng, [0, 0, 2, 6]), i => stray_after(edit rng, i, tickets))
  for exit in copy strays {
    if rng.chance(0.7) { continue }
    vehicle = one_of(edit rng, near_names + [""])
    strays.push(StrayExit { ..exit, number: "again {exit.number}", vehicle })
  }

  var book = book_of(tickets.reversed(), strays: strays)
  for _ in 0..one_of(edit rng, [0, 0, 2, 8]) { _ = book.decide(made_up_decision(edit rng, book)) }
  book
}

// The same month, once the clerk has gone on to amend and void tickets among her other decisions.
pub fn amended_book(seed: Int) -> Book {
  var book = made_up_book(seed), rng = random.new(-1 - seed)
  for _ in 0..one_of(edit rng, [1, 3, 12]) { _ = book.decide(any_decision(edit rng, book)) }
  book
}

pub fn any_decision(edit rng: Rng, book: Book) -> Decision {
  if rng.chance(0.4) { return made_up_decision(edit rng, book) }

  // It's often about a ticket that has been decided on, or that can be estimated.
  decided = book.decisions.filter_map(it => book.first_ticket_of(it))
  bare = book.month.tickets.filter(it => it.exit is none and it.stored is none)
  ticket = one_of(edit rng, decided + bare + [one_of(edit rng, book.month.tickets)])
  if rng.chance(0.2) { return void(ticket.number) }
  empty = one_of(edit rng, empties)
  amend(
    ticket.number,
    loaded: one_of(edit rng, [ticket.loaded, 30_000, 40_000, 43_000, 120_000]),
    exit: ticket.exit.map(_ => empty),
    estimate: if bare.has(ticket) and rng.chance(0.8) { some(empty) } else { none },
  )
}

fn made_up_tickets(edit rng: Rng) -> List<Ticket> {
  weighs_out = one_of(edit rng, [0.0, 0.05, 0.1, 0.3, 0.5, 0.8])
  changes = one_of(edit rng, [0.0, 0.15, 0.5])
  mixed_up = one_of(edit rng, [0.0, 0.0, 0.2])
  slips = one_of(edit rng, [0.0, 0.0, 0.0, 0.4])
  var tickets = List<Ticket>(), moment = march(1).at(at(9))
  var empty: Pounds = 30_000, stored: Pounds = 30_000
  for index, load in made_up_loads(edit rng) {
    if rng.chance(changes) { empty = one_of(edit rng, empties) }
    if rng.chance(changes) {
      stored = if rng.chance(0.5) { empty } else { one_of(edit rng, empties) }
    }

    // A slip puts the same wrong figure on an unweighed ticket now and then.
    is_weighed = rng.chance(weighs_out)
    figure = if not is_weighed and rng.chance(slips) { 33_300 } else { stored }
    tickets.push(Ticket {
      ..visit(1, loaded: empty + load),
      number: "{index + 1}",
      date: time.date(moment),
      time: time.time_of_day(moment),
      vehicle: if rng.chance(mixed_up) { "T-11" } else { "T-10" },
      hauler: if rng.chance(mixed_up) { "Birch" } else { "Acme" },
      exit: if is_weighed { some(empty) } else { none },
      stored: if rng.chance(mixed_up) { none } else { some(figure) },
    })

    moment += one_of(edit rng, [0h, 1h, 3h, 24h, 24h, 24h, 24h, 24h])
  }

  tickets
}

fn made_up_loads(edit rng: Rng) -> List<Int> {
  size = if rng.chance(0.4) { 1 + rng.below(9) } else { 10 + rng.below(9) }
  step_at = size / 2 + rng.below(5) - 2
  step = one_of(edit rng, [0, 0, 0, 1499, 1500, -1500, 3000, -3000])
  scatter = one_of(edit rng, [1, 1, 1000, 3000, 9000])
  oddness = one_of(edit rng, [0.0, 0.0, 0.15])
  List.filled_by(size, index => if rng.chance(oddness) {
    one_of(edit rng, [-2000, 0, 1, 19_999, 20_000, 26_000, 32_000, 80_000, 80_001])
  } else {
    10_000 + rng.below(scatter) + (if index >= step_at { step } else { 0 })
  })
}

fn stray_after(edit rng: Rng, index: Int, tickets: [Ticket]) -> StrayExit {
  ticket = one_of(edit rng, tickets)
  moment = ticket.moment() + 1m * one_of(edit rng, [-1, 0, 20, 20, 60, 61, 240, 241])
  StrayExit {
    number: if index == 1 { ticket.number } else { "X{index + 1}" },
    date: time.date(moment),
    time: time.time_of_day(moment),
    vehicle: one_of(edit rng, near_names + ["", "Z-9"]),
    weight: one_of(edit rng, empties),
  }
}

fn made_up_decision(edit rng: Rng, book: Book) -> Decision {
  if not book.month.strays.is_empty() and rng.chance(0.4) {
    exit = one_of(edit rng, book.month.strays)
    if book.month.tickets.last_where(it => it.moment() <= exit.moment()) is some(ticket) {
      return :pair(Pairing { ticket: ticket.number, exit: exit.number })
    }
  }

  ticket = one_of(edit rng, book.month.tickets)
  if rng.chance(0.6) { return accept(book, [ticket]) }
  through = if rng.chance(0.3) { none } else { ticket.date.plus_days(rng.below(4)) }
  end = one_of(edit rng, book.month.tickets).minute()
  :date_weight(DatedWeight {
    vehicle: ticket.vehicle,
    hauler: if rng.chance(0.2) { none } else { some(ticket.hauler) },
    weight: one_of(edit rng, empties),
    from: ticket.date,
    from_time: if rng.chance(0.3) { some(ticket.minute()) } else { none },
    through,
    through_time: if through is not none and rng.chance(0.3) { some(end) } else { none },
  })
}
