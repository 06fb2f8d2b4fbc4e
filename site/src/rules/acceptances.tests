// An acceptance settles what the clerk had before her, and no more.
import random { Rng }
import time
import ./book { Book }
import ./carryover { Carryover }
import ./cases { open_cases }
import ./decisions { Decision, Pairing }
import ./doubts { Doubt }
import ./fixtures { accept, book_of, void }
import ./histories { any_decision, made_up_book, near_names }
import ./matches { Sightings, matches_for }
import ./month { Month }
import ./tickets { StrayExit, Ticket, Weighing }

// A made-up month with no decisions, in which many tickets are followed by a stray.
fn with_many_strays(edit rng: Rng) -> Book {
  month = made_up_book(rng.below(1_000_000)).month
  var strays = copy month.strays
  for ticket in month.tickets {
    if ticket.exit is not none or rng.chance(0.5) { continue }
    moment = ticket.moment() + 20m
    strays.push(StrayExit {
      number: "after {ticket.number}",
      date: time.date(moment),
      time: time.time_of_day(moment),
      vehicle: if rng.chance(0.6) { ticket.vehicle } else { (near_names + [""])[rng.below(4)] },
      weight: if rng.chance(0.7) { 30_100 } else { 33_000 },
    })
  }

  book_of(month.tickets, strays: strays)
}

// Each queued ticket's doubt, by its number.
fn doubts_in(book: Book) -> Map<Text, Doubt> {
  var doubts = Map<Text, Doubt>()
  for case in open_cases(book) {
    for visit in case.visits { doubts[visit.ticket.number] = case.doubt }
  }

  doubts
}

table is_impossible_or_contradicted(doubt: Doubt) -> Bool {
  :no_load or :overload(_)                    => true
  :weighs_differently(_) or :weighed_later(_) => true
  :weighed_around(_) or :figure_recurs(_)     => true
  else                                        => false
}

// The book as it would be if the file had never had the strays that are still free.
fn without_free_strays(book: Book) -> Book {
  paired = book.month.strays.filter(exit => book.ledger.pairs.any((_, it) => it == exit))
  decisions = book.decisions.filter(it => it is not :accept(_))
  book_of(book.month.tickets, strays: paired, decisions: decisions)
}

test "turning down a stray never settles an impossible load or a contradicted figure" {
  var rng = random.new(each(0..3000))
  var book = with_many_strays(edit rng)
  fitted = open_cases(book).filter(it => it.doubt is :stray_fits(_)).map(it => it.ticket())
  for ticket in fitted { expect book.decide(accept(book, [ticket])) }

  // It does settle the stray, and the missing exit with it.
  left = doubts_in(book)
  expect fitted.filter_map(it => left.get(it.number)).all(is_impossible_or_contradicted)

  // The rest holds whatever becomes of the stray, and whenever the doubt arises.
  for _ in 0..6 {
    queued = doubts_in(book)
    for number, doubt in doubts_in(without_free_strays(book)) {
      if is_impossible_or_contradicted(doubt) { expect queued.has(number) }
    }

    decision = any_decision(edit rng, book)
    if decision is not :accept(_) { _ = book.decide(decision) }
  }
}

test "accepting every case clears the queue, and takes at most two turns for a ticket" {
  var rng = random.new(each(0..1000)), turns = Map<Text, Int>()
  var book = with_many_strays(edit rng)
  while open_cases(book).first() is some(case) {
    expect book.decide(accept(book, [case.ticket()]))
    turns.get_or_insert(case.ticket().number, 0) += 1
    expect turns.all((_, count) => count <= 2)
  }
}

fn fitting(book: Book, ticket: Ticket) -> List<Weighing> {
  matches_for(book, ticket, Sightings(book.history(ticket.truck())))
    .filter(it => it.is_likely())
    .map(it => it.exit.weighing())
}

// Half of these are acceptances, and the rest mostly move strays about.
fn next_decision(edit rng: Rng, book: Book) -> Decision {
  ticket = book.month.tickets[rng.below(book.month.tickets.size)]
  if rng.chance(0.5) { return accept(book, [ticket]) }
  if rng.chance(0.3) { return void(ticket.number) }
  offers = matches_for(book, ticket, Sightings(book.history(ticket.truck())))
  offer = offers.last() else return any_decision(edit rng, book)
  :pair(Pairing { ticket: ticket.number, exit: offer.exit.number })
}

// The strays that seem to fit, less those that were before the clerk when she made an acceptance
// that still holds. `shown` has those for each of the book's decisions.
fn unanswered(book: Book, ticket: Ticket, shown: [List<Weighing>]) -> List<Weighing> {
  var left = fitting(book, ticket)
  for at, decision in book.decisions {
    if decision is :accept([it])
        and it.ticket == ticket.number
        and it.weight == book.ledger.bill(ticket)?.weight
        and it.amended == book.ledger.amendments.get(ticket.number)?.weights {
      left.retain(weighing => not shown[at].has(weighing))
    }
  }

  left
}

fn queued_stray(doubts: Map<Text, Doubt>, ticket: Ticket) -> Weighing? {
  if doubts.get(ticket.number) is some(:stray_fits(best)) { best.exit.weighing() } else { none }
}

test "whatever she decides or takes back, a ticket is queued for just the strays she hasn't seen" {
  var rng = random.new(each(0..1000)), shown = List<List<Weighing>>()
  var book = with_many_strays(edit rng)
  for _ in 0..25 {
    if rng.chance(0.25) and not shown.is_empty() {
      index = rng.below(shown.size)
      book = Book(book.month, book.decisions_without(index) catch _ { continue })
      _ = shown.remove(index)
    } else {
      decision = next_decision(edit rng, book)
      before = book.first_ticket_of(decision).map(it => unanswered(book, it, shown)) else []
      if book.decide(decision) { shown.push(before) }
    }

    doubts = doubts_in(book)
    for ticket in book.month.tickets {
      expect queued_stray(doubts, ticket) == unanswered(book, ticket, shown).first()
    }
  }
}

test "loading a file queues no kept acceptance for a stray, and leaves those that were waiting" {
  var rng = random.new(each(0..2000))
  var book = with_many_strays(edit rng)
  for _ in 0..20 { _ = book.decide(next_decision(edit rng, book)) }
  next = Month(
    book.month.tickets.filter(_ => rng.chance(0.7)),
    book.month.strays.filter(_ => rng.chance(0.9)),
  )
  loading = Carryover(book, Frozen.of(next))
  kept = book.decisions.filter(it => not loading.lost.has(it))
  (plain, after) = (Book(Frozen.of(next), kept), Book(Frozen.of(next), loading.decisions()))
  expect loading.kept_count() == kept.size
  expect after.decisions.size == kept.size and after.ledger == plain.ledger

  (was, now) = (doubts_in(book), doubts_in(after))
  for ticket in next.tickets.filter(it => book.is_accepted(it) and after.is_accepted(it)) {
    match queued_stray(was, ticket) {
      none => expect queued_stray(now, ticket) is none
      some(stray) => if fitting(after, ticket).has(stray) {
        expect queued_stray(now, ticket) is not none
      }
    }
  }
}
