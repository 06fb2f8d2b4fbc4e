// An acceptance settles what the clerk had before her, and no more.
import random { Rng }
import time
import ./book { Book }
import ./cases { open_cases }
import ./doubts { Doubt }
import ./fixtures { book_of }
import ./histories { any_decision, made_up_book, near_names }
import ./tickets { StrayExit, Ticket }

// A made-up month with no decisions, in which many tickets are followed by a stray.
fn with_many_strays(edit rng: Rng) -> Book {
  month = made_up_book(rng.below(1_000_000)).month
  var strays = copy month.strays
  for ticket in month.tickets {
    if ticket.exit is not none or rng.chance(0.5) { continue }
    moment = ticket.moment() + 20m
    strays.push(StrayExit {
      number: "after {ticket.number}",
      date: time.date(moment),
      time: time.time_of_day(moment),
      vehicle: if rng.chance(0.6) { ticket.vehicle } else { (near_names + [""])[rng.below(4)] },
      weight: if rng.chance(0.7) { 30_100 } else { 33_000 },
    })
  }

  book_of(month.tickets, strays: strays)
}

// Each queued ticket's doubt, by its number.
fn doubts_in(book: Book) -> Map<Text, Doubt> {
  var doubts = Map<Text, Doubt>()
  for case in open_cases(book) {
    for visit in case.visits { doubts[visit.ticket.number] = case.doubt }
  }

  doubts
}

fn accept(edit book: Book, ticket: Ticket) {
  expect book.decide(:accept(book.acceptances([ticket])))
}

table is_impossible_or_contradicted(doubt: Doubt) -> Bool {
  :no_load or :overload(_)                    => true
  :weighs_differently(_) or :weighed_later(_) => true
  :weighed_around(_) or :figure_recurs(_)     => true
  else                                        => false
}

// The book as it would be if the file had never had the strays that are still free.
fn without_free_strays(book: Book) -> Book {
  paired = book.month.strays.filter(exit => book.ledger.pairs.any((_, it) => it == exit))
  decisions = book.decisions.filter(it => it is not :accept(_))
  book_of(book.month.tickets, strays: paired, decisions: decisions)
}

test "turning down a stray never settles an impossible load or a contradicted figure" {
  var rng = random.new(each(0..3000))
  var book = with_many_strays(edit rng)
  fitted = open_cases(book).filter(it => it.doubt is :stray_fits(_)).map(it => it.ticket())
  for ticket in fitted { accept(edit book, ticket) }

  // It does settle the stray, and the missing exit with it.
  left = doubts_in(book)
  expect fitted.filter_map(it => left.get(it.number)).all(is_impossible_or_contradicted)

  // The rest holds whatever becomes of the stray, and whenever the doubt arises.
  for _ in 0..6 {
    queued = doubts_in(book)
    for number, doubt in doubts_in(without_free_strays(book)) {
      if is_impossible_or_contradicted(doubt) { expect queued.has(number) }
    }

    decision = any_decision(edit rng, book)
    if decision is not :accept(_) { _ = book.decide(decision) }
  }
}

test "accepting every case clears the queue, and takes at most two turns for a ticket" {
  var rng = random.new(each(0..1000)), turns = Map<Text, Int>()
  var book = with_many_strays(edit rng)
  while open_cases(book).first() is some(case) {
    accept(edit book, case.ticket())
    turns.get_or_insert(case.ticket().number, 0) += 1
    expect turns.all((_, count) => count <= 2)
  }
}
