// Holds the whole queue against the plain model, on made-up months.
import ./book { Book }
import ./cases { Case, open_cases }
import ./doubts { Doubt }
import ./histories { amended_book, made_up_book }
import ./plain_queue { Entry, Reason, minutes_of, plain_queue }

// About one month in 100,000 has a step of exactly six standard errors, or two that are exactly as
// clear, and rounding decides those either way. None of these months has.
const months = 10_000

table reason_of(doubt: Doubt) -> Reason {
  :weighed_around(_)     => :between_exits
  :figure_recurs(_)      => :after_exits
  :weighed_later(_)      => :before_exit
  :weighs_differently(_) => :against_exits
  :loads_shifted(_)      => :step_in_loads
  :stray_fits(_)         => :stray_fits
  :no_empty_weight       => :no_empty
  :skipped_exit(_, _)    => :skipped_exit
  :no_load               => :no_load
  :overload(_)           => :overload
}

fn entry_of(book: Book, case: Case) -> Entry {
  proposal = case.proposal(book.history(case.ticket().truck()))
  Entry {
    reason: reason_of(case.doubt),
    tickets: case.visits.map(visit => visit.ticket.number),
    weight: case.likely_weight().map(weight => Int(weight)),
    days: proposal.map(it => (Int(it.from.day), it.through.map(date => Int(date.day)))),
    minutes: (
      proposal?.from_time.map(it => minutes_of(it)),
      proposal?.through_time.map(it => minutes_of(it)),
    ),
  }
}

test "the queue has just the model's cases, with their tickets, weights and dates" {
  expect_model_queue(made_up_book(each(0..months)))
}

test "the queue has just the model's cases once tickets are amended, estimated and void" {
  expect_model_queue(amended_book(each(0..months)))
}

fn expect_model_queue(book: Book) {
  queue = open_cases(book)
  for (vehicle, hauler) in [
    ("T-10", "Acme"), ("T-10", "Birch"), ("T-11", "Acme"), ("T-11", "Birch"),
  ] {
    cases = queue.filter(it => it.ticket().vehicle == vehicle and it.ticket().hauler == hauler)
    expect cases.map(case => entry_of(book, case)) == plain_queue(book, vehicle, hauler)
  }

  order = queue.map(case => (reason_of(case.doubt).kind, case.ticket().moment()))
  expect order == order.sorted()
}

test "the made-up months have plenty of every doubt, and plenty have none" {
  queues = List.filled_by(months, seed => open_cases(made_up_book(seed)))
  rare = Reason.all.filter(
    reason => queues.count(queue => queue.any(case => reason_of(case.doubt) == reason)) < 50
  )
  expect rare == []
  expect queues.count(queue => queue.is_empty()) >= 1000
}
