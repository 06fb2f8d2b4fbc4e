// What loading another file must and mustn't do to the tickets that the clerk has accepted.
import random
import ./cases { open_cases }
import ./decisions { Pairing }
import ./doubts { Doubt }
import ./fixtures { book_of, stray, visit, weight_from }
import ./histories { made_up_book }
import ./tickets { StrayExit }

fn doubt_about(book: Book, ticket: Ticket) -> Doubt? {
  open_cases(book).first_where(case => case.has(ticket.number))?.doubt
}

// These doubts, and none at all, show that no stray fits and that no exits contradict the figure.
fn has_no_evidence(doubt: Doubt?) -> Bool {
  doubt is none or doubt is some(:no_empty_weight | :skipped_exit(_, _))
}

fn with_all_accepted(take book: Book) -> Book {
  for ticket in copy book.month.tickets { _ = book.decide(:accept(book.acceptances([ticket]))) }
  book
}

test "a fuller export reopens the accepted tickets that it has new evidence about" {
  seed = each(0..2000)
  var rng = random.new(seed)
  next = made_up_book(seed).month
  earlier = book_of(
    next.tickets.filter(it => it.exit is none or rng.chance(0.5)),
    strays: next.strays.filter(_ => rng.chance(0.5)),
  )
  after = Book(next, with_all_accepted(earlier).decisions_for(next.value))

  // Accepting an impossible load makes its exit count, so all three books have to have done that.
  weighed = earlier.month.tickets.filter(it => it.exit is not none).map(it => accept(earlier, [it]))
  (before, fresh) = (Book(earlier.month, weighed), Book(next, weighed))

  for ticket in earlier.month.tickets {
    doubt = doubt_about(fresh, ticket)
    if has_no_evidence(doubt) { expect after.is_accepted(ticket) }
    is_new = match doubt else continue {
      :stray_fits(best) => earlier.month.strays.all(it => it.weighing() != best.exit.weighing())
      :weighs_differently(_) | :weighed_later(_) | :weighed_around(_) | :figure_recurs(_) =>
        has_no_evidence(doubt_about(before, ticket))
      else => false
    }

    if is_new { expect doubt_about(after, ticket) == doubt }
  }
}

test "the same evidence reopens nothing, even if the strays are repeated under new numbers" {
  book = with_all_accepted(made_up_book(each(0..2000)))
  repeats = book.month.strays.map(it => StrayExit { ..it, number: "new {it.number}" })
  kept = book.decisions_for(Month(book.month.tickets, book.month.strays + repeats))
  expect kept.filter(it => it is :accept(_)) == book.decisions.filter(it => it is :accept(_))
}

fn accept(book: Book, tickets: [Ticket]) -> Decision { :accept(book.acceptances(tickets)) }

test "an added stray loses the whole acceptance, if it fits one of its tickets and is new" {
  tickets = [visit(1, stored: none), visit(2, stored: none)]
  (old_strays, added, is_kept) = each(
    (List<StrayExit>(), stray(2, 30_000), false),
    (List<StrayExit>(), stray(2, 30_000, vehicle: "Z-9"), true),
    (List<StrayExit>(), stray(3, 30_000), true),
    (List.filled(1, stray(2, 30_000)), StrayExit { ..stray(2, 30_000), number: "Y" }, true),
    (List.filled(1, stray(2, 30_000)), stray(2, 30_020), false),
    (List.filled(1, stray(2, 30_000, vehicle: "")), stray(2, 30_000), false),
  )
  var book = book_of(tickets, strays: old_strays)
  expect book.decide(accept(book, tickets))
  expect book.decisions_for(Month(tickets, [added])).is_empty() != is_kept
}

test "a new stray reopens a ticket though an old one fits it better" {
  var book = book_of([visit(1)], strays: [stray(1, 30_000)])
  expect book.decide(accept(book, [visit(1)]))
  added = StrayExit { ..stray(1, 30_100, vehicle: ""), number: "Y" }
  expect book.decisions_for(Month([visit(1)], [stray(1, 30_000), added])) == []
}

test "new exits reopen an impossible load too, but not a figure that was contradicted already" {
  heavy = visit(2, stored: 43_000)
  (first, last) = (visit(1, exit: 30_000), visit(3, exit: 30_000))
  is_known = each(true, false)
  var book = book_of(if is_known { [first, heavy, last] } else { List.filled(1, first) + [heavy] })
  expect book.decide(accept(book, [heavy]))
  next = Month([first, heavy, last, visit(4, exit: 30_000)], [])
  expect book.decisions_for(next).is_empty() != is_known
}

test "a paired exit isn't new evidence when the next file puts it on its ticket" {
  var book = book_of([visit(1), visit(2)], strays: [stray(1, 33_000)])
  expect book.decide(:pair(Pairing { ticket: "1", exit: "X1" }))
  expect book.decide(accept(book, [visit(2)]))
  expect book.decisions_for(Month([visit(1, exit: 33_000), visit(2)], [])) == book.decisions[1..]
}

test "nor is an old exit that a lost weight had answered" {
  var book = book_of([visit(1, exit: 33_000), visit(2), visit(3)])
  expect book.decide(accept(book, [visit(2)]))
  expect book.decide(:date_weight(weight_from(2, none, 33_000)))
  next = Month([visit(1, exit: 33_000), visit(2), visit(3, loaded: 41_000)], [])
  expect book.decisions_for(next) == book.decisions[..1]
}
