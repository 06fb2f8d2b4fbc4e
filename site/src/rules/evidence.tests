// What loading another file must and mustn't do to the tickets that the clerk has accepted.
import random
import ./book { Book, Decision }
import ./cases { open_cases }
import ./doubts { Doubt }
import ./fixtures { book_of }
import ./histories { made_up_book }
import ./month { Month }
import ./tickets { StrayExit, Ticket }

fn doubt_about(book: Book, ticket: Ticket) -> Doubt? {
  open_cases(book).first_where(case => case.has(ticket.number))?.doubt
}

// These doubts, and none at all, show that no stray fits and that no exits contradict the figure.
fn has_no_evidence(doubt: Doubt?) -> Bool {
  doubt is none or doubt is some(:no_empty_weight | :skipped_exit(_, _))
}

fn with_all_accepted(take book: Book) -> Book {
  for ticket in copy book.month.tickets { _ = book.decide(:accept([book.acceptance(ticket)])) }
  book
}

test "a fuller export reopens the accepted tickets that it has new evidence about" {
  seed = each(0..2000)
  var rng = random.new(seed)
  next = made_up_book(seed).month
  earlier = book_of(
    next.tickets.filter(it => it.exit is none or rng.chance(0.5)),
    strays: next.strays.filter(_ => rng.chance(0.5)),
  )
  fresh = Book(next, [])
  after = Book(next, with_all_accepted(earlier).decisions_for(next.value))

  for ticket in earlier.month.tickets {
    doubt = doubt_about(fresh, ticket)
    if has_no_evidence(doubt) { expect after.is_accepted(ticket) }
    is_new = match doubt else continue {
      :stray_fits(best) => earlier.month.strays.all(it => it.weighing() != best.exit.weighing())
      :weighs_differently(_) | :weighed_later(_) | :weighed_around(_) | :figure_recurs(_) =>
        has_no_evidence(doubt_about(earlier, ticket))
      else => false
    }

    if is_new { expect doubt_about(after, ticket) == doubt }
  }
}

test "the same evidence reopens nothing, even if the strays are repeated under new numbers" {
  book = with_all_accepted(made_up_book(each(0..2000)))
  repeats = book.month.strays.map(it => StrayExit { ..it, number: "new {it.number}" })
  kept = book.decisions_for(Month(book.month.tickets, book.month.strays + repeats))
  expect kept.filter(it => it is :accept(_)) == book.decisions.filter(it => it is :accept(_))
}
