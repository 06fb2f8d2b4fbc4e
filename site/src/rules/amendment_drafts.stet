// An amendment or a void while the clerk is still entering it.
import unicode
import ./amendments { Amendment, Note, TicketWeights, Voiding, lacks_empty_weight }
import ./bills { Bill, charge_of }
import ./book { Book, Obstacle }
import ./cells
import ./decisions { Decision }
import ./history { nearest_weighed }
import ./tickets { Pounds, Ticket, Usd }

// The weights are as she typed them, so that a wrong one is never taken for a blank.
pub data AmendmentDraft {
  loaded: Text,
  exit: Text,
  estimate: Text,
  note: Text = "",
  is_void: Bool = false,
}

pub type Problem = not_pounds | no_change | blocked(Obstacle)

// Starts from the weights in force. A ticket with no empty weight is given the nearest trusted
// exit.
pub fn AmendmentDraft.new(ticket: Ticket, book: Book) -> AmendmentDraft {
  weights = book.ledger.in_force(ticket)
  var draft = AmendmentDraft {
    loaded: typed(weights.loaded),
    exit: typed(weights.exit),
    estimate: typed(weights.estimate),
  }

  if book.ledger.bill(ticket) is none
      and nearest_weighed(ticket, book.history(ticket.truck())) is some(nearest) {
    draft.estimate = typed(nearest.trusted_exit)
    draft.note = "Estimated from the exit of ticket {nearest.ticket.number}"
  }

  draft
}

fn typed(weight: Pounds?) -> Text { "{weight else return ""}" }

pub fn can_estimate(ticket: Ticket, book: Book) -> Bool {
  lacks_empty_weight(ticket) and book.ledger.measured(ticket) is none
}

fn pounds_in(text: Str) -> Pounds { cells.pounds(text.trim()) else fail Problem.not_pounds }

fn AmendmentDraft.decision(self, ticket: Ticket, book: Book, note: Note) -> Decision {
  if @is_void { return :void(Voiding { ticket: ticket.number, note }) }
  weights = TicketWeights {
    loaded: pounds_in(@loaded),
    exit: if ticket.exit is none { none } else { some(pounds_in(@exit)) },
    estimate: if @estimate.is_blank() { none } else { some(pounds_in(@estimate)) },
  }

  if weights == book.ledger.in_force(ticket) { fail Problem.no_change }
  amendment = Amendment { ticket: ticket.number, weights, note }
  if book.obstacle_to(amendment) is some(obstacle) { fail Problem.blocked(obstacle) }
  :amend(amendment)
}

// What the draft would do to the ticket's bill, which she sees before she has written its note.
pub type Prospect = refused(Problem) | would_bill(after: Bill?, amount: Usd)

pub fn AmendmentDraft.prospect(self, ticket: Ticket, book: Book) -> Prospect {
  tried = @decision(ticket, book, "Not written yet") catch problem { return :refused(problem) }
  var next = copy book
  if not next.decide(tried) { return :refused(:no_change) }
  after = next.ledger.bill(ticket)
  :would_bill(after, charge_of(after) - charge_of(book.ledger.bill(ticket)))
}

// Returns none if the draft is refused, or has no note.
pub fn AmendmentDraft.finished(self, ticket: Ticket, book: Book) -> Decision? {
  @decision(ticket, book, try Note.of(unicode.trim(@note))) catch _ { return none }
}
