// The decisions as the browser keeps them. Only this form can lack what older work doesn't say, so
// nothing that takes a Decision has to allow for that.
import json { Json }
import ./amendments { Amendment, TicketWeights, Voiding }
import ./book { Book, a_replay_changes_nothing }
import ./decisions { Acceptance, Decision, Pairing, Settled }
import ./ledger { DatedWeight }
import ./month { Month }
import ./older_work { presumed_settled }
import ./tickets { StrayExit, Ticket, Weighing }

pub type SavedDecision =
  | accept(List<SavedAcceptance>)
  | pair(Pairing)
  | date_weight(DatedWeight)
  | amend(Amendment)
  | void(Voiding)

pub SavedDecision is Json

// `only_stray` says that it settled just the missing exit. Older work doesn't say.
pub data SavedAcceptance is Json {
  ticket: Text,
  weight: Int?,
  amended: TicketWeights? = none,
  only_stray: Bool? = none,
  strays: List<Weighing> = [],
}

pub fn as_saved(decisions: [Decision]) -> List<SavedDecision> {
  decisions.map(decision => match decision {
    :accept(acceptances) => SavedDecision.accept(acceptances.map(acceptance_as_saved))
    :pair(pairing) => :pair(pairing)
    :date_weight(dated) => :date_weight(dated)
    :amend(amendment) => :amend(amendment)
    :void(voiding) => :void(voiding)
  })
}

fn acceptance_as_saved(acceptance: Acceptance) -> SavedAcceptance {
  Acceptance { ticket, weight, amended, settled, strays } = acceptance
  SavedAcceptance { ticket, weight, amended, only_stray: settled == :missing_exit, strays }
}

// Every book that the page shows comes from here. `orphans` are the exits that the month's file
// leaves out along with their tickets.
pub fn open_saved(saved: [SavedDecision], month: Frozen<Month>, orphans: [StrayExit]) -> Book {
  Book(month, brought_up_to_date(saved, month.value, orphans))
}

fn brought_up_to_date(
  saved: [SavedDecision],
  month: Month,
  orphans: [StrayExit],
) -> List<Decision> {
  exits = (month.strays + orphans).sorted_by(it => it.moment())
  saved.map(decision => match decision {
    :accept(together) =>
      Decision.accept(together.map(it => acceptance_in(it, together.size, month, exits)))
    :pair(pairing) => :pair(pairing)
    :date_weight(dated) => :date_weight(dated)
    :amend(amendment) => :amend(amendment)
    :void(voiding) => :void(voiding)
  })
}

fn acceptance_in(
  saved: SavedAcceptance,
  among: Size,
  month: Month,
  exits: [StrayExit],
) -> Acceptance {
  SavedAcceptance { ticket, weight, amended, only_stray, strays } = saved
  settled: Settled = match only_stray {
    some(true) => :missing_exit
    some(false) => :load
    none => presumed_settled(ticket, among, month, exits)
  }

  Acceptance { ticket, weight, amended, settled, strays }
}

// Whatever today's page saves is read as just the decisions that it was, with any file. So what's
// proved of `Book(month, decisions)` holds of the book that the page opens.
pub proof fn todays_work_is_up_to_date(decisions: [Decision], month: Month, orphans: [StrayExit]) {
  claim if as_saved(decisions) returns saved
      and brought_up_to_date(saved, month, orphans) returns again {
    again == decisions
  }
}

// Saving a book and opening it again, as the page does after every change, loses no decision and
// moves no bill.
pub proof fn saved_work_comes_back(book: Book, orphans: [StrayExit], ticket: Ticket) {
  claim if as_saved(book.decisions) returns saved
      and open_saved(saved, book.month, orphans) returns again {
    again.decisions == book.decisions
      and again.ledger.bill(ticket) == book.ledger.bill(ticket)
      and again.is_accepted(ticket) == book.is_accepted(ticket)
      and again.is_load_accepted(ticket) == book.is_load_accepted(ticket)
  }

  todays_work_is_up_to_date(book.decisions, book.month.value, orphans)
  a_replay_changes_nothing(book, ticket)
}
