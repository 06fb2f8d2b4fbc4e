// Makes up for work that an earlier version of the page saved: what its acceptances don't say, and
// the pairings that are no longer allowed. An older weight has no hauler, which needs no mending.
import ./book { Book }
import ./decisions { Pairing, Settled }
import ./exits { could_follow, is_too_late }
import ./matches { is_one_slip, usual_stay }
import ./month { Month }
import ./saved_work { SavedDecision }
import ./tickets { StrayExit, Ticket }

// An older acceptance doesn't say whether it only turned down a stray, and the decisions that made
// one fit may have been taken back since. So it's taken to have if it could have. `among` is how
// many tickets were accepted at once, and `exits` are all that ever strayed, in order of time.
pub fn presumed_settled(number: Str, among: Size, month: Month, exits: [StrayExit]) -> Settled {
  // Only a changed container's tickets are ever accepted together.
  if among == 1 and month.ticket(number) is some(ticket) and had_stray(ticket, exits) {
    return :missing_exit
  }

  :load
}

fn had_stray(ticket: Ticket, exits: [StrayExit]) -> Bool {
  first = exits.partition_point(it => it.moment() < ticket.moment())
  end = exits.partition_point(it => not is_too_late(it, ticket.moment()))
  exits[first..end].any(exit => might_fit(exit, ticket))
}

// Whether the exit could have seemed to fit the ticket, under any decisions at all. So this has to
// allow all that Match.is_likely can.
fn might_fit(exit: StrayExit, ticket: Ticket) -> Bool {
  is_near = exit.vehicle.is_empty() or is_one_slip(exit.vehicle.bytes, ticket.vehicle.bytes)
  could_follow(exit, ticket)
    and (exit.number == ticket.number
      or exit.vehicle == ticket.vehicle
      or (is_near and exit.moment() - ticket.moment() <= usual_stay))
}

// A saved pairing that an earlier version allowed, and that a book now leaves out.
pub data DroppedPairing { pairing: Pairing, cause: DropCause }

// Its weighing already serves the `kept` pairing under another number, or its exit is now left out
// along with its ticket.
pub type DropCause = weighing_taken(kept: Pairing) | exit_left_out

// `book` is the one that `saved` opened as, and `orphans` are the exits that its file leaves out.
pub fn dropped_pairings(
  saved: [SavedDecision],
  book: Book,
  orphans: [StrayExit],
) -> List<DroppedPairing> {
  left_out = Set.of(orphans.map(it => it.number))
  saved.filter_map(decision => {
    :pair(pairing) = decision else return none
    if left_out.has(pairing.exit) { return DroppedPairing { pairing, cause: :exit_left_out } }
    DroppedPairing { pairing, cause: :weighing_taken(try kept_in_place_of(pairing, book)) }
  })
}

fn kept_in_place_of(pairing: Pairing, book: Book) -> Pairing? {
  if book.ledger.pairs.get(pairing.ticket)?.number == pairing.exit { return none }
  (ticket, exit) = try book.ledger.paired_as((try book.month.stray(pairing.exit)).weighing())
  if exit == pairing.exit { none } else { some(Pairing { ticket, exit }) }
}
