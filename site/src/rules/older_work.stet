// Makes up for what work that was saved by an earlier version of the page doesn't say.
import ./decisions { Acceptance, Decision, Pairing }
import ./exits { is_too_late }
import ./matches { might_fit }
import ./ticket_file { Reading }
import ./tickets { StrayExit, Ticket }

// An older acceptance doesn't say whether it only turned down a stray, and the decisions that made
// one fit may have been taken back since. So it's taken to have if it could have.
pub fn brought_up_to_date(saved: [Decision], reading: Reading) -> List<Decision> {
  exits = (reading.month.strays + reading.orphans).sorted_by(it => it.moment())
  saved.map(decision => {
    :accept(acceptances) = decision else return decision
    :accept(acceptances.map(it => {
      if it.only_stray is not none { return it }

      // Only a changed container's tickets are ever accepted together.
      only_stray = acceptances.size == 1
        and reading.month.ticket(it.ticket) is some(ticket)
        and had_stray(ticket, exits)
      Acceptance { ..it, only_stray }
    }))
  })
}

// `exits` are in order of time.
fn had_stray(ticket: Ticket, exits: [StrayExit]) -> Bool {
  first = exits.partition_point(it => it.moment() < ticket.moment())
  end = exits.partition_point(it => not is_too_late(it, ticket.moment()))
  exits[first..end].any(exit => might_fit(exit, ticket))
}

// The pairings with an exit that's now left out along with its ticket. A book drops those.
pub fn orphaned_pairings(saved: [Decision], reading: Reading) -> List<Pairing> {
  numbers = Set.of(reading.orphans.map(it => it.number))
  saved.filter_map(it => if it is :pair(pairing) and numbers.has(pairing.exit) {
    some(pairing)
  } else {
    none
  })
}
