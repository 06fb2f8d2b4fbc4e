// Builds a book by entering its decisions one by one.
part of book

// Any decision that doesn't fit the month is left out.
pub fn Book.new(take month: Frozen<Month>, saved: [Decision]) -> Book {
  claim identical(result.month, old month)
  claim are_latest(result.ledger.amendments, (old month).value, saved)
  claim are_voided(result.ledger.voids, (old month).value, saved)
  claim result.decisions
    == replayed((old month).value, result.ledger.amendments, result.ledger.voids, saved)

  // The amendments and voids go in first, since a pairing may rest on a later one.
  var ledger =
    Ledger(amendments: latest_amendments(month.value, saved), voids: voids_in(month.value, saved))
  var decisions = List<Decision>(), accepted = Accepted()
  for at, decision in saved {
    invariant every number: Text {
      latest(month.value, decisions, number) == latest(month.value, saved[..at], number)
    }

    invariant every number: Text {
      has_void(decisions, number)
        == (has_void(saved[..at], number) and month.ticket(number) is not none)
    }

    _ = enter(decision, month.value, edit decisions, edit ledger, edit accepted)
  }

  Book { month, decisions, ledger, accepted }
}

// Adds a decision to a book's parts, if it fits. The ledger has its amendments and voids already.
fn enter(
  decision: Decision,
  month: Month,
  edit decisions: List<Decision>,
  edit ledger: Ledger,
  edit accepted: Accepted,
) -> Bool {
  proved require are_in_step(month, decisions, ledger, accepted)
  proved require if decision is :void(it) and month.ticket(it.ticket) is not none {
    ledger.voids.has(it.ticket)
  }

  claim are_in_step(month, decisions, ledger, accepted)
  claim result == can_join(month, ledger.amendments, ledger.voids, old decisions, decision)
  claim decisions == if result { old decisions + [decision] } else { old decisions }
  claim identical(ledger.amendments, old ledger.amendments)
    and identical(ledger.voids, old ledger.voids)
  claim result or (identical(ledger, old ledger) and identical(accepted, old accepted))
  claim if decision is :accept(_) { identical(ledger, old ledger) }

  match decision {
    :accept(acceptances) => {
      if acceptances.any(
        it => month.ticket(it.ticket) is none or is_void_yet(it.ticket, decisions, ledger)
      ) {
        return false
      }

      if acceptances.all(it => includes(accepted, it)) { return false }
      add_all(edit accepted, acceptances)
    }
    :pair(pairing) => {
      ticket = month.ticket(pairing.ticket) else return false
      exit = month.stray(pairing.exit) else return false
      if is_void_yet(pairing.ticket, decisions, ledger) { return false }
      is_kept = if ledger.is_void(ticket) {
        ledger.set_aside(ticket, exit)
      } else {
        ledger.pair(ticket, exit, month)
      }

      if not is_kept { return false }
    }
    :date_weight(dated) => {
      if not month.tickets.any(ticket => dated.is_for(ticket)) { return false }
      ledger.date_weight(dated)
    }
    :amend(amendment) => if not is_suitable(month, amendment) { return false }
    :void(voiding) => {
      if month.ticket(voiding.ticket) is none or is_void_yet(voiding.ticket, decisions, ledger) {
        return false
      }
    }
  }

  prove can_join(month, ledger.amendments, ledger.voids, decisions, decision)
  decisions.push(decision)
  prove all_fit(month, decisions) and all_stand(month, ledger.amendments, ledger.voids, decisions)
  prove every made in decisions {
    if made is :pair(it) { ledger.pairs.get(it.ticket)?.number == it.exit }
  }

  true
}

// Partway through a replay, the ledger also has the voids that are still to come.
fn is_void_yet(number: Str, earlier: [Decision], ledger: Ledger) -> Bool {
  ledger.voids.has(number)
    and earlier.any(decision => decision is :void(it) and it.ticket == number)
}
