// A month together with the clerk's decisions about it. Only the decisions are saved, and the rest
// is worked out again from them, so any one of them can be taken back.
import ./amendments { Amendment, Amendments, Voiding, Voids, recorded }
import ./bills { charge_of }
import ./decisions {
  Acceptance, Decision, Pairing, Settled, has_acceptance, has_void, is_about, may_reprice,
  weight_in,
}
import ./exits { could_follow, is_own_exit, is_retyped_exit, is_within_a_day }
import ./fitting {
  all_fit, all_stand, amends, are_latest, are_voided, can_join, clash, is_suitable, latest,
  latest_amendments, none_clash, replay_keeps_all, replayed, stands, voids_in,
}
import ./history { Visit, history_of }
import ./ledger { Ledger }
import ./matches { Sightings, open_strays }
import ./month { Month }
import ./tickets { StrayExit, Ticket, Truck, Weighing }

part book/accepting, book/replay, book/taking_back, proofs/book, proofs/book_lemmas

pub type Book {
  pub readonly month: Frozen<Month>,
  pub readonly decisions: List<Decision>,
  pub readonly ledger: Ledger,
  accepted: Accepted,
}
  claim are_in_step(@month.value, @decisions, @ledger, @accepted)
  claim are_latest(@ledger.amendments, @month.value, @decisions)
  claim every number: Text { @ledger.voids.has(number) == has_void(@decisions, number) }

// What holds of a book's parts, even partway through a replay.
spec fn are_in_step(
  month: Month,
  decisions: [Decision],
  ledger: Ledger,
  accepted: Accepted,
) -> Bool {
  all_fit(month, decisions)
    and all_stand(month, ledger.amendments, ledger.voids, decisions)
    and none_clash(month, ledger.voids, decisions)
    // The ledger has the decisions' weights, in their order, and no others.
    and ledger.weights == decisions.filter_map(weight_in)
    // It has every pairing that was decided, with the month's own exit, and no others.
    and (every decision in decisions {
      if decision is :pair(it) { ledger.pairs.get(it.ticket)?.number == it.exit }
    })
    and (every ticket, exit in ledger.pairs {
      decisions.has(:pair(Pairing { ticket, exit: exit.number })) and month.strays.has(exit)
    })
    // It has every void, and nothing is accepted but by a decision.
    and (every number: Text { ledger.voids.has(number) or not has_void(decisions, number) })
    and (every it: Acceptance { includes(accepted, it) == has_acceptance(decisions, it) })
}

// Returns false, and changes nothing, if the decision doesn't fit.
pub fn Book.decide(edit self, decision: Decision) -> Bool {
  claim result == match decision {
    :amend(it) => old @can_amend(it)
    else => can_join(@month.value, @ledger.amendments, @ledger.voids, old @decisions, decision)
  }

  claim if result { @decisions == old @decisions + [decision] }
  claim result or identical(self, old self)
  claim identical(@month, old @month)

  // Accepting a ticket changes nobody's bill.
  claim if decision is :accept(_) { identical(@ledger, old @ledger) }

  // Amending or voiding a ticket changes no other ticket's bill, and no pairing.
  claim if decision is :amend(_) | :void(_) {
    identical(@ledger.pairs, (old @ledger).pairs) and every ticket: Ticket {
      is_about(decision, ticket) or @ledger.bill(ticket) == (old @ledger).bill(ticket)
    }
  }

  // Nothing accepts, amends or pairs a void ticket.
  claim every ticket in @month.tickets {
    if (old @ledger).is_void(ticket) and is_about(decision, ticket) {
      not result or decision is :date_weight(_)
    }
  }

  // A pairing or a new weight that fits always reaches the ledger, just as the clerk gave it.
  claim if decision is :pair(it)
      and @month.ticket(it.ticket) is some(ticket)
      and @month.stray(it.exit) is some(exit) {
    result == old @can_pair(ticket, exit)
      and (not result or @ledger.pairs.get(ticket.number) == exit)
  }

  claim if decision is :date_weight(dated)
      and any ticket in @month.tickets { dated.is_for(ticket) } {
    result and @ledger.weights == (old @ledger).weights + [dated]
  }

  match decision {
    :amend(amendment) => {
      if not @can_amend(amendment) { return false }
      @ledger.amend(amendment)
    }
    :void(voiding) => {
      if @month.ticket(voiding.ticket) is none or @ledger.voids.has(voiding.ticket) { return false }
      @ledger.void(voiding)
    }
    else => return enter(decision, @month.value, edit @decisions, edit @ledger, edit @accepted)
  }

  @decisions.push(decision)
  true
}

pub fn Book.can_pair(self, ticket: Ticket, exit: StrayExit) -> Bool {
  @ledger.can_pair(ticket, exit, @month.value)
}

// A replay doesn't ask this, since taking one amendment back may leave another changing nothing.
fn Book.can_amend(self, amendment: Amendment) -> Bool {
  ticket = @month.ticket(amendment.ticket) else return false
  not @ledger.is_void(ticket)
    and amendment.weights.suits(ticket)
    and amendment.weights != @ledger.in_force(ticket)
    and @obstacle_to(amendment) is none
}

// Whether the truck would still be in the file without its void tickets.
pub fn Book.has_visits(self, truck: Truck) -> Bool {
  @month.tickets_of(truck).any(ticket => not @ledger.is_void(ticket))
}

pub fn Book.history(self, truck: Truck) -> List<Visit> {
  history_of(@month.tickets_of(truck), self)
}

pub fn Book.is_set_aside(self, decision: Decision) -> Bool {
  decision is :pair(it) and @ledger.voids.has(it.ticket)
}

// The earliest ticket that a decision is about.
pub fn Book.first_ticket_of(self, decision: Decision) -> Ticket? {
  match decision {
    :accept(acceptances) => @month.ticket((try acceptances.first()).ticket)
    :pair(pairing) => @month.ticket(pairing.ticket)
    :date_weight(dated) => @month.tickets.first_where(ticket => dated.covers(ticket))
    :amend(amendment) => @month.ticket(amendment.ticket)
    :void(voiding) => @month.ticket(voiding.ticket)
  }
}
