// A month together with the clerk's decisions about it. Only the decisions are saved, and the rest
// is worked out again from them, so any one of them can be taken back.
import ./amendments { Amendment, Amendments, Voiding, Voids, recorded }
import ./bills { charge_of }
import ./decisions {
  Acceptance, Decision, Pairing, has_acceptance, has_void, is_about, may_reprice, weight_in,
}
import ./exits { could_follow, is_own_exit, is_retyped_exit, is_within_a_day }
import ./fitting {
  all_fit, all_stand, amends, are_latest, are_voided, can_join, clash, is_suitable, latest,
  latest_amendments, none_clash, replay_keeps_all, replayed, stands, voids_in,
}
import ./history { Visit, history_of }
import ./ledger { Ledger }
import ./matches { Sightings, open_strays }
import ./month { Month }
import ./tickets { StrayExit, Ticket, Truck, Weighing }

part proofs/book

// Each ticket's acceptances, by its number.
type Accepted = Map<Text, List<Acceptance>>

fn includes(accepted: Accepted, acceptance: Acceptance) -> Bool {
  accepted.get(acceptance.ticket) is some(own) and own.has(acceptance)
}

// What holds of a book's parts, even partway through a replay.
spec fn are_in_step(
  month: Month,
  decisions: [Decision],
  ledger: Ledger,
  accepted: Accepted,
) -> Bool {
  all_fit(month, decisions)
    and all_stand(month, ledger.amendments, ledger.voids, decisions)
    and none_clash(month, ledger.voids, decisions)
    // The ledger has the decisions' weights, in their order, and no others.
    and ledger.weights == decisions.filter_map(weight_in)
    // It has every pairing that was decided, with the month's own exit, and no others.
    and (every decision in decisions {
      if decision is :pair(it) { ledger.pairs.get(it.ticket)?.number == it.exit }
    })
    and (every ticket, exit in ledger.pairs {
      decisions.has(:pair(Pairing { ticket, exit: exit.number })) and month.strays.has(exit)
    })
    // It has every void, and nothing is accepted but by a decision.
    and (every number: Text { ledger.voids.has(number) or not has_void(decisions, number) })
    and (every it: Acceptance { includes(accepted, it) == has_acceptance(decisions, it) })
}

pub type Book {
  pub readonly month: Frozen<Month>,
  pub readonly decisions: List<Decision>,
  pub readonly ledger: Ledger,
  accepted: Accepted,
}
  claim are_in_step(@month.value, @decisions, @ledger, @accepted)
  claim are_latest(@ledger.amendments, @month.value, @decisions)
  claim every number: Text { @ledger.voids.has(number) == has_void(@decisions, number) }

// Any decision that doesn't fit the month is left out.
pub fn Book.new(take month: Frozen<Month>, saved: [Decision]) -> Book {
  claim identical(result.month, old month)
  claim are_latest(result.ledger.amendments, (old month).value, saved)
  claim are_voided(result.ledger.voids, (old month).value, saved)
  claim result.decisions
    == replayed((old month).value, result.ledger.amendments, result.ledger.voids, saved)

  // The amendments and voids go in first, since a pairing may rest on a later one.
  var ledger =
    Ledger(amendments: latest_amendments(month.value, saved), voids: voids_in(month.value, saved))
  var decisions = List<Decision>(), accepted = Accepted()
  for at, decision in saved {
    invariant every number: Text {
      latest(month.value, decisions, number) == latest(month.value, saved[..at], number)
    }

    invariant every number: Text {
      has_void(decisions, number)
        == (has_void(saved[..at], number) and month.ticket(number) is not none)
    }

    _ = enter(decision, month.value, edit decisions, edit ledger, edit accepted)
  }

  Book { month, decisions, ledger, accepted }
}

// Replaying a book's decisions, as the page does after every change, loses none and moves no bill.
pub proof fn saved_work_comes_back(book: Book, ticket: Ticket) {
  claim if Book(book.month, book.decisions) returns again {
    again.decisions == book.decisions
      and again.ledger.bill(ticket) == book.ledger.bill(ticket)
      and again.is_accepted(ticket) == book.is_accepted(ticket)
      and again.is_load_accepted(ticket) == book.is_load_accepted(ticket)
  }

  if Book(book.month, book.decisions) returns again {
    replay_keeps_all(book.month.value, again.ledger.amendments, again.ledger.voids, book.decisions)
    same_decisions_same_bill(again, book, ticket)
  }
}

// Whatever was decided, an exit that's paired with one of the month's tickets could be that
// visit's. Unless the ticket is void, it's neither another ticket's own exit nor serves another.
pub proof fn an_exit_serves_one_visit(book: Book) {
  claim every at, ticket in book.month.tickets {
    if book.ledger.pairs.get(ticket.number) is some(exit) {
      could_follow(exit, ticket)
        and exit.weight < book.ledger.loaded(ticket)
        and every other_at, other in book.month.tickets {
          not is_own_exit(exit, other)
            and if not book.ledger.is_void(ticket) {
              not is_own_exit(exit, Ticket { ..other, exit: book.ledger.own_exit(other) })
                and (other_at == at
                  or book.ledger.is_void(other)
                  or book.ledger.pairs.get(other.number)?.number != exit.number)
            }
        }
    }
  }
}

// Stray exits with the same date, time and weight serve one visit between them. Every book is like
// this, whether it was decided, loaded or read back from the browser.
pub proof fn a_weighing_serves_one_visit(book: Book) {
  claim every ticket, exit in book.ledger.pairs {
    every other_ticket, other in book.ledger.pairs {
      ticket == other_ticket
        or has_void(book.decisions, ticket)
        or has_void(book.decisions, other_ticket)
        or (exit.date, exit.time, exit.weight) != (other.date, other.time, other.weight)
    }
  }
}

// A pairing that's set aside makes no difference to what any ticket can be paired with, and so to
// what it's offered.
pub proof fn a_void_ticket_holds_no_exit(book: Book, index: Size, ticket: Ticket, exit: StrayExit) {
  require index < book.decisions.size
  require book.decisions[index] is :pair(it) and has_void(book.decisions, it.ticket)
  claim if book.decisions_without(index) returns saved
      and Book(book.month, saved) returns unpaired {
    unpaired.can_pair(ticket, exit) == book.can_pair(ticket, exit)
  }

  taking_back_leaves_the_rest(book, index, ticket)
  if book.decisions_without(index) returns saved and Book(book.month, saved) returns unpaired {
    prove every number: Text {
      unpaired.ledger.voids.has(number) == book.ledger.voids.has(number)
    }

    prove every number: Text {
      unpaired.ledger.amendments.get(number) == book.ledger.amendments.get(number)
    } by {
      others_amend_the_same(book.month.value, book.decisions, index, number)
    }

    pairs_in_use_are_kept(book, unpaired)
    pairs_in_use_are_kept(unpaired, book)
  }
}

// A void ticket is charged nothing. Any other is billed from the weights of its latest amendment,
// or else from the recorded ones, and an exit always comes before an estimate.
pub proof fn bills_go_by_the_weights_in_force(book: Book, ticket: Ticket) {
  require book.month.tickets.has(ticket)

  spec weights =
    latest(book.month.value, book.decisions, ticket.number)?.weights else recorded(ticket)
  spec bill = book.ledger.bill(ticket)
  claim (weights.exit is none) == (ticket.exit is none)
  claim if has_void(book.decisions, ticket.number) {
    bill is none and charge_of(bill) == 0
  } else if weights.exit is some(exit) {
    bill?.weight == weights.loaded - exit and bill?.empty.source == :own_exit
  } else if book.ledger.pairs.get(ticket.number) is some(exit) {
    bill?.weight == weights.loaded - exit.weight and exit.weight < weights.loaded
  } else if weights.estimate is some(estimate) {
    bill?.weight == weights.loaded - estimate and ticket.stored is none
  } else if bill is some(it) {
    it.weight == weights.loaded - it.empty.weight
  }
}

// Returns false, and changes nothing, if the decision doesn't fit.
pub fn Book.decide(edit self, decision: Decision) -> Bool {
  claim result == match decision {
    :amend(it) => old @can_amend(it)
    else => can_join(@month.value, @ledger.amendments, @ledger.voids, old @decisions, decision)
  }

  claim if result { @decisions == old @decisions + [decision] }
  claim result or identical(self, old self)
  claim identical(@month, old @month)

  // Accepting a ticket changes nobody's bill.
  claim if decision is :accept(_) { identical(@ledger, old @ledger) }

  // Amending or voiding a ticket changes no other ticket's bill, and no pairing.
  claim if decision is :amend(_) | :void(_) {
    identical(@ledger.pairs, (old @ledger).pairs) and every ticket: Ticket {
      is_about(decision, ticket) or @ledger.bill(ticket) == (old @ledger).bill(ticket)
    }
  }

  // Nothing accepts, amends or pairs a void ticket.
  claim every ticket in @month.tickets {
    if (old @ledger).is_void(ticket) and is_about(decision, ticket) {
      not result or decision is :date_weight(_)
    }
  }

  // A pairing or a new weight that fits always reaches the ledger, just as the clerk gave it.
  claim if decision is :pair(it)
      and @month.ticket(it.ticket) is some(ticket)
      and @month.stray(it.exit) is some(exit) {
    result == old @can_pair(ticket, exit)
      and (not result or @ledger.pairs.get(ticket.number) == exit)
  }

  claim if decision is :date_weight(dated)
      and any ticket in @month.tickets { dated.is_for(ticket) } {
    result and @ledger.weights == (old @ledger).weights + [dated]
  }

  match decision {
    :amend(amendment) => {
      if not @can_amend(amendment) { return false }
      @ledger.amend(amendment)
    }
    :void(voiding) => {
      if @month.ticket(voiding.ticket) is none or @ledger.voids.has(voiding.ticket) { return false }
      @ledger.void(voiding)
    }
    else => return enter(decision, @month.value, edit @decisions, edit @ledger, edit @accepted)
  }

  @decisions.push(decision)
  true
}

pub fn Book.can_pair(self, ticket: Ticket, exit: StrayExit) -> Bool {
  @ledger.can_pair(ticket, exit, @month.value)
}

// A replay doesn't ask this, since taking one amendment back may leave another changing nothing.
fn Book.can_amend(self, amendment: Amendment) -> Bool {
  ticket = @month.ticket(amendment.ticket) else return false
  not @ledger.is_void(ticket)
    and amendment.weights.suits(ticket)
    and amendment.weights != @ledger.in_force(ticket)
    and @obstacle_to(amendment) is none
}

// Adds a decision to a book's parts, if it fits. The ledger has its amendments and voids already.
fn enter(
  decision: Decision,
  month: Month,
  edit decisions: List<Decision>,
  edit ledger: Ledger,
  edit accepted: Accepted,
) -> Bool {
  proved require are_in_step(month, decisions, ledger, accepted)
  proved require if decision is :void(it) and month.ticket(it.ticket) is not none {
    ledger.voids.has(it.ticket)
  }

  claim are_in_step(month, decisions, ledger, accepted)
  claim result == can_join(month, ledger.amendments, ledger.voids, old decisions, decision)
  claim decisions == if result { old decisions + [decision] } else { old decisions }
  claim identical(ledger.amendments, old ledger.amendments)
    and identical(ledger.voids, old ledger.voids)
  claim result or (identical(ledger, old ledger) and identical(accepted, old accepted))
  claim if decision is :accept(_) { identical(ledger, old ledger) }

  match decision {
    :accept(acceptances) => {
      if acceptances.any(
        it => month.ticket(it.ticket) is none or is_void_yet(it.ticket, decisions, ledger)
      ) {
        return false
      }

      if acceptances.all(it => includes(accepted, it)) { return false }
      add_all(edit accepted, acceptances)
    }
    :pair(pairing) => {
      ticket = month.ticket(pairing.ticket) else return false
      exit = month.stray(pairing.exit) else return false
      if is_void_yet(pairing.ticket, decisions, ledger) { return false }
      is_kept = if ledger.is_void(ticket) {
        ledger.set_aside(ticket, exit)
      } else {
        ledger.pair(ticket, exit, month)
      }

      if not is_kept { return false }
    }
    :date_weight(dated) => {
      if not month.tickets.any(ticket => dated.is_for(ticket)) { return false }
      ledger.date_weight(dated)
    }
    :amend(amendment) => if not is_suitable(month, amendment) { return false }
    :void(voiding) => {
      if month.ticket(voiding.ticket) is none or is_void_yet(voiding.ticket, decisions, ledger) {
        return false
      }
    }
  }

  prove can_join(month, ledger.amendments, ledger.voids, decisions, decision)
  decisions.push(decision)
  prove all_fit(month, decisions) and all_stand(month, ledger.amendments, ledger.voids, decisions)
  prove every made in decisions {
    if made is :pair(it) { ledger.pairs.get(it.ticket)?.number == it.exit }
  }

  true
}

// Partway through a replay, the ledger also has the voids that are still to come.
fn is_void_yet(number: Str, earlier: [Decision], ledger: Ledger) -> Bool {
  ledger.voids.has(number)
    and earlier.any(decision => decision is :void(it) and it.ticket == number)
}

fn add_all(edit accepted: Accepted, added: [Acceptance]) {
  claim every it: Acceptance {
    includes(accepted, it) == (includes(old accepted, it) or added.has(it))
  }

  for acceptance in added {
    accepted.get_or_insert(acceptance.ticket, []).push(acceptance)
  }
}

// Whether the truck would still be in the file without its void tickets.
pub fn Book.has_visits(self, truck: Truck) -> Bool {
  @month.tickets_of(truck).any(ticket => not @ledger.is_void(ticket))
}

pub fn Book.history(self, truck: Truck) -> List<Visit> {
  history_of(@month.tickets_of(truck), self)
}

// What the clerk would settle by accepting these tickets now.
pub fn Book.acceptances(self, tickets: [Ticket]) -> List<Acceptance> {
  trucks = Set.of(tickets.map(it => it.truck())).keys()
  sightings = Map.of(trucks, truck => (truck, Sightings(@history(truck))))
  tickets.map(ticket => {
    seen = sightings.get(ticket.truck()) else panic("each ticket's truck was looked up")
    strays = open_strays(self, ticket, seen).map(it => it.exit.weighing())
    Acceptance {
      ticket: ticket.number,
      weight: @ledger.bill(ticket)?.weight,
      amended: @ledger.amendments.get(ticket.number)?.weights,
      only_stray: not strays.is_empty(),
      strays,
    }
  })
}

// A ticket is accepted at one weight. If it's repriced or amended later, it's judged afresh.
fn Book.holds(self, acceptance: Acceptance, ticket: Ticket) -> Bool {
  acceptance.ticket == ticket.number
    and acceptance.weight == @ledger.bill(ticket)?.weight
    and acceptance.amended == @ledger.amendments.get(ticket.number)?.weights
}

pub fn Book.is_accepted(self, ticket: Ticket) -> Bool {
  claim result == any it: Acceptance { has_acceptance(@decisions, it) and @holds(it, ticket) }

  @accepted.get(ticket.number) is some(own) and own.any(it => @holds(it, ticket))
}

// Whether she accepted the ticket itself, and didn't just turn down a stray.
pub fn Book.is_load_accepted(self, ticket: Ticket) -> Bool {
  claim result == any it: Acceptance {
    has_acceptance(@decisions, it) and @holds(it, ticket) and it.only_stray == false
  }

  @accepted.get(ticket.number) is some(own)
    and own.any(it => @holds(it, ticket) and it.only_stray == false)
}

pub fn Book.has_turned_down(self, ticket: Ticket, weighing: Weighing) -> Bool {
  claim result == any it: Acceptance {
    has_acceptance(@decisions, it) and @holds(it, ticket) and it.strays.has(weighing)
  }

  @accepted.get(ticket.number) is some(own)
    and own.any(it => @holds(it, ticket) and it.strays.has(weighing))
}

pub fn Book.is_set_aside(self, decision: Decision) -> Bool {
  decision is :pair(it) and @ledger.voids.has(it.ticket)
}

// A saved `pairing` that was left out, since the weighing already serves the one that's `kept`.
pub data Repeat { pairing: Pairing, kept: Pairing }

// Older saved work could pair one weighing twice, under two numbers.
pub fn Book.repeats_in(self, saved: [Decision]) -> List<Repeat> {
  saved.filter_map(decision => {
    :pair(pairing) = decision else return none
    if @ledger.pairs.get(pairing.ticket)?.number == pairing.exit { return none }
    (ticket, exit) = try @ledger.paired_as((try @month.stray(pairing.exit)).weighing())
    if exit == pairing.exit { return none }
    Repeat { pairing, kept: Pairing { ticket, exit } }
  })
}

// The earliest ticket that a decision is about.
pub fn Book.first_ticket_of(self, decision: Decision) -> Ticket? {
  match decision {
    :accept(acceptances) => @month.ticket((try acceptances.first()).ticket)
    :pair(pairing) => @month.ticket(pairing.ticket)
    :date_weight(dated) => @month.tickets.first_where(ticket => dated.covers(ticket))
    :amend(amendment) => @month.ticket(amendment.ticket)
    :void(voiding) => @month.ticket(voiding.ticket)
  }
}

// A paired exit would be no lighter than the loaded truck, or another ticket's own, or also serve a
// ticket that's no longer void.
pub type Harm = too_heavy | own_exit | two_visits

// A pairing that wouldn't stand after a change, and so has to be taken back first.
pub data Obstacle { pairing: Pairing, harm: Harm }

fn Book.obstacle_under(self, amendments: Amendments, voids: Voids) -> Obstacle? {
  claim (result is none) == all_stand(@month.value, amendments, voids, @decisions)
  claim if result is some(it) {
    @decisions.has(:pair(it.pairing))
      and not stands(@month.value, amendments, voids, :pair(it.pairing))
  }

  fallen = try @decisions.first_where(it => not stands(@month.value, amendments, voids, it))
  :pair(pairing) = fallen else panic("only a pairing can fall")
  exit = @month.stray(pairing.exit) else panic("a paired exit is in the month")
  is_own = is_retyped_exit(exit, @month.value, amendments) and not voids.has(pairing.ticket)
  Obstacle { pairing, harm: if is_own { :own_exit } else { :too_heavy } }
}

pub fn Book.obstacle_to(self, amendment: Amendment) -> Obstacle? {
  claim (result is none) == every ticket, exit in @ledger.pairs {
    (ticket != amendment.ticket or exit.weight < amendment.weights.loaded)
      and (@ledger.voids.has(ticket)
        or exit.number != amendment.ticket
        or amendment.weights.exit != exit.weight
        or not (@month.ticket(exit.number) is some(namesake) and is_within_a_day(exit, namesake)))
  }

  var amendments = copy @ledger.amendments
  amendments[amendment.ticket] = amendment
  prove every decision in @decisions {
    if decision is :pair(it) {
      @month.stray(it.exit) is some(exit) and @ledger.pairs.get(it.ticket) == exit
    }
  }

  @obstacle_under(amendments, @ledger.voids)
}

// The pairing that has taken a void ticket's exit, or a repeat of it.
fn Book.rival_of(self, number: Str) -> Obstacle? {
  (ticket, exit) = try @ledger.paired_as((try @ledger.pairs.get(number)).weighing())
  Obstacle { pairing: Pairing { ticket, exit }, harm: :two_visits }
}

// Fails with an Obstacle if a pairing rests on the decision.
pub fn Book.decisions_without(self, index: Size) -> List<Decision> {
  require index < @decisions.size
  spec rest = @decisions[..index] + @decisions[index + 1..]
  claim if succeeds { result == rest }
  claim succeeds or @decisions[index] is :amend(_) | :void(_)
  claim every amendments: Amendments {
    every voids: Voids {
      if are_latest(amendments, @month.value, rest) and are_voided(voids, @month.value, rest) {
        succeeds
          == (all_stand(@month.value, amendments, voids, rest)
            and none_clash(@month.value, voids, rest))
      }
    }
  }

  prove if @decisions[index] is not :amend(_) {
    every number: Text {
      latest(@month.value, rest, number) == latest(@month.value, @decisions, number)
    }
  }

  prove all_stand(@month.value, @ledger.amendments, @ledger.voids, rest)
  prove every voids: Voids {
    if are_voided(voids, @month.value, rest) {
      none_clash(@month.value, voids, rest)
        == not (@decisions[index] is :void(it) and @rival_of(it.ticket) is not none)
    }
  } by {
    if are_voided(voids, @month.value, rest) { only_a_rival_clashes(self, index, voids) }
  }

  var others = copy @decisions
  found = match others.remove(index) {
    :amend(_) => @obstacle_under(latest_amendments(@month.value, others), @ledger.voids)
    :void(it) =>
      @rival_of(it.ticket) else @obstacle_under(@ledger.amendments, voids_in(@month.value, others))
    :accept(_) | :pair(_) | :date_weight(_) => none
  }

  if found is some(obstacle) { fail obstacle }
  others
}

// Taking back one decision loses no other, and moves the bill of no ticket that it wasn't about.
pub proof fn taking_back_leaves_the_rest(book: Book, index: Size, ticket: Ticket) {
  require index < book.decisions.size
  claim if book.decisions_without(index) returns saved and Book(book.month, saved) returns after {
    after.decisions == book.decisions[..index] + book.decisions[index + 1..]
      and (may_reprice(book.decisions[index], ticket)
        or after.ledger.bill(ticket) == book.ledger.bill(ticket))
  }

  // The others still fit, and it's refused unless they still stand, so a replay keeps them all.
  others_still_fit(book.month.value, book.decisions, index)
  if book.decisions_without(index) returns saved and Book(book.month, saved) returns after {
    replay_keeps_all(book.month.value, after.ledger.amendments, after.ledger.voids, saved)
    if not may_reprice(book.decisions[index], ticket) {
      same_decisions_same_bill(after, book, ticket)
    }
  }
}

// A void can always be taken straight back, and then every ticket is paired and billed as it was.
pub proof fn a_void_comes_straight_back(
  before: Book,
  after: Book,
  voiding: Voiding,
  ticket: Ticket,
) {
  require identical(before.month, after.month)
    and after.decisions == before.decisions + [:void(voiding)]
  claim not (after.decisions_without(before.decisions.size) fails)
  claim if after.decisions_without(before.decisions.size) returns saved
      and Book(after.month, saved) returns again {
    again.ledger.pairs.get(ticket.number) == before.ledger.pairs.get(ticket.number)
      and again.ledger.bill(ticket) == before.ledger.bill(ticket)
  }

  saved_work_comes_back(before, ticket)
  if after.decisions_without(before.decisions.size) returns saved
      and Book(after.month, saved) returns again {
    prove again.decisions == before.decisions
    same_decisions_same_pairing(again, before, ticket)
  }
}
