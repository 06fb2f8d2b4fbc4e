// Puts doubts and decisions into the clerk's words.
import ./rules/amendment_drafts { Problem }
import ./rules/amendments { Amendment }
import ./rules/book { Obstacle }
import ./rules/cases { Case }
import ./rules/containers { Discrepancy, Spell }
import ./rules/decisions { Decision, Pairing }
import ./rules/doubts { greatest_load }
import ./rules/ledger { DatedWeight }
import ./rules/matches { Match }
import ./rules/month { Month }
import ./rules/older_work { DroppedPairing }
import ./words { count, dates_of, day, pounds }

pub fn headline(case: Case) -> Text {
  match case.doubt {
    :weighs_differently(found) | :weighed_around(found) | :figure_recurs(found) =>
      "Weighs {difference(found.likely_weight - figure(case))} than on file"
    :weighed_later(found) =>
      "May have been {difference(found.likely_weight - figure(case))} all along"
    :loads_shifted(shift) => "Loads suddenly {difference(shift)}"
    :stray_fits(_) => "A stray exit seems to fit"
    :no_empty_weight => "No exit, and nothing on file"
    :skipped_exit(_, _) => "Usually weighs out, but didn't"
    :no_load => "No heavier loaded than empty"
    :overload(_) => "More than this truck carries"
  }
}

pub fn reasons(case: Case) -> Text {
  visit = case.visits[0]
  load = visit.bill?.weight else 0
  match case.doubt {
    :weighs_differently(found) => "{evidence(found)}, but {count(case.visits.size, "ticket")} took it to weigh {pounds(figure(case))}. {onset(found.spell)}"
    :weighed_later(found) => "{evidence(found)}. Before that, {count(case.visits.size, "ticket")} took it to weigh {pounds(figure(case))}, and no exit shows whether it did. Reprice only from a day when you know that it had changed."
    :weighed_around(found) => "It weighed out at about {pounds(found.likely_weight)} both before and after {count(case.visits.size, "ticket")} that took it to weigh {pounds(figure(case))}."
    :figure_recurs(found) => "Its exits on both sides of a ticket showed that a stored {pounds(figure(case))} was wrong. It last weighed out at about {pounds(found.likely_weight)}, and that figure has been used since."
    :loads_shifted(shift) => "From {day(visit.ticket.date)} on, its loads average {difference(shift)} than before, and it hasn't weighed out since. That may be a new container or a new route. The new weight offered here is only an estimate, so weigh it empty if you can."
    :stray_fits(best) => "This ticket has no exit of its own. {sighting(best)}"
    :no_empty_weight => "The truck never weighed out and has no stored empty weight, so nothing has been billed for this load."
    :skipped_exit(exits, visits) => "It weighed out on {exits} of its {visits} visits. This time it didn't, and the figure on file was used."
    :no_load => "It came in at {pounds(visit.loaded)}, which leaves a load of {pounds(load)}. It may have been partly off the scale, or be another truck. Nothing is charged for it."
    :overload(some(usual)) =>
      "This load is {pounds(load)}, where the truck's usual one is {pounds(usual)}."
    :overload(none) =>
      "This load is {pounds(load)}, and no road truck carries over {pounds(greatest_load)}."
  }
}

pub fn decision(made: Decision, month: Month) -> Text {
  match made {
    :accept([only]) => "Accepted ticket {only.ticket}"
    :accept(several) => "Accepted {count(several.size, "ticket")}"
    :pair(pairing) => "Paired ticket {pairing.ticket} with exit {pairing.exit}"
    :date_weight(dated) =>
      "Set {truck_of(dated, month)} to {pounds(dated.weight)} {dates_of(dated)}"
    :amend(amendment) => "Amended ticket {amendment.ticket}: {changes_in(amendment, month)}"
    :void(voiding) => "Voided ticket {voiding.ticket}"
  }
}

fn changes_in(amendment: Amendment, month: Month) -> Text {
  ticket = month.ticket(amendment.ticket) else panic("an amended ticket is in the month")
  var changes = amendment.weights.retypings(ticket)
  if amendment.weights.estimate is some(weight) { changes.push("an estimate of {pounds(weight)}") }
  if changes.is_empty() { "back to its recorded weights" } else { changes.join(", and ") }
}

pub fn problem(found: Problem) -> Text {
  match found {
    :not_pounds => "Enter whole pounds, from 1 to 999,999."
    :no_change => "Nothing is changed yet. Enter a new weight."
    :blocked(cause) => obstacle(cause)
  }
}

pub fn obstacle(found: Obstacle) -> Text {
  Pairing { ticket, exit } = found.pairing
  advice = "First take back the pairing of ticket {ticket} with exit {exit}"
  match found.harm {
    :too_heavy => "That would leave a paired exit no lighter than the loaded truck. {advice}."
    :own_exit => "That would leave a paired exit another ticket's own. {advice}."
    :two_visits =>
      "That would leave one exit serving two visits. {advice}, or else the one that's set aside."
  }
}

// Returns a notice for each cause that dropped any of the pairings.
pub fn dropped(pairings: [DroppedPairing]) -> List<Text> {
  var taken = "", left_out = ""
  for it in pairings {
    loss = "Ticket {it.pairing.ticket} is no longer paired with exit {it.pairing.exit}"
    match it.cause {
      :weighing_taken(kept) =>
        taken.add(" {loss}, which repeats ticket {kept.ticket}'s exit {kept.exit}.")
      :exit_left_out => left_out.add(" {loss}.")
    }
  }

  [
    ("one weighing twice, so only its first pairing is kept", taken),
    ("an exit that's now left out along with its ticket, so that pairing is dropped", left_out),
  ].filter_map(((cause, losses)) => {
    if losses.is_empty() { none } else { some("Your saved work paired {cause}.{losses}") }
  })
}

// Says whose truck it is, where its name alone wouldn't tell.
fn truck_of(dated: DatedWeight, month: Month) -> Text {
  if month.trucks_named(dated.vehicle).size < 2 { return dated.vehicle }
  "{dated.hauler else "every hauler"}'s {dated.vehicle}"
}

fn figure(case: Case) -> Int {
  case.visits[0].on_file?.weight else panic("only a figure on file can be contradicted")
}

fn difference(change: Int) -> Text {
  "{pounds(change.abs())} {if change > 0 { "heavier" } else { "lighter" }}"
}

fn evidence(found: Discrepancy) -> Text {
  (weight, spell) = (pounds(found.likely_weight), found.spell)
  if spell.exits == 1 {
    return "It weighed out once at {weight}, on {day(spell.first_weighed)}"
  }

  "It weighed out {spell.exits} times at about {weight}, starting {day(spell.first_weighed)}"
}

fn onset(spell: Spell) -> Text {
  date = spell.weighed_before else return "It hadn't weighed out before that."
  "The change came some time after its exit on {day(date)}."
}

fn sighting(best: Match) -> Text {
  who = if best.exit.vehicle.is_empty() {
    "an unnamed truck"
  } else {
    "a truck entered as {best.exit.vehicle}"
  }

  "But {count(best.stay.ms() / 60_000, "minute")} later, {who} left at {pounds(best.exit.weight)} without closing a ticket."
}
