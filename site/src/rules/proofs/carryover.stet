// What's proved of loading another file, and then the lemmas for it.
part of carryover

// Every decision that the clerk is told she'll keep is still there once the page has saved it with
// the next file, and opened that.
pub proof fn kept_decisions_come_back(book: Book, next: Frozen<Month>, orphans: [StrayExit]) {
  claim if Carryover(book, next) returns carryover
      and carryover.decisions() returns kept
      and as_saved(kept) returns saved
      and open_saved(saved, next, orphans) returns after {
    after.decisions == kept and after.decisions.size == carryover.kept_count()
  }

  if Carryover(book, next) returns carryover and carryover.decisions() returns kept {
    todays_work_is_up_to_date(kept, next.value, orphans)
    carried_decisions_replay(book, next)
  }
}

// Loading a file never bills a ticket with the clerk's weight unless she had one like it before
// her: the same truck, hauler and stored figure, in the same month.
pub proof fn kept_weights_bring_no_surprise(
  book: Book,
  next: Frozen<Month>,
  orphans: [StrayExit],
  ticket: Ticket,
) {
  require next.tickets.has(ticket)
  claim if Carryover(book, next) returns carryover
      and carryover.decisions() returns kept
      and as_saved(kept) returns saved
      and open_saved(saved, next, orphans) returns after
      and after.ledger.bill(ticket)?.empty.source == :dated {
    any seen in book.month.tickets {
      (seen.vehicle, seen.hauler, seen.stored) == (ticket.vehicle, ticket.hauler, ticket.stored)
        and (seen.date.year, seen.date.month) == (ticket.date.year, ticket.date.month)
    }
  }

  if Carryover(book, next) returns carryover
      and carryover.decisions() returns kept
      and as_saved(kept) returns saved
      and open_saved(saved, next, orphans) returns after
      and after.ledger.weights.filter(it => it.covers(ticket)).last() is some(dated) {
    kept_decisions_come_back(book, next, orphans)
    prove after.ledger.weights.has(dated) and dated.covers(ticket)
    prove kept.has(:date_weight(dated))
    prove carryover.kept.has(:date_weight(dated))
    prove overrules_no_more(dated, book.month.value, next.value)
  }
}

// Whether `after` is `before` with its ticket's `strays` added, and nothing else changed.
spec fn adds_strays(strays: StraysByTicket, before: Acceptance, after: Acceptance) -> Bool {
  before == Acceptance { ..after, strays: before.strays }
    and after.strays == before.strays + (strays.get(before.ticket) else [])
}

spec fn passes_over(strays: StraysByTicket, before: Decision, after: Decision) -> Bool {
  :accept(plain) = before else return after == before
  after is :accept(marked)
    and marked.size == plain.size
    and every at, it in plain { adds_strays(strays, it, marked[at]) }
}

spec fn all_pass_over(strays: StraysByTicket, before: [Decision], after: [Decision]) -> Bool {
  after.size == before.size and every at, it in before { passes_over(strays, it, after[at]) }
}

// The kept decisions replay whole, and marking them with strays makes no difference to that.
proof fn carried_decisions_replay(book: Book, next: Frozen<Month>) {
  claim if Carryover(book, next) returns carryover
      and carryover.decisions() returns kept
      and Book(next, kept) returns after {
    after.decisions == kept
  }

  kept_decisions_replay(book, next)
  if Carryover(book, next) returns carryover
      and carryover.decisions() returns kept
      and old_strays(next, book, carryover.kept) returns strays
      and Book(next, carryover.kept) returns plain
      and Book(next, kept) returns after {
    marked_decisions_fit(next.value, strays, carryover.kept, kept)
    marked_decisions_stand(plain, strays, kept, after.ledger.amendments, after.ledger.voids)
    replay_keeps_all(next.value, after.ledger.amendments, after.ledger.voids, kept)
  }
}

proof fn marked_decisions_fit(
  month: Month,
  strays: StraysByTicket,
  before: [Decision],
  after: [Decision],
) {
  require all_fit(month, before) and all_pass_over(strays, before, after)
  claim all_fit(month, after)

  prove every at in 0..after.size { fits(month, after[..at], after[at]) } by {
    marked_decision_fits(month, strays, before[..at], after[..at], before[at], after[at])
  }
}

// A replay drops an acceptance that it has had already. But all of a ticket's acceptances gain the
// same strays, so two that differed still do.
proof fn marked_decision_fits(
  month: Month,
  strays: StraysByTicket,
  before: [Decision],
  after: [Decision],
  plain: Decision,
  marked: Decision,
) {
  require fits(month, before, plain)
  require all_pass_over(strays, before, after) and passes_over(strays, plain, marked)
  claim fits(month, after, marked)
}

proof fn voids_are_unmarked(strays: StraysByTicket, before: [Decision], after: [Decision]) {
  require all_pass_over(strays, before, after)
  claim every number: Text { has_void(after, number) == has_void(before, number) }
}

proof fn amendments_are_unmarked(
  month: Month,
  strays: StraysByTicket,
  before: [Decision],
  after: [Decision],
  number: Text,
) {
  require all_pass_over(strays, before, after)
  claim latest(month, after, number) == latest(month, before, number)

  if before.size > 0 {
    amendments_are_unmarked(
      month,
      strays,
      before[..before.size - 1],
      after[..after.size - 1],
      number,
    )
  }
}

proof fn marked_decisions_stand(
  plain: Book,
  strays: StraysByTicket,
  marked: [Decision],
  amendments: Amendments,
  voids: Voids,
) {
  spec month = plain.month.value

  require all_pass_over(strays, plain.decisions, marked)
  require are_latest(amendments, month, marked) and are_voided(voids, month, marked)

  claim all_stand(month, amendments, voids, marked) and none_clash(month, voids, marked)

  voids_are_unmarked(strays, plain.decisions, marked)
  prove every number: Text { voids.has(number) == plain.ledger.voids.has(number) }
  prove every number: Text {
    amendments.get(number) == plain.ledger.amendments.get(number)
  } by {
    amendments_are_unmarked(month, strays, plain.decisions, marked, number)
  }

  prove every decision in marked { decision is :accept(_) or plain.decisions.has(decision) }
}

proof fn kept_decisions_replay(book: Book, next: Frozen<Month>) {
  claim if kept_in(next, book) returns kept and Book(next, kept) returns after {
    after.decisions == kept
  }

  survivors_fit(book.month.value, next.value, book.decisions)
  if unchanged_in(next.value, book) returns unchanged
      and reopened_by(next, book, unchanged) returns reopened
      and kept_in(next, book) returns kept
      and Book(next, kept) returns after {
    the_rest_fit(next.value, unchanged, reopened)
    survivors_stand(book, next.value, reopened, after.ledger.amendments, after.ledger.voids)
    replay_keeps_all(next.value, after.ledger.amendments, after.ledger.voids, kept)
  }
}

spec fn carried(
  month: Month,
  next: Month,
  decisions: [Decision],
  reopened: Set<Text>,
) -> [Decision] {
  decisions.filter(it => survives(it, month, next)).filter(it => not accepts_any(it, reopened))
}

// A kept pairing's ticket is unchanged, and so keeps its amendments and its void too.
proof fn survivors_stand(
  book: Book,
  next: Month,
  reopened: Set<Text>,
  amendments: Amendments,
  voids: Voids,
) {
  spec kept = carried(book.month.value, next, book.decisions, reopened)

  require are_latest(amendments, next, kept) and are_voided(voids, next, kept)

  claim all_stand(next, amendments, voids, kept) and none_clash(next, voids, kept)

  prove every number: Text {
    amendments.get(number)
      == if next.ticket(number) == book.month.ticket(number) {
        book.ledger.amendments.get(number)
      } else {
        none
      }
  } by {
    amendments_kept(book.month.value, next, book.decisions, reopened, number)
  }

  prove every decision in kept {
    book.decisions.has(decision) and is_paired_alike(decision, book, next, voids)
  } by {
    survivor_is_paired_alike(book, next, reopened, voids, decision)
  }

  prove every decision in kept { stands(next, amendments, voids, decision) } by {
    survivor_stands(
      book.month.value, next, book.ledger.amendments, amendments, book.ledger.voids, voids,
      decision,
    )
  }
}

spec fn is_paired_alike(decision: Decision, book: Book, next: Month, voids: Voids) -> Bool {
  :pair(it) = decision else return true
  voids.has(it.ticket) == book.ledger.voids.has(it.ticket)
    and next.stray(it.exit) == book.month.stray(it.exit)
}

proof fn survivor_is_paired_alike(
  book: Book,
  next: Month,
  reopened: Set<Text>,
  voids: Voids,
  decision: Decision,
) {
  spec kept = carried(book.month.value, next, book.decisions, reopened)

  require are_voided(voids, next, kept) and kept.has(decision)

  claim book.decisions.has(decision) and is_paired_alike(decision, book, next, voids)

  prove book.decisions.has(decision) and survives(decision, book.month.value, next)
  prove fits(book.month.value, [], decision)
  if decision is :pair(it) {
    prove next.ticket(it.ticket) == book.month.ticket(it.ticket)
      and next.stray(it.exit) == book.month.stray(it.exit)
    prove every made in book.decisions {
      if made is :void(voiding) and voiding.ticket == it.ticket {
        survives(made, book.month.value, next) and kept.has(made)
      }
    }

    prove has_void(kept, it.ticket) == has_void(book.decisions, it.ticket)
  }
}

proof fn survivor_stands(
  month: Month,
  next: Month,
  before: Amendments,
  after: Amendments,
  old_voids: Voids,
  voids: Voids,
  decision: Decision,
) {
  require fits(month, [], decision)
    and survives(decision, month, next)
    and stands(month, before, old_voids, decision)
  require if decision is :pair(it) { voids.has(it.ticket) == old_voids.has(it.ticket) }
  require every number: Text {
    after.get(number)
      == if next.ticket(number) == month.ticket(number) { before.get(number) } else { none }
  }

  claim stands(next, after, voids, decision)
}

// A ticket's amendments are kept or lost together.
proof fn amendments_kept(
  month: Month,
  next: Month,
  decisions: [Decision],
  reopened: Set<Text>,
  number: Text,
) {
  spec kept = carried(month, next, decisions, reopened).filter(it => amends(next, it, number))
  claim if next.ticket(number) == month.ticket(number) {
    kept == decisions.filter(it => amends(month, it, number))
  } else {
    kept.is_empty()
  }
}

proof fn survivors_fit(month: Month, next: Month, decisions: [Decision]) {
  require all_fit(month, decisions)
  claim all_fit(next, decisions.filter(it => survives(it, month, next)))

  if decisions.last() is some(last) {
    earlier = decisions[..decisions.size - 1]
    kept = earlier.filter(it => survives(it, month, next))
    survivors_fit(month, next, earlier)
    if survives(last, month, next) { survivor_fits(month, next, earlier, kept, last) }
  }
}

proof fn survivor_fits(
  month: Month,
  next: Month,
  earlier: [Decision],
  kept: [Decision],
  decision: Decision,
) {
  require fits(month, earlier, decision) and survives(decision, month, next)
  require every it in kept { earlier.has(it) and survives(it, month, next) }
  require all_fit(month, earlier)
  claim fits(next, kept, decision)
}

proof fn the_rest_fit(month: Month, decisions: [Decision], reopened: Set<Text>) {
  require all_fit(month, decisions)
  claim all_fit(month, decisions.filter(it => not accepts_any(it, reopened)))

  if decisions.last() is some(last) {
    earlier = decisions[..decisions.size - 1]
    the_rest_fit(month, earlier, reopened)
    prove fits(month, earlier.filter(it => not accepts_any(it, reopened)), last)
  }
}
