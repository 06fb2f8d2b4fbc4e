// Gathers the doubts into the clerk's queue.
import ./bills { Empty, charge_of, price }
import ./book { Book }
import ./doubts { Doubt, judge }
import ./history { Visit, agree }
import ./ledger { DatedWeight }
import ./tickets { Pounds, Ticket, Truck, Usd }

// One thing for the clerk to decide. A changed container is one case for all the tickets that it
// touches, and any other case has a single ticket.
pub data Case { doubt: Doubt, visits: List<Visit> } where visits.size > 0

pub fn Case.ticket(self) -> read Ticket { @visits[0].ticket }
pub fn Case.last_ticket(self) -> read Ticket { @visits[@visits.size - 1].ticket }
pub fn Case.has(self, number: Str) -> Bool { @visits.any(visit => visit.ticket.number == number) }

// The cases that are still open, by kind and then by time.
pub fn open_cases(book: Book) -> List<Case> {
  book.month.visits.keys()
    .flat_map(truck => truck_cases(book, truck))
    .sorted_by(case => (Int(case.doubt.kind), case.ticket().moment()))
}

fn truck_cases(book: Book, truck: Truck) -> List<Case> {
  visits = book.history(truck)
  var found = List<Case>(), growing = Map<(Doubt, Empty?), Growing>()
  for index, verdict in judge(book, visits) {
    doubt = verdict else continue
    visit = visits[index]
    story = (story_of(doubt), visit.on_file)
    var at = found.size
    if growing.get(story) is some(open) and can_follow(doubt, visits[open.end..index]) {
      at = open.at
      found[at].doubt = doubt
      found[at].visits.push(visit)
    } else {
      found.push(Case { doubt, visits: [visit] })
    }

    if doubt.kind == :container { growing[story] = Growing { at, end: index + 1 } }
  }

  found
}

// A case that more visits may join: its place among the cases, and where its own visits end.
type Growing { at: Size, end: Size }

// A figure that comes back after the last exit goes with the tickets that showed it wrong.
fn story_of(doubt: Doubt) -> Doubt {
  if doubt is :figure_recurs(found) { :weighed_around(found) } else { doubt }
}

// No exit vouches for the tickets since the last one, so such a case's proposal mustn't span any
// that it would reprice.
fn can_follow(doubt: Doubt, between: [Visit]) -> Bool {
  not (doubt is :figure_recurs(found) and between.any(it => it.is_repriced_by(found.likely_weight)))
}

// The empty weight that the evidence points to, if it points to one.
pub fn Case.likely_weight(self) -> Pounds? {
  match @doubt {
    :weighs_differently(found)
      | :weighed_later(found)
      | :weighed_around(found)
      | :figure_recurs(found) => found.likely_weight
    :loads_shifted(pounds) => Pounds.of((try @visits[0].on_file).weight + pounds)
    :stray_fits(best) => best.exit.weight
    :no_empty_weight | :skipped_exit(_, _) | :no_load | :overload(_) => none
  }
}

// How much the charges would move if the likely weight were right.
pub fn Case.at_stake(self) -> Usd? {
  weight = try @likely_weight()
  @visits.sum(visit => price(visit.loaded - weight, visit.ticket.rate) - charge_of(visit.bill))
}

// A new empty weight that would settle a changed container. It has no last day unless a later visit
// tells another story, and has a time only where that spares a ticket. `history` is the truck's.
pub fn Case.proposal(self, history: [Visit]) -> DatedWeight? {
  if @doubt.kind != :container { return none }
  weight = try @likely_weight()
  (first, last) = (@ticket(), @last_ticket())
  still_holds = history.all(
    visit => visit.ticket.moment() <= last.moment()
      or (visit.trusted_exit is some(exit) and agree(exit, weight))
  )
  exposed = history.filter(visit => visit.is_repriced_by(weight)).map(visit => visit.ticket)
  has_earlier = exposed.any(it => it.date == first.date and it.minute() < first.minute())
  has_later = exposed.any(it => it.date == last.date and it.minute() > last.minute())
  DatedWeight {
    vehicle: first.vehicle,
    hauler: first.hauler,
    weight,
    from: first.date,
    from_time: if has_earlier { some(first.minute()) } else { none },
    through: if still_holds { none } else { some(last.date) },
    through_time: if has_later { some(last.minute()) } else { none },
  }
}
