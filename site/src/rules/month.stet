// A month of the scale house's records, arranged for looking up.
import time
import ./tickets { StrayExit, Ticket }

// Every list here is in order of time. `visits` has each vehicle's tickets.
pub type Month {
  pub readonly tickets: List<Ticket>,
  pub readonly strays: List<StrayExit>,
  pub readonly visits: Map<Text, List<Ticket>>,
  by_number: Map<Text, Ticket>,
}

pub fn Month.new(take tickets: List<Ticket>, take strays: List<StrayExit>) -> Month {
  tickets.sort_by(ticket => ticket.moment())
  strays.sort_by(exit => exit.moment())
  var visits = Map<Text, List<Ticket>>()
  for ticket in tickets { visits.get_or_insert(ticket.vehicle, []).push(ticket) }
  by_number = Map.of(tickets, ticket => (ticket.number, ticket))
  Month { tickets, strays, visits, by_number }
}

pub fn Month.ticket(self, number: Str) -> Ticket? { @by_number.get(number) }

pub fn Month.stray(self, number: Str) -> StrayExit? {
  @strays.first_where(exit => exit.number == number)
}

// The days of the first ticket and the last.
pub fn Month.days(self) -> (time.Date, time.Date)? {
  ((try @tickets.first()).date, (try @tickets.last()).date)
}
