// A month of the scale house's records, arranged for looking up.
import time
import ./exits { is_own_exit, is_recorded_exit }
import ./tickets { StrayExit, Ticket, Truck, Weighing }

pub type Month {
  pub readonly tickets: List<Ticket>,
  pub readonly strays: List<StrayExit>,
  pub readonly visits: Map<Truck, List<Ticket>>,
  namesakes: Map<Text, List<Truck>>,
  by_number: Map<Text, Ticket>,
  by_weighing: Map<Weighing, List<StrayExit>>,
}
  // Decisions name records by their numbers, so a number never stands for two.
  claim @tickets.all_distinct(ticket => ticket.number)
  claim @strays.all_distinct(exit => exit.number)
  // A ticket's own exit is never a stray too, so it can't be offered to a second visit.
  claim every exit in @strays {
    every ticket in @tickets { not is_own_exit(exit, ticket) }
  }
  // The records are in order of time.
  claim every later in 0..@tickets.size {
    every earlier in 0..later { @tickets[earlier].moment() <= @tickets[later].moment() }
  }
  claim every later in 0..@strays.size {
    every earlier in 0..later { @strays[earlier].moment() <= @strays[later].moment() }
  }
  // A truck's visits are all of its tickets, and no others.
  claim every ticket in @tickets { @visits.has(ticket.truck()) }
  claim every truck, own in @visits {
    own.size > 0 and own == @tickets.filter(it => it.truck() == truck)
  }
  // The index has the same tickets as the list.
  claim every ticket in @tickets { @by_number.get(ticket.number) == ticket }
  claim every number, ticket in @by_number { ticket.number == number and @tickets.has(ticket) }

pub fn Month.new(take tickets: List<Ticket>, take strays: List<StrayExit>) -> Month {
  proved require tickets.all_distinct(ticket => ticket.number)
  proved require strays.all_distinct(exit => exit.number)

  // No record is changed or made up, and only a ticket's own exit is left out.
  claim is_permutation(result.tickets, old tickets)
  claim every exit in result.strays { (old strays).has(exit) }
  claim every exit in old strays {
    result.strays.has(exit) or any ticket in result.tickets { is_own_exit(exit, ticket) }
  }

  tickets.sort_by(ticket => ticket.moment())
  visits = tickets.group_by(ticket => ticket.truck())
  namesakes = visits.keys().group_by(truck => truck.vehicle)
  by_number = Map.of(tickets, ticket => (ticket.number, ticket))
  strays.retain(exit => {
    ticket = by_number.get(exit.number) else return true
    not is_recorded_exit(exit, ticket)
  })

  strays.sort_by(exit => exit.moment())
  by_weighing = strays.group_by(exit => exit.weighing())
  Month { tickets, strays, visits, namesakes, by_number, by_weighing }
}

pub fn Month.ticket(self, number: Str) -> Ticket? {
  claim if result is some(found) { found.number == number and @tickets.has(found) }
  claim every ticket in @tickets {
    if ticket.number == number { result == ticket }
  }

  @by_number.get(number)
}

pub fn Month.stray(self, number: Str) -> StrayExit? {
  claim if result is some(found) { found.number == number and @strays.has(found) }
  claim every exit in @strays {
    if exit.number == number { result == exit }
  }

  @strays.first_where(exit => exit.number == number)
}

// Every stray exit that records this weighing.
pub fn Month.records_of(self, weighing: Weighing) -> [StrayExit] {
  @by_weighing.get(weighing) else return []
}

pub fn Month.tickets_of(self, truck: Truck) -> [Ticket] { @visits.get(truck) else return [] }

// Each hauler's truck of this name.
pub fn Month.trucks_named(self, vehicle: Str) -> [Truck] { @namesakes.get(vehicle) else return [] }

// The days of the first ticket and the last.
pub fn Month.days(self) -> (time.Date, time.Date)? {
  ((try @tickets.first()).date, (try @tickets.last()).date)
}
