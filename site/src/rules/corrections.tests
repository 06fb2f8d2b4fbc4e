import ./decisions { Pairing }
import ./fixtures { book_of, empty_month, stray, visit, weight_from }

test "corrections are added up for each hauler" {
  tickets = [
    Ticket { ..visit(1, stored: none), hauler: "Zephyr" },
    visit(2),
    visit(3, exit: 31_000),
    Ticket { ..visit(4), rate: 80.00 },
    visit(5),
  ]
  var ledger = Ledger()
  expect ledger.pair(tickets[0], stray(1, 32_000), empty_month)
  expect ledger.pair(tickets[4], stray(5, 30_000), empty_month)  // This changes no weight.
  ledger.date_weight(weight_from(1, none, 32_000))
  statements = by_hauler(between(Ledger(), ledger, tickets))
  expect statements.map(it => "{it.hauler} {it.lines.size} {total(it.lines)}")
    == ["Acme 2 -130.00", "Zephyr 1 200.00"]
}

// These have few values, so that generated tickets and decisions often meet.
type Day = Int where 1 <= it <= 3
type Tons = Int where 14 <= it <= 17
type Arrival { day: Day, is_other_truck: Bool, loaded: Tons, exit: Tons?, stored: Tons? }
type Step = pair(ticket: u8, exit: Day) | date(from: Day, through: Day?, weight: Tons)

test "any run of decisions bills as a clerk would with a pencil" (
  arrivals: [Arrival; 6],
  steps: List<Step>,
) {
  tickets = List.filled_by(6, i => {
    it = arrivals[i]
    plain = visit(
      it.day,
      loaded: it.loaded * 2000,
      exit: it.exit.map(tons => tons * 2000),
      stored: it.stored.map(tons => tons * 2000),
    )
    Ticket { ..plain, number: "{i}", vehicle: if it.is_other_truck { "T-11" } else { "T-10" } }
  })

  var book = book_of(tickets, strays: [1, 2, 3].map(day => stray(day, 30_000)))

  // The pencil writes each decision straight onto the tickets.
  var penciled = copy arrivals, used = Set<Int>()
  for step in steps {
    match step {
      :pair(ticket, day) => {
        _ = book.decide(:pair(Pairing { ticket: "{ticket % 6}", exit: "X{day}" }))
        edit it = penciled[ticket % 6]
        if it.day == day and it.exit is none and it.loaded > 15 and not used.has(day) {
          it.exit = 15
          used.add(day)
        }
      }
      :date(from, through, tons) => {
        _ = book.decide(:date_weight(weight_from(from, through, tons * 2000)))
        for edit it in penciled {
          is_within = from <= it.day <= (through else 3)
          if is_within and not it.is_other_truck and it.stored is not none { it.stored = tons }
        }
      }
    }
  }

  for i, ticket in tickets {
    expect book.ledger.bill(ticket)?.weight == penciled[i].tons().map(tons => tons * 2000)
  }

  dollars = penciled.sum(it => it.dollars()) - arrivals.sum(it => it.dollars())
  expect total(between(Ledger(), book.ledger, tickets)).units == dollars * 100
}

fn Arrival.tons(self) -> Int? { @loaded - (@exit else try @stored) }
fn Arrival.dollars(self) -> Int { max(@tons() else 0, 0) * 50 }
