// A scale house may enter all of its walk-in customers under one name, such as CASH. That history
// is judged again after every decision, so these tests run out of time if the work grows as its
// square.
import random
import ./cases { open_cases }
import ./fixtures { at, book_of, visit }
import ./tickets { StrayExit, Ticket }

const visits = 60_000

// They come at 2,000 a day, from 07:00 until 17:00.
fn walk_in(index: Int) -> Ticket {
  minute = index % 2000 * 600 / 2000
  Ticket {
    ..visit(index / 2000 + 1),
    number: "{index}",
    time: at(7 + minute / 60, minute: minute % 60),
  }
}

test "the largest month is judged in time though it's all one vehicle's" {
  set_time_limit(30s)
  var rng = random.new(1), tickets = List<Ticket>(), strays = List<StrayExit>()
  has_strays = each(true, false)
  for index in 0..visits {
    var ticket = walk_in(index)
    if has_strays and index % 20 == 0 {
      Ticket { date, time, vehicle, .. } = ticket
      strays.push(StrayExit { number: "X{index}", date, time, vehicle, weight: 30_000 })
    } else {
      ticket.exit = 30_000 + 20 * rng.below(if has_strays { 200 } else { 30 })
    }

    tickets.push(ticket)
  }

  expect open_cases(book_of(tickets, strays: strays)).size == strays.size
}

test "the largest month is judged in time though every other ticket has a wrong figure" {
  set_time_limit(30s)
  tickets = List.filled_by(visits, index => if index % 2 == 0 {
    Ticket { ..walk_in(index), stored: 33_000 }
  } else {
    Ticket { ..walk_in(index), exit: 30_000 }
  })

  expect open_cases(book_of(tickets)).sum(case => case.visits.size) == visits / 2
}

test "the largest month is judged in time though wrong figures come back after the last exit" {
  set_time_limit(30s)
  tickets = List.filled_by(visits, index => if index % 2 == 0 and index <= visits / 2 {
    Ticket { ..walk_in(index), exit: 30_000 }
  } else {
    Ticket { ..walk_in(index), stored: 33_000 + index % 999 }
  })

  expect open_cases(book_of(tickets)).sum(case => case.visits.size) == visits * 3 / 4 - 1
}
