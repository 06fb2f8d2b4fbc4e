// What amending and voiding must and mustn't do, to the ticket and to the others.
import random
import ./book { Book, Decision, Pairing }
import ./cases { open_cases }
import ./fixtures { book_of, stray, void, visit, weight_from }
import ./histories { made_up_book }
import ./matches { Match, Sightings, matches_for, may_repeat }
import ./month { Month }
import ./tickets { Ticket }

const pair_first = Decision.pair(Pairing { ticket: "1", exit: "X1" })

fn billed(book: Book) -> List<Int?> {
  book.month.tickets.map(ticket => book.ledger.bill(ticket).map(bill => Int(bill.weight)))
}

fn without(book: Book, index: Size) -> Book { Book(book.month, book.decisions_without(index)) }

test "nothing accepts, pairs, reprices or voids a void ticket" {
  var book = book_of([visit(1), visit(2)], strays: [stray(1, 31_000)])
  expect book.decide(void("1"))
  expect not book.decide(:accept([book.acceptance(visit(2)), book.acceptance(visit(1))]))
  expect not book.decide(pair_first) and not book.decide(void("1")) and not book.decide(void("9"))
  expect book.decide(:date_weight(weight_from(1, none, 33_000)))
  expect billed(book) == [none, 7000] and open_cases(book) == []
  expect billed(without(book, 0)) == [7000, 7000]
}

test "a void ticket's paired exit stays used, and bills it again once the void is taken back" {
  tickets = [visit(1), Ticket { ..visit(1), number: "1b" }]
  pair_second = Decision.pair(Pairing { ticket: "1b", exit: "X1" })
  var book = book_of(tickets, strays: [stray(1, 31_000)], decisions: [pair_first, void("1")])
  expect not book.decide(pair_second)
  expect billed(without(book, 1)) == [9000, 10_000]
  book = without(book, 0)
  expect book.decide(pair_second) and billed(book) == [none, 9000]
}

test "another file keeps a void just when its ticket is unchanged" {
  book = book_of([visit(1), visit(2)], decisions: [void("1")])
  expect book.decisions_for(Month([visit(1), visit(2, loaded: 41_000)], [])) == [void("1")]
  expect book.decisions_for(Month([visit(1, loaded: 41_000), visit(2)], [])) == []
  expect book.decisions_for(Month([visit(2)], [])) == []
}

// Each offer, with the tickets whose exits it may repeat.
fn offers(book: Book, ticket: Ticket) -> List<(Match, List<Text>)> {
  matches_for(book, ticket, Sightings(book.history(ticket.truck())))
    .map(offer => (offer, may_repeat(offer.exit, book).map(it => it.number)))
}

test "the other tickets are judged as if the void ones weren't in the file" {
  seed = each(0..3000)
  var rng = random.new(seed)
  month = made_up_book(seed).month
  voided = month.tickets.filter(_ => rng.chance(0.3))
  book = Book(month, voided.map(ticket => void(ticket.number)))
  plain = book_of(month.tickets.filter(it => not voided.has(it)), strays: month.strays)

  // Cases of one kind and time come in no set order.
  expect open_cases(book).sorted_by(it => it.ticket().number)
    == open_cases(plain).sorted_by(it => it.ticket().number)
  for ticket in plain.month.tickets { expect offers(book, ticket) == offers(plain, ticket) }
}
