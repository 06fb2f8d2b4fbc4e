import ./fixtures { accept, amend, book_of, pair_first, stray, visit, void, weight_from }

// This is what the page wrote before the saved form had types of its own.
test "each kind of decision is saved as the JSON that earlier pages wrote, and opens from it" {
  tickets = [visit(1), visit(2), visit(3), visit(4)]
  var book = book_of(tickets, strays: [stray(1, 31_000), stray(2, 30_100)])
  expect book.decide(pair_first) and book.decide(amend("3", loaded: 41_000))
  expect book.decide(accept(book, tickets[1..3]))
  expect book.decide(:date_weight(weight_from(4, none, 33_000))) and book.decide(void("4"))
  written = [
    `{"pair":{"ticket":"1","exit":"X1"}}`,
    `{"amend":{"ticket":"3","weights":{"loaded":41000},"note":"Mistyped"}}`,
    `{"accept":[{"ticket":"2","weight":10000,"only_stray":true,`
      + `"strays":[{"weight":30100,"date":"2026-03-02","time":"09:20:00"}]},`
      + `{"ticket":"3","weight":11000,"amended":{"loaded":41000},"only_stray":false,"strays":[]}]}`,
    `{"date_weight":{"vehicle":"T-10","hauler":"Acme","weight":33000,"from":"2026-03-04"}}`,
    `{"void":{"ticket":"4","note":"Entered twice"}}`,
  ]
  expect as_saved(book.decisions).map(it => json.encode(it)) == written
  saved = written.map(it => json.decode<SavedDecision>(it))
  expect open_saved(saved, book.month, []).decisions == book.decisions
}
