expect price(2000, 62.50) == 62.50
expect price(12_340, 62.50) == 385.63  // That's 385.625 before rounding.
expect price(1, 9.99) == 0.00

test "a bill is for the loaded weight minus the empty weight" {
  bill = Bill(41_500, Empty { weight: 30_000, source: :stored }, 50.00)
  expect bill.weight == 11_500 and bill.charge == 287.50
}

test "a truck that's lighter than its empty weight keeps its negative load, and is charged nothing" {
  bill = Bill(29_000, Empty { weight: 30_000, source: :stored }, 50.00)
  expect bill.weight == -1000 and bill.charge == 0.00
}
