test "each carton gets its own number, and is counted by its fate" {
  var ledger = Ledger()
  for number in 1..=3 {
    expect ledger.admit(Ticket { length: 30, exit: none }) == number
  }

  ledger.settle(1, :lost)
  ledger.settle(3, :delivered)
  ledger.assign(2, 7)
  expect (ledger.admitted, ledger.delivered, ledger.lost) == (3, 1, 1)
  expect ledger.traveling == Map.of_pairs([(2, Ticket { length: 30, exit: 7 })])
}
