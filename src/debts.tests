import ./testing/samples { forgive, ledger_after, lend }

test "debts are added up and sorted, and mutual ones aren't netted" {
  ledger = ledger_after([
    lend("L1", "ana", "bay", 10),
    lend("L2", "bay", "ana", 3),
    lend("L3", "ana", "bay", 5),
    lend("L4", "ana", "cruz", 2, "blanket"),
    forgive("L1", "ana", 1),
    forgive("L4", "ana", 2),
  ])

  expect outstanding_goods(ledger) == [
    Debt { borrower: "ana", lender: "bay", item: "tent", units: 3 },
    Debt { borrower: "bay", lender: "ana", item: "tent", units: 14 },
  ]
}
