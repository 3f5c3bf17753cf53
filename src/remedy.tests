import ./samples { consent, day, forgive, inspect, ledger_after, lend, propose, recall, ship }

test "only the units that are late enough have to be cleared" {
  var ledger = ledger_after([
    lend("L1", "ana", "bay", 10, due: day(0)),
    lend("L2", "ana", "bay", 10, due: day(1)),
    ship("S1", "L1", 3),
    inspect("S1", 3),
    recall("A"),
    ship("S2", "L1", 1, lot: "B"),
  ])

  expect remedies(ledger, "bay", day(29)) == [] and remedies(ledger, "ana", day(30)) == []
  expect remedies(ledger, "bay", day(30)) == [
    Remedy {
      loan: "L1",
      units: 7,
      replacements: [
        Replacement { item: "tent", units: 7, shelf_life_days: 365 },
        Replacement { item: "dome", units: 11, shelf_life_days: 365 },
      ],
      waiting: ["S2"],
      offset: none,
    },
  ]

  _ = ledger.apply(day(30), forgive("L1", "ana", 6))
  expect ledger.standing("bay", day(30)).stage == :suspended
  _ = ledger.apply(day(30), forgive("L1", "ana", 1))
  expect ledger.standing("bay", day(30)).stage == :restricted
  expect remedies(ledger, "bay", day(31)).map(remedy => (remedy.loan, remedy.units)) == [("L2", 10)]
}

test "the offset that's suggested is the largest, and can be carried out" {
  var ledger = ledger_after([
    lend("L1", "ana", "bay", 10, due: day(0)),
    lend("L2", "bay", "ana", 3),
    lend("L3", "bay", "ana", 8, "dome"),
    lend("L4", "bay", "ana", 99, "blanket"),
    lend("L5", "bay", "cruz", 10),
  ])

  expect remedies(ledger, "bay", day(30))[0].offset
    == Swap { units: 4, against: "L3", against_units: 6 }
  _ = ledger.apply(day(30), propose("O1", "bay", "L1", 4, "L3", 6))
  _ = ledger.apply(day(30), consent("O1", "ana"))
  expect remedies(ledger, "bay", day(30))[0].offset
    == Swap { units: 3, against: "L2", against_units: 3 }
}
