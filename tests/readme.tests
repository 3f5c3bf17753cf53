// The library's example in README.md. From this folder, it sees only what another project would.
import relief {
  Answer, Debt, Forgive, HandBack, Holder, Ledger, Lend, Name, Propose, ProposeRing, Recall, Ring,
  outstanding_goods, plan_rings, read_depot, remedies,
}
import time { Date }

const depot_file: [u8] = embed "../example/depot.json"

fn advice(depot_json: [u8], lent_on: Date, today: Date) -> List<Text> {
  var ledger = Ledger.new(read_depot(depot_json))
  request = Lend {
    id: "L1",
    lender: "Istmo Aid",
    borrower: "Refugio",
    item: "dome tent",
    units: 10,
  }

  _ = ledger.apply(lent_on, :loan(request))  // This fails with a Refusal if it isn't allowed.
  remedies(ledger, "Refugio", today).map(remedy => "clear {remedy.units} of {remedy.loan}")
}

test "the README's example" {
  lent_on = Date { year: 2027, month: 1, day: 1 }
  expect advice(depot_file, lent_on, Date { year: 2027, month: 4, day: 30 }) == []
  expect advice(depot_file, lent_on, Date { year: 2027, month: 5, day: 1 }) == ["clear 10 of L1"]
}

test "a user can see who owes what, and who may borrow" {
  today = Date { year: 2027, month: 1, day: 1 }
  var ledger = Ledger.new(read_depot(depot_file))
  request = Lend {
    id: "L1",
    lender: "Istmo Aid",
    borrower: "Refugio",
    item: "dome tent",
    units: 10,
  }

  _ = ledger.apply(today, :loan(request))
  expect ledger.apply(today, :loan(request)) fails :id_taken("L1")
  expect outstanding_goods(ledger)
    == [Debt { borrower: "Refugio", lender: "Istmo Aid", item: "dome tent", units: 10 }]
  expect ledger.standing("Refugio", today).available() == 97_200
}

test "a user can tell that a recall's lot was unseen, and that an offer has lapsed" {
  today = Date { year: 2027, month: 1, day: 1 }
  var ledger = Ledger.new(read_depot(depot_file))
  expect ledger.apply(today, :recall(Recall { item: "dome tent", lot: "DT88" }))
    == :recalled_unseen("dome tent", "DT88")

  out = Lend { id: "L1", lender: "Istmo Aid", borrower: "Refugio", item: "dome tent", units: 10 }
  back = Lend { ..out, id: "L2", lender: "Refugio", borrower: "Istmo Aid" }
  offer = Propose { id: "O1", by: "Refugio", loan: "L1", units: 8, against: "L2", against_units: 8 }
  _ = ledger.apply(today, :loan(out))
  _ = ledger.apply(today, :loan(back))
  _ = ledger.apply(today, :offset(offer))
  expect ledger.apply(today, :forgive(Forgive { loan: "L1", by: "Istmo Aid", units: 3 }))
    == :forgiven("L1", 7, ["O1"])
  expect ledger.offers["O1"].state == :lapsed
}

test "a user can find a ring and offset it" {
  today = Date { year: 2027, month: 1, day: 1 }
  var ledger = Ledger.new(read_depot(depot_file))
  agencies: List<Name> = ledger.depot.agencies.keys()[..3]
  for at, borrower in agencies {
    lender = agencies[(at + 1) % 3]
    request = Lend { id: "L{at + 1}", lender, borrower, item: "dome tent", units: 5 }
    _ = ledger.apply(today, :loan(request))
  }

  loans: List<Name> = ["L1", "L2", "L3"]
  expect plan_rings(ledger) == [Ring { loans, units: 5 }]
  _ = ledger.apply(today, :ring(ProposeRing { id: "R1", by: agencies[0], loans, units: 5 }))
  for by in ledger.offers["R1"].awaits(ledger.loans) {
    _ = ledger.apply(today, :consent(Answer { offset: "R1", by }))
  }

  expect outstanding_goods(ledger) == []
}

test "a user can take its own goods back" {
  today = Date { year: 2027, month: 1, day: 1 }
  var ledger = Ledger.new(read_depot(depot_file))
  out = Lend { id: "L1", lender: "Istmo Aid", borrower: "Refugio", item: "dome tent", units: 10 }
  _ = ledger.apply(today, :loan(out))
  expect ledger.apply(today, :hand_back(HandBack { loan: "L1", by: "Istmo Aid", units: 3 }))
    == :handed_back("L1", 7, [])
  expect ledger.loans["L1"].held() == 7
}

test "a user can tell who holds a recalled lot" {
  today = Date { year: 2027, month: 1, day: 1 }
  var ledger = Ledger.new(read_depot(depot_file))
  out = Lend { id: "L1", lender: "Istmo Aid", borrower: "Refugio", item: "dome tent", units: 10 }
  _ = ledger.apply(today, :loan(Lend { ..out, lot: "DT88" }))
  expect ledger.apply(today, :recall(Recall { item: "dome tent", lot: "DT88" }))
    == :recalled([], [Holder { borrower: "Refugio", units: 10, loan: "L1" }])
}
