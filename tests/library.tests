// The library's public names. From this folder, a test sees only what another project would.
import relief {
  Answer, Debt, Forgive, HandBack, Holder, Ledger, Lend, Name, Propose, ProposeRing, Recall, Ring,
  outstanding_goods, plan_rings, read_depot,
}
import time { Date }

const depot_file: [u8] = embed "../example/depot.json"
const today = Date { year: 2027, month: 1, day: 1 }

const tents = Lend {
  id: "L1",
  lender: "Istmo Aid",
  borrower: "Refugio",
  item: "dome tent",
  units: 10,
}

fn ledger_lending(requests: [Lend]) -> Ledger {
  var ledger = Ledger.new(read_depot(depot_file))
  for request in requests { _ = ledger.apply(today, :loan(request)) }
  ledger
}

test "a user can see who owes what, and who may borrow" {
  var ledger = ledger_lending([tents])
  expect ledger.apply(today, :loan(tents)) fails :id_taken("L1")
  expect outstanding_goods(ledger)
    == [Debt { borrower: "Refugio", lender: "Istmo Aid", item: "dome tent", units: 10 }]
  expect ledger.standing("Refugio", today).available() == 97_200
}

test "a user can take its own goods back" {
  var ledger = ledger_lending([tents])
  expect ledger.apply(today, :hand_back(HandBack { loan: "L1", by: "Istmo Aid", units: 3 }))
    == :handed_back("L1", 7, [])
  expect ledger.loans["L1"].held() == 7
}

test "a user can tell that a recall's lot was unseen" {
  var ledger = ledger_lending([])
  expect ledger.apply(today, :recall(Recall { item: "dome tent", lot: "DT88" }))
    == :recalled_unseen("dome tent", "DT88")
}

test "a user can tell who holds a recalled lot" {
  var ledger = ledger_lending([Lend { ..tents, lot: "DT88" }])
  expect ledger.apply(today, :recall(Recall { item: "dome tent", lot: "DT88" }))
    == :recalled([], [Holder { borrower: "Refugio", units: 10, loan: "L1" }])
}

test "a user can tell that an offer has lapsed" {
  back = Lend { ..tents, id: "L2", lender: "Refugio", borrower: "Istmo Aid" }
  var ledger = ledger_lending([tents, back])
  offer = Propose { id: "O1", by: "Refugio", loan: "L1", units: 8, against: "L2", against_units: 8 }
  _ = ledger.apply(today, :offset(offer))
  expect ledger.apply(today, :forgive(Forgive { loan: "L1", by: "Istmo Aid", units: 3 }))
    == :forgiven("L1", 7, ["O1"])
  expect ledger.offers["O1"].state == :lapsed
}

test "a user can find a ring and offset it" {
  var ledger = ledger_lending([
    Lend { ..tents, units: 5 },
    Lend { ..tents, id: "L2", lender: "Darién Relief", borrower: "Istmo Aid", units: 5 },
    Lend { ..tents, id: "L3", lender: "Refugio", borrower: "Darién Relief", units: 5 },
  ])

  loans: List<Name> = ["L1", "L2", "L3"]
  expect plan_rings(ledger) == [Ring { loans, units: 5 }]
  _ = ledger.apply(today, :ring(ProposeRing { id: "R1", by: "Refugio", loans, units: 5 }))
  for by in ledger.offers["R1"].awaits(ledger.loans) {
    _ = ledger.apply(today, :consent(Answer { offset: "R1", by }))
  }

  expect outstanding_goods(ledger) == []
}
