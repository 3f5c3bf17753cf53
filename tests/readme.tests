// The library's example in README.md. From this folder, it sees only what another project would.
import relief {
  Debt, Forgive, Ledger, Lend, Propose, Recall, outstanding_goods, read_depot, remedies,
}
import time { Date }

const depot_file: [u8] = embed "../example/depot.json"

fn advice(depot_json: [u8], lent_on: Date, today: Date) -> List<Text> {
  var ledger = Ledger.new(read_depot(depot_json))
  request = Lend {
    id: "L1",
    lender: "Istmo Aid",
    borrower: "Refugio",
    item: "dome tent",
    units: 10,
  }

  _ = ledger.apply(lent_on, :loan(request))  // This fails with a Refusal if it isn't allowed.
  remedies(ledger, "Refugio", today).map(remedy => "clear {remedy.units} of {remedy.loan}")
}

test "the README's example" {
  lent_on = Date { year: 2027, month: 1, day: 1 }
  expect advice(depot_file, lent_on, Date { year: 2027, month: 4, day: 30 }) == []
  expect advice(depot_file, lent_on, Date { year: 2027, month: 5, day: 1 }) == ["clear 10 of L1"]
}

test "a user can see who owes what, and who may borrow" {
  today = Date { year: 2027, month: 1, day: 1 }
  var ledger = Ledger.new(read_depot(depot_file))
  request = Lend {
    id: "L1",
    lender: "Istmo Aid",
    borrower: "Refugio",
    item: "dome tent",
    units: 10,
  }

  _ = ledger.apply(today, :loan(request))
  expect ledger.apply(today, :loan(request)) fails :id_taken("L1")
  expect outstanding_goods(ledger)
    == [Debt { borrower: "Refugio", lender: "Istmo Aid", item: "dome tent", units: 10 }]
  expect ledger.standing("Refugio", today).available() == 97_200
}

test "a user can tell that a recall's lot was unseen, and that an offer has lapsed" {
  today = Date { year: 2027, month: 1, day: 1 }
  var ledger = Ledger.new(read_depot(depot_file))
  expect ledger.apply(today, :recall(Recall { item: "dome tent", lot: "DT88" }))
    == :recalled_unseen("dome tent", "DT88")

  out = Lend { id: "L1", lender: "Istmo Aid", borrower: "Refugio", item: "dome tent", units: 10 }
  back = Lend { ..out, id: "L2", lender: "Refugio", borrower: "Istmo Aid" }
  offer = Propose { id: "O1", by: "Refugio", loan: "L1", units: 8, against: "L2", against_units: 8 }
  _ = ledger.apply(today, :loan(out))
  _ = ledger.apply(today, :loan(back))
  _ = ledger.apply(today, :offset(offer))
  expect ledger.apply(today, :forgive(Forgive { loan: "L1", by: "Istmo Aid", units: 3 }))
    == :forgiven("L1", 7, ["O1"])
  expect ledger.offers["O1"].state == :lapsed
}
