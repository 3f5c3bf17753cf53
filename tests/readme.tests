// The library's example in README.md. From this folder, it sees only what another project would.
import relief { Ledger, Lend, read_depot, remedies }
import time { Date }

const depot_file: [u8] = embed "../example/depot.json"

fn advice(depot_json: [u8], lent_on: Date, today: Date) -> List<Text> {
  var ledger = Ledger.new(read_depot(depot_json))
  request = Lend {
    id: "L1",
    lender: "Istmo Aid",
    borrower: "Refugio",
    item: "dome tent",
    units: 10,
  }

  _ = ledger.apply(lent_on, :loan(request))  // This fails with a Refusal if it isn't allowed.
  remedies(ledger, "Refugio", today).map(remedy => "clear {remedy.units} of {remedy.loan}")
}

test "the README's example" {
  lent_on = Date { year: 2027, month: 1, day: 1 }
  expect advice(depot_file, lent_on, Date { year: 2027, month: 4, day: 30 }) == []
  expect advice(depot_file, lent_on, Date { year: 2027, month: 5, day: 1 }) == ["clear 10 of L1"]
}
