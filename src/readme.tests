// The library's example in README.md.
import time { Date }
import ./depot { read_depot }
import ./events { Lend }
import ./ledger { Ledger }
import ./remedy { remedies }
import ./samples

fn advice(depot_json: Str, lent_on: Date, today: Date) -> List<Text> {
  var ledger = Ledger.new(read_depot(depot_json))
  request = Lend { id: "L1", lender: "ana", borrower: "bay", item: "tent", units: 10 }
  _ = ledger.apply(lent_on, :loan(request))  // This fails with a Refusal if it isn't allowed.
  remedies(ledger, "bay", today).map(remedy => "clear {remedy.units} of {remedy.loan}")
}

test "the README's example" {
  expect advice(samples.depot_json, samples.day(0), samples.day(119)) == []
  expect advice(samples.depot_json, samples.day(0), samples.day(120)) == ["clear 10 of L1"]
}
