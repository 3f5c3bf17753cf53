// A proof would also pass if nothing met its conditions, so here is a case that meets them.
import ../testing/samples { call_in, day, forgive, inspect, ledger_after, lend, recall, ship }

fn suspended_bay() -> Ledger {
  ledger_after([lend("L1", "ana", "bay", 10, due: day(0)), lend("L2", "bay", "ana", 8, "dome")])
}

test "each way that's advised can be taken" {
  ledger = suspended_bay()
  remedy = remedies(ledger, "bay", day(30))[0]
  domes = Ship { id: "S1", loan: "L1", item: "dome", units: 15, lot: "A", expires: day(395) }
  expect advised_shipment_clears(ledger, "bay", day(30), remedy, remedy.replacements[1], domes)
  expect advised_offset_clears(ledger, "bay", day(30), remedy, remedy.offsets[0], "O1")
  expect advised_forgiveness_clears(ledger, "bay", day(30), remedy)
}

test "a suspension is lifted by a mix of ways, among other events" {
  events = [
    ship("S1", "L1", 6),
    call_in("L1", "ana"),
    inspect("S1", 6),
    recall("B"),
    forgive("L1", "bay", 4),
    forgive("L1", "ana", 4),
  ]

  var ledger = suspended_bay()
  expect advice_lifts_suspension(ledger, "bay", day(30), events)
  for event in events {
    _ = ledger.apply(day(30), event) catch :only_by(_) { continue }
  }

  expect ledger.standing("bay", day(30)).stage == :on_time
}
