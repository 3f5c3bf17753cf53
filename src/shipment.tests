import ./testing/samples { accept, day, forgive, inspect, ledger_after, lend, ship }

test "a shipment settles nothing until it's inspected, and then only what passed" {
  var ledger = ledger_after([lend("L1", "ana", "bay", 10)])
  expect ledger.apply(day(1), ship("S1", "L1", 10)) == :judged("S1", :awaiting_inspection, 0, 0, [])
  expect ledger.loans["L1"].outstanding == 10
  expect ledger.apply(day(2), inspect("S1", 11)) fails :more_than_shipped(10)
  expect ledger.apply(day(2), inspect("S1", 7)) == :judged("S1", :good, 7, 0, [])
  expect ledger.apply(day(2), inspect("S1", 10)) fails :already_inspected
  expect ledger.loans["L1"].outstanding == 3 and ledger.loans["L1"].replaced == 7
}

test "shelf life is measured on the day of the inspection" {
  sent = ["S1", "S2"].map(id => ship(id, "L1", 1, expires: day(370)))
  var ledger = ledger_after([lend("L1", "ana", "bay", 10)] + sent)
  expect ledger.apply(day(5), inspect("S1", 1)) == :judged("S1", :good, 1, 0, [])
  expect ledger.apply(day(6), inspect("S2", 1)) == :judged("S2", :short_shelf_life, 0, 0, [])
}

test "short, expired or undated goods wait for the lender" {
  expires = each(some(day(364)), some(day(-1)), none)
  var ledger = ledger_after([lend("L1", "ana", "bay", 10), ship("S1", "L1", 6, expires: expires)])
  expect ledger.apply(day(0), accept("S1", "ana")) fails :nothing_to_accept(:awaiting_inspection)
  expect ledger.apply(day(0), inspect("S1", 5)) == :judged("S1", :short_shelf_life, 0, 0, [])
  expect ledger.apply(day(1), accept("S1", each("bay", "cruz"))) fails :only_by("ana")
  expect ledger.apply(day(1), accept("S1", "ana")) == :judged("S1", :accepted, 5, 0, [])
  expect ledger.apply(day(1), accept("S1", "ana")) fails :nothing_to_accept(:accepted)
  expect ledger.loans["L1"].outstanding == 5
}

test "an item with no minimum needs no date, but mustn't have expired" {
  (expires, verdict) =
    each<(Date?, Verdict)>((none, :good), (day(0), :good), (day(-1), :short_shelf_life))
  ledger = ledger_after([
    lend("L1", "ana", "bay", 10, "blanket"),
    ship("S1", "L1", 10, "blanket", expires),
    inspect("S1", 10),
  ])

  expect ledger.loans["L1"].shipments["S1"].verdict() == verdict
}

test "a substitute counts at the table's rate, and needs the owed item's shelf life" {
  var ledger = ledger_after([
    lend("L1", "ana", "bay", 10),
    ship("S1", "L1", 7, "dome"),
    ship("S2", "L1", 3, "dome", day(200)),
  ])

  expect ledger.apply(day(0), inspect("S1", 7)) == :judged("S1", :good, 4, 1, [])
  expect ledger.apply(day(0), inspect("S2", 3)) == :judged("S2", :short_shelf_life, 0, 0, [])
}

test "the lender can't accept the wrong item, or goods that failed" {
  (item, passed, verdict) =
    each(("blanket", 9, Verdict.not_equivalent), ("tent", 0, Verdict.failed_inspection))

  var ledger = ledger_after([lend("L1", "ana", "bay", 10), ship("S1", "L1", 9, item, day(1))])
  expect ledger.apply(day(0), inspect("S1", passed)) == :judged("S1", verdict, 0, 0, [])
  expect ledger.apply(day(0), accept("S1", "ana")) fails :nothing_to_accept(verdict)
}

test "what's more than the debt is spare, and settles no other loan" {
  var ledger = ledger_after([
    lend("L1", "ana", "bay", 10),
    lend("L2", "ana", "bay", 10),
    ship("S1", "L1", 10),
    forgive("L1", "ana", 4),
  ])

  expect ledger.apply(day(0), inspect("S1", 10)) == :judged("S1", :good, 6, 4, [])
  expect ledger.loans["L2"].outstanding == 10
}

test "a shipment stops waiting for a decision when there's no debt left for it" {
  var ledger = ledger_after([lend("L1", "ana", "bay", 2), ship("S1", "L1", 2)])
  expect ledger.loans["L1"].waiting_shipments() == ["S1"]
  _ = ledger.apply(day(0), forgive("L1", "ana", 2))
  expect ledger.loans["L1"].waiting_shipments() == []
}

test "a shipment needs a new id, a loan and a listed item" {
  var ledger =
    ledger_after([lend("L1", "ana", "bay", 1), lend("L2", "ana", "bay", 1), ship("S1", "L1", 1)])
  expect ledger.apply(day(0), ship("S1", each("L1", "L2"), 1)) fails :id_taken("S1")
  expect ledger.apply(day(0), ship("S2", "L9", 1)) fails :unknown_loan("L9")
  expect ledger.apply(day(0), ship("S2", "L1", 1, "yurt")) fails :unknown_item("yurt")
  expect ledger.apply(day(0), each(inspect("S2", 1), accept("S2", "ana"))) fails :unknown_shipment(
    "S2"
  )
}
