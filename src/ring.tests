import ./depot { Units }
import ./ledger { Ledger }
import ./testing/samples {
  consent, day, forgive, ledger_after, lend, onward, owed, propose_ring, withdraw,
}

// L1, L2 and L3 are a ring: bay owes ana, who owes cruz, who owes bay.
fn debts() -> Ledger {
  ledger_after([
    lend("L1", "ana", "bay", 10),
    lend("L2", "cruz", "ana", 8),
    lend("L3", "bay", "cruz", 6),
    lend("L4", "bay", "ana", 5),
    lend("L5", "bay", "cruz", 6, "dome"),
    lend("L6", "ana", "cruz", 5),
    onward("L7", "L1", "cruz", 4),
  ])
}

fn check(by: Name, loans: [Name], units: Units) {
  check_ring(debts().loans, ProposeRing { id: "R1", by, loans, units })
}

test "a ring may start at any of its loans, and have onward loans in it" {
  by = each("ana", "bay", "cruz")
  check(by, ["L1", "L2", "L3"], 6)
  check(by, ["L3", "L1", "L2"], 6)
  check(by, ["L1", "L2", "L7"], 4)
}

test "a ring has three or more loans of one item, in order, and no agency borrows twice" {
  loans = each<List<Name>>(
    [],
    ["L1"],
    ["L1", "L4"],
    ["L1", "L3", "L2"],
    ["L1", "L2", "L5"],
    ["L1", "L2", "L6"],
    ["L1", "L2", "L6", "L4"],
    ["L1", "L2", "L3", "L1", "L2", "L3"],
  )

  expect check("ana", loans, 1) fails :not_a_ring
}

test "a ring is refused for its first fault, and the first loan that has it" {
  expect check("zed", ["L1", "L9", "L8"], 99) fails :unknown_loan("L9")
  expect check("zed", ["L1", "L3", "L2"], 99) fails :not_a_ring
  expect check("zed", ["L1", "L2", "L3"], 99) fails :not_a_party("zed")
  expect check("ana", ["L1", "L2", "L3"], 9) fails :more_than_outstanding("L2", 8)
  expect check("ana", ["L1", "L2", "L3"], 7) fails :more_than_outstanding("L3", 6)
}

test "a ring waits for all its agencies, in any order, and is offset once" {
  (first, last) = each(("bay", "cruz"), ("cruz", "bay"))
  var ledger = debts()
  expect ledger.apply(day(1), propose_ring("R1", "ana", ["L1", "L2", "L3"], 6))
    == :ring_awaits("R1", ["bay", "cruz"])
  expect ledger.apply(day(1), consent("R1", first)) == :ring_awaits("R1", [last])
  for agency in ["ana", first] {
    expect ledger.apply(day(1), consent("R1", agency)) fails :already_consented(agency)
  }

  expect ledger.apply(day(1), consent("R1", "zed")) fails :not_a_party("zed")
  expect ledger.loans == debts().loans
  expect ledger.apply(day(1), consent("R1", last)) == :offer_closed("R1", :agreed, [])
  expect ledger.apply(
    day(1),
    each(consent("R1", last), consent("R1", "zed"), withdraw("R1", "ana")),
  ) fails :not_open(:agreed)
  expect owed(ledger) == [4, 2, 0, 5, 6, 5, 4]
}

test "any agency can withdraw a ring, whether it has consented or not, and lapsed or not" {
  var ledger = debts()
  _ = ledger.apply(day(1), propose_ring("R1", "ana", ["L1", "L2", "L3"], 6))
  _ = ledger.apply(day(1), consent("R1", "bay"))
  if each(false, true) {
    expect ledger.apply(day(1), forgive("L2", "cruz", 2)) == :forgiven("L2", 6, [])
    expect ledger.apply(day(1), forgive("L2", "cruz", 1)) == :forgiven("L2", 5, ["R1"])
    expect ledger.apply(day(1), consent("R1", "cruz")) fails :not_open(:lapsed)
  }

  expect ledger.apply(day(1), withdraw("R1", "zed")) fails :not_a_party("zed")
  expect ledger.apply(day(1), withdraw("R1", each("ana", "bay", "cruz")))
    == :offer_closed("R1", :withdrawn, [])
  expect ledger.apply(day(1), consent("R1", "cruz")) fails :not_open(:withdrawn)
  expect ledger.offers["R1"].awaits(ledger.loans) == []
}
