import ./depot { Terms }
import ./testing/samples {
  day, forgive, hand_back, inspect, ledger_after, lend, onward, recall, sample_depot, ship,
}

test "a loan runs for the depot's term, or less" {
  var ledger = ledger_after([])
  expect ledger.apply(day(0), lend("L1", "ana", "bay", 10)) == :lent("L1", day(90))
  expect ledger.apply(day(0), lend("L2", "ana", "bay", 1, due: day(0))) == :lent("L2", day(0))
  expect ledger.apply(
    day(0),
    lend("L3", "ana", "bay", 1, due: day(each(-1, 91))),
  ) fails :due_out_of_range(90)
  expect ledger.loans["L1"].outstanding == 10
}

test "a loan whose term outlasts the calendar is due on its last day" {
  var ledger = ledger_after([])
  expect ledger.apply(Date { year: 9999, month: 12, day: 1 }, lend("L1", "ana", "bay", 1))
    == :lent("L1", Date { year: 9999, month: 12, day: 31 })
}

test "a depot that sets no real time limits can still lend and recall" {
  days = each(9_999_999, Int.max_value())
  terms = Terms { ..sample_depot().terms, loan_days: days, recall_grace_days: days }
  var ledger = Ledger.new(Depot { ..sample_depot(), terms })
  for event in [lend("L1", "ana", "bay", 10), ship("S1", "L1", 10), inspect("S1", 10)] {
    _ = ledger.apply(day(0), event)
  }

  expect ledger.apply(day(1), recall("A")) == :recalled([("L1", 10)], [])
}

test "a loan needs a new id, a listed item and two listed agencies" {
  var ledger = ledger_after([lend("L1", "ana", "bay", 10)])
  expect ledger.apply(day(1), lend("L1", "ana", "bay", 1)) fails :id_taken("L1")
  expect ledger.apply(day(1), lend("L2", "zed", "bay", 1)) fails :unknown_agency("zed")
  expect ledger.apply(day(1), lend("L2", "ana", "zed", 1)) fails :unknown_agency("zed")
  expect ledger.apply(day(1), lend("L2", "ana", "bay", 1, "yurt")) fails :unknown_item("yurt")
  expect ledger.apply(day(1), lend("L2", "ana", "ana", 1)) fails :lends_to_itself
  expect ledger.loans.size == 1 and ledger.latest == day(0)
}

test "events can't be backdated" {
  var ledger = ledger_after([])
  expect ledger.apply(day(-1), lend("L1", "ana", "bay", 1)) == :lent("L1", day(89))
  expect ledger.apply(day(-2), lend("L2", "ana", "bay", 1)) fails :out_of_order(day(-1))
}

test "only the lender forgives, and no more than is outstanding" {
  var ledger = ledger_after([lend("L1", "ana", "bay", 10)])
  expect ledger.apply(day(1), forgive("L1", each("bay", "cruz"), 4)) fails :only_by("ana")
  expect ledger.apply(day(1), forgive("L9", "ana", 4)) fails :unknown_loan("L9")
  expect ledger.apply(day(1), forgive("L1", "ana", 4)) == :forgiven("L1", 6, [])
  expect ledger.apply(day(1), forgive("L1", "ana", 7)) fails :more_than_outstanding("L1", 6)
  expect ledger.loans["L1"].forgiven == 4
}

test "the first borrower owes everything, whatever becomes of an onward loan" {
  var ledger = ledger_after([lend("L1", "ana", "bay", 10)])
  expect ledger.apply(day(5), onward("L2", "L1", "cruz", 10)) == :lent("L2", day(95))
  expect ledger.loans["L2"].deal
    == Deal { lender: "bay", borrower: "cruz", item: "tent", units: 10, source: "L1" }

  for event in [ship("S1", "L2", 6), inspect("S1", 6), forgive("L2", "bay", 4)] {
    _ = ledger.apply(day(6), event)
  }

  expect ledger.loans["L2"].outstanding == 0
  expect ledger.loans["L1"].outstanding == 10 and ledger.loans["L1"].due == day(90)
}

test "the same goods can't be lent onward twice, but can go down a chain" {
  var ledger = ledger_after([lend("L1", "ana", "bay", 10), onward("L2", "L1", "cruz", 6)])
  expect ledger.apply(day(0), onward("L3", "L1", "cruz", 5)) fails :more_than_held("L1", 4)
  expect ledger.apply(day(0), onward("L3", "L1", "bay", 4)) fails :lends_to_itself
  expect ledger.apply(day(0), onward("L1", "L1", "cruz", 4)) fails :id_taken("L1")
  expect ledger.apply(day(0), onward("L3", "L9", "cruz", 4)) fails :unknown_loan("L9")
  expect ledger.apply(day(0), onward("L3", "L2", "ana", 6)) == :lent("L3", day(90))
  expect ledger.loans.values().map(loan => (loan.outstanding, loan.held()))
    == [(10, 4), (6, 0), (6, 6)]
}

test "goods that are handed back count as replaced, and are no longer held" {
  var ledger = ledger_after([lend("L1", "ana", "bay", 10)])
  expect ledger.apply(day(9), hand_back("L1", "ana", 6)) == :handed_back("L1", 4, [])
  expect ledger.loans["L1"].replaced == 6 and ledger.loans["L1"].handed_back == 6
  expect ledger.apply(day(9), onward("L2", "L1", "cruz", 5)) fails :more_than_held("L1", 4)
}

test "a hand-back is refused for the first of its faults" {
  var ledger = ledger_after([
    lend("L1", "ana", "bay", 10),
    onward("L2", "L1", "cruz", 7),
    forgive("L1", "ana", 4),
  ])

  expect ledger.apply(day(1), hand_back("L9", "bay", 7)) fails :unknown_loan("L9")
  expect ledger.apply(day(1), hand_back("L1", each("bay", "cruz"), 7)) fails :only_by("ana")
  expect ledger.apply(day(1), hand_back("L1", "ana", 7)) fails :more_than_outstanding("L1", 6)
  expect ledger.apply(day(1), hand_back("L1", "ana", 4)) fails :too_few_to_hand_back("L1", 3)
  expect ledger.apply(day(1), hand_back("L1", "ana", 3)) == :handed_back("L1", 3, [])
}

test "a hand-back clears the units that are due soonest" {
  var ledger = ledger_after([lend("L1", "ana", "bay", 10), ship("S1", "L1", 7), inspect("S1", 7)])
  _ = ledger.apply(day(200), recall("A"))
  _ = ledger.apply(day(200), hand_back("L1", "ana", 4))
  expect ledger.loans["L1"].schedule().map(part => (part.units, part.due)) == [(6, day(245))]
}

test "goods that are handed back go one step up a chain, and release nobody above" {
  var ledger = ledger_after([
    lend("L1", "ana", "bay", 10),
    onward("L2", "L1", "cruz", 8),
    onward("L3", "L2", "ana", 6),
  ])

  expect ledger.apply(day(1), hand_back("L3", "cruz", 5)) == :handed_back("L3", 1, [])
  expect ledger.loans.values().map(loan => (loan.outstanding, loan.lent_onward, loan.held()))
    == [(10, 8, 2), (8, 1, 7), (1, 0, 1)]

  expect ledger.apply(day(1), hand_back("L2", "bay", 7)) == :handed_back("L2", 1, [])
  expect ledger.apply(day(1), onward("L4", "L1", "cruz", 10)) fails :more_than_held("L1", 9)
  expect ledger.apply(day(1), onward("L4", "L1", "cruz", 9)) == :lent("L4", day(91))
}

test "settling an onward loan in another way frees no units" {
  var ledger = ledger_after([
    lend("L1", "ana", "bay", 10),
    onward("L2", "L1", "cruz", 10),
    ship("S1", "L2", 6),
    inspect("S1", 6),
    forgive("L2", "bay", 4),
  ])

  expect ledger.apply(day(1), hand_back("L1", "ana", 1)) fails :too_few_to_hand_back("L1", 0)
}
