import ./samples { day, forgive, ledger_after, lend }

test "a loan runs for the depot's term, or less" {
  var ledger = ledger_after([])
  expect ledger.apply(day(0), lend("L1", "ana", "bay", 10)) == :lent("L1", day(90))
  expect ledger.apply(day(0), lend("L2", "ana", "bay", 1, due: day(0))) == :lent("L2", day(0))
  expect ledger.apply(
    day(0),
    lend("L3", "ana", "bay", 1, due: day(each(-1, 91))),
  ) fails :due_out_of_range(90)
  expect ledger.loans["L1"].outstanding == 10
}

test "a loan can't run past the end of the calendar" {
  var ledger = ledger_after([])
  expect ledger.apply(
    Date { year: 9999, month: 12, day: 1 },
    lend("L1", "ana", "bay", 1),
  ) fails :due_out_of_range(90)
}

test "a loan needs a new id, a listed item and two listed agencies" {
  var ledger = ledger_after([lend("L1", "ana", "bay", 10)])
  expect ledger.apply(day(1), lend("L1", "ana", "bay", 1)) fails :id_taken("L1")
  expect ledger.apply(day(1), lend("L2", "zed", "bay", 1)) fails :unknown_agency("zed")
  expect ledger.apply(day(1), lend("L2", "ana", "zed", 1)) fails :unknown_agency("zed")
  expect ledger.apply(day(1), lend("L2", "ana", "bay", 1, "yurt")) fails :unknown_item("yurt")
  expect ledger.apply(day(1), lend("L2", "ana", "ana", 1)) fails :lends_to_itself
  expect ledger.loans.size == 1 and ledger.latest == day(0)
}

test "events can't be backdated" {
  var ledger = ledger_after([])
  expect ledger.apply(day(-1), lend("L1", "ana", "bay", 1)) == :lent("L1", day(89))
  expect ledger.apply(day(-2), lend("L2", "ana", "bay", 1)) fails :out_of_order(day(-1))
}

test "only the lender forgives, and no more than is outstanding" {
  var ledger = ledger_after([lend("L1", "ana", "bay", 10)])
  expect ledger.apply(day(1), forgive("L1", each("bay", "cruz"), 4)) fails :only_by("ana")
  expect ledger.apply(day(1), forgive("L9", "ana", 4)) fails :unknown_loan("L9")
  expect ledger.apply(day(1), forgive("L1", "ana", 4)) == :forgiven("L1", 6)
  expect ledger.apply(day(1), forgive("L1", "ana", 7)) fails :more_than_outstanding("L1", 6)
  expect ledger.loans["L1"].forgiven == 4
}
