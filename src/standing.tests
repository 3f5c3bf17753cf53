import ./testing/samples { day, forgive, ledger_after, lend, onward }

test "a debt escalates on the days that the depot sets" {
  ledger = ledger_after([lend("L1", "ana", "bay", 10, due: day(0))])
  (on, stage, limit) = each<(Int, Stage, Count)>(
    (0, :on_time, 10_000),
    (1, :reminded, 10_000),
    (9, :reminded, 10_000),
    (10, :restricted, 5000),
    (29, :restricted, 5000),
    (30, :suspended, 0),
    (2_900_000, :suspended, 0),
  )

  expect ledger.standing("bay", day(on)) == Standing { stage, limit, owed: 1000 }
  expect ledger.standing("ana", day(on)) == Standing { stage: :on_time, limit: 10_000, owed: 0 }
}

test "a loan may reach the limit, and not pass it" {
  var ledger = ledger_after([lend("L1", "ana", "bay", 40), lend("L2", "ana", "cruz", 29)])
  expect ledger.apply(
    day(0),
    each(lend("L3", "bay", "cruz", 2), onward("L3", "L1", "cruz", 2)),
  ) fails :over_limit(200, 100)

  expect ledger.apply(day(0), lend("L3", "ana", "cruz", Int.max_value())) fails :over_limit(_, 100)
  _ = ledger.apply(day(0), lend("L3", "bay", "cruz", 20, "blanket"))
  expect ledger.standing("cruz", day(0)).available() == 0
}

test "lending onward frees none of the limit" {
  ledger = ledger_after([lend("L1", "ana", "cruz", 30), onward("L2", "L1", "bay", 30)])
  expect ledger.standing("cruz", day(0)).available() == 0
}

test "lending everything onward neither puts off a suspension nor lifts it" {
  var ledger = ledger_after([lend("L1", "ana", "bay", 10, due: day(0))])
  _ = ledger.apply(day(each(0, 29, 30)), onward("L2", "L1", "cruz", 10))
  expect ledger.standing("bay", day(30)) == Standing { stage: :suspended, limit: 0, owed: 1000 }
}

test "a restricted agency is held to the lower limit" {
  var ledger = ledger_after([lend("L1", "ana", "bay", 60, due: day(0))])
  expect ledger.apply(day(10), lend("L2", "ana", "bay", 1)) fails :over_limit(100, 0)
}

test "a suspended agency may lend, but can't borrow until the late debt is gone" {
  var ledger =
    ledger_after([lend("L1", "ana", "bay", 2, due: day(0)), lend("L2", "ana", "cruz", 5)])
  _ = ledger.apply(day(30), onward("L3", "L1", "cruz", 1))
  _ = ledger.apply(day(30), forgive("L1", "ana", 1))
  request = each(lend("L4", "cruz", "bay", 1), onward("L4", "L2", "bay", 1))
  expect ledger.apply(day(30), request) fails :suspended("bay")
  _ = ledger.apply(day(30), forgive("L1", "ana", 1))
  expect ledger.apply(day(30), request) == :lent("L4", day(120))
}

test "there's no standing for a stranger, or for a day that's past" {
  ledger = ledger_after([lend("L1", "ana", "bay", 2)])
  expect ledger.standing("zed", day(0)) fails :unknown_agency("zed")
  expect ledger.standing("bay", day(-1)) fails :out_of_order(day(0))
}
