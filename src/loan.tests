import ./events { Holder }
import ./testing/samples {
  accept, call_in, day, forgive, hand_back, inspect, ledger_after, lend, onward, recall, ship,
}

test "a recall reopens what its lot settled, however the lot is typed, and only once" {
  var ledger = ledger_after([
    lend("L1", "ana", "bay", 10),
    ship("S1", "L1", 4, lot: "Lote-Ñ"),
    ship("S2", "L1", 3, lot: "B"),
    ship("S3", "L1", 3, "dome", lot: "Lote-Ñ"),
    inspect("S1", 4),
    inspect("S2", 3),
    inspect("S3", 3),
  ])

  expect ledger.apply(day(1), recall("lote-ñ")) == :recalled([("L1", 4)], [])
  expect ledger.apply(day(2), recall("Lote-Ñ")) == :recalled([], [])
  expect ledger.apply(day(2), recall("B", "yurt")) fails :unknown_item("yurt")
  expect ledger.loans["L1"].replaced == 5
  expect ledger.loans["L1"].schedule() == [Installment { units: 5, due: day(90) }]
}

test "a recall reaches every loan that its lot settled, and forgives nothing" {
  var ledger = ledger_after([
    lend("L1", "ana", "bay", 10),
    lend("L2", "ana", "cruz", 3),
    ship("S1", "L1", 4, lot: "Ñ"),
    ship("S2", "L2", 5, lot: "N\u{303}"),  // the same letter, typed as two characters
    inspect("S1", 4),
    inspect("S2", 5),
  ])

  expect ledger.apply(day(1), recall("ñ")) == :recalled([("L1", 4), ("L2", 3)], [])
  expect ledger.loans.values().map(loan => (loan.outstanding, loan.forgiven)) == [(10, 0), (3, 0)]
}

test "a recall reaches a lot whose code was pasted from a document" {
  pasted = each("TB\u{2011}7 X", "TB-7\u{a0}X", "TB-7 X\u{200b}")
  var ledger = ledger_after([
    lend("L1", "ana", "bay", 10),
    ship("S1", "L1", 10, lot: "TB-7 X"),
    inspect("S1", 10),
  ])

  expect ledger.apply(day(1), recall(pasted)) == :recalled([("L1", 10)], [])
}

test "a lot has been seen even if its loan is settled, or its goods were no good" {
  var ledger = ledger_after([
    lend("L1", "ana", "bay", 10, lot: "A"),
    ship("S1", "L1", 4, lot: "B"),
    inspect("S1", 0),
    ship("S2", "L1", 4, "blanket", lot: "C"),
    forgive("L1", "ana", 10),
  ])

  expect ledger.apply(day(1), recall("a"))
    == :recalled([], [Holder { borrower: "bay", units: 10, loan: "L1" }])
  expect ledger.apply(day(1), each(recall("b"), recall("c", "blanket"))) == :recalled([], [])
  expect ledger.apply(day(1), recall("C")) == :recalled_unseen("tent", "C")
}

test "a recall of an unseen lot is flagged as it was entered, and stops the lot when it comes" {
  var ledger = ledger_after([lend("L1", "ana", "bay", 10)])
  expect ledger.apply(day(1), recall("Tb\u{2011}7")) == :recalled_unseen("tent", "Tb\u{2011}7")
  expect ledger.apply(day(2), lend("L2", "ana", "bay", 1, lot: "TB-7")) fails :lot_recalled
  expect ledger.apply(day(2), recall("TB-7")) == :recalled_unseen("tent", "TB-7")
  expect ledger.apply(day(3), ship("S1", "L1", 4, lot: "TB-7"))
    == :judged("S1", :recalled, 0, 0, [])
}

test "a recall is taken even if its grace period outlasts the calendar" {
  (on, last_day) =
    (Date { year: 9999, month: 11, day: each(16, 17) }, Date { year: 9999, month: 12, day: 31 })
  var ledger = ledger_after([lend("L1", "ana", "bay", 10), ship("S1", "L1", 10), inspect("S1", 10)])
  expect ledger.apply(on, recall("A")) == :recalled([("L1", 10)], [])
  expect ledger.loans["L1"].schedule() == [Installment { units: 10, due: last_day }]
  expect ledger.standing("bay", last_day).stage == :on_time
}

test "a recalled lot settles nothing later, even with the lender's consent" {
  var ledger = ledger_after([
    lend("L1", "ana", "bay", 10),
    ship("S1", "L1", 4),
    ship("S2", "L1", 4, expires: day(1)),
    inspect("S2", 4),
    recall("A"),
  ])

  expect ledger.apply(day(1), inspect("S1", 4)) == :judged("S1", :recalled, 0, 0, [])
  expect ledger.apply(day(1), accept("S2", "ana")) fails :nothing_to_accept(:recalled)
  expect ledger.apply(day(1), ship("S3", "L1", 4)) == :judged("S3", :recalled, 0, 0, [])
  expect ledger.loans["L1"].outstanding == 10
}

test "only the reopened units get a grace period, and the older ones are settled first" {
  var ledger = ledger_after([lend("L1", "ana", "bay", 10), ship("S1", "L1", 7), inspect("S1", 7)])
  _ = ledger.apply(day(200), recall("A"))
  expect ledger.standing("bay", day(200)).stage == :suspended
  expect ledger.loans["L1"].schedule()
    == [Installment { units: 3, due: day(90) }, Installment { units: 7, due: day(245) }]

  _ = ledger.apply(day(201), forgive("L1", "ana", 4))
  expect ledger.loans["L1"].schedule() == [Installment { units: 6, due: day(245) }]
  expect [245, 246, 275].map(on => ledger.standing("bay", day(on)).stage)
    == [:on_time, :reminded, :suspended]
}

test "recalled goods can't be lent, but those already lent are still owed" {
  var ledger = ledger_after([
    lend("L1", "ana", "bay", 10, lot: "A"),
    onward("L2", "L1", "cruz", 4),
    recall("A"),
  ])

  request = each(lend("L3", "ana", "bay", 1, lot: "a"), onward("L3", "L2", "ana", 1))
  expect ledger.apply(day(1), request) fails :lot_recalled
  expect ledger.loans.all((_, loan) => ledger.is_recalled(loan.deal))
  expect ledger.loans.values().map(loan => loan.outstanding) == [10, 4]
}

test "recalled goods can't be handed back, which is the last reason that's given" {
  var ledger = ledger_after([
    lend("L1", "ana", "bay", 10, lot: "A"),
    onward("L2", "L1", "cruz", 4),
    recall("a"),
  ])

  back = each(hand_back("L1", "ana", 6), hand_back("L2", "bay", 4))
  expect ledger.apply(day(1), back) fails :lot_recalled
  expect ledger.apply(day(1), hand_back("L1", "ana", 7)) fails :too_few_to_hand_back("L1", 6)
  expect ledger.loans.values().map(loan => loan.outstanding) == [10, 4]
}

test "a recall reopens the goods that were handed back, once, with those shipped from their lot" {
  var ledger = ledger_after([
    lend("L1", "ana", "bay", 10, lot: "A"),
    hand_back("L1", "ana", 4),
    ship("S1", "L1", 3),
    inspect("S1", 3),
  ])

  holder = Holder { borrower: "bay", units: 6, loan: "L1" }
  expect ledger.apply(day(80), recall("a")) == :recalled([("L1", 7)], [holder])
  expect ledger.apply(day(81), recall("A")) == :recalled([], [holder])
  loan = ledger.loans["L1"]
  expect loan.replaced == 0 and loan.held() == 6
  expect loan.schedule()
    == [Installment { units: 3, due: day(90) }, Installment { units: 7, due: day(125) }]
}

test "a recall reopens each loan that goods were handed back on, and leaves them where they are" {
  var ledger = ledger_after([
    lend("L1", "ana", "bay", 10, lot: "A"),
    onward("L2", "L1", "cruz", 8),
    hand_back("L2", "bay", 5),
    hand_back("L1", "ana", 6),
  ])

  holders: List<Holder> = [
    Holder { borrower: "bay", units: 1, loan: "L1" },
    Holder { borrower: "cruz", units: 3, loan: "L2" },
  ]

  expect ledger.apply(day(1), recall("A")) == :recalled([("L1", 6), ("L2", 5)], holders)
  expect ledger.loans.values().map(loan => (loan.lent_onward, loan.held())) == [(3, 1), (0, 3)]
}

test "goods that were lent and handed back twice are owed twice after a recall" {
  var ledger = ledger_after([
    lend("L1", "ana", "bay", 50, lot: "A"),
    hand_back("L1", "ana", 50),
    lend("L2", "ana", "bay", 50, lot: "A"),
    hand_back("L2", "ana", 50),
  ])

  expect ledger.apply(day(1), recall("A")) == :recalled([("L1", 50), ("L2", 50)], [])
}

test "a recall of other goods leaves a hand-back settled" {
  var ledger = ledger_after([
    lend("L1", "ana", "bay", 10, lot: each<Name?>("B", none)),
    hand_back("L1", "ana", 4),
    ship("S1", "L1", 3),
    inspect("S1", 3),
    recall("B", "dome"),
  ])

  expect ledger.apply(day(1), recall("A")) == :recalled([("L1", 3)], [])
  expect ledger.apply(day(1), hand_back("L1", "ana", 6)) == :handed_back("L1", 0, [])
}

test "a lender can call a loan in with notice, which never puts it off" {
  var ledger = ledger_after([lend("L1", "ana", "bay", 10), onward("L2", "L1", "cruz", 4)])
  expect ledger.apply(day(5), call_in("L1", "bay")) fails :only_by("ana")
  expect ledger.apply(day(5), call_in("L2", "ana")) fails :only_by("bay")
  expect ledger.apply(day(5), call_in("L9", "ana")) fails :unknown_loan("L9")
  expect ledger.apply(day(5), call_in("L1", "ana")) == :called_in("L1", day(19))
  expect ledger.apply(day(30), call_in("L1", "ana")) == :called_in("L1", day(19))
  expect ledger.loans["L2"].due == day(90)
}

test "calling a loan in leaves a recall's grace period whole" {
  ledger = ledger_after([
    lend("L1", "ana", "bay", 10),
    ship("S1", "L1", 7),
    inspect("S1", 7),
    recall("A"),
    call_in("L1", "ana"),
  ])

  expect ledger.loans["L1"].schedule()
    == [Installment { units: 3, due: day(14) }, Installment { units: 7, due: day(45) }]
}
