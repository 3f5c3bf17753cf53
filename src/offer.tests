import ./ledger { Ledger }
import ./testing/samples { consent, day, forgive, ledger_after, lend, owed, propose_swap, withdraw }

fn mutual_debts() -> Ledger {
  ledger_after([
    lend("L1", "ana", "bay", 10),
    lend("L2", "bay", "ana", 6),
    lend("L3", "bay", "ana", 9, "dome"),
    lend("L4", "bay", "ana", 9, "blanket"),
    lend("L5", "bay", "cruz", 9),
  ])
}

test "an offset waits for the other agency, and happens once" {
  (first, second) = each(("ana", "bay"), ("bay", "ana"))
  var ledger = mutual_debts()
  expect ledger.apply(day(1), propose_swap("O1", first, "L1", 3, "L2", 3))
    == :proposed("O1", second)
  expect ledger.apply(day(1), consent("O1", each(first, "cruz"))) fails :only_by(second)
  expect owed(ledger) == [10, 6, 9, 9, 9]
  expect ledger.apply(day(1), consent("O1", second)) == :offer_closed("O1", :agreed, [])
  expect ledger.apply(day(1), each(consent("O1", second), withdraw("O1", first))) fails :not_open(
    :agreed
  )
  expect ledger.apply(day(1), propose_swap("O1", first, "L1", 1, "L2", 1)) fails :id_taken("O1")
  expect owed(ledger) == [7, 3, 9, 9, 9]
  expect ledger.loans["L1"].offset == 3 and ledger.loans["L2"].offset == 3
}

test "different items are offset at exactly the table's rate, whichever is named first" {
  var ledger = mutual_debts()
  for (against, units) in [("L2", 5), ("L3", 4), ("L3", 7), ("L4", 4)] {
    expect ledger.apply(
      day(1),
      propose_swap("O1", "ana", "L1", 4, against, units),
    ) fails :uneven_offset
  }

  _ = ledger.apply(
    day(1),
    each(propose_swap("O1", "ana", "L1", 4, "L3", 6), propose_swap("O1", "ana", "L3", 6, "L1", 4)),
  )
  _ = ledger.apply(day(1), consent("O1", "bay"))
  expect owed(ledger) == [6, 6, 3, 9, 9]
}

test "only two agencies' own debts to each other are offset" {
  var ledger = mutual_debts()
  expect ledger.apply(
    day(1),
    propose_swap("O1", "bay", "L1", 1, each("L1", "L5"), 1),
  ) fails :not_mutual
  expect ledger.apply(day(1), propose_swap("O1", "cruz", "L1", 1, "L2", 1)) fails :not_a_party(
    "cruz"
  )
  expect ledger.apply(day(1), propose_swap("O1", "bay", "L1", 1, "L9", 1)) fails :unknown_loan("L9")
  expect ledger.apply(
    day(1),
    propose_swap("O1", "bay", "L1", 7, "L2", 7),
  ) fails :more_than_outstanding("L2", 6)
  expect ledger.apply(
    day(1),
    each(consent("O1", "ana"), withdraw("O1", "ana")),
  ) fails :unknown_offset("O1")
}

test "an offer lapses when one debt is too small for it, and is never half done" {
  var ledger = mutual_debts()
  _ = ledger.apply(day(1), propose_swap("O1", "ana", "L1", 6, "L2", 6))
  expect ledger.apply(day(1), forgive("L2", "bay", 1)) == :forgiven("L2", 5, ["O1"])
  expect ledger.apply(day(1), consent("O1", "bay")) fails :not_open(:lapsed)
  expect owed(ledger) == [10, 5, 9, 9, 9]
}

test "each debt is held to the units that the offer names for it" {
  offer =
    each(propose_swap("O1", "ana", "L1", 4, "L3", 6), propose_swap("O1", "ana", "L3", 6, "L1", 4))
  (loan, lender, spare, named) = each(("L1", "ana", 6, 4), ("L3", "bay", 3, 6))
  var ledger = mutual_debts()
  _ = ledger.apply(day(1), offer)
  expect ledger.apply(day(1), forgive(loan, lender, spare)) == :forgiven(loan, named, [])
  expect ledger.apply(day(1), forgive(loan, lender, 1)) == :forgiven(loan, named - 1, ["O1"])
}

test "an offset makes offers lapse on both of its loans, oldest first" {
  var ledger = mutual_debts()
  for event in [
    lend("L6", "ana", "bay", 6),
    propose_swap("O3", "ana", "L6", 6, "L2", 6),
    propose_swap("O2", "ana", "L1", 6, "L3", 9),
    propose_swap("O1", "bay", "L2", 2, "L6", 2),
    propose_swap("O4", "ana", "L1", 5, "L2", 5),
  ] {
    _ = ledger.apply(day(1), event)
  }

  expect ledger.apply(day(1), consent("O4", "bay"))
    == :offer_closed("O4", :agreed, ["O3", "O2", "O1"])
}

test "either agency can withdraw a lapsed offer, once" {
  var ledger = mutual_debts()
  _ = ledger.apply(day(1), propose_swap("O1", "ana", "L1", 6, "L2", 6))
  _ = ledger.apply(day(1), forgive("L2", "bay", 6))
  expect ledger.apply(day(1), withdraw("O1", "cruz")) fails :not_a_party("cruz")
  expect ledger.apply(day(1), withdraw("O1", each("ana", "bay")))
    == :offer_closed("O1", :withdrawn, [])
  expect ledger.apply(day(1), each(withdraw("O1", "ana"), consent("O1", "bay"))) fails :not_open(
    :withdrawn
  )
}

test "either agency can take an offer off the table" {
  var ledger = mutual_debts()
  _ = ledger.apply(day(1), propose_swap("O1", "ana", "L1", 6, "L2", 6))
  expect ledger.apply(day(1), withdraw("O1", "cruz")) fails :not_a_party("cruz")
  expect ledger.apply(day(1), withdraw("O1", each("ana", "bay")))
    == :offer_closed("O1", :withdrawn, [])
  expect ledger.apply(day(1), consent("O1", "bay")) fails :not_open(:withdrawn)
}
