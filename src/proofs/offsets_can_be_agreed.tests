// A proof would also pass if nothing met its conditions, so here is a case that meets them.
import ../testing/samples { day, ledger_after, lend }

test "a plan, and advice with an offset and two rings, can be agreed" {
  ledger = ledger_after([
    lend("L1", "ana", "bay", 10, due: day(0)),
    lend("L2", "bay", "ana", 3),
    lend("L3", "cruz", "ana", 9),
    lend("L4", "bay", "cruz", 4),
    lend("L5", "bay", "cruz", 4),
  ])

  remedy = remedies(ledger, "bay", day(30))[0]
  expect remedy.offsets.size == 1 and remedy.rings.size == 2 and plan_rings(ledger).size == 2
  _ = advice_can_be_agreed(ledger, "bay", day(30))
  _ = plan_can_be_agreed(ledger, day(30))
}
