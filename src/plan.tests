import ./testing/agreeing { agree_rings }
import ./testing/random_debts { random_debts }
import ./testing/slow_rings { slow_rings }

test "a plan has the rings that the rule gives" (seed: u64) {
  set_time_limit(120s)
  ledger = random_debts(seed)
  var left = ledger.loans.map((_, loan) => Int(loan.outstanding)), expected = List<Ring>()
  for age in 0..left.size {
    expected.append(slow_rings(ledger, edit left, age, left[age]))
  }

  expect plan_rings(ledger) == expected
}

test "a plan's rings can be agreed together, and then there's none left" (seed: u64) {
  var ledger = random_debts(seed)
  agree_rings(edit ledger, 30, plan_rings(ledger))
  expect plan_rings(ledger) == []
}

test "the random debts have short rings and long ones" {
  var sizes = Set<Int>()
  for seed in 0..200 {
    sizes.extend(plan_rings(random_debts(u64(seed))).map(ring => Int(ring.loans.size)))
  }

  expect [3, 4, 5, 6].all(size => sizes.has(size))
}
