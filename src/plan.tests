import ./testing/random_debts { random_debts }
import ./testing/samples { consent, day, propose_ring }
import ./testing/slow_rings { slow_rings }

// Each agency's units of each item owed, less those owed to it.
fn balances(ledger: Ledger) -> Map<(Name, Name), Int> {
  var totals = Map<(Name, Name), Int>()
  for _, loan in ledger.loans {
    totals.get_or_insert((loan.deal.borrower, loan.deal.item), 0) += loan.outstanding
    totals.get_or_insert((loan.deal.lender, loan.deal.item), 0) -= loan.outstanding
  }

  totals
}

// Offers all the rings at once, and then agrees them, last first.
pub fn agree_rings(edit ledger: Ledger, rings: [Ring]) {
  before = balances(ledger)
  for n, ring in rings {
    maker = ledger.loans[ring.loans[0]].deal.borrower
    _ = ledger.apply(day(30), propose_ring("R{n}", maker, ring.loans, ring.units))
  }

  for n, ring in reverse rings {
    for id in ring.loans[1..] {
      _ = ledger.apply(day(30), consent("R{n}", ledger.loans[id].deal.borrower))
    }

    expect ledger.offers["R{n}"].state == :agreed and balances(ledger) == before
  }
}

test "a plan has the rings that the rule gives" (seed: u64) {
  set_time_limit(120s)
  ledger = random_debts(seed)
  var left = ledger.loans.map((_, loan) => Int(loan.outstanding)), expected = List<Ring>()
  for age in 0..left.size {
    expected.append(slow_rings(ledger, edit left, age, left[age]))
  }

  expect plan_rings(ledger) == expected
}

test "a plan's rings can be agreed together, and then there's none left" (seed: u64) {
  var ledger = random_debts(seed)
  agree_rings(edit ledger, plan_rings(ledger))
  expect plan_rings(ledger) == []
}

test "the random debts have short rings and long ones" {
  var sizes = Set<Int>()
  for seed in 0..200 {
    sizes.extend(plan_rings(random_debts(u64(seed))).map(ring => Int(ring.loans.size)))
  }

  expect [3, 4, 5, 6].all(size => sizes.has(size))
}
