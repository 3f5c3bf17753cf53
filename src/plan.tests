import random { Rng }
import ./depot { Agency, Depot }
import ./samples { consent, day, forgive, lend, propose_ring, sample_depot }

const agencies: List<Name> = ["a", "b", "c", "d", "e", "f", "g"]

// Debts among three to seven agencies, few or many. About half of them suspend their borrowers by
// day 30, and some are settled. Their ids aren't in order of age.
pub fn random_debts(seed: u64) -> Ledger {
  var rng = random.new(seed)
  members = agencies[..3 + rng.below(5)]
  var ledger = Ledger.new(Depot {
    ..sample_depot(),
    agencies: Map.of(members, name => (name, Agency { limit: 1_000_000 })),
  })

  for n in 0..rng.below(35) {
    (lender, borrower) = (members[rng.below(members.size)], members[rng.below(members.size)])
    if lender == borrower { continue }
    (id, units) = ("L{n * 17 % 35}", 1 + rng.below(9))
    item = if rng.below(5) == 0 { "dome" } else { "tent" }
    _ = ledger.apply(day(0), lend(id, lender, borrower, units, item, day(rng.below(2))))
    if rng.below(5) == 0 {
      _ = ledger.apply(day(0), forgive(id, lender, 1 + rng.below(units)))
    }
  }

  ledger
}

// Every ring that begins with this path, among the loans with units left. Loans are given by age.
fn all_rings(loans: [Loan], left: [Int], path: [Int]) -> List<List<Int>> {
  (first, last) = (loans[path[0]].deal, loans[path[path.size - 1]].deal)
  if last.lender == first.borrower {
    return if path.size >= 3 { [copy path] } else { [] }
  }

  var rings = List<List<Int>>()
  for next, loan in loans {
    if left[next] == 0 or loan.deal.item != first.item or loan.deal.borrower != last.lender {
      continue
    }

    if path.any(age => loans[age].deal.borrower == loan.deal.borrower) { continue }
    rings.append(all_rings(loans, left, path + [next]))
  }

  rings
}

// The rule for a loan's rings, which picks each from a list of all that there are.
pub fn slow_rings(ledger: Ledger, edit left: List<Int>, first: Int, most: Int) -> List<Ring> {
  var rings = List<Ring>(), wanted = most
  while wanted > 0 {
    best = all_rings(ledger.loans.values(), left, [first]).min_by(ring => (ring.size, ring[..]))
      else break
    units = min(wanted, best.map(age => left[age]).min() else panic("a ring has loans"))
    for age in best { left[age] -= units }
    wanted -= units
    rings.push(Ring { loans: best.map(age => ledger.loans.key_at(age)), units })
  }

  rings
}

// Each agency's units of each item owed, less those owed to it.
fn balances(ledger: Ledger) -> Map<(Name, Name), Int> {
  var totals = Map<(Name, Name), Int>()
  for _, loan in ledger.loans {
    totals.get_or_insert((loan.deal.borrower, loan.deal.item), 0) += loan.outstanding
    totals.get_or_insert((loan.deal.lender, loan.deal.item), 0) -= loan.outstanding
  }

  totals
}

// Offers all the rings at once, and then agrees them, last first.
pub fn agree_rings(edit ledger: Ledger, rings: [Ring]) {
  before = balances(ledger)
  for n, ring in rings {
    maker = ledger.loans[ring.loans[0]].deal.borrower
    _ = ledger.apply(day(30), propose_ring("R{n}", maker, ring.loans, ring.units))
  }

  for n, ring in reverse rings {
    for id in ring.loans[1..] {
      _ = ledger.apply(day(30), consent("R{n}", ledger.loans[id].deal.borrower))
    }

    expect ledger.offers["R{n}"].state == :agreed and balances(ledger) == before
  }
}

test "a plan has the rings that the rule gives" (seed: u64) {
  set_time_limit(120s)
  ledger = random_debts(seed)
  var left = ledger.loans.map((_, loan) => Int(loan.outstanding)), expected = List<Ring>()
  for age in 0..left.size {
    expected.append(slow_rings(ledger, edit left, age, left[age]))
  }

  expect plan_rings(ledger) == expected
}

test "a plan's rings can be agreed together, and then there's none left" (seed: u64) {
  var ledger = random_debts(seed)
  agree_rings(edit ledger, plan_rings(ledger))
  expect plan_rings(ledger) == []
}

test "the random debts have short rings and long ones" {
  var sizes = Set<Int>()
  for seed in 0..200 {
    sizes.extend(plan_rings(random_debts(u64(seed))).map(ring => Int(ring.loans.size)))
  }

  expect [3, 4, 5, 6].all(size => sizes.has(size))
}
