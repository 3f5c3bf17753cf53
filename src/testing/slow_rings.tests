// A slow model of how rings are chosen, for the plan and the advice. It calls none of their code.
import ../ledger { Ledger }
import ../loan { Loan }
import ../plan { Ring }

// Every ring that begins with this path, among the loans with units left. Loans are given by age.
fn all_rings(loans: [Loan], left: [Int], path: [Int]) -> List<List<Int>> {
  (first, last) = (loans[path[0]].deal, loans[path[path.size - 1]].deal)
  if last.lender == first.borrower {
    return if path.size >= 3 { [copy path] } else { [] }
  }

  var rings = List<List<Int>>()
  for next, loan in loans {
    if left[next] == 0 or loan.deal.item != first.item or loan.deal.borrower != last.lender {
      continue
    }

    if path.any(age => loans[age].deal.borrower == loan.deal.borrower) { continue }
    rings.append(all_rings(loans, left, path + [next]))
  }

  rings
}

// The rule for a loan's rings, which picks each from a list of all that there are.
pub fn slow_rings(ledger: Ledger, edit left: List<Int>, first: Int, most: Int) -> List<Ring> {
  var rings = List<Ring>(), wanted = most
  while wanted > 0 {
    best = all_rings(ledger.loans.values(), left, [first]).min_by(ring => (ring.size, ring[..]))
      else break
    units = min(wanted, best.map(age => left[age]).min() else panic("a ring has loans"))
    for age in best { left[age] -= units }
    wanted -= units
    rings.push(Ring { loans: best.map(age => ledger.loans.key_at(age)), units })
  }

  rings
}
