// Why trying just the steps finds a swap whenever there is one. None of this runs.
import ../allowed { is_at_rate }
import ../depot { Count, Name, Units }
import ../ledger { Ledger }
import ../loan { Loan }
import ../swap_search { Step, Swap, can_swap }

// These positions among the ledger's loans include all those that are owed to the agency.
pub spec fn are_credits(ledger: Ledger, agency: Name, credits: [Size]) -> Bool {
  (every at in credits { at < ledger.loans.size }) and every at in 0..ledger.loans.size {
    ledger.loans.values()[at].deal.lender != agency or credits.has(at)
  }
}

// Each step is an exact swap of the agency's debt of that item to that lender, and none is smaller.
pub spec fn are_steps(
  ledger: Ledger,
  agency: Name,
  lender: Name,
  item: Name,
  steps: [Step],
) -> Bool {
  opaque
  (every step in steps { is_exact(ledger, agency, lender, item, step) })
    and every at in 0..ledger.loans.size { covers(ledger, agency, lender, item, at, steps) }
}

pub spec fn covers(
  ledger: Ledger,
  agency: Name,
  lender: Name,
  item: Name,
  at: Size,
  steps: [Step],
) -> Bool {
  every units: Units {
    every against_units: Units {
      if is_exact(ledger, agency, lender, item, Step { credit: at, units, against_units }) {
        any step in steps {
          step.credit == at and step.units <= units and step.against_units <= against_units
        }
      }
    }
  }
}

pub spec fn is_exact(ledger: Ledger, agency: Name, lender: Name, item: Name, step: Step) -> Bool {
  ledger.loans.values().get(step.credit) is some(credit)
    and credit.deal.lender == agency
    and credit.deal.borrower == lender
    and is_at_rate(ledger.depot, item, step.units, credit.deal.item, step.against_units)
}

pub spec fn fits(step: Step, unspent: Map<Name, Count>, owed: Int) -> Bool {
  step.units <= owed and step.against_units <= (unspent.values().get(step.credit) else 0)
}

// Euclid's descent: if a ratio could be written in smaller terms, the remainders would be smaller
// still.
pub proof fn no_lower_terms(x: Units, y: Units, a: Int, b: Int) {
  require a >= 1 and a * y == b * x
  claim x / x.gcd(y) <= a
  decreases a

  common = x.gcd(y)
  (p, q) = (x / common, y / common)
  if a < p {
    times = p / a
    if p % a > 0 {
      no_lower_terms(x, y, p % a, q - times * b)
    } else {
      prove q == times * b

      // So x and y would have a common divisor that's greater than their greatest.
      prove x % (times * common) == 0 and y % (times * common) == 0
    }
  }
}

// If no step fits, nor does any swap.
pub proof fn none_fits(
  ledger: Ledger,
  loan: Loan,
  unspent: Map<Name, Count>,
  steps: [Step],
  owed: Int,
  swap: Swap,
) {
  require unspent.keys() == ledger.loans.keys()
  require are_steps(ledger, loan.deal.borrower, loan.deal.lender, loan.deal.item, steps)
  require every step in steps { not fits(step, unspent, owed) }
  require can_swap(ledger, loan, swap)
  claim swap.units > owed or swap.against_units > (unspent.get(swap.against) else 0)

  if unspent.position(swap.against) is some(at) {
    prove unspent.keys()[at] == swap.against and unspent.values()[at] == unspent[swap.against]
    prove ledger.loans.values()[at] == ledger.loans[swap.against]
    prove covers(ledger, loan.deal.borrower, loan.deal.lender, loan.deal.item, at, steps)
  }
}

// A swap in the ratio of a step is as exact as the step.
pub proof fn is_multiple(
  ledger: Ledger,
  agency: Name,
  lender: Name,
  item: Name,
  steps: [Step],
  swap: Swap,
) {
  require are_steps(ledger, agency, lender, item, steps)
  require any step in steps {
    ledger.loans.keys().get(step.credit) == swap.against
      and swap.units * step.against_units == swap.against_units * step.units
  }

  claim ledger.loans.get(swap.against) is some(credit)
    and credit.deal.lender == agency
    and credit.deal.borrower == lender
    and is_at_rate(ledger.depot, item, swap.units, credit.deal.item, swap.against_units)
}
