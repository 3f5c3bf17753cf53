// Chooses two-way offsets that can all be agreed together.
import ./allowed { is_at_rate }
import ./depot { Count, Depot, Name, Rate, Units }
import ./ledger { Ledger }
import ./loan { Loan }
import ./offset { are_mutual }
import ./rates { Rates }

pub data Swap { units: Units, against: Name, against_units: Units }

// The smallest exact offset against a credit at one rate. Any other is a multiple of it. The credit
// is given by its position in `unspent`, as a report can try 100 million steps.
data Step { credit: Size, units: Units, against_units: Units }

// The loans that are owed to one agency.
pub type Credits {
  // The units of each that no offset has used yet, oldest loan first.
  unspent: Map<Name, Count>,
  // The steps for the agency's debts, by their lender and item, as far as they've been needed.
  steps: Map<(Name, Name), List<Step>> = Map(),
}

pub fn Credits.new(loans: Map<Name, Loan>, agency: Name) -> Credits {
  var unspent = Map<Name, Count>()
  for id, loan in loans {
    if loan.deal.lender == agency { unspent[id] = loan.outstanding }
  }

  Credits { unspent }
}

// Takes a loan's best offsets, one after another, until they clear its `late` units or there's no
// other.
pub fn Credits.take_swaps(
  edit self,
  ledger: Ledger,
  rates: Rates,
  loan: Loan,
  late: Units,
) -> List<Swap> {
  key = (loan.deal.lender, loan.deal.item)
  if not @steps.has(key) { @steps[key] = find_steps(ledger, rates, loan, @unspent) }

  var swaps = List<Swap>(), cleared = 0
  while cleared < late {
    swap = best_swap(@steps[key], @unspent, loan.outstanding - cleared, late - cleared) else break
    @unspent[swap.against] -= swap.against_units
    cleared += swap.units
    swaps.push(swap)
  }

  swaps
}

fn find_steps(ledger: Ledger, rates: Rates, loan: Loan, unspent: Map<Name, Count>) -> List<Step> {
  var steps = List<Step>()
  for at in 0..unspent.size {
    credit = ledger.loans[unspent.key_at(at)]
    if not are_mutual(loan, credit) { continue }
    if rates[loan.deal.item].get(credit.deal.item) is some(rate) {
      steps.push(lowest_terms(at, rate.owed, rate.sent))
    }

    if rates[credit.deal.item].get(loan.deal.item) is some(rate) {
      steps.push(lowest_terms(at, rate.sent, rate.owed))
    }
  }

  steps
}

fn lowest_terms(credit: Size, units: Units, against_units: Units) -> Step {
  common = units.gcd(against_units)
  Step { credit, units: units / common, against_units: against_units / common }
}

// The offset against the oldest credit that clears what's `needed`, or else the one that clears the
// most. The loan has `owed` units left.
fn best_swap(steps: [Step], unspent: Map<Name, Count>, owed: Count, needed: Units) -> Swap? {
  var best: Step? = none, best_times = 0, most = 0
  for step in steps {
    left = unspent.value_at(step.credit)
    if left < step.against_units { continue }
    times = min(needed.ceil_div(step.units), min(owed / step.units, left / step.against_units))
    if times * step.units > most {
      (best, best_times, most) = (step, times, times * step.units)
      if most >= needed { break }
    }
  }

  step = try best
  Swap {
    units: most,
    against: unspent.key_at(step.credit),
    against_units: best_times * step.against_units,
  }
}
