// Chooses swaps of an agency's debts against its credits, which are the loans that are owed to it.
import ./allowed { is_at_rate }
import ./depot { Count, Name, Units }
import ./ledger { Ledger }
import ./loan { Loan }
import ./proofs/no_swap_is_missed {
  are_credits, are_steps, covers, fits, is_exact, is_multiple, no_lower_terms, none_fits,
}
import ./rates { Rates, are_rates_of }
import ./swap { are_mutual }
import ./unspent { Unspent }

pub data Swap { units: Units, against: Name, against_units: Units }

// The ledger would take an offer of this swap.
pub spec fn can_swap(ledger: Ledger, loan: Loan, swap: Swap) -> Bool {
  credit = ledger.loans.get(swap.against) else return false
  loan.deal.lender == credit.deal.borrower
    and loan.deal.borrower == credit.deal.lender
    and swap.units <= loan.outstanding
    and swap.against_units <= credit.outstanding
    and is_at_rate(ledger.depot, loan.deal.item, swap.units, credit.deal.item, swap.against_units)
}

pub spec fn cleared_by(swaps: [Swap]) -> Int { swaps.sum(swap => swap.units) }

spec fn drawn(swaps: [Swap], credit: Name) -> Int {
  swaps.sum(swap => if swap.against == credit { swap.against_units } else { 0 })
}

// How many units these swaps of the loan `first` would take off a loan.
pub spec fn swapped(first: Name, swaps: [Swap], loan: Name) -> Int {
  (if loan == first { cleared_by(swaps) } else { 0 }) + drawn(swaps, loan)
}

// The smallest exact swap against a credit at one rate. Any other is a multiple of it. The credit
// is given by its position among the ledger's loans, as a report can try 100 million steps.
internal data Step { credit: Size, units: Units, against_units: Units }

// A search for one agency.
pub type SwapSearch {
  // The positions of its credits, oldest first.
  credits: List<Size>,
  // The steps for its debts, by their lender and item, as far as they've been needed.
  steps: Map<(Name, Name), List<Step>> = Map(),
}

pub spec fn SwapSearch.is_for(self, ledger: Ledger, agency: Name) -> Bool {
  opaque
  are_credits(ledger, agency, @credits)
    and every key, steps in @steps { are_steps(ledger, agency, key.0, key.1, steps) }
}

pub fn SwapSearch.new(ledger: Ledger, agency: Name) -> SwapSearch {
  claim result.is_for(ledger, agency)

  var credits = List<Size>()
  for at in 0..ledger.loans.size {
    if ledger.loans.value_at(at).deal.lender == agency { credits.push(at) }
  }

  SwapSearch { credits }
}

// Spends a loan's best swaps, one after another, until they clear its `late` units or there's no
// other.
pub fn SwapSearch.take_swaps(
  edit self,
  ledger: Ledger,
  rates: Rates,
  edit unspent: Unspent,
  id: Name,
  late: Units,
) -> List<Swap> {
  proved require ledger.loans.has(id) and @is_for(ledger, ledger.loans[id].deal.borrower)
  proved require are_rates_of(ledger.depot, rates) and unspent.is_for(ledger.loans)
  claim @is_for(ledger, ledger.loans[id].deal.borrower) and unspent.is_for(ledger.loans)
  claim every swap in result { can_swap(ledger, ledger.loans[id], swap) }
  claim every other: Name {
    unspent.of(other) == (old unspent).of(other) - swapped(id, result, other)
  }

  claim cleared_by(result) >= late or every swap: Swap {
    if can_swap(ledger, ledger.loans[id], swap) {
      swap.units > unspent.of(id) or swap.against_units > unspent.of(swap.against)
    }
  }

  loan = ledger.loans[id]
  key = (loan.deal.lender, loan.deal.item)
  if not @steps.has(key) { @steps[key] = find_steps(ledger, rates, loan, @credits) }
  steps = @steps[key]
  prove are_steps(ledger, loan.deal.borrower, loan.deal.lender, loan.deal.item, steps)

  var swaps = List<Swap>(), cleared = 0
  while cleared < late {
    invariant unspent.is_for(ledger.loans) and cleared == cleared_by(swaps)
    invariant every swap in swaps { can_swap(ledger, loan, swap) }
    invariant every other: Name {
      unspent.of(other) == (old unspent).of(other) - swapped(id, swaps, other)
    }

    swap = best_swap(steps, unspent.units, unspent.units[id], late - cleared) else {
      prove every other: Swap {
        if can_swap(ledger, loan, other) {
          other.units > unspent.of(id) or other.against_units > unspent.of(other.against)
        }
      } by {
        none_fits(ledger, loan, unspent.units, steps, unspent.of(id), other)
      }

      break
    }

    proof is_multiple(ledger, loan.deal.borrower, loan.deal.lender, loan.deal.item, steps, swap)
    prove can_swap(ledger, loan, swap) and swap.against != id
    unspent.spend(id, swap.units)
    unspent.spend(swap.against, swap.against_units)
    cleared += swap.units
    swaps.push(swap)
  }

  swaps
}

fn find_steps(ledger: Ledger, rates: Rates, loan: Loan, credits: [Size]) -> List<Step> {
  proved require are_rates_of(ledger.depot, rates)
  proved require are_credits(ledger, loan.deal.borrower, credits)

  spec deal = loan.deal
  claim are_steps(ledger, deal.borrower, deal.lender, deal.item, result)

  var steps = List<Step>()
  for done, at in credits {
    invariant every step in steps {
      is_exact(ledger, deal.borrower, deal.lender, deal.item, step)
    }

    invariant every earlier in credits[..done] {
      covers(ledger, deal.borrower, deal.lender, deal.item, earlier, steps)
    }

    credit = ledger.loans.value_at(at)
    if not are_mutual(loan, credit) { continue }
    if rates[loan.deal.item].get(credit.deal.item) is some(rate) {
      steps.push(lowest_terms(at, rate.owed, rate.sent))
    }

    if rates[credit.deal.item].get(loan.deal.item) is some(rate) {
      steps.push(lowest_terms(at, rate.sent, rate.owed))
    }
  }

  steps
}

fn lowest_terms(credit: Size, units: Units, against_units: Units) -> Step {
  claim result.credit == credit and result.units * against_units == result.against_units * units
  claim every a: Units {
    every b: Units {
      if a * against_units == b * units { result.units <= a and result.against_units <= b }
    }
  }

  common = units.gcd(against_units)
  prove every a: Units {
    every b: Units {
      if a * against_units == b * units { units / common <= a }
    }
  } by {
    no_lower_terms(units, against_units, a, b)
  }

  Step { credit, units: units / common, against_units: against_units / common }
}

// The swap against the oldest credit that clears what's `needed`, or else the one that clears the
// most. The loan has `owed` units left.
fn best_swap(steps: [Step], unspent: Map<Name, Count>, owed: Count, needed: Units) -> Swap? {
  claim if result is some(swap) {
    swap.units <= owed
      and swap.against_units <= (unspent.get(swap.against) else 0)
      and any step in steps {
        unspent.keys().get(step.credit) == swap.against
          and swap.units * step.against_units == swap.against_units * step.units
      }
  } else {
    every step in steps { not fits(step, unspent, owed) }
  }

  var best: Step? = none, best_times = 0, most = 0
  for at, step in steps {
    invariant if best is some(chosen) {
      steps.has(chosen)
        and chosen.credit < unspent.size
        and best_times >= 1
        and most == best_times * chosen.units
        and most <= owed
        and best_times * chosen.against_units <= unspent.values()[chosen.credit]
    } else {
      most == 0 and every tried in steps[..at] { not fits(tried, unspent, owed) }
    }

    left = unspent.value_at(step.credit)
    if left < step.against_units { continue }
    times = min(needed.ceil_div(step.units), min(owed / step.units, left / step.against_units))
    if times * step.units > most {
      (best, best_times, most) = (step, times, times * step.units)
      if most >= needed { break }
    }
  }

  step = try best
  Swap {
    units: most,
    against: unspent.key_at(step.credit),
    against_units: best_times * step.against_units,
  }
}
