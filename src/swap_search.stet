// Chooses swaps that can all be agreed together.
import ./allowed { is_at_rate }
import ./depot { Count, Name, Units }
import ./ledger { Ledger }
import ./loan { Loan }
import ./proofs/no_swap_is_missed {
  are_steps, covers, fits, is_exact, is_multiple, no_lower_terms, none_fits,
}
import ./rates { Rates, are_rates_of }
import ./swap { are_mutual }

pub data Swap { units: Units, against: Name, against_units: Units }

// The ledger would take an offer of this offset.
pub spec fn can_swap(ledger: Ledger, loan: Loan, swap: Swap) -> Bool {
  credit = ledger.loans.get(swap.against) else return false
  loan.deal.lender == credit.deal.borrower
    and loan.deal.borrower == credit.deal.lender
    and swap.units <= loan.outstanding
    and swap.against_units <= credit.outstanding
    and is_at_rate(ledger.depot, loan.deal.item, swap.units, credit.deal.item, swap.against_units)
}

pub spec fn cleared_by(swaps: [Swap]) -> Int { swaps.sum(swap => swap.units) }

pub spec fn drawn(swaps: [Swap], credit: Name) -> Int {
  swaps.sum(swap => if swap.against == credit { swap.against_units } else { 0 })
}

// How many units these offsets of the loan `first` would take off a loan.
pub spec fn swapped(first: Name, swaps: [Swap], loan: Name) -> Int {
  (if loan == first { cleared_by(swaps) } else { 0 }) + drawn(swaps, loan)
}

// The smallest exact offset against a credit at one rate. Any other is a multiple of it. The credit
// is given by its position in `unspent`, as a report can try 100 million steps.
internal data Step { credit: Size, units: Units, against_units: Units }

// The loans that are owed to one agency.
pub type Credits {
  // The units of each that no offset has used yet, oldest loan first.
  unspent: Map<Name, Count>,
  // The steps for the agency's debts, by their lender and item, as far as they've been needed.
  steps: Map<(Name, Name), List<Step>> = Map(),
}

pub spec fn Credits.left(self, id: Name) -> Int { @unspent.get(id) else 0 }

pub spec fn Credits.is_for(self, ledger: Ledger, agency: Name) -> Bool {
  opaque
  (every id, loan in ledger.loans { @unspent.has(id) == (loan.deal.lender == agency) })
    and (every id, left in @unspent {
      ledger.loans.get(id) is some(loan) and left <= loan.outstanding
    })
    and every key, steps in @steps { are_steps(ledger, @unspent.keys(), key.0, key.1, steps) }
}

pub fn Credits.new(ledger: Ledger, agency: Name) -> Credits {
  claim result.is_for(ledger, agency)
  claim every id, loan in ledger.loans {
    result.left(id) == if loan.deal.lender == agency { loan.outstanding } else { 0 }
  }

  var unspent = Map<Name, Count>()
  for id, loan in ledger.loans {
    invariant every other, _ in unspent { ledger.loans.has(other) }
    invariant every other, lent in ledger.loans {
      is_credit = lent.deal.lender == agency and not _rest.has(other)
      unspent.get(other) == if is_credit { some(lent.outstanding) } else { none }
    }

    if loan.deal.lender == agency { unspent[id] = loan.outstanding }
  }

  Credits { unspent }
}

// Takes a loan's best offsets, one after another, until they clear its `late` units or there's no
// other.
pub fn Credits.take_swaps(
  edit self,
  ledger: Ledger,
  rates: Rates,
  loan: Loan,
  late: Units,
) -> List<Swap> {
  proved require @is_for(ledger, loan.deal.borrower) and are_rates_of(ledger.depot, rates)
  proved require late <= loan.outstanding
  claim @is_for(ledger, loan.deal.borrower)
  claim every swap in result { can_swap(ledger, loan, swap) }
  claim every id: Name { @left(id) == (old self).left(id) - drawn(result, id) }
  claim cleared_by(result) >= late or every swap: Swap {
    if can_swap(ledger, loan, swap) {
      cleared_by(result) + swap.units > loan.outstanding or swap.against_units > @left(swap.against)
    }
  }

  key = (loan.deal.lender, loan.deal.item)
  if not @steps.has(key) { @steps[key] = find_steps(ledger, rates, loan, @unspent) }

  var swaps = List<Swap>(), cleared = 0
  while cleared < late {
    invariant @is_for(ledger, loan.deal.borrower) and @steps.has(key)
    invariant cleared == cleared_by(swaps)
    invariant every swap in swaps { can_swap(ledger, loan, swap) }
    invariant every id: Name { @left(id) == (old self).left(id) - drawn(swaps, id) }

    prove are_steps(ledger, @unspent.keys(), loan.deal.lender, loan.deal.item, @steps[key])
    swap = best_swap(@steps[key], @unspent, loan.outstanding - cleared, late - cleared) else {
      prove every other: Swap {
        if can_swap(ledger, loan, other) {
          cleared + other.units > loan.outstanding or other.against_units > @left(other.against)
        }
      } by {
        none_fits(ledger, loan, @unspent, @steps[key], loan.outstanding - cleared, other)
      }

      break
    }

    proof is_multiple(ledger, loan.deal.lender, loan.deal.item, @unspent.keys(), @steps[key], swap)
    prove can_swap(ledger, loan, swap)
    @unspent[swap.against] -= swap.against_units
    cleared += swap.units
    swaps.push(swap)
  }

  swaps
}

fn find_steps(ledger: Ledger, rates: Rates, loan: Loan, unspent: Map<Name, Count>) -> List<Step> {
  proved require are_rates_of(ledger.depot, rates)
  proved require every id, _ in unspent {
    ledger.loans.get(id) is some(credit) and credit.deal.lender == loan.deal.borrower
  }

  spec deal = loan.deal
  claim are_steps(ledger, unspent.keys(), deal.lender, deal.item, result)

  var steps = List<Step>()
  for at in 0..unspent.size {
    invariant every step in steps {
      step.credit < at
        and is_exact(
          ledger,
          deal.lender,
          deal.item,
          unspent.keys()[step.credit],
          step.units,
          step.against_units,
        )
    }

    invariant every done in 0..at {
      covers(ledger, deal.lender, deal.item, unspent.keys()[done], done, steps)
    }

    credit = ledger.loans[unspent.key_at(at)]
    if not are_mutual(loan, credit) { continue }
    if rates[loan.deal.item].get(credit.deal.item) is some(rate) {
      steps.push(lowest_terms(at, rate.owed, rate.sent))
    }

    if rates[credit.deal.item].get(loan.deal.item) is some(rate) {
      steps.push(lowest_terms(at, rate.sent, rate.owed))
    }
  }

  steps
}

fn lowest_terms(credit: Size, units: Units, against_units: Units) -> Step {
  claim result.credit == credit and result.units * against_units == result.against_units * units
  claim every a: Units {
    every b: Units {
      if a * against_units == b * units { result.units <= a and result.against_units <= b }
    }
  }

  common = units.gcd(against_units)
  prove every a: Units {
    every b: Units {
      if a * against_units == b * units { units / common <= a }
    }
  } by {
    no_lower_terms(units, against_units, a, b)
  }

  Step { credit, units: units / common, against_units: against_units / common }
}

// The offset against the oldest credit that clears what's `needed`, or else the one that clears the
// most. The loan has `owed` units left.
fn best_swap(steps: [Step], unspent: Map<Name, Count>, owed: Count, needed: Units) -> Swap? {
  claim if result is some(swap) {
    swap.units <= owed
      and swap.against_units <= (unspent.get(swap.against) else 0)
      and any step in steps {
        unspent.keys().get(step.credit) == swap.against
          and swap.units * step.against_units == swap.against_units * step.units
      }
  } else {
    every step in steps { not fits(step, unspent, owed) }
  }

  var best: Step? = none, best_times = 0, most = 0
  for at, step in steps {
    invariant if best is some(chosen) {
      steps.has(chosen)
        and chosen.credit < unspent.size
        and best_times >= 1
        and most == best_times * chosen.units
        and most <= owed
        and best_times * chosen.against_units <= unspent.values()[chosen.credit]
    } else {
      most == 0 and every tried in steps[..at] { not fits(tried, unspent, owed) }
    }

    left = unspent.value_at(step.credit)
    if left < step.against_units { continue }
    times = min(needed.ceil_div(step.units), min(owed / step.units, left / step.against_units))
    if times * step.units > most {
      (best, best_times, most) = (step, times, times * step.units)
      if most >= needed { break }
    }
  }

  step = try best
  Swap {
    units: most,
    against: unspent.key_at(step.credit),
    against_units: best_times * step.against_units,
  }
}
