// Two agencies' debts to each other, which a swap, or two-way offset, cancels together.
import ./allowed { may_offset_swap }
import ./depot { Depot, Name, Units }
import ./effects { units_named }
import ./events { Propose, Refusal }
import ./loan { Loan, is_set_off }

// This reads the depot's rows itself, so it shares nothing with the code that finds a rate.
pub spec fn are_equivalent(depot: Depot, a: Name, a_units: Int, b: Name, b_units: Int) -> Bool {
  if a == b { return a_units == b_units }
  any row in depot.equivalences {
    (row.owed == a and row.sent == b and a_units * row.sent_units == b_units * row.owed_units)
      or (row.owed == b and row.sent == a and b_units * row.sent_units == a_units * row.owed_units)
  }
}

// Returns the agency that has to consent, or fails if the debts can't be offset as they now stand.
pub fn check_swap(depot: Depot, loans: Map<Name, Loan>, swap: Propose) -> Name {
  claim succeeds == may_offset_swap(depot, loans, swap)
  claim if succeeds {
    (a, b) = (loans[swap.loan].deal.item, loans[swap.against].deal.item)
    are_equivalent(depot, a, swap.units, b, swap.against_units)
  }

  claim if succeeds {
    deal = loans[swap.loan].deal
    result == if swap.by == deal.lender { deal.borrower } else { deal.lender }
  }

  loan = loans.get(swap.loan) else fail Refusal.unknown_loan(swap.loan)
  against = loans.get(swap.against) else fail Refusal.unknown_loan(swap.against)
  if not are_mutual(loan, against) { fail Refusal.not_mutual }
  other = other_party(loan, swap.by)

  if not is_even(depot, loan.deal.item, swap.units, against.deal.item, swap.against_units)
      and not is_even(depot, against.deal.item, swap.against_units, loan.deal.item, swap.units) {
    fail Refusal.uneven_offset
  }

  if swap.units > loan.outstanding {
    fail Refusal.more_than_outstanding(swap.loan, loan.outstanding)
  }

  if swap.against_units > against.outstanding {
    fail Refusal.more_than_outstanding(swap.against, against.outstanding)
  }

  other
}

pub fn set_off_swap(edit loans: Map<Name, Loan>, swap: Propose) {
  proved require swap.loan != swap.against
  proved require loans.get(swap.loan) is some(loan) and swap.units <= loan.outstanding
  proved require loans.get(swap.against) is some(other) and swap.against_units <= other.outstanding
  claim loans.keys() == (old loans).keys()
  claim every id, before in old loans {
    loans.get(id) is some(after) and is_set_off(before, after, units_named(:two_way(swap), id))
  }

  loans[swap.loan].set_off(swap.units)
  loans[swap.against].set_off(swap.against_units)
}

// Fails if the agency is neither the loan's lender nor its borrower.
fn other_party(loan: Loan, agency: Name) -> Name {
  if agency == loan.deal.lender { return loan.deal.borrower }
  if agency == loan.deal.borrower { return loan.deal.lender }
  fail Refusal.not_a_party(agency)
}

pub fn are_mutual(a: Loan, b: Loan) -> Bool {
  a.deal.lender == b.deal.borrower and a.deal.borrower == b.deal.lender
}

// Whether the goods `sent` would replace exactly the goods `owed`, with nothing rounded away.
fn is_even(depot: Depot, owed: Name, owed_units: Units, sent: Name, sent_units: Units) -> Bool {
  claim if result { are_equivalent(depot, owed, owed_units, sent, sent_units) }

  depot.rate(owed, sent) is some(rate)
    and i128(sent_units) * rate.owed == i128(owed_units) * rate.sent
}
