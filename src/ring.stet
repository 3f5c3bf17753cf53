// Debts that run round three or more agencies, and so can be canceled together.
import time { Date }
import ./allowed { borrows_in, is_ring, may_offset_ring }
import ./depot { Name, Units }
import ./events { ProposeRing, Refusal }
import ./guarantees { balance, clears_late_first, keeps_balances }
import ./loan { Loan, is_set_off }

// Fails if the debts can't be offset as they now stand.
pub fn check_ring(loans: Map<Name, Loan>, ring: ProposeRing) {
  claim succeeds == may_offset_ring(loans, ring)

  if ring.loans.first_where(id => not loans.has(id)) is some(id) { fail Refusal.unknown_loan(id) }
  if not forms_ring(loans, ring.loans) { fail Refusal.not_a_ring }
  if not borrowers(loans, ring.loans).has(ring.by) { fail Refusal.not_a_party(ring.by) }
  if ring.loans.first_where(id => loans[id].outstanding < ring.units) is some(id) {
    fail Refusal.more_than_outstanding(id, loans[id].outstanding)
  }
}

pub fn forms_ring(loans: Map<Name, Loan>, ids: [Name]) -> Bool {
  proved require every id in ids { loans.has(id) }
  claim result == is_ring(loans, ids)

  if ids.size < 3 { return false }
  var seen = Set<Name>()
  for at, id in ids {
    invariant every agency: Name {
      seen.has(agency) == any i in 0..at { loans[ids[i]].deal.borrower == agency }
    }

    invariant every i in 0..at { loans[ids[i]].deal.item == loans[ids[0]].deal.item }
    invariant every i in 0..at {
      loans[ids[i]].deal.lender
        == loans[ids[if i + 1 < ids.size { i + 1 } else { 0 }]].deal.borrower
    }

    invariant every i in 0..at {
      every j in 0..i { loans[ids[i]].deal.borrower != loans[ids[j]].deal.borrower }
    }

    deal = loans[id].deal
    next = loans[ids[if at + 1 < ids.size { at + 1 } else { 0 }]].deal
    prove if is_ring(loans, ids) { deal.lender == next.borrower }
    if deal.item != loans[ids[0]].deal.item or deal.lender != next.borrower { return false }
    if seen.has(deal.borrower) { return false }
    seen.add(deal.borrower)
  }

  true
}

// For a ring, these are its agencies, in the order in which they're always named.
pub fn borrowers(loans: Map<Name, Loan>, ids: [Name]) -> List<Name> {
  claim every agency: Name { result.has(agency) == borrows_in(loans, ids, agency) }

  ids.map(id => loans[id].deal.borrower)
}

// Each lender in a ring is also one of its borrowers, so the borrowers are all its agencies.
pub proof fn lenders_borrow(loans: Map<Name, Loan>, ids: [Name]) {
  require is_ring(loans, ids)
  claim every id in ids { borrows_in(loans, ids, loans[id].deal.lender) }
}

pub fn set_off_ring(edit loans: Map<Name, Loan>, ids: [Name], units: Units) {
  proved require is_ring(loans, ids) and every id in ids { units <= loans[id].outstanding }
  claim loans.keys() == (old loans).keys()
  claim every id, before in old loans {
    loans.get(id) is some(after) and is_set_off(before, after, if ids.has(id) { units } else { 0 })
  }

  claim keeps_balances(old loans, loans)
  claim every date: Date { clears_late_first(old loans, loans, date) }

  spec first = (old loans)[ids[0]].deal
  for at, id in ids {
    invariant every other, before in old loans {
      loans.get(other) is some(after)
        and is_set_off(before, after, if ids[..at].has(other) { units } else { 0 })
    }

    // So far the first borrower owes less, the latest lender is owed less, and all between are
    // even.
    invariant every agency: Name {
      every item: Name {
        latest = if at == 0 { first.borrower } else { (old loans)[ids[at - 1]].deal.lender }
        balance(loans, agency, item)
          == balance(old loans, agency, item)
            - (if item == first.item and agency == first.borrower { units } else { 0 })
            + (if item == first.item and agency == latest { units } else { 0 })
      }
    }

    prove not ids[..at].has(id)

    prove loans.get(id) is some(loan)
      and loan.deal == (old loans)[id].deal
      and units <= loan.outstanding
    set_off_loan(edit loans, id, units)
  }
}

fn set_off_loan(edit loans: Map<Name, Loan>, id: Name, units: Units) {
  proved require loans.get(id) is some(loan) and units <= loan.outstanding
  claim loans.keys() == (old loans).keys()
  claim every other, before in old loans {
    loans.get(other) is some(after)
      and is_set_off(before, after, if other == id { units } else { 0 })
  }

  spec deal = (old loans)[id].deal
  claim every agency: Name {
    every item: Name {
      balance(loans, agency, item)
        == balance(old loans, agency, item)
          - (if item == deal.item and agency == deal.borrower { units } else { 0 })
          + (if item == deal.item and agency == deal.lender { units } else { 0 })
    }
  }

  loans[id].set_off(units)
}
