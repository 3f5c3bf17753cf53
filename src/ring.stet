// Debts that run round three or more agencies, and so can be canceled together.
import ./allowed { is_ring, may_offset_ring }
import ./depot { Name, Units }
import ./events { ProposeRing, Refusal }
import ./loan { Loan }

// Fails if the debts can't be offset as they now stand.
pub fn check_ring(loans: Map<Name, Loan>, ring: ProposeRing) {
  claim succeeds == may_offset_ring(loans, ring)

  if ring.loans.first_where(id => not loans.has(id)) is some(id) { fail Refusal.unknown_loan(id) }
  if not forms_ring(loans, ring.loans) { fail Refusal.not_a_ring }
  if not borrowers(loans, ring.loans).has(ring.by) { fail Refusal.not_a_party(ring.by) }
  if ring.loans.first_where(id => loans[id].outstanding < ring.units) is some(id) {
    fail Refusal.more_than_outstanding(id, loans[id].outstanding)
  }
}

pub fn forms_ring(loans: Map<Name, Loan>, ids: [Name]) -> Bool {
  proved require every id in ids { loans.has(id) }
  claim result == is_ring(loans, ids)

  if ids.size < 3 { return false }
  var seen = Set<Name>()
  for at, id in ids {
    deal = loans[id].deal
    next = loans[ids[if at + 1 < ids.size { at + 1 } else { 0 }]].deal
    if deal.item != loans[ids[0]].deal.item or deal.lender != next.borrower { return false }
    if seen.has(deal.borrower) { return false }
    seen.add(deal.borrower)
  }

  true
}

// For a ring, these are its agencies, in the order in which they're always named.
pub fn borrowers(loans: Map<Name, Loan>, ids: [Name]) -> List<Name> {
  ids.map(id => loans[id].deal.borrower)
}

pub fn set_off_ring(edit loans: Map<Name, Loan>, ids: [Name], units: Units) {
  proved require is_ring(loans, ids) and every id in ids { units <= loans[id].outstanding }

  for id in ids { loans[id].set_off(units) }
}
