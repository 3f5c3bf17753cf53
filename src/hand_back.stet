// What a hand-back does to its loan, and to the loan that the goods were lent onward from.
import ./depot { Name, Units }
import ./loan { Loan }
import ./proofs/onward_units_are_counted { counts_onward, source_counts, units_away }

// The goods go back to the loan's lender, which holds them again if it had borrowed them itself.
pub fn return_goods(edit loans: Map<Name, Loan>, id: Name, units: Units) {
  proved require counts_onward(loans)
  proved require loans.get(id) is some(loan) and units <= loan.outstanding and units <= loan.held()

  spec deal = (old loans)[id].deal
  claim counts_onward(loans) and loans.keys() == (old loans).keys()
  claim every other, before in old loans {
    loans.get(other) is some(after)
      and is_returned(
        before,
        after,
        if other == id { units } else { 0 },
        if deal.source == other { units } else { 0 },
      )
  }

  loans[id].hand_back(units)
  prove every other: Name {
    units_away(loans, other)
      == units_away(old loans, other) - if deal.source == other { units } else { 0 }
  }

  if loans[id].deal.source is some(source) {
    proof source_counts(old loans, id, source)
    spec handed = loans
    loans[source].regain(units)
    prove every other: Name { units_away(loans, other) == units_away(handed, other) }
  }
}

// The loan's borrower has handed back `given` units, and has had `regained` handed back to it.
pub spec fn is_returned(before: Loan, after: Loan, given: Int, regained: Int) -> Bool {
  after.outstanding == before.outstanding - given
    and after.replaced == before.replaced + given
    and after.handed_back == before.handed_back + given
    and after.settled_by_hand_back == before.settled_by_hand_back + given
    and after.lent_onward == before.lent_onward - regained
    and after.deal == before.deal
    and after.due == before.due
    and after.offset == before.offset
    and after.forgiven == before.forgiven
    and after.reopened == before.reopened
    and identical(after.shipments, before.shipments)
}
