// Why a loan's count of the units lent onward is always true. None of this runs.
import ../depot { Name }
import ../loan { Loan }

// The units of this loan that went out on onward loans, and haven't been handed back on those.
pub spec fn units_away(loans: Map<Name, Loan>, source: Name) -> Int {
  loans.values().sum(loan => away_from(loan, source))
}

spec fn away_from(loan: Loan, source: Name) -> Int {
  if loan.deal.source == source { loan.deal.units - loan.handed_back } else { 0 }
}

pub spec fn counts_onward(loans: Map<Name, Loan>) -> Bool {
  opaque
  every id: Name { units_away(loans, id) == (loans.get(id)?.lent_onward else 0) }
}

// Most events move none of the goods that were lent.
pub proof fn onward_stays_counted(before: Map<Name, Loan>, after: Map<Name, Loan>) {
  require counts_onward(before), after.keys() == before.keys()
  require every id, earlier in before {
    after.get(id) is some(loan)
      and loan.deal == earlier.deal
      and loan.handed_back == earlier.handed_back
      and loan.lent_onward == earlier.lent_onward
  }

  claim counts_onward(after)

  prove every id: Name { units_away(after, id) == units_away(before, id) } by {
    prove after.values().map(loan => away_from(loan, id))
      == before.values().map(loan => away_from(loan, id))
  }
}

// All that an onward loan could hand back is counted as lent onward by its source.
pub proof fn source_counts(loans: Map<Name, Loan>, id: Name, source: Name) {
  require counts_onward(loans), loans.get(id) is some(loan) and loan.deal.source == source
  claim loans[id].deal.units - loans[id].handed_back <= (loans.get(source)?.lent_onward else 0)

  prove away_from(loans[id], source) <= units_away(loans, source)
}
