// Who still owes what.
import ./depot { Name }
import ./ledger { Ledger }

pub data Debt { borrower: Name, lender: Name, item: Name, units: i128 }

// The outstanding goods, added up for each borrower, lender and item, and sorted by those.
pub fn outstanding_goods(ledger: Ledger) -> List<Debt> {
  var totals = Map<(Name, Name, Name), i128>()
  for _, loan in ledger.loans {
    if loan.outstanding == 0 { continue }
    deal = loan.deal
    totals.get_or_insert((deal.borrower, deal.lender, deal.item), 0) += loan.outstanding
  }

  totals
    .map(((borrower, lender, item), units) => Debt { borrower, lender, item, units })
    .sorted_by(debt => (debt.borrower[..], debt.lender[..], debt.item[..]))
}
