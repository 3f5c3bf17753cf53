// What the recall of a lot does across all the loans.
import time { Date }
import ./depot { Lot, Name, Units }
import ./events { Holder }
import ./guarantees { are_holders, units_held }
import ./loan { Loan, gives_grace, marks_lot, reopens_lot }

// The borrowers that still hold goods of the lot, oldest loan first.
pub fn holders_of(loans: Map<Name, Loan>, lot: Lot) -> List<Holder> {
  claim are_holders(loans, lot, result)

  var holders = List<Holder>()
  for id, loan in loans {
    invariant every holder in holders {
      loans.get(holder.loan) is some(lent)
        and holder.borrower == lent.deal.borrower
        and holder.units == units_held(lent, lot)
    }

    if loan.deal.lot != lot or loan.held() == 0 { continue }
    holders.push(Holder { borrower: loan.deal.borrower, units: loan.held(), loan: id })
  }

  holders
}

// Returns the loans that the recall reopens, each with its number of units.
pub fn recall_from_each(
  edit loans: Map<Name, Loan>,
  lot: Lot,
  grace_ends: Date,
) -> List<(Name, Units)> {
  claim every id, before in old loans {
    loans.get(id) is some(after)
      and reopens_lot(before, after, lot)
      and gives_grace(before, after, grace_ends.day_number())
      and marks_lot(before, after, lot)
  }

  claim loans.keys() == (old loans).keys()
  claim every id, after in loans {
    (old loans).get(id) is some(before) and marks_lot(before, after, lot)
  }

  var reopened = List<(Name, Units)>()
  for id, edit loan in loans {
    units = loan.recall(lot, grace_ends)
    if units > 0 { reopened.push((id, units)) }
  }

  reopened
}
