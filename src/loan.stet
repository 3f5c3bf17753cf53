// One loan, and the account of its units.
import time { Date }
import ./depot { Count, Name, Units }

// What was handed over. It never changes.
pub data Deal { lender: Name, borrower: Name, item: Name, units: Units }

pub type Loan {
  pub readonly deal: Deal,
  pub readonly due: Date,
  pub readonly outstanding: Count,
  pub readonly forgiven: Count = 0,
}
  // Every borrowed unit is accounted for, once.
  claim @outstanding + @forgiven == @deal.units

pub fn Loan.new(take deal: Deal, due: Date) -> Loan { Loan { outstanding: deal.units, deal, due } }

pub fn Loan.forgive(edit self, units: Units) {
  proved require units <= @outstanding

  @outstanding -= units
  @forgiven += units
}
