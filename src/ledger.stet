// The record of all loans. `Ledger.apply` is the only way to change it.
import time { Date, days_between }
import ./depot { Depot, Name }
import ./events { Event, Forgive, Lend, Outcome, Refusal }
import ./loan { Deal, Loan }

pub type Ledger {
  pub readonly depot: Depot,
  pub readonly loans: Map<Name, Loan> = Map(),
  pub readonly latest: Date? = none,  // the date of the last event
}

pub fn Ledger.new(take depot: Depot) -> Ledger { Ledger { depot } }

// Records an event, or fails with the reason that it's refused. Events come in order of date.
pub fn Ledger.apply(edit self, date: Date, event: Event) -> Outcome fails Refusal {
  claim if fails { identical(self, old self) }

  @check_date(date)
  outcome = match event {
    :loan(lend) => @lend(date, lend)
    :forgive(forgive) => @forgive(forgive)
  }

  @latest = date
  outcome
}

// A ledger keeps no earlier states, so it can't act or answer for a day before its last event.
pub fn Ledger.check_date(self, date: Date) {
  if @latest is some(latest) and date < latest { fail Refusal.out_of_order(latest) }
}

fn Ledger.lend(edit self, date: Date, lend: Lend) -> Outcome {
  deal = Deal { lender: lend.lender, borrower: lend.borrower, item: lend.item, units: lend.units }
  if @loans.has(lend.id) { fail Refusal.id_taken(lend.id) }
  if not @depot.agencies.has(deal.lender) { fail Refusal.unknown_agency(deal.lender) }
  if not @depot.agencies.has(deal.borrower) { fail Refusal.unknown_agency(deal.borrower) }
  if not @depot.items.has(deal.item) { fail Refusal.unknown_item(deal.item) }
  if deal.lender == deal.borrower { fail Refusal.lends_to_itself }

  longest = @depot.terms.loan_days
  due = lend.due else date.plus_days(longest) else fail Refusal.due_out_of_range(longest)
  if not 0 <= days_between(date, due) <= longest { fail Refusal.due_out_of_range(longest) }

  @loans[lend.id] = Loan.new(deal, due)
  :lent(lend.id, due)
}

fn Ledger.forgive(edit self, forgive: Forgive) -> Outcome {
  edit loan = @loans.get(forgive.loan) else fail Refusal.unknown_loan(forgive.loan)
  if forgive.by != loan.deal.lender { fail Refusal.only_by(loan.deal.lender) }
  if forgive.units > loan.outstanding {
    fail Refusal.more_than_outstanding(forgive.loan, loan.outstanding)
  }

  loan.forgive(forgive.units)
  :forgiven(forgive.loan, loan.outstanding)
}
