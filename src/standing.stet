// How overdue debts escalate, and how much an agency may borrow.
import time { Date }
import ./depot { Count, Depot, Name, Terms }
import ./loan { Loan }

// The stages are in order, from best to worst.
pub type Stage = on_time | reminded | restricted | suspended

pub data Standing {
  stage: Stage,  // the worst stage of any of the agency's debts
  limit: Count,  // the most that it may owe at that stage
  owed: i128,    // the value of what it owes
}

// The value that the agency may still borrow. A cut in its limit can leave it owing more than that.
pub fn Standing.available(self) -> i128 { max(@limit - @owed, 0) }

pub fn stage_of(loan: Loan, terms: Terms, today: Date) -> Stage {
  claim (result == :suspended) == (loan.late(today, terms.suspend_after_days) > 0)
  claim (result is :restricted | :suspended) == (loan.late(today, terms.restrict_after_days) > 0)
  claim (result != :on_time) == (loan.late(today, 1) > 0)

  if loan.units_late(today, terms.suspend_after_days) > 0 { return :suspended }
  if loan.units_late(today, terms.restrict_after_days) > 0 { return :restricted }
  if loan.units_late(today, 1) > 0 { :reminded } else { :on_time }
}

fn limit_at(stage: Stage, full_limit: Count, terms: Terms) -> Count {
  match stage {
    :on_time | :reminded => full_limit
    :restricted => Int(i128(full_limit) * terms.restricted_percent / 100)
    :suspended => 0
  }
}

// Whether the agency has a debt that's at least so many days late.
pub spec fn is_late(loans: Map<Name, Loan>, agency: Name, today: Date, days: Int) -> Bool {
  any _, loan in loans { loan.deal.borrower == agency and loan.late(today, days) > 0 }
}

pub spec fn value_owed(depot: Depot, loans: Map<Name, Loan>, agency: Name) -> Int {
  loans.values().sum(loan => {
    if loan.deal.borrower == agency and depot.items.get(loan.deal.item) is some(item) {
      loan.outstanding * item.value
    } else {
      0
    }
  })
}

// The stage follows from the agency's most overdue debt, and the limit from the stage.
pub spec fn is_standing(
  depot: Depot,
  loans: Map<Name, Loan>,
  agency: Name,
  today: Date,
  standing: Standing,
) -> Bool {
  stage = standing.stage
  standing.owed == value_owed(depot, loans, agency)
    and standing.limit == allowed_limit(depot, loans, agency, today)
    and (stage == :suspended) == is_late(loans, agency, today, depot.terms.suspend_after_days)
    and (stage is :restricted | :suspended)
      == is_late(loans, agency, today, depot.terms.restrict_after_days)
    and (stage != :on_time) == is_late(loans, agency, today, 1)
}

pub fn assess(depot: Depot, loans: Map<Name, Loan>, agency: Name, today: Date) -> Standing {
  require depot.agencies.has(agency)
  claim is_standing(depot, loans, agency, today, result)

  var stage = Stage.on_time, owed: i128 = 0
  for _, loan in loans {
    if loan.outstanding == 0 or loan.deal.borrower != agency { continue }
    owed += i128(loan.outstanding) * depot.item(loan.deal.item).value
    reached = stage_of(loan, depot.terms, today)
    if Int(reached) > Int(stage) { stage = reached }
  }

  Standing { stage, limit: limit_at(stage, depot.agencies[agency].limit, depot.terms), owed }
}

pub spec fn allowed_limit(depot: Depot, loans: Map<Name, Loan>, agency: Name, today: Date) -> Int {
  full = depot.agencies.get(agency) else return 0
  if is_late(loans, agency, today, depot.terms.suspend_after_days) { return 0 }
  if not is_late(loans, agency, today, depot.terms.restrict_after_days) { return full.limit }
  full.limit * depot.terms.restricted_percent / 100
}
