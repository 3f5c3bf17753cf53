// What the depot tells a ledger, and what the ledger answers.
import json { Json }
import time { Date }
import ./depot { Count, Name, Units }

pub type Event = loan(Lend) | forgive(Forgive)

pub Event is Json { tag = :member("type") }

// Without a `due` date, a loan runs as long as the depot allows.
pub data Lend {
  id: Name,
  lender: Name,
  borrower: Name,
  item: Name,
  units: Units,
  due: Date? = none,
}

pub data Forgive { loan: Name, by: Name, units: Units }

// What an event did.
pub type Outcome = lent(loan: Name, due: Date) | forgiven(loan: Name, outstanding: Count)

// Why an event was turned down.
pub type Refusal =
  | out_of_order(latest: Date)
  | id_taken(Name)
  | unknown_agency(Name)
  | unknown_item(Name)
  | unknown_loan(Name)
  | lends_to_itself
  | due_out_of_range(loan_days: Int)
  | only_by(Name)
  | more_than_outstanding(loan: Name, outstanding: Count)

pub Outcome is Shown {
  fn text(self) -> Text {
    match self {
      :lent(loan, due) => "loan {loan} is granted, due {due}"
      :forgiven(loan, outstanding) => "loan {loan} has {outstanding} outstanding after forgiveness"
    }
  }
}

pub Refusal is Shown {
  fn text(self) -> Text {
    match self {
      :out_of_order(latest) => "the ledger has already reached {latest}"
      :id_taken(id) => "the id {id} is already used"
      :unknown_agency(name) => "there's no agency {name}"
      :unknown_item(name) => "there's no item {name}"
      :unknown_loan(id) => "there's no loan {id}"
      :lends_to_itself => "an agency can't lend to itself"
      :due_out_of_range(days) => "a loan must fall due within {days.with_noun("day")} of its date"
      :only_by(agency) => "only {agency} can do that"
      :more_than_outstanding(loan, outstanding) => "loan {loan} has only {outstanding} outstanding"
    }
  }
}
