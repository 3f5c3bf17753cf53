// A small depot, and short ways to write its events, that the other tests share.
import time { Date }
import ../depot { Count, Depot, Equivalence, Name, Units, read_depot }
import ../events {
  Accept, Answer, CallIn, Event, Forgive, HandBack, Inspect, Lend, LendOnward, Propose, ProposeRing,
  Recall, Ship,
}
import ../ledger { Ledger }

pub const depot_json = """
  \{
    "items": \{
      "tent": \{"value": 100, "min_shelf_life_days": 365},
      "dome": \{"value": 70, "min_shelf_life_days": 180},
      "blanket": \{"value": 5, "min_shelf_life_days": 0}
    },
    "equivalences": [\{"owed": "tent", "owed_units": 2, "sent": "dome", "sent_units": 3}],
    "agencies": \{"ana": \{"limit": 10000}, "bay": \{"limit": 10000}, "cruz": \{"limit": 3000}},
    "terms": \{
      "loan_days": 90, "call_in_days": 14, "recall_grace_days": 45,
      "restrict_after_days": 10, "restricted_percent": 50, "suspend_after_days": 30
    }
  }
  """

pub fn sample_depot() -> Depot {
  read_depot(depot_json) catch e { panic("{e}") }
}

// Day 0 is 2027-01-01.
pub fn day(n: Int) -> Date {
  Date { year: 2027, month: 1, day: 1 }.plus_days(n) else panic("a date")
}

pub fn row(owed_units: Units, owed: Name, sent_units: Units, sent: Name) -> Equivalence {
  Equivalence { owed, owed_units, sent, sent_units }
}

// A ledger of the sample depot, or of that with another table, whose events all came on day 0.
pub fn ledger_after(events: [Event], rows: [Equivalence] = sample_depot().equivalences) -> Ledger {
  var ledger = Ledger.new(Depot { ..sample_depot(), equivalences: rows })
  for event in events { _ = ledger.apply(day(0), event) }
  ledger
}

// Each loan's outstanding units, oldest loan first.
pub fn owed(ledger: Ledger) -> List<Int> { ledger.loans.map((_, loan) => loan.outstanding) }

pub fn lend(
  id: Name,
  lender: Name,
  borrower: Name,
  units: Units,
  item: Name = "tent",
  due: Date? = none,
  lot: Name? = none,
) -> Event {
  :loan(Lend { id, lender, borrower, item, units, lot, due })
}

pub fn onward(id: Name, source: Name, borrower: Name, units: Units) -> Event {
  :onward(LendOnward { id, source, borrower, units })
}

pub fn ship(
  id: Name,
  loan: Name,
  units: Units,
  item: Name = "tent",
  expires: Date? = day(2000),
  lot: Name = "A",
) -> Event {
  :shipment(Ship { id, loan, item, units, lot, expires })
}

pub fn inspect(shipment: Name, passed: Count) -> Event { :inspection(Inspect { shipment, passed }) }

pub fn accept(shipment: Name, by: Name) -> Event { :accept(Accept { shipment, by }) }

pub fn recall(lot: Name, item: Name = "tent") -> Event { :recall(Recall { item, lot }) }

pub fn call_in(loan: Name, by: Name) -> Event { :call_in(CallIn { loan, by }) }

pub fn propose_swap(
  id: Name,
  by: Name,
  loan: Name,
  units: Units,
  against: Name,
  against_units: Units,
) -> Event {
  :offset(Propose { id, by, loan, units, against, against_units })
}

pub fn propose_ring(id: Name, by: Name, loans: [Name], units: Units) -> Event {
  :ring(ProposeRing { id, by, loans, units })
}

pub fn consent(offset: Name, by: Name) -> Event { :consent(Answer { offset, by }) }

pub fn withdraw(offset: Name, by: Name) -> Event { :withdraw(Answer { offset, by }) }

pub fn forgive(loan: Name, by: Name, units: Units) -> Event {
  :forgive(Forgive { loan, by, units })
}

pub fn hand_back(loan: Name, by: Name, units: Units) -> Event {
  :hand_back(HandBack { loan, by, units })
}
