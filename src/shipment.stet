// A replacement shipment, and the judgement of whether it's good enough.
import time { Date, days_between }
import ./depot { Count, Days, Lot, Name, Rate, Units }

// What was sent, and what the depot asks of it. It never changes.
pub data Goods {
  lot: Lot,
  units: Units,
  expires: Date?,
  rate: Rate?,  // none if the item can't replace what's owed
  shelf_life_needed: Days,
}

pub data Inspection { date: Date, passed: Count }

pub data Shipment {
  goods: Goods,
  inspection: Inspection? = none,
  accepted_by: Name? = none,  // who took it despite its short shelf life
  is_recalled: Bool = false,
  settled: Count = 0,  // the units of the loan that it replaces
}

pub table Verdict     | wording: Str                         | settles: Bool {
  recalled            | "is from a recalled lot"             | false
  not_equivalent      | "isn't an equivalent item"           | false
  awaiting_inspection | "awaits inspection"                  | false
  failed_inspection   | "failed inspection"                  | false
  short_shelf_life    | "has too little shelf life"          | false
  accepted            | "is accepted despite its shelf life" | true
  good                | "is good"                            | true
}

// Goods with no expiry date can't show that they'll last, so they only meet a minimum of zero.
fn Goods.last_long_enough(self, on: Date) -> Bool {
  expires = @expires else return @shelf_life_needed == 0
  days_between(on, expires) >= @shelf_life_needed
}

pub fn Shipment.verdict(self) -> Verdict {
  if @is_recalled { return :recalled }
  if @goods.rate is none { return :not_equivalent }
  inspection = @inspection else return :awaiting_inspection
  if inspection.passed == 0 { return :failed_inspection }
  if @goods.last_long_enough(inspection.date) { return :good }
  if @accepted_by is none { :short_shelf_life } else { :accepted }
}

// How much of a debt this shipment is good for, as it's judged now.
pub fn Shipment.worth(self, debt: Count) -> Count {
  claim result <= debt

  if @verdict().settles and @goods.rate is some(rate) and @inspection is some(inspection) {
    rate.settled_by(inspection.passed, debt)
  } else {
    0
  }
}

// Good units that the debt had no use for. They stay the sender's, and aren't kept as credit.
pub fn Shipment.spare(self) -> Count {
  if @verdict().settles and @goods.rate is some(rate) and @inspection is some(inspection) {
    Int(inspection.passed - rate.needed_for(@settled))
  } else {
    0
  }
}
