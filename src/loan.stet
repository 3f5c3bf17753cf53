// One loan, and the account of its units.
import time { Date, days_between }
import ./depot { Count, Name, Units }
import ./shipment { Goods, Inspection, Shipment }

// What was handed over. It never changes.
pub data Deal {
  lender: Name,
  borrower: Name,
  item: Name,
  units: Units,
  source: Name? = none,  // for an onward loan, the loan that the goods came from
}

pub type Loan {
  pub readonly deal: Deal,
  pub readonly due: Date,
  pub readonly outstanding: Count,
  pub readonly replaced: Count = 0,
  pub readonly forgiven: Count = 0,
  pub readonly shipments: Map<Name, Shipment> = Map(),
  pub readonly lent_onward: Count = 0,
}
  // Every borrowed unit is accounted for, once.
  claim @outstanding + @replaced + @forgiven == @deal.units
  claim @lent_onward <= @deal.units

  // Each replaced unit is backed by a shipment that's fit to replace it.
  claim @replaced == @shipments.values().sum(shipment => shipment.settled)
  claim every _, shipment in @shipments { shipment.settled == 0 or is_fit(shipment) }
  claim every _, shipment in @shipments {
    (shipment.accepted_by is none or shipment.accepted_by == @deal.lender)
      and if shipment.inspection is some(inspection) { inspection.passed <= shipment.goods.units }
  }

// The rule for settling a debt, stated apart from the code that judges a shipment.
spec fn is_fit(shipment: Shipment) -> Bool {
  goods = shipment.goods
  rate = goods.rate else return false
  inspection = shipment.inspection else return false
  lasts = if goods.expires is some(expires) {
    expires.day_number() - inspection.date.day_number() >= goods.shelf_life_needed
  } else {
    goods.shelf_life_needed == 0
  }

  (lasts or shipment.accepted_by is not none)
    and shipment.settled * rate.sent <= inspection.passed * rate.owed
}

pub fn Loan.new(take deal: Deal, due: Date) -> Loan { Loan { outstanding: deal.units, deal, due } }

pub spec fn Loan.late(self, today: Date, days: Int) -> Int {
  if today.day_number() - @due.day_number() >= days { @outstanding } else { 0 }
}

// The outstanding units that fell due at least so many days ago.
pub fn Loan.units_late(self, today: Date, days: Int) -> Count {
  claim result == @late(today, days)

  if days_between(@due, today) >= days { @outstanding } else { 0 }
}

// The borrowed units that haven't been lent onward.
pub fn Loan.held(self) -> Count { @deal.units - @lent_onward }

pub fn Loan.lend_onward(edit self, units: Units) {
  proved require units <= @held()

  @lent_onward += units
}

pub fn Loan.receive(edit self, id: Name, take goods: Goods) {
  proved require not @shipments.has(id)

  @shipments[id] = Shipment { goods }
}

pub fn Loan.inspect(edit self, id: Name, inspection: Inspection) {
  proved require @shipments.has(id) and @shipments[id].inspection is none
  proved require inspection.passed <= @shipments[id].goods.units

  @shipments[id].inspection = inspection
  @settle(id)
}

// The lender takes a shipment that has too little shelf life.
pub fn Loan.accept(edit self, id: Name, by: Name) {
  proved require by == @deal.lender
  proved require @shipments.has(id) and @shipments[id].verdict() == :short_shelf_life

  @shipments[id].accepted_by = by
  @settle(id)
}

// Takes what a shipment is worth off the debt.
fn Loan.settle(edit self, id: Name) {
  proved require @shipments.has(id) and @shipments[id].settled == 0

  settled = @shipments[id].worth(@outstanding)
  @shipments[id].settled = settled
  @outstanding -= settled
  @replaced += settled
}

pub fn Loan.forgive(edit self, units: Units) {
  proved require units <= @outstanding

  @outstanding -= units
  @forgiven += units
}
