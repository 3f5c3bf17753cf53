// One loan, and the account of its units.
import time { Date, days_between }
import ./depot { Count, Days, Lot, Name, Units }
import ./shipment { Goods, Inspection, Shipment }

// What was handed over. It never changes.
pub data Deal {
  lender: Name,
  borrower: Name,
  item: Name,
  units: Units,
  lot: Lot? = none,
  source: Name? = none,  // for an onward loan, the loan that the goods came from
}

// Units that fall due on one day.
pub data Installment { units: Units, due: Date }

pub type Loan {
  pub readonly deal: Deal,
  pub readonly due: Date,
  pub readonly outstanding: Count,
  pub readonly replaced: Count = 0,
  pub readonly offset: Count = 0,
  pub readonly forgiven: Count = 0,
  pub readonly shipments: Map<Name, Shipment> = Map(),
  pub readonly lent_onward: Count = 0,
  pub readonly handed_back: Count = 0,
  pub readonly settled_by_hand_back: Count = 0,  // all of those, until their lot is recalled
  // What each recall put back on the debt, oldest first. Whatever settles a loan goes to the units
  // that are due soonest, so these are the last to go, and the list never needs trimming.
  pub readonly reopened: List<Installment> = [],
}
  // Every borrowed unit is accounted for, once.
  claim @outstanding + @replaced + @offset + @forgiven == @deal.units
  claim @lent_onward + @handed_back <= @deal.units
  claim @deal.lender != @deal.borrower

  // Each replaced unit was handed back, or is backed by a shipment that's fit to replace it.
  claim @replaced == @settled_by_hand_back + @shipments.values().sum(shipment => shipment.settled)
  claim every _, shipment in @shipments { shipment.settled == 0 or is_fit(shipment) }
  claim every _, shipment in @shipments {
    (shipment.accepted_by is none or shipment.accepted_by == @deal.lender)
      and if shipment.inspection is some(inspection) { inspection.passed <= shipment.goods.units }
  }

// The rule for settling a debt, stated apart from the code that judges a shipment.
spec fn is_fit(shipment: Shipment) -> Bool {
  rate = shipment.goods.rate else return false
  inspection = shipment.inspection else return false
  not shipment.is_recalled
    and (has_shelf_life(shipment.goods, inspection.date) or shipment.accepted_by is not none)
    and shipment.settled * rate.sent <= inspection.passed * rate.owed
}

pub spec fn has_shelf_life(goods: Goods, on: Date) -> Bool {
  if goods.expires is some(expires) {
    expires.day_number() - on.day_number() >= goods.shelf_life_needed
  } else {
    goods.shelf_life_needed == 0
  }
}

internal fn Loan.new(take deal: Deal, due: Date) -> Loan {
  proved require deal.lender != deal.borrower

  Loan { outstanding: deal.units, deal, due }
}

pub spec fn Loan.late(self, today: Date, days: Int) -> Int {
  if today.day_number() - @due.day_number() < days { return 0 }
  in_grace = @reopened.sum(part => if today.day_number() - part.due.day_number() < days {
    part.units
  } else {
    0
  })

  max(@outstanding - in_grace, 0)
}

// The outstanding units that fell due at least so many days ago.
pub fn Loan.units_late(self, today: Date, days: Int) -> Count {
  claim result == @late(today, days)

  if days_between(@due, today) < days { return 0 }
  in_grace =
    @reopened.sum(part => if days_between(part.due, today) < days { i128(part.units) } else { 0 })
  Int(max(@outstanding - in_grace, 0))
}

// When the outstanding units fall due, soonest first.
pub fn Loan.schedule(self) -> List<Installment> {
  var latest_first = List<Installment>(), left = @outstanding
  for part in reverse @reopened {
    if left == 0 or part.due <= @due { break }
    units = min(part.units, left)
    latest_first.push(Installment { units, due: part.due })
    left -= units
  }

  if left > 0 { latest_first.push(Installment { units: left, due: @due }) }
  latest_first.reversed()
}

// The shipments that may yet settle some of the debt, once they're inspected or accepted.
pub fn Loan.waiting_shipments(self) -> List<Name> {
  if @outstanding == 0 { return [] }
  @shipments.keys()
    .filter(id => @shipments[id].verdict() is :awaiting_inspection | :short_shelf_life)
}

// Whether goods of this lot were lent, or sent to replace those, whatever became of them.
internal fn Loan.has_had(self, lot: Lot) -> Bool {
  @deal.lot == lot or @shipments.any((_, shipment) => shipment.goods.lot == lot)
}

// The borrowed units that aren't lent onward and haven't been handed back.
pub fn Loan.held(self) -> Count { @deal.units - @lent_onward - @handed_back }

internal fn Loan.lend_onward(edit self, units: Units) {
  proved require units <= @held()

  @lent_onward += units
}

// Units that were lent onward have been handed back to this loan's borrower.
internal fn Loan.regain(edit self, units: Units) {
  proved require units <= @lent_onward

  @lent_onward -= units
}

internal fn Loan.hand_back(edit self, units: Units) {
  proved require units <= @outstanding and units <= @held()

  @handed_back += units
  @settled_by_hand_back += units
  @outstanding -= units
  @replaced += units
}

internal fn Loan.receive(edit self, id: Name, take goods: Goods, is_recalled: Bool) {
  proved require not @shipments.has(id)

  @shipments[id] = Shipment { goods, is_recalled }
}

// Fit goods come off the debt until it's gone, or too few are left to replace one more unit.
pub spec fn settles(judged: Shipment, now: Shipment, before: Loan, after: Loan) -> Bool {
  now == Shipment { ..judged, settled: now.settled }
    and after.outstanding == before.outstanding - now.settled
    and if is_fit(judged) and after.outstanding > 0 {
      judged.goods.rate is some(rate)
        and judged.inspection is some(inspection)
        and (now.settled + 1) * rate.sent > inspection.passed * rate.owed
    }
}

spec fn keeps_other_shipments(before: Loan, after: Loan, id: Name) -> Bool {
  every other: Name {
    other == id or after.shipments.get(other) == before.shipments.get(other)
  }
}

internal fn Loan.inspect(edit self, id: Name, inspection: Inspection) {
  proved require @shipments.has(id) and @shipments[id].inspection is none
  proved require inspection.passed <= @shipments[id].goods.units
  claim settles(Shipment { ..(old @shipments)[id], inspection }, @shipments[id], old self, self)
  claim keeps_other_shipments(old self, self, id)

  @shipments[id].inspection = inspection
  @settle(id)
}

// The lender takes a shipment that has too little shelf life.
internal fn Loan.accept(edit self, id: Name, by: Name) {
  proved require by == @deal.lender
  proved require @shipments.has(id) and @shipments[id].verdict() == :short_shelf_life
  claim settles(
    Shipment { ..(old @shipments)[id], accepted_by: by },
    @shipments[id],
    old self,
    self,
  )
  claim keeps_other_shipments(old self, self, id)

  @shipments[id].accepted_by = by
  @settle(id)
}

// Takes what a shipment is worth off the debt.
fn Loan.settle(edit self, id: Name) {
  proved require @shipments.has(id) and @shipments[id].settled == 0

  settled = @shipments[id].worth(@outstanding)
  @shipments[id].settled = settled
  @outstanding -= settled
  @replaced += settled
}

// The units of the loan that goods from this lot have replaced.
pub spec fn Loan.replaced_from(self, lot: Lot) -> Int {
  claim result >= 0

  shipped = @shipments.values()
    .sum(shipment => if shipment.goods.lot == lot { shipment.settled } else { 0 })
  shipped + if @deal.lot == lot { @settled_by_hand_back } else { 0 }
}

// What the lot had replaced is outstanding again, and the rest of the account is as it was.
pub spec fn reopens_lot(before: Loan, after: Loan, lot: Lot) -> Bool {
  opaque
  after.outstanding == before.outstanding + before.replaced_from(lot)
    and after.settled_by_hand_back
      == (if before.deal.lot == lot { 0 } else { before.settled_by_hand_back })
    and after.deal == before.deal
    and after.due == before.due
    and after.offset == before.offset
    and after.forgiven == before.forgiven
    and after.lent_onward == before.lent_onward
    and after.handed_back == before.handed_back
}

// The loan's shipments of this lot have been marked as recalled and settle nothing. The rest are as
// they were.
pub spec fn marks_lot(before: Loan, after: Loan, lot: Lot) -> Bool {
  (every id, _ in before.shipments { after.shipments.has(id) })
    and every id, shipment in after.shipments {
      before.shipments.get(id) is some(earlier) and shipment == after_recall(earlier, lot)
    }
}

spec fn after_recall(shipment: Shipment, lot: Lot) -> Shipment {
  if shipment.goods.lot != lot { return shipment }
  Shipment { ..shipment, is_recalled: true, settled: 0 }
}

// The units that came back on the debt, and no others, have until the day with this number.
pub spec fn gives_grace(before: Loan, after: Loan, grace_ends: Int) -> Bool {
  units = after.outstanding - before.outstanding
  if units == 0 { return after.reopened == before.reopened }
  after.reopened.last() is some(part)
    and after.reopened == before.reopened + [part]
    and part.units == units
    and part.due.day_number() == grace_ends
}

// Puts back on the debt whatever the lot had settled, and returns how many units that is. They fall
// due at the end of the grace period, or with the rest of the loan if that's later.
internal fn Loan.recall(edit self, lot: Lot, grace_ends: Date) -> Count {
  claim @outstanding == old @outstanding + result and @deal == old @deal
  claim result == (old self).replaced_from(lot)
  claim @offset == old @offset and @forgiven == old @forgiven
  claim reopens_lot(old self, self, lot)
  claim marks_lot(old self, self, lot), gives_grace(old self, self, grace_ends.day_number())

  // Until the grace period is over, a recall makes the borrower no more overdue, and no less.
  claim every today: Date {
    every days: Int {
      if today <= grace_ends and days >= 1 { @late(today, days) == (old self).late(today, days) }
    }
  }

  var units = 0
  for _, edit shipment in @shipments {
    if shipment.goods.lot != lot { continue }
    units += shipment.settled
    shipment.settled = 0
    shipment.is_recalled = true
  }

  if @deal.lot == lot { units += replace(edit @settled_by_hand_back, 0) }
  @replaced -= units
  @outstanding += units
  if units > 0 { @reopened.push(Installment { units, due: grace_ends }) }
  units
}

// Brings the due date forward to the end of the notice. It doesn't shorten a recall's grace period.
internal fn Loan.call_in(edit self, today: Date, notice: Days) {
  claim @due.day_number() == min((old @due).day_number(), today.day_number() + notice)

  if days_between(today, @due) > notice {
    @due = today.plus_days(notice) else panic("a day before the due date is in the calendar")
  }
}

// So many units have been offset, and the rest of the loan is as it was.
pub spec fn is_set_off(before: Loan, after: Loan, units: Int) -> Bool {
  after.outstanding == before.outstanding - units
    and after.offset == before.offset + units
    and after.deal == before.deal
    and after.due == before.due
    and after.replaced == before.replaced
    and after.forgiven == before.forgiven
    and after.lent_onward == before.lent_onward
    and after.handed_back == before.handed_back
    and after.reopened == before.reopened
    and identical(after.shipments, before.shipments)
}

internal fn Loan.set_off(edit self, units: Units) {
  proved require units <= @outstanding

  @outstanding -= units
  @offset += units
}

internal fn Loan.forgive(edit self, units: Units) {
  proved require units <= @outstanding

  @outstanding -= units
  @forgiven += units
}
