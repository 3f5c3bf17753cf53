// Exactly what an event does, once a ledger has taken it. None of this runs.
//
// Each rule follows one part of the record through every kind of event, so a new kind is held to
// leaving that part alone until it's named here.
import time { Date }
import ./depot { Lot, Name, Terms }
import ./events { Event, Ship }
import ./ledger { Ledger }
import ./loan { Loan, gives_grace, is_fit, marks_lot }
import ./shipment { Inspection, Shipment }

pub spec fn takes_effect(before: Ledger, after: Ledger, date: Date, event: Event) -> Bool {
  every id, earlier in before.loans {
    after.loans.get(id) is some(loan)
      and updates_account(before, event, id, earlier, loan)
      and updates_due_dates(before.depot.terms, date, event, id, earlier, loan)
      and updates_shipments(date, event, earlier, loan)
      and adds_shipment(event, id, earlier, loan)
  }
}

// For the kinds of event that do the same whatever their date.
pub spec fn takes_effect_any_day(before: Ledger, after: Ledger, event: Event) -> Bool {
  every date: Date { takes_effect(before, after, date, event) }
}

// Whatever isn't forgiven, offset or replaced is outstanding, by the claim on Loan. So a recall
// moves units from replaced to outstanding, and nowhere else.
spec fn updates_account(ledger: Ledger, event: Event, id: Name, before: Loan, after: Loan) -> Bool {
  after.lent_onward == before.lent_onward + units_lent_onward(event, id)
    and after.forgiven == before.forgiven + units_forgiven(event, id, before.deal.lender)
    and after.offset == before.offset + units_offset(ledger, event, id)
    and match event {
      :inspection(inspect) if before.shipments.has(inspect.shipment) =>
        after.replaced >= before.replaced
      :accept(accept) if before.shipments.has(accept.shipment) => after.replaced >= before.replaced
      :recall(recall) =>
        after.outstanding == before.outstanding + before.replaced_from(Lot(recall.item, recall.lot))
      else => after.replaced == before.replaced
    }
}

spec fn units_lent_onward(event: Event, loan: Name) -> Int {
  if event is :onward(onward) and onward.source == loan { onward.units } else { 0 }
}

spec fn units_forgiven(event: Event, loan: Name, lender: Name) -> Int {
  :forgive(forgive) = event else return 0
  if forgive.loan == loan and forgive.by == lender { forgive.units } else { 0 }
}

spec fn units_offset(ledger: Ledger, event: Event, loan: Name) -> Int {
  :consent(answer) = event else return 0
  offer = ledger.offers.get(answer.offset) else return 0
  if offer.proposal.loan == loan { return offer.proposal.units }
  if offer.proposal.against == loan { offer.proposal.against_units } else { 0 }
}

// Only its lender's call-in moves a loan's due date, and only a recall gives any units more time.
spec fn updates_due_dates(
  terms: Terms,
  date: Date,
  event: Event,
  id: Name,
  before: Loan,
  after: Loan,
) -> Bool {
  today = date.day_number()
  match event {
    :call_in(call) if call.loan == id => call.by == before.deal.lender
      and after.due.day_number() == min(before.due.day_number(), today + terms.call_in_days)
      and after.reopened == before.reopened
    :recall(_) =>
      after.due == before.due and gives_grace(before, after, today + terms.recall_grace_days)
    else => after.due == before.due and after.reopened == before.reopened
  }
}

// A shipment's goods never change. Its inspection is the one that an event reported, on that
// event's date, and is never replaced.
spec fn updates_shipments(date: Date, event: Event, before: Loan, after: Loan) -> Bool {
  if event is :recall(recall) {
    return marks_lot(before, after, Lot(recall.item, recall.lot))
  }

  every id, was in before.shipments {
    after.shipments.get(id) is some(now) and match event {
      :inspection(inspect) if inspect.shipment == id => {
        inspected = Shipment { ..was, inspection: Inspection { date, passed: inspect.passed } }
        was.inspection is none and settles(inspected, now, before, after)
      }
      :accept(accept) if accept.shipment == id =>
        settles(Shipment { ..was, accepted_by: accept.by }, now, before, after)
      else => now == was
    }
  }
}

// Fit goods come off the debt until it's gone, or too few are left to replace one more unit.
spec fn settles(judged: Shipment, now: Shipment, before: Loan, after: Loan) -> Bool {
  now == Shipment { ..judged, settled: now.settled }
    and after.outstanding == before.outstanding - now.settled
    and if is_fit(judged) and after.outstanding > 0 {
      judged.goods.rate is some(rate)
        and judged.inspection is some(inspection)
        and (now.settled + 1) * rate.sent > inspection.passed * rate.owed
    }
}

// A loan gains the shipment that an event sends for it, and no other.
spec fn adds_shipment(event: Event, loan: Name, before: Loan, after: Loan) -> Bool {
  if event is :shipment(ship) and ship.loan == loan {
    after.shipments.get(ship.id) is some(shipment)
      and is_as_sent(ship, shipment)
      and every id, _ in after.shipments { before.shipments.has(id) == (id != ship.id) }
  } else {
    every id, _ in after.shipments { before.shipments.has(id) }
  }
}

// The claims on Ledger give its rate, the shelf life that it needs and whether it's recalled.
spec fn is_as_sent(ship: Ship, shipment: Shipment) -> Bool {
  shipment.goods.lot == Lot(ship.item, ship.lot)
    and shipment.goods.lot.item == ship.item
    and shipment.goods.units == ship.units
    and shipment.goods.expires == ship.expires
    and shipment.inspection is none
    and shipment.accepted_by is none
}
