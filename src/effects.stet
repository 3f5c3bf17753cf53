// Exactly what an event does, once a ledger has taken it. None of this runs.
//
// Each rule follows one part of the record through every kind of event, so a new kind is held to
// leaving that part alone until it's named here.
import time { Date }
import ./allowed { has_consented }
import ./depot { Lot, Name, Terms }
import ./events { Event, OfferState, Ship }
import ./ledger { Ledger }
import ./loan { Deal, Loan, gives_grace, marks_lot, settles }
import ./offer { Offer, Proposal }
import ./shipment { Inspection, Shipment }

pub spec fn takes_effect(before: Ledger, after: Ledger, date: Date, event: Event) -> Bool {
  updates_loans(before, after, date, event)
    and adds_loan(before, after, date, event)
    and updates_offers(before, after, event)
    and updates_recalls(before.recalled, after.recalled, event)
}

// For the kinds of event that do the same whatever their date.
pub spec fn takes_effect_any_day(before: Ledger, after: Ledger, event: Event) -> Bool {
  every date: Date { takes_effect(before, after, date, event) }
}

spec fn updates_loans(before: Ledger, after: Ledger, date: Date, event: Event) -> Bool {
  every id, earlier in before.loans {
    after.loans.get(id) is some(loan)
      and updates_account(before, event, id, earlier, loan)
      and updates_due_dates(before.depot.terms, date, event, id, earlier, loan)
      and updates_shipments(date, event, earlier, loan)
      and adds_shipment(event, id, earlier, loan)
  }
}

// Whatever isn't forgiven, offset or replaced is outstanding, by the claim on Loan. So a recall
// moves units from replaced to outstanding, and nowhere else.
spec fn updates_account(ledger: Ledger, event: Event, id: Name, before: Loan, after: Loan) -> Bool {
  after.lent_onward == before.lent_onward + units_lent_onward(ledger, event, id)
    and after.handed_back == before.handed_back + units_handed_back(event, id, before.deal.lender)
    and after.forgiven == before.forgiven + units_forgiven(event, id, before.deal.lender)
    and after.offset == before.offset + units_offset(ledger, event, id)
    and match event {
      :inspection(inspect) if before.shipments.has(inspect.shipment) =>
        after.replaced >= before.replaced
      :accept(accept) if before.shipments.has(accept.shipment) => after.replaced >= before.replaced
      :hand_back(back) if back.loan == id => after.replaced == before.replaced + back.units
      :recall(recall) =>
        after.outstanding == before.outstanding + before.replaced_from(Lot(recall.item, recall.lot))
      else => after.replaced == before.replaced
    }
}

// Only a hand-back on an onward loan frees any of its source's units.
spec fn units_lent_onward(ledger: Ledger, event: Event, loan: Name) -> Int {
  match event {
    :onward(onward) if onward.source == loan => onward.units
    :hand_back(back) if ledger.loans.get(back.loan) is some(next) and next.deal.source == loan =>
      -back.units
    else => 0
  }
}

spec fn units_handed_back(event: Event, loan: Name, lender: Name) -> Int {
  :hand_back(back) = event else return 0
  if back.loan == loan and back.by == lender { back.units } else { 0 }
}

spec fn units_forgiven(event: Event, loan: Name, lender: Name) -> Int {
  :forgive(forgive) = event else return 0
  if forgive.loan == loan and forgive.by == lender { forgive.units } else { 0 }
}

spec fn units_offset(ledger: Ledger, event: Event, loan: Name) -> Int {
  :consent(answer) = event else return 0
  offer = ledger.offers.get(answer.offset) else return 0
  if is_last_consent(ledger.loans, offer, answer.by) {
    units_named(offer.proposal, loan)
  } else {
    0
  }
}

pub spec fn is_last_consent(loans: Map<Name, Loan>, offer: Offer, by: Name) -> Bool {
  :ring(ring) = offer.proposal else return true
  every id in ring.loans {
    loans.get(id) is some(loan)
      and (loan.deal.borrower == by or has_consented(offer, loan.deal.borrower))
  }
}

pub spec fn units_named(proposal: Proposal, loan: Name) -> Int {
  match proposal {
    :two_way(swap) if swap.loan == loan => swap.units
    :two_way(swap) => if swap.against == loan { swap.against_units } else { 0 }
    :ring(ring) => if ring.loans.has(loan) { ring.units } else { 0 }
  }
}

// Only its lender's call-in moves a loan's due date, and only a recall gives any units more time.
spec fn updates_due_dates(
  terms: Terms,
  date: Date,
  event: Event,
  id: Name,
  before: Loan,
  after: Loan,
) -> Bool {
  today = date.day_number()
  match event {
    :call_in(call) if call.loan == id => call.by == before.deal.lender
      and after.due.day_number() == min(before.due.day_number(), today + terms.call_in_days)
      and after.reopened == before.reopened
    :recall(_) => after.due == before.due
      and gives_grace(before, after, in_calendar(today + terms.recall_grace_days))
    else => after.due == before.due and after.reopened == before.reopened
  }
}

// A shipment's goods never change. Its inspection is the one that an event reported, on that
// event's date, and is never replaced.
spec fn updates_shipments(date: Date, event: Event, before: Loan, after: Loan) -> Bool {
  if event is :recall(recall) {
    return marks_lot(before, after, Lot(recall.item, recall.lot))
  }

  every id, was in before.shipments {
    after.shipments.get(id) is some(now) and match event {
      :inspection(inspect) if inspect.shipment == id => {
        inspected = Shipment { ..was, inspection: Inspection { date, passed: inspect.passed } }
        was.inspection is none and settles(inspected, now, before, after)
      }
      :accept(accept) if accept.shipment == id =>
        settles(Shipment { ..was, accepted_by: accept.by }, now, before, after)
      else => now == was
    }
  }
}

// A loan gains the shipment that an event sends for it, and no other.
spec fn adds_shipment(event: Event, loan: Name, before: Loan, after: Loan) -> Bool {
  if event is :shipment(ship) and ship.loan == loan {
    after.shipments.get(ship.id) is some(shipment)
      and is_as_sent(ship, shipment)
      and every id, _ in after.shipments { before.shipments.has(id) == (id != ship.id) }
  } else {
    every id, _ in after.shipments { before.shipments.has(id) }
  }
}

// The claims on Ledger give its rate, the shelf life that it needs and whether it's recalled.
spec fn is_as_sent(ship: Ship, shipment: Shipment) -> Bool {
  shipment.goods.lot == Lot(ship.item, ship.lot)
    and shipment.goods.lot.item == ship.item
    and shipment.goods.units == ship.units
    and shipment.goods.expires == ship.expires
    and shipment.inspection is none
    and shipment.accepted_by is none
}

// The ledger gains the loan that an event asks for, and no other.
spec fn adds_loan(before: Ledger, after: Ledger, date: Date, event: Event) -> Bool {
  (id, due) = match event {
    :loan(lend) => (lend.id, lend.due)
    :onward(onward) => (onward.id, onward.due)
    else => return every other, _ in after.loans { before.loans.has(other) }
  }

  after.loans.get(id) is some(loan)
    and loan.deal == deal_asked_for(before, event)
    and loan.due.day_number() == due_day(before.depot.terms, date, due)
    and is_untouched(loan)
    and every other, _ in after.loans { before.loans.has(other) == (other != id) }
}

// An onward loan is of the same goods, from the first loan's borrower.
pub spec fn deal_asked_for(ledger: Ledger, event: Event) -> Deal? {
  if event is :loan(lend) {
    return Deal {
      lender: lend.lender,
      borrower: lend.borrower,
      item: lend.item,
      units: lend.units,
      lot: lend.lot.map(code => Lot(lend.item, code)),
    }
  }

  :onward(onward) = event else return none
  first = ledger.loans.get(onward.source) else return none
  Deal {
    lender: first.deal.borrower,
    borrower: onward.borrower,
    item: first.deal.item,
    units: onward.units,
    lot: first.deal.lot,
    source: onward.source,
  }
}

pub spec fn due_day(terms: Terms, lent_on: Date, asked: Date?) -> Int {
  if asked is some(due) { return due.day_number() }
  in_calendar(lent_on.day_number() + terms.loan_days)
}

// The limit is the day number of 9999-12-31.
pub spec fn in_calendar(day: Int) -> Int { min(day, 2_932_896) }

spec fn is_untouched(loan: Loan) -> Bool {
  loan.outstanding == loan.deal.units
    and loan.lent_onward == 0
    and loan.handed_back == 0
    and loan.shipments.is_empty()
    and loan.reopened.is_empty()
}

// An event makes or answers the offer that it names, and changes no other except to make it lapse.
spec fn updates_offers(before: Ledger, after: Ledger, event: Event) -> Bool {
  (every id, was in before.offers {
    after.offers.get(id) is some(offer)
      and offer.proposal == was.proposal
      and offer.state == next_state(before.loans, after.loans, event, id, was)
      and updates_consents(event, id, was, offer)
  })
    and match event {
      :offset(swap) => adds_offer(before.offers, after.offers, swap.id, :two_way(swap))
      :ring(ring) => adds_offer(before.offers, after.offers, ring.id, :ring(ring))
      else => after.offers.keys() == before.offers.keys()
    }
}

spec fn adds_offer(
  before: Map<Name, Offer>,
  after: Map<Name, Offer>,
  id: Name,
  proposal: Proposal,
) -> Bool {
  after.get(id) == Offer { proposal, state: :open, consents: [] }
    and every other, _ in after { before.has(other) == (other != id) }
}

// A ring only has an agency's consent from that agency's own event.
spec fn updates_consents(event: Event, id: Name, before: Offer, after: Offer) -> Bool {
  if event is :consent(answer) and answer.offset == id and before.proposal is :ring(_) {
    after.consents == before.consents + [answer.by]
  } else {
    after.consents == before.consents
  }
}

spec fn next_state(
  before: Map<Name, Loan>,
  after: Map<Name, Loan>,
  event: Event,
  id: Name,
  offer: Offer,
) -> OfferState {
  match event {
    :consent(answer) if answer.offset == id => if is_last_consent(before, offer, answer.by) {
      :agreed
    } else {
      :open
    }
    :withdraw(answer) if answer.offset == id => :withdrawn
    else => if offer.state == :open and falls_short(after, offer.proposal) {
      :lapsed
    } else {
      offer.state
    }
  }
}

pub spec fn falls_short(loans: Map<Name, Loan>, proposal: Proposal) -> Bool {
  any id, loan in loans { loan.outstanding < units_named(proposal, id) }
}

// A lot is only recalled by an event that names it.
spec fn updates_recalls(before: Set<Lot>, after: Set<Lot>, event: Event) -> Bool {
  :recall(recall) = event else return identical(after, before)
  named = Lot(recall.item, recall.lot)
  every lot: Lot { after.has(lot) == (lot == named or before.has(lot)) }
}
