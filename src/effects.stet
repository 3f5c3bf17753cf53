// Exactly what an event does, once a ledger has taken it. None of this runs.
//
// Each rule follows one part of the record through every kind of event, so a new kind is held to
// leaving that part alone until it's named here.
import time { Date }
import ./depot { Lot, Name, Terms }
import ./events { Event }
import ./ledger { Ledger }
import ./loan { Loan, gives_grace }

pub spec fn takes_effect(before: Ledger, after: Ledger, date: Date, event: Event) -> Bool {
  every id, earlier in before.loans {
    after.loans.get(id) is some(loan)
      and updates_account(before, event, id, earlier, loan)
      and updates_due_dates(before.depot.terms, date, event, id, earlier, loan)
  }
}

// For the kinds of event that do the same whatever their date.
pub spec fn takes_effect_any_day(before: Ledger, after: Ledger, event: Event) -> Bool {
  every date: Date { takes_effect(before, after, date, event) }
}

// Whatever isn't forgiven, offset or replaced is outstanding, by the claim on Loan. So a recall
// moves units from replaced to outstanding, and nowhere else.
spec fn updates_account(ledger: Ledger, event: Event, id: Name, before: Loan, after: Loan) -> Bool {
  after.lent_onward == before.lent_onward + units_lent_onward(event, id)
    and after.forgiven == before.forgiven + units_forgiven(event, id, before.deal.lender)
    and after.offset == before.offset + units_offset(ledger, event, id)
    and match event {
      :inspection(inspect) if before.shipments.has(inspect.shipment) =>
        after.replaced >= before.replaced
      :accept(accept) if before.shipments.has(accept.shipment) => after.replaced >= before.replaced
      :recall(recall) =>
        after.outstanding == before.outstanding + before.replaced_from(Lot(recall.item, recall.lot))
      else => after.replaced == before.replaced
    }
}

spec fn units_lent_onward(event: Event, loan: Name) -> Int {
  if event is :onward(onward) and onward.source == loan { onward.units } else { 0 }
}

spec fn units_forgiven(event: Event, loan: Name, lender: Name) -> Int {
  :forgive(forgive) = event else return 0
  if forgive.loan == loan and forgive.by == lender { forgive.units } else { 0 }
}

spec fn units_offset(ledger: Ledger, event: Event, loan: Name) -> Int {
  :consent(answer) = event else return 0
  offer = ledger.offers.get(answer.offset) else return 0
  if offer.proposal.loan == loan { return offer.proposal.units }
  if offer.proposal.against == loan { offer.proposal.against_units } else { 0 }
}

// Only its lender's call-in moves a loan's due date, and only a recall gives any units more time.
spec fn updates_due_dates(
  terms: Terms,
  date: Date,
  event: Event,
  id: Name,
  before: Loan,
  after: Loan,
) -> Bool {
  today = date.day_number()
  match event {
    :call_in(call) if call.loan == id => call.by == before.deal.lender
      and after.due.day_number() == min(before.due.day_number(), today + terms.call_in_days)
      and after.reopened == before.reopened
    :recall(_) =>
      after.due == before.due and gives_grace(before, after, today + terms.recall_grace_days)
    else => after.due == before.due and after.reopened == before.reopened
  }
}
