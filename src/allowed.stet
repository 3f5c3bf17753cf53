// Exactly which events a ledger takes. It refuses the rest. None of this runs.
import time { Date }
import ./depot { Depot, Name }
import ./effects { deal_asked_for, due_day }
import ./events { Accept, Answer, Event, Inspect, Propose, ProposeRing }
import ./guarantees { may_borrow }
import ./ledger { Ledger }
import ./loan { Deal, Loan, has_shelf_life }
import ./offer { Offer, Proposal }

pub spec fn is_in_order(ledger: Ledger, date: Date) -> Bool {
  if ledger.latest is some(latest) { latest <= date }
}

pub spec fn is_allowed(ledger: Ledger, date: Date, event: Event) -> Bool {
  depot = ledger.depot
  match event {
    :loan(lend) => deal_asked_for(ledger, event) is some(deal)
      and may_open(ledger, date, lend.id, deal, lend.due)
    :onward(onward) => ledger.loans.get(onward.source) is some(first)
      and holds(first, onward.units)
      and deal_asked_for(ledger, event) is some(deal)
      and may_open(ledger, date, onward.id, deal, onward.due)
    :shipment(ship) => ledger.loans.has(ship.loan)
      and depot.items.has(ship.item)
      and is_new_shipment(ledger, ship.id)
    :inspection(inspect) => any _, loan in ledger.loans { may_inspect(loan, inspect) }
    :accept(accept) => any _, loan in ledger.loans { may_accept(loan, accept) }
    :recall(recall) => depot.items.has(recall.item)
    :call_in(call) => ledger.loans.get(call.loan) is some(loan) and call.by == loan.deal.lender
    :offset(swap) => not ledger.offers.has(swap.id) and may_offset_swap(depot, ledger.loans, swap)
    :ring(ring) => not ledger.offers.has(ring.id) and may_offset_ring(ledger.loans, ring)
    :consent(answer) => may_answer(ledger, answer)
      and ledger.offers.get(answer.offset) is some(offer)
      and offer.state == :open
      and not has_consented(offer, answer.by)
    :withdraw(answer) => may_answer(ledger, answer)
    :forgive(forgive) => ledger.loans.get(forgive.loan) is some(loan)
      and forgive.by == loan.deal.lender
      and forgive.units <= loan.outstanding
    :hand_back(back) => ledger.loans.get(back.loan) is some(loan)
      and back.by == loan.deal.lender
      and back.units <= loan.outstanding
      and holds(loan, back.units)
      and not (loan.deal.lot is some(lot) and ledger.recalled.has(lot))
  }
}

spec fn holds(loan: Loan, units: Int) -> Bool {
  loan.lent_onward + loan.handed_back + units <= loan.deal.units
}

// For the kinds of event that are allowed or not whatever their date.
pub spec fn decides_any_day(ledger: Ledger, event: Event, is_taken: Bool) -> Bool {
  every date: Date { is_taken == is_allowed(ledger, date, event) }
}

pub spec fn may_open(ledger: Ledger, date: Date, id: Name, deal: Deal, due: Date?) -> Bool {
  depot = ledger.depot
  not ledger.loans.has(id)
    and depot.agencies.has(deal.lender)
    and depot.agencies.has(deal.borrower)
    and deal.lender != deal.borrower
    and not (deal.lot is some(lot) and ledger.recalled.has(lot))
    and 0 <= due_day(depot.terms, date, due) - date.day_number() <= depot.terms.loan_days
    and may_borrow(ledger, deal, date)
}

pub spec fn is_new_shipment(ledger: Ledger, id: Name) -> Bool {
  every _, loan in ledger.loans { not loan.shipments.has(id) }
}

spec fn may_inspect(loan: Loan, inspect: Inspect) -> Bool {
  loan.shipments.get(inspect.shipment) is some(shipment)
    and shipment.inspection is none
    and inspect.passed <= shipment.goods.units
}

// A short shelf life is the only fault that a lender can overlook.
spec fn may_accept(loan: Loan, accept: Accept) -> Bool {
  accept.by == loan.deal.lender
    and loan.shipments.get(accept.shipment) is some(shipment)
    and shipment.accepted_by is none
    and not shipment.is_recalled
    and shipment.goods.rate is not none
    and shipment.inspection is some(inspection)
    and inspection.passed > 0
    and not has_shelf_life(shipment.goods, inspection.date)
}

pub spec fn may_propose(depot: Depot, loans: Map<Name, Loan>, proposal: Proposal) -> Bool {
  match proposal {
    :two_way(swap) => may_offset_swap(depot, loans, swap)
    :ring(ring) => may_offset_ring(loans, ring)
  }
}

pub spec fn may_offset_swap(depot: Depot, loans: Map<Name, Loan>, swap: Propose) -> Bool {
  a = loans.get(swap.loan) else return false
  b = loans.get(swap.against) else return false
  a.deal.lender == b.deal.borrower
    and a.deal.borrower == b.deal.lender
    and (swap.by == a.deal.lender or swap.by == a.deal.borrower)
    and swap.units <= a.outstanding
    and swap.against_units <= b.outstanding
    and is_at_rate(depot, a.deal.item, swap.units, b.deal.item, swap.against_units)
}

pub spec fn is_at_rate(depot: Depot, a: Name, a_units: Int, b: Name, b_units: Int) -> Bool {
  (depot.rate(a, b) is some(rate) and a_units * rate.sent == b_units * rate.owed)
    or (depot.rate(b, a) is some(back) and b_units * back.sent == a_units * back.owed)
}

pub spec fn may_offset_ring(loans: Map<Name, Loan>, ring: ProposeRing) -> Bool {
  is_ring(loans, ring.loans)
    and borrows_in(loans, ring.loans, ring.by)
    and every id in ring.loans { ring.units <= loans[id].outstanding }
}

pub spec fn is_ring(loans: Map<Name, Loan>, ids: [Name]) -> Bool {
  opaque
  ids.size >= 3
    and (every id in ids { loans.has(id) })
    and (every id in ids { loans[id].deal.item == loans[ids[0]].deal.item })
    and (every i in 1..ids.size { loans[ids[i - 1]].deal.lender == loans[ids[i]].deal.borrower })
    and loans[ids[ids.size - 1]].deal.lender == loans[ids[0]].deal.borrower
    and every i in 0..ids.size {
      every j in 0..i { loans[ids[i]].deal.borrower != loans[ids[j]].deal.borrower }
    }
}

pub spec fn borrows_in(loans: Map<Name, Loan>, ids: [Name], agency: Name) -> Bool {
  any id in ids { loans.get(id) is some(loan) and loan.deal.borrower == agency }
}

spec fn may_answer(ledger: Ledger, answer: Answer) -> Bool {
  ledger.offers.get(answer.offset) is some(offer)
    and offer.state is :open | :lapsed
    and is_party(ledger.loans, offer, answer.by)
}

pub spec fn is_party(loans: Map<Name, Loan>, offer: Offer, agency: Name) -> Bool {
  match offer.proposal {
    :two_way(swap) => loans.get(swap.loan) is some(loan)
      and (agency == loan.deal.lender or agency == loan.deal.borrower)
    :ring(ring) => borrows_in(loans, ring.loans, agency)
  }
}

// The maker of an offer has consented by making it.
pub spec fn has_consented(offer: Offer, agency: Name) -> Bool {
  match offer.proposal {
    :two_way(swap) => agency == swap.by
    :ring(ring) => agency == ring.by or offer.consents.has(agency)
  }
}
