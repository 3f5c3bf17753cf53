// The record of all loans. `Ledger.apply` is the only way to change it, and the parts have its
// handler for each kind of event.
//
// Each handler claims, for its own event, the rules that `apply` claims for all. A handler leaves a
// rule out where the prover can see from its code that it holds.
part ledger/loans, ledger/offers, ledger/replacements

import time { Date, days_between }
import ./allowed {
  decides_any_day, is_allowed, is_in_order, is_party, may_offset_ring, may_offset_swap, may_open,
}
import ./depot { Depot, Lot, Name, end_of_term }
import ./effects { in_calendar, is_last_consent, takes_effect, takes_effect_any_day, units_named }
import ./events {
  Accept, Answer, CallIn, Event, Forgive, HandBack, Inspect, Lend, LendOnward, Outcome, Propose,
  ProposeRing, Recall, Refusal, Ship,
}
import ./guarantees {
  adds_no_loan, buys_no_time, clears_late_first, flags_unseen_lot, follows_tables, heeds_recall,
  keeps_others_standing, keeps_record, lends_within_limits, may_borrow, names_holders,
  offsets_fairly,
}
import ./hand_back { return_goods }
import ./loan { Deal, Loan }
import ./offer { Offer, is_indexed, lapse_offers }
import ./proofs/offers_stay_live { are_live, offers_stay_live }
import ./proofs/onward_units_are_counted { counts_onward, onward_stays_counted }
import ./recall { holders_of, recall_from_each }
import ./ring { check_ring, lenders_borrow, set_off_ring }
import ./shipment { Goods, Inspection, Shipment }
import ./stakes { Stakes }
import ./standing { Standing, assess, is_standing }
import ./swap { check_swap, set_off_swap }

pub type Ledger {
  pub readonly depot: Depot,
  pub readonly loans: Map<Name, Loan> = Map(),
  pub readonly latest: Date? = none,  // the date of the last event
  pub readonly recalled: Set<Lot> = Set(),
  pub readonly offers: Map<Name, Offer> = Map(),
  loan_of_shipment: Map<Name, Name> = Map(),
  stakes: Stakes,
}
  claim every _, loan in @loans {
    every _, shipment in loan.shipments { follows_tables(@depot, loan.deal.item, shipment.goods) }
  }

  // A recall reaches every shipment of its lot, whether that came before it or after.
  claim every _, loan in @loans {
    every _, shipment in loan.shipments {
      shipment.is_recalled == @recalled.has(shipment.goods.lot)
    }
  }

  // Goods that were handed back settle the debt exactly while their lot isn't recalled.
  claim every _, loan in @loans {
    is_recalled = loan.deal.lot is some(lot) and @recalled.has(lot)
    loan.settled_by_hand_back == if is_recalled { 0 } else { loan.handed_back }
  }

  // What a loan counts as lent onward is just what's still out on its onward loans.
  claim counts_onward(@loans)

  // A shipment's id names just one shipment, so an event can't reach another loan's.
  claim every loan_id, loan in @loans {
    every id, _ in loan.shipments { @loan_of_shipment.get(id) == loan_id }
  }

  claim every id, loan_id in @loan_of_shipment {
    @loans.get(loan_id) is some(loan) and loan.shipments.has(id)
  }

  // An offer is only open while its debts could be offset as it says.
  claim are_live(@depot, @loans, @offers)
  claim every _, offer in @offers {
    offer.state != :open or every id: Name {
      units_named(offer.proposal, id) <= (@loans.get(id)?.outstanding else 0)
    }
  }

  claim is_indexed(@offers, @stakes)

pub fn Ledger.new(take depot: Depot) -> Ledger {
  claim identical(result.depot, old depot) and result.latest is none
  claim result.loans.is_empty() and result.offers.is_empty() and result.recalled.is_empty()

  Ledger { depot, stakes: Stakes.new() }
}

// Records an event, or fails with the reason that it's refused. Events come in order of date.
pub fn Ledger.apply(edit self, date: Date, event: Event) -> Outcome fails Refusal {
  // Which events are taken, and exactly what they do.
  claim succeeds == (is_in_order(old self, date) and is_allowed(old self, date, event))
  claim if succeeds { takes_effect(old self, self, date, event) }
  claim if succeeds { @latest == date }
  claim if fails { identical(self, old self) }

  // What must never happen to an agency. These stay as they are when the rules above are changed.
  claim keeps_record(old self, self, event), lends_within_limits(old self, @loans, date)
  claim if succeeds { offsets_fairly(old self, self, event) }
  claim buys_no_time(old @loans, @loans), clears_late_first(old @loans, @loans, date)
  claim if event is :onward(onward) { keeps_others_standing(old self, self, onward.borrower) }
  claim if is_in_order(old self, date) { heeds_recall(self, event) }
  claim if succeeds { flags_unseen_lot(old self, event, result) }
  claim if succeeds and event is :recall(recall) { names_holders(old @loans, recall, result) }

  @check_date(date)
  outcome = match event {
    :loan(lend) => @lend(date, lend)
    :onward(onward) => @lend_onward(date, onward)
    :shipment(ship) => @ship(ship)
    :inspection(inspect) => @inspect(date, inspect)
    :accept(accept) => @accept(accept)
    :recall(recall) => @recall(date, recall)
    :call_in(call) => @call_in(date, call)
    :offset(swap) => @propose_swap(swap)
    :ring(ring) => @propose_ring(ring)
    :consent(answer) => @consent(answer)
    :withdraw(answer) => @withdraw(answer)
    :forgive(forgive) => @forgive(forgive)
    :hand_back(back) => @hand_back(back)
  }

  prove flags_unseen_lot(old self, event, outcome) by { cases event }
  @latest = date
  outcome
}

// A ledger keeps no earlier states, so it can't act or answer for a day before its last event.
internal fn Ledger.check_date(self, date: Date) {
  if @latest is some(latest) and date < latest { fail Refusal.out_of_order(latest) }
}

// Nothing has to happen for a debt to escalate: its stage follows from the day that's asked about.
pub fn Ledger.standing(self, agency: Name, today: Date) -> Standing fails Refusal {
  claim succeeds == (is_in_order(self, today) and @depot.agencies.has(agency))
  claim if succeeds { is_standing(@depot, @loans, agency, today, result) }

  @check_date(today)
  if not @depot.agencies.has(agency) { fail Refusal.unknown_agency(agency) }
  assess(@depot, @loans, agency, today)
}

// Whether the goods that were lent are from a lot that has been recalled.
pub fn Ledger.is_recalled(self, deal: Deal) -> Bool { deal.lot is some(lot) and @recalled.has(lot) }
