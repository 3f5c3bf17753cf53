// The record of all loans. `Ledger.apply` is the only way to change it.
import time { Date, days_between }
import ./allowed {
  decides_any_day, is_allowed, is_in_order, is_party, may_offset_ring, may_offset_swap, may_open,
}
import ./depot { Depot, Lot, Name, end_of_term }
import ./effects { in_calendar, is_last_consent, takes_effect, takes_effect_any_day, units_named }
import ./events {
  Accept, Answer, CallIn, Event, Forgive, HandBack, Inspect, Lend, LendOnward, Outcome, Propose,
  ProposeRing, Recall, Refusal, Ship,
}
import ./guarantees {
  adds_no_loan, buys_no_time, clears_late_first, flags_unseen_lot, follows_tables, heeds_recall,
  keeps_others_standing, keeps_record, lends_within_limits, may_borrow, names_holders,
  offsets_fairly,
}
import ./hand_back { return_goods }
import ./loan { Deal, Loan }
import ./offer { Offer, is_indexed, lapse_offers }
import ./proofs/offers_stay_live { are_live, offers_stay_live }
import ./proofs/onward_units_are_counted { counts_onward, onward_stays_counted }
import ./recall { holders_of, recall_from_each }
import ./ring { check_ring, lenders_borrow, set_off_ring }
import ./shipment { Goods, Inspection, Shipment }
import ./stakes { Stakes }
import ./standing { Standing, assess, is_standing }
import ./swap { check_swap, set_off_swap }

pub type Ledger {
  pub readonly depot: Depot,
  pub readonly loans: Map<Name, Loan> = Map(),
  pub readonly latest: Date? = none,  // the date of the last event
  pub readonly recalled: Set<Lot> = Set(),
  pub readonly offers: Map<Name, Offer> = Map(),
  loan_of_shipment: Map<Name, Name> = Map(),
  stakes: Stakes,
}
  claim every _, loan in @loans {
    every _, shipment in loan.shipments { follows_tables(@depot, loan.deal.item, shipment.goods) }
  }

  // A recall reaches every shipment of its lot, whether that came before it or after.
  claim every _, loan in @loans {
    every _, shipment in loan.shipments {
      shipment.is_recalled == @recalled.has(shipment.goods.lot)
    }
  }

  // Goods that were handed back settle the debt exactly while their lot isn't recalled.
  claim every _, loan in @loans {
    is_recalled = loan.deal.lot is some(lot) and @recalled.has(lot)
    loan.settled_by_hand_back == if is_recalled { 0 } else { loan.handed_back }
  }

  // What a loan counts as lent onward is just what's still out on its onward loans.
  claim counts_onward(@loans)

  // A shipment's id names just one shipment, so an event can't reach another loan's.
  claim every loan_id, loan in @loans {
    every id, _ in loan.shipments { @loan_of_shipment.get(id) == loan_id }
  }

  claim every id, loan_id in @loan_of_shipment {
    @loans.get(loan_id) is some(loan) and loan.shipments.has(id)
  }

  // An offer is only open while its debts could be offset as it says.
  claim are_live(@depot, @loans, @offers)
  claim every _, offer in @offers {
    offer.state != :open or every id: Name {
      units_named(offer.proposal, id) <= (@loans.get(id)?.outstanding else 0)
    }
  }

  claim is_indexed(@offers, @stakes)

pub fn Ledger.new(take depot: Depot) -> Ledger {
  claim identical(result.depot, old depot) and result.latest is none
  claim result.loans.is_empty() and result.offers.is_empty() and result.recalled.is_empty()

  Ledger { depot, stakes: Stakes.new() }
}

// Records an event, or fails with the reason that it's refused. Events come in order of date.
pub fn Ledger.apply(edit self, date: Date, event: Event) -> Outcome fails Refusal {
  // Which events are taken, and exactly what they do.
  claim succeeds == (is_in_order(old self, date) and is_allowed(old self, date, event))
  claim if succeeds { takes_effect(old self, self, date, event) }
  claim if succeeds { @latest == date }
  claim if fails { identical(self, old self) }

  // What must never happen to an agency. These stay as they are when the rules above are changed.
  claim keeps_record(old self, self, event), lends_within_limits(old self, @loans, date)
  claim if succeeds { offsets_fairly(old self, self, event) }
  claim buys_no_time(old @loans, @loans), clears_late_first(old @loans, @loans, date)
  claim if event is :onward(onward) { keeps_others_standing(old self, self, onward.borrower) }
  claim if is_in_order(old self, date) { heeds_recall(self, event) }
  claim if succeeds { flags_unseen_lot(old self, event, result) }
  claim if succeeds and event is :recall(recall) { names_holders(old @loans, recall, result) }

  @check_date(date)
  outcome = match event {
    :loan(lend) => @lend(date, lend)
    :onward(onward) => @lend_onward(date, onward)
    :shipment(ship) => @ship(ship)
    :inspection(inspect) => @inspect(date, inspect)
    :accept(accept) => @accept(accept)
    :recall(recall) => @recall(date, recall)
    :call_in(call) => @call_in(date, call)
    :offset(swap) => @propose_swap(swap)
    :ring(ring) => @propose_ring(ring)
    :consent(answer) => @consent(answer)
    :withdraw(answer) => @withdraw(answer)
    :forgive(forgive) => @forgive(forgive)
    :hand_back(back) => @hand_back(back)
  }

  prove flags_unseen_lot(old self, event, outcome) by { cases event }
  @latest = date
  outcome
}

// A ledger keeps no earlier states, so it can't act or answer for a day before its last event.
internal fn Ledger.check_date(self, date: Date) {
  if @latest is some(latest) and date < latest { fail Refusal.out_of_order(latest) }
}

// Nothing has to happen for a debt to escalate: its stage follows from the day that's asked about.
pub fn Ledger.standing(self, agency: Name, today: Date) -> Standing fails Refusal {
  claim succeeds == (is_in_order(self, today) and @depot.agencies.has(agency))
  claim if succeeds { is_standing(@depot, @loans, agency, today, result) }

  @check_date(today)
  if not @depot.agencies.has(agency) { fail Refusal.unknown_agency(agency) }
  assess(@depot, @loans, agency, today)
}

// Whether the goods that were lent are from a lot that has been recalled.
pub fn Ledger.is_recalled(self, deal: Deal) -> Bool { deal.lot is some(lot) and @recalled.has(lot) }

fn Ledger.lend(edit self, date: Date, lend: Lend) -> Outcome {
  claim if fails { identical(self, old self) }
  claim keeps_record(old self, self, :loan(lend)), lends_within_limits(old self, @loans, date)
  claim succeeds == is_allowed(old self, date, :loan(lend))
  claim if succeeds { takes_effect(old self, self, date, :loan(lend)) }

  deal = Deal {
    lender: lend.lender,
    borrower: lend.borrower,
    item: lend.item,
    units: lend.units,
    lot: lend.lot.map(code => Lot(lend.item, code)),
  }

  loan = @approve(date, lend.id, deal, lend.due)
  @loans[lend.id] = loan
  proof offers_stay_live(@depot, old @loans, old @offers, @loans, @offers)
  :lent(lend.id, loan.due)
}

// An onward loan is a debt of its own, to the agency that passed the goods on.
fn Ledger.lend_onward(edit self, date: Date, onward: LendOnward) -> Outcome {
  claim if fails { identical(self, old self) }
  claim keeps_record(old self, self, :onward(onward)), lends_within_limits(old self, @loans, date)
  claim succeeds == is_allowed(old self, date, :onward(onward))
  claim if succeeds { takes_effect(old self, self, date, :onward(onward)) }
  claim clears_late_first(old @loans, @loans, date)
  claim keeps_others_standing(old self, self, onward.borrower)

  source = @loans.get(onward.source) else fail Refusal.unknown_loan(onward.source)
  if onward.units > source.held() { fail Refusal.more_than_held(onward.source, source.held()) }
  deal = Deal {
    ..source.deal,
    lender: source.deal.borrower,
    borrower: onward.borrower,
    units: onward.units,
    source: onward.source,
  }

  loan = @approve(date, onward.id, deal, onward.due)
  @loans[onward.source].lend_onward(onward.units)
  @loans[onward.id] = loan
  proof offers_stay_live(@depot, old @loans, old @offers, @loans, @offers)
  :lent(onward.id, loan.due)
}

// Returns the new loan, if the depot's rules allow it.
fn Ledger.approve(self, date: Date, id: Name, deal: Deal, asked_due: Date?) -> Loan {
  claim if succeeds { may_borrow(self, deal, date) }
  claim succeeds == may_open(self, date, id, deal, asked_due)

  if @loans.has(id) { fail Refusal.id_taken(id) }
  if not @depot.agencies.has(deal.lender) { fail Refusal.unknown_agency(deal.lender) }
  if not @depot.agencies.has(deal.borrower) { fail Refusal.unknown_agency(deal.borrower) }
  if not @depot.items.has(deal.item) { fail Refusal.unknown_item(deal.item) }
  if deal.lender == deal.borrower { fail Refusal.lends_to_itself }
  if @is_recalled(deal) { fail Refusal.lot_recalled }

  longest = @depot.terms.loan_days
  due = asked_due else end_of_term(date, longest)
  if not 0 <= days_between(date, due) <= longest { fail Refusal.due_out_of_range(longest) }

  standing = assess(@depot, @loans, deal.borrower, date)
  value = i128(deal.units) * @depot.item(deal.item).value
  if standing.stage == :suspended { fail Refusal.suspended(deal.borrower) }
  if value > standing.available() { fail Refusal.over_limit(value, standing.available()) }

  Loan.new(deal, due)
}

fn Ledger.ship(edit self, ship: Ship) -> Outcome {
  claim if fails { identical(self, old self) }
  claim keeps_record(old self, self, :shipment(ship)), adds_no_loan(old @loans, @loans)
  claim decides_any_day(old self, :shipment(ship), succeeds)
  claim if succeeds { takes_effect_any_day(old self, self, :shipment(ship)) }

  if @loan_of_shipment.has(ship.id) { fail Refusal.id_taken(ship.id) }
  edit loan = @loans.get(ship.loan) else fail Refusal.unknown_loan(ship.loan)
  if not @depot.items.has(ship.item) { fail Refusal.unknown_item(ship.item) }
  if loan.shipments.has(ship.id) { panic("every shipment is in loan_of_shipment") }

  goods = Goods {
    lot: Lot(ship.item, ship.lot),
    units: ship.units,
    expires: ship.expires,
    rate: @depot.rate(loan.deal.item, ship.item),
    shelf_life_needed: @depot.shelf_life_needed(loan.deal.item, ship.item),
  }

  loan.receive(ship.id, goods, @recalled.has(goods.lot))
  @loan_of_shipment[ship.id] = ship.loan
  proof offers_stay_live(@depot, old @loans, old @offers, @loans, @offers)
  proof onward_stays_counted(old @loans, @loans)
  judgement(ship.id, loan.shipments[ship.id], [])
}

fn Ledger.inspect(edit self, date: Date, inspect: Inspect) -> Outcome {
  claim if fails { identical(self, old self) }
  claim keeps_record(old self, self, :inspection(inspect)), adds_no_loan(old @loans, @loans)
  claim succeeds == is_allowed(old self, date, :inspection(inspect))
  claim if succeeds { takes_effect(old self, self, date, :inspection(inspect)) }
  claim clears_late_first(old @loans, @loans, date)

  id = inspect.shipment
  loan_id = @loan_of_shipment.get(id) else fail Refusal.unknown_shipment(id)
  edit loan = @loans[loan_id]
  shipment = loan.shipments[id]
  if shipment.inspection is not none { fail Refusal.already_inspected }
  if inspect.passed > shipment.goods.units { fail Refusal.more_than_shipped(shipment.goods.units) }

  loan.inspect(id, Inspection { date, passed: inspect.passed })
  lapsed = lapse_offers(edit @offers, edit @stakes, @loans, [loan_id])
  proof offers_stay_live(@depot, old @loans, old @offers, @loans, @offers)
  proof onward_stays_counted(old @loans, @loans)
  judgement(id, @loans[loan_id].shipments[id], lapsed)
}

fn Ledger.accept(edit self, accept: Accept) -> Outcome {
  claim if fails { identical(self, old self) }
  claim keeps_record(old self, self, :accept(accept)), adds_no_loan(old @loans, @loans)
  claim decides_any_day(old self, :accept(accept), succeeds)
  claim if succeeds { takes_effect_any_day(old self, self, :accept(accept)) }
  claim every date: Date { clears_late_first(old @loans, @loans, date) }

  id = accept.shipment
  loan_id = @loan_of_shipment.get(id) else fail Refusal.unknown_shipment(id)
  edit loan = @loans[loan_id]
  if accept.by != loan.deal.lender { fail Refusal.only_by(loan.deal.lender) }
  verdict = loan.shipments[id].verdict()
  if verdict != :short_shelf_life { fail Refusal.nothing_to_accept(verdict) }

  loan.accept(id, accept.by)
  prove every other, earlier in old @loans { earlier.shipments.has(id) == (other == loan_id) }
  prove @loans[loan_id].replaced >= (old @loans)[loan_id].replaced
  lapsed = lapse_offers(edit @offers, edit @stakes, @loans, [loan_id])
  proof offers_stay_live(@depot, old @loans, old @offers, @loans, @offers)
  proof onward_stays_counted(old @loans, @loans)
  judgement(id, @loans[loan_id].shipments[id], lapsed)
}

fn judgement(id: Name, shipment: Shipment, take lapsed: List<Name>) -> Outcome {
  :judged(id, shipment.verdict(), shipment.settled, shipment.spare(), lapsed)
}

fn Ledger.recall(edit self, date: Date, recall: Recall) -> Outcome {
  claim if fails { identical(self, old self) }
  claim keeps_record(old self, self, :recall(recall)), adds_no_loan(old @loans, @loans)
  claim succeeds == is_allowed(old self, date, :recall(recall))
  claim if succeeds { takes_effect(old self, self, date, :recall(recall)) }
  claim if succeeds { @recalled.has(Lot(recall.item, recall.lot)) }
  claim if succeeds { flags_unseen_lot(old self, :recall(recall), result) }
  claim if succeeds { names_holders(old @loans, recall, result) }

  if not @depot.items.has(recall.item) { fail Refusal.unknown_item(recall.item) }
  grace_ends = end_of_term(date, @depot.terms.recall_grace_days)
  prove grace_ends.day_number() == in_calendar(date.day_number() + @depot.terms.recall_grace_days)

  lot = Lot(recall.item, recall.lot)
  is_seen = @loans.any((_, loan) => loan.has_had(lot))
  holders = holders_of(@loans, lot)
  reopened = recall_from_each(edit @loans, lot, grace_ends)
  prove every _, loan in @loans {
    every _, shipment in loan.shipments {
      shipment.is_recalled == (shipment.goods.lot == lot or @recalled.has(shipment.goods.lot))
    }
  }

  prove every id, before in old @loans {
    @loans.get(id) is some(after)
      and after.outstanding == before.outstanding + before.replaced_from(lot)
      and after.due == before.due
      and after.offset == before.offset
      and after.forgiven == before.forgiven
      and after.lent_onward == before.lent_onward
      and after.handed_back == before.handed_back
      and every sent, _ in after.shipments { before.shipments.has(sent) }
  }

  @recalled.add(lot)  // An unseen lot may yet arrive.
  proof offers_stay_live(@depot, old @loans, old @offers, @loans, @offers)
  proof onward_stays_counted(old @loans, @loans)
  if is_seen { :recalled(reopened, holders) } else { :recalled_unseen(recall.item, recall.lot) }
}

fn Ledger.call_in(edit self, date: Date, call: CallIn) -> Outcome {
  claim if fails { identical(self, old self) }
  claim keeps_record(old self, self, :call_in(call)), adds_no_loan(old @loans, @loans)
  claim succeeds == is_allowed(old self, date, :call_in(call))
  claim if succeeds { takes_effect(old self, self, date, :call_in(call)) }

  edit loan = @loans.get(call.loan) else fail Refusal.unknown_loan(call.loan)
  if call.by != loan.deal.lender { fail Refusal.only_by(loan.deal.lender) }

  loan.call_in(date, @depot.terms.call_in_days)
  proof offers_stay_live(@depot, old @loans, old @offers, @loans, @offers)
  proof onward_stays_counted(old @loans, @loans)
  :called_in(call.loan, loan.due)
}

// An offer holds nothing back, so its debts can still be settled in other ways.
fn Ledger.propose_swap(edit self, swap: Propose) -> Outcome {
  claim if fails { identical(self, old self) }
  claim keeps_record(old self, self, :offset(swap)), adds_no_loan(old @loans, @loans)
  claim decides_any_day(old self, :offset(swap), succeeds)
  claim if succeeds { takes_effect_any_day(old self, self, :offset(swap)) }

  if @offers.has(swap.id) { fail Refusal.id_taken(swap.id) }
  awaits = check_swap(@depot, @loans, swap)
  @offers[swap.id] = Offer { proposal: :two_way(swap) }
  @stakes.add(swap.id, [swap.loan], swap.units)
  @stakes.add(swap.id, [swap.against], swap.against_units)
  :proposed(swap.id, awaits)
}

fn Ledger.propose_ring(edit self, ring: ProposeRing) -> Outcome {
  claim if fails { identical(self, old self) }
  claim keeps_record(old self, self, :ring(ring)), adds_no_loan(old @loans, @loans)
  claim decides_any_day(old self, :ring(ring), succeeds)
  claim if succeeds { takes_effect_any_day(old self, self, :ring(ring)) }

  if @offers.has(ring.id) { fail Refusal.id_taken(ring.id) }
  check_ring(@loans, ring)
  @offers[ring.id] = Offer { proposal: :ring(ring) }
  @stakes.add(ring.id, ring.loans, ring.units)
  :ring_awaits(ring.id, @offers[ring.id].awaits(@loans))
}

fn Ledger.consent(edit self, answer: Answer) -> Outcome {
  claim if fails { identical(self, old self) }
  claim keeps_record(old self, self, :consent(answer)), adds_no_loan(old @loans, @loans)
  claim decides_any_day(old self, :consent(answer), succeeds)
  claim if succeeds { takes_effect_any_day(old self, self, :consent(answer)) }
  claim if succeeds { offsets_fairly(old self, self, :consent(answer)) }
  claim every date: Date { clears_late_first(old @loans, @loans, date) }
  claim if succeeds { flags_unseen_lot(old self, :consent(answer), result) }

  offer = @offers.get(answer.offset) else fail Refusal.unknown_offset(answer.offset)
  if offer.state != :open { fail Refusal.not_open(offer.state) }
  match offer.proposal {
    :two_way(swap) => @consent_to_swap(answer, swap)
    :ring(ring) => @consent_to_ring(answer, ring)
  }
}

fn Ledger.consent_to_swap(edit self, answer: Answer, swap: Propose) -> Outcome {
  proved require @offers.get(answer.offset) is some(offer)
    and offer.state == :open
    and offer.proposal == :two_way(swap)
  claim if fails { identical(self, old self) }
  claim keeps_record(old self, self, :consent(answer)), adds_no_loan(old @loans, @loans)
  claim decides_any_day(old self, :consent(answer), succeeds)
  claim if succeeds { takes_effect_any_day(old self, self, :consent(answer)) }
  claim if succeeds { offsets_fairly(old self, self, :consent(answer)) }
  claim every date: Date { clears_late_first(old @loans, @loans, date) }
  claim if succeeds { flags_unseen_lot(old self, :consent(answer), result) }

  // Both debts are canceled or neither is, and the offer can't be used again.
  claim if succeeds {
    @offers[answer.offset].state == :agreed
      and @loans[swap.loan].offset == (old @loans)[swap.loan].offset + swap.units
      and @loans[swap.against].offset == (old @loans)[swap.against].offset + swap.against_units
  }

  prove may_offset_swap(@depot, @loans, swap)
  awaits = check_swap(@depot, @loans, swap)
  prove (answer.by == awaits)
    == (is_party(@loans, @offers[answer.offset], answer.by) and answer.by != swap.by)
  if answer.by != awaits { fail Refusal.only_by(awaits) }

  set_off_swap(edit @loans, swap)
  @offers[answer.offset].state = :agreed
  lapsed = lapse_offers(edit @offers, edit @stakes, @loans, [swap.loan, swap.against])
  proof offers_stay_live(@depot, old @loans, old @offers, @loans, @offers)
  proof onward_stays_counted(old @loans, @loans)
  :offer_closed(answer.offset, :agreed, lapsed)
}

fn Ledger.consent_to_ring(edit self, answer: Answer, ring: ProposeRing) -> Outcome {
  proved require @offers.get(answer.offset) is some(offer)
    and offer.state == :open
    and offer.proposal == :ring(ring)
  claim if fails { identical(self, old self) }
  claim keeps_record(old self, self, :consent(answer)), adds_no_loan(old @loans, @loans)
  claim decides_any_day(old self, :consent(answer), succeeds)
  claim if succeeds { takes_effect_any_day(old self, self, :consent(answer)) }
  claim if succeeds { offsets_fairly(old self, self, :consent(answer)) }
  claim every date: Date { clears_late_first(old @loans, @loans, date) }
  claim if succeeds { flags_unseen_lot(old self, :consent(answer), result) }

  prove may_offset_ring(@loans, ring)
  spec was = @offers[answer.offset]
  edit offer = @offers[answer.offset]
  if not offer.agencies(@loans).has(answer.by) { fail Refusal.not_a_party(answer.by) }
  if answer.by == ring.by or offer.consents.has(answer.by) {
    fail Refusal.already_consented(answer.by)
  }

  offer.consents.push(answer.by)
  awaits = offer.awaits(@loans)
  prove every id in ring.loans { @loans.has(id) }
  prove if not awaits.is_empty() { awaits.has(awaits[0]) }
  prove awaits.is_empty() == is_last_consent(@loans, was, answer.by)
  if not awaits.is_empty() {
    proof offers_stay_live(@depot, old @loans, old @offers, @loans, @offers)
    return :ring_awaits(answer.offset, awaits)
  }

  proof lenders_borrow(@loans, ring.loans)
  offer.state = :agreed
  set_off_ring(edit @loans, ring.loans, ring.units)
  prove every id, after in @loans {
    (old @loans).get(id) is some(before) and identical(after.shipments, before.shipments)
  }

  lapsed = lapse_offers(edit @offers, edit @stakes, @loans, ring.loans)
  proof offers_stay_live(@depot, old @loans, old @offers, @loans, @offers)
  proof onward_stays_counted(old @loans, @loans)
  :offer_closed(answer.offset, :agreed, lapsed)
}

fn Ledger.withdraw(edit self, answer: Answer) -> Outcome {
  claim if fails { identical(self, old self) }
  claim keeps_record(old self, self, :withdraw(answer)), adds_no_loan(old @loans, @loans)
  claim decides_any_day(old self, :withdraw(answer), succeeds)
  claim if succeeds { takes_effect_any_day(old self, self, :withdraw(answer)) }
  claim if succeeds { @offers[answer.offset].state == :withdrawn }

  edit offer = @offers.get(answer.offset) else fail Refusal.unknown_offset(answer.offset)
  if offer.state is not :open | :lapsed { fail Refusal.not_open(offer.state) }
  if not offer.agencies(@loans).has(answer.by) { fail Refusal.not_a_party(answer.by) }
  offer.state = :withdrawn
  :offer_closed(answer.offset, :withdrawn, [])
}

fn Ledger.forgive(edit self, forgive: Forgive) -> Outcome {
  claim if fails { identical(self, old self) }
  claim keeps_record(old self, self, :forgive(forgive)), adds_no_loan(old @loans, @loans)
  claim decides_any_day(old self, :forgive(forgive), succeeds)
  claim if succeeds { takes_effect_any_day(old self, self, :forgive(forgive)) }

  edit loan = @loans.get(forgive.loan) else fail Refusal.unknown_loan(forgive.loan)
  if forgive.by != loan.deal.lender { fail Refusal.only_by(loan.deal.lender) }
  if forgive.units > loan.outstanding {
    fail Refusal.more_than_outstanding(forgive.loan, loan.outstanding)
  }

  loan.forgive(forgive.units)
  lapsed = lapse_offers(edit @offers, edit @stakes, @loans, [forgive.loan])
  proof offers_stay_live(@depot, old @loans, old @offers, @loans, @offers)
  proof onward_stays_counted(old @loans, @loans)
  :forgiven(forgive.loan, @loans[forgive.loan].outstanding, lapsed)
}

fn Ledger.hand_back(edit self, back: HandBack) -> Outcome {
  claim if fails { identical(self, old self) }
  claim keeps_record(old self, self, :hand_back(back)), adds_no_loan(old @loans, @loans)
  claim decides_any_day(old self, :hand_back(back), succeeds)
  claim if succeeds { takes_effect_any_day(old self, self, :hand_back(back)) }
  claim if succeeds { flags_unseen_lot(old self, :hand_back(back), result) }

  loan = @loans.get(back.loan) else fail Refusal.unknown_loan(back.loan)
  if back.by != loan.deal.lender { fail Refusal.only_by(loan.deal.lender) }
  if back.units > loan.outstanding {
    fail Refusal.more_than_outstanding(back.loan, loan.outstanding)
  }

  if back.units > loan.held() { fail Refusal.too_few_to_hand_back(back.loan, loan.held()) }
  if @is_recalled(loan.deal) { fail Refusal.lot_recalled }

  return_goods(edit @loans, back.loan, back.units)
  lapsed = lapse_offers(edit @offers, edit @stakes, @loans, [back.loan])
  proof offers_stay_live(@depot, old @loans, old @offers, @loans, @offers)
  :handed_back(back.loan, @loans[back.loan].outstanding, lapsed)
}
