// The events that replace goods, by a shipment or a hand-back, and the recall that undoes those.
part of ledger

fn Ledger.ship(edit self, ship: Ship) -> Outcome {
  claim if fails { identical(self, old self) }
  claim keeps_record(old self, self, :shipment(ship)), adds_no_loan(old @loans, @loans)
  claim decides_any_day(old self, :shipment(ship), succeeds)
  claim if succeeds { takes_effect_any_day(old self, self, :shipment(ship)) }

  if @loan_of_shipment.has(ship.id) { fail Refusal.id_taken(ship.id) }
  edit loan = @loans.get(ship.loan) else fail Refusal.unknown_loan(ship.loan)
  if not @depot.items.has(ship.item) { fail Refusal.unknown_item(ship.item) }
  if loan.shipments.has(ship.id) { panic("every shipment is in loan_of_shipment") }

  goods = Goods {
    lot: Lot(ship.item, ship.lot),
    units: ship.units,
    expires: ship.expires,
    rate: @depot.rate(loan.deal.item, ship.item),
    shelf_life_needed: @depot.shelf_life_needed(loan.deal.item, ship.item),
  }

  loan.receive(ship.id, goods, @recalled.has(goods.lot))
  @loan_of_shipment[ship.id] = ship.loan
  proof offers_stay_live(@depot, old @loans, old @offers, @loans, @offers)
  proof onward_stays_counted(old @loans, @loans)
  judgement(ship.id, loan.shipments[ship.id], [])
}

fn Ledger.inspect(edit self, date: Date, inspect: Inspect) -> Outcome {
  claim if fails { identical(self, old self) }
  claim keeps_record(old self, self, :inspection(inspect)), adds_no_loan(old @loans, @loans)
  claim succeeds == is_allowed(old self, date, :inspection(inspect))
  claim if succeeds { takes_effect(old self, self, date, :inspection(inspect)) }
  claim clears_late_first(old @loans, @loans, date)

  id = inspect.shipment
  loan_id = @loan_of_shipment.get(id) else fail Refusal.unknown_shipment(id)
  edit loan = @loans[loan_id]
  shipment = loan.shipments[id]
  if shipment.inspection is not none { fail Refusal.already_inspected }
  if inspect.passed > shipment.goods.units { fail Refusal.more_than_shipped(shipment.goods.units) }

  loan.inspect(id, Inspection { date, passed: inspect.passed })
  lapsed = lapse_offers(edit @offers, edit @stakes, @loans, [loan_id])
  proof offers_stay_live(@depot, old @loans, old @offers, @loans, @offers)
  proof onward_stays_counted(old @loans, @loans)
  judgement(id, @loans[loan_id].shipments[id], lapsed)
}

fn Ledger.accept(edit self, accept: Accept) -> Outcome {
  claim if fails { identical(self, old self) }
  claim keeps_record(old self, self, :accept(accept)), adds_no_loan(old @loans, @loans)
  claim decides_any_day(old self, :accept(accept), succeeds)
  claim if succeeds { takes_effect_any_day(old self, self, :accept(accept)) }
  claim every date: Date { clears_late_first(old @loans, @loans, date) }

  id = accept.shipment
  loan_id = @loan_of_shipment.get(id) else fail Refusal.unknown_shipment(id)
  edit loan = @loans[loan_id]
  if accept.by != loan.deal.lender { fail Refusal.only_by(loan.deal.lender) }
  verdict = loan.shipments[id].verdict()
  if verdict != :short_shelf_life { fail Refusal.nothing_to_accept(verdict) }

  loan.accept(id, accept.by)
  prove every other, earlier in old @loans { earlier.shipments.has(id) == (other == loan_id) }
  prove @loans[loan_id].replaced >= (old @loans)[loan_id].replaced
  lapsed = lapse_offers(edit @offers, edit @stakes, @loans, [loan_id])
  proof offers_stay_live(@depot, old @loans, old @offers, @loans, @offers)
  proof onward_stays_counted(old @loans, @loans)
  judgement(id, @loans[loan_id].shipments[id], lapsed)
}

fn judgement(id: Name, shipment: Shipment, take lapsed: List<Name>) -> Outcome {
  :judged(id, shipment.verdict(), shipment.settled, shipment.spare(), lapsed)
}

fn Ledger.hand_back(edit self, back: HandBack) -> Outcome {
  claim if fails { identical(self, old self) }
  claim keeps_record(old self, self, :hand_back(back)), adds_no_loan(old @loans, @loans)
  claim decides_any_day(old self, :hand_back(back), succeeds)
  claim if succeeds { takes_effect_any_day(old self, self, :hand_back(back)) }

  loan = @loans.get(back.loan) else fail Refusal.unknown_loan(back.loan)
  if back.by != loan.deal.lender { fail Refusal.only_by(loan.deal.lender) }
  if back.units > loan.outstanding {
    fail Refusal.more_than_outstanding(back.loan, loan.outstanding)
  }

  if back.units > loan.held() { fail Refusal.too_few_to_hand_back(back.loan, loan.held()) }
  if @is_recalled(loan.deal) { fail Refusal.lot_recalled }

  return_goods(edit @loans, back.loan, back.units)
  lapsed = lapse_offers(edit @offers, edit @stakes, @loans, [back.loan])
  proof offers_stay_live(@depot, old @loans, old @offers, @loans, @offers)
  :handed_back(back.loan, @loans[back.loan].outstanding, lapsed)
}

fn Ledger.recall(edit self, date: Date, recall: Recall) -> Outcome {
  claim if fails { identical(self, old self) }
  claim keeps_record(old self, self, :recall(recall)), adds_no_loan(old @loans, @loans)
  claim succeeds == is_allowed(old self, date, :recall(recall))
  claim if succeeds { takes_effect(old self, self, date, :recall(recall)) }
  claim if succeeds { @recalled.has(Lot(recall.item, recall.lot)) }
  claim if succeeds { flags_unseen_lot(old self, :recall(recall), result) }
  claim if succeeds { names_holders(old @loans, recall, result) }

  if not @depot.items.has(recall.item) { fail Refusal.unknown_item(recall.item) }
  grace_ends = end_of_term(date, @depot.terms.recall_grace_days)
  prove grace_ends.day_number() == in_calendar(date.day_number() + @depot.terms.recall_grace_days)

  lot = Lot(recall.item, recall.lot)
  is_seen = @loans.any((_, loan) => loan.has_had(lot))
  holders = holders_of(@loans, lot)
  reopened = recall_from_each(edit @loans, lot, grace_ends)
  prove every _, loan in @loans {
    every _, shipment in loan.shipments {
      shipment.is_recalled == (shipment.goods.lot == lot or @recalled.has(shipment.goods.lot))
    }
  }

  prove every id, before in old @loans {
    @loans.get(id) is some(after)
      and after.outstanding == before.outstanding + before.replaced_from(lot)
      and after.due == before.due
      and after.offset == before.offset
      and after.forgiven == before.forgiven
      and after.lent_onward == before.lent_onward
      and after.handed_back == before.handed_back
      and every sent, _ in after.shipments { before.shipments.has(sent) }
  }

  @recalled.add(lot)  // An unseen lot may yet arrive.
  proof offers_stay_live(@depot, old @loans, old @offers, @loans, @offers)
  proof onward_stays_counted(old @loans, @loans)
  if is_seen { :recalled(reopened, holders) } else { :recalled_unseen(recall.item, recall.lot) }
}
