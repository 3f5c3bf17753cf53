// The events that make, agree and withdraw offers of swaps and rings.
part of ledger

// An offer holds nothing back, so its debts can still be settled in other ways.
fn Ledger.propose_swap(edit self, swap: Propose) -> Outcome {
  claim if fails { identical(self, old self) }
  claim keeps_record(old self, self, :offset(swap)), adds_no_loan(old @loans, @loans)
  claim decides_any_day(old self, :offset(swap), succeeds)
  claim if succeeds { takes_effect_any_day(old self, self, :offset(swap)) }

  if @offers.has(swap.id) { fail Refusal.id_taken(swap.id) }
  awaits = check_swap(@depot, @loans, swap)
  @offers[swap.id] = Offer { proposal: :two_way(swap) }
  @stakes.add(swap.id, [swap.loan], swap.units)
  @stakes.add(swap.id, [swap.against], swap.against_units)
  :proposed(swap.id, awaits)
}

fn Ledger.propose_ring(edit self, ring: ProposeRing) -> Outcome {
  claim if fails { identical(self, old self) }
  claim keeps_record(old self, self, :ring(ring)), adds_no_loan(old @loans, @loans)
  claim decides_any_day(old self, :ring(ring), succeeds)
  claim if succeeds { takes_effect_any_day(old self, self, :ring(ring)) }

  if @offers.has(ring.id) { fail Refusal.id_taken(ring.id) }
  check_ring(@loans, ring)
  @offers[ring.id] = Offer { proposal: :ring(ring) }
  @stakes.add(ring.id, ring.loans, ring.units)
  :ring_awaits(ring.id, @offers[ring.id].awaits(@loans))
}

fn Ledger.consent(edit self, answer: Answer) -> Outcome {
  claim if fails { identical(self, old self) }
  claim keeps_record(old self, self, :consent(answer)), adds_no_loan(old @loans, @loans)
  claim decides_any_day(old self, :consent(answer), succeeds)
  claim if succeeds { takes_effect_any_day(old self, self, :consent(answer)) }
  claim if succeeds { offsets_fairly(old self, self, :consent(answer)) }
  claim every date: Date { clears_late_first(old @loans, @loans, date) }

  offer = @offers.get(answer.offset) else fail Refusal.unknown_offset(answer.offset)
  if offer.state != :open { fail Refusal.not_open(offer.state) }
  match offer.proposal {
    :two_way(swap) => @consent_to_swap(answer, swap)
    :ring(ring) => @consent_to_ring(answer, ring)
  }
}

fn Ledger.consent_to_swap(edit self, answer: Answer, swap: Propose) -> Outcome {
  proved require @offers.get(answer.offset) is some(offer)
    and offer.state == :open
    and offer.proposal == :two_way(swap)
  claim if fails { identical(self, old self) }
  claim keeps_record(old self, self, :consent(answer)), adds_no_loan(old @loans, @loans)
  claim decides_any_day(old self, :consent(answer), succeeds)
  claim if succeeds { takes_effect_any_day(old self, self, :consent(answer)) }
  claim if succeeds { offsets_fairly(old self, self, :consent(answer)) }
  claim every date: Date { clears_late_first(old @loans, @loans, date) }

  // Both debts are canceled or neither is, and the offer can't be used again.
  claim if succeeds {
    @offers[answer.offset].state == :agreed
      and @loans[swap.loan].offset == (old @loans)[swap.loan].offset + swap.units
      and @loans[swap.against].offset == (old @loans)[swap.against].offset + swap.against_units
  }

  prove may_offset_swap(@depot, @loans, swap)
  awaits = check_swap(@depot, @loans, swap)
  prove (answer.by == awaits)
    == (is_party(@loans, @offers[answer.offset], answer.by) and answer.by != swap.by)
  if answer.by != awaits { fail Refusal.only_by(awaits) }

  set_off_swap(edit @loans, swap)
  @offers[answer.offset].state = :agreed
  lapsed = lapse_offers(edit @offers, edit @stakes, @loans, [swap.loan, swap.against])
  proof offers_stay_live(@depot, old @loans, old @offers, @loans, @offers)
  proof onward_stays_counted(old @loans, @loans)
  :offer_closed(answer.offset, :agreed, lapsed)
}

fn Ledger.consent_to_ring(edit self, answer: Answer, ring: ProposeRing) -> Outcome {
  proved require @offers.get(answer.offset) is some(offer)
    and offer.state == :open
    and offer.proposal == :ring(ring)
  claim if fails { identical(self, old self) }
  claim keeps_record(old self, self, :consent(answer)), adds_no_loan(old @loans, @loans)
  claim decides_any_day(old self, :consent(answer), succeeds)
  claim if succeeds { takes_effect_any_day(old self, self, :consent(answer)) }
  claim if succeeds { offsets_fairly(old self, self, :consent(answer)) }
  claim every date: Date { clears_late_first(old @loans, @loans, date) }

  prove may_offset_ring(@loans, ring)
  spec was = @offers[answer.offset]
  edit offer = @offers[answer.offset]
  if not offer.agencies(@loans).has(answer.by) { fail Refusal.not_a_party(answer.by) }
  if answer.by == ring.by or offer.consents.has(answer.by) {
    fail Refusal.already_consented(answer.by)
  }

  offer.consents.push(answer.by)
  awaits = offer.awaits(@loans)
  prove every id in ring.loans { @loans.has(id) }
  prove if not awaits.is_empty() { awaits.has(awaits[0]) }
  prove awaits.is_empty() == is_last_consent(@loans, was, answer.by)
  if not awaits.is_empty() {
    proof offers_stay_live(@depot, old @loans, old @offers, @loans, @offers)
    return :ring_awaits(answer.offset, awaits)
  }

  proof lenders_borrow(@loans, ring.loans)
  offer.state = :agreed
  set_off_ring(edit @loans, ring.loans, ring.units)
  prove every id, after in @loans {
    (old @loans).get(id) is some(before) and identical(after.shipments, before.shipments)
  }

  lapsed = lapse_offers(edit @offers, edit @stakes, @loans, ring.loans)
  proof offers_stay_live(@depot, old @loans, old @offers, @loans, @offers)
  proof onward_stays_counted(old @loans, @loans)
  :offer_closed(answer.offset, :agreed, lapsed)
}

fn Ledger.withdraw(edit self, answer: Answer) -> Outcome {
  claim if fails { identical(self, old self) }
  claim keeps_record(old self, self, :withdraw(answer)), adds_no_loan(old @loans, @loans)
  claim decides_any_day(old self, :withdraw(answer), succeeds)
  claim if succeeds { takes_effect_any_day(old self, self, :withdraw(answer)) }
  claim if succeeds { @offers[answer.offset].state == :withdrawn }

  edit offer = @offers.get(answer.offset) else fail Refusal.unknown_offset(answer.offset)
  if offer.state is not :open | :lapsed { fail Refusal.not_open(offer.state) }
  if not offer.agencies(@loans).has(answer.by) { fail Refusal.not_a_party(answer.by) }
  offer.state = :withdrawn
  :offer_closed(answer.offset, :withdrawn, [])
}
