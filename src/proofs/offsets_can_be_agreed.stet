// All the rings in a plan can be agreed together, as can the swaps and rings in an agency's advice.
//
// The first two functions make the real calls on a copy of a ledger, and are proved to return true.
// The command doesn't use them.
import time { Date }
import ../allowed {
  borrows_in, has_consented, is_in_order, is_ring, may_offset_ring, may_offset_swap,
}
import ../depot { Name }
import ../effects { is_last_consent, units_named }
import ../events { Answer, Propose, ProposeRing }
import ../guarantees { adds_no_loan, falls_together }
import ../ledger { Ledger }
import ../offer { Offer, Proposal }
import ../plan { Ring, plan_rings, used_by }
import ../remedy { has_sound_rings, is_sound, remedies, used_by_advice }
import ../swap_search { Swap, can_swap, swapped }
import ./offers_stay_live { is_still_a_ring, keeps_deals }

// Every ring in a plan is taken if its agencies agree, one ring after another, and the loans come
// down as it says.
pub fn plan_can_be_agreed(ledger: Ledger, today: Date) -> ProofOnly<Bool> {
  proved require is_in_order(ledger, today)
  claim succeeds and result

  plan = plan_rings(ledger)
  var after = copy ledger
  agree_rings(edit after, today, plan)
  proof_only(
    every id,
    loan in ledger.loans {
      after.loans.get(id) is some(now) and now.outstanding == loan.outstanding - used_by(plan, id)
    },
  )
}

// So is every offset and ring in one agency's advice.
pub fn advice_can_be_agreed(ledger: Ledger, agency: Name, today: Date) -> ProofOnly<Bool> {
  proved require is_in_order(ledger, today) and ledger.depot.agencies.has(agency)
  claim succeeds and result

  advice = remedies(ledger, agency, today)
  var after = copy ledger
  for at, remedy in advice {
    invariant carries_on(ledger, after, today)
    invariant every id, loan in ledger.loans {
      after.loans.get(id) is some(now)
        and now.outstanding == loan.outstanding - used_by_advice(advice[..at], id)
    }

    prove every id: Name {
      used_by_advice(advice[..at + 1], id)
        == used_by_advice(advice[..at], id)
          + swapped(remedy.loan, remedy.offsets, id)
          + used_by(remedy.rings, id)
    }

    prove every id: Name {
      used_by_advice(advice[..at + 1], id) <= used_by_advice(advice, id)
    }

    prove every id: Name { used_by(remedy.rings, id) >= 0 }
    prove is_sound(ledger, agency, today, remedy) and has_sound_rings(ledger.loans, remedy)
    prove every id, loan in after.loans {
      swapped(remedy.loan, remedy.offsets, id) + used_by(remedy.rings, id) <= loan.outstanding
    }

    prove every swap in remedy.offsets {
      swap.units <= swapped(remedy.loan, remedy.offsets, remedy.loan)
        and swap.against_units <= swapped(remedy.loan, remedy.offsets, swap.against)
    }

    spec before = after.loans
    agree_swaps(edit after, today, remedy.loan, remedy.offsets)
    prove every id, now in after.loans {
      before.has(id) and used_by(remedy.rings, id) <= now.outstanding
    }

    prove keeps_deals(ledger.loans, after.loans)
    prove every ring in remedy.rings { is_ring(after.loans, ring.loans) } by {
      is_still_a_ring(ledger.loans, after.loans, ring.loans)
    }

    agree_rings(edit after, today, remedy.rings)
  }

  proof_only(
    every id,
    loan in ledger.loans {
      after.loans.get(id) is some(now)
        and now.outstanding == loan.outstanding - used_by_advice(advice, id)
    },
  )
}

// The ledger has the same depot and deals, and can still take events for that day.
spec fn carries_on(before: Ledger, after: Ledger, today: Date) -> Bool {
  is_in_order(after, today)
    and identical(after.depot, before.depot)
    and keeps_deals(before.loans, after.loans)
    and adds_no_loan(before.loans, after.loans)
}

// A loan's offsets that together overdraw no loan can all be agreed.
fn agree_swaps(edit ledger: Ledger, today: Date, first: Name, swaps: [Swap]) {
  proved require is_in_order(ledger, today) and ledger.loans.has(first)
  proved require every swap in swaps { can_swap(ledger, ledger.loans[first], swap) }
  proved require every id, loan in ledger.loans { swapped(first, swaps, id) <= loan.outstanding }
  claim succeeds and carries_on(old ledger, ledger, today)
  claim every id, before in old ledger.loans {
    ledger.loans.get(id) is some(after)
      and after.outstanding == before.outstanding - swapped(first, swaps, id)
  }

  for at, swap in swaps {
    invariant carries_on(old ledger, ledger, today)
    invariant every id, before in old ledger.loans {
      ledger.loans.get(id) is some(after)
        and after.outstanding == before.outstanding - swapped(first, swaps[..at], id)
    }

    offered = Propose {
      id: unused_id(ledger),
      by: ledger.loans[first].deal.borrower,
      loan: first,
      units: swap.units,
      against: swap.against,
      against_units: swap.against_units,
    }

    prove can_swap(old ledger, (old ledger).loans[first], swap)
    prove first != swap.against
    prove every id: Name {
      swapped(first, swaps[..at + 1], id)
        == swapped(first, swaps[..at], id) + units_named(:two_way(offered), id)
    }

    prove every id: Name {
      swapped(first, swaps[..at + 1], id) <= swapped(first, swaps, id)
    }

    agree_swap(edit ledger, today, offered)
  }
}

// One agency offers the offset, and the other consents.
internal fn agree_swap(edit ledger: Ledger, today: Date, swap: Propose) {
  proved require is_in_order(ledger, today) and not ledger.offers.has(swap.id)
  proved require may_offset_swap(ledger.depot, ledger.loans, swap)
  claim succeeds and carries_on(old ledger, ledger, today)
  claim every id, before in old ledger.loans {
    ledger.loans.get(id) is some(after)
      and after.outstanding == before.outstanding - units_named(:two_way(swap), id)
  }

  deal = ledger.loans[swap.loan].deal
  other = if swap.by == deal.lender { deal.borrower } else { deal.lender }
  _ = ledger.apply(today, :offset(swap))
  prove falls_together(old ledger.loans, ledger.loans, [], 0)
  prove ledger.offers.get(swap.id) is some(offer) and offer.proposal == :two_way(swap)
  spec offered = ledger.loans
  _ = ledger.apply(today, :consent(Answer { offset: swap.id, by: other }))
  prove every id, before in offered {
    ledger.loans.get(id) is some(after)
      and after.deal == before.deal
      and after.replaced == before.replaced
      and after.forgiven == before.forgiven
      and after.offset == before.offset + units_named(:two_way(swap), id)
  }

  prove every id, before in offered {
    ledger.loans.get(id) is some(after)
      and after.outstanding == before.outstanding - units_named(:two_way(swap), id)
  }
}

// Rings that together overdraw no loan can all be agreed.
fn agree_rings(edit ledger: Ledger, today: Date, rings: [Ring]) {
  proved require is_in_order(ledger, today)
  proved require every ring in rings { is_ring(ledger.loans, ring.loans) }
  proved require every id, loan in ledger.loans { used_by(rings, id) <= loan.outstanding }
  claim succeeds and carries_on(old ledger, ledger, today)
  claim every id, before in old ledger.loans {
    ledger.loans.get(id) is some(after)
      and after.outstanding == before.outstanding - used_by(rings, id)
  }

  for at, ring in rings {
    invariant carries_on(old ledger, ledger, today)
    invariant every id, before in old ledger.loans {
      ledger.loans.get(id) is some(after)
        and after.outstanding == before.outstanding - used_by(rings[..at], id)
    }

    proof is_still_a_ring(old ledger.loans, ledger.loans, ring.loans)
    prove every id: Name {
      used_by(rings[..at + 1], id)
        == used_by(rings[..at], id) + if ring.loans.has(id) { ring.units } else { 0 }
    }

    prove every id: Name { used_by(rings[..at + 1], id) <= used_by(rings, id) }
    prove every id in ring.loans { (old ledger.loans).has(id) }
    agree_ring(edit ledger, today, ring)
  }
}

// The first borrower offers the ring, and the others consent.
fn agree_ring(edit ledger: Ledger, today: Date, ring: Ring) {
  proved require is_in_order(ledger, today) and is_ring(ledger.loans, ring.loans)
  proved require every loan in ring.loans { ring.units <= ledger.loans[loan].outstanding }
  claim succeeds and carries_on(old ledger, ledger, today)
  claim falls_together(old ledger.loans, ledger.loans, ring.loans, ring.units)

  id = unused_id(ledger)
  agencies = ring.loans.map(loan => ledger.loans[loan].deal.borrower)
  offered = ProposeRing { id, by: agencies[0], loans: ring.loans, units: ring.units }
  spec proposal = Proposal.ring(offered)
  offer_ring(edit ledger, today, offered)
  for at in 1..agencies.size {
    invariant carries_on(old ledger, ledger, today)
    invariant falls_together(
      old ledger.loans,
      ledger.loans,
      ring.loans,
      if at == agencies.size { ring.units } else { 0 },
    )
    invariant ledger.offers.get(id) is some(offer)
      and offer.proposal == proposal
      and (at == agencies.size or offer.state == :open)
      and every i in 0..agencies.size { has_consented(offer, agencies[i]) == (i < at) }

    prove every i in 0..agencies.size {
      ledger.loans.get(ring.loans[i]) is some(loan) and loan.deal.borrower == agencies[i]
    }

    prove every i in 0..agencies.size { (agencies[i] == agencies[at]) == (i == at) }
    prove if at + 1 < agencies.size {
      not has_consented(ledger.offers[id], agencies[at + 1])
        and agencies[at + 1] != agencies[at]
        and ledger.loans[ring.loans[at + 1]].deal.borrower == agencies[at + 1]
    }

    consent_to_ring(edit ledger, today, Answer { offset: id, by: agencies[at] })
  }
}

fn offer_ring(edit ledger: Ledger, today: Date, ring: ProposeRing) {
  proved require is_in_order(ledger, today) and not ledger.offers.has(ring.id)
  proved require may_offset_ring(ledger.loans, ring)
  claim succeeds and carries_on(old ledger, ledger, today)
  claim falls_together(old ledger.loans, ledger.loans, ring.loans, 0)
  claim ledger.offers.get(ring.id) == Offer { proposal: :ring(ring) }

  _ = ledger.apply(today, :ring(ring))
}

fn consent_to_ring(edit ledger: Ledger, today: Date, answer: Answer) {
  proved require is_in_order(ledger, today)
    and ledger.offers.get(answer.offset) is some(offer)
    and offer.state == :open
    and offer.proposal is :ring(ring)
    and borrows_in(ledger.loans, ring.loans, answer.by)
    and not has_consented(offer, answer.by)

  spec was = (old ledger).offers[answer.offset]
  spec is_last = is_last_consent(old ledger.loans, was, answer.by)
  claim succeeds and carries_on(old ledger, ledger, today)
  claim if was.proposal is :ring(ring) {
    falls_together(old ledger.loans, ledger.loans, ring.loans, if is_last { ring.units } else { 0 })
  }

  claim ledger.offers.get(answer.offset) is some(now)
    and now.proposal == was.proposal
    and (is_last or now.state == :open)
    and every agency: Name {
      has_consented(now, agency) == (agency == answer.by or has_consented(was, agency))
    }

  _ = ledger.apply(today, :consent(answer))
}

fn unused_id(ledger: Ledger) -> Name {
  claim not ledger.offers.has(result)

  var id: Name = "O"
  while ledger.offers.has(id) { id = "{id}O" }
  id
}
