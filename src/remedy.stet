// What would lift a suspension.
import time { Date }
import ./allowed { is_in_order, is_ring }
import ./depot { Days, Depot, Name, Units }
import ./ledger { Ledger }
import ./loan { Loan }
import ./plan { Ring, take_rings, used_by }
import ./rates { Rates, are_rates_of, rates_of }
import ./ring_search { RingSearch }
import ./shipment { Inspection }
import ./swap_search { Swap, SwapSearch, can_swap, cleared_by, swapped }
import ./unspent { Unspent }

// The part of one loan that keeps its borrower suspended, and the ways to clear it. The lender can
// always forgive it too, and the ways can be mixed.
pub data Remedy {
  loan: Name,
  units: Units,
  replacements: List<Replacement>,  // any one of these would clear it all
  waiting: List<Pending>,
  offsets: List<Swap>,     // these can all be taken, with the credit that earlier remedies left
  rings: List<Ring> = [],  // for the units that the offsets leave, each starting with this loan
}

pub data Replacement { item: Name, units: i128, shelf_life_days: Days }

// A shipment that's already been sent, and how many of the remedy's units it would clear that day.
pub data Pending {
  shipment: Name,
  units: Units,
  needs_inspection: Bool,  // all of it has to pass
  needs_acceptance: Bool,  // the lender has to overlook its shelf life
}

// The remedy asks for just the units that are late enough, and its goods and offsets would do.
pub spec fn is_sound(ledger: Ledger, agency: Name, today: Date, remedy: Remedy) -> Bool {
  depot = ledger.depot
  loan = ledger.loans.get(remedy.loan) else return false
  loan.deal.borrower == agency
    and remedy.units == loan.late(today, depot.terms.suspend_after_days)
    and (any goods in remedy.replacements { goods.item == loan.deal.item })
    and (every goods in remedy.replacements {
      is_just_enough(depot, loan.deal.item, remedy.units, goods)
    })
    and every swap in remedy.offsets { can_swap(ledger, loan, swap) }
}

spec fn is_just_enough(depot: Depot, owed: Name, units: Units, goods: Replacement) -> Bool {
  owed_item = depot.items.get(owed) else return false
  sent_item = depot.items.get(goods.item) else return false
  rate = depot.rate(owed, goods.item) else return false
  goods.shelf_life_days == max(owed_item.min_shelf_life_days, sent_item.min_shelf_life_days)
    and (goods.units - 1) * rate.owed < units * rate.sent <= goods.units * rate.owed
}

// Its rings start with its own loan, and clear no more than its offsets leave.
pub spec fn has_sound_rings(loans: Map<Name, Loan>, remedy: Remedy) -> Bool {
  (every ring in remedy.rings { is_ring(loans, ring.loans) and ring.loans[0] == remedy.loan })
    and remedy.rings.sum(ring => ring.units) <= max(remedy.units - cleared_by(remedy.offsets), 0)
}

// How many units all the advice's offsets and rings would take off a loan.
pub spec fn used_by_advice(advice: [Remedy], loan: Name) -> Int {
  advice.sum(remedy => swapped(remedy.loan, remedy.offsets, loan) + used_by(remedy.rings, loan))
}

// How many units its offsets alone would.
spec fn swapped_by_advice(advice: [Remedy], loan: Name) -> Int {
  advice.sum(remedy => swapped(remedy.loan, remedy.offsets, loan))
}

// The remedy's offsets clear all its units, or else no other would fit in what the advice's offsets
// leave of the two debts.
spec fn misses_no_swap(ledger: Ledger, advice: [Remedy], remedy: Remedy) -> Bool {
  loan = ledger.loans.get(remedy.loan) else return false
  cleared_by(remedy.offsets) >= remedy.units or every swap: Swap {
    if can_swap(ledger, loan, swap) and ledger.loans.get(swap.against) is some(credit) {
      swapped_by_advice(advice, remedy.loan) + swap.units > loan.outstanding
        or swapped_by_advice(advice, swap.against) + swap.against_units > credit.outstanding
    }
  }
}

// All that the agency has to clear to be free of suspension on that day. It's empty if the agency
// isn't suspended.
pub fn remedies(ledger: Ledger, agency: Name, today: Date) -> List<Remedy> {
  claim succeeds == (is_in_order(ledger, today) and ledger.depot.agencies.has(agency))
  claim if succeeds {
    every remedy in result { is_sound(ledger, agency, today, remedy) }
  }

  claim if succeeds {
    every id, loan in ledger.loans {
      if loan.deal.borrower == agency
          and loan.late(today, ledger.depot.terms.suspend_after_days) > 0 {
        any remedy in result { remedy.loan == id }
      }
    }
  }

  // The offsets and rings can all be taken together: each remedy is for another loan, and no loan
  // is overdrawn.
  claim if succeeds {
    every i in 0..result.size {
      every j in 0..i { result[i].loan != result[j].loan }
    }
  }

  claim if succeeds {
    (every remedy in result { has_sound_rings(ledger.loans, remedy) })
      and every id, loan in ledger.loans { used_by_advice(result, id) <= loan.outstanding }
  }

  claim if succeeds {
    every remedy in result { misses_no_swap(ledger, result, remedy) }
  }

  if ledger.standing(agency, today).stage != :suspended { return [] }

  rates = rates_of(ledger.depot)
  var unspent = Unspent.new(ledger.loans), search = SwapSearch.new(ledger, agency)
  var advice = List<Remedy>()
  suspending = suspending_units(ledger, agency, today)
  for id, units in suspending {
    invariant every remedy in advice { is_sound(ledger, agency, today, remedy) }
    invariant every remedy in advice { remedy.rings.is_empty() }
    invariant every remedy in advice { not _rest.has(remedy.loan) }
    invariant every done, _ in suspending {
      _rest.has(done) or any remedy in advice { remedy.loan == done }
    }

    invariant every i in 0..advice.size {
      every j in 0..i { advice[i].loan != advice[j].loan }
    }

    invariant search.is_for(ledger, agency) and unspent.is_for(ledger.loans)
    invariant every other, loan in ledger.loans {
      unspent.of(other) == loan.outstanding - swapped_by_advice(advice, other)
    }

    invariant every remedy in advice { misses_no_swap(ledger, advice, remedy) }

    loan = ledger.loans[id]
    advice.push(Remedy {
      loan: id,
      units,
      replacements: replacements(ledger.depot, rates, loan.deal.item, units),
      waiting: loan.waiting_shipments().filter_map(sent => pending(loan, sent, units, today)),
      offsets: search.take_swaps(ledger, rates, edit unspent, id, units),
    })
  }

  add_rings(ledger.loans, edit unspent, edit advice)
  advice
}

// Gives each remedy in turn its rings, out of the units that none of the advice's offsets use.
fn add_rings(loans: Map<Name, Loan>, edit unspent: Unspent, edit advice: List<Remedy>) {
  proved require every remedy in advice { remedy.rings.is_empty() }
  proved require every id, loan in loans {
    unspent.of(id) == loan.outstanding - swapped_by_advice(advice, id)
  }

  claim advice.size == (old advice).size
  claim every i in 0..advice.size {
    advice[i] == Remedy { ..(old advice)[i], rings: advice[i].rings }
  }

  claim every remedy in advice { has_sound_rings(loans, remedy) }
  claim every id, loan in loans { used_by_advice(advice, id) <= loan.outstanding }
  claim every id: Name {
    swapped_by_advice(advice, id) == swapped_by_advice(old advice, id)
  }

  var search = RingSearch.new(loans, unspent)
  for at in 0..advice.size {
    invariant every i in at..advice.size { advice[i].rings.is_empty() }
    invariant every i in 0..at { has_sound_rings(loans, advice[i]) }

    invariant every id, loan in loans {
      unspent.of(id) == loan.outstanding - used_by_advice(advice, id)
    }

    edit remedy = advice[at]

    // An offset goes in whole steps of its rate, so it can clear more than the remedy asks for.
    to_clear = max(remedy.units - remedy.offsets.sum(swap => swap.units), 0)
    remedy.rings = take_rings(loans, edit unspent, edit search, remedy.loan, to_clear)
  }
}

// For each of the agency's loans, the units that are late enough to suspend it.
fn suspending_units(ledger: Ledger, agency: Name, today: Date) -> Map<Name, Units> {
  claim every id, _ in result { ledger.loans.has(id) }
  claim every id, loan in ledger.loans {
    late = loan.late(today, ledger.depot.terms.suspend_after_days)
    (result.get(id) else 0) == if loan.deal.borrower == agency { late } else { 0 }
  }

  days = ledger.depot.terms.suspend_after_days
  var found = Map<Name, Units>()
  for id, loan in ledger.loans {
    if loan.deal.borrower != agency { continue }
    units = loan.units_late(today, days)
    if units > 0 { found[id] = units }
  }

  found
}

fn replacements(depot: Depot, rates: Rates, owed: Name, units: Units) -> List<Replacement> {
  proved require are_rates_of(depot, rates)
  claim any goods in result { goods.item == owed }
  claim every goods in result { is_just_enough(depot, owed, units, goods) }

  rates[owed].map((item, rate) => Replacement {
    item,
    units: rate.needed_for(units),
    shelf_life_days: depot.shelf_life_needed(owed, item),
  })
}

// Judges a copy of a waiting shipment as if every decision went its way.
fn pending(loan: Loan, id: Name, needed: Units, today: Date) -> Pending? {
  var shipment = copy loan.shipments[id]
  needs_inspection = shipment.inspection is none
  if needs_inspection {
    shipment.inspection = Inspection { date: today, passed: shipment.goods.units }
  }

  needs_acceptance = shipment.verdict() == :short_shelf_life
  if needs_acceptance { shipment.accepted_by = loan.deal.lender }
  units = try Units.of(shipment.worth(needed))
  Pending { shipment: id, units, needs_inspection, needs_acceptance }
}
