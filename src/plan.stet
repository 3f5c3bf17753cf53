// Chooses rings that can all be agreed together.
import ./allowed { is_ring }
import ./depot { Count, Name, Units }
import ./ledger { Ledger }
import ./loan { Loan }
import ./ring { forms_ring }
import ./ring_search { RingSearch }
import ./unspent { Unspent }

// A ring that could be offered, and the units that it would take off each of its loans.
pub data Ring { loans: List<Name>, units: Units }

// How many units these rings would take off a loan.
pub spec fn used_by(rings: [Ring], loan: Name) -> Int {
  rings.sum(ring => if ring.loans.has(loan) { ring.units } else { 0 })
}

// Gives each loan, oldest first, its best rings until it has no more. Another choice of rings may
// cancel more.
pub fn plan_rings(ledger: Ledger) -> List<Ring> {
  // The rings can all be agreed together: each is a ring, and no loan is overdrawn.
  claim every ring in result { is_ring(ledger.loans, ring.loans) }
  claim every id, loan in ledger.loans { used_by(result, id) <= loan.outstanding }

  var unspent = Unspent.new(ledger.loans), plan = List<Ring>()
  var search = RingSearch.new(ledger.loans, unspent)
  for id, _ in ledger.loans {
    invariant every other, loan in ledger.loans {
      unspent.of(other) == loan.outstanding - used_by(plan, other)
    }

    plan.append(take_rings(ledger.loans, edit unspent, edit search, id, unspent.units[id]))
  }

  plan
}

// Spends a loan's best rings, one after another, for up to `most` units in all.
pub fn take_rings(
  loans: Map<Name, Loan>,
  edit unspent: Unspent,
  edit search: RingSearch,
  first: Name,
  most: Count,
) -> List<Ring> {
  claim every ring in result { is_ring(loans, ring.loans) and ring.loans[0] == first }
  claim every id: Name { unspent.of(id) == (old unspent).of(id) - used_by(result, id) }
  claim result.sum(ring => ring.units) <= most

  var rings = List<Ring>(), wanted = most
  while wanted > 0 {
    invariant rings.sum(ring => ring.units) + wanted == most

    ids = search.best_ring(first) else break

    // The search isn't proved, so the claims above rest on this check.
    if not ids.all(id => loans.has(id)) or not forms_ring(loans, ids) or ids[0] != first {
      panic("the search only finds rings that start with the loan")
    }

    var units = wanted
    for id in ids { units = min(units, unspent.units[id]) }
    spend_on_ring(edit unspent, ids, units)
    for id in ids {
      if unspent.units[id] == 0 { search.use_up(id) }
    }

    rings.push(Ring { loans: ids, units })
    wanted -= units
  }

  rings
}

fn spend_on_ring(edit unspent: Unspent, ids: [Name], units: Count) {
  proved require every i in 0..ids.size {
    units <= unspent.of(ids[i]) and every j in 0..i { ids[i] != ids[j] }
  }

  claim every id: Name {
    unspent.of(id) == (old unspent).of(id) - if ids.has(id) { units } else { 0 }
  }

  for id in ids { unspent.spend(id, units) }
}
