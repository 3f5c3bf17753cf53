// Offers what a plan or the advice proposes, and has the other agencies consent.
import ../depot { Name }
import ../ledger { Ledger }
import ../plan { Ring }
import ../swap_search { Swap }
import ./samples { consent, day, propose_ring, propose_swap }

// An offer that has been made, and the agencies whose consent should be enough to agree it.
pub data Offered { id: Name, others: List<Name> }

// The borrower of the loan offers one of that loan's advised offsets.
pub fn offer_swap(edit ledger: Ledger, today: Int, loan: Name, swap: Swap) -> Offered {
  (id, deal) = ("O{ledger.offers.size}", ledger.loans[loan].deal)
  offer = propose_swap(id, deal.borrower, loan, swap.units, swap.against, swap.against_units)
  _ = ledger.apply(day(today), offer)
  Offered { id, others: [deal.lender] }
}

// The borrower of the ring's first loan offers it.
pub fn offer_ring(edit ledger: Ledger, today: Int, ring: Ring) -> Offered {
  id = "O{ledger.offers.size}"
  agencies = ring.loans.map(loan => ledger.loans[loan].deal.borrower)
  _ = ledger.apply(day(today), propose_ring(id, agencies[0], ring.loans, ring.units))
  Offered { id, others: agencies[1..] }
}

pub fn agree(edit ledger: Ledger, today: Int, offered: Offered) {
  for agency in offered.others { _ = ledger.apply(day(today), consent(offered.id, agency)) }
  expect ledger.offers[offered.id].state == :agreed
}

// Offers the swaps of a loan, and agrees each before it offers the next.
pub fn agree_swaps(edit ledger: Ledger, today: Int, loan: Name, swaps: [Swap]) {
  for swap in swaps {
    offered = offer_swap(edit ledger, today, loan, swap)
    agree(edit ledger, today, offered)
  }
}

// Offers all the rings at once, and then agrees them, last first.
pub fn agree_rings(edit ledger: Ledger, today: Int, rings: [Ring]) {
  before = balances(ledger)
  offers = rings.map(ring => offer_ring(edit ledger, today, ring))
  for offered in reverse offers {
    agree(edit ledger, today, offered)
    expect balances(ledger) == before
  }
}

// Each agency's units of each item owed, less those owed to it.
fn balances(ledger: Ledger) -> Map<(Name, Name), Int> {
  var totals = Map<(Name, Name), Int>()
  for _, loan in ledger.loans {
    totals.get_or_insert((loan.deal.borrower, loan.deal.item), 0) += loan.outstanding
    totals.get_or_insert((loan.deal.lender, loan.deal.item), 0) -= loan.outstanding
  }

  totals
}
