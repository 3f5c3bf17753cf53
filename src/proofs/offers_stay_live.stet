// Why an open offer can always be taken, whatever has happened to its loans. None of this runs.
import ../allowed { is_ring, may_propose }
import ../depot { Depot, Name }
import ../effects { falls_short }
import ../loan { Loan }
import ../offer { Offer, Proposal }

// Every open offer's debts could be offset as it says.
pub spec fn are_live(depot: Depot, loans: Map<Name, Loan>, offers: Map<Name, Offer>) -> Bool {
  opaque
  every _, offer in offers {
    offer.state != :open or may_propose(depot, loans, offer.proposal)
  }
}

pub spec fn keeps_deals(before: Map<Name, Loan>, after: Map<Name, Loan>) -> Bool {
  every id, earlier in before { after.get(id) is some(loan) and loan.deal == earlier.deal }
}

// Deals never change, so an offer could be taken for as long as its debts are large enough.
pub proof fn offers_stay_live(
  depot: Depot,
  old_loans: Map<Name, Loan>,
  old_offers: Map<Name, Offer>,
  loans: Map<Name, Loan>,
  offers: Map<Name, Offer>,
) {
  require are_live(depot, old_loans, old_offers), keeps_deals(old_loans, loans)
  require every id, offer in offers {
    offer.state != :open
      or (old_offers.get(id) is some(was)
        and was.state == :open
        and was.proposal == offer.proposal
        and not falls_short(loans, offer.proposal))
  }

  claim are_live(depot, loans, offers)

  prove every _, offer in offers {
    offer.state != :open or may_propose(depot, loans, offer.proposal)
  } by {
    if offer.state == :open { proposal_still_fits(depot, old_loans, loans, offer.proposal) }
  }
}

proof fn proposal_still_fits(
  depot: Depot,
  before: Map<Name, Loan>,
  after: Map<Name, Loan>,
  proposal: Proposal,
) {
  require may_propose(depot, before, proposal),
    keeps_deals(before, after),
    not falls_short(after, proposal)
  claim may_propose(depot, after, proposal)

  if proposal is :ring(ring) { is_still_a_ring(before, after, ring.loans) }
}

pub proof fn is_still_a_ring(before: Map<Name, Loan>, after: Map<Name, Loan>, ids: [Name]) {
  require is_ring(before, ids), keeps_deals(before, after)
  claim is_ring(after, ids)

  prove every i in 0..ids.size {
    after.has(ids[i]) and after[ids[i]].deal == before[ids[i]].deal
  }
}
