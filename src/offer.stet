// Offers to cancel debts: two agencies' to each other, or those that run round a ring.
import ./allowed { has_consented, is_party }
import ./depot { Count, Name }
import ./effects { falls_short, units_named }
import ./events { OfferState, Propose, ProposeRing }
import ./loan { Loan }
import ./ring { borrowers }
import ./stakes { Stakes }

pub type Proposal = two_way(Propose) | ring(ProposeRing)

pub data Offer {
  proposal: Proposal,
  state: OfferState = :open,
  consents: List<Name> = [],  // for a ring, who has consented since it was offered
}

internal fn Offer.agencies(self, loans: Map<Name, Loan>) -> List<Name> {
  claim every agency: Name { result.has(agency) == is_party(loans, self, agency) }

  match @proposal {
    :two_way(swap) => [loans[swap.loan].deal.borrower, loans[swap.loan].deal.lender]
    :ring(ring) => borrowers(loans, ring.loans)
  }
}

// The agencies whose consent the offer is waiting for. `loans` are those of the offer's ledger.
pub fn Offer.awaits(self, loans: Map<Name, Loan>) -> List<Name> {
  claim every agency: Name {
    result.has(agency)
      == (@state == :open and is_party(loans, self, agency) and not has_consented(self, agency))
  }

  if @state != :open { return [] }
  @agencies(loans).filter(agency => match @proposal {
    :two_way(swap) => agency != swap.by
    :ring(ring) => agency != ring.by and not @consents.has(agency)
  })
}

// The index has every open offer under each of its loans. It may still have closed ones.
pub spec fn is_indexed(offers: Map<Name, Offer>, stakes: Stakes) -> Bool {
  opaque
  every loan: Name {
    every id: Name {
      if offers.get(id) is some(offer) {
        offer.state != :open or stakes.units(loan, id) == units_named(offer.proposal, loan)
      } else {
        stakes.units(loan, id) == 0
      }
    }
  }
}

// Lapses the open offers that ask for more than is now outstanding on one of the `reduced` loans,
// and returns them, oldest first.
pub fn lapse_offers(
  edit offers: Map<Name, Offer>,
  edit stakes: Stakes,
  loans: Map<Name, Loan>,
  reduced: [Name],
) -> List<Name> {
  proved require is_indexed(offers, stakes)
  proved require every _, offer in offers {
    offer.state != :open or every id, loan in loans {
      reduced.has(id) or units_named(offer.proposal, id) <= loan.outstanding
    }
  }

  claim is_indexed(offers, stakes)
  claim offers.keys() == (old offers).keys()
  claim every id, offer in old offers {
    lapses = offer.state == :open and falls_short(loans, offer.proposal)
    offers.get(id) == if lapses { Offer { ..offer, state: :lapsed } } else { offer }
  }

  var lapsed = List<Name>()
  for at, loan in reduced {
    invariant every id, was in old offers {
      offers.get(id) is some(offer)
        and (offer == was
          or (was.state == :open
            and falls_short(loans, was.proposal)
            and offer == Offer { ..was, state: :lapsed }))
    }

    invariant every _, offer in offers {
      offer.state != :open or every done in reduced[..at] {
        loans.get(done) is some(checked)
          and units_named(offer.proposal, done) <= checked.outstanding
      }
    }

    lapsed.append(lapse_on_loan(edit offers, edit stakes, loan, loans[loan].outstanding))
  }

  lapsed.sorted_by(id => offers.position(id) else panic("it's an offer"))
}

fn lapse_on_loan(
  edit offers: Map<Name, Offer>,
  edit stakes: Stakes,
  loan: Name,
  outstanding: Count,
) -> List<Name> {
  proved require is_indexed(offers, stakes)
  claim is_indexed(offers, stakes)
  claim offers.keys() == (old offers).keys()
  claim every id, offer in old offers {
    lapses = offer.state == :open and outstanding < units_named(offer.proposal, loan)
    offers.get(id) == if lapses { Offer { ..offer, state: :lapsed } } else { offer }
  }

  var lapsed = List<Name>()
  over = stakes.remove_over(loan, outstanding)
  for at, id in over {
    invariant offers.keys() == (old offers).keys()
    invariant every other, offer in old offers {
      lapses = offer.state == :open and over[..at].has(other)
      offers.get(other) == if lapses { Offer { ..offer, state: :lapsed } } else { offer }
    }

    if offers[id].state != :open { continue }
    offers[id].state = :lapsed
    lapsed.push(id)
  }

  lapsed
}
