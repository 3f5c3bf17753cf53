// Offers to cancel debts: two agencies' to each other, or those that run round a ring.
import ./allowed { has_consented, is_party, may_offset }
import ./depot { Count, Depot, Name, Units }
import ./effects { falls_short, units_named }
import ./events { OfferState, Propose, ProposeRing, Refusal }
import ./loan { Loan }
import ./ring { borrowers }
import ./stakes { Stakes }

pub type Proposal = two_way(Propose) | ring(ProposeRing)

pub data Offer {
  proposal: Proposal,
  state: OfferState = :open,
  consents: List<Name> = [],  // for a ring, who has consented since it was offered
}

internal fn Offer.agencies(self, loans: Map<Name, Loan>) -> List<Name> {
  claim every agency: Name { result.has(agency) == is_party(loans, self, agency) }

  match @proposal {
    :two_way(pair) => [loans[pair.loan].deal.borrower, loans[pair.loan].deal.lender]
    :ring(ring) => borrowers(loans, ring.loans)
  }
}

// The agencies whose consent the offer is waiting for. `loans` are those of the offer's ledger.
pub fn Offer.awaits(self, loans: Map<Name, Loan>) -> List<Name> {
  claim every agency: Name {
    result.has(agency)
      == (@state == :open and is_party(loans, self, agency) and not has_consented(self, agency))
  }

  if @state != :open { return [] }
  @agencies(loans).filter(agency => match @proposal {
    :two_way(pair) => agency != pair.by
    :ring(ring) => agency != ring.by and not @consents.has(agency)
  })
}

// This reads the depot's rows itself, so it shares nothing with the code that finds a rate.
pub spec fn are_equivalent(depot: Depot, a: Name, a_units: Int, b: Name, b_units: Int) -> Bool {
  if a == b { return a_units == b_units }
  any row in depot.equivalences {
    (row.owed == a and row.sent == b and a_units * row.sent_units == b_units * row.owed_units)
      or (row.owed == b and row.sent == a and b_units * row.sent_units == a_units * row.owed_units)
  }
}

// Returns the agency that has to consent, or fails if the debts can't be offset as they now stand.
pub fn check_proposal(depot: Depot, loans: Map<Name, Loan>, proposal: Propose) -> Name {
  claim succeeds == may_offset(depot, loans, proposal)
  claim if succeeds {
    (a, b) = (loans[proposal.loan].deal.item, loans[proposal.against].deal.item)
    are_equivalent(depot, a, proposal.units, b, proposal.against_units)
  }

  claim if succeeds {
    deal = loans[proposal.loan].deal
    result == if proposal.by == deal.lender { deal.borrower } else { deal.lender }
  }

  loan = loans.get(proposal.loan) else fail Refusal.unknown_loan(proposal.loan)
  against = loans.get(proposal.against) else fail Refusal.unknown_loan(proposal.against)
  if not are_mutual(loan, against) { fail Refusal.not_mutual }
  other = other_party(loan, proposal.by)

  if not is_even(depot, loan.deal.item, proposal.units, against.deal.item, proposal.against_units)
      and not is_even(
        depot, against.deal.item, proposal.against_units, loan.deal.item, proposal.units,
      ) {
    fail Refusal.uneven_offset
  }

  if proposal.units > loan.outstanding {
    fail Refusal.more_than_outstanding(proposal.loan, loan.outstanding)
  }

  if proposal.against_units > against.outstanding {
    fail Refusal.more_than_outstanding(proposal.against, against.outstanding)
  }

  other
}

// The index has every open offer under each of its loans. It may still have closed ones.
pub spec fn is_indexed(offers: Map<Name, Offer>, stakes: Stakes) -> Bool {
  opaque
  every loan: Name {
    every id: Name {
      if offers.get(id) is some(offer) {
        offer.state != :open or stakes.units(loan, id) == units_named(offer.proposal, loan)
      } else {
        stakes.units(loan, id) == 0
      }
    }
  }
}

// Lapses the open offers that ask for more than is now outstanding on one of the `reduced` loans,
// and returns them, oldest first.
pub fn lapse_offers(
  edit offers: Map<Name, Offer>,
  edit stakes: Stakes,
  loans: Map<Name, Loan>,
  reduced: [Name],
) -> List<Name> {
  proved require is_indexed(offers, stakes)
  proved require every _, offer in offers {
    offer.state != :open or every id, loan in loans {
      reduced.has(id) or units_named(offer.proposal, id) <= loan.outstanding
    }
  }

  claim is_indexed(offers, stakes)
  claim offers.keys() == (old offers).keys()
  claim every id, offer in old offers {
    lapses = offer.state == :open and falls_short(loans, offer.proposal)
    offers.get(id) == if lapses { Offer { ..offer, state: :lapsed } } else { offer }
  }

  var lapsed = List<Name>()
  for at, loan in reduced {
    invariant every id, was in old offers {
      offers.get(id) is some(offer)
        and (offer == was
          or (was.state == :open
            and falls_short(loans, was.proposal)
            and offer == Offer { ..was, state: :lapsed }))
    }

    invariant every _, offer in offers {
      offer.state != :open or every done in reduced[..at] {
        loans.get(done) is some(checked)
          and units_named(offer.proposal, done) <= checked.outstanding
      }
    }

    lapsed.append(lapse_on_loan(edit offers, edit stakes, loan, loans[loan].outstanding))
  }

  lapsed.sorted_by(id => offers.position(id) else panic("it's an offer"))
}

fn lapse_on_loan(
  edit offers: Map<Name, Offer>,
  edit stakes: Stakes,
  loan: Name,
  outstanding: Count,
) -> List<Name> {
  proved require is_indexed(offers, stakes)
  claim is_indexed(offers, stakes)
  claim offers.keys() == (old offers).keys()
  claim every id, offer in old offers {
    lapses = offer.state == :open and outstanding < units_named(offer.proposal, loan)
    offers.get(id) == if lapses { Offer { ..offer, state: :lapsed } } else { offer }
  }

  var lapsed = List<Name>()
  over = stakes.remove_over(loan, outstanding)
  for at, id in over {
    invariant offers.keys() == (old offers).keys()
    invariant every other, offer in old offers {
      lapses = offer.state == :open and over[..at].has(other)
      offers.get(other) == if lapses { Offer { ..offer, state: :lapsed } } else { offer }
    }

    if offers[id].state != :open { continue }
    offers[id].state = :lapsed
    lapsed.push(id)
  }

  lapsed
}

// Fails if the agency is neither the loan's lender nor its borrower.
fn other_party(loan: Loan, agency: Name) -> Name {
  if agency == loan.deal.lender { return loan.deal.borrower }
  if agency == loan.deal.borrower { return loan.deal.lender }
  fail Refusal.not_a_party(agency)
}

pub fn are_mutual(a: Loan, b: Loan) -> Bool {
  a.deal.lender == b.deal.borrower and a.deal.borrower == b.deal.lender
}

// Whether the goods `sent` would replace exactly the goods `owed`, with nothing rounded away.
fn is_even(depot: Depot, owed: Name, owed_units: Units, sent: Name, sent_units: Units) -> Bool {
  claim if result { are_equivalent(depot, owed, owed_units, sent, sent_units) }

  depot.rate(owed, sent) is some(rate)
    and i128(sent_units) * rate.owed == i128(owed_units) * rate.sent
}
