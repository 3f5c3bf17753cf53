// Offers to cancel two agencies' debts to each other.
import ./allowed { may_offset }
import ./depot { Depot, Name, Units }
import ./effects { falls_short }
import ./events { OfferState, Propose, Refusal }
import ./loan { Loan }

pub data Offer { proposal: Propose, state: OfferState = :open }

// This reads the depot's rows itself, so it shares nothing with the code that finds a rate.
pub spec fn are_equivalent(depot: Depot, a: Name, a_units: Int, b: Name, b_units: Int) -> Bool {
  if a == b { return a_units == b_units }
  any row in depot.equivalences {
    (row.owed == a and row.sent == b and a_units * row.sent_units == b_units * row.owed_units)
      or (row.owed == b and row.sent == a and b_units * row.sent_units == a_units * row.owed_units)
  }
}

// Returns the agency that has to consent, or fails if the debts can't be offset as they now stand.
pub fn check_proposal(depot: Depot, loans: Map<Name, Loan>, proposal: Propose) -> Name {
  claim succeeds == may_offset(depot, loans, proposal)
  claim if succeeds {
    (a, b) = (loans[proposal.loan].deal.item, loans[proposal.against].deal.item)
    are_equivalent(depot, a, proposal.units, b, proposal.against_units)
  }

  loan = loans.get(proposal.loan) else fail Refusal.unknown_loan(proposal.loan)
  against = loans.get(proposal.against) else fail Refusal.unknown_loan(proposal.against)
  if not are_mutual(loan, against) { fail Refusal.not_mutual }
  other = other_party(loan, proposal.by)

  if not is_even(depot, loan.deal.item, proposal.units, against.deal.item, proposal.against_units)
      and not is_even(
        depot, against.deal.item, proposal.against_units, loan.deal.item, proposal.units,
      ) {
    fail Refusal.uneven_offset
  }

  if proposal.units > loan.outstanding {
    fail Refusal.more_than_outstanding(proposal.loan, loan.outstanding)
  }

  if proposal.against_units > against.outstanding {
    fail Refusal.more_than_outstanding(proposal.against, against.outstanding)
  }

  other
}

// Lapses the open offers that ask for more than is now outstanding, and returns them, oldest first.
// Only those on the `reduced` loans are looked up, since this follows most events of a long
// journal.
pub fn lapse_offers(
  edit offers: Map<Name, Offer>,
  loans: Map<Name, Loan>,
  reduced: [Name],
) -> List<Name> {
  claim offers.keys() == (old offers).keys()
  claim every id, offer in old offers {
    is_touched = reduced.has(offer.proposal.loan) or reduced.has(offer.proposal.against)
    lapses = offer.state == :open and is_touched and falls_short(loans, offer.proposal)
    offers.get(id) == if lapses { Offer { ..offer, state: :lapsed } } else { offer }
  }

  var lapsed = List<Name>()
  for id, edit offer in offers {
    if offer.state != :open { continue }
    proposal = offer.proposal
    if not reduced.has(proposal.loan) and not reduced.has(proposal.against) { continue }
    if proposal.units > loans[proposal.loan].outstanding
        or proposal.against_units > loans[proposal.against].outstanding {
      offer.state = :lapsed
      lapsed.push(id)
    }
  }

  lapsed
}

// Fails if the agency is neither the loan's lender nor its borrower.
pub fn other_party(loan: Loan, agency: Name) -> Name {
  if agency == loan.deal.lender { return loan.deal.borrower }
  if agency == loan.deal.borrower { return loan.deal.lender }
  fail Refusal.not_a_party(agency)
}

pub fn are_mutual(a: Loan, b: Loan) -> Bool {
  a.deal.lender == b.deal.borrower and a.deal.borrower == b.deal.lender
}

// Whether the goods `sent` would replace exactly the goods `owed`, with nothing rounded away.
fn is_even(depot: Depot, owed: Name, owed_units: Units, sent: Name, sent_units: Units) -> Bool {
  claim if result { are_equivalent(depot, owed, owed_units, sent, sent_units) }

  depot.rate(owed, sent) is some(rate)
    and i128(sent_units) * rate.owed == i128(owed_units) * rate.sent
}
