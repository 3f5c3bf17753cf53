// What the depot tells a ledger, and what the ledger answers.
import json { Json }
import time { Date }
import ./depot { Count, Name, Units }
import ./shipment { Verdict }

pub type Event =
  | loan(Lend)
  | onward(LendOnward)
  | shipment(Ship)
  | inspection(Inspect)
  | accept(Accept)
  | recall(Recall)
  | call_in(CallIn)
  | offset(Propose)
  | ring(ProposeRing)
  | consent(Answer)
  | withdraw(Answer)
  | forgive(Forgive)
  | hand_back(HandBack)

pub Event is Json { tag = :member("type") }

// Without a `due` date, a loan runs as long as the depot allows.
pub data Lend {
  id: Name,
  lender: Name,
  borrower: Name,
  item: Name,
  units: Units,
  lot: Name? = none,
  due: Date? = none,
}

// The borrower of the loan `source` lends some of those goods to another agency.
pub data LendOnward { id: Name, source: Name, borrower: Name, units: Units, due: Date? = none }

// Goods that the borrower of a loan sends to replace it.
pub data Ship { id: Name, loan: Name, item: Name, units: Units, lot: Name, expires: Date? = none }

// `passed` is how many of the shipment's units are sound.
pub data Inspect { shipment: Name, passed: Count }

// The lender takes a shipment that was judged to have too little shelf life.
pub data Accept { shipment: Name, by: Name }

// A lot is found to be faulty, wherever it is now.
pub data Recall { item: Name, lot: Name }

// The lender asks for its goods before they're due.
pub data CallIn { loan: Name, by: Name }

// One of two agencies offers to cancel `units` of one loan against `against_units` of another that
// runs the other way.
pub data Propose {
  id: Name,
  by: Name,
  loan: Name,
  units: Units,
  against: Name,
  against_units: Units,
}

// One of the agencies in a ring of loans offers to cancel `units` of each. Each loan's lender is
// the next one's borrower, and the last one's lender is the first one's borrower.
pub data ProposeRing { id: Name, by: Name, loans: List<Name>, units: Units }

// One of an offer's other agencies consents to it, or any of its agencies withdraws from it.
pub data Answer { offset: Name, by: Name }

// An open offer lapses, for good, once any of its debts is smaller than it says. It can still be
// withdrawn.
pub type OfferState = open | agreed | withdrawn | lapsed

pub data Forgive { loan: Name, by: Name, units: Units }

// The lender says that so many of the very goods that it lent are back.
pub data HandBack { loan: Name, by: Name, units: Units }

// A borrower that still holds so many of the goods that it was lent, whatever it owes for them.
pub data Holder { borrower: Name, units: Units, loan: Name }

// What an event did. `lapsed` has the offers that it made lapse, in the order that they were made.
pub type Outcome =
  | lent(loan: Name, due: Date)
  | judged(shipment: Name, verdict: Verdict, settled: Count, spare: Count, lapsed: List<Name>)
  | recalled(reopened: List<(Name, Units)>, holders: List<Holder>)
  // No loan or shipment has had the lot. It may be a typo.
  | recalled_unseen(item: Name, lot: Name)
  | called_in(loan: Name, due: Date)
  | proposed(offset: Name, awaits: Name)
  // A ring was offered or consented to, and these agencies have yet to consent.
  | ring_awaits(offset: Name, agencies: List<Name>)
  | offer_closed(offset: Name, state: OfferState, lapsed: List<Name>)
  | forgiven(loan: Name, outstanding: Count, lapsed: List<Name>)
  | handed_back(loan: Name, outstanding: Count, lapsed: List<Name>)

// Why an event was turned down.
pub type Refusal =
  | out_of_order(latest: Date)
  | id_taken(Name)
  | unknown_agency(Name)
  | unknown_item(Name)
  | unknown_loan(Name)
  | unknown_shipment(Name)
  | unknown_offset(Name)
  | lends_to_itself
  | due_out_of_range(loan_days: Int)
  | lot_recalled
  | suspended(Name)
  | over_limit(value: i128, available: i128)
  | more_than_held(loan: Name, held: Count)
  | too_few_to_hand_back(loan: Name, held: Count)
  | already_inspected
  | more_than_shipped(Units)
  | nothing_to_accept(Verdict)
  | not_mutual
  | not_a_ring
  | uneven_offset
  | not_open(OfferState)
  | not_a_party(Name)
  | already_consented(Name)
  | only_by(Name)
  | more_than_outstanding(loan: Name, outstanding: Count)

pub Outcome is Shown {
  fn text(self) -> Text {
    match self {
      :lent(loan, due) => "loan {loan} is granted, due {due}"
      :judged(shipment, verdict, settled, spare, lapsed) => {
        effect = if verdict.settles { ": it settles {settled}, with {spare} to spare" } else { "" }
        "shipment {shipment} {verdict.wording}{effect}{lapses(lapsed)}"
      }
      :recalled(reopened, holders) => {
        debts = reopened.map(((loan, units)) => "{units} of loan {loan}").join(", ")
        held = holders.map(who => "; {who.borrower} holds {who.units} from loan {who.loan}")
        "the recall reopens {if reopened.is_empty() { "nothing" } else { debts }}{held.join("")}"
      }
      :recalled_unseen(_, _) =>
        "the recall reopens nothing, as no loan or shipment has had that lot"
      :called_in(loan, due) => "loan {loan} is called in, due {due}"
      :proposed(offset, awaits) => "offset {offset} awaits the consent of {awaits}"
      :ring_awaits(offset, agencies) =>
        "offset {offset} awaits the consent of {agencies.join(", ")}"
      :offer_closed(offset, state, lapsed) => "offset {offset} is {state.name}{lapses(lapsed)}"
      :forgiven(loan, outstanding, lapsed) =>
        "loan {loan} has {outstanding} outstanding after forgiveness{lapses(lapsed)}"
      :handed_back(loan, outstanding, lapsed) =>
        "loan {loan} has {outstanding} outstanding after the hand-back{lapses(lapsed)}"
    }
  }
}

fn lapses(offsets: [Name]) -> Text { offsets.map(id => "; offset {id} lapses").join("") }

pub Refusal is Shown {
  fn text(self) -> Text {
    match self {
      :out_of_order(latest) => "the ledger has already reached {latest}"
      :id_taken(id) => "the id {id} is already used"
      :unknown_agency(name) => "there's no agency {name}"
      :unknown_item(name) => "there's no item {name}"
      :unknown_loan(id) => "there's no loan {id}"
      :unknown_shipment(id) => "there's no shipment {id}"
      :unknown_offset(id) => "there's no offset {id}"
      :lends_to_itself => "an agency can't lend to itself"
      :due_out_of_range(days) => "a loan must fall due within {days.with_noun("day")} of its date"
      :lot_recalled => "that lot has been recalled"
      :suspended(agency) => "{agency} is suspended"
      :over_limit(value, available) => "it's worth {value}, and only {available} may be borrowed"
      :more_than_held(loan, held) => "loan {loan} has only {held} left to lend onward"
      :too_few_to_hand_back(loan, held) => "loan {loan} has only {held} left to hand back"
      :already_inspected => "the shipment has already been inspected"
      :more_than_shipped(units) => "the shipment has only {units.with_noun("unit")}"
      :nothing_to_accept(verdict) => "there's nothing to accept, as the shipment {verdict.wording}"
      :not_mutual => "those loans aren't two agencies' debts to each other"
      :not_a_ring => "those loans aren't a ring of one item"
      :uneven_offset => "those goods aren't exactly equivalent"
      :not_open(:lapsed) => "the offset has lapsed"
      :not_open(state) => "the offset is already {state.name}"
      :not_a_party(agency) => "{agency} isn't a party to those loans"
      :already_consented(agency) => "{agency} has already consented"
      :only_by(agency) => "only {agency} can do that"
      :more_than_outstanding(loan, outstanding) => "loan {loan} has only {outstanding} outstanding"
    }
  }
}
