// Follows loans of relief stock between agencies, through replacement, offset and recall.
//
// Read a Depot, make a Ledger from it, and give that each Event in order of date. README.md has an
// example. These are all the names that another project can use.

pub module

import json
import time { Date }
import ./src/debts
import ./src/depot
import ./src/events
import ./src/ledger
import ./src/loan
import ./src/offer
import ./src/plan
import ./src/remedy
import ./src/shipment
import ./src/standing
import ./src/swap_search

// An offset cancels debts by consent, and is either two-way or a ring. In src/, a two-way offset is
// called a swap. These are the names for each kind, on its way from advice to agreement:
//
//                                        two-way             ring
//   what the advice or a plan suggests   Swap                Ring
//   the Event that offers it             :offset(Propose)    :ring(ProposeRing)
//   the Proposal that a ledger keeps     :two_way(Propose)   :ring(ProposeRing)
//
// An Offer is a Proposal of either kind, with its state and its consents. An Answer or an Outcome
// gives an Offer's id in its field `offset`.

// The depot's rules.
pub type Depot = depot.Depot
pub type Item = depot.Item
pub type Agency = depot.Agency
pub type Equivalence = depot.Equivalence
pub type Terms = depot.Terms
pub type Rate = depot.Rate
pub type Name = depot.Name
pub type Units = depot.Units
pub type Count = depot.Count
pub type Days = depot.Days
pub type Percent = depot.Percent

// What a ledger is told, and what it answers.
pub type Event = events.Event
pub type Lend = events.Lend
pub type LendOnward = events.LendOnward
pub type Ship = events.Ship
pub type Inspect = events.Inspect
pub type Accept = events.Accept
pub type Recall = events.Recall
pub type CallIn = events.CallIn
pub type Propose = events.Propose
pub type ProposeRing = events.ProposeRing
pub type Answer = events.Answer
pub type Forgive = events.Forgive
pub type HandBack = events.HandBack
pub type Outcome = events.Outcome
pub type Holder = events.Holder
pub type Refusal = events.Refusal

// The record.
pub type Ledger = ledger.Ledger
pub type Loan = loan.Loan
pub type Deal = loan.Deal
pub type Installment = loan.Installment
pub type Lot = depot.Lot
pub type Shipment = shipment.Shipment
pub type Goods = shipment.Goods
pub type Inspection = shipment.Inspection
pub type Verdict = shipment.Verdict
pub type Offer = offer.Offer
pub type Proposal = offer.Proposal
pub type OfferState = events.OfferState

// Where an agency stands, and what would lift its suspension.
pub type Debt = debts.Debt
pub type Standing = standing.Standing
pub type Stage = standing.Stage
pub type Remedy = remedy.Remedy
pub type Replacement = remedy.Replacement
pub type Pending = remedy.Pending
pub type Swap = swap_search.Swap
pub type Ring = plan.Ring

// Reads the depot's rules from JSON.
pub fn read_depot(source: [u8]) -> Depot fails json.Error { depot.read_depot(source) }

// The outstanding goods, added up for each borrower, lender and item, and sorted by those.
pub fn outstanding_goods(record: Ledger) -> List<Debt> { debts.outstanding_goods(record) }

// Rings of debts that could all be offset together. Another choice of rings may cancel more.
pub fn plan_rings(record: Ledger) -> List<Ring> { plan.plan_rings(record) }

// All that the agency has to clear to be free of suspension on that day. It's empty if the agency
// isn't suspended.
pub fn remedies(record: Ledger, agency: Name, today: Date) -> List<Remedy> fails Refusal {
  remedy.remedies(record, agency, today)
}
