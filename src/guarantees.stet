// What a ledger is proved to hold to, whatever the event. None of this runs.
import time { Date }
import ./depot { Depot, Lot, Name, Units }
import ./events { Answer, Event, Holder, Outcome, Propose, Recall }
import ./ledger { Ledger }
import ./loan { Deal, Loan }
import ./shipment { Goods }
import ./standing { allowed_limit, is_late, value_owed }
import ./swap { are_equivalent }

// A shipment is held to the depot's own equivalences and minimum shelf lives.
pub spec fn follows_tables(depot: Depot, owed: Name, goods: Goods) -> Bool {
  depot.items.get(owed) is some(owed_item)
    and depot.items.get(goods.lot.item) is some(sent_item)
    and goods.shelf_life_needed == max(owed_item.min_shelf_life_days, sent_item.min_shelf_life_days)
    and goods.rate == depot.rate(owed, goods.lot.item)
}

pub spec fn keeps_record(before: Ledger, after: Ledger, event: Event) -> Bool {
  identical(after.depot, before.depot)
    and keeps_debts(before, after, event)
    and keeps_shipments(before, after, event)
    and keeps_offers(before, after, event)
    and every lot in before.recalled { after.recalled.has(lot) }
}

// No loan is lost, rewritten or put off, and its debt only falls by an event that may release it.
spec fn keeps_debts(before: Ledger, after: Ledger, event: Event) -> Bool {
  every id, earlier in before.loans {
    after.loans.get(id) is some(loan)
      and loan.deal == earlier.deal
      and loan.due <= earlier.due
      and (loan.outstanding >= earlier.outstanding or may_release(before, event, id, earlier, loan))
  }
}

// Lending onward isn't here, and nor is anything that happens to another loan.
spec fn may_release(ledger: Ledger, event: Event, id: Name, before: Loan, after: Loan) -> Bool {
  deal = before.deal
  released = before.outstanding - after.outstanding
  match event {
    :inspection(inspect) =>
      before.shipments.has(inspect.shipment) and after.replaced == before.replaced + released
    :accept(accept) => before.shipments.has(accept.shipment)
      and accept.by == deal.lender
      and after.replaced == before.replaced + released
    :forgive(forgive) =>
      forgive.loan == id and forgive.by == deal.lender and forgive.units == released
    :hand_back(back) => back.loan == id and back.by == deal.lender and back.units == released
    :consent(answer) => {
      offer = ledger.offers.get(answer.offset) else return false
      offer.state == :open and match offer.proposal {
        :two_way(swap) => ((swap.by == deal.lender and answer.by == deal.borrower)
            or (swap.by == deal.borrower and answer.by == deal.lender))
          and ((swap.loan == id and swap.units == released)
            or (swap.against == id and swap.against_units == released))
        :ring(ring) => ring.loans.has(id) and ring.units == released and every other in ring.loans {
          ledger.loans.get(other) is some(loan)
            and every agency in [loan.deal.lender, loan.deal.borrower] {
              agency == ring.by or agency == answer.by or offer.consents.has(agency)
            }
        }
      }
    }
    else => false
  }
}

// A shipment only comes to be accepted by an event that says so.
spec fn keeps_shipments(before: Ledger, after: Ledger, event: Event) -> Bool {
  every loan_id, loan in after.loans {
    every id, shipment in loan.shipments {
      shipment.accepted_by is none
        or (before.loans.get(loan_id) is some(earlier)
          and earlier.shipments.get(id) is some(was)
          and was.accepted_by is not none)
        or (event is :accept(accept) and accept.shipment == id and accept.by == loan.deal.lender)
    }
  }
}

// An offer is only open as its proposer made it, with consents that their agencies gave, and never
// opens again once it's closed.
spec fn keeps_offers(before: Ledger, after: Ledger, event: Event) -> Bool {
  every id, offer in after.offers {
    offer.state != :open
      or if before.offers.get(id) is some(was) {
        was.state == :open and was.proposal == offer.proposal and every agency in offer.consents {
          was.consents.has(agency) or event == :consent(Answer { offset: id, by: agency })
        }
      } else {
        offer.consents.is_empty() and match offer.proposal {
          :two_way(swap) => event == :offset(swap)
          :ring(ring) => event == :ring(ring)
        }
      }
  }
}

// However late a loan would have been on any day, it's only less late by the units that were
// cleared.
pub spec fn buys_no_time(before: Map<Name, Loan>, after: Map<Name, Loan>) -> Bool {
  every id, earlier in before { after.get(id) is some(loan) and stays_late(earlier, loan) }
}

spec fn stays_late(before: Loan, after: Loan) -> Bool {
  cleared = max(before.outstanding - after.outstanding, 0)
  every day: Date {
    every days: Int { after.late(day, days) >= before.late(day, days) - cleared }
  }
}

// On the day of an event, no unit becomes overdue, and those that it clears are the most overdue.
pub spec fn clears_late_first(
  before: Map<Name, Loan>,
  after: Map<Name, Loan>,
  today: Date,
) -> Bool {
  every id, loan in after {
    every days: Units {
      loan.late(today, days) == left_late(before.get(id), loan, today, days)
    }
  }
}

spec fn left_late(before: Loan?, after: Loan, today: Date, days: Int) -> Int {
  earlier = before else return 0
  cleared = max(earlier.outstanding - after.outstanding, 0)
  max(earlier.late(today, days) - cleared, 0)
}

// All but the new borrower owe what they did, and are as late as they would have been on every day.
pub spec fn keeps_others_standing(before: Ledger, after: Ledger, new_borrower: Name) -> Bool {
  every agency, _ in before.depot.agencies {
    agency == new_borrower
      or (value_owed(after.depot, after.loans, agency)
          == value_owed(before.depot, before.loans, agency)
        and every day: Date {
          every days: Int {
            is_late(after.loans, agency, day, days) == is_late(before.loans, agency, day, days)
          }
        })
  }
}

// Nothing in the depot's terms or the ledger's state can keep a recalled lot in use.
pub spec fn heeds_recall(after: Ledger, event: Event) -> Bool {
  :recall(recall) = event else return true
  if after.depot.items.has(recall.item) { after.recalled.has(Lot(recall.item, recall.lot)) }
}

// A recall that finds no goods, lent or sent, says so and gives its code as it was entered. No
// other event raises that alarm.
pub spec fn flags_unseen_lot(before: Ledger, event: Event, outcome: Outcome) -> Bool {
  if event is :recall(recall) and is_unseen(before, Lot(recall.item, recall.lot)) {
    outcome is :recalled_unseen(item, code) and item == recall.item and code == recall.lot
  } else {
    outcome is not :recalled_unseen(_, _)
  }
}

spec fn is_unseen(ledger: Ledger, lot: Lot) -> Bool {
  every _, loan in ledger.loans {
    loan.deal.lot != lot and every _, shipment in loan.shipments { shipment.goods.lot != lot }
  }
}

// A recall names every borrower that holds goods of the lot, with how many, and nobody else.
pub spec fn names_holders(loans: Map<Name, Loan>, recall: Recall, outcome: Outcome) -> Bool {
  lot = Lot(recall.item, recall.lot)
  :recalled(_, holders) = outcome else return every _, loan in loans { loan.deal.lot != lot }
  are_holders(loans, lot, holders)
}

pub spec fn are_holders(loans: Map<Name, Loan>, lot: Lot, holders: [Holder]) -> Bool {
  opaque
  (every id, loan in loans {
    units_held(loan, lot) == 0 or any holder in holders { holder.loan == id }
  })
    and every holder in holders {
      loans.get(holder.loan) is some(loan)
        and holder.borrower == loan.deal.borrower
        and holder.units == units_held(loan, lot)
    }
}

pub spec fn units_held(loan: Loan, lot: Lot) -> Int {
  if loan.deal.lot == lot { loan.deal.units - loan.lent_onward - loan.handed_back } else { 0 }
}

pub spec fn offsets_fairly(before: Ledger, after: Ledger, event: Event) -> Bool {
  :consent(answer) = event else return true
  offer = before.offers.get(answer.offset) else return false
  match offer.proposal {
    :two_way(swap) => swaps_fairly(before, after, swap)
    :ring(ring) => keeps_balances(before.loans, after.loans)
      and after.offers.get(answer.offset) is some(now)
      and falls_together(
        before.loans,
        after.loans,
        ring.loans,
        if now.state == :agreed { ring.units } else { 0 },
      )
  }
}

// Whoever gives up part of a claim in a two-way offset is let off a debt of the same worth, to the
// same agency.
spec fn swaps_fairly(before: Ledger, after: Ledger, swap: Propose) -> Bool {
  (one, other) = (swap.loan, swap.against)
  a = before.loans.get(one) else return false
  b = before.loans.get(other) else return false
  a_now = after.loans.get(one) else return false
  b_now = after.loans.get(other) else return false
  (a_units, b_units) = (a.outstanding - a_now.outstanding, b.outstanding - b_now.outstanding)
  a.deal.lender == b.deal.borrower
    and a.deal.borrower == b.deal.lender
    and are_equivalent(before.depot, a.deal.item, a_units, b.deal.item, b_units)
}

// Each of these loans comes down by that many units, and no other loan moves.
pub spec fn falls_together(
  before: Map<Name, Loan>,
  after: Map<Name, Loan>,
  ids: [Name],
  units: Int,
) -> Bool {
  every id, earlier in before {
    after.get(id) is some(loan)
      and earlier.outstanding - loan.outstanding == if ids.has(id) { units } else { 0 }
  }
}

pub spec fn keeps_balances(before: Map<Name, Loan>, after: Map<Name, Loan>) -> Bool {
  every agency: Name {
    every item: Name {
      balance(after, agency, item) == balance(before, agency, item)
    }
  }
}

// The units of an item that an agency owes, less those that are owed to it.
pub spec fn balance(loans: Map<Name, Loan>, agency: Name, item: Name) -> Int {
  loans.values().sum(loan => {
    owes = if loan.deal.borrower == agency { loan.outstanding } else { 0 }
    is_owed = if loan.deal.lender == agency { loan.outstanding } else { 0 }
    if loan.deal.item == item { owes - is_owed } else { 0 }
  })
}

// Every new loan, however it comes about, is one that its borrower may take.
pub spec fn lends_within_limits(before: Ledger, after: Map<Name, Loan>, today: Date) -> Bool {
  every id, loan in after { before.loans.has(id) or may_borrow(before, loan.deal, today) }
}

pub spec fn adds_no_loan(before: Map<Name, Loan>, after: Map<Name, Loan>) -> Bool {
  every id, _ in after { before.has(id) }
}

pub spec fn may_borrow(ledger: Ledger, deal: Deal, today: Date) -> Bool {
  depot = ledger.depot
  not is_late(ledger.loans, deal.borrower, today, depot.terms.suspend_after_days)
    and depot.items.get(deal.item) is some(item)
    and value_owed(depot, ledger.loans, deal.borrower) + deal.units * item.value
      <= allowed_limit(depot, ledger.loans, deal.borrower, today)
}
