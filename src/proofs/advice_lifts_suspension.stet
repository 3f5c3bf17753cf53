// Following the advice lifts a suspension, and each way that it gives clears what it says.
//
// Each pub function makes the real calls on a copy of a ledger, and is proved to return true. The
// command doesn't use them.
import time { Date }
import ../allowed { is_in_order, is_new_shipment }
import ../depot { Lot, Name }
import ../events { Event, Forgive, Inspect, Propose, Ship }
import ../ledger { Ledger }
import ../loan { has_shelf_life, settles }
import ../remedy { Remedy, Replacement, is_sound, remedies }
import ../shipment { Inspection, Shipment }
import ../swap_search { Swap }
import ./offsets_can_be_agreed { agree_swap }

// An agency that brings each loan down by the units that it's told to is no longer suspended that
// day. It may do so in any way and any order, and anything else may happen that day too.
pub fn advice_lifts_suspension(ledger: Ledger, agency: Name, today: Date, events: [Event]) -> Bool {
  claim if is_in_order(ledger, today) and ledger.depot.agencies.has(agency) { succeeds and result }

  advice = remedies(ledger, agency, today)
  var after = copy ledger
  for event in events {
    invariant every id, _ in ledger.loans { after.loans.has(id) }
    invariant every id, loan in after.loans {
      days = ledger.depot.terms.suspend_after_days
      loan.late(today, days) == 0
        or (ledger.loans.get(id) is some(first)
          and loan.deal == first.deal
          and loan.late(today, days) <= first.late(today, days)
          and loan.late(today, days)
            <= first.late(today, days) - (first.outstanding - loan.outstanding))
    }

    _ = after.apply(today, event) catch _ { continue }
  }

  is_followed = advice.all(remedy => cleared(ledger, after, remedy.loan) >= remedy.units)
  not is_followed or after.standing(agency, today).stage != :suspended
}

// The goods that a remedy asks for are taken, and clear its units, if they all pass inspection that
// day and their lot isn't recalled.
pub fn advised_shipment_clears(
  ledger: Ledger,
  agency: Name,
  today: Date,
  remedy: Remedy,
  goods: Replacement,
  ship: Ship,
) -> Bool {
  proved require is_in_order(ledger, today) and is_sound(ledger, agency, today, remedy)
  proved require remedy.replacements.has(goods)
  proved require ship.loan == remedy.loan and ship.item == goods.item and ship.units == goods.units
  proved require is_new_shipment(ledger, ship.id)
  proved require if ship.expires is some(expires) {
    expires.day_number() >= today.day_number() + goods.shelf_life_days
  } else {
    goods.shelf_life_days == 0
  }

  claim succeeds and result

  is_recalled = ledger.recalled.has(Lot(ship.item, ship.lot))
  var after = copy ledger
  _ = after.apply(today, :shipment(ship))

  // The goods are recorded as advised, and worth the remedy's units.
  spec shipment = after.loans[remedy.loan].shipments[ship.id]
  prove shipment.is_recalled == is_recalled
  prove shipment.goods.shelf_life_needed == goods.shelf_life_days
  prove shipment.goods.rate is some(rate) and remedy.units * rate.sent <= ship.units * rate.owed
  prove has_shelf_life(shipment.goods, today)
  prove after.loans[remedy.loan].outstanding == ledger.loans[remedy.loan].outstanding

  pass_inspection(edit after, today, remedy.loan, ship.id, remedy.units)
  is_recalled or cleared(ledger, after, remedy.loan) >= remedy.units
}

// Inspects a shipment and finds all of it sound. If it's fit and worth `units`, it clears them.
fn pass_inspection(edit ledger: Ledger, today: Date, loan: Name, id: Name, units: Int) {
  proved require is_in_order(ledger, today) and ledger.loans.has(loan)
  proved require ledger.loans[loan].shipments.get(id) is some(sent) and sent.inspection is none

  spec before = (old ledger).loans[loan]
  spec was = before.shipments[id]
  claim succeeds and ledger.loans.has(loan)
  claim if not was.is_recalled
      and has_shelf_life(was.goods, today)
      and was.goods.rate is some(rate)
      and units * rate.sent <= was.goods.units * rate.owed {
    before.outstanding - ledger.loans[loan].outstanding >= min(units, before.outstanding)
  }

  passed = ledger.loans[loan].shipments[id].goods.units
  _ = ledger.apply(today, :inspection(Inspect { shipment: id, passed }))
  spec after = ledger.loans[loan]
  prove settles(
    Shipment { ..was, inspection: Inspection { date: today, passed } },
    after.shipments[id],
    before,
    after,
  )

  // The shipment had settled nothing, so the debt falls by all that it now settles.
  spec settled = after.shipments[id].settled
  prove was.settled == 0 and after.outstanding == before.outstanding - settled
}

// Each offset that a remedy suggests is taken if the lender agrees, and clears the units that it
// says.
pub fn advised_offset_clears(
  ledger: Ledger,
  agency: Name,
  today: Date,
  remedy: Remedy,
  swap: Swap,
  id: Name,
) -> Bool {
  proved require is_in_order(ledger, today) and is_sound(ledger, agency, today, remedy)
  proved require remedy.offsets.has(swap) and not ledger.offers.has(id)
  claim succeeds and result

  offered = Propose {
    id,
    by: agency,
    loan: remedy.loan,
    units: swap.units,
    against: swap.against,
    against_units: swap.against_units,
  }

  var after = copy ledger
  agree_swap(edit after, today, offered)
  cleared(ledger, after, remedy.loan) == swap.units
}

// The lender can always forgive a remedy's units.
pub fn advised_forgiveness_clears(
  ledger: Ledger,
  agency: Name,
  today: Date,
  remedy: Remedy,
) -> Bool {
  proved require is_in_order(ledger, today) and is_sound(ledger, agency, today, remedy)
  claim succeeds and result

  lender = ledger.loans[remedy.loan].deal.lender
  var after = copy ledger
  _ = after.apply(today, :forgive(Forgive { loan: remedy.loan, by: lender, units: remedy.units }))
  cleared(ledger, after, remedy.loan) == remedy.units
}

fn cleared(before: Ledger, after: Ledger, loan: Name) -> Int {
  before.loans[loan].outstanding - after.loans[loan].outstanding
}
