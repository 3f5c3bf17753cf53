// Spots the lines of a journal that were taken, but may have been entered by mistake.
import time { Date }
import ./events { Event, Outcome }
import ./journal { Entry }
import ./ledger { Ledger }

// The first line that was taken for each forgiveness and hand-back, as those have no ids.
pub type Slips { first_lines: Map<(Date, Event), Int> = Map() }

pub fn Slips.new() -> Slips { Slips {} }

// What to warn of in a line that the ledger has just taken. This can only read the ledger, so a
// warning changes no debt.
pub fn Slips.check(edit self, ledger: Ledger, entry: Entry, outcome: Outcome) -> Text? {
  match entry.event {
    :recall(_) if outcome is :recalled_unseen(item, lot) =>
      "recalls lot {lot} of {item}, which no loan or shipment has had"
    :shipment(ship) => {
      // The verdict won't do, as a recalled lot would hide the wrong item.
      loan = ledger.loans[ship.loan]
      if loan.shipments[ship.id].goods.rate is not none { return none }
      "ships {ship.item}, which can't replace the {loan.deal.item} of loan {ship.loan}"
    }
    :forgive(_) | :hand_back(_) => {
      first = @first_lines.get_or_insert((entry.date, entry.event), entry.line_number)
      if first == entry.line_number { return none }
      "repeats line {first}"
    }
    else => none
  }
}
