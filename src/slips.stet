// Spots the lines of a journal that were taken, but may have been entered by mistake.
import ./events { Outcome }
import ./journal { Entry }
import ./ledger { Ledger }

// What to warn of in a line that the ledger has just taken. This can only read the ledger, so a
// warning changes no debt.
pub fn find_slip(ledger: Ledger, entry: Entry, outcome: Outcome) -> Text? {
  match entry.event {
    :recall(_) if outcome is :recalled_unseen(item, lot) =>
      "recalls lot {lot} of {item}, which no loan or shipment has had"
    :shipment(ship) => {
      // The verdict won't do, as a recalled lot would hide the wrong item.
      loan = ledger.loans[ship.loan]
      if loan.shipments[ship.id].goods.rate is not none { return none }
      "ships {ship.item}, which can't replace the {loan.deal.item} of loan {ship.loan}"
    }
    else => none
  }
}
