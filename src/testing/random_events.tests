// Random events for the sample depot, which mostly name the loans and offers that a model has.
import random { Rng }
import ../depot { Name }
import ../events { Event }
import ./model { Model }
import ./samples {
  accept, call_in, consent, day, forgive, hand_back, inspect, lend, onward, propose_ring,
  propose_swap, recall, ship, withdraw,
}

pub const agencies: List<Name> = ["ana", "bay", "cruz"]
const items: List<Name> = ["tent", "tent", "tent", "dome", "blanket"]
const lots: List<Name> = ["A", "a", "B", "C", "D", "E", "F", "G"]

pub fn pick(edit rng: Rng, names: [Name]) -> Name { names[rng.below(names.size)] }

// One of the last few ids that were used, or else the next one, which doesn't exist yet.
fn recent(edit rng: Rng, prefix: Str, used: Int) -> Name { "{prefix}{max(used - rng.below(6), 0)}" }

// Loans of tents that run round the three agencies, as far as there are any, and else any loan.
fn likely_ring(edit rng: Rng, model: Model) -> List<Name> {
  var order = copy agencies, loans = List<Name>()
  rng.shuffle(edit order)
  for at, borrower in order {
    wanted = ("{borrower}", "{order[(at + 1) % 3]}", "tent")
    fitting = model.debts.keys().filter(id => {
      debt = model.debts[id]
      (debt.borrower, debt.lender, debt.item) == wanted
    })

    loans.push(rng.choice(fitting) else "L{rng.below(model.debts.size + 1)}")
  }

  loans
}

pub fn random_event(edit rng: Rng, model: Model, today: Int) -> Event {
  (by, other) = (pick(edit rng, agencies), pick(edit rng, agencies))
  (item, lot, units) = (pick(edit rng, items), pick(edit rng, lots), 1 + rng.below(12))
  loan = "L{rng.below(model.debts.size + 1)}"
  shipment = recent(edit rng, "S", model.parcels.size)
  offset = recent(edit rng, "O", model.offers.size)
  match rng.below(55) {
    0..=3 =>
      lend("L{model.debts.size}", by, other, units, item, day(today - 1 + rng.below(93)), lot)
    4 => lend(loan, by, other, units * 3, item)
    5..=6 => onward("L{model.debts.size}", loan, other, units)
    7..=13 => {
      life = [-1, 0, 181, 365, 366, 370, 900, 900, 900][rng.below(9)]
      expires = if rng.below(9) == 0 { none } else { some(day(today + life)) }
      ship("S{model.parcels.size}", loan, units, item, expires, lot)
    }
    14..=20 => inspect(shipment, rng.below(8))
    21..=24 => accept(shipment, by)
    25 => recall(lot, item)
    26 => call_in(loan, by)
    27..=33 => {
      against = "L{rng.below(model.debts.size + 1)}"
      (given, taken) = [(1, 1), (2, 2), (2, 3), (3, 2)][rng.below(4)]
      propose_swap("O{model.offers.size}", by, loan, given, against, taken)
    }
    34..=36 => propose_ring("O{model.offers.size}", by, likely_ring(edit rng, model), 1 + units / 3)
    37 => propose_ring(offset, by, likely_ring(edit rng, model)[..rng.below(4)], 1)
    38..=46 => consent(offset, by)
    47 => withdraw(offset, by)
    48..=49 => forgive(loan, by, units)
    50 => hand_back(loan, by, units)
    else => hand_back(loan, model.debts.get(loan)?.lender else by, 1 + units / 4)
  }
}
