// The proofs don't rule out a panic, so these histories use the largest and smallest of everything.
import random { Rng }
import time { Date }
import ./depot { Agency, Depot, Equivalence, Item, Name, Terms, Units, end_of_term }
import ./events { Event }
import ./ledger { Ledger }
import ./report { report, ring_plan }
import ./testing/samples {
  accept, call_in, consent, forgive, hand_back, inspect, lend, onward, propose_ring, propose_swap,
  recall, sample_depot, ship, withdraw,
}

const amounts: List<Units> = [
  1,
  1,
  1,
  2,
  3,
  4_000_000,
  1 << 32,
  Int.max_value() - 1,
  Int.max_value(),
]

const agencies: List<Name> = ["ana", "bay"]
const items: List<Name> = ["tent", "dome"]
const last_day = Date { year: 9999, month: 12, day: 31 }

fn amount(edit rng: Rng) -> Units { amounts[rng.below(amounts.size)] }

fn extreme_depot(edit rng: Rng) -> Depot {
  (a, b) = (amount(edit rng), amount(edit rng))
  Depot {
    items: Map.of(
      items,
      name => (name, Item { value: amount(edit rng), min_shelf_life_days: amount(edit rng) - 1 }),
    ),
    equivalences: [0, 1].map(at => Equivalence {
      owed: items[at],
      owed_units: amount(edit rng),
      sent: items[1 - at],
      sent_units: amount(edit rng),
    }),
    agencies: Map.of(agencies, name => (name, Agency { limit: Int.max_value() })),
    terms: Terms {
      loan_days: amount(edit rng) - 1,
      call_in_days: amount(edit rng) - 1,
      recall_grace_days: amount(edit rng) - 1,
      restrict_after_days: min(a, b),
      restricted_percent: rng.below(101),
      suspend_after_days: max(a, b),
    },
  }
}

fn extreme_event(edit rng: Rng) -> Event {
  side = rng.below(2)
  (by, other, item) = (agencies[side], agencies[1 - side], items[rng.below(2)])
  (loan, second, id) = ("L{rng.below(4)}", "L{rng.below(4)}", "{rng.below(10)}")
  (units, lot) = (amount(edit rng), "{rng.below(4)}")
  match rng.below(17) {
    0..=2 => lend(loan, by, other, units, item)
    3 => onward(loan, second, other, units)
    4..=6 => ship(id, loan, units, item, if side == 0 { some(last_day) } else { none }, lot)
    7..=8 => inspect(id, units)
    9 => accept(id, by)
    10 => recall(lot, item)
    11 => call_in(loan, by)
    12 => propose_swap(id, by, loan, units, second, amount(edit rng))
    13 => consent(id, by)
    14 => withdraw(id, by)
    15 => hand_back(loan, by, units)
    else => forgive(loan, by, units)
  }
}

test "no depot, count or date is too large for the ledger or its report" (seed: u64) {
  set_time_limit(120s)
  var rng = random.new(seed), today = Date { year: 9999 * rng.below(2), month: 1, day: 1 }
  var ledger = Ledger.new(extreme_depot(edit rng))
  for step in 1..=200 {
    today = end_of_term(today, rng.below(5))
    _ = "{ledger.apply(today, extreme_event(edit rng))}" catch refusal { "{refusal}" }
    if step % 50 == 0 {
      for on in [today, last_day] {
        expect report(ledger, on).contains("Nothing is outstanding")
          == ledger.loans.all((_, loan) => loan.outstanding == 0)
      }
    }
  }
}

test "a ring of the largest debts is planned, advised and agreed" {
  (most, today) = (Int.max_value(), Date { year: 2027, month: 1, day: 1 })
  members: List<Name> = ["ana", "bay", "cruz"]
  var ledger = Ledger.new(Depot {
    items: Map.of(items, name => (name, Item { value: 1, min_shelf_life_days: 0 })),
    agencies: Map.of(members, name => (name, Agency { limit: most })),
    terms: sample_depot().terms,
  })

  for at, borrower in members {
    _ = ledger.apply(today, lend("L{at}", members[(at + 1) % 3], borrower, most))
  }

  expect ring_plan(ledger) == "{most} tent: loans L0, L1, L2 (ana, bay, cruz)\n"
  expect report(ledger, last_day).contains("offsetting {most} round the ring L1, L2, L0\n")
  _ = ledger.apply(last_day, propose_ring("R", "ana", ["L0", "L1", "L2"], most))
  for agency in members[1..] { _ = ledger.apply(last_day, consent("R", agency)) }
  expect report(ledger, last_day).contains("Nothing is outstanding")
}
