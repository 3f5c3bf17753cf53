// Ledgers of random debts, for trying the plan and the advice on day 30.
import random
import ../depot { Agency, Depot, Equivalence, Name }
import ../events { Event }
import ../ledger { Ledger }
import ./samples { day, forgive, inspect, ledger_after, lend, recall, row, sample_depot, ship }

const agencies: List<Name> = ["a", "b", "c", "d", "e", "f", "g"]

// Debts among three to seven agencies, few or many. About half of them suspend their borrowers by
// day 30, and some are settled. Their ids aren't in order of age.
pub fn random_debts(seed: u64) -> Ledger {
  var rng = random.new(seed)
  members = agencies[..3 + rng.below(5)]
  var ledger = Ledger.new(Depot {
    ..sample_depot(),
    agencies: Map.of(members, name => (name, Agency { limit: 1_000_000 })),
  })

  for n in 0..rng.below(35) {
    (lender, borrower) = (members[rng.below(members.size)], members[rng.below(members.size)])
    if lender == borrower { continue }
    (id, units) = ("L{n * 17 % 35}", 1 + rng.below(9))
    item = if rng.below(5) == 0 { "dome" } else { "tent" }
    _ = ledger.apply(day(0), lend(id, lender, borrower, units, item, day(rng.below(2))))
    if rng.below(5) == 0 {
      _ = ledger.apply(day(0), forgive(id, lender, 1 + rng.below(units)))
    }
  }

  ledger
}

// Debts to and from bay, under a random table. Its own are late by day 30, apart from the units
// that a recall reopened. Their ids aren't in order of age.
pub fn random_mutual_debts(seed: u64) -> Ledger {
  items: List<Name> = ["tent", "dome", "blanket"]
  var rng = random.new(seed), rows = List<Equivalence>(), events = List<Event>()
  for owed in items {
    for sent in items {
      if owed == sent or rng.below(4) == 0 { continue }
      rows.push(row(1 + rng.below(4), owed, 1 + rng.below(4), sent))
    }
  }

  for n in 0..rng.below(13) {
    (id, item) = ("L{n * 5 % 13}", items[rng.below(3)])
    other = if rng.below(5) == 0 { "cruz" } else { "ana" }
    if n > 3 or rng.below(3) == 0 {
      events.push(lend(id, "bay", other, 1 + rng.below(10), item))
      continue
    }

    reopened = rng.below(4)
    events.push(lend(id, other, "bay", 1 + rng.below(24), item, day(0)))
    if reopened > 0 {
      events += [ship(id, id, reopened, item), inspect(id, reopened)]
    }
  }

  ledger_after(events + items.map(item => recall("A", item)), rows)
}
