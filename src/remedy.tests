import ./depot { Equivalence }
import ./testing/agreeing { agree, agree_rings, agree_swaps, offer_swap }
import ./testing/random_debts { random_debts, random_mutual_debts }
import ./testing/samples {
  consent, day, forgive, inspect, ledger_after, lend, propose_swap, recall, row, ship,
}
import ./testing/slow_rings { slow_rings }

test "only the units that are late enough have to be cleared" {
  var ledger = ledger_after([
    lend("L1", "ana", "bay", 10, due: day(0)),
    lend("L2", "ana", "bay", 10, due: day(1)),
    ship("S1", "L1", 3),
    inspect("S1", 3),
    recall("A"),
    ship("S2", "L1", 1, lot: "B"),
  ])

  expect remedies(ledger, "bay", day(29)) == [] and remedies(ledger, "ana", day(30)) == []
  expect remedies(ledger, "bay", day(30)) == [
    Remedy {
      loan: "L1",
      units: 7,
      replacements: [
        Replacement { item: "tent", units: 7, shelf_life_days: 365 },
        Replacement { item: "dome", units: 11, shelf_life_days: 365 },
      ],
      waiting: [
        Pending { shipment: "S2", units: 1, needs_inspection: true, needs_acceptance: false },
      ],
      offsets: [],
    },
  ]

  _ = ledger.apply(day(30), forgive("L1", "ana", 6))
  expect ledger.standing("bay", day(30)).stage == :suspended
  _ = ledger.apply(day(30), forgive("L1", "ana", 1))
  expect ledger.standing("bay", day(30)).stage == :restricted
  expect remedies(ledger, "bay", day(31)).map(remedy => (remedy.loan, remedy.units)) == [("L2", 10)]
}

test "the first offset that's advised is the largest, and can be carried out" {
  var ledger = ledger_after([
    lend("L1", "ana", "bay", 10, due: day(0)),
    lend("L2", "bay", "ana", 3),
    lend("L3", "bay", "ana", 8, "dome"),
    lend("L4", "bay", "ana", 99, "blanket"),
    lend("L5", "bay", "cruz", 10),
  ])

  expect remedies(ledger, "bay", day(30))[0].offsets[0]
    == Swap { units: 4, against: "L3", against_units: 6 }
  _ = ledger.apply(day(30), propose_swap("O1", "bay", "L1", 4, "L3", 6))
  _ = ledger.apply(day(30), consent("O1", "ana"))
  expect remedies(ledger, "bay", day(30))[0].offsets[0]
    == Swap { units: 3, against: "L2", against_units: 3 }
}

test "two remedies share a credit, and don't both count on all of it" {
  var ledger = ledger_after([
    lend("L1", "ana", "bay", 5, due: day(0)),
    lend("L2", "ana", "bay", 5, due: day(0)),
    lend("L3", "bay", "ana", 7),
  ])

  expect remedies(ledger, "bay", day(30)).map(remedy => remedy.offsets[0].units) == [5, 2]
  _ = ledger.apply(day(30), propose_swap("O1", "bay", "L1", 5, "L3", 5))
  _ = ledger.apply(day(30), consent("O1", "ana"))
  [remedy] = remedies(ledger, "bay", day(30)) else panic("one loan is left")
  expect remedy.loan == "L2" and remedy.units == 5
  expect remedy.offsets == [Swap { units: 2, against: "L3", against_units: 2 }]
}

test "a remedy moves on to the next credit when one is used up" {
  ledger = ledger_after([
    lend("L1", "ana", "bay", 5, due: day(0)),
    lend("L2", "ana", "bay", 5, due: day(0)),
    lend("L3", "bay", "ana", 5),
    lend("L4", "bay", "ana", 5),
  ])

  expect remedies(ledger, "bay", day(30)).map(remedy => remedy.offsets) == [
    [Swap { units: 5, against: "L3", against_units: 5 }],
    [Swap { units: 5, against: "L4", against_units: 5 }],
  ]
}

test "every substitute for the owed item is offered, and nothing else" {
  rows = [row(1, "tent", 30, "blanket"), row(1, "dome", 1, "tent"), row(2, "tent", 3, "dome")]
  ledger = ledger_after([lend("L1", "ana", "bay", 3, due: day(0))], rows)
  expect remedies(ledger, "bay", day(30))[0].replacements.map(goods => (goods.item, goods.units))
    == [("tent", 3), ("blanket", 90), ("dome", 5)]
}

// Every offset of one of bay's loans that the ledger would take, found by offering it each one.
fn possible_swaps(ledger: Ledger, loan: Name) -> List<Swap> {
  var swaps = List<Swap>(), trial = copy ledger
  for against, credit in ledger.loans {
    for units in 1..=ledger.loans[loan].outstanding {
      for against_units in 1..=credit.outstanding {
        offer = propose_swap("trial {swaps.size}", "bay", loan, units, against, against_units)
        _ = trial.apply(day(30), offer) catch _ { continue }
        swaps.push(Swap { units, against, against_units })
      }
    }
  }

  swaps
}

test "no offset clears more than the first one advised, and no smaller one at its rate would do" {
  set_time_limit(120s)
  rows = each<List<Equivalence>>(
    [],
    [row(4, "tent", 6, "dome")],
    [row(3, "dome", 2, "tent")],
    [row(3, "tent", 1, "dome"), row(1, "dome", 2, "tent")],
  )

  // Of the six tents that are owed, those that a recall reopened aren't late yet.
  late = each(1..=5)
  events = [
    lend("L1", "ana", "bay", 6, due: day(0)),
    ship("S1", "L1", 6 - late),
    inspect("S1", 6 - late),
    recall("A"),
    lend("L2", "bay", "ana", each(1, 2, 9), "dome"),
    lend("L3", "bay", "ana", 3, each("tent", "blanket")),
  ]

  ledger = ledger_after(events, rows)
  possible = possible_swaps(ledger, "L1")
  swap = remedies(ledger, "bay", day(30))[0].offsets.first() else {
    expect possible == []
    return
  }

  expect possible.has(swap)
  for other in possible {
    expect min(other.units, late) <= swap.units
    is_same_rate = other.units * swap.against_units == swap.units * other.against_units
    if other.against == swap.against and is_same_rate and other.units >= late {
      expect swap.units <= other.units
    }
  }
}

test "the advice leaves no late units that a two-way offset could clear" (seed: u64) {
  set_time_limit(120s)
  var ledger = random_mutual_debts(seed)
  for remedy in remedies(ledger, "bay", day(30)) {
    agree_swaps(edit ledger, 30, remedy.loan, remedy.offsets)
  }

  for remedy in remedies(ledger, "bay", day(30)) {
    expect possible_swaps(ledger, remedy.loan) == []
  }
}

// The rule for a loan's offsets, which picks each from a list of all that there are, and agrees it.
fn slow_swaps(edit ledger: Ledger, loan: Name, late: Int) -> List<Swap> {
  var swaps = List<Swap>(), rest = late
  while rest > 0 {
    best = possible_swaps(ledger, loan).min_by(swap => {
      (owed, sent) = (ledger.loans[loan].deal.item, ledger.loans[swap.against].deal.item)
      is_forward = ledger.depot.equivalences.any(row => {
        (row.owed, row.sent) == (owed, sent)
          and swap.units * row.sent_units == swap.against_units * row.owed_units
      })

      (max(rest - swap.units, 0), age(ledger, swap.against), not is_forward, swap.units)
    }) else break

    agree_swaps(edit ledger, 30, loan, [best])
    rest -= best.units
    swaps.push(best)
  }

  swaps
}

test "the advice has the offsets that the rule gives" (seed: u64) {
  set_time_limit(120s)
  var ledger = random_mutual_debts(seed)
  for remedy in remedies(ledger, "bay", day(30)) {
    expect remedy.offsets == slow_swaps(edit ledger, remedy.loan, remedy.units)
  }
}

test "the mutual debts call for many offsets, two against one loan, and more than is late" {
  seeds = List.filled_by(500, seed => u64(seed))
  advice = seeds.flat_map(seed => remedies(random_mutual_debts(seed), "bay", day(30)))
  expect advice.any(remedy => remedy.offsets.size >= 4)
  expect advice.any(remedy => remedy.offsets.sum(swap => swap.units) > remedy.units)
  expect advice.any(remedy => {
    Set.of(remedy.offsets.map(swap => swap.against)).size < remedy.offsets.size
  })
}

test "a ring doesn't use the credit that a later loan's offset counts on" {
  ledger = ledger_after([
    lend("L1", "ana", "bay", 5, due: day(0)),
    lend("L2", "cruz", "bay", 5, due: day(0)),
    lend("L3", "cruz", "ana", 5),
    lend("L4", "bay", "cruz", 7),
  ])

  advice = remedies(ledger, "bay", day(30))
  expect advice[1].offsets == [Swap { units: 5, against: "L4", against_units: 5 }]
  expect advice.map(remedy => remedy.rings) == [[Ring { loans: ["L1", "L3", "L4"], units: 2 }], []]
}

test "rings are only advised for the late units that an offset leaves" {
  (domes, expected) = each<(Units, List<Int>)>((1, [3]), (3, [1]), (6, []))
  ledger = ledger_after([
    lend("L1", "ana", "bay", 10, due: day(0)),
    ship("S1", "L1", 7),
    inspect("S1", 7),
    recall("A"),
    lend("L2", "cruz", "ana", 10),
    lend("L3", "bay", "cruz", 10),
    lend("L4", "bay", "ana", domes, "dome"),
  ])

  expect remedies(ledger, "bay", day(30))[0].rings.map(ring => Int(ring.units)) == expected
}

fn age(ledger: Ledger, loan: Name) -> Int { ledger.loans.position(loan) else panic("it's a loan") }

test "the advice has the rings that the rule gives" (seed: u64) {
  set_time_limit(120s)
  ledger = random_debts(seed)
  for agency, _ in ledger.depot.agencies {
    advice = remedies(ledger, agency, day(30))
    var left = ledger.loans.map((_, loan) => Int(loan.outstanding))
    for remedy in advice {
      for swap in remedy.offsets {
        left[age(ledger, remedy.loan)] -= swap.units
        left[age(ledger, swap.against)] -= swap.against_units
      }
    }

    for remedy in advice {
      to_clear = remedy.units - remedy.offsets.sum(swap => swap.units)
      expect remedy.rings == slow_rings(ledger, edit left, age(ledger, remedy.loan), to_clear)
    }
  }
}

test "an agency's advised offsets and rings can all be agreed together" (seed: u64) {
  set_time_limit(120s)
  ledger = random_debts(seed)
  for agency, _ in ledger.depot.agencies {
    advice = remedies(ledger, agency, day(30))
    var after = copy ledger
    offers = advice.map(remedy => {
      remedy.offsets.map(swap => offer_swap(edit after, 30, remedy.loan, swap))
    })

    agree_rings(edit after, 30, advice.flat_map(remedy => remedy.rings))
    for at, remedy in advice {
      for offered in offers[at] { agree(edit after, 30, offered) }
      expect ledger.loans[remedy.loan].outstanding - after.loans[remedy.loan].outstanding
        == remedy.offsets.sum(swap => swap.units) + remedy.rings.sum(ring => ring.units)
    }
  }
}
