// Long random histories, in which the ledger has to agree with the model after every event.
import random { Rng }
import ./debts { outstanding_goods }
import ./depot { Name }
import ./events { Event, Outcome }
import ./ledger { Ledger }
import ./remedy { Pending, Remedy, remedies }
import ./report { report }
import ./testing/agreeing { agree_rings, agree_swaps }
import ./testing/model { Model, day_of }
import ./testing/random_events { agencies, pick, random_event }
import ./testing/samples { accept, consent, day, forgive, inspect, ledger_after, recall, ship }

fn expect_agreement(ledger: Ledger, model: Model, today: Int) {
  expect ledger.loans.keys() == model.debts.keys()
  for id, loan in ledger.loans {
    debt = model.debts[id]
    expect loan.schedule().flat_map(part => List.filled(part.units, day_of(part.due)))
      == debt.due_days()
    expect loan.outstanding == debt.due_days().size
    expect loan.replaced == debt.units.count(unit => unit is :replaced(_) | :handed_back)
    expect loan.offset == debt.units.count(unit => unit is :offset)
    expect loan.forgiven == debt.units.count(unit => unit is :forgiven)
    expect loan.held() == debt.held
  }

  var owed_goods = Map<(Text, Text, Text), Int>()
  for _, debt in model.debts {
    for _ in debt.due_days() {
      owed_goods.increment((debt.borrower, debt.lender, debt.item))
    }
  }

  expect outstanding_goods(ledger).map(debt => {
    (("{debt.borrower}", "{debt.lender}", "{debt.item}"), Int(debt.units))
  }) == owed_goods.map((key, units) => (key, units)).sorted()

  for agency in agencies {
    standing = ledger.standing(agency, day(today))
    (stage, limit, owed) = model.standing(agency, today)
    expect standing.stage.name == stage and standing.limit == limit and standing.owed == owed
  }
}

// What the ledger says that an event did is what happened in the model.
fn expect_true_outcome(event: Event, outcome: Outcome, before: Model, after: Model) {
  expect (outcome is :recalled_unseen(_, _))
    == (event is :recall(named) and not before.lots().has((named.item, named.lot.lower_ascii())))
  lapsed = match outcome {
    :judged(_, _, _, _, ids)
      | :offer_closed(_, _, ids)
      | :forgiven(_, _, ids)
      | :handed_back(_, _, ids) => ids.map(id => "{id}")
    else => []
  }

  expect after.lapsed == before.lapsed + lapsed
  match outcome {
    :lent(loan, due) | :called_in(loan, due) => expect day_of(due) == after.debts[loan].due
    :judged(shipment, verdict, settled, _, _) => {
      parcel = after.parcels[shipment]
      expect settled
        == after.debts[parcel.sent.loan].units.count(unit => unit == :replaced(shipment))
      expect (verdict == :short_shelf_life) == parcel.is_waiting_for_lender
    }
    :recalled(reopened, holders) => {
      rises =
        after.debts.map((id, debt) => (id, debt.due_days().size - before.debts[id].due_days().size))
      expect reopened.map(((id, units)) => ("{id}", Int(units))) == rises.filter(rise => rise.1 > 0)
      :recall(named) = event else panic("only a recall recalls")
      expect holders.map(holder => ("{holder.borrower}", Int(holder.units), "{holder.loan}"))
        == after.holders(named.item, named.lot)
    }
    :recalled_unseen(item, lot) => expect event == recall(lot, item) and after.debts == before.debts
    :proposed(offset, awaits) => {
      var agreed = copy after
      expect agreed.apply(0, consent(offset, awaits))
    }
    :ring_awaits(offset, awaits) => {
      expect after.offers[offset]?.awaits == awaits.map(agency => "{agency}")
      expect after.debts == before.debts
    }
    :offer_closed(offset, state, _) => {
      expect before.offers[offset] is not none and after.offers[offset] is none
      expect (state == :agreed) == (after.debts != before.debts)
    }
    :forgiven(loan, outstanding, _) | :handed_back(loan, outstanding, _) =>
      expect outstanding == after.debts[loan].due_days().size
  }
}

// Takes the event in both, and returns the text of the decision.
fn apply_to_both(edit ledger: Ledger, edit model: Model, today: Int, event: Event) -> Text {
  before = copy model
  is_allowed = model.apply(today, event)
  outcome = ledger.apply(day(today), event) catch refusal {
    expect not is_allowed
    return "refused: {refusal}"
  }

  expect is_allowed
  expect_true_outcome(event, outcome, before, model)
  "{outcome}"
}

// Tries each agency's consent to each offer, and the report has to list just those that are taken.
fn expect_live_offers(ledger: Ledger, today: Int) {
  var live = List<Text>(), trial = copy ledger
  for id, offer in ledger.offers {
    var awaits = List<Name>()
    for agency in agencies {
      if not is_taken(edit trial, today, consent(id, agency)) { continue }
      awaits.push(agency)
      trial = copy ledger
    }

    if offer.proposal is :ring(ring) {
      awaits.sort_by(
        agency => ring.loans.find_where(loan => ledger.loans[loan].deal.borrower == agency)
          else panic("it's in the ring")
      )
    }

    if not awaits.is_empty() {
      live.push("  offset {id} awaits the consent of {awaits.join(", ")}")
    }
  }

  shown = report(ledger, day(today))
  expect shown.lines().filter(line => line.starts_with("  offset ")).join("\n") == live.join("\n")
}

// Finds what each of the loan's shipments can still clear, by passing all of it and accepting it.
fn expect_useful_shipments(ledger: Ledger, remedy: Remedy, today: Int) {
  loan = ledger.loans[remedy.loan]
  var useful = List<Pending>()
  for id, shipment in loan.shipments {
    var trial = copy ledger
    needs_inspection = is_taken(edit trial, today, inspect(id, shipment.goods.units))
    needs_acceptance = is_taken(edit trial, today, accept(id, loan.deal.lender))
    units = min(loan.outstanding - trial.loans[remedy.loan].outstanding, remedy.units)
    if units > 0 {
      useful.push(Pending { shipment: id, units, needs_inspection, needs_acceptance })
    }
  }

  expect remedy.waiting == useful
}

fn is_taken(edit ledger: Ledger, today: Int, event: Event) -> Bool {
  _ = ledger.apply(day(today), event) catch _ { return false }
  true
}

// Does what the remedies say, by a random mix of their ways. Only the last step lifts the
// suspension.
fn expect_remedies_to_work(edit rng: Rng, take ledger: Ledger, agency: Name, today: Int) {
  for n, remedy in remedies(ledger, agency, day(today)) {
    expect ledger.standing(agency, day(today)).stage == :suspended
    expect_useful_shipments(ledger, remedy, today)
    goods = remedy.replacements[rng.below(remedy.replacements.size)]
    if remedy.offsets.is_empty() and remedy.rings.is_empty() {
      (units, expires) = (Int(goods.units), day(today + goods.shelf_life_days))
      _ = ledger.apply(day(today), ship("R{n}", remedy.loan, units, goods.item, expires, "fresh"))
      _ = ledger.apply(day(today), inspect("R{n}", units))
      continue
    }

    agree_swaps(edit ledger, today, remedy.loan, remedy.offsets)
    for ring in remedy.rings { agree_rings(edit ledger, today, [ring]) }
    offset = remedy.offsets.sum(swap => swap.units) + remedy.rings.sum(ring => ring.units)
    if offset < remedy.units {
      lender = ledger.loans[remedy.loan].deal.lender
      _ = ledger.apply(day(today), forgive(remedy.loan, lender, remedy.units - offset))
    }
  }

  expect ledger.standing(agency, day(today)).stage != :suspended
}

// Returns the text of every decision, what became of rings and hand-backs, and the last report.
fn play_history(seed: u64) -> Text {
  var rng = random.new(seed), ledger = ledger_after([]), model = Model {}, today = 0, said = ""
  for step in 1..=220 {
    if rng.below(4) == 0 { today += rng.below(10) }
    event = random_event(edit rng, model, today)
    decision = apply_to_both(edit ledger, edit model, today, event)
    expect_agreement(ledger, model, today)
    if step % 25 == 0 {
      expect_live_offers(ledger, today)
      expect_remedies_to_work(edit rng, ledger, pick(edit rng, agencies), today)
    }

    said.add("{decision}\n")
  }

  for _, offer in ledger.offers {
    if offer.proposal is :ring(_) { said.add("a ring is {offer.state.name}\n") }
  }

  for _, loan in ledger.loans {
    if loan.handed_back == 0 { continue }
    if loan.deal.source is not none { said.add("an onward loan is handed back\n") }
    if ledger.is_recalled(loan.deal) { said.add("a hand-back is recalled\n") }
  }

  said + report(ledger, day(today))
}

test "the ledger agrees with the model, and its remedies work" (seed: u64) {
  set_time_limit(120s)
  _ = play_history(seed)
}

test "the histories reach the cases that matter" {
  set_time_limit(120s)
  var said = ""
  for seed in 0..60 { said.add(play_history(u64(seed))) }
  for words in [
    "is good",
    "is accepted",
    "recalled and due",
    "is agreed",
    "is withdrawn",
    "is called in",
    "is suspended",
    "may be borrowed",
    "lent onward",
    "offsetting",
    "awaits the consent",
    "has had that lot",
    " holds ",
    "lapses",
    "has lapsed",
    "aren't a ring",
    "has already consented",
    "round the ring",
    "a ring is agreed",
    "a ring is lapsed",
    "a ring is withdrawn",
    "left to hand back",
    "after the hand-back; offset",
    "an onward loan is handed back",
    "a hand-back is recalled",
  ] {
    expect said.contains(words)
  }
}
