// A slow model of the sample depot, which follows each borrowed unit by itself. It shares the event
// types with the ledger, and calls none of its code.
import time { Date, days_between }
import ../events { Answer, Event, Propose, ProposeRing, Ship }

// Days count from 2027-01-01. A unit that a recall reopened isn't due before its grace ends.
pub type Unit = owed(grace_ends: Int) | replaced(shipment: Text) | handed_back | offset | forgiven

pub data Debt {
  lender: Text,
  borrower: Text,
  item: Text,
  lot: Text?,
  source: Text? = none,
  due: Int,
  held: Int,
  units: List<Unit>,
}

pub data Parcel { sent: Ship, passed: Int? = none, is_waiting_for_lender: Bool = false }

// `cuts` has the units to take off each loan.
pub data Bargain { cuts: List<(Text, Int)>, agencies: List<Text>, awaits: List<Text> }

pub data Model {
  debts: Map<Text, Debt> = Map(),
  parcels: Map<Text, Parcel> = Map(),
  offers: Map<Text, Bargain?> = Map(),  // none once it's agreed or withdrawn
  lapsed: List<Text> = [],
  recalled: List<(Text, Text)> = [],
}

pub fn day_of(date: Date) -> Int { days_between(Date { year: 2027, month: 1, day: 1 }, date) }

table value_of(item: Str) -> Int {
  "tent" => 100
  "dome" => 70
  else   => 5
}

table shelf_life_of(item: Str) -> Int {
  "tent" => 365
  "dome" => 180
  else   => 0
}

// The day that each outstanding unit is due, soonest first.
pub fn Debt.due_days(self) -> List<Int> {
  @units
    .filter_map(unit => if unit is :owed(grace_ends) { some(max(grace_ends, @due)) } else { none })
    .sorted()
}

fn Debt.clear(edit self, count: Int, how: Unit) {
  for _ in 0..count {
    at = @units.find_min_by(unit => if unit is :owed(grace_ends) {
      (0, grace_ends)
    } else {
      (1, 0)
    })

    @units[at else panic("a debt has units")] = how
  }
}

// Returns the name of the agency's stage, its limit, and the value that it owes.
pub fn Model.standing(self, agency: Str, today: Int) -> (Text, Int, Int) {
  var worst = 0, owed = 0
  for _, debt in @debts {
    if debt.borrower != agency { continue }
    for due in debt.due_days() {
      worst = max(worst, today - due)
      owed += value_of(debt.item)
    }
  }

  limit = if agency == "cruz" { 3000 } else { 10_000 }
  match worst {
    0 => ("on_time", limit, owed)
    1..=9 => ("reminded", limit, owed)
    10..=29 => ("restricted", limit / 2, owed)
    else => ("suspended", 0, owed)
  }
}

// Returns whether the event is allowed.
pub fn Model.apply(edit self, today: Int, event: Event) -> Bool {
  is_allowed = @decide(today, event)
  for id, offer in @offers {
    bargain = offer else continue
    if bargain.cuts.any(((loan, units)) => units > @debts[loan].due_days().size) {
      @lapsed.push_unique(id)
    }
  }

  is_allowed
}

fn Model.decide(edit self, today: Int, event: Event) -> Bool {
  match event {
    :loan(lend) => @open(today, lend.id, Debt {
      lender: lend.lender,
      borrower: lend.borrower,
      item: lend.item,
      lot: lend.lot.map(lot => lot.lower_ascii()),
      due: lend.due.map(due => day_of(due)) else today + 90,
      held: lend.units,
      units: List.filled(lend.units, Unit.owed(0)),
    })
    :onward(onward) => {
      source = @debts.get(onward.source) else return false
      debt = Debt {
        ..source,
        lender: source.borrower,
        borrower: onward.borrower,
        source: onward.source,
        due: onward.due.map(due => day_of(due)) else today + 90,
        held: onward.units,
        units: List.filled(onward.units, Unit.owed(0)),
      }

      if onward.units > source.held or not @open(today, onward.id, debt) { return false }
      @debts[onward.source].held -= onward.units
      true
    }
    :shipment(sent) => {
      if @parcels.has(sent.id) or not @debts.has(sent.loan) { return false }
      @parcels[sent.id] = Parcel { sent }
      true
    }
    :inspection(inspect) => @inspect(today, inspect.shipment, inspect.passed)
    :accept(accept) => {
      parcel = @parcels.get(accept.shipment) else return false
      if accept.by != @debts[parcel.sent.loan].lender { return false }
      if not parcel.is_waiting_for_lender or @is_recalled(parcel.sent) { return false }
      @parcels[accept.shipment].is_waiting_for_lender = false
      @replace(accept.shipment)
      true
    }
    :recall(recall) => {
      @recalled.push((recall.item, recall.lot.lower_ascii()))
      bad = @parcels.keys().filter(id => @is_recalled(@parcels[id].sent))
      for _, edit debt in @debts {
        was_lent = debt.item == recall.item and debt.lot == recall.lot.lower_ascii()
        for edit unit in debt.units {
          if unit == :handed_back and was_lent { unit = :owed(today + 45) }
          if unit is :replaced(shipment) and bad.has(shipment) { unit = :owed(today + 45) }
        }
      }

      true
    }
    :call_in(call) => {
      edit debt = @debts.get(call.loan) else return false
      if call.by == debt.lender { debt.due = min(debt.due, today + 14) }
      call.by == debt.lender
    }
    :offset(swap) => {
      if @offers.has(swap.id) or not @can_offset_swap(swap) { return false }
      @offer(swap.id, swap.by, [(swap.loan, swap.units), (swap.against, swap.against_units)])
      true
    }
    :ring(ring) => {
      if @offers.has(ring.id) or not @can_offset_ring(ring) { return false }
      @offer(ring.id, ring.by, ring.loans.map(loan => ("{loan}", Int(ring.units))))
      true
    }
    :consent(answer) => @answer(answer, true)
    :withdraw(answer) => @answer(answer, false)
    :forgive(forgive) => {
      edit debt = @debts.get(forgive.loan) else return false
      if forgive.by != debt.lender or forgive.units > debt.due_days().size { return false }
      debt.clear(forgive.units, :forgiven)
      true
    }
    :hand_back(back) => {
      edit debt = @debts.get(back.loan) else return false
      if back.by != debt.lender or back.units > min(debt.due_days().size, debt.held) {
        return false
      }

      if debt.lot is some(lot) and @recalled.has((debt.item, lot)) { return false }
      debt.clear(back.units, :handed_back)
      debt.held -= back.units
      if copy debt.source is some(source) { @debts[source].held += back.units }
      true
    }
  }
}

fn Model.open(edit self, today: Int, id: Str, debt: Debt) -> Bool {
  (_, limit, owed) = @standing(debt.borrower, today)
  if @debts.has(id) or debt.lender == debt.borrower or not today <= debt.due <= today + 90 {
    return false
  }

  if debt.lot is some(lot) and @recalled.has((debt.item, lot)) { return false }
  if owed + debt.units.size * value_of(debt.item) > limit { return false }
  @debts[id] = debt
  true
}

// Every lot that was lent or sent, with its item.
pub fn Model.lots(self) -> List<(Text, Text)> {
  lent = @debts.filter_map((_, debt) => debt.lot.map(lot => (debt.item, lot)))
  lent + @parcels.map((_, parcel) => ("{parcel.sent.item}", parcel.sent.lot.lower_ascii()))
}

// Who has goods of the lot, how many and from which loan, oldest first.
pub fn Model.holders(self, item: Str, lot: Str) -> List<(Text, Int, Text)> {
  var found = List<(Text, Int, Text)>()
  for id, debt in @debts {
    if debt.item == item and debt.lot == lot.lower_ascii() and debt.held > 0 {
      found.push((debt.borrower, debt.held, id))
    }
  }

  found
}

fn Model.is_recalled(self, sent: Ship) -> Bool {
  @recalled.has((sent.item, sent.lot.lower_ascii()))
}

pub fn Model.can_replace(self, sent: Ship) -> Bool {
  owed = @debts[sent.loan].item
  sent.item == owed or (sent.item == "dome" and owed == "tent")
}

fn Model.inspect(edit self, today: Int, id: Str, passed: Int) -> Bool {
  parcel = @parcels.get(id) else return false
  sent = parcel.sent
  if parcel.passed is not none or passed > sent.units { return false }
  @parcels[id].passed = passed

  owed = @debts[sent.loan].item
  if passed == 0 or not @can_replace(sent) or @is_recalled(sent) { return true }
  lasts = if sent.expires is some(expires) { day_of(expires) - today } else { 0 }
  if lasts >= shelf_life_of(owed) {
    @replace(id)
  } else {
    @parcels[id].is_waiting_for_lender = true
  }

  true
}

fn Model.replace(edit self, id: Str) {
  parcel = @parcels[id]
  passed = parcel.passed else panic("it was inspected")
  edit debt = @debts[parcel.sent.loan]
  worth = if parcel.sent.item == debt.item { passed } else { passed * 2 / 3 }
  debt.clear(min(worth, debt.due_days().size), :replaced(id))
}

fn Model.can_offset_swap(self, swap: Propose) -> Bool {
  a = @debts.get(swap.loan) else return false
  b = @debts.get(swap.against) else return false
  is_even = match (a.item[..], b.item[..]) {
    ("tent", "dome") => swap.units * 3 == swap.against_units * 2
    ("dome", "tent") => swap.units * 2 == swap.against_units * 3
    else => a.item == b.item and swap.units == swap.against_units
  }

  is_even
    and (a.lender, a.borrower) == (b.borrower, b.lender)
    and (swap.by == a.lender or swap.by == a.borrower)
    and swap.units <= a.due_days().size
    and swap.against_units <= b.due_days().size
}

fn Model.can_offset_ring(self, ring: ProposeRing) -> Bool {
  if ring.loans.size < 3 or ring.loans.any(id => not @debts.has(id)) { return false }
  debts = ring.loans.map(id => @debts[id])
  borrowers = debts.map(debt => debt.borrower)
  debts.map(debt => debt.lender) == borrowers[1..] + borrowers[..1]
    and Set.of(borrowers).size == debts.size
    and borrowers.has(ring.by)
    and debts.all(debt => debt.item == debts[0].item and ring.units <= debt.due_days().size)
}

fn Model.offer(edit self, id: Str, by: Str, cuts: [(Text, Int)]) {
  agencies = cuts.map(((loan, _)) => @debts[loan].borrower)
  @offers[id] = some(Bargain { cuts, agencies, awaits: agencies.filter(agency => agency != by) })
}

fn Model.answer(edit self, answer: Answer, agrees: Bool) -> Bool {
  some(some(bargain)) = @offers.get(answer.offset) else return false
  if not bargain.agencies.has(answer.by) { return false }
  if agrees {
    if not bargain.awaits.has(answer.by) or @lapsed.has(answer.offset) { return false }
    awaits = bargain.awaits.filter(agency => agency != answer.by)
    if not awaits.is_empty() {
      @offers[answer.offset] = some(Bargain { ..bargain, awaits })
      return true
    }

    for (loan, units) in bargain.cuts { @debts[loan].clear(units, :offset) }
  }

  @offers[answer.offset] = none
  true
}
