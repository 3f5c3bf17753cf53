// What the depot lays down: its items, its equivalence table, its members and its borrowing terms.
import json { Json }
import time { Date }
import unicode

// Names are printed in reports, so one can't hide a line break or a space at either end.
pub type Name = Text where is_name(it), "can't be empty, padded or hold control characters"

pub type Units = Int where it >= 1
pub type Count = Int where it >= 0
pub type Days = Int where it >= 0
pub type Percent = Int where 0 <= it <= 100

// Values and limits are whole numbers, in any one currency.
pub data Item { value: Units, min_shelf_life_days: Days }
pub data Agency { limit: Count }

// `sent_units` of the item `sent` replace `owed_units` of the item `owed`. It doesn't follow that
// `owed` replaces `sent`, and rows don't chain.
pub data Equivalence { owed: Name, owed_units: Units, sent: Name, sent_units: Units }
  where owed != sent, "an item always replaces itself one for one"

pub data Terms {
  loan_days: Days,              // the longest that a loan may run
  call_in_days: Days,           // the notice that a lender has to give to end a loan early
  recall_grace_days: Days,      // the time to replace goods again after their lot is recalled
  restrict_after_days: Days,    // how late a debt is when its borrower's limit is cut
  restricted_percent: Percent,  // how much of the limit is then left
  suspend_after_days: Days,     // how late a debt is when its borrower is suspended
}
  where 1 <= restrict_after_days <= suspend_after_days,
    "restrict_after_days must be from 1 to suspend_after_days"

pub data Depot {
  items: Map<Name, Item>,
  equivalences: List<Equivalence> = [],
  agencies: Map<Name, Agency>,
  terms: Terms,
}
  where equivalences.all(row => items.has(row.owed) and items.has(row.sent)),
    "an equivalence names an item that isn't listed",
    has_one_row_per_pair(equivalences), "two equivalences are for the same pair of items"

pub Depot is Json

// So many units sent settle so many units owed.
pub data Rate { sent: Units, owed: Units }

// A maker's batch of one item.
pub type Lot { pub readonly item: Name, code: Text }

pub Lot is Equal

pub fn Lot.new(item: Name, code: Str) -> Lot { Lot { item, code: lot_key(code) } }

// A recall mustn't miss a shipment over a difference that a reader wouldn't notice, such as case or
// what a word processor did to the code. Dashes and spaces stay, since 1-23 isn't the lot 12-3.
fn lot_key(code: Str) -> Text {
  var visible = ""
  for c in unicode.nfkc(code).chars {
    if unicode.is_default_ignorable(c) { continue }
    is_dash = unicode.category(c) == :dash_punctuation or c == '\u{2212}'  // the minus sign
    visible.push_char(if is_dash { '-' } else { c })
  }

  unicode.name_key(unicode.words(visible).join(" "))
}

fn is_name(text: Str) -> Bool {
  not text.is_empty()
    and unicode.trim(text) == text
    and not text.char_list().any(c => c.is_unsafe_to_print() or c is '\n' | '\t')
}

fn has_one_row_per_pair(rows: [Equivalence]) -> Bool {
  Set.of(rows.map(row => (row.owed, row.sent))).size == rows.size
}

// Reads the depot's JSON. An unknown field is an error, since it's probably a misspelled rule.
pub fn read_depot(source: [u8]) -> Depot { json.decode_strict<Depot>(source) }

// A term that outlasts the calendar ends on its last day, so whatever is due then is never late.
pub fn end_of_term(start: Date, days: Days) -> Date {
  start.plus_days(days) else Date { year: 9999, month: 12, day: 31 }
}

// Returns none if the item `sent` can't replace the item `owed`.
pub fn Depot.rate(self, owed: Str, sent: Str) -> Rate? {
  claim (result is not none)
    == (owed == sent or @equivalences.any(row => row.owed == owed and row.sent == sent))
  claim if result is some(rate) {
    if owed == sent {
      rate.sent == 1 and rate.owed == 1
    } else {
      any row in @equivalences {
        row.owed == owed
          and row.sent == sent
          and rate.sent == row.sent_units
          and rate.owed == row.owed_units
      }
    }
  }

  if owed == sent { return Rate { sent: 1, owed: 1 } }
  row = try @equivalences.first_where(row => row.owed == owed and row.sent == sent)
  Rate { sent: row.sent_units, owed: row.owed_units }
}

// Returns an item that's known to be listed, such as one that's on loan.
internal fn Depot.item(self, name: Name) -> Item {
  @items.get(name) else panic("the item is listed")
}

// A substitute has to meet the stricter of the two items' minimums.
internal fn Depot.shelf_life_needed(self, owed: Name, sent: Name) -> Days {
  claim result >= @items[owed].min_shelf_life_days and result >= @items[sent].min_shelf_life_days

  max(@item(owed).min_shelf_life_days, @item(sent).min_shelf_life_days)
}

// How much of a debt these goods settle. Part of a unit settles nothing.
pub fn Rate.settled_by(self, sent: Count, debt: Count) -> Count {
  claim result <= debt and result * @sent <= sent * @owed
  claim result == debt or (result + 1) * @sent > sent * @owed

  Int(min(i128(sent) * @owed / @sent, debt))
}

// The fewest units to send that settle a debt.
pub fn Rate.needed_for(self, debt: Count) -> i128 {
  claim result * @owed >= debt * @sent and (result - 1) * @owed < debt * @sent

  (i128(debt) * @sent + @owed - 1) / @owed
}
