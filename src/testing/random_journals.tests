// Random journals for the command, with the warnings that the model says they call for.
import json
import random
import ../debts { outstanding_goods }
import ../events { Event }
import ../ledger { Ledger }
import ./model { Model }
import ./random_events { random_event }
import ./samples { day, ledger_after }

pub type Journal {
  pub text: Text = "",
  pub last_day: Int = 0,
  pub ledger: Ledger,  // what its events do when they're given straight to the library
  pub any_refused: Bool = false,
  pub warnings: List<Text> = [],  // about the lines that are taken
}

data Taken { line: Int, today: Int, event: Event }

// About one line in four is a copy of one of the last few that were taken, on that day or later.
pub fn random_journal(seed: u64) -> Journal {
  var rng = random.new(seed), model = Model {}, journal = Journal { ledger: ledger_after([]) }
  var taken = List<Taken>()
  for line in 1..=160 {
    if rng.below(6) == 0 { journal.last_day += rng.below(5) }
    today = journal.last_day
    original = if rng.below(4) == 0 { rng.choice(taken.last_items(3)) } else { none }
    event = original?.event else random_event(edit rng, model, today)
    journal.text.add("\{\"date\":\"{day(today)}\",{json.encode(event)[1..]}\n")
    owed = outstanding_goods(journal.ledger)
    _ = journal.ledger.apply(day(today), event) catch _ {
      journal.any_refused = true
      continue
    }

    warning = slip(model, taken, today, event)
    if warning is some(words) { journal.warnings.push("relief: line {line} {words}") }

    // Whatever its kind, an exact copy never changes a debt in silence.
    if original?.today == today and warning is none {
      expect outstanding_goods(journal.ledger) == owed
    }

    expect model.apply(today, event)
    taken.push(Taken { line, today, event })
  }

  journal
}

// What's suspect about an event that's about to be taken.
fn slip(model: Model, taken: [Taken], today: Int, event: Event) -> Text? {
  match event {
    :recall(recall) if not model.lots().has((recall.item, recall.lot.lower_ascii())) =>
      "recalls lot {recall.lot} of {recall.item}, which no loan or shipment has had"
    :shipment(sent) if not model.can_replace(sent) =>
      "ships {sent.item}, which can't replace the {model.debts[sent.loan].item} of loan {sent.loan}"
    :forgive(_) | :hand_back(_) => {
      first = try taken.first_where(earlier => earlier.today == today and earlier.event == event)
      "repeats line {first.line}"
    }
    else => none
  }
}

test "the journals have each kind of slip" {
  warnings = List.filled_by(20, seed => random_journal(u64(seed)).warnings).flat_map(each => each)
  for words in [
    "recalls lot",
    "ships blanket",
    "ships tent, which can't replace the dome",
    "repeats line",
  ] {
    expect warnings.any(warning => warning.contains(words))
  }
}
