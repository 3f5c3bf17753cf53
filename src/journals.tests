// Random journals for the command, with the warnings that the model says they call for.
import json
import random
import ./events { Event }
import ./histories { random_event }
import ./ledger { Ledger }
import ./model { Model }
import ./samples { day, ledger_after }

pub type Journal {
  pub text: Text = "",
  pub last_day: Int = 0,
  pub ledger: Ledger,  // what its events do when they're given straight to the library
  pub any_refused: Bool = false,
  pub warnings: List<Text> = [],  // about the lines that are taken
}

pub fn random_journal(seed: u64) -> Journal {
  var rng = random.new(seed), model = Model {}, journal = Journal { ledger: ledger_after([]) }
  for line in 1..=120 {
    if rng.below(4) == 0 { journal.last_day += rng.below(5) }
    today = journal.last_day
    event = random_event(edit rng, model, today)
    journal.text.add("\{\"date\":\"{day(today)}\",{json.encode(event)[1..]}\n")
    _ = journal.ledger.apply(day(today), event) catch _ {
      journal.any_refused = true
      continue
    }

    if slip(model, event) is some(words) { journal.warnings.push("relief: line {line} {words}") }
    expect model.apply(today, event)
  }

  journal
}

// What's suspect about an event that's about to be taken.
fn slip(model: Model, event: Event) -> Text? {
  match event {
    :recall(recall) if not model.lots().has((recall.item, recall.lot.lower_ascii())) =>
      "recalls lot {recall.lot} of {recall.item}, which no loan or shipment has had"
    :shipment(sent) if not model.can_replace(sent) =>
      "ships {sent.item}, which can't replace the {model.debts[sent.loan].item} of loan {sent.loan}"
    else => none
  }
}

test "the journals have each kind of slip" {
  warnings = List.filled_by(20, seed => random_journal(u64(seed)).warnings).flat_map(each => each)
  for words in ["recalls lot", "ships blanket", "ships tent, which can't replace the dome"] {
    expect warnings.any(warning => warning.contains(words))
  }
}
