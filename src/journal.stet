// Reads a journal: one JSON object on each line, with an event and its date.
import format { Flat }
import json { Json }
import time { Date }
import ./events { Event }

pub data Entry { line_number: Int, date: Date, event: Event }
pub data BadLine { line_number: Int, reason: Text }

data Line is Json { date: Date, event: Flat<Event> }

// One bad line spoils the whole journal, since answers that skipped it would look right and not be.
pub fn read_journal(text: Str) -> List<Entry> {
  var entries = List<Entry>()
  for index, source in text.lines() {
    if source.is_blank() { continue }
    line_number = index + 1
    line = json.decode_strict<Line>(source) catch e {
      // The JSON reader is given one line at a time, so its own line number would mislead.
      fail BadLine { line_number, reason: "{e}".trim_prefix("line 1: ") }
    }

    if entries.last() is some(previous) and line.date < previous.date {
      fail BadLine { line_number, reason: "{line.date} comes after {previous.date}, out of order" }
    }

    entries.push(Entry { line_number, date: line.date, event: line.event.value })
  }

  entries
}
