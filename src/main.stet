// relief DEPOT JOURNAL [--on DATE] [--history | --rings]
//
// Replays a journal under a depot's rules, and prints where everyone stands.
import cli
import io
import system
import time { Date }
import ./depot { read_depot }
import ./journal { Entry, read_journal }
import ./ledger { Ledger }
import ./report { report, ring_plan }
import ./slips { Slips }

// Shows who still owes what to whom, and who may borrow again.
data Options {
  depot: cli.File,    // the depot's rules, in JSON
  journal: cli.File,  // its events, one JSON object on each line
  on: Date?,          // report on this day, and not today
  history: Bool,      // list what was decided about each event, in place of the report
  rings: Bool,        // list rings of debts that could be offset, in place of the report
}

Options is cli.Cli { depot as "DEPOT", journal as "JOURNAL", on as "--on DATE" }

data BadInput { message: Text }

// Panama is five hours behind UTC all year.
fn today_in_panama() -> Date { time.date(Clock.now() - 5h) }

fn warn(message: Str) { io.print_error("relief: {message}") }

// Applies a line of the journal, and returns what it did, in words.
fn follow(edit ledger: Ledger, edit slips: Slips, entry: Entry) -> Text {
  outcome = ledger.apply(entry.date, entry.event)
  if slips.check(ledger, entry, outcome) is some(slip) { warn("line {entry.line_number} {slip}") }
  "{outcome}"
}

// Returns the text to print, and whether any event was refused.
fn run(options: Options) -> (Text, Bool) {
  depot_text = io.read_text(options.depot.path()) catch e { fail BadInput { message: "{e}" } }
  journal_text = io.read_text(options.journal.path()) catch e { fail BadInput { message: "{e}" } }
  depot = read_depot(depot_text) catch e { fail BadInput { message: "the depot's rules: {e}" } }
  entries = read_journal(journal_text) catch e {
    fail BadInput { message: "line {e.line_number} of the journal: {e.reason}" }
  }

  today = options.on else today_in_panama()
  var ledger = Ledger.new(depot), slips = Slips.new(), history = "", any_refused = false
  for entry in entries {
    if entry.date > today {
      warn(
        "line {entry.line_number} is after {today}, so the journal was followed only up to there"
      )
      break
    }

    decision = follow(edit ledger, edit slips, entry) catch refusal {
      warn("line {entry.line_number} is refused: {refusal}")
      any_refused = true
      "refused: {refusal}"
    }

    history.add("{entry.date}  line {entry.line_number}: {decision}\n")
  }

  if options.history { return (history, any_refused) }
  if options.rings { return (ring_plan(ledger), any_refused) }
  (report(ledger, today) catch _ { panic("no event after today was applied") }, any_refused)
}

fn main() -> u8 {
  options = cli.read<Options>("relief") catch e { return cli.report(e) }
  if options.history and options.rings {
    return cli.report(cli.invalid("relief", "--history and --rings can't be used together"))
  }

  (output, any_refused) = run(options) catch e {
    return io.report(2, "relief: {system.unquoted_line(e.message)}")
  }

  io.with_stdout(add => add(output)) catch e {
    return io.report(3, "relief: the output is incomplete: {e}")
  }

  if any_refused { 1 } else { 0 }
}
