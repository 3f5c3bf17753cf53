// Runs the real main on a simulated machine. The tests here are of its arguments, its input and its
// exit codes. Those of each rule are in command/, and use the helpers below.
import json
import server/scenarios { CommandResult, move_clock, run_command, start_command }
import ./depot { Agency, Depot, Equivalence, Item, Name, Terms }
import ./testing/samples { day, row }

// The depot for these tests. A test asks for fewer or more agencies, or another table, only if its
// journal or its report needs that.
pub fn panama(agencies: Size = 3, rows: [Equivalence] = [row(2, "tent", 3, "dome")]) -> Depot {
  names: List<Name> = ["Istmo", "Refugio", "Darien", "Azuero"]
  Depot {
    items: Map.of_pairs([
      ("tent", Item { value: 400, min_shelf_life_days: 730 }),
      ("dome", Item { value: 280, min_shelf_life_days: 730 }),
      ("blanket", Item { value: 8, min_shelf_life_days: 365 }),
    ]),
    equivalences: rows,
    agencies: Map.of(names[..agencies], name => (name, Agency { limit: 100_000 })),
    terms: Terms {
      loan_days: 90,
      call_in_days: 14,
      recall_grace_days: 45,
      restrict_after_days: 14,
      restricted_percent: 50,
      suspend_after_days: 30,
    },
  }
}

// For rings. It has a fourth agency, and blankets that replace tents but can't be in their rings.
pub fn ring_depot() -> Depot { panama(agencies: 4, rows: [row(1, "tent", 50, "blanket")]) }

// Runs the command on a journal. Use this unless the test is about the arguments or the machine.
pub fn relief(journal: Str, options: Str, depot: Depot = panama()) -> CommandResult {
  var outcome = CommandResult {}
  on_machine(depot, journal, () => { outcome = run_command("depot journal {options}") })
  outcome
}

// What the command answers when it prints this history, which has a refusal but no slip.
pub fn history_with_refusals(stdout: Str) -> CommandResult {
  var stderr = ""
  for line in stdout.lines() {
    (place, reason) = line["2026-10-01  ".size..].cut_text(": refused: ")
    if reason is some(words) { stderr.add("relief: {place} is refused: {words}\n") }
  }

  CommandResult { exit_code: 1, stdout, stderr }
}

// Plays a scene on a machine that has the command, and the files `depot` and `journal`.
fn on_machine(depot: Depot, journal: Str, scene: fn()) {
  rules = json.encode(depot)
  files: List<(Str, [u8])> = [("depot", rules), ("journal", journal)]
  scenarios.run(main, autostart: false, files: files, scene)
}

const two_events = `
  {"date":"2027-01-01","type":"loan","id":"L1","lender":"Istmo","borrower":"Refugio","item":"tent","units":10}
  {"date":"2027-01-05","type":"forgive","loan":"L1","by":"Istmo","units":10}
  `

test "the history has a decision for each event" with scenarios {
  stdout = `
    2027-01-01  line 1: loan L1 is granted, due 2027-04-01
    2027-01-05  line 2: loan L1 has 0 outstanding after forgiveness

    `

  expect relief(two_events, "--history --on 2027-01-05") == CommandResult { stdout }
}

test "a report on an earlier day leaves out later events, and says so" with scenarios {
  expect relief(two_events, "--on 2027-01-05").stdout.contains("Nothing is outstanding.")
  earlier = relief(two_events, "--on 2027-01-04")
  expect earlier.exit_code == 0 and earlier.stdout.contains("Refugio   Istmo   tent     10\n")
  expect earlier.stderr
    == "relief: line 2 is after 2027-01-04, so the journal was followed only up to there\n"
}

test "with no day given, the day turns at midnight in Panama" with scenarios {
  on_machine(panama(), two_events, () => {
    midnight = Date { year: 2027, month: 6, day: 1 }.start_of_day() + 5h
    move_clock(midnight - Clock.now() - 1m)
    expect run_command("depot journal").stdout.starts_with("Borrowed relief stock on 2027-05-31\n")
    move_clock(2m)
    expect run_command("depot journal").stdout.starts_with("Borrowed relief stock on 2027-06-01\n")
  })
}

test "a refused event is named, and the rest are still followed" with scenarios {
  outcome = relief("{two_events.lines()[0]}\n{two_events}", "--on 2027-01-05")
  expect outcome.exit_code == 1 and outcome.stdout.contains("Nothing is outstanding.")
  expect outcome.stderr == "relief: line 2 is refused: the id L1 is already used\n"
}

test "input that can't be read gives no report" with scenarios {
  on_machine(panama(), two_events, () => {
    expect run_command("depot x")
      == CommandResult { exit_code: 2, stderr: "relief: \"x\": no such file or folder\n" }

    for (arguments, message) in [
      ("x journal", "no such file"),
      ("journal journal", "the depot's rules"),
      ("depot depot", "line 1 of the journal"),
      ("depot journal --on 2027-02-30", "--on"),
      ("depot journal --rings --history", "can't be used together"),
    ] {
      outcome = run_command(arguments)
      expect outcome.exit_code == 2 and outcome.stdout == "" and outcome.stderr.contains(message)
    }
  })
}

test "a line that's out of order stops the run, even after the report's day" with scenarios {
  journal = `
    {"date":"2026-06-01","type":"loan","id":"L1","lender":"Istmo","borrower":"Refugio","item":"tent","units":50}
    {"date":"2026-11-02","type":"forgive","loan":"L1","by":"Istmo","units":5}
    {"date":"2026-11-01","type":"forgive","loan":"L1","by":"Istmo","units":6}
    `

  outcome = relief(journal, "--on 2026-10-01")
  expect outcome.exit_code == 2 and outcome.stdout == "" and outcome.stderr.contains("out of order")
}

test "a reader that goes away ends the tool with 141" with scenarios {
  on_machine(panama(), two_events, () => {
    process = start_command("depot journal --on 2027-01-05")
    process.close_output()
    expect process.wait_for_exit(1m) == 141
  })
}
