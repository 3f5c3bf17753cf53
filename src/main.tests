// These tests run the real main on a simulated machine.
import json
import server/scenarios { CommandResult, move_clock, run_command, start_command, write_file }
import ./depot { Agency, Depot, Equivalence, Item, Name, Terms }
import ./testing/random_journals { random_journal }
import ./testing/samples { day, row, sample_depot }

// The depot for these tests. A test asks for fewer or more agencies, or another table, only if its
// journal or its report needs that.
pub fn panama(agencies: Size = 3, rows: [Equivalence] = [row(2, "tent", 3, "dome")]) -> Depot {
  names: List<Name> = ["Istmo", "Refugio", "Darien", "Azuero"]
  Depot {
    items: Map.of_pairs([
      ("tent", Item { value: 400, min_shelf_life_days: 730 }),
      ("dome", Item { value: 280, min_shelf_life_days: 730 }),
      ("blanket", Item { value: 8, min_shelf_life_days: 365 }),
    ]),
    equivalences: rows,
    agencies: Map.of(names[..agencies], name => (name, Agency { limit: 100_000 })),
    terms: Terms {
      loan_days: 90,
      call_in_days: 14,
      recall_grace_days: 45,
      restrict_after_days: 14,
      restricted_percent: 50,
      suspend_after_days: 30,
    },
  }
}

// Runs the command on a journal. Use this unless the test is about the arguments or the machine.
pub fn relief(journal: Str, options: Str, depot: Depot = panama()) -> CommandResult {
  var outcome = CommandResult {}
  on_machine(depot, journal, () => { outcome = run_command("depot journal {options}") })
  outcome
}

// What the command answers when it prints this history, which has a refusal but no slip.
pub fn history_with_refusals(stdout: Str) -> CommandResult {
  var stderr = ""
  for line in stdout.lines() {
    (place, reason) = line["2026-10-01  ".size..].cut_text(": refused: ")
    if reason is some(words) { stderr.add("relief: {place} is refused: {words}\n") }
  }

  CommandResult { exit_code: 1, stdout, stderr }
}

// Plays a scene on a machine that has the command, and the files `depot` and `journal`.
fn on_machine(depot: Depot, journal: Str, scene: fn()) {
  rules = json.encode(depot)
  files: List<(Str, [u8])> = [("depot", rules), ("journal", journal)]
  scenarios.run(main, autostart: false, files: files, scene)
}

const two_events = `
  {"date":"2027-01-01","type":"loan","id":"L1","lender":"Istmo","borrower":"Refugio","item":"tent","units":10}
  {"date":"2027-01-05","type":"forgive","loan":"L1","by":"Istmo","units":10}
  `

test "the history has a decision for each event" with scenarios {
  stdout = `
    2027-01-01  line 1: loan L1 is granted, due 2027-04-01
    2027-01-05  line 2: loan L1 has 0 outstanding after forgiveness

    `

  expect relief(two_events, "--history --on 2027-01-05") == CommandResult { stdout }
}

test "a report on an earlier day leaves out later events, and says so" with scenarios {
  expect relief(two_events, "--on 2027-01-05").stdout.contains("Nothing is outstanding.")
  earlier = relief(two_events, "--on 2027-01-04")
  expect earlier.exit_code == 0 and earlier.stdout.contains("Refugio   Istmo   tent     10\n")
  expect earlier.stderr
    == "relief: line 2 is after 2027-01-04, so the journal was followed only up to there\n"
}

test "with no day given, the day turns at midnight in Panama" with scenarios {
  on_machine(panama(), two_events, () => {
    midnight = Date { year: 2027, month: 6, day: 1 }.start_of_day() + 5h
    move_clock(midnight - Clock.now() - 1m)
    expect run_command("depot journal").stdout.starts_with("Borrowed relief stock on 2027-05-31\n")
    move_clock(2m)
    expect run_command("depot journal").stdout.starts_with("Borrowed relief stock on 2027-06-01\n")
  })
}

test "a refused event is named, and the rest are still followed" with scenarios {
  outcome = relief("{two_events.lines()[0]}\n{two_events}", "--on 2027-01-05")
  expect outcome.exit_code == 1 and outcome.stdout.contains("Nothing is outstanding.")
  expect outcome.stderr == "relief: line 2 is refused: the id L1 is already used\n"
}

test "input that can't be read gives no report" with scenarios {
  on_machine(panama(), two_events, () => {
    expect run_command("depot x")
      == CommandResult { exit_code: 2, stderr: "relief: \"x\": no such file or folder\n" }

    for (arguments, message) in [
      ("x journal", "no such file"),
      ("journal journal", "the depot's rules"),
      ("depot depot", "line 1 of the journal"),
      ("depot journal --on 2027-02-30", "--on"),
      ("depot journal --rings --history", "can't be used together"),
    ] {
      outcome = run_command(arguments)
      expect outcome.exit_code == 2 and outcome.stdout == "" and outcome.stderr.contains(message)
    }
  })
}

test "a reader that goes away ends the tool with 141" with scenarios {
  on_machine(panama(), two_events, () => {
    process = start_command("depot journal --on 2027-01-05")
    process.close_output()
    expect process.wait_for_exit(1m) == 141
  })
}

test "a mistyped recall gets a warning, with or without the history" with scenarios {
  mistyped = `
    {"date":"2026-06-01","type":"loan","id":"L1","lender":"Istmo","borrower":"Refugio","item":"blanket","units":2000}
    {"date":"2026-08-20","type":"shipment","id":"S1","loan":"L1","item":"blanket","units":2000,"lot":"TB-7","expires":"2031-01-01"}
    {"date":"2026-08-21","type":"inspection","shipment":"S1","passed":2000}
    {"date":"2026-09-20","type":"recall","item":"blanket","lot":"TB7"}
    `

  corrected = `{"date":"2026-09-21","type":"recall","item":"blanket","lot":"tb-7"}`
  stderr = "relief: line 4 recalls lot TB7 of blanket, which no loan or shipment has had\n"
  summary = `
    Borrowed relief stock on 2026-10-01

    Nothing is outstanding.

    Borrowing limits
      agency   stage     limit  owes  may borrow
      Istmo    on time  100000     0      100000
      Refugio  on time  100000     0      100000

    `

  history = `
    2026-06-01  line 1: loan L1 is granted, due 2026-08-30
    2026-08-20  line 2: shipment S1 awaits inspection
    2026-08-21  line 3: shipment S1 is good: it settles 2000, with 0 to spare
    2026-09-20  line 4: the recall reopens nothing, as no loan or shipment has had that lot
    2026-09-21  line 5: the recall reopens 2000 of loan L1

    `

  expect relief(mistyped, "--on 2026-10-01", panama(agencies: 2))
    == CommandResult { stdout: summary, stderr }
  expect relief("{mistyped}\n{corrected}", "--on 2026-10-01 --history")
    == CommandResult { stdout: history, stderr }
}

test "only a loan or a shipment that was taken makes its item's lot a seen one" with scenarios {
  journal = `
    {"date":"2026-01-05","type":"loan","id":"L1","lender":"Istmo","borrower":"Refugio","item":"tent","units":20,"lot":"FT-1"}
    {"date":"2026-02-01","type":"shipment","id":"S1","loan":"L1","item":"tent","units":5,"lot":"FT-2","expires":"2031-01-01"}
    {"date":"2026-02-01","type":"shipment","id":"S2","loan":"L9","item":"tent","units":5,"lot":"FT-3","expires":"2031-01-01"}
    {"date":"2026-02-02","type":"recall","item":"tent","lot":"FT-1"}
    {"date":"2026-02-02","type":"recall","item":"tent","lot":"ft-2"}
    {"date":"2026-02-02","type":"recall","item":"blanket","lot":"FT-2"}
    {"date":"2026-02-02","type":"recall","item":"tent","lot":"FT-3"}
    {"date":"2026-02-03","type":"recall","item":"tent","lot":"FT-3"}
    {"date":"2026-02-04","type":"shipment","id":"S2","loan":"L1","item":"tent","units":5,"lot":"FT-3","expires":"2031-01-01"}
    {"date":"2026-02-05","type":"recall","item":"tent","lot":"FT-3"}
    `

  stdout = `
    2026-01-05  line 1: loan L1 is granted, due 2026-04-05
    2026-02-01  line 2: shipment S1 awaits inspection
    2026-02-01  line 3: refused: there's no loan L9
    2026-02-02  line 4: the recall reopens nothing; Refugio holds 20 from loan L1
    2026-02-02  line 5: the recall reopens nothing
    2026-02-02  line 6: the recall reopens nothing, as no loan or shipment has had that lot
    2026-02-02  line 7: the recall reopens nothing, as no loan or shipment has had that lot
    2026-02-03  line 8: the recall reopens nothing, as no loan or shipment has had that lot
    2026-02-04  line 9: shipment S2 is from a recalled lot
    2026-02-05  line 10: the recall reopens nothing

    `

  stderr = `
    relief: line 3 is refused: there's no loan L9
    relief: line 6 recalls lot FT-2 of blanket, which no loan or shipment has had
    relief: line 7 recalls lot FT-3 of tent, which no loan or shipment has had
    relief: line 8 recalls lot FT-3 of tent, which no loan or shipment has had

    `

  expect relief(journal, "--on 2026-03-01 --history")
    == CommandResult { exit_code: 1, stdout, stderr }
}

test "an offer lapses with its debt, and a recall doesn't bring it back" with scenarios {
  settled = `
    {"date":"2026-01-05","type":"loan","id":"L1","lender":"Istmo","borrower":"Refugio","item":"tent","units":20}
    {"date":"2026-01-06","type":"loan","id":"L2","lender":"Refugio","borrower":"Istmo","item":"tent","units":20}
    {"date":"2026-01-10","type":"offset","id":"O1","by":"Istmo","loan":"L1","units":20,"against":"L2","against_units":20}
    {"date":"2026-02-01","type":"shipment","id":"S1","loan":"L1","item":"tent","units":20,"lot":"FT-9","expires":"2031-01-01"}
    {"date":"2026-02-02","type":"inspection","shipment":"S1","passed":20}
    `

  reopened = `
    {"date":"2026-08-01","type":"recall","item":"tent","lot":"FT-9"}
    {"date":"2026-08-02","type":"consent","offset":"O1","by":"Refugio"}
    {"date":"2026-08-03","type":"offset","id":"O1","by":"Refugio","loan":"L1","units":20,"against":"L2","against_units":20}
    {"date":"2026-08-03","type":"offset","id":"O2","by":"Refugio","loan":"L1","units":20,"against":"L2","against_units":20}
    {"date":"2026-08-04","type":"consent","offset":"O2","by":"Istmo"}
    `

  summary = `
    Borrowed relief stock on 2026-03-01

    Outstanding goods
      borrower  lender   item  units
      Istmo     Refugio  tent     20

    Open loans
      loan  borrower  lender   item  due         stage    lent  replaced  offset  forgiven  owed
      L2    Istmo     Refugio  tent  2026-04-06  on time    20         0       0         0    20

    Borrowing limits
      agency   stage     limit  owes  may borrow
      Istmo    on time  100000  8000       92000
      Refugio  on time  100000     0      100000

    `

  history = `
    2026-01-05  line 1: loan L1 is granted, due 2026-04-05
    2026-01-06  line 2: loan L2 is granted, due 2026-04-06
    2026-01-10  line 3: offset O1 awaits the consent of Refugio
    2026-02-01  line 4: shipment S1 awaits inspection
    2026-02-02  line 5: shipment S1 is good: it settles 20, with 0 to spare; offset O1 lapses
    2026-08-01  line 6: the recall reopens 20 of loan L1
    2026-08-02  line 7: refused: the offset has lapsed
    2026-08-03  line 8: refused: the id O1 is already used
    2026-08-03  line 9: offset O2 awaits the consent of Istmo
    2026-08-04  line 10: offset O2 is agreed

    `

  stderr = `
    relief: line 7 is refused: the offset has lapsed
    relief: line 8 is refused: the id O1 is already used

    `

  expect relief(settled, "--on 2026-03-01", panama(agencies: 2))
    == CommandResult { stdout: summary }
  expect relief("{settled}\n{reopened}", "--on 2026-09-01 --history")
    == CommandResult { exit_code: 1, stdout: history, stderr }
}

test "an offer lapses once, when it's one unit short, and can still be withdrawn" with scenarios {
  journal = `
    {"date":"2026-01-05","type":"loan","id":"L1","lender":"Istmo","borrower":"Refugio","item":"tent","units":20}
    {"date":"2026-01-06","type":"loan","id":"L2","lender":"Refugio","borrower":"Istmo","item":"tent","units":20}
    {"date":"2026-01-10","type":"offset","id":"O1","by":"Istmo","loan":"L1","units":15,"against":"L2","against_units":15}
    {"date":"2026-01-11","type":"forgive","loan":"L2","by":"Refugio","units":5}
    {"date":"2026-01-12","type":"forgive","loan":"L2","by":"Refugio","units":1}
    {"date":"2026-01-13","type":"forgive","loan":"L2","by":"Refugio","units":1}
    {"date":"2026-01-14","type":"withdraw","offset":"O1","by":"Istmo"}
    `

  stdout = `
    2026-01-05  line 1: loan L1 is granted, due 2026-04-05
    2026-01-06  line 2: loan L2 is granted, due 2026-04-06
    2026-01-10  line 3: offset O1 awaits the consent of Refugio
    2026-01-11  line 4: loan L2 has 15 outstanding after forgiveness
    2026-01-12  line 5: loan L2 has 14 outstanding after forgiveness; offset O1 lapses
    2026-01-13  line 6: loan L2 has 13 outstanding after forgiveness
    2026-01-14  line 7: offset O1 is withdrawn

    `

  expect relief(journal, "--on 2026-02-01 --history") == CommandResult { stdout }
}

test "offers lapse in the order they were made, but not the one that's agreed" with scenarios {
  journal = `
    {"date":"2026-01-05","type":"loan","id":"L1","lender":"Istmo","borrower":"Refugio","item":"tent","units":20}
    {"date":"2026-01-06","type":"loan","id":"L2","lender":"Refugio","borrower":"Istmo","item":"tent","units":20}
    {"date":"2026-01-10","type":"offset","id":"O9","by":"Istmo","loan":"L1","units":12,"against":"L2","against_units":12}
    {"date":"2026-01-10","type":"offset","id":"O5","by":"Istmo","loan":"L1","units":8,"against":"L2","against_units":8}
    {"date":"2026-01-11","type":"offset","id":"O2","by":"Refugio","loan":"L2","units":9,"against":"L1","against_units":9}
    {"date":"2026-01-11","type":"offset","id":"O7","by":"Istmo","loan":"L1","units":12,"against":"L2","against_units":12}
    {"date":"2026-01-12","type":"consent","offset":"O7","by":"Refugio"}
    {"date":"2026-02-01","type":"shipment","id":"S1","loan":"L1","item":"tent","units":3,"lot":"FT-4","expires":"2026-12-01"}
    {"date":"2026-02-02","type":"inspection","shipment":"S1","passed":3}
    {"date":"2026-02-03","type":"accept","shipment":"S1","by":"Istmo"}
    `

  stdout = `
    2026-01-05  line 1: loan L1 is granted, due 2026-04-05
    2026-01-06  line 2: loan L2 is granted, due 2026-04-06
    2026-01-10  line 3: offset O9 awaits the consent of Refugio
    2026-01-10  line 4: offset O5 awaits the consent of Refugio
    2026-01-11  line 5: offset O2 awaits the consent of Istmo
    2026-01-11  line 6: offset O7 awaits the consent of Refugio
    2026-01-12  line 7: offset O7 is agreed; offset O9 lapses; offset O2 lapses
    2026-02-01  line 8: shipment S1 awaits inspection
    2026-02-02  line 9: shipment S1 has too little shelf life
    2026-02-03  line 10: shipment S1 is accepted despite its shelf life: it settles 3, with 0 to spare; offset O5 lapses

    `

  expect relief(journal, "--on 2026-03-01 --history") == CommandResult { stdout }
}

// A fourth agency, and blankets that can replace tents but still can't be in a ring with them.
fn ring_depot() -> Depot { panama(agencies: 4, rows: [row(1, "tent", 50, "blanket")]) }

test "a ring lifts no suspension until its last consent" with scenarios {
  journal = `
    {"date":"2026-06-01","type":"loan","id":"L1","lender":"Istmo","borrower":"Refugio","item":"tent","units":50}
    {"date":"2026-06-01","type":"loan","id":"L2","lender":"Darien","borrower":"Istmo","item":"tent","units":40}
    {"date":"2026-06-01","type":"loan","id":"L3","lender":"Refugio","borrower":"Darien","item":"tent","units":50}
    {"date":"2026-10-01","type":"ring","id":"R1","by":"Istmo","loans":["L1","L2","L3"],"units":40}
    {"date":"2026-10-01","type":"consent","offset":"R1","by":"Darien"}
    {"date":"2026-10-01","type":"consent","offset":"R1","by":"Darien"}
    {"date":"2026-10-01","type":"consent","offset":"R1","by":"Istmo"}
    {"date":"2026-10-01","type":"consent","offset":"R1","by":"Azuero"}
    {"date":"2026-10-01","type":"loan","id":"L4","lender":"Azuero","borrower":"Istmo","item":"tent","units":5}
    {"date":"2026-10-01","type":"consent","offset":"R1","by":"Refugio"}
    {"date":"2026-10-01","type":"loan","id":"L4","lender":"Azuero","borrower":"Istmo","item":"tent","units":5}
    {"date":"2026-10-01","type":"consent","offset":"R1","by":"Refugio"}
    `

  stdout = `
    2026-06-01  line 1: loan L1 is granted, due 2026-08-30
    2026-06-01  line 2: loan L2 is granted, due 2026-08-30
    2026-06-01  line 3: loan L3 is granted, due 2026-08-30
    2026-10-01  line 4: offset R1 awaits the consent of Refugio, Darien
    2026-10-01  line 5: offset R1 awaits the consent of Refugio
    2026-10-01  line 6: refused: Darien has already consented
    2026-10-01  line 7: refused: Istmo has already consented
    2026-10-01  line 8: refused: Azuero isn't a party to those loans
    2026-10-01  line 9: refused: Istmo is suspended
    2026-10-01  line 10: offset R1 is agreed
    2026-10-01  line 11: loan L4 is granted, due 2026-12-30
    2026-10-01  line 12: refused: the offset is already agreed

    `

  expect relief(journal, "--on 2026-10-01 --history", ring_depot()) == history_with_refusals(stdout)
}

test "the report says who's left to consent to a ring, which may have an onward loan"
    with scenarios {
  journal = `
    {"date":"2026-06-01","type":"loan","id":"L1","lender":"Istmo","borrower":"Refugio","item":"tent","units":50}
    {"date":"2026-06-01","type":"onward","id":"L2","source":"L1","borrower":"Darien","units":30}
    {"date":"2026-06-01","type":"loan","id":"L3","lender":"Darien","borrower":"Istmo","item":"tent","units":45}
    {"date":"2026-06-20","type":"ring","id":"R1","by":"Refugio","loans":["L1","L3","L2"],"units":20}
    {"date":"2026-06-20","type":"ring","id":"R2","by":"Darien","loans":["L1","L3","L2"],"units":10}
    {"date":"2026-06-20","type":"consent","offset":"R2","by":"Istmo"}
    {"date":"2026-06-20","type":"consent","offset":"R1","by":"Darien"}
    {"date":"2026-06-20","type":"consent","offset":"R1","by":"Istmo"}
    {"date":"2026-06-20","type":"ring","id":"R3","by":"Istmo","loans":["L2","L1","L3"],"units":5}
    `

  stdout = `
    Borrowed relief stock on 2026-07-01

    Outstanding goods
      borrower  lender   item  units
      Darien    Refugio  tent     10
      Istmo     Darien   tent     25
      Refugio   Istmo    tent     30

    Open loans
      loan  borrower  lender   item  due         stage    lent  replaced  offset  forgiven  owed
      L1    Refugio   Istmo    tent  2026-08-30  on time    50         0      20         0    30  30 lent onward
      L2    Darien    Refugio  tent  2026-08-30  on time    30         0      20         0    10  from L1
      L3    Istmo     Darien   tent  2026-08-30  on time    45         0      20         0    25

    Waiting for a decision
      offset R2 awaits the consent of Refugio
      offset R3 awaits the consent of Darien, Refugio

    Borrowing limits
      agency   stage     limit   owes  may borrow
      Istmo    on time  100000  10000       90000
      Refugio  on time  100000  12000       88000
      Darien   on time  100000   4000       96000
      Azuero   on time  100000      0      100000

    `

  expect relief(journal, "--on 2026-07-01", ring_depot()) == CommandResult { stdout }
}

test "a ring is refused for the first of its faults, and shares its id with offsets"
    with scenarios {
  journal = `
    {"date":"2026-06-01","type":"loan","id":"L1","lender":"Istmo","borrower":"Refugio","item":"tent","units":50}
    {"date":"2026-06-01","type":"loan","id":"L2","lender":"Darien","borrower":"Istmo","item":"tent","units":40}
    {"date":"2026-06-01","type":"loan","id":"L3","lender":"Refugio","borrower":"Darien","item":"tent","units":30}
    {"date":"2026-06-01","type":"loan","id":"L4","lender":"Refugio","borrower":"Istmo","item":"tent","units":10}
    {"date":"2026-06-01","type":"loan","id":"L5","lender":"Refugio","borrower":"Darien","item":"blanket","units":500}
    {"date":"2026-06-01","type":"loan","id":"L6","lender":"Istmo","borrower":"Darien","item":"tent","units":10}
    {"date":"2026-10-01","type":"offset","id":"O1","by":"Refugio","loan":"L1","units":5,"against":"L4","against_units":5}
    {"date":"2026-10-01","type":"ring","id":"O1","by":"Refugio","loans":["L1","L9"],"units":5}
    {"date":"2026-10-01","type":"ring","id":"R1","by":"Refugio","loans":["L9","L8"],"units":5}
    {"date":"2026-10-01","type":"ring","id":"R1","by":"Refugio","loans":[],"units":5}
    {"date":"2026-10-01","type":"ring","id":"R1","by":"Refugio","loans":["L1","L4"],"units":5}
    {"date":"2026-10-01","type":"ring","id":"R1","by":"Azuero","loans":["L1","L3","L2"],"units":5}
    {"date":"2026-10-01","type":"ring","id":"R1","by":"Refugio","loans":["L1","L2","L5"],"units":5}
    {"date":"2026-10-01","type":"ring","id":"R1","by":"Refugio","loans":["L1","L2","L6","L4"],"units":5}
    {"date":"2026-10-01","type":"ring","id":"R1","by":"Azuero","loans":["L1","L2","L3"],"units":99}
    {"date":"2026-10-01","type":"ring","id":"R1","by":"Refugio","loans":["L1","L2","L3"],"units":41}
    {"date":"2026-10-01","type":"ring","id":"R1","by":"Refugio","loans":["L3","L1","L2"],"units":30}
    {"date":"2026-10-01","type":"offset","id":"R1","by":"Refugio","loan":"L1","units":5,"against":"L4","against_units":5}
    `

  stdout = `
    2026-06-01  line 1: loan L1 is granted, due 2026-08-30
    2026-06-01  line 2: loan L2 is granted, due 2026-08-30
    2026-06-01  line 3: loan L3 is granted, due 2026-08-30
    2026-06-01  line 4: loan L4 is granted, due 2026-08-30
    2026-06-01  line 5: loan L5 is granted, due 2026-08-30
    2026-06-01  line 6: loan L6 is granted, due 2026-08-30
    2026-10-01  line 7: offset O1 awaits the consent of Istmo
    2026-10-01  line 8: refused: the id O1 is already used
    2026-10-01  line 9: refused: there's no loan L9
    2026-10-01  line 10: refused: those loans aren't a ring of one item
    2026-10-01  line 11: refused: those loans aren't a ring of one item
    2026-10-01  line 12: refused: those loans aren't a ring of one item
    2026-10-01  line 13: refused: those loans aren't a ring of one item
    2026-10-01  line 14: refused: those loans aren't a ring of one item
    2026-10-01  line 15: refused: Azuero isn't a party to those loans
    2026-10-01  line 16: refused: loan L2 has only 40 outstanding
    2026-10-01  line 17: offset R1 awaits the consent of Darien, Istmo
    2026-10-01  line 18: refused: the id R1 is already used

    `

  expect relief(journal, "--on 2026-10-01 --history", ring_depot()) == history_with_refusals(stdout)
}

test "rings lapse, and are withdrawn, along with two-way offers" with scenarios {
  journal = `
    {"date":"2026-06-01","type":"loan","id":"L1","lender":"Istmo","borrower":"Refugio","item":"tent","units":50}
    {"date":"2026-06-01","type":"loan","id":"L2","lender":"Darien","borrower":"Istmo","item":"tent","units":50}
    {"date":"2026-06-01","type":"loan","id":"L3","lender":"Refugio","borrower":"Darien","item":"tent","units":50}
    {"date":"2026-06-01","type":"loan","id":"L4","lender":"Refugio","borrower":"Istmo","item":"tent","units":50}
    {"date":"2026-10-01","type":"ring","id":"R1","by":"Refugio","loans":["L1","L2","L3"],"units":45}
    {"date":"2026-10-01","type":"offset","id":"O1","by":"Refugio","loan":"L1","units":41,"against":"L4","against_units":41}
    {"date":"2026-10-01","type":"ring","id":"R2","by":"Refugio","loans":["L1","L2","L3"],"units":40}
    {"date":"2026-10-01","type":"ring","id":"R3","by":"Refugio","loans":["L1","L2","L3"],"units":10}
    {"date":"2026-10-01","type":"consent","offset":"R2","by":"Istmo"}
    {"date":"2026-10-01","type":"consent","offset":"R3","by":"Istmo"}
    {"date":"2026-10-01","type":"consent","offset":"R3","by":"Darien"}
    {"date":"2026-10-01","type":"shipment","id":"S1","loan":"L2","item":"tent","units":1,"lot":"T-1","expires":"2031-01-01"}
    {"date":"2026-10-01","type":"inspection","shipment":"S1","passed":1}
    {"date":"2026-10-01","type":"recall","item":"tent","lot":"T-1"}
    {"date":"2026-10-01","type":"consent","offset":"R2","by":"Darien"}
    {"date":"2026-10-01","type":"withdraw","offset":"R2","by":"Darien"}
    {"date":"2026-10-01","type":"ring","id":"R4","by":"Refugio","loans":["L1","L2","L3"],"units":40}
    {"date":"2026-10-01","type":"consent","offset":"R4","by":"Darien"}
    {"date":"2026-10-01","type":"withdraw","offset":"R4","by":"Azuero"}
    {"date":"2026-10-01","type":"withdraw","offset":"R4","by":"Darien"}
    {"date":"2026-10-01","type":"consent","offset":"R4","by":"Istmo"}
    `

  stdout = `
    2026-06-01  line 1: loan L1 is granted, due 2026-08-30
    2026-06-01  line 2: loan L2 is granted, due 2026-08-30
    2026-06-01  line 3: loan L3 is granted, due 2026-08-30
    2026-06-01  line 4: loan L4 is granted, due 2026-08-30
    2026-10-01  line 5: offset R1 awaits the consent of Istmo, Darien
    2026-10-01  line 6: offset O1 awaits the consent of Istmo
    2026-10-01  line 7: offset R2 awaits the consent of Istmo, Darien
    2026-10-01  line 8: offset R3 awaits the consent of Istmo, Darien
    2026-10-01  line 9: offset R2 awaits the consent of Darien
    2026-10-01  line 10: offset R3 awaits the consent of Darien
    2026-10-01  line 11: offset R3 is agreed; offset R1 lapses; offset O1 lapses
    2026-10-01  line 12: shipment S1 awaits inspection
    2026-10-01  line 13: shipment S1 is good: it settles 1, with 0 to spare; offset R2 lapses
    2026-10-01  line 14: the recall reopens 1 of loan L2
    2026-10-01  line 15: refused: the offset has lapsed
    2026-10-01  line 16: offset R2 is withdrawn
    2026-10-01  line 17: offset R4 awaits the consent of Istmo, Darien
    2026-10-01  line 18: offset R4 awaits the consent of Istmo
    2026-10-01  line 19: refused: Azuero isn't a party to those loans
    2026-10-01  line 20: offset R4 is withdrawn
    2026-10-01  line 21: refused: the offset is already withdrawn

    `

  expect relief(journal, "--on 2026-10-01 --history", ring_depot()) == history_with_refusals(stdout)
}

test "a ring clears the units that are due soonest" with scenarios {
  journal = `
    {"date":"2026-06-01","type":"loan","id":"L1","lender":"Istmo","borrower":"Refugio","item":"tent","units":50}
    {"date":"2026-06-01","type":"loan","id":"L2","lender":"Darien","borrower":"Istmo","item":"tent","units":30}
    {"date":"2026-06-01","type":"loan","id":"L3","lender":"Azuero","borrower":"Darien","item":"tent","units":30}
    {"date":"2026-06-01","type":"loan","id":"L4","lender":"Refugio","borrower":"Azuero","item":"tent","units":30}
    {"date":"2026-08-01","type":"shipment","id":"S1","loan":"L1","item":"tent","units":20,"lot":"T-1","expires":"2031-01-01"}
    {"date":"2026-08-02","type":"inspection","shipment":"S1","passed":20}
    {"date":"2026-09-25","type":"recall","item":"tent","lot":"T-1"}
    {"date":"2026-10-01","type":"ring","id":"R1","by":"Azuero","loans":["L1","L2","L3","L4"],"units":30}
    {"date":"2026-10-01","type":"consent","offset":"R1","by":"Darien"}
    {"date":"2026-10-01","type":"consent","offset":"R1","by":"Refugio"}
    {"date":"2026-10-01","type":"consent","offset":"R1","by":"Istmo"}
    `

  stdout = `
    Borrowed relief stock on 2026-10-01

    Outstanding goods
      borrower  lender  item  units
      Refugio   Istmo   tent     20

    Open loans
      loan  borrower  lender  item  due         stage    lent  replaced  offset  forgiven  owed
      L1    Refugio   Istmo   tent  2026-11-09  on time    50         0      30         0    20  20 recalled and due 2026-11-09

    Borrowing limits
      agency   stage     limit  owes  may borrow
      Istmo    on time  100000     0      100000
      Refugio  on time  100000  8000       92000
      Darien   on time  100000     0      100000
      Azuero   on time  100000     0      100000

    `

  expect relief(journal, "--on 2026-10-01", ring_depot()) == CommandResult { stdout }
}

test "the plan has each loan's shortest rings first, and ties go to the loans granted first"
    with scenarios {
  journal = `
    {"date":"2026-06-01","type":"loan","id":"L1","lender":"Istmo","borrower":"Refugio","item":"tent","units":50}
    {"date":"2026-06-01","type":"loan","id":"L2","lender":"Azuero","borrower":"Istmo","item":"tent","units":30}
    {"date":"2026-06-01","type":"loan","id":"L3","lender":"Darien","borrower":"Azuero","item":"tent","units":25}
    {"date":"2026-06-01","type":"loan","id":"L9","lender":"Darien","borrower":"Istmo","item":"tent","units":10}
    {"date":"2026-06-01","type":"loan","id":"L5","lender":"Darien","borrower":"Istmo","item":"tent","units":5}
    {"date":"2026-06-01","type":"loan","id":"L6","lender":"Refugio","borrower":"Darien","item":"tent","units":12}
    {"date":"2026-06-01","type":"loan","id":"L7","lender":"Refugio","borrower":"Darien","item":"tent","units":60}
    {"date":"2026-06-01","type":"loan","id":"L8","lender":"Refugio","borrower":"Istmo","item":"tent","units":50}
    {"date":"2026-06-01","type":"loan","id":"B1","lender":"Refugio","borrower":"Azuero","item":"blanket","units":300}
    {"date":"2026-06-01","type":"loan","id":"B2","lender":"Azuero","borrower":"Darien","item":"blanket","units":200}
    {"date":"2026-06-01","type":"loan","id":"B3","lender":"Darien","borrower":"Refugio","item":"blanket","units":250}
    {"date":"2026-10-01","type":"ring","id":"R1","by":"Refugio","loans":["L1","L9","L6"],"units":10}
    `

  stdout = `
    10 tent: loans L1, L9, L6 (Refugio, Istmo, Darien)
    2 tent: loans L1, L5, L6 (Refugio, Istmo, Darien)
    3 tent: loans L1, L5, L7 (Refugio, Istmo, Darien)
    25 tent: loans L1, L2, L3, L7 (Refugio, Istmo, Azuero, Darien)
    200 blanket: loans B1, B3, B2 (Azuero, Refugio, Darien)

    `

  expect relief(journal, "--on 2026-10-01 --rings", ring_depot()) == CommandResult { stdout }
}

test "a plan with no ring says so, and has the report's warnings and exit code" with scenarios {
  journal = `
    {"date":"2026-06-01","type":"loan","id":"L1","lender":"Istmo","borrower":"Refugio","item":"tent","units":50}
    {"date":"2026-06-01","type":"loan","id":"L2","lender":"Refugio","borrower":"Istmo","item":"tent","units":50}
    {"date":"2026-06-01","type":"loan","id":"L3","lender":"Darien","borrower":"Istmo","item":"tent","units":10}
    {"date":"2026-06-01","type":"loan","id":"L4","lender":"Refugio","borrower":"Darien","item":"blanket","units":500}
    {"date":"2026-06-01","type":"loan","id":"L5","lender":"Refugio","borrower":"Darien","item":"tent","units":10}
    {"date":"2026-10-01","type":"forgive","loan":"L5","by":"Refugio","units":10}
    {"date":"2026-10-01","type":"forgive","loan":"L3","by":"Istmo","units":1}
    `

  stdout = "No ring can be offset.\n"
  stderr = "relief: line 7 is refused: only Darien can do that\n"
  expect relief(journal, "--on 2026-10-01 --rings", ring_depot())
    == CommandResult { exit_code: 1, stdout, stderr }
}

test "each agency's advice has rings for what its two-way offsets leave" with scenarios {
  journal = `
    {"date":"2026-06-01","type":"loan","id":"L1","lender":"Istmo","borrower":"Refugio","item":"tent","units":30}
    {"date":"2026-06-01","type":"loan","id":"L2","lender":"Istmo","borrower":"Refugio","item":"tent","units":40}
    {"date":"2026-06-01","type":"loan","id":"L3","lender":"Darien","borrower":"Istmo","item":"tent","units":45}
    {"date":"2026-08-01","type":"loan","id":"L4","lender":"Refugio","borrower":"Darien","item":"tent","units":60}
    {"date":"2026-08-01","type":"loan","id":"L5","lender":"Refugio","borrower":"Istmo","item":"tent","units":10}
    `

  stdout = `
    Borrowed relief stock on 2026-10-01

    Outstanding goods
      borrower  lender   item  units
      Darien    Refugio  tent     60
      Istmo     Darien   tent     45
      Istmo     Refugio  tent     10
      Refugio   Istmo    tent     70

    Open loans
      loan  borrower  lender   item  due         stage      lent  replaced  offset  forgiven  owed
      L1    Refugio   Istmo    tent  2026-08-30  suspended    30         0       0         0    30
      L2    Refugio   Istmo    tent  2026-08-30  suspended    40         0       0         0    40
      L3    Istmo     Darien   tent  2026-08-30  suspended    45         0       0         0    45
      L4    Darien    Refugio  tent  2026-10-30  on time      60         0       0         0    60
      L5    Istmo     Refugio  tent  2026-10-30  on time      10         0       0         0    10

    Borrowing limits
      agency   stage       limit   owes  may borrow
      Istmo    suspended       0  22000           0
      Refugio  suspended       0  28000           0
      Darien   on time    100000  24000       76000
      Azuero   on time    100000      0      100000

    To lift the suspension of Istmo
      Clear 45 tent of loan L3, by any mix of:
        shipping 45 tent, with 730 days of shelf life at inspection
        shipping 2250 blanket, with 730 days of shelf life at inspection
        offsetting 30 round the ring L3, L4, L1
        offsetting 15 round the ring L3, L4, L2
        forgiveness from Darien

    To lift the suspension of Refugio
      Clear 30 tent of loan L1, by any mix of:
        shipping 30 tent, with 730 days of shelf life at inspection
        shipping 1500 blanket, with 730 days of shelf life at inspection
        offsetting 10 against 10 of loan L5
        offsetting 20 round the ring L1, L3, L4
        forgiveness from Istmo
      Clear 40 tent of loan L2, by any mix of:
        shipping 40 tent, with 730 days of shelf life at inspection
        shipping 2000 blanket, with 730 days of shelf life at inspection
        offsetting 25 round the ring L2, L3, L4
        forgiveness from Istmo

    `

  expect relief(journal, "--on 2026-10-01", ring_depot()) == CommandResult { stdout }
}

test "goods that are handed back come off the debt, and can't be lent onward" with scenarios {
  journal = `
    {"date":"2026-06-01","type":"loan","id":"L1","lender":"Istmo","borrower":"Refugio","item":"tent","units":50,"lot":"T-1"}
    {"date":"2026-06-10","type":"hand_back","loan":"L1","by":"Istmo","units":30}
    {"date":"2026-06-10","type":"onward","id":"L2","source":"L1","borrower":"Darien","units":21}
    {"date":"2026-06-10","type":"hand_back","loan":"L1","by":"Istmo","units":20}
    {"date":"2026-06-10","type":"hand_back","loan":"L1","by":"Istmo","units":1}
    `

  stdout = `
    2026-06-01  line 1: loan L1 is granted, due 2026-08-30
    2026-06-10  line 2: loan L1 has 20 outstanding after the hand-back
    2026-06-10  line 3: refused: loan L1 has only 20 left to lend onward
    2026-06-10  line 4: loan L1 has 0 outstanding after the hand-back
    2026-06-10  line 5: refused: loan L1 has only 0 outstanding

    `

  expect relief(journal, "--on 2026-10-01 --history") == history_with_refusals(stdout)
}

test "a hand-back's refusals come in order" with scenarios {
  journal = `
    {"date":"2026-06-01","type":"loan","id":"L1","lender":"Istmo","borrower":"Refugio","item":"tent","units":50,"lot":"T-1"}
    {"date":"2026-06-01","type":"onward","id":"L2","source":"L1","borrower":"Darien","units":40}
    {"date":"2026-06-10","type":"forgive","loan":"L1","by":"Istmo","units":30}
    {"date":"2026-06-10","type":"hand_back","loan":"L9","by":"Darien","units":99}
    {"date":"2026-06-10","type":"hand_back","loan":"L1","by":"Refugio","units":99}
    {"date":"2026-06-10","type":"hand_back","loan":"L2","by":"Istmo","units":5}
    {"date":"2026-06-10","type":"hand_back","loan":"L1","by":"Istmo","units":21}
    {"date":"2026-06-10","type":"hand_back","loan":"L1","by":"Istmo","units":11}
    {"date":"2026-06-10","type":"forgive","loan":"L2","by":"Refugio","units":40}
    {"date":"2026-06-10","type":"hand_back","loan":"L1","by":"Istmo","units":11}
    {"date":"2026-06-10","type":"hand_back","loan":"L1","by":"Istmo","units":10}
    `

  stdout = `
    2026-06-01  line 1: loan L1 is granted, due 2026-08-30
    2026-06-01  line 2: loan L2 is granted, due 2026-08-30
    2026-06-10  line 3: loan L1 has 20 outstanding after forgiveness
    2026-06-10  line 4: refused: there's no loan L9
    2026-06-10  line 5: refused: only Istmo can do that
    2026-06-10  line 6: refused: only Refugio can do that
    2026-06-10  line 7: refused: loan L1 has only 20 outstanding
    2026-06-10  line 8: refused: loan L1 has only 10 left to hand back
    2026-06-10  line 9: loan L2 has 0 outstanding after forgiveness
    2026-06-10  line 10: refused: loan L1 has only 10 left to hand back
    2026-06-10  line 11: loan L1 has 10 outstanding after the hand-back

    `

  expect relief(journal, "--on 2026-10-01 --history") == history_with_refusals(stdout)
}

test "goods handed back on an onward loan can be handed back or lent again" with scenarios {
  journal = `
    {"date":"2026-06-01","type":"loan","id":"L1","lender":"Istmo","borrower":"Refugio","item":"tent","units":50,"lot":"T-1"}
    {"date":"2026-06-01","type":"onward","id":"L2","source":"L1","borrower":"Darien","units":40}
    {"date":"2026-06-10","type":"hand_back","loan":"L2","by":"Refugio","units":25}
    {"date":"2026-06-10","type":"onward","id":"L3","source":"L1","borrower":"Darien","units":36}
    {"date":"2026-06-10","type":"onward","id":"L3","source":"L1","borrower":"Darien","units":20}
    {"date":"2026-06-10","type":"hand_back","loan":"L1","by":"Istmo","units":16}
    {"date":"2026-06-10","type":"hand_back","loan":"L1","by":"Istmo","units":15}
    {"date":"2026-06-10","type":"hand_back","loan":"L2","by":"Refugio","units":15}
    {"date":"2026-06-10","type":"hand_back","loan":"L3","by":"Refugio","units":20}
    {"date":"2026-06-10","type":"hand_back","loan":"L1","by":"Istmo","units":35}
    `

  stdout = `
    2026-06-01  line 1: loan L1 is granted, due 2026-08-30
    2026-06-01  line 2: loan L2 is granted, due 2026-08-30
    2026-06-10  line 3: loan L2 has 15 outstanding after the hand-back
    2026-06-10  line 4: refused: loan L1 has only 35 left to lend onward
    2026-06-10  line 5: loan L3 is granted, due 2026-09-08
    2026-06-10  line 6: refused: loan L1 has only 15 left to hand back
    2026-06-10  line 7: loan L1 has 35 outstanding after the hand-back
    2026-06-10  line 8: loan L2 has 0 outstanding after the hand-back
    2026-06-10  line 9: loan L3 has 0 outstanding after the hand-back
    2026-06-10  line 10: loan L1 has 0 outstanding after the hand-back

    `

  expect relief(journal, "--on 2026-10-01 --history") == history_with_refusals(stdout)
}

test "the report counts a hand-back as replaced, and no longer as lent onward" with scenarios {
  journal = `
    {"date":"2026-06-01","type":"loan","id":"L1","lender":"Istmo","borrower":"Refugio","item":"tent","units":50,"lot":"T-1"}
    {"date":"2026-06-01","type":"onward","id":"L2","source":"L1","borrower":"Darien","units":40}
    {"date":"2026-06-10","type":"hand_back","loan":"L2","by":"Refugio","units":25}
    {"date":"2026-06-10","type":"hand_back","loan":"L1","by":"Istmo","units":30}
    `

  stdout = `
    Borrowed relief stock on 2026-10-01

    Outstanding goods
      borrower  lender   item  units
      Darien    Refugio  tent     15
      Refugio   Istmo    tent     20

    Open loans
      loan  borrower  lender   item  due         stage      lent  replaced  offset  forgiven  owed
      L1    Refugio   Istmo    tent  2026-08-30  suspended    50        30       0         0    20  15 lent onward
      L2    Darien    Refugio  tent  2026-08-30  suspended    40        25       0         0    15  from L1

    Borrowing limits
      agency   stage       limit  owes  may borrow
      Istmo    on time    100000     0      100000
      Refugio  suspended       0  8000           0
      Darien   suspended       0  6000           0

    To lift the suspension of Refugio
      Clear 20 tent of loan L1, by any mix of:
        shipping 20 tent, with 730 days of shelf life at inspection
        forgiveness from Istmo

    To lift the suspension of Darien
      Clear 15 tent of loan L2, by any mix of:
        shipping 15 tent, with 730 days of shelf life at inspection
        forgiveness from Refugio

    `

  expect relief(journal, "--on 2026-10-01", panama(rows: [])) == CommandResult { stdout }
}

test "a suspended agency can hand goods back, which lifts the suspension" with scenarios {
  journal = `
    {"date":"2026-06-01","type":"loan","id":"L1","lender":"Istmo","borrower":"Refugio","item":"tent","units":50}
    {"date":"2026-10-01","type":"loan","id":"L2","lender":"Darien","borrower":"Refugio","item":"tent","units":5}
    {"date":"2026-10-01","type":"hand_back","loan":"L1","by":"Istmo","units":49}
    {"date":"2026-10-01","type":"loan","id":"L2","lender":"Darien","borrower":"Refugio","item":"tent","units":5}
    {"date":"2026-10-01","type":"hand_back","loan":"L1","by":"Istmo","units":1}
    {"date":"2026-10-01","type":"loan","id":"L2","lender":"Darien","borrower":"Refugio","item":"tent","units":250}
    `

  stdout = `
    2026-06-01  line 1: loan L1 is granted, due 2026-08-30
    2026-10-01  line 2: refused: Refugio is suspended
    2026-10-01  line 3: loan L1 has 1 outstanding after the hand-back
    2026-10-01  line 4: refused: Refugio is suspended
    2026-10-01  line 5: loan L1 has 0 outstanding after the hand-back
    2026-10-01  line 6: loan L2 is granted, due 2026-12-30

    `

  expect relief(journal, "--on 2026-10-01 --history") == history_with_refusals(stdout)
}

test "a hand-back makes offers lapse" with scenarios {
  journal = `
    {"date":"2026-06-01","type":"loan","id":"L1","lender":"Istmo","borrower":"Refugio","item":"tent","units":50,"lot":"T-1"}
    {"date":"2026-06-01","type":"loan","id":"L2","lender":"Darien","borrower":"Istmo","item":"tent","units":40}
    {"date":"2026-06-01","type":"loan","id":"L3","lender":"Refugio","borrower":"Darien","item":"tent","units":40}
    {"date":"2026-06-01","type":"loan","id":"L4","lender":"Refugio","borrower":"Istmo","item":"tent","units":35}
    {"date":"2026-06-10","type":"ring","id":"R1","by":"Istmo","loans":["L1","L2","L3"],"units":30}
    {"date":"2026-06-10","type":"offset","id":"O1","by":"Refugio","loan":"L1","units":35,"against":"L4","against_units":35}
    {"date":"2026-06-10","type":"offset","id":"O2","by":"Refugio","loan":"L1","units":20,"against":"L4","against_units":20}
    {"date":"2026-06-10","type":"hand_back","loan":"L1","by":"Istmo","units":30}
    {"date":"2026-06-10","type":"consent","offset":"R1","by":"Darien"}
    {"date":"2026-06-10","type":"consent","offset":"O2","by":"Istmo"}
    `

  stdout = `
    2026-06-01  line 1: loan L1 is granted, due 2026-08-30
    2026-06-01  line 2: loan L2 is granted, due 2026-08-30
    2026-06-01  line 3: loan L3 is granted, due 2026-08-30
    2026-06-01  line 4: loan L4 is granted, due 2026-08-30
    2026-06-10  line 5: offset R1 awaits the consent of Refugio, Darien
    2026-06-10  line 6: offset O1 awaits the consent of Istmo
    2026-06-10  line 7: offset O2 awaits the consent of Istmo
    2026-06-10  line 8: loan L1 has 20 outstanding after the hand-back; offset R1 lapses; offset O1 lapses
    2026-06-10  line 9: refused: the offset has lapsed
    2026-06-10  line 10: offset O2 is agreed

    `

  expect relief(journal, "--on 2026-10-01 --history") == history_with_refusals(stdout)
}

test "a hand-back of no units can't be read" with scenarios {
  journal = `
    {"date":"2026-06-01","type":"loan","id":"L1","lender":"Istmo","borrower":"Refugio","item":"tent","units":50,"lot":"T-1"}
    {"date":"2026-06-10","type":"hand_back","loan":"L1","by":"Istmo","units":0}
    `

  outcome = relief(journal, "--on 2026-10-01")
  expect outcome.exit_code == 2 and outcome.stdout == "" and outcome.stderr.contains("units")
}

test "a shipment against a loan of another item gets one warning" with scenarios {
  journal = `
    {"date":"2026-06-01","type":"loan","id":"L1","lender":"Istmo","borrower":"Refugio","item":"tent","units":50}
    {"date":"2026-06-01","type":"loan","id":"L2","lender":"Istmo","borrower":"Refugio","item":"blanket","units":500}
    {"date":"2026-06-10","type":"shipment","id":"S1","loan":"L2","item":"tent","units":50,"lot":"N-1","expires":"2031-01-01"}
    {"date":"2026-06-10","type":"inspection","shipment":"S1","passed":50}
    `

  stdout = `
    Borrowed relief stock on 2026-07-01

    Outstanding goods
      borrower  lender  item     units
      Refugio   Istmo   blanket    500
      Refugio   Istmo   tent        50

    Open loans
      loan  borrower  lender  item     due         stage    lent  replaced  offset  forgiven  owed
      L1    Refugio   Istmo   tent     2026-08-30  on time    50         0       0         0    50
      L2    Refugio   Istmo   blanket  2026-08-30  on time   500         0       0         0   500

    Borrowing limits
      agency   stage     limit   owes  may borrow
      Istmo    on time  100000      0      100000
      Refugio  on time  100000  24000       76000
      Darien   on time  100000      0      100000

    `

  stderr = "relief: line 3 ships tent, which can't replace the blanket of loan L2\n"
  expect relief(journal, "--on 2026-07-01") == CommandResult { stdout, stderr }
}

test "the wrong item gets a warning even if its lot is recalled" with scenarios {
  journal = `
    {"date":"2026-06-01","type":"loan","id":"L1","lender":"Istmo","borrower":"Refugio","item":"tent","units":50}
    {"date":"2026-06-01","type":"loan","id":"L2","lender":"Istmo","borrower":"Refugio","item":"dome","units":30,"lot":"D-1"}
    {"date":"2026-06-10","type":"shipment","id":"S1","loan":"L1","item":"dome","units":30,"lot":"N-1","expires":"2031-01-01"}
    {"date":"2026-06-10","type":"shipment","id":"S0","loan":"L1","item":"tent","units":5,"lot":"T-9","expires":"2031-01-01"}
    {"date":"2026-06-10","type":"recall","item":"tent","lot":"T-9"}
    {"date":"2026-06-10","type":"shipment","id":"S2","loan":"L2","item":"tent","units":20,"lot":"T-9","expires":"2031-01-01"}
    `

  stdout = `
    2026-06-01  line 1: loan L1 is granted, due 2026-08-30
    2026-06-01  line 2: loan L2 is granted, due 2026-08-30
    2026-06-10  line 3: shipment S1 awaits inspection
    2026-06-10  line 4: shipment S0 awaits inspection
    2026-06-10  line 5: the recall reopens nothing
    2026-06-10  line 6: shipment S2 is from a recalled lot

    `

  stderr = "relief: line 6 ships tent, which can't replace the dome of loan L2\n"
  expect relief(journal, "--on 2026-10-01 --history") == CommandResult { stdout, stderr }
}

test "each slip in a journal gets one warning, which changes nothing else" (seed: u64)
    with scenarios {
  set_time_limit(120s)
  journal = random_journal(seed)
  today = day(journal.last_day)
  for option in ["", " --history", " --rings"] {
    outcome = relief(journal.text, "--on {today}{option}", sample_depot())
    warnings = outcome.stderr.lines().filter(line => not line.contains(" is refused: "))
    expect warnings.join("\n") == journal.warnings.join("\n")
    expect outcome.exit_code == if journal.any_refused { 1 } else { 0 }
    if option == "" { expect outcome.stdout == report(journal.ledger, today) }
  }
}

test "a hand-back that's entered twice counts twice, with a warning" with scenarios {
  journal = `
    {"date":"2026-06-01","type":"loan","id":"L1","lender":"Istmo","borrower":"Refugio","item":"tent","units":70}
    {"date":"2026-06-10","type":"hand_back","loan":"L1","by":"Istmo","units":20}
    {"date":"2026-06-10","type":"forgive","loan":"L1","by":"Istmo","units":20}
    {"date":"2026-06-10","type":"hand_back","loan":"L1","by":"Istmo","units":20}
    {"date":"2026-06-10","type":"hand_back","loan":"L1","by":"Istmo","units":20}
    {"date":"2026-06-11","type":"hand_back","loan":"L1","by":"Istmo","units":5}
    `

  stdout = `
    2026-06-01  line 1: loan L1 is granted, due 2026-08-30
    2026-06-10  line 2: loan L1 has 50 outstanding after the hand-back
    2026-06-10  line 3: loan L1 has 30 outstanding after forgiveness
    2026-06-10  line 4: loan L1 has 10 outstanding after the hand-back
    2026-06-10  line 5: refused: loan L1 has only 10 outstanding
    2026-06-11  line 6: loan L1 has 5 outstanding after the hand-back

    `

  stderr = `
    relief: line 4 repeats line 2
    relief: line 5 is refused: loan L1 has only 10 outstanding

    `

  expect relief(journal, "--on 2026-10-01 --history")
    == CommandResult { exit_code: 1, stdout, stderr }
}

test "a repeat is never of a refused line, or of another day's" with scenarios {
  journal = `
    {"date":"2026-06-01","type":"loan","id":"L1","lender":"Istmo","borrower":"Refugio","item":"tent","units":50}
    {"date":"2026-06-10","type":"forgive","loan":"L1","by":"Refugio","units":10}
    {"date":"2026-06-10","type":"forgive","loan":"L1","by":"Istmo","units":10}
    {"date":"2026-06-10","type":"forgive","loan":"L1","by":"Istmo","units":10}
    {"date":"2026-06-11","type":"forgive","loan":"L1","by":"Istmo","units":10}
    `

  stdout = "No ring can be offset.\n"
  stderr = `
    relief: line 2 is refused: only Istmo can do that
    relief: line 4 repeats line 3

    `

  expect relief(journal, "--on 2026-10-01 --rings")
    == CommandResult { exit_code: 1, stdout, stderr }
}

test "each repeat names the first such line, however it's spelled" with scenarios {
  journal = `
    {"date":"2026-06-01","type":"loan","id":"L1","lender":"Istmo","borrower":"Refugio","item":"tent","units":50}
    {"date":"2026-06-01","type":"loan","id":"L2","lender":"Istmo","borrower":"Refugio","item":"tent","units":50}
    {"date":"2026-06-10","type":"forgive","loan":"L1","by":"Istmo","units":10}
    {"date":"2026-06-10","type":"forgive","loan":"L2","by":"Istmo","units":10}
    {"date":"2026-06-10","type":"forgive","loan":"L1","by":"Istmo","units":9}

    {"type": "forgive", "units": 10, "by": "Istmo", "loan": "L1", "date": "2026-06-10"}
    {"date":"2026-06-10","type":"forgive","loan":"L1","by":"Istmo","units":10}
    `

  stdout = "No ring can be offset.\n"
  stderr = "relief: line 7 repeats line 3\nrelief: line 8 repeats line 3\n"
  expect relief(journal, "--on 2026-10-01 --rings") == CommandResult { stdout, stderr }
}

test "a recall names each borrower that holds the lot, even on a settled loan" with scenarios {
  journal = `
    {"date":"2026-06-01","type":"loan","id":"L1","lender":"Istmo","borrower":"Refugio","item":"tent","units":50,"lot":"T-1"}
    {"date":"2026-06-01","type":"loan","id":"L2","lender":"Istmo","borrower":"Darien","item":"tent","units":10,"lot":"T-1"}
    {"date":"2026-06-01","type":"loan","id":"L3","lender":"Istmo","borrower":"Darien","item":"tent","units":5,"lot":"T-2"}
    {"date":"2026-06-10","type":"onward","id":"L4","source":"L1","borrower":"Darien","units":20}
    {"date":"2026-06-10","type":"hand_back","loan":"L2","by":"Istmo","units":10}
    {"date":"2026-06-10","type":"shipment","id":"S1","loan":"L1","item":"tent","units":50,"lot":"N-1","expires":"2031-01-01"}
    {"date":"2026-06-10","type":"inspection","shipment":"S1","passed":50}
    {"date":"2026-06-10","type":"forgive","loan":"L3","by":"Istmo","units":5}
    {"date":"2026-06-10","type":"recall","item":"tent","lot":"t-1"}
    {"date":"2026-06-10","type":"recall","item":"tent","lot":"T-2"}
    {"date":"2026-06-10","type":"recall","item":"tent","lot":"N-1"}
    `

  stdout = `
    2026-06-01  line 1: loan L1 is granted, due 2026-08-30
    2026-06-01  line 2: loan L2 is granted, due 2026-08-30
    2026-06-01  line 3: loan L3 is granted, due 2026-08-30
    2026-06-10  line 4: loan L4 is granted, due 2026-09-08
    2026-06-10  line 5: loan L2 has 0 outstanding after the hand-back
    2026-06-10  line 6: shipment S1 awaits inspection
    2026-06-10  line 7: shipment S1 is good: it settles 50, with 0 to spare
    2026-06-10  line 8: loan L3 has 0 outstanding after forgiveness
    2026-06-10  line 9: the recall reopens 10 of loan L2; Refugio holds 30 from loan L1; Darien holds 20 from loan L4
    2026-06-10  line 10: the recall reopens nothing; Darien holds 5 from loan L3
    2026-06-10  line 11: the recall reopens 50 of loan L1

    `

  expect relief(journal, "--on 2026-10-01 --history") == CommandResult { stdout }
}

test "the advice has as many offsets as it takes to clear a loan" with scenarios {
  journal = `
    {"date":"2026-06-01","type":"loan","id":"L1","lender":"Istmo","borrower":"Refugio","item":"tent","units":50}
    {"date":"2026-08-01","type":"loan","id":"L2","lender":"Refugio","borrower":"Istmo","item":"tent","units":10}
    {"date":"2026-08-01","type":"loan","id":"L3","lender":"Refugio","borrower":"Istmo","item":"tent","units":10}
    {"date":"2026-08-01","type":"loan","id":"L4","lender":"Refugio","borrower":"Istmo","item":"tent","units":10}
    {"date":"2026-08-01","type":"loan","id":"L5","lender":"Refugio","borrower":"Istmo","item":"tent","units":10}
    {"date":"2026-08-01","type":"loan","id":"L6","lender":"Refugio","borrower":"Istmo","item":"tent","units":10}
    `

  stdout = `
    Borrowed relief stock on 2026-10-01

    Outstanding goods
      borrower  lender   item  units
      Istmo     Refugio  tent     50
      Refugio   Istmo    tent     50

    Open loans
      loan  borrower  lender   item  due         stage      lent  replaced  offset  forgiven  owed
      L1    Refugio   Istmo    tent  2026-08-30  suspended    50         0       0         0    50
      L2    Istmo     Refugio  tent  2026-10-30  on time      10         0       0         0    10
      L3    Istmo     Refugio  tent  2026-10-30  on time      10         0       0         0    10
      L4    Istmo     Refugio  tent  2026-10-30  on time      10         0       0         0    10
      L5    Istmo     Refugio  tent  2026-10-30  on time      10         0       0         0    10
      L6    Istmo     Refugio  tent  2026-10-30  on time      10         0       0         0    10

    Borrowing limits
      agency   stage       limit   owes  may borrow
      Istmo    on time    100000  20000       80000
      Refugio  suspended       0  20000           0
      Darien   on time    100000      0      100000

    To lift the suspension of Refugio
      Clear 50 tent of loan L1, by any mix of:
        shipping 50 tent, with 730 days of shelf life at inspection
        shipping 75 dome, with 730 days of shelf life at inspection
        offsetting 10 against 10 of loan L2
        offsetting 10 against 10 of loan L3
        offsetting 10 against 10 of loan L4
        offsetting 10 against 10 of loan L5
        offsetting 10 against 10 of loan L6
        forgiveness from Istmo

    `

  expect relief(journal, "--on 2026-10-01") == CommandResult { stdout }
}

test "the largest offsets come first, and rings get what they all leave" with scenarios {
  journal = `
    {"date":"2026-06-01","type":"loan","id":"L1","lender":"Istmo","borrower":"Refugio","item":"tent","units":50}
    {"date":"2026-06-01","type":"loan","id":"L2","lender":"Istmo","borrower":"Refugio","item":"tent","units":10}
    {"date":"2026-08-01","type":"loan","id":"L3","lender":"Refugio","borrower":"Istmo","item":"tent","units":7}
    {"date":"2026-08-01","type":"loan","id":"L4","lender":"Refugio","borrower":"Istmo","item":"dome","units":32}
    {"date":"2026-08-01","type":"loan","id":"L5","lender":"Refugio","borrower":"Istmo","item":"tent","units":15}
    {"date":"2026-08-01","type":"loan","id":"L6","lender":"Darien","borrower":"Istmo","item":"tent","units":12}
    {"date":"2026-08-01","type":"loan","id":"L7","lender":"Refugio","borrower":"Darien","item":"tent","units":12}
    `

  stdout = `
    Borrowed relief stock on 2026-10-01

    Outstanding goods
      borrower  lender   item  units
      Darien    Refugio  tent     12
      Istmo     Darien   tent     12
      Istmo     Refugio  dome     32
      Istmo     Refugio  tent     22
      Refugio   Istmo    tent     60

    Open loans
      loan  borrower  lender   item  due         stage      lent  replaced  offset  forgiven  owed
      L1    Refugio   Istmo    tent  2026-08-30  suspended    50         0       0         0    50
      L2    Refugio   Istmo    tent  2026-08-30  suspended    10         0       0         0    10
      L3    Istmo     Refugio  tent  2026-10-30  on time       7         0       0         0     7
      L4    Istmo     Refugio  dome  2026-10-30  on time      32         0       0         0    32
      L5    Istmo     Refugio  tent  2026-10-30  on time      15         0       0         0    15
      L6    Istmo     Darien   tent  2026-10-30  on time      12         0       0         0    12
      L7    Darien    Refugio  tent  2026-10-30  on time      12         0       0         0    12

    Borrowing limits
      agency   stage       limit   owes  may borrow
      Istmo    on time    100000  22560       77440
      Refugio  suspended       0  24000           0
      Darien   on time    100000   4800       95200

    To lift the suspension of Refugio
      Clear 50 tent of loan L1, by any mix of:
        shipping 50 tent, with 730 days of shelf life at inspection
        shipping 75 dome, with 730 days of shelf life at inspection
        offsetting 20 against 30 of loan L4
        offsetting 15 against 15 of loan L5
        offsetting 7 against 7 of loan L3
        offsetting 8 round the ring L1, L6, L7
        forgiveness from Istmo
      Clear 10 tent of loan L2, by any mix of:
        shipping 10 tent, with 730 days of shelf life at inspection
        shipping 15 dome, with 730 days of shelf life at inspection
        offsetting 4 round the ring L2, L6, L7
        forgiveness from Istmo

    `

  expect relief(journal, "--on 2026-10-01") == CommandResult { stdout }
}

test "an offset is against the oldest loan that still clears the rest" with scenarios {
  journal = `
    {"date":"2026-06-01","type":"loan","id":"L1","lender":"Istmo","borrower":"Refugio","item":"tent","units":30}
    {"date":"2026-06-01","type":"loan","id":"L2","lender":"Istmo","borrower":"Refugio","item":"tent","units":30}
    {"date":"2026-08-01","type":"loan","id":"L3","lender":"Refugio","borrower":"Istmo","item":"tent","units":8}
    {"date":"2026-08-01","type":"loan","id":"L4","lender":"Refugio","borrower":"Istmo","item":"tent","units":12}
    {"date":"2026-08-01","type":"loan","id":"L5","lender":"Refugio","borrower":"Istmo","item":"tent","units":25}
    `

  stdout = `
    Borrowed relief stock on 2026-10-01

    Outstanding goods
      borrower  lender   item  units
      Istmo     Refugio  tent     45
      Refugio   Istmo    tent     60

    Open loans
      loan  borrower  lender   item  due         stage      lent  replaced  offset  forgiven  owed
      L1    Refugio   Istmo    tent  2026-08-30  suspended    30         0       0         0    30
      L2    Refugio   Istmo    tent  2026-08-30  suspended    30         0       0         0    30
      L3    Istmo     Refugio  tent  2026-10-30  on time       8         0       0         0     8
      L4    Istmo     Refugio  tent  2026-10-30  on time      12         0       0         0    12
      L5    Istmo     Refugio  tent  2026-10-30  on time      25         0       0         0    25

    Borrowing limits
      agency   stage       limit   owes  may borrow
      Istmo    on time    100000  18000       82000
      Refugio  suspended       0  24000           0
      Darien   on time    100000      0      100000

    To lift the suspension of Refugio
      Clear 30 tent of loan L1, by any mix of:
        shipping 30 tent, with 730 days of shelf life at inspection
        shipping 45 dome, with 730 days of shelf life at inspection
        offsetting 25 against 25 of loan L5
        offsetting 5 against 5 of loan L3
        forgiveness from Istmo
      Clear 30 tent of loan L2, by any mix of:
        shipping 30 tent, with 730 days of shelf life at inspection
        shipping 45 dome, with 730 days of shelf life at inspection
        offsetting 12 against 12 of loan L4
        offsetting 3 against 3 of loan L3
        forgiveness from Istmo

    `

  expect relief(journal, "--on 2026-10-01") == CommandResult { stdout }
}
