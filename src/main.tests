// These tests run the real main on a simulated machine.
import server/scenarios { CommandResult, move_clock, run_command, start_command, write_file }
import ./samples { depot_json }

const two_events = """
  \{"date":"2027-01-01","type":"loan","id":"L1","lender":"ana","borrower":"bay","item":"tent","units":10}
  \{"date":"2027-01-05","type":"forgive","loan":"L1","by":"ana","units":10}
  """

fn with_tool(scene: fn()) {
  files: List<(Str, [u8])> = [("depot", depot_json), ("journal", two_events)]
  scenarios.run(main, autostart: false, files: files, scene)
}

test "the history has a decision for each event" with scenarios {
  stdout = """
    2027-01-01  line 1: loan L1 is granted, due 2027-04-01
    2027-01-05  line 2: loan L1 has 0 outstanding after forgiveness

    """

  with_tool(() => {
    expect run_command("depot journal --history --on 2027-01-05") == CommandResult { stdout }
  })
}

test "a report on an earlier day leaves out later events, and says so" with scenarios {
  with_tool(() => {
    expect run_command("depot journal --on 2027-01-05").stdout.contains("Nothing is outstanding.")
    earlier = run_command("depot journal --on 2027-01-04")
    expect earlier.exit_code == 0 and earlier.stdout.contains("bay       ana     tent     10\n")
    expect earlier.stderr
      == "relief: line 2 is after 2027-01-04, so the journal was followed only up to there\n"
  })
}

test "with no day given, the day turns at midnight in Panama" with scenarios {
  with_tool(() => {
    midnight = Date { year: 2027, month: 6, day: 1 }.start_of_day() + 5h
    move_clock(midnight - Clock.now() - 1m)
    expect run_command("depot journal").stdout.starts_with("Borrowed relief stock on 2027-05-31\n")
    move_clock(2m)
    expect run_command("depot journal").stdout.starts_with("Borrowed relief stock on 2027-06-01\n")
  })
}

test "a refused event is named, and the rest are still followed" with scenarios {
  with_tool(() => {
    write_file("journal", "{two_events.lines()[0]}\n{two_events}")
    outcome = run_command("depot journal --on 2027-01-05")
    expect outcome.exit_code == 1 and outcome.stdout.contains("Nothing is outstanding.")
    expect outcome.stderr == "relief: line 2 is refused: the id L1 is already used\n"
  })
}

test "input that can't be read gives no report" with scenarios {
  with_tool(() => {
    expect run_command("depot x")
      == CommandResult { exit_code: 2, stderr: "relief: \"x\": no such file or folder\n" }

    for (arguments, message) in [
      ("x journal", "no such file"),
      ("journal journal", "the depot's rules"),
      ("depot depot", "line 1 of the journal"),
      ("depot journal --on 2027-02-30", "--on"),
    ] {
      outcome = run_command(arguments)
      expect outcome.exit_code == 2 and outcome.stdout == "" and outcome.stderr.contains(message)
    }
  })
}

test "a reader that goes away ends the tool with 141" with scenarios {
  with_tool(() => {
    process = start_command("depot journal --on 2027-01-05")
    process.close_output()
    expect process.wait_for_exit(1m) == 141
  })
}
