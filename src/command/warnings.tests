// The command's warnings of lines that may be slips. recalls.tests has those of unseen lots.
import server/scenarios { CommandResult }
import ../main { relief }
import ../report { report }
import ../testing/random_journals { random_journal }
import ../testing/samples { day, sample_depot }

test "a shipment against a loan of another item gets one warning" with scenarios {
  journal = `
    {"date":"2026-06-01","type":"loan","id":"L1","lender":"Istmo","borrower":"Refugio","item":"tent","units":50}
    {"date":"2026-06-01","type":"loan","id":"L2","lender":"Istmo","borrower":"Refugio","item":"blanket","units":500}
    {"date":"2026-06-10","type":"shipment","id":"S1","loan":"L2","item":"tent","units":50,"lot":"N-1","expires":"2031-01-01"}
    {"date":"2026-06-10","type":"inspection","shipment":"S1","passed":50}
    `

  stdout = `
    Borrowed relief stock on 2026-07-01

    Outstanding goods
      borrower  lender  item     units
      Refugio   Istmo   blanket    500
      Refugio   Istmo   tent        50

    Open loans
      loan  borrower  lender  item     due         stage    lent  replaced  offset  forgiven  owed
      L1    Refugio   Istmo   tent     2026-08-30  on time    50         0       0         0    50
      L2    Refugio   Istmo   blanket  2026-08-30  on time   500         0       0         0   500

    Borrowing limits
      agency   stage     limit   owes  may borrow
      Istmo    on time  100000      0      100000
      Refugio  on time  100000  24000       76000
      Darien   on time  100000      0      100000

    `

  stderr = "relief: line 3 ships tent, which can't replace the blanket of loan L2\n"
  expect relief(journal, "--on 2026-07-01") == CommandResult { stdout, stderr }
}

test "the wrong item gets a warning even if its lot is recalled" with scenarios {
  journal = `
    {"date":"2026-06-01","type":"loan","id":"L1","lender":"Istmo","borrower":"Refugio","item":"tent","units":50}
    {"date":"2026-06-01","type":"loan","id":"L2","lender":"Istmo","borrower":"Refugio","item":"dome","units":30,"lot":"D-1"}
    {"date":"2026-06-10","type":"shipment","id":"S1","loan":"L1","item":"dome","units":30,"lot":"N-1","expires":"2031-01-01"}
    {"date":"2026-06-10","type":"shipment","id":"S0","loan":"L1","item":"tent","units":5,"lot":"T-9","expires":"2031-01-01"}
    {"date":"2026-06-10","type":"recall","item":"tent","lot":"T-9"}
    {"date":"2026-06-10","type":"shipment","id":"S2","loan":"L2","item":"tent","units":20,"lot":"T-9","expires":"2031-01-01"}
    `

  stdout = `
    2026-06-01  line 1: loan L1 is granted, due 2026-08-30
    2026-06-01  line 2: loan L2 is granted, due 2026-08-30
    2026-06-10  line 3: shipment S1 awaits inspection
    2026-06-10  line 4: shipment S0 awaits inspection
    2026-06-10  line 5: the recall reopens nothing
    2026-06-10  line 6: shipment S2 is from a recalled lot

    `

  stderr = "relief: line 6 ships tent, which can't replace the dome of loan L2\n"
  expect relief(journal, "--on 2026-10-01 --history") == CommandResult { stdout, stderr }
}

test "a hand-back that's entered twice counts twice, with a warning" with scenarios {
  journal = `
    {"date":"2026-06-01","type":"loan","id":"L1","lender":"Istmo","borrower":"Refugio","item":"tent","units":70}
    {"date":"2026-06-10","type":"hand_back","loan":"L1","by":"Istmo","units":20}
    {"date":"2026-06-10","type":"forgive","loan":"L1","by":"Istmo","units":20}
    {"date":"2026-06-10","type":"hand_back","loan":"L1","by":"Istmo","units":20}
    {"date":"2026-06-10","type":"hand_back","loan":"L1","by":"Istmo","units":20}
    {"date":"2026-06-11","type":"hand_back","loan":"L1","by":"Istmo","units":5}
    `

  stdout = `
    2026-06-01  line 1: loan L1 is granted, due 2026-08-30
    2026-06-10  line 2: loan L1 has 50 outstanding after the hand-back
    2026-06-10  line 3: loan L1 has 30 outstanding after forgiveness
    2026-06-10  line 4: loan L1 has 10 outstanding after the hand-back
    2026-06-10  line 5: refused: loan L1 has only 10 outstanding
    2026-06-11  line 6: loan L1 has 5 outstanding after the hand-back

    `

  stderr = `
    relief: line 4 repeats line 2
    relief: line 5 is refused: loan L1 has only 10 outstanding

    `

  expect relief(journal, "--on 2026-10-01 --history")
    == CommandResult { exit_code: 1, stdout, stderr }
}

test "a repeat is never of a refused line, or of another day's" with scenarios {
  journal = `
    {"date":"2026-06-01","type":"loan","id":"L1","lender":"Istmo","borrower":"Refugio","item":"tent","units":50}
    {"date":"2026-06-10","type":"forgive","loan":"L1","by":"Refugio","units":10}
    {"date":"2026-06-10","type":"forgive","loan":"L1","by":"Istmo","units":10}
    {"date":"2026-06-10","type":"forgive","loan":"L1","by":"Istmo","units":10}
    {"date":"2026-06-11","type":"forgive","loan":"L1","by":"Istmo","units":10}
    `

  stdout = "No ring can be offset.\n"
  stderr = `
    relief: line 2 is refused: only Istmo can do that
    relief: line 4 repeats line 3

    `

  expect relief(journal, "--on 2026-10-01 --rings")
    == CommandResult { exit_code: 1, stdout, stderr }
}

test "each repeat names the first such line, however it's spelled" with scenarios {
  journal = `
    {"date":"2026-06-01","type":"loan","id":"L1","lender":"Istmo","borrower":"Refugio","item":"tent","units":50}
    {"date":"2026-06-01","type":"loan","id":"L2","lender":"Istmo","borrower":"Refugio","item":"tent","units":50}
    {"date":"2026-06-10","type":"forgive","loan":"L1","by":"Istmo","units":10}
    {"date":"2026-06-10","type":"forgive","loan":"L2","by":"Istmo","units":10}
    {"date":"2026-06-10","type":"forgive","loan":"L1","by":"Istmo","units":9}

    {"type": "forgive", "units": 10, "by": "Istmo", "loan": "L1", "date": "2026-06-10"}
    {"date":"2026-06-10","type":"forgive","loan":"L1","by":"Istmo","units":10}
    `

  stdout = "No ring can be offset.\n"
  stderr = "relief: line 7 repeats line 3\nrelief: line 8 repeats line 3\n"
  expect relief(journal, "--on 2026-10-01 --rings") == CommandResult { stdout, stderr }
}

test "each slip in a journal gets one warning, which changes nothing else" (seed: u64)
    with scenarios {
  set_time_limit(120s)
  journal = random_journal(seed)
  today = day(journal.last_day)
  for option in ["", " --history", " --rings"] {
    outcome = relief(journal.text, "--on {today}{option}", sample_depot())
    warnings = outcome.stderr.lines().filter(line => not line.contains(" is refused: "))
    expect warnings.join("\n") == journal.warnings.join("\n")
    expect outcome.exit_code == if journal.any_refused { 1 } else { 0 }
    if option == "" { expect outcome.stdout == report(journal.ledger, today) }
  }
}
