// What the command says of goods that are handed back.
import server/scenarios { CommandResult }
import ../main { history_with_refusals, panama, relief }

test "goods that are handed back come off the debt, and can't be lent onward" with scenarios {
  journal = `
    {"date":"2026-06-01","type":"loan","id":"L1","lender":"Istmo","borrower":"Refugio","item":"tent","units":50,"lot":"T-1"}
    {"date":"2026-06-10","type":"hand_back","loan":"L1","by":"Istmo","units":30}
    {"date":"2026-06-10","type":"onward","id":"L2","source":"L1","borrower":"Darien","units":21}
    {"date":"2026-06-10","type":"hand_back","loan":"L1","by":"Istmo","units":20}
    {"date":"2026-06-10","type":"hand_back","loan":"L1","by":"Istmo","units":1}
    `

  stdout = `
    2026-06-01  line 1: loan L1 is granted, due 2026-08-30
    2026-06-10  line 2: loan L1 has 20 outstanding after the hand-back
    2026-06-10  line 3: refused: loan L1 has only 20 left to lend onward
    2026-06-10  line 4: loan L1 has 0 outstanding after the hand-back
    2026-06-10  line 5: refused: loan L1 has only 0 outstanding

    `

  expect relief(journal, "--on 2026-10-01 --history") == history_with_refusals(stdout)
}

test "a hand-back's refusals come in order" with scenarios {
  journal = `
    {"date":"2026-06-01","type":"loan","id":"L1","lender":"Istmo","borrower":"Refugio","item":"tent","units":50,"lot":"T-1"}
    {"date":"2026-06-01","type":"onward","id":"L2","source":"L1","borrower":"Darien","units":40}
    {"date":"2026-06-10","type":"forgive","loan":"L1","by":"Istmo","units":30}
    {"date":"2026-06-10","type":"hand_back","loan":"L9","by":"Darien","units":99}
    {"date":"2026-06-10","type":"hand_back","loan":"L1","by":"Refugio","units":99}
    {"date":"2026-06-10","type":"hand_back","loan":"L2","by":"Istmo","units":5}
    {"date":"2026-06-10","type":"hand_back","loan":"L1","by":"Istmo","units":21}
    {"date":"2026-06-10","type":"hand_back","loan":"L1","by":"Istmo","units":11}
    {"date":"2026-06-10","type":"forgive","loan":"L2","by":"Refugio","units":40}
    {"date":"2026-06-10","type":"hand_back","loan":"L1","by":"Istmo","units":11}
    {"date":"2026-06-10","type":"hand_back","loan":"L1","by":"Istmo","units":10}
    `

  stdout = `
    2026-06-01  line 1: loan L1 is granted, due 2026-08-30
    2026-06-01  line 2: loan L2 is granted, due 2026-08-30
    2026-06-10  line 3: loan L1 has 20 outstanding after forgiveness
    2026-06-10  line 4: refused: there's no loan L9
    2026-06-10  line 5: refused: only Istmo can do that
    2026-06-10  line 6: refused: only Refugio can do that
    2026-06-10  line 7: refused: loan L1 has only 20 outstanding
    2026-06-10  line 8: refused: loan L1 has only 10 left to hand back
    2026-06-10  line 9: loan L2 has 0 outstanding after forgiveness
    2026-06-10  line 10: refused: loan L1 has only 10 left to hand back
    2026-06-10  line 11: loan L1 has 10 outstanding after the hand-back

    `

  expect relief(journal, "--on 2026-10-01 --history") == history_with_refusals(stdout)
}

test "goods handed back on an onward loan can be handed back or lent again" with scenarios {
  journal = `
    {"date":"2026-06-01","type":"loan","id":"L1","lender":"Istmo","borrower":"Refugio","item":"tent","units":50,"lot":"T-1"}
    {"date":"2026-06-01","type":"onward","id":"L2","source":"L1","borrower":"Darien","units":40}
    {"date":"2026-06-10","type":"hand_back","loan":"L2","by":"Refugio","units":25}
    {"date":"2026-06-10","type":"onward","id":"L3","source":"L1","borrower":"Darien","units":36}
    {"date":"2026-06-10","type":"onward","id":"L3","source":"L1","borrower":"Darien","units":20}
    {"date":"2026-06-10","type":"hand_back","loan":"L1","by":"Istmo","units":16}
    {"date":"2026-06-10","type":"hand_back","loan":"L1","by":"Istmo","units":15}
    {"date":"2026-06-10","type":"hand_back","loan":"L2","by":"Refugio","units":15}
    {"date":"2026-06-10","type":"hand_back","loan":"L3","by":"Refugio","units":20}
    {"date":"2026-06-10","type":"hand_back","loan":"L1","by":"Istmo","units":35}
    `

  stdout = `
    2026-06-01  line 1: loan L1 is granted, due 2026-08-30
    2026-06-01  line 2: loan L2 is granted, due 2026-08-30
    2026-06-10  line 3: loan L2 has 15 outstanding after the hand-back
    2026-06-10  line 4: refused: loan L1 has only 35 left to lend onward
    2026-06-10  line 5: loan L3 is granted, due 2026-09-08
    2026-06-10  line 6: refused: loan L1 has only 15 left to hand back
    2026-06-10  line 7: loan L1 has 35 outstanding after the hand-back
    2026-06-10  line 8: loan L2 has 0 outstanding after the hand-back
    2026-06-10  line 9: loan L3 has 0 outstanding after the hand-back
    2026-06-10  line 10: loan L1 has 0 outstanding after the hand-back

    `

  expect relief(journal, "--on 2026-10-01 --history") == history_with_refusals(stdout)
}

test "the report counts a hand-back as replaced, and no longer as lent onward" with scenarios {
  journal = `
    {"date":"2026-06-01","type":"loan","id":"L1","lender":"Istmo","borrower":"Refugio","item":"tent","units":50,"lot":"T-1"}
    {"date":"2026-06-01","type":"onward","id":"L2","source":"L1","borrower":"Darien","units":40}
    {"date":"2026-06-10","type":"hand_back","loan":"L2","by":"Refugio","units":25}
    {"date":"2026-06-10","type":"hand_back","loan":"L1","by":"Istmo","units":30}
    `

  stdout = `
    Borrowed relief stock on 2026-10-01

    Outstanding goods
      borrower  lender   item  units
      Darien    Refugio  tent     15
      Refugio   Istmo    tent     20

    Open loans
      loan  borrower  lender   item  due         stage      lent  replaced  offset  forgiven  owed
      L1    Refugio   Istmo    tent  2026-08-30  suspended    50        30       0         0    20  15 lent onward
      L2    Darien    Refugio  tent  2026-08-30  suspended    40        25       0         0    15  from L1

    Borrowing limits
      agency   stage       limit  owes  may borrow
      Istmo    on time    100000     0      100000
      Refugio  suspended       0  8000           0
      Darien   suspended       0  6000           0

    To lift the suspension of Refugio
      Clear 20 tent of loan L1, by any mix of:
        shipping 20 tent, with 730 days of shelf life at inspection
        forgiveness from Istmo

    To lift the suspension of Darien
      Clear 15 tent of loan L2, by any mix of:
        shipping 15 tent, with 730 days of shelf life at inspection
        forgiveness from Refugio

    `

  expect relief(journal, "--on 2026-10-01", panama(rows: [])) == CommandResult { stdout }
}

test "a suspended agency can hand goods back, which lifts the suspension" with scenarios {
  journal = `
    {"date":"2026-06-01","type":"loan","id":"L1","lender":"Istmo","borrower":"Refugio","item":"tent","units":50}
    {"date":"2026-10-01","type":"loan","id":"L2","lender":"Darien","borrower":"Refugio","item":"tent","units":5}
    {"date":"2026-10-01","type":"hand_back","loan":"L1","by":"Istmo","units":49}
    {"date":"2026-10-01","type":"loan","id":"L2","lender":"Darien","borrower":"Refugio","item":"tent","units":5}
    {"date":"2026-10-01","type":"hand_back","loan":"L1","by":"Istmo","units":1}
    {"date":"2026-10-01","type":"loan","id":"L2","lender":"Darien","borrower":"Refugio","item":"tent","units":250}
    `

  stdout = `
    2026-06-01  line 1: loan L1 is granted, due 2026-08-30
    2026-10-01  line 2: refused: Refugio is suspended
    2026-10-01  line 3: loan L1 has 1 outstanding after the hand-back
    2026-10-01  line 4: refused: Refugio is suspended
    2026-10-01  line 5: loan L1 has 0 outstanding after the hand-back
    2026-10-01  line 6: loan L2 is granted, due 2026-12-30

    `

  expect relief(journal, "--on 2026-10-01 --history") == history_with_refusals(stdout)
}

test "a hand-back makes offers lapse" with scenarios {
  journal = `
    {"date":"2026-06-01","type":"loan","id":"L1","lender":"Istmo","borrower":"Refugio","item":"tent","units":50,"lot":"T-1"}
    {"date":"2026-06-01","type":"loan","id":"L2","lender":"Darien","borrower":"Istmo","item":"tent","units":40}
    {"date":"2026-06-01","type":"loan","id":"L3","lender":"Refugio","borrower":"Darien","item":"tent","units":40}
    {"date":"2026-06-01","type":"loan","id":"L4","lender":"Refugio","borrower":"Istmo","item":"tent","units":35}
    {"date":"2026-06-10","type":"ring","id":"R1","by":"Istmo","loans":["L1","L2","L3"],"units":30}
    {"date":"2026-06-10","type":"offset","id":"O1","by":"Refugio","loan":"L1","units":35,"against":"L4","against_units":35}
    {"date":"2026-06-10","type":"offset","id":"O2","by":"Refugio","loan":"L1","units":20,"against":"L4","against_units":20}
    {"date":"2026-06-10","type":"hand_back","loan":"L1","by":"Istmo","units":30}
    {"date":"2026-06-10","type":"consent","offset":"R1","by":"Darien"}
    {"date":"2026-06-10","type":"consent","offset":"O2","by":"Istmo"}
    `

  stdout = `
    2026-06-01  line 1: loan L1 is granted, due 2026-08-30
    2026-06-01  line 2: loan L2 is granted, due 2026-08-30
    2026-06-01  line 3: loan L3 is granted, due 2026-08-30
    2026-06-01  line 4: loan L4 is granted, due 2026-08-30
    2026-06-10  line 5: offset R1 awaits the consent of Refugio, Darien
    2026-06-10  line 6: offset O1 awaits the consent of Istmo
    2026-06-10  line 7: offset O2 awaits the consent of Istmo
    2026-06-10  line 8: loan L1 has 20 outstanding after the hand-back; offset R1 lapses; offset O1 lapses
    2026-06-10  line 9: refused: the offset has lapsed
    2026-06-10  line 10: offset O2 is agreed

    `

  expect relief(journal, "--on 2026-10-01 --history") == history_with_refusals(stdout)
}

test "a hand-back of no units can't be read" with scenarios {
  journal = `
    {"date":"2026-06-01","type":"loan","id":"L1","lender":"Istmo","borrower":"Refugio","item":"tent","units":50,"lot":"T-1"}
    {"date":"2026-06-10","type":"hand_back","loan":"L1","by":"Istmo","units":0}
    `

  outcome = relief(journal, "--on 2026-10-01")
  expect outcome.exit_code == 2 and outcome.stdout == "" and outcome.stderr.contains("units")
}
