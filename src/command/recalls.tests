// What the command says of recalls: unseen lots, and who holds the goods.
import server/scenarios { CommandResult }
import ../main { history_with_refusals, panama, relief }

test "a mistyped recall gets a warning, with or without the history" with scenarios {
  mistyped = `
    {"date":"2026-06-01","type":"loan","id":"L1","lender":"Istmo","borrower":"Refugio","item":"blanket","units":2000}
    {"date":"2026-08-20","type":"shipment","id":"S1","loan":"L1","item":"blanket","units":2000,"lot":"TB-7","expires":"2031-01-01"}
    {"date":"2026-08-21","type":"inspection","shipment":"S1","passed":2000}
    {"date":"2026-09-20","type":"recall","item":"blanket","lot":"TB7"}
    `

  corrected = `{"date":"2026-09-21","type":"recall","item":"blanket","lot":"tb-7"}`
  stderr = "relief: line 4 recalls lot TB7 of blanket, which no loan or shipment has had\n"
  summary = `
    Borrowed relief stock on 2026-10-01

    Nothing is outstanding.

    Borrowing limits
      agency   stage     limit  owes  may borrow
      Istmo    on time  100000     0      100000
      Refugio  on time  100000     0      100000

    `

  history = `
    2026-06-01  line 1: loan L1 is granted, due 2026-08-30
    2026-08-20  line 2: shipment S1 awaits inspection
    2026-08-21  line 3: shipment S1 is good: it settles 2000, with 0 to spare
    2026-09-20  line 4: the recall reopens nothing, as no loan or shipment has had that lot
    2026-09-21  line 5: the recall reopens 2000 of loan L1

    `

  expect relief(mistyped, "--on 2026-10-01", panama(agencies: 2))
    == CommandResult { stdout: summary, stderr }
  expect relief("{mistyped}\n{corrected}", "--on 2026-10-01 --history")
    == CommandResult { stdout: history, stderr }
}

test "only a loan or a shipment that was taken makes its item's lot a seen one" with scenarios {
  journal = `
    {"date":"2026-01-05","type":"loan","id":"L1","lender":"Istmo","borrower":"Refugio","item":"tent","units":20,"lot":"FT-1"}
    {"date":"2026-02-01","type":"shipment","id":"S1","loan":"L1","item":"tent","units":5,"lot":"FT-2","expires":"2031-01-01"}
    {"date":"2026-02-01","type":"shipment","id":"S2","loan":"L9","item":"tent","units":5,"lot":"FT-3","expires":"2031-01-01"}
    {"date":"2026-02-02","type":"recall","item":"tent","lot":"FT-1"}
    {"date":"2026-02-02","type":"recall","item":"tent","lot":"ft-2"}
    {"date":"2026-02-02","type":"recall","item":"blanket","lot":"FT-2"}
    {"date":"2026-02-02","type":"recall","item":"tent","lot":"FT-3"}
    {"date":"2026-02-03","type":"recall","item":"tent","lot":"FT-3"}
    {"date":"2026-02-04","type":"shipment","id":"S2","loan":"L1","item":"tent","units":5,"lot":"FT-3","expires":"2031-01-01"}
    {"date":"2026-02-05","type":"recall","item":"tent","lot":"FT-3"}
    `

  stdout = `
    2026-01-05  line 1: loan L1 is granted, due 2026-04-05
    2026-02-01  line 2: shipment S1 awaits inspection
    2026-02-01  line 3: refused: there's no loan L9
    2026-02-02  line 4: the recall reopens nothing; Refugio holds 20 from loan L1
    2026-02-02  line 5: the recall reopens nothing
    2026-02-02  line 6: the recall reopens nothing, as no loan or shipment has had that lot
    2026-02-02  line 7: the recall reopens nothing, as no loan or shipment has had that lot
    2026-02-03  line 8: the recall reopens nothing, as no loan or shipment has had that lot
    2026-02-04  line 9: shipment S2 is from a recalled lot
    2026-02-05  line 10: the recall reopens nothing

    `

  stderr = `
    relief: line 3 is refused: there's no loan L9
    relief: line 6 recalls lot FT-2 of blanket, which no loan or shipment has had
    relief: line 7 recalls lot FT-3 of tent, which no loan or shipment has had
    relief: line 8 recalls lot FT-3 of tent, which no loan or shipment has had

    `

  expect relief(journal, "--on 2026-03-01 --history")
    == CommandResult { exit_code: 1, stdout, stderr }
}

test "a recall names each borrower that holds the lot, even on a settled loan" with scenarios {
  journal = `
    {"date":"2026-06-01","type":"loan","id":"L1","lender":"Istmo","borrower":"Refugio","item":"tent","units":50,"lot":"T-1"}
    {"date":"2026-06-01","type":"loan","id":"L2","lender":"Istmo","borrower":"Darien","item":"tent","units":10,"lot":"T-1"}
    {"date":"2026-06-01","type":"loan","id":"L3","lender":"Istmo","borrower":"Darien","item":"tent","units":5,"lot":"T-2"}
    {"date":"2026-06-10","type":"onward","id":"L4","source":"L1","borrower":"Darien","units":20}
    {"date":"2026-06-10","type":"hand_back","loan":"L2","by":"Istmo","units":10}
    {"date":"2026-06-10","type":"shipment","id":"S1","loan":"L1","item":"tent","units":50,"lot":"N-1","expires":"2031-01-01"}
    {"date":"2026-06-10","type":"inspection","shipment":"S1","passed":50}
    {"date":"2026-06-10","type":"forgive","loan":"L3","by":"Istmo","units":5}
    {"date":"2026-06-10","type":"recall","item":"tent","lot":"t-1"}
    {"date":"2026-06-10","type":"recall","item":"tent","lot":"T-2"}
    {"date":"2026-06-10","type":"recall","item":"tent","lot":"N-1"}
    `

  stdout = `
    2026-06-01  line 1: loan L1 is granted, due 2026-08-30
    2026-06-01  line 2: loan L2 is granted, due 2026-08-30
    2026-06-01  line 3: loan L3 is granted, due 2026-08-30
    2026-06-10  line 4: loan L4 is granted, due 2026-09-08
    2026-06-10  line 5: loan L2 has 0 outstanding after the hand-back
    2026-06-10  line 6: shipment S1 awaits inspection
    2026-06-10  line 7: shipment S1 is good: it settles 50, with 0 to spare
    2026-06-10  line 8: loan L3 has 0 outstanding after forgiveness
    2026-06-10  line 9: the recall reopens 10 of loan L2; Refugio holds 30 from loan L1; Darien holds 20 from loan L4
    2026-06-10  line 10: the recall reopens nothing; Darien holds 5 from loan L3
    2026-06-10  line 11: the recall reopens 50 of loan L1

    `

  expect relief(journal, "--on 2026-10-01 --history") == CommandResult { stdout }
}

test "a recall reopens a hand-back, and its lot can't be handed back or lent again" with scenarios {
  journal = `
    {"date":"2026-06-01","type":"loan","id":"L1","lender":"Istmo","borrower":"Refugio","item":"tent","units":50,"lot":"T-1"}
    {"date":"2026-06-10","type":"hand_back","loan":"L1","by":"Istmo","units":20}
    {"date":"2026-06-20","type":"recall","item":"tent","lot":"T-1"}
    {"date":"2026-06-21","type":"hand_back","loan":"L1","by":"Istmo","units":30}
    {"date":"2026-06-21","type":"onward","id":"L2","source":"L1","borrower":"Darien","units":5}
    {"date":"2026-06-21","type":"loan","id":"L2","lender":"Istmo","borrower":"Darien","item":"tent","units":5,"lot":"t-1"}
    {"date":"2026-06-22","type":"forgive","loan":"L1","by":"Istmo","units":20}
    `

  stdout = `
    2026-06-01  line 1: loan L1 is granted, due 2026-08-30
    2026-06-10  line 2: loan L1 has 30 outstanding after the hand-back
    2026-06-20  line 3: the recall reopens 20 of loan L1; Refugio holds 30 from loan L1
    2026-06-21  line 4: refused: that lot has been recalled
    2026-06-21  line 5: refused: that lot has been recalled
    2026-06-21  line 6: refused: that lot has been recalled
    2026-06-22  line 7: loan L1 has 30 outstanding after forgiveness

    `

  expect relief(journal, "--on 2026-10-01 --history") == history_with_refusals(stdout)
}
