// What the command says of two-way offers, and when they lapse.
import server/scenarios { CommandResult }
import ../main { history_with_refusals, panama, relief }

test "an offset is between mutual debts, at the exact rate, if the other agency consents"
    with scenarios {
  journal = `
    {"date":"2026-06-01","type":"loan","id":"L1","lender":"Istmo","borrower":"Refugio","item":"tent","units":20}
    {"date":"2026-06-01","type":"loan","id":"L2","lender":"Refugio","borrower":"Istmo","item":"dome","units":12}
    {"date":"2026-06-01","type":"loan","id":"L3","lender":"Refugio","borrower":"Darien","item":"tent","units":10}
    {"date":"2026-06-10","type":"offset","id":"O1","by":"Refugio","loan":"L1","units":5,"against":"L3","against_units":5}
    {"date":"2026-06-10","type":"offset","id":"O1","by":"Refugio","loan":"L1","units":5,"against":"L2","against_units":7}
    {"date":"2026-06-10","type":"offset","id":"O1","by":"Refugio","loan":"L1","units":10,"against":"L2","against_units":15}
    {"date":"2026-06-10","type":"offset","id":"O1","by":"Istmo","loan":"L2","units":9,"against":"L1","against_units":6}
    {"date":"2026-06-11","type":"consent","offset":"O1","by":"Istmo"}
    {"date":"2026-06-11","type":"consent","offset":"O1","by":"Refugio"}
    {"date":"2026-06-12","type":"forgive","loan":"L1","by":"Istmo","units":1}
    {"date":"2026-06-12","type":"forgive","loan":"L2","by":"Refugio","units":1}
    `

  stdout = `
    2026-06-01  line 1: loan L1 is granted, due 2026-08-30
    2026-06-01  line 2: loan L2 is granted, due 2026-08-30
    2026-06-01  line 3: loan L3 is granted, due 2026-08-30
    2026-06-10  line 4: refused: those loans aren't two agencies' debts to each other
    2026-06-10  line 5: refused: those goods aren't exactly equivalent
    2026-06-10  line 6: refused: loan L2 has only 12 outstanding
    2026-06-10  line 7: offset O1 awaits the consent of Refugio
    2026-06-11  line 8: refused: only Refugio can do that
    2026-06-11  line 9: offset O1 is agreed
    2026-06-12  line 10: loan L1 has 13 outstanding after forgiveness
    2026-06-12  line 11: loan L2 has 2 outstanding after forgiveness

    `

  expect relief(journal, "--on 2026-10-01 --history") == history_with_refusals(stdout)
}

test "an offer lapses with its debt, and a recall doesn't bring it back" with scenarios {
  settled = `
    {"date":"2026-01-05","type":"loan","id":"L1","lender":"Istmo","borrower":"Refugio","item":"tent","units":20}
    {"date":"2026-01-06","type":"loan","id":"L2","lender":"Refugio","borrower":"Istmo","item":"tent","units":20}
    {"date":"2026-01-10","type":"offset","id":"O1","by":"Istmo","loan":"L1","units":20,"against":"L2","against_units":20}
    {"date":"2026-02-01","type":"shipment","id":"S1","loan":"L1","item":"tent","units":20,"lot":"FT-9","expires":"2031-01-01"}
    {"date":"2026-02-02","type":"inspection","shipment":"S1","passed":20}
    `

  reopened = `
    {"date":"2026-08-01","type":"recall","item":"tent","lot":"FT-9"}
    {"date":"2026-08-02","type":"consent","offset":"O1","by":"Refugio"}
    {"date":"2026-08-03","type":"offset","id":"O1","by":"Refugio","loan":"L1","units":20,"against":"L2","against_units":20}
    {"date":"2026-08-03","type":"offset","id":"O2","by":"Refugio","loan":"L1","units":20,"against":"L2","against_units":20}
    {"date":"2026-08-04","type":"consent","offset":"O2","by":"Istmo"}
    `

  summary = `
    Borrowed relief stock on 2026-03-01

    Outstanding goods
      borrower  lender   item  units
      Istmo     Refugio  tent     20

    Open loans
      loan  borrower  lender   item  due         stage    lent  replaced  offset  forgiven  owed
      L2    Istmo     Refugio  tent  2026-04-06  on time    20         0       0         0    20

    Borrowing limits
      agency   stage     limit  owes  may borrow
      Istmo    on time  100000  8000       92000
      Refugio  on time  100000     0      100000

    `

  history = `
    2026-01-05  line 1: loan L1 is granted, due 2026-04-05
    2026-01-06  line 2: loan L2 is granted, due 2026-04-06
    2026-01-10  line 3: offset O1 awaits the consent of Refugio
    2026-02-01  line 4: shipment S1 awaits inspection
    2026-02-02  line 5: shipment S1 is good: it settles 20, with 0 to spare; offset O1 lapses
    2026-08-01  line 6: the recall reopens 20 of loan L1
    2026-08-02  line 7: refused: the offset has lapsed
    2026-08-03  line 8: refused: the id O1 is already used
    2026-08-03  line 9: offset O2 awaits the consent of Istmo
    2026-08-04  line 10: offset O2 is agreed

    `

  stderr = `
    relief: line 7 is refused: the offset has lapsed
    relief: line 8 is refused: the id O1 is already used

    `

  expect relief(settled, "--on 2026-03-01", panama(agencies: 2))
    == CommandResult { stdout: summary }
  expect relief("{settled}\n{reopened}", "--on 2026-09-01 --history")
    == CommandResult { exit_code: 1, stdout: history, stderr }
}

test "an offer lapses once, when it's one unit short, and can still be withdrawn" with scenarios {
  journal = `
    {"date":"2026-01-05","type":"loan","id":"L1","lender":"Istmo","borrower":"Refugio","item":"tent","units":20}
    {"date":"2026-01-06","type":"loan","id":"L2","lender":"Refugio","borrower":"Istmo","item":"tent","units":20}
    {"date":"2026-01-10","type":"offset","id":"O1","by":"Istmo","loan":"L1","units":15,"against":"L2","against_units":15}
    {"date":"2026-01-11","type":"forgive","loan":"L2","by":"Refugio","units":5}
    {"date":"2026-01-12","type":"forgive","loan":"L2","by":"Refugio","units":1}
    {"date":"2026-01-13","type":"forgive","loan":"L2","by":"Refugio","units":1}
    {"date":"2026-01-14","type":"withdraw","offset":"O1","by":"Istmo"}
    `

  stdout = `
    2026-01-05  line 1: loan L1 is granted, due 2026-04-05
    2026-01-06  line 2: loan L2 is granted, due 2026-04-06
    2026-01-10  line 3: offset O1 awaits the consent of Refugio
    2026-01-11  line 4: loan L2 has 15 outstanding after forgiveness
    2026-01-12  line 5: loan L2 has 14 outstanding after forgiveness; offset O1 lapses
    2026-01-13  line 6: loan L2 has 13 outstanding after forgiveness
    2026-01-14  line 7: offset O1 is withdrawn

    `

  expect relief(journal, "--on 2026-02-01 --history") == CommandResult { stdout }
}

test "offers lapse in the order they were made, but not the one that's agreed" with scenarios {
  journal = `
    {"date":"2026-01-05","type":"loan","id":"L1","lender":"Istmo","borrower":"Refugio","item":"tent","units":20}
    {"date":"2026-01-06","type":"loan","id":"L2","lender":"Refugio","borrower":"Istmo","item":"tent","units":20}
    {"date":"2026-01-10","type":"offset","id":"O9","by":"Istmo","loan":"L1","units":12,"against":"L2","against_units":12}
    {"date":"2026-01-10","type":"offset","id":"O5","by":"Istmo","loan":"L1","units":8,"against":"L2","against_units":8}
    {"date":"2026-01-11","type":"offset","id":"O2","by":"Refugio","loan":"L2","units":9,"against":"L1","against_units":9}
    {"date":"2026-01-11","type":"offset","id":"O7","by":"Istmo","loan":"L1","units":12,"against":"L2","against_units":12}
    {"date":"2026-01-12","type":"consent","offset":"O7","by":"Refugio"}
    {"date":"2026-02-01","type":"shipment","id":"S1","loan":"L1","item":"tent","units":3,"lot":"FT-4","expires":"2026-12-01"}
    {"date":"2026-02-02","type":"inspection","shipment":"S1","passed":3}
    {"date":"2026-02-03","type":"accept","shipment":"S1","by":"Istmo"}
    `

  stdout = `
    2026-01-05  line 1: loan L1 is granted, due 2026-04-05
    2026-01-06  line 2: loan L2 is granted, due 2026-04-06
    2026-01-10  line 3: offset O9 awaits the consent of Refugio
    2026-01-10  line 4: offset O5 awaits the consent of Refugio
    2026-01-11  line 5: offset O2 awaits the consent of Istmo
    2026-01-11  line 6: offset O7 awaits the consent of Refugio
    2026-01-12  line 7: offset O7 is agreed; offset O9 lapses; offset O2 lapses
    2026-02-01  line 8: shipment S1 awaits inspection
    2026-02-02  line 9: shipment S1 has too little shelf life
    2026-02-03  line 10: shipment S1 is accepted despite its shelf life: it settles 3, with 0 to spare; offset O5 lapses

    `

  expect relief(journal, "--on 2026-03-01 --history") == CommandResult { stdout }
}
