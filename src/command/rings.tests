// What the command says of rings, and the plan that --rings prints.
import server/scenarios { CommandResult }
import ../main { history_with_refusals, relief, ring_depot }

test "a ring lifts no suspension until its last consent" with scenarios {
  journal = `
    {"date":"2026-06-01","type":"loan","id":"L1","lender":"Istmo","borrower":"Refugio","item":"tent","units":50}
    {"date":"2026-06-01","type":"loan","id":"L2","lender":"Darien","borrower":"Istmo","item":"tent","units":40}
    {"date":"2026-06-01","type":"loan","id":"L3","lender":"Refugio","borrower":"Darien","item":"tent","units":50}
    {"date":"2026-10-01","type":"ring","id":"R1","by":"Istmo","loans":["L1","L2","L3"],"units":40}
    {"date":"2026-10-01","type":"consent","offset":"R1","by":"Darien"}
    {"date":"2026-10-01","type":"consent","offset":"R1","by":"Darien"}
    {"date":"2026-10-01","type":"consent","offset":"R1","by":"Istmo"}
    {"date":"2026-10-01","type":"consent","offset":"R1","by":"Azuero"}
    {"date":"2026-10-01","type":"loan","id":"L4","lender":"Azuero","borrower":"Istmo","item":"tent","units":5}
    {"date":"2026-10-01","type":"consent","offset":"R1","by":"Refugio"}
    {"date":"2026-10-01","type":"loan","id":"L4","lender":"Azuero","borrower":"Istmo","item":"tent","units":5}
    {"date":"2026-10-01","type":"consent","offset":"R1","by":"Refugio"}
    `

  stdout = `
    2026-06-01  line 1: loan L1 is granted, due 2026-08-30
    2026-06-01  line 2: loan L2 is granted, due 2026-08-30
    2026-06-01  line 3: loan L3 is granted, due 2026-08-30
    2026-10-01  line 4: offset R1 awaits the consent of Refugio, Darien
    2026-10-01  line 5: offset R1 awaits the consent of Refugio
    2026-10-01  line 6: refused: Darien has already consented
    2026-10-01  line 7: refused: Istmo has already consented
    2026-10-01  line 8: refused: Azuero isn't a party to those loans
    2026-10-01  line 9: refused: Istmo is suspended
    2026-10-01  line 10: offset R1 is agreed
    2026-10-01  line 11: loan L4 is granted, due 2026-12-30
    2026-10-01  line 12: refused: the offset is already agreed

    `

  expect relief(journal, "--on 2026-10-01 --history", ring_depot()) == history_with_refusals(stdout)
}

test "the report says who's left to consent to a ring, which may have an onward loan"
    with scenarios {
  journal = `
    {"date":"2026-06-01","type":"loan","id":"L1","lender":"Istmo","borrower":"Refugio","item":"tent","units":50}
    {"date":"2026-06-01","type":"onward","id":"L2","source":"L1","borrower":"Darien","units":30}
    {"date":"2026-06-01","type":"loan","id":"L3","lender":"Darien","borrower":"Istmo","item":"tent","units":45}
    {"date":"2026-06-20","type":"ring","id":"R1","by":"Refugio","loans":["L1","L3","L2"],"units":20}
    {"date":"2026-06-20","type":"ring","id":"R2","by":"Darien","loans":["L1","L3","L2"],"units":10}
    {"date":"2026-06-20","type":"consent","offset":"R2","by":"Istmo"}
    {"date":"2026-06-20","type":"consent","offset":"R1","by":"Darien"}
    {"date":"2026-06-20","type":"consent","offset":"R1","by":"Istmo"}
    {"date":"2026-06-20","type":"ring","id":"R3","by":"Istmo","loans":["L2","L1","L3"],"units":5}
    `

  stdout = `
    Borrowed relief stock on 2026-07-01

    Outstanding goods
      borrower  lender   item  units
      Darien    Refugio  tent     10
      Istmo     Darien   tent     25
      Refugio   Istmo    tent     30

    Open loans
      loan  borrower  lender   item  due         stage    lent  replaced  offset  forgiven  owed
      L1    Refugio   Istmo    tent  2026-08-30  on time    50         0      20         0    30  30 lent onward
      L2    Darien    Refugio  tent  2026-08-30  on time    30         0      20         0    10  from L1
      L3    Istmo     Darien   tent  2026-08-30  on time    45         0      20         0    25

    Waiting for a decision
      offset R2 awaits the consent of Refugio
      offset R3 awaits the consent of Darien, Refugio

    Borrowing limits
      agency   stage     limit   owes  may borrow
      Istmo    on time  100000  10000       90000
      Refugio  on time  100000  12000       88000
      Darien   on time  100000   4000       96000
      Azuero   on time  100000      0      100000

    `

  expect relief(journal, "--on 2026-07-01", ring_depot()) == CommandResult { stdout }
}

test "a ring is refused for the first of its faults, and shares its id with offsets"
    with scenarios {
  journal = `
    {"date":"2026-06-01","type":"loan","id":"L1","lender":"Istmo","borrower":"Refugio","item":"tent","units":50}
    {"date":"2026-06-01","type":"loan","id":"L2","lender":"Darien","borrower":"Istmo","item":"tent","units":40}
    {"date":"2026-06-01","type":"loan","id":"L3","lender":"Refugio","borrower":"Darien","item":"tent","units":30}
    {"date":"2026-06-01","type":"loan","id":"L4","lender":"Refugio","borrower":"Istmo","item":"tent","units":10}
    {"date":"2026-06-01","type":"loan","id":"L5","lender":"Refugio","borrower":"Darien","item":"blanket","units":500}
    {"date":"2026-06-01","type":"loan","id":"L6","lender":"Istmo","borrower":"Darien","item":"tent","units":10}
    {"date":"2026-10-01","type":"offset","id":"O1","by":"Refugio","loan":"L1","units":5,"against":"L4","against_units":5}
    {"date":"2026-10-01","type":"ring","id":"O1","by":"Refugio","loans":["L1","L9"],"units":5}
    {"date":"2026-10-01","type":"ring","id":"R1","by":"Refugio","loans":["L9","L8"],"units":5}
    {"date":"2026-10-01","type":"ring","id":"R1","by":"Refugio","loans":[],"units":5}
    {"date":"2026-10-01","type":"ring","id":"R1","by":"Refugio","loans":["L1","L4"],"units":5}
    {"date":"2026-10-01","type":"ring","id":"R1","by":"Azuero","loans":["L1","L3","L2"],"units":5}
    {"date":"2026-10-01","type":"ring","id":"R1","by":"Refugio","loans":["L1","L2","L5"],"units":5}
    {"date":"2026-10-01","type":"ring","id":"R1","by":"Refugio","loans":["L1","L2","L6","L4"],"units":5}
    {"date":"2026-10-01","type":"ring","id":"R1","by":"Azuero","loans":["L1","L2","L3"],"units":99}
    {"date":"2026-10-01","type":"ring","id":"R1","by":"Refugio","loans":["L1","L2","L3"],"units":41}
    {"date":"2026-10-01","type":"ring","id":"R1","by":"Refugio","loans":["L3","L1","L2"],"units":30}
    {"date":"2026-10-01","type":"offset","id":"R1","by":"Refugio","loan":"L1","units":5,"against":"L4","against_units":5}
    `

  stdout = `
    2026-06-01  line 1: loan L1 is granted, due 2026-08-30
    2026-06-01  line 2: loan L2 is granted, due 2026-08-30
    2026-06-01  line 3: loan L3 is granted, due 2026-08-30
    2026-06-01  line 4: loan L4 is granted, due 2026-08-30
    2026-06-01  line 5: loan L5 is granted, due 2026-08-30
    2026-06-01  line 6: loan L6 is granted, due 2026-08-30
    2026-10-01  line 7: offset O1 awaits the consent of Istmo
    2026-10-01  line 8: refused: the id O1 is already used
    2026-10-01  line 9: refused: there's no loan L9
    2026-10-01  line 10: refused: those loans aren't a ring of one item
    2026-10-01  line 11: refused: those loans aren't a ring of one item
    2026-10-01  line 12: refused: those loans aren't a ring of one item
    2026-10-01  line 13: refused: those loans aren't a ring of one item
    2026-10-01  line 14: refused: those loans aren't a ring of one item
    2026-10-01  line 15: refused: Azuero isn't a party to those loans
    2026-10-01  line 16: refused: loan L2 has only 40 outstanding
    2026-10-01  line 17: offset R1 awaits the consent of Darien, Istmo
    2026-10-01  line 18: refused: the id R1 is already used

    `

  expect relief(journal, "--on 2026-10-01 --history", ring_depot()) == history_with_refusals(stdout)
}

test "rings lapse, and are withdrawn, along with two-way offers" with scenarios {
  journal = `
    {"date":"2026-06-01","type":"loan","id":"L1","lender":"Istmo","borrower":"Refugio","item":"tent","units":50}
    {"date":"2026-06-01","type":"loan","id":"L2","lender":"Darien","borrower":"Istmo","item":"tent","units":50}
    {"date":"2026-06-01","type":"loan","id":"L3","lender":"Refugio","borrower":"Darien","item":"tent","units":50}
    {"date":"2026-06-01","type":"loan","id":"L4","lender":"Refugio","borrower":"Istmo","item":"tent","units":50}
    {"date":"2026-10-01","type":"ring","id":"R1","by":"Refugio","loans":["L1","L2","L3"],"units":45}
    {"date":"2026-10-01","type":"offset","id":"O1","by":"Refugio","loan":"L1","units":41,"against":"L4","against_units":41}
    {"date":"2026-10-01","type":"ring","id":"R2","by":"Refugio","loans":["L1","L2","L3"],"units":40}
    {"date":"2026-10-01","type":"ring","id":"R3","by":"Refugio","loans":["L1","L2","L3"],"units":10}
    {"date":"2026-10-01","type":"consent","offset":"R2","by":"Istmo"}
    {"date":"2026-10-01","type":"consent","offset":"R3","by":"Istmo"}
    {"date":"2026-10-01","type":"consent","offset":"R3","by":"Darien"}
    {"date":"2026-10-01","type":"shipment","id":"S1","loan":"L2","item":"tent","units":1,"lot":"T-1","expires":"2031-01-01"}
    {"date":"2026-10-01","type":"inspection","shipment":"S1","passed":1}
    {"date":"2026-10-01","type":"recall","item":"tent","lot":"T-1"}
    {"date":"2026-10-01","type":"consent","offset":"R2","by":"Darien"}
    {"date":"2026-10-01","type":"withdraw","offset":"R2","by":"Darien"}
    {"date":"2026-10-01","type":"ring","id":"R4","by":"Refugio","loans":["L1","L2","L3"],"units":40}
    {"date":"2026-10-01","type":"consent","offset":"R4","by":"Darien"}
    {"date":"2026-10-01","type":"withdraw","offset":"R4","by":"Azuero"}
    {"date":"2026-10-01","type":"withdraw","offset":"R4","by":"Darien"}
    {"date":"2026-10-01","type":"consent","offset":"R4","by":"Istmo"}
    `

  stdout = `
    2026-06-01  line 1: loan L1 is granted, due 2026-08-30
    2026-06-01  line 2: loan L2 is granted, due 2026-08-30
    2026-06-01  line 3: loan L3 is granted, due 2026-08-30
    2026-06-01  line 4: loan L4 is granted, due 2026-08-30
    2026-10-01  line 5: offset R1 awaits the consent of Istmo, Darien
    2026-10-01  line 6: offset O1 awaits the consent of Istmo
    2026-10-01  line 7: offset R2 awaits the consent of Istmo, Darien
    2026-10-01  line 8: offset R3 awaits the consent of Istmo, Darien
    2026-10-01  line 9: offset R2 awaits the consent of Darien
    2026-10-01  line 10: offset R3 awaits the consent of Darien
    2026-10-01  line 11: offset R3 is agreed; offset R1 lapses; offset O1 lapses
    2026-10-01  line 12: shipment S1 awaits inspection
    2026-10-01  line 13: shipment S1 is good: it settles 1, with 0 to spare; offset R2 lapses
    2026-10-01  line 14: the recall reopens 1 of loan L2
    2026-10-01  line 15: refused: the offset has lapsed
    2026-10-01  line 16: offset R2 is withdrawn
    2026-10-01  line 17: offset R4 awaits the consent of Istmo, Darien
    2026-10-01  line 18: offset R4 awaits the consent of Istmo
    2026-10-01  line 19: refused: Azuero isn't a party to those loans
    2026-10-01  line 20: offset R4 is withdrawn
    2026-10-01  line 21: refused: the offset is already withdrawn

    `

  expect relief(journal, "--on 2026-10-01 --history", ring_depot()) == history_with_refusals(stdout)
}

test "a ring clears the units that are due soonest" with scenarios {
  journal = `
    {"date":"2026-06-01","type":"loan","id":"L1","lender":"Istmo","borrower":"Refugio","item":"tent","units":50}
    {"date":"2026-06-01","type":"loan","id":"L2","lender":"Darien","borrower":"Istmo","item":"tent","units":30}
    {"date":"2026-06-01","type":"loan","id":"L3","lender":"Azuero","borrower":"Darien","item":"tent","units":30}
    {"date":"2026-06-01","type":"loan","id":"L4","lender":"Refugio","borrower":"Azuero","item":"tent","units":30}
    {"date":"2026-08-01","type":"shipment","id":"S1","loan":"L1","item":"tent","units":20,"lot":"T-1","expires":"2031-01-01"}
    {"date":"2026-08-02","type":"inspection","shipment":"S1","passed":20}
    {"date":"2026-09-25","type":"recall","item":"tent","lot":"T-1"}
    {"date":"2026-10-01","type":"ring","id":"R1","by":"Azuero","loans":["L1","L2","L3","L4"],"units":30}
    {"date":"2026-10-01","type":"consent","offset":"R1","by":"Darien"}
    {"date":"2026-10-01","type":"consent","offset":"R1","by":"Refugio"}
    {"date":"2026-10-01","type":"consent","offset":"R1","by":"Istmo"}
    `

  stdout = `
    Borrowed relief stock on 2026-10-01

    Outstanding goods
      borrower  lender  item  units
      Refugio   Istmo   tent     20

    Open loans
      loan  borrower  lender  item  due         stage    lent  replaced  offset  forgiven  owed
      L1    Refugio   Istmo   tent  2026-11-09  on time    50         0      30         0    20  20 recalled and due 2026-11-09

    Borrowing limits
      agency   stage     limit  owes  may borrow
      Istmo    on time  100000     0      100000
      Refugio  on time  100000  8000       92000
      Darien   on time  100000     0      100000
      Azuero   on time  100000     0      100000

    `

  expect relief(journal, "--on 2026-10-01", ring_depot()) == CommandResult { stdout }
}

test "the plan has each loan's shortest rings first, and ties go to the loans granted first"
    with scenarios {
  journal = `
    {"date":"2026-06-01","type":"loan","id":"L1","lender":"Istmo","borrower":"Refugio","item":"tent","units":50}
    {"date":"2026-06-01","type":"loan","id":"L2","lender":"Azuero","borrower":"Istmo","item":"tent","units":30}
    {"date":"2026-06-01","type":"loan","id":"L3","lender":"Darien","borrower":"Azuero","item":"tent","units":25}
    {"date":"2026-06-01","type":"loan","id":"L9","lender":"Darien","borrower":"Istmo","item":"tent","units":10}
    {"date":"2026-06-01","type":"loan","id":"L5","lender":"Darien","borrower":"Istmo","item":"tent","units":5}
    {"date":"2026-06-01","type":"loan","id":"L6","lender":"Refugio","borrower":"Darien","item":"tent","units":12}
    {"date":"2026-06-01","type":"loan","id":"L7","lender":"Refugio","borrower":"Darien","item":"tent","units":60}
    {"date":"2026-06-01","type":"loan","id":"L8","lender":"Refugio","borrower":"Istmo","item":"tent","units":50}
    {"date":"2026-06-01","type":"loan","id":"B1","lender":"Refugio","borrower":"Azuero","item":"blanket","units":300}
    {"date":"2026-06-01","type":"loan","id":"B2","lender":"Azuero","borrower":"Darien","item":"blanket","units":200}
    {"date":"2026-06-01","type":"loan","id":"B3","lender":"Darien","borrower":"Refugio","item":"blanket","units":250}
    {"date":"2026-10-01","type":"ring","id":"R1","by":"Refugio","loans":["L1","L9","L6"],"units":10}
    `

  stdout = `
    10 tent: loans L1, L9, L6 (Refugio, Istmo, Darien)
    2 tent: loans L1, L5, L6 (Refugio, Istmo, Darien)
    3 tent: loans L1, L5, L7 (Refugio, Istmo, Darien)
    25 tent: loans L1, L2, L3, L7 (Refugio, Istmo, Azuero, Darien)
    200 blanket: loans B1, B3, B2 (Azuero, Refugio, Darien)

    `

  expect relief(journal, "--on 2026-10-01 --rings", ring_depot()) == CommandResult { stdout }
}

test "a plan with no ring says so, and has the report's warnings and exit code" with scenarios {
  journal = `
    {"date":"2026-06-01","type":"loan","id":"L1","lender":"Istmo","borrower":"Refugio","item":"tent","units":50}
    {"date":"2026-06-01","type":"loan","id":"L2","lender":"Refugio","borrower":"Istmo","item":"tent","units":50}
    {"date":"2026-06-01","type":"loan","id":"L3","lender":"Darien","borrower":"Istmo","item":"tent","units":10}
    {"date":"2026-06-01","type":"loan","id":"L4","lender":"Refugio","borrower":"Darien","item":"blanket","units":500}
    {"date":"2026-06-01","type":"loan","id":"L5","lender":"Refugio","borrower":"Darien","item":"tent","units":10}
    {"date":"2026-10-01","type":"forgive","loan":"L5","by":"Refugio","units":10}
    {"date":"2026-10-01","type":"forgive","loan":"L3","by":"Istmo","units":1}
    `

  stdout = "No ring can be offset.\n"
  stderr = "relief: line 7 is refused: only Darien can do that\n"
  expect relief(journal, "--on 2026-10-01 --rings", ring_depot())
    == CommandResult { exit_code: 1, stdout, stderr }
}
