// What the command says of loans: their due dates, the limits on them, and how they escalate.
import server/scenarios { CommandResult }
import ../main { history_with_refusals, relief }

test "a loan is due within the term, and only its lender can bring that forward" with scenarios {
  journal = `
    {"date":"2026-06-01","type":"loan","id":"L1","lender":"Istmo","borrower":"Refugio","item":"tent","units":50,"due":"2026-08-31"}
    {"date":"2026-06-01","type":"loan","id":"L1","lender":"Istmo","borrower":"Refugio","item":"tent","units":50,"due":"2026-08-30"}
    {"date":"2026-06-02","type":"onward","id":"L2","source":"L1","borrower":"Darien","units":20,"due":"2026-06-20"}
    {"date":"2026-06-10","type":"call_in","loan":"L2","by":"Istmo"}
    {"date":"2026-06-10","type":"call_in","loan":"L1","by":"Istmo"}
    {"date":"2026-06-10","type":"call_in","loan":"L2","by":"Refugio"}
    {"date":"2026-06-20","type":"call_in","loan":"L1","by":"Istmo"}
    `

  stdout = `
    2026-06-01  line 1: refused: a loan must fall due within 90 days of its date
    2026-06-01  line 2: loan L1 is granted, due 2026-08-30
    2026-06-02  line 3: loan L2 is granted, due 2026-06-20
    2026-06-10  line 4: refused: only Refugio can do that
    2026-06-10  line 5: loan L1 is called in, due 2026-06-24
    2026-06-10  line 6: loan L2 is called in, due 2026-06-20
    2026-06-20  line 7: loan L1 is called in, due 2026-06-24

    `

  expect relief(journal, "--on 2026-10-01 --history") == history_with_refusals(stdout)
}

test "a loan is refused over the limit, which is cut once a debt is late enough" with scenarios {
  journal = `
    {"date":"2026-06-01","type":"loan","id":"L1","lender":"Istmo","borrower":"Refugio","item":"tent","units":100,"due":"2026-06-01"}
    {"date":"2026-06-01","type":"loan","id":"L2","lender":"Istmo","borrower":"Darien","item":"tent","units":251}
    {"date":"2026-06-01","type":"loan","id":"L2","lender":"Istmo","borrower":"Darien","item":"tent","units":250}
    {"date":"2026-06-01","type":"onward","id":"L3","source":"L1","borrower":"Darien","units":1}
    {"date":"2026-06-15","type":"loan","id":"L3","lender":"Istmo","borrower":"Refugio","item":"tent","units":26}
    {"date":"2026-06-15","type":"loan","id":"L3","lender":"Istmo","borrower":"Refugio","item":"tent","units":25}
    {"date":"2026-06-15","type":"loan","id":"L4","lender":"Istmo","borrower":"Istmo","item":"tent","units":1}
    {"date":"2026-06-15","type":"loan","id":"L4","lender":"Azuero","borrower":"Istmo","item":"tent","units":1}
    {"date":"2026-06-15","type":"loan","id":"L4","lender":"Darien","borrower":"Istmo","item":"yurt","units":1}
    `

  stdout = `
    2026-06-01  line 1: loan L1 is granted, due 2026-06-01
    2026-06-01  line 2: refused: it's worth 100400, and only 100000 may be borrowed
    2026-06-01  line 3: loan L2 is granted, due 2026-08-30
    2026-06-01  line 4: refused: it's worth 400, and only 0 may be borrowed
    2026-06-15  line 5: refused: it's worth 10400, and only 10000 may be borrowed
    2026-06-15  line 6: loan L3 is granted, due 2026-09-13
    2026-06-15  line 7: refused: an agency can't lend to itself
    2026-06-15  line 8: refused: there's no agency Azuero
    2026-06-15  line 9: refused: there's no item yurt

    `

  expect relief(journal, "--on 2026-10-01 --history") == history_with_refusals(stdout)
}

test "the report has each loan's stage, and each agency's worst" with scenarios {
  journal = `
    {"date":"2026-08-01","type":"loan","id":"L1","lender":"Istmo","borrower":"Refugio","item":"tent","units":10,"due":"2026-10-01"}
    {"date":"2026-08-01","type":"loan","id":"L2","lender":"Istmo","borrower":"Refugio","item":"tent","units":10,"due":"2026-09-30"}
    {"date":"2026-08-01","type":"loan","id":"L3","lender":"Istmo","borrower":"Refugio","item":"tent","units":10,"due":"2026-09-18"}
    {"date":"2026-08-01","type":"loan","id":"L4","lender":"Istmo","borrower":"Darien","item":"tent","units":10,"due":"2026-09-17"}
    {"date":"2026-08-01","type":"loan","id":"L5","lender":"Istmo","borrower":"Darien","item":"tent","units":120,"due":"2026-09-02"}
    {"date":"2026-10-02","type":"forgive","loan":"L5","by":"Istmo","units":120}
    `

  stdout = `
    Borrowed relief stock on 2026-10-01

    Outstanding goods
      borrower  lender  item  units
      Darien    Istmo   tent    130
      Refugio   Istmo   tent     30

    Open loans
      loan  borrower  lender  item  due         stage       lent  replaced  offset  forgiven  owed
      L1    Refugio   Istmo   tent  2026-10-01  on time       10         0       0         0    10
      L2    Refugio   Istmo   tent  2026-09-30  reminded      10         0       0         0    10
      L3    Refugio   Istmo   tent  2026-09-18  reminded      10         0       0         0    10
      L4    Darien    Istmo   tent  2026-09-17  restricted    10         0       0         0    10
      L5    Darien    Istmo   tent  2026-09-02  restricted   120         0       0         0   120

    Borrowing limits
      agency   stage        limit   owes  may borrow
      Istmo    on time     100000      0      100000
      Refugio  reminded    100000  12000       88000
      Darien   restricted   50000  52000           0

    `

  stderr = "relief: line 6 is after 2026-10-01, so the journal was followed only up to there\n"
  expect relief(journal, "--on 2026-10-01") == CommandResult { stdout, stderr }
}
