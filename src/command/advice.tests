// The report's advice on lifting a suspension.
import server/scenarios { CommandResult }
import ../main { relief, ring_depot }

test "the advice is for the late units, and says what each waiting shipment needs" with scenarios {
  journal = `
    {"date":"2026-06-01","type":"loan","id":"L1","lender":"Istmo","borrower":"Refugio","item":"tent","units":30,"lot":"T-1"}
    {"date":"2026-06-10","type":"hand_back","loan":"L1","by":"Istmo","units":10}
    {"date":"2026-09-01","type":"shipment","id":"S1","loan":"L1","item":"dome","units":10,"lot":"N-1","expires":"2031-01-01"}
    {"date":"2026-09-01","type":"shipment","id":"S2","loan":"L1","item":"tent","units":25,"lot":"N-1","expires":"2028-09-15"}
    {"date":"2026-09-01","type":"shipment","id":"S3","loan":"L1","item":"tent","units":8,"lot":"N-1","expires":"2027-01-01"}
    {"date":"2026-09-02","type":"inspection","shipment":"S3","passed":7}
    {"date":"2026-09-25","type":"recall","item":"tent","lot":"T-1"}
    `

  stdout = `
    Borrowed relief stock on 2026-10-01

    Outstanding goods
      borrower  lender  item  units
      Refugio   Istmo   tent     30

    Open loans
      loan  borrower  lender  item  due         stage      lent  replaced  offset  forgiven  owed
      L1    Refugio   Istmo   tent  2026-08-30  suspended    30         0       0         0    30  the lot that was lent is recalled, 10 recalled and due 2026-11-09

    Waiting for a decision
      shipment S1 for loan L1 awaits inspection
      shipment S2 for loan L1 awaits inspection
      shipment S3 for loan L1 has too little shelf life, unless Istmo accepts it

    Borrowing limits
      agency   stage       limit   owes  may borrow
      Istmo    on time    100000      0      100000
      Refugio  suspended       0  12000           0
      Darien   on time    100000      0      100000

    To lift the suspension of Refugio
      Clear 20 tent of loan L1, by any mix of:
        shipping 20 tent, with 730 days of shelf life at inspection
        shipping 30 dome, with 730 days of shelf life at inspection
        shipment S1, for 6, if it all passes inspection
        shipment S2, for 20, if it all passes inspection and Istmo accepts its short shelf life
        shipment S3, for 7, if Istmo accepts its short shelf life
        forgiveness from Istmo

    `

  expect relief(journal, "--on 2026-10-01") == CommandResult { stdout }
}

test "the advice has as many offsets as it takes to clear a loan" with scenarios {
  journal = `
    {"date":"2026-06-01","type":"loan","id":"L1","lender":"Istmo","borrower":"Refugio","item":"tent","units":50}
    {"date":"2026-08-01","type":"loan","id":"L2","lender":"Refugio","borrower":"Istmo","item":"tent","units":10}
    {"date":"2026-08-01","type":"loan","id":"L3","lender":"Refugio","borrower":"Istmo","item":"tent","units":10}
    {"date":"2026-08-01","type":"loan","id":"L4","lender":"Refugio","borrower":"Istmo","item":"tent","units":10}
    {"date":"2026-08-01","type":"loan","id":"L5","lender":"Refugio","borrower":"Istmo","item":"tent","units":10}
    {"date":"2026-08-01","type":"loan","id":"L6","lender":"Refugio","borrower":"Istmo","item":"tent","units":10}
    `

  stdout = `
    Borrowed relief stock on 2026-10-01

    Outstanding goods
      borrower  lender   item  units
      Istmo     Refugio  tent     50
      Refugio   Istmo    tent     50

    Open loans
      loan  borrower  lender   item  due         stage      lent  replaced  offset  forgiven  owed
      L1    Refugio   Istmo    tent  2026-08-30  suspended    50         0       0         0    50
      L2    Istmo     Refugio  tent  2026-10-30  on time      10         0       0         0    10
      L3    Istmo     Refugio  tent  2026-10-30  on time      10         0       0         0    10
      L4    Istmo     Refugio  tent  2026-10-30  on time      10         0       0         0    10
      L5    Istmo     Refugio  tent  2026-10-30  on time      10         0       0         0    10
      L6    Istmo     Refugio  tent  2026-10-30  on time      10         0       0         0    10

    Borrowing limits
      agency   stage       limit   owes  may borrow
      Istmo    on time    100000  20000       80000
      Refugio  suspended       0  20000           0
      Darien   on time    100000      0      100000

    To lift the suspension of Refugio
      Clear 50 tent of loan L1, by any mix of:
        shipping 50 tent, with 730 days of shelf life at inspection
        shipping 75 dome, with 730 days of shelf life at inspection
        offsetting 10 against 10 of loan L2
        offsetting 10 against 10 of loan L3
        offsetting 10 against 10 of loan L4
        offsetting 10 against 10 of loan L5
        offsetting 10 against 10 of loan L6
        forgiveness from Istmo

    `

  expect relief(journal, "--on 2026-10-01") == CommandResult { stdout }
}

test "an offset is against the oldest loan that still clears the rest" with scenarios {
  journal = `
    {"date":"2026-06-01","type":"loan","id":"L1","lender":"Istmo","borrower":"Refugio","item":"tent","units":30}
    {"date":"2026-06-01","type":"loan","id":"L2","lender":"Istmo","borrower":"Refugio","item":"tent","units":30}
    {"date":"2026-08-01","type":"loan","id":"L3","lender":"Refugio","borrower":"Istmo","item":"tent","units":8}
    {"date":"2026-08-01","type":"loan","id":"L4","lender":"Refugio","borrower":"Istmo","item":"tent","units":12}
    {"date":"2026-08-01","type":"loan","id":"L5","lender":"Refugio","borrower":"Istmo","item":"tent","units":25}
    `

  stdout = `
    Borrowed relief stock on 2026-10-01

    Outstanding goods
      borrower  lender   item  units
      Istmo     Refugio  tent     45
      Refugio   Istmo    tent     60

    Open loans
      loan  borrower  lender   item  due         stage      lent  replaced  offset  forgiven  owed
      L1    Refugio   Istmo    tent  2026-08-30  suspended    30         0       0         0    30
      L2    Refugio   Istmo    tent  2026-08-30  suspended    30         0       0         0    30
      L3    Istmo     Refugio  tent  2026-10-30  on time       8         0       0         0     8
      L4    Istmo     Refugio  tent  2026-10-30  on time      12         0       0         0    12
      L5    Istmo     Refugio  tent  2026-10-30  on time      25         0       0         0    25

    Borrowing limits
      agency   stage       limit   owes  may borrow
      Istmo    on time    100000  18000       82000
      Refugio  suspended       0  24000           0
      Darien   on time    100000      0      100000

    To lift the suspension of Refugio
      Clear 30 tent of loan L1, by any mix of:
        shipping 30 tent, with 730 days of shelf life at inspection
        shipping 45 dome, with 730 days of shelf life at inspection
        offsetting 25 against 25 of loan L5
        offsetting 5 against 5 of loan L3
        forgiveness from Istmo
      Clear 30 tent of loan L2, by any mix of:
        shipping 30 tent, with 730 days of shelf life at inspection
        shipping 45 dome, with 730 days of shelf life at inspection
        offsetting 12 against 12 of loan L4
        offsetting 3 against 3 of loan L3
        forgiveness from Istmo

    `

  expect relief(journal, "--on 2026-10-01") == CommandResult { stdout }
}

test "the largest offsets come first, and rings get what they all leave" with scenarios {
  journal = `
    {"date":"2026-06-01","type":"loan","id":"L1","lender":"Istmo","borrower":"Refugio","item":"tent","units":50}
    {"date":"2026-06-01","type":"loan","id":"L2","lender":"Istmo","borrower":"Refugio","item":"tent","units":10}
    {"date":"2026-08-01","type":"loan","id":"L3","lender":"Refugio","borrower":"Istmo","item":"tent","units":7}
    {"date":"2026-08-01","type":"loan","id":"L4","lender":"Refugio","borrower":"Istmo","item":"dome","units":32}
    {"date":"2026-08-01","type":"loan","id":"L5","lender":"Refugio","borrower":"Istmo","item":"tent","units":15}
    {"date":"2026-08-01","type":"loan","id":"L6","lender":"Darien","borrower":"Istmo","item":"tent","units":12}
    {"date":"2026-08-01","type":"loan","id":"L7","lender":"Refugio","borrower":"Darien","item":"tent","units":12}
    `

  stdout = `
    Borrowed relief stock on 2026-10-01

    Outstanding goods
      borrower  lender   item  units
      Darien    Refugio  tent     12
      Istmo     Darien   tent     12
      Istmo     Refugio  dome     32
      Istmo     Refugio  tent     22
      Refugio   Istmo    tent     60

    Open loans
      loan  borrower  lender   item  due         stage      lent  replaced  offset  forgiven  owed
      L1    Refugio   Istmo    tent  2026-08-30  suspended    50         0       0         0    50
      L2    Refugio   Istmo    tent  2026-08-30  suspended    10         0       0         0    10
      L3    Istmo     Refugio  tent  2026-10-30  on time       7         0       0         0     7
      L4    Istmo     Refugio  dome  2026-10-30  on time      32         0       0         0    32
      L5    Istmo     Refugio  tent  2026-10-30  on time      15         0       0         0    15
      L6    Istmo     Darien   tent  2026-10-30  on time      12         0       0         0    12
      L7    Darien    Refugio  tent  2026-10-30  on time      12         0       0         0    12

    Borrowing limits
      agency   stage       limit   owes  may borrow
      Istmo    on time    100000  22560       77440
      Refugio  suspended       0  24000           0
      Darien   on time    100000   4800       95200

    To lift the suspension of Refugio
      Clear 50 tent of loan L1, by any mix of:
        shipping 50 tent, with 730 days of shelf life at inspection
        shipping 75 dome, with 730 days of shelf life at inspection
        offsetting 20 against 30 of loan L4
        offsetting 15 against 15 of loan L5
        offsetting 7 against 7 of loan L3
        offsetting 8 round the ring L1, L6, L7
        forgiveness from Istmo
      Clear 10 tent of loan L2, by any mix of:
        shipping 10 tent, with 730 days of shelf life at inspection
        shipping 15 dome, with 730 days of shelf life at inspection
        offsetting 4 round the ring L2, L6, L7
        forgiveness from Istmo

    `

  expect relief(journal, "--on 2026-10-01") == CommandResult { stdout }
}

test "each agency's advice has rings for what its two-way offsets leave" with scenarios {
  journal = `
    {"date":"2026-06-01","type":"loan","id":"L1","lender":"Istmo","borrower":"Refugio","item":"tent","units":30}
    {"date":"2026-06-01","type":"loan","id":"L2","lender":"Istmo","borrower":"Refugio","item":"tent","units":40}
    {"date":"2026-06-01","type":"loan","id":"L3","lender":"Darien","borrower":"Istmo","item":"tent","units":45}
    {"date":"2026-08-01","type":"loan","id":"L4","lender":"Refugio","borrower":"Darien","item":"tent","units":60}
    {"date":"2026-08-01","type":"loan","id":"L5","lender":"Refugio","borrower":"Istmo","item":"tent","units":10}
    `

  stdout = `
    Borrowed relief stock on 2026-10-01

    Outstanding goods
      borrower  lender   item  units
      Darien    Refugio  tent     60
      Istmo     Darien   tent     45
      Istmo     Refugio  tent     10
      Refugio   Istmo    tent     70

    Open loans
      loan  borrower  lender   item  due         stage      lent  replaced  offset  forgiven  owed
      L1    Refugio   Istmo    tent  2026-08-30  suspended    30         0       0         0    30
      L2    Refugio   Istmo    tent  2026-08-30  suspended    40         0       0         0    40
      L3    Istmo     Darien   tent  2026-08-30  suspended    45         0       0         0    45
      L4    Darien    Refugio  tent  2026-10-30  on time      60         0       0         0    60
      L5    Istmo     Refugio  tent  2026-10-30  on time      10         0       0         0    10

    Borrowing limits
      agency   stage       limit   owes  may borrow
      Istmo    suspended       0  22000           0
      Refugio  suspended       0  28000           0
      Darien   on time    100000  24000       76000
      Azuero   on time    100000      0      100000

    To lift the suspension of Istmo
      Clear 45 tent of loan L3, by any mix of:
        shipping 45 tent, with 730 days of shelf life at inspection
        shipping 2250 blanket, with 730 days of shelf life at inspection
        offsetting 30 round the ring L3, L4, L1
        offsetting 15 round the ring L3, L4, L2
        forgiveness from Darien

    To lift the suspension of Refugio
      Clear 30 tent of loan L1, by any mix of:
        shipping 30 tent, with 730 days of shelf life at inspection
        shipping 1500 blanket, with 730 days of shelf life at inspection
        offsetting 10 against 10 of loan L5
        offsetting 20 round the ring L1, L3, L4
        forgiveness from Istmo
      Clear 40 tent of loan L2, by any mix of:
        shipping 40 tent, with 730 days of shelf life at inspection
        shipping 2000 blanket, with 730 days of shelf life at inspection
        offsetting 25 round the ring L2, L3, L4
        forgiveness from Istmo

    `

  expect relief(journal, "--on 2026-10-01", ring_depot()) == CommandResult { stdout }
}
