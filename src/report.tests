import ./testing/samples {
  day, inspect, ledger_after, lend, onward, propose_swap, recall, ship, withdraw,
}

// README.md has the usual case. Here the figures that could be mixed up all differ.
test "a report shows part of a loan in grace, a recalled lot, an offer and two suspensions" {
  ledger = ledger_after([
    lend("L1", "ana", "bay", 10, due: day(0), lot: "X"),
    onward("L2", "L1", "cruz", 2),
    lend("L3", "bay", "ana", 8, "dome"),
    lend("L4", "ana", "cruz", 20, "blanket", day(0)),
    ship("S1", "L1", 3),
    inspect("S1", 3),
    ship("S2", "L1", 1, lot: "B"),
    recall("A"),
    recall("X"),
    propose_swap("O1", "bay", "L1", 2, "L3", 3),
    propose_swap("O2", "ana", "L1", 2, "L3", 3),
    withdraw("O2", "ana"),
  ])

  expect report(ledger, day(30)) == """
    Borrowed relief stock on 2027-01-31

    Outstanding goods
      borrower  lender  item     units
      ana       bay     dome         8
      bay       ana     tent        10
      cruz      ana     blanket     20
      cruz      bay     tent         2

    Open loans
      loan  borrower  lender  item     due         stage      lent  replaced  offset  forgiven  owed
      L1    bay       ana     tent     2027-01-01  suspended    10         0       0         0    10  2 lent onward, the lot that was lent is recalled, 3 recalled and due 2027-02-15
      L2    cruz      bay     tent     2027-04-01  on time       2         0       0         0     2  from L1, the lot that was lent is recalled
      L3    ana       bay     dome     2027-04-01  on time       8         0       0         0     8
      L4    cruz      ana     blanket  2027-01-01  suspended    20         0       0         0    20

    Waiting for a decision
      shipment S2 for loan L1 awaits inspection
      offset O1 awaits the consent of ana

    Borrowing limits
      agency  stage      limit  owes  may borrow
      ana     on time    10000   560        9440
      bay     suspended      0  1000           0
      cruz    suspended      0   300           0

    To lift the suspension of bay
      Clear 7 tent of loan L1, by any mix of:
        shipping 7 tent, with 365 days of shelf life at inspection
        shipping 11 dome, with 365 days of shelf life at inspection
        shipment S2, for 1, if it all passes inspection
        offsetting 4 against 6 of loan L3
        forgiveness from ana

    To lift the suspension of cruz
      Clear 20 blanket of loan L4, by any mix of:
        shipping 20 blanket
        forgiveness from ana

    """
}

test "a waiting shipment is advised for what it would clear, with all that it waits for" {
  ledger = ledger_after([
    lend("L1", "ana", "bay", 10, due: day(0)),
    ship("S1", "L1", 1, "dome"),              // less than a tent's worth
    ship("S2", "L1", 12, expires: day(394)),  // long enough when it was sent, but not by day 30
    ship("S3", "L1", 9, expires: day(1)),
    inspect("S3", 2),
    ship("S4", "L1", 5, "dome", day(395)),
  ])

  expect report(ledger, day(30)).ends_with("""
        shipping 15 dome, with 365 days of shelf life at inspection
        shipment S2, for 10, if it all passes inspection and ana accepts its short shelf life
        shipment S3, for 2, if ana accepts its short shelf life
        shipment S4, for 3, if it all passes inspection
        forgiveness from ana

    """)
}
