#!/usr/bin/env python3
"""Runs the built program on 10,000 loans that shipments settle, while offers on them lapse."""
import datetime
import sys

from harness import event, run, units_outstanding, write_depot, write_journal

LOANS = int(sys.argv[1]) if len(sys.argv) > 1 else 10_000
AGENCIES = ["a", "b", "c", "d"]
TENT = "family tent"


def day(number):
    return datetime.date(2027, 1, 1) + datetime.timedelta(number)


def settle(date, n):
    yield event("shipment", date, id=f"S{n}", loan=f"L{n}", item=TENT, units=6, lot=f"{n % 1000}",
                expires="2040-01-01")
    yield event("inspection", date, shipment=f"S{n}", passed=6)
    yield event("forgive", date, loan=f"L{n}", by=AGENCIES[n % 4], units=1)


def events():
    """Each loan of 10 tents has 6 replaced and 1 forgiven. One lot in ten is then recalled.

    Before they're settled, two loans in four are offered against each other twice: for the 3 tents
    that will be left, and for 4, which lapses.
    """
    for n in range(LOANS):
        date, lender, borrower = day(n * 900 // LOANS), AGENCIES[n % 4], AGENCIES[(n + 2) % 4]
        yield event("loan", date, id=f"L{n}", lender=lender, borrower=borrower, item=TENT, units=10)
        if n % 4 == 2:
            for units in [3, 4]:
                yield event("offset", date, id=f"O{n}-{units}", by=lender, loan=f"L{n}",
                            units=units, against=f"L{n - 2}", against_units=units)
        if n % 4 == 3:
            for m in range(n - 3, n + 1):
                yield from settle(date, m)
    for lot in range(0, 1000, 10):
        yield event("recall", day(900), item=TENT, lot=f"{lot}")


write_depot(AGENCIES, loan_days=1000)
write_journal(events())

report = run("2035-01-01")
assert units_outstanding(report) == LOANS * 3 + LOANS // 10 * 6, units_outstanding(report)
assert report.count("  Clear ") == LOANS
assert report.count("awaits the consent") == report.count("-3 awaits the consent") == LOANS // 4

history = run("2035-01-01", "--history")
assert history.count("\n") == LOANS * 4 + LOANS // 2 + 100
assert history.count(" lapses") == history.count("-4 lapses") == LOANS // 4
