#!/usr/bin/env python3
"""Runs the built program on long chains of onward loans whose goods are handed back."""
from harness import event, run, units_outstanding, write_depot, write_journal

CHAINS, LENGTH = 100, 100
LOANS = CHAINS * LENGTH
AGENCIES = [f"a{n}" for n in range(30)]


def events():
    """Ten tents go down each chain, to and fro between two agencies, and 7 come all the way back.

    That makes each offer of 4 lapse. One lot in ten is then recalled.
    """
    for chain in range(CHAINS):
        ids = [f"L{chain}-{n}" for n in range(LENGTH)]
        lenders = [AGENCIES[(chain + n % 2) % 30] for n in range(LENGTH + 1)]
        yield event("loan", id=ids[0], lender=lenders[0], borrower=lenders[1], item="family tent",
                    units=10, lot=f"{chain}")
        for n in range(1, LENGTH):
            yield event("onward", id=ids[n], source=ids[n - 1], borrower=lenders[n + 1], units=10)
        for n in range(1, LENGTH, 2):
            yield event("offset", id=ids[n], by=lenders[n], loan=ids[n], units=4,
                        against=ids[n - 1], against_units=4)
        for n in reversed(range(LENGTH)):
            yield event("hand_back", loan=ids[n], by=lenders[n], units=7)
    for chain in range(0, CHAINS, 10):
        yield event("recall", item="family tent", lot=f"{chain}")


write_depot(AGENCIES)
write_journal(events())

report = run("2035-01-01")
assert units_outstanding(report) == LOANS * 3 + LOANS // 10 * 7, units_outstanding(report)
assert report.count(" lent onward") == report.count(" 3 lent onward") == LOANS - CHAINS

history = run("2035-01-01", "--history")
assert history.count(" has 3 outstanding after the hand-back") == LOANS
assert history.count(" lapses") == LOANS // 2
