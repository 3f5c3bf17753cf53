#!/usr/bin/env python3
"""Times the report of the built program on 10,000 loans that call for much advice.

The history of the same journal has no advice, and is the yardstick for this machine. The
report may take five times as long, or five seconds if that's more.
"""
import resource

from harness import event, run, write_depot, write_journal

LOANS, MOST_HISTORIES = 10_000, 5
AGENCIES = [f"Agency {n}" for n in range(30)]


def timed(*options):
    before = resource.getrusage(resource.RUSAGE_CHILDREN).ru_utime
    output = run("2026-10-01", *options)
    return output, resource.getrusage(resource.RUSAGE_CHILDREN).ru_utime - before


def check(name, items, rows, loans, shipments, offsets):
    """Each loan is (lender, borrower, item, units). The advice has so many lines of each way."""
    write_depot(AGENCIES, items, rows)
    write_journal(event("loan", "2026-06-01", id=f"L{n}", lender=AGENCIES[lender],
                        borrower=AGENCIES[borrower], item=item, units=units)
                  for n, (lender, borrower, item, units) in enumerate(loans))

    _, yardstick = timed("--history")
    report, seconds = timed()
    print(f"{name}: the report took {seconds:.1f} s, and the history {yardstick:.1f} s")
    assert (report.count("    shipping "), report.count(" against ")) == (shipments, offsets), name
    assert seconds <= MOST_HISTORIES * max(yardstick, 1), name


def tents_for_blankets(kinds):
    """Two agencies have most of the loans. Any tent replaces any other, as does any blanket."""
    items = [f"{kind} {n}" for kind in ("tent", "blanket") for n in range(kinds)]
    rows = [(a, 1, b, 1) for a in items for b in items if a != b and a[0] == b[0]]
    parties = [(n % 2, 1 - n % 2) if n < 8000 else (n % 30, (n + 7) % 30) for n in range(LOANS)]
    loans = [(*parties[n], items[n % 2 * kinds + n // 2 % kinds], 10) for n in range(LOANS)]
    check(f"{len(rows)} rows", items, rows, loans, shipments=LOANS * kinds, offsets=0)


def one_loan_against_all():
    """It takes an offset against each of the others, and each of those takes one against it."""
    credits = [(1, 0, "tent", 1 + n % 97) for n in range(LOANS - 1)]
    loans = [(0, 1, "tent", sum(units for *_, units in credits))] + credits
    check("one loan", ["tent"], [], loans, shipments=LOANS, offsets=2 * len(credits))


def uneven_rates(kinds):
    """Any 3 blankets replace any 2 tents, so each loan of 7 keeps one that no offset can use."""
    tents, blankets = ([f"{kind} {n}" for n in range(kinds)] for kind in ("tent", "blanket"))
    rows = [(tent, 2, blanket, 3) for tent in tents for blanket in blankets]
    loans = [(0, 1, tents[n // 5 % kinds], 16) if n % 5 == 0 else (1, 0, blankets[n % kinds], 7)
             for n in range(LOANS)]
    check("uneven rates", tents + blankets, rows, loans, shipments=LOANS + LOANS // 5 * kinds,
          offsets=2 * (LOANS - LOANS // 5))


def spread_out(kinds):
    """Every agency owes every other, and each loan has one just like it that runs the other way."""
    items = [f"tent {n}" for n in range(kinds)]
    rows = [(a, 1, b, 1) for a in items for b in items if a != b]
    pairs = [(a, b) for a in range(len(AGENCIES)) for b in range(a)]
    out = [(*pairs[n % len(pairs)], items[n % kinds], 10) for n in range(LOANS // 2)]
    loans = out + [(borrower, lender, *goods) for lender, borrower, *goods in out]
    check("spread out", items, rows, loans, shipments=LOANS * kinds, offsets=LOANS)


tents_for_blankets(20)
tents_for_blankets(60)
one_loan_against_all()
uneven_rates(40)
spread_out(61)
