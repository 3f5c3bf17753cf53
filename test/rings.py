#!/usr/bin/env python3
"""Runs the built program on 10,000 loans that make rings as long as 30 agencies can."""
import collections
import random

from harness import event, run, write_depot, write_journal

LOANS, OFFERS, SIZE = 10_000, 3_000, 30
AGENCIES = [f"A{n}" for n in range(SIZE)]
TODAY = "2028-01-01"
random.seed(1)

owed = {f"L{n}": random.randint(100, 1000) for n in range(LOANS)}
loans_of = [list(owed)[n::SIZE] for n in range(SIZE)]


def events():
    """Each agency only borrows from the next, so a ring is any one loan of each.

    Every loan is partly forgiven while all the offers are open, and then two offers in three are
    agreed. This keeps `owed` up to date.
    """
    for n, (loan, units) in enumerate(owed.items()):
        yield event("loan", id=loan, borrower=AGENCIES[n % SIZE], lender=AGENCIES[(n + 1) % SIZE],
                    item="family tent", units=units)
    rings = [[random.choice(loans) for loans in loans_of] for _ in range(OFFERS)]
    for n, ring in enumerate(rings):
        yield event("ring", id=f"R{n}", by=AGENCIES[0], loans=ring, units=1)
    for n, loan in enumerate(owed):
        yield event("forgive", loan=loan, by=AGENCIES[(n + 1) % SIZE], units=1)
        owed[loan] -= 1
    for n, ring in enumerate(rings):
        if n % 3 == 0:
            continue
        for agency in AGENCIES[1:]:
            yield event("consent", offset=f"R{n}", by=agency)
        for loan in ring:
            owed[loan] -= 1


def check_rings(rings):
    """They overdraw no loan, and go on until the agency that owes the least owes nothing."""
    used = collections.Counter()
    for units, loans in rings:
        for loan in loans.split(", "):
            used[loan] += int(units)
    assert all(units <= owed[loan] for loan, units in used.items())
    least = min(sum(owed[loan] for loan in loans) for loans in loans_of)
    assert all(sum(used[loan] for loan in loans) == least for loans in loans_of)


write_depot(AGENCIES)
write_journal(events())

assert run(TODAY, "--history").count(" is agreed\n") == OFFERS * 2 // 3
plan = run(TODAY, "--rings")
check_rings(line.split(" (")[0].split(" family tent: loans ") for line in plan.splitlines())

summary, *advice = run(TODAY).split("To lift the suspension of ")
assert summary.count("awaits the consent") == OFFERS // 3 and len(advice) == SIZE
for section in advice[::10]:
    check_rings(line.removeprefix("    offsetting ").split(" round the ring ")
                for line in section.splitlines() if " round the ring " in line)
