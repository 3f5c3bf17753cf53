#!/usr/bin/env python3
"""Runs the built program, $PROGRAM, on 10,000 loans that make rings as long as 30 agencies can."""
import collections
import json
import os
import random
import subprocess

LOANS, OFFERS, SIZE = 10_000, 3_000, 30
AGENCIES = [f"A{n}" for n in range(SIZE)]
random.seed(1)

with open(os.path.join(os.path.dirname(__file__), "../example/depot.json")) as file:
    depot = json.load(file)
depot["agencies"] = {name: {"limit": 10**15} for name in AGENCIES}
with open("depot.json", "w") as file:
    json.dump(depot, file)

# Each agency only borrows from the next, so a ring is any one loan of each. Every loan is partly
# forgiven while all the offers are open, and then two offers in three are agreed.
owed = {f"L{n}": random.randint(100, 1000) for n in range(LOANS)}
loans_of = [list(owed)[n::SIZE] for n in range(SIZE)]
with open("journal.jsonl", "w") as file:
    def write(type, **fields):
        print(json.dumps({"date": "2027-01-01", "type": type, **fields}), file=file)

    for n, (loan, units) in enumerate(owed.items()):
        write("loan", id=loan, borrower=AGENCIES[n % SIZE], lender=AGENCIES[(n + 1) % SIZE],
              item="family tent", units=units)
    rings = [[random.choice(loans) for loans in loans_of] for _ in range(OFFERS)]
    for n, ring in enumerate(rings):
        write("ring", id=f"R{n}", by=AGENCIES[0], loans=ring, units=1)
    for n, loan in enumerate(owed):
        write("forgive", loan=loan, by=AGENCIES[(n + 1) % SIZE], units=1)
        owed[loan] -= 1
    for n, ring in enumerate(rings):
        if n % 3 == 0:
            continue
        for agency in AGENCIES[1:]:
            write("consent", offset=f"R{n}", by=agency)
        for loan in ring:
            owed[loan] -= 1


def run(*options):
    command = [os.environ["PROGRAM"], "depot.json", "journal.jsonl", "--on", "2028-01-01", *options]
    return subprocess.run(command, check=True, capture_output=True, text=True).stdout


def check_rings(rings):
    """They overdraw no loan, and go on until the agency that owes the least owes nothing."""
    used = collections.Counter()
    for units, loans in rings:
        for loan in loans.split(", "):
            used[loan] += int(units)
    assert all(units <= owed[loan] for loan, units in used.items())
    least = min(sum(owed[loan] for loan in loans) for loans in loans_of)
    assert all(sum(used[loan] for loan in loans) == least for loans in loans_of)


assert run("--history").count(" is agreed\n") == OFFERS * 2 // 3
check_rings(line.split(" (")[0].split(" family tent: loans ") for line in run("--rings").splitlines())

summary, *advice = run().split("To lift the suspension of ")
assert summary.count("awaits the consent") == OFFERS // 3 and len(advice) == SIZE
for section in advice[::10]:
    check_rings(line.removeprefix("    offsetting ").split(" round the ring ")
                for line in section.splitlines() if " round the ring " in line)
