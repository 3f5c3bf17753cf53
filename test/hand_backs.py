#!/usr/bin/env python3
"""Runs the built program, $PROGRAM, on long chains of onward loans whose goods are handed back."""
import json
import os
import subprocess

CHAINS, LENGTH = 100, 100
LOANS = CHAINS * LENGTH
AGENCIES = [f"a{n}" for n in range(30)]

with open(os.path.join(os.path.dirname(__file__), "../example/depot.json")) as file:
    depot = json.load(file)
depot["agencies"] = {name: {"limit": 10**15} for name in AGENCIES}
with open("depot.json", "w") as file:
    json.dump(depot, file)

# Ten tents go down each chain, to and fro between two agencies, and 7 come all the way back. That
# makes each offer of 4 lapse. One lot in ten is then recalled.
with open("journal.jsonl", "w") as file:
    def write(type, **fields):
        print(json.dumps({"date": "2027-01-01", "type": type, **fields}), file=file)

    for chain in range(CHAINS):
        ids = [f"L{chain}-{n}" for n in range(LENGTH)]
        lenders = [AGENCIES[(chain + n % 2) % 30] for n in range(LENGTH + 1)]
        write("loan", id=ids[0], lender=lenders[0], borrower=lenders[1], item="family tent",
              units=10, lot=f"{chain}")
        for n in range(1, LENGTH):
            write("onward", id=ids[n], source=ids[n - 1], borrower=lenders[n + 1], units=10)
        for n in range(1, LENGTH, 2):
            write("offset", id=ids[n], by=lenders[n], loan=ids[n], units=4, against=ids[n - 1],
                  against_units=4)
        for n in reversed(range(LENGTH)):
            write("hand_back", loan=ids[n], by=lenders[n], units=7)
    for chain in range(0, CHAINS, 10):
        write("recall", item="family tent", lot=f"{chain}")

command = [os.environ["PROGRAM"], "depot.json", "journal.jsonl", "--on", "2035-01-01"]
report = subprocess.run(command, check=True, capture_output=True, text=True).stdout
goods = report.split("\n\n")[1].splitlines()[2:]
assert sum(int(line.split()[-1]) for line in goods) == LOANS * 3 + LOANS // 10 * 7, goods
assert report.count(" lent onward") == report.count(" 3 lent onward") == LOANS - CHAINS

history = subprocess.run(command + ["--history"], check=True, capture_output=True).stdout
assert history.count(b" has 3 outstanding after the hand-back") == LOANS
assert history.count(b" lapses") == LOANS // 2
