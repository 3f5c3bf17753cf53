#!/usr/bin/env python3
"""Runs the built program, $PROGRAM, on many loans and offers, and checks what's left of them."""
import datetime
import json
import os
import subprocess
import sys

LOANS = int(sys.argv[1]) if len(sys.argv) > 1 else 10_000
AGENCIES = ["a", "b", "c", "d"]

with open(os.path.join(os.path.dirname(__file__), "../example/depot.json")) as file:
    depot = json.load(file)
depot["agencies"] = {name: {"limit": 10**15} for name in AGENCIES}
depot["terms"]["loan_days"] = 1000
with open("depot.json", "w") as file:
    json.dump(depot, file)

# Each loan of 10 tents has 6 replaced and 1 forgiven. One lot in ten is then recalled.
# Before they're settled, two loans in four are offered against each other twice: for the 3 tents
# that will be left, and for 4, which lapses.
with open("journal.jsonl", "w") as file:
    def write(day, type, **fields):
        date = datetime.date(2027, 1, 1) + datetime.timedelta(day)
        print(json.dumps({"date": str(date), "type": type, **fields}), file=file)

    def settle(day, n):
        write(day, "shipment", id=f"S{n}", loan=f"L{n}", units=6, lot=f"{n % 1000}",
              expires="2040-01-01", **tent)
        write(day, "inspection", shipment=f"S{n}", passed=6)
        write(day, "forgive", loan=f"L{n}", by=AGENCIES[n % 4], units=1)

    tent = {"item": "family tent"}
    for n in range(LOANS):
        day, lender, borrower = n * 900 // LOANS, AGENCIES[n % 4], AGENCIES[(n + 2) % 4]
        write(day, "loan", id=f"L{n}", lender=lender, borrower=borrower, units=10, **tent)
        if n % 4 == 2:
            for units in [3, 4]:
                write(day, "offset", id=f"O{n}-{units}", by=lender, loan=f"L{n}", units=units,
                      against=f"L{n - 2}", against_units=units)
        if n % 4 == 3:
            for m in range(n - 3, n + 1):
                settle(day, m)
    for lot in range(0, 1000, 10):
        write(900, "recall", lot=f"{lot}", **tent)

command = [os.environ["PROGRAM"], "depot.json", "journal.jsonl", "--on", "2035-01-01"]
report = subprocess.run(command, check=True, capture_output=True, text=True).stdout
goods = report.split("\n\n")[1].splitlines()[2:]
assert sum(int(line.split()[-1]) for line in goods) == LOANS * 3 + LOANS // 10 * 6, goods
assert report.count("  Clear ") == LOANS
assert report.count("awaits the consent") == report.count("-3 awaits the consent") == LOANS // 4

history = subprocess.run(command + ["--history"], check=True, capture_output=True).stdout
assert history.count(b"\n") == LOANS * 4 + LOANS // 2 + 100
assert history.count(b" lapses") == history.count(b"-4 lapses") == LOANS // 4
