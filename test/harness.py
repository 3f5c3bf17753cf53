"""What the scripts here share: writing a depot and a journal, and running the built program.

Each script starts in an empty folder of its own, with the program's path in $PROGRAM.
"""
import json
import os
import pathlib
import subprocess

PROJECT = pathlib.Path(__file__).resolve().parent.parent


def write_depot(agencies, items=None, rows=None, **terms):
    """Writes the example's depot with these changes. No loan reaches an agency's limit.

    Each row of the table is (owed, owed_units, sent, sent_units).
    """
    depot = json.loads((PROJECT / "example/depot.json").read_bytes())
    depot["agencies"] = {agency: {"limit": 10**15} for agency in agencies}
    if items is not None:
        depot["items"] = {item: {"value": 5, "min_shelf_life_days": 365} for item in items}
    if rows is not None:
        columns = ["owed", "owed_units", "sent", "sent_units"]
        depot["equivalences"] = [dict(zip(columns, row)) for row in rows]
    depot["terms"].update(terms)
    pathlib.Path("depot.json").write_text(json.dumps(depot))


def event(type, date="2027-01-01", **fields):
    return {"date": str(date), "type": type, **fields}


def write_journal(events):
    pathlib.Path("journal.jsonl").write_text("".join(json.dumps(line) + "\n" for line in events))


def run(day, *options):
    """Returns what the program prints for those two files. It has to take every event."""
    command = [os.environ["PROGRAM"], "depot.json", "journal.jsonl", "--on", day, *options]
    return subprocess.run(command, check=True, capture_output=True, text=True).stdout


def units_outstanding(report):
    """Adds up the report's table of outstanding goods."""
    return sum(int(line.split()[-1]) for line in report.split("\n\n")[1].splitlines()[2:])
