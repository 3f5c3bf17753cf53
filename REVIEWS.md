# Reviews

## 2027-01-09, of commit e308254

One bug, of speed. I found no wrong debt, lost data or panic.

### What I tried

- 3,000 random journals (180,000 events of every kind) against a model of my own, written from
  NOTES.md and the tickets. The history, the report, the advice and the plan all agreed with it. So
  do the 22 cases in examples.jsonl and ticket.jsonl.
- Files with a byte-order mark, CR LF, Latin-1, a line cut short, repeated or unknown fields, odd
  numbers and dates, and a journal from a pipe. Each was read rightly or refused aloud.
- 24 pairs of look-alike lot codes, the largest counts, and a report on 9999-12-31.
- 10,000 loans among 30 agencies, spread evenly, through one hub and mostly between two agencies,
  with up to 500 items and with 3,000 recalls.

I tried the library only through the command.

### Bug: the report takes a minute on a journal of the promised size

Input: 10,000 loans among 30 agencies, of which 8,000 are between two agencies, one lending tents
and the other blankets. The depot has 20 kinds of each, and any tent replaces any other, as does any
blanket. Rows go one way and don't chain, so that takes 760 rows. This writes the two files:

```python
import json
agencies = [f"Agency {n}" for n in range(30)]
KINDS = 20
items = [f"{kind} {n}" for kind in ("tent", "blanket") for n in range(KINDS)]
depot = json.load(open("example/depot.json"))
depot["agencies"] = {name: {"limit": 10**9} for name in agencies}
depot["items"] = {name: {"value": 5, "min_shelf_life_days": 365} for name in items}
depot["equivalences"] = [{"owed": a, "owed_units": 1, "sent": b, "sent_units": 1}
                         for a in items for b in items if a != b and a[0] == b[0]]
json.dump(depot, open("tmp/big.json", "w"))
with open("tmp/big.jsonl", "w") as out:
    for n in range(10_000):
        a, b = (n % 2, 1 - n % 2) if n < 8000 else (n % 30, (n + 7) % 30)
        loan = {"id": f"L{n}", "lender": agencies[a], "borrower": agencies[b], "units": 10,
                "item": items[n % 2 * KINDS + n // 2 % KINDS]}
        print(json.dumps({"date": "2026-06-01", "type": "loan", **loan}), file=out)
```

    tmp/main tmp/big.json tmp/big.jsonl --on 2026-10-01

Right answer: the report, in a few seconds. NOTES.md asks that of 10,000 loans among 30 agencies,
"whichever of the report, the history and the plan is printed", and README.md says "a few seconds at
most". Neither limits the table, or how the loans are spread.

What it did: the report took 48 s and 62 s, in two runs. It took 21 s with `KINDS = 10` (180 rows),
and 3 s with `KINDS = 2`. The same files take 2 s with `--history` or `--rings`, or with
`--on 2026-09-01`, when nobody is suspended yet.

### For the owner to decide

These all follow README.md and NOTES.md, but could hurt a user. Each uses example/depot.json.

1. **After a recall, the same tents can be owed twice.** Istmo lends Refugio 50 tents of lot X.
   Refugio lends them onward to Darién, has them handed back, and lends them to Darién again. Lot X
   is recalled. Darién now owes Refugio 100 tents, though there were only ever 50, and Refugio owes
   Istmo 50. Darién can't hand back the 50 that it has, and is later suspended for the returned loan
   too. This follows from the open question in NOTES.md. The ticket lists four refusals of a
   hand-back, and doesn't have this fifth one or the reopening.
2. **Editing the depot's file rejudges the whole past.** Refugio borrows 50 family tents, and the
   depot later cuts its limit to 10,000. The old loan is now refused, with a warning and exit code
   1, and the report says "Nothing is outstanding". Raise that item's minimum shelf life to 2,000
   days instead, and a shipment that had settled the loan (expiring 2031-01-01) no longer does, so
   Refugio is suspended, with no warning and exit code 0. README.md says only that nothing is saved.
   Should a change of rules have a date?
3. **A `hand_back` line that's entered twice counts twice,** with no warning, as it has no id. Two
   copies of a hand-back of 20 leave 10 of 50 outstanding. `forgive` has no id either.
4. **Tents that come back late can't be entered once their onward loan is forgiven.** Refugio lends
   all 50 onward and forgives Darién. If the tents then turn up, both hand-backs are refused (`only
   0 outstanding`, `only 0 left to hand back`), as the ticket asks. Refugio has to ship them.
5. **A recall can miss.** Goods handed back on a loan that names no lot stay replaced whatever is
   recalled. A recall that's mistyped as another lot that the depot has had says only "the recall
   reopens nothing", and leaves the faulty lot counting.

The owner has already settled that spare goods don't cover a recall, and they don't.
