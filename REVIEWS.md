# Reviews

## 2027-01-09, of commit e308254

One bug, of speed. I found no wrong debt, lost data or panic.

### What I tried

- 3,000 random journals (180,000 events of every kind) against a model of my own, written from
  NOTES.md and the tickets. The history, the report, the advice and the plan all agreed with it. So
  do the 22 cases in examples.jsonl and ticket.jsonl.
- Files with a byte-order mark, CR LF, Latin-1, a line cut short, repeated or unknown fields, odd
  numbers and dates, and a journal from a pipe. Each was read rightly or refused aloud.
- 24 pairs of look-alike lot codes, the largest counts, and a report on 9999-12-31.
- 10,000 loans among 30 agencies, spread evenly, through one hub and mostly between two agencies,
  with up to 500 items and with 3,000 recalls.

I tried the library only through the command.

### Bug: the report takes a minute on a journal of the promised size

Input: 10,000 loans among 30 agencies, of which 8,000 are between two agencies, one lending tents
and the other blankets. The depot has 20 kinds of each, and any tent replaces any other, as does any
blanket. Rows go one way and don't chain, so that takes 760 rows. This writes the two files:

```python
import json
agencies = [f"Agency {n}" for n in range(30)]
KINDS = 20
items = [f"{kind} {n}" for kind in ("tent", "blanket") for n in range(KINDS)]
depot = json.load(open("example/depot.json"))
depot["agencies"] = {name: {"limit": 10**9} for name in agencies}
depot["items"] = {name: {"value": 5, "min_shelf_life_days": 365} for name in items}
depot["equivalences"] = [{"owed": a, "owed_units": 1, "sent": b, "sent_units": 1}
                         for a in items for b in items if a != b and a[0] == b[0]]
json.dump(depot, open("tmp/big.json", "w"))
with open("tmp/big.jsonl", "w") as out:
    for n in range(10_000):
        a, b = (n % 2, 1 - n % 2) if n < 8000 else (n % 30, (n + 7) % 30)
        loan = {"id": f"L{n}", "lender": agencies[a], "borrower": agencies[b], "units": 10,
                "item": items[n % 2 * KINDS + n // 2 % KINDS]}
        print(json.dumps({"date": "2026-06-01", "type": "loan", **loan}), file=out)
```

    tmp/main tmp/big.json tmp/big.jsonl --on 2026-10-01

Right answer: the report, in a few seconds. NOTES.md asks that of 10,000 loans among 30 agencies,
"whichever of the report, the history and the plan is printed", and README.md says "a few seconds at
most". Neither limits the table, or how the loans are spread.

What it did: the report took 48 s and 62 s, in two runs. It took 21 s with `KINDS = 10` (180 rows),
and 3 s with `KINDS = 2`. The same files take 2 s with `--history` or `--rings`, or with
`--on 2026-09-01`, when nobody is suspended yet.

### For the owner to decide

These all follow README.md and NOTES.md, but could hurt a user. Each uses example/depot.json.

1. **After a recall, the same tents can be owed twice.** Istmo lends Refugio 50 tents of lot X.
   Refugio lends them onward to Darién, has them handed back, and lends them to Darién again. Lot X
   is recalled. Darién now owes Refugio 100 tents, though there were only ever 50, and Refugio owes
   Istmo 50. Darién can't hand back the 50 that it has, and is later suspended for the returned loan
   too. This follows from the open question in NOTES.md. The ticket lists four refusals of a
   hand-back, and doesn't have this fifth one or the reopening.
2. **Editing the depot's file rejudges the whole past.** Refugio borrows 50 family tents, and the
   depot later cuts its limit to 10,000. The old loan is now refused, with a warning and exit code
   1, and the report says "Nothing is outstanding". Raise that item's minimum shelf life to 2,000
   days instead, and a shipment that had settled the loan (expiring 2031-01-01) no longer does, so
   Refugio is suspended, with no warning and exit code 0. README.md says only that nothing is saved.
   Should a change of rules have a date?
3. **A `hand_back` line that's entered twice counts twice,** with no warning, as it has no id. Two
   copies of a hand-back of 20 leave 10 of 50 outstanding. `forgive` has no id either.
4. **Tents that come back late can't be entered once their onward loan is forgiven.** Refugio lends
   all 50 onward and forgives Darién. If the tents then turn up, both hand-backs are refused (`only
   0 outstanding`, `only 0 left to hand back`), as the ticket asks. Refugio has to ship them.
5. **A recall can miss.** Goods handed back on a loan that names no lot stay replaced whatever is
   recalled. A recall that's mistyped as another lot that the depot has had says only "the recall
   reopens nothing", and leaves the faulty lot counting.

The owner has already settled that spare goods don't cover a recall, and they don't.

## 2027-01-09, second review, of commit d473b7c

I found no new bug. The code hasn't changed since the review above, so its slow report is still
open. I looked where that review didn't.

### What I tried

- The library, added to another project as README.md says. The README's example works there, and
  the compiler refused seven ways of changing a ledger without `apply`.
- 1,500 random journals (170,000 events of every kind but `ring`) through that caller, under random
  tables and terms. Its decisions were the command's, each event came back unchanged from JSON, and
  each loan's `schedule` agreed with its outstanding and late units. A report with an earlier `--on`
  was that of the journal cut at that day.
- Following 55,000 pieces of advice from those journals, each by a random mix of its offsets, rings,
  waiting shipments, goods and forgiveness. Each lifted the suspension, and none did so too soon.
  16,000 plans were agreed too, and left no ring. All offers were made first, and agreed in a random
  order.
- Faults in the depot's file, such as an agency or an item given twice, a padded name or a bad row.
  Journals with a field of another event, UTF-16, lone CRs, NULs or two events on a line. Each was
  refused aloud. So were swapped files and a folder, and a full or closed output exits with 3.
- Ten large journals of other shapes. They include 10,000 loans to one late borrower, 50,000
  shipments, 20,000 shipments for one loan, 5,000 offers on one pair of loans, one chain of 10,000
  onward loans, and three recalls on each of 10,000 loans. The slowest run took 6 s.

### For the owner to decide

These go on from the list above. None breaks README.md or NOTES.md, and each uses
example/depot.json.

6. **The advice can send an agency to ship goods that it could offset.** Refugio owes Istmo 50 tents
   on one loan, and Istmo owes Refugio 50 on five loans of 10. Refugio is advised only `offsetting
   10 against 10 of loan L2`, which leaves 40 to ship or have forgiven. Five offsets clear it all,
   and the ledger takes them. NOTES.md allows one offset for each loan, but the report doesn't say
   that there may be more.
7. **Two agencies can be advised to use the same units,** and the report doesn't say so. Refugio
   owes Istmo 50 tents (L1), Istmo owes Refugio 50 and Darién 50, and Darién owes Refugio 50.
   Refugio's offset and Darién's ring each need all of L1, so only one can be taken.
8. **A shipment of the wrong item isn't in the report.** Refugio has a loan of tents and one of
   blankets, and its 50 good tents are entered against the blankets by mistake. The shipment and its
   inspection are taken with no warning and exit code 0, and Refugio is later suspended for the
   tents too. Only `--history` says `isn't an equivalent item`. Should it warn, as an unseen lot
   does?
9. **A recall doesn't say who has the faulty goods once their loan is settled.** Refugio borrows 50
   tents of lot X, keeps them and ships new ones. When X is recalled, the history says `the recall
   reopens nothing` and the report `Nothing is outstanding`. Only an open loan gets the remark that
   its lot is recalled.
10. **In the library, one mistyped year stops a ledger.** After an event is taken with the date
    2062-06-02, an event or a standing for 2026 is refused with `the ledger has already reached
    2062-06-02`. The caller has to go back to a copy, or replay its events. The command isn't
    affected, as it leaves out events after the report's day.
