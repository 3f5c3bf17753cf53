# Borrowed Relief Stock

A library, with a small command, that follows loans of tents and blankets between relief agencies.
It judges replacements, offsets mutual debts and rings of debts by consent, reopens debts when a lot
is recalled and escalates overdue ones. It shows the outstanding goods, each agency's borrowing
limit and what would lift a suspension. NOTES.md has the finer rules.

## The command

    stet build
    tmp/main example/depot.json example/journal.jsonl --on 2026-10-01
    tmp/main example/depot.json example/journal.jsonl --history
    tmp/main example/depot.json example/journal.jsonl --rings

The first run prints [a report](test/example.out), the second what was decided about each event, and
the third a plan of [rings](#rings) to offset.
Without `--on`, the day is today in Panama. Nothing is saved: add a line to the journal, and run it
again. It exits with 1 if it refused an event, which it names and goes past, with 2 if the input
can't be read or it's given both `--history` and `--rings`, and with 3 if the output can't be
written (141 for a closed pipe).

Whichever it prints, it warns on standard error of these lines, which may be slips. They still
count, and the exit code doesn't change.

- A recall of a lot that no earlier loan or shipment has had. A slip that spells another lot of that
  item, which the depot has had, gets no warning.
- A shipment whose item can't replace its loan's, whether or not its lot is recalled. It settles
  nothing, so enter it again, with a new id, for the right loan.
- A `hand_back` or `forgive` with the same date, type, loan and units as an earlier one. The warning
  names the first such line, and refused lines count on neither side. A copy with another date goes
  unnoticed.

[The depot's file](example/depot.json) has the items, each with its value and minimum shelf life,
the equivalence table, each agency's limit on the value that it may owe, and these terms:

| Term | Meaning |
|-|-|
| `loan_days` | the longest that a loan may run |
| `call_in_days` | the notice that a lender gives to end a loan early |
| `recall_grace_days` | the time to replace goods again after a recall |
| `restrict_after_days` | how late a debt is when its borrower's limit is cut |
| `restricted_percent` | how much of the limit is then left |
| `suspend_after_days` | how late a debt is when its borrower is suspended |

[The journal](example/journal.jsonl) has one JSON object on each line, in order of date. Each has a
`date`, a `type` and these fields, of which those in brackets are optional:

| `type` | Fields | Meaning |
|-|-|-|
| `loan` | `id lender borrower item units [lot] [due]` | a request to borrow |
| `onward` | `id source borrower units [due]` | the borrower of the loan `source` lends its goods on |
| `shipment` | `id loan item units lot [expires]` | the borrower sends a replacement |
| `inspection` | `shipment passed` | so many of its units are sound |
| `accept` | `shipment by` | the lender takes it despite its short shelf life |
| `recall` | `item lot` | a lot is faulty |
| `call_in` | `loan by` | the lender wants its goods early |
| `offset` | `id by loan units against against_units` | an offer to cancel two mutual debts |
| `ring` | `id by loans units` | an offer to cancel `units` of each loan in a ring |
| `consent` | `offset by` | one of the offer's other agencies agrees |
| `withdraw` | `offset by` | any of its agencies drops the offer |
| `forgive` | `loan by units` | the lender lets some of the debt go |
| `hand_back` | `loan by units` | the lender has some of its own goods back, unused |

An offer lapses as soon as any of its loans has fewer units outstanding than it names. The history
says so, the report stops listing it, and a recall doesn't bring it back.

The journal is trusted to say who did what. Each new loan is checked against all earlier ones, so
10,000 loans with 5,000 offers take a few seconds at most, and five times the loans take about 25
times as long.

### Recalls

A recall's line in the history says which debts it reopens. It then names each loan of that lot
whose borrower still [holds](#hand-backs) any, settled or not, onward loans included, oldest first:

    the recall reopens 10 of loan L2; Refugio holds 30 from loan L1; Darien holds 20 from loan L4

### Hand-backs

If a borrower gives back the very goods that it was lent, the lender enters one `hand_back`. They
need no inspection, whatever their shelf life. They come off the debt at once, and count as
replaced.

A borrower holds a loan's units, less those that are lent onward and those that it has handed back.
It can hand back, or lend onward, only what it holds. Units that are handed back on an onward loan
are held by that loan's lender again, whose own debt stays as it was. Settling an onward loan in any
other way frees no units. So goods that turn up after their onward loan is forgiven can't be handed
back, only shipped.

Recalled goods never count as a replacement. So if the lot that was lent is recalled, a hand-back is
refused, and units that were already handed back are owed again, with the usual grace period, unless
the lender forgives them. That goes for onward loans too, and doesn't change who holds the goods. It
has a cost. If the same 50 tents are lent, handed back, lent again and handed back again, a recall
reopens 100, as the journal can't tell that they were the same.

### Rings

If Refugio owes Istmo 50 tents, Istmo owes Darien 50 and Darien owes Refugio 50, the three debts can
be canceled together. A ring is three or more loans of one item, where each one's lender borrows the
next, the last one's lender borrows the first, and no agency borrows twice. One of its agencies
offers it, and no debt changes until each of the others has sent a `consent`.

`--rings` prints rings that can all be agreed together, or `No ring can be offset.`:

    50 tent: loans L1, L2, L3 (Refugio, Istmo, Darien)

It takes the loans oldest first, and gives each its shortest rings, through the oldest loans.
Another choice of rings may cancel more.

### The advice on a suspension

The report gives each loan that suspends an agency, oldest first, two-way offsets until its late
units are cleared or no more is possible. Each is chosen from what the earlier ones left of both
debts: against the oldest loan that clears the rest, or else the one that clears the most, the
oldest on a tie. Another choice may clear more. Rings get the units that all the offsets leave.

Each agency's advice is worked out by itself, so taking one agency's may use up the units that
another's, or the plan, counts on.

## The library

It reads no files and no clock. Add this folder to a project with `stet add DIR depot/relief`.
[relief.stet](relief.stet) lists what you can then use:

```stet
import depot/relief { Ledger, Lend, read_depot, remedies }
import time { Date }

fn advice(depot_json: [u8], lent_on: Date, today: Date) -> List<Text> {
  var ledger = Ledger.new(read_depot(depot_json))
  request = Lend {
    id: "L1",
    lender: "Istmo Aid",
    borrower: "Refugio",
    item: "dome tent",
    units: 10,
  }

  _ = ledger.apply(lent_on, :loan(request))  // This fails with a Refusal if it isn't allowed.
  remedies(ledger, "Refugio", today).map(remedy => "clear {remedy.units} of {remedy.loan}")
}
```

A ledger only moves forward in time. If it takes one event whose year is mistyped as a later one, it
refuses every earlier date from then on, and you have to go back to a copy or replay your events.
The command isn't affected, as it leaves out the events after the report's day.

`Ledger.standing` gives an agency's stage and limit, `outstanding_goods` who owes what, and
`ledger.loans` each loan's account and shipments. For a recall, `apply` returns `:recalled`, with
the debts that it `reopened` and the lot's `holders`, or `:recalled_unseen` for an unseen lot. An
outcome's `lapsed` lists the offers that the event made lapse, and `ledger.offers` gives each of
those the state `:lapsed` unless it's later withdrawn.

The event `:hand_back` returns `:handed_back`. A loan's `held()` is what its borrower holds, and its
`handed_back` is what has gone back, whether or not it was later recalled.

`plan_rings` gives the plan, and each remedy has its two-way `offsets` and its `rings`. Offer a ring
with the event `:ring`. Until its last consent `apply` returns `:ring_awaits`, with who's left, and
an offer's `awaits` says the same.

## What's proved

These hold for any depot and any sequence of events given to `Ledger.apply`. An event that's dated
before the last one taken is always refused, so the rules below are about events in date order.

The claims are beside the code, with the longer rules in src/guarantees.stet, src/effects.stet and
src/allowed.stet, and those about following the advice or a plan in src/proved.stet.

The account
- A loan's outstanding, replaced, offset and forgiven units add up to what was borrowed.
- A new loan has the parties, goods and due date that were asked for, and is owed in full.
- A debt only falls by the inspection or acceptance of that loan's own shipment, by its lender's
  forgiveness, by a hand-back or by an offset. Units are only ever forgiven by the lender's event
  for that loan, and by the number that it gives.
- An event is refused exactly when it breaks one of the rules in src/allowed.stet. A refused event
  changes nothing.

Replacements and recalls
- Every replaced unit that wasn't handed back is backed by goods that passed inspection, aren't from
  a recalled lot, and are the same item or worth that much by the depot's table.
- Those goods had the depot's minimum shelf life at their inspection, or the lender accepted them.
- A shipment's expiry date, inspection date and passed units are those that its events gave, and no
  later event changes them.
- Goods that are good enough settle all that they're worth, up to what's owed when they're inspected
  or accepted. The rest settle nothing later, even if a recall reopens the debt.
- A recall of a listed item is never refused, whatever the depot's terms.
- `apply` says that a recall's lot is unseen exactly when no loan or shipment in the ledger has had
  that lot. The lot is recalled all the same.
- `apply`'s answer to a recall names every loan of that lot whose borrower holds any of it, with
  that borrower and how many it holds, and names no other.
- A recall puts back on each debt exactly what the lot had settled. Only those units get the grace
  period. Until it ends, the recall makes the loan no more overdue, and no less.

Hand-backs
- Units only count as handed back by the lender's event for that loan, and by the number that it
  gives. They come off that debt and no other, and are the most overdue units.
- A hand-back is taken exactly when it's by the loan's lender, the borrower owes and holds that many
  units, and the lot that was lent isn't recalled.
- Units that were handed back count as replaced until that lot is recalled. If the loan names no
  lot, no recall reaches them.
- No borrower hands back, or lends onward, more of a loan than it holds. Units count as lent onward
  until they're handed back on the onward loan.

Onward loans and due dates
- Lending onward changes only the new borrower's debts. No other agency owes less, or gets more
  time.
- Settling an onward loan doesn't change the first debt, unless it's by an offset or a ring that
  names both loans. Then both come down.
- Only its lender's call-in moves a loan's due date, and never to a later day. Apart from a recall's
  grace period for the units that it reopens, no event gives a borrower more time.

Offsets
- A two-way offset needs an open offer that one of the two agencies made and the other consented to.
- It's between two debts that run opposite ways between them, one for one in the same item, or else
  exactly at the rate of a row in the depot's table. It comes off both, once, and off no other.
- The other agency's consent is taken exactly when the offer is open.
- An open offer of either kind lapses exactly when an event, other than its own consent, leaves one
  of its loans with fewer units outstanding than it names. That changes no debt. The offer never
  opens again, so it never offsets anything.

Rings
- An offer of a ring is taken exactly when its id is new, its loans are a ring with enough units
  outstanding, and its maker is one of their agencies.
- A consent is taken exactly when the ring is open and the agency is in it and hasn't yet consented
  or made the offer. Those are just the agencies that an offer's `awaits` gives.
- A ring lowers no debt until every agency in it, besides its maker, has sent its own consent. The
  last consent takes the ring's units off each of its loans, once, and off no other. They count as
  offset, and are the most overdue units.
- That leaves each agency's units owed, less the units owed to it, unchanged for every item.

Limits and suspension
- An agency's stage, limit and the value that it owes follow from its debts and the depot's terms.
- No loan, onward or not, goes to an agency that's suspended or would then be over its limit.

The advice and the plan
- The advice names each loan that suspends the agency, and just the units that are late enough. If
  each of those loans comes down by that many on that day, the suspension is lifted, whatever else
  happens that day.
- These ways to clear a loan's units each work, if nothing else has happened since the advice:
  - The advised goods clear them all, if they have the advised shelf life, all pass inspection that
    day and aren't recalled.
  - Each advised offset clears as many as it says, if the lender consents.
  - The lender can forgive them all.
- A loan's advised offsets clear all its late units, or else no other two-way offset would fit in
  what the advice's offsets leave of that loan and of any debt that runs the other way.
- All the rings in a plan can be offered and agreed, one after another, and each loan then comes
  down by what the plan says. So can all the offsets and rings in one agency's advice. A loan's
  advised rings start with it, and clear no more than its offsets leave.
- That last rule rests on two checks that run on every call, and panic if they fail: that each ring
  found really is one, starting with its loan, and that no loan is used for more than it has
  outstanding. Finding the rings is only tested.

## Where the proofs stop

- They start from a Depot and its events, and end at the ledger's record, its standings, its
  remedies and its plan. They take each event's word for who did what.
- They're about a depot whose rules never change. The command judges the whole journal by the
  depot's file as it is now, so editing that can refuse an old loan or reopen a settled debt.
- They don't rule out a panic. Indexes, overflow and the `panic` calls are checked at run time,
  wherever the compiler couldn't prove them safe.
- A depot's own rules, such as one row for each pair of items, are checked at run time as it's read.

## What's only tested

- Reading the files, the order in which the command applies events, today's date, the warnings and
  the exit codes. The code that warns can only read the ledger, which the compiler checks.
- That two spellings name the same lot, and that different lots are told apart.
- The rest of what `apply` says that an event did, including the spare units, the list of lapsed
  offers and that a recall's holders come once each, oldest first, and which reason a refusal gives.
- That the advice lists every substitute, and chooses each offset as "The advice on a suspension"
  says, with no more units than it needs.
- That a plan and the advice miss no ring, choose the best ones and give each all the units it can
  have. That those can also be agreed when all are offered first.
- The order in which a ring's agencies are named.
- Which waiting shipments the advice lists, what each would clear and what it still needs.
- That relief.stet's four functions pass their arguments on to the ones in src/.
- The totals of outstanding goods, a loan's `schedule` and the printed report and plan, including
  that the report lists just the offers that can be consented to.

Besides examples, the tests compare random histories and their warnings with a model that follows
each unit by itself. They compare the advised offsets with every possible one, for random debts and
tables, and the chosen rings with every possible one, for random debts among up to seven agencies.
They also look for panics with the largest counts, terms and dates, and time the report on 10,000
loans with up to 7,080 equivalences or 20,000 advised offsets.
