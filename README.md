# Borrowed Relief Stock

Relief agencies that share a depot borrow each other's tents and blankets in an emergency, and
replace them later. This library, and the small command that drives it, keep track of those loans.
You give it the depot's rules and a journal of what has happened. It tells you who still owes what,
how much each agency may borrow, and what a suspended agency has to do to borrow again.

On the way, it judges whether each replacement is good enough, cancels debts against each other when
the agencies consent, reopens debts when a lot is recalled, and escalates the ones that are overdue.

## Getting a report

Run `stet build` in this folder, which writes the command to tmp/main. Then give it a depot, a
journal and a day:

```console
$ tmp/main example/depot.json example/journal.jsonl --on 2026-10-01
Borrowed relief stock on 2026-10-01

Outstanding goods
  borrower       lender     item             units
  Darién Relief  Istmo Aid  thermal blanket   2000
  Darién Relief  Refugio    family tent         30
  Istmo Aid      Refugio    family tent         15
  Refugio        Istmo Aid  family tent         40

Open loans
  loan  borrower       lender     item             due         stage       lent  replaced  offset  forgiven  owed
  L1    Refugio        Istmo Aid  family tent      2026-08-30  suspended    120        60      20         0    40  40 lent onward
  L2    Darién Relief  Istmo Aid  thermal blanket  2026-11-04  on time     2000         0       0         0  2000  2000 recalled and due 2026-11-04
  L3    Darién Relief  Refugio    family tent      2026-09-08  restricted    40         0       0        10    30  from L1
  L4    Istmo Aid      Refugio    family tent      2026-10-12  on time       35         0      20         0    15

Waiting for a decision
  shipment S3 for loan L1 has too little shelf life, unless Istmo Aid accepts it

Borrowing limits
  agency         stage        limit   owes  may borrow
  Istmo Aid      on time     150000   6000      144000
  Refugio        suspended        0  16000           0
  Darién Relief  restricted   20000  28000           0

To lift the suspension of Refugio
  Clear 40 family tent of loan L1, by any mix of:
    shipping 40 family tent, with 730 days of shelf life at inspection
    shipping 60 dome tent, with 730 days of shelf life at inspection
    shipment S3, for 25, if Istmo Aid accepts its short shelf life
    offsetting 15 against 15 of loan L4
    forgiveness from Istmo Aid
```

Here Refugio is suspended, because 40 of the tents that it borrowed are more than 30 days late. The
last section lists the ways in which it can clear them.

Without `--on`, the day is today in Panama. With `--history`, the command prints what it decided
about each line of the journal, and with `--rings` it prints a plan of [rings](#rings) to offset.
Nothing is saved, so to record an event, add a line to the journal and run the command again.

The command exits with 1 if it refused an event, which it names and goes past. It exits with 2 if
the input can't be read or it's given both `--history` and `--rings`, and with 3 if the output can't
be written (141 for a closed pipe).

## Writing the two files

[The depot's file](example/depot.json) has the items, each with its value and minimum shelf life,
the equivalence table, each agency's limit on the value that it may owe, and these terms:

| Term | Meaning |
|-|-|
| `loan_days` | the longest that a loan may run |
| `call_in_days` | the notice that a lender gives to end a loan early |
| `recall_grace_days` | the time to replace goods again after a recall |
| `restrict_after_days` | how late a debt is when its borrower's limit is cut |
| `restricted_percent` | how much of the limit is then left |
| `suspend_after_days` | how late a debt is when its borrower is suspended |

[The journal](example/journal.jsonl) has one JSON object on each line, in order of date. Each has a
`date`, a `type` and these fields, of which those in brackets are optional:

| `type` | Fields | Meaning |
|-|-|-|
| `loan` | `id lender borrower item units [lot] [due]` | a request to borrow |
| `onward` | `id source borrower units [due]` | the borrower of the loan `source` lends its goods on |
| `shipment` | `id loan item units lot [expires]` | the borrower sends a replacement |
| `inspection` | `shipment passed` | so many of its units are sound |
| `accept` | `shipment by` | the lender takes it despite its short shelf life |
| `recall` | `item lot` | a lot is faulty |
| `call_in` | `loan by` | the lender wants its goods early |
| `offset` | `id by loan units against against_units` | an offer to cancel two mutual debts |
| `ring` | `id by loans units` | an offer to cancel `units` of each loan in a ring |
| `consent` | `offset by` | one of the offer's other agencies agrees |
| `withdraw` | `offset by` | any of its agencies drops the offer |
| `forgive` | `loan by units` | the lender lets some of the debt go |
| `hand_back` | `loan by units` | the lender has some of its own goods back, unused |

The journal is trusted to say who did what. Each new loan is checked against all earlier ones, so
10,000 loans with 5,000 offers take a few seconds at most, and five times the loans take about 25
times as long.

Whatever it prints, the command warns on standard error of these lines, which may be slips. They
still count, and the exit code doesn't change.

- A recall of a lot that no earlier loan or shipment has had. A slip that spells another lot of that
  item, which the depot has had, gets no warning.
- A shipment whose item can't replace its loan's, whether or not its lot is recalled. It settles
  nothing, so enter it again, with a new id, for the right loan.
- A `hand_back` or `forgive` with the same date, type, loan and units as an earlier one. The warning
  names the first such line, and refused lines count on neither side. A copy with another date goes
  unnoticed.

## How debts are settled

NOTES.md has the finer rules, such as those on shelf life.

### Hand-backs

If a borrower gives back the very goods that it was lent, the lender enters one `hand_back`. They
need no inspection, whatever their shelf life. They come off the debt at once, and count as
replaced.

A borrower holds a loan's units, less those that are lent onward and those that it has handed back.
It can hand back, or lend onward, only what it holds. Units that are handed back on an onward loan
are held by that loan's lender again, whose own debt stays as it was. Settling an onward loan in any
other way frees no units. So goods that turn up after their onward loan is forgiven can't be handed
back, only shipped.

### Recalls

A recall's line in the history says which debts it reopens. It then names each loan of that lot
whose borrower still holds any, settled or not, onward loans included, oldest first. For example,
it may say `the recall reopens 10 of loan L2; Refugio holds 30 from loan L1`.

Recalled goods never count as a replacement. So if the lot that was lent is recalled, a hand-back is
refused, and units that were already handed back are owed again, with the usual grace period, unless
the lender forgives them. That goes for onward loans too, and doesn't change who holds the goods. It
has a cost. If the same 50 tents are lent, handed back, lent again and handed back again, a recall
reopens 100, as the journal can't tell that they were the same. No recall reaches the goods of a
loan that names no lot.

### Offsets

An offset cancels debts against each other. One agency offers it, which counts as its consent, and
no debt changes until each of the others has sent a `consent`, in any order.

A two-way offset is between two loans that run opposite ways between the same two agencies. It's one
for one in the same item, or else exactly at the rate of a row for those two items, in either
direction.

An offer lapses as soon as any of its loans has fewer units outstanding than it names. The history
says so, the report stops listing it, and a recall doesn't bring it back.

### Rings

A ring is an offset of three or more loans of one item, where each one's lender borrows the next,
the last one's lender borrows the first, and no agency borrows twice. In
[this journal](example/ring.jsonl), Refugio owes Istmo Aid 50 tents, Istmo Aid owes Darién Relief
50, and Darién Relief owes Refugio 50, so the three debts can be canceled together:

```console
$ tmp/main example/depot.json example/ring.jsonl --on 2026-10-01 --rings
50 family tent: loans L1, L2, L3 (Refugio, Istmo Aid, Darién Relief)
```

The plan's rings can all be agreed together, and if there's none it says `No ring can be offset.` It
takes the loans oldest first, and gives each its shortest rings, through the oldest loans, until it
has no units or no ring left. Another choice of rings may cancel more.

### The advice on a suspension

The report gives each loan that suspends an agency, oldest first, two-way offsets until its late
units are cleared or no more is possible. Each is chosen from what the earlier ones left of both
debts: against the oldest loan that clears the rest, or else the one that clears the most, the
oldest on a tie. Another choice may clear more. Rings get the units that all the offsets leave.

Each agency's advice is worked out by itself, so taking one agency's may use up the units that
another's, or the plan, counts on.

## The library

The library reads no files and no clock. Add it to a project with `stet add DIR depot/relief`.
[relief.stet](relief.stet) lists what you can then use, and says how the names for offsets relate.
This function lends ten tents from the example's depot, and returns `["clear 10 of L1"]` once
they're late enough:

```stet
import depot/relief { Ledger, Lend, read_depot, remedies }
import time { Date }

fn advice(depot_json: [u8], lent_on: Date, today: Date) -> List<Text> {
  var ledger = Ledger.new(read_depot(depot_json))
  request = Lend {
    id: "L1",
    lender: "Istmo Aid",
    borrower: "Refugio",
    item: "dome tent",
    units: 10,
  }

  _ = ledger.apply(lent_on, :loan(request))  // This fails with a Refusal if it isn't allowed.
  remedies(ledger, "Refugio", today).map(remedy => "clear {remedy.units} of {remedy.loan}")
}
```

A ledger only moves forward in time. If it takes one event whose year is mistyped as a later one, it
refuses every earlier date from then on, and you have to go back to a copy or replay your events.
The command isn't affected, as it leaves out the events after the report's day.

`Ledger.standing` gives an agency's stage and limit, `outstanding_goods` who owes what, and
`ledger.loans` each loan's account and shipments. For a recall, `apply` returns `:recalled`, with
the debts that it `reopened` and the lot's `holders`, or `:recalled_unseen` for an unseen lot. An
outcome's `lapsed` lists the offers that the event made lapse, and `ledger.offers` gives each of
those the state `:lapsed` unless it's later withdrawn.

The event `:hand_back` returns `:handed_back`. A loan's `held()` is what its borrower holds, and its
`handed_back` is what has gone back, whether or not it was later recalled.

`plan_rings` gives the plan, and each remedy has its two-way `offsets` and its `rings`. Offer a ring
with the event `:ring`. Until its last consent `apply` returns `:ring_awaits`, with who's left, and
an offer's `awaits` says the same.

## What's proved

A depot can rely on these promises, for any rules and any sequence of events:

1. Every borrowed unit is outstanding, replaced, offset or forgiven, and only one of those.
2. A replacement with too little shelf life never settles a debt unless the lender accepts it. Goods
   that failed inspection or were recalled never count as a replacement.
3. Lending goods onward never releases the first borrower, or gives it more time.
4. A debt only falls by a replacement that was shipped for that loan, by its lender's own entry of a
   hand-back or forgiveness, or by an offset to which every agency in it has consented.
5. No loan goes to an agency that's suspended, or that would then be over its limit.
6. An agency that clears the units that the advice names, on that day, is no longer suspended,
   whatever else happens that day.

The proofs also cover these details:

- **Events.** An event is refused exactly when it's dated before the last one taken, or breaks a
  rule in src/allowed.stet, and then it changes nothing. Otherwise it changes the debts, due dates,
  shipments and offers as src/effects.stet says.
- **Replacements.** Goods count by the depot's table. Those that are good enough settle all that
  they're worth, up to what's then owed, and the rest settle nothing later.
- **Recalls.** A recall of a listed item is never refused. It puts back on each debt exactly what
  the lot had settled, and only those units get the grace period. `apply` names all the borrowers
  that hold the lot and no others, and flags the lot exactly when no loan or shipment has had it.
- **Due dates.** Only its lender's call-in moves a loan's due date, and never to a later day. Apart
  from a recall's grace period, no event gives a borrower more time.
- **Holdings.** No borrower hands back, or lends onward, more of a loan than it holds.
- **Offsets.** An offset comes off all its loans together, once, and off no other. A ring leaves
  each agency's units owed, less the units owed to it, unchanged. An offer lapses exactly when an
  event other than its own last consent leaves one of its debts too small, and never opens again.
- **Limits.** An agency's stage, its limit and the value that it owes follow from its debts and the
  depot's terms.
- **The advice.** It names each loan that suspends the agency, and just the units that are late
  enough. If nothing else has happened since, the lender can forgive them, each advised offset
  clears what it says, and the advised goods clear them all, provided that they have the advised
  shelf life, all pass inspection that day and aren't recalled. If a loan's offsets don't clear it,
  no other two-way offset would fit in what the advice's offsets leave.
- **Agreeing.** All the rings in a plan can be offered and agreed, one after another, and so can all
  the offsets and rings in one agency's advice. They never use more of a loan than is outstanding.
  That each ring found really is one, starting with its loan, is checked on every call, which panics
  if it isn't. Finding the rings is only tested.

The claims are beside the code, and `stet prove --list-claims` lists them. src/guarantees.stet has
what must never happen to an agency, and each file in src/proofs is named for what it proves.

## Where the proofs stop

- They start from a Depot and its events, and end at the ledger's record, its standings, its
  remedies and its plan. They take each event's word for who did what.
- They're about a depot whose rules never change. The command judges the whole journal by the
  depot's file as it is now, so editing that can refuse an old loan or reopen a settled debt.
- They don't rule out a panic. Indexes, overflow and the `panic` calls are checked at run time,
  wherever the compiler couldn't prove them safe.
- A depot's own rules, such as one row for each pair of items, are checked at run time as it's read.

## What's only tested

These jobs have tests, and no proof:

- Reading the files, the order in which the command applies events, today's date, the warnings and
  the exit codes. The code that warns can only read the ledger, which the compiler checks.
- That two spellings name the same lot, and that different lots are told apart.
- The rest of what `apply` says that an event did, including the spare units, the list of lapsed
  offers and that a recall's holders come once each, oldest first, and which reason a refusal gives.
- That the advice lists every substitute, and chooses each offset as "The advice on a suspension"
  says, with no more units than it needs.
- That a plan and the advice miss no ring, choose the best ones and give each all the units it can
  have. That those can also be agreed when all are offered first.
- The order in which a ring's agencies are named.
- Which waiting shipments the advice lists, what each would clear and what it still needs.
- That relief.stet's four functions pass their arguments on to the ones in src/.
- The totals of outstanding goods, a loan's `schedule` and the printed report and plan, including
  that the report lists just the offers that can be consented to.

Besides examples, the tests compare random histories and their warnings with a model that follows
each unit by itself. They compare the advised offsets with every possible one, for random debts and
tables, and the chosen rings with every possible one, for random debts among up to seven agencies.
They also look for panics with the largest counts, terms and dates, and time the report on 10,000
loans with up to 7,080 equivalences or 20,000 advised offsets.

To check a change, run `stet prove --thorough`, and then `stet test --thorough --scripts`. The
command's tests are in src/command, by rule, and the helpers that tests share are in src/testing.
