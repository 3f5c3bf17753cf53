# Borrowed Relief Stock

A library, with a small command, that follows loans of tents and blankets between relief agencies.
It judges replacements, offsets mutual debts by consent, reopens debts when a lot is recalled and
escalates overdue ones. It shows the outstanding goods, each agency's borrowing limit and what would
lift a suspension. NOTES.md has the open questions and the finer rules.

## The command

    stet build
    tmp/main example/depot.json example/journal.jsonl --on 2026-10-01
    tmp/main example/depot.json example/journal.jsonl --history

The first run prints [a report](test/example.out), and the second what was decided about each event.
Without `--on`, the day is today in Panama. Nothing is saved: add a line to the journal, and run it
again. It exits with 1 if it refused an event, which it names and goes past, with 2 if the input
can't be read, and with 3 if the output can't be written.

[The depot's file](example/depot.json) has the items, each with its value and minimum shelf life, the
equivalence table, each agency's limit on the value that it may owe, and these terms:

| Term | Meaning |
|-|-|
| `loan_days` | the longest that a loan may run |
| `call_in_days` | the notice that a lender gives to end a loan early |
| `recall_grace_days` | the time to replace goods again after a recall |
| `restrict_after_days` | how late a debt is when its borrower's limit is cut |
| `restricted_percent` | how much of the limit is then left |
| `suspend_after_days` | how late a debt is when its borrower is suspended |

[The journal](example/journal.jsonl) has one JSON object on each line, in order of date. Each has a
`date`, a `type` and these fields, of which those in brackets are optional:

| `type` | Fields | Meaning |
|-|-|-|
| `loan` | `id lender borrower item units [lot] [due]` | a request to borrow |
| `onward` | `id source borrower units [due]` | the borrower of the loan `source` lends its goods on |
| `shipment` | `id loan item units lot [expires]` | the borrower sends a replacement |
| `inspection` | `shipment passed` | so many of its units are sound |
| `accept` | `shipment by` | the lender takes it despite its short shelf life |
| `recall` | `item lot` | a lot is faulty |
| `call_in` | `loan by` | the lender wants its goods early |
| `offset` | `id by loan units against against_units` | an offer to cancel two mutual debts |
| `consent` | `offset by` | the other agency agrees |
| `withdraw` | `offset by` | either agency drops the offer |
| `forgive` | `loan by units` | the lender lets some of the debt go |

The journal is trusted to say who did what. Each new loan is checked against all earlier ones, so
10,000 loans take a second or two, and 50,000 about half a minute.

## The library

It reads no files and no clock. From a module in src/:

```stet
import time { Date }
import ./depot { read_depot }
import ./events { Lend }
import ./ledger { Ledger }
import ./remedy { remedies }

fn advice(depot_json: Str, lent_on: Date, today: Date) -> List<Text> {
  var ledger = Ledger.new(read_depot(depot_json))
  request = Lend { id: "L1", lender: "ana", borrower: "bay", item: "tent", units: 10 }
  _ = ledger.apply(lent_on, :loan(request))  // This fails with a Refusal if it isn't allowed.
  remedies(ledger, "bay", today).map(remedy => "clear {remedy.units} of {remedy.loan}")
}
```

`Ledger.standing` gives an agency's stage and limit, `debts.outstanding_goods` who owes what, and
`ledger.loans` each loan's account and shipments.

## What's proved

These hold for a ledger after any sequence of events.

- A loan's outstanding, replaced, offset and forgiven units add up to what was borrowed.
- Every replaced unit is backed by goods that passed inspection, aren't from a recalled lot, and are
  the same item or worth that much by the depot's table.
- Those goods had the depot's minimum shelf life at their inspection, or the lender accepted them.
- A debt only falls by the inspection or acceptance of that loan's own shipment, by its lender's
  forgiveness, or by an open offer that one of its two agencies made and the other consented to. So
  neither lending goods onward nor settling the onward loan releases the first borrower.
- An agreed offset comes off both debts, once. A refused event changes nothing.
- No loan, onward or not, goes to an agency that's suspended or would then be over its limit.
- Until its grace period ends, a recall leaves a loan's number of overdue units as it was.

## What's only tested

- That each event's figures and dates are recorded as given, that allowed events aren't refused, and
  that a good shipment settles all that it should.
- That an offset is between mutual debts, and at the table's rate.
- Due dates, and the stage that's shown short of suspension.
- That following the advice on a suspension lifts it. The step that picks its loans and units is
  proved to pick exactly those that are late enough.
- Reading the files, matching lots whatever their case, the totals and the printed report.

Besides examples, the tests compare random histories with a model that follows each unit by itself.
