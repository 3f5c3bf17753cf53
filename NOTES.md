# Notes

## Open questions about the spec

None.

## Rules that must always hold

1. A replacement with too little shelf life never settles a debt unless the lender accepts it.
2. Lending goods onward never releases the first borrower.
3. Every borrowed unit is outstanding, replaced, offset or forgiven, and only one of those.
4. Goods that failed inspection or were recalled never count as a replacement.
5. Only the lender's own entry forgives a debt, or counts goods as handed back.
6. No agency hands back, or lends onward, more of a loan than it holds.
7. No debt is offset until every agency in the offer has consented, and then all the offer's debts
   fall together, once. A ring leaves each agency's units owed, less the units owed to it,
   unchanged.
8. An offer is shown as awaiting consent exactly when that consent would be taken. One that lapses
   changes no debt, then or later.
9. A recall names every borrower that holds goods of its lot. If the depot has never had that lot,
   the recall is always flagged, and still takes effect.
10. No agency gets a loan while it's suspended, or one that takes it over its limit.
11. An agency that settles what it's told would lift its suspension, that same day, is no longer
    suspended.
12. The advice leaves a loan's late units to other means only when no two-way offset is left for
    them.
13. All the rings in a plan can be agreed together. So can all the offsets and rings in one agency's
    advice.
14. A warning changes no debt.

## Other rules

These are the ones that neither SPEC.md nor README.md gives.

Loans
- A loan with no `due` date runs for `loan_days`. It's on time through its due date.
- A loan's term or a grace period that would outlast the calendar ends on 9999-12-31.
- An onward loan has its own due date and counts against its own borrower's limit, while the first
  loan still counts in full against the first borrower's.
- A call-in only brings a due date forward. It doesn't reach onward loans or shorten a grace period.
- Whatever settles a loan goes to the units that are due soonest.
- Loans, shipments and offsets each have their own ids, and a ring's id is an offset's. Ids and
  names are compared exactly.

Replacements
- A shipment is for one loan, and is inspected once. It stops no escalation until it settles.
- Shelf life is measured on the day of the inspection, so a slow one can leave a shipment short.
- An equivalence works in one direction, and rows don't chain. Each shipment is rounded down to
  whole owed units by itself.
- Good units that the debt has no use for are spare. They stay the sender's and may be gone, so they
  aren't kept as credit and don't cover a recall. They can be entered as a new shipment, and judged
  again.
- A substitute needs the longer of the two items' minimum shelf lives. Goods with no expiry date are
  short unless that minimum is 0, and expired goods are always short.
- A lender can accept a shipment only after it's judged short, and then accepts all that passed,
  even if it has expired. It can't accept the wrong item, or failed or recalled goods, but may
  forgive.
- A hand-back is refused for the first of these: an unknown loan, not being by the lender, too few
  units outstanding, too few held, and a recalled lot.

Recalls
- A borrower still owes lent goods whose lot is recalled, unless the lender forgives them.
- A lot belongs to one item. A recall is final, and also applies to later shipments and loans.
- Lot codes are compared without regard to case, invisible characters, full-width forms, the kind of
  dash or the kind and number of spaces. Accents count, and so does having a dash or a space at all.
- In judging whether the depot has had a lot, settled loans and uninspected shipments count. Refused
  events and earlier recalls don't.
- A recall's holders are borrowers only. It doesn't follow goods that were shipped as replacements,
  or that are back with their first lender. A second recall of the lot names the holders again.
- Reopened units are due when the grace period ends, or with the loan if that's later. Units that
  were already owed keep their date.

Offers
- An offer has no time limit, and holds nothing back, even from a plan or the advice.
- Offers that wait or lapse together are named in the order in which they were made, rings included.
- A lapsed offer keeps its id, and the agencies can make a new one. Any of an offer's agencies may
  withdraw it, once, even after consenting or after it has lapsed. From then on it's refused as
  withdrawn.
- A ring may have onward loans in it. Its agencies are named in the order in which they borrow.
- An offer of a ring is refused for the first of these: a used id, an unknown loan, not being a
  ring, a maker who isn't a party, and a loan with too few units. The first such loan is named.
- On an open ring, a second consent or the maker's is refused as already given, and an outsider's as
  not a party. On a closed one, anyone's is refused for its being closed.

Escalation
- A debt is `reminded` from its first late day, then `restricted`, then `suspended`. An agency is at
  the stage of its worst debt, and leaves that stage as soon as those units are cleared.
- A cut limit is rounded down. What an agency is owed doesn't raise its limit.
- A suspended agency can still lend, replace, hand back and offset.

The plan and the advice
- Among a loan's shortest rings, the one whose second loan was granted first is chosen, then the
  third, and so on. It gets the most units that all its loans have left, and those count as used.
- The advice on a suspension is for the day of the report, as more units may be late enough by the
  next.
- An advised offset goes in whole steps of its rate, and takes the fewest that clear the rest, so it
  can clear units that aren't late yet. Where two rows link the items, and both clear the rest or
  the same units, the one whose `owed` is the late loan's item is used.
- Each loan in the advice, oldest first, gets rings as in a plan, up to the units that its own
  offsets leave to clear.

The command
- A journal line that's malformed or out of order stops the run, even if it's after the report's
  day.
- Events after the report's day are left out, with a warning.
- A journal has to hold about 10,000 loans among 30 agencies, with a few thousand offers, and run in
  a few seconds, whichever of the report, the history and the plan is printed. That goes for a table
  of hundreds of rows too, and for advice with thousands of offsets.
