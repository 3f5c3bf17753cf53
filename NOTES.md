# Notes

## Open questions about the spec

None.

## Rules that must always hold

1. A replacement with too little shelf life never settles a debt unless the lender accepts it.
2. Lending goods onward never releases the first borrower.
3. Every borrowed unit is outstanding, replaced, offset or forgiven, and only one of those.
4. Goods that failed inspection or were recalled never count as a replacement.
5. No debt is offset unless all the offer's agencies agree, and none is forgiven except by its
   lender.
6. No agency gets a loan while it's suspended, or one that takes it over its limit.
7. An agency that settles what it's told would lift its suspension, that same day, is no longer
   suspended.
8. A recall of a lot that the depot has never had is always flagged, and still takes effect.
9. An offer is shown as awaiting consent exactly when that consent would be taken, and one that has
   lapsed never offsets anything.
10. A lapse changes no debt.
11. No debt in a ring falls until every agency in it has consented, and then all fall together,
    once.
12. A ring leaves each agency's units owed, less the units owed to it, unchanged.
13. All the rings in a plan can be agreed together. So can all the offsets and rings in one agency's
    advice.
14. Only the lender's own entry counts goods as handed back.
15. No agency hands back, or lends onward, more of a loan than it holds.
16. A warning changes no debt.
17. Every borrower that holds goods of a recalled lot is named by the recall.
18. The advice leaves a loan's late units to other means only when no two-way offset is left for
    them.

## Other rules

Loans
- A loan with no `due` date runs for `loan_days`. It's on time through its due date.
- A loan's term or a grace period that would outlast the calendar ends on 9999-12-31.
- An onward loan has its own due date and counts against its own borrower's limit, while the first
  loan still counts in full against the first borrower's.
- A borrower holds a loan's units, less those that are lent onward and those that it has handed
  back. Units stop being lent onward only when they're handed back on the onward loan, and not when
  it's settled in any other way.
- A call-in only brings a due date forward. It doesn't reach onward loans or shorten a grace period.
- Loans, shipments and offsets each have their own ids, and a ring's id is an offset's. Ids and
  names are compared exactly.

Replacements
- A shipment is for one loan, and is inspected once. It stops no escalation until it settles.
- Shelf life is measured on the day of the inspection, so a slow one can leave a shipment short.
- An equivalence works in one direction, and rows don't chain. Each shipment is rounded down to
  whole owed units by itself.
- Good units that the debt has no use for are spare. They stay the sender's and may be gone, so they
  aren't kept as credit and don't cover a recall. They can be entered as a new shipment, and judged
  again.
- A substitute needs the longer of the two items' minimum shelf lives. Goods with no expiry date are
  short unless that minimum is 0, and expired goods are always short.
- A lender can accept a shipment only after it's judged short, and then accepts all that passed,
  even if it has expired. It can't accept the wrong item, or failed or recalled goods, but may
  forgive.

Hand-backs
- A hand-back is the lender's acceptance of its own goods, whatever their shelf life, with no
  inspection. They come off the debt at once, soonest due first, and count as replaced.
- It's refused for the first of these: an unknown loan, not being by the lender, too few units
  outstanding, too few held, and a recalled lot.
- On an onward loan, it leaves the debt of that loan's lender as it was.

Recalls
- There are two kinds: a `recall` of a faulty lot, and a lender's `call_in` of its goods.
- A borrower still owes lent goods whose lot is recalled, unless the lender forgives them.
- Those goods can't be handed back, and the recall reopens any that were, on onward loans too. They
  stay where they are, so it changes nothing that's held or lent onward. No recall reaches the goods
  of a loan that names no lot.
- A lot belongs to one item. A recall is final, and also applies to later shipments and loans.
- Lot codes are compared without regard to case, invisible characters, full-width forms, the kind of
  dash or the kind and number of spaces. Accents count, and so does having a dash or a space at all.
- A recall's lot is unseen if no earlier loan or shipment has had that lot of that item. Settled
  loans and uninspected shipments count. Refused events and earlier recalls don't.
- A recall's holders are borrowers only. It doesn't follow goods that were shipped as replacements,
  or that are back with their first lender. A second recall of the lot names the holders again.
- Reopened units are due when the grace period ends, or with the loan if that's later. Units that
  were already owed keep their date, and whatever is settled next goes to those due soonest.

Offsets
- A two-way offset is between two loans that run opposite ways between the same two agencies. It's
  one for one, or exactly at the rate of a row for those two items, in either direction.
- An offer has no time limit, and holds nothing back. With exactly its units left, it stays open.
- Offers that wait or lapse together are named in the order in which they were made, rings included.
- A lapsed offer keeps its id, and the agencies can make a new one. Any of them may withdraw it,
  once, and from then on it's refused as withdrawn and not as lapsed.

Rings
- A ring is three or more loans of one item, onward loans included. Each one's lender borrows the
  next, the last one's lender borrows the first, and no agency borrows twice. Its agencies are named
  in the order in which they borrow.
- An offer of a ring is refused for the first of these: a used id, an unknown loan, not being a
  ring, a maker who isn't a party, and a loan with too few units. The first such loan is named.
- The maker has consented by offering, and the others consent in any order. Any of them may withdraw
  the offer, even after consenting.
- On an open ring, a second consent or the maker's is refused as already given, and an outsider's as
  not a party. On a closed one, anyone's is refused for its being closed.
- The best ring for a loan starts with it, and has the fewest loans, all with units left. Ties go to
  the second loan that was granted first, then the third, and so on. Open offers use nothing up.
- A plan takes the loans oldest first. While one has units left and a best ring, that ring gets the
  most units that all its loans have left, and those count as used.

Escalation
- A debt is `reminded` from its first late day, then `restricted`, then `suspended`. An agency is at
  the stage of its worst debt, and leaves that stage as soon as those units are cleared.
- A cut limit is rounded down. What an agency is owed doesn't raise its limit.
- A suspended agency can still lend, replace, hand back and offset.
- The advice on a suspension is for the day of the report, as more units may be late enough by the
  next.
- An advised offset goes in whole steps of its rate, and takes the fewest that clear the rest, so it
  can clear units that aren't late yet. Where two rows link the items, and both clear the rest or
  the same units, the one whose `owed` is the late loan's item is used.
- All the advised offsets count as used, on both their loans. Each loan in the advice, oldest first,
  then gets rings as in a plan, up to the units that its own offsets leave to clear. Each agency's
  advice starts afresh, so two agencies may be advised to use the same units.

The command
- A journal line that's malformed or out of order stops the run, even if it's after the report's
  day.
- Events after the report's day are left out, with a warning.
- A journal has to hold about 10,000 loans among 30 agencies, with a few thousand offers, and run in
  a few seconds, whichever of the report, the history and the plan is printed. That goes for a table
  of hundreds of rows too, and for advice with thousands of offsets.
