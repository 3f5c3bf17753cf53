# Notes

## Open questions about the spec

- **What is a recall?** It could be a maker recalling a faulty lot, or a lender asking for its goods
  early. Both are supported: the first is a `recall`, and the second a `call_in`.
- **Is a borrower still in debt for goods that turn out to be recalled?** Yes. The loan is marked,
  and its lender may forgive it.
- **On which day is shelf life measured?** On the day of the inspection, which is when the goods
  would settle the debt. A slow inspection can therefore leave a shipment short.

## Rules that must always hold

1. A replacement with too little shelf life never settles a debt unless the lender accepts it.
2. Lending goods onward never releases the first borrower.
3. Every borrowed unit is outstanding, replaced, offset or forgiven, and only one of those.
4. Goods that failed inspection or were recalled never count as a replacement.
5. No debt is offset unless both agencies agree, and none is forgiven except by its lender.
6. No agency gets a loan while it's suspended, or one that takes it over its limit.
7. An agency that settles what it's told would lift its suspension is no longer suspended.
