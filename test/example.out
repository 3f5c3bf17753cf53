Borrowed relief stock on 2026-10-01

Outstanding goods
  borrower       lender     item             units
  Darién Relief  Istmo Aid  thermal blanket   2000
  Darién Relief  Refugio    family tent         30
  Istmo Aid      Refugio    family tent         15
  Refugio        Istmo Aid  family tent         40

Open loans
  loan  borrower       lender     item             due         stage       lent  replaced  offset  forgiven  owed
  L1    Refugio        Istmo Aid  family tent      2026-08-30  suspended    120        60      20         0    40  40 lent onward
  L2    Darién Relief  Istmo Aid  thermal blanket  2026-11-04  on time     2000         0       0         0  2000  2000 recalled and due 2026-11-04
  L3    Darién Relief  Refugio    family tent      2026-09-08  restricted    40         0       0        10    30  from L1
  L4    Istmo Aid      Refugio    family tent      2026-10-12  on time       35         0      20         0    15

Waiting for a decision
  shipment S3 for loan L1 has too little shelf life, unless Istmo Aid accepts it

Borrowing limits
  agency         stage        limit   owes  may borrow
  Istmo Aid      on time     150000   6000      144000
  Refugio        suspended        0  16000           0
  Darién Relief  restricted   20000  28000           0

To lift the suspension of Refugio
  Clear 40 family tent of loan L1, by any mix of:
    shipping 40 family tent, with 730 days of shelf life at inspection
    shipping 60 dome tent, with 730 days of shelf life at inspection
    shipment S3, for 25, if Istmo Aid accepts its short shelf life
    offsetting 15 against 15 of loan L4
    forgiveness from Istmo Aid
