Settlement for Florist

Payments
  From     To              Owed      Paid    Unpaid
  Florist  Wholesaler  2,700.00  2,343.19    356.81
  Planner  Florist     3,200.00  1,943.19  1,256.81

Parties
  Party      Cash  Receives      Pays      Net  Keeps
  Florist  400.00  1,943.19  2,343.19  -400.00   0.00

Offsets (these count as paid, and no money moves)
  None.

Transfers (finish each step before the next)
  Step  From     To            Amount
     2  Planner  Florist     1,943.19
     3  Florist  Wholesaler  2,343.19

Short parties that owe you
  Party    Share paid  Reason
  Planner      60.72%  short on its own
