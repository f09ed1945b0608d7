Settlement for Planner

Payments
  From     To           Owed      Paid  Unpaid
  Florist  Planner  1,500.00  1,200.00  300.00
  Planner  Band     2,000.00  1,200.00  800.00
  Planner  Florist  2,000.00  1,200.00  800.00
  Venue    Planner    800.00    200.00  600.00

Parties
  Party        Cash  Receives      Pays        Net  Keeps
  Planner  1,000.00  1,400.00  2,400.00  -1,000.00   0.00

Offsets (these count as paid, and no money moves)
  From     To           Paid    Offset  Sent
  Florist  Planner  1,200.00  1,200.00  0.00
  Planner  Florist  1,200.00  1,200.00  0.00

Transfers (finish each step before the next)
  Step  From     To         Amount
     1  Venue    Planner    200.00
     2  Planner  Band     1,200.00

Short parties that owe you
  Party    Share paid  Reason
  Florist      80.00%  underpaid by Planner
  Venue        25.00%  short on its own
