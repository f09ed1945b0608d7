Settlement for Band

Payments
  From     To        Owed    Paid  Unpaid
  Planner  Band  1,500.00  910.87  589.13

Parties
  Party  Cash  Receives  Pays     Net   Keeps
  Band   0.00    910.87  0.00  910.87  910.87

Offsets (these count as paid, and no money moves)
  None.

Transfers (finish each step before the next)
  Step  From     To    Amount
     2  Planner  Band  910.87

Short parties that owe you
  Party    Share paid  Reason
  Planner      60.72%  short on its own
