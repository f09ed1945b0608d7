Settlement for Caterer

Payments
  From     To          Owed    Paid    Unpaid
  Caterer  Linens  1,200.00  400.00    800.00
  Caterer  Usher   1,800.00  600.00  1,200.00

Parties
  Party        Cash  Receives      Pays        Net  Keeps
  Caterer  1,000.00      0.00  1,000.00  -1,000.00   0.00

Offsets (these count as paid, and no money moves)
  None.

Transfers (finish each step before the next)
  Step  From     To      Amount
     1  Caterer  Linens  400.00
     1  Caterer  Usher   600.00

Short parties that owe you
  None.
