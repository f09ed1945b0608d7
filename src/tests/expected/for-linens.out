Settlement for Linens

Payments
  From       To          Owed    Paid  Unpaid
  Caterer    Linens  1,200.00  400.00  800.00
  DJ         Linens     75.50    0.00   75.50
  Tent Hire  Linens    900.00  300.00  600.00
  Usher      Linens      0.00    0.00    0.00
  Venue      Linens    400.00  400.00    0.00

Parties
  Party    Cash  Receives  Pays       Net     Keeps
  Linens  50.00  1,100.00  0.00  1,100.00  1,150.00

Offsets (these count as paid, and no money moves)
  None.

Transfers (finish each step before the next)
  Step  From       To      Amount
     1  Caterer    Linens  400.00
     1  Tent Hire  Linens  300.00
     1  Venue      Linens  400.00

Short parties that owe you
  Party      Share paid  Reason
  Caterer        33.33%  short on its own
  DJ              0.00%  short on its own
  Tent Hire      33.33%  short on its own
