Settlement for Baker

Payments
  From     To       Owed    Paid  Unpaid
  Baker    Weiß   100.00  100.00    0.00
  Caterer  Baker  500.00  375.00  125.00

Parties
  Party  Cash  Receives    Pays     Net   Keeps
  Baker  0.00    375.00  100.00  275.00  275.00

Offsets (these count as paid, and no money moves)
  None.

Transfers (finish each step before the next)
  Step  From     To     Amount
     2  Caterer  Baker  375.00
     3  Baker    Weiß   100.00

Short parties that owe you
  Party    Share paid  Reason
  Caterer      75.00%  underpaid by others
