Settlement for Suite #B

Payments
  From  To          Owed    Paid  Unpaid
  Ann   Suite #B  400.00  200.00  200.00

Parties
  Party     Cash  Receives  Pays     Net   Keeps
  Suite #B  0.00    200.00  0.00  200.00  200.00

Offsets (these count as paid, and no money moves)
  None.

Transfers (finish each step before the next)
  Step  From  To        Amount
     1  Ann   Suite #B  200.00

Short parties that owe you
  Party  Share paid  Reason
  Ann        50.00%  short on its own
