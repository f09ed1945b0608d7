Proposed settlement
Of 1,000.00 owed, 500.00 is paid and 500.00 is not.

Payments
  From  To             Owed    Paid  Unpaid
  Ann   #1 Catering  400.00  200.00  200.00
  Ann   Suite #B     600.00  300.00  300.00

Parties
  Party          Cash  Receives    Pays      Net   Keeps
  #1 Catering    0.00    200.00    0.00   200.00  200.00
  Ann          500.00      0.00  500.00  -500.00    0.00
  Suite #B       0.00    300.00    0.00   300.00  300.00

Short on their own (even if everyone paid them in full)
  Party      Owes  Share paid  Unpaid  Own gap
  Ann    1,000.00      50.00%  500.00   500.00

Dragged down by others (short only because they aren't paid in full)
  None.
