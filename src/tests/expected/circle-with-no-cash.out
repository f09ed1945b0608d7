Proposed settlement
Of 200.00 owed, 200.00 is paid and 0.00 is not.

Payments
  From  To     Owed    Paid  Unpaid
  Ann   Bo   100.00  100.00    0.00
  Bo    Ann  100.00  100.00    0.00

Parties
  Party  Cash  Receives    Pays   Net  Keeps
  Ann    0.00    100.00  100.00  0.00   0.00
  Bo     0.00    100.00  100.00  0.00   0.00

Short on their own (even if everyone paid them in full)
  None.

Dragged down by others (short only because they aren't paid in full)
  None.
