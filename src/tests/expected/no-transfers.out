Proposed settlement
Of 300.00 owed, 300.00 is paid and 0.00 is not.

Payments
  From  To     Owed    Paid  Unpaid
  Ann   Bo   100.00  100.00    0.00
  Ann   Cy     0.00    0.00    0.00
  Bo    Cy   100.00  100.00    0.00
  Cy    Ann  100.00  100.00    0.00

Parties
  Party  Cash  Receives    Pays   Net  Keeps
  Ann    0.00    100.00  100.00  0.00   0.00
  Bo     0.00    100.00  100.00  0.00   0.00
  Cy     0.00    100.00  100.00  0.00   0.00

Short on their own (even if everyone paid them in full)
  None.

Dragged down by others (short only because they aren't paid in full)
  None.

Offsets (these count as paid, and no money moves)
  From  To     Paid  Offset  Sent
  Ann   Bo   100.00  100.00  0.00
  Bo    Cy   100.00  100.00  0.00
  Cy    Ann  100.00  100.00  0.00

Transfers (finish each step before the next)
  None.
