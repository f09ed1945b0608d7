Proposed settlement
Of 160.00 owed, 160.00 is paid and 0.00 is not.

Payments
  From  To           Owed    Paid  Unpaid
  Ann   Studio      60.00   60.00    0.00
  Ann   Studio 54  100.00  100.00    0.00

Parties
  Party        Cash  Receives    Pays      Net   Keeps
  Ann        500.00      0.00  160.00  -160.00  340.00
  Studio       0.00     60.00    0.00    60.00   60.00
  Studio 54    0.00    100.00    0.00   100.00  100.00

Short on their own (even if everyone paid them in full)
  None.

Dragged down by others (short only because they aren't paid in full)
  None.
