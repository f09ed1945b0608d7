Proposed settlement
Of 700.00 owed, 500.00 is paid and 200.00 is not.

Payments
  From  To    Owed    Paid  Unpaid
  Ann   Bo  700.00  500.00  200.00

Parties
  Party      Cash  Receives    Pays      Net   Keeps
  Ann      500.00      0.00  500.00  -500.00    0.00
  Ann now  700.00      0.00    0.00     0.00  700.00
  Bo         0.00    500.00    0.00   500.00  500.00

Short on their own (even if everyone paid them in full)
  Party    Owes  Share paid  Unpaid  Own gap
  Ann    700.00      71.42%  200.00   200.00

Dragged down by others (short only because they aren't paid in full)
  None.
