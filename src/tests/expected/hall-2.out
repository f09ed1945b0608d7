Proposed settlement
Of 900.00 owed, 800.00 is paid and 100.00 is not.

Payments
  From       To        Owed    Paid  Unpaid
  //Sponsor  Ann     400.00  400.00    0.00
  Ann        Hall 2  500.00  400.00  100.00

Parties
  Party        Cash  Receives    Pays      Net   Keeps
  //Sponsor  400.00      0.00  400.00  -400.00    0.00
  Ann          0.00    400.00  400.00     0.00    0.00
  Hall         0.00      0.00    0.00     0.00    0.00
  Hall 2       0.00    400.00    0.00   400.00  400.00

Short on their own (even if everyone paid them in full)
  Party    Owes  Share paid  Unpaid  Own gap
  Ann    500.00      80.00%  100.00   100.00

Dragged down by others (short only because they aren't paid in full)
  None.
