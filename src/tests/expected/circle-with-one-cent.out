Proposed settlement
Of 10,000.01 owed, 0.00 is paid and 10,000.01 is not.

Payments
  From  To       Owed  Paid    Unpaid
  Ann   Bo   5,000.00  0.00  5,000.00
  Ann   Cy       0.01  0.00      0.01
  Bo    Ann  5,000.00  0.00  5,000.00

Parties
  Party  Cash  Receives  Pays   Net  Keeps
  Ann    0.00      0.00  0.00  0.00   0.00
  Bo     0.00      0.00  0.00  0.00   0.00
  Cy     0.00      0.00  0.00  0.00   0.00

Short on their own (even if everyone paid them in full)
  Party      Owes  Share paid    Unpaid  Own gap
  Ann    5,000.01       0.00%  5,000.01     0.01

Dragged down by others (short only because they aren't paid in full)
  Party      Owes  Share paid    Unpaid  Round  Underpaid by
  Bo     5,000.00       0.00%  5,000.00      2  Ann

Exact shares (everyone else pays in full)
  Party  Fraction of each claim
  Ann    0/1
  Bo     0/1
