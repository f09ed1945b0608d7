Proposed settlement
Of 480.00 owed, 260.00 is paid and 220.00 is not.

Payments
  From  To     Owed   Paid  Unpaid
  Ann   Bo   100.00  33.33   66.67
  Ann   Cy   200.00  66.67  133.33
  Bo    Ed    50.00  50.00    0.00
  Cy    Dee   40.00  40.00    0.00
  Cy    Ed    30.00  30.00    0.00
  Dee   Ed    60.00  40.00   20.00

Parties
  Party    Cash  Receives    Pays      Net   Keeps
  Ann    100.00      0.00  100.00  -100.00    0.00
  Bo      50.00     33.33   50.00   -16.67   33.33
  Cy       5.00     66.67   70.00    -3.33    1.67
  Dee      0.00     40.00   40.00     0.00    0.00
  Ed       0.00    120.00    0.00   120.00  120.00

Short on their own (even if everyone paid them in full)
  Party    Owes  Share paid  Unpaid  Own gap
  Ann    300.00      33.33%  200.00   200.00
  Dee     60.00      66.66%   20.00    20.00

Dragged down by others (short only because they aren't paid in full)
  None.

Exact shares (everyone else pays in full)
  Party  Fraction of each claim
  Ann    1/3
  Dee    2/3

Offsets (these count as paid, and no money moves)
  None.

Transfers (finish each step before the next)
  Step  From  To   Amount
     1  Ann   Bo    33.33
     1  Ann   Cy    66.67
     1  Bo    Ed    50.00
     2  Cy    Dee   40.00
     2  Cy    Ed    30.00
     3  Dee   Ed    40.00
