Proposed settlement
Of 5,000.00 owed, 5,000.00 is paid and 0.00 is not.

Payments
  From             To                   Owed      Paid  Unpaid
  Planner          Yıldız Catering  3,000.00  3,000.00    0.00
  Yıldız Catering  Grower           2,000.00  2,000.00    0.00

Parties
  Party                Cash  Receives      Pays        Net     Keeps
  Grower               0.00  2,000.00      0.00   2,000.00  2,000.00
  Planner          3,000.00      0.00  3,000.00  -3,000.00      0.00
  Yıldız Catering      0.00  3,000.00  2,000.00   1,000.00  1,000.00

Short on their own (even if everyone paid them in full)
  None.

Dragged down by others (short only because they aren't paid in full)
  None.
