Proposed settlement
Of 4,400.00 owed, 2,086.96 is paid and 2,313.04 is not.

Payments
  From     To         Owed    Paid  Unpaid
  Band     DJ     1,100.00  608.70  491.30
  Planner  Band     300.00  130.44  169.56
  Planner  DJ       900.00  391.30  508.70
  Planner  Venue  1,100.00  478.26  621.74
  Venue    Band   1,000.00  478.26  521.74

Parties
  Party        Cash  Receives      Pays        Net     Keeps
  Band         0.00    608.70    608.70       0.00      0.00
  DJ           0.00  1,000.00      0.00   1,000.00  1,000.00
  Planner  1,000.00      0.00  1,000.00  -1,000.00      0.00
  Venue        0.00    478.26    478.26       0.00      0.00

Short on their own (even if everyone paid them in full)
  Party        Owes  Share paid    Unpaid   Own gap
  Planner  2,300.00      43.47%  1,300.00  1,300.00

Dragged down by others (short only because they aren't paid in full)
  Party      Owes  Share paid  Unpaid  Round  Underpaid by
  Venue  1,000.00      47.82%  521.74      2  Planner
  Band   1,100.00      55.33%  491.30      3  Planner, Venue

Exact shares (everyone else pays in full)
  Party    Fraction of each claim
  Band     140/253
  Planner  10/23
  Venue    11/23
