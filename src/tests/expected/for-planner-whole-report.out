Proposed settlement
Of 6,300.00 owed, 3,800.00 is paid and 2,500.00 is not.

Payments
  From     To           Owed      Paid  Unpaid
  Florist  Planner  1,500.00  1,200.00  300.00
  Planner  Band     2,000.00  1,200.00  800.00
  Planner  Florist  2,000.00  1,200.00  800.00
  Venue    Planner    800.00    200.00  600.00

Parties
  Party        Cash  Receives      Pays        Net     Keeps
  Band         0.00  1,200.00      0.00   1,200.00  1,200.00
  Florist      0.00  1,200.00  1,200.00       0.00      0.00
  Planner  1,000.00  1,400.00  2,400.00  -1,000.00      0.00
  Venue      200.00      0.00    200.00    -200.00      0.00

Short on their own (even if everyone paid them in full)
  Party        Owes  Share paid    Unpaid  Own gap
  Planner  4,000.00      60.00%  1,600.00   700.00
  Venue      800.00      25.00%    600.00   600.00

Dragged down by others (short only because they aren't paid in full)
  Party        Owes  Share paid  Unpaid  Round  Underpaid by
  Florist  1,500.00      80.00%  300.00      2  Planner

Offsets (these count as paid, and no money moves)
  From     To           Paid    Offset  Sent
  Florist  Planner  1,200.00  1,200.00  0.00
  Planner  Florist  1,200.00  1,200.00  0.00

Transfers (finish each step before the next)
  Step  From     To         Amount
     1  Venue    Planner    200.00
     2  Planner  Band     1,200.00
