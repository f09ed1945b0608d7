Settlement for Planner

Payments
  From          To                 Owed       Paid    Unpaid
  Caterer       Planner        4,000.00   3,072.92    927.08
  Couple        Planner        6,000.00   6,000.00      0.00
  Photographer  Planner        1,000.00   1,000.00      0.00
  Planner       Band           1,500.00     910.87    589.13
  Planner       Caterer       11,000.00   6,679.72  4,320.28
  Planner       Couple        22,000.00  13,359.43  8,640.57
  Planner       Florist        3,200.00   1,943.19  1,256.81
  Planner       Photographer   2,000.00   1,214.49    785.51
  Planner       Venue          9,000.00   5,465.22  3,534.78
  Venue         Planner       14,000.00  14,000.00      0.00

Parties
  Party        Cash   Receives       Pays        Net  Keeps
  Planner  5,500.00  24,072.92  29,572.92  -5,500.00   0.00

Offsets (these count as paid, and no money moves)
  From          To                 Paid    Offset      Sent
  Caterer       Planner        3,072.92  3,072.92      0.00
  Couple        Planner        6,000.00  6,000.00      0.00
  Photographer  Planner        1,000.00  1,000.00      0.00
  Planner       Caterer        6,679.72  4,825.27  1,854.45
  Planner       Couple        13,359.43  6,000.00  7,359.43
  Planner       Photographer   1,214.49  1,000.00    214.49
  Planner       Venue          5,465.22  5,465.22      0.00
  Venue         Planner       14,000.00  7,217.57  6,782.43

Transfers (finish each step before the next)
  Step  From     To              Amount
     1  Venue    Planner       6,782.43
     2  Planner  Band            910.87
     2  Planner  Caterer       1,854.45
     2  Planner  Couple        7,359.43
     2  Planner  Florist       1,943.19
     2  Planner  Photographer    214.49

Short parties that owe you
  Party    Share paid  Reason
  Caterer      76.82%  underpaid by Planner
