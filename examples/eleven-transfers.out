Proposed settlement
Of 86,100.00 owed, 63,695.83 is paid and 22,404.17 is not.

Payments
  From          To                 Owed       Paid    Unpaid
  Baker         Wholesaler       500.00     500.00      0.00
  Caterer       Baker            900.00     691.41    208.59
  Caterer       Planner        4,000.00   3,072.92    927.08
  Caterer       Rentals        3,800.00   2,919.28    880.72
  Caterer       Venue          1,500.00   1,152.35    347.65
  Caterer       Wait staff     2,400.00   1,843.76    556.24
  Couple        Planner        6,000.00   6,000.00      0.00
  Florist       Wholesaler     2,700.00   2,343.19    356.81
  Photographer  Planner        1,000.00   1,000.00      0.00
  Planner       Band           1,500.00     910.87    589.13
  Planner       Caterer       11,000.00   6,679.72  4,320.28
  Planner       Couple        22,000.00  13,359.43  8,640.57
  Planner       Florist        3,200.00   1,943.19  1,256.81
  Planner       Photographer   2,000.00   1,214.49    785.51
  Planner       Venue          9,000.00   5,465.22  3,534.78
  Rentals       Venue            600.00     600.00      0.00
  Venue         Planner       14,000.00  14,000.00      0.00

Parties
  Party              Cash   Receives       Pays        Net     Keeps
  Baker            150.00     691.41     500.00     191.41    341.41
  Band               0.00     910.87       0.00     910.87    910.87
  Caterer        3,000.00   6,679.72   9,679.72  -3,000.00      0.00
  Couple         2,000.00  13,359.43   6,000.00   7,359.43  9,359.43
  Florist          400.00   1,943.19   2,343.19    -400.00      0.00
  Photographer     800.00   1,214.49   1,000.00     214.49  1,014.49
  Planner        5,500.00  24,072.92  29,572.92  -5,500.00      0.00
  Rentals        1,200.00   2,919.28     600.00   2,319.28  3,519.28
  Venue         12,000.00   7,217.57  14,000.00  -6,782.43  5,217.57
  Wait staff         0.00   1,843.76       0.00   1,843.76  1,843.76
  Wholesaler         0.00   2,843.19       0.00   2,843.19  2,843.19

Short on their own (even if everyone paid them in full)
  Party         Owes  Share paid     Unpaid    Own gap
  Planner  48,700.00      60.72%  19,127.08  18,200.00

Dragged down by others (short only because they aren't paid in full)
  Party         Owes  Share paid    Unpaid  Round  Underpaid by
  Caterer  12,600.00      76.82%  2,920.28      2  Planner
  Florist   2,700.00      86.78%    356.81      2  Planner

Offsets (these count as paid, and no money moves)
  From          To                 Paid    Offset      Sent
  Caterer       Planner        3,072.92  3,072.92      0.00
  Caterer       Rentals        2,919.28    600.00  2,319.28
  Caterer       Venue          1,152.35  1,152.35      0.00
  Couple        Planner        6,000.00  6,000.00      0.00
  Photographer  Planner        1,000.00  1,000.00      0.00
  Planner       Caterer        6,679.72  4,825.27  1,854.45
  Planner       Couple        13,359.43  6,000.00  7,359.43
  Planner       Photographer   1,214.49  1,000.00    214.49
  Planner       Venue          5,465.22  5,465.22      0.00
  Rentals       Venue            600.00    600.00      0.00
  Venue         Planner       14,000.00  7,217.57  6,782.43

Transfers (finish each step before the next)
  Step  From     To              Amount
     1  Venue    Planner       6,782.43
     2  Planner  Band            910.87
     2  Planner  Caterer       1,854.45
     2  Planner  Couple        7,359.43
     2  Planner  Florist       1,943.19
     2  Planner  Photographer    214.49
     3  Caterer  Baker           691.41
     3  Caterer  Rentals       2,319.28
     3  Caterer  Wait staff    1,843.76
     3  Florist  Wholesaler    2,343.19
     4  Baker    Wholesaler      500.00
