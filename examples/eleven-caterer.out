Settlement for Caterer

Payments
  From     To               Owed      Paid    Unpaid
  Caterer  Baker          900.00    691.41    208.59
  Caterer  Planner      4,000.00  3,072.92    927.08
  Caterer  Rentals      3,800.00  2,919.28    880.72
  Caterer  Venue        1,500.00  1,152.35    347.65
  Caterer  Wait staff   2,400.00  1,843.76    556.24
  Planner  Caterer     11,000.00  6,679.72  4,320.28

Parties
  Party        Cash  Receives      Pays        Net  Keeps
  Caterer  3,000.00  6,679.72  9,679.72  -3,000.00   0.00

Offsets (these count as paid, and no money moves)
  From     To           Paid    Offset      Sent
  Caterer  Planner  3,072.92  3,072.92      0.00
  Caterer  Rentals  2,919.28    600.00  2,319.28
  Caterer  Venue    1,152.35  1,152.35      0.00
  Planner  Caterer  6,679.72  4,825.27  1,854.45

Transfers (finish each step before the next)
  Step  From     To            Amount
     2  Planner  Caterer     1,854.45
     3  Caterer  Baker         691.41
     3  Caterer  Rentals     2,319.28
     3  Caterer  Wait staff  1,843.76

Short parties that owe you
  Party    Share paid  Reason
  Planner      60.72%  short on its own
