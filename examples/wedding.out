Proposed settlement
Of 29,250.50 owed, 19,407.99 is paid and 9,842.51 is not.

Payments
  From     To           Owed      Paid    Unpaid
  Bakery   Florist  2,900.00  2,459.14    440.86
  Bakery   Planner    600.00    508.79     91.21
  Caterer  Bakery   3,500.00  2,767.93    732.07
  Caterer  Venue    4,000.00  3,163.34    836.66
  Planner  Caterer  9,000.00  4,431.27  4,568.73
  Planner  Florist  1,250.50    615.70    634.80
  Planner  Venue    5,000.00  2,461.82  2,538.18
  Venue    Planner  3,000.00  3,000.00      0.00

Parties
  Party        Cash  Receives      Pays        Net     Keeps
  Bakery     200.00  2,767.93  2,967.93    -200.00      0.00
  Caterer  1,500.00  4,431.27  5,931.27  -1,500.00      0.00
  Florist      0.00  3,074.84      0.00   3,074.84  3,074.84
  Planner  4,000.00  3,508.79  7,508.79  -4,000.00      0.00
  Venue    6,000.00  5,625.16  3,000.00   2,625.16  8,625.16

Short on their own (even if everyone paid them in full)
  Party         Owes  Share paid    Unpaid   Own gap
  Planner  15,250.50      49.23%  7,741.71  7,650.50

Dragged down by others (short only because they aren't paid in full)
  Party        Owes  Share paid    Unpaid  Round  Underpaid by
  Caterer  7,500.00      79.08%  1,568.73      2  Planner
  Bakery   3,500.00      84.79%    532.07      3  Caterer
