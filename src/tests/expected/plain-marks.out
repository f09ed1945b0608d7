Proposed settlement
Of 215.00 owed, 110.00 is paid and 105.00 is not.

Payments
  From      To          Owed   Paid  Unpaid
  O’Hara    DJ “Mo”    30.00  15.00   15.00
  O’Hara    Oak       150.00  75.00   75.00
  O’Hara    Rent–All   20.00  10.00   10.00
  Rent–All  Oak        15.00  10.00    5.00

Parties
  Party       Cash  Receives    Pays      Net  Keeps
  DJ “Mo”     0.00     15.00    0.00    15.00  15.00
  O’Hara    100.00      0.00  100.00  -100.00   0.00
  Oak         0.00     85.00    0.00    85.00  85.00
  Rent–All    0.00     10.00   10.00     0.00   0.00

Short on their own (even if everyone paid them in full)
  Party     Owes  Share paid  Unpaid  Own gap
  O’Hara  200.00      50.00%  100.00   100.00

Dragged down by others (short only because they aren't paid in full)
  Party      Owes  Share paid  Unpaid  Round  Underpaid by
  Rent–All  15.00      66.66%    5.00      2  O’Hara
