Settlement for Maria's Flowers

Payments
  From             To                   Owed      Paid  Unpaid
  Maria's Flowers  Grower           2,000.00  2,000.00    0.00
  Planner          Maria's Flowers  4,000.00  4,000.00    0.00

Parties
  Party            Cash  Receives      Pays       Net     Keeps
  Maria's Flowers  0.00  4,000.00  2,000.00  2,000.00  2,000.00

Offsets (these count as paid, and no money moves)
  None.

Transfers (finish each step before the next)
  Step  From             To                 Amount
     2  Planner          Maria's Flowers  4,000.00
     3  Maria's Flowers  Grower           2,000.00

Short parties that owe you
  None.
