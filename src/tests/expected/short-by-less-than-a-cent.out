Settlement for Planner

Payments
  From     To         Owed    Paid  Unpaid
  Ann      Planner  100.00  100.00    0.00
  Planner  Ann      100.00  100.00    0.00
  Planner  Bo       300.00  299.99    0.01

Parties
  Party      Cash  Receives    Pays      Net  Keeps
  Planner  299.99    100.00  399.99  -299.99   0.00

Offsets (these count as paid, and no money moves)
  From     To         Paid  Offset  Sent
  Ann      Planner  100.00  100.00  0.00
  Planner  Ann      100.00  100.00  0.00

Transfers (finish each step before the next)
  Step  From     To  Amount
     1  Planner  Bo  299.99

Short parties that owe you
  Party  Share paid  Reason
  Ann        99.99%  underpaid by Planner
