Settlement for İpek

Payments
  From  To         Owed    Paid  Unpaid
  İpek  Ian      200.00  100.00  100.00
  İpek  Ivy      100.00   50.00   50.00
  İpek  Rene      60.00   30.00   30.00
  İpek  René      90.00   45.00   45.00
  İpek  Γιώργος  300.00  150.00  150.00
  İpek  Μάιος    250.00  125.00  125.00
  Ivy   İpek       0.00    0.00    0.00

Parties
  Party    Cash  Receives    Pays      Net  Keeps
  İpek   500.00      0.00  500.00  -500.00   0.00

Offsets (these count as paid, and no money moves)
  None.

Transfers (finish each step before the next)
  Step  From  To       Amount
     1  İpek  Ian      100.00
     1  İpek  Ivy       50.00
     1  İpek  Rene      30.00
     1  İpek  René      45.00
     1  İpek  Γιώργος  150.00
     1  İpek  Μάιος    125.00

Short parties that owe you
  None.
