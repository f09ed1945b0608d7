# The cash that each party can contribute
Planner has 4,000
Caterer has 1,500
Venue has 6,000
Bakery has 200
Florist has 0

# The agreed debts
Planner owes Caterer 9,000
Planner owes Venue 5,000
Planner owes Florist 1,250.50
Venue owes Planner 3,000  # the refunded deposit
Caterer owes Venue 4,000
Caterer owes Bakery 3,500
Bakery owes Planner 600   # a referral fee
Bakery owes Florist 2,900
