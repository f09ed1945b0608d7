Couple has 2,000
Planner has 5,500
Venue has 12,000
Caterer has 3,000
Florist has 400
Band has 0
Rentals has 1,200
Baker has 150
Wholesaler has 0
Wait staff has 0
Photographer has 800
Couple owes Planner 6,000        # cancellation fee
Planner owes Couple 22,000       # deposits held
Planner owes Venue 9,000
Venue owes Planner 14,000        # deposit refund
Planner owes Caterer 11,000
Caterer owes Planner 4,000
Planner owes Florist 3,200
Planner owes Band 1,500
Planner owes Photographer 2,000
Photographer owes Planner 1,000
Caterer owes Rentals 3,800
Caterer owes Baker 900
Caterer owes Wait staff 2,400
Caterer owes Venue 1,500
Florist owes Wholesaler 2,700
Rentals owes Venue 600
Baker owes Wholesaler 500
