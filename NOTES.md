# Notes

## Open questions
- **A circle with no cash in it can be settled in more than one way.** If Ann and Bo owe each other 100 and have nothing, both can pay all of it, or half, or none. "Anyone who can pay in full does so" is read as asking for the settlement that pays the most, so both pay 100.
- **Exact payments are seldom whole cents,** and the spec doesn't say how to round them. Rounding each to the nearest cent could ask someone for money that they don't have, so they're rounded together, under rule 6. Equal claims can then be paid amounts that are a cent apart.
- **Debts in both directions aren't set off against each other first.** Each is a claim of its own, because setting them off would put that creditor ahead of the others.

## What must always hold
1. Nobody pays more than they owe.
2. Nobody pays more than they have and receive.
3. Anyone who can pay in full does so, even if the money only goes round in a circle.
4. A party that falls short hands over all that it has and receives, and pays every creditor the same fraction of their claim.
5. A party is called short on its own only if it couldn't pay even with all that it's owed. Any other short party is called dragged down.
6. Rounding to cents moves no payment by a whole cent, makes or loses no money, and still keeps rules 1 and 2.
7. No line of the planner's file is skipped or guessed at. A mistake is reported with its line, and no settlement is printed.
