# Notes

## Open questions
None.

## What must always hold
1. Nobody pays more than they owe.
2. Nobody pays more than they have and receive.
3. Anyone who can pay in full does so, even if the money only goes round in a circle.
4. A party that falls short hands over all that it has and receives, and pays every creditor the same fraction of their claim.
5. A party is called short on its own only if it couldn't pay even with all that it's owed. Any other short party is called dragged down.
6. Rounding to cents moves no payment by a whole cent, makes or loses no money, and still keeps rules 1 and 2.
7. No line of the planner's file is skipped or guessed at. A mistake is reported with its line, and no settlement is printed.
8. The report shows the plan's own figures. The nets add up to 0, and nobody's net is more than their cash can pay.
9. Every short party has the round in which it fell short, and nobody else has one.
10. Changing which of README.md's apostrophes, quotes or dashes a name is typed with never changes any figure or the order of any table.
11. No settlement is printed for a file in which a line's first word is a `#` and then anything but a digit from 0 to 9.
12. No settlement is printed for a file in which all of a line's words after `owes`, up to any comment, match a party's name.

## Other rules
- Names that differ only in case, or in how much space is between their words, are the same party, which is shown as its `has` line spells it. A name can't include the lower-case words `has` or `owes`.
- Invisible characters, such as a zero-width space, a soft hyphen or a byte-order mark, don't change how a line is read or which party it names. But outside its comment, a line can't have control characters or marks that change the direction of text.
- A line ends at LF, CR LF or CR. Any other line break (U+000B, U+000C, U+0085, U+2028 or U+2029) is a mistake, even in a comment, since editors disagree on whether it begins a new line.
- Several lines with the same debtor and creditor add up to one debt. A debt of 0 is allowed, and a debt to oneself isn't.
- Debts in both directions aren't set off. Each is a claim of its own.
- A circle with no cash in it takes the settlement that pays the most. If Ann and Bo owe each other 100 and have nothing, both pay 100.
- Commas in an amount must separate thousands, so `12,50` and `1.200` are refused.
- All the cash and debts in a file may add up to at most 92,233,720,368,547,758.07.
- A file that names no parties is a mistake. Only one mistake is reported in a run.
- Tables are sorted by name, and those dragged down by round first. The order of the file's lines changes nothing.
- Cents are rounded together. Each payment goes to the nearest cent, unless that would move a party's total by a whole cent. Then the payments that add the least error go the other way. So equal claims may be paid a cent apart, and a larger claim may get a cent less than a smaller one.
- Who is short is decided by the exact settlement, so a party that's short by less than a cent is listed even if its payments round up to all that it owes. The share paid is rounded down, and so never shows as 100.00%.
