# Notes

## What must always hold
1. Nobody pays more than they owe, or more than they have and receive.
2. Anyone who can pay in full does so, even if the money only goes round in a circle.
3. A party that falls short hands over all that it has and receives, and pays every creditor the same fraction of their claim.
4. A party is called short on its own only if it couldn't pay even with all that it's owed. Any other short party is called dragged down.
5. Every short party has the round in which it fell short, and nobody else has one.
6. Rounding to cents moves no payment by a whole cent, makes or loses no money, and still keeps rule 1.
7. No line of the planner's file is skipped or guessed at. A mistake is reported with its line, and no settlement is printed. That includes a line whose first word is a `#` and then anything but a digit from 0 to 9, and one in which all the words after `owes`, up to any comment, match a party's name.
8. Retyping a name never changes any figure or the order of any table, whether it's with other apostrophes, quotes or dashes from README.md's list, or in capitals, as those are written in the usual way, in Turkish or in modern Greek.
9. The report shows the plan's own figures. The nets add up to 0, and nobody's net is more than their cash can pay.
10. Each payment is split into an offset and a part that's sent, and neither is negative. Every party's offsets on what it pays add up to its offsets on what it receives. No other such split sends less money in all.
11. Made step by step, the transfers never ask anyone to send money that it doesn't yet hold, and leave every party with exactly what it Keeps.
12. A party's copy shows nobody else's cash, and no debt, payment or transfer between two other parties.
13. Every debtor that leaves part of a party's claim unpaid has exactly one row under Short parties that owe you in that party's copy. A row gives the debtor the same share as the report, and calls it short on its own only if the report does.
14. A viewer that follows Unicode's rules for direction shows every row's cells in the order of their headings.

## Other rules
- Names that differ only in how much space is between their words are the same party. The words that a name can't include are `has` and `owes` in lower case, so `Who Has Cake` is allowed.
- Invisible characters, such as a zero-width space, a soft hyphen or a byte-order mark, don't change how a line is read or which party it names. A name keeps them when it's shown, apart from U+200E, so a name that's pasted from the report gets just one pair of marks.
- A line can't have a control character outside its comment.
- A line ends at LF, CR LF or CR. Any other line break (U+000B, U+000C, U+0085, U+2028 or U+2029) is a mistake, even in a comment, since editors disagree on whether it begins a new line.
- A debt of 0 is allowed, and a debt to oneself isn't.
- Commas in an amount must separate thousands, so `12,50` is refused.
- All the cash and debts in a file may add up to at most 92,233,720,368,547,758.07.
- A file that names no parties is a mistake.
- Only one mistake is reported in a run. `--exact` beside `--for` is refused before the file is read, and a mistake in the file is reported before a NAME that matches no party.
- Tables are sorted by name, and those dragged down by round first.
- Cents are rounded together, so equal claims may be paid a cent apart, and a larger claim may get a cent less than a smaller one.
- If several roundings have the least error, or several splits send the least, the one that's chosen depends only on the figures and on how the parties' names sort.
- Who is short is decided by the exact settlement, so the report lists a party that's short by less than a cent even if its payments round up to all that it owes. The share paid is rounded down, and so never shows as 100.00%.
- A `#` in the NAME after `--for` never begins a comment, so `Suite # B` doesn't get Suite's copy. The NAME may begin with a dash. If `--for` is given twice, the last one counts.
