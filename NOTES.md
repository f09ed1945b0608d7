# Notes

## Open questions
- **Should the older Greek accents count?** Greek capitals also drop breathings, graves and circumflexes, which modern spelling doesn't have. Rule 20 would then have ΑΘΗΝΑ match Ἀθηνᾶ, but the ticket "Read and show foreign names rightly" says that accents other than the acute and the diaeresis still count. So those two don't match, and rule 20 takes the Greek way to be that of modern spelling.

## What must always hold
1. Nobody pays more than they owe.
2. Nobody pays more than they have and receive.
3. Anyone who can pay in full does so, even if the money only goes round in a circle.
4. A party that falls short hands over all that it has and receives, and pays every creditor the same fraction of their claim.
5. A party is called short on its own only if it couldn't pay even with all that it's owed. Any other short party is called dragged down.
6. Rounding to cents moves no payment by a whole cent, makes or loses no money, and still keeps rules 1 and 2.
7. No line of the planner's file is skipped or guessed at. A mistake is reported with its line, and no settlement is printed.
8. The report shows the plan's own figures. The nets add up to 0, and nobody's net is more than their cash can pay.
9. Every short party has the round in which it fell short, and nobody else has one.
10. Changing which of README.md's apostrophes, quotes or dashes a name is typed with never changes any figure or the order of any table.
11. No settlement is printed for a file in which a line's first word is a `#` and then anything but a digit from 0 to 9.
12. No settlement is printed for a file in which all of a line's words after `owes`, up to any comment, match a party's name.
13. Each payment is split into an offset and a part that's sent, and neither is negative. Every party's offsets on what it pays add up to its offsets on what it receives.
14. No other split sends less money in all.
15. Made step by step, the transfers never ask anyone to send money that it doesn't yet hold, and leave every party with exactly what it Keeps.
16. A party's copy shows nobody else's cash, and no debt, payment or transfer between two other parties.
17. Every debtor that leaves part of a party's claim unpaid has exactly one row under Short parties that owe you in that party's copy.
18. A copy gives a debtor the same share as the report, and calls it short on its own only if the report does.
19. A viewer that follows Unicode's rules for direction shows every row's cells in the order of their headings.
20. Retyping a name in capitals, whether the usual, the Turkish or the Greek way, never changes any figure or the order of any table.

## Other rules
- Names that differ only in case, or in how much space is between their words, are the same party, which is shown as its `has` line spells it. A name can't include the lower-case words `has` or `owes`.
- Invisible characters, such as a zero-width space, a soft hyphen, a byte-order mark or a left-to-right mark (U+200E), don't change how a line is read or which party it names. But outside its comment, a line can't have control characters or any other mark that changes the direction of text.
- A U+200E that's typed in a name is never shown, though other invisible characters are kept. So a name that's pasted from the report into a `has` line gets just one pair of marks, and none in an error message.
- A line ends at LF, CR LF or CR. Any other line break (U+000B, U+000C, U+0085, U+2028 or U+2029) is a mistake, even in a comment, since editors disagree on whether it begins a new line.
- Several lines with the same debtor and creditor add up to one debt. A debt of 0 is allowed, and a debt to oneself isn't.
- Debts in both directions are each a claim of their own, and aren't set off before the settlement is worked out. Offsets only say how much of a payment needs no money to move, and change no figure of the settlement.
- A circle with no cash in it takes the settlement that pays the most. If Ann and Bo owe each other 100 and have nothing, both pay 100.
- Commas in an amount must separate thousands, so `12,50` and `1.200` are refused.
- All the cash and debts in a file may add up to at most 92,233,720,368,547,758.07.
- A file that names no parties is a mistake. Only one mistake is reported in a run.
- Tables are sorted by name, and those dragged down by round first. The order of the file's lines changes nothing.
- Cents are rounded together. Each payment goes to the nearest cent, unless that would move a party's total by a whole cent. Then the payments that add the least error go the other way. So equal claims may be paid a cent apart, and a larger claim may get a cent less than a smaller one. If several roundings have the least error, the one that's chosen depends only on the figures and on how the parties' names sort.
- Who is short is decided by the exact settlement, so a party that's short by less than a cent is listed even if its payments round up to all that it owes. The share paid is rounded down, and so never shows as 100.00%.
- If several splits send the least, the one that's chosen depends only on the payments and on how the parties' names sort.
- A party makes all of its transfers in one step: the first at which its cash, and what it was sent in earlier steps, cover them all.
- A party's copy has the figures and step numbers of the whole report, so it may skip steps.
- A copy's Reason names nobody but the party whose copy it is. Anyone else who underpaid the debtor is called `others`, whether that's one party or several, and even if the copy names them elsewhere. So a debtor that's dragged down is `underpaid by NAME`, `underpaid by NAME and others` or `underpaid by others`.
- The NAME after `--for` is matched as names in the file are, but a `#` in it never begins a comment, so `Suite # B` doesn't get Suite's copy. It may begin with a dash. If `--for` is given twice, the last one counts.
- `--exact` beside `--for` is refused before the file is read. A mistake in the file is reported before a NAME that matches no party.
