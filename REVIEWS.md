# Reviews

## 2027-01-09, at 6cc4d6d

One small bug, in matching names. No wrong figure was found for a file that's read as it was meant, and no panic or hang.

### What was tried
- 8,000 random files of up to 16 parties, against a new model in Python's fractions: shares, rounds, cents, the least sent, steps, parties' copies and shuffled lines. They had ties, debts of 0, circles with no cash and totals near the limit. All agreed.
- For crashes and time only: 3,000 files of 15 to 60 parties, most with near ties, and 24 shapes of 200 parties, such as all owing each other, chains, rings and stars. The slowest took 12 seconds.
- About 55 odd files and names: comments, amounts, encodings, accents, invisible characters, repeated lines and a file cut short.
- Links, a folder, a named pipe, a slow writer, a slow reader, a full disk, closed streams, wrong command lines, and the report piped back in.

### Bug: a Turkish name in capitals is another party

    Planner has 3,000
    Yıldız Catering has 0
    Grower has 0
    Planner owes YILDIZ CATERING 3,000
    Yıldız Catering owes Grower 2,000

**Right answer:** the grower gets 2,000.00, and nobody is short. NOTES.md says that names which differ only in case are the same party, and YILDIZ is Yıldız in capitals. The same file with `Yildiz` gives that answer.

**What it did:** it exits with 1, and says `line 4: no line says what YILDIZ CATERING has. Check the name, or add "YILDIZ CATERING has 0"`. With that line added, it exits with 0, lists the caterer twice and calls it short on its own, and the grower gets nothing. Likewise, `--for "YILDIZ CATERING"` doesn't find Yıldız Catering, nor `--for ipek` İpek.

### For the owner to decide
These all follow README.md and NOTES.md, but could hurt a user. Each exits with 0 and gives no warning.

1. **A copy doesn't name who underpaid a debtor,** though the last ticket asks for that. For examples/eleven.txt, `--for Baker` gives `Caterer  76.82%  underpaid by others`, where the ticket would have `underpaid by Planner`. So the Baker may still call. This is the open question in NOTES.md.
2. **A copy can give away a debtor's cash.** `DJ  0.00%  short on its own` tells a creditor that the DJ has next to nothing. And a creditor that knows it's a short party's only one, and that nobody pays that party, can read its cash off Paid.
3. **Lines that are commented out the wrong way still pay.** With `//Sponsor has 5,000`, `//Sponsor owes Planner 5,000` and `Planner owes Band 4,000`, the Band is promised 4,000.00 from a party called `//Sponsor`. The same goes for `// Sponsor`, for a full-width `＃`, and for `#3 Amigos`, which is a limit that README.md gives.
4. **A note that ends in `has AMOUNT` makes a new party.** After `Ann has 500` and `Ann owes Bo 700`, the line `Ann now has 700` adds a party called `Ann now`, and Ann is still called short. A party with no debts either way might deserve a warning.
5. **A stray space drops a debt.** `# 1 Catering owes Band 400` is a comment, even if `#1 Catering` is a party. README.md gives this limit.
6. **Look-alike letters split a party.** `Cake` with a Latin C and with a Cyrillic one are two parties if each has a `has` line, and the error message advises adding that line. README.md gives this limit.
7. **A debt that's pasted twice is owed twice.** Two lines of `Ann owes Bo 100` show only as one debt of 200.00.
