# Reviews

## 2027-01-09, at 6cc4d6d

One small bug, in matching names. No wrong figure was found for a file that's read as it was meant, and no panic or hang.

### What was tried
- 8,000 random files of up to 16 parties, against a new model in Python's fractions: shares, rounds, cents, the least sent, steps, parties' copies and shuffled lines. They had ties, debts of 0, circles with no cash and totals near the limit. All agreed.
- For crashes and time only: 3,000 files of 15 to 60 parties, most with near ties, and 24 shapes of 200 parties, such as all owing each other, chains, rings and stars. The slowest took 12 seconds.
- About 55 odd files and names: comments, amounts, encodings, accents, invisible characters, repeated lines and a file cut short.
- Links, a folder, a named pipe, a slow writer, a slow reader, a full disk, closed streams, wrong command lines, and the report piped back in.

### Bug: a Turkish name in capitals is another party

    Planner has 3,000
    Yıldız Catering has 0
    Grower has 0
    Planner owes YILDIZ CATERING 3,000
    Yıldız Catering owes Grower 2,000

**Right answer:** the grower gets 2,000.00, and nobody is short. NOTES.md says that names which differ only in case are the same party, and YILDIZ is Yıldız in capitals. The same file with `Yildiz` gives that answer.

**What it did:** it exits with 1, and says `line 4: no line says what YILDIZ CATERING has. Check the name, or add "YILDIZ CATERING has 0"`. With that line added, it exits with 0, lists the caterer twice and calls it short on its own, and the grower gets nothing. Likewise, `--for "YILDIZ CATERING"` doesn't find Yıldız Catering, nor `--for ipek` İpek.

### For the owner to decide
These all follow README.md and NOTES.md, but could hurt a user. Each exits with 0 and gives no warning.

1. **A copy doesn't name who underpaid a debtor,** though the last ticket asks for that. For examples/eleven.txt, `--for Baker` gives `Caterer  76.82%  underpaid by others`, where the ticket would have `underpaid by Planner`. So the Baker may still call. This is the open question in NOTES.md.
2. **A copy can give away a debtor's cash.** `DJ  0.00%  short on its own` tells a creditor that the DJ has next to nothing. And a creditor that knows it's a short party's only one, and that nobody pays that party, can read its cash off Paid.
3. **Lines that are commented out the wrong way still pay.** With `//Sponsor has 5,000`, `//Sponsor owes Planner 5,000` and `Planner owes Band 4,000`, the Band is promised 4,000.00 from a party called `//Sponsor`. The same goes for `// Sponsor`, for a full-width `＃`, and for `#3 Amigos`, which is a limit that README.md gives.
4. **A note that ends in `has AMOUNT` makes a new party.** After `Ann has 500` and `Ann owes Bo 700`, the line `Ann now has 700` adds a party called `Ann now`, and Ann is still called short. A party with no debts either way might deserve a warning.
5. **A stray space drops a debt.** `# 1 Catering owes Band 400` is a comment, even if `#1 Catering` is a party. README.md gives this limit.
6. **Look-alike letters split a party.** `Cake` with a Latin C and with a Cyrillic one are two parties if each has a `has` line, and the error message advises adding that line. README.md gives this limit.
7. **A debt that's pasted twice is owed twice.** Two lines of `Ann owes Bo 100` show only as one debt of 200.00.

## 2027-01-09, at 900e394

One bug: some files of 200 parties take minutes. No wrong figure or panic was found. The code hasn't changed since the review above, so its bug and its list still stand.

### What was tried
This looked where the review above didn't, and didn't solve random files against a model again.

- For time: about 40 files of 200 parties and 50 of 50 or 100, most with debts that are within a few cents of each other, at sizes from 33.33 to ten billion.
- 12,000 copies of the examples with bytes added, dropped or repeated. Each gave either a settlement or a one-line message, and never both.
- 2,000 pairs of unrelated events in one file, with many ties. The event that was compared kept every row that it had alone, down to its odd cents, offsets and steps.
- Signals while it reads, solves and writes, typing at a terminal, a hangup, a reset connection, non-blocking pipes, a limit on the output's size and a small stack. None gave a settlement of part of a file, or exit code 0 with part of a report. While it waits for a slow reader it ignores Ctrl-C, SIGTERM and SIGHUP, and then prints the whole report.
- About 25 odd command lines and file names, and 30 odd names and lines, in Greek, German, Vietnamese, Japanese, Hebrew and Arabic, and with emoji.

### Bug: debts that differ by a cent can take minutes

This prints a file in which 200 parties have no cash, and each owes every other 10,000.00 or 10,000.01:

    import random
    random.seed(1)
    for a in range(200): print(f"P{a} has 0")
    for a in range(200):
        for b in range(200):
            if a != b: print(f"P{a} owes P{b} 10,000.0{random.randrange(2)}")

**Right answer:** a report in seconds. README.md says that two hundred parties who all owe each other take about 8 seconds, and the ticket "Tell each party what to send, and when" asks for "seconds, not minutes". With random debts from 5,000 to 15,000, the same parties take 8 seconds of processor time.

**What it did:** with no options, it took 2 minutes 15 seconds, nearly all of it processor time, and then printed a report and exited with 0. Others like it:

| Parties | Cash of each | Each debt | Time |
|-|-|-|-|
| 200, all owing each other | 0 | 100,000.00 to 100,000.02 | 5 min 30 s |
| 200, all owing each other but one, which owes nothing | 500.01 | 1,000.01 or 1,000.03 | 77 s, with `--exact --transfers` |
| the same | 50,000.01 | 100,000.01 or 100,000.03 | stopped at 150 s, with the same options |
| 200, each owing the next 40 | 0 | 10,000.00 or 10,000.01 | 14 s |
| 100, all owing each other | 0 | 100,000.00 or 100,000.01 | 8 s, where README.md says under a second |

Those ran three or four at a time on four processors, so they may be a little quicker alone. It takes thousands of nearly equal debts, as when costs are split evenly with an odd cent, so an ordinary wedding won't meet it. No file of 50 parties took a second.

### For the owner to decide
1. **A Hebrew or Arabic name can put figures under the wrong headings.** With `Ann has 500`, `רונית has 0` and `Ann owes רונית 700`, the row's text is in the right order. But a viewer that follows Unicode's rules for direction, as mail programs do, reverses everything from that name on. Put through FriBidi, the row reads `Ann  200.00  500.00  700.00  NAME` under `From  To  Owed  Paid  Unpaid`, so the unpaid amount comes first and the debt last. If both names are Hebrew, the creditor comes before the debtor, in Transfers too. Copies have the same tables, and are meant to be sent.
2. **Weiß and Weiss are one party,** though they're different surnames. If only Weiß has a `has` line, `Ann owes Weiss 50` pays Weiß with no warning. If both have one, the file is refused. The other way round, `ΓΙΩΡΓΟΣ` doesn't match `Γιώργος`, since Greek drops its accents in capitals, and the message advises a second `has` line. Decide these along with the Turkish names above.
3. **One cent can undo a whole circle.** If Ann and Bo have nothing and owe each other 5,000, both pay in full. Add a party Cy with nothing, and `Ann owes Cy 0.01`, and nothing at all is paid: Ann is short on her own, and Bo is dragged down, each with 5,000.00 unpaid to the other. That's what SPEC.md's rules give when debts aren't set off, but README.md doesn't warn of it.
4. **A space between thousands can change the creditor.** If Hall and Hall 2 are both parties, `Ann owes Hall 2 500` is 500.00 to Hall 2, even when the gap is the narrow no-break space that French spreadsheets put in 2 500. Without a Hall 2 it's refused, but the message advises adding `Hall 2 has 0`, and doesn't mention the amount.
