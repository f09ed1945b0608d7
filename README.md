# Settle a Canceled Event

When a large event is canceled, its vendors may all owe one another money, and some can't pay in full. This program works out what each of them can pay. You enter the agreed debts and the cash that each party can contribute, and it prints a proposed settlement in whole cents. Anyone who is short pays each creditor the same fraction of their claim. The report tells those who are short on their own from those who are dragged down by others.

## Settling an event

Build the program and run it on the example, from the top of this project:

    stet build
    tmp/main examples/wedding.txt

The program is called `settle` in its help and its messages, but `stet build` writes it to tmp/main. The example's file is:

    # The cash that each party can contribute
    Planner has 4,000
    Caterer has 1,500
    Venue has 6,000
    Bakery has 200
    Florist has 0

    # The agreed debts
    Planner owes Caterer 9,000
    Planner owes Venue 5,000
    Planner owes Florist 1,250.50
    Venue owes Planner 3,000  # the refunded deposit
    Caterer owes Venue 4,000
    Caterer owes Bakery 3,500
    Bakery owes Planner 600   # a referral fee
    Bakery owes Florist 2,900

The program prints:

    Proposed settlement
    Of 29,250.50 owed, 19,407.99 is paid and 9,842.51 is not.

    Payments
      From     To           Owed      Paid    Unpaid
      Bakery   Florist  2,900.00  2,459.14    440.86
      Bakery   Planner    600.00    508.79     91.21
      Caterer  Bakery   3,500.00  2,767.93    732.07
      Caterer  Venue    4,000.00  3,163.34    836.66
      Planner  Caterer  9,000.00  4,431.27  4,568.73
      Planner  Florist  1,250.50    615.70    634.80
      Planner  Venue    5,000.00  2,461.82  2,538.18
      Venue    Planner  3,000.00  3,000.00      0.00

    Parties
      Party        Cash  Receives      Pays        Net     Keeps
      Bakery     200.00  2,767.93  2,967.93    -200.00      0.00
      Caterer  1,500.00  4,431.27  5,931.27  -1,500.00      0.00
      Florist      0.00  3,074.84      0.00   3,074.84  3,074.84
      Planner  4,000.00  3,508.79  7,508.79  -4,000.00      0.00
      Venue    6,000.00  5,625.16  3,000.00   2,625.16  8,625.16

    Short on their own (even if everyone paid them in full)
      Party         Owes  Share paid    Unpaid   Own gap
      Planner  15,250.50      49.23%  7,741.71  7,650.50

    Dragged down by others (short only because they aren't paid in full)
      Party        Owes  Share paid    Unpaid  Round  Underpaid by
      Caterer  7,500.00      79.08%  1,568.73      2  Planner
      Bakery   3,500.00      84.79%    532.07      3  Caterer

- **Net** is what a party receives less what it pays. Payments in a circle may each be waiting for another, so to settle all at once, have those with a negative net pay it into one pot, and the others take theirs out. To do without a pot, use `--transfers`.
- **Own gap** is what a party would still lack if everyone paid it in full.
- **Round** is when a party fell short. Round 1 has those who are short on their own, round 2 those whom they drag down, and so on.

To settle your own event, write a file like the example, or give `-` in place of the file to read standard input. Every party needs one `has` line, even for 0, so that a misspelled name is caught. A `#` that stands alone begins a comment. Read [Limits](#limits) before you rely on a settlement, since a few slips in a file give a different answer and no warning.

## Other things that it prints

### Exact fractions

    tmp/main --exact examples/wedding.txt

This adds a table with the exact fraction of each claim that each short party pays.

### What to send, and when

    tmp/main --transfers examples/wedding.txt

This adds two tables at the end of the report, and changes no figure above them:

    Offsets (these count as paid, and no money moves)
      From     To           Paid    Offset      Sent
      Bakery   Planner    508.79    508.79      0.00
      Caterer  Bakery   2,767.93    508.79  2,259.14
      Caterer  Venue    3,163.34  3,000.00    163.34
      Planner  Caterer  4,431.27  3,508.79    922.48
      Venue    Planner  3,000.00  3,000.00      0.00

    Transfers (finish each step before the next)
      Step  From     To         Amount
         1  Planner  Caterer    922.48
         1  Planner  Florist    615.70
         1  Planner  Venue    2,461.82
         2  Caterer  Bakery   2,259.14
         2  Caterer  Venue      163.34
         3  Bakery   Florist  2,459.14

- **Offsets.** Each payment is split into a part that's offset and a part that's sent. An offset counts as paid, though no money moves. Every party's offsets on what it pays add up to those on what it receives, so money that would only go round a circle stays where it is. The split is one that sends the least money in all, and nobody sends money to a party that it doesn't owe.
- **Steps.** A party makes all of its transfers in one step: the first at which its cash, and what it was sent in earlier steps, cover them all.

### A party's copy

    tmp/main --for "Florist" examples/wedding.txt

This prints a copy to send to one party, in place of the report. Under the line `Settlement for Florist`, it has Payments, Parties, Offsets and Transfers, each with only the rows that have that party under From, To or Party. The figures and step numbers are those of the whole report, so two parties' copies agree, and a copy may skip steps. It shows nobody else's cash.

A last table says why the party is paid less than it's owed. The Florist's copy ends with:

    Short parties that owe you
      Party    Share paid  Reason
      Bakery       84.79%  underpaid by others
      Planner      49.23%  short on its own

It has a row for each short party that owes it more than 0, in the order of Payments. That includes one that's short by less than a cent, even if its payment rounds up to the whole claim.

- **Share paid** is the figure that the whole report gives for that debtor.
- **Reason** is `short on its own`, or `underpaid by` for a debtor that's dragged down. A copy shows no debt between two other parties, so the only name that can follow is that of the party whose copy it is, and anyone else is `others`, even if that's one party that the copy names elsewhere. The Florist's copy could say `underpaid by Florist`, `underpaid by Florist and others` or `underpaid by others`. The names are in the whole report, under Underpaid by.

The name after `--for` is matched as names in the file are. `--transfers` beside `--for` changes nothing, and `--exact` beside it is refused.

### Right-to-left names

Wherever the report or a copy shows a right-to-left name, such as a Hebrew or Arabic one, it has a left-to-right mark (U+200E) just before and just after it, so that a mail program doesn't reverse the row. That's any name with a character in U+0590–08FF, U+FB1D–FDFF, U+FE70–FEFC, U+10800–10FFF or U+1E800–1EFFF. The marks are invisible and take no room. Other names, and error messages, have none. A name can be pasted with its marks into the file or after `--for`, where U+200E is ignored like a zero-width space.

### Exit codes

The program exits with 0 if it printed a settlement or the help, 1 for a mistake in the file, 2 for a wrong command line, a file that can't be read or a `--for` that names no party, and 3 if the report or the help couldn't be written, as on a full disk or a closed pipe.

## Limits

### What a line means

- **Amounts.** Amounts are in one currency, with no symbol and at most two decimals, and are never negative.
- **A space never separates thousands.** So `Ann owes Hall 2 500` is 500 to Hall 2, if there's such a party.
- **Forgotten amounts.** A line is refused if all its words after `owes` are a party's name, as `Ann owes Studio 54` is if there's a party called Studio 54. For a real debt of 54 to Studio, write `Ann owes Studio 54.00`.
- **A note can make a party.** A note such as `Ann now has 700` makes a party called `Ann now`, and doesn't change Ann's cash.
- **A debt that's pasted twice is owed twice.** Lines with the same debtor and creditor add up to one debt.
- **Comments.** A `#` that stands alone as a word begins a comment, even in `# 1 Catering has 5`. A line such as `#Sponsor has 5,000` is refused, because a comment needs a space after the `#`. That's not caught if a digit from 0 to 9 comes next, or after the line's first word, since `#1 Catering` and `Suite #B` are names. So `#1st Choice has 5` still counts.
- **Only a plain `#` begins a comment.** Any other mark, such as `//`, `;` or a full-width `＃`, becomes part of a name. So `//Sponsor has 5,000` makes a party called `//Sponsor`, and `//Sponsor owes Planner 5,000` is paid like any other debt, with no warning.
- **Direction marks.** Outside its comment, a line is refused if it has any direction mark other than U+200E.

### Which names are the same party

- **Apostrophes, quotes and dashes.** In matching and sorting names, ‘ ’ ʼ (U+2018, U+2019, U+02BC) count as `'`, “ ” (U+201C, U+201D) as `"`, and the dashes from U+2010 to U+2014 as `-`. A party is shown as its `has` line spells it. Other look-alikes, such as letters from different alphabets, stay different, and make two parties if each has a `has` line.
- **Capitals and accents.** In matching and sorting names, case doesn't count. I, İ and ı all count as i, and an acute accent or a diaeresis on a Greek letter doesn't count, so YILDIZ is Yıldız and ΓΙΩΡΓΟΣ is Γιώργος. The price is that Sıla and Sila are one party, as Weiß and Weiss are. If they're really two, add a word to one's name.
- **Other accents count.** So Rene and René are two parties. The older Greek accents count too, so ΑΘΗΝΑ doesn't match Ἀθηνᾶ. The rule on Greek capitals is for modern spelling.

### What a settlement and a copy can do

- **One cent can undo a circle.** If Ann and Bo have nothing and owe each other 5,000, both pay in full. If Ann also owes Cy 0.01, nothing at all is paid, since Cy would have to get its share of whatever went round, and there's no cash to pay that from. Debts in both directions aren't set off, so two parties who agree to set theirs off can enter just the difference.
- **A copy can hint at another party's cash.** It doesn't show that cash, but a party may be able to guess at it from what it's paid.

### Size

The program is for one event, with up to about 200 parties. Larger files may be slow, and aren't refused. A hundred parties who all owe each other take under a second, and two hundred about 8 seconds. `--transfers` or `--for` adds a fraction of a second to that. If their debts are all within a few cents of each other, it takes up to about twice as long. Debts in the billions double the time too, whether or not they're nearly equal. The time grows steeply with the number of short parties, even if there are few debts. With three random debts each, two hundred parties take a second, four hundred about 20 seconds, and a thousand hadn't finished after 100. A thousand short parties who each owe only the same creditor take about 13 seconds.

## What's proved, checked and tested

It's proved that the settlement, its rounding and its transfers follow the rules below, and that the main tables show them rightly. Matching names, the error messages, the layout and that a run finishes are among the things that are only tested. To check it all, run `stet prove --thorough` and then `stet test --thorough --scripts`.

### Proved

The proofs take Stet's libraries at their word, and suppose that there's enough memory and stack. They have two other limits:

- **They're about runs that finish.** The exact settlement is proved to be found without a crash. That a whole run ends without one is only tested.
- **They cover the tables, and not how those are put together.** So a party's copy is proved to have the right rows in its tables, but it's only tested that nothing more gets into it, such as a table or a column of other parties' cash.

**Reading** is in src/statement.stet, src/money.stet and src/reader.stet. If a file is accepted:

- Every line that isn't blank or a comment is counted once, with the names and the amount that it spells. Any U+200E in the line is dropped first. No name has the word `has` or `owes` in it.
- Each party has exactly the cash of its `has` line. Each debt is the total of the `owes` lines for its debtor and creditor, and no debt is left out or made up.
- No line begins with a word like `#Sponsor`, which is a `#` and then anything but a digit. No line has just a party's name after `owes`.

A word is refused as an amount only if it's malformed or too large.

**The exact settlement** is in src/settlement.stet and src/clearing.stet. It solves the linked payments, adding newly short parties round by round. Before any rounding to cents:

- Nobody pays more than they owe, or more than they have and receive. Anyone who can pay in full does so. A party that falls short pays all that it has and receives, and gives every creditor the same fraction of their claim.
- No other settlement that's proportional and affordable has any party pay a larger fraction of its debts (src/greatest.stet).
- A party is classed as short on its own exactly when its cash and all that it's owed come to less than it owes. Any other party that can't pay in full is classed as dragged down, and its debtors really do pay it less than they owe.
- Every short party has a round, and nobody else does. Round 1 has those who are short on their own. Each later one adds exactly those who can't pay when the parties that are already short pay all they can, and the rest pay in full (src/rounds.stet).

**The payments in cents** are in src/rounding.stet and src/plan.stet.

- Each payment is less than a cent from the exact one, and so is what each party pays in all, its net and what it keeps. Of all the roundings that stay that close, this one moves the payments least in total.
- After rounding, nobody pays more than they owe, or more than they have and receive. Anyone who can pay in full does so, a short party keeps nothing, and no money is made or lost.
- Settling through one pot works. Nobody pays in more than their cash, and the pot ends empty.

**The offsets and transfers** are in src/offsets.stet and src/schedule.stet.

- Each payment's offset and sent parts add up to it, and neither is negative. Every party's offsets on what it pays add up to those on what it receives. No other such split sends less money in all.
- Every party has a step, which is the first at which its cash and what it was sent earlier cover all its transfers.
- Made step by step, the transfers never ask anyone to send money that it doesn't yet hold, and leave every party with exactly what it keeps.

**A party's copy** is in src/party_copy.stet. Its Parties table has that party's row and no other. Its Payments, Offsets and Transfers have the whole report's rows for payments by or to that party, and none for a payment between two others. Under Short parties that owe you:

- There's exactly one row for each short party that owes it more than 0, in the order of the report's Parties, and no other row. So no debtor that leaves a cent of its claim unpaid is left out.
- A row has the debtor's name and the report's share for it, and says `short on its own` exactly when the report does.
- Any other reason names the copy's party exactly when that party underpaid the debtor, says `others` exactly when someone else did, and names nobody else. Underpaying by less than a cent counts, even if Payments shows 0.00 unpaid.

**The report** is in src/report.stet. The summary line and every cell of the four main tables, Offsets and Transfers have the right text, under the right column. Each debt and each party has one row, and each short party has one in the table for its class. Offsets has a row for each payment with an offset. Transfers has a row for each payment that needs money sent, in order of step. In those cells, and under Short parties that owe you, each right-to-left name is between its two marks, and none is added to any other name (src/direction.stet).

**What's printed, and the exit code,** are in src/main.stet.

- A run that settles a file and exits with 0 has printed just the report or the copy that was asked for, made from that file. A copy is for the party whose name matches `--for`.
- If `--for` matches no party, the run exits with 2. After that, or a mistake in a line, nothing is printed on standard output.
- Otherwise, once a file with parties in it is accepted, the run exits with 0 or 3.
- Any run, even one with `--help`, exits with 3 if its write to standard output fails, and with 0 only if that succeeded.

### Checked on every run

Before anything is printed, it's checked once more that each party pays in full or pays all that it can, and that rounding has moved nothing by a whole cent. Both are proved, so the checks only guard against a fault in the compiler or a library. They don't cover the rounds, that the settlement pays the most, or that the rounding has the least error.

### Only tested

- Tests check that a correct file is accepted as a whole and read without a crash, that a mistake is given the right line and message, and that the order of the lines changes nothing.
- The proofs use the code's own definitions of where a line ends, which characters are spaces, invisible or unusual line breaks, and which names are the same party, in the file or after `--for` (src/spelling.stet). So it's only tested that those are right, and that capitals, and the kind of apostrophe, quote or dash, change nothing.
- It's only tested that the rounding finishes without a crash. It starts from a library's minimum-cost flow, which isn't proved not to panic, and its search for less error isn't proved to end. Nor are its sums all proved not to overflow.
- It's only tested that the search for the offsets ends, and that no sum or index in it or in finding the steps is out of range. The same goes for the transfers within a step being in the order of Payments, and for a copy's Payments, Offsets and Transfers keeping their rows in order and repeating none.
- Tests check which characters make a name right-to-left, the marks in a copy's title and in the table of `--exact`, and that a viewer then keeps the cells in order. test/direction.py asks FriBidi that, and is skipped where it isn't installed.
- The titles and headings, lining the cells up, which tables and columns are printed, the fractions of `--exact`, the command line and its help, and getting the file's bytes are only tested.

The tests in src/tests/ run the whole command, and have a file for each subject. Those beside each module compare small events with a slow model, which tries every set of short parties, every way to round and every circle that could send less, and read each cell back from the report. test/large.py solves large ones again with Python's fractions, round by round. It checks every cell, that the settlement pays the most, and that the rounding has the least error. It also makes the transfers step by step, checks that no less could be sent, and compares a party's copy with the report, for up to 200 parties who all owe each other. test/nearly_equal.py checks that nearly equal debts among 200 take at most three times as long as random ones.
