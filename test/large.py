#!/usr/bin/env python3
"""Runs the built program on large books, and checks what it prints with Python's fractions."""
import itertools
import math
import random
import re
import sys
from fractions import Fraction

from program import printed, show

sys.set_int_max_str_digits(0)


def read(amount):
    return int(amount.replace(",", "").replace(".", ""))


def settle(cash, debts, *options):
    """Returns the line above the tables that the program prints, and the rows of each table."""
    summary, *tables = printed(cash, debts, *options).split("\n\n")
    return summary.splitlines()[-1], *(
        [re.split(r"  +", row.strip()) for row in table.splitlines()[2:]] for table in tables
    )


def totals(cash, amounts):
    """Returns what each party pays, and what it has and receives."""
    pays, funds = dict.fromkeys(cash, 0), dict(cash)
    for (debtor, creditor), amount in amounts.items():
        pays[debtor] += amount
        funds[creditor] += amount
    return pays, funds


def solve(cash, debts, short):
    """Returns each party's share if the short ones pay all they can, by Gauss's elimination."""
    rows = {party: {party: 0, None: cash[party]} for party in short}  # Each row adds up to 0.
    for (debtor, creditor), owed in debts.items():
        if debtor in short:
            rows[debtor][debtor] -= owed
        if creditor in short:
            unknown = debtor if debtor in short else None
            rows[creditor][unknown] = rows[creditor].get(unknown, 0) + owed

    solved = []
    while rows:
        party, row = rows.popitem()
        pivot = row.pop(party)
        row = {unknown: Fraction(-term, pivot) for unknown, term in row.items()}
        solved.append((party, row))
        for other in rows.values():
            if factor := other.pop(party, 0):
                for unknown, term in row.items():
                    other[unknown] = other.get(unknown, 0) + factor * term

    shares = dict.fromkeys(cash, 1)
    for party, row in reversed(solved):
        shares[party] = sum(term * shares.get(unknown, 1) for unknown, term in row.items())
    return shares


def paid_at(shares, debts):
    return {pair: owed * shares[pair[0]] for pair, owed in debts.items()}


def play_rounds(cash, debts):
    """Returns the final shares and each short party's round, solving from scratch in each."""
    owes, _ = totals(cash, debts)
    rounds = {}
    for number in itertools.count(1):
        shares = solve(cash, debts, rounds)
        _, funds = totals(cash, paid_at(shares, debts))
        newly_short = [p for p in cash if p not in rounds and funds[p] < owes[p]]
        if not newly_short:
            return shares, rounds
        rounds |= dict.fromkeys(newly_short, number)


def pays_the_most(debts, short):
    """A group could all pay each other more only if they're all short, and owe nobody else."""
    group = set(short)
    while leaking := {a for a, b in debts if debts[a, b] and a in group and b not in group}:
        group -= leaking
    return not group


def has_least_error(cash, exact, paid):
    """Nothing is off by a cent, and no cycle of amounts is better rounded the other way."""
    (pays, funds), (exact_pays, exact_funds) = totals(cash, paid), totals(cash, exact)
    errors = [((a, "pays"), b, paid[a, b] - exact[a, b], True) for a, b in paid]
    for party in cash:
        error = pays[party] - exact_pays[party]
        errors.append((party, (party, "pays"), error, False))
        errors.append((party, None, funds[party] - exact_funds[party] - error, False))
    if any(abs(error) >= 1 for _, _, error, _ in errors):
        return False

    scale = math.lcm(*(error.denominator for _, _, error, _ in errors))
    edges = [
        (*((b, a) if error > 0 else (a, b)), int((1 - 2 * abs(error)) * scale) if is_payment else 0)
        for a, b, error, is_payment in errors if error
    ]
    return has_no_negative_cycle(edges)


def has_no_negative_cycle(edges):
    distances = {node: 0 for a, b, _ in edges for node in (a, b)}
    for _ in range(len(distances) + 1):
        before = dict(distances)
        for a, b, cost in edges:
            distances[b] = min(distances[b], distances[a] + cost)
        if distances == before:
            return True
    return False


def check_transfers(cash, payments, parties, offsets, transfers):
    """Checks the last two tables against the first two, by making the transfers."""
    paid = {(row[0], row[1]): read(row[3]) for row in payments}
    sent = dict.fromkeys(paid, 0) | {(a, b): read(amount) for _, a, b, amount in transfers}
    assert all(0 <= sent[pair] <= paid[pair] for pair in sent)
    assert offsets == [
        [*pair, show(cents), show(cents - sent[pair]), show(sent[pair])]
        for pair, cents in paid.items() if sent[pair] < cents
    ]

    # No circle of parties could send less between them.
    could_send_more = [(a, b, 1) for a, b in paid if sent[a, b] < paid[a, b]]
    assert has_no_negative_cycle(could_send_more + [(b, a, -1) for a, b in paid if sent[a, b]])

    sends, _ = totals(cash, sent)
    purses, waiting, made = dict(cash), [pair for pair in paid if sent[pair]], []
    for step in range(1, len(cash)):
        ready = {party for party in cash if purses[party] >= sends[party]}
        for a, b in waiting:
            if a in ready:
                purses[a] -= sent[a, b]
                purses[b] += sent[a, b]
                made.append([str(step), a, b, show(sent[a, b])])
        waiting = [(a, b) for a, b in waiting if a not in ready]
    assert transfers == made and not waiting
    assert purses == {row[0]: read(row[5]) for row in parties}


def check_copy(cash, debts, party, tables, on_their_own, dragged_down):
    own_rows = [[row for row in table if party in row] for table in tables]
    reasons = [[debtor, share, "short on its own"] for debtor, _, share, *_ in on_their_own]
    for debtor, _, share, *_, underpaid_by in dragged_down:
        names = underpaid_by.split(", ")
        blamed = [party] * (party in names) + ["others"] * (names != [party])
        reasons.append([debtor, share, f"underpaid by {' and '.join(blamed)}"])

    own_rows.append(sorted(row for row in reasons if debts.get((row[0], party), 0) > 0))
    assert settle(cash, debts, "--for", party) == (f"Settlement for {party}", *own_rows)


def check_transfers_and_copy(cash, debts, *options):
    """Returns the summary and the tables. This doesn't solve the book, so it suits a large one."""
    summary, *tables = settle(cash, debts, *options, "--transfers")
    payments, parties, on_their_own, dragged_down, *_, offsets, transfers = tables
    assert len(tables) == 6 + ("--exact" in options)
    check_transfers(cash, payments, parties, offsets, transfers)
    copied = [payments, parties, offsets, transfers]
    check_copy(cash, debts, parties[1][0], copied, on_their_own, dragged_down)
    return summary, *tables


def check(cash, debts):
    """Also solves the book again, and checks every cell of the report."""
    summary, *tables, _offsets, _transfers = check_transfers_and_copy(cash, debts, "--exact")
    assert settle(cash, debts, "--exact") == (summary, *tables)
    payments, parties, on_their_own, dragged_down, fractions = tables

    shares, rounds = play_rounds(cash, debts)
    short = sorted(rounds)
    assert fractions == [[p, f"{shares[p].numerator}/{shares[p].denominator}"] for p in short]

    exact = paid_at(shares, debts)
    owes, best_funds = totals(cash, debts)
    exact_pays, exact_funds = totals(cash, exact)
    assert all(exact_pays[party] == min(owes[party], exact_funds[party]) for party in cash)
    assert set(short) == {party for party in cash if exact_funds[party] < owes[party]}
    assert pays_the_most(debts, short)

    paid = {(row[0], row[1]): read(row[3]) for row in payments}
    assert has_least_error(cash, exact, paid)
    assert payments == [
        [*pair, show(owed), show(paid[pair]), show(owed - paid[pair])]
        for pair, owed in sorted(debts.items())
    ]

    due, met = sum(debts.values()), sum(paid.values())
    assert summary == f"Of {show(due)} owed, {show(met)} is paid and {show(due - met)} is not."

    pays, funds = totals(cash, paid)
    keeps = {party: funds[party] - pays[party] for party in cash}
    assert all(keeps[party] == 0 if party in rounds else keeps[party] >= 0 for party in cash)
    assert parties == [
        [p, *map(show, [cash[p], funds[p] - cash[p], pays[p], keeps[p] - cash[p], keeps[p]])]
        for p in sorted(cash)
    ]

    def shortfall(party):
        percent = f"{show(math.floor(shares[party] * 10_000))}%"
        return [party, show(owes[party]), percent, show(owes[party] - pays[party])]

    def underpaid_by(party):
        return ", ".join(p for p in short if debts.get((p, party), 0) > 0)

    alone = [party for party in short if best_funds[party] < owes[party]]
    assert on_their_own == [[*shortfall(p), show(owes[p] - best_funds[p])] for p in alone]
    assert dragged_down == [
        [*shortfall(p), str(rounds[p]), underpaid_by(p)]
        for p in sorted(short, key=rounds.get) if p not in alone
    ]


def tangle(size, largest):
    """Everyone owes everyone else."""
    rng = random.Random(size)
    names = [f"P{n}" for n in range(size)]
    cash = {name: rng.randrange(largest // 10) for name in names}
    return cash, {(a, b): rng.randrange(largest) for a in names for b in names if a != b}


def ring(size):
    """One shortfall goes round a circle, and drags down one more party in each round."""
    cash = {f"P{n}": 1 for n in range(size)} | {"Outside": 0}
    debts = {(f"P{n}", f"P{(n + 1) % size}"): 1_000_003 for n in range(size)}
    return cash, debts | {("P0", "Outside"): 500_000}


def cashless_circles(count, size):
    """Closed circles with no cash, each of which could also follow the rules by paying less."""
    rng = random.Random(count)
    cash, debts = {}, {}
    for circle in range(count):
        names = [f"C{circle}P{n}" for n in range(size)]
        cash |= dict.fromkeys(names, 0)
        for n, name in enumerate(names):
            debts |= {(name, names[n - step]): rng.randrange(1, 1_000_000) for step in (1, 3)}
    return cash, debts


def near_ties(size):
    """Debtors with a few cents owe almost the same, large amount to each of the same creditors."""
    rng = random.Random(size)
    debtors, creditors = [f"D{n}" for n in range(size)], [f"C{n}" for n in range(size)]
    cash = {name: rng.randrange(2 * size) for name in debtors} | dict.fromkeys(creditors, 0)
    return cash, {(a, b): 10**12 + rng.randrange(1000) for a in debtors for b in creditors}


def nearly_equal(size, cash):
    """Everyone owes everyone else the same, give or take two cents. With cash, one owes nothing."""
    rng = random.Random(size)
    names = [f"P{n}" for n in range(size)]
    debtors = names[1:] if cash else names
    debts = {(a, b): 10**9 + 1 + 2 * rng.randrange(2) for a in debtors for b in names if a != b}
    return dict.fromkeys(names, cash), debts


def ladder(size):
    """Everyone owes everyone else a little, and the next party a lot, so money has far to go."""
    rng = random.Random(size)
    cash = {f"P{n}": 10**9 if n else 10**13 for n in range(size)}
    return cash, {
        (f"P{a}", f"P{b}"): 10**12 + rng.randrange(10**8) if b == a + 1 else rng.randrange(1, 99)
        for a in range(size) for b in range(size) if a != b
    }


check(*tangle(80, 5_000_000))
check(*tangle(20, 2**63 // 400))  # The total is about half of the most that's allowed.
check(*ring(500))
check(*cashless_circles(8, 12))
check(*near_ties(30))
check(*nearly_equal(40, 0))
check(*nearly_equal(40, 10**9 // 2 + 1))
check_transfers_and_copy(*tangle(200, 5_000_000))
check_transfers_and_copy(*ladder(200))
