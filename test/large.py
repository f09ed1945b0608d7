#!/usr/bin/env python3
"""Runs the built program on large books, and checks what it prints with Python's fractions."""
import os
import random
import re
import subprocess
import sys
from fractions import Fraction

sys.set_int_max_str_digits(0)


def show(cents):
    return f"{cents // 100}.{cents % 100:02}"


def read(amount):
    return int(amount.replace(",", "").replace(".", ""))


def settle(cash, debts):
    """Returns the rows of each table that the program prints."""
    lines = [f"{party} has {show(cents)}" for party, cents in cash.items()]
    lines += [f"{a} owes {b} {show(cents)}" for (a, b), cents in debts.items()]
    output = subprocess.run(
        [os.environ["PROGRAM"], "--exact", "-"],
        input="\n".join(lines), stdout=subprocess.PIPE, text=True, check=True,
    ).stdout
    return [
        [re.split(r"  +", row.strip()) for row in section.splitlines()[2:]]
        for section in output.split("\n\n")[1:]
    ]


def totals(cash, amounts):
    """Returns what each party pays, and what it has and receives."""
    pays, funds = dict.fromkeys(cash, 0), dict(cash)
    for (debtor, creditor), amount in amounts.items():
        pays[debtor] += amount
        funds[creditor] += amount
    return pays, funds


def check(cash, debts):
    payments, parties, on_their_own, dragged_down, fractions = settle(cash, debts)

    shares = {party: Fraction(share) for party, share in fractions}
    exact = {pair: owed * shares.get(pair[0], 1) for pair, owed in debts.items()}
    owes, best_funds = totals(cash, debts)
    exact_pays, exact_funds = totals(cash, exact)
    assert all(exact_pays[party] == min(owes[party], exact_funds[party]) for party in cash)

    alone = {party for party in cash if best_funds[party] < owes[party]}
    short = {party for party in cash if exact_funds[party] < owes[party]}
    assert {row[0] for row in on_their_own} == alone
    assert {row[0] for row in dragged_down} == short - alone

    paid = {(row[0], row[1]): read(row[3]) for row in payments}
    assert paid.keys() == debts.keys()
    assert all(abs(paid[pair] - exact[pair]) < 1 for pair in debts)

    pays, funds = totals(cash, paid)
    keeps = {party: funds[party] - pays[party] for party in cash}
    assert {row[0]: read(row[5]) for row in parties} == keeps
    assert all(keeps[party] == 0 if party in short else keeps[party] >= 0 for party in cash)


def tangle(size, largest):
    """Everyone owes everyone else."""
    rng = random.Random(size)
    names = [f"P{n}" for n in range(size)]
    cash = {name: rng.randrange(largest // 10) for name in names}
    return cash, {(a, b): rng.randrange(largest) for a in names for b in names if a != b}


def ring(size):
    """One shortfall goes round a circle, and drags down one more party in each round."""
    cash = {f"P{n}": 1 for n in range(size)} | {"Outside": 0}
    debts = {(f"P{n}", f"P{(n + 1) % size}"): 1_000_003 for n in range(size)}
    return cash, debts | {("P0", "Outside"): 500_000}


check(*tangle(80, 5_000_000))
check(*tangle(20, 2**63 // 400))  # The total is about half of the most that's allowed.
check(*ring(500))
