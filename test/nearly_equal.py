#!/usr/bin/env python3
"""Checks that nearly equal debts take at most three times as long as random ones.

An argument says how many times to draw files of each pattern, which is once by default.
"""
import math
import os
import random
import resource
import signal
import subprocess
import sys

from program import book_text, start

SIZE = 200
rng = random.Random(1)


def write(name, debt, cash=0, first_debtor=0):
    """Everyone from the first debtor on owes everyone else `debt(debtor, creditor)` cents."""
    parties = [f"P{n:03}" for n in range(SIZE)]
    debts = {
        (parties[a], parties[b]): debt(a, b)
        for a in range(first_debtor, SIZE) for b in range(SIZE) if a != b
    }
    with open(name, "w") as file:
        file.write(book_text(dict.fromkeys(parties, cash), debts))
    return name


def processor_time(run):
    """It's infinite for a run that was stopped at its limit."""
    _, status, usage = os.wait4(run.pid, 0)
    if os.WIFSIGNALED(status) and os.WTERMSIG(status) == signal.SIGKILL:
        return math.inf
    assert status == 0, f"{run.args[-1]}: the run failed"
    return usage.ru_utime + usage.ru_stime


def too_slow(names):
    """Runs the files beside the random one, so that a busy machine slows them all alike."""
    usual, *runs = [
        start("--exact", "--transfers", name, stdout=subprocess.DEVNULL)
        for name in [RANDOM, *names]
    ]
    allowed = 3 * processor_time(usual)
    for run in runs:
        resource.prlimit(run.pid, resource.RLIMIT_CPU, (int(allowed) + 2,) * 2)
    return [run.args[-1] for run in runs if processor_time(run) > allowed]


def check(names):
    """One core of a shared machine can be at half another's speed, so a slow file is run again."""
    slow = too_slow(names)
    slow = slow and too_slow(slow)
    assert not slow, f"these took over three times as long as random debts: {slow}"


# Whether a debt has the extra cents. A search may be quick on one pattern and slow on another.
PATTERNS = {
    "scattered": lambda a, b: rng.randrange(2),
    "in_order": lambda a, b: a < b,
    "by_creditor": lambda a, b: rng.randrange(SIZE) < b,
}


def draw(pattern):
    """With cash, one party owes nothing and the rest pay half, so only even extra cents tie."""
    amount = rng.randrange(1_000_001, 10_000_000, 2)
    cash = rng.choice([0, amount // 2 + 1])
    extra = rng.choice([-1, 1, 2]) * (2 if cash else 1)
    name = f"{pattern}_{amount}_{extra}_{cash}"
    return write(name, lambda a, b: amount + extra * PATTERNS[pattern](a, b), cash, int(cash > 0))


RANDOM = write("random", lambda a, b: rng.randint(500_000, 1_500_000))
check([
    write("two_amounts", lambda a, b: 1_000_000 + rng.randrange(2)),
    write("three_amounts", lambda a, b: 10_000_000 + rng.randrange(3)),
    write("with_cash", lambda a, b: 10_000_001 + 2 * rng.randrange(2), 5_000_001, first_debtor=1),
])
for _ in range(int(sys.argv[1]) if sys.argv[1:] else 1):
    check([draw(pattern) for pattern in PATTERNS])
