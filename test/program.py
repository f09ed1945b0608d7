"""How the scripts write a book, and run the built program on it.

A book is two dicts of cents: the cash by party, and the debts by debtor and creditor.
"""
import os
import subprocess


def show(cents):
    return f"{'-' if cents < 0 else ''}{abs(cents) // 100:,}.{abs(cents) % 100:02}"


def book_text(cash, debts):
    lines = [f"{party} has {show(cents)}" for party, cents in cash.items()]
    lines += [f"{a} owes {b} {show(cents)}" for (a, b), cents in debts.items()]
    return "\n".join(lines)


def start(*arguments, **streams):
    return subprocess.Popen([os.environ["PROGRAM"], *arguments], encoding="utf-8", **streams)


def printed(cash, debts, *options):
    """Returns the output of a run that has to exit with 0."""
    run = start(*options, "-", stdin=subprocess.PIPE, stdout=subprocess.PIPE)
    output, _ = run.communicate(book_text(cash, debts))
    assert run.returncode == 0, f"the run exited with {run.returncode}"
    return output
