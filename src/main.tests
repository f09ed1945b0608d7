// These tests run the real main on a simulated machine.
import server/scenarios { CommandResult, run_command }

const wedding: Str = embed "../examples/wedding.txt"
const wedding_report: Str = embed "../examples/wedding.out"

fn with_tool(scene: fn()) {
  scenarios.run(main, autostart: false, files: [("wedding.txt", wedding)], scene)
}

test "the wedding is settled from a file or from standard input" with scenarios {
  with_tool(() => {
    expect run_command("wedding.txt") == CommandResult { stdout: wedding_report }
    expect run_command("-", input: wedding) == CommandResult { stdout: wedding_report }
  })
}

test "a circle with no cash is paid in full, and nobody is short" with scenarios {
  input = "Ann has 0\nBo has 0\nAnn owes Bo 100\nBo owes Ann 100\n"
  expected = """
    Proposed settlement
    Of 200.00 owed, 200.00 is paid and 0.00 is not.

    Payments
      From  To     Owed    Paid  Unpaid
      Ann   Bo   100.00  100.00    0.00
      Bo    Ann  100.00  100.00    0.00

    Parties
      Party  Cash  Receives    Pays   Net  Keeps
      Ann    0.00    100.00  100.00  0.00   0.00
      Bo     0.00    100.00  100.00  0.00   0.00

    Short on their own (even if everyone paid them in full)
      None.

    Dragged down by others (short only because they aren't paid in full)
      None.

    """
  with_tool(() => {
    expect run_command("-", input: input) == CommandResult { stdout: expected }
  })
}

test "a party that's short by less than a cent is still listed, below 100%" with scenarios {
  // Bo gets 999.996 of the 1,000 that it owes, which is rounded up.
  input = """
    Ann has 2,499.99
    Bo has 0
    Cy has 0
    Ann owes Bo 1,000
    Ann owes Cy 1,500
    Bo owes Cy 1,000
    Cy owes Bo 0
    """
  with_tool(() => {
    output = run_command("-", input: input).stdout
    expect output.ends_with("  Bo     1,000.00      99.99%    0.00      2  Ann\n")
  })
}

test "--exact adds each short party's share in lowest terms" with scenarios {
  input = "Ann has 1\nBo has 0\nCy has 0\nDi has 0\nAnn owes Bo 3\nBo owes Cy 2.50\nDi owes Cy 1\n"
  shares = """

    Exact shares (everyone else pays in full)
      Party  Fraction of each claim
      Ann    1/3
      Bo     2/5
      Di     0/1

    """
  with_tool(() => {
    expect run_command("--exact -", input: input).stdout
      == run_command("-", input: input).stdout + shares
  })
}

test "a mistake is reported, and no settlement is printed" with scenarios {
  with_tool(() => {
    expect run_command("-", input: "Ann has 5\nAnn owes Bo 3\n") == CommandResult {
      exit_code: 1,
      stderr: "settle: line 2: no line says what Bo has. Check the name, or add \"Bo has 0\"\n",
    }

    expect run_command("-", input: "# To do\n")
      == CommandResult { exit_code: 1, stderr: "settle: the file names no parties\n" }
    expect run_command("x")
      == CommandResult { exit_code: 2, stderr: "settle: \"x\": no such file or folder\n" }
    expect run_command("").exit_code == 2
  })
}
