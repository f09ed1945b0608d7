// Runs the real main on a simulated machine. The tests of its command line are here, and the rest
// are in tests/, with a file for each subject.
import server/scenarios { CommandResult, run_command }

const wedding: Str = embed "../examples/wedding.txt"
const wedding_report: Str = embed "../examples/wedding.out"
const eleven: Str = embed "../examples/eleven.txt"
const eleven_caterer: Str = embed "../examples/eleven-caterer.out"
const eleven_band: Str = embed "../examples/eleven-band.out"
const eleven_planner: Str = embed "../examples/eleven-planner.out"
const eleven_florist: Str = embed "../examples/eleven-florist.out"

const whole_outputs = embed "tests/expected/"

with scenarios

fn with_tool(scene: fn()) {
  scenarios.run(main, autostart: false, files: [("wedding.txt", wedding)], scene)
}

fn run_settle(arguments: Str, input: Str) -> CommandResult {
  var ended = CommandResult {}
  with_tool(() => { ended = run_command(arguments, input: input) })
  ended
}

// The output of a run that has to exit with 0, and with no message.
pub fn printed(arguments: Str, input: Str = "") -> Text {
  ended = run_settle(arguments, input)
  expect ended == CommandResult { exit_code: 0, stdout: ended.stdout, stderr: "" }
  ended.stdout
}

// The run prints nothing but this message.
pub fn expect_failure(arguments: Str, input: Str, exit_code: Int, message: Str) {
  expect run_settle(arguments, input) == CommandResult { exit_code, stderr: "settle: {message}\n" }
}

pub fn expect_mistake(input: Str, message: Str) { expect_failure("-", input, 1, message) }

// The table whose title begins with these words. A test uses it to show the rows that it's about.
pub fn table_in(output: Str, title: Str) -> Text {
  found = output.split_text("\n\n").first_where(section => section.starts_with(title))
  (found else panic("the output has that table")).trim_end()
}

// The contents of tests/expected/NAME.out, which holds the rest of the output just as exactly.
pub fn whole_output(name: Str) -> Text {
  (_, bytes) =
    whole_outputs.first_where(((file, _)) => file == "{name}.out") else panic("there's such a file")
  bytes.utf8() else panic("it's text")
}

test "the wedding is settled from a file or from standard input" {
  expect printed("wedding.txt") == wedding_report
  expect printed("-", wedding) == wedding_report
}

test "a file that's missing is reported" {
  name = each("x", "missing.txt")
  expect_failure(name, "", 2, "\"{name}\": no such file or folder")
}

test "a command line with no file is wrong" { expect run_settle("", "").exit_code == 2 }

test "--for prints one party's copy, and --transfers beside it changes nothing" with scenarios {
  arguments = each("--for caterer -", "--transfers --for caterer -")
  with_tool(() => {
    expect run_command(arguments, input: eleven) == CommandResult { stdout: eleven_caterer }
  })
}

test "a copy says why its party is paid less" with scenarios {
  (arguments, expected) = each(
    ("--for Band -", eleven_band),
    ("--for planner -", eleven_planner),
    ("--transfers --for Florist -", eleven_florist),
  )
  with_tool(() => {
    expect run_command(arguments, input: eleven) == CommandResult { stdout: expected }
  })
}

test "a debtor that pays in full or owes 0 has no row, and nor has the party" with scenarios {
  input = """
    Linens has 50
    Venue has 5,000
    Tent Hire has 300
    Caterer has 1,000
    DJ has 0
    Usher has 10
    Venue owes Linens 400
    Tent Hire owes Linens 900
    Caterer owes Linens 1,200
    Caterer owes Usher 1,800
    DJ owes Linens 75.50
    Usher owes Linens 0
    Usher owes Venue 2,500
    """
  linens = """
    Settlement for Linens

    Payments
      From       To          Owed    Paid  Unpaid
      Caterer    Linens  1,200.00  400.00  800.00
      DJ         Linens     75.50    0.00   75.50
      Tent Hire  Linens    900.00  300.00  600.00
      Usher      Linens      0.00    0.00    0.00
      Venue      Linens    400.00  400.00    0.00

    Parties
      Party    Cash  Receives  Pays       Net     Keeps
      Linens  50.00  1,100.00  0.00  1,100.00  1,150.00

    Offsets (these count as paid, and no money moves)
      None.

    Transfers (finish each step before the next)
      Step  From       To      Amount
         1  Caterer    Linens  400.00
         1  Tent Hire  Linens  300.00
         1  Venue      Linens  400.00

    Short parties that owe you
      Party      Share paid  Reason
      Caterer        33.33%  short on its own
      DJ              0.00%  short on its own
      Tent Hire      33.33%  short on its own

    """
  caterer = """
    Settlement for Caterer

    Payments
      From     To          Owed    Paid    Unpaid
      Caterer  Linens  1,200.00  400.00    800.00
      Caterer  Usher   1,800.00  600.00  1,200.00

    Parties
      Party        Cash  Receives      Pays        Net  Keeps
      Caterer  1,000.00      0.00  1,000.00  -1,000.00   0.00

    Offsets (these count as paid, and no money moves)
      None.

    Transfers (finish each step before the next)
      Step  From     To      Amount
         1  Caterer  Linens  400.00
         1  Caterer  Usher   600.00

    Short parties that owe you
      None.

    """
  with_tool(() => {
    expect run_command("--for Linens -", input: input) == CommandResult { stdout: linens }
    expect run_command("--for Caterer -", input: input) == CommandResult { stdout: caterer }
  })
}

test "a copy has its debtors in the order of Payments, with the report's shares" with scenarios {
  input = """
    Planner has 1,000
    Florist has 0
    Venue has 200
    Band has 0
    Planner owes Florist 2,000
    Planner owes Band 2,000
    Florist owes Planner 1,500
    Venue owes Planner 800
    """
  planner = """
    Settlement for Planner

    Payments
      From     To           Owed      Paid  Unpaid
      Florist  Planner  1,500.00  1,200.00  300.00
      Planner  Band     2,000.00  1,200.00  800.00
      Planner  Florist  2,000.00  1,200.00  800.00
      Venue    Planner    800.00    200.00  600.00

    Parties
      Party        Cash  Receives      Pays        Net  Keeps
      Planner  1,000.00  1,400.00  2,400.00  -1,000.00   0.00

    Offsets (these count as paid, and no money moves)
      From     To           Paid    Offset  Sent
      Florist  Planner  1,200.00  1,200.00  0.00
      Planner  Florist  1,200.00  1,200.00  0.00

    Transfers (finish each step before the next)
      Step  From     To         Amount
         1  Venue    Planner    200.00
         2  Planner  Band     1,200.00

    Short parties that owe you
      Party    Share paid  Reason
      Florist      80.00%  underpaid by Planner
      Venue        25.00%  short on its own

    """
  whole = """
    Proposed settlement
    Of 6,300.00 owed, 3,800.00 is paid and 2,500.00 is not.

    Payments
      From     To           Owed      Paid  Unpaid
      Florist  Planner  1,500.00  1,200.00  300.00
      Planner  Band     2,000.00  1,200.00  800.00
      Planner  Florist  2,000.00  1,200.00  800.00
      Venue    Planner    800.00    200.00  600.00

    Parties
      Party        Cash  Receives      Pays        Net     Keeps
      Band         0.00  1,200.00      0.00   1,200.00  1,200.00
      Florist      0.00  1,200.00  1,200.00       0.00      0.00
      Planner  1,000.00  1,400.00  2,400.00  -1,000.00      0.00
      Venue      200.00      0.00    200.00    -200.00      0.00

    Short on their own (even if everyone paid them in full)
      Party        Owes  Share paid    Unpaid  Own gap
      Planner  4,000.00      60.00%  1,600.00   700.00
      Venue      800.00      25.00%    600.00   600.00

    Dragged down by others (short only because they aren't paid in full)
      Party        Owes  Share paid  Unpaid  Round  Underpaid by
      Florist  1,500.00      80.00%  300.00      2  Planner

    Offsets (these count as paid, and no money moves)
      From     To           Paid    Offset  Sent
      Florist  Planner  1,200.00  1,200.00  0.00
      Planner  Florist  1,200.00  1,200.00  0.00

    Transfers (finish each step before the next)
      Step  From     To         Amount
         1  Venue    Planner    200.00
         2  Planner  Band     1,200.00

    """
  with_tool(() => {
    expect run_command("--for Planner -", input: input) == CommandResult { stdout: planner }
    expect run_command("--transfers -", input: input) == CommandResult { stdout: whole }
  })
}

test "a debtor that's short by less than a cent has a row in a copy" with scenarios {
  input = """
    Planner has 299.99
    Ann has 0
    Bo has 0
    Planner owes Ann 100
    Planner owes Bo 300
    Ann owes Planner 100
    """
  expected = """
    Settlement for Planner

    Payments
      From     To         Owed    Paid  Unpaid
      Ann      Planner  100.00  100.00    0.00
      Planner  Ann      100.00  100.00    0.00
      Planner  Bo       300.00  299.99    0.01

    Parties
      Party      Cash  Receives    Pays      Net  Keeps
      Planner  299.99    100.00  399.99  -299.99   0.00

    Offsets (these count as paid, and no money moves)
      From     To         Paid  Offset  Sent
      Ann      Planner  100.00  100.00  0.00
      Planner  Ann      100.00  100.00  0.00

    Transfers (finish each step before the next)
      Step  From     To  Amount
         1  Planner  Bo  299.99

    Short parties that owe you
      Party  Share paid  Reason
      Ann        99.99%  underpaid by Planner

    """
  with_tool(() => {
    expect run_command("--for Planner -", input: input) == CommandResult { stdout: expected }
  })
}

test "a copy doesn't say which other party underpaid a debtor" with scenarios {
  ending = """

    Short parties that owe you
      Party    Share paid  Reason
      Caterer      76.82%  underpaid by others

    """
  with_tool(() => {
    output = run_command("--for Baker -", input: eleven).stdout
    expect output.ends_with(ending) and not output.contains("Planner")
  })
}

test "a copy names its own party among those who underpaid a debtor, and nobody else"
    with scenarios {
  // Ann underpays Bo, Cy and Ed. Di, whom Ann's copy names anyway, underpays Bo and Flo. Zed
  // underpays Flo, and owes Cy nothing.
  input = """
    Ann has 0
    Bo has 0
    Cy has 0
    Di has 30
    Ed has 0
    Flo has 0
    Zed has 0
    Ann owes Bo 100
    Ann owes Cy 100
    Ann owes Ed 100
    Bo owes Ann 150
    Cy owes Ann 100
    Di owes Ann 100
    Di owes Bo 100
    Di owes Flo 100
    Flo owes Ann 200
    Zed owes Cy 0
    Zed owes Flo 100
    """
  ending = """

    Short parties that owe you
      Party  Share paid  Reason
      Bo         26.66%  underpaid by Ann and others
      Cy         30.00%  underpaid by Ann
      Di         10.00%  short on its own
      Flo         5.00%  underpaid by others

    """
  with_tool(() => {
    output = run_command("--for Ann -", input: input).stdout
    expect output.ends_with(ending) and not output.contains("Zed")
  })
}

test "a name that looks like a figure, a step or an option gets only its own rows" with scenarios {
  name = each("1", "5.00", "-x")
  with_tool(() => {
    input = "Ann has 5\nBo has 0\nAnn owes Bo 5\n{name} has 0\n"
    output = run_command("--for {name} -", input: input).stdout
    expect output.starts_with("Settlement for {name}\n")
    expect output.count("None.") == 4 and not output.contains("Ann") and not output.contains("Bo")
  })
}

test "--exact beside --for is a wrong command line" {
  input = "Ann has 5\nBo has 0\nAnn owes Bo 10\n"
  expect_failure("--for Ann --exact -", input, 2, "--exact can't be used with --for (see --help)")
}

test "the help is printed on standard output" {
  help = """
    usage: settle [options] FILE
    Proposes a settlement of debts that not everyone can pay in full. Each line of FILE is either
    "NAME has AMOUNT" or "NAME owes NAME AMOUNT". Use - for standard input.
    An offset is the part of a payment that would only go round a circle, so it counts as paid and
    isn't sent. The rest is sent in steps, each of which has to be finished before the next.
      --exact      also print the exact fraction that each short party pays
      --transfers  also print which payments are offset, and what to send in each step
      --for NAME   print only this party's rows, to send to it (not with --exact)
      -h, --help

    """
  expect printed(each("--help", "-h", "wedding.txt --help")) == help
}
