// Runs the real main on a simulated machine. The tests of its command line are here, and the rest
// are in tests/, with a file for each subject.
import server/scenarios { CommandResult, run_command }

const wedding: Str = embed "../examples/wedding.txt"
const wedding_report: Str = embed "../examples/wedding.out"

const whole_outputs = embed "tests/expected/"

with scenarios

fn run_settle(arguments: Str, input: Str) -> CommandResult {
  var ended = CommandResult {}
  scenarios.run(main, autostart: false, files: [("wedding.txt", wedding)], () => {
    ended = run_command(arguments, input: input)
  })

  ended
}

// The output of a run that has to exit with 0, and with no message.
pub fn printed(arguments: Str, input: Str = "") -> Text {
  ended = run_settle(arguments, input)
  expect ended == CommandResult { exit_code: 0, stdout: ended.stdout, stderr: "" }
  ended.stdout
}

// The run prints nothing but this message.
pub fn expect_failure(arguments: Str, input: Str, exit_code: Int, message: Str) {
  expect run_settle(arguments, input) == CommandResult { exit_code, stderr: "settle: {message}\n" }
}

pub fn expect_mistake(input: Str, message: Str) { expect_failure("-", input, 1, message) }

// The table whose title begins with these words. A test uses it to show the rows that it's about.
pub fn table_in(output: Str, title: Str) -> Text {
  found = output.split_text("\n\n").first_where(section => section.starts_with(title))
  (found else panic("the output has that table")).trim_end()
}

// The contents of tests/expected/NAME.out, which holds the rest of the output just as exactly.
pub fn whole_output(name: Str) -> Text {
  (_, bytes) =
    whole_outputs.first_where(((file, _)) => file == "{name}.out") else panic("there's such a file")
  bytes.utf8() else panic("it's text")
}

test "the wedding is settled from a file or from standard input" {
  expect printed("wedding.txt") == wedding_report
  expect printed("-", wedding) == wedding_report
}

test "a file that's missing is reported" {
  name = each("x", "missing.txt")
  expect_failure(name, "", 2, "\"{name}\": no such file or folder")
}

test "a command line with no file is wrong" { expect run_settle("", "").exit_code == 2 }

test "--exact beside --for is a wrong command line" {
  input = "Ann has 5\nBo has 0\nAnn owes Bo 10\n"
  expect_failure("--for Ann --exact -", input, 2, "--exact can't be used with --for (see --help)")
}

test "the help is printed on standard output" {
  help = """
    usage: settle [options] FILE
    Proposes a settlement of debts that not everyone can pay in full. Each line of FILE is either
    "NAME has AMOUNT" or "NAME owes NAME AMOUNT". Use - for standard input.
    An offset is the part of a payment that would only go round a circle, so it counts as paid and
    isn't sent. The rest is sent in steps, each of which has to be finished before the next.
      --exact      also print the exact fraction that each short party pays
      --transfers  also print which payments are offset, and what to send in each step
      --for NAME   print only this party's rows, to send to it (not with --exact)
      -h, --help

    """
  expect printed(each("--help", "-h", "wedding.txt --help")) == help
}
