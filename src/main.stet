// settle [--exact] [--transfers] FILE
// settle --for NAME FILE
//
// Reads the cash and debts of a canceled event, and prints a proposed settlement.
import cli
import io
import system
import tasks
import ./book { Book }
import ./party_copy
import ./plan
import ./reader
import ./report
import ./schedule
import ./settlement

// Proposes a settlement of debts that not everyone can pay in full. Each line of FILE is either
// "NAME has AMOUNT" or "NAME owes NAME AMOUNT". Use - for standard input.
// An offset is the part of a payment that would only go round a circle, so it counts as paid and
// isn't sent. The rest is sent in steps, each of which has to be finished before the next.
data Options {
  file: cli.FileOrDash,
  exact: Bool,          // also print the exact fraction that each short party pays
  transfers: Bool,      // also print which payments are offset, and what to send in each step
  party: cli.AnyText?,  // print only this party's rows, to send to it (not with --exact)
} where party is none or not exact, "--exact can't be used with --for"

Options is cli.Cli { file as "FILE", party as "--for NAME" }

const mistake_in_file: u8 = 1
const unreadable_file: u8 = 2
const no_such_party: u8 = 2
const lost_output: u8 = 3

fn main() -> u8 {
  // All that's printed is the report on a plan for the book that's in the file.
  claim before report.render(proposed, _) {
    last read_file returned contents
      and reader.read_book(contents) returns book
      and proposed.exact.book == book
  }

  // A copy is from the same book, and is for the party that --for names.
  claim before party_copy.render(arranged, party) {
    last read_file returned contents
      and reader.read_book(contents) returns book
      and arranged.plan.exact.book == book
      and last cli.read<Options> returned asked
      and asked.party is some(name)
      and reader.find_party(book.parties, name.text()) returns party
  }

  claim result != 0
    or cli.read<Options> failed _
    or (last cli.read<Options> returned asked
      and if asked.party is not none {
        last party_copy.render returned text and io.printed() == text.bytes
      } else if asked.transfers {
        last report.render_with_transfers returned text and io.printed() == text.bytes
      } else {
        last report.render returned text and io.printed() == text.bytes
      })

  // Whatever is printed, 0 means that it was written, and a write that fails exits with 3.
  claim if result == 0 { io.write_stdout returned _ }
  claim if io.write_stdout failed _ { result == lost_output }

  // Nothing else prints or ends the run, since it would choose an exit code of its own.
  claim Console.print never called and tasks.Exit.quit never called

  // A book with parties in it is never refused, unless --for names none of them.
  claim reader.find_party failed _
    or if last reader.read_book returned book and not book.parties.is_empty() {
      result == 0 or result == lost_output
    }

  claim before reader.find_party(parties, name) {
    last reader.read_book returned book
      and parties == book.parties
      and last cli.read<Options> returned asked
      and asked.party?.text() == name
  }

  claim if reader.find_party failed _ { result == no_such_party and io.printed() == "".bytes }

  // The report is asked for the exact shares just when the command line has --exact.
  claim before report.render(_, with_exact_shares) {
    last cli.read<Options> returned asked and with_exact_shares == asked.exact
  }

  // After a mistake in the file, no settlement is printed.
  claim not reader.read_book failed _ or (result == mistake_in_file and io.printed() == "".bytes)

  options = cli.read<Options>("settle", prints_help: false) catch e {
    if e.reason is not :help { return cli.report(e) }
    return print(e.help.map(line => "{line}\n").join(""))
  }

  contents = read_file(options.file) catch e { return stop(unreadable_file, "{e}") }
  book = reader.read_book(contents) catch mistake {
    return stop(mistake_in_file, "line {mistake.line}: {mistake.problem.message()}")
  }

  if book.parties.is_empty() { return stop(mistake_in_file, "the file names no parties") }

  if options.party is some(name) { return print_copy(book, name.text()) }

  proposed = plan.propose(settlement.settle(book))
  if not options.transfers { return print(report.render(proposed, options.exact)) }

  print(report.render_with_transfers(schedule.arrange(proposed), options.exact))
}

// Returns the exit code.
fn print_copy(take book: Book, name: Str) -> u8 {
  party = reader.find_party(book.parties, name) catch unknown {
    return stop(no_such_party, "the file has no party called \"{unknown.name}\"")
  }

  print(party_copy.render(schedule.arrange(plan.propose(settlement.settle(book))), party))
}

// Returns the exit code.
fn print(text: Str) -> u8 {
  io.write_stdout(text) catch e { return stop(lost_output, "the output is incomplete: {e}") }

  0
}

fn read_file(file: cli.FileOrDash) -> List<u8> {
  input = io.reader_or_stdin(file.path())
  input.read_all()
}

fn stop(exit_code: u8, message: Str) -> u8 {
  io.report(exit_code, "settle: {system.unquoted_line(message)}")
}
