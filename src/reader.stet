// Reads the planner's file, in which each line is `NAME has AMOUNT` or `NAME owes NAME AMOUNT`.
import unicode
import ./book { Book, Cents, Debt, Party }
import ./problem { Problem }
import ./statement { Statement, is_blank, read_statement }

pub data Mistake { line: Int, problem: Problem }

// The parties and debts are sorted by name, so that the order of the lines can't decide who gets an
// odd cent.
pub fn read_book(file: [u8]) -> Book {
  statements = read_statements(file)
  parties = gather_parties(statements)
  debts = gather_debts(statements, parties)
  Book { parties, debts }
}

// Each line is either blank, or is read as one statement that says what the line does.
spec fn are_read_from(statements: [Statement], lines: [[u8]]) -> Bool {
  every statement in statements {
    1 <= statement.line <= lines.size and statement.is_written_in(lines[statement.line - 1])
  }
    and every at in 1..statements.size { statements[at - 1].line < statements[at].line }
    and every index, bytes in lines {
      is_blank(bytes) or any statement in statements { statement.line == index + 1 }
    }
}

// A line ends at LF, CR LF or CR.
spec fn lines_of(file: [u8]) -> [[u8]] {
  (file.strip_prefix("\u{feff}") else file).replace("\r\n", "\n").replace("\r", "\n").parts('\n')
}

fn read_statements(file: [u8]) -> List<Statement> {
  claim if succeeds { are_read_from(result, lines_of(file)) }

  contents = (file.strip_prefix("\u{feff}") else file).replace("\r\n", "\n").replace("\r", "\n")
  lines = contents.split('\n').list()
  var statements = List<Statement>(), total = 0
  for index, bytes in lines {
    invariant are_read_from(statements, lines[..index])

    line = index + 1
    found = read_statement(line, bytes) catch problem { fail Mistake { line, problem } }
    statement = found else continue
    total = total.checked_add(statement.amount) else fail Mistake { line, problem: :too_much_money }
    statements.push(statement)
  }

  statements
}

fn gather_parties(statements: [Statement]) -> List<Party> {
  var parties = List<Party>(), seen = Set<Text>()
  for statement in statements {
    if statement.creditor is not none { continue }
    if not seen.add(unicode.name_key(statement.party)) {
      fail Mistake { line: statement.line, problem: :second_cash_line(statement.party) }
    }

    parties.push(Party { name: statement.party, cash: statement.amount })
  }

  parties.sorted_by(party => unicode.name_key(party.name))
}

// Lines with the same debtor and creditor add up to one debt.
fn gather_debts(statements: [Statement], parties: [Party]) -> List<Debt> {
  var numbers = Map<Text, Size>()
  for number, party in parties { numbers[unicode.name_key(party.name)] = number }

  var amounts = Map<(Size, Size), Cents>()
  for statement in statements {
    creditor_name = statement.creditor else continue
    line = statement.line
    debtor = look_up(numbers, statement.party, line)
    creditor = look_up(numbers, creditor_name, line)
    if debtor == creditor {
      fail Mistake { line, problem: :owes_itself(statement.party) }
    }

    amounts.get_or_insert((debtor, creditor), 0) += statement.amount
  }

  debts = amounts.map(((debtor, creditor), amount) => Debt { debtor, creditor, amount })
  debts.sorted_by(debt => (debt.debtor, debt.creditor))
}

fn look_up(numbers: Map<Text, Size>, name: Str, line: Int) -> Size {
  numbers.get(unicode.name_key(name)) else fail Mistake { line, problem: :unknown_party(name) }
}
