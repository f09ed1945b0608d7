// Reads the planner's file, in which each line is `NAME has AMOUNT` or `NAME owes NAME AMOUNT`.
import unicode
import ./book { Book, Cents, Debt, Party }
import ./money

pub type Problem =
  | not_utf8
  | control_character
  | unusual_line_break
  | not_a_statement
  | bad_amount(Text)
  | too_much_money
  | second_cash_line(Text)
  | unknown_party(Text)
  | owes_itself(Text)

pub data Mistake { line: Int, problem: Problem }

pub fn Problem.message(self) -> Text {
  match self {
    :not_utf8 => "this isn't UTF-8 text"
    :control_character => "this has a control character in it"
    :unusual_line_break => "this has an unusual line break in it. Replace it with an ordinary one"
    :not_a_statement => "expected \"NAME has AMOUNT\" or \"NAME owes NAME AMOUNT\""
    :bad_amount(word) => "expected an amount such as 1250 or 1,250.50, but found \"{word}\""
    :too_much_money => "the amounts add up to more than {money.show(Int.max_value())}"
    :second_cash_line(name) => "an earlier line already says what {name} has"
    :unknown_party(name) => "no line says what {name} has. Check the name, or add \"{name} has 0\""
    :owes_itself(name) => "{name} can't owe itself"
  }
}

// A line with no creditor gives a party's cash.
data Statement { line: Int, party: Text, creditor: Text?, amount: Cents }

// The parties and debts are sorted by name, so that the order of the lines can't decide who gets an
// odd cent.
pub fn read_book(file: [u8]) -> Book {
  statements = read_statements(file)
  parties = gather_parties(statements)
  debts = gather_debts(statements, parties)
  Book { parties, debts }
}

fn read_statements(file: [u8]) -> List<Statement> {
  contents = (file.strip_prefix("\u{feff}") else file).replace("\r\n", "\n").replace("\r", "\n")
  var statements = List<Statement>(), total = 0
  for index, bytes in contents.split('\n').list() {
    line = index + 1
    found = read_statement(line, bytes) catch problem { fail Mistake { line, problem } }
    statement = found else continue
    total = total.checked_add(statement.amount) else fail Mistake { line, problem: :too_much_money }
    statements.push(statement)
  }

  statements
}

// Returns none for a line that's blank or only a comment.
fn read_statement(line: Int, bytes: [u8]) -> Statement? {
  text = bytes.utf8() else fail Problem.not_utf8
  if text.chars.any(is_unusual_line_break) { fail Problem.unusual_line_break }

  var words = unicode.words(text)

  // A # has to stand alone to begin a comment, or the debts of "#1 Catering" would be skipped.
  if words.find("#") is some(at) { words.truncate(at) }
  if words.any(word => word.chars.any(c => c.is_unsafe_to_print())) {
    fail Problem.control_character
  }

  last = try words.pop()
  verb = words.find_where(is_verb) else fail Problem.not_a_statement
  subject = words[..verb]
  object = words[verb + 1..]
  is_debt = words[verb] == "owes"
  if subject.is_empty() or object.any(is_verb) or is_debt == object.is_empty() {
    fail Problem.not_a_statement
  }

  amount = money.parse(last) catch e {
    match e {
      :malformed => fail Problem.bad_amount(last)
      :too_large => fail Problem.too_much_money
    }
  }

  creditor: Text? = if is_debt { object.join(" ") } else { none }
  Statement { line, party: subject.join(" "), creditor, amount }
}

// Some editors begin a new line at these and others don't, so there's no telling whether what
// follows one is still part of a comment.
fn is_unusual_line_break(c: Char) -> Bool {
  c is '\u{b}' | '\u{c}' | '\u{85}' | '\u{2028}' | '\u{2029}'
}

fn is_verb(word: Str) -> Bool { word == "has" or word == "owes" }

fn gather_parties(statements: [Statement]) -> List<Party> {
  var parties = List<Party>(), seen = Set<Text>()
  for statement in statements {
    if statement.creditor is not none { continue }
    if not seen.add(unicode.name_key(statement.party)) {
      fail Mistake { line: statement.line, problem: :second_cash_line(statement.party) }
    }

    parties.push(Party { name: statement.party, cash: statement.amount })
  }

  parties.sorted_by(party => unicode.name_key(party.name))
}

// Lines with the same debtor and creditor add up to one debt.
fn gather_debts(statements: [Statement], parties: [Party]) -> List<Debt> {
  var numbers = Map<Text, Size>()
  for number, party in parties { numbers[unicode.name_key(party.name)] = number }

  var amounts = Map<(Size, Size), Cents>()
  for statement in statements {
    creditor_name = statement.creditor else continue
    line = statement.line
    debtor = look_up(numbers, statement.party, line)
    creditor = look_up(numbers, creditor_name, line)
    if debtor == creditor {
      fail Mistake { line, problem: :owes_itself(statement.party) }
    }

    amounts.get_or_insert((debtor, creditor), 0) += statement.amount
  }

  debts = amounts.map(((debtor, creditor), amount) => Debt { debtor, creditor, amount })
  debts.sorted_by(debt => (debt.debtor, debt.creditor))
}

fn look_up(numbers: Map<Text, Size>, name: Str, line: Int) -> Size {
  numbers.get(unicode.name_key(name)) else fail Mistake { line, problem: :unknown_party(name) }
}
