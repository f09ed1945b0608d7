// Reads the planner's file, in which each line is `NAME has AMOUNT` or `NAME owes NAME AMOUNT`.
import ./book { Book, Cents, Debt, Party }
import ./problem { Problem }
import ./spelling { key_of, name_of, unmark, visible_words }
import ./statement {
  Statement, is_blank, lacks_amount, looks_commented_out, party_given_cash, read_statement,
}

pub data Mistake { line: Int, problem: Problem }

// The parties and debts are sorted by name, so that the order of the lines can't decide who gets an
// odd cent.
pub fn read_book(file: [u8]) -> Book {
  claim if succeeds {
    statements = read_statements(file)
    are_read_from(statements, lines_of(file))
      and has_the_cash(result.parties, statements)
      and has_the_debts(result.debts, result.parties, statements)
  }

  // No money comes from a line that the planner meant to take out.
  claim if succeeds {
    every bytes in lines_of(file) { not looks_commented_out(bytes) }
  }

  // The end of a party's name is never taken for an amount that's owed to another.
  claim if succeeds {
    every bytes in lines_of(file) {
      every party in result.parties { not lacks_amount(bytes, key_of(party.name)) }
    }
  }

  statements = read_statements(file)
  parties = gather_parties(statements)
  debts = gather_debts(statements, parties)
  Book { parties, debts }
}

pub data NoSuchParty { name: Text }

// Matches a name from outside the file as one in it is. A # doesn't begin a comment here, or
// "Suite # B" would be taken for Suite.
pub fn find_party(parties: [Party], typed: Str) -> Size {
  spec wanted = key_of(name_of(visible_words(unmark(typed))))
  claim if succeeds {
    result < parties.size and key_of(parties[result].name) == wanted
  }

  claim fails == every party in parties { key_of(party.name) != wanted }

  name = unmark(typed)
  key = key_of(name_of(visible_words(name)))
  parties.find_where(party => key_of(party.name) == key) else fail NoSuchParty { name }
}

// Each line is either blank, or is read as one statement that says what the line does.
spec fn are_read_from(statements: [Statement], lines: [[u8]]) -> Bool {
  every statement in statements {
    1 <= statement.line <= lines.size and statement.is_written_in(lines[statement.line - 1])
  }
    and every at in 1..statements.size { statements[at - 1].line < statements[at].line }
    and every index, bytes in lines {
      is_blank(bytes) or any statement in statements { statement.line == index + 1 }
    }
}

// A line ends at LF, CR LF or CR.
spec fn lines_of(file: [u8]) -> [[u8]] {
  (file.strip_prefix("\u{feff}") else file).replace("\r\n", "\n").replace("\r", "\n").parts('\n')
}

fn read_statements(file: [u8]) -> List<Statement> {
  claim if succeeds { are_read_from(result, lines_of(file)) }
  claim if succeeds {
    every bytes in lines_of(file) { not looks_commented_out(bytes) }
  }

  claim if succeeds {
    every bytes in lines_of(file) {
      every statement in result {
        if statement.creditor is none { not lacks_amount(bytes, key_of(statement.party)) }
      }
    }
  }

  contents = (file.strip_prefix("\u{feff}") else file).replace("\r\n", "\n").replace("\r", "\n")
  lines = contents.split('\n').list()
  names = names_by_key(lines)
  var statements = List<Statement>(), total = 0
  for index, bytes in lines {
    invariant are_read_from(statements, lines[..index])
    invariant every earlier in lines[..index] { not looks_commented_out(earlier) }
    invariant every earlier in lines[..index] {
      every key, _ in names { not lacks_amount(earlier, key) }
    }

    invariant every earlier in statements {
      if earlier.creditor is none { names.has(key_of(earlier.party)) }
    }

    line = index + 1
    found = read_statement(line, bytes, names) catch problem { fail Mistake { line, problem } }
    statement = found else continue
    total = total.checked_add(statement.amount) else fail Mistake { line, problem: :too_much_money }
    statements.push(statement)
  }

  statements
}

spec fn has_the_names(names: Map<Text, Text>, lines: [[u8]]) -> Bool {
  every bytes in lines {
    every written: Statement {
      if written.is_written_in(bytes) and written.creditor is none {
        names.has(key_of(written.party))
      }
    }
  }
}

// The names are found first, since a party's `has` line may come after its debts.
fn names_by_key(lines: [[u8]]) -> Map<Text, Text> {
  claim has_the_names(result, lines)

  var names = Map<Text, Text>()
  for at, bytes in lines {
    invariant has_the_names(names, lines[..at])

    if party_given_cash(bytes) is some(name) { names[key_of(name)] = name }
  }

  names
}

// There's one party for each `has` line, with its name and cash, and no two have the same name.
spec fn has_the_cash(parties: [Party], statements: [Statement]) -> Bool {
  is_permutation(parties, statements
      .filter(each => each.creditor is none)
      .map(each => Party { name: each.party, cash: each.amount }))
    and every b in 0..parties.size {
      every a in 0..b { key_of(parties[a].name) < key_of(parties[b].name) }
    }
}

fn gather_parties(statements: [Statement]) -> List<Party> {
  claim if succeeds { has_the_cash(result, statements) }

  var parties = List<Party>(), seen = Set<Text>()
  for at, statement in statements {
    invariant parties == statements[..at]
      .filter(each => each.creditor is none)
      .map(each => Party { name: each.party, cash: each.amount })
    invariant every party in parties { seen.has(key_of(party.name)) }
    invariant every b in 0..parties.size {
      every a in 0..b { key_of(parties[a].name) != key_of(parties[b].name) }
    }

    if statement.creditor is not none { continue }
    if not seen.add(key_of(statement.party)) {
      fail Mistake { line: statement.line, problem: :second_cash_line(statement.party) }
    }

    parties.push(Party { name: statement.party, cash: statement.amount })
  }

  parties.sorted_by(party => key_of(party.name))
}

// The line says that this debtor owes this creditor.
spec fn is_between(statement: Statement, parties: [Party], debtor: Int, creditor: Int) -> Bool {
  0 <= debtor < parties.size
    and 0 <= creditor < parties.size
    and statement.creditor is some(name)
    and key_of(statement.party) == key_of(parties[debtor].name)
    and key_of(name) == key_of(parties[creditor].name)
}

spec fn total_between(
  statements: [Statement],
  parties: [Party],
  debtor: Int,
  creditor: Int,
) -> Int {
  statements.sum(each => if is_between(each, parties, debtor, creditor) { each.amount } else { 0 })
}

// Every `owes` line is in a debt, each debt has lines and is their total, and none is there twice.
spec fn has_the_debts(debts: [Debt], parties: [Party], statements: [Statement]) -> Bool {
  every statement in statements {
    statement.creditor is none
      or any debt in debts { is_between(statement, parties, debt.debtor, debt.creditor) }
  }
    and every debt in debts {
      debt.amount == total_between(statements, parties, debt.debtor, debt.creditor)
        and any statement in statements {
          is_between(statement, parties, debt.debtor, debt.creditor)
        }
    }
    and every b in 0..debts.size {
      every a in 0..b {
        (debts[a].debtor, debts[a].creditor) < (debts[b].debtor, debts[b].creditor)
      }
    }
}

// Lines with the same debtor and creditor add up to one debt.
fn gather_debts(statements: [Statement], parties: [Party]) -> List<Debt> {
  proved require has_the_cash(parties, statements)
  claim if succeeds { has_the_debts(result, parties, statements) }

  var numbers = Map<Text, Size>()
  for number, party in parties {
    invariant every key, found in numbers { found < number and key_of(parties[found].name) == key }

    numbers[key_of(party.name)] = number
  }

  var amounts = Map<(Size, Size), Cents>()
  for at, statement in statements {
    invariant every pair: (Size, Size) {
      (amounts.get(pair) else 0) == total_between(statements[..at], parties, pair.0, pair.1)
    }

    invariant every earlier in statements[..at] {
      earlier.creditor is none
        or any pair, _ in amounts { is_between(earlier, parties, pair.0, pair.1) }
    }

    invariant every pair, _ in amounts {
      any earlier in statements[..at] { is_between(earlier, parties, pair.0, pair.1) }
    }

    creditor_name = statement.creditor else continue
    line = statement.line
    debtor = look_up(numbers, statement.party, line)
    creditor = look_up(numbers, creditor_name, line)
    if debtor == creditor {
      fail Mistake { line, problem: :owes_itself(statement.party) }
    }

    amounts.get_or_insert((debtor, creditor), 0) += statement.amount
  }

  debts = amounts.map(((debtor, creditor), amount) => Debt { debtor, creditor, amount })
  debts.sorted_by(debt => (debt.debtor, debt.creditor))
}

fn look_up(numbers: Map<Text, Size>, name: Str, line: Int) -> Size {
  numbers.get(key_of(name)) else fail Mistake { line, problem: :unknown_party(name) }
}
