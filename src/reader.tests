import random
import unicode
import ./money
import ./samples { Sketch, book_of, party_count }

test "a file may have comments, loose spacing and names in any case" {
  file = "\u{feff}# Agreed on Monday\r\n\r\n"
    + "  Studio 54   owes\tCAFÉ 1,000  # the deposit\r\n"
    + "Studio 54 has 0.50\r"
    + "studio 54 owes Café 20\n"
    + "Café has 0\n"
    + "#1 Who Has Cake has 3"
  expect read_book(file) == Book {
    parties: [
      Party { name: "#1 Who Has Cake", cash: 300 },
      Party { name: "Café", cash: 0 },
      Party { name: "Studio 54", cash: 50 },
    ],
    debts: [Debt { debtor: 2, creditor: 1, amount: 102_000 }],
  }
}

fn problem_in(third_line: [u8]) -> Problem? {
  _ = read_book(concat(["Ann has 1\r\nBo has 2\n", third_line])) catch mistake {
    return if mistake.line == 3 { mistake.problem } else { none }
  }

  none
}

test problem_in {
  "Ann owes Bo 5"                         => none
  "Ann"                                   => :not_a_statement
  "#note"                                 => :unspaced_comment
  " \t#Cy has 5"                          => :unspaced_comment
  "## Cy has 5"                           => :unspaced_comment
  "#٣ Cy has 5"                           => :unspaced_comment
  "#Ann owes Bo"                          => :unspaced_comment
  "#"                                     => none
  "#0 has 5"                              => none
  "#9b has 5"                             => none
  "Ann owes Bo 5 #note"                   => :bad_amount("#note")
  "Ann pays Bo 5"                         => :not_a_statement
  "Ann owes 5"                            => :not_a_statement
  "Ann owes Cy"                           => :not_a_statement
  "Ann owes"                              => :not_a_statement
  "Ann owes Bo"                           => :missing_amount("Bo")
  "Ann owes Bo 5\nBo 5 has 0"             => :missing_amount("Bo 5")
  "Bo owes bo 5\nBo 5 has 0"              => :missing_amount("Bo 5")
  "Ann owes bo's\nBo’s has 0"             => :missing_amount("Bo’s")
  "Ann owes Bo 5\nCy\nBo 5 has 0"         => :missing_amount("Bo 5")
  "Ann owes Bo 5\n# Bo 5 has 0"           => none
  "Cy has 5\n5 has 0"                     => none
  "owes Bo 5"                             => :not_a_statement
  "Cy has 1 200"                          => :not_a_statement
  "Ann owes Bo owes Ann 5"                => :not_a_statement
  "Ann owes Bo -5"                        => :bad_amount("-5")
  "Ann owes Bo 1 200"                     => :unknown_party("Bo 1")
  "Anne owes Bo 5"                        => :unknown_party("Anne")
  "Ann owes ann 5"                        => :owes_itself("Ann")
  "ANN has 1"                             => :second_cash_line("ANN")
  "C\u{1b}y has 1"                        => :control_character
  "Ann owes Bo 92,233,720,368,547,755.07" => none
  "Ann owes Bo 92,233,720,368,547,755.08" => :too_much_money
  "Cy has 100000000000000000000"          => :too_much_money
}

expect problem_in([0xff]) == :not_utf8

test "an unusual line break can't hide a debt in a comment, or join two lines" {
  line_break = each("\u{b}", "\u{c}", "\u{85}", "\u{2028}", "\u{2029}")
  before = each("# Agreed", "Cy has 1  # in cash", "Mary")
  expect problem_in("{before}{line_break}Ann owes Bo 5") == :unusual_line_break
}

test "an invisible character doesn't make a second party" {
  expect problem_in("Ann\u{200b} has 3") == :second_cash_line("Ann\u{200b}")
  expect problem_in("Ann\u{200b} owes Bo 8") is none
  expect problem_in("\u{200b} has 3") == :not_a_statement
}

test "a comment stays a comment when files with byte-order marks are joined" {
  expect read_book("\u{feff}Ann has 1\n\u{feff}# Bo has 2\n") == read_book("Ann has 1")
}

test "a name keeps the invisible characters that shape it" {
  name = each("گل\u{200c}فروشی", "Cakes \u{2764}\u{fe0f}")
  expect read_book("{name} has 1").parties == [Party { name, cash: 100 }]
}

// What the planner can see of the result, when `hidden` isn't shown.
fn as_seen(file: Str, hidden: Char) -> Text {
  book = read_book(file) catch mistake {
    return "line {mistake.line}: {mistake.problem.message()}".replace("{hidden}", "")
  }

  parties = book.parties.map(party => (party.name.replace("{hidden}", ""), party.cash))
  "{parties} {book.debts}"
}

const sample = "# Cy has 9\n\nAnn  Lee has 1,000.5\nBo has 0 # Cy has 9\nann lee owes Bo 2\n"

fn expect_no_difference(file: Str, at: Int, hidden: Char) {
  expect as_seen("{file[..at]}{hidden}{file[at..]}", hidden) == as_seen(file, hidden)
}

test "a file is read as it looks, wherever an invisible character is" {
  file = sample + each(
    "",
    "BO has 1",
    "Bo owes bo 1",
    "Bo owes Cy 1",
    " has 1",
    "Bo owes  1",
    " #Cy has 9",
    "#1 has 9",
    "Bo owes Ann Lee",
  )
  hidden = each('\u{ad}', '\u{200b}', '\u{200d}', '\u{200e}', '\u{2060}', '\u{fe0f}', '\u{feff}')
  for at in 0..=file.size { expect_no_difference(file, at, hidden) }
}

test "any invisible character is ignored, unless it's a direction mark other than U+200E" {
  ranges = unicode.property_ranges("Default_Ignorable_Code_Point") else panic("it's a property")
  for range in ranges.chunks(2) {
    for code in range[0]..=range[1] {
      hidden = Char.of(u32(code)) else panic("it's a character")
      if code is 0x61c | 0x200f | 0x202a..=0x202e | 0x2066..=0x2069 {
        expect problem_in("Ann {hidden} owes Bo 1") == :control_character
      } else {
        expect_no_difference(sample, sample.size - "e owes Bo 2\n".size, hidden)
      }
    }
  }
}

test "every line counts, in any order" (sketch: Sketch, seed: u64) {
  written = sketch.book()
  var lines = written.parties.map(party => "{party.name} has {money.show(party.cash)}")
  for debt in written.debts {
    lines.push("P{debt.debtor} owes P{debt.creditor} {money.show(debt.amount)}")
  }

  var rng = random.new(seed)
  rng.shuffle(edit lines)

  var merged = List<(Int, Int, Int)>()
  for debtor in 0..party_count {
    for creditor in 0..party_count {
      debts = written.debts.filter(debt => debt.debtor == debtor and debt.creditor == creditor)
      if not debts.is_empty() {
        merged.push((debtor, creditor, debts.sum(debt => debt.amount)))
      }
    }
  }

  expect read_book(lines.join("\n")) == book_of(written.parties.map(party => party.cash), merged)
}

table Word | text: Str {
  studio   | "Studio"
  number   | "54"
  decimal  | "54.00"
  huge     | "100000000000000000000"
}

type Words = List<Word> where 1 <= it.size <= 3

fn spelled(words: [Word]) -> Text { words.map(word => word.text).join(" ") }

test "the amount is said to be missing just when the words after owes are a party's name" (
  others: List<Words>,
  owed: Words,
  seed: u64,
) {
  var names = Set.of(others.map(words => spelled(words)))
  if each(false, true) { names.add(spelled(owed)) }

  var lines = names.map(name => "{name} has 0"), rng = random.new(seed)
  lines.push("Ann has 1")
  at = rng.below(lines.size + 1)
  lines.insert(at, "Ann owes {spelled(owed).lower_ascii()}{each("", " # for 2")}")

  is_party = names.has(spelled(owed))
  _ = read_book(lines.join("\n")) catch mistake {
    expect mistake.line == at + 1
    expect (mistake.problem == :missing_amount(spelled(owed))) == is_party
    expect is_party or mistake.problem is not :missing_amount(_)
    return
  }

  expect not is_party
}

table Filler | text: Str                                 | cents: Int {
  blank      | " \t"                                     | 0
  comment    | "# Ann owes Bo 7"                         | 0
  debt       | "Ann owes Bo 1"                           | 100
  loose_debt | "\u{a0}ANN  owes\tbo 0.5 # Bo owes Ann 3" | 50
}

table Ending | text: Str {
  lf         | "\n"
  cr_lf      | "\r\n"
  cr         | "\r"
}

test "with any line endings, comments don't count and a mistake has the right line" (
  lines: List<(Filler, Ending)>,
) {
  file = "Ann has 1\nBo has 2\n"
    + lines.map(((filler, ending)) => Text(filler.text) + ending.text).join("")
  book = read_book(file)
  expect book.debts.sum(debt => debt.amount) == lines.sum(((filler, _)) => filler.cents)

  wrong = each("Ann", "Bo has 3", "Ann owes Cy 1", "Bo owes BO 1", "Cy has 92233720368547758")
  _ = read_book("{file}{wrong}\nDi has 0") catch mistake {
    expect mistake.line == lines.size + 3
    return
  }

  panic("the mistake is reported")
}
