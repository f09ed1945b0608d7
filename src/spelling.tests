import random { Rng }
import ./book { Book, Party }
import ./money
import ./reader { read_book }
import ./samples { Sketch, party_count }

// What names are made of, and the ways to type each. The full stop and the letter sort between the
// plain marks and the others.
table Piece  | plain: Str | ways: Str {
  apostrophe | "'"        | "'\u{2018}\u{2019}\u{2bc}"
  quote      | "\""       | "\"\u{201c}\u{201d}"
  dash       | "-"        | "-\u{2010}\u{2011}\u{2012}\u{2013}\u{2014}"
  full_stop  | "."        | "."
  letter     | "a"        | "aA"
}

type Name = List<Piece> where it.size <= 4

// The number keeps the parties apart, and comes last so that the marks decide their order.
fn typed_plainly(name: Name, party: Int) -> Text {
  "{name.map(piece => piece.plain).join("")}{party}"
}

fn typed_any_way(name: Name, party: Int, edit rng: Rng) -> Text {
  var text = ""
  for piece in name {
    text.push_char(rng.choice(piece.ways.char_list()) else panic("it has one"))
  }

  "{text}{party}"
}

// The report is made from the book alone, so it has the same figures in the same order too.
test "however its marks are typed, a file gives the same book, with the has lines' spelling" (
  sketch: Sketch,
  names: [Name; party_count],
  seed: u64,
) {
  written = sketch.book()
  var rng = random.new(seed), plain = "", retyped = "", spellings = Map<Text, Text>()
  for number, party in written.parties {
    name = typed_plainly(names[number], number)
    spelling = typed_any_way(names[number], number, edit rng)
    plain.add("{name} has {money.show(party.cash)}\n")
    retyped.add("{spelling} has {money.show(party.cash)}\n")
    spellings[name] = spelling
  }

  for debt in written.debts {
    (from, to, amount) = (debt.debtor, debt.creditor, money.show(debt.amount))
    plain.add("{typed_plainly(names[from], from)} owes {typed_plainly(names[to], to)} {amount}\n")
    debtor = typed_any_way(names[from], from, edit rng)
    retyped.add("{debtor} owes {typed_any_way(names[to], to, edit rng)} {amount}\n")
  }

  book = read_book(plain)
  parties = book.parties.map(party => {
    Party { ..party, name: spellings.get(party.name) else panic("it has a line") }
  })

  expect read_book(retyped) == Book { ..book, parties }
}

test "each mark counts as its plain form, and every other character as itself" {
  for code in 0..=0x10ffff {
    c = Char.of(u32(code)) else continue
    counts_as = Piece.all.first_where(piece => piece.ways.chars.has(c))?.plain else "{c}"
    expect key_of("x{c}x") == unicode.name_key(visible("x{counts_as}x"))
  }
}
