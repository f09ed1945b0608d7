import random { Rng }
import ./book { Book, Party }
import ./money
import ./reader { read_book }
import ./samples { Sketch, party_count }

// What names are made of, and the ways to type each. The full stop and the letters sort between
// the plain forms and the others.
table Piece  | plain: Str | ways: Str {
  apostrophe | "'"        | "'\u{2018}\u{2019}\u{2bc}"
  quote      | "\""       | "\"\u{201c}\u{201d}"
  dash       | "-"        | "-\u{2010}\u{2011}\u{2012}\u{2013}\u{2014}"
  full_stop  | "."        | "."
  letter     | "a"        | "aA"
  i          | "i"        | "iIİı"
  j          | "j"        | "jJ"
  e_acute    | "é"        | "éÉ"
  alpha      | "α"        | "αάΑΆ"
  iota       | "ι"        | "ιίϊΐΙΊΪ"
  sigma      | "σ"        | "σςΣ"
  omega      | "ω"        | "ωώΩΏ"
}

type Name = List<Piece> where it.size <= 4

// The number keeps the parties apart, and comes last so that the pieces decide their order.
fn typed_plainly(name: Name, party: Int) -> Text {
  "{name.map(piece => piece.plain).join("")}{party}"
}

fn typed_any_way(name: Name, party: Int, edit rng: Rng) -> Text {
  var text = ""
  for piece in name {
    text.push_char(rng.choice(piece.ways.char_list()) else panic("it has one"))
  }

  "{text}{party}"
}

// The report is made from the book alone, so it has the same figures in the same order too.
test "however its names are typed, a file gives the same book, with the has lines' spelling" (
  sketch: Sketch,
  names: [Name; party_count],
  seed: u64,
) {
  written = sketch.book()
  var rng = random.new(seed), plain = "", retyped = "", spellings = Map<Text, Text>()
  for number, party in written.parties {
    name = typed_plainly(names[number], number)
    spelling = typed_any_way(names[number], number, edit rng)
    plain.add("{name} has {money.show(party.cash)}\n")
    retyped.add("{spelling} has {money.show(party.cash)}\n")
    spellings[name] = spelling
  }

  for debt in written.debts {
    (from, to, amount) = (debt.debtor, debt.creditor, money.show(debt.amount))
    plain.add("{typed_plainly(names[from], from)} owes {typed_plainly(names[to], to)} {amount}\n")
    debtor = typed_any_way(names[from], from, edit rng)
    retyped.add("{debtor} owes {typed_any_way(names[to], to, edit rng)} {amount}\n")
  }

  book = read_book(plain)
  parties = book.parties.map(party => {
    Party { ..party, name: spellings.get(party.name) else panic("it has a line") }
  })

  expect read_book(retyped) == Book { ..book, parties }
}

fn counts_as(c: Char) -> Text {
  if Piece.all.first_where(piece => piece.ways.chars.has(c)) is some(piece) { return piece.plain }
  if c == '\u{149}' { return "'n" }  // Its capital is U+02BC and an N.
  if not is_greek_letter(c) { return "{c}" }
  unicode.nfd("{c}").replace("\u{301}", "").replace("\u{308}", "")
}

test "each character counts as its plain form if it has one, and otherwise as itself" {
  for code in 0..=0x10ffff {
    c = Char.of(u32(code)) else continue
    expect key_of("x{c}x") == unicode.name_key(visible("x{counts_as(c)}x"))
  }
}

// An accent can also be typed after its letter.
test "an accent counts, unless it's the dot of an i, or an acute or a diaeresis in Greek" {
  (letter, ignored) = each(
    ("ı", "\u{307}"),
    ("İ", "\u{307}"),
    ("α", "\u{301}\u{308}\u{341}\u{344}"),
    ("Ἀ", "\u{301}\u{308}\u{341}\u{344}"),
    ("αe", ""),
    ("iz", ""),
    ("α-", ""),
    ("і", ""),  // This is Cyrillic.
  )
  for code in 0x300..=0x36f {
    accent = Char.of(u32(code)) else panic("it's a character")
    expect (key_of("{letter}{accent}") == key_of(letter))
      == (ignored.chars.has(accent) or is_invisible(accent))
  }
}

fn turkish_capitals(name: Str) -> Text { unicode.upper(name.replace("i", "İ")) }

// Greek capitals have no acute accent, and a vowel after the one that had it may gain a diaeresis.
fn greek_capitals(name: Str) -> Text {
  unicode.nfc(unicode.nfd(unicode.upper(name)).replace("\u{301}Ι", "Ϊ").replace("\u{301}", ""))
}

fn is_greek_letter(c: Char) -> Bool { unicode.is_letter(c) and unicode.script(c) == :greek }

// Parties are matched and sorted by their keys alone.
test "any letter, with any accent, has the same key in every kind of capitals" {
  accents = ["", "\u{300}", "\u{301}", "\u{307}", "\u{308}\u{301}", "\u{323}\u{307}", "\u{313}"]
  for code in 0..=0x10ffff {
    c = Char.of(u32(code)) else continue
    if unicode.upper("{c}") == "{c}" and not unicode.is_upper(c) { continue }

    for accent in accents {
      typed = "{c}{accent}ι"

      // An iota under a letter becomes a capital after it, and `upper` would move the accent there.
      would_move = accent != "" and unicode.nfd("{c}").contains("\u{345}")
      for name in [if would_move { unicode.nfd(typed) } else { typed }, unicode.nfd(typed)] {
        expect key_of(unicode.upper(name)) == key_of(typed)
        expect key_of(turkish_capitals(name)) == key_of(typed)
        if is_greek_letter(c) { expect key_of(greek_capitals(name)) == key_of(typed) }
      }
    }
  }
}
