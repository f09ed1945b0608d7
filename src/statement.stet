// One line of the planner's file, which is `NAME has AMOUNT` or `NAME owes NAME AMOUNT`.
import unicode
import ./book { Cents }
import ./money
import ./problem { Problem }
import ./spelling { key_of, name_of, unmark, visible, visible_words }

// A line with no creditor gives a party's cash.
pub data Statement { line: Int, party: Text, creditor: Text?, amount: Cents }

// The line has nothing but spaces and a comment.
pub spec fn is_blank(bytes: [u8]) -> Bool {
  text_of(bytes) is some(text) and is_one_line(text) and words_of(text).is_empty()
}

// The first word is a # and more, which looks like a comment unless it's a number, such as #1.
pub spec fn looks_commented_out(bytes: [u8]) -> Bool {
  text_of(bytes) is some(text)
    and words_of(text).first() is some(word)
    and visible(word).bytes is ['#', next, ..]
    and next is not '0'..='9'
}

// All the words after `owes` make up the name that has this key, which leaves none for an amount.
pub spec fn lacks_amount(bytes: [u8], key: Str) -> Bool {
  text_of(bytes) is some(text) and any verb, word in words_of(text) {
    visible(word) == "owes" and key_of(name_of(words_of(text)[verb + 1..])) == key
  }
}

pub spec fn Statement.is_written_in(self, bytes: [u8]) -> Bool {
  text_of(bytes) is some(text) and is_one_line(text) and @is_spelled_by(words_of(text))
}

// Every word is part of a name, or is the verb or the amount.
spec fn Statement.is_spelled_by(self, words: [Str]) -> Bool {
  last = words.size - 1
  last >= 2
    and money.is_amount(visible(words[last]))
    and @amount == money.cents_in(visible(words[last]))
    and any verb in 1..last {
      @party == name_of(words[..verb]) and match @creditor {
        none => visible(words[verb]) == "has" and verb == last - 1
        some(creditor) => visible(words[verb]) == "owes"
          and verb < last - 1
          and creditor == name_of(words[verb + 1..last])
      }
    }
}

// No name has a verb or a control character in it.
spec fn has_plain_names(bytes: [u8]) -> Bool {
  text_of(bytes) is some(text) and every at, word in words_of(text) {
    not word.chars.any(c => c.is_unsafe_to_print())
      and if visible(word) == "has" or visible(word) == "owes" {
        every earlier in words_of(text)[..at] {
          visible(earlier) != "has" and visible(earlier) != "owes"
        }
      }
  }
}

// The party whose cash a line gives. Whether the line has a mistake is left to `read_statement`.
pub fn party_given_cash(bytes: [u8]) -> Text? {
  claim every written: Statement {
    if written.is_written_in(bytes) and written.creditor is none { result == written.party }
  }

  text = try text_of(bytes)
  words = words_of(text)
  if is_has_line(words) { name_of(words[..words.size - 2]) } else { none }
}

// The words are a name, `has` and one more, which should be an amount.
fn is_has_line(words: [Str]) -> Bool { words.size >= 3 and visible(words[words.size - 2]) == "has" }

// The words are two names with `owes` between them, and one more. `verb` is the first verb's place.
fn is_owes_line(words: [Str], verb: Size) -> Bool {
  1 <= verb < words.size - 2 and visible(words[verb]) == "owes"
}

// Returns none for a line that's blank or only a comment. `names` has each party's name by its key.
pub fn read_statement(line: Int, bytes: [u8], names: Map<Text, Text>) -> Statement? {
  claim if succeeds {
    match result {
      none => is_blank(bytes)
      some(statement) => statement.line == line and statement.is_written_in(bytes)
    }
  }

  // Otherwise a line could be read in two ways, or have a debt hidden in a name.
  claim if succeeds { has_plain_names(bytes) }
  claim if looks_commented_out(bytes) { fails }
  claim if succeeds {
    every key, _ in names { not lacks_amount(bytes, key) }
  }

  claim if is_blank(bytes) { succeeds }
  claim every written: Statement {
    if written.is_written_in(bytes)
        and has_plain_names(bytes)
        and not looks_commented_out(bytes)
        and every key, _ in names { not lacks_amount(bytes, key) } {
      succeeds
    }
  }

  text = text_of(bytes) else fail Problem.not_utf8
  if not is_one_line(text) { fail Problem.unusual_line_break }

  words = words_of(text)
  first = try words.first()
  if is_unspaced_comment(first) { fail Problem.unspaced_comment }
  if words.any(has_control_character) { fail Problem.control_character }

  verb = words.find_where(is_verb) else fail Problem.not_a_statement
  if visible(words[verb]) == "owes"
      and names.get(key_of(name_of(words[verb + 1..]))) is some(name) {
    fail Problem.missing_amount(name)
  }

  is_debt = is_owes_line(words, verb)
  if not is_debt and not is_has_line(words) { fail Problem.not_a_statement }

  last = words.size - 1
  if words[verb + 1..last].any(is_verb) { fail Problem.not_a_statement }

  amount = money.parse(visible(words[last])) catch e {
    match e {
      :malformed => fail Problem.bad_amount(words[last])
      :too_large => fail Problem.too_much_money
    }
  }

  creditor: Text? = if is_debt { name_of(words[verb + 1..last]) } else { none }
  Statement { line, party: name_of(words[..verb]), creditor, amount }
}

// A line's text, without any marks that were pasted into it. It's none if the line isn't UTF-8.
fn text_of(bytes: [u8]) -> Text? {
  claim result == bytes.utf8()?.replace("\u{200e}", "")

  unmark(try bytes.utf8())
}

// Some editors begin a new line at these characters and others don't, so there's no telling whether
// what follows one is still part of a comment.
fn is_one_line(text: Str) -> Bool {
  not text.chars.any(c => c is '\u{b}' | '\u{c}' | '\u{85}' | '\u{2028}' | '\u{2029}')
}

// The words before any comment. A # has to stand alone to begin one, or the debts of "#1 Catering"
// would be skipped.
fn words_of(text: Str) -> List<Str> {
  spec all_words = unicode.words(text).filter(word => visible(word) != "")
  claim result.is_prefix_of(all_words) and every word in result { visible(word) != "#" }
  claim result.size == all_words.size or visible(all_words[result.size]) == "#"

  var words = visible_words(text)
  if words.find_where(word => visible(word) == "#") is some(at) { words.truncate(at) }
  words
}

// That includes a mark that changes the direction of text.
fn has_control_character(word: Str) -> Bool { word.chars.any(c => c.is_unsafe_to_print()) }

fn is_unspaced_comment(word: Str) -> Bool {
  visible(word).strip_prefix("#")?.get(0) is some(next) and not next.is_digit()
}

fn is_verb(word: Str) -> Bool { visible(word) == "has" or visible(word) == "owes" }
