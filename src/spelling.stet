// Text as the planner sees it. What's pasted from a page or a message may have invisible characters
// in it, such as a zero-width space, and they mustn't change what it means.
import unicode
import ./direction { left_to_right_mark }

pub fn visible(text: Str) -> Text {
  if text.bytes.is_ascii() { return text }  // Most words are, and none of ASCII is invisible.
  unicode.split_where(text, is_invisible).join("")
}

fn is_invisible(c: Char) -> Bool { unicode.is_default_ignorable(c) and not is_refused(c) }

// Control characters, and marks that change the direction of text, apart from the report's own.
pub fn is_refused(c: Char) -> Bool { c.is_unsafe_to_print() and c != left_to_right_mark }

pub fn visible_words(text: Str) -> List<Str> {
  unicode.words(text).filter(word => visible(word) != "")
}

// Two names are the same party if they have the same key.
pub fn key_of(name: Str) -> Text {
  var plain = ""
  for c in visible(name).chars { plain.push_char(plain_form(c)) }
  unicode.name_key(plain)
}

// Phones and word processors put in curly marks and other dashes as one types.
fn plain_form(c: Char) -> Char {
  match c {
    '\u{2018}' | '\u{2019}' | '\u{2bc}' => '\''
    '\u{201c}' | '\u{201d}' => '"'
    '\u{2010}'..='\u{2014}' => '-'
    else => c
  }
}
