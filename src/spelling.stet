// How names are read and matched. What's typed, in the file or after --for, goes through these:
//
// - `unmark` drops the marks that were pasted from a report.
// - `visible_words` splits it into words.
// - `name_of` joins a name's words. That's how the name is shown.
// - `key_of` gives what the name is matched and sorted by.
import unicode
import ./direction { left_to_right_mark }

// What's pasted from a report has its marks in it, and they'd pile up if they were kept. They're
// dropped as text comes in, so no other rule has to allow for them.
pub fn unmark(typed: Str) -> Text { typed.replace("{left_to_right_mark}", "") }

// Text as the planner sees it. What's pasted from a page or a message may have invisible characters
// in it, such as a zero-width space, and they mustn't change what it means.
pub fn visible(text: Str) -> Text {
  if text.bytes.is_ascii() { return text }  // Most words are, and none of ASCII is invisible.
  unicode.split_where(text, is_invisible).join("")
}

// A mark that changes the direction of text isn't ignored, since it changes how the rest looks.
fn is_invisible(c: Char) -> Bool {
  unicode.is_default_ignorable(c) and not c.is_unsafe_to_print()
}

// A word keeps its invisible characters, since some shape the letters of a name.
pub fn visible_words(text: Str) -> List<Str> {
  unicode.words(text).filter(word => visible(word) != "")
}

pub fn name_of(words: [Str]) -> Text { words.join(" ") }

// Two names are the same party if they have the same key.
pub fn key_of(name: Str) -> Text {
  // Case goes first, since that can bring out an accent or an apostrophe, as in İ and ŉ.
  caseless = unicode.name_key(visible(name))
  if caseless.bytes.is_ascii() { return caseless }

  var plain = "", letter = ' '
  for c in unicode.nfd(caseless).chars {
    plain_form = plain_punctuation(plain_letter(c))
    if not is_accent(c) { letter = plain_form }
    if not is_ignored_on(letter, c) { plain.push_char(plain_form) }
  }

  unicode.name_key(plain)
}

fn is_accent(c: Char) -> Bool {
  unicode.category(c) is :nonspacing_mark | :spacing_mark | :enclosing_mark
}

// In capitals, Turkish puts a dot on an I, and Greek drops an acute and may add a diaeresis.
fn is_ignored_on(letter: Char, accent: Char) -> Bool {
  match accent {
    '\u{307}' => letter == 'i'
    '\u{301}' | '\u{308}' => unicode.is_letter(letter) and unicode.script(letter) == :greek
    else => false
  }
}

// The Turkish ı has the same capital as i usually does.
fn plain_letter(c: Char) -> Char {
  if c == 'ı' { 'i' } else { c }
}

// Phones and word processors put in curly marks and other dashes as one types.
fn plain_punctuation(c: Char) -> Char {
  match c {
    '\u{2018}' | '\u{2019}' | '\u{2bc}' => '\''
    '\u{201c}' | '\u{201d}' => '"'
    '\u{2010}'..='\u{2014}' => '-'
    else => c
  }
}
