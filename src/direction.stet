// A viewer that follows Unicode's rules for direction takes the figures after a Hebrew or Arabic
// name to be part of it, and shows them from right to left. A mark on each side keeps them apart.

pub const left_to_right_mark = '\u{200e}'

// A name as the report shows it.
pub spec fn marked(name: Str) -> [u8] {
  opaque

  if name.chars.any(is_right_to_left) {
    "\u{200e}".bytes + name.bytes + "\u{200e}".bytes
  } else {
    name.bytes
  }
}

pub fn mark(name: Str) -> Text {
  claim result == marked(name)
  claim never panics

  if not name.chars.any(is_right_to_left) { return name }
  "{left_to_right_mark}{name}{left_to_right_mark}"
}

fn is_right_to_left(c: Char) -> Bool {
  Int(c) is 0x590..=0x8ff | 0xfb1d..=0xfdff | 0xfe70..=0xfefc | 0x10800..=0x10fff
    | 0x1e800..=0x1efff
}
