test "one character of the right-to-left ranges gets a name its marks, and no other does" {
  ranges = [
    (0x590, 0x8ff),
    (0xfb1d, 0xfdff),
    (0xfe70, 0xfefc),
    (0x10800, 0x10fff),
    (0x1e800, 0x1efff),
  ]
  for code in 0..=0x10ffff {
    c = Char.of(u32(code)) else continue
    side = if ranges.any(((first, last)) => first <= code <= last) { "\u{200e}" } else { "" }
    expect mark("x{c}x") == "{side}x{c}x{side}"
  }
}
