// Amounts as people write them, such as 1,250.50.
import ./book { Cents }

part proofs/money

pub type AmountError = malformed | too_large

// Commas have to be in their usual places, and there may be at most two decimals, so that a
// European 1.200 or 12,50 is refused and not misread.
pub spec fn is_amount(text: [u8]) -> Bool {
  (whole, decimals) = text.cut('.')
  has_usual_commas(whole)
    and if decimals is some(digits) { are_digits(digits) and digits.size <= 2 }
}

spec fn has_usual_commas(whole: [u8]) -> Bool {
  (first, rest) = whole.cut(',')
  are_digits(first)
    and if rest is some(groups) {
      first.size <= 3
        and first[0] != '0'
        and every group in groups.parts(',') { are_digits(group) and group.size == 3 }
    }
}

spec fn are_digits(text: [u8]) -> Bool {
  text.size > 0 and every byte in text { '0' <= byte <= '9' }
}

// The number of cents that an amount stands for.
pub spec fn cents_in(text: [u8]) -> Int {
  (whole, decimals) = text.cut('.')
  fraction = decimals else []
  100 * value_of_digits(whole.replace(",", ""), 10)
    + (if fraction.size > 0 { 10 * (Int(fraction[0]) - '0') } else { 0 })
    + (if fraction.size > 1 { Int(fraction[1]) - '0' } else { 0 })
}

pub fn parse(text: Str) -> Cents {
  claim (fails :malformed) == not is_amount(text)
  claim succeeds == (is_amount(text) and cents_in(text) <= Int.max_value())
  claim if succeeds { result == cents_in(text) }

  (whole, decimals) = text.cut('.')
  if not is_whole_number(whole) { fail AmountError.malformed }

  var cents = 0
  if decimals is some(digits) {
    if not is_digits(digits) or digits.size > 2 { fail AmountError.malformed }
    cents = 10 * Int(digits[0] - '0') + if digits.size == 2 { digits[1] - '0' } else { 0 }
  }

  proof only_digits_are_left(whole)
  units = whole.replace(",", "").parse_digits(10) else fail AmountError.too_large
  units.checked_mul(100)?.checked_add(cents) else fail AmountError.too_large
}

fn is_whole_number(text: Str) -> Bool {
  claim result == has_usual_commas(text)

  (first, rest) = text.cut(',')
  groups = rest else return is_digits(first)
  is_digits(first)
    and first.size <= 3
    and not first.starts_with("0")
    and groups.split(',').all(group => is_digits(group) and group.size == 3)
}

fn is_digits(text: Str) -> Bool {
  claim result == are_digits(text)

  not text.is_empty() and text.bytes.all(byte => byte.is_digit())
}

// An amount as the report writes it.
pub spec fn shown(cents: Int) -> [u8] {
  sign = if cents < 0 { "-" } else { "" }
  size = max(cents, -cents)
  sign.bytes + decimal_with_commas(size / 100) + ".".bytes + zero_padded(size % 100, 2)
}

pub fn show(cents: Int) -> Text {
  claim result == shown(cents)

  sign = if cents < 0 { "-" } else { "" }
  "{sign}{(cents / 100).abs().with_commas()}.{(cents % 100).abs().zero_pad(2)}"
}
