// Amounts as people write them, such as 1,250.50.
import ./book { Cents }

type Money = Decimal(2)

pub type AmountError = malformed | too_large

// Commas have to be in their usual places, and there may be at most two decimals, so that a
// European 1.200 or 12,50 is refused and not misread.
pub fn parse(text: Str) -> Cents {
  (whole, decimals) = text.cut('.')
  if not is_whole_number(whole) { fail AmountError.malformed }
  if decimals is some(digits) and not (is_digits(digits) and digits.size <= 2) {
    fail AmountError.malformed
  }

  amount = Money.read(text.replace(",", "")) else fail AmountError.too_large
  amount.units
}

fn is_whole_number(text: Str) -> Bool {
  (first, rest) = text.cut(',')
  groups = rest else return is_digits(first)
  is_digits(first)
    and first.size <= 3
    and not first.starts_with("0")
    and groups.split(',').all(group => is_digits(group) and group.size == 3)
}

fn is_digits(text: Str) -> Bool {
  not text.is_empty() and text.bytes.all(byte => byte.is_digit())
}

pub fn show(cents: Int) -> Text { Money.units(cents).text().with_commas() }
