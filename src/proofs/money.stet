// A whole number can only fail to be read by being too large.
part of money

spec fn has_only_digits_and_commas(text: [u8]) -> Bool {
  every byte in text { '0' <= byte <= '9' or byte == ',' }
}

proof fn only_digits_are_left(whole: [u8]) {
  require has_usual_commas(whole)
  claim are_digits(whole.replace(",", ""))

  if whole.cut(',').1 is some(groups) { groups_are_digits(groups) }
}

proof fn groups_are_digits(groups: [u8]) {
  require every group in groups.parts(',') { are_digits(group) }
  claim has_only_digits_and_commas(groups)
  decreases groups.size

  end = groups.find_or_end(',')
  if end < groups.size { groups_are_digits(groups[end + 1..]) }
}
