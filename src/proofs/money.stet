// A whole number can only fail to be read by being too large.
part of money

spec fn has_only_digits_and_commas(text: [u8]) -> Bool {
  every byte in text { '0' <= byte <= '9' or byte == ',' }
}

proof fn only_digits_are_left(whole: [u8]) {
  require has_usual_commas(whole)
  claim are_digits(whole.replace(",", ""))

  if whole.cut(',').1 is some(groups) { groups_are_digits(groups) }
  prove has_only_digits_and_commas(whole)
  commas_are_removed(whole)
}

proof fn groups_are_digits(groups: [u8]) {
  require every group in groups.parts(',') { are_digits(group) }
  claim has_only_digits_and_commas(groups)
  decreases groups.size

  end = groups.find_or_end(',')
  prove are_digits(groups.parts(',')[0])
  if end < groups.size {
    prove groups.parts(',')[1..] == groups[end + 1..].parts(',')
    groups_are_digits(groups[end + 1..])
  }
}

proof fn commas_are_removed(text: [u8]) {
  require has_only_digits_and_commas(text)
  claim every byte in text.replace(",", "") { '0' <= byte <= '9' }
  claim if text.size > 0 and text[0] != ',' { text.replace(",", "").size > 0 }
  decreases text.size

  if text.find_bytes(",") is some(at) { commas_are_removed(text[at + 1..]) }
}
