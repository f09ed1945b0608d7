// What can be wrong with a line of the planner's file.
import ./money

pub type Problem =
  | not_utf8
  | control_character
  | unusual_line_break
  | unspaced_comment
  | not_a_statement
  | missing_amount(Text)
  | bad_amount(Text)
  | too_much_money
  | second_cash_line(Text)
  | unknown_party(Text)
  | owes_itself(Text)

pub fn Problem.message(self) -> Text {
  match self {
    :not_utf8 => "this isn't UTF-8 text"
    :control_character => "this has a control character in it"
    :unusual_line_break => "this has an unusual line break in it. Replace it with an ordinary one"
    :unspaced_comment => "a comment needs a space after the #, "
      + "and a name can only begin with # if a digit comes next"
    :not_a_statement => "expected \"NAME has AMOUNT\" or \"NAME owes NAME AMOUNT\""
    :missing_amount(name) => "{name} is a party's name, so the amount may be missing"
    :bad_amount(word) => "expected an amount such as 1250 or 1,250.50, but found \"{word}\""
    :too_much_money => "the amounts add up to more than {money.show(Int.max_value())}"
    :second_cash_line(name) => "an earlier line already says what {name} has"
    :unknown_party(name) => "no line says what {name} has. Check the name, or add \"{name} has 0\""
    :owes_itself(name) => "{name} can't owe itself"
  }
}
