// Which words of a line are a comment, a name or an amount.
import server/scenarios
import ../main { printed, table_in, whole_output }

with scenarios

test "a # can still begin a comment, or be part of a name" {
  // #1 Catering and Suite #B are parties, and 1 Catering and Sponsor aren't.
  input = """
    Ann has 500
    #1 Catering has 0
    Suite #B has 0
    # 1 Catering has 5
    # Sponsor has 5,000
    Ann owes #1 Catering 400
    Ann owes Suite #B 600
    """
  output = printed("-", input)
  expect table_in(output, "Parties") == """
    Parties
      Party          Cash  Receives    Pays      Net   Keeps
      #1 Catering    0.00    200.00    0.00   200.00  200.00
      Ann          500.00      0.00  500.00  -500.00    0.00
      Suite #B       0.00    300.00    0.00   300.00  300.00
    """
  expect output == whole_output("hash-in-names")
}

test "any mark but a plain # is part of a name, and its line still pays" {
  name = each("//Sponsor", "// Sponsor", "; Sponsor", "＃ Sponsor")
  output = printed("-", "Planner has 0\n{name} has 5,000\n{name} owes Planner 5,000\n")
  expect output.contains("Of 5,000.00 owed, 5,000.00 is paid") and output.contains("  {name}  ")
}

test "a debt of 54 to Studio can be written 54.00" {
  // Studio is owed the 54.00 and the 6, and Studio 54 the 100.
  input = """
    Ann has 500
    Studio has 0
    Studio 54 has 0
    Ann owes Studio 54.00
    Ann owes Studio 54 100
    Ann owes Studio 6
    """
  output = printed("-", input)
  expect table_in(output, "Payments") == """
    Payments
      From  To           Owed    Paid  Unpaid
      Ann   Studio      60.00   60.00    0.00
      Ann   Studio 54  100.00  100.00    0.00
    """
  expect output == whole_output("studio-54")
}

test "a space never separates thousands" {
  // Ann owes 500 to Hall 2, and nothing to Hall.
  input = """
    Ann has 0
    Hall has 0
    Hall 2 has 0
    //Sponsor has 400
    //Sponsor owes Ann 400
    Ann owes Hall 2 500
    """
  output = printed("-", input)
  expect table_in(output, "Payments") == """
    Payments
      From       To        Owed    Paid  Unpaid
      //Sponsor  Ann     400.00  400.00    0.00
      Ann        Hall 2  500.00  400.00  100.00
    """
  expect output == whole_output("hall-2")
}

// The file is as Notepad may save it, with a byte-order mark and CR LF.
const with_a_note = "\u{feff}Ann has 500\r\nBo has 0\r\n"
  + "Ann owes Bo 350\r\nAnn owes Bo 350\r\nAnn now has 700\r\n"

test "a debt that's pasted twice is owed twice" {
  expect table_in(printed("-", with_a_note), "Payments") == """
    Payments
      From  To    Owed    Paid  Unpaid
      Ann   Bo  700.00  500.00  200.00
    """
}

test "a note that reads like a has line makes a party" {
  output = printed("-", with_a_note)
  expect table_in(output, "Parties") == """
    Parties
      Party      Cash  Receives    Pays      Net   Keeps
      Ann      500.00      0.00  500.00  -500.00    0.00
      Ann now  700.00      0.00    0.00     0.00  700.00
      Bo         0.00    500.00    0.00   500.00  500.00
    """
  expect output == whole_output("with-a-note")
}
