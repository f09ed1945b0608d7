// The offsets and steps of --transfers.
import server/scenarios
import ../main { printed, table_in, whole_output }

const eleven: Str = embed "../../examples/eleven.txt"
const eleven_transfers: Str = embed "../../examples/eleven-transfers.out"

with scenarios

test "a wedding of 11 parties takes 11 transfers, whatever the order of its lines" {
  input = each(Text(eleven), eleven.lines().reversed().join("\n"))
  expect printed("--transfers -", input) == eleven_transfers
}

test "the offsets leave the least to send" {
  // Offsetting the two debts between Ann and Bo would leave 200 to send.
  input = """
    Ann has 100
    Bo has 100
    Cy has 0
    Ann owes Bo 100
    Bo owes Ann 100
    Bo owes Cy 100
    Cy owes Ann 100
    """
  output = printed("--transfers -", input)
  expect table_in(output, "Offsets") == """
    Offsets (these count as paid, and no money moves)
      From  To     Paid  Offset  Sent
      Ann   Bo   100.00  100.00  0.00
      Bo    Cy   100.00  100.00  0.00
      Cy    Ann  100.00  100.00  0.00
    """
  expect table_in(output, "Transfers") == """
    Transfers (finish each step before the next)
      Step  From  To   Amount
         1  Bo    Ann  100.00
    """
  expect output == whole_output("least-to-send")
}

test "a circle with no cash needs no transfers" {
  input = """
    Ann has 0
    Bo has 0
    Cy has 0
    Ann owes Bo 100
    Bo owes Cy 100
    Cy owes Ann 100
    Ann owes Cy 0
    """
  output = printed("--transfers -", input)
  expect table_in(output, "Offsets") == """
    Offsets (these count as paid, and no money moves)
      From  To     Paid  Offset  Sent
      Ann   Bo   100.00  100.00  0.00
      Bo    Cy   100.00  100.00  0.00
      Cy    Ann  100.00  100.00  0.00
    """
  expect table_in(output, "Transfers") == """
    Transfers (finish each step before the next)
      None.
    """
  expect output == whole_output("no-transfers")
}

test "the transfers come after the exact shares, and those who have the cash go first" {
  // Bo has enough without Ann's money. Cy has to wait for it, and Dee for Cy's.
  input = """
    Ann has 100
    Bo has 50
    Cy has 5
    Dee has 0
    Ed has 0
    Ann owes Bo 100
    Ann owes Cy 200
    Bo owes Ed 50
    Cy owes Dee 40
    Cy owes Ed 30
    Dee owes Ed 60
    """
  output = printed("--exact --transfers -", input)
  expect table_in(output, "Transfers") == """
    Transfers (finish each step before the next)
      Step  From  To   Amount
         1  Ann   Bo    33.33
         1  Ann   Cy    66.67
         1  Bo    Ed    50.00
         2  Cy    Dee   40.00
         2  Cy    Ed    30.00
         3  Dee   Ed    40.00
    """
  expect output.contains("  Dee    2/3\n\nOffsets")
  expect output == whole_output("three-steps")
}
