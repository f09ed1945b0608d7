// Who pays what, and who is called short.
import server/scenarios
import ../main { printed, table_in, whole_output }

with scenarios

test "a circle with no cash is paid in full, and nobody is short" {
  input = "Ann has 0\nBo has 0\nAnn owes Bo 100\nBo owes Ann 100\n"
  output = printed("-", input)
  expect table_in(output, "Payments") == """
    Payments
      From  To     Owed    Paid  Unpaid
      Ann   Bo   100.00  100.00    0.00
      Bo    Ann  100.00  100.00    0.00
    """
  expect output == whole_output("circle-with-no-cash")
}

test "one cent that's owed outside a circle with no cash leaves nothing paid" {
  input = "Ann has 0\nBo has 0\nCy has 0\nAnn owes Bo 5,000\nBo owes Ann 5,000\n"
  expect printed("-", input).contains("Of 10,000.00 owed, 10,000.00 is paid")
  expect printed("-", "{input}Ann owes Cy 0.01\n").contains("Of 10,000.01 owed, 0.00 is paid")
  expect printed("--exact -", "{input}Ann owes Cy 0.01\n") == whole_output("circle-with-one-cent")
}

test "a party that's short by less than a cent is still listed, below 100%" {
  // Bo gets 999.996 of the 1,000 that it owes, which is rounded up.
  input = """
    Ann has 2,499.99
    Bo has 0
    Cy has 0
    Ann owes Bo 1,000
    Ann owes Cy 1,500
    Bo owes Cy 1,000
    Cy owes Bo 0
    """
  expect printed("-", input).ends_with("  Bo     1,000.00      99.99%    0.00      2  Ann\n")
}

test "a shortfall drags down one more party in each round" {
  input = """
    Planner has 1,000
    Venue has 0
    Band has 0
    DJ has 0
    Planner owes Band 300
    Planner owes DJ 900
    Planner owes Venue 1,100
    Venue owes Band 1,000
    Band owes DJ 1,100
    """
  output = printed("--exact -", input)
  expect table_in(output, "Dragged down") == """
    Dragged down by others (short only because they aren't paid in full)
      Party      Owes  Share paid  Unpaid  Round  Underpaid by
      Venue  1,000.00      47.82%  521.74      2  Planner
      Band   1,100.00      55.33%  491.30      3  Planner, Venue
    """
  expect output == whole_output("three-rounds")
}

test "--exact adds each short party's share in lowest terms" {
  input = "Ann has 1\nBo has 0\nCy has 0\nDi has 0\nAnn owes Bo 3\nBo owes Cy 2.50\nDi owes Cy 1\n"
  shares = """

    Exact shares (everyone else pays in full)
      Party  Fraction of each claim
      Ann    1/3
      Bo     2/5
      Di     0/1

    """
  expect printed("--exact -", input) == printed("-", input) + shares
}
