// Which names are the same party, and how they sort. src/spelling.tests tries every character.
import server/scenarios
import ../main { expect_mistake, printed, table_in, whole_output }

with scenarios

test "a curly apostrophe doesn't split a vendor in two" {
  // The Planner's debt has the curly one, and the money still reaches the Grower.
  input = """
    Planner has 3,000
    Maria's Flowers has 0
    Grower has 0
    Planner owes Maria’s Flowers 3,000
    Maria's Flowers owes Grower 2,000
    """
  output = printed("-", input)
  expect table_in(output, "Payments") == """
    Payments
      From             To                   Owed      Paid  Unpaid
      Maria's Flowers  Grower           2,000.00  2,000.00    0.00
      Planner          Maria's Flowers  3,000.00  3,000.00    0.00
    """
  expect output == whole_output("curly-apostrophe")
  expect_mistake(
    "{input}\nMaria’s Flowers has 0\n",
    "line 6: an earlier line already says what Maria’s Flowers has",
  )
}

test "names are matched and sorted by plain marks, and shown as they're spelled" {
  // O’Hara comes before Oak, as O'Hara would. Each name is shown as in its has line.
  input = """
    O’Hara has 100
    Oak has 0
    DJ “Mo” has 0
    Rent–All has 0
    O'Hara owes Oak 150
    OʼHara owes dj "mo" 30
    O‘Hara owes Rent-All 20
    Rent‑All owes Oak 15
    """
  output = printed("-", input)
  expect table_in(output, "Payments") == """
    Payments
      From      To          Owed   Paid  Unpaid
      O’Hara    DJ “Mo”    30.00  15.00   15.00
      O’Hara    Oak       150.00  75.00   75.00
      O’Hara    Rent–All   20.00  10.00   10.00
      Rent–All  Oak        15.00  10.00    5.00
    """
  expect output == whole_output("plain-marks")
}

test "a Turkish name in capitals doesn't split a vendor in two" {
  // The Planner's debt is to YILDIZ, and the money still reaches the Grower.
  input = """
    Planner has 3,000
    Yıldız Catering has 0
    Grower has 0
    Planner owes YILDIZ CATERING 3,000
    Yıldız Catering owes Grower 2,000
    """
  output = printed("-", input)
  expect table_in(output, "Payments") == """
    Payments
      From             To                   Owed      Paid  Unpaid
      Planner          Yıldız Catering  3,000.00  3,000.00    0.00
      Yıldız Catering  Grower           2,000.00  2,000.00    0.00
    """
  expect output == whole_output("turkish-capitals")
  expect_mistake(
    "{input}\nYILDIZ CATERING has 0\n",
    "line 6: an earlier line already says what YILDIZ CATERING has",
  )
}

test "Turkish and Greek capitals match and sort as small letters, but Rene isn't René" {
  // İpek has every debt, however it's typed, and sorts before Ivy. Rene and René have a row each.
  input = """
    İpek has 500
    Ian has 0
    Ivy has 0
    Γιώργος has 0
    Μάιος has 0
    René has 0
    Rene has 0
    İPEK owes ivy 100
    ipek owes IAN 200
    IPEK owes ΓΙΩΡΓΟΣ 300
    İpek owes ΜΑΪΟΣ 250
    İpek owes RENÉ 90
    İpek owes RENE 60
    Ivy owes ipek 0
    """
  output = printed("--for ipek -", input)
  expect table_in(output, "Payments") == """
    Payments
      From  To         Owed    Paid  Unpaid
      İpek  Ian      200.00  100.00  100.00
      İpek  Ivy      100.00   50.00   50.00
      İpek  Rene      60.00   30.00   30.00
      İpek  René      90.00   45.00   45.00
      İpek  Γιώργος  300.00  150.00  150.00
      İpek  Μάιος    250.00  125.00  125.00
      Ivy   İpek       0.00    0.00    0.00
    """
  expect output == whole_output("turkish-and-greek")
}

test "the older Greek accents count" {
  expect_mistake(
    "Ann has 500\nἈθηνᾶ has 0\nAnn owes ΑΘΗΝΑ 100\n",
    "line 3: no line says what ΑΘΗΝΑ has. Check the name, or add \"ΑΘΗΝΑ has 0\"",
  )
}

test "Weiß and Weiss are one party" {
  // Only Weiß has a has line, so the debts to WEISS and Weiss would otherwise be refused.
  input = """
    Planner has 600
    Caterer has 0
    Baker has 0
    Weiß has 0
    Planner owes Caterer 1,000
    Caterer owes Baker 500
    Caterer owes WEISS 300
    Baker owes Weiss 100
    """
  output = printed("--for Baker -", input)
  expect table_in(output, "Payments") == """
    Payments
      From     To       Owed    Paid  Unpaid
      Baker    Weiß   100.00  100.00    0.00
      Caterer  Baker  500.00  375.00  125.00
    """
  expect output == whole_output("weiss")
}

test "--for matches a name as the file does" {
  input = """
    Planner has 3,000
    Maria's Flowers has 0
    Grower has 0
    Sponsor has 90,000
    Sponsor owes Planner 25,000
    Planner owes Maria's Flowers 4,000
    Maria's Flowers owes Grower 2,000
    """
  name = each("MARIA’S  flowers", " maria's\u{a0}\u{200b}\tFlo\u{ad}wers ")
  output = printed("--transfers --for \"{name}\" -", input)
  expect output.starts_with("Settlement for Maria's Flowers\n")
  expect output == whole_output("for-marias-flowers")
}

test "the last --for counts, and a # is part of its name" {
  input = """
    Ann has 300
    Suite has 0
    Suite #B has 0
    Ann owes Suite 200
    Ann owes Suite #B 400
    """
  output = printed("--for Ann --for 'suite #b' -", input)
  expect output.starts_with("Settlement for Suite #B\n")
  expect output == whole_output("for-suite-b")
}
