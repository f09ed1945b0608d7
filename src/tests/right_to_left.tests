// The marks around Hebrew and Arabic names. The outputs are written out here, since the marks
// couldn't be seen in a file of their own.
import server/scenarios
import ../main { expect_failure, expect_mistake, printed }

with scenarios

// These names are kept out of the tables below, which an editor would show in the wrong order.
const david = "דוד"
const ronit = "רונית"
const liat = "ליאת"
const omar = "عمر"
const layla = "ليلى"
const hall = "Hall ٣"

fn marked(name: Str) -> Text { "\u{200e}{name}\u{200e}" }

test "a Hebrew name is shown between left-to-right marks" {
  input = """
    {david} has 500
    {ronit} has 0
    {david} owes {ronit} 700
    """
  expected = """
    Proposed settlement
    Of 700.00 owed, 500.00 is paid and 200.00 is not.

    Payments
      From  To       Owed    Paid  Unpaid
      {marked(david)}   {marked(ronit)}  700.00  500.00  200.00

    Parties
      Party    Cash  Receives    Pays      Net   Keeps
      {marked(david)}    500.00      0.00  500.00  -500.00    0.00
      {marked(ronit)}    0.00    500.00    0.00   500.00  500.00

    Short on their own (even if everyone paid them in full)
      Party    Owes  Share paid  Unpaid  Own gap
      {marked(david)}    700.00      71.42%  200.00   200.00

    Dragged down by others (short only because they aren't paid in full)
      None.

    Offsets (these count as paid, and no money moves)
      None.

    Transfers (finish each step before the next)
      Step  From  To     Amount
         1  {marked(david)}   {marked(ronit)}  500.00

    """
  expect printed("--transfers -", input) == expected
}

test "a name can be pasted with its marks, and each name under Underpaid by has its own" {
  input = """
    Ann has 0
    {omar} has 100
    {liat} has 200
    {hall} has 0
    {omar} owes Ann 400
    {marked(liat)} owes Ann 400
    Ann owes {marked(hall)} 600
    """
  expected = """
    Proposed settlement
    Of 1,400.00 owed, 600.00 is paid and 800.00 is not.

    Payments
      From  To        Owed    Paid  Unpaid
      Ann   {marked(hall)}  600.00  300.00  300.00
      {marked(liat)}  Ann     400.00  200.00  200.00
      {marked(omar)}   Ann     400.00  100.00  300.00

    Parties
      Party     Cash  Receives    Pays      Net   Keeps
      Ann       0.00    300.00  300.00     0.00    0.00
      {marked(hall)}    0.00    300.00    0.00   300.00  300.00
      {marked(liat)}    200.00      0.00  200.00  -200.00    0.00
      {marked(omar)}     100.00      0.00  100.00  -100.00    0.00

    Short on their own (even if everyone paid them in full)
      Party    Owes  Share paid  Unpaid  Own gap
      {marked(liat)}   400.00      50.00%  200.00   200.00
      {marked(omar)}    400.00      25.00%  300.00   300.00

    Dragged down by others (short only because they aren't paid in full)
      Party    Owes  Share paid  Unpaid  Round  Underpaid by
      Ann    600.00      50.00%  300.00      2  {marked(liat)}, {marked(omar)}

    Exact shares (everyone else pays in full)
      Party  Fraction of each claim
      Ann    1/2
      {marked(liat)}   1/2
      {marked(omar)}    1/4

    """
  expect printed("--exact -", input) == expected
}

test "a copy's title and reasons have marks, and so may the name after --for" {
  input = """
    {layla} has 0
    Band has 0
    {david} has 0
    Planner has 300
    Planner owes Band 400
    Planner owes {david} 200
    Band owes {layla} 400
    {david} owes {layla} 1,000
    {layla} owes {david} 800
    {layla} owes Hall 800
    Hall has 0
    """
  expected = """
    Settlement for {marked(layla)}

    Payments
      From  To        Owed    Paid  Unpaid
      Band  {marked(layla)}    400.00  200.00  200.00
      {marked(david)}   {marked(layla)}  1,000.00  400.00  600.00
      {marked(layla)}  Hall    800.00  300.00  500.00
      {marked(layla)}  {marked(david)}     800.00  300.00  500.00

    Parties
      Party  Cash  Receives    Pays   Net  Keeps
      {marked(layla)}   0.00    600.00  600.00  0.00   0.00

    Offsets (these count as paid, and no money moves)
      From  To      Paid  Offset    Sent
      {marked(david)}   {marked(layla)}  400.00  300.00  100.00
      {marked(layla)}  {marked(david)}   300.00  300.00    0.00

    Transfers (finish each step before the next)
      Step  From  To    Amount
         2  Band  {marked(layla)}  200.00
         2  {marked(david)}   {marked(layla)}  100.00
         3  {marked(layla)}  Hall  300.00

    Short parties that owe you
      Party  Share paid  Reason
      Band       50.00%  underpaid by others
      {marked(david)}        40.00%  underpaid by {marked(layla)} and others

    """
  expect printed("--for {marked(layla)} -", input) == expected
}

test "the marks that a has line was pasted with aren't shown" {
  name = each(ronit, "Bo", "{ronit} Cakes")
  debt = "Ann has 5\nAnn owes {name} 7\n"
  pasted = name.words().map(word => marked(word)).join(" ")
  expect printed("-", "{debt}{pasted} has 0") == printed("-", "{debt}{name} has 0")
}

test "an error message has no marks, and other direction marks are still refused" {
  (line, message) = each(
    ("Ann owes {ronit}\u{200f} 700", "this has a control character in it"),
    ("{marked(ronit)} has 1", "an earlier line already says what {ronit} has"),
    ("{marked(ronit)} owes {ronit} 1", "{ronit} can't owe itself"),
    ("Ann owes {marked(ronit)}", "{ronit} is a party's name, so the amount may be missing"),
    (
      "Ann owes {marked(david)} 1",
      "no line says what {david} has. Check the name, or add \"{david} has 0\"",
    ),
    (
      "Ann owes 5 {marked(ronit)}",
      "expected an amount such as 1250 or 1,250.50, but found \"{ronit}\"",
    ),
  )
  cash = "Ann has 500\n{marked(ronit)} has 0\n"
  expect_mistake("{cash}{line}\n", "line 3: {message}")
  expect_failure("--for {marked(david)} -", cash, 2, "the file has no party called \"{david}\"")
}
