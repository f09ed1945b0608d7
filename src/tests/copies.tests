// The copy that --for prints for one party.
import server/scenarios
import ../main { printed, table_in, whole_output }

const eleven: Str = embed "../../examples/eleven.txt"
const eleven_caterer: Str = embed "../../examples/eleven-caterer.out"
const eleven_band: Str = embed "../../examples/eleven-band.out"
const eleven_planner: Str = embed "../../examples/eleven-planner.out"
const eleven_florist: Str = embed "../../examples/eleven-florist.out"

with scenarios

test "--for prints one party's copy, and --transfers beside it changes nothing" {
  arguments = each("--for caterer -", "--transfers --for caterer -")
  expect printed(arguments, eleven) == eleven_caterer
}

test "a name that looks like a figure, a step or an option gets only its own rows" {
  name = each("1", "5.00", "-x")
  output = printed("--for {name} -", "Ann has 5\nBo has 0\nAnn owes Bo 5\n{name} has 0\n")
  expect output.starts_with("Settlement for {name}\n")
  expect output.count("None.") == 4 and not output.contains("Ann") and not output.contains("Bo")
}

test "a copy says why its party is paid less" {
  (arguments, expected) = each(
    ("--for Band -", eleven_band),
    ("--for planner -", eleven_planner),
    ("--transfers --for Florist -", eleven_florist),
  )
  expect printed(arguments, eleven) == expected
}

test "a debtor that pays in full or owes 0 has no row, and nor has the party" {
  // Venue pays in full, and Usher is short but owes Linens 0.
  input = """
    Linens has 50
    Venue has 5,000
    Tent Hire has 300
    Caterer has 1,000
    DJ has 0
    Usher has 10
    Venue owes Linens 400
    Tent Hire owes Linens 900
    Caterer owes Linens 1,200
    Caterer owes Usher 1,800
    DJ owes Linens 75.50
    Usher owes Linens 0
    Usher owes Venue 2,500
    """
  output = printed("--for Linens -", input)
  expect table_in(output, "Short parties that owe you") == """
    Short parties that owe you
      Party      Share paid  Reason
      Caterer        33.33%  short on its own
      DJ              0.00%  short on its own
      Tent Hire      33.33%  short on its own
    """
  expect output == whole_output("for-linens")

  // Caterer is short itself, and nobody owes it.
  caterer = printed("--for Caterer -", input)
  expect caterer.ends_with("Short parties that owe you\n  None.\n")
  expect caterer == whole_output("for-caterer")
}

test "a copy has its debtors in the order of Payments, with the report's shares" {
  // The whole report lists Venue before Florist, since Venue is short on its own.
  input = """
    Planner has 1,000
    Florist has 0
    Venue has 200
    Band has 0
    Planner owes Florist 2,000
    Planner owes Band 2,000
    Florist owes Planner 1,500
    Venue owes Planner 800
    """
  output = printed("--for Planner -", input)
  expect table_in(output, "Short parties that owe you") == """
    Short parties that owe you
      Party    Share paid  Reason
      Florist      80.00%  underpaid by Planner
      Venue        25.00%  short on its own
    """
  expect output == whole_output("for-planner")
  expect printed("--transfers -", input) == whole_output("for-planner-whole-report")
}

test "a debtor that's short by less than a cent has a row in a copy" {
  // Ann's payment rounds up to all that she owes.
  input = """
    Planner has 299.99
    Ann has 0
    Bo has 0
    Planner owes Ann 100
    Planner owes Bo 300
    Ann owes Planner 100
    """
  output = printed("--for Planner -", input)
  expect table_in(output, "Short parties that owe you") == """
    Short parties that owe you
      Party  Share paid  Reason
      Ann        99.99%  underpaid by Planner
    """
  expect output == whole_output("short-by-less-than-a-cent")
}

test "a copy doesn't say which other party underpaid a debtor" {
  ending = """

    Short parties that owe you
      Party    Share paid  Reason
      Caterer      76.82%  underpaid by others

    """
  output = printed("--for Baker -", eleven)
  expect output.ends_with(ending) and not output.contains("Planner")
}

test "a copy says others, even if just one party underpaid a debtor" {
  input = """
    Planner has 600
    Caterer has 0
    Baker has 0
    Mill has 0
    Planner owes Caterer 1,000
    Caterer owes Baker 500
    Caterer owes Mill 300
    Baker owes Mill 100
    """
  expect table_in(printed("--for Baker -", input), "Short parties that owe you") == """
    Short parties that owe you
      Party    Share paid  Reason
      Caterer      75.00%  underpaid by others
    """
}

test "a copy names its own party among those who underpaid a debtor, and nobody else" {
  // Ann underpays Bo, Cy and Ed. Di, whom Ann's copy names anyway, underpays Bo and Flo. Zed
  // underpays Flo, and owes Cy nothing.
  input = """
    Ann has 0
    Bo has 0
    Cy has 0
    Di has 30
    Ed has 0
    Flo has 0
    Zed has 0
    Ann owes Bo 100
    Ann owes Cy 100
    Ann owes Ed 100
    Bo owes Ann 150
    Cy owes Ann 100
    Di owes Ann 100
    Di owes Bo 100
    Di owes Flo 100
    Flo owes Ann 200
    Zed owes Cy 0
    Zed owes Flo 100
    """
  ending = """

    Short parties that owe you
      Party  Share paid  Reason
      Bo         26.66%  underpaid by Ann and others
      Cy         30.00%  underpaid by Ann
      Di         10.00%  short on its own
      Flo         5.00%  underpaid by others

    """
  output = printed("--for Ann -", input)
  expect output.ends_with(ending) and not output.contains("Zed")
}
