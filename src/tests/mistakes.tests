// Files that are refused. src/reader.tests has more lines, and test/errors.sh more messages.
import server/scenarios
import ../main { expect_failure, expect_mistake }

with scenarios

test "a mistake is reported, and no settlement is printed" {
  expect_mistake(
    "Ann has 5\nAnn owes Bo 3\n",
    "line 2: no line says what Bo has. Check the name, or add \"Bo has 0\"",
  )
}

test "a file with no parties is refused" {
  expect_mistake("# To do\n", "the file names no parties")
}

test "a line that's commented out without a space is refused" {
  input = """
    Planner has 0
    Band has 0
    #Sponsor has 5,000
    #Sponsor owes Planner 5,000
    Planner owes Band 4,000
    """
  expect_mistake(
    input,
    "line 3: a comment needs a space after the #, "
      + "and a name can only begin with # if a digit comes next",
  )
}

test "a forgotten amount is refused, and doesn't become someone else's debt" {
  (input, line) = each(
    ("Ann has 500\nStudio has 0\nStudio 54 has 0\nAnn owes Studio 54\n", 4),
    ("Ann has 500\nStudio has 0\nAnn owes studio  54  # the photos\nStudio 54 has 0\n", 3),
    ("Ann has 500\nStudio 54 has 0\nAnn owes Studio 54\n", 3),
  )
  expect_mistake(input, "line {line}: Studio 54 is a party's name, so the amount may be missing")
}

test "--for a name that's no party's is refused, after any mistake in the file" {
  name = each("Zelda", "An", "Ann # B", "")
  arguments = "--for '{name}' -"
  unknown = "the file has no party called \"{name}\""
  expect_failure(arguments, "Ann has 5\nBo has 0\nAnn owes Bo 10\n", 2, unknown)
  expect_failure(arguments, "Ann has 5\nAnn owes Ann 1\n", 1, "line 2: Ann can't owe itself")
  expect_failure(arguments, "", 1, "the file names no parties")

  bad_amount = "line 3: expected an amount such as 1250 or 1,250.50, but found \"12,50\""
  expect_failure(arguments, "Ann has 500\nBo has 0\nAnn owes Bo 12,50\n", 1, bad_amount)
}
