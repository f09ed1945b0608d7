import ./samples { Sketch, book_of, tangled_book }

fn has_shares(solution: Solution, fractions: [(Int, Int)]) -> Bool {
  shares = solution.shares
  every party, (top, bottom) in fractions {
    shares.numerators[party].mul_int(bottom) == shares.denominator.mul_int(top)
  }
}

test "a shortfall spreads down a chain, one party in each round" {
  solution = solve(book_of([40, 10, 10, 0], [(0, 1, 100), (1, 2, 100), (2, 3, 100)]))
  expect has_shares(solution, [(2, 5), (1, 2), (3, 5), (1, 1)])
  expect solution.rounds == [1, 2, 3, none]
}

test "payments that feed back round a circle are solved exactly" {
  // With shares a and b, 200a = 50 + 100b and 100b = 100a.
  solution = solve(book_of([50, 0, 0], [(0, 1, 100), (0, 2, 100), (1, 0, 100)]))
  expect has_shares(solution, [(1, 2), (1, 2), (1, 1)])
  expect solution.rounds == [1, 2, none]
}

test "a circle with no cash pays as much as it can" {
  even = solve(book_of([0, 0, 0], [(0, 1, 9), (1, 2, 9), (2, 0, 9)]))
  expect has_shares(even, [(1, 1), (1, 1), (1, 1)])

  uneven = solve(book_of([0, 0, 0], [(0, 1, 9), (1, 2, 6), (2, 0, 3)]))
  expect has_shares(uneven, [(1, 3), (1, 2), (1, 1)])
}

test "the smallest leak drains a circle with no cash" {
  huge = 1_000_000_000_000_000_000
  solution = solve(book_of([0, 0, 0], [(0, 1, huge), (1, 0, huge), (1, 2, 1)]))
  expect has_shares(solution, [(0, 1), (0, 1), (1, 1)])
}

test "an empty book has nobody short" { expect solve(book_of([], [])).rounds.is_empty() }

test "the solution of a small book follows the rules" (sketch: Sketch) {
  book = sketch.book()
  expect solve(book).shares.is_clearing(book)
}

test "the solution of a tangled book follows the rules" (seed: u64) {
  book = tangled_book(seed, 12, 5_000_000)
  expect solve(book).shares.is_clearing(book)
}
