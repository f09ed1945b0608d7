import ./samples { book_of, shares_of }

test "a circle that could pay more is rejected, though it follows the other rules" {
  // A debt of nothing is no way out of the circle.
  book = book_of([0, 0, 0], [(0, 1, 10), (1, 0, 5), (1, 2, 0)])
  for (numerators, is_best) in [([0, 0, 4], false), ([1, 2, 4], false), ([2, 4, 4], true)] {
    shares = shares_of(numerators, 4)
    expect shares.is_clearing(book)
    expect is_greatest(book, shares) == is_best
  }
}
