// What elimination works out, in terms of determinants. `short` is the parties that have been
// eliminated, in order.
part of solver

spec fn columns_of(book: Book, short: [Int]) -> [Bool] {
  range_list(0, book.parties.size + 1).map(column => short.has(column))
}

// The determinant of the short parties' equations.
spec fn determinant_of(book: Book, short: [Int]) -> Int {
  opaque

  decreases (short.size, 0)

  last = short.last() else return 1
  minor(book, short[..short.size - 1], last, last)
}

// A party's coefficient once the short parties are eliminated, times their determinant.
spec fn minor(book: Book, short: [Int], party: Int, column: Int) -> Int {
  opaque

  decreases (short.size, 2)

  if short.has(column) { 0 } else { keeps(book, party, cramer(book, short, column)) }
}

// The point at which the short parties keep nothing, `column` holds their determinant, and every
// other column is 0.
spec fn cramer(book: Book, short: [Int], column: Int) -> [Int] {
  opaque

  decreases (short.size, 1)

  if not 0 <= column <= book.parties.size { return [] }
  point = cofactors(book, short, columns_of(book, short).with_item_at(column, true))
  blend(if item(point, column) == determinant_of(book, short) { 1 } else { -1 }, point, 0, point)
}

spec fn blend(a: Int, first: [Int], b: Int, second: [Int]) -> [Int] {
  opaque

  claim result.size == first.size

  range_list(0, first.size).map(at => a * item(first, at) + b * item(second, at))
}

proof fn blend_is_linear(book: Book, a: Int, first: [Int], b: Int, second: [Int]) {
  require first.size == second.size

  spec mixed = blend(a, first, b, second)
  claim every at in 0..first.size {
    item(mixed, at) == a * item(first, at) + b * item(second, at)
  }

  claim every party in 0..book.parties.size {
    keeps(book, party, mixed) == a * keeps(book, party, first) + b * keeps(book, party, second)
  } by {
    spec columns = range_list(0, first.size)
    sum_of_blend(
      columns,
      a,
      at => coefficient(book, party, at) * item(first, at),
      b,
      at => coefficient(book, party, at) * item(second, at),
      at => coefficient(book, party, at) * item(mixed, at),
    )
  }
}

proof fn sum_of_blend(
  xs: [Int],
  a: Int,
  f: fn(Int) -> Int,
  b: Int,
  g: fn(Int) -> Int,
  mixed: fn(Int) -> Int,
) {
  require every x in xs { mixed(x) == a * f(x) + b * g(x) }
  claim xs.sum(mixed) == a * xs.sum(f) + b * xs.sum(g)
  decreases xs.size

  if xs.size > 0 { sum_of_blend(xs[..xs.size - 1], a, f, b, g, mixed) }
}

// Each party was added once, when it couldn't pay, and its pivot was positive.
spec fn is_elimination(book: Book, short: [Int]) -> Bool {
  opaque

  decreases short.size

  last = short.last() else return true
  rest = short[..short.size - 1]
  is_elimination(book, rest) and falls_short(book, rest, last) and minor(book, rest, last, last) > 0
}

// The party isn't short yet, and can't pay in full if the short ones pay what they can.
spec fn falls_short(book: Book, short: [Int], party: Int) -> Bool {
  0 <= party < book.parties.size
    and not short.has(party)
    and minor(book, short, party, book.parties.size) < 0
}

proof fn elimination_facts(book: Book, short: [Int]) {
  require is_elimination(book, short)
  claim every party in short { 0 <= party < book.parties.size }
  claim determinant_of(book, short) > 0
  decreases short.size

  if short.size > 0 { elimination_facts(book, short[..short.size - 1]) }
}

// A point at which the short parties keep nothing.
spec fn solves(book: Book, short: [Int], point: [Int]) -> Bool {
  point.size == book.parties.size + 1 and every party in short { keeps(book, party, point) == 0 }
}

proof fn determinant_is_laplace(book: Book, short: [Int]) {
  require is_elimination(book, short)

  spec expanded = laplace(book, short, columns_of(book, short))
  claim determinant_of(book, short) == expanded or determinant_of(book, short) == -expanded

  if short.last() is some(last) {
    spec rest = short[..short.size - 1]
    prove columns_of(book, short) == columns_of(book, rest).with_item_at(last, true)
    spec point = cofactors(book, rest, columns_of(book, short))
    blend_is_linear(book, 1, point, 0, point)
    blend_is_linear(book, -1, point, 0, point)
  }
}

proof fn cramers_rule(book: Book, short: [Int], column: Int) {
  require is_elimination(book, short), 0 <= column <= book.parties.size, not short.has(column)

  spec point = cramer(book, short, column)
  claim solves(book, short, point)
  claim item(point, column) == determinant_of(book, short)
  claim every other in 0..=book.parties.size {
    other == column or short.has(other) or item(point, other) == 0
  }

  spec chosen = columns_of(book, short).with_item_at(column, true)
  spec unsigned = cofactors(book, short, chosen)
  elimination_facts(book, short)
  determinant_is_laplace(book, short)
  prove chosen.with_item_at(column, false) == columns_of(book, short)
  prove every at in 0..=book.parties.size {
    item(unsigned, at) == cofactor(book, short, chosen, at)
  }

  prove every party in short { keeps(book, party, unsigned) == 0 } by {
    cofactors_solve(book, short, chosen, party)
  }

  blend_is_linear(book, 1, unsigned, 0, unsigned)
  blend_is_linear(book, -1, unsigned, 0, unsigned)
}

// With no constants, and no unpaid fraction of its own, a party can only lose by the others'.
proof fn only_loses(book: Book, party: Int, point: [Int]) {
  require 0 <= party < book.parties.size, point.size == book.parties.size + 1
  require item(point, party) == 0, item(point, book.parties.size) == 0
  require every at in 0..point.size { item(point, at) >= 0 }
  claim keeps(book, party, point) <= 0
}

// With no constants, if nobody else's fraction is negative and the short parties keep at least
// nothing, then their fractions aren't negative either. All the inequalities follow from this.
proof fn stays_positive(book: Book, short: [Int], point: [Int]) {
  require is_elimination(book, short),
    point.size == book.parties.size + 1,
    item(point, book.parties.size) == 0
  require every party in 0..book.parties.size {
    if short.has(party) { keeps(book, party, point) >= 0 } else { item(point, party) >= 0 }
  }

  claim every at in 0..point.size { item(point, at) >= 0 }
  decreases short.size

  if short.last() is some(last) {
    spec rest = short[..short.size - 1]
    prove is_elimination(book, rest)
      and falls_short(book, rest, last)
      and minor(book, rest, last, last) > 0
    spec scale = determinant_of(book, rest)
    spec unit = cramer(book, rest, last)
    spec without_last = blend(scale, point, -item(point, last), unit)
    elimination_facts(book, rest)
    cramers_rule(book, rest, last)
    blend_is_linear(book, scale, point, -item(point, last), unit)
    stays_positive(book, rest, without_last)
    only_loses(book, last, without_last)

    // The last party's own term has to make up for what it loses, and that term is positive.
    prove item(point, last) >= 0
    stays_positive(book, rest, point)
  }
}

// The columns that aren't eliminated decide the rest.
proof fn solution_is_unique(book: Book, short: [Int], first: [Int], second: [Int]) {
  require is_elimination(book, short), solves(book, short, first), solves(book, short, second)
  require every at in 0..=book.parties.size { short.has(at) or item(first, at) == item(second, at) }
  claim first == second

  elimination_facts(book, short)
  blend_is_linear(book, 1, first, -1, second)
  blend_is_linear(book, 1, second, -1, first)
  stays_positive(book, short, blend(1, first, -1, second))
  stays_positive(book, short, blend(1, second, -1, first))
}

// Eliminating one more party blends two of the earlier points.
proof fn next_point(book: Book, short: [Int], next: Int, column: Int) {
  require is_elimination(book, short + [next]),
    0 <= column <= book.parties.size,
    not (short + [next]).has(column)

  spec after = cramer(book, short + [next], column)
  claim blend(determinant_of(book, short), after, 0, after) == blend(
    minor(book, short, next, next),
    cramer(book, short, column),
    -minor(book, short, next, column),
    cramer(book, short, next),
  )

  last_step(book, short, next)
  spec scale = determinant_of(book, short)
  spec pivot = minor(book, short, next, next)
  spec factor = -minor(book, short, next, column)
  spec earlier = cramer(book, short, column)
  spec unit = cramer(book, short, next)
  elimination_facts(book, short + [next])
  cramers_rule(book, short, column)
  cramers_rule(book, short, next)
  cramers_rule(book, short + [next], column)
  blend_is_linear(book, scale, after, 0, after)
  blend_is_linear(book, pivot, earlier, factor, unit)
  prove keeps(book, next, blend(pivot, earlier, factor, unit)) == 0
  solution_is_unique(
    book,
    short + [next],
    blend(scale, after, 0, after),
    blend(pivot, earlier, factor, unit),
  )
}

proof fn last_step(book: Book, short: [Int], next: Int) {
  claim is_elimination(book, short + [next])
    == (is_elimination(book, short)
      and falls_short(book, short, next)
      and minor(book, short, next, next) > 0)
  claim determinant_of(book, short + [next]) == minor(book, short, next, next)
}

// Sylvester's identity, which is one step of Bareiss's elimination.
proof fn sylvester(book: Book, short: [Int], next: Int, party: Int, column: Int) {
  require is_elimination(book, short + [next]),
    0 <= party < book.parties.size,
    0 <= column <= book.parties.size
  claim minor(book, short + [next], party, column) * determinant_of(book, short)
    == minor(book, short, party, column) * minor(book, short, next, next)
      - minor(book, short, party, next) * minor(book, short, next, column)

  if not (short + [next]).has(column) {
    spec after = cramer(book, short + [next], column)
    next_point(book, short, next, column)
    blend_is_linear(book, determinant_of(book, short), after, 0, after)
    blend_is_linear(
      book,
      minor(book, short, next, next),
      cramer(book, short, column),
      -minor(book, short, next, column),
      cramer(book, short, next),
    )
  }
}
