// The solver's equations, and their determinants. Cramer's rule gives each system a solution in
// whole numbers, which is why Bareiss's divisions are exact.
//
// A *point* has each party's unpaid fraction, and then their common denominator. So the last column
// of the equations holds their constants.
part of solver

// How much more a party keeps for each unit of a column.
spec fn coefficient(book: Book, party: Int, column: Int) -> Int {
  opaque
  if column == book.parties.size {
    book.cash(party) + book.is_owed(party) - book.owes(party)
  } else if column == party {
    book.owes(party)
  } else {
    -book.debts.sum(debt => if debt.debtor == column and debt.creditor == party {
      debt.amount
    } else {
      0
    })
  }
}

// What a party keeps at a point, times the point's denominator.
spec fn keeps(book: Book, party: Int, point: [Int]) -> Int {
  opaque
  range_list(0, point.size).sum(column => coefficient(book, party, column) * item(point, column))
}

spec fn negated_if(is_negated: Bool, value: Int) -> Int {
  if is_negated { -value } else { value }
}

// An odd number of the columns before this one are chosen.
spec fn is_odd(chosen: [Bool], column: Int) -> Bool {
  decreases column

  0 < column <= chosen.size and is_odd(chosen, column - 1) != chosen[column - 1]
}

// The determinant of some parties' rows and the chosen columns, up to its sign, by Laplace's
// expansion along the last row.
spec fn laplace(book: Book, parties: [Int], chosen: [Bool]) -> Int {
  opaque

  decreases (parties.size, 0)

  last = parties.last() else return 1
  keeps(book, last, cofactors(book, parties[..parties.size - 1], chosen))
}

spec fn cofactors(book: Book, parties: [Int], chosen: [Bool]) -> [Int] {
  decreases (parties.size, 2)
  claim result.size == chosen.size

  range_list(0, chosen.size).map(column => cofactor(book, parties, chosen, column))
}

spec fn cofactor(book: Book, parties: [Int], chosen: [Bool], column: Int) -> Int {
  decreases (parties.size, 1)

  if not (0 <= column < chosen.size and chosen[column]) { return 0 }
  negated_if(is_odd(chosen, column), laplace(book, parties, chosen.with_item_at(column, false)))
}

proof fn parity_without(chosen: [Bool], removed: Int, column: Int) {
  require 0 <= removed < chosen.size, chosen[removed], 0 <= column <= chosen.size
  claim is_odd(chosen.with_item_at(removed, false), column)
    == (is_odd(chosen, column) != (removed < column))
  decreases column

  if column > 0 { parity_without(chosen, removed, column - 1) }
}

// A term of the expansion along the last two rows, with `a` in column `i` and `b` in column `j`.
spec fn double_term(
  book: Book,
  rest: [Int],
  chosen: [Bool],
  a: Int,
  i: Int,
  b: Int,
  j: Int,
) -> Int {
  if not (0 <= i < chosen.size and 0 <= j < chosen.size and i != j and chosen[i] and chosen[j]) {
    return 0
  }

  smaller = laplace(book, rest, chosen.with_item_at(j, false).with_item_at(i, false))
  is_negated = (is_odd(chosen, i) != is_odd(chosen, j)) != (j < i)
  negated_if(is_negated, coefficient(book, b, j) * (coefficient(book, a, i) * smaller))
}

proof fn expand_twice(book: Book, rest: [Int], chosen: [Bool], a: Int, b: Int, j: Int) {
  require 0 <= j < chosen.size
  claim coefficient(book, b, j) * item(cofactors(book, rest + [a], chosen), j)
    == range_list(0, chosen.size).sum(i => double_term(book, rest, chosen, a, i, b, j))

  spec columns = range_list(0, chosen.size)
  prove item(cofactors(book, rest + [a], chosen), j) == cofactor(book, rest + [a], chosen, j)
  if chosen[j] {
    spec left = chosen.with_item_at(j, false)
    spec inner = cofactors(book, rest, left)
    spec factor = negated_if(is_odd(chosen, j), coefficient(book, b, j))
    prove laplace(book, rest + [a], left) == keeps(book, a, inner)
    prove keeps(book, a, inner) == columns.sum(i => coefficient(book, a, i) * item(inner, i))
    prove every i in 0..chosen.size {
      double_term(book, rest, chosen, a, i, b, j)
        == factor * (coefficient(book, a, i) * item(inner, i))
    } by {
      parity_without(chosen, j, i)
      prove item(inner, i) == cofactor(book, rest, left, i)
    }

    sum_scaled(
      columns,
      factor,
      i => coefficient(book, a, i) * item(inner, i),
      i => double_term(book, rest, chosen, a, i, b, j),
    )
  } else {
    sum_bounds(columns, i => double_term(book, rest, chosen, a, i, b, j), 0, 0)
  }
}

proof fn swapping_rows_negates(book: Book, rest: [Int], chosen: [Bool], a: Int, b: Int) {
  claim keeps(book, b, cofactors(book, rest + [a], chosen))
    == -keeps(book, a, cofactors(book, rest + [b], chosen))

  spec columns = range_list(0, chosen.size)
  spec with_a = cofactors(book, rest + [a], chosen)
  spec with_b = cofactors(book, rest + [b], chosen)
  prove every j in 0..chosen.size {
    coefficient(book, b, j) * item(with_a, j)
      == columns.sum(i => double_term(book, rest, chosen, a, i, b, j))
  } by {
    expand_twice(book, rest, chosen, a, b, j)
  }

  prove every i in 0..chosen.size {
    -(coefficient(book, a, i) * item(with_b, i))
      == columns.sum(j => double_term(book, rest, chosen, a, i, b, j))
  } by {
    expand_twice(book, rest, chosen, b, a, i)

    sum_scaled(
      columns,
      -1,
      j => double_term(book, rest, chosen, b, j, a, i),
      j => double_term(book, rest, chosen, a, i, b, j),
    )
  }

  sum_by_rows_or_columns(
    columns,
    columns,
    (i, j) => double_term(book, rest, chosen, a, i, b, j),
    i => -(coefficient(book, a, i) * item(with_b, i)),
    j => coefficient(book, b, j) * item(with_a, j),
  )
}

// A determinant with a repeated row is 0, so the cofactors solve each of their own rows.
proof fn cofactors_solve(book: Book, parties: [Int], chosen: [Bool], party: Int) {
  require parties.has(party)
  claim keeps(book, party, cofactors(book, parties, chosen)) == 0
  decreases parties.size

  spec rest = parties[..parties.size - 1]
  spec last = parties[parties.size - 1]
  swapping_rows_negates(book, rest, chosen, last, party)
  if party != last {
    spec swapped = cofactors(book, rest + [party], chosen)
    prove every column in 0..chosen.size { item(swapped, column) == 0 } by {
      cofactors_solve(book, rest, chosen.with_item_at(column, false), party)
      prove item(swapped, column) == cofactor(book, rest + [party], chosen, column)
    }

    sum_bounds(
      range_list(0, chosen.size),
      column => coefficient(book, last, column) * item(swapped, column),
      0,
      0,
    )
  }
}
