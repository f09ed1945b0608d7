// The solver's rows hold the minors, each at a scale of its own.
part of solver

// The party's row, once the short parties are eliminated from it.
spec fn is_reduced(book: Book, short: [Int], party: Int, row: Row) -> Bool {
  opaque
  scale = row.scale.value()
  scale > 0
    and row.terms.has(party)
    and row.constant.value() * determinant_of(book, short)
      == scale * minor(book, short, party, book.parties.size)
    and every other: Int { not row.terms.has(other) or 0 <= other < book.parties.size }
    and every other in 0..book.parties.size {
      row.term(other) * determinant_of(book, short) == scale * minor(book, short, party, other)
    }
}

// A short party's row stays as it was when the party was eliminated.
spec fn are_frozen(book: Book, short: [Int], rows: [Row]) -> Bool {
  every at, party in short {
    0 <= party < rows.size and is_reduced(book, short[..at], party, rows[party])
  }
}

spec fn are_reduced(book: Book, short: [Int], rows: [Row]) -> Bool {
  rows.size == book.parties.size
    and are_frozen(book, short, rows)
    and every party, row in rows { short.has(party) or is_reduced(book, short, party, row) }
}

spec fn are_the_others(book: Book, short: [Int], others: [Int]) -> Bool {
  every party in others { 0 <= party < book.parties.size and not short.has(party) }
    and every party in 0..book.parties.size { short.has(party) or others.has(party) }
    and every b in 0..others.size {
      every a in 0..b { others[a] < others[b] }
    }
}

proof fn first_minors(book: Book, party: Int, column: Int) {
  require 0 <= column <= book.parties.size
  claim minor(book, [], party, column) == coefficient(book, party, column)

  spec point = cramer(book, [], column)
  spec columns = range_list(0, point.size)
  cramers_rule(book, [], column)
  sum_differs_at(columns, column, at => coefficient(book, party, at) * item(point, at), _ => 0)
}

spec fn owed_by(debts: [Debt], debtor: Int, creditor: Int) -> Int {
  debts.sum(debt => if debt.debtor == debtor and debt.creditor == creditor {
    debt.amount
  } else {
    0
  })
}

// The party's row, counting only some of the debts to it.
spec fn is_first_row(book: Book, debts: [Debt], party: Int, row: Row) -> Bool {
  row.scale.value() == 1
    and row.terms.has(party)
    and row.constant.value() == book.cash(party) + book.is_owed(party) - book.owes(party)
    and every other: Int {
      (not row.terms.has(other) or 0 <= other < book.parties.size)
        and row.term(other)
          == if other == party { book.owes(party) } else { -owed_by(debts, other, party) }
    }
}

proof fn first_row_is_reduced(book: Book, party: Int, row: Row) {
  require 0 <= party < book.parties.size, is_first_row(book, book.debts, party, row)
  claim is_reduced(book, [], party, row)

  first_minors(book, party, book.parties.size)
  prove every other in 0..book.parties.size {
    row.term(other) == minor(book, [], party, other)
  } by {
    first_minors(book, party, other)
  }
}

proof fn multiple_divides(divisor: Int, quotient: Int, dividend: Int) {
  require divisor > 0, dividend == divisor * quotient
  claim divides(divisor, dividend)
}

proof fn constant_tells_who_falls_short(book: Book, short: [Int], party: Int, row: Row) {
  require is_elimination(book, short),
    0 <= party < book.parties.size,
    not short.has(party),
    is_reduced(book, short, party, row)
  claim (row.constant.value() < 0) == falls_short(book, short, party)
}

// The row at the latest determinant's scale, where its terms are the minors themselves.
spec fn is_latest(book: Book, short: [Int], party: Int, row: Row) -> Bool {
  row.terms.has(party)
    and row.constant.value() == minor(book, short, party, book.parties.size)
    and every other: Int {
      if 0 <= other < book.parties.size {
        row.term(other) == minor(book, short, party, other)
      } else {
        not row.terms.has(other)
      }
    }
}

proof fn rescaling_is_exact(book: Book, short: [Int], party: Int, row: Row) {
  require is_reduced(book, short, party, row)
  claim row.can_rescale(determinant_of(book, short))

  prove every other: Int {
    divides(row.scale.value(), row.term(other) * determinant_of(book, short))
  } by {
    spec quotient = if 0 <= other < book.parties.size {
      minor(book, short, party, other)
    } else {
      0
    }

    multiple_divides(row.scale.value(), quotient, row.term(other) * determinant_of(book, short))
  }
}

proof fn rescaled_row_is_latest(book: Book, short: [Int], party: Int, row: Row, after: Row) {
  require is_reduced(book, short, party, row), row.rescales_to(determinant_of(book, short), after)
  claim is_latest(book, short, party, after)
}

// An entry of a row, crossed with the pivot row's, is the row's scale times the next minor.
proof fn crossing(
  book: Book,
  short: [Int],
  next: Int,
  party: Int,
  column: Int,
  scale: Int,
  entry: Int,
  factor: Int,
) {
  require is_elimination(book, short + [next]),
    0 <= party < book.parties.size,
    0 <= column <= book.parties.size
  require entry * determinant_of(book, short) == scale * minor(book, short, party, column)
  require factor * determinant_of(book, short) == scale * minor(book, short, party, next)
  claim entry * minor(book, short, next, next) - factor * minor(book, short, next, column)
    == scale * minor(book, short + [next], party, column)

  last_step(book, short, next)
  sylvester(book, short, next, party, column)
}

proof fn crossed_row(book: Book, short: [Int], next: Int, pivot_row: Row, party: Int, row: Row) {
  require is_elimination(book, short + [next]), is_latest(book, short, next, pivot_row)
  require 0 <= party < book.parties.size, is_reduced(book, short, party, row)

  spec scale = row.scale.value()
  claim row.crossed_constant(next, pivot_row)
    == scale * minor(book, short + [next], party, book.parties.size)
  claim every other in 0..book.parties.size {
    row.crossed_term(next, pivot_row, other) == scale * minor(book, short + [next], party, other)
  } by {
    crossing(book, short, next, party, other, scale, row.term(other), row.term(next))
  }

  crossing(book, short, next, party, book.parties.size, scale, row.constant.value(), row.term(next))
}

proof fn eliminating_is_exact(
  book: Book,
  short: [Int],
  next: Int,
  pivot_row: Row,
  party: Int,
  row: Row,
) {
  require is_elimination(book, short + [next]), is_latest(book, short, next, pivot_row)
  require 0 <= party < book.parties.size, is_reduced(book, short, party, row)
  claim row.can_eliminate(next, pivot_row)

  crossed_row(book, short, next, pivot_row, party, row)
}

proof fn eliminated_row_is_reduced(
  book: Book,
  short: [Int],
  next: Int,
  pivot_row: Row,
  party: Int,
  row: Row,
  after: Row,
) {
  require is_elimination(book, short + [next]), is_latest(book, short, next, pivot_row)
  require 0 <= party < book.parties.size,
    party != next,
    is_reduced(book, short, party, row),
    row.eliminates_to(next, pivot_row, after)
  claim is_reduced(book, short + [next], party, after)

  last_step(book, short, next)
  crossed_row(book, short, next, pivot_row, party, row)
  prove pivot_row.term(next) == determinant_of(book, short + [next])
  if row.terms.has(next) {
    prove after.constant.value() == minor(book, short + [next], party, book.parties.size)
  }
}

// At a point that solves the short parties' equations, a party's minors add up to what it keeps.
proof fn minors_add_up(book: Book, short: [Int], party: Int, point: [Int]) {
  require is_elimination(book, short), solves(book, short, point), 0 <= party < book.parties.size

  spec columns = range_list(0, point.size)
  claim columns.sum(at => minor(book, short, party, at) * item(point, at))
    == determinant_of(book, short) * keeps(book, party, point)

  decreases short.size

  if short.last() is some(last) {
    spec rest = short[..short.size - 1]
    spec scale = determinant_of(book, rest)
    spec pivot = minor(book, rest, last, last)
    spec factor = -minor(book, rest, party, last)
    prove short == rest + [last]
    last_step(book, rest, last)
    minors_add_up(book, rest, party, point)
    minors_add_up(book, rest, last, point)
    prove every at in 0..point.size {
      scale * (minor(book, short, party, at) * item(point, at))
        == pivot * (minor(book, rest, party, at) * item(point, at))
          + factor * (minor(book, rest, last, at) * item(point, at))
    } by {
      sylvester(book, rest, last, party, at)
    }

    sum_of_blend(
      columns,
      pivot,
      at => minor(book, rest, party, at) * item(point, at),
      factor,
      at => minor(book, rest, last, at) * item(point, at),
      at => scale * (minor(book, short, party, at) * item(point, at)),
    )
    sum_scaled(
      columns,
      scale,
      at => minor(book, short, party, at) * item(point, at),
      at => scale * (minor(book, short, party, at) * item(point, at)),
    )
    prove scale * columns.sum(at => minor(book, short, party, at) * item(point, at))
      == scale * (pivot * keeps(book, party, point))
  } else {
    prove every at in 0..point.size {
      minor(book, short, party, at) == coefficient(book, party, at)
    } by {
      first_minors(book, party, at)
    }
  }
}

proof fn earlier_step(book: Book, short: [Int], at: Int) {
  require is_elimination(book, short), 0 <= at < short.size
  claim is_elimination(book, short[..at]) and falls_short(book, short[..at], short[at])
  claim minor(book, short[..at], short[at], short[at]) > 0
  decreases short.size

  if at < short.size - 1 { earlier_step(book, short[..short.size - 1], at) }
}

// A short party's row comes to 0 at the solution, and names nobody who was eliminated before it.
proof fn frozen_row_gives_its_unknown(book: Book, short: [Int], at: Int, row: Row) {
  require is_elimination(book, short),
    0 <= at < short.size,
    is_reduced(book, short[..at], short[at], row)

  spec point = solution(book, short)
  spec parties = range_list(0, book.parties.size)
  claim row.terms.has(short[at]) and row.term(short[at]) > 0
  claim every other: Int { not row.terms.has(other) or 0 <= other < book.parties.size }
  claim every earlier in short[..at] { row.term(earlier) == 0 }
  claim row.constant.value() * determinant_of(book, short)
      + parties.sum(other => row.term(other) * item(point, other))
    == 0

  spec before = short[..at]
  spec party = short[at]
  spec scale = determinant_of(book, before)
  earlier_step(book, short, at)
  elimination_facts(book, before)
  elimination_facts(book, short)
  cramers_rule(book, short, book.parties.size)
  minors_add_up(book, before, party, point)
  prove every earlier in before { minor(book, before, party, earlier) == 0 }
  spec total = parties.sum(other => minor(book, before, party, other) * item(point, other))
  prove total + minor(book, before, party, book.parties.size) * determinant_of(book, short) == 0
  sum_scaled(
    parties,
    scale,
    other => row.term(other) * item(point, other),
    other => scale * (row.term(other) * item(point, other)),
  )
  sum_scaled(
    parties,
    row.scale.value(),
    other => minor(book, before, party, other) * item(point, other),
    other => scale * (row.term(other) * item(point, other)),
  )
  prove scale * (
    row.constant.value() * determinant_of(book, short)
      + parties.sum(other => row.term(other) * item(point, other))
  ) == 0
}
