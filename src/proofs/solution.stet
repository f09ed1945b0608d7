// Once nobody else falls short, Cramer's solution is the settlement that pays the most.
part of solver

// Each party's unpaid fraction if the short ones pay what they can.
spec fn solution(book: Book, short: [Int]) -> [Int] { cramer(book, short, book.parties.size) }

// What a party misses from the first `count` parties.
spec fn missed(debts: [Debt], party: Int, point: [Int], count: Int) -> Int {
  debts.sum(debt => if debt.creditor == party and debt.debtor < count {
    debt.amount * item(point, debt.debtor)
  } else {
    0
  })
}

proof fn first_columns(book: Book, party: Int, point: [Int], count: Int) {
  require 0 <= party < book.parties.size, 0 <= count <= book.parties.size
  claim range_list(0, count).sum(column => coefficient(book, party, column) * item(point, column))
    == (if party < count { book.owes(party) * item(point, party) } else { 0 })
      - missed(book.debts, party, point, count)
  decreases count

  if count > 0 {
    spec debtor = count - 1
    first_columns(book, party, point, debtor)
    one_more_debtor(book.debts, party, point, debtor)
    if debtor == party {
      sum_bounds(
        book.debts,
        debt => if debt.debtor == debtor and debt.creditor == party { debt.amount } else { 0 },
        0,
        0,
      )
    }
  }
}

proof fn one_more_debtor(debts: [Debt], party: Int, point: [Int], debtor: Int) {
  claim missed(debts, party, point, debtor + 1)
    == missed(debts, party, point, debtor)
      + item(point, debtor)
        * debts.sum(debt => if debt.debtor == debtor and debt.creditor == party {
          debt.amount
        } else {
          0
        })

  decreases debts.size

  if debts.size > 0 {
    one_more_debtor(debts[..debts.size - 1], party, point, debtor)
  }
}

// What a party receives at a point.
spec fn received(debts: [Debt], party: Int, point: [Int], scale: Int) -> Int {
  debts.sum(debt => if debt.creditor == party {
    debt.amount * (scale - item(point, debt.debtor))
  } else {
    0
  })
}

// The equations say what they should: a party keeps its cash and receipts, less what it pays.
proof fn keeps_the_rest(book: Book, party: Int, point: [Int]) {
  require 0 <= party < book.parties.size, point.size == book.parties.size + 1

  spec scale = item(point, book.parties.size)
  claim keeps(book, party, point)
    == book.cash(party) * scale
      + received(book.debts, party, point, scale)
      - book.owes(party) * (scale - item(point, party))

  first_columns(book, party, point, book.parties.size)
  received_or_missed(book.debts, party, point, scale, book.parties.size)
  prove keeps(book, party, point)
    == range_list(0, book.parties.size)
        .sum(column => coefficient(book, party, column) * item(point, column))
      + coefficient(book, party, book.parties.size) * scale
}

proof fn received_or_missed(debts: [Debt], party: Int, point: [Int], scale: Int, count: Int) {
  require every debt in debts { debt.debtor < count }
  claim received(debts, party, point, scale) + missed(debts, party, point, count)
    == scale * debts.sum(debt => if debt.creditor == party { debt.amount } else { 0 })
  decreases debts.size

  if debts.size > 0 {
    received_or_missed(debts[..debts.size - 1], party, point, scale, count)
  }
}

// If nobody else leaves more than all of its debts unpaid, then nor do the short parties. So each
// party keeps at least minus what it pays.
proof fn at_most_all_unpaid(book: Book, short: [Int], point: [Int]) {
  spec scale = item(point, book.parties.size)

  require is_elimination(book, short), solves(book, short, point), scale > 0
  require every party in 0..book.parties.size { short.has(party) or item(point, party) <= scale }

  claim every party in 0..book.parties.size { item(point, party) <= scale }
  claim every party in 0..book.parties.size {
    keeps(book, party, point) >= -(book.owes(party) * (scale - item(point, party)))
  } by {
    keeps_the_rest(book, party, point)
    sum_le(
      book.debts,
      _ => 0,
      debt => if debt.creditor == party {
        debt.amount * (scale - item(point, debt.debtor))
      } else {
        0
      },
    )
  }

  spec ones = range_list(0, point.size).map(_ => 1)
  prove every at in 0..point.size { item(ones, at) == 1 }
  prove every party in 0..book.parties.size { keeps(book, party, ones) >= 0 } by {
    keeps_the_rest(book, party, ones)
  }

  blend_is_linear(book, scale, ones, -1, point)
  stays_positive(book, short, blend(scale, ones, -1, point))
}

// A pivot is positive, because a party that paid nothing would keep at least nothing.
proof fn can_eliminate(book: Book, short: [Int], next: Int) {
  require is_elimination(book, short), falls_short(book, short, next)
  claim is_elimination(book, short + [next])
  claim minor(book, short, next, next) > 0
  claim determinant_of(book, short + [next]) == minor(book, short, next, next)

  spec paying_nothing = blend(1, solution(book, short), 1, cramer(book, short, next))
  elimination_facts(book, short)
  cramers_rule(book, short, next)
  cramers_rule(book, short, book.parties.size)
  blend_is_linear(book, 1, solution(book, short), 1, cramer(book, short, next))
  at_most_all_unpaid(book, short, paying_nothing)
}

// Eliminating one party can't make another able to pay.
proof fn stays_short(book: Book, short: [Int], next: Int, party: Int) {
  require is_elimination(book, short + [next]), falls_short(book, short, party), party != next
  claim falls_short(book, short + [next], party)

  cramers_rule(book, short, next)
  stays_positive(book, short, cramer(book, short, next))
  only_loses(book, party, cramer(book, short, next))
  sylvester(book, short, next, party, book.parties.size)
}

proof fn short_parties_leave_some_unpaid(book: Book, short: [Int]) {
  require is_elimination(book, short)
  claim every party in short {
    item(solution(book, short), party) > 0 and book.owes(party) > 0
  }

  decreases short.size

  if short.last() is some(last) {
    spec rest = short[..short.size - 1]
    spec constants = book.parties.size
    spec pivot = minor(book, rest, last, last)
    spec gap = -minor(book, rest, last, constants)
    spec unit = cramer(book, rest, last)
    last_step(book, rest, last)
    short_parties_leave_some_unpaid(book, rest)
    cramers_rule(book, rest, last)
    cramers_rule(book, rest, constants)
    stays_positive(book, rest, unit)
    at_most_all_unpaid(book, rest, solution(book, rest))
    next_point(book, rest, last, constants)
    blend_is_linear(
      book,
      determinant_of(book, rest),
      solution(book, short),
      0,
      solution(book, short),
    )
    blend_is_linear(book, pivot, solution(book, rest), gap, unit)
    prove every party in short { item(solution(book, short), party) > 0 } by {
      prove determinant_of(book, rest) * item(solution(book, short), party)
        == pivot * item(solution(book, rest), party) + gap * item(unit, party)
    }
  }
}

spec fn point_of(book: Book, shares: Shares) -> [Int] {
  opaque

  claim result.size == book.parties.size + 1
  claim item(result, book.parties.size) == shares.scale()
  claim every party in 0..book.parties.size {
    item(result, party) == shares.scale() - shares.numerator(party)
  }

  range_list(0, book.parties.size).map(party => shares.scale() - shares.numerator(party))
    + [shares.scale()]
}

proof fn keeps_its_funds(book: Book, shares: Shares, party: Int) {
  require 0 <= party < book.parties.size
  claim keeps(book, party, point_of(book, shares))
    == shares.funds(book, party) - shares.paid_by(book.debts, party)
  claim shares.paid_by(book.debts, party) == shares.numerator(party) * book.owes(party)

  spec point = point_of(book, shares)
  keeps_the_rest(book, party, point)
  clearing.pays_its_share(book, shares, party)
  sum_same(
    book.debts,
    debt => if debt.creditor == party {
      debt.amount * (shares.scale() - item(point, debt.debtor))
    } else {
      0
    },
    debt => if debt.creditor == party { shares.paid_on(debt) } else { 0 },
  )
}

spec fn is_final(book: Book, short: [Int], shares: Shares) -> Bool {
  is_elimination(book, short)
    and every party in 0..book.parties.size { not falls_short(book, short, party) }
    and shares.numerators.size == book.parties.size
    and point_of(book, shares) == solution(book, short)
}

proof fn final_solution_clears(book: Book, short: [Int], shares: Shares) {
  require is_final(book, short, shares)
  claim shares.clears(book)
  claim every party in 0..book.parties.size {
    short.has(party) == (shares.numerator(party) != shares.scale())
  }

  elimination_facts(book, short)
  cramers_rule(book, short, book.parties.size)
  at_most_all_unpaid(book, short, solution(book, short))
  short_parties_leave_some_unpaid(book, short)
  prove every party in 0..book.parties.size {
    if short.has(party) {
      0 <= shares.numerator(party) < shares.scale()
        and shares.paid_by(book.debts, party) == shares.funds(book, party)
        and shares.funds(book, party) < book.owes(party) * shares.scale()
    } else {
      shares.numerator(party) == shares.scale()
        and shares.funds(book, party) >= book.owes(party) * shares.scale()
    }
  } by {
    keeps_its_funds(book, shares, party)
  }
}

proof fn no_other_pays_more(book: Book, short: [Int], ours: Shares, other: Shares) {
  require is_final(book, short, ours), greatest.is_affordable(book, other)
  claim every party in 0..book.parties.size {
    other.numerator(party) * ours.scale() <= ours.numerator(party) * other.scale()
  }

  spec less_paid = blend(ours.scale(), point_of(book, other), -other.scale(), point_of(book, ours))
  cramers_rule(book, short, book.parties.size)
  blend_is_linear(book, ours.scale(), point_of(book, other), -other.scale(), point_of(book, ours))
  prove every party in 0..book.parties.size {
    if short.has(party) { keeps(book, party, less_paid) >= 0 } else { item(less_paid, party) >= 0 }
  } by {
    keeps_its_funds(book, other, party)
  }

  stays_positive(book, short, less_paid)
}

proof fn final_solution_pays_the_most(book: Book, short: [Int], ours: Shares) {
  require is_final(book, short, ours)
  claim greatest.pays_the_most(book, ours)

  prove every other: Shares {
    if greatest.is_affordable(book, other) {
      every party in 0..book.parties.size {
        other.numerator(party) * ours.scale() <= ours.numerator(party) * other.scale()
      }
    }
  } by {
    no_other_pays_more(book, short, ours, other)
  }
}
