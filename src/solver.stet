// Finds the exact settlement by Eisenberg and Noe's fictitious default algorithm. It starts by
// supposing that everyone pays in full. Each round adds the parties that then can't, and solves the
// linked payments of all who are short so far. It ends when a round adds nobody.
//
// The unknowns are the fractions that the parties leave unpaid. A short party keeps nothing, which
// gives one equation, and so eliminates its unknown from what the others keep. Each round thus
// carries on the elimination of the round before, and doesn't solve the whole system again.
import big { Integer }
import ./book { Book, Debt }
import ./clearing { Shares }
import ./greatest
import ./rounds { are_the_rounds, fit_the_settlement, is_next_round, short_after, supposes }

part proofs/determinants, proofs/minors, proofs/solution, proofs/rows, proofs/rounds

pub data Solution {
  shares: Shares,
  rounds: List<Int?>,  // The round in which each party fell short, from 1, if it did.
}

// What a party keeps: (constant + the sum of each term times that party's unpaid fraction) / scale.
//
// This is Bareiss's elimination, in which every number is a determinant, so that each division is
// exact. A row is only brought up to the latest determinant when it's used, so it has its own
// scale.
type Row { constant: Integer, terms: Map<Int, Integer>, scale: Integer }

pub fn solve(book: Book) -> Solution {
  claim result.shares.clears(book)
  claim greatest.pays_the_most(book, result.shares)
  claim are_the_rounds(book, result.rounds)
    and fit_the_settlement(book, result.rounds, result.shares)
  claim terminates
  claim never panics except ["deep recursion"]

  var rows = first_rows(book), determinant = Integer.from_int(1)
  var rounds = List<Int?>.filled(rows.size, none), eliminated = List<Int>()
  var paying_in_full = List.filled_by(rows.size, party => party), round = 1
  loop {
    decreases paying_in_full.size
    invariant round + paying_in_full.size <= book.parties.size + 1
    invariant is_elimination(book, eliminated) and are_reduced(book, eliminated, rows)
    invariant determinant.value() == determinant_of(book, eliminated)
    invariant are_the_others(book, eliminated, paying_in_full)
    invariant rounds.size == book.parties.size and are_played(book, eliminated, rounds, round)

    prove every party in paying_in_full { 0 <= party < rows.size }
    newly_short = paying_in_full.filter(party => rows[party].constant.sign() < 0)
    prove every party in paying_in_full {
      (rows[party].constant.value() < 0) == falls_short(book, eliminated, party)
    } by {
      constant_tells_who_falls_short(book, eliminated, party, rows[party])
    }

    if newly_short.is_empty() { break }

    spec short_before = eliminated
    spec rounds_before = rounds
    spec count_before = paying_in_full.size
    for at, party in newly_short {
      invariant paying_in_full.size + at <= count_before
      invariant eliminated == short_before + newly_short[..at] and rounds.size == rounds_before.size
      invariant every each, found in rounds {
        found == if newly_short[..at].has(each) { some(round) } else { rounds_before[each] }
      }

      invariant is_elimination(book, eliminated) and are_reduced(book, eliminated, rows)
      invariant determinant.value() == determinant_of(book, eliminated)
      invariant are_the_others(book, eliminated, paying_in_full)
      invariant every later in at..newly_short.size {
        falls_short(book, eliminated, newly_short[later])
      }

      rounds[party] = round
      paying_in_full.retain(other => other != party)
      proof can_eliminate(book, eliminated, party)
      prove every later in at + 1..newly_short.size {
        falls_short(book, eliminated + [party], newly_short[later])
      } by {
        stays_short(book, eliminated, party, newly_short[later])
      }

      determinant = eliminate_party(book, edit rows, eliminated, party, paying_in_full, determinant)
      eliminated.push(party)
    }

    proof one_more_round(book, short_before, rounds_before, newly_short, rounds, round)
    round += 1
  }

  shares = substitute_back(book, rows, eliminated, determinant)
  proof final_solution_clears(book, eliminated, shares)
  proof final_solution_pays_the_most(book, eliminated, shares)
  proof last_round(book, eliminated, rounds, round, shares)
  Solution { shares, rounds }
}

spec fn are_the_others(book: Book, short: [Int], others: [Int]) -> Bool {
  every party in others { 0 <= party < book.parties.size and not short.has(party) }
    and every party in 0..book.parties.size { short.has(party) or others.has(party) }
    and every b in 0..others.size {
      every a in 0..b { others[a] < others[b] }
    }
}

// Removes a party's unknown from the others' rows, and returns the next determinant.
fn eliminate_party(
  book: Book,
  edit rows: [Row],
  short: [Int],
  party: Int,
  others: [Int],
  determinant: Integer,
) -> Integer {
  proved require is_elimination(book, short + [party]),
    are_reduced(book, short, rows),
    determinant.value() == determinant_of(book, short)
  proved require are_the_others(book, short + [party], others)
  claim are_reduced(book, short + [party], rows)
    and result.value() == determinant_of(book, short + [party])

  proof last_step(book, short, party)
  proof rescaling_is_exact(book, short, party, rows[party])
  pivot_row = rows[party].rescaled(determinant)
  proof rescaled_row_is_latest(book, short, party, rows[party], pivot_row)
  for at, other in others {
    invariant rows.size == book.parties.size
    invariant every each, row in rows {
      if others[..at].has(each) {
        is_reduced(book, short + [party], each, row)
      } else {
        identical(row, (old rows)[each])
      }
    }

    spec before = rows[other]
    proof eliminating_is_exact(book, short, party, pivot_row, other, before)
    rows[other].eliminate(party, pivot_row)
    proof eliminated_row_is_reduced(book, short, party, pivot_row, other, before, rows[other])
  }

  prove every at in 0..=short.size { (short + [party])[..at] == short[..at] }
  pivot_row.pivot(party)
}

// What a party leaves unpaid stays with it, and is missed by its creditors.
fn first_rows(book: Book) -> List<Row> {
  claim are_reduced(book, [], result)

  var rows = List<Row>()
  for party, position in book.positions() {
    invariant rows.size == party
      and every earlier, row in rows { is_first_row(book, [], earlier, row) }

    rows.push(Row {
      constant: Integer.from_int(position.surplus()),
      terms: Map.of_pairs([(party, Integer.from_int(position.owes))]),
      scale: Integer.from_int(1),
    })
  }

  for at, debt in book.debts {
    invariant rows.size == book.parties.size
      and every party, row in rows { is_first_row(book, book.debts[..at], party, row) }

    edit term = rows[debt.creditor].terms.get_or_insert(debt.debtor, Integer.from_int(0))
    term = term.sub_int(debt.amount)
  }

  prove every party, row in rows { is_reduced(book, [], party, row) } by {
    first_row_is_reduced(book, party, row)
  }

  rows
}

spec fn Row.term(self, party: Int) -> Int {
  if @terms.get(party) is some(term) { term.value() } else { 0 }
}

// The term for a short party in its own row. It's positive, since it could only be 0 if a group
// that owes nothing outside itself were all short, and some member of such a group gets what it
// pays.
fn Row.pivot(self, party: Int) -> read Integer {
  proved require @terms.has(party)
  claim never panics
  claim result.value() == @term(party)

  @terms.get(party) else panic("a party's row has a term for itself")
}

spec fn Row.can_rescale(self, scale: Int) -> Bool {
  divides(@scale.value(), @constant.value() * scale)
    and every party: Int { divides(@scale.value(), @term(party) * scale) }
}

spec fn Row.rescales_to(self, scale: Int, after: Row) -> Bool {
  after.constant.value() * @scale.value() == @constant.value() * scale and every party: Int {
    after.terms.has(party) == @terms.has(party)
      and after.term(party) * @scale.value() == @term(party) * scale
  }
}

fn Row.rescaled(self, scale: Integer) -> Row {
  proved require @can_rescale(scale.value())
  claim @rescales_to(scale.value(), result)

  var terms = Map<Int, Integer>()
  for party, term in @terms { terms[party] = divide_exactly(term.mul(scale), @scale) }
  Row { constant: divide_exactly(@constant.mul(scale), @scale), terms, scale }
}

// A row's term and its constant after a step of elimination, before they're divided by its scale.
spec fn Row.crossed_term(self, party: Int, pivot_row: Row, other: Int) -> Int {
  @term(other) * pivot_row.term(party) - @term(party) * pivot_row.term(other)
}

spec fn Row.crossed_constant(self, party: Int, pivot_row: Row) -> Int {
  @constant.value() * pivot_row.term(party) - @term(party) * pivot_row.constant.value()
}

spec fn Row.can_eliminate(self, party: Int, pivot_row: Row) -> Bool {
  pivot_row.terms.has(party)
    and divides(@scale.value(), @crossed_constant(party, pivot_row))
    and every other: Int {
      divides(@scale.value(), @crossed_term(party, pivot_row, other))
    }
}

spec fn Row.eliminates_to(self, party: Int, pivot_row: Row, after: Row) -> Bool {
  if not @terms.has(party) { return after == self }
  after.scale.value() == pivot_row.term(party)
    and after.constant.value() * @scale.value() == @crossed_constant(party, pivot_row)
    and every other: Int {
      after.terms.has(other)
          == (other != party and (@terms.has(other) or pivot_row.terms.has(other)))
        and after.term(other) * @scale.value() == @crossed_term(party, pivot_row, other)
    }
}

// Removes a short party's unknown from this row, using the fact that `pivot_row` comes to 0.
fn Row.eliminate(edit self, party: Int, pivot_row: Row) {
  proved require @can_eliminate(party, pivot_row)
  claim (old self).eliminates_to(party, pivot_row, self)

  factor = @terms.swap_remove(party) else return
  pivot = pivot_row.pivot(party)

  for _, edit term in @terms { term = term.mul(pivot) }
  for other, pivot_term in pivot_row.terms {
    invariant every each: Int {
      is_done = each != party and pivot_row.terms.has(each) and not _rest.has(each)
      @terms.has(each) == (is_done or (each != party and (old @terms).has(each)))
        and (each == party
          or @term(each)
            == if is_done {
              (old self).crossed_term(party, pivot_row, each)
            } else {
              (old self).term(each) * pivot.value()
            })
    }

    if other == party { continue }
    edit term = @terms.get_or_insert(other, Integer.from_int(0))
    term = term.sub(factor.mul(pivot_term))
  }

  prove every other: Int {
    @term(other) == (old self).crossed_term(party, pivot_row, other)
  }

  for _, edit term in @terms { term = divide_exactly(term, @scale) }
  @constant = divide_exactly(@constant.mul(pivot).sub(factor.mul(pivot_row.constant)), @scale)
  @scale = pivot
}

// A short party's row only names itself, those eliminated after it, and those who pay in full.
fn substitute_back(book: Book, rows: [Row], eliminated: [Int], determinant: Integer) -> Shares {
  proved require is_elimination(book, eliminated),
    are_reduced(book, eliminated, rows),
    determinant.value() == determinant_of(book, eliminated)
  claim result.numerators.size == book.parties.size
    and point_of(book, result) == solution(book, eliminated)

  spec point = solution(book, eliminated)
  proof elimination_facts(book, eliminated)
  proof cramers_rule(book, eliminated, book.parties.size)
  var unpaid = List.filled(book.parties.size, Integer.from_int(0))
  for at, party in reverse eliminated {
    invariant unpaid.size == book.parties.size
    invariant every other, part in unpaid {
      eliminated[..at].has(other) or part.value() == item(point, other)
    }

    row = rows[party]
    spec parties = range_list(0, book.parties.size)
    proof frozen_row_gives_its_unknown(book, eliminated, at, row)
    rest = row.value_without(party, unpaid, determinant)
    prove every other in 0..unpaid.size {
      other == party
        or row.term(other) * unpaid[other].value() == row.term(other) * item(point, other)
    }

    proof sum_differs_at(
      parties,
      party,
      other => row.term(other) * item(point, other),
      other => row.term_times(other, party, unpaid),
    )
    proof multiple_divides(row.term(party), item(point, party), -rest.value())
    unpaid[party] = divide_exactly(rest.neg(), row.pivot(party))
  }

  shares = Shares {
    numerators: unpaid.map(part => determinant.sub(part)),
    denominator: determinant,
  }

  prove every at in 0..point.size { point_of(book, shares)[at] == point[at] } by {
    prove item(point_of(book, shares), at) == item(point, at)
  }

  shares
}

spec fn Row.term_times(self, other: Int, party: Int, unpaid: [Integer]) -> Int {
  if other != party and 0 <= other < unpaid.size { @term(other) * unpaid[other].value() } else { 0 }
}

// What the row comes to without the party's own term.
fn Row.value_without(self, party: Int, unpaid: [Integer], denominator: Integer) -> Integer {
  proved require every other: Int { not @terms.has(other) or 0 <= other < unpaid.size }
  spec parties = range_list(0, unpaid.size)
  claim result.value()
    == @constant.value() * denominator.value()
      + parties.sum(other => @term_times(other, party, unpaid))

  var total = @constant.mul(denominator)
  spec var added = parties.map(_ => 0)
  for other, term in @terms {
    invariant added.size == unpaid.size
      and total.value() == @constant.value() * denominator.value() + added.sum()
    invariant every each, part in added {
      part == if _rest.has(each) { 0 } else { @term_times(each, party, unpaid) }
    }

    if other != party { total = total.add(term.mul(unpaid[other])) }
    spec added = added.with_item_at(other, @term_times(other, party, unpaid))
  }

  prove added == parties.map(other => @term_times(other, party, unpaid))
  total
}

spec fn divides(divisor: Int, dividend: Int) -> Bool { divisor > 0 and dividend % divisor == 0 }

fn divide_exactly(dividend: Integer, divisor: Integer) -> Integer {
  proved require divides(divisor.value(), dividend.value())
  claim never panics except ["deep recursion"]
  claim result.value() * divisor.value() == dividend.value()

  division = dividend.div_rem_truncated(divisor) else panic("a pivot is never 0")
  if not division.remainder.is_zero() { panic("Bareiss's divisions leave no remainder") }
  division.quotient
}
