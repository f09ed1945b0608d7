// Finds the exact settlement by Eisenberg and Noe's fictitious default algorithm. It starts by
// supposing that everyone pays in full. Each round adds the parties that then can't, and solves the
// linked payments of all who are short so far. It ends when a round adds nobody.
//
// The unknowns are the fractions that the parties leave unpaid. A short party keeps nothing, which
// gives one equation, and so eliminates its unknown from what the others keep. Each round thus
// carries on the elimination of the round before, and doesn't solve the whole system again.
//
// The proof is in the parts below, each of which builds on those before it.
import big { Integer }
import ./book { Book, Debt }
import ./clearing { Shares }
import ./greatest
import ./numbers { item }
import ./rounds { are_the_rounds, fit_the_settlement, is_next_round, short_after, supposes }
import ./row { Row, divide_exactly, divides }

part proofs/determinants, proofs/minors, proofs/solution, proofs/rows, proofs/rounds

pub data Solution {
  shares: Shares,
  rounds: List<Int?>,  // The round in which each party fell short, from 1, if it did.
}

pub fn solve(book: Book) -> Solution {
  claim result.shares.clears(book)
  claim greatest.pays_the_most(book, result.shares)
  claim are_the_rounds(book, result.rounds)
    and fit_the_settlement(book, result.rounds, result.shares)
  claim terminates
  claim never panics except ["deep recursion"]

  var rows = first_rows(book), determinant = Integer.from_int(1)
  var rounds = List<Int?>.filled(rows.size, none), eliminated = List<Int>()
  var paying_in_full = List.filled_by(rows.size, party => party), round = 1
  loop {
    decreases paying_in_full.size
    invariant round + paying_in_full.size <= book.parties.size + 1
    invariant is_elimination(book, eliminated) and are_reduced(book, eliminated, rows)
    invariant determinant.value() == determinant_of(book, eliminated)
    invariant are_the_others(book, eliminated, paying_in_full)
    invariant rounds.size == book.parties.size and are_played(book, eliminated, rounds, round)

    prove every party in paying_in_full { 0 <= party < rows.size }
    newly_short = paying_in_full.filter(party => rows[party].constant.sign() < 0)
    prove every party in paying_in_full {
      (rows[party].constant.value() < 0) == falls_short(book, eliminated, party)
    } by {
      constant_tells_who_falls_short(book, eliminated, party, rows[party])
    }

    if newly_short.is_empty() { break }

    spec short_before = eliminated
    spec rounds_before = rounds
    spec count_before = paying_in_full.size
    for at, party in newly_short {
      invariant paying_in_full.size + at <= count_before
      invariant eliminated == short_before + newly_short[..at] and rounds.size == rounds_before.size
      invariant every each, found in rounds {
        found == if newly_short[..at].has(each) { some(round) } else { rounds_before[each] }
      }

      invariant is_elimination(book, eliminated) and are_reduced(book, eliminated, rows)
      invariant determinant.value() == determinant_of(book, eliminated)
      invariant are_the_others(book, eliminated, paying_in_full)
      invariant every later in at..newly_short.size {
        falls_short(book, eliminated, newly_short[later])
      }

      rounds[party] = round
      paying_in_full.retain(other => other != party)
      proof can_eliminate(book, eliminated, party)
      prove every later in at + 1..newly_short.size {
        falls_short(book, eliminated + [party], newly_short[later])
      } by {
        stays_short(book, eliminated, party, newly_short[later])
      }

      determinant = eliminate_party(book, edit rows, eliminated, party, paying_in_full, determinant)
      eliminated.push(party)
    }

    proof one_more_round(book, short_before, rounds_before, newly_short, rounds, round)
    round += 1
  }

  shares = substitute_back(book, rows, eliminated, determinant)
  proof final_solution_clears(book, eliminated, shares)
  proof final_solution_pays_the_most(book, eliminated, shares)
  proof last_round(book, eliminated, rounds, round, shares)
  Solution { shares, rounds }
}

// Removes a party's unknown from the others' rows, and returns the next determinant. Only the
// proof reads `book` and `short`.
fn eliminate_party(
  book: Book,
  edit rows: [Row],
  short: [Int],
  party: Int,
  others: [Int],
  determinant: Integer,
) -> Integer {
  proved require is_elimination(book, short + [party]),
    are_reduced(book, short, rows),
    determinant.value() == determinant_of(book, short)
  proved require are_the_others(book, short + [party], others)
  claim are_reduced(book, short + [party], rows)
    and result.value() == determinant_of(book, short + [party])

  proof rescaling_is_exact(book, short, party, rows[party])
  pivot_row = rows[party].rescaled(determinant)
  proof rescaled_row_is_latest(book, short, party, rows[party], pivot_row)
  for at, other in others {
    invariant every each, row in rows {
      if others[..at].has(each) {
        is_reduced(book, short + [party], each, row)
      } else {
        identical(row, (old rows)[each])
      }
    }

    spec before = rows[other]
    proof eliminating_is_exact(book, short, party, pivot_row, other, before)
    rows[other].eliminate(party, pivot_row)
    proof eliminated_row_is_reduced(book, short, party, pivot_row, other, before, rows[other])
  }

  pivot_row.pivot(party)
}

// What a party leaves unpaid stays with it, and is missed by its creditors.
fn first_rows(book: Book) -> List<Row> {
  claim are_reduced(book, [], result)

  var rows = List<Row>()
  for party, position in book.positions() {
    invariant rows.size == party
      and every earlier, row in rows { is_first_row(book, [], earlier, row) }

    rows.push(Row {
      constant: Integer.from_int(position.surplus()),
      terms: Map.of_pairs([(party, Integer.from_int(position.owes))]),
      scale: Integer.from_int(1),
    })
  }

  for at, debt in book.debts {
    invariant rows.size == book.parties.size
      and every party, row in rows { is_first_row(book, book.debts[..at], party, row) }

    edit term = rows[debt.creditor].terms.get_or_insert(debt.debtor, Integer.from_int(0))
    term = term.sub_int(debt.amount)
  }

  prove every party, row in rows { is_reduced(book, [], party, row) } by {
    first_row_is_reduced(book, party, row)
  }

  rows
}

// A short party's row only names itself, those eliminated after it, and those who pay in full.
fn substitute_back(book: Book, rows: [Row], eliminated: [Int], determinant: Integer) -> Shares {
  proved require is_elimination(book, eliminated),
    are_reduced(book, eliminated, rows),
    determinant.value() == determinant_of(book, eliminated)
  claim result.numerators.size == book.parties.size
    and point_of(book, result) == solution(book, eliminated)

  spec point = solution(book, eliminated)
  proof cramers_rule(book, eliminated, book.parties.size)
  var unpaid = List.filled(book.parties.size, Integer.from_int(0))
  for at, party in reverse eliminated {
    invariant every other, part in unpaid {
      eliminated[..at].has(other) or part.value() == item(point, other)
    }

    row = rows[party]
    spec parties = range_list(0, book.parties.size)
    proof frozen_row_gives_its_unknown(book, eliminated, at, row)
    rest = row.value_without(party, unpaid, determinant)
    prove every other in 0..unpaid.size {
      other == party
        or row.term(other) * unpaid[other].value() == row.term(other) * item(point, other)
    }

    proof sum_differs_at(
      parties,
      party,
      other => row.term(other) * item(point, other),
      other => row.term_times(other, party, unpaid),
    )
    proof multiple_divides(row.term(party), item(point, party), -rest.value())
    unpaid[party] = divide_exactly(rest.neg(), row.pivot(party))
  }

  shares = Shares {
    numerators: unpaid.map(part => determinant.sub(part)),
    denominator: determinant,
  }

  shares
}
