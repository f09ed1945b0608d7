// Finds the exact settlement by Eisenberg and Noe's fictitious default algorithm. It starts by
// supposing that everyone pays in full. Each round adds the parties that then can't, and solves the
// linked payments of all who are short so far. It ends when a round adds nobody.
//
// The unknowns are the fractions that the parties leave unpaid. A short party keeps nothing, which
// gives one equation, and so eliminates its unknown from what the others keep. Each round thus
// carries on the elimination of the round before, and doesn't solve the whole system again.
import big { Integer }
import ./book { Book, Debt }
import ./clearing { Shares }
import ./greatest

part proofs/determinants, proofs/minors, proofs/solution

pub data Solution {
  shares: Shares,
  rounds: List<Int?>,  // The round in which each party fell short, from 1, if it did.
}

// What a party keeps: (constant + the sum of each term times that party's unpaid fraction) / scale.
//
// This is Bareiss's elimination, in which every number is a determinant, so that each division is
// exact. A row is only brought up to the latest determinant when it's used, so it has its own
// scale.
type Row { constant: Integer, terms: Map<Int, Integer>, scale: Integer }

pub fn solve(book: Book) -> Solution {
  var rows = first_rows(book), determinant = Integer.from_int(1)
  var rounds = List<Int?>.filled(rows.size, none), eliminated = List<Int>()
  var paying_in_full = List.filled_by(rows.size, party => party), round = 1
  loop {
    newly_short = paying_in_full.filter(party => rows[party].constant.sign() < 0)
    if newly_short.is_empty() { break }

    for party in newly_short {
      rounds[party] = round
      paying_in_full.retain(other => other != party)
      pivot_row = rows[party].rescaled(determinant)
      for other in paying_in_full { rows[other].eliminate(party, pivot_row) }
      determinant = pivot_row.pivot(party)
      eliminated.push(party)
    }

    round += 1
  }

  Solution { shares: substitute_back(rows, eliminated, determinant), rounds }
}

// What a party leaves unpaid stays with it, and is missed by its creditors.
fn first_rows(book: Book) -> List<Row> {
  var rows = List<Row>()
  for party, position in book.positions() {
    rows.push(Row {
      constant: Integer.from_int(position.surplus()),
      terms: Map.of_pairs([(party, Integer.from_int(position.owes))]),
      scale: Integer.from_int(1),
    })
  }

  for debt in book.debts {
    edit term = rows[debt.creditor].terms.get_or_insert(debt.debtor, Integer.from_int(0))
    term = term.sub_int(debt.amount)
  }

  rows
}

// The term for a short party in its own row. It's positive, since it could only be 0 if a group
// that owes nothing outside itself were all short, and some member of such a group gets what it
// pays.
fn Row.pivot(self, party: Int) -> read Integer {
  @terms.get(party) else panic("a party's row has a term for itself")
}

fn Row.rescaled(self, scale: Integer) -> Row {
  var terms = Map<Int, Integer>()
  for party, term in @terms { terms[party] = divide_exactly(term.mul(scale), @scale) }
  Row { constant: divide_exactly(@constant.mul(scale), @scale), terms, scale }
}

// Removes a short party's unknown from this row, using the fact that `pivot_row` comes to 0.
fn Row.eliminate(edit self, party: Int, pivot_row: Row) {
  factor = @terms.swap_remove(party) else return
  pivot = pivot_row.pivot(party)

  for _, edit term in @terms { term = term.mul(pivot) }
  for other, pivot_term in pivot_row.terms {
    if other == party { continue }
    edit term = @terms.get_or_insert(other, Integer.from_int(0))
    term = term.sub(factor.mul(pivot_term))
  }

  for _, edit term in @terms { term = divide_exactly(term, @scale) }
  @constant = divide_exactly(@constant.mul(pivot).sub(factor.mul(pivot_row.constant)), @scale)
  @scale = pivot
}

// A short party's row only names itself, those eliminated after it, and those who pay in full.
fn substitute_back(rows: [Row], eliminated: [Int], determinant: Integer) -> Shares {
  var unpaid = List.filled(rows.size, Integer.from_int(0))
  for party in reverse eliminated {
    row = rows[party]
    var rest = row.constant.mul(determinant)
    for other, term in row.terms {
      if other != party { rest = rest.add(term.mul(unpaid[other])) }
    }

    unpaid[party] = divide_exactly(rest.neg(), row.pivot(party))
  }

  Shares { numerators: unpaid.map(part => determinant.sub(part)), denominator: determinant }
}

fn divide_exactly(dividend: Integer, divisor: Integer) -> Integer {
  division = dividend.div_rem_truncated(divisor) else panic("a pivot is never 0")
  if not division.remainder.is_zero() { panic("Bareiss's divisions leave no remainder") }
  division.quotient
}
