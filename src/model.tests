// A slow model of the spec for small books. It uses Cramer's rule, and none of the program's code.
import big { Integer }
import ./book { Book }

// Party p pays `tops[p] / bottom` of each of its debts.
pub data Fractions { tops: List<i128>, bottom: i128 }

pub fn owes(book: Book, party: Int) -> Int {
  book.debts.sum(debt => if debt.debtor == party { debt.amount } else { 0 })
}

// What a party has and receives, times `bottom`.
fn funds(book: Book, paid: Fractions, party: Int) -> i128 {
  var total = paid.bottom * book.parties[party].cash
  for debt in book.debts {
    if debt.creditor == party { total += paid.tops[debt.debtor] * debt.amount }
  }

  total
}

fn determinant(matrix: [List<Int>]) -> i128 {
  if matrix.is_empty() { return 1 }

  var total: i128 = 0
  for column, entry in matrix[0] {
    if entry == 0 { continue }
    var minor = copy matrix[1..]
    for edit row in minor { _ = row.remove(column) }
    total += determinant(minor) * entry * if column % 2 == 0 { 1 } else { -1 }
  }

  total
}

// The payments if the short parties pay all that they have and receive, and the rest pay in full.
fn supposing(book: Book, is_short: [Bool]) -> Fractions? {
  size = book.parties.size
  var matrix = List.filled(size, List.filled(size, 0)), right = List.filled(size, 1)
  for party in 0..size {
    matrix[party][party] = if is_short[party] { owes(book, party) } else { 1 }
    if is_short[party] { right[party] = book.parties[party].cash }
  }

  for debt in book.debts {
    if is_short[debt.creditor] { matrix[debt.creditor][debt.debtor] -= debt.amount }
  }

  bottom = determinant(matrix)
  if bottom <= 0 { return none }

  var tops = List<i128>()
  for party in 0..size {
    var replaced = copy matrix
    for at, edit row in replaced { row[party] = right[at] }
    tops.push(determinant(replaced))
  }

  Fractions { tops, bottom }
}

// Tries every set of short parties, and returns those in which nobody pays more than they owe, or
// more than they have and receive.
pub fn affordable_settlements(book: Book) -> List<Fractions> {
  size = book.parties.size
  var found = List<Fractions>()
  for bits in 0..(1 << size) {
    paid = supposing(book, List.filled_by(size, party => (bits >> party) % 2 == 1)) else continue
    is_affordable = every party, top in paid.tops {
      0 <= top <= paid.bottom and top * owes(book, party) <= funds(book, paid, party)
    }

    if is_affordable { found.push(paid) }
  }

  found
}

// The round in which each party falls short, solving from scratch in each.
pub fn rounds(book: Book) -> List<Int?> {
  var found = List<Int?>.filled(book.parties.size, none)
  for round in 1..=book.parties.size {
    paid = supposing(book, found.map(each => each is not none)) else panic("a round has a solution")
    for party, edit fell_short in found {
      if fell_short is none and funds(book, paid, party) < paid.bottom * owes(book, party) {
        fell_short = round
      }
    }
  }

  found
}

// The affordable settlement that pays the most.
pub fn settlement(book: Book) -> Fractions {
  all = affordable_settlements(book)
  most = all.first_where(ours => all.all(other => pays_at_least(ours, other)))
  most else panic("one settlement pays the most")
}

fn pays_at_least(ours: Fractions, other: Fractions) -> Bool {
  every party, top in ours.tops {
    product(top, other.bottom).compare(product(other.tops[party], ours.bottom)) >= 0
  }
}

fn product(a: i128, b: i128) -> Integer { Integer.from_i128(a).mul(Integer.from_i128(b)) }

// How far the payments are from the exact ones in all, times `bottom`. It's none if a payment, or
// what a party pays in all or keeps, is off by a whole cent.
pub fn rounding_error(book: Book, paid: Fractions, payments: [Int]) -> i128? {
  var total: i128 = 0
  var pays = List<i128>.filled(book.parties.size, 0)
  var keeps = List<i128>.filled(book.parties.size, 0)
  for at, debt in book.debts {
    error = paid.bottom * payments[at] - paid.tops[debt.debtor] * debt.amount
    if error.abs() >= paid.bottom { return none }
    total += error.abs()
    pays[debt.debtor] += error
    keeps[debt.debtor] -= error
    keeps[debt.creditor] += error
  }

  if (pays + keeps).any(error => error.abs() >= paid.bottom) { none } else { total }
}

// Tries rounding every set of the payments up, and the rest down.
pub fn least_rounding_error(book: Book, paid: Fractions) -> i128 {
  var roundings: List<List<Int>> = [[]]
  for debt in book.debts {
    exact = paid.tops[debt.debtor] * debt.amount
    down = Int(exact / paid.bottom)
    choices: List<Int> = if exact % paid.bottom == 0 { [down] } else { [down, down + 1] }
    roundings = roundings.flat_map(earlier => choices.map(cents => earlier + [cents]))
  }

  errors = roundings.filter_map(payments => rounding_error(book, paid, payments))
  errors.min() else panic("some rounding stays close")
}

// The least that can be sent of these payments, one for each debt. It starts by sending them all,
// and while any circle of parties could send less between them, takes that off.
pub fn least_sent(book: Book, paid: [Int]) -> Int {
  var sent = copy paid
  while first_saving(book, paid, sent) is some(changes) {
    cents = changes.map(((at, sign)) => if sign < 0 { sent[at] } else { paid[at] - sent[at] }).min()
      else panic("a circle has payments")
    for (at, sign) in changes { sent[at] += sign * cents }
  }

  sent.sum()
}

// Tries every circle. Each of its payments would send more (1) or less (-1).
fn first_saving(book: Book, paid: [Int], sent: [Int]) -> List<(Int, Int)>? {
  var paths = List.filled_by(book.parties.size, party => Way { parties: [party], changes: [] })
  while paths.pop() is some(path) {
    here = path.parties[path.parties.size - 1]
    for at, debt in book.debts {
      can_send_more = debt.debtor == here and sent[at] < paid[at]
      if not can_send_more and not (debt.creditor == here and sent[at] > 0) { continue }

      (next, sign) = if can_send_more { (debt.creditor, 1) } else { (debt.debtor, -1) }
      changes = path.changes + [(at, sign)]
      if next == path.parties[0] and changes.sum(change => change.1) < 0 { return changes }
      if next > path.parties[0] and not path.parties.has(next) {
        paths.push(Way { parties: path.parties + [next], changes })
      }
    }
  }

  none
}

data Way { parties: List<Int>, changes: List<(Int, Int)> }
