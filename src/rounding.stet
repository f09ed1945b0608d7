// Rounds the exact payments to whole cents, all together. The settlement is a flow of money that
// balances at every party, and it still has to once it's rounded.
import ./book { Book, Cents, Debt }
import ./clearing { Shares }
import ./flow { Flow, Edge }
import ./numbers { Numbers, item }
import ./settlement { Settlement }

part proofs/rounding

// Money goes from a party's purse to its outbox, and from there to its creditors' purses. What it
// keeps goes to the bank, where its cash came from.
const bank = 0
fn purse(party: Size) -> Int { 2 * party + 1 }
fn outbox(party: Size) -> Int { 2 * party + 2 }

// What a party pays, and what it receives, on the first `count` debts.
pub spec fn paid_by(book: Book, amounts: [Int], party: Int, count: Int) -> Int {
  decreases count

  if not 0 < count <= book.debts.size { return 0 }
  paid_by(book, amounts, party, count - 1)
    + if book.debts[count - 1].debtor == party { item(amounts, count - 1) } else { 0 }
}

pub spec fn paid_to(book: Book, amounts: [Int], party: Int, count: Int) -> Int {
  decreases count

  if not 0 < count <= book.debts.size { return 0 }
  paid_to(book, amounts, party, count - 1)
    + if book.debts[count - 1].creditor == party { item(amounts, count - 1) } else { 0 }
}

// Less than a cent from an exact amount.
pub spec fn is_near(shares: Shares, cents: Int, exact: Int) -> Bool {
  -shares.scale() < cents * shares.scale() - exact < shares.scale()
}

// These payments are each near the exact one, and so is what each party pays in all, and what it
// keeps.
pub spec fn is_rounding(exact: Settlement, amounts: [Int]) -> Bool {
  book = exact.book
  shares = exact.shares
  amounts.size == book.debts.size
    and every at, debt in book.debts { is_near(shares, amounts[at], shares.paid_on(debt)) }
    and every party in 0..book.parties.size {
      pays = paid_by(book, amounts, party, book.debts.size)
      keeps = book.cash(party) + paid_to(book, amounts, party, book.debts.size) - pays
      is_near(shares, pays, shares.paid_by(book.debts, party))
        and is_near(shares, keeps, shares.funds(book, party) - shares.paid_by(book.debts, party))
    }
}

// How far the payments are from the exact ones, in all.
pub spec fn total_error(exact: Settlement, amounts: [Int]) -> Int {
  range_list(0, exact.book.debts.size).sum(at => error_on(exact, amounts, at))
}

spec fn error_on(exact: Settlement, amounts: [Int], at: Int) -> Int {
  debt = exact.book.debts.get(at) else return 0
  error = exact.shares.paid_on(debt) - item(amounts, at) * exact.shares.scale()
  max(error, -error)
}

pub spec fn has_least_error(exact: Settlement, amounts: [Int]) -> Bool {
  every other: Numbers {
    if is_rounding(exact, other.items) {
      total_error(exact, amounts) <= total_error(exact, other.items)
    }
  }
}

// Returns the payment on each debt.
pub fn round_payments(exact: Settlement) -> List<Cents> {
  claim is_rounding(exact, result.map(cents => Int(cents)))
  claim has_least_error(exact, result.map(cents => Int(cents)))

  money = flow_of(exact)
  proof exact_flow_balances(exact, money)
  rounded = money.round()
  proof payments_are_a_rounding(exact, money, rounded)
  proof payments_have_least_error(exact, money, rounded)
  rounded[..exact.book.debts.size].map(cents => Cents(cents))
}

// The payments come first, in the order of the debts.
fn flow_of(exact: Settlement) -> Flow {
  claim result.is_in_range() and is_flow_of(exact, result)

  scale = exact.shares.denominator
  var edges = exact.book.debts.map(debt => {
    Edge {
      from: outbox(debt.debtor),
      to: purse(debt.creditor),
      amount: exact.shares.payment(debt),
      is_payment: true,
    }
  })

  // A total may go either way at no cost, so that it's the payments that stay nearest.
  for party, totals in exact.shares.totals(exact.book) {
    invariant Flow { node_count: 2 * exact.book.parties.size + 1, scale, edges }.is_in_range()
    invariant edges.size == exact.book.debts.size + 3 * party and has_payments(exact, edges)
    invariant every earlier in 0..party { has_totals(exact, edges, earlier) }

    proof totals_are_in_range(exact, party)
    cash = scale.mul_int(exact.book.parties[party].cash)
    keeps = cash.add(totals.receives).sub(totals.pays)
    edges.push(Edge { from: bank, to: purse(party), amount: cash, is_payment: false })
    edges.push(Edge {
      from: purse(party),
      to: outbox(party),
      amount: totals.pays,
      is_payment: false,
    })

    edges.push(Edge { from: purse(party), to: bank, amount: keeps, is_payment: false })
  }

  Flow { node_count: 2 * exact.book.parties.size + 1, scale, edges }
}
