import ./samples { Sketch, book_of, tangled_book }
import ./settlement { settle }

test "the check rejects a rounding that moves a payment or a total by a cent" {
  // Each exact payment is two thirds of a cent.
  exact = settle(book_of([2, 0, 0, 0], [(0, 1, 5), (0, 2, 5), (0, 3, 5)]))
  expect checked(exact, [1, 0, 1]) is not none
  expect checked(exact, [1, 1, 1]) is none
  expect checked(exact, [1, 0, 0]) is none
  expect checked(exact, [2, 0, 0]) is none
}

test "the check rejects a rounding that gives one creditor all the odd cents" {
  // Each exact payment is half a cent.
  exact = settle(book_of([1, 1, 0, 0], [(0, 2, 5), (0, 3, 5), (1, 2, 5), (1, 3, 5)]))
  expect checked(exact, [1, 0, 0, 1]) is not none
  expect checked(exact, [1, 0, 1, 0]) is none
}

// Replays the payments on plain purses.
fn expect_payable(book: Book) {
  plan = propose(settle(book))
  var purses = book.parties.map(party => Int(party.cash))
  for at, debt in book.debts {
    paid = plan.payments[at].paid
    expect paid <= debt.amount
    purses[debt.debtor] -= paid
    purses[debt.creditor] += paid
  }

  expect purses == plan.accounts.map(account => account.keeps())
  expect purses.all(purse => purse >= 0)
  for at, debt in book.debts {
    expect plan.payments[at].paid == debt.amount or purses[debt.debtor] == 0
  }
}

test "a small book has a plan that everyone can pay" (sketch: Sketch) {
  expect_payable(sketch.book())
}

test "a tangled book has a plan that everyone can pay" (seed: u64) {
  expect_payable(tangled_book(seed, 12, each(3, 5_000_000)))
}
