import random
import ./book { Book }
import ./model
import ./samples { Sketch, book_of, party_count, tangled_book }

fn rounded(cash: [Cents], debts: [(Int, Int, Int)]) -> List<Cents> {
  round_payments(settlement.settle(book_of(cash, debts)))
}

test "payments go to the nearest cent if that balances" {
  expect rounded([100, 0, 0], [(0, 1, 100), (0, 2, 200)]) == [33, 67]
}

test "a party isn't asked for a cent that it doesn't have" {
  // The exact payments are 0.6, 0.7 and 0.7, and the one that's nearest to a half goes down.
  expect rounded([2, 0, 0, 0], [(0, 1, 6), (0, 2, 7), (0, 3, 7)]) == [0, 1, 1]
}

test "a short party isn't left holding a cent" {
  expect rounded([1, 0, 0, 0], [(0, 1, 3), (0, 2, 4), (0, 3, 3)]) == [0, 1, 0]
}

test "a party that can just pay in full still can after rounding" {
  // Party 3 gets a third of a cent from each of three debtors, and owes one cent.
  debts = [(0, 3, 1), (0, 4, 2), (1, 3, 1), (1, 4, 2), (2, 3, 1), (2, 4, 2), (3, 4, 1)]
  payments = rounded([1, 1, 1, 0, 0], debts)
  expect payments[0] + payments[2] + payments[4] == 1 and payments[6] == 1
  expect every at in [0, 2, 4] { payments[at] + payments[at + 1] == 1 }
}

test "the largest total doesn't overflow" {
  third = Int.max_value() / 3
  expect rounded([third + 1, 0, 0], [(0, 1, third + 1), (0, 2, third - 1)])
    == [third / 2 + 1, third / 2]
}

test "the odd cent goes to the largest claim, however slightly it's larger" {
  largest = each(0..3)
  debts = List.filled_by(3, at => (0, at + 1, 500_000_000 + Int(at == largest)))
  expect rounded([1, 0, 0, 0], debts) == List.filled_by(3, at => Int(at == largest))
}

fn expect_least_error(book: Book) {
  exact = model.settlement(book)
  payments = round_payments(settlement.settle(book))
  expect model.rounding_error(book, exact, payments) == model.least_rounding_error(book, exact)
}

// The model's time doubles with each debt.
type FewDebts = Sketch where it.debts.size <= 12

test "a small book is rounded with the least error" (sketch: FewDebts) {
  expect_least_error(sketch.book())
}

test "a tangled book is rounded with the least error" (seed: u64) {
  expect_least_error(tangled_book(seed, party_count, each(30, 100_000)))
}

// Three debtors have a few cents each, and owe almost the same to three creditors.
test "a book with near ties is rounded with the least error" (seed: u64) {
  var rng = random.new(seed)
  cash: List<Cents> = List.filled_by(6, party => if party < 3 { rng.below(6) } else { 0 })
  debts = List.filled_by(9, at => (at / 3, 3 + at % 3, 50_000_000 + rng.below(40)))
  expect_least_error(book_of(cash, debts))
}
