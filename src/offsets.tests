import ./book { Book }
import ./model
import ./samples { Sketch, book_of, tangled_book }
import ./settlement { settle }

fn sent_in(book: Book) -> List<Int> {
  split_payments(plan.propose(settle(book))).map(split => Int(split.sent))
}

test "money that would only go round a circle stays where it is" {
  size = each(2, 3, 7)
  debts = List.filled_by(size, party => (party, (party + 1) % size, 100))
  expect sent_in(book_of(List.filled(size, 0), debts)) == List.filled(size, 0)
}

test "the longer circle is offset, where two share a payment" {
  book = book_of([100, 100, 0], [(0, 1, 100), (1, 0, 100), (1, 2, 100), (2, 0, 100)])
  expect sent_in(book) == [0, 100, 0, 0]
}

test "a chain is sent in full, since nobody sends to a party that it doesn't owe" {
  expect sent_in(book_of([100, 0, 0], [(0, 1, 100), (1, 2, 100)])) == [100, 100]
}

test "amounts up to the most that's allowed are split" {
  third = Int.max_value() / 3
  expect sent_in(book_of([third, 0], [(0, 1, third + 1), (1, 0, 1)])) == [third, 0]
  expect sent_in(book_of([1, 0], [(0, 1, third + 1), (1, 0, third)])) == [1, 0]
}

fn expect_the_least_is_sent(book: Book) {
  proposed = plan.propose(settle(book))
  splits = split_payments(proposed)
  paid = proposed.payments.map(payment => Int(payment.paid))
  expect splits.map(split => split.debt) == book.debts
  expect splits.map(split => split.offset + split.sent) == paid
  for party in 0..book.parties.size {
    expect splits.filter(split => split.debt.debtor == party).sum(split => split.offset)
      == splits.filter(split => split.debt.creditor == party).sum(split => split.offset)
  }

  expect splits.sum(split => split.sent) == model.least_sent(book, paid)
}

test "a small book sends as little as the model" (sketch: Sketch) {
  expect_the_least_is_sent(sketch.book())
}

test "a tangled book sends as little as the model" (seed: u64) {
  expect_the_least_is_sent(tangled_book(seed, 7, each(3, 5_000_000)))
}
