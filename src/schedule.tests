import ./book { Book }
import ./samples { Sketch, book_of, tangled_book }
import ./settlement { settle }

fn schedule_of(book: Book) -> Schedule { arrange(plan.propose(settle(book))) }

test "a party waits only until it holds enough for all its transfers" {
  // The third is sent 10 in step 1, and 10 more in step 2.
  (cash, step) = each((20, 1), (19, 2), (10, 2), (9, 3), (0, 3))
  book = book_of([20, 0, cash, 0, 0], [(0, 1, 10), (0, 2, 10), (1, 2, 10), (2, 3, 5), (2, 4, 15)])
  expect schedule_of(book).steps[..3] == [1, 2, step]
}

test "an offset is nothing to wait for" {
  book = book_of([5, 0], [(0, 1, 105), (1, 0, 100)])
  expect schedule_of(book).steps == [1, 1]
}

// Makes the transfers with plain purses. Money that's sent arrives when its step is over.
fn expect_workable(book: Book) {
  schedule = schedule_of(book)
  var purses = book.parties.map(party => Int(party.cash))
  for step in 1..=book.parties.size {
    var arriving = List.filled(purses.size, 0)
    for party, edit purse in purses {
      transfers = schedule.splits.filter(split => split.debt.debtor == party)
      if step < schedule.steps[party] { expect purse < transfers.sum(split => split.sent) }
      if step != schedule.steps[party] { continue }

      for split in transfers {
        expect purse >= split.sent
        purse -= split.sent
        arriving[split.debt.creditor] += split.sent
      }
    }

    for party, cents in arriving { purses[party] += cents }
  }

  expect schedule.steps.all(step => 1 <= step <= book.parties.size)
  expect purses == schedule.plan.accounts.map(account => account.keeps())
}

test "a small book's transfers can be made, and nobody waits for nothing" (sketch: Sketch) {
  expect_workable(sketch.book())
}

test "a tangled book's transfers can be made, and nobody waits for nothing" (seed: u64) {
  expect_workable(tangled_book(seed, 12, each(3, 5_000_000)))
}
