import big { Integer }
import ./model
import ./samples { Sketch, book_of, party_count, tangled_book }

fn Settlement.standings(self) -> List<Standing> {
  List.filled_by(@book.parties.size, party => @standing(party))
}

test "those short on their own are told from those dragged down" {
  // The second party could pay if it were paid. The third gets exactly enough.
  book = book_of([40, 10, 50, 0], [(0, 1, 100), (1, 2, 100), (2, 3, 100)])
  expect settle(book).standings()
    == [:short_on_its_own, :dragged_down, :pays_in_full, :pays_in_full]
}

test "a party that's let down, but would be short anyway, is short on its own" {
  book = book_of([0, 0, 0], [(0, 1, 99), (1, 2, 100)])
  expect settle(book).standings() == [:short_on_its_own, :short_on_its_own, :pays_in_full]
}

// For each party, -1, 0 or 1 as the settlement pays less than the model's, the same or more.
fn compare(shares: Shares, paid: model.Fractions) -> List<Int> {
  List.filled_by(paid.tops.size, party => {
    ours = shares.numerators[party].mul(Integer.from_i128(paid.bottom))
    ours.compare(shares.denominator.mul(Integer.from_i128(paid.tops[party])))
  })
}

fn expect_same_as_model(book: Book) {
  settlement = settle(book)
  comparisons = model.affordable_settlements(book).map(paid => compare(settlement.shares, paid))
  expect comparisons.any(signs => signs.all(sign => sign == 0))
  expect comparisons.all(signs => signs.all(sign => sign >= 0))

  rounds = model.rounds(book)
  expect settlement.rounds == rounds
  expect settlement.standings() == rounds.map(round => match round {
    none => Standing.pays_in_full
    some(1) => Standing.short_on_its_own
    some(_) => Standing.dragged_down
  })
}

test "a small book matches the model" (sketch: Sketch) { expect_same_as_model(sketch.book()) }

test "a tangled book matches the model" (seed: u64) {
  expect_same_as_model(tangled_book(seed, party_count, 100_000))
}

test "every book of three parties with tiny amounts matches the model" {
  pairs = [(0, 1), (0, 2), (1, 0), (1, 2), (2, 0), (2, 1)]
  for cash in 0..2 {
    for code in 0..3.pow(6) {
      debts = List.filled_by(6, at => (pairs[at].0, pairs[at].1, code / 3.pow(at) % 3))
      expect_same_as_model(book_of([cash, 0, 0], debts))
    }
  }
}
