// Books for the tests of every module.
import big { Integer }
import random
import ./book { Book, Cents, Debt, Party }
import ./clearing { Shares }

// Each debt is a debtor, a creditor and an amount.
pub fn book_of(cash: [Cents], debts: [(Int, Int, Int)]) -> Book {
  Book {
    parties: List.filled_by(cash.size, party => Party { name: "P{party}", cash: cash[party] }),
    debts: debts.map(((debtor, creditor, amount)) => Debt { debtor, creditor, amount }),
  }
}

// Generated books have few parties and small amounts, so that circles and ties are common.
pub const party_count = 5
pub type Member = Int where 0 <= it < party_count
pub type Small = Int where 0 <= it <= 12
pub data Sketch { cash: [Small; party_count], debts: List<(Member, Member, Small)> }

pub fn Sketch.book(self) -> Book {
  var debts = List<(Int, Int, Int)>()
  for (debtor, creditor, amount) in @debts {
    if debtor != creditor { debts.push((debtor, creditor, amount)) }
  }

  // Most parties have little or nothing, or few would be short.
  book_of(@cash.map(cash => cash * cash / 20), debts)
}

// A book in which about half of the pairs have a debt of up to `largest`.
pub fn tangled_book(seed: u64, size: Size, largest: Int) -> Book {
  var rng = random.new(seed), cash = List<Cents>(), debts = List<(Int, Int, Int)>()
  for debtor in 0..size {
    cash.push(rng.below(2) * rng.below(largest))
    for creditor in 0..size {
      if creditor != debtor and rng.below(2) == 0 {
        debts.push((debtor, creditor, 1 + rng.below(largest)))
      }
    }
  }

  book_of(cash, debts)
}

pub fn shares_of(numerators: [Int], denominator: Int) -> Shares {
  Shares {
    numerators: numerators.map(n => Integer.from_int(n)),
    denominator: Integer.from_int(denominator),
  }
}
