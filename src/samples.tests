// Books for the tests of every module.
import ./book { Book, Cents, Debt, Party }

// Each debt is a debtor, a creditor and an amount.
pub fn book_of(cash: [Cents], debts: [(Int, Int, Int)]) -> Book {
  Book {
    parties: List.filled_by(cash.size, party => Party { name: "P{party}", cash: cash[party] }),
    debts: debts.map(((debtor, creditor, amount)) => Debt { debtor, creditor, amount }),
  }
}
