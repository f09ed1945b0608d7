// A circle with no cash in it can follow the rules of `clearing` while paying less than it could.
// This module says that a settlement doesn't, so that anyone who can pay in full does so.
import ./book { Book }
import ./clearing { Shares }

// Nobody pays more than they owe, or more than they have and receive.
pub spec fn is_affordable(book: Book, shares: Shares) -> Bool {
  shares.scale() > 0 and every party in 0..book.parties.size {
    shares.numerator(party) <= shares.scale()
      and shares.paid_by(book.debts, party) <= shares.funds(book, party)
  }
}

// No affordable settlement has any party pay a larger fraction of its debts.
pub spec fn pays_the_most(book: Book, shares: Shares) -> Bool {
  every other: Shares {
    if is_affordable(book, other) {
      every party in 0..book.parties.size {
        other.numerator(party) * shares.scale() <= shares.numerator(party) * other.scale()
      }
    }
  }
}
