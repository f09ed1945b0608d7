// What it means for a party to fall short in a round. Round 1 supposes that everyone pays in full.
// Each later one supposes that those who are short so far pay all that they have and receive.
import ./book { Book }
import ./clearing { Shares }

// Which parties fell short in this round or an earlier one.
pub spec fn short_after(rounds: [Int?], round: Int) -> [Bool] {
  rounds.map(each => each is some(fell_short) and fell_short <= round)
}

// The short parties pay all that they have and receive, and the others pay in full.
pub spec fn supposes(book: Book, is_short: [Bool], shares: Shares) -> Bool {
  shares.scale() > 0 and every party, short in is_short {
    if short {
      shares.paid_by(book.debts, party) == shares.funds(book, party)
    } else {
      shares.numerator(party) == shares.scale()
    }
  }
}

// A round adds exactly those who then can't pay in full.
pub spec fn is_next_round(book: Book, was_short: [Bool], is_short: [Bool]) -> Bool {
  opaque
  was_short.size == is_short.size and every shares: Shares {
    if supposes(book, was_short, shares) {
      every party, short in is_short {
        short == (was_short[party] or shares.funds(book, party) < book.owes(party) * shares.scale())
      }
    }
  }
}

// `rounds` has the round in which each party fell short, or none if it never does.
pub spec fn are_the_rounds(book: Book, rounds: [Int?]) -> Bool {
  rounds.size == book.parties.size
    and every each in rounds {
      if each is some(round) { round >= 1 }
    }
    and every round: Int {
      if round >= 1 {
        is_next_round(book, short_after(rounds, round - 1), short_after(rounds, round))
      }
    }
}

// Exactly the short parties have a round, and it's the first for those who are short on their own.
pub spec fn fit_the_settlement(book: Book, rounds: [Int?], shares: Shares) -> Bool {
  rounds.size == book.parties.size and every party, round in rounds {
    (round is none) == (shares.numerator(party) == shares.scale())
      and (round == 1) == (book.cash(party) + book.is_owed(party) < book.owes(party))
  }
}
