// A circle with no cash in it can follow the rules of `clearing` while paying less than it could.
// This module checks that a settlement doesn't, so that anyone who can pay in full does so.
//
// It's enough that each short party has a chain of debts to a party that pays in full.
import ./book { Book, Debt }
import ./clearing { Shares }

part proofs/greatest

// Nobody pays more than they owe, or more than they have and receive.
pub spec fn is_affordable(book: Book, shares: Shares) -> Bool {
  shares.scale() > 0 and every party in 0..book.parties.size {
    shares.numerator(party) <= shares.scale()
      and shares.paid_by(book.debts, party) <= shares.funds(book, party)
  }
}

// No affordable settlement has any party pay a larger fraction of its debts.
pub spec fn pays_the_most(book: Book, shares: Shares) -> Bool {
  every other: Shares {
    if is_affordable(book, other) {
      every party in 0..book.parties.size {
        other.numerator(party) * shares.scale() <= shares.numerator(party) * other.scale()
      }
    }
  }
}

pub fn is_greatest(book: Book, shares: Shares) -> Bool {
  proved require shares.clears(book)
  claim if result { pays_the_most(book, shares) }

  is_short = shares.numerators.map(share => share.compare(shares.denominator) < 0)
  distances = distances_to_full_payers(book, is_short)
  var has_way_out = List.filled(is_short.size, false)
  for at, debt in book.debts {
    invariant has_way_out.size == book.parties.size
    invariant every party, found in has_way_out {
      if found {
        any earlier in book.debts[..at] { is_way_out(earlier, party, distances) }
      }
    }

    if debt.amount > 0 and distances[debt.creditor] < distances[debt.debtor] {
      has_way_out[debt.debtor] = true
    }
  }

  for party in 0..is_short.size {
    if is_short[party] and not has_way_out[party] { return false }
  }

  proof ways_out_show_the_most(book, shares, distances)
  true
}

// The number of debts in the shortest chain from each party to one that pays in full. It's 0 if
// there's no such chain.
fn distances_to_full_payers(book: Book, is_short: [Bool]) -> List<Size> {
  claim result.size == is_short.size

  var debtors = List.filled(is_short.size, List<Size>())
  for debt in book.debts {
    if debt.amount > 0 { debtors[debt.creditor].push(debt.debtor) }
  }

  var distances = List<Size>.filled(is_short.size, 0), reached = Deque<Size>()
  for party, short in is_short {
    if not short { reached.push_back(party) }
  }

  while reached.pop_front() is some(creditor) {
    for debtor in debtors[creditor] {
      if is_short[debtor] and distances[debtor] == 0 {
        distances[debtor] = distances[creditor] + 1
        reached.push_back(debtor)
      }
    }
  }

  distances
}
