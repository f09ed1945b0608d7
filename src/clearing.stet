// The rules of an exact settlement, and the check that a proposed one follows them.
import big { Integer }
import ./book { Book, Debt }

// The fraction of its debts that each party pays. They all have one denominator, and every exact
// amount is counted in units of one cent divided by it, so that it's a whole number.
pub data Shares { numerators: List<Integer>, denominator: Integer }

// The number of units in a cent.
pub spec fn Shares.scale(self) -> Int { @denominator.value() }

pub spec fn Shares.numerator(self, party: Int) -> Int {
  if 0 <= party < @numerators.size { @numerators[party].value() } else { 0 }
}

pub spec fn Shares.paid_on(self, debt: Debt) -> Int { debt.amount * @numerator(debt.debtor) }

pub spec fn Shares.paid_by(self, debts: [Debt], party: Int) -> Int {
  debts.sum(debt => if debt.debtor == party { @paid_on(debt) } else { 0 })
}

pub spec fn Shares.paid_to(self, debts: [Debt], party: Int) -> Int {
  debts.sum(debt => if debt.creditor == party { @paid_on(debt) } else { 0 })
}

// What a party has and receives.
pub spec fn Shares.funds(self, book: Book, party: Int) -> Int {
  cash = if 0 <= party < book.parties.size { book.parties[party].cash } else { 0 }
  cash * @scale() + @paid_to(book.debts, party)
}

// Each party pays in full if it can, and otherwise pays all that it has and receives.
pub spec fn Shares.clears(self, book: Book) -> Bool {
  @scale() > 0 and @numerators.size == book.parties.size and every party in 0..book.parties.size {
    if @funds(book, party) >= book.owes(party) * @scale() {
      @numerator(party) == @scale()
    } else {
      0 <= @numerator(party) < @scale() and @paid_by(book.debts, party) == @funds(book, party)
    }
  }
}

// The exact payment on a debt.
pub fn Shares.payment(self, debt: Debt) -> Integer {
  require debt.debtor < @numerators.size
  claim result.value() == @paid_on(debt)

  @numerators[debt.debtor].mul_int(debt.amount)
}

// The exact amounts that a party pays and receives.
pub data Totals { pays: Integer, receives: Integer }

pub fn Shares.totals(self, book: Book) -> List<Totals> {
  require @numerators.size == book.parties.size
  claim result.size == book.parties.size
  claim every party, total in result {
    total.pays.value() == @paid_by(book.debts, party)
      and total.receives.value() == @paid_to(book.debts, party)
  }

  zero = Integer.from_int(0)
  var totals = List.filled(book.parties.size, Totals { pays: zero, receives: zero })
  for at, debt in book.debts {
    invariant totals.size == book.parties.size
    invariant every party, total in totals {
      total.pays.value() == @paid_by(book.debts[..at], party)
        and total.receives.value() == @paid_to(book.debts[..at], party)
    }

    payment = @payment(debt)
    totals[debt.debtor].pays = totals[debt.debtor].pays.add(payment)
    totals[debt.creditor].receives = totals[debt.creditor].receives.add(payment)
  }

  totals
}

pub fn Shares.is_clearing(self, book: Book) -> Bool {
  claim result == @clears(book)

  if @denominator.sign() <= 0 or @numerators.size != book.parties.size { return false }

  totals = @totals(book)
  for party, position in book.positions() {
    share = @numerators[party]
    funds = @denominator.mul_int(position.cash).add(totals[party].receives)
    follows_rules = if funds.compare(@denominator.mul_int(position.owes)) >= 0 {
      share.compare(@denominator) == 0
    } else {
      share.sign() >= 0
        and share.compare(@denominator) < 0
        and totals[party].pays.compare(funds) == 0
    }

    if not follows_rules { return false }
  }

  true
}

// The spec's promises, in its own words, follow from `clears`.
pub proof fn keeps_the_promises(book: Book, shares: Shares, party: Int) {
  require shares.clears(book), 0 <= party < book.parties.size

  // Nobody pays more than they owe, or takes money back from a creditor.
  claim every debt in book.debts { 0 <= shares.paid_on(debt) <= debt.amount * shares.scale() }

  // Nobody pays more than they have and receive.
  claim shares.paid_by(book.debts, party) <= shares.funds(book, party)

  // Anyone who can pay in full does so.
  claim if shares.funds(book, party) >= book.owes(party) * shares.scale() {
    every debt in book.debts {
      if debt.debtor == party { shares.paid_on(debt) == debt.amount * shares.scale() }
    }
  }

  // A party pays every creditor the same fraction of their claim.
  claim every a in book.debts {
    every b in book.debts {
      if a.debtor == b.debtor { shares.paid_on(a) * b.amount == shares.paid_on(b) * a.amount }
    }
  }

  pays_its_share(book, shares, party)
}

pub proof fn pays_its_share(book: Book, shares: Shares, party: Int) {
  claim shares.paid_by(book.debts, party) == shares.numerator(party) * book.owes(party)

  sum_scaled(
    book.debts,
    shares.numerator(party),
    debt => if debt.debtor == party { debt.amount } else { 0 },
    debt => if debt.debtor == party { shares.paid_on(debt) } else { 0 },
  )
}

pub proof fn receives_no_more_than_it_is_owed(book: Book, shares: Shares, party: Int) {
  require shares.clears(book)
  claim shares.paid_to(book.debts, party) <= book.is_owed(party) * shares.scale()

  sum_scaled(
    book.debts,
    shares.scale(),
    debt => if debt.creditor == party { debt.amount } else { 0 },
    debt => if debt.creditor == party { debt.amount * shares.scale() } else { 0 },
  )
}
