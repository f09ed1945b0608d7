// Suppose that some parties pay more in another settlement. They're short in ours, so all that they
// pay extra has to come from each other, and none of it can go to anyone else. But the one of them
// that's nearest to a full payer owes something to a party outside the group.
part of greatest

spec fn is_way_out(debt: Debt, party: Int, distances: [Size]) -> Bool {
  debt.debtor == party
    and debt.amount > 0
    and debt.debtor < distances.size
    and debt.creditor < distances.size
    and distances[debt.creditor] < distances[debt.debtor]
}

spec fn has_ways_out(book: Book, ours: Shares, distances: [Size]) -> Bool {
  distances.size == book.parties.size and every party in 0..book.parties.size {
    ours.numerator(party) == ours.scale()
      or any debt in book.debts { is_way_out(debt, party, distances) }
  }
}

// How much larger a party's share is in the other settlement, over both denominators.
spec fn extra(ours: Shares, other: Shares, party: Int) -> Int {
  max(0, other.numerator(party) * ours.scale() - ours.numerator(party) * other.scale())
}

// The extra payment on a debt, if its creditor pays nothing extra in turn.
spec fn leak(ours: Shares, other: Shares, debt: Debt) -> Int {
  if extra(ours, other, debt.creditor) > 0 {
    0
  } else {
    debt.amount * extra(ours, other, debt.debtor)
  }
}

spec fn extra_paid(ours: Shares, other: Shares, debts: [Debt], party: Int) -> Int {
  debts.sum(debt => if debt.debtor == party {
    debt.amount * extra(ours, other, debt.debtor)
  } else {
    0
  })
}

spec fn extra_received(ours: Shares, other: Shares, debts: [Debt], party: Int) -> Int {
  debts.sum(debt => if debt.creditor == party {
    debt.amount * extra(ours, other, debt.debtor)
  } else {
    0
  })
}

spec fn extra_passed_on(ours: Shares, other: Shares, debts: [Debt], party: Int) -> Int {
  if extra(ours, other, party) > 0 { extra_received(ours, other, debts, party) } else { 0 }
}

proof fn bound_receipts(ours: Shares, other: Shares, debts: [Debt], party: Int) {
  claim other.paid_to(debts, party) * ours.scale() - ours.paid_to(debts, party) * other.scale()
    <= extra_received(ours, other, debts, party)

  if debts.last() is some(last) {
    bound_receipts(ours, other, debts[..debts.size - 1], party)
    prove other.paid_on(last) * ours.scale() - ours.paid_on(last) * other.scale()
      <= last.amount * extra(ours, other, last.debtor)
  }
}

proof fn extra_comes_from_debtors(book: Book, ours: Shares, other: Shares, party: Int) {
  require ours.clears(book), is_affordable(book, other), 0 <= party < book.parties.size
  claim extra_paid(ours, other, book.debts, party)
    <= extra_passed_on(ours, other, book.debts, party)

  sum_scaled(
    book.debts,
    extra(ours, other, party),
    debt => if debt.debtor == party { debt.amount } else { 0 },
    debt => if debt.debtor == party { debt.amount * extra(ours, other, debt.debtor) } else { 0 },
  )
  if extra(ours, other, party) > 0 {
    clearing.pays_its_share(book, ours, party)
    clearing.pays_its_share(book, other, party)
    bound_receipts(ours, other, book.debts, party)
    prove ours.numerator(party) < ours.scale()
    prove ours.numerator(party) * book.owes(party) * other.scale()
      == ours.funds(book, party) * other.scale()
    prove other.numerator(party) * book.owes(party) * ours.scale()
      <= other.funds(book, party) * ours.scale()
  }
}

// The extra payments of the first `count` parties, less what they pass on.
proof fn leaks_add_up(book: Book, ours: Shares, other: Shares, count: Int) {
  require ours.clears(book), is_affordable(book, other), 0 <= count <= book.parties.size
  claim book.debts.sum(debt => net_extra(ours, other, debt, count)) <= 0
  decreases count

  if count > 0 {
    leaks_add_up(book, ours, other, count - 1)
    extra_comes_from_debtors(book, ours, other, count - 1)
    one_more_party(ours, other, book.debts, count - 1)
  }
}

spec fn net_extra(ours: Shares, other: Shares, debt: Debt, count: Int) -> Int {
  amount = debt.amount * extra(ours, other, debt.debtor)
  paid = if debt.debtor < count { amount } else { 0 }
  passed_on = if debt.creditor < count and extra(ours, other, debt.creditor) > 0 {
    amount
  } else {
    0
  }

  paid - passed_on
}

proof fn one_more_party(ours: Shares, other: Shares, debts: [Debt], party: Int) {
  claim debts.sum(debt => net_extra(ours, other, debt, party + 1))
    == debts.sum(debt => net_extra(ours, other, debt, party))
      + extra_paid(ours, other, debts, party)
      - extra_passed_on(ours, other, debts, party)
}

proof fn nothing_leaks(book: Book, ours: Shares, other: Shares) {
  require ours.clears(book), is_affordable(book, other)
  claim every debt in book.debts { leak(ours, other, debt) == 0 }

  leaks_add_up(book, ours, other, book.parties.size)
  sum_same(
    book.debts,
    debt => net_extra(ours, other, debt, book.parties.size),
    debt => leak(ours, other, debt),
  )
}

proof fn pays_no_extra(book: Book, ours: Shares, other: Shares, distances: [Size], party: Int) {
  require ours.clears(book), is_affordable(book, other), has_ways_out(book, ours, distances)
  require 0 <= party < book.parties.size
  claim extra(ours, other, party) == 0
  decreases distances[party]

  if book.debts.first_where(debt => is_way_out(debt, party, distances)) is some(way_out) {
    pays_no_extra(book, ours, other, distances, way_out.creditor)
    nothing_leaks(book, ours, other)
  }
}

proof fn ways_out_show_the_most(book: Book, ours: Shares, distances: [Size]) {
  require ours.clears(book), has_ways_out(book, ours, distances)
  claim pays_the_most(book, ours)

  prove every other: Shares {
    if is_affordable(book, other) {
      every party in 0..book.parties.size { extra(ours, other, party) == 0 }
    }
  } by {
    prove every party in 0..book.parties.size { extra(ours, other, party) == 0 } by {
      pays_no_extra(book, ours, other, distances, party)
    }
  }
}
