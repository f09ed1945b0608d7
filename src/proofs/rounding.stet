// A settlement is a flow that can be rounded.
part of rounding

proof fn totals_are_in_range(exact: Settlement, party: Int) {
  require 0 <= party < exact.book.parties.size

  spec book = exact.book
  spec shares = exact.shares
  claim 0
    <= shares.paid_by(book.debts, party)
    <= shares.funds(book, party)
    <= Int.max_value() * shares.scale()
  claim 0 <= book.cash(party) * shares.scale() <= Int.max_value() * shares.scale()

  clearing.keeps_the_promises(book, shares, party)
  clearing.receives_no_more_than_it_is_owed(book, shares, party)
  prove book.is_owed(party) <= book.debts.sum(debt => debt.amount)
  prove book.cash(party) + book.is_owed(party) <= Int.max_value()
}
