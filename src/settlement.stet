// The exact settlement of a book, and how each party stands in it.
import ./book { Book, Debt, Position }
import ./clearing { Shares }
import ./greatest
import ./rounds { are_the_rounds, fit_the_settlement }
import ./solver

pub type Settlement {
  pub readonly book: Book,
  pub readonly positions: List<Position>,
  pub readonly shares: Shares,
  pub readonly rounds: List<Int?>,  // The round in which each party fell short, from 1, if it did.
}
  claim @book.has_positions(@positions)
  claim @shares.clears(@book)
  claim greatest.pays_the_most(@book, @shares)
  claim are_the_rounds(@book, @rounds) and fit_the_settlement(@book, @rounds, @shares)

// The check is proved to pass. It's kept against a fault in the compiler or in the big integers.
pub fn settle(take book: Book) -> Settlement {
  claim result.book == old book
  claim terminates
  claim never panics except ["deep recursion"]

  solution = solver.solve(book)
  if not solution.shares.is_clearing(book) { panic("the solver's answer follows the rules") }

  positions = book.positions()
  Settlement { book, positions, shares: solution.shares, rounds: solution.rounds }
}

pub type Standing = pays_in_full | short_on_its_own | dragged_down

pub fn Settlement.standing(self, party: Size) -> Standing {
  require party < @book.parties.size
  claim (result is :pays_in_full) == (@shares.numerator(party) == @shares.scale())
  claim (result is :short_on_its_own)
    == (@book.parties[party].cash + @book.is_owed(party) < @book.owes(party))

  // Nobody is called short who has and receives enough.
  claim (result is :pays_in_full)
    == (@shares.funds(@book, party) >= @book.owes(party) * @shares.scale())

  // Nobody is called dragged down unless its debtors really pay it less than they owe.
  claim if result is :dragged_down {
    @shares.paid_to(@book.debts, party) < @book.is_owed(party) * @shares.scale()
  }

  if @positions[party].surplus() < 0 { return :short_on_its_own }

  is_whole = @shares.numerators[party].compare(@shares.denominator) == 0
  if is_whole { :pays_in_full } else { :dragged_down }
}

pub fn Settlement.parties_with(self, standing: Standing) -> List<Int> {
  claim every party in result { 0 <= party < @book.parties.size }
  claim every party in 0..@book.parties.size { result.has(party) == (@standing(party) == standing) }
  claim every at in 1..result.size { result[at - 1] < result[at] }

  everyone = List.filled_by(@book.parties.size, party => party)
  everyone.filter(party => @standing(party) == standing)
}

pub fn Settlement.dragged_down_by_round(self) -> List<Int> {
  claim is_permutation(result, @parties_with(:dragged_down))
  claim every at in 1..result.size { @round_of(result[at - 1]) <= @round_of(result[at]) }

  @parties_with(:dragged_down).sorted_by(party => @round_of(party))
}

// The round in which a short party fell short.
pub fn Settlement.round_of(self, party: Size) -> Int {
  proved require party < @rounds.size and @shares.numerator(party) != @shares.scale()
  claim never panics

  @rounds[party] else panic("a short party fell short in some round")
}

// The exact payment is less than the debt, even if that's by less than a cent.
spec fn Settlement.is_underpaid(self, debt: Debt) -> Bool {
  @shares.paid_on(debt) < debt.amount * @shares.scale()
}

pub spec fn Settlement.underpays(self, debtor: Int, creditor: Int) -> Bool {
  any debt in @book.debts {
    debt.debtor == debtor and debt.creditor == creditor and @is_underpaid(debt)
  }
}

// The parties that underpay a creditor, in order and once each.
pub fn Settlement.underpayers_of(self, creditor: Size) -> List<Int> {
  claim every party in result { 0 <= party < @book.parties.size }
  claim every party in 0..@book.parties.size { result.has(party) == @underpays(party, creditor) }
  claim every at in 1..result.size { result[at - 1] < result[at] }

  // They're the short parties that owe it more than 0.
  claim every party in 0..@book.parties.size {
    result.has(party)
      == (@standing(party) != :pays_in_full and any debt in @book.debts {
        debt.debtor == party and debt.creditor == creditor and debt.amount > 0
      })
  }

  prove every debt in @book.debts {
    @is_underpaid(debt) == (debt.amount > 0 and @standing(debt.debtor) != :pays_in_full)
  }

  debts = @book.debts.filter(debt => {
    debt.creditor == creditor and debt.amount > 0 and @standing(debt.debtor) != :pays_in_full
  })

  var debtors = debts.map(debt => Int(debt.debtor))
  debtors.sort()
  debtors.dedup()
  debtors
}

// A party that receives less than it's owed is underpaid on some debt.
pub proof fn somebody_underpays(exact: Settlement, party: Int) {
  spec book = exact.book
  spec shares = exact.shares

  require shares.paid_to(book.debts, party) < book.is_owed(party) * shares.scale()

  claim any debt in book.debts { debt.creditor == party and exact.is_underpaid(debt) }

  sum_scaled(
    book.debts,
    shares.scale(),
    debt => if debt.creditor == party { debt.amount } else { 0 },
    debt => if debt.creditor == party { debt.amount * shares.scale() } else { 0 },
  )
}
