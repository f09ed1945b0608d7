// What the parties have agreed: the cash that each can contribute, and who owes what to whom.

pub type Cents = Int where it >= 0

pub data Party { name: Text, cash: Cents }

// The debtor and the creditor are positions in `Book.parties`.
pub data Debt { debtor: Size, creditor: Size, amount: Cents } where debtor != creditor

// All the cash and debts together fit in an Int, so no total of them can overflow.
pub data Book { parties: List<Party>, debts: List<Debt> }
  where debts.all(debt => debt.debtor < parties.size and debt.creditor < parties.size),
    parties.sum(party => party.cash) + debts.sum(debt => debt.amount) <= Int.max_value()

pub spec fn Book.cash(self, party: Int) -> Int {
  if 0 <= party < @parties.size { @parties[party].cash } else { 0 }
}

// What a party owes to all its creditors.
pub spec fn Book.owes(self, party: Int) -> Int {
  @debts.sum(debt => if debt.debtor == party { debt.amount } else { 0 })
}

// What all its debtors owe to a party.
pub spec fn Book.is_owed(self, party: Int) -> Int {
  @debts.sum(debt => if debt.creditor == party { debt.amount } else { 0 })
}

// A party's position if every debt were paid in full.
pub data Position { cash: Cents, owes: Cents, is_owed: Cents }

// Negative if the party is short on its own.
pub fn Position.surplus(self) -> Int { @cash + @is_owed - @owes }

pub spec fn Book.has_positions(self, positions: [Position]) -> Bool {
  positions.size == @parties.size and every party, position in positions {
    position.cash == @parties[party].cash
      and position.owes == @owes(party)
      and position.is_owed == @is_owed(party)
  }
}

pub fn Book.positions(self) -> List<Position> {
  claim @has_positions(result)
  claim every position in result { position.cash + position.is_owed <= Int.max_value() }
  claim never panics

  var positions = @parties.map(party => Position { cash: party.cash, owes: 0, is_owed: 0 })
  for at, debt in @debts {
    invariant positions.size == @parties.size
    invariant every party, position in positions {
      position.cash == @parties[party].cash
        and position.owes
          == @debts[..at].sum(each => if each.debtor == party { each.amount } else { 0 })
        and position.is_owed
          == @debts[..at].sum(each => if each.creditor == party { each.amount } else { 0 })
    }

    invariant every position in positions {
      position.owes <= @debts[..at].sum(each => each.amount)
        and position.is_owed <= @debts[..at].sum(each => each.amount)
    }

    positions[debt.debtor].owes += debt.amount
    positions[debt.creditor].is_owed += debt.amount
  }

  positions
}
