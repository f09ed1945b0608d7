// The proposed settlement: payments in whole cents, checked against the exact ones.
import big { Integer }
import ./book { Book, Cents, Debt }
import ./clearing { Shares }
import ./numbers { item }
import ./rounding { is_near }
import ./settlement { Settlement }

part proofs/plan

pub data Payment { debt: Debt, paid: Cents }

// A party's money in the plan.
pub data Account { cash: Cents, receives: Cents, pays: Cents }

pub fn Account.keeps(self) -> Int { @cash + @receives - @pays }

pub type Plan {
  pub readonly exact: Settlement,
  pub readonly payments: List<Payment>,
  pub readonly accounts: List<Account>,
}
  claim @payments.map(payment => payment.debt) == @exact.book.debts
  claim adds_up(@exact.book, @payments, @accounts)
  claim stays_close(@exact, @payments, @accounts)

// The check is proved to pass. It's kept against a fault in the compiler or in the big integers.
pub fn propose(take exact: Settlement) -> Plan {
  claim result.exact == old exact
  claim rounding.has_least_error(result.exact, result.payments.map(payment => Int(payment.paid)))

  amounts = rounding.round_payments(exact)
  plan = checked(exact, amounts)

  // This step is what shows that the panic below is never reached.
  prove plan is not none
  plan else panic("rounding moves no amount by a whole cent")
}

fn checked(take exact: Settlement, amounts: [Cents]) -> Plan? {
  claim if result is some(plan) {
    plan.exact == old exact
      and plan.payments.map(payment => Int(payment.paid))
        == amounts[..plan.payments.size].map(cents => Int(cents))
  }

  claim if rounding.is_rounding(old exact, amounts.map(cents => Int(cents))) { result is not none }

  debts = exact.book.debts
  payments = List.filled_by(debts.size, at => Payment { debt: debts[at], paid: amounts[at] })
  accounts = add_up(exact.book, payments)
  proof roundings_stay_close(exact, amounts.map(cents => Int(cents)), payments, accounts)
  if not is_close(exact, payments, accounts) { return none }
  Plan { exact, payments, accounts }
}

pub spec fn paid_by(payments: [Payment], party: Int) -> Int {
  payments.sum(payment => if payment.debt.debtor == party { payment.paid } else { 0 })
}

pub spec fn paid_to(payments: [Payment], party: Int) -> Int {
  payments.sum(payment => if payment.debt.creditor == party { payment.paid } else { 0 })
}

// What a party receives less what it pays.
pub spec fn Plan.net(self, party: Int) -> Int {
  paid_to(@payments, party) - paid_by(@payments, party)
}

// What a party leaves unpaid of all that it owes.
pub fn Plan.unpaid_by(self, party: Size) -> Int {
  @exact.positions[party].owes - @accounts[party].pays
}

spec fn adds_up(book: Book, payments: [Payment], accounts: [Account]) -> Bool {
  accounts.size == book.parties.size and every party, account in accounts {
    account.cash == book.parties[party].cash
      and account.pays == paid_by(payments, party)
      and account.receives == paid_to(payments, party)
  }
}

fn add_up(book: Book, payments: [Payment]) -> List<Account> {
  claim adds_up(book, payments, result)

  var accounts = book.parties.map(party => Account { cash: party.cash, receives: 0, pays: 0 })
  for payment in payments {
    accounts[payment.debt.debtor].pays += payment.paid
    accounts[payment.debt.creditor].receives += payment.paid
  }

  accounts
}

// Each payment is near the exact one, and so is what each party pays in all, and what it keeps.
spec fn stays_close(exact: Settlement, payments: [Payment], accounts: [Account]) -> Bool {
  shares = exact.shares
  every payment in payments { is_near(shares, payment.paid, shares.paid_on(payment.debt)) }
    and every party, account in accounts {
      pays = shares.paid_by(exact.book.debts, party)
      keeps = account.cash + account.receives - account.pays
      is_near(shares, account.pays, pays)
        and is_near(shares, keeps, shares.funds(exact.book, party) - pays)
    }
}

fn is_close(exact: Settlement, payments: [Payment], accounts: [Account]) -> Bool {
  require accounts.size == exact.book.parties.size
  claim result == stays_close(exact, payments, accounts)

  shares = exact.shares
  for payment in payments {
    if not is_within_a_cent(shares, payment.paid, shares.payment(payment.debt)) { return false }
  }

  for party, totals in shares.totals(exact.book) {
    account = accounts[party]
    cash = shares.denominator.mul_int(exact.book.parties[party].cash)
    keeps = cash.add(totals.receives).sub(totals.pays)
    if not is_within_a_cent(shares, account.pays, totals.pays) { return false }
    if not is_within_a_cent(shares, account.keeps(), keeps) { return false }
  }

  true
}

fn is_within_a_cent(shares: Shares, cents: Int, exact: Integer) -> Bool {
  claim result == is_near(shares, cents, exact.value())

  shares.denominator.mul_int(cents).sub(exact).abs().compare(shares.denominator) < 0
}

// Rounding can't make anyone overpay a debt, or underpay one that it can pay in full.
pub proof fn each_payment_is_fair(plan: Plan, at: Int) {
  require 0 <= at < plan.payments.size

  spec payment = plan.payments[at]
  claim payment.paid <= payment.debt.amount
  claim if plan.exact.standing(payment.debt.debtor) is :pays_in_full {
    payment.paid == payment.debt.amount
  }
}

// Rounding can't ask anyone for more than they have and receive, or leave a short party with money.
pub proof fn each_party_can_pay(plan: Plan, party: Size) {
  require party < plan.accounts.size

  spec keeps = plan.exact.book.parties[party].cash
    + paid_to(plan.payments, party)
    - paid_by(plan.payments, party)
  claim keeps >= 0
  claim if plan.exact.standing(party) is not :pays_in_full { keeps == 0 }

  clearing.keeps_the_promises(plan.exact.book, plan.exact.shares, party)
}

// The parties end with as much money between them as they began with.
pub proof fn no_money_is_made_or_lost(plan: Plan) {
  claim plan.accounts.sum(account => account.cash + account.receives - account.pays)
    == plan.exact.book.parties.sum(party => party.cash)

  first_accounts_balance(plan, plan.accounts.size)
  sum_bounds(plan.payments, payment => net_into_first(payment, plan.accounts.size), 0, 0)
}

// Settling through one pot works. Nobody pays in more than their cash, and the pot ends empty.
pub proof fn the_pot_works(plan: Plan) {
  claim every at, party in plan.exact.book.parties { -plan.net(at) <= party.cash } by {
    each_party_can_pay(plan, at)
  }

  claim range_list(0, plan.exact.book.parties.size).sum(party => plan.net(party)) == 0

  first_nets_add_up(plan, plan.accounts.size)
  sum_bounds(plan.payments, payment => net_into_first(payment, plan.accounts.size), 0, 0)
}

// A party's net is less than a cent from what it would be in the exact settlement.
pub proof fn each_net_is_near(plan: Plan, party: Size) {
  require party < plan.exact.book.parties.size

  spec shares = plan.exact.shares
  spec debts = plan.exact.book.debts
  claim is_near(
    shares,
    plan.net(party),
    shares.paid_to(debts, party) - shares.paid_by(debts, party),
  )
}

// No total in the plan can overflow.
pub proof fn totals_fit(plan: Plan) {
  claim plan.payments.sum(payment => payment.debt.amount) <= Int.max_value()
  claim plan.payments.sum(payment => payment.paid) <= Int.max_value()
  claim every account in plan.accounts { account.cash + account.receives <= Int.max_value() }

  prove every at, payment in plan.payments { payment.paid <= payment.debt.amount } by {
    each_payment_is_fair(plan, at)
  }

  prove plan.payments.sum(payment => payment.debt.amount)
    == plan.exact.book.debts.sum(debt => debt.amount)
  prove every party in 0..plan.accounts.size {
    paid_to(plan.payments, party) <= plan.payments.sum(payment => payment.paid)
  }
}
