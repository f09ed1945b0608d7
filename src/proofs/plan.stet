// Money is conserved because each payment is counted once as paid and once as received.
part of plan

// What a payment brings to the first `count` parties, less what it takes from them.
spec fn net_into_first(payment: Payment, count: Int) -> Int {
  received = if payment.debt.creditor < count { payment.paid } else { 0 }
  received - if payment.debt.debtor < count { payment.paid } else { 0 }
}

proof fn first_accounts_balance(plan: Plan, count: Int) {
  require 0 <= count <= plan.accounts.size
  claim plan.accounts[..count].sum(account => account.cash + account.receives - account.pays)
    == plan.exact.book.parties[..count].sum(party => party.cash)
      + plan.payments.sum(payment => net_into_first(payment, count))
  decreases count

  if count > 0 {
    first_accounts_balance(plan, count - 1)
    one_more_account(plan.payments, count - 1)
  }
}

proof fn one_more_account(payments: [Payment], party: Int) {
  claim payments.sum(payment => net_into_first(payment, party + 1))
    == payments.sum(payment => net_into_first(payment, party))
      + paid_to(payments, party)
      - paid_by(payments, party)
}

proof fn first_nets_add_up(plan: Plan, count: Int) {
  require count >= 0
  claim range_list(0, count).sum(party => plan.net(party))
    == plan.payments.sum(payment => net_into_first(payment, count))
  decreases count

  if count > 0 {
    first_nets_add_up(plan, count - 1)
    one_more_account(plan.payments, count - 1)
  }
}

spec fn are_payments_of(book: Book, amounts: [Int], payments: [Payment]) -> Bool {
  payments.size == book.debts.size and every at, payment in payments {
    payment.debt == book.debts[at] and payment.paid == item(amounts, at)
  }
}

proof fn roundings_stay_close(
  exact: Settlement,
  amounts: [Int],
  payments: [Payment],
  accounts: [Account],
) {
  require are_payments_of(exact.book, amounts, payments), adds_up(exact.book, payments, accounts)
  claim if rounding.is_rounding(exact, amounts) { stays_close(exact, payments, accounts) }

  prove every party in 0..accounts.size {
    rounding.paid_by(exact.book, amounts, party, payments.size) == accounts[party].pays
      and rounding.paid_to(exact.book, amounts, party, payments.size) == accounts[party].receives
  }
}
