// Money is conserved because each payment is counted once as paid and once as received.
part of plan

// What a payment brings to the first `count` parties, less what it takes from them.
spec fn net_into_first(payment: Payment, count: Int) -> Int {
  received = if payment.debt.creditor < count { payment.paid } else { 0 }
  received - if payment.debt.debtor < count { payment.paid } else { 0 }
}

proof fn first_accounts_balance(plan: Plan, count: Int) {
  require 0 <= count <= plan.accounts.size
  claim plan.accounts[..count].sum(account => account.cash + account.receives - account.pays)
    == plan.exact.book.parties[..count].sum(party => party.cash)
      + plan.payments.sum(payment => net_into_first(payment, count))
  decreases count

  if count > 0 {
    first_accounts_balance(plan, count - 1)
    one_more_account(plan.payments, count - 1)
  }
}

proof fn one_more_account(payments: [Payment], party: Int) {
  claim payments.sum(payment => net_into_first(payment, party + 1))
    == payments.sum(payment => net_into_first(payment, party))
      + paid_to(payments, party)
      - paid_by(payments, party)
}

proof fn first_nets_add_up(plan: Plan, count: Int) {
  require count >= 0
  claim range_list(0, count).sum(party => plan.net(party))
    == plan.payments.sum(payment => net_into_first(payment, count))
  decreases count

  if count > 0 {
    first_nets_add_up(plan, count - 1)
    one_more_account(plan.payments, count - 1)
  }
}
