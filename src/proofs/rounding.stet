// A settlement is a flow that can be rounded. Its nodes are the bank, and each party's purse and
// outbox. It has an edge for each payment, and then three for each party: its cash, what it pays in
// all and what it keeps.
part of rounding

// These are kept apart from `purse` and `outbox`, since the claims of `flow_of` check those.
spec fn purse_node(party: Int) -> Int { 2 * party + 1 }
spec fn outbox_node(party: Int) -> Int { 2 * party + 2 }

proof fn totals_are_in_range(exact: Settlement, party: Int) {
  require 0 <= party < exact.book.parties.size

  spec book = exact.book
  spec shares = exact.shares
  claim 0
    <= shares.paid_by(book.debts, party)
    <= shares.funds(book, party)
    <= Int.max_value() * shares.scale()
  claim 0 <= book.cash(party) * shares.scale() <= Int.max_value() * shares.scale()

  clearing.keeps_the_promises(book, shares, party)
  clearing.receives_no_more_than_it_is_owed(book, shares, party)
  prove book.is_owed(party) <= book.debts.sum(debt => debt.amount)
  prove book.cash(party) + book.is_owed(party) <= Int.max_value()
}

spec fn is_edge(edges: [Edge], at: Int, from: Int, to: Int, amount: Int, is_payment: Bool) -> Bool {
  edges.get(at) is some(edge)
    and edge.from == from
    and edge.to == to
    and edge.amount.value() == amount
    and edge.is_payment == is_payment
}

spec fn has_payments(exact: Settlement, edges: [Edge]) -> Bool {
  every at, debt in exact.book.debts {
    is_edge(
      edges,
      at,
      outbox_node(debt.debtor),
      purse_node(debt.creditor),
      exact.shares.paid_on(debt),
      true,
    )
  }
}

// Where a party's cash is among the edges. What it pays and what it keeps come next.
spec fn cash_at(book: Book, party: Int) -> Int { book.debts.size + 3 * party }

spec fn has_totals(exact: Settlement, edges: [Edge], party: Int) -> Bool {
  at = cash_at(exact.book, party)
  pays = exact.shares.paid_by(exact.book.debts, party)
  is_edge(edges, at, bank, purse_node(party), exact.book.cash(party) * exact.shares.scale(), false)
    and is_edge(edges, at + 1, purse_node(party), outbox_node(party), pays, false)
    and is_edge(
      edges,
      at + 2,
      purse_node(party),
      bank,
      exact.shares.funds(exact.book, party) - pays,
      false,
    )
}

spec fn is_flow_of(exact: Settlement, money: Flow) -> Bool {
  money.scale.value() == exact.shares.scale()
    and money.node_count == 2 * exact.book.parties.size + 1
    and money.edges.size == cash_at(exact.book, exact.book.parties.size)
    and has_payments(exact, money.edges)
    and every party in 0..exact.book.parties.size { has_totals(exact, money.edges, party) }
}

proof fn net_of_payments(exact: Settlement, money: Flow, amounts: [Int], party: Int, count: Int) {
  require has_payments(exact, money.edges), 0 <= count <= exact.book.debts.size
  claim money.net(amounts, purse_node(party), count) == paid_to(exact.book, amounts, party, count)
  claim money.net(amounts, outbox_node(party), count) == -paid_by(exact.book, amounts, party, count)
  decreases count

  if count > 0 { net_of_payments(exact, money, amounts, party, count - 1) }
}

// The balance of a party's purse and outbox, up to the totals of the first `count` parties.
proof fn net_of_totals(exact: Settlement, money: Flow, amounts: [Int], party: Int, count: Int) {
  require is_flow_of(exact, money), 0 <= count <= exact.book.parties.size, party >= 0

  spec book = exact.book
  spec at = cash_at(book, party)
  claim money.net(amounts, purse_node(party), cash_at(book, count))
    == paid_to(book, amounts, party, book.debts.size)
      + if party < count {
        item(amounts, at) - item(amounts, at + 1) - item(amounts, at + 2)
      } else {
        0
      }

  claim money.net(amounts, outbox_node(party), cash_at(book, count))
    == -paid_by(book, amounts, party, book.debts.size)
      + if party < count { item(amounts, at + 1) } else { 0 }

  decreases count

  if count == 0 {
    net_of_payments(exact, money, amounts, party, book.debts.size)
  } else {
    net_of_totals(exact, money, amounts, party, count - 1)
    three_more(exact, money, amounts, count - 1, purse_node(party))
    three_more(exact, money, amounts, count - 1, outbox_node(party))
  }
}

proof fn three_more(exact: Settlement, money: Flow, amounts: [Int], party: Int, node: Int) {
  require has_totals(exact, money.edges, party), node != bank

  spec at = cash_at(exact.book, party)
  claim money.net(amounts, node, at + 3)
    == money.net(amounts, node, at)
      + (if node == purse_node(party) {
        item(amounts, at) - item(amounts, at + 1) - item(amounts, at + 2)
      } else {
        0
      })
      + (if node == outbox_node(party) { item(amounts, at + 1) } else { 0 })
}

// The amounts of a party's totals are what its payments add up to.
spec fn adds_up(book: Book, amounts: [Int], party: Int) -> Bool {
  at = cash_at(book, party)
  item(amounts, at + 1) == paid_by(book, amounts, party, book.debts.size)
    and item(amounts, at + 2)
      == item(amounts, at) + paid_to(book, amounts, party, book.debts.size) - item(amounts, at + 1)
}

proof fn balance_means_adding_up(exact: Settlement, money: Flow, amounts: [Int]) {
  require money.is_in_range(), is_flow_of(exact, money)

  spec size = exact.book.parties.size
  claim money.balances(amounts) == every party in 0..size { adds_up(exact.book, amounts, party) }

  prove every party in 0..size {
    adds_up(exact.book, amounts, party)
      == (money.net(amounts, purse_node(party), money.edges.size) == 0
        and money.net(amounts, outbox_node(party), money.edges.size) == 0)
  } by {
    net_of_totals(exact, money, amounts, party, size)
  }

  if every party in 0..size { adds_up(exact.book, amounts, party) } {
    prove every node in 1..money.node_count { money.net(amounts, node, money.edges.size) == 0 } by {
      spec party = (node - 1) / 2
      prove node == purse_node(party) or node == outbox_node(party)
    }

    flow.nets_add_up_to_nothing(money, amounts)
    sum_differs_at(
      range_list(0, money.node_count),
      bank,
      node => money.net(amounts, node, money.edges.size),
      _ => 0,
    )
  }
}

proof fn exact_totals(exact: Settlement, money: Flow, party: Int, count: Int) {
  require has_payments(exact, money.edges), 0 <= count <= exact.book.debts.size
  claim paid_by(exact.book, money.exact(), party, count)
    == exact.shares.paid_by(exact.book.debts[..count], party)
  claim paid_to(exact.book, money.exact(), party, count)
    == exact.shares.paid_to(exact.book.debts[..count], party)
  decreases count

  if count > 0 { exact_totals(exact, money, party, count - 1) }
}

proof fn exact_flow_balances(exact: Settlement, money: Flow) {
  require money.is_in_range(), is_flow_of(exact, money)
  claim money.balances(money.exact())

  prove every party in 0..exact.book.parties.size { adds_up(exact.book, money.exact(), party) } by {
    exact_totals(exact, money, party, exact.book.debts.size)
  }

  balance_means_adding_up(exact, money, money.exact())
}

proof fn only_payments_count(book: Book, amounts: [Int], payments: [Int], party: Int, count: Int) {
  require payments.size == book.debts.size, payments.is_prefix_of(amounts)
  claim paid_by(book, amounts, party, count) == paid_by(book, payments, party, count)
  claim paid_to(book, amounts, party, count) == paid_to(book, payments, party, count)
  decreases count

  if count > 0 {
    only_payments_count(book, amounts, payments, party, count - 1)
  }
}

proof fn payments_are_a_rounding(exact: Settlement, money: Flow, cents: [Int]) {
  require money.is_in_range(), is_flow_of(exact, money), money.is_near(cents), money.balances(cents)

  spec book = exact.book
  spec payments = cents[..book.debts.size]
  claim is_rounding(exact, payments)

  spec shares = exact.shares
  balance_means_adding_up(exact, money, cents)
  prove every at, debt in book.debts { is_near(shares, payments[at], shares.paid_on(debt)) } by {
    prove money.error(cents, at) == shares.paid_on(debt) - payments[at] * shares.scale()
  }

  prove every party in 0..book.parties.size {
    pays = paid_by(book, payments, party, book.debts.size)
    keeps = book.cash(party) + paid_to(book, payments, party, book.debts.size) - pays
    is_near(shares, pays, shares.paid_by(book.debts, party))
      and is_near(shares, keeps, shares.funds(book, party) - shares.paid_by(book.debts, party))
  } by {
    spec at = cash_at(book, party)
    only_payments_count(book, cents, payments, party, book.debts.size)
    prove has_totals(exact, money.edges, party) and adds_up(book, cents, party)
    prove money.error(cents, at) == (book.cash(party) - item(cents, at)) * shares.scale()
    prove money.error(cents, at + 2)
      == shares.funds(book, party)
        - shares.paid_by(book.debts, party)
        - item(cents, at + 2) * shares.scale()
  }
}

// The payments, and then the totals that they add up to for the first `count` parties.
spec fn with_totals(book: Book, payments: [Int], count: Int) -> [Int] {
  decreases count
  claim result.size == payments.size + 3 * max(count, 0) and payments.is_prefix_of(result)

  if count <= 0 { return payments }
  cash = book.cash(count - 1)
  pays = paid_by(book, payments, count - 1, book.debts.size)
  keeps = cash + paid_to(book, payments, count - 1, book.debts.size) - pays
  with_totals(book, payments, count - 1) + [cash, pays, keeps]
}

proof fn totals_of(book: Book, payments: [Int], party: Int, count: Int) {
  require payments.size == book.debts.size, 0 <= party < count

  spec all = with_totals(book, payments, count)
  spec at = cash_at(book, party)
  claim item(all, at) == book.cash(party)
    and item(all, at + 1) == paid_by(book, payments, party, book.debts.size)
  claim item(all, at + 2)
    == book.cash(party) + paid_to(book, payments, party, book.debts.size) - item(all, at + 1)

  decreases count

  if party < count - 1 { totals_of(book, payments, party, count - 1) }
}

proof fn a_rounding_rounds_the_flow(exact: Settlement, money: Flow, payments: [Int]) {
  require money.is_in_range(), is_flow_of(exact, money), is_rounding(exact, payments)

  spec book = exact.book
  spec all = with_totals(book, payments, book.parties.size)
  claim money.is_near(all) and money.balances(all)

  spec scale = exact.shares.scale()
  prove every party in 0..book.parties.size { adds_up(book, all, party) } by {
    totals_of(book, payments, party, book.parties.size)
    only_payments_count(book, all, payments, party, book.debts.size)
  }

  balance_means_adding_up(exact, money, all)

  prove every at in book.debts.size..all.size { -scale < money.error(all, at) < scale } by {
    spec party = (at - book.debts.size) / 3
    spec first = cash_at(book, party)
    totals_of(book, payments, party, book.parties.size)
    prove has_totals(exact, money.edges, party)
    prove -scale < money.error(all, first + 1) < scale
    prove -scale < money.error(all, first + 2) < scale
  }
}

proof fn only_payments_have_error(exact: Settlement, money: Flow, amounts: [Int], payments: [Int]) {
  require is_flow_of(exact, money),
    payments.size == exact.book.debts.size,
    payments.is_prefix_of(amounts)
  claim money.total_error(amounts) == total_error(exact, payments)

  prove every at in payments.size..money.edges.size { money.payment_error(amounts, at) == 0 } by {
    spec party = (at - payments.size) / 3
    prove has_totals(exact, money.edges, party)
  }

  sum_bounds(
    range_list(payments.size, money.edges.size),
    at => money.payment_error(amounts, at),
    0,
    0,
  )
  sum_same(
    range_list(0, payments.size),
    at => money.payment_error(amounts, at),
    at => error_on(exact, payments, at),
  )
}

proof fn payments_have_least_error(exact: Settlement, money: Flow, cents: [Int]) {
  require money.is_in_range(),
    is_flow_of(exact, money),
    money.is_near(cents),
    money.has_least_error(cents)

  spec payments = cents[..exact.book.debts.size]
  claim has_least_error(exact, payments)

  only_payments_have_error(exact, money, cents, payments)
  prove every other: Numbers {
    if is_rounding(exact, other.items) {
      total_error(exact, payments) <= total_error(exact, other.items)
    }
  } by {
    a_rounding_rounds_the_flow(exact, money, other.items)
  }
}
