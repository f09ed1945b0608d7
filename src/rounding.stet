// Rounds the exact payments to whole cents, all together.
//
// The settlement is a flow of money that balances at every party. Rounding each amount to the
// nearest cent can upset that, so a minimum-cost flow picks some amounts to round the other way.
// It always can, because a flow with whole bounds that has any solution has a whole one.
import big { Integer }
import graph
import ./book { Cents }
import ./settlement { Settlement }

// Costs are in millionths of a cent.
const cost_per_cent = 1_000_000

// An amount that moves between two nodes, rounded to the nearest cent.
data Transfer {
  from: Int,
  to: Int,
  cents: Int,
  other_way: Int,  // What rounding it the other way would add: 1, -1, or 0 if it's exact.
  cost: u32,       // The price of doing so, which grows with the error that it would add.
}

// Money goes from a party's purse to its outbox, and from there to its creditors' purses. What it
// keeps goes to the bank, where its cash came from.
const bank = 0
fn purse(party: Int) -> Int { 2 * party + 1 }
fn outbox(party: Int) -> Int { 2 * party + 2 }

// Returns the payment on each debt.
pub fn round_payments(exact: Settlement) -> List<Cents> {
  var transfers = nearest_transfers(exact)
  rebalance(edit transfers, 2 * exact.book.parties.size + 1)
  transfers[..exact.book.debts.size].map(transfer => transfer.cents)
}

// The payments come first, in the order of the debts.
fn nearest_transfers(exact: Settlement) -> List<Transfer> {
  scale = exact.shares.denominator
  var transfers = exact.book.debts.map(debt => {
    nearest(outbox(debt.debtor), purse(debt.creditor), exact.shares.payment(debt), scale)
  })

  // A total may go either way at no cost, so that it's the payments that stay nearest.
  for party, totals in exact.shares.totals(exact.book) {
    cash = scale.mul_int(exact.book.parties[party].cash)
    keeps = cash.add(totals.receives).sub(totals.pays)
    transfers.push(nearest(bank, purse(party), cash, scale))
    transfers.push(Transfer { ..nearest(purse(party), outbox(party), totals.pays, scale), cost: 0 })
    transfers.push(Transfer { ..nearest(purse(party), bank, keeps, scale), cost: 0 })
  }

  transfers
}

fn nearest(from: Int, to: Int, amount: Integer, scale: Integer) -> Transfer {
  cents = rounded_quotient(amount, scale)
  error = amount.sub(scale.mul_int(cents))
  added_error = cost_per_cent - rounded_quotient(error.abs().mul_int(2 * cost_per_cent), scale)
  Transfer { from, to, cents, other_way: error.sign(), cost: u32(added_error + 1) }
}

fn rounded_quotient(amount: Integer, scale: Integer) -> Int {
  quotient = amount.div_rounded(scale, :half_even) else panic("the denominator is positive")
  quotient.to_int() else panic("no amount is more than the book's total")
}

// Rounds the cheapest set of transfers the other way, so that every node balances.
fn rebalance(edit transfers: [Transfer], node_count: Size) {
  var edges = List<(Int, Int)>(), capacities = List<u32>(), costs = List<u32>()
  var excess = List.filled(node_count, 0)
  for transfer in transfers {
    excess[transfer.from] -= transfer.cents
    excess[transfer.to] += transfer.cents

    // Taking a cent off a transfer is the same as sending one back.
    is_forward = transfer.other_way > 0
    edges.push(if is_forward { (transfer.from, transfer.to) } else { (transfer.to, transfer.from) })
    capacities.push(u32(transfer.other_way.abs()))
    costs.push(transfer.cost)
  }

  source = node_count
  sink = node_count + 1
  for node, cents in excess {
    edges.push(if cents > 0 { (source, node) } else { (node, sink) })
    capacities.push(u32(cents.abs()))
    costs.push(0)
  }

  network = graph.Network.from_edges(node_count + 2, edges) else panic("the edges join its nodes")
  flow = network.min_cost_flow(source, sink, capacities, costs, Int.max_value())
  for at, edit transfer in transfers {
    if flow.edge_flows[at] > 0 { transfer.cents += transfer.other_way }
  }
}
