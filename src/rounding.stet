// Rounds the exact payments to whole cents, all together.
//
// The settlement is a flow of money that balances at every party. Rounding each amount to the
// nearest cent can upset that, so a minimum-cost flow picks some amounts to round the other way.
// It always can, because a flow with whole bounds that has any solution has a whole one.
import big { Integer }
import graph
import ./book { Cents }
import ./settlement { Settlement }

// The flow's costs are in millionths of a cent.
const cost_per_cent = 1_000_000

// An amount that moves between two nodes, rounded to a cent.
data Transfer {
  from: Int,
  to: Int,
  cents: Int,
  other_way: Int,         // What rounding it the other way would add: 1, -1, or 0 if it's exact.
  added_error: Integer?,  // The exact error that doing so would add, if it's a payment.
}

// The nodes that a cent would leave and reach if this were rounded the other way. Taking a cent off
// a transfer is the same as sending one back.
fn Transfer.edge(self) -> (Int, Int) {
  if @other_way > 0 { (@from, @to) } else { (@to, @from) }
}

fn Transfer.round_other_way(edit self) {
  @cents += @other_way
  @other_way = -@other_way
  @added_error = @added_error?.neg()
}

// Money goes from a party's purse to its outbox, and from there to its creditors' purses. What it
// keeps goes to the bank, where its cash came from.
const bank = 0
fn purse(party: Int) -> Int { 2 * party + 1 }
fn outbox(party: Int) -> Int { 2 * party + 2 }

// Returns the payment on each debt.
pub fn round_payments(exact: Settlement) -> List<Cents> {
  var transfers = nearest_transfers(exact)
  node_count = 2 * exact.book.parties.size + 1
  rebalance(edit transfers, node_count, exact.shares.denominator)

  // The flow can't tell errors apart that differ by less than its unit of cost.
  while cycle_with_less_error(transfers, node_count) is some(cycle) {
    for at in cycle { transfers[at].round_other_way() }
  }

  transfers[..exact.book.debts.size].map(transfer => transfer.cents)
}

// The payments come first, in the order of the debts.
fn nearest_transfers(exact: Settlement) -> List<Transfer> {
  scale = exact.shares.denominator
  var transfers = exact.book.debts.map(debt => {
    nearest(outbox(debt.debtor), purse(debt.creditor), exact.shares.payment(debt), scale)
  })

  // A total may go either way at no cost, so that it's the payments that stay nearest.
  for party, totals in exact.shares.totals(exact.book) {
    cash = scale.mul_int(exact.book.parties[party].cash)
    keeps = cash.add(totals.receives).sub(totals.pays)
    transfers.push(nearest(bank, purse(party), cash, scale))
    transfers.push(Transfer {
      ..nearest(purse(party), outbox(party), totals.pays, scale),
      added_error: none,
    })

    transfers.push(Transfer { ..nearest(purse(party), bank, keeps, scale), added_error: none })
  }

  transfers
}

fn nearest(from: Int, to: Int, amount: Integer, scale: Integer) -> Transfer {
  cents = rounded_quotient(amount, scale)
  error = amount.sub(scale.mul_int(cents))
  added_error = scale.sub(error.abs().mul_int(2))
  Transfer { from, to, cents, other_way: error.sign(), added_error }
}

fn rounded_quotient(amount: Integer, scale: Integer) -> Int {
  quotient = amount.div_rounded(scale, :half_even) else panic("the denominator is positive")
  quotient.to_int() else panic("no amount is more than the book's total")
}

// Rounds the cheapest set of transfers the other way, so that every node balances.
fn rebalance(edit transfers: [Transfer], node_count: Size, scale: Integer) {
  var edges = List<(Int, Int)>(), capacities = List<u32>(), costs = List<u32>()
  var excess = List.filled(node_count, 0)
  for transfer in transfers {
    excess[transfer.from] -= transfer.cents
    excess[transfer.to] += transfer.cents
    edges.push(transfer.edge())
    capacities.push(u32(transfer.other_way.abs()))

    // No payment is free, so that one which is halfway only moves if it has to.
    cost =
      transfer.added_error.map(error => rounded_quotient(error.mul_int(cost_per_cent), scale) + 1)
    costs.push(u32(cost else 0))
  }

  source = node_count
  sink = node_count + 1
  for node, cents in excess {
    edges.push(if cents > 0 { (source, node) } else { (node, sink) })
    capacities.push(u32(cents.abs()))
    costs.push(0)
  }

  network = graph.Network.from_edges(node_count + 2, edges) else panic("the edges join its nodes")
  flow = network.min_cost_flow(source, sink, capacities, costs, Int.max_value())
  for at, edit transfer in transfers {
    if flow.edge_flows[at] > 0 { transfer.round_other_way() }
  }
}

// Rounding a cycle of transfers the other way keeps every node balanced. This finds one that would
// lower the error, by Bellman and Ford's algorithm. If there's none, the error is the least.
fn cycle_with_less_error(transfers: [Transfer], node_count: Size) -> List<Int>? {
  zero = Integer.from_int(0)
  var distances = List.filled(node_count, zero), reached_by = List<Int?>.filled(node_count, none)
  loop {
    var has_changed = false
    for at, transfer in transfers {
      if transfer.other_way == 0 { continue }
      (from, to) = transfer.edge()
      distance = distances[from].add(transfer.added_error else zero)
      if distance.compare(distances[to]) < 0 {
        distances[to] = distance
        reached_by[to] = at
        has_changed = true
      }
    }

    if not has_changed { return none }
    if find_cycle(transfers, reached_by) is some(cycle) { return cycle }
  }
}

// Walks back from each node along the transfers that reached it, until a walk meets itself.
fn find_cycle(transfers: [Transfer], reached_by: [Int?]) -> List<Int>? {
  var is_visited = List.filled(reached_by.size, false)
  for start in 0..reached_by.size {
    var node = start, walk = List<Int>()
    while not is_visited[node] and reached_by[node] is some(at) {
      is_visited[node] = true
      walk.push(at)
      node = transfers[at].edge().0
    }

    if walk.find_where(at => transfers[at].edge().1 == node) is some(first) {
      return copy walk[first..]
    }
  }

  none
}
