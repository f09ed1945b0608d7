// Rounds a flow of money to whole cents, so that it still balances at every node.
//
// Rounding each amount to the nearest cent can upset the balance, so some are rounded the other
// way, or "turned". That can always be done, as proofs/flow.stet shows. Start at `Flow.round`.
import big { Integer }
import graph
import random
import ./numbers { Numbers, item }
import ./walks { Turn, end_of, is_walk, start_of }

part simplex, proofs/flow

// An exact amount that moves between two nodes, such as a payment or a party's cash. Only the error
// in a payment counts.
pub data Edge { from: Size, to: Size, amount: Integer, is_payment: Bool }

// There are `scale` units of an amount in a cent.
pub data Flow { node_count: Size, scale: Integer, edges: List<Edge> }

pub spec fn Flow.exact(self) -> [Int] { @edges.map(edge => edge.amount.value()) }

// What the first `count` edges bring to a node less what they take, if they have these amounts.
pub spec fn Flow.net(self, amounts: [Int], node: Int, count: Int) -> Int {
  decreases count

  if not 0 < count <= @edges.size { return 0 }
  last = @edges[count - 1]
  @net(amounts, node, count - 1)
    + (if last.to == node { item(amounts, count - 1) } else { 0 })
    - (if last.from == node { item(amounts, count - 1) } else { 0 })
}

pub spec fn Flow.balances(self, amounts: [Int]) -> Bool {
  every node in 0..@node_count { @net(amounts, node, @edges.size) == 0 }
}

pub spec fn Flow.is_in_range(self) -> Bool {
  @scale.value() > 0 and every edge in @edges {
    edge.from < @node_count
      and edge.to < @node_count
      and 0 <= edge.amount.value() <= Int.max_value() * @scale.value()
  }
}

// How far the exact amount of an edge is above its cents.
pub spec fn Flow.error(self, cents: [Int], at: Int) -> Int {
  item(@exact(), at) - item(cents, at) * @scale.value()
}

// No amount is off by a whole cent.
pub spec fn Flow.is_near(self, cents: [Int]) -> Bool {
  cents.size == @edges.size
    and every at in 0..cents.size { -@scale.value() < @error(cents, at) < @scale.value() }
}

pub spec fn Flow.payment_error(self, cents: [Int], at: Int) -> Int {
  error = @error(cents, at)
  if @edges.get(at) is some(edge) and edge.is_payment { max(error, -error) } else { 0 }
}

pub spec fn Flow.total_error(self, cents: [Int]) -> Int {
  range_list(0, @edges.size).sum(at => @payment_error(cents, at))
}

pub spec fn Flow.has_least_error(self, cents: [Int]) -> Bool {
  every other: Numbers {
    if @is_near(other.items) and @balances(other.items) {
      @total_error(cents) <= @total_error(other.items)
    }
  }
}

// Returns each edge in cents. There are four stages, and each keeps every edge within a cent:
//
// 1. `nearest` rounds each edge by itself, which may leave nodes out of balance.
// 2. `follow_cheapest_flow` is there for speed. A library's minimum-cost flow turns edges until the
//    nodes balance, with the least error or very nearly. Neither of those is proved.
// 3. `rebalance` is there for the proof that the nodes balance. It's slow, but has nothing to do
//    unless the library is wrong.
// 4. `lower_error`, in simplex.stet, is there for the proof that the error is the least. It also
//    has real work when errors are nearly tied, since the library can't tell those apart.
//
// So the claim would hold without stage 2, but large flows would be slow, and ties might go another
// way.
pub fn Flow.round(self) -> List<Int> {
  proved require @is_in_range(), @balances(@exact())
  claim @is_near(result) and @balances(result) and @has_least_error(result)

  var cents = @edges.map(edge => nearest(edge.amount, @scale))
  @follow_cheapest_flow(edit cents)
  @rebalance(edit cents)
  @lower_error(edit cents)
  cents
}

fn nearest(amount: Integer, scale: Integer) -> Int {
  proved require scale.value() > 0, 0 <= amount.value() <= Int.max_value() * scale.value()
  claim -scale.value() < amount.value() - result * scale.value() < scale.value()

  quotient = amount.div_rounded(scale, :half_even) else panic("the denominator is positive")
  quotient.to_int() else panic("no amount is more than the book's total")
}

spec fn Flow.is_turn(self, cents: [Int], at: Int, turn: Turn) -> Bool {
  error = @error(cents, at)
  @edges.get(at) is some(edge)
    and turn.change == (if error > 0 { 1 } else if error < 0 { -1 } else { 0 })
    and turn.from == (if error > 0 { edge.from } else { edge.to })
    and turn.to == (if error > 0 { edge.to } else { edge.from })
    and turn.added_error.value()
      == if edge.is_payment { @scale.value() - 2 * max(error, -error) } else { 0 }
}

spec fn Flow.are_turns(self, cents: [Int], turns: [Turn]) -> Bool {
  turns.size == @edges.size and every at, turn in turns { @is_turn(cents, at, turn) }
}

fn Flow.turns(self, cents: [Int]) -> List<Turn> {
  proved require @is_near(cents)
  claim @are_turns(cents, result)

  List.filled_by(@edges.size, at => {
    edge = @edges[at]
    error = edge.amount.sub(@scale.mul_int(cents[at]))
    change = error.sign()
    Turn {
      from: if change > 0 { edge.from } else { edge.to },
      to: if change > 0 { edge.to } else { edge.from },
      change,
      added_error: if edge.is_payment {
        @scale.sub(error.mul_int(2 * change))
      } else {
        Integer.from_int(0)
      },
    }
  })
}

spec fn Flow.is_excess(self, cents: [Int], excess: [i128]) -> Bool {
  excess.size == @node_count
    and every node, extra in excess { extra == @net(cents, node, @edges.size) }
}

// What arrives at each node less what leaves it.
fn Flow.excess(self, cents: [Int]) -> List<i128> {
  proved require @is_in_range(), cents.size == @edges.size
  claim @is_excess(cents, result)

  var excess = List<i128>.filled(@node_count, 0)
  for at, edge in @edges {
    excess[edge.from] -= cents[at]
    excess[edge.to] += cents[at]
  }

  excess
}

// The library's costs are whole numbers, so they're in millionths of a cent.
const cost_per_cent = 1_000_000

// Rounds the cheapest set of edges the other way, so that every node balances.
fn Flow.follow_cheapest_flow(self, edit cents: [Int]) {
  proved require @is_in_range(), @is_near(cents)
  claim @is_near(cents)

  turns = @turns(cents)
  is_turned = @cheapest_turns(turns, @excess(cents))
  for at, turn in turns {
    if is_turned[at] { cents[at] += turn.change }
  }
}

fn Flow.cheapest_turns(self, turns: [Turn], excess: [i128]) -> List<Bool> {
  claim result.size == turns.size

  var ends = List<(Int, Int)>(), capacities = List<u32>(), costs = List<u32>()
  for at, turn in turns {
    ends.push((turn.from, turn.to))
    capacities.push(u32(turn.change.abs()))

    // No payment is free, so that one which is halfway only moves if it has to.
    cost = turn.added_error.mul_int(cost_per_cent).div_rounded(@scale, :half_even)?.to_int()
      else panic("an error is at most a cent")
    costs.push(u32(cost + Int(@edges[at].is_payment)))
  }

  source = @node_count
  sink = @node_count + 1
  for node, cents in excess {
    ends.push(if cents > 0 { (source, node) } else { (node, sink) })
    capacities.push(u32(cents.abs()))
    costs.push(0)
  }

  network = graph.Network.from_edges(@node_count + 2, ends) else panic("the edges join its nodes")
  cheapest = network.min_cost_flow(source, sink, capacities, costs, Int.max_value())
  cheapest.edge_flows[..turns.size].map(carried => carried > 0)
}

// Moves any cent that's out of balance, one at a time.
fn Flow.rebalance(self, edit cents: [Int]) {
  proved require @is_in_range(), @balances(@exact()), @is_near(cents)
  claim @is_near(cents) and @balances(cents)
  claim terminates
  claim never panics

  var excess = @excess(cents)
  for start in 0..@node_count {
    while excess[start] > 0 {
      decreases excess[start]
      invariant @is_near(cents)
        and @is_excess(cents, excess)
        and every node in 0..start { excess[node] <= 0 }

      turns = @turns(cents)
      (end, path) = @path_to_a_shortfall(cents, turns, excess, start)
      @turn_along(edit cents, turns, path)
      excess[start] -= 1
      excess[end] += 1
    }
  }

  proof no_excess_means_balance(self, cents)
}

// Returns a node that has too little, and the way to it from one that has too much.
fn Flow.path_to_a_shortfall(
  self,
  cents: [Int],
  turns: [Turn],
  excess: [i128],
  start: Size,
) -> (Size, List<Int>) {
  proved require @is_in_range(), @balances(@exact()), @is_near(cents), @are_turns(cents, turns)
  proved require @is_excess(cents, excess), start < @node_count, excess[start] > 0
  claim result.0 < @node_count
    and excess[result.0] < 0
    and is_walk(turns, result.1, start, result.0)
  claim terminates

  var paths = List<List<Int>?>.filled(@node_count, none)
  paths[start] = []
  while turns.find_where(
    turn => turn.change != 0 and paths[turn.from] is not none and paths[turn.to] is none
  ) is some(at) {
    decreases paths.count(path => path is none)
    invariant every node, found in paths {
      if found is some(path) {
        excess[node] >= 0
          and is_walk(turns, path, start, node)
          and every step in path { paths[turns[step].to] is not none }
      }
    }

    turn = turns[at]
    var path = paths[turn.from] else panic("the turn starts at a node that was reached")
    path.insert(0, at)
    if excess[turn.to] < 0 { return (turn.to, path) }
    paths[turn.to] = path
  }

  proof excess_has_a_way_out(self, cents, turns, paths.map(path => Int(path is not none)), start)
  panic("the exact flow balances, so every extra cent has somewhere to go")
}

spec fn are_turned(before: [Int], after: [Int], turns: [Turn], walk: [Int]) -> Bool {
  after.size == before.size and turns.size == before.size and every at, turn in turns {
    after[at] == before[at] + if walk.has(at) { turn.change } else { 0 }
  }
}

fn Flow.turn_along(self, edit cents: [Int], turns: [Turn], walk: [Int]) {
  spec from = start_of(turns, walk)
  spec to = end_of(turns, walk)
  proved require @is_in_range(),
    @is_near(cents),
    @are_turns(cents, turns),
    is_walk(turns, walk, from, to)
  claim @is_near(cents) and are_turned(old cents, cents, turns, walk)
  claim every node in 0..@node_count {
    @net(cents, node, cents.size)
      == @net(old cents, node, cents.size) + Int(node == to) - Int(node == from)
  }

  for step, at in walk {
    invariant @is_near(cents) and are_turned(old cents, cents, turns, walk[..step])

    spec before = cents
    cents[at] += turns[at].change
    prove every node in 0..@node_count {
      @net(cents, node, cents.size)
        == @net(before, node, cents.size) + Int(node == turns[at].to) - Int(node == turns[at].from)
    } by {
      net_after_a_change(self, before, cents, at, node, cents.size)
    }
  }
}
