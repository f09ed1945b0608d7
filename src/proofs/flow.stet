// Why a flow can always be rounded, and why the rounding that's found has the least error.
//
// Both proofs give each node a height, and use the fact that money which balances climbs by nothing
// in all (`balance_has_no_climb`).
//
// - `excess_has_a_way_out` shows that `rebalance` can always move a cent that's out of balance.
// - `heights_show_the_least_error` shows that once `lower_error` has heights that every turn fits
//   under, no other rounding has less error.
part of flow

proof fn net_after_a_change(
  flow: Flow,
  before: [Int],
  after: [Int],
  at: Int,
  node: Int,
  count: Int,
) {
  require before.size == flow.edges.size, 0 <= at < before.size, 0 <= count <= before.size
  require after == before.with_item_at(at, item(after, at))

  spec change = if at < count { item(after, at) - item(before, at) } else { 0 }
  claim flow.net(after, node, count)
    == flow.net(before, node, count)
      + (if flow.edges[at].to == node { change } else { 0 })
      - (if flow.edges[at].from == node { change } else { 0 })

  decreases count

  if count > 0 { net_after_a_change(flow, before, after, at, node, count - 1) }
}

// How much higher an edge ends than it starts, if each node is given a height.
spec fn Flow.rise(self, heights: [Int], at: Int) -> Int {
  if @edges.get(at) is some(edge) { item(heights, edge.to) - item(heights, edge.from) } else { 0 }
}

// How far all the money climbs.
spec fn Flow.climb(self, amounts: [Int], heights: [Int], count: Int) -> Int {
  range_list(0, count).sum(at => item(amounts, at) * @rise(heights, at))
}

// The climb can be added up node by node, so it's 0 for any amounts that balance.
proof fn climb_by_nodes(flow: Flow, amounts: [Int], heights: [Int], count: Int) {
  require flow.is_in_range(), 0 <= count <= flow.edges.size

  spec nodes = range_list(0, flow.node_count)
  claim flow.climb(amounts, heights, count)
    == nodes.sum(node => item(heights, node) * flow.net(amounts, node, count))

  decreases count

  if count == 0 {
    sum_bounds(nodes, node => item(heights, node) * flow.net(amounts, node, count), 0, 0)
  } else {
    spec last = flow.edges[count - 1]
    spec amount = item(amounts, count - 1)
    climb_by_nodes(flow, amounts, heights, count - 1)
    sum_differs_at(
      nodes,
      last.to,
      node => item(heights, node)
        * (flow.net(amounts, node, count - 1) + if node == last.to { amount } else { 0 }),
      node => item(heights, node) * flow.net(amounts, node, count - 1),
    )
    sum_differs_at(
      nodes,
      last.from,
      node => item(heights, node) * flow.net(amounts, node, count),
      node => item(heights, node)
        * (flow.net(amounts, node, count - 1) + if node == last.to { amount } else { 0 }),
    )
  }
}

proof fn balance_has_no_climb(flow: Flow, amounts: [Int], heights: [Int]) {
  require flow.is_in_range(), flow.balances(amounts)
  claim flow.climb(amounts, heights, flow.edges.size) == 0

  climb_by_nodes(flow, amounts, heights, flow.edges.size)
}

pub proof fn nets_add_up_to_nothing(flow: Flow, amounts: [Int]) {
  spec count = flow.edges.size
  spec nodes = range_list(0, flow.node_count)

  require flow.is_in_range()

  claim nodes.sum(node => flow.net(amounts, node, count)) == 0

  spec level = nodes.map(_ => 1)
  climb_by_nodes(flow, amounts, level, count)
  sum_bounds(range_list(0, count), at => item(amounts, at) * flow.rise(level, at), 0, 0)
  sum_same(
    nodes,
    node => flow.net(amounts, node, count),
    node => item(level, node) * flow.net(amounts, node, count),
  )
}

proof fn no_excess_means_balance(flow: Flow, cents: [Int]) {
  spec count = flow.edges.size

  require flow.is_in_range(), every node in 0..flow.node_count { flow.net(cents, node, count) <= 0 }

  claim flow.balances(cents)

  nets_add_up_to_nothing(flow, cents)
}

proof fn term_is_at_most_the_sum(xs: [Int], at: Int, f: fn(Int) -> Int) {
  require 0 <= at < xs.size, every x in xs { f(x) >= 0 }
  claim f(xs[at]) <= xs.sum(f)
}

// If no turn leads out of a group, then every edge into it was rounded down and every one out
// of it up. So the group can't have too much.
proof fn excess_has_a_way_out(flow: Flow, cents: [Int], turns: [Turn], inside: [Int], start: Int) {
  spec count = flow.edges.size

  require flow.is_in_range(),
    flow.balances(flow.exact()),
    flow.are_turns(cents, turns),
    inside.size == flow.node_count
  require every node, is_inside in inside {
    is_inside == 0 or (is_inside == 1 and flow.net(cents, node, count) >= 0)
  }

  require 0 <= start < inside.size, inside[start] == 1

  claim flow.net(cents, start, count) == 0 or any turn in turns {
    turn.change != 0 and item(inside, turn.from) == 1 and item(inside, turn.to) == 0
  }

  if every turn in turns {
    turn.change == 0 or item(inside, turn.from) <= item(inside, turn.to)
  } {
    spec scale = flow.scale.value()
    spec all = range_list(0, count)

    sum_le(
      all,
      at => scale * (item(cents, at) * flow.rise(inside, at)),
      at => item(flow.exact(), at) * flow.rise(inside, at),
    )
    sum_scaled(
      all,
      scale,
      at => item(cents, at) * flow.rise(inside, at),
      at => scale * (item(cents, at) * flow.rise(inside, at)),
    )
    balance_has_no_climb(flow, flow.exact(), inside)

    // No more cents go into the group than come out.
    prove flow.climb(cents, inside, count) <= 0
    climb_by_nodes(flow, cents, inside, count)
    term_is_at_most_the_sum(
      range_list(0, flow.node_count),
      start,
      node => item(inside, node) * flow.net(cents, node, count),
    )
  }
}

// Once an edge is rounded the other way, its turn is the one that would undo that.
proof fn turns_lead_back(
  flow: Flow,
  cents: [Int],
  turns: [Turn],
  walk: [Int],
  new_cents: [Int],
  new_turns: [Turn],
) {
  require flow.is_in_range(), flow.is_near(cents), flow.are_turns(cents, turns)
  require every at in walk { 0 <= at < turns.size and turns[at].change != 0 }
  require are_turned(cents, new_cents, turns, walk), are_reversed(turns, new_turns, walk)
  claim flow.are_turns(new_cents, new_turns)
}

// Another rounding makes some of the turns. The money climbs no more than before, so those turns
// add no less than nothing to the error.
proof fn no_other_has_less_error(
  flow: Flow,
  cents: [Int],
  turns: [Turn],
  heights: [Int],
  other: [Int],
) {
  require flow.is_in_range(),
    flow.is_near(cents),
    flow.balances(cents),
    flow.are_turns(cents, turns)
  require fit_under(turns, heights), flow.is_near(other), flow.balances(other)
  claim flow.total_error(cents) <= flow.total_error(other)

  prove every at in 0..cents.size {
    flow.payment_error(cents, at) + item(other, at) * flow.rise(heights, at)
      <= flow.payment_error(other, at) + item(cents, at) * flow.rise(heights, at)
  } by {
    prove flow.is_turn(cents, at, turns[at])
    prove -flow.scale.value() < flow.error(cents, at) < flow.scale.value()
      and -flow.scale.value() < flow.error(other, at) < flow.scale.value()

    // Only two whole numbers of cents are near an amount.
    prove item(other, at) == item(cents, at)
      or item(other, at) == item(cents, at) + turns[at].change
  }

  sum_le(
    range_list(0, cents.size),
    at => flow.payment_error(cents, at) + item(other, at) * flow.rise(heights, at),
    at => flow.payment_error(other, at) + item(cents, at) * flow.rise(heights, at),
  )
  balance_has_no_climb(flow, cents, heights)
  balance_has_no_climb(flow, other, heights)
}

proof fn heights_show_the_least_error(flow: Flow, cents: [Int], turns: [Turn]) {
  require flow.is_in_range(),
    flow.is_near(cents),
    flow.balances(cents),
    flow.are_turns(cents, turns)
  require any heights: Numbers { fit_under(turns, heights.items) }
  claim flow.has_least_error(cents)

  prove every heights: Numbers {
    if fit_under(turns, heights.items) { flow.has_least_error(cents) }
  } by {
    prove every other: Numbers {
      if flow.is_near(other.items) and flow.balances(other.items) {
        flow.total_error(cents) <= flow.total_error(other.items)
      }
    } by {
      no_other_has_less_error(flow, cents, turns, heights.items, other.items)
    }
  }
}
