// The ways in which a cent can move through a rounded flow, and the search for a cycle of them that
// lowers the error.
import big { Integer }
import ./numbers { Numbers, item }

// What rounding a transfer the other way would do. Taking a cent off it is the same as sending one
// back.
pub data Turn {
  from: Size,
  to: Size,
  change: Int,  // 1, -1, or 0 if the transfer is exact.
  added_error: Integer,
}

// Different turns that would carry a cent from one node to another, listed from the last back.
pub spec fn is_walk(turns: [Turn], walk: [Int], from: Int, to: Int) -> Bool {
  every at in walk { 0 <= at < turns.size and turns[at].change != 0 }
    and every b in 0..walk.size {
      every a in 0..b { walk[a] != walk[b] }
    }
    and every step in 1..walk.size { turns[walk[step]].to == turns[walk[step - 1]].from }
    and if walk.is_empty() {
      from == to
    } else {
      turns[walk[0]].to == to and turns[walk[walk.size - 1]].from == from
    }
}

pub spec fn end_of(turns: [Turn], walk: [Int]) -> Int {
  if walk.first() is some(at) and turns.get(at) is some(turn) { turn.to } else { 0 }
}

pub spec fn start_of(turns: [Turn], walk: [Int]) -> Int {
  if walk.last() is some(at) and turns.get(at) is some(turn) { turn.from } else { 0 }
}

// No turn climbs by more than the error that it adds, so no cycle of them lowers the error.
pub spec fn fit_under(turns: [Turn], heights: [Int]) -> Bool {
  every turn in turns {
    turn.change == 0
      or item(heights, turn.to) - item(heights, turn.from) <= turn.added_error.value()
  }
}

// This is Bellman and Ford's algorithm.
pub fn cycle_with_less_error(turns: [Turn], node_count: Size) -> List<Int>? {
  proved require every turn in turns { turn.from < node_count and turn.to < node_count }
  claim if result is some(cycle) {
    is_walk(turns, cycle, end_of(turns, cycle), end_of(turns, cycle))
  }

  claim if result is none {
    any heights: Numbers { fit_under(turns, heights.items) }
  }

  var distances = List.filled(node_count, Integer.from_int(0))
  var reached_by = List<Int?>.filled(node_count, none)
  loop {
    invariant distances.size == node_count
      and reached_by.size == node_count
      and are_arrivals(turns, reached_by)

    var has_changed = false
    for at, turn in turns {
      invariant distances.size == node_count
        and reached_by.size == node_count
        and are_arrivals(turns, reached_by)
      invariant has_changed or every earlier in turns[..at] {
        earlier.change == 0
          or distances[earlier.to].value() - distances[earlier.from].value()
            <= earlier.added_error.value()
      }

      if turn.change == 0 { continue }
      distance = distances[turn.from].add(turn.added_error)
      if distance.compare(distances[turn.to]) < 0 {
        distances[turn.to] = distance
        reached_by[turn.to] = at
        has_changed = true
      }
    }

    if not has_changed {
      spec heights = Numbers { items: distances.map(distance => distance.value()) }
      prove fit_under(turns, heights.items)
      return none
    }

    if find_cycle(turns, reached_by) is some(cycle) { return cycle }
  }
}

// Each turn that reached a node leads to it.
spec fn are_arrivals(turns: [Turn], reached_by: [Int?]) -> Bool {
  every turn in turns { turn.from < reached_by.size and turn.to < reached_by.size }
    and every node, arrival in reached_by {
      if arrival is some(at) {
        0 <= at < turns.size and turns[at].to == node and turns[at].change != 0
      }
    }
}

// Walks back from each node along the turns that reached it, until a walk meets itself.
fn find_cycle(turns: [Turn], reached_by: [Int?]) -> List<Int>? {
  proved require are_arrivals(turns, reached_by)
  claim if result is some(cycle) {
    is_walk(turns, cycle, end_of(turns, cycle), end_of(turns, cycle))
  }

  var is_visited = List.filled(reached_by.size, false)
  for start in 0..reached_by.size {
    var node = start, walk = List<Int>()
    while not is_visited[node] and reached_by[node] is some(at) {
      invariant is_visited.size == reached_by.size
        and 0 <= node < reached_by.size
        and is_walk(turns, walk, node, start)
      invariant every earlier in walk { is_visited[turns[earlier].to] }

      is_visited[node] = true
      walk.push(at)
      node = turns[at].from
    }

    if walk.find_where(at => turns[at].to == node) is some(first) { return copy walk[first..] }
  }

  none
}
