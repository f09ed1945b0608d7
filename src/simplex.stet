// The last stage of `Flow.round`, which lowers the error until it's the least that there can be.
//
// Turning a cycle of edges keeps every node balanced, so it turns any cycle that has less error. It
// finds them by the network simplex method, which gives each node a height. When every turn fits
// under the heights, no such cycle is left, and the heights are the proof of that.
part of flow

fn Flow.lower_error(self, edit cents: [Int]) {
  proved require @is_in_range(), @is_near(cents), @balances(cents)
  claim @is_near(cents) and @balances(cents) and @has_least_error(cents)
  claim never panics

  // In the order of the debts, a file with a regular pattern takes several times as long. The seed
  // is fixed, so the same debts always get the same rounding.
  var order = List.filled_by(cents.size, at => at), rng = random.new(0)
  rng.shuffle(edit order)

  var simplex = Simplex(@turns(cents), @node_count)
  while not simplex.is_done() {
    invariant @is_near(cents) and @balances(cents) and @are_turns(cents, simplex.turns)

    for at in order {
      cycle = simplex.follow(at) else continue
      spec before = cents
      spec turns = simplex.turns
      @turn_along(edit cents, simplex.turns, cycle)
      simplex.reverse(cycle)
      proof turns_lead_back(self, before, turns, cycle, cents, simplex.turns)
    }
  }

  proof heights_show_the_least_error(self, cents, simplex.turns)
}

// No turn climbs by more than the error that it adds, so no cycle of them lowers the error.
spec fn fit_under(turns: [Turn], heights: [Int]) -> Bool {
  every turn in turns {
    turn.change == 0
      or item(heights, turn.to) - item(heights, turn.from) <= turn.added_error.value()
  }
}

// Where many errors are nearly tied, there are thousands of cycles to find, so the search keeps
// what it has learned from one to the next.
//
// The turns that reached the nodes form trees, in which each climbs by just the error that it adds.
type Simplex { turns: List<Turn>, heights: List<Integer>, reached_by: List<Int?> }
  claim @heights.size == @reached_by.size and are_arrivals(@turns, @reached_by)

// Each turn that reached a node leads to it.
spec fn are_arrivals(turns: [Turn], reached_by: [Int?]) -> Bool {
  every turn in turns { turn.from < reached_by.size and turn.to < reached_by.size }
    and every node, arrival in reached_by {
      if arrival is some(at) {
        0 <= at < turns.size and turns[at].to == node and turns[at].change != 0
      }
    }
}

fn Simplex.new(take turns: List<Turn>, node_count: Size) -> Simplex {
  proved require every turn in turns { turn.from < node_count and turn.to < node_count }
  claim identical(result.turns, old turns)

  Simplex {
    turns,
    heights: List.filled(node_count, Integer.from_int(0)),
    reached_by: List<Int?>.filled(node_count, none),
  }
}

fn Simplex.is_done(self) -> Bool {
  claim if result {
    any heights: Numbers { fit_under(@turns, heights.items) }
  }

  spec heights = Numbers { items: @heights.map(height => height.value()) }
  is_done = not @turns.any(turn => @is_steep(turn))
  prove if is_done { fit_under(@turns, heights.items) }
  is_done
}

// The turn climbs by more than the error that it adds.
fn Simplex.is_steep(self, turn: Turn) -> Bool {
  turn.change != 0 and @heights[turn.from].add(turn.added_error).compare(@heights[turn.to]) < 0
}

// A turn that's steep either joins a tree, or closes a cycle with less error, which is returned.
fn Simplex.follow(edit self, at: Size) -> List<Int>? {
  proved require at < @turns.size
  claim identical(@turns, old @turns)
  claim if result is some(cycle) {
    not cycle.is_empty() and is_walk(@turns, cycle, end_of(@turns, cycle), end_of(@turns, cycle))
  }

  if not @is_steep(@turns[at]) { return none }
  if @cycle_closed_by(at) is some(cycle) { return cycle }

  @reached_by[@turns[at].to] = at
  @set_heights_after(at)
  none
}

// Walks back along the turns that reached this one's start, in search of its end.
fn Simplex.cycle_closed_by(self, last: Size) -> List<Int>? {
  proved require last < @turns.size, @turns[last].change != 0
  claim if result is some(cycle) {
    not cycle.is_empty() and is_walk(@turns, cycle, end_of(@turns, cycle), end_of(@turns, cycle))
  }

  end = @turns[last].to
  var node = @turns[last].from, walk: List<Int> = [last]
  var is_visited = List.filled(@reached_by.size, false)
  is_visited[end] = true
  while not is_visited[node] {
    invariant is_visited.size == @reached_by.size
      and node < @reached_by.size
      and not walk.is_empty()
      and is_walk(@turns, walk, node, end)
    invariant every earlier in walk { is_visited[@turns[earlier].to] }

    at = try @reached_by[node]
    is_visited[node] = true
    walk.push(at)
    node = @turns[at].from
  }

  if node == end { walk } else { none }
}

// Moves the end of a turn to fit it, along with every node that's reached from there.
fn Simplex.set_heights_after(edit self, first: Size) {
  proved require first < @turns.size
  claim identical(@turns, old @turns)

  var waiting: List<Int> = [first]
  while waiting.pop() is some(at) {
    turn = @turns[at]
    @heights[turn.to] = @heights[turn.from].add(turn.added_error)
    for arrival in @reached_by {
      if arrival is some(next) and @turns[next].from == turn.to { waiting.push(next) }
    }
  }
}

spec fn are_reversed(before: [Turn], after: [Turn], walk: [Int]) -> Bool {
  after.size == before.size and every at, turn in before {
    if walk.has(at) {
      after[at].from == turn.to
        and after[at].to == turn.from
        and after[at].change == -turn.change
        and after[at].added_error.value() == -turn.added_error.value()
    } else {
      identical(after[at], turn)
    }
  }
}

// Once a cycle's edges are rounded the other way, each of its turns leads back. They stay in
// the tree, apart from the one that would close the cycle again.
fn Simplex.reverse(edit self, cycle: [Int]) {
  proved require not cycle.is_empty(),
    is_walk(@turns, cycle, end_of(@turns, cycle), end_of(@turns, cycle))
  claim are_reversed(old @turns, @turns, cycle)

  for step, at in cycle {
    invariant are_reversed(old @turns, @turns, cycle[..step])

    Turn { from, to, change, added_error } = @turns[at]
    if @reached_by[to] == at { @reached_by[to] = none }
    @turns[at] = Turn { from: to, to: from, change: -change, added_error: added_error.neg() }
    if step < cycle.size - 1 { @reached_by[from] = at }
  }

  @set_heights_after(cycle[0])
}
