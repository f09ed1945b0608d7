// The ways in which a cent can move through a rounded flow.
import big { Integer }

pub type Change = Int where -1 <= it <= 1

// What rounding an edge the other way would do. Taking a cent off it is the same as sending one
// back.
pub data Turn {
  from: Size,
  to: Size,
  change: Change,  // It's 0 if the edge is exact.
  added_error: Integer,
}

// Different turns that would carry a cent from one node to another, listed from the last back.
pub spec fn is_walk(turns: [Turn], walk: [Int], from: Int, to: Int) -> Bool {
  every at in walk { 0 <= at < turns.size and turns[at].change != 0 }
    and every b in 0..walk.size {
      every a in 0..b { walk[a] != walk[b] }
    }
    and every step in 1..walk.size { turns[walk[step]].to == turns[walk[step - 1]].from }
    and if walk.is_empty() {
      from == to
    } else {
      turns[walk[0]].to == to and turns[walk[walk.size - 1]].from == from
    }
}

pub spec fn end_of(turns: [Turn], walk: [Int]) -> Int {
  if walk.first() is some(at) and turns.get(at) is some(turn) { turn.to } else { 0 }
}

pub spec fn start_of(turns: [Turn], walk: [Int]) -> Int {
  if walk.last() is some(at) and turns.get(at) is some(turn) { turn.from } else { 0 }
}
