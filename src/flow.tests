const nodes = 5
const units_per_cent = 7

type Node = Int where 0 <= it < nodes
type Units = Int where 0 <= it <= 30

// Each amount goes round three nodes, so the flow balances.
fn flow_round(circles: [(Node, Node, Node, Units)]) -> Flow {
  var edges = List<Edge>()
  for (a, b, c, units) in circles {
    for (from, to) in [(a, b), (b, c), (c, a)] {
      if from == to { continue }
      earlier = edges.find_where(each => each.from == from and each.to == to)
      if earlier is some(at) {
        edges[at].amount = edges[at].amount.add_int(units)
      } else {
        edges.push(Edge { from, to, amount: Integer.from_int(units), is_payment: true })
      }
    }
  }

  Flow { node_count: nodes, scale: Integer.from_int(units_per_cent), edges }
}

fn Flow.errors(self, cents: [Int]) -> List<Int> {
  List.filled_by(cents.size, at => {
    units = @edges[at].amount.to_int() else panic("the amounts are small")
    (units - cents[at] * units_per_cent).abs()
  })
}

test "a flow is rounded just as well without the library's help" (
  circles: List<(Node, Node, Node, Units)>,
) {
  flow = flow_round(circles)
  rounding = each(Round.down, Round.up, Round.half_even)
  var cents = flow.edges.map(
    edge => edge.amount.div_rounded(flow.scale, rounding)?.to_int()
      else panic("the amounts are small")
  )
  flow.rebalance(edit cents)
  flow.lower_error(edit cents)

  expect flow.excess(cents).all(extra => extra == 0)
  expect flow.errors(cents).all(error => error < units_per_cent)
  expect flow.errors(cents).sum() == flow.errors(flow.round()).sum()
}

// Otherwise a large book would be left to the slow steps that follow it.
test "the library's flow leaves nothing to do if no errors are nearly tied" (
  circles: List<(Node, Node, Node, Units)>,
) {
  flow = flow_round(circles)
  var cents = flow.edges.map(edge => nearest(edge.amount, flow.scale))
  flow.follow_cheapest_flow(edit cents)
  expect cents == flow.round()
}
