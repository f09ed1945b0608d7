// Splits each payment into a part that's offset and a part that's sent, so that the least money
// moves. That's a minimum-cost flow. The library's has 32-bit capacities, which are too small.
import ./book { Cents, Debt }
import ./plan { Plan }

pub data Split { debt: Debt, offset: Cents, sent: Cents }

// Returns a split for each payment.
//
// It begins with everything offset, and passes money on from the parties that have yet to send some
// to those that are waiting for it. Money is only ever sent one height up, which is the shortest
// way. When none can get through, the parties that are cut off from it are raised.
pub fn split_payments(plan: Plan) -> List<Split> {
  var search = Search {
    splits: plan.payments.map(payment => Split {
      debt: payment.debt,
      offset: payment.paid,
      sent: 0,
    }),
    unsent: plan.accounts.map(account => account.pays - account.receives),
    heights: List.filled(plan.accounts.size, 0),
  }

  var dealings = search.dealings()
  while search.unsent.any(cents => cents > 0) {
    routes = search.routes(dealings)
    if routes.nearest_first.any(party => search.unsent[party] > 0) {
      search.pass_on(dealings, routes)
    } else {
      search.raise(routes)
      dealings = search.dealings()
    }
  }

  search.splits
}

type Search {
  splits: List<Split>,
  unsent: List<Int>,  // What each party has yet to send. It's negative if the party is waiting.
  heights: List<Int>,
}

// For each party, the positions of the payments that it makes or receives and that go one height
// up. No other payment's split can change.
fn Search.dealings(self) -> List<List<Size>> {
  var dealings = List.filled(@heights.size, List<Size>())
  for at, split in @splits {
    if @heights[split.debt.creditor] - @heights[split.debt.debtor] != 1 { continue }
    dealings[split.debt.debtor].push(at)
    dealings[split.debt.creditor].push(at)
  }

  dealings
}

fn other_party(debt: Debt, party: Size) -> Size {
  if party == debt.debtor { debt.creditor } else { debt.debtor }
}

// How much one of a payment's parties can pass to the other. The debtor does so by sending more,
// and the creditor by being sent less.
fn Split.room(self, from: Size) -> Cents {
  if from == @debt.debtor { @offset } else { @sent }
}

// The parties that have room to pass money to one that's waiting, and over how few payments.
type Routes { nearest_first: List<Size>, distances: List<Int?> }

fn Search.routes(self, dealings: [List<Size>]) -> Routes {
  var nearest_first = List<Size>(), distances = List<Int?>.filled(@unsent.size, none)
  for party, cents in @unsent {
    if cents < 0 {
      nearest_first.push(party)
      distances[party] = 0
    }
  }

  var done = 0
  while done < nearest_first.size {
    party = nearest_first[done]
    distance = distances[party] else panic("a party that's listed has a distance")
    for at in dealings[party] {
      other = other_party(@splits[at].debt, party)
      if distances[other] is none and @splits[at].room(other) > 0 {
        nearest_first.push(other)
        distances[other] = distance + 1
      }
    }

    done += 1
  }

  Routes { nearest_first, distances }
}

// The farthest parties go first, so that money can go all the way in one call.
fn Search.pass_on(edit self, dealings: [List<Size>], routes: Routes) {
  for party in reverse routes.nearest_first {
    for at in dealings[party] {
      if @unsent[party] <= 0 { break }
      if routes.is_nearer(other_party(@splits[at].debt, party), party) { @pass(at, party) }
    }
  }
}

fn Routes.is_nearer(self, party: Size, than: Size) -> Bool {
  @distances[party] is some(near) and @distances[than] is some(far) and near < far
}

// Passes as much as a party has yet to send over one payment, or as much as there's room for.
fn Search.pass(edit self, at: Size, from: Size) {
  debt = @splits[at].debt
  cents = min(@unsent[from], @splits[at].room(from))
  change = if from == debt.debtor { cents } else { -cents }
  @splits[at] = Split { debt, offset: @splits[at].offset - change, sent: @splits[at].sent + change }
  @unsent[debt.debtor] -= change
  @unsent[debt.creditor] += change
}

fn Search.raise(edit self, routes: Routes) {
  for party, distance in routes.distances {
    if distance is not none { @heights[party] += 1 }
  }
}
