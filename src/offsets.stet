// Splits each payment into a part that's offset and a part that's sent, so that the least money
// moves. That's a minimum-cost flow. The library's has 32-bit capacities, which are too small.
import ./book { Cents, Debt }
import ./numbers { Numbers, item }
import ./plan { Payment, Plan }

part proofs/offsets

pub data Split { debt: Debt, offset: Cents, sent: Cents }

// The offsets on what a party pays, less those on what it receives.
pub spec fn net_offset(splits: [Split], party: Int) -> Int {
  splits.sum(split => if split.debt.debtor == party { split.offset } else { 0 })
    - splits.sum(split => if split.debt.creditor == party { split.offset } else { 0 })
}

pub spec fn add_up_to(splits: [Split], payments: [Payment]) -> Bool {
  splits.size == payments.size and every at, split in splits {
    split.debt == payments[at].debt and split.offset + split.sent == payments[at].paid
  }
}

// Each payment is split in two, and each party's offsets cancel out.
pub spec fn are_splits_of(plan: Plan, splits: [Split]) -> Bool {
  add_up_to(splits, plan.payments)
    and every party in 0..plan.accounts.size { net_offset(splits, party) == 0 }
}

pub spec data Splits { items: List<Split> }

pub spec fn send_the_least(plan: Plan, splits: [Split]) -> Bool {
  every other: Splits {
    if are_splits_of(plan, other.items) {
      splits.sum(split => split.sent) <= other.items.sum(split => split.sent)
    }
  }
}

// How much higher a debt's creditor is than its debtor, if each party is given a height.
pub spec fn rise(debt: Debt, heights: [Int]) -> Int {
  item(heights, debt.creditor) - item(heights, debt.debtor)
}

// Money is only sent uphill, and so never round a circle. Nothing is offset on a payment that
// rises by more than 1, since that's a shortcut.
pub spec fn fit(splits: [Split], heights: [Int]) -> Bool {
  every split in splits {
    (split.sent == 0 or rise(split.debt, heights) >= 1)
      and (split.offset == 0 or rise(split.debt, heights) <= 1)
  }
}

// Returns a split for each payment.
//
// It begins with everything offset, and passes money on from the parties that have yet to send some
// to those that are waiting for it. It only uses payments that go one height up, which keeps the
// heights fitting. When no money can get through, the parties that are cut off from it are raised.
pub fn split_payments(plan: Plan) -> List<Split> {
  claim are_splits_of(plan, result) and send_the_least(plan, result)
  claim any heights: Numbers { fit(result, heights.items) }

  var splitter = Splitter {
    splits: plan.payments.map(payment => Split {
      debt: payment.debt,
      offset: payment.paid,
      sent: 0,
    }),
    unsent: plan.accounts.map(account => account.pays - account.receives),
    heights: List.filled(plan.accounts.size, 0),
  }

  var dealings = splitter.dealings()
  while splitter.unsent.any(cents => cents > 0) {
    invariant add_up_to(splitter.splits, plan.payments)
      and splitter.unsent.size == plan.accounts.size

    routes = splitter.routes(dealings)
    if routes.nearest_first.any(party => splitter.unsent[party] > 0) {
      splitter.pass_on(dealings, routes)
    } else {
      splitter.raise(routes)
      dealings = splitter.dealings()
    }
  }

  proof nothing_unsent_means_balance(splitter.splits, plan.accounts.size)
  proof heights_show_the_least_is_sent(plan, splitter.splits, splitter.heights)
  splitter.splits
}

// The splits so far, while money is still being passed on.
type Splitter {
  splits: List<Split>,
  unsent: List<Int>,  // What each party has yet to send. It's negative if the party is waiting.
  heights: List<Int>,
}
  claim @heights.size == @unsent.size and are_among(@splits, @unsent.size)
  claim every party, cents in @unsent { cents == net_offset(@splits, party) }
  claim fit(@splits, @heights)

pub spec fn are_among(splits: [Split], party_count: Int) -> Bool {
  every split in splits {
    split.debt.debtor < party_count and split.debt.creditor < party_count
  }
}

spec fn are_dealings(dealings: [List<Size>], splits: [Split], heights: [Int]) -> Bool {
  dealings.size == heights.size
    and every party, own in dealings {
      every at in own {
        at < splits.size
          and rise(splits[at].debt, heights) == 1
          and (splits[at].debt.debtor == party or splits[at].debt.creditor == party)
      }
    }
    and every at, split in splits {
      split.debt.debtor < dealings.size
        and split.debt.creditor < dealings.size
        and if rise(split.debt, heights) == 1 {
          dealings[split.debt.debtor].has(at) and dealings[split.debt.creditor].has(at)
        }
    }
}

// For each party, the positions of the payments that it makes or receives and that go one height
// up. No other payment's split can change.
fn Splitter.dealings(self) -> List<List<Size>> {
  claim are_dealings(result, @splits, @heights)

  var dealings = List.filled(@heights.size, List<Size>())
  for at, split in @splits {
    if @heights[split.debt.creditor] - @heights[split.debt.debtor] != 1 { continue }
    dealings[split.debt.debtor].push(at)
    dealings[split.debt.creditor].push(at)
  }

  dealings
}

fn other_party(debt: Debt, party: Size) -> Size {
  if party == debt.debtor { debt.creditor } else { debt.debtor }
}

// How much one of a payment's parties can pass to the other. The debtor does so by sending more,
// and the creditor by being sent less.
fn Split.room(self, from: Size) -> Cents {
  if from == @debt.debtor { @offset } else { @sent }
}

// The parties that have room to pass money to one that's waiting, and over how few payments.
type Routes { nearest_first: List<Size>, distances: List<Int?> }

// Whoever has room to pass money to this party has a route.
spec fn Splitter.is_explored(self, distances: [Int?], party: Int) -> Bool {
  distances.size == @heights.size and every split in @splits {
    debt = split.debt
    if rise(debt, @heights) == 1 {
      (if debt.creditor == party and split.offset > 0 { distances[debt.debtor] is not none })
        and if debt.debtor == party and split.sent > 0 { distances[debt.creditor] is not none }
    }
  }
}

spec fn Splitter.are_all_routes(self, distances: [Int?]) -> Bool {
  distances.size == @heights.size
    and every party, distance in distances { distance is none or @is_explored(distances, party) }
}

fn Splitter.routes(self, dealings: [List<Size>]) -> Routes {
  proved require are_dealings(dealings, @splits, @heights)
  claim @are_all_routes(result.distances)

  var nearest_first = List<Size>(), distances = List<Int?>.filled(@unsent.size, none)
  for party, cents in @unsent {
    if cents < 0 {
      nearest_first.push(party)
      distances[party] = 0
    }
  }

  var done = 0
  while done < nearest_first.size {
    party = nearest_first[done]
    distance = distances[party] else panic("a party that's listed has a distance")
    for seen, at in dealings[party] {
      invariant every found, known in distances { known is none or nearest_first.has(found) }
      invariant every earlier in 0..done { @is_explored(distances, nearest_first[earlier]) }
      invariant every earlier in dealings[party][..seen] {
        neighbor = other_party(@splits[earlier].debt, party)
        distances[neighbor] is not none or @splits[earlier].room(neighbor) == 0
      }

      other = other_party(@splits[at].debt, party)
      if distances[other] is none and @splits[at].room(other) > 0 {
        nearest_first.push(other)
        distances[other] = distance + 1
      }
    }

    done += 1
  }

  Routes { nearest_first, distances }
}

spec fn split_the_same_payments(splits: [Split], others: [Split]) -> Bool {
  splits.size == others.size and every at, split in splits {
    split.debt == others[at].debt
      and split.offset + split.sent == others[at].offset + others[at].sent
  }
}

// The farthest parties go first, so that money can go all the way in one call.
fn Splitter.pass_on(edit self, dealings: [List<Size>], routes: Routes) {
  proved require are_dealings(dealings, @splits, @heights)
  claim @heights == old @heights and split_the_same_payments(@splits, old @splits)

  for party in reverse routes.nearest_first {
    for at in dealings[party] {
      if @unsent[party] <= 0 { break }
      if routes.is_nearer(other_party(@splits[at].debt, party), party) { @pass(at, party) }
    }
  }
}

fn Routes.is_nearer(self, party: Size, than: Size) -> Bool {
  @distances[party] is some(near) and @distances[than] is some(far) and near < far
}

// Passes as much as a party has yet to send over one payment, or as much as there's room for.
fn Splitter.pass(edit self, at: Size, from: Size) {
  proved require at < @splits.size, rise(@splits[at].debt, @heights) == 1
  claim @heights == old @heights and split_the_same_payments(@splits, old @splits)

  debt = @splits[at].debt
  cents = min(@unsent[from], @splits[at].room(from))
  change = if from == debt.debtor { cents } else { -cents }
  @splits[at] = Split { debt, offset: @splits[at].offset - change, sent: @splits[at].sent + change }
  @unsent[debt.debtor] -= change
  @unsent[debt.creditor] += change
}

fn Splitter.raise(edit self, routes: Routes) {
  proved require @are_all_routes(routes.distances)
  claim @splits == old @splits and @unsent == old @unsent

  for party, distance in routes.distances {
    if distance is not none { @heights[party] += 1 }
  }
}
