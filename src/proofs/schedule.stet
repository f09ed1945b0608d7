// Why every party gets a step.
part of schedule

spec fn sent_to(splits: [Split], party: Int) -> Int {
  splits.sum(split => if split.debt.creditor == party { split.sent } else { 0 })
}

// What a party is sent by those who have a step.
spec fn sent_so_far(splits: [Split], steps: [Int], party: Int) -> Int {
  splits.sum(split => {
    has_gone = item(steps, split.debt.debtor) != undecided
    if split.debt.creditor == party and has_gone { split.sent } else { 0 }
  })
}

proof fn offsets_change_no_net(splits: [Split], payments: [plan.Payment], party: Int) {
  require offsets.add_up_to(splits, payments)
  claim sent_to(splits, party) - sent_by(splits, party) - offsets.net_offset(splits, party)
    == plan.paid_to(payments, party) - plan.paid_by(payments, party)
  decreases splits.size

  if splits.size > 0 {
    offsets_change_no_net(splits[..splits.size - 1], payments[..splits.size - 1], party)
  }
}

spec fn have_enough_in_the_end(parties: [Party], splits: [Split]) -> Bool {
  every at, party in parties { party.cash + sent_to(splits, at) >= sent_by(splits, at) }
}

proof fn everyone_is_sent_enough(proposed: Plan, splits: [Split]) {
  require are_splits_of(proposed, splits)
  claim have_enough_in_the_end(proposed.exact.book.parties, splits)

  prove every at, party in proposed.exact.book.parties {
    party.cash + sent_to(splits, at) >= sent_by(splits, at)
  } by {
    offsets_change_no_net(splits, proposed.payments, at)
    plan.each_party_can_pay(proposed, at)
  }
}

// Everyone who could go by the last step has its first chance, and nobody else has a step.
spec fn are_steps_up_to(parties: [Party], splits: [Split], steps: [Int], last: Int) -> Bool {
  last >= 0 and steps.size == parties.size and every party, step in steps {
    if step == undecided {
      every earlier in 1..last + 1 {
        parties[party].cash + sent_before(splits, steps, party, earlier) < sent_by(splits, party)
      }
    } else {
      step <= last and is_first_chance(parties[party].cash, splits, steps, party, step)
    }
  }
}

proof fn one_more_step(parties: [Party], splits: [Split], before: [Int], after: [Int], step: Int) {
  require are_steps_up_to(parties, splits, before, step - 1), after.size == before.size
  require every party, given in after {
    is_ready = before[party] == undecided
      and parties[party].cash + sent_so_far(splits, before, party) >= sent_by(splits, party)
    given == if is_ready { step } else { before[party] }
  }

  claim are_steps_up_to(parties, splits, after, step)

  prove every party in 0..parties.size {
    sent_before(splits, before, party, step) == sent_so_far(splits, before, party)
  }

  prove every party in 0..parties.size {
    every earlier in 1..step + 1 {
      sent_before(splits, after, party, earlier) == sent_before(splits, before, party, earlier)
    }
  }
}

// Of the parties that have no step, the lowest has been sent all that it's going to be.
proof fn somebody_can_go(parties: [Party], splits: [Split], steps: [Int]) {
  require are_among(splits, parties.size), have_enough_in_the_end(parties, splits)
  require any heights: Numbers { fit(splits, heights.items) }
  require steps.size == parties.size, steps.has(undecided)
  claim can_somebody_go(parties, splits, steps)

  prove every heights: Numbers {
    if fit(splits, heights.items) { can_somebody_go(parties, splits, steps) }
  } by {
    spec lowest = lowest_waiting(steps, heights.items, steps.size)
    prove sent_so_far(splits, steps, lowest) == sent_to(splits, lowest)
  }
}

spec fn can_somebody_go(parties: [Party], splits: [Split], steps: [Int]) -> Bool {
  any at, party in parties {
    item(steps, at) == undecided
      and party.cash + sent_so_far(splits, steps, at) >= sent_by(splits, at)
  }
}

// It's among the first `count` parties, and is -1 if they all have a step.
spec fn lowest_waiting(steps: [Int], heights: [Int], count: Int) -> Int {
  decreases count
  claim result == -1 or (0 <= result < count and item(steps, result) == undecided)
  claim every party in 0..count {
    item(steps, party) != undecided
      or (result >= 0 and item(heights, result) <= item(heights, party))
  }

  if count <= 0 { return -1 }
  lowest = lowest_waiting(steps, heights, count - 1)
  is_lower = lowest == -1 or item(heights, count - 1) < item(heights, lowest)
  if item(steps, count - 1) == undecided and is_lower { count - 1 } else { lowest }
}
