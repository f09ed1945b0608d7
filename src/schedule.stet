// What each party sends, and in which step.
import ./book { Party }
import ./numbers { Numbers, item }
import ./offsets { Split, are_among, are_splits_of, fit, send_the_least }
import ./plan { Plan }

part proofs/schedule

pub type Schedule {
  pub readonly plan: Plan,
  pub readonly splits: List<Split>,
  pub readonly steps: List<Int>,  // The step in which each party makes all its transfers, from 1.
}
  claim are_splits_of(@plan, @splits) and send_the_least(@plan, @splits)
  claim @steps.size == @plan.exact.book.parties.size
  claim every party, step in @steps {
    is_first_chance(@plan.exact.book.parties[party].cash, @splits, @steps, party, step)
  }

pub spec fn sent_by(splits: [Split], party: Int) -> Int {
  splits.sum(split => if split.debt.debtor == party { split.sent } else { 0 })
}

// What a party is sent in the steps before this one.
pub spec fn sent_before(splits: [Split], steps: [Int], party: Int, step: Int) -> Int {
  splits.sum(split => {
    is_earlier = 1 <= item(steps, split.debt.debtor) < step
    if split.debt.creditor == party and is_earlier { split.sent } else { 0 }
  })
}

// It's the first step at which a party's cash, and what it was sent earlier, cover its transfers.
pub spec fn is_first_chance(
  cash: Int,
  splits: [Split],
  steps: [Int],
  party: Int,
  step: Int,
) -> Bool {
  step >= 1
    and cash + sent_before(splits, steps, party, step) >= sent_by(splits, party)
    and every earlier in 1..step {
      cash + sent_before(splits, steps, party, earlier) < sent_by(splits, party)
    }
}

pub fn arrange(take plan: Plan) -> Schedule {
  claim result.plan == old plan

  splits = offsets.split_payments(plan)
  proof everyone_is_sent_enough(plan, splits)
  steps = steps_of(plan.exact.book.parties, splits)
  Schedule { plan, splits, steps }
}

const undecided = 0

fn steps_of(parties: [Party], splits: [Split]) -> List<Int> {
  proved require are_among(splits, parties.size), have_enough_in_the_end(parties, splits)
  proved require any heights: Numbers { fit(splits, heights.items) }
  claim result.size == parties.size and every party, step in result {
    is_first_chance(parties[party].cash, splits, result, party, step)
  }

  claim terminates

  var steps = List.filled(parties.size, undecided), step = 0
  while steps.has(undecided) {
    decreases steps.count(each => each == undecided)

    // The steps that have been given are final.
    invariant are_steps_up_to(parties, splits, steps, step)

    spec before = steps
    step += 1
    spare = spare_cents(parties, splits, steps)
    for party, cents in spare {
      if steps[party] == undecided and cents >= 0 { steps[party] = step }
    }

    proof one_more_step(parties, splits, before, steps, step)

    // This step is what shows that the panic below is never reached.
    prove steps.has(step) by { somebody_can_go(parties, splits, before) }
    if not steps.has(step) {
      panic("no money is sent round a circle, so somebody can go next")
    }
  }

  steps
}

// What each party would have left if it made its transfers now, after those who have a step.
fn spare_cents(parties: [Party], splits: [Split], steps: [Int]) -> List<Int> {
  claim result.size == parties.size and every party, cents in result {
    cents == parties[party].cash + sent_so_far(splits, steps, party) - sent_by(splits, party)
  }

  var spare = parties.map(party => Int(party.cash))
  for split in splits {
    spare[split.debt.debtor] -= split.sent
    if steps[split.debt.debtor] != undecided { spare[split.debt.creditor] += split.sent }
  }

  spare
}

// The payments that are at least partly offset.
pub fn Schedule.offsets(self) -> List<Split> { @splits.filter(split => split.offset > 0) }

// The payments that need money sent, in order of step.
pub fn Schedule.transfers(self) -> List<Split> {
  claim is_permutation(result, @splits.filter(split => split.sent > 0))
  claim every at in 1..result.size {
    @steps[result[at - 1].debt.debtor] <= @steps[result[at].debt.debtor]
  }

  @splits.filter(split => split.sent > 0).sorted_by(split => @steps[split.debt.debtor])
}

// What a party holds once a step is finished.
pub spec fn Schedule.holds(self, party: Int, step: Int) -> Int {
  @plan.exact.book.cash(party)
    + sent_before(@splits, @steps, party, step + 1)
    - if item(@steps, party) <= step { sent_by(@splits, party) } else { 0 }
}

// What a party sends in a step, it already held when the step before was finished.
pub proof fn nobody_sends_what_it_lacks(schedule: Schedule, party: Size, step: Int) {
  require party < schedule.steps.size

  spec sends = if schedule.steps[party] == step { sent_by(schedule.splits, party) } else { 0 }
  claim sends <= schedule.holds(party, step - 1)
}

// After the last step, each party holds what the report says that it keeps.
pub proof fn each_ends_with_what_it_keeps(schedule: Schedule, party: Size, last: Int) {
  require party < schedule.steps.size, every step in schedule.steps { step <= last }
  claim schedule.holds(party, last)
    == schedule.plan.exact.book.cash(party) + schedule.plan.net(party)

  offsets_change_no_net(schedule.splits, schedule.plan.payments, party)
}
