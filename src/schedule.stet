// What each party sends, and in which step.
import ./book { Party }
import ./offsets { Split }
import ./plan { Plan }

pub type Schedule {
  pub readonly plan: Plan,
  pub readonly splits: List<Split>,
  pub readonly steps: List<Int>,  // The step in which each party makes all its transfers, from 1.
}

pub fn arrange(take plan: Plan) -> Schedule {
  splits = offsets.split_payments(plan)
  steps = steps_of(plan.exact.book.parties, splits)
  Schedule { plan, splits, steps }
}

const undecided = 0

fn steps_of(parties: [Party], splits: [Split]) -> List<Int> {
  var steps = List.filled(parties.size, undecided), step = 0
  while steps.has(undecided) {
    step += 1
    spare = spare_cents(parties, splits, steps)
    for party, cents in spare {
      if steps[party] == undecided and cents >= 0 { steps[party] = step }
    }

    if not steps.has(step) {
      panic("no money is sent round a circle, so somebody can go next")
    }
  }

  steps
}

// What each party would have left if it made its transfers now, after those who have a step.
fn spare_cents(parties: [Party], splits: [Split], steps: [Int]) -> List<Int> {
  var spare = parties.map(party => Int(party.cash))
  for split in splits {
    spare[split.debt.debtor] -= split.sent
    if steps[split.debt.debtor] != undecided { spare[split.debt.creditor] += split.sent }
  }

  spare
}
