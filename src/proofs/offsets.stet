// Why the heights show that no other split sends less.
part of offsets

// How far all the offsets climb can be added up party by party.
proof fn climb_by_parties(splits: [Split], heights: [Int], party_count: Int) {
  require party_count >= 0, are_among(splits, party_count)

  spec parties = range_list(0, party_count)
  claim splits.sum(split => split.offset * rise(split.debt, heights))
    == -parties.sum(party => item(heights, party) * net_offset(splits, party))

  decreases splits.size

  if splits.is_empty() {
    sum_bounds(parties, party => item(heights, party) * net_offset(splits, party), 0, 0)
  } else {
    spec earlier = splits[..splits.size - 1]
    spec last = splits[splits.size - 1]
    climb_by_parties(earlier, heights, party_count)

    sum_differs_at(
      parties,
      last.debt.debtor,
      party => item(heights, party)
        * (net_offset(earlier, party) + if party == last.debt.debtor { last.offset } else { 0 }),
      party => item(heights, party) * net_offset(earlier, party),
    )
    sum_differs_at(
      parties,
      last.debt.creditor,
      party => item(heights, party) * net_offset(splits, party),
      party => item(heights, party)
        * (net_offset(earlier, party) + if party == last.debt.debtor { last.offset } else { 0 }),
    )
  }
}

// Each offset is counted once for its debtor and once against its creditor, so if nobody has money
// left to send, nobody is waiting for any.
proof fn nothing_unsent_means_balance(splits: [Split], party_count: Int) {
  require party_count >= 0, are_among(splits, party_count)
  require every party in 0..party_count { net_offset(splits, party) <= 0 }
  claim every party in 0..party_count { net_offset(splits, party) == 0 }

  spec parties = range_list(0, party_count)
  spec level = parties.map(_ => 1)
  climb_by_parties(splits, level, party_count)
  sum_bounds(splits, split => split.offset * rise(split.debt, level), 0, 0)
  sum_same(
    parties,
    party => net_offset(splits, party),
    party => item(level, party) * net_offset(splits, party),
  )
}

proof fn offsets_have_no_climb(plan: Plan, splits: [Split], heights: [Int]) {
  require are_splits_of(plan, splits)
  claim splits.sum(split => split.offset * rise(split.debt, heights)) == 0

  climb_by_parties(splits, heights, plan.accounts.size)
}

// On each payment, another split can only send less by making its offset climb that much more.
proof fn savings_add_to_the_climb(splits: [Split], others: [Split], heights: [Int]) {
  require split_the_same_payments(splits, others), fit(splits, heights)
  claim splits.sum(split => split.sent)
      + splits.sum(split => split.offset * rise(split.debt, heights))
    <= others.sum(split => split.sent)
      + others.sum(split => split.offset * rise(split.debt, heights))
  decreases splits.size

  if splits.size > 0 {
    spec last = splits.size - 1
    savings_add_to_the_climb(splits[..last], others[..last], heights)
  }
}

proof fn heights_show_the_least_is_sent(plan: Plan, splits: [Split], heights: [Int]) {
  require are_splits_of(plan, splits), fit(splits, heights)
  claim send_the_least(plan, splits)

  offsets_have_no_climb(plan, splits, heights)
  prove every other: Splits {
    if are_splits_of(plan, other.items) {
      splits.sum(split => split.sent) <= other.items.sum(split => split.sent)
    }
  } by {
    offsets_have_no_climb(plan, other.items, heights)
    savings_add_to_the_climb(splits, other.items, heights)
  }
}
