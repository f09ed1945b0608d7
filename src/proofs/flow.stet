// Why a flow can always be rounded.
part of flow

proof fn net_after_a_change(
  flow: Flow,
  before: [Int],
  after: [Int],
  at: Int,
  node: Int,
  count: Int,
) {
  require before.size == flow.transfers.size, 0 <= at < before.size, 0 <= count <= before.size
  require after == before.with_item_at(at, item(after, at))

  spec change = if at < count { item(after, at) - item(before, at) } else { 0 }
  claim flow.net(after, node, count)
    == flow.net(before, node, count)
      + (if flow.transfers[at].to == node { change } else { 0 })
      - (if flow.transfers[at].from == node { change } else { 0 })

  decreases count

  if count > 0 { net_after_a_change(flow, before, after, at, node, count - 1) }
}
