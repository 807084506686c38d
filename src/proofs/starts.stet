// Lemmas about the share that a list of lowerings keeps from tasks. The server doesn't call this.
part of lowerings

proof fn dropping_keeps_starts(kept: [Lowering], later: Lowering) {
  require kept.size > 0, not later.old_bandwidth.is_less_than(kept[kept.size - 1].old_bandwidth)
  require kept[kept.size - 1].last_deadline <= later.last_deadline
  claim give_same_starts(kept[..kept.size - 1] + [later], kept + [later])
}

pub proof fn both_grow(first: [Lowering], second: [Lowering], lowering: Lowering) {
  require give_same_starts(first, second)
  claim give_same_starts(first + [lowering], second + [lowering])
}

pub proof fn same_old_share(first: [Lowering], second: [Lowering], instant: Instant) {
  require give_same_starts(first, second)
  claim old_share_at(first, instant.time) == old_share_at(second, instant.time)
}

pub proof fn old_share_only_falls(lowerings: [Lowering], earlier: Int, later: Int) {
  require earlier <= later
  claim old_share_at(lowerings, later) <= old_share_at(lowerings, earlier)
}

pub proof fn Lowerings.are_over(self, time: Int) {
  require time >= @latest_deadline()
  claim old_share_at(@kept, time) == 0
}
