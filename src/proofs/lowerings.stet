// Lemmas about the share that a list of lowerings keeps from tasks. The server doesn't call this.
part of lowerings

pub proof fn both_grow(first: [Lowering], second: [Lowering], lowering: Lowering) {
  require give_same_starts(first, second)
  claim give_same_starts(first + [lowering], second + [lowering])
}

pub proof fn Lowerings.are_over(self, time: Int) {
  require time >= @latest_deadline()
  claim old_share_at(@kept, time) == 0
}
