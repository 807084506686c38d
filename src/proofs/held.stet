// Lemmas about the shares that retired tasks hold. The server doesn't call this.
part of retired

pub spec fn shares_from(tasks: [Retired], first: Int) -> Int {
  require 0 <= first <= tasks.size

  tasks[first..].sum(retired => retired.task.share())
}

pub proof fn held_only_falls(tasks: [Retired], earlier: Int, later: Int) {
  require earlier <= later
  claim held_at(tasks, later) <= held_at(tasks, earlier)
}

// If the tasks from `first` on haven't ended, they're all held. If those before it have, no others
// are.
pub proof fn held_from(tasks: [Retired], first: Int, time: Int) {
  require 0 <= first <= tasks.size
  claim if every i in first..tasks.size { tasks[i].end > time } {
    held_at(tasks, time) >= shares_from(tasks, first)
  }

  claim if every i in 0..first { tasks[i].end <= time } {
    held_at(tasks, time) <= shares_from(tasks, first)
  }
}

// From the forgotten end on, forgetting a task makes no difference to the load.
pub proof fn forgetting_is_safe(
  after: Retirements,
  before: Retirements,
  latest: Retired,
  time: Int,
) {
  require after.follows(before, latest)
  claim after.forgotten_end >= before.forgotten_end
  claim if time >= after.forgotten_end {
    held_at(after.remembered, time) == held_at(before.remembered + [latest], time)
  }

  at = before.remembered.count(retired => retired.end <= latest.end)
  all = before.remembered[..at] + [latest] + before.remembered[at..]
  prove held_at(all, time) == held_at(before.remembered + [latest], time)
}
