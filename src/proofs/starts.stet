// Lemmas about the start that a list of lowerings gives. The server doesn't call this.
part of lowerings

proof fn dropping_keeps_starts(kept: [Lowering], later: Lowering) {
  require kept.size > 0, not later.old_bandwidth.is_less_than(kept[kept.size - 1].old_bandwidth)
  claim give_same_starts(kept[..kept.size - 1] + [later], kept + [later])
}

// A task's own start has no part in what it's given.
pub proof fn start_ignores_start(lowerings: [Lowering], tasks: [Task], task: Task, start: Micros) {
  claim start_after(lowerings, tasks + [Task { ..task, start }])
    == start_after(lowerings, tasks + [task])

  if lowerings.size > 0 {
    start_ignores_start(lowerings[..lowerings.size - 1], tasks, task, start)
  }
}

pub proof fn both_grow(first: [Lowering], second: [Lowering], lowering: Lowering) {
  require give_same_starts(first, second)
  claim give_same_starts(first + [lowering], second + [lowering])
}

pub proof fn same_start(first: [Lowering], second: [Lowering], list: TaskList) {
  require give_same_starts(first, second)
  claim start_after(first, list.tasks) == start_after(second, list.tasks)
}

pub proof fn free_tasks_never_wait(lowerings: [Lowering], tasks: [Task]) {
  claim if fit_beside(tasks, units.whole_processor) { start_after(lowerings, tasks) == 0 }

  if lowerings.size > 0 {
    free_tasks_never_wait(lowerings[..lowerings.size - 1], tasks)
  }
}
