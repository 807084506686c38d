// The shares that tasks have in use at each time. Unlike the load, this leaves out a task that
// hasn't started.
import ./periodic { Task, Utilization }
import ./retired { Retired }
import ./units { Micros }

pub spec fn registered_use(tasks: [Task], time: Int) -> Int {
  claim result >= 0

  tasks.sum(task => if task.start <= time { task.share() } else { 0 })
}

pub spec fn retired_use(ended: [Retired], time: Int) -> Int {
  claim result >= 0

  ended.sum(retired => if retired.task.start <= time < retired.end {
    retired.task.share()
  } else {
    0
  })
}

pub spec fn use_at(tasks: [Task], ended: [Retired], time: Int) -> Int {
  registered_use(tasks, time) + retired_use(ended, time)
}

// Brings a total of what's in use at `from` up to the time `to`.
pub fn advance(edit total: Utilization, tasks: [Task], ended: [Retired], from: Int, to: Micros) {
  proved require from <= to, total.is_exact(), total.share() >= use_at(tasks, ended, from)
  claim total.is_exact()
  claim total.share() - use_at(tasks, ended, to) == old total.share() - use_at(tasks, ended, from)

  spec others = total.share() - use_at(tasks, ended, from)
  for at, task in tasks {
    invariant total.is_exact()
    invariant total.share()
      == others + registered_use(tasks[..at], to) + use_at(tasks[at..], ended, from)

    if from < task.start <= to { total = total.plus(task) }
  }

  for at, retired in ended {
    invariant total.is_exact()
    invariant total.share()
      == others + use_at(tasks, ended[..at], to) + retired_use(ended[at..], from)

    if from < retired.task.start <= to < retired.end {
      total = total.plus(retired.task)
    } else if retired.task.start <= from < retired.end <= to {
      total = total.minus(retired.task)
    }
  }
}

// The first start after `time`, or `limit` if that's sooner.
pub fn next_start(tasks: [Task], ended: [Retired], time: Micros, limit: Micros) -> Micros {
  claim if time < limit { time < result <= limit }
  claim every task in tasks { not (time < task.start < result) }
  claim every retired in ended { not (time < retired.task.start < result) }

  var next = limit
  for task in tasks {
    if time < task.start < next { next = task.start }
  }

  for retired in ended {
    if time < retired.task.start < next { next = retired.task.start }
  }

  next
}

pub proof fn falls_between_starts(tasks: [Task], ended: [Retired], earlier: Int, later: Int) {
  require earlier <= later
  require every task in tasks { not (earlier < task.start <= later) }
  require every retired in ended { not (earlier < retired.task.start <= later) }
  claim use_at(tasks, ended, later) <= use_at(tasks, ended, earlier)
}
