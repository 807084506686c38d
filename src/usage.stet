// The shares that tasks have in use at each time. Unlike the load, this leaves out a task that
// hasn't started.
import ./periodic { Task, Utilization }
import ./retired { Retired }
import ./units { Micros }

pub spec fn registered_use(tasks: [Task], time: Int) -> Int {
  tasks.sum(task => if task.start <= time { task.share() } else { 0 })
}

pub spec fn retired_use(ended: [Retired], time: Int) -> Int {
  ended.sum(retired => if retired.task.start <= time < retired.end {
    retired.task.share()
  } else {
    0
  })
}

pub spec fn use_at(tasks: [Task], ended: [Retired], time: Int) -> Int {
  registered_use(tasks, time) + retired_use(ended, time)
}

// Brings a total of what's in use at `from` up to the time `to`.
pub fn advance(edit total: Utilization, tasks: [Task], ended: [Retired], from: Int, to: Micros) {
  for task in tasks {
    if from < task.start <= to { total = total.plus(task) }
  }

  for retired in ended {
    if from < retired.task.start <= to < retired.end {
      total = total.plus(retired.task)
    } else if retired.task.start <= from < retired.end <= to {
      total = total.minus(retired.task)
    }
  }
}

// The first start after `time`, or `limit` if that's sooner.
pub fn next_start(tasks: [Task], ended: [Retired], time: Micros, limit: Micros) -> Micros {
  var next = limit
  for task in tasks {
    if time < task.start < next { next = task.start }
  }

  for retired in ended {
    if time < retired.task.start < next { next = retired.task.start }
  }

  next
}
