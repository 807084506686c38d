// Checks whether a retired task's end can be moved later, without taking a share that has been
// given out. That goes by what's *in use* at each time. Unlike the load, it leaves out a task that
// hasn't started, and a bandwidth that no job had or can still get.
import ./periodic { Task }
import ./proofs/shares { whole }
import ./retired { Retired }
import ./schedule { Job, Schedule, max_recent_jobs }
import ./units { Bandwidth, Micros }
import ./utilization { Utilization }

// ## What's in use

pub spec fn registered_use(tasks: [Task], time: Int) -> Int {
  claim result >= 0

  tasks.sum(task => if task.start <= time { task.share() } else { 0 })
}

pub spec fn retired_use(tasks: [Retired], time: Int) -> Int {
  claim result >= 0

  tasks.sum(retired => if retired.task.start <= time < retired.end {
    retired.task.share()
  } else {
    0
  })
}

spec fn use_at(tasks: [Task], remembered: [Retired], time: Int) -> Int {
  registered_use(tasks, time) + retired_use(remembered, time)
}

// The share of the job whose turn it is at `time`, or 0 between turns, if the latest jobs tell.
pub spec fn listed_share_at(jobs: [Job], time: Int) -> Int? {
  at = try jobs.find_where(job => job.deadline > time)
  if at == 0 and jobs.size >= max_recent_jobs { return none }
  if time < jobs[at].arrival { 0 } else { jobs[at].bandwidth?.share() }
}

pub spec fn job_share_at(schedule: Schedule, time: Int) -> Int {
  listed_share_at(schedule.recent_jobs.items(), time) else schedule.reserved_at(time)
}

// Whether the task is known to fit beside all that has been given out for `time`.
pub spec fn has_share_for(schedule: Schedule, task: Task, time: Int) -> Bool {
  in_use = use_at(schedule.registered.tasks, schedule.retirements.remembered, time)
    + job_share_at(schedule, time)
  task.cost == 0
    or (time >= schedule.retirements.forgotten_end and in_use + task.share() <= whole())
}

// ## The check

// No task starts before 0, so none is in use at this time, and a running total can begin empty.
const before_any_start = -1

pub fn fits(schedule: Schedule, retired: Retired, new_end: Micros) -> Bool {
  // The task needs no share before its start, and already has one until its end. Nothing can have
  // taken its share before `free_until` either. That time mustn't be checked, since it's before the
  // forgotten end, where the check has to refuse, and so a mistaken correction couldn't be undone.
  from = max(retired.task.start, max(retired.end, retired.free_until))
  is_share_free(schedule, retired.task, from, new_end)
}

// Whether the task fits beside what has been given out, at every time in `from..until`.
fn is_share_free(schedule: Schedule, task: Task, from: Micros, until: Micros) -> Bool {
  claim result == every time in from..until { has_share_for(schedule, task, time) }

  if task.cost == 0 or from >= until { return true }
  prove if from < schedule.retirements.forgotten_end { not has_share_for(schedule, task, from) }
  if from < schedule.retirements.forgotten_end { return false }

  tasks = schedule.registered.tasks
  remembered = schedule.retirements.remembered

  // `total` is this task's share, and those of the tasks in use at the time `checked`.
  var total = Utilization.zero().plus(task), checked = before_any_start, time = from
  while time < until {
    invariant total.share() == task.share() + use_at(tasks, remembered, checked)
    invariant every earlier in from..time { has_share_for(schedule, task, earlier) }

    advance(edit total, tasks, remembered, checked, time)
    if not total.leaves_room_for(job_bandwidth_at(schedule, time)) { return false }

    // More can only come into use when a task starts, or a turn begins or ends.
    checked = time
    time = next_job_time(schedule, checked, next_start(tasks, remembered, checked, until))
    prove every later in checked..time { has_share_for(schedule, task, later) } by {
      falls_between_starts(tasks, remembered, checked, later)
    }
  }

  true
}

// Brings a total of what's in use at `from` up to the time `to`.
fn advance(edit total: Utilization, tasks: [Task], remembered: [Retired], from: Int, to: Micros) {
  proved require from <= to, total.is_exact(), total.share() >= use_at(tasks, remembered, from)
  claim total.is_exact()
  claim total.share() - use_at(tasks, remembered, to)
    == old total.share() - use_at(tasks, remembered, from)

  spec others = total.share() - use_at(tasks, remembered, from)
  for at, task in tasks {
    invariant total.is_exact()
    invariant total.share()
      == others + registered_use(tasks[..at], to) + use_at(tasks[at..], remembered, from)

    if from < task.start <= to { total = total.plus(task) }
  }

  for at, retired in remembered {
    invariant total.is_exact()
    invariant total.share()
      == others + use_at(tasks, remembered[..at], to) + retired_use(remembered[at..], from)

    if from < retired.task.start <= to < retired.end {
      total = total.plus(retired.task)
    } else if retired.task.start <= from < retired.end <= to {
      total = total.minus(retired.task)
    }
  }
}

// The first start after `time`, or `limit` if that's sooner.
fn next_start(tasks: [Task], remembered: [Retired], time: Micros, limit: Micros) -> Micros {
  claim if time < limit { time < result <= limit }
  claim every task in tasks { not (time < task.start < result) }
  claim every retired in remembered { not (time < retired.task.start < result) }

  var next = limit
  for task in tasks {
    if time < task.start < next { next = task.start }
  }

  for retired in remembered {
    if time < retired.task.start < next { next = retired.task.start }
  }

  next
}

// The first arrival or deadline after `time`, or `limit` if that's sooner.
fn next_job_time(schedule: Schedule, time: Micros, limit: Micros) -> Micros {
  claim if time < limit { time < result <= limit }
  claim every job in schedule.recent_jobs.items() {
    not (time < job.arrival < result) and not (time < job.deadline < result)
  }

  var next = limit
  for job in schedule.recent_jobs {
    if time < job.arrival < next { next = job.arrival }
    if time < job.deadline < next { next = job.deadline }
  }

  next
}

// The bandwidth that a job has at `time`, or may yet get. A job has it from the later of its
// arrival and the previous deadline, until it's due.
fn job_bandwidth_at(schedule: Schedule, time: Micros) -> Bandwidth? {
  claim (result?.share() else 0) == job_share_at(schedule, time)

  for at, job in schedule.recent_jobs {
    if job.deadline <= time { continue }

    // Jobs that are no longer kept may have come before this one.
    if at == 0 and schedule.recent_jobs.size >= max_recent_jobs { break }
    if time < job.arrival { return none }
    return job.bandwidth else reserved_bandwidth_at(schedule, time)
  }

  reserved_bandwidth_at(schedule, time)
}

fn reserved_bandwidth_at(schedule: Schedule, time: Micros) -> Bandwidth {
  claim result.share() == schedule.reserved_at(time)

  highest = schedule.lowerings.kept.first_where(lowering => lowering.last_deadline > time)
    else return schedule.bandwidth
  if schedule.bandwidth.is_less_than(highest.old_bandwidth) {
    highest.old_bandwidth
  } else {
    schedule.bandwidth
  }
}

proof fn falls_between_starts(tasks: [Task], remembered: [Retired], earlier: Int, later: Int) {
  require earlier <= later
  require every task in tasks { not (earlier < task.start <= later) }
  require every retired in remembered { not (earlier < retired.task.start <= later) }
  claim use_at(tasks, remembered, later) <= use_at(tasks, remembered, earlier)
}
