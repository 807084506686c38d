// Proves that each change to the schedule leaves room, in every window of time, for the tasks and
// for all the jobs that were ever admitted. It's only for proofs.
//
// Here a task uses its share evenly from its start, so that a window can be cut in two. Each lemma
// cuts it where the new task or job begins: the first part had room already, and in the second the
// jobs need no more than the bandwidth, which the tasks fit beside.
import /src/client { Client }
import /src/deadline { supplies }
import /src/periodic { Task, fit_beside, sum_denominator, sum_numerator, with_owner }
import ./processor { Window }
import /src/schedule { Job, Schedule }
import /src/units { Bandwidth }

// How much of the window comes after `start`.
pub spec fn time_after(start: Int, from: Int, to: Int) -> Int { max(to - max(from, start), 0) }

// The tasks' shares of the window, as a fraction over `sum_denominator(tasks)`.
pub spec fn task_load(tasks: [Task], from: Int, to: Int) -> Int {
  last = tasks.last() else return 0
  others = tasks[..tasks.size - 1]
  task_load(others, from, to) * last.period
    + last.cost * time_after(last.start, from, to) * sum_denominator(others)
}

// The cost of the jobs that both arrive and are due within the window.
pub spec fn job_load(jobs: [Job], from: Int, to: Int) -> Int {
  jobs.sum(job => if from <= job.arrival and job.deadline <= to { job.cost } else { 0 })
}

// The same, for just those that are due after `start`.
spec fn job_load_after(jobs: [Job], start: Int, from: Int, to: Int) -> Int {
  jobs.sum(job => if from <= job.arrival and start < job.deadline <= to { job.cost } else { 0 })
}

pub spec fn has_room(tasks: [Task], job_work: Int, from: Int, to: Int) -> Bool {
  task_load(tasks, from, to) <= (to - from - job_work) * sum_denominator(tasks)
}

pub spec fn all_have_room(tasks: [Task], jobs: [Job]) -> Bool {
  opaque

  every window: Window {
    if window.from <= window.to {
      has_room(tasks, job_load(jobs, window.from, window.to), window.from, window.to)
    }
  }
}

// The window has room, and the jobs that a new task could overlap stay within the bandwidth.
spec fn covers_window(schedule: Schedule, jobs: [Job], window: Window) -> Bool {
  opaque

  (from, to, start) = (window.from, window.to, schedule.earliest_start)
  has_room(schedule.registered.tasks, job_load(jobs, from, to), from, to)
    and supplies(
      schedule.bandwidth,
      time_after(start, from, to),
      job_load_after(jobs, start, from, to),
    )
}

// What stays true of a schedule and all the jobs that it has admitted.
pub spec fn covers(schedule: Schedule, jobs: [Job]) -> Bool {
  opaque

  schedule.earliest_start <= schedule.last_deadline
    and jobs.all(job => job.deadline <= schedule.last_deadline)
    and every window: Window {
      if window.from <= window.to { covers_window(schedule, jobs, window) }
    }
}

pub proof fn covered_windows_have_room(schedule: Schedule, jobs: [Job]) {
  require covers(schedule, jobs)
  claim all_have_room(schedule.registered.tasks, jobs)
}

// ## One lemma for each change

pub proof fn at_first(schedule: Schedule) {
  require schedule.registered.tasks == [], schedule.earliest_start <= schedule.last_deadline
  claim covers(schedule, [])
}

pub proof fn after_task(before: Schedule, after: Schedule, jobs: [Job], task: Task) {
  require covers(before, jobs), task.start == before.earliest_start
  require after.registered.tasks == before.registered.tasks + [task]
  require after.bandwidth == before.bandwidth
  require after.earliest_start == before.earliest_start, after.last_deadline == before.last_deadline
  claim covers(after, jobs)

  prove every window: Window {
    if window.from <= window.to { covers_window(after, jobs, window) }
  } by {
    spec (from, to) = (window.from, window.to)
    spec cut = max(from, min(task.start, to))
    spec early = job_load(jobs, from, cut)
    spec late = job_load_after(jobs, task.start, from, to)
    room_before_start(before.registered.tasks, task, early, from, cut)
    room_extends(after.registered.tasks, after.bandwidth, early, late, from, cut, to)
  }
}

pub proof fn after_owner(before: Schedule, after: Schedule, jobs: [Job], at: Int, owner: Client?) {
  require covers(before, jobs), 0 <= at < before.registered.tasks.size
  require after.registered.tasks == with_owner(before.registered.tasks, at, owner)
  require after.bandwidth == before.bandwidth
  require after.earliest_start == before.earliest_start, after.last_deadline == before.last_deadline
  claim covers(after, jobs)

  periodic.sum_ignores_owner(before.registered.tasks, at, owner)
  prove every window: Window {
    if window.from <= window.to { covers_window(after, jobs, window) }
  } by {
    prove covers_window(before, jobs, window)
    load_ignores_owner(before.registered.tasks, at, owner, window.from, window.to)
  }
}

pub proof fn after_job(before: Schedule, after: Schedule, jobs: [Job], job: Job) {
  require covers(before, jobs)
  require supplies(
    before.bandwidth,
    job.deadline - max(job.arrival, before.last_deadline),
    job.cost,
  )
  require after.last_deadline == job.deadline, after.earliest_start == before.earliest_start
  require after.bandwidth == before.bandwidth, after.registered.tasks == before.registered.tasks
  claim covers(after, jobs + [job])

  spec cut = max(job.arrival, before.last_deadline)
  spec start = before.earliest_start
  prove start <= cut <= job.deadline
  prove every window: Window {
    if window.from <= window.to { covers_window(after, jobs + [job], window) }
  } by {
    spec (from, to) = (window.from, window.to)
    prove covers_window(before, jobs, window)
    if from <= job.arrival and job.deadline <= to {
      spec early = job_load(jobs, from, cut)
      prove covers_window(before, jobs, Window { from, to: cut })
      prove job_load(jobs, from, to) == early
      prove job_load_after(jobs, start, from, to) == job_load_after(jobs, start, from, cut)
      room_extends(before.registered.tasks, before.bandwidth, early, job.cost, from, cut, to)
    }
  }
}

// New tasks have to start after the earlier jobs are due, unless the bandwidth is at least as high.
pub proof fn after_bandwidth(before: Schedule, after: Schedule, jobs: [Job]) {
  require covers(before, jobs)
  require after.earliest_start == before.last_deadline
    or (after.earliest_start == before.earliest_start
      and not after.bandwidth.is_less_than(before.bandwidth))
  require after.last_deadline == before.last_deadline
  require after.registered.tasks == before.registered.tasks
  claim covers(after, jobs)

  prove every window: Window {
    if window.from <= window.to { covers_window(after, jobs, window) }
  } by {
    prove covers_window(before, jobs, window)
  }
}

// ## Arithmetic

proof fn room_extends(
  tasks: [Task],
  bandwidth: Bandwidth,
  early: Int,
  late: Int,
  from: Int,
  cut: Int,
  to: Int,
) {
  require from <= cut <= to, has_room(tasks, early, from, cut)
  require fit_beside(tasks, bandwidth), supplies(bandwidth, to - cut, late)
  claim has_room(tasks, early + late, from, to)

  load_grows_by_share(tasks, from, cut, to)
}

proof fn load_grows_by_share(tasks: [Task], from: Int, cut: Int, to: Int) {
  require from <= cut <= to
  claim task_load(tasks, from, to)
    <= task_load(tasks, from, cut) + (to - cut) * sum_numerator(tasks)

  if tasks.size > 0 { load_grows_by_share(tasks[..tasks.size - 1], from, cut, to) }
}

proof fn load_ignores_owner(tasks: [Task], at: Int, owner: Client?, from: Int, to: Int) {
  require 0 <= at < tasks.size
  claim task_load(with_owner(tasks, at, owner), from, to) == task_load(tasks, from, to)

  last = tasks.size - 1
  if at < last {
    load_ignores_owner(tasks[..last], at, owner, from, to)
    periodic.sum_ignores_owner(tasks[..last], at, owner)
  }
}

proof fn room_before_start(tasks: [Task], task: Task, job_work: Int, from: Int, to: Int) {
  require has_room(tasks, job_work, from, to), time_after(task.start, from, to) == 0
  claim has_room(tasks + [task], job_work, from, to)
}
