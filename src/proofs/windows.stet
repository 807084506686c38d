// Proves that each change to the schedule leaves room, in every window of time, for the tasks and
// for all the jobs that were ever admitted. It's only for proofs.
//
// Here a task uses its share evenly from its start, so that a window can be cut in two. Each lemma
// cuts it where the new task or job begins: the first part had room already, and in the second the
// jobs need no more than the share that the tasks leave.
import /src/client { Client }
import /src/deadline { supplies }
import /src/lowerings { Lowering, start_after }
import /src/periodic { Task, TaskList, fit_beside, sum_denominator, sum_numerator, with_owner }
import ./processor { Window }
import /src/schedule { Job, Schedule }
import /src/units { Bandwidth, whole_processor }

// How much of the window comes after `start`.
pub spec fn time_after(start: Int, from: Int, to: Int) -> Int { max(to - max(from, start), 0) }

// The tasks' shares of the window, as a fraction over `sum_denominator(tasks)`.
pub spec fn task_load(tasks: [Task], from: Int, to: Int) -> Int {
  last = tasks.last() else return 0
  others = tasks[..tasks.size - 1]
  task_load(others, from, to) * last.period
    + last.cost * time_after(last.start, from, to) * sum_denominator(others)
}

// The cost of the jobs that both arrive and are due within the window.
pub spec fn job_load(jobs: [Job], from: Int, to: Int) -> Int {
  jobs.sum(job => if from <= job.arrival and job.deadline <= to { job.cost } else { 0 })
}

// The same, for just those that are due after `start`.
spec fn job_load_after(jobs: [Job], start: Int, from: Int, to: Int) -> Int {
  jobs.sum(job => if from <= job.arrival and start < job.deadline <= to { job.cost } else { 0 })
}

pub spec fn has_room(tasks: [Task], job_work: Int, from: Int, to: Int) -> Bool {
  task_load(tasks, from, to) <= (to - from - job_work) * sum_denominator(tasks)
}

pub spec fn all_have_room(tasks: [Task], jobs: [Job]) -> Bool {
  opaque

  every window: Window {
    if window.from <= window.to {
      has_room(tasks, job_load(jobs, window.from, window.to), window.from, window.to)
    }
  }
}

// Whether the share that the tasks leave of a time that lasts `length` is enough for `job_work`.
spec fn leave_room(tasks: [Task], length: Int, job_work: Int) -> Bool {
  length * sum_numerator(tasks) <= (length - job_work) * sum_denominator(tasks)
}

// Whether the tasks leave room, in the part of the window after `start`, for the jobs due in it.
spec fn leave_room_after(tasks: [Task], start: Int, jobs: [Job], window: Window) -> Bool {
  opaque

  (from, to) = (window.from, window.to)
  leave_room(tasks, time_after(start, from, to), job_load_after(jobs, start, from, to))
}

// Any tasks that could come to be registered leave room for the jobs, from the start that the
// lowerings give them. They also do from the latest lowering on, as older logs need.
spec fn starts_are_safe(schedule: Schedule, jobs: [Job], tasks: [Task], window: Window) -> Bool {
  opaque

  if fit_beside(tasks, schedule.bandwidth) {
    leave_room_after(tasks, start_after(schedule.lowerings.kept, tasks), jobs, window)
      and leave_room_after(tasks, schedule.lowerings.latest_deadline(), jobs, window)
  }
}

spec fn window_has_room(tasks: [Task], jobs: [Job], window: Window) -> Bool {
  opaque

  if window.from <= window.to {
    has_room(tasks, job_load(jobs, window.from, window.to), window.from, window.to)
  }
}

// What stays true of a schedule and all the jobs that it has admitted.
pub spec fn covers(schedule: Schedule, jobs: [Job]) -> Bool {
  opaque

  schedule.lowerings.kept.all(lowering => lowering.last_deadline <= schedule.last_deadline)
    and jobs.all(job => job.deadline <= schedule.last_deadline)
    and every window: Window { window_has_room(schedule.registered.tasks, jobs, window) }
    and every list: TaskList {
      every window: Window { starts_are_safe(schedule, jobs, list.tasks, window) }
    }
}

// ## One lemma for each change

pub proof fn at_first(schedule: Schedule) {
  require schedule.registered.tasks == [], schedule.lowerings.kept == []
  claim covers(schedule, [])
}

pub proof fn after_task(before: Schedule, after: Schedule, jobs: [Job], task: Task) {
  require covers(before, jobs)
  require task.start == start_after(before.lowerings.kept, after.registered.tasks)
    or task.start == before.lowerings.latest_deadline()
  require after.registered.tasks == before.registered.tasks + [task]
  require after.bandwidth == before.bandwidth
  require after.lowerings == before.lowerings, after.last_deadline == before.last_deadline
  claim covers(after, jobs)

  spec all = TaskList { tasks: after.registered.tasks }
  prove every window: Window { window_has_room(all.tasks, jobs, window) } by {
    spec (from, to) = (window.from, window.to)
    if from <= to {
      spec cut = max(from, min(task.start, to))
      spec early = job_load(jobs, from, cut)
      spec late = job_load_after(jobs, task.start, from, to)
      prove starts_are_safe(before, jobs, all.tasks, window)
      room_before_start(before.registered.tasks, task, early, from, cut)
      room_extends(all.tasks, early, late, from, cut, to)
    }
  }

  starts_stay_safe(before, after, jobs)
}

pub proof fn after_owner(before: Schedule, after: Schedule, jobs: [Job], at: Int, owner: Client?) {
  require covers(before, jobs), 0 <= at < before.registered.tasks.size
  require after.registered.tasks == with_owner(before.registered.tasks, at, owner)
  require after.bandwidth == before.bandwidth
  require after.lowerings == before.lowerings, after.last_deadline == before.last_deadline
  claim covers(after, jobs)

  periodic.sum_ignores_owner(before.registered.tasks, at, owner)
  prove every window: Window { window_has_room(after.registered.tasks, jobs, window) } by {
    load_ignores_owner(before.registered.tasks, at, owner, window.from, window.to)
  }

  starts_stay_safe(before, after, jobs)
}

pub proof fn after_job(before: Schedule, after: Schedule, jobs: [Job], job: Job) {
  require covers(before, jobs)
  require supplies(
    before.bandwidth,
    job.deadline - max(job.arrival, before.last_deadline),
    job.cost,
  )
  require after.last_deadline == job.deadline, after.lowerings == before.lowerings
  require after.bandwidth == before.bandwidth, after.registered.tasks == before.registered.tasks
  claim covers(after, jobs + [job])

  spec cut = max(job.arrival, before.last_deadline)
  spec tasks = before.registered.tasks
  prove cut <= job.deadline
  prove every window: Window { window_has_room(tasks, jobs + [job], window) } by {
    spec (from, to) = (window.from, window.to)
    if from <= job.arrival and job.deadline <= to {
      spec early = job_load(jobs, from, cut)
      prove window_has_room(tasks, jobs, Window { from, to: cut })
      room_extends(tasks, early, job.cost, from, cut, to)
    }
  }

  prove every list: TaskList {
    every window: Window { starts_are_safe(after, jobs + [job], list.tasks, window) }
  } by {
    if fit_beside(list.tasks, before.bandwidth) {
      prove starts_are_safe(before, jobs, list.tasks, window)
      prove starts_are_safe(before, jobs, list.tasks, Window { from: window.from, to: cut })
      spec start = start_after(before.lowerings.kept, list.tasks)
      spec latest = before.lowerings.latest_deadline()
      room_for_job(list.tasks, before.bandwidth, start, jobs, job, cut, window)
      room_for_job(list.tasks, before.bandwidth, latest, jobs, job, cut, window)
    }
  }
}

// The bandwidth is at least as high, so any tasks that fit beside it did before.
pub proof fn after_raise(before: Schedule, after: Schedule, jobs: [Job]) {
  require covers(before, jobs), not after.bandwidth.is_less_than(before.bandwidth)
  require after.lowerings == before.lowerings, after.last_deadline == before.last_deadline
  require after.registered.tasks == before.registered.tasks
  claim covers(after, jobs)

  starts_stay_safe(before, after, jobs)
}

// Tasks that fit beside the old bandwidth keep their start, and the others wait for all the jobs.
pub proof fn after_lowering(before: Schedule, after: Schedule, jobs: [Job], lowering: Lowering) {
  require covers(before, jobs)
  require lowering.old_bandwidth == before.bandwidth, lowering.last_deadline == before.last_deadline
  require after.lowerings.follows(before.lowerings, lowering)
  require after.last_deadline == before.last_deadline
  require after.registered.tasks == before.registered.tasks
  claim covers(after, jobs)

  prove every list: TaskList {
    every window: Window { starts_are_safe(after, jobs, list.tasks, window) }
  } by {
    if fit_beside(list.tasks, after.bandwidth) {
      room_after_all_jobs(list.tasks, after.bandwidth, before.last_deadline, jobs, window)
    }
  }
}

// Tasks wait for the latest lowering, unless they cost nothing, and then they never had to wait.
pub proof fn after_upgrade(before: Schedule, after: Schedule, jobs: [Job]) {
  require covers(before, jobs)
  require after.lowerings.kept == [
    Lowering { old_bandwidth: whole_processor, last_deadline: before.lowerings.latest_deadline() },
  ]
  require after.bandwidth == before.bandwidth, after.last_deadline == before.last_deadline
  require after.registered.tasks == before.registered.tasks
  claim covers(after, jobs)

  prove every list: TaskList {
    every window: Window { starts_are_safe(after, jobs, list.tasks, window) }
  } by {
    lowerings.free_tasks_never_wait(before.lowerings.kept, list.tasks)
  }
}

proof fn starts_stay_safe(before: Schedule, after: Schedule, jobs: [Job]) {
  require covers(before, jobs), after.lowerings == before.lowerings
  require not after.bandwidth.is_less_than(before.bandwidth)
  claim every list: TaskList {
    every window: Window { starts_are_safe(after, jobs, list.tasks, window) }
  }
}

// ## Arithmetic

proof fn bandwidth_is_left(tasks: [Task], bandwidth: Bandwidth, length: Int, job_work: Int) {
  require fit_beside(tasks, bandwidth), length >= 0, supplies(bandwidth, length, job_work)
  claim leave_room(tasks, length, job_work)
}

proof fn room_after_all_jobs(
  tasks: [Task],
  bandwidth: Bandwidth,
  start: Int,
  jobs: [Job],
  window: Window,
) {
  require fit_beside(tasks, bandwidth), jobs.all(job => job.deadline <= start)
  claim leave_room_after(tasks, start, jobs, window)
}

// The job has the time from `cut` to its deadline to itself.
proof fn room_for_job(
  tasks: [Task],
  bandwidth: Bandwidth,
  start: Int,
  jobs: [Job],
  job: Job,
  cut: Int,
  window: Window,
) {
  require fit_beside(tasks, bandwidth), supplies(bandwidth, job.deadline - cut, job.cost)
  require start <= cut, job.arrival <= cut <= job.deadline, jobs.all(other => other.deadline <= cut)
  require leave_room_after(tasks, start, jobs, window)
  require leave_room_after(tasks, start, jobs, Window { from: window.from, to: cut })
  claim leave_room_after(tasks, start, jobs + [job], window)

  spec (from, to) = (window.from, window.to)
  if from <= job.arrival and start < job.deadline <= to {
    prove job_load_after(jobs, start, from, to) == job_load_after(jobs, start, from, cut)
    prove time_after(start, from, to) == time_after(start, from, cut) + (to - cut)
    bandwidth_is_left(tasks, bandwidth, to - cut, job.cost)
  }
}

proof fn room_extends(tasks: [Task], early: Int, late: Int, from: Int, cut: Int, to: Int) {
  require from <= cut <= to, has_room(tasks, early, from, cut)
  require leave_room(tasks, to - cut, late)
  claim has_room(tasks, early + late, from, to)

  load_grows_by_share(tasks, from, cut, to)
}

proof fn load_grows_by_share(tasks: [Task], from: Int, cut: Int, to: Int) {
  require from <= cut <= to
  claim task_load(tasks, from, to)
    <= task_load(tasks, from, cut) + (to - cut) * sum_numerator(tasks)

  if tasks.size > 0 { load_grows_by_share(tasks[..tasks.size - 1], from, cut, to) }
}

proof fn load_ignores_owner(tasks: [Task], at: Int, owner: Client?, from: Int, to: Int) {
  require 0 <= at < tasks.size
  claim task_load(with_owner(tasks, at, owner), from, to) == task_load(tasks, from, to)

  last = tasks.size - 1
  if at < last {
    load_ignores_owner(tasks[..last], at, owner, from, to)
    periodic.sum_ignores_owner(tasks[..last], at, owner)
  }
}

proof fn room_before_start(tasks: [Task], task: Task, job_work: Int, from: Int, to: Int) {
  require has_room(tasks, job_work, from, to), time_after(task.start, from, to) == 0
  claim has_room(tasks + [task], job_work, from, to)
}
