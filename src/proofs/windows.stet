// Proves that each change to the schedule leaves room, in every window of time, for all the tasks
// and jobs that were ever admitted. It's only for proofs.
//
// Here a task uses its share evenly from its start to its end, and a job uses the bandwidth during
// its turn. Each change keeps what's in use at every instant to at most one, and a window is just
// the sum of its instants.
import ./corrections { freed_at }
import /src/deadline { supplies }
import /src/later_end { has_share_for, job_share_at, registered_use, retired_use }
import /src/lowerings { Lowering, old_share_at }
import /src/periodic { Task, total_share }
import ./processor { Window }
import /src/retired { Retired, held_at }
import /src/schedule { Job, Schedule }
import ./shares { Instant, whole }
import /src/units { Bandwidth, Micros, whole_processor }

// A job's turn begins at the later of its arrival and the previous deadline, and ends when it's
// due.
pub data Turn { from: Micros, until: Micros, bandwidth: Bandwidth }

pub spec fn are_turns_of(turns: [Turn], jobs: [Job]) -> Bool {
  turns.size == jobs.size and every i in 0..jobs.size {
    jobs[i].arrival <= turns[i].from
      and turns[i].until == jobs[i].deadline
      and supplies(turns[i].bandwidth, turns[i].until - turns[i].from, jobs[i].cost)
  }
}

// ## Instants

pub spec fn job_use(turns: [Turn], time: Int) -> Int {
  turns.sum(turn => if turn.from <= time < turn.until { turn.bandwidth.share() } else { 0 })
}

// At no time do the tasks that have started and not ended, and the job whose turn it is, have more
// than the whole processor between them.
pub spec fn share_nothing_twice(tasks: [Task], all_retired: [Retired], turns: [Turn]) -> Bool {
  opaque

  every instant: Instant {
    registered_use(tasks, instant.time)
        + retired_use(all_retired, instant.time)
        + job_use(turns, instant.time)
      <= whole()
  }
}

spec fn covers_at(schedule: Schedule, all_retired: [Retired], turns: [Turn], time: Int) -> Bool {
  opaque

  remembered = schedule.retirements.remembered
  by_tasks = registered_use(schedule.registered.tasks, time)
    + retired_use(all_retired, time)
    + freed_at(remembered, time)
  by_jobs = job_use(turns, time)

  // From the last deadline on, the bandwidth is free for the next job. Before it, jobs use no more
  // than a new task has to fit beside.
  by_tasks + by_jobs <= whole()
    and (time < schedule.last_deadline
      or (by_jobs == 0 and by_tasks + schedule.bandwidth.share() <= whole()))
    and by_jobs <= max(schedule.bandwidth.share(), old_share_at(schedule.lowerings.kept, time))
    and (time < schedule.retirements.forgotten_end
      or (held_at(all_retired, time) == held_at(remembered, time)
        and retired_use(all_retired, time) == retired_use(remembered, time)
        and freed_at(remembered, time) == 0))
}

// What stays true of a schedule, all the tasks that it has retired, and all its jobs' turns.
pub spec fn covers(schedule: Schedule, all_retired: [Retired], turns: [Turn]) -> Bool {
  opaque

  every instant: Instant { covers_at(schedule, all_retired, turns, instant.time) }
}

pub proof fn remembered_hold_as_much(
  schedule: Schedule,
  all_retired: [Retired],
  turns: [Turn],
  instant: Instant,
) {
  require covers(schedule, all_retired, turns)
  claim instant.time < schedule.retirements.forgotten_end
    or held_at(schedule.retirements.remembered, instant.time) == held_at(all_retired, instant.time)
}

// ## One lemma for each change

pub proof fn at_first(schedule: Schedule) {
  require schedule.registered.tasks == [], schedule.retirements.remembered == []
  claim covers(schedule, [], [])
}

spec fn differ_only_in_tasks(before: Schedule, after: Schedule) -> Bool {
  after.bandwidth == before.bandwidth
    and after.lowerings == before.lowerings
    and after.last_deadline == before.last_deadline
}

spec fn have_same_tasks(before: Schedule, after: Schedule) -> Bool {
  after.registered.tasks == before.registered.tasks and after.retirements == before.retirements
}

pub proof fn after_task(
  before: Schedule,
  after: Schedule,
  all_retired: [Retired],
  turns: [Turn],
  task: Task,
) {
  require covers(before, all_retired, turns), differ_only_in_tasks(before, after)
  require after.registered.tasks == before.registered.tasks + [task]
  require after.retirements == before.retirements, after.load_fits_at(task.start)
  claim covers(after, all_retired, turns)

  prove every instant: Instant { covers_at(after, all_retired, turns, instant.time) } by {
    prove covers_at(before, all_retired, turns, instant.time)
    if instant.time >= task.start {
      load_only_falls(after, task.start, instant.time)
      use_is_within_load(after.registered.tasks, all_retired, instant.time)
    }
  }
}

pub proof fn after_owner(
  before: Schedule,
  after: Schedule,
  all_retired: [Retired],
  turns: [Turn],
  at: Int,
) {
  require covers(before, all_retired, turns), differ_only_in_tasks(before, after)
  require 0 <= at < before.registered.tasks.size, at < after.registered.tasks.size
  require after.registered.tasks
    == periodic.with_owner(before.registered.tasks, at, after.registered.tasks[at].owner)
  require after.retirements == before.retirements
  claim covers(after, all_retired, turns)

  prove every instant: Instant { covers_at(after, all_retired, turns, instant.time) } by {
    prove covers_at(before, all_retired, turns, instant.time)
    prove registered_use(after.registered.tasks, instant.time)
      == registered_use(before.registered.tasks, instant.time)
  }
}

pub proof fn after_retirement(
  before: Schedule,
  after: Schedule,
  all_retired: [Retired],
  turns: [Turn],
  at: Int,
  latest: Retired,
) {
  require covers(before, all_retired, turns), differ_only_in_tasks(before, after)
  require before.registered.tasks.get(at) == latest.task
  require after.registered.tasks == before.registered.tasks.without(at)
  require after.retirements.follows(before.retirements, latest), latest.free_until == 0
  claim covers(after, all_retired + [latest], turns)

  prove every instant: Instant {
    covers_at(after, all_retired + [latest], turns, instant.time)
  } by {
    prove covers_at(before, all_retired, turns, instant.time)
    retired.forgetting_is_safe(after.retirements, before.retirements, latest, instant.time)
    corrections.forgetting_keeps_use(after.retirements, before.retirements, latest, instant.time)
    use_without(before.registered.tasks, at, instant.time)
  }
}

// Either the load fits from the new task's start, or the task only uses what the old one would
// have.
pub proof fn after_replacement(
  before: Schedule,
  after: Schedule,
  all_retired: [Retired],
  turns: [Turn],
  at: Int,
  latest: Retired,
  task: Task,
) {
  require covers(before, all_retired, turns), differ_only_in_tasks(before, after)
  require before.registered.tasks.get(at) == latest.task
  require after.registered.tasks == before.registered.tasks.without(at) + [task]
  require after.retirements.follows(before.retirements, latest), latest.free_until == 0
  require task.start >= latest.end
  require after.load_fits_at(task.start)
    or (task.share() <= latest.task.share() and task.start >= latest.task.start)
  claim covers(after, all_retired + [latest], turns)

  prove every instant: Instant {
    covers_at(after, all_retired + [latest], turns, instant.time)
  } by {
    prove covers_at(before, all_retired, turns, instant.time)
    retired.forgetting_is_safe(after.retirements, before.retirements, latest, instant.time)
    corrections.forgetting_keeps_use(after.retirements, before.retirements, latest, instant.time)
    use_without(before.registered.tasks, at, instant.time)
    if instant.time >= task.start and after.load_fits_at(task.start) {
      load_only_falls(after, task.start, instant.time)
      use_is_within_load(after.registered.tasks, all_retired + [latest], instant.time)
    }
  }
}

// Each time that the new end adds has room for the task, or was freed by an earlier correction.
pub proof fn after_correction(
  before: Schedule,
  after: Schedule,
  all_retired: [Retired],
  turns: [Turn],
  at: Int,
  place: Int,
  end: Micros,
) {
  require covers(before, all_retired, turns), differ_only_in_tasks(before, after)
  require corrections.list_turns(before.recent_jobs.items(), turns, before.last_deadline)
  require corrections.is_at(before.retirements, at, all_retired, place)
  require after.registered.tasks == before.registered.tasks
  require after.retirements.corrects(before.retirements, at, end)

  spec known = before.retirements.remembered[at]

  require every time in max(known.task.start, max(known.end, known.free_until))..end {
    has_share_for(before, known.task, time)
  }

  claim covers(after, corrections.with_end(all_retired, place, end), turns)

  spec corrected = corrections.with_end(all_retired, place, end)
  prove every instant: Instant { covers_at(after, corrected, turns, instant.time) } by {
    spec time = instant.time
    prove covers_at(before, all_retired, turns, time)
    corrections.totals_change(after.retirements, before.retirements, at, end, time)
    spec moved = before.retirements.corrected(at, end)
    prove held_at(corrected, time)
      == held_at(all_retired, time) - held_at([known], time) + held_at([moved], time)
    prove retired_use(corrected, time)
      == retired_use(all_retired, time) - retired_use([known], time) + retired_use([moved], time)
    prove corrections.is_listed_right(before.recent_jobs.items(), turns, time)
    prove job_use(turns, time) <= job_share_at(before, time)
    prove if time >= before.last_deadline { before.bandwidth.share() <= job_share_at(before, time) }
    prove if known.task.cost == 0 { known.task.share() == 0 }
    if max(known.task.start, max(known.end, known.free_until)) <= time < end {
      prove has_share_for(before, known.task, time)
    }
  }
}

pub proof fn after_job(
  before: Schedule,
  after: Schedule,
  all_retired: [Retired],
  turns: [Turn],
  turn: Turn,
) {
  require covers(before, all_retired, turns), have_same_tasks(before, after)
  require before.last_deadline <= turn.from <= turn.until, after.last_deadline == turn.until
  require turn.bandwidth == before.bandwidth, after.bandwidth == before.bandwidth
  require after.lowerings == before.lowerings
  claim covers(after, all_retired, turns + [turn])
}

// The bandwidth is the same, or it's higher and fits beside the load at the last deadline.
pub proof fn after_raise(before: Schedule, after: Schedule, all_retired: [Retired], turns: [Turn]) {
  require covers(before, all_retired, turns), have_same_tasks(before, after)
  require after.lowerings == before.lowerings, after.last_deadline == before.last_deadline
  require after.bandwidth.share() >= before.bandwidth.share()
  require after.bandwidth.share() == before.bandwidth.share()
    or after.has_room_at(after.bandwidth.share(), after.last_deadline)
  claim covers(after, all_retired, turns)

  prove every instant: Instant { covers_at(after, all_retired, turns, instant.time) } by {
    if instant.time >= after.last_deadline {
      retired.held_only_falls(after.retirements.remembered, after.last_deadline, instant.time)
      use_is_within_load(after.registered.tasks, all_retired, instant.time)
    }
  }
}

// The jobs so far are all due by the lowering's last deadline.
pub proof fn after_lowering(
  before: Schedule,
  after: Schedule,
  all_retired: [Retired],
  turns: [Turn],
  lowering: Lowering,
) {
  require covers(before, all_retired, turns), have_same_tasks(before, after)
  require lowering.old_bandwidth == before.bandwidth, lowering.last_deadline == before.last_deadline
  require after.lowerings.follows(before.lowerings, lowering)
  require after.last_deadline == before.last_deadline
  require after.bandwidth.share() <= before.bandwidth.share()
  claim covers(after, all_retired, turns)
}

// All that counts here is as it was.
pub proof fn after_restart(
  before: Schedule,
  after: Schedule,
  all_retired: [Retired],
  turns: [Turn],
) {
  require covers(before, all_retired, turns), have_same_tasks(before, after)
  require after.lowerings == before.lowerings, after.last_deadline == before.last_deadline
  require after.bandwidth == before.bandwidth
  claim covers(after, all_retired, turns)
}

// No lowering was from more than the whole processor, or came after the latest.
pub proof fn after_losing_old_bandwidths(
  before: Schedule,
  after: Schedule,
  all_retired: [Retired],
  turns: [Turn],
) {
  require covers(before, all_retired, turns), have_same_tasks(before, after)
  require after.lowerings.kept == [
    Lowering { old_bandwidth: whole_processor, last_deadline: before.lowerings.latest_deadline() },
  ]
  require after.bandwidth == before.bandwidth, after.last_deadline == before.last_deadline
  claim covers(after, all_retired, turns)
}

proof fn load_only_falls(schedule: Schedule, earlier: Int, later: Int) {
  require schedule.load_fits_at(earlier), earlier <= later
  claim schedule.load_fits_at(later)

  retired.held_only_falls(schedule.retirements.remembered, earlier, later)
}

proof fn use_is_within_load(tasks: [Task], all_retired: [Retired], time: Int) {
  claim registered_use(tasks, time) <= total_share(tasks)
  claim retired_use(all_retired, time) <= held_at(all_retired, time)
}

proof fn use_without(tasks: [Task], at: Int, time: Int) {
  require 0 <= at < tasks.size
  claim registered_use(tasks.without(at), time)
    == registered_use(tasks, time) - registered_use([tasks[at]], time)
}

// ## Windows

// A task that's registered has no end.
pub spec data Term { task: Task, end: Int? }

pub spec fn terms(tasks: [Task], all_retired: [Retired]) -> [Term] {
  tasks.map(task => Term { task, end: none })
    + all_retired.map(retired => Term { task: retired.task, end: retired.end })
}

// How much of the window comes after `start`.
pub spec fn time_after(start: Int, from: Int, to: Int) -> Int { max(to - max(from, start), 0) }

// How much work the task's share allows it within the window, in parts.
pub spec fn Term.allowance(self, from: Int, to: Int) -> Int {
  @task.share() * time_after(@task.start, from, min(to, @end else to))
}

pub spec fn task_allowance(all: [Term], from: Int, to: Int) -> Int {
  all.sum(term => term.allowance(from, to))
}

// The cost of the jobs that both arrive and are due within the window.
pub spec fn job_cost(jobs: [Job], from: Int, to: Int) -> Int {
  jobs.sum(job => if from <= job.arrival and job.deadline <= to { job.cost } else { 0 })
}

pub spec fn all_have_room(all: [Term], jobs: [Job]) -> Bool {
  opaque

  every window: Window {
    if window.from <= window.to {
      task_allowance(all, window.from, window.to) + job_cost(jobs, window.from, window.to) * whole()
        <= (window.to - window.from) * whole()
    }
  }
}

pub proof fn instants_add_up(
  schedule: Schedule,
  all_retired: [Retired],
  turns: [Turn],
  jobs: [Job],
) {
  require covers(schedule, all_retired, turns), are_turns_of(turns, jobs)
  claim share_nothing_twice(schedule.registered.tasks, all_retired, turns)
  claim all_have_room(terms(schedule.registered.tasks, all_retired), jobs)

  tasks = schedule.registered.tasks
  prove share_nothing_twice(tasks, all_retired, turns)
  prove every window: Window {
    if window.from <= window.to {
      task_allowance(terms(tasks, all_retired), window.from, window.to)
          + job_cost(jobs, window.from, window.to) * whole()
        <= (window.to - window.from) * whole()
    }
  } by {
    window_fits(tasks, all_retired, turns, window.from, window.to)
    turns_are_enough(turns, jobs, window.from, window.to)
  }
}

// How much work the turn's bandwidth allows within the window, in parts.
spec fn Turn.allowance(self, from: Int, to: Int) -> Int {
  @bandwidth.share() * time_after(@from, from, min(to, @until))
}

spec fn turn_allowance(turns: [Turn], from: Int, to: Int) -> Int {
  turns.sum(turn => turn.allowance(from, to))
}

proof fn window_fits(tasks: [Task], all_retired: [Retired], turns: [Turn], from: Int, to: Int) {
  require share_nothing_twice(tasks, all_retired, turns), from <= to
  claim task_allowance(terms(tasks, all_retired), from, to) + turn_allowance(turns, from, to)
    <= (to - from) * whole()
  decreases to - from

  if from == to { return }
  last = Instant { time: to - 1 }
  window_fits(tasks, all_retired, turns, from, last.time)
  task_allowance_grows(tasks, all_retired, from, last.time)
  turn_allowance_grows(turns, from, last.time)
}

proof fn task_allowance_grows(tasks: [Task], all_retired: [Retired], from: Int, time: Int) {
  require from <= time
  claim task_allowance(terms(tasks, all_retired), from, time + 1)
    == task_allowance(terms(tasks, all_retired), from, time)
      + registered_use(tasks, time)
      + retired_use(all_retired, time)

  if all_retired.last() is some(last) {
    others = all_retired[..all_retired.size - 1]
    task_allowance_grows(tasks, others, from, time)
  } else if tasks.last() is some(last) {
    others = tasks[..tasks.size - 1]
    task_allowance_grows(others, all_retired, from, time)
    prove terms(tasks, all_retired) == terms(others, all_retired) + [Term { task: last, end: none }]
  }
}

proof fn turn_allowance_grows(turns: [Turn], from: Int, time: Int) {
  require from <= time
  claim turn_allowance(turns, from, time + 1)
    == turn_allowance(turns, from, time) + job_use(turns, time)

  if turns.size > 0 { turn_allowance_grows(turns[..turns.size - 1], from, time) }
}

// A job that's within a window has the whole of its turn there.
proof fn turns_are_enough(turns: [Turn], jobs: [Job], from: Int, to: Int) {
  require are_turns_of(turns, jobs)
  claim job_cost(jobs, from, to) * whole() <= turn_allowance(turns, from, to)

  if jobs.size == 0 { return }
  last = jobs.size - 1
  turns_are_enough(turns[..last], jobs[..last], from, to)
  prove turns[last].allowance(from, to) >= job_cost([jobs[last]], from, to) * whole()
}
