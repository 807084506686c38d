// What has been admitted, and the rules for admitting more.
part report, snapshot, proofs/snapshot

import bytes { Bytes }
import ./client { Client }
import ./deadline
import ./later_end
import ./load { Load }
import ./lowerings { Lowering, Lowerings, old_share_at }
import ./periodic { Task, TaskSet, total_share }
import ./retired { Retired, Retirements }
import ./units { Bandwidth, MaxAdvance, Micros, Period, TaskName, leap_year }

// This quota bounds the size of the exact total, and so the time that a request can take.
pub const max_tasks = 10_000

// Only the latest jobs are kept, for operators to see, and to tell when jobs have used a share.
pub const max_recent_jobs = 1_000

pub data Job {
  arrival: Micros,
  cost: Micros,
  deadline: Micros,
  bandwidth: Bandwidth? = none,  // What it was admitted under, unless an earlier build saved it.
}

pub Job is Bytes

pub type Refusal =
  | overload  // The utilizations and the bandwidth would add up to more than one.
  // A different task, or another client's, has that name. For a replacement, the task already has
  // that cost and period, and starts before the end that the request gave.
  | exists
  | full  // There are already `max_tasks` tasks.
  | range  // The job's deadline would be too late to represent.
  | far  // A job's deadline or a task's end is too far from the last deadline.
  | missing  // No registered task has that name, or no retired one has that name and end.
  | denied  // The task is another client's.
  | held(until: Micros)  // Retired tasks hold the share that a higher bandwidth needs.

pub type Schedule {
  pub readonly bandwidth: Bandwidth,
  pub readonly last_deadline: Micros = 0,
  pub readonly lowerings: Lowerings = Lowerings(),
  pub readonly registered: TaskSet,
  pub readonly retirements: Retirements = Retirements(),
  pub readonly recent_jobs: Deque<Job> = Deque(),
}
  // The registered tasks and the reserved bandwidth never add up to more than one.
  claim periodic.fit_beside(@registered.tasks, @bandwidth)

  // So each new lowering comes after the others.
  claim @lowerings.latest_deadline() <= @last_deadline

  // Deadlines never decrease. For `restore`, see the claim on `reloaded`.
  claim every method except [restore] { @last_deadline >= old @last_deadline }

pub fn Schedule.new(bandwidth: Bandwidth) -> Schedule {
  Schedule { bandwidth, registered: TaskSet() }
}

// Whether `share` fits beside the load at `time`.
pub spec fn Schedule.has_room_at(self, share: Int, time: Int) -> Bool {
  @retirements.leave_room(total_share(@registered.tasks) + share, time)
}

// The most that the bandwidth is, or was at a lowering whose last deadline is after `time`.
pub spec fn Schedule.reserved_at(self, time: Int) -> Int {
  max(@bandwidth.share(), old_share_at(@lowerings.kept, time))
}

pub spec fn Schedule.load_fits_at(self, time: Int) -> Bool {
  @has_room_at(@reserved_at(time), time)
}

// Whether an end above 0 is before the last deadline by more than both 366 days and the limit.
pub spec fn Schedule.is_long_past(self, end: Int, max_advance: Int) -> Bool {
  end > 0 and end + 31_622_400_000_000 < @last_deadline and end + max_advance < @last_deadline
}

// Whether these jobs are the earlier ones and `latest`, less the first if that's one too many.
pub spec fn jobs_follow(jobs: [Job], earlier: [Job], latest: Job) -> Bool {
  jobs == if earlier.size < max_recent_jobs { earlier + [latest] } else { earlier[1..] + [latest] }
}

pub spec fn Schedule.differs_only_in_registered(self, earlier: Schedule) -> Bool {
  identical(self, Schedule { ..earlier, registered: @registered })
}

// Returns the task's start time.
pub fn Schedule.register(
  edit self,
  name: TaskName,
  cost: Micros,
  period: Period,
  owner: Client,
) -> Micros fails Refusal {
  spec before = old @registered.tasks
  spec wanted = Task { name, cost, period, start: 0, owner }

  // The owner's exact repeat is always confirmed, with the start that it got before. A new task is
  // refused only if the quota is used up or it doesn't fit. Each refusal gives its own reason.
  claim if before.find_where(task => task.name == name) is some(at) {
    known = before[at]
    if known.cost == cost
        and known.period == period
        and (known.owner == owner or known.owner is none) {
      succeeds
        and result == known.start
        and @registered.tasks == periodic.with_owner(before, at, owner)
    } else {
      fails :exists
    }
  } else if before.size >= max_tasks {
    fails :full
  } else if not periodic.fit_beside(before + [wanted], @bandwidth) {
    fails :overload
  } else {
    succeeds
      and @registered.tasks == before + [Task { ..wanted, start: result }]
      and every time: Micros { (time >= result) == @load_fits_at(time) }
  }

  claim if succeeds {
    @registered.tasks.has(Task { name, cost, period, start: result, owner })
  }

  claim @differs_only_in_registered(old self)
  claim if fails { identical(self, old self) }

  var task = Task { name, cost, period, start: 0, owner }
  if @confirm_repeat(task) is some(start) { return start }
  if @is_full() { fail Refusal.full }
  task.start = @start_for(task)
  @add_task(task)
  task.start
}

// If the task's owner has registered it already, this returns the start that it got then, so a
// client can safely retry. Anyone else would be running a second task in the first one's share.
// Returns none if the name is free.
pub fn Schedule.confirm_repeat(edit self, task: Task) -> Micros? fails Refusal {
  at = try @registered.tasks.find_where(known => known.name == task.name)
  known = @registered.tasks[at]
  if known.cost != task.cost or known.period != task.period { fail Refusal.exists }
  if known.owner is not none and known.owner != task.owner { fail Refusal.exists }

  // A task from before owners were recorded goes to the first client that repeats it.
  @registered.set_owner(at, task.owner)
  known.start
}

pub fn Schedule.is_full(self) -> Bool { @registered.tasks.size >= max_tasks }

// The caller chooses the start, and has to prove that the task's share is free from then on.
pub fn Schedule.add_task(edit self, task: Task) fails Refusal {
  proved require not periodic.fit_beside(@registered.tasks + [task], @bandwidth)
    or @has_room_at(task.share() + @reserved_at(task.start), task.start)

  if not @registered.add_if_fits(task, @bandwidth) { fail Refusal.overload }
}

// When a new task may start, if it fits beside the registered ones and the bandwidth.
fn Schedule.start_for(self, task: Task) -> Micros {
  claim if periodic.fit_beside(@registered.tasks + [task], @bandwidth) {
    every time: Micros {
      (time >= result) == @has_room_at(task.share() + @reserved_at(time), time)
    }
  }

  load = Load(@registered, @retirements, task)
  max(load.earliest_fit(@bandwidth), @lowerings.start_for(load))
}

// No new task has to wait longer than this.
pub fn Schedule.earliest_start(self) -> Micros {
  max(@lowerings.latest_deadline(), @retirements.latest_end())
}

// The task's name and its place in the quota are free at once, but it holds its share until `end`.
pub fn Schedule.retire(
  edit self,
  sender: Client,
  name: TaskName,
  end: Micros,
  max_advance: MaxAdvance,
) fails Refusal {
  spec before = old @registered.tasks
  claim if before.find_where(task => task.name == name) is some(at) {
    if sender.role is :node and before[at].owner != sender {
      fails :denied
    } else if @last_deadline > 0 and end > @last_deadline + max_advance {
      fails :far
    } else if @is_long_past(end, max_advance) {
      fails :far
    } else {
      succeeds
        and @registered.tasks == before.without(at)
        and @retirements.follows(old @retirements, Retired { task: before[at], end })
    }
  } else {
    fails :missing
  }

  claim identical(self, Schedule { ..old self, registered: @registered, retirements: @retirements })
  claim if fails { identical(self, old self) }

  at = @find_to_change(sender, name)
  if @is_too_late(end, max_advance) or @is_too_early(end, max_advance) { fail Refusal.far }
  @retirements.add(Retired { task: @registered.remove(at), end })
}

// Retires the task and registers another with the same name and owner, and returns its start.
// Asking for the cost and period that the task already has changes nothing, so a client can safely
// retry. An end after the task's start can't be a retry's, and confirming it would mislead.
pub fn Schedule.replace(
  edit self,
  sender: Client,
  name: TaskName,
  cost: Micros,
  period: Period,
  end: Micros,
  max_advance: MaxAdvance,
) -> Micros fails Refusal {
  spec before = old @registered.tasks
  claim if before.find_where(task => task.name == name) is some(at) {
    known = before[at]
    wanted = Task { ..known, cost, period }
    if sender.role is :node and known.owner != sender {
      fails :denied
    } else if wanted == known and end > known.start {
      fails :exists
    } else if wanted == known {
      succeeds and result == known.start and identical(self, old self)
    } else if @last_deadline > 0 and end > @last_deadline + max_advance {
      fails :far
    } else if @is_long_past(end, max_advance) {
      fails :far
    } else if not periodic.fit_beside(before.without(at) + [wanted], @bandwidth) {
      fails :overload
    } else {
      succeeds
        and @registered.tasks == before.without(at) + [Task { ..wanted, start: result }]
        and @retirements.follows(old @retirements, Retired { task: known, end })
        and every time: Micros {
          is_in_old_share = wanted.share() <= known.share() and time >= known.start
          (time >= result) == (time >= end and (@load_fits_at(time) or is_in_old_share))
        }
    }
  } else {
    fails :missing
  }

  claim identical(self, Schedule { ..old self, registered: @registered, retirements: @retirements })
  claim if fails { identical(self, old self) }

  // A panic here would end the whole server. The only recursion is in big's arithmetic.
  claim never panics except ["deep recursion"]

  at = @find_to_change(sender, name)
  known = @registered.tasks[at]
  if known.cost == cost and known.period == period {
    if end > known.start { fail Refusal.exists }
    return known.start
  }

  if @is_too_late(end, max_advance) or @is_too_early(end, max_advance) { fail Refusal.far }
  var task = Task { ..known, cost, period }
  if not @registered.has_room_instead(at, task, @bandwidth) { fail Refusal.overload }

  @retirements.add(Retired { task: @registered.remove(at), end })

  // A task that's no larger can carry on in the old one's share.
  as_new = @start_for(task)
  task.start = max(end, if task.uses_more_than(known) { as_new } else { min(as_new, known.start) })
  if not @registered.add_if_fits(task, @bandwidth) { panic("there was room for it") }
  task.start
}

// Where the named task is, if `sender` may retire it.
fn Schedule.find_to_change(self, sender: Client, name: TaskName) -> Size fails Refusal {
  at = @registered.tasks.find_where(task => task.name == name) else fail Refusal.missing
  if sender.role is not :operator and @registered.tasks[at].owner != sender { fail Refusal.denied }
  at
}

pub fn Schedule.is_too_late(self, end: Micros, max_advance: MaxAdvance) -> Bool {
  @last_deadline > 0 and end - @last_deadline > max_advance
}

// An end of 0 is for a task that never ran.
fn Schedule.is_too_early(self, end: Micros, max_advance: MaxAdvance) -> Bool {
  end > 0 and @last_deadline - end > max(leap_year, max_advance)
}

// Changes the end of a retired task. Starts and deadlines that were already given stay as they are,
// so a later end is refused if they need the task's share.
pub fn Schedule.correct_end(
  edit self,
  name: TaskName,
  old_end: Micros,
  new_end: Micros,
  max_advance: MaxAdvance,
) fails Refusal {
  spec before = old @retirements.remembered
  claim if before.find_last_where(retired => retired.task.name == name and retired.end == old_end)
      is some(at) {
    known = before[at]
    added_from = max(known.task.start, max(old_end, known.free_until))
    if new_end == old_end {
      succeeds and identical(self, old self)
    } else if new_end > old_end and @last_deadline > 0 and new_end > @last_deadline + max_advance {
      fails :far
    } else if @is_long_past(new_end, max_advance) {
      fails :far
    } else if every time in added_from..new_end {
      later_end.has_share_for(old self, known.task, time)
    } {
      succeeds and @retirements.corrects(old @retirements, at, new_end)
    } else {
      fails :overload
    }
  } else {
    fails :missing
  }

  claim identical(self, Schedule { ..old self, retirements: @retirements })
  claim if fails { identical(self, old self) }

  // A panic here would end the whole server.
  claim never panics

  at = @retirements.find(name, old_end) else fail Refusal.missing
  if new_end == old_end { return }
  if @is_too_early(new_end, max_advance) { fail Refusal.far }
  if new_end > old_end {
    if @is_too_late(new_end, max_advance) { fail Refusal.far }
    if not later_end.fits(self, @retirements.remembered[at], new_end) { fail Refusal.overload }
  }

  @retirements.correct(at, new_end)
}

// Returns the job's deadline. That may be at most `max_advance` after the last deadline, or after
// the job's own arrival while the last deadline is 0.
pub fn Schedule.admit_job(
  edit self,
  arrival: Micros,
  cost: Micros,
  max_advance: MaxAdvance,
) -> Micros fails Refusal {
  spec earliest = max(arrival, old @last_deadline)
  spec latest = max_advance + if old @last_deadline > 0 { old @last_deadline } else { arrival }
  claim if not deadline.supplies(@bandwidth, Int.max_value() - earliest, cost) {
    fails :range
  } else if not deadline.supplies(@bandwidth, latest - earliest, cost) {
    fails :far
  } else {
    succeeds
  }

  claim if succeeds { deadline.is_exact(result, earliest, cost, @bandwidth) }
  claim if succeeds { @last_deadline == result }
  claim if succeeds {
    job = Job { arrival, cost, deadline: result, bandwidth: @bandwidth }
    jobs_follow(@recent_jobs.items(), (old @recent_jobs).items(), job)
  }

  claim @bandwidth == old @bandwidth and @lowerings == old @lowerings
  claim identical(@registered, old @registered) and @retirements == old @retirements
  claim if fails { identical(self, old self) }

  due = deadline.after(max(arrival, @last_deadline), cost, @bandwidth) else fail Refusal.range
  advance = due - if @last_deadline == 0 { arrival } else { @last_deadline }
  if advance > max_advance { fail Refusal.far }
  @last_deadline = due
  @recent_jobs.push_back(Job { arrival, cost, deadline: due, bandwidth: @bandwidth })
  if @recent_jobs.size > max_recent_jobs { @recent_jobs.pop_front() }
  due
}

// Jobs that are already admitted keep their deadlines.
pub fn Schedule.set_bandwidth(edit self, bandwidth: Bandwidth) fails Refusal {
  claim if not periodic.fit_beside(@registered.tasks, bandwidth) {
    fails :overload
  } else if (old @bandwidth).is_less_than(bandwidth)
      and not @has_room_at(bandwidth.share(), @last_deadline) {
    fails :held(until)
      and every time: Micros { (time >= until) == @has_room_at(bandwidth.share(), time) }
  } else {
    succeeds
  }

  // An equal or lower bandwidth is always accepted.
  claim succeeds or (old @bandwidth).is_less_than(bandwidth)
  claim if succeeds { @bandwidth == bandwidth }
  claim if @bandwidth.is_less_than(old @bandwidth) {
    lowering = Lowering { old_bandwidth: old @bandwidth, last_deadline: @last_deadline }
    @lowerings.follows(old @lowerings, lowering)
  } else {
    @lowerings == old @lowerings
  }

  claim @last_deadline == old @last_deadline and identical(@registered, old @registered)
  claim @retirements == old @retirements
  claim if fails { identical(self, old self) }

  if not @registered.fits_beside(bandwidth) { fail Refusal.overload }
  if bandwidth.is_less_than(@bandwidth) {
    @lowerings.add(Lowering { old_bandwidth: @bandwidth, last_deadline: @last_deadline })
  } else if @bandwidth.is_less_than(bandwidth) {
    // The next job may have the new bandwidth from the last deadline on.
    time = Load(@registered, @retirements).earliest_fit(bandwidth)
    if time > @last_deadline { fail Refusal.held(time) }
  }

  @bandwidth = bandwidth
}
