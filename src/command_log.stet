// The rules that old logs were written under. A restart runs logged commands again, and each has to
// get the answer that it got at first.
import ./client { Client }
import ./periodic { Task }
import ./schedule { Refusal, Schedule, max_tasks }
import ./units { MaxAdvance, Micros, Period, TaskName }

pub const no_limit = Int.max_value()

// An end used to be refused only if it was too late. Today's rules do the same under this limit.
pub fn limit_if_too_late(schedule: Schedule, end: Micros, limit: MaxAdvance) -> MaxAdvance {
  spec last = schedule.last_deadline
  claim (last > 0 and end > last + result) == (last > 0 and end > last + limit)
  claim not schedule.is_long_past(end, result)

  if schedule.is_too_late(end, limit) { limit } else { no_limit }
}

// A REPLACE with the task's own cost and period used to be confirmed whatever its end, as it is
// today with an end of 0.
pub fn end_unless_repeat(
  schedule: Schedule,
  name: TaskName,
  cost: Micros,
  period: Period,
  end: Micros,
) -> Micros {
  spec tasks = schedule.registered.tasks
  spec is_repeat = tasks.find_where(task => task.name == name) is some(at)
    and tasks[at].cost == cost
    and tasks[at].period == period
  claim result == if is_repeat { 0 } else { end }

  known = schedule.registered.tasks.first_where(task => task.name == name) else return end
  if known.cost == cost and known.period == period { 0 } else { end }
}

// A new task used to wait for every lowering, whether or not it needed that share.
pub fn register_with_longest_wait(
  edit schedule: Schedule,
  name: TaskName,
  cost: Micros,
  period: Period,
  owner: Client?,
) -> Micros fails Refusal {
  spec before = old schedule.registered.tasks
  spec wanted = Task { name, cost, period, start: 0, owner }

  // Only a new task's start differs from what `Schedule.register` gives.
  claim if before.find_where(task => task.name == name) is some(at) {
    known = before[at]
    if known.cost == cost
        and known.period == period
        and (known.owner == owner or known.owner is none) {
      succeeds
        and result == known.start
        and schedule.registered.tasks == periodic.with_owner(before, at, owner)
    } else {
      fails :exists
    }
  } else if before.size >= max_tasks {
    fails :full
  } else if not periodic.fit_beside(before + [wanted], schedule.bandwidth) {
    fails :overload
  } else {
    succeeds
      and schedule.registered.tasks == before + [Task { ..wanted, start: result }]
      and result == schedule.earliest_start()
      and schedule.load_fits_at(result)
  }

  claim if succeeds {
    schedule.registered.tasks.has(Task { name, cost, period, start: result, owner })
  }

  claim schedule.differs_only_in_registered(old schedule)
  claim if fails { identical(schedule, old schedule) }

  task = Task { name, cost, period, start: schedule.earliest_start(), owner }
  if schedule.confirm_repeat(task) is some(start) { return start }
  if schedule.is_full() { fail Refusal.full }
  proof schedule.lowerings.are_over(task.start)
  schedule.add_task(task)
  task.start
}
