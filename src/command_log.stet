// What the log holds, and what each entry means. A restart runs the logged entries again, and each
// has to get the answer that it got at first. So the rules of earlier builds are kept here.
import bytes { Bytes }
import ./client { Client }
import ./engine { Answer, Command }
import ./periodic { Task }
import ./schedule { Refusal, Schedule, max_tasks }
import ./units { Bandwidth, MaxAdvance, Micros, Period, TaskName }

// When a command's rule changes, its entry becomes an old one, and a new one takes its place.
pub type Entry =
  // Today's commands, under the names that they have on disk.
  | register_task(owner: Client, name: TaskName, cost: Micros, period: Period)
  | admit_job_within(max_advance: MaxAdvance, arrival: Micros, cost: Micros)
  | set_bandwidth(Bandwidth)
  | retire_within(sender: Client, max_advance: MaxAdvance, name: TaskName, end: Micros)
  | replace_within(
    sender: Client,
    max_advance: MaxAdvance,
    name: TaskName,
    cost: Micros,
    period: Period,
    end: Micros,
  )
  | correct_within(max_advance: MaxAdvance, name: TaskName, old_end: Micros, new_end: Micros)
  // From when a new task waited for every lowering. The first is from before owners were recorded.
  | old_register_unowned(name: TaskName, cost: Micros, period: Period)
  | old_register(owner: Client, name: TaskName, cost: Micros, period: Period)
  // From before jobs had a limit.
  | old_admit_job(arrival: Micros, cost: Micros)
  // From when an end could only be refused as too late.
  | old_retire(sender: Client, max_advance: MaxAdvance, name: TaskName, end: Micros)
  | old_replace(
    sender: Client,
    max_advance: MaxAdvance,
    name: TaskName,
    cost: Micros,
    period: Period,
    end: Micros,
  )
  | old_correct_end(max_advance: MaxAdvance, name: TaskName, old_end: Micros, new_end: Micros)

// The name on disk, in quotes, can't change or be used again.
pub Entry is Bytes {
  old_register_unowned as "register"
  old_register as "register_for"
  old_admit_job as "admit_job"
  old_retire as "retire_task"
  old_replace as "replace_task"
  old_correct_end as "correct_end"
}

// A restart runs the same entries that were logged.
pub proof fn each_entry_reads_back(entry: Entry) {
  claim bytes.try_decode<Entry>(bytes.encode(entry)) == entry
}

pub fn Entry.of(command: Command) -> Entry {
  match command {
    :register(owner, name, cost, period) => :register_task(owner, name, cost, period)
    :admit_job(limit, arrival, cost) => :admit_job_within(limit, arrival, cost)
    :set_bandwidth(bandwidth) => :set_bandwidth(bandwidth)
    :retire(sender, limit, name, end) => :retire_within(sender, limit, name, end)
    :replace(sender, limit, name, cost, period, end) =>
      :replace_within(sender, limit, name, cost, period, end)
    :correct_end(limit, name, old_end, new_end) => :correct_within(limit, name, old_end, new_end)
  }
}

// A client's command is run just as it was given, and never by an old rule.
pub proof fn each_command_is_run_as_given(command: Command, schedule: Schedule) {
  claim Entry.of(command).meaning(schedule) == :command(command)
}

// Most old entries have the same effect as some command of today's.
pub type Meaning =
  | command(Command)
  | task_with_longest_wait(owner: Client?, name: TaskName, cost: Micros, period: Period)

pub fn Entry.meaning(self, schedule: Schedule) -> Meaning {
  // An entry asks for what its client asked for. Only a limit, or an end that was ignored, differs.
  claim match self {
    :old_register_unowned(name, cost, period) =>
      result == :task_with_longest_wait(none, name, cost, period)
    :old_register(owner, name, cost, period) =>
      result == :task_with_longest_wait(owner, name, cost, period)
    :old_admit_job(arrival, cost) => result == :command(:admit_job(Int.max_value(), arrival, cost))
    :old_retire(sender, logged, name, end) => result is :command(:retire(_, limit, _, _))
      and result == :command(:retire(sender, limit, name, end))
      and refuses_only_if_too_late(schedule, end, logged, limit)
    :old_replace(sender, logged, name, cost, period, end) => result
        is :command(:replace(_, limit, _, _, _, used_end))
      and result == :command(:replace(sender, limit, name, cost, period, used_end))
      and refuses_only_if_too_late(schedule, end, logged, limit)
      and used_end == if is_repeat(schedule.registered.tasks, name, cost, period) { 0 } else { end }
    :old_correct_end(logged, name, old_end, new_end) => result
        is :command(:correct_end(limit, _, _, _))
      and result == :command(:correct_end(limit, name, old_end, new_end))
      and refuses_only_if_too_late(schedule, new_end, logged, limit)
    else => result is :command(command) and Entry.of(command) == self
  }

  match self {
    :register_task(owner, name, cost, period) => :command(:register(owner, name, cost, period))
    :admit_job_within(limit, arrival, cost) => :command(:admit_job(limit, arrival, cost))
    :set_bandwidth(bandwidth) => :command(:set_bandwidth(bandwidth))
    :retire_within(sender, limit, name, end) => :command(:retire(sender, limit, name, end))
    :replace_within(sender, limit, name, cost, period, end) =>
      :command(:replace(sender, limit, name, cost, period, end))
    :correct_within(limit, name, old_end, new_end) =>
      :command(:correct_end(limit, name, old_end, new_end))
    :old_register_unowned(name, cost, period) => :task_with_longest_wait(none, name, cost, period)
    :old_register(owner, name, cost, period) => :task_with_longest_wait(owner, name, cost, period)
    :old_admit_job(arrival, cost) => :command(:admit_job(no_limit, arrival, cost))
    :old_retire(sender, logged, name, end) =>
      :command(:retire(sender, limit_if_too_late(schedule, end, logged), name, end))
    :old_replace(sender, logged, name, cost, period, end) => {
      limit = limit_if_too_late(schedule, end, logged)
      used_end = end_unless_repeat(schedule, name, cost, period, end)
      :command(:replace(sender, limit, name, cost, period, used_end))
    }
    :old_correct_end(logged, name, old_end, new_end) =>
      :command(:correct_end(limit_if_too_late(schedule, new_end, logged), name, old_end, new_end))
  }
}

pub fn run(edit schedule: Schedule, entry: Entry) -> Answer fails Refusal {
  // A refused entry changes nothing. The log doesn't roll one back, so this has to hold.
  claim if fails { identical(schedule, old schedule) }

  // A job that was confirmed before there was a limit is confirmed again when its log is run.
  claim if entry is :old_admit_job(_, _) { succeeds or fails :range }

  // An entry runs the command that it means and no other, and gets its own rule's answer.
  spec meant = entry.meaning(old schedule)
  claim before engine.apply(_, command) { meant == :command(command) }
  claim match meant {
    :command(_) => if succeeds {
      any engine.apply(_, _) returned answer { result == answer }
    } else {
      engine.apply failed _
    }
    :task_with_longest_wait(owner, name, cost, period) => if succeeds {
      result is :start(start)
        and schedule.registered.tasks.has(Task { name, cost, period, start, owner })
    } else {
      register_with_longest_wait failed _
    }
  }

  match entry.meaning(schedule) {
    :command(command) => engine.apply(edit schedule, command)
    :task_with_longest_wait(owner, name, cost, period) =>
      :start(register_with_longest_wait(edit schedule, name, cost, period, owner))
  }
}

// ## The old rules

const no_limit = Int.max_value()

// Whether `limit` refuses the end if it was too late for the `logged` one, and for no other reason.
spec fn refuses_only_if_too_late(schedule: Schedule, end: Int, logged: Int, limit: Int) -> Bool {
  last = schedule.last_deadline
  (last > 0 and end > last + limit) == (last > 0 and end > last + logged)
    and not schedule.is_long_past(end, limit)
}

spec fn is_repeat(tasks: [Task], name: TaskName, cost: Int, period: Int) -> Bool {
  tasks.find_where(task => task.name == name) is some(at)
    and tasks[at].cost == cost
    and tasks[at].period == period
}

// An end used to be refused only if it was too late. Today's rules do the same under this limit.
fn limit_if_too_late(schedule: Schedule, end: Micros, limit: MaxAdvance) -> MaxAdvance {
  if schedule.is_too_late(end, limit) { limit } else { no_limit }
}

// A REPLACE with the task's own cost and period used to be confirmed whatever its end, as it is
// today with an end of 0.
fn end_unless_repeat(
  schedule: Schedule,
  name: TaskName,
  cost: Micros,
  period: Period,
  end: Micros,
) -> Micros {
  known = schedule.registered.tasks.first_where(task => task.name == name) else return end
  if known.cost == cost and known.period == period { 0 } else { end }
}

// A new task used to wait for every lowering, whether or not it needed that share.
fn register_with_longest_wait(
  edit schedule: Schedule,
  name: TaskName,
  cost: Micros,
  period: Period,
  owner: Client?,
) -> Micros fails Refusal {
  spec before = old schedule.registered.tasks
  spec wanted = Task { name, cost, period, start: 0, owner }

  // Only a new task's start differs from what `Schedule.register` gives.
  claim if before.find_where(task => task.name == name) is some(at) {
    known = before[at]
    if known.cost == cost
        and known.period == period
        and (known.owner == owner or known.owner is none) {
      succeeds
        and result == known.start
        and schedule.registered.tasks == periodic.with_owner(before, at, owner)
    } else {
      fails :exists
    }
  } else if before.size >= max_tasks {
    fails :full
  } else if not periodic.fit_beside(before + [wanted], schedule.bandwidth) {
    fails :overload
  } else {
    succeeds
      and schedule.registered.tasks == before + [Task { ..wanted, start: result }]
      and result == schedule.earliest_start()
      and schedule.load_fits_at(result)
  }

  claim if succeeds {
    schedule.registered.tasks.has(Task { name, cost, period, start: result, owner })
  }

  claim schedule.differs_only_in_registered(old schedule)
  claim if fails { identical(schedule, old schedule) }

  task = Task { name, cost, period, start: schedule.earliest_start(), owner }
  if schedule.confirm_repeat(task) is some(start) { return start }
  if schedule.is_full() { fail Refusal.full }
  proof schedule.lowerings.are_over(task.start)
  schedule.add_task(task)
  task.start
}
