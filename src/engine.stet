// Keeps the schedule on disk as a log of commands, which run one at a time.
part proofs/history

import bytes { Bytes }
import error
import server/state_machine
import ./client { Client }
import ./command_log { end_unless_repeat, limit_if_too_late, no_limit, register_with_longest_wait }
import ./deadline { is_exact }
import ./periodic { Task }
import ./schedule { Refusal, Report, Schedule }
import ./units { Bandwidth, MaxAdvance, Micros, Period, TaskName }

pub type Command =
  | register_task(owner: Client, name: TaskName, cost: Micros, period: Period)
  // The limit is logged with the job, so that a restart with another one gives the same answer.
  | admit_job_within(max_advance: MaxAdvance, arrival: Micros, cost: Micros)
  | set_bandwidth(Bandwidth)
  | retire_within(sender: Client, max_advance: MaxAdvance, name: TaskName, end: Micros)
  | replace_within(
    sender: Client,
    max_advance: MaxAdvance,
    name: TaskName,
    cost: Micros,
    period: Period,
    end: Micros,
  )
  | correct_within(max_advance: MaxAdvance, name: TaskName, old_end: Micros, new_end: Micros)
  // This one is only in logs from before owners were recorded.
  | register(name: TaskName, cost: Micros, period: Period)
  // This one is only in logs from before jobs had a limit.
  | admit_job(arrival: Micros, cost: Micros)
  // This one is only in logs from when a new task waited for every lowering.
  | register_for(owner: Client, name: TaskName, cost: Micros, period: Period)
  // These three are only in logs from when an end could only be refused as too late.
  | retire_task(sender: Client, max_advance: MaxAdvance, name: TaskName, end: Micros)
  | replace_task(
    sender: Client,
    max_advance: MaxAdvance,
    name: TaskName,
    cost: Micros,
    period: Period,
    end: Micros,
  )
  | correct_end(max_advance: MaxAdvance, name: TaskName, old_end: Micros, new_end: Micros)

pub Command is Bytes

// A restart runs the same commands that were logged.
pub proof fn each_command_reads_back(command: Command) {
  claim bytes.try_decode<Command>(bytes.encode(command)) == command
}

pub type Answer = done | start(Micros) | deadline(Micros)

pub shared port Engine = state_machine.Machine<Schedule, Command, (), Answer, Refusal, Report>

// Loads the schedule from `folder`, and takes commands for as long as `serve` runs.
pub fn run(folder: Path, initial_bandwidth: Bandwidth, serve: concurrent fn() fails error.Error) {
  state_machine.run(
    Engine,
    folder,
    () => Schedule(initial_bandwidth),
    execute: apply,
    look_up: (schedule, _) => schedule.report(),
    serve: serve,
  )
}

// Returns once the command is on disk.
pub fn execute(command: Command) -> Answer { state_machine.execute(Engine, command) }

// Shows nothing that isn't on disk yet.
pub fn report() -> Report { state_machine.look_up(Engine, ()) }

fn apply(edit schedule: Schedule, command: Command) -> Answer fails Refusal {
  // A refused command changes nothing. The log doesn't roll one back, so this has to hold.
  claim if fails { identical(schedule, old schedule) }

  // Once there's a last deadline, no one job puts off the later ones by more than its limit.
  claim if command is :admit_job_within(max_advance, _, _) and old schedule.last_deadline > 0 {
    schedule.last_deadline <= old schedule.last_deadline + max_advance
  }

  // A job that was confirmed before there was a limit is confirmed again when its log is run.
  claim if command is :admit_job(_, _) { succeeds or fails :range }

  // A node can take away no task but its own, and no end gets in that's over the limit.
  claim if command is :retire_within(sender, limit, _, end)
      | :replace_within(sender, limit, _, _, _, end)
      | :retire_task(sender, limit, _, end)
      | :replace_task(sender, limit, _, _, _, end) {
    is_far = old schedule.last_deadline > 0 and end > old schedule.last_deadline + limit
    every task in old schedule.registered.tasks {
      schedule.registered.tasks.has(task)
        or (not is_far and (sender.role is :operator or task.owner == sender))
    }
  }

  // No share is freed by an end that's long past, whichever request gives it.
  claim if command is :retire_within(_, limit, _, end)
      | :replace_within(_, limit, _, _, _, end)
      | :correct_within(limit, _, _, end) {
    identical(schedule, old schedule) or not (old schedule).is_long_past(end, limit)
  }

  // A node runs its old task until the end that it gave, so it's never told to start before that.
  claim if succeeds and command is :replace_within(_, _, _, _, _, end) {
    result is :start(start) and start >= end
  }

  // Each command gets its own rule's answer, and is refused only by that rule.
  claim match command {
    :register_task(owner, name, cost, period)
      | :register_for(owner, name, cost, period) => if succeeds {
        result is :start(start)
          and schedule.registered.tasks.has(Task { name, cost, period, start, owner })
      } else {
        Schedule.register failed _ or register_with_longest_wait failed _
      }
    :admit_job_within(_, arrival, cost) | :admit_job(arrival, cost) => if succeeds {
      result is :deadline(due)
        and is_exact(due, max(arrival, old schedule.last_deadline), cost, old schedule.bandwidth)
    } else {
      Schedule.admit_job failed _
    }
    :set_bandwidth(bandwidth) => if succeeds {
      result is :done and schedule.bandwidth == bandwidth
    } else {
      Schedule.set_bandwidth failed _
    }
    :retire_within(_, _, _, _) | :retire_task(_, _, _, _) => if succeeds {
      result is :done
    } else {
      Schedule.retire failed _
    }
    :replace_within(_, _, name, cost, period, _)
      | :replace_task(_, _, name, cost, period, _) => if succeeds {
        result is :start(start) and any task in schedule.registered.tasks {
          task.name == name and task.cost == cost and task.period == period and task.start == start
        }
      } else {
        Schedule.replace failed _
      }
    :correct_within(_, name, _, end) | :correct_end(_, name, _, end) => if succeeds {
      result is :done and any retired in schedule.retirements.remembered {
        retired.task.name == name and retired.end == end
      }
    } else {
      Schedule.correct_end failed _
    }
    :register(name, cost, period) => if succeeds {
      result is :start(start) and schedule.registered.tasks.has(Task { name, cost, period, start })
    } else {
      register_with_longest_wait failed _
    }
  }

  match command {
    :register_task(owner, name, cost, period) =>
      :start(schedule.register(name, cost, period, owner))
    :admit_job_within(max_advance, arrival, cost) =>
      :deadline(schedule.admit_job(arrival, cost, max_advance))
    :set_bandwidth(bandwidth) => {
      schedule.set_bandwidth(bandwidth)
      :done
    }
    :retire_within(sender, max_advance, name, end) => {
      schedule.retire(sender, name, end, max_advance)
      :done
    }
    :replace_within(sender, max_advance, name, cost, period, end) =>
      :start(schedule.replace(sender, name, cost, period, end, max_advance))
    :correct_within(max_advance, name, old_end, new_end) => {
      schedule.correct_end(name, old_end, new_end, max_advance)
      :done
    }
    :register(name, cost, period) =>
      :start(register_with_longest_wait(edit schedule, name, cost, period, none))
    :admit_job(arrival, cost) => :deadline(schedule.admit_job(arrival, cost, no_limit))
    :register_for(owner, name, cost, period) =>
      :start(register_with_longest_wait(edit schedule, name, cost, period, owner))
    :retire_task(sender, max_advance, name, end) => {
      schedule.retire(sender, name, end, limit_if_too_late(schedule, end, max_advance))
      :done
    }
    :replace_task(sender, max_advance, name, cost, period, end) => {
      limit = limit_if_too_late(schedule, end, max_advance)
      counted_end = end_unless_repeat(schedule, name, cost, period, end)
      :start(schedule.replace(sender, name, cost, period, counted_end, limit))
    }
    :correct_end(max_advance, name, old_end, new_end) => {
      schedule.correct_end(
        name,
        old_end,
        new_end,
        limit_if_too_late(schedule, new_end, max_advance),
      )
      :done
    }
  }
}
