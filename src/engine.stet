// Keeps the schedule on disk as a log of commands, which run one at a time.
part proofs/history

import error
import server/state_machine
import ./client { Client }
import ./command_log { Entry }
import ./deadline { is_exact }
import ./periodic { Task }
import ./schedule { Refusal, Report, Schedule }
import ./units { Bandwidth, MaxAdvance, Micros, Period, TaskName }

// A change that a client can ask for. The commands that only old logs have are in command_log.stet.
pub type Command =
  | register(owner: Client, name: TaskName, cost: Micros, period: Period)
  // The limit is logged with the job, so that a restart with another one gives the same answer.
  | admit_job(max_advance: MaxAdvance, arrival: Micros, cost: Micros)
  | set_bandwidth(Bandwidth)
  | retire(sender: Client, max_advance: MaxAdvance, name: TaskName, end: Micros)
  | replace(
    sender: Client,
    max_advance: MaxAdvance,
    name: TaskName,
    cost: Micros,
    period: Period,
    end: Micros,
  )
  | correct_end(max_advance: MaxAdvance, name: TaskName, old_end: Micros, new_end: Micros)

pub type Answer = done | start(Micros) | deadline(Micros)

pub shared port Engine = state_machine.Machine<Schedule, Entry, (), Answer, Refusal, Report>

// Loads the schedule from `folder`, and takes commands for as long as `serve` runs.
pub fn run(folder: Path, initial_bandwidth: Bandwidth, serve: concurrent fn() fails error.Error) {
  state_machine.run(
    Engine,
    folder,
    () => Schedule(initial_bandwidth),
    execute: command_log.run,
    look_up: (schedule, _) => schedule.report(),
    serve: serve,
  )
}

// Returns once the command is on disk.
pub fn execute(command: Command) -> Answer { state_machine.execute(Engine, Entry.of(command)) }

// Shows nothing that isn't on disk yet.
pub fn report() -> Report { state_machine.look_up(Engine, ()) }

pub fn apply(edit schedule: Schedule, command: Command) -> Answer fails Refusal {
  // A refused command changes nothing. The log doesn't roll one back, so this has to hold.
  claim if fails { identical(schedule, old schedule) }

  // Once there's a last deadline, no one job puts off the later ones by more than its limit.
  claim if command is :admit_job(max_advance, _, _) and old schedule.last_deadline > 0 {
    schedule.last_deadline <= old schedule.last_deadline + max_advance
  }

  // A node can take away no task but its own, and no end gets in that's over the limit.
  claim if command is :retire(sender, limit, _, end) | :replace(sender, limit, _, _, _, end) {
    is_far = old schedule.last_deadline > 0 and end > old schedule.last_deadline + limit
    every task in old schedule.registered.tasks {
      schedule.registered.tasks.has(task)
        or (not is_far and (sender.role is :operator or task.owner == sender))
    }
  }

  // No share is freed by an end that's long past, whichever request gives it.
  claim if command is :retire(_, limit, _, end)
      | :replace(_, limit, _, _, _, end)
      | :correct_end(limit, _, _, end) {
    identical(schedule, old schedule) or not (old schedule).is_long_past(end, limit)
  }

  // A node runs its old task until the end that it gave, so it's never told to start before that.
  claim if succeeds and command is :replace(_, _, _, _, _, end) {
    result is :start(start) and start >= end
  }

  // Each command gets its own rule's answer, and is refused only by that rule.
  claim match command {
    :register(owner, name, cost, period) => if succeeds {
      result is :start(start)
        and schedule.registered.tasks.has(Task { name, cost, period, start, owner })
    } else {
      Schedule.register failed _
    }
    :admit_job(_, arrival, cost) => if succeeds {
      result is :deadline(due)
        and is_exact(due, max(arrival, old schedule.last_deadline), cost, old schedule.bandwidth)
    } else {
      Schedule.admit_job failed _
    }
    :set_bandwidth(bandwidth) => if succeeds {
      result is :done and schedule.bandwidth == bandwidth
    } else {
      Schedule.set_bandwidth failed _
    }
    :retire(_, _, _, _) => if succeeds { result is :done } else { Schedule.retire failed _ }
    :replace(_, _, name, cost, period, _) => if succeeds {
      result is :start(start) and any task in schedule.registered.tasks {
        task.name == name and task.cost == cost and task.period == period and task.start == start
      }
    } else {
      Schedule.replace failed _
    }
    :correct_end(_, name, _, end) => if succeeds {
      result is :done and any retired in schedule.retirements.remembered {
        retired.task.name == name and retired.end == end
      }
    } else {
      Schedule.correct_end failed _
    }
  }

  match command {
    :register(owner, name, cost, period) => :start(schedule.register(name, cost, period, owner))
    :admit_job(max_advance, arrival, cost) =>
      :deadline(schedule.admit_job(arrival, cost, max_advance))
    :set_bandwidth(bandwidth) => {
      schedule.set_bandwidth(bandwidth)
      :done
    }
    :retire(sender, max_advance, name, end) => {
      schedule.retire(sender, name, end, max_advance)
      :done
    }
    :replace(sender, max_advance, name, cost, period, end) =>
      :start(schedule.replace(sender, name, cost, period, end, max_advance))
    :correct_end(max_advance, name, old_end, new_end) => {
      schedule.correct_end(name, old_end, new_end, max_advance)
      :done
    }
  }
}
