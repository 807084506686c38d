// Proves what holds of all the answers that the engine gives, over any series of commands and
// restarts. The server doesn't call this.
part of engine

import /src/lowerings { Lowering, give_same_starts, start_after }
import /src/schedule { Job }
import ./on_time
import ./windows

// A restart after a crash isn't an event, since it only runs the logged commands again.
pub type Event =
  | command(Command)
  | restart_from_snapshot(initial_bandwidth: Bandwidth)
  // The snapshot is one from before old bandwidths were saved.
  | upgrade(initial_bandwidth: Bandwidth)

// What clients asked for and were told, in order of admission. Unlike a Schedule, it has every job
// and every lowering.
pub data Promises {
  bandwidth: Bandwidth,
  tasks: List<Task> = [],
  jobs: List<Job> = [],
  lowerings: List<Lowering> = [],
}

fn Promises.last_deadline(self) -> Micros { @jobs.last()?.deadline else 0 }

fn Promises.record(edit self, command: Command, answer: Answer) {
  match (command, answer) {
    (:register_task(owner, name, cost, period), :start(start))
      | (:register_for(owner, name, cost, period), :start(start)) =>
        @record_task(Task { name, cost, period, start, owner })
    (:register(name, cost, period), :start(start)) =>
      @record_task(Task { name, cost, period, start })
    (:admit_job_within(_, arrival, cost) | :admit_job(arrival, cost), :deadline(deadline)) =>
      @jobs.push(Job { arrival, cost, deadline })
    (:set_bandwidth(bandwidth), :done) => {
      if bandwidth.is_less_than(@bandwidth) {
        @lowerings.push(Lowering { old_bandwidth: @bandwidth, last_deadline: @last_deadline() })
      }

      @bandwidth = bandwidth
    }
    else => {}
  }
}

// Each client runs a task of its own, even if another was confirmed for one just like it. A task
// that has no owner is taken to have been run by the first client that repeats it.
fn Promises.record_task(edit self, task: Task) {
  if @tasks.find(Task { ..task, owner: none }) is some(at) {
    @tasks[at] = task
  } else if not @tasks.has(task) {
    @tasks.push(task)
  }
}

pub fn promises_after(initial_bandwidth: Bandwidth, events: [Event]) -> Promises {
  // No task or job that was admitted misses its deadline, on the processor of processor.stet.
  claim on_time.meet_every_deadline(result.tasks, result.jobs)

  // Deadlines never decrease in order of admission, even across restarts.
  claim are_in_order(result.jobs)

  // No name is confirmed with two different costs, periods or starts, or for two clients.
  claim have_distinct_names(result.tasks)

  // Every window of time has room for the tasks and the jobs that were admitted.
  claim windows.all_have_room(result.tasks, result.jobs)

  var schedule = Schedule(initial_bandwidth), promises = Promises { bandwidth: initial_bandwidth }

  // An empty schedule has room in every window.
  proof windows.at_first(schedule)
  for event in events {
    // This is what each command and each restart has to keep true.
    invariant backs(schedule, promises)

    match event {
      :command(command) => apply_and_record(edit schedule, edit promises, command)
      :restart_from_snapshot(bandwidth) => {
        spec saved = schedule
        schedule = schedule.reloaded(bandwidth)

        // Nothing has changed, which is a special case of a raise.
        proof windows.after_raise(saved, schedule, promises.jobs)
      }
      :upgrade(bandwidth) => {
        spec saved = schedule
        schedule = schedule.upgraded(bandwidth)
        last_deadline = promises.lowerings.last()?.last_deadline else 0
        promises.lowerings = [Lowering { old_bandwidth: units.whole_processor, last_deadline }]
        proof windows.after_upgrade(saved, schedule, promises.jobs)
      }
    }
  }

  proof on_time.room_is_enough(promises.tasks, promises.jobs)
  promises
}

spec fn are_in_order(jobs: [Job]) -> Bool {
  every i in 1..jobs.size { jobs[i - 1].deadline <= jobs[i].deadline }
}

spec fn have_distinct_names(tasks: [Task]) -> Bool {
  every j in 0..tasks.size {
    every i in 0..j { tasks[i].name != tasks[j].name }
  }
}

spec fn backs(schedule: Schedule, promises: Promises) -> Bool {
  promises.tasks == schedule.registered.tasks
    and promises.bandwidth == schedule.bandwidth
    and promises.last_deadline() == schedule.last_deadline
    and give_same_starts(schedule.lowerings.kept, promises.lowerings)
    and promises.lowerings.last() == schedule.lowerings.kept.last()
    and have_distinct_names(promises.tasks)
    and are_in_order(promises.jobs)
    and promises.jobs.all(job => job.deadline <= schedule.last_deadline)
    and windows.covers(schedule, promises.jobs)
}

fn apply_and_record(edit schedule: Schedule, edit promises: Promises, command: Command) {
  proved require backs(schedule, promises)
  claim backs(schedule, promises)

  // A new task's start is the one that the whole history of lowerings gives it.
  claim if command is :register_task(_, _, _, _)
      and promises.tasks.size > (old promises.tasks).size {
    promises.tasks[promises.tasks.size - 1].start == start_after(promises.lowerings, promises.tasks)
  }

  spec earlier = promises.lowerings
  spec before = schedule
  spec jobs = promises.jobs
  answer = apply(edit schedule, command) catch _ { return }
  promises.record(command, answer)
  match command {
    :register_task(_, name, _, _) | :register_for(_, name, _, _) | :register(name, _, _) => {
      proof lowerings.same_start(schedule.lowerings.kept, earlier, periodic.TaskList {
        tasks: promises.tasks,
      })

      prove windows.covers(schedule, jobs) by {
        if before.registered.tasks.find_where(task => task.name == name) is some(at) {
          windows.after_owner(before, schedule, jobs, at, schedule.registered.tasks[at].owner)
        } else {
          windows.after_task(before, schedule, jobs, promises.tasks[promises.tasks.size - 1])
        }
      }
    }
    :admit_job_within(_, _, _) | :admit_job(_, _) => {
      proof windows.after_job(before, schedule, jobs, promises.jobs[jobs.size])
    }
    :retire_task(_, _, _, _) | :replace_task(_, _, _, _, _, _) => {}
    :set_bandwidth(bandwidth) => {
      spec lowering = Lowering {
        old_bandwidth: before.bandwidth,
        last_deadline: before.last_deadline,
      }

      proof lowerings.both_grow(before.lowerings.kept, earlier, lowering)
      prove windows.covers(schedule, jobs) by {
        if bandwidth.is_less_than(before.bandwidth) {
          windows.after_lowering(before, schedule, jobs, lowering)
        } else {
          windows.after_raise(before, schedule, jobs)
        }
      }
    }
  }
}
