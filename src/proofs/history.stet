// Proves what holds of all the answers that the engine gives, over any series of commands and
// restarts. The server doesn't call this.
part of engine

import /src/command_log { Meaning }
import /src/lowerings { Lowering, give_same_starts, old_share_at }
import /src/retired { Retired, Retirements }
import /src/schedule { Job }
import ./corrections
import ./on_time
import ./shares { Instant }
import ./windows { Turn }

// A restart after a crash isn't an event, since it only runs the logged entries again.
pub type Event =
  | entry(Entry)  // This may be one that only old logs have.
  | restart_from_snapshot(initial_bandwidth: Bandwidth)
  // The snapshot is one from before old bandwidths were saved, and so before any retirement.
  | restart_without_old_bandwidths(initial_bandwidth: Bandwidth)
  // The snapshot that was just loaded is one from before jobs' bandwidths were saved.
  | lose_job_bandwidths

// What clients asked for and were told, in order of admission. Unlike a Schedule, it has every job,
// every retired task and every lowering.
pub data Promises {
  bandwidth: Bandwidth,
  tasks: List<Task> = [],
  retired: List<Retired> = [],
  jobs: List<Job> = [],
  turns: List<Turn> = [],
  lowerings: List<Lowering> = [],
}

fn Promises.last_deadline(self) -> Micros { @jobs.last()?.deadline else 0 }

// A correction names a task by its place among those that were `listed` as retired.
fn Promises.record(edit self, meaning: Meaning, answer: Answer, listed: [Retired]) {
  match meaning {
    :command(command) => @record_command(command, answer, listed)
    :task_with_longest_wait(owner, name, cost, period) => if answer is :start(start) {
      @record_task(Task { name, cost, period, start, owner })
    }
  }
}

fn Promises.record_command(edit self, command: Command, answer: Answer, listed: [Retired]) {
  match (command, answer) {
    (:register(owner, name, cost, period), :start(start)) =>
      @record_task(Task { name, cost, period, start, owner })
    (:admit_job(_, arrival, cost), :deadline(deadline)) => {
      @turns.push(Turn {
        from: max(arrival, @last_deadline()),
        until: deadline,
        bandwidth: @bandwidth,
      })

      @jobs.push(Job { arrival, cost, deadline })
    }
    (:retire(_, _, name, end), :done) => {
      at = @tasks.find_where(task => task.name == name) else return
      @retired.push(Retired { task: @tasks.remove(at), end })
    }
    (:replace(_, _, name, cost, period, end), :start(start)) => {
      at = @tasks.find_where(task => task.name == name) else return
      task = Task { ..@tasks[at], cost, period, start }
      if task != @tasks[at] {
        @retired.push(Retired { task: @tasks.remove(at), end })
        @tasks.push(task)
      }
    }
    (:correct_end(_, name, old_end, end), :done) if end != old_end => {
      at = listed.find_last_where(retired => retired.task.name == name and retired.end == old_end)
        else return
      place = @retired.find_where(
        retired => retired.task == listed[at].task and retired.end == old_end
      ) else return
      @retired[place].end = end
    }
    (:set_bandwidth(bandwidth), :done) => {
      if bandwidth.is_less_than(@bandwidth) {
        @lowerings.push(Lowering { old_bandwidth: @bandwidth, last_deadline: @last_deadline() })
      }

      @bandwidth = bandwidth
    }
    else => {}
  }
}

// Each client runs a task of its own, even if another was confirmed for one just like it. A task
// that has no owner is taken to have been run by the first client that repeats it.
fn Promises.record_task(edit self, task: Task) {
  if @tasks.find(Task { ..task, owner: none }) is some(at) {
    @tasks[at] = task
  } else if not @tasks.has(task) {
    @tasks.push(task)
  }
}

pub fn promises_after(initial_bandwidth: Bandwidth, events: [Event]) -> Promises {
  // No task or job that was admitted misses its deadline, on the processor of processor.stet, so
  // long as retired tasks keep to their ends, as last corrected.
  claim on_time.meet_every_deadline(windows.terms(result.tasks, result.retired), result.jobs)

  // A retired task's share goes to no other task or job before its end, even if it's forgotten.
  claim windows.share_nothing_twice(result.tasks, result.retired, result.turns)

  // Deadlines never decrease in order of admission, even across restarts.
  claim are_in_order(result.jobs)

  // Until it's retired, no name is confirmed with two different costs, periods or starts, or for
  // two clients.
  claim have_distinct_names(result.tasks)

  // Every window of time has room for the tasks and the jobs that were admitted.
  claim windows.all_have_room(windows.terms(result.tasks, result.retired), result.jobs)

  var schedule = Schedule(initial_bandwidth), promises = Promises { bandwidth: initial_bandwidth }

  // An empty schedule has room in every window.
  proof windows.at_first(schedule)
  for event in events {
    // This is what each command and each restart has to keep true.
    invariant backs(schedule, promises)

    match event {
      :entry(entry) => run_and_record(edit schedule, edit promises, entry)
      :restart_from_snapshot(bandwidth) => {
        spec saved = schedule
        schedule = schedule.reloaded(bandwidth)
        proof windows.after_restart(saved, schedule, promises.retired, promises.turns)
      }
      :restart_without_old_bandwidths(_) if schedule.retirements != Retirements() => {}
      :restart_without_old_bandwidths(bandwidth) => {
        spec saved = schedule
        schedule = schedule.reloaded_without_old_bandwidths(bandwidth)
        last_deadline = promises.lowerings.last()?.last_deadline else 0
        promises.lowerings = [Lowering { old_bandwidth: units.whole_processor, last_deadline }]
        proof windows.after_losing_old_bandwidths(saved, schedule, promises.retired, promises.turns)
      }
      :lose_job_bandwidths => {
        spec saved = schedule
        schedule.lose_job_bandwidths()
        proof windows.after_restart(saved, schedule, promises.retired, promises.turns)
        proof corrections.after_losing_job_bandwidths(
          saved.recent_jobs.items(),
          promises.turns,
          saved.last_deadline,
        )
      }
    }
  }

  proof windows.instants_add_up(schedule, promises.retired, promises.turns, promises.jobs)
  proof on_time.room_is_enough(windows.terms(promises.tasks, promises.retired), promises.jobs)
  promises
}

spec fn are_in_order(jobs: [Job]) -> Bool {
  every i in 1..jobs.size { jobs[i - 1].deadline <= jobs[i].deadline }
}

spec fn have_distinct_names(tasks: [Task]) -> Bool {
  every j in 0..tasks.size {
    every i in 0..j { tasks[i].name != tasks[j].name }
  }
}

spec fn backs(schedule: Schedule, promises: Promises) -> Bool {
  promises.tasks == schedule.registered.tasks
    and promises.bandwidth == schedule.bandwidth
    and promises.last_deadline() == schedule.last_deadline
    and give_same_starts(schedule.lowerings.kept, promises.lowerings)
    and promises.lowerings.last() == schedule.lowerings.kept.last()
    and have_distinct_names(promises.tasks)
    and are_in_order(promises.jobs)
    and promises.jobs.all(job => job.deadline <= schedule.last_deadline)
    and windows.are_turns_of(promises.turns, promises.jobs)
    and windows.covers(schedule, promises.retired, promises.turns)
    and corrections.list_turns(schedule.recent_jobs.items(), promises.turns, schedule.last_deadline)
    and corrections.are_among(schedule.retirements.remembered, promises.retired)
}

fn run_and_record(edit schedule: Schedule, edit promises: Promises, entry: Entry) {
  proved require backs(schedule, promises)
  claim backs(schedule, promises)

  // A start goes by the lowerings that the schedule has kept, and by the retired tasks that it
  // remembers. Those come to the same as the whole history, from the forgotten end on.
  claim every instant: Instant {
    time = instant.time
    old_share_at(schedule.lowerings.kept, time) == old_share_at(promises.lowerings, time)
      and (time < schedule.retirements.forgotten_end
        or retired.held_at(schedule.retirements.remembered, time)
          == retired.held_at(promises.retired, time))
  } by {
    windows.remembered_hold_as_much(schedule, promises.retired, promises.turns, instant)
  }

  spec earlier = promises.lowerings
  spec before = schedule
  spec all_retired = promises.retired
  spec turns = promises.turns
  listed = copy schedule.retirements.remembered
  meaning = entry.meaning(schedule)
  answer = command_log.run(edit schedule, entry) catch _ { return }
  promises.record(meaning, answer, listed)
  spec tasks = promises.tasks
  match meaning {
    :command(:register(_, name, _, _)) | :task_with_longest_wait(_, name, _, _) => {
      prove windows.covers(schedule, all_retired, turns) by {
        if before.registered.tasks.find_where(task => task.name == name) is some(at) {
          windows.after_owner(before, schedule, all_retired, turns, at)
        } else {
          windows.after_task(before, schedule, all_retired, turns, tasks[tasks.size - 1])
        }
      }
    }
    :command(:admit_job(_, arrival, cost)) => {
      proof corrections.after_job(
        before.recent_jobs.items(),
        schedule.recent_jobs.items(),
        turns,
        before.last_deadline,
        Job { arrival, cost, deadline: schedule.last_deadline, bandwidth: before.bandwidth },
        promises.turns[turns.size],
      )
      proof windows.after_job(before, schedule, all_retired, turns, promises.turns[turns.size])
    }
    :command(:retire(_, _, name, _)) => {
      spec at = before.registered.tasks.find_where(task => task.name == name) else 0
      proof corrections.still_among(
        schedule.retirements,
        before.retirements,
        all_retired,
        promises.retired[all_retired.size],
      )
      proof windows.after_retirement(
        before,
        schedule,
        all_retired,
        turns,
        at,
        promises.retired[all_retired.size],
      )
    }
    :command(:replace(_, _, name, _, _, _)) => {
      spec at = before.registered.tasks.find_where(task => task.name == name) else 0
      prove windows.covers(schedule, promises.retired, turns)
          and corrections.are_among(schedule.retirements.remembered, promises.retired) by {
        if promises.retired.size > all_retired.size {
          corrections.still_among(
            schedule.retirements,
            before.retirements,
            all_retired,
            promises.retired[all_retired.size],
          )
          windows.after_replacement(
            before,
            schedule,
            all_retired,
            turns,
            at,
            promises.retired[all_retired.size],
            tasks[tasks.size - 1],
          )
        }
      }
    }
    :command(:correct_end(_, name, old_end, end)) => {
      spec at = listed.find_last_where(
        retired => retired.task.name == name and retired.end == old_end
      ) else 0
      proof corrections.is_found(listed, all_retired, at)
      spec place = all_retired.find_where(
        retired => retired.task == listed[at].task and retired.end == old_end
      ) else 0
      prove windows.covers(schedule, promises.retired, turns)
          and corrections.are_among(schedule.retirements.remembered, promises.retired) by {
        if end != old_end {
          prove promises.retired == corrections.with_end(all_retired, place, end)
          corrections.corrected_is_among(
            schedule.retirements, before.retirements, at, all_retired, place, end,
          )
          windows.after_correction(before, schedule, all_retired, turns, at, place, end)
        }
      }
    }
    :command(:set_bandwidth(bandwidth)) => {
      spec lowering = Lowering {
        old_bandwidth: before.bandwidth,
        last_deadline: before.last_deadline,
      }

      proof lowerings.both_grow(before.lowerings.kept, earlier, lowering)
      prove windows.covers(schedule, all_retired, turns) by {
        if bandwidth.is_less_than(before.bandwidth) {
          windows.after_lowering(before, schedule, all_retired, turns, lowering)
        } else {
          windows.after_raise(before, schedule, all_retired, turns)
        }
      }
    }
  }
}
