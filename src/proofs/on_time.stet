// Joins windows.stet to processor.stet: if every window has room for some tasks and jobs, then none
// of them misses a deadline. It's only for proofs.
import /src/periodic { Task }
import /src/schedule { Job }
import ./processor { Window, Work, demand }
import ./shares { whole }
import ./windows { Term, job_cost, task_allowance, time_after }

// One way that things may go. `releases[i]` has the times at which task i's periods begin.
pub spec data Execution { releases: [[Int]], run: [[Work]] }

// However the tasks are released, and however the processor breaks ties, all the work is on time.
pub spec fn meet_every_deadline(tasks: [Term], jobs: [Job]) -> Bool {
  opaque

  every execution: Execution {
    if are_allowed(tasks, execution.releases)
        and processor.is_run(execution.run, task_work(tasks, execution.releases) + job_work(jobs)) {
      processor.is_on_time(execution.run)
    }
  }
}

// A task may begin at any time from its start on, and may leave gaps between its periods. If it's
// retired, they're all over by its end.
pub spec fn keeps_to(term: Term, releases: [Int]) -> Bool {
  every i in 0..releases.size {
    releases[i] >= term.task.start
      and (i == 0 or releases[i] >= releases[i - 1] + term.task.period)
      and if term.end is some(end) { releases[i] + term.task.period <= end }
  }
}

pub spec fn are_allowed(tasks: [Term], releases: [[Int]]) -> Bool {
  releases.size == tasks.size and every i in 0..tasks.size { keeps_to(tasks[i], releases[i]) }
}

// Each period's work is due when that period ends.
pub spec fn periods(task: Task, releases: [Int]) -> [Work] {
  releases.map(release => Work { release, left: task.cost, due: release + task.period })
}

pub spec fn task_work(tasks: [Term], releases: [[Int]]) -> [Work] {
  if tasks.size == 0 or releases.size != tasks.size { return [] }
  last = tasks.size - 1
  task_work(tasks[..last], releases[..last]) + periods(tasks[last].task, releases[last])
}

pub spec fn job_work(jobs: [Job]) -> [Work] {
  jobs.map(job => Work { release: job.arrival, left: job.cost, due: job.deadline })
}

pub proof fn room_is_enough(tasks: [Term], jobs: [Job]) {
  require windows.all_have_room(tasks, jobs)
  claim meet_every_deadline(tasks, jobs)

  prove every execution: Execution {
    if are_allowed(tasks, execution.releases)
        and processor.is_run(execution.run, task_work(tasks, execution.releases) + job_work(jobs)) {
      processor.is_on_time(execution.run)
    }
  } by {
    spec work = task_work(tasks, execution.releases) + job_work(jobs)
    work_is_feasible(tasks, execution.releases, jobs)
    task_work_is_not_negative(tasks, execution.releases)
    processor.feasible_work_is_on_time(work, execution.run)
  }
}

// The definition does notice a miss: this job needs the whole processor, so the task starts too
// soon.
pub proof fn an_early_start_is_noticed(task: Task, job: Job) {
  require task.cost == 1, task.period == 2, task.start == 0
  require job.arrival == 0, job.cost == 2, job.deadline == 2
  claim not meet_every_deadline([Term { task, end: none }], [job])

  spec execution = Execution {
    releases: [[0]],
    run: [due_at_2(1, 2), due_at_2(0, 2), due_at_2(0, 1)],
  }

  prove are_allowed([Term { task, end: none }], execution.releases)
  prove task_work([Term { task, end: none }], execution.releases) + job_work([job])
    == due_at_2(1, 2)
  processor.plain_steps_are_allowed(due_at_2(1, 2), 0, 0)
  processor.plain_steps_are_allowed(due_at_2(0, 2), 1, 1)
  prove processor.is_run(execution.run, due_at_2(1, 2))
  prove execution.run[2][1].left == 1
  prove not processor.is_on_time(execution.run)
}

spec fn due_at_2(task_left: Int, job_left: Int) -> [Work] {
  [Work { release: 0, left: task_left, due: 2 }, Work { release: 0, left: job_left, due: 2 }]
}

// ## Lemmas

proof fn work_is_feasible(tasks: [Term], releases: [[Int]], jobs: [Job]) {
  require windows.all_have_room(tasks, jobs), are_allowed(tasks, releases)
  claim processor.is_feasible(task_work(tasks, releases) + job_work(jobs))

  spec work = task_work(tasks, releases) + job_work(jobs)
  prove every window: Window {
    if window.from <= window.to {
      demand(work, window.from, window.to) <= window.to - window.from
    }
  } by {
    spec (from, to) = (window.from, window.to)
    tasks_keep_to_their_shares(tasks, releases, from, to)
  }
}

proof fn tasks_keep_to_their_shares(tasks: [Term], releases: [[Int]], from: Int, to: Int) {
  require are_allowed(tasks, releases)
  claim demand(task_work(tasks, releases), from, to) * whole() <= task_allowance(tasks, from, to)

  if tasks.size == 0 { return }
  last = tasks.size - 1
  tasks_keep_to_their_shares(tasks[..last], releases[..last], from, to)
  task_keeps_to_its_share(tasks[last], releases[last], from, to)
}

proof fn task_keeps_to_its_share(term: Term, releases: [Int], from: Int, to: Int) {
  require keeps_to(term, releases)
  claim demand(periods(term.task, releases), from, to) * whole() <= term.allowance(from, to)
  decreases releases.size

  task = term.task
  last = releases.last() else return
  others = releases[..releases.size - 1]
  if from <= last and last + task.period <= to {
    task_keeps_to_its_share(term, others, from, last)
    earlier_periods_have_ended(term, releases, releases.size - 1)
    prove demand(periods(task, others), from, to) == demand(periods(task, others), from, last)
    prove term.allowance(from, last) + task.share() * task.period <= term.allowance(from, to)
  } else {
    task_keeps_to_its_share(term, others, from, to)
  }
}

proof fn earlier_periods_have_ended(term: Term, releases: [Int], at: Int) {
  require keeps_to(term, releases), 0 <= at < releases.size
  claim every i in 0..at { releases[i] + term.task.period <= releases[at] }
  decreases at

  if at > 0 { earlier_periods_have_ended(term, releases, at - 1) }
}

proof fn task_work_is_not_negative(tasks: [Term], releases: [[Int]]) {
  require are_allowed(tasks, releases)
  claim every item in task_work(tasks, releases) { item.release >= 0 and item.left >= 0 }

  if tasks.size > 0 {
    task_work_is_not_negative(tasks[..tasks.size - 1], releases[..tasks.size - 1])
  }
}
