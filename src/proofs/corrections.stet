// Proves that what a correction goes by, the latest jobs and the remembered tasks, is true of the
// whole history. It's only for proofs.
import /src/later_end { listed_share_at, retired_use }
import /src/periodic { Task }
import /src/retired { Retired, Retirements, held_at }
import /src/schedule { Job, jobs_follow }
import ./shares { Instant }
import /src/units { Micros }
import ./windows { Turn, job_use }

// ## Jobs

// Whether the latest jobs give the right share, at every time for which they give one.
pub spec fn list_turns(jobs: [Job], turns: [Turn], last_deadline: Int) -> Bool {
  opaque

  (jobs.last()?.deadline else 0) == last_deadline
    and (every j in 0..jobs.size {
      every i in 0..j { jobs[i].deadline <= jobs[j].deadline }
    })
    and (every turn in turns { turn.until <= last_deadline })
    and every instant: Instant { is_listed_right(jobs, turns, instant.time) }
}

pub spec fn is_listed_right(jobs: [Job], turns: [Turn], time: Int) -> Bool {
  if listed_share_at(jobs, time) is some(share) { job_use(turns, time) == share } else { true }
}

pub proof fn after_job(
  before: [Job],
  after: [Job],
  turns: [Turn],
  last_deadline: Int,
  job: Job,
  turn: Turn,
) {
  require list_turns(before, turns, last_deadline), jobs_follow(after, before, job)
  require turn.from == max(job.arrival, last_deadline), turn.from <= turn.until
  require job.deadline == turn.until, job.bandwidth == turn.bandwidth
  claim list_turns(after, turns + [turn], turn.until)

  prove every instant: Instant { is_listed_right(after, turns + [turn], instant.time) } by {
    prove is_listed_right(before, turns, instant.time)
  }
}

pub proof fn after_losing_job_bandwidths(jobs: [Job], turns: [Turn], last_deadline: Int) {
  require list_turns(jobs, turns, last_deadline)
  claim list_turns(jobs.map(job => Job { ..job, bandwidth: none }), turns, last_deadline)
}

// ## Retired tasks

// The shares that corrections gave up before the forgotten end, and can take back.
pub spec fn freed_at(tasks: [Retired], time: Int) -> Int {
  claim result >= 0

  tasks.sum(retired => if max(retired.task.start, retired.end) <= time < retired.free_until {
    retired.task.share()
  } else {
    0
  })
}

spec fn copies(tasks: [Retired], of: Retired) -> Int {
  tasks.sum(retired => if retired.task == of.task and retired.end == of.end { 1 } else { 0 })
}

// Whether each remembered task is in `all_retired`, at least as many times.
pub spec fn are_among(remembered: [Retired], all_retired: [Retired]) -> Bool {
  opaque

  every retired: Retired { copies(remembered, retired) <= copies(all_retired, retired) }
}

pub proof fn still_among(
  after: Retirements,
  before: Retirements,
  all_retired: [Retired],
  latest: Retired,
) {
  require after.follows(before, latest), are_among(before.remembered, all_retired)
  claim are_among(after.remembered, all_retired + [latest])

  at = before.remembered.count(retired => retired.end <= latest.end)
  all = before.remembered[..at] + [latest] + before.remembered[at..]
  prove every retired: Retired {
    copies(after.remembered, retired) <= copies(all_retired + [latest], retired)
  } by {
    prove copies(all, retired) == copies(before.remembered + [latest], retired)
  }
}

pub proof fn forgetting_keeps_use(
  after: Retirements,
  before: Retirements,
  latest: Retired,
  time: Int,
) {
  require after.follows(before, latest), latest.free_until == 0
  claim freed_at(after.remembered, time) <= freed_at(before.remembered, time)
  claim if time >= after.forgotten_end {
    retired_use(after.remembered, time) == retired_use(before.remembered + [latest], time)
  }

  at = before.remembered.count(retired => retired.end <= latest.end)
  all = before.remembered[..at] + [latest] + before.remembered[at..]
  prove freed_at(all, time) == freed_at(before.remembered, time)
  prove retired_use(all, time) == retired_use(before.remembered + [latest], time)
}

pub proof fn is_found(remembered: [Retired], all_retired: [Retired], at: Int) {
  require are_among(remembered, all_retired), 0 <= at < remembered.size
  claim any retired in all_retired {
    retired.task == remembered[at].task and retired.end == remembered[at].end
  }
}

// The task at `at` in the list of remembered ones is the one at `place` in `all_retired`.
pub spec fn is_at(before: Retirements, at: Int, all_retired: [Retired], place: Int) -> Bool {
  0 <= at < before.remembered.size
    and 0 <= place < all_retired.size
    and all_retired[place].task == before.remembered[at].task
    and all_retired[place].end == before.remembered[at].end
}

pub spec fn with_end(all_retired: [Retired], place: Int, end: Micros) -> [Retired] {
  require 0 <= place < all_retired.size

  all_retired.with_item_at(place, Retired { ..all_retired[place], end })
}

pub proof fn corrected_is_among(
  after: Retirements,
  before: Retirements,
  at: Int,
  all_retired: [Retired],
  place: Int,
  end: Micros,
) {
  require is_at(before, at, all_retired, place), are_among(before.remembered, all_retired)
  require after.corrects(before, at, end)
  claim are_among(after.remembered, with_end(all_retired, place, end))
}

// A correction changes each total only by the corrected task's part in it.
pub proof fn totals_change(
  after: Retirements,
  before: Retirements,
  at: Int,
  end: Micros,
  time: Int,
) {
  require 0 <= at < before.remembered.size, after.corrects(before, at, end)

  spec others = before.remembered.without(at)
  spec corrected = before.corrected(at, end)
  claim after.forgotten_end == before.forgotten_end
  claim held_at(after.remembered, time) - held_at([corrected], time)
    == held_at(before.remembered, time) - held_at([before.remembered[at]], time)
  claim retired_use(after.remembered, time) - retired_use([corrected], time)
    == retired_use(before.remembered, time) - retired_use([before.remembered[at]], time)
  claim freed_at(after.remembered, time) - freed_at([corrected], time)
    == freed_at(before.remembered, time) - freed_at([before.remembered[at]], time)

  place = others.count(retired => retired.end <= end)
  prove after.remembered == others[..place] + [corrected] + others[place..]
}
