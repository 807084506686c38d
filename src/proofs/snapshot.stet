// Proves that a snapshot holds the whole schedule. The server doesn't call this.
part of schedule

// Saves a snapshot and loads it, as server/state_machine does: it restores each row, in order, into
// a new schedule. That one has the initial bandwidth of the new start.
pub fn Schedule.reloaded(self, initial_bandwidth: Bandwidth) -> Schedule {
  claim result == self

  // No snapshot that was saved is turned down because its tasks don't fit, or its lowerings are out
  // of order.
  claim never panics

  spec kept = @lowerings.kept
  spec tasks = @registered.tasks
  spec remembered = @retirements.remembered
  spec first_retired = 2 + kept.size + tasks.size
  spec jobs = @recent_jobs.items()
  rows = @rows()
  var loaded = Schedule(initial_bandwidth)
  for at, row in rows {
    invariant if at > 0 {
      loaded.bandwidth == @bandwidth
        and loaded.last_deadline == @last_deadline
        and loaded.lowerings.kept == kept[..min(at - 1, kept.size)]
        and loaded.registered.tasks == tasks[..min(max(at - 1 - kept.size, 0), tasks.size)]
        and (at < first_retired or loaded.retirements.forgotten_end == @retirements.forgotten_end)
        and loaded.retirements.remembered
          == remembered[..min(max(at - first_retired, 0), remembered.size)]
        and loaded.recent_jobs.items() == jobs[..max(at - first_retired - remembered.size, 0)]
    }

    if 1 <= at - @lowerings.kept.size <= @registered.tasks.size {
      proof periodic.prefix_fits(tasks, at - kept.size, @bandwidth)
    }

    loaded.restore(row)
  }

  proof loaded.registered.equals_by_tasks(@registered)
  loaded
}

// Loads the rows that a build which saved no old bandwidths would have written for this schedule.
// It had no retired tasks.
pub fn Schedule.reloaded_without_old_bandwidths(self, initial_bandwidth: Bandwidth) -> Schedule {
  spec lowering = Lowering {
    old_bandwidth: units.whole_processor,
    last_deadline: @lowerings.latest_deadline(),
  }

  claim result.lowerings.kept == [lowering]
  claim result.bandwidth == @bandwidth and result.last_deadline == @last_deadline
  claim result.registered.tasks == @registered.tasks and result.retirements == Retirements()
  claim result.recent_jobs.items() == @recent_jobs.items()
  claim never panics

  var loaded = Schedule(initial_bandwidth)
  loaded.restore(:old_head(@bandwidth, @last_deadline, @lowerings.latest_deadline()))
  for at, task in @registered.tasks {
    invariant loaded.lowerings.kept == [lowering]
      and loaded.registered.tasks == @registered.tasks[..at]

    loaded.restore(:task(task))
  }

  for job in @recent_jobs { loaded.restore(:job(job)) }

  loaded
}

// A build from before corrections saved no job's bandwidth.
pub fn Schedule.lose_job_bandwidths(edit self) {
  claim identical(self, Schedule { ..old self, recent_jobs: @recent_jobs })
  claim @recent_jobs.items()
    == (old @recent_jobs).items().map(job => Job { ..job, bandwidth: none })

  @recent_jobs = Deque.of(@recent_jobs.map(job => Job { ..job, bandwidth: none }))
}

spec fn Schedule.saved_rows(self) -> [SavedRow] {
  [SavedRow.head(@bandwidth, @last_deadline)]
    + @lowerings.kept.map(lowering => SavedRow.lowering(lowering))
    + @registered.tasks.map(task => SavedRow.task(task))
    + [SavedRow.forgotten(@retirements.forgotten_end)]
    + @retirements.remembered.map(retired => SavedRow.retired(retired))
    + @recent_jobs.items().map(job => SavedRow.job(job))
}

fn Schedule.rows(self) -> List<SavedRow> {
  claim result == @saved_rows()

  var rows = List<SavedRow>()
  @each_row(row => {
    invariant rows.is_prefix_of(@saved_rows())

    rows.push(row)
  })

  rows
}

pub proof fn each_row_reads_back(row: SavedRow) {
  claim bytes.try_decode<SavedRow>(bytes.encode(row)) == row
}
