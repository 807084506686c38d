// Proves that a snapshot holds the whole schedule. The server doesn't call this.
part of schedule

// Saves a snapshot and loads it, as server/state_machine does: it restores each row, in order, into
// a new schedule. That one has the initial bandwidth of the new start.
pub fn Schedule.reloaded(self, initial_bandwidth: Bandwidth) -> Schedule {
  claim result == self

  // No snapshot that was saved is turned down because its tasks don't fit.
  claim never panics

  spec kept = @lowerings.kept
  spec tasks = @registered.tasks
  spec jobs = @recent_jobs.items()
  rows = @rows()
  var loaded = Schedule(initial_bandwidth)
  for at, row in rows {
    invariant if at > 0 {
      loaded.bandwidth == @bandwidth
        and loaded.last_deadline == @last_deadline
        and loaded.lowerings.kept == kept[..min(at - 1, kept.size)]
        and loaded.registered.tasks == tasks[..min(max(at - 1 - kept.size, 0), tasks.size)]
        and loaded.recent_jobs.items() == jobs[..max(at - 1 - kept.size - tasks.size, 0)]
    }

    if 1 <= at - @lowerings.kept.size <= @registered.tasks.size {
      proof periodic.prefix_fits(tasks, at - kept.size, @bandwidth)
    }

    loaded.restore(row)
  }

  proof loaded.registered.equals_by_tasks(@registered)
  loaded
}

spec fn Schedule.saved_rows(self) -> [SavedRow] {
  [SavedRow.head(@bandwidth, @last_deadline)]
    + @lowerings.kept.map(lowering => SavedRow.lowering(lowering))
    + @registered.tasks.map(task => SavedRow.task(task))
    + @recent_jobs.items().map(job => SavedRow.job(job))
}

fn Schedule.rows(self) -> List<SavedRow> {
  claim result == @saved_rows()

  var rows = List<SavedRow>()
  @each_row(row => {
    invariant rows.is_prefix_of(@saved_rows())

    rows.push(row)
  })

  rows
}

pub proof fn each_row_reads_back(row: SavedRow) {
  claim bytes.try_decode<SavedRow>(bytes.encode(row)) == row
}
