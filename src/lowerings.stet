// The times that the bandwidth was lowered, and how long a new task has to wait because of them.
part proofs/starts

import bytes { Bytes }
import ./load { Load }
import ./periodic { Task, TaskList, fit_beside }
import ./units { Bandwidth, Micros }

// The jobs that are due by `last_deadline` may still need `old_bandwidth`.
pub data Lowering { old_bandwidth: Bandwidth, last_deadline: Micros }

pub Lowering is Bytes

// The last deadline at the latest lowering whose old bandwidth the tasks don't fit beside, or 0.
pub spec fn start_after(lowerings: [Lowering], tasks: [Task]) -> Int {
  claim result == 0 or lowerings.any(lowering => lowering.last_deadline == result)

  latest = lowerings.last() else return 0
  if not fit_beside(tasks, latest.old_bandwidth) { return latest.last_deadline }
  start_after(lowerings[..lowerings.size - 1], tasks)
}

pub spec fn give_same_starts(first: [Lowering], second: [Lowering]) -> Bool {
  opaque

  every list: TaskList {
    start_after(first, list.tasks) == start_after(second, list.tasks)
  }
}

// A lowering is dropped once a later one has an old bandwidth that's at least as high, since it can
// then decide no start. So those that a task has to wait for come first, and are found by halving.
pub type Lowerings { pub readonly kept: List<Lowering> = [] }
  claim every i in 1..@kept.size {
    @kept[i].old_bandwidth.is_less_than(@kept[i - 1].old_bandwidth)
  }

pub fn Lowerings.new() -> Lowerings { Lowerings {} }

// Whether these are the earlier ones and then `latest`, less any that can decide no start.
pub spec fn Lowerings.follows(self, earlier: Lowerings, latest: Lowering) -> Bool {
  give_same_starts(@kept, earlier.kept + [latest])
    and @kept.last() == latest
    and @kept[..@kept.size - 1].is_prefix_of(earlier.kept)
}

pub fn Lowerings.add(edit self, lowering: Lowering) {
  claim @follows(old self, lowering)

  // Those that were kept are all kept again when a snapshot is loaded.
  spec is_lowest = (old @kept).size == 0
    or lowering.old_bandwidth.is_less_than((old @kept)[(old @kept).size - 1].old_bandwidth)
  claim if is_lowest { @kept == old @kept + [lowering] }

  while @kept.last() is some(last) and not lowering.old_bandwidth.is_less_than(last.old_bandwidth) {
    // What has been dropped so far changes no start.
    invariant give_same_starts(@kept + [lowering], old @kept + [lowering])

    proof dropping_keeps_starts(@kept, lowering)
    @kept.pop()
  }

  @kept.push(lowering)
}

// The last deadline at the latest lowering, or 0.
pub fn Lowerings.latest_deadline(self) -> Micros { @kept.last()?.last_deadline else 0 }

// The earliest time at which the load fits beside the old bandwidth of each lowering whose last
// deadline is after that time.
pub fn Lowerings.start_for(self, load: Load) -> Micros {
  // A task waits out the lowerings that it doesn't fit beside even at their last deadlines.
  count = @kept.partition_point(lowering => {
    not load.fits_at(lowering.last_deadline, lowering.old_bandwidth)
  })

  waited = if count == 0 { 0 } else { @kept[count - 1].last_deadline }

  // Of the others, the first has the highest old bandwidth.
  next = @kept.get(count) else return waited
  max(waited, load.earliest_fit(next.old_bandwidth))
}
