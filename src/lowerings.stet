// The times that the bandwidth was lowered, and how long a new task has to wait because of them.
part proofs/lowerings

import bytes { Bytes }
import ./load { Load }
import ./proofs/shares { Instant }
import ./retired
import ./units { Bandwidth, Micros }

// The jobs that are due by `last_deadline` may still need `old_bandwidth`.
pub data Lowering { old_bandwidth: Bandwidth, last_deadline: Micros }

pub Lowering is Bytes

// The highest old bandwidth of the lowerings whose last deadlines are after `time`, or 0.
pub spec fn old_share_at(lowerings: [Lowering], time: Int) -> Int {
  claim result >= 0
  claim every lowering in lowerings {
    lowering.last_deadline <= time or lowering.old_bandwidth.share() <= result
  }

  claim result == 0 or any lowering in lowerings {
    lowering.last_deadline > time and lowering.old_bandwidth.share() == result
  }

  latest = lowerings.last() else return 0
  earlier = old_share_at(lowerings[..lowerings.size - 1], time)
  if latest.last_deadline > time { max(earlier, latest.old_bandwidth.share()) } else { earlier }
}

pub spec fn give_same_starts(first: [Lowering], second: [Lowering]) -> Bool {
  opaque

  every instant: Instant {
    old_share_at(first, instant.time) == old_share_at(second, instant.time)
  }
}

// A lowering is dropped once a later one has an old bandwidth that's at least as high, since it can
// then decide no start. So those that a task has to wait for come first, and are found by halving.
pub type Lowerings { pub readonly kept: List<Lowering> = [] }
  claim every j in 0..@kept.size {
    every i in 0..j {
      @kept[j].old_bandwidth.share() < @kept[i].old_bandwidth.share()
        and @kept[i].last_deadline <= @kept[j].last_deadline
    }
  }

pub fn Lowerings.new() -> Lowerings { Lowerings {} }

// Whether these are the earlier ones and then `latest`, less any that can decide no start.
pub spec fn Lowerings.follows(self, earlier: Lowerings, latest: Lowering) -> Bool {
  give_same_starts(@kept, earlier.kept + [latest])
    and @kept.last() == latest
    and @kept[..@kept.size - 1].is_prefix_of(earlier.kept)
}

pub fn Lowerings.add(edit self, lowering: Lowering) {
  proved require @latest_deadline() <= lowering.last_deadline
  claim @follows(old self, lowering)

  // Those that were kept are all kept again when a snapshot is loaded.
  spec is_lowest = (old @kept).size == 0
    or lowering.old_bandwidth.is_less_than((old @kept)[(old @kept).size - 1].old_bandwidth)
  claim if is_lowest { @kept == old @kept + [lowering] }

  while @kept.last() is some(last) and not lowering.old_bandwidth.is_less_than(last.old_bandwidth) {
    // What has been dropped so far changes no start.
    invariant give_same_starts(@kept + [lowering], old @kept + [lowering])

    @kept.pop()
  }

  @kept.push(lowering)
}

// The last deadline at the latest lowering, or 0.
pub fn Lowerings.latest_deadline(self) -> Micros { @kept.last()?.last_deadline else 0 }

// The earliest time at which the load fits beside the old bandwidth of each lowering whose last
// deadline is after that time.
pub fn Lowerings.start_for(self, load: Load) -> Micros {
  claim every time: Micros {
    if load.leaves_room(0, time) {
      load.leaves_room(old_share_at(@kept, time), time) == (time >= result)
    }
  }

  // A task waits out the lowerings that it doesn't fit beside even at their last deadlines.
  count = @kept.partition_point(lowering => {
    not load.fits_at(lowering.last_deadline, lowering.old_bandwidth)
  })

  waited = if count == 0 { 0 } else { @kept[count - 1].last_deadline }

  prove every time: Micros {
    if time < waited { not load.leaves_room(old_share_at(@kept, time), time) }
  } by {
    retired.held_only_falls(load.retirements.remembered, time, waited)
  }

  // Of the others, the first has the highest old bandwidth.
  next = @kept.get(count) else return waited
  prove load.leaves_room(next.old_bandwidth.share(), next.last_deadline)
  prove every time: Micros {
    if time >= waited { old_share_at(@kept, time) <= next.old_bandwidth.share() }
  }

  prove every time: Micros {
    if time >= next.last_deadline { load.leaves_room(next.old_bandwidth.share(), time) }
  } by {
    retired.held_only_falls(load.retirements.remembered, next.last_deadline, time)
  }

  max(waited, load.earliest_fit(next.old_bandwidth))
}
