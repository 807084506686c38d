// The tasks that have been retired, which hold their shares until their ends.
part proofs/held

import bytes { Bytes }
import ./periodic { Task }
import ./proofs/shares { whole }
import ./units { Micros, TaskName }

// This bounds the time that it takes to work out the load.
const max_remembered = 1_000

pub data Retired {
  task: Task,
  end: Micros,  // All of the task's periods are over by this.
  // Nothing new is put before the forgotten end. So if a correction gives up time before that, the
  // share stays free until this, and another correction can take it back.
  free_until: Micros = 0,
}

pub Retired is Bytes

// The shares of the tasks whose ends are after `time`.
pub spec fn held_at(tasks: [Retired], time: Int) -> Int {
  claim result >= 0

  tasks.sum(retired => if retired.end > time { retired.task.share() } else { 0 })
}

pub type Retirements {
  // By end, and then in order of retirement or correction.
  pub readonly remembered: List<Retired> = [],
  // The latest end of a task that was forgotten, or 0. The load before it isn't known.
  pub readonly forgotten_end: Micros = 0,
}
  claim @remembered.size <= max_remembered
  claim every j in 0..@remembered.size {
    every i in 0..j { @remembered[i].end <= @remembered[j].end }
  }

pub fn Retirements.new(forgotten_end: Micros = 0) -> Retirements { Retirements { forgotten_end } }

// Whether `share` fits beside the tasks that are still held at `time`.
pub spec fn Retirements.leave_room(self, share: Int, time: Int) -> Bool {
  time >= @forgotten_end and held_at(@remembered, time) + share <= whole()
}

// Whether these are the earlier ones and `latest`, less the first of them if that's one too many.
pub spec fn Retirements.follows(self, earlier: Retirements, latest: Retired) -> Bool {
  opaque

  at = earlier.remembered.count(retired => retired.end <= latest.end)
  all = earlier.remembered[..at] + [latest] + earlier.remembered[at..]
  if all.size <= max_remembered {
    @remembered == all and @forgotten_end == earlier.forgotten_end
  } else {
    @remembered == all[1..] and @forgotten_end == max(earlier.forgotten_end, all[0].end)
  }
}

pub fn Retirements.add(edit self, retired: Retired) {
  claim @follows(old self, retired)

  // Those that were remembered are all remembered again when a snapshot is loaded.
  claim if (old @remembered).size < max_remembered
      and (old @remembered).all(other => other.end <= retired.end) {
    @remembered == old @remembered + [retired] and @forgotten_end == old @forgotten_end
  }

  @remembered.insert(@count_ended(retired.end), retired)
  if @remembered.size > max_remembered {
    @forgotten_end = max(@forgotten_end, @remembered.remove(0).end)
  }
}

// Where the last remembered task with that name and end is.
pub fn Retirements.find(self, name: TaskName, end: Micros) -> Size? {
  @remembered.find_last_where(retired => retired.task.name == name and retired.end == end)
}

pub spec fn Retirements.corrected(self, at: Int, end: Micros) -> Retired {
  require 0 <= at < @remembered.size

  known = @remembered[at]
  Retired { ..known, end, free_until: min(max(known.end, known.free_until), @forgotten_end) }
}

// Whether these are the earlier ones, with the one at `at` moved to after all that end by `end`.
pub spec fn Retirements.corrects(self, earlier: Retirements, at: Int, end: Micros) -> Bool {
  opaque

  require 0 <= at < earlier.remembered.size

  others = earlier.remembered.without(at)
  place = others.count(retired => retired.end <= end)
  @remembered == others[..place] + [earlier.corrected(at, end)] + others[place..]
    and @forgotten_end == earlier.forgotten_end
}

pub fn Retirements.correct(edit self, at: Int, end: Micros) {
  require 0 <= at < @remembered.size
  claim @corrects(old self, at, end)

  known = @remembered.remove(at)
  free_until = min(max(known.end, known.free_until), @forgotten_end)
  @remembered.insert(@count_ended(end), Retired { ..known, end, free_until })
}

// How many of the remembered tasks have ended by `time`.
pub fn Retirements.count_ended(self, time: Micros) -> Size {
  claim result == @remembered.count(retired => retired.end <= time)
  claim result <= @remembered.size
    and every i in 0..@remembered.size { (i < result) == (@remembered[i].end <= time) }

  @remembered.partition_point(retired => retired.end <= time)
}

// The latest end of any task that was retired, or 0.
pub fn Retirements.latest_end(self) -> Micros {
  claim result >= @forgotten_end and held_at(@remembered, result) == 0

  max(@forgotten_end, @remembered.last()?.end else 0)
}
