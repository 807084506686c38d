// The tasks that have been retired, which hold their shares until their ends.
import bytes { Bytes }
import ./periodic { Task }
import ./units { Micros }

// This bounds the time that it takes to work out the load.
const max_remembered = 1_000

// All of the task's periods are over by `end`.
pub data Retired { task: Task, end: Micros }

pub Retired is Bytes

pub type Retirements {
  // By end, and then in order of retirement.
  pub readonly remembered: List<Retired> = [],
  // The latest end of a task that was forgotten, or 0. The load before it isn't known.
  pub readonly forgotten_end: Micros = 0,
}
  claim @remembered.size <= max_remembered
  claim every j in 0..@remembered.size {
    every i in 0..j { @remembered[i].end <= @remembered[j].end }
  }

pub fn Retirements.new(forgotten_end: Micros = 0) -> Retirements { Retirements { forgotten_end } }

pub fn Retirements.add(edit self, retired: Retired) {
  @remembered.insert(@count_ended(retired.end), retired)
  if @remembered.size > max_remembered {
    @forgotten_end = max(@forgotten_end, @remembered.remove(0).end)
  }
}

// How many of the remembered tasks have ended by `time`.
pub fn Retirements.count_ended(self, time: Micros) -> Size {
  @remembered.partition_point(retired => retired.end <= time)
}

// The latest end of any task that was retired, or 0.
pub fn Retirements.latest_end(self) -> Micros {
  max(@forgotten_end, @remembered.last()?.end else 0)
}
