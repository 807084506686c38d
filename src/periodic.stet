// The periodic tasks, and the set of those that are registered.
part proofs/sums

import bytes { Bytes }
import ./client { Client }
import ./proofs/shares { parts, whole }
import ./units { Bandwidth, Micros, Period, TaskName }
import ./utilization { Utilization, fractions_add, fractions_fit }

pub data Task {
  name: TaskName,
  cost: Micros,
  period: Period,
  start: Micros,          // Its first period mustn't begin before this.
  owner: Client? = none,  // Who registered it, unless that was before owners were recorded.
}

pub Task is Bytes

pub spec fn Task.share(self) -> Int { parts(@cost, @period) }

pub spec fn total_share(tasks: [Task]) -> Int { tasks.sum(task => task.share()) }

pub fn Task.uses_more_than(self, other: Task) -> Bool {
  claim result == (@share() > other.share())

  i128(@cost) * other.period > i128(other.cost) * @period
}

// These two are the sum of each task's cost / period, as a fraction that isn't reduced.
pub spec fn sum_denominator(tasks: [Task]) -> Int {
  claim result >= 1

  last = tasks.last() else return 1
  sum_denominator(tasks[..tasks.size - 1]) * last.period
}

pub spec fn sum_numerator(tasks: [Task]) -> Int {
  claim result >= 0

  last = tasks.last() else return 0
  others = tasks[..tasks.size - 1]
  sum_numerator(others) * last.period + last.cost * sum_denominator(others)
}

// Whether the tasks' utilizations and `bandwidth` add up to at most one.
pub spec fn fit_beside(tasks: [Task], bandwidth: Bandwidth) -> Bool {
  opaque

  claim result == (total_share(tasks) + bandwidth.share() <= whole()) by {
    sum_is_total_share(tasks)
    fractions_fit(
      sum_numerator(tasks),
      sum_denominator(tasks),
      total_share(tasks),
      bandwidth.numerator,
      bandwidth.denominator,
      bandwidth.share(),
      whole(),
    )
  }

  sum_numerator(tasks) * bandwidth.denominator + bandwidth.numerator * sum_denominator(tasks)
    <= sum_denominator(tasks) * bandwidth.denominator
}

pub type TaskSet { pub readonly tasks: List<Task>, pub readonly total: Utilization }
  claim @total.numerator.value() == sum_numerator(@tasks)
  claim @total.denominator.value() == sum_denominator(@tasks)

pub fn TaskSet.new() -> TaskSet {
  claim result.tasks == []

  TaskSet { tasks: [], total: Utilization.zero() }
}

pub fn TaskSet.fits_beside(self, bandwidth: Bandwidth) -> Bool {
  claim result == fit_beside(@tasks, bandwidth)

  @total.fits_beside(bandwidth)
}

fn TaskSet.total_without(self, at: Int) -> Utilization {
  require 0 <= at < @tasks.size
  claim result.numerator.value() == sum_numerator(@tasks.without(at))
  claim result.denominator.value() == sum_denominator(@tasks.without(at))

  proof sum_splits(@tasks, at)
  total = @total.undo_plus(@tasks[at])
  prove total.denominator.value() == sum_denominator(@tasks.without(at))
  total
}

// Whether `task` would fit beside `bandwidth` and the others, in place of the one at `at`.
pub fn TaskSet.has_room_instead(self, at: Int, task: Task, bandwidth: Bandwidth) -> Bool {
  require 0 <= at < @tasks.size
  claim result == fit_beside(@tasks.without(at) + [task], bandwidth)

  @total_without(at).plus(task).fits_beside(bandwidth)
}

// The total utilization in millionths, rounded up. It's only for display.
pub fn TaskSet.millionths(self) -> Int {
  claim (result - 1) * sum_denominator(@tasks)
    < 1_000_000 * sum_numerator(@tasks)
    <= result * sum_denominator(@tasks)

  @total.millionths()
}

// Adds the task and returns true, unless it wouldn't fit beside the others and `bandwidth`.
pub fn TaskSet.add_if_fits(edit self, task: Task, bandwidth: Bandwidth) -> Bool {
  claim result == fit_beside(old @tasks + [task], bandwidth)
  claim if result { @tasks == old @tasks + [task] } else { identical(self, old self) }

  total = @total.plus(task)
  if not total.fits_beside(bandwidth) { return false }
  @tasks.push(task)
  @total = total
  true
}

pub fn TaskSet.remove(edit self, at: Int) -> Task {
  require 0 <= at < @tasks.size
  claim result == (old @tasks)[at] and @tasks == (old @tasks).without(at)

  @total = @total_without(at)
  @tasks.remove(at)
}

pub fn TaskSet.set_owner(edit self, at: Int, owner: Client?) {
  require 0 <= at < @tasks.size
  claim @tasks == with_owner(old @tasks, at, owner)
  claim sum_numerator(@tasks) == sum_numerator(old @tasks)
  claim sum_denominator(@tasks) == sum_denominator(old @tasks)

  proof sum_ignores_owner(@tasks, at, owner)
  @tasks[at].owner = owner
}

pub spec fn with_owner(tasks: [Task], at: Int, owner: Client?) -> [Task] {
  require 0 <= at < tasks.size

  tasks.with_item_at(at, Task { ..tasks[at], owner })
}
