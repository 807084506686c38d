// The periodic tasks, and their exact total utilization.
import big { Integer }
import bytes { Bytes }
import ./client { Client }
import ./deadline
import ./units { Bandwidth, Micros, Period, TaskName }

pub data Task {
  name: TaskName,
  cost: Micros,
  period: Period,
  start: Micros,          // Its first period mustn't begin before this.
  owner: Client? = none,  // Who registered it, unless that was before owners were recorded.
}

pub Task is Bytes

pub fn Task.uses_more_than(self, other: Task) -> Bool {
  i128(@cost) * other.period > i128(other.cost) * @period
}

// This lets a claim range over all lists of tasks.
pub spec data TaskList { tasks: [Task] }

// These two are the sum of each task's cost / period, as a fraction that isn't reduced.
pub spec fn sum_denominator(tasks: [Task]) -> Int {
  claim result >= 1

  last = tasks.last() else return 1
  sum_denominator(tasks[..tasks.size - 1]) * last.period
}

pub spec fn sum_numerator(tasks: [Task]) -> Int {
  claim result >= 0

  last = tasks.last() else return 0
  others = tasks[..tasks.size - 1]
  sum_numerator(others) * last.period + last.cost * sum_denominator(others)
}

// Whether the tasks' utilizations and `bandwidth` add up to at most one.
pub spec fn fit_beside(tasks: [Task], bandwidth: Bandwidth) -> Bool {
  sum_numerator(tasks) * bandwidth.denominator + bandwidth.numerator * sum_denominator(tasks)
    <= sum_denominator(tasks) * bandwidth.denominator
}

// It takes big integers, since seven periods of about a second can outgrow 128 bits. It's never
// reduced, which keeps each step linear in its size: at most 8 bytes a task, above and below.
pub type Utilization { numerator: Integer, denominator: Integer }

pub fn Utilization.zero() -> Utilization {
  Utilization { numerator: Integer.from_int(0), denominator: Integer.from_int(1) }
}

pub fn Utilization.plus(self, task: Task) -> Utilization {
  Utilization {
    numerator: @numerator.mul_int(task.period).add(@denominator.mul_int(task.cost)),
    denominator: @denominator.mul_int(task.period),
  }
}

// Undoes `plus`, for a task that's in the sum. Both divisions are then exact, so the numbers shrink
// again, and nothing has to be added up afresh.
fn Utilization.minus(self, task: Task) -> Utilization {
  denominator = divide(@denominator, task.period)
  numerator = divide(@numerator.sub(denominator.mul_int(task.cost)), task.period)
  Utilization { numerator, denominator }
}

fn divide(number: Integer, period: Period) -> Integer {
  division = number.div_rem_floor(Integer.from_int(period)) else panic("a period isn't 0")
  take division.quotient
}

fn Utilization.fits_beside(self, bandwidth: Bandwidth) -> Bool {
  rest = bandwidth.denominator - bandwidth.numerator
  @numerator.mul_int(bandwidth.denominator).compare(@denominator.mul_int(rest)) <= 0
}

// Whether this, `other` and `bandwidth` add up to at most one.
pub fn Utilization.fits_with(self, other: Utilization, bandwidth: Bandwidth) -> Bool {
  // Multiplying two long numbers takes milliseconds, and only a near tie needs all their bits.
  (low, high) = @bounds()
  (other_low, other_high) = other.bounds()
  if high.fits_exactly_with(other_high, bandwidth) { return true }
  low.fits_exactly_with(other_low, bandwidth) and @fits_exactly_with(other, bandwidth)
}

// Two fractions of about 256 bits or less, which this one lies between.
fn Utilization.bounds(self) -> (Utilization, Utilization) {
  shift = max(@denominator.magnitude.bit_length() - 256, 0)
  (numerator, denominator) = (@numerator.shr(shift), @denominator.shr(shift))
  low = Utilization { numerator, denominator: denominator.add_int(1) }
  (low, Utilization { numerator: numerator.add_int(1), denominator })
}

fn Utilization.fits_exactly_with(self, other: Utilization, bandwidth: Bandwidth) -> Bool {
  rest = bandwidth.denominator - bandwidth.numerator
  room = other.denominator.mul_int(rest).sub(other.numerator.mul_int(bandwidth.denominator))
  whole = other.denominator.mul_int(bandwidth.denominator)
  @numerator.mul(whole).compare(@denominator.mul(room)) <= 0
}

pub type TaskSet { pub readonly tasks: List<Task>, pub readonly total: Utilization }
  claim @total.numerator.value() == sum_numerator(@tasks)
  claim @total.denominator.value() == sum_denominator(@tasks)

pub fn TaskSet.new() -> TaskSet {
  claim result.tasks == []

  TaskSet { tasks: [], total: Utilization.zero() }
}

pub fn TaskSet.fits_beside(self, bandwidth: Bandwidth) -> Bool {
  claim result == fit_beside(@tasks, bandwidth)

  @total.fits_beside(bandwidth)
}

// Whether `task` would fit beside `bandwidth` and the others, in place of the one at `at`.
pub fn TaskSet.has_room_instead(self, at: Int, task: Task, bandwidth: Bandwidth) -> Bool {
  require 0 <= at < @tasks.size
  claim result == fit_beside(@tasks.without(at) + [task], bandwidth)

  @total.minus(@tasks[at]).plus(task).fits_beside(bandwidth)
}

// The total utilization in millionths, rounded up. It's only for display.
pub fn TaskSet.millionths(self) -> Int {
  claim (result - 1) * sum_denominator(@tasks)
    < 1_000_000 * sum_numerator(@tasks)
    <= result * sum_denominator(@tasks)

  quotient = @total.numerator.mul_int(1_000_000).div_rounded(@total.denominator, :ceiling)
  quotient?.to_int() else panic("the tasks' utilization is at most one")
}

// Adds the task and returns true, unless it wouldn't fit beside the others and `bandwidth`.
pub fn TaskSet.add_if_fits(edit self, task: Task, bandwidth: Bandwidth) -> Bool {
  claim result == fit_beside(old @tasks + [task], bandwidth)
  claim if result { @tasks == old @tasks + [task] } else { identical(self, old self) }

  total = @total.plus(task)
  if not total.fits_beside(bandwidth) { return false }
  @tasks.push(task)
  @total = total
  true
}

pub fn TaskSet.remove(edit self, at: Int) -> Task {
  require 0 <= at < @tasks.size
  claim result == (old @tasks)[at] and @tasks == (old @tasks).without(at)

  @total = @total.minus(@tasks[at])
  @tasks.remove(at)
}

pub fn TaskSet.set_owner(edit self, at: Int, owner: Client?) {
  require 0 <= at < @tasks.size
  claim @tasks == with_owner(old @tasks, at, owner)
  claim sum_numerator(@tasks) == sum_numerator(old @tasks)
  claim sum_denominator(@tasks) == sum_denominator(old @tasks)

  proof sum_ignores_owner(@tasks, at, owner)
  @tasks[at].owner = owner
}

pub spec fn with_owner(tasks: [Task], at: Int, owner: Client?) -> [Task] {
  require 0 <= at < tasks.size

  tasks.with_item_at(at, Task { ..tasks[at], owner })
}

pub proof fn sum_ignores_owner(tasks: [Task], at: Int, owner: Client?) {
  require 0 <= at < tasks.size
  claim sum_numerator(with_owner(tasks, at, owner)) == sum_numerator(tasks)
  claim sum_denominator(with_owner(tasks, at, owner)) == sum_denominator(tasks)

  last = tasks.size - 1
  if at < last { sum_ignores_owner(tasks[..last], at, owner) }
}

// The total depends on nothing but the tasks.
pub proof fn TaskSet.equals_by_tasks(self, other: TaskSet) {
  claim (self == other) == (@tasks == other.tasks)

  @total.numerator.equals_by_value(other.total.numerator)
  @total.denominator.equals_by_value(other.total.denominator)
}

// Tasks that fit still do without the later ones.
pub proof fn prefix_fits(tasks: [Task], count: Int, bandwidth: Bandwidth) {
  require fit_beside(tasks, bandwidth), 0 <= count <= tasks.size
  claim fit_beside(tasks[..count], bandwidth)

  if count < tasks.size { prefix_fits(tasks[..tasks.size - 1], count, bandwidth) }
}

// ## Why fitting is enough

// The most work that the tasks can both release and have due within a window of this length.
pub spec fn demand(tasks: [Task], length: Micros) -> Int {
  last = tasks.last() else return 0
  demand(tasks[..tasks.size - 1], length) + length / last.period * last.cost
}

// Tasks that fit, together with jobs that stay within the bandwidth, never need more time in any
// window than it has.
pub proof fn no_window_is_overfull(
  tasks: [Task],
  bandwidth: Bandwidth,
  length: Micros,
  job_work: Micros,
) {
  require fit_beside(tasks, bandwidth), deadline.supplies(bandwidth, length, job_work)
  claim demand(tasks, length) + job_work <= length

  demand_is_within_share(tasks, length)
}

proof fn demand_is_within_share(tasks: [Task], length: Micros) {
  claim demand(tasks, length) * sum_denominator(tasks) <= length * sum_numerator(tasks)

  if tasks.size > 0 { demand_is_within_share(tasks[..tasks.size - 1], length) }
}
