// The periodic tasks, and their exact total utilization.
part proofs/sums

import big { Integer }
import bytes { Bytes }
import ./client { Client }
import ./proofs/shares { parts, whole }
import ./units { Bandwidth, Micros, Period, TaskName }

pub data Task {
  name: TaskName,
  cost: Micros,
  period: Period,
  start: Micros,          // Its first period mustn't begin before this.
  owner: Client? = none,  // Who registered it, unless that was before owners were recorded.
}

pub Task is Bytes

pub spec fn Task.share(self) -> Int { parts(@cost, @period) }

pub spec fn total_share(tasks: [Task]) -> Int { tasks.sum(task => task.share()) }

pub fn Task.uses_more_than(self, other: Task) -> Bool {
  claim result == (@share() > other.share())

  i128(@cost) * other.period > i128(other.cost) * @period
}

// These two are the sum of each task's cost / period, as a fraction that isn't reduced.
pub spec fn sum_denominator(tasks: [Task]) -> Int {
  claim result >= 1

  last = tasks.last() else return 1
  sum_denominator(tasks[..tasks.size - 1]) * last.period
}

pub spec fn sum_numerator(tasks: [Task]) -> Int {
  claim result >= 0

  last = tasks.last() else return 0
  others = tasks[..tasks.size - 1]
  sum_numerator(others) * last.period + last.cost * sum_denominator(others)
}

// Whether the tasks' utilizations and `bandwidth` add up to at most one.
pub spec fn fit_beside(tasks: [Task], bandwidth: Bandwidth) -> Bool {
  opaque

  claim result == (total_share(tasks) + bandwidth.share() <= whole()) by {
    sum_is_total_share(tasks)
    fractions_fit(
      sum_numerator(tasks),
      sum_denominator(tasks),
      total_share(tasks),
      bandwidth.numerator,
      bandwidth.denominator,
      bandwidth.share(),
      whole(),
    )
  }

  sum_numerator(tasks) * bandwidth.denominator + bandwidth.numerator * sum_denominator(tasks)
    <= sum_denominator(tasks) * bandwidth.denominator
}

// It takes big integers, since seven periods of about a second can outgrow 128 bits. It's never
// reduced, which keeps each step linear in its size: at most 8 bytes a task, above and below.
pub type Utilization { numerator: Integer, denominator: Integer }

pub spec fn Utilization.share(self) -> Int {
  opaque

  if @denominator.value() >= 1 { @numerator.value() * whole() / @denominator.value() } else { 0 }
}

// Whether `share` has rounded nothing, which is so for any sum of tasks.
pub spec fn Utilization.is_exact(self) -> Bool {
  opaque

  @numerator.value() >= 0
    and @denominator.value() >= 1
    and @numerator.value() * whole() == @share() * @denominator.value()
}

spec fn Utilization.is_sum_of(self, tasks: [Task]) -> Bool {
  @numerator.value() == sum_numerator(tasks) and @denominator.value() == sum_denominator(tasks)
}

spec fn Utilization.is_at_most(self, other: Utilization) -> Bool {
  @denominator.value() >= 1
    and other.denominator.value() >= 1
    and @numerator.value() * other.denominator.value()
      <= other.numerator.value() * @denominator.value()
}

spec fn fit_together(first: Utilization, second: Utilization, bandwidth: Bandwidth) -> Bool {
  opaque

  (a, b) = (first.numerator.value(), first.denominator.value())
  (c, d) = (second.numerator.value(), second.denominator.value())
  (a * d + c * b) * bandwidth.denominator + bandwidth.numerator * b * d
    <= b * d * bandwidth.denominator
}

pub fn Utilization.zero() -> Utilization {
  claim result.is_sum_of([]) and result.is_exact() and result.share() == 0

  Utilization { numerator: Integer.from_int(0), denominator: Integer.from_int(1) }
}

pub fn Utilization.plus(self, task: Task) -> Utilization {
  claim result.numerator.value()
    == @numerator.value() * task.period + task.cost * @denominator.value()
  claim result.denominator.value() == @denominator.value() * task.period
  claim if @is_exact() {
    result.is_exact() and result.share() == @share() + task.share()
  } by {
    fractions_add(
      @numerator.value(),
      @denominator.value(),
      @share(),
      task.cost,
      task.period,
      task.share(),
      whole(),
    )
    result.has_share(@share() + task.share())
  }

  Utilization {
    numerator: @numerator.mul_int(task.period).add(@denominator.mul_int(task.cost)),
    denominator: @denominator.mul_int(task.period),
  }
}

pub fn Utilization.minus(self, task: Task) -> Utilization {
  claim if @is_exact() and @share() >= task.share() {
    result.is_exact() and result.share() == @share() - task.share()
  } by {
    fractions_add(
      @numerator.value(),
      @denominator.value(),
      @share(),
      -task.cost,
      task.period,
      -task.share(),
      whole(),
    )
    result.has_share(@share() - task.share())
  }

  Utilization {
    numerator: @numerator.mul_int(task.period).sub(@denominator.mul_int(task.cost)),
    denominator: @denominator.mul_int(task.period),
  }
}

fn divide(number: Integer, period: Period) -> Integer {
  claim result.value() * period <= number.value() < (result.value() + 1) * period

  division = number.div_rem_floor(Integer.from_int(period)) else panic("a period isn't 0")
  take division.quotient
}

fn Utilization.fits_beside(self, bandwidth: Bandwidth) -> Bool {
  rest = bandwidth.denominator - bandwidth.numerator
  @numerator.mul_int(bandwidth.denominator).compare(@denominator.mul_int(rest)) <= 0
}

// Whether this and the bandwidth, if there is one, add up to at most one.
pub fn Utilization.leaves_room_for(self, bandwidth: Bandwidth?) -> Bool {
  proved require @is_exact()
  claim result == (@share() + (bandwidth?.share() else 0) <= whole())

  proof fractions_fit(
    @numerator.value(),
    @denominator.value(),
    @share(),
    bandwidth?.numerator else 0,
    bandwidth?.denominator else 1,
    bandwidth?.share() else 0,
    whole(),
  )
  if bandwidth is some(share) { @fits_beside(share) } else { @numerator.compare(@denominator) <= 0 }
}

// Whether this, `other` and `bandwidth` add up to at most one.
pub fn Utilization.fits_with(self, other: Utilization, bandwidth: Bandwidth) -> Bool {
  proved require @is_exact(), other.is_exact()
  claim result == (@share() + other.share() + bandwidth.share() <= whole())

  // Multiplying two long numbers takes milliseconds, and only a near tie needs all their bits.
  (low, high) = @bounds()
  (other_low, other_high) = other.bounds()
  proof fit_as_shares(self, other, bandwidth)
  proof smaller_fits(self, high, other_high, bandwidth)
  proof smaller_fits(other, other_high, self, bandwidth)
  proof smaller_fits(low, self, other, bandwidth)
  proof smaller_fits(other_low, other, low, bandwidth)
  if high.fits_exactly_with(other_high, bandwidth) { return true }
  low.fits_exactly_with(other_low, bandwidth) and @fits_exactly_with(other, bandwidth)
}

// Two fractions of about 256 bits or less, which this one lies between.
fn Utilization.bounds(self) -> (Utilization, Utilization) {
  proved require @is_exact()
  claim result.0.is_at_most(self) and @is_at_most(result.1)

  shift = max(@denominator.magnitude.bit_length() - 256, 0)
  (numerator, denominator) = (@numerator.shr(shift), @denominator.shr(shift))
  proof big.power_of_two_is_monotonic(shift, @denominator.magnitude.bit_length() - 1)
  proof cutting_gives_bounds(
    @numerator.value(),
    @denominator.value(),
    numerator.value(),
    denominator.value(),
    big.power(2, shift),
  )
  low = Utilization { numerator, denominator: denominator.add_int(1) }
  (low, Utilization { numerator: numerator.add_int(1), denominator })
}

fn Utilization.fits_exactly_with(self, other: Utilization, bandwidth: Bandwidth) -> Bool {
  claim result == fit_together(self, other, bandwidth)

  rest = bandwidth.denominator - bandwidth.numerator
  room = other.denominator.mul_int(rest).sub(other.numerator.mul_int(bandwidth.denominator))
  scale = other.denominator.mul_int(bandwidth.denominator)
  @numerator.mul(scale).compare(@denominator.mul(room)) <= 0
}

pub type TaskSet { pub readonly tasks: List<Task>, pub readonly total: Utilization }
  claim @total.numerator.value() == sum_numerator(@tasks)
  claim @total.denominator.value() == sum_denominator(@tasks)

pub fn TaskSet.new() -> TaskSet {
  claim result.tasks == []

  TaskSet { tasks: [], total: Utilization.zero() }
}

pub fn TaskSet.fits_beside(self, bandwidth: Bandwidth) -> Bool {
  claim result == fit_beside(@tasks, bandwidth)

  @total.fits_beside(bandwidth)
}

// Both divisions are exact, so the numbers shrink again, and nothing has to be added up afresh.
fn TaskSet.total_without(self, at: Int) -> Utilization {
  require 0 <= at < @tasks.size
  claim result.is_sum_of(@tasks.without(at))

  task = @tasks[at]
  proof sum_splits(@tasks, at)
  denominator = divide(@total.denominator, task.period)
  prove denominator.value() == sum_denominator(@tasks.without(at))
  numerator = divide(@total.numerator.sub(denominator.mul_int(task.cost)), task.period)
  Utilization { numerator, denominator }
}

// Whether `task` would fit beside `bandwidth` and the others, in place of the one at `at`.
pub fn TaskSet.has_room_instead(self, at: Int, task: Task, bandwidth: Bandwidth) -> Bool {
  require 0 <= at < @tasks.size
  claim result == fit_beside(@tasks.without(at) + [task], bandwidth)

  @total_without(at).plus(task).fits_beside(bandwidth)
}

// The total utilization in millionths, rounded up. It's only for display.
pub fn TaskSet.millionths(self) -> Int {
  claim (result - 1) * sum_denominator(@tasks)
    < 1_000_000 * sum_numerator(@tasks)
    <= result * sum_denominator(@tasks)

  quotient = @total.numerator.mul_int(1_000_000).div_rounded(@total.denominator, :ceiling)
  quotient?.to_int() else panic("the tasks' utilization is at most one")
}

// Adds the task and returns true, unless it wouldn't fit beside the others and `bandwidth`.
pub fn TaskSet.add_if_fits(edit self, task: Task, bandwidth: Bandwidth) -> Bool {
  claim result == fit_beside(old @tasks + [task], bandwidth)
  claim if result { @tasks == old @tasks + [task] } else { identical(self, old self) }

  total = @total.plus(task)
  if not total.fits_beside(bandwidth) { return false }
  @tasks.push(task)
  @total = total
  true
}

pub fn TaskSet.remove(edit self, at: Int) -> Task {
  require 0 <= at < @tasks.size
  claim result == (old @tasks)[at] and @tasks == (old @tasks).without(at)

  @total = @total_without(at)
  @tasks.remove(at)
}

pub fn TaskSet.set_owner(edit self, at: Int, owner: Client?) {
  require 0 <= at < @tasks.size
  claim @tasks == with_owner(old @tasks, at, owner)
  claim sum_numerator(@tasks) == sum_numerator(old @tasks)
  claim sum_denominator(@tasks) == sum_denominator(old @tasks)

  proof sum_ignores_owner(@tasks, at, owner)
  @tasks[at].owner = owner
}

pub spec fn with_owner(tasks: [Task], at: Int, owner: Client?) -> [Task] {
  require 0 <= at < tasks.size

  tasks.with_item_at(at, Task { ..tasks[at], owner })
}

pub proof fn sum_ignores_owner(tasks: [Task], at: Int, owner: Client?) {
  require 0 <= at < tasks.size
  claim sum_numerator(with_owner(tasks, at, owner)) == sum_numerator(tasks)
  claim sum_denominator(with_owner(tasks, at, owner)) == sum_denominator(tasks)

  last = tasks.size - 1
  if at < last { sum_ignores_owner(tasks[..last], at, owner) }
}

pub proof fn TaskSet.total_is_exact(self) {
  claim @total.is_exact() and @total.share() == total_share(@tasks)

  sum_is_total_share(@tasks)
}

// The total depends on nothing but the tasks.
pub proof fn TaskSet.equals_by_tasks(self, other: TaskSet) {
  claim (self == other) == (@tasks == other.tasks)

  @total.numerator.equals_by_value(other.total.numerator)
  @total.denominator.equals_by_value(other.total.denominator)
}

// Tasks that fit still do without the later ones.
pub proof fn prefix_fits(tasks: [Task], count: Int, bandwidth: Bandwidth) {
  require fit_beside(tasks, bandwidth), 0 <= count <= tasks.size
  claim fit_beside(tasks[..count], bandwidth)

  if count < tasks.size { prefix_fits(tasks[..tasks.size - 1], count, bandwidth) }
}
