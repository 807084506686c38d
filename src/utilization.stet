// The arithmetic of exact sums of tasks' utilizations, which are fractions of long numbers.
part proofs/fractions

import big { Integer }
import ./periodic { Task }
import ./proofs/shares { whole }
import ./units { Bandwidth, Period }

// It takes big integers, since seven periods of about a second can outgrow 128 bits. It's never
// reduced, which keeps each step linear in its size: at most 8 bytes a task, above and below.
pub type Utilization { pub readonly numerator: Integer, pub readonly denominator: Integer }

pub spec fn Utilization.share(self) -> Int {
  opaque

  if @denominator.value() >= 1 { @numerator.value() * whole() / @denominator.value() } else { 0 }
}

// Whether `share` has rounded nothing, which is so for any sum of tasks.
pub spec fn Utilization.is_exact(self) -> Bool {
  opaque

  @numerator.value() >= 0
    and @denominator.value() >= 1
    and @numerator.value() * whole() == @share() * @denominator.value()
}

spec fn Utilization.is_at_most(self, other: Utilization) -> Bool {
  @denominator.value() >= 1
    and other.denominator.value() >= 1
    and @numerator.value() * other.denominator.value()
      <= other.numerator.value() * @denominator.value()
}

spec fn fit_together(first: Utilization, second: Utilization, bandwidth: Bandwidth) -> Bool {
  opaque

  (a, b) = (first.numerator.value(), first.denominator.value())
  (c, d) = (second.numerator.value(), second.denominator.value())
  (a * d + c * b) * bandwidth.denominator + bandwidth.numerator * b * d
    <= b * d * bandwidth.denominator
}

pub fn Utilization.zero() -> Utilization {
  claim result.numerator.value() == 0 and result.denominator.value() == 1
  claim result.is_exact() and result.share() == 0

  Utilization { numerator: Integer.from_int(0), denominator: Integer.from_int(1) }
}

pub fn Utilization.plus(self, task: Task) -> Utilization {
  claim result.numerator.value()
    == @numerator.value() * task.period + task.cost * @denominator.value()
  claim result.denominator.value() == @denominator.value() * task.period
  claim if @is_exact() {
    result.is_exact() and result.share() == @share() + task.share()
  } by {
    fractions_add(
      @numerator.value(),
      @denominator.value(),
      @share(),
      task.cost,
      task.period,
      task.share(),
      whole(),
    )
    result.has_share(@share() + task.share())
  }

  Utilization {
    numerator: @numerator.mul_int(task.period).add(@denominator.mul_int(task.cost)),
    denominator: @denominator.mul_int(task.period),
  }
}

pub fn Utilization.minus(self, task: Task) -> Utilization {
  claim if @is_exact() and @share() >= task.share() {
    result.is_exact() and result.share() == @share() - task.share()
  } by {
    fractions_add(
      @numerator.value(),
      @denominator.value(),
      @share(),
      -task.cost,
      task.period,
      -task.share(),
      whole(),
    )
    result.has_share(@share() - task.share())
  }

  Utilization {
    numerator: @numerator.mul_int(task.period).sub(@denominator.mul_int(task.cost)),
    denominator: @denominator.mul_int(task.period),
  }
}

// Takes out a task that `plus` added. Both divisions are then exact, so the numbers shrink again,
// where `minus` would lengthen them.
pub fn Utilization.undo_plus(self, task: Task) -> Utilization {
  denominator = divide(@denominator, task.period)
  numerator = divide(@numerator.sub(denominator.mul_int(task.cost)), task.period)
  Utilization { numerator, denominator }
}

fn divide(number: Integer, period: Period) -> Integer {
  claim result.value() * period <= number.value() < (result.value() + 1) * period

  division = number.div_rem_floor(Integer.from_int(period)) else panic("a period isn't 0")
  take division.quotient
}

// This is rounded up.
pub fn Utilization.millionths(self) -> Int {
  quotient = @numerator.mul_int(1_000_000).div_rounded(@denominator, :ceiling)
  quotient?.to_int() else panic("the tasks' utilization is at most one")
}

pub fn Utilization.fits_beside(self, bandwidth: Bandwidth) -> Bool {
  rest = bandwidth.denominator - bandwidth.numerator
  @numerator.mul_int(bandwidth.denominator).compare(@denominator.mul_int(rest)) <= 0
}

// Whether this and the bandwidth, if there is one, add up to at most one.
pub fn Utilization.leaves_room_for(self, bandwidth: Bandwidth?) -> Bool {
  proved require @is_exact()
  claim result == (@share() + (bandwidth?.share() else 0) <= whole())

  proof fractions_fit(
    @numerator.value(),
    @denominator.value(),
    @share(),
    bandwidth?.numerator else 0,
    bandwidth?.denominator else 1,
    bandwidth?.share() else 0,
    whole(),
  )
  if bandwidth is some(share) { @fits_beside(share) } else { @numerator.compare(@denominator) <= 0 }
}

// Whether this, `other` and `bandwidth` add up to at most one.
pub fn Utilization.fits_with(self, other: Utilization, bandwidth: Bandwidth) -> Bool {
  proved require @is_exact(), other.is_exact()
  claim result == (@share() + other.share() + bandwidth.share() <= whole())

  // Multiplying two long numbers takes milliseconds, and only a near tie needs all their bits.
  (low, high) = @bounds()
  (other_low, other_high) = other.bounds()
  proof fit_as_shares(self, other, bandwidth)
  proof smaller_fits(self, high, other_high, bandwidth)
  proof smaller_fits(other, other_high, self, bandwidth)
  proof smaller_fits(low, self, other, bandwidth)
  proof smaller_fits(other_low, other, low, bandwidth)
  if high.fits_exactly_with(other_high, bandwidth) { return true }
  low.fits_exactly_with(other_low, bandwidth) and @fits_exactly_with(other, bandwidth)
}

// Two fractions of about 256 bits or less, which this one lies between.
fn Utilization.bounds(self) -> (Utilization, Utilization) {
  proved require @is_exact()
  claim result.0.is_at_most(self) and @is_at_most(result.1)

  shift = max(@denominator.magnitude.bit_length() - 256, 0)
  (numerator, denominator) = (@numerator.shr(shift), @denominator.shr(shift))
  proof big.power_of_two_is_monotonic(shift, @denominator.magnitude.bit_length() - 1)
  proof cutting_gives_bounds(
    @numerator.value(),
    @denominator.value(),
    numerator.value(),
    denominator.value(),
    big.power(2, shift),
  )
  low = Utilization { numerator, denominator: denominator.add_int(1) }
  (low, Utilization { numerator: numerator.add_int(1), denominator })
}

fn Utilization.fits_exactly_with(self, other: Utilization, bandwidth: Bandwidth) -> Bool {
  claim result == fit_together(self, other, bandwidth)

  rest = bandwidth.denominator - bandwidth.numerator
  room = other.denominator.mul_int(rest).sub(other.numerator.mul_int(bandwidth.denominator))
  scale = other.denominator.mul_int(bandwidth.denominator)
  @numerator.mul(scale).compare(@denominator.mul(room)) <= 0
}
