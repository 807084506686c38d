// The total bandwidth server's rule for a job's deadline.
import ./units { Bandwidth, Micros }

// Whether `bandwidth` of a window that lasts `length` is enough to do `cost` of work.
pub spec fn supplies(bandwidth: Bandwidth, length: Int, cost: Int) -> Bool {
  length * bandwidth.numerator >= cost * bandwidth.denominator
}

// Whether `deadline` is `start + cost / bandwidth`, rounded up: it leaves time for the work, and a
// microsecond less wouldn't.
pub spec fn is_exact(deadline: Int, start: Int, cost: Int, bandwidth: Bandwidth) -> Bool {
  supplies(bandwidth, deadline - start, cost)
    and not supplies(bandwidth, deadline - start - 1, cost)
}

// Returns none if the deadline would be later than the last time that Micros can hold.
pub fn after(start: Micros, cost: Micros, bandwidth: Bandwidth) -> Micros? {
  claim if result is some(deadline) { is_exact(deadline, start, cost, bandwidth) }
  claim (result is not none) == supplies(bandwidth, Int.max_value() - start, cost)

  // A job is never due before it could finish with the whole processor to itself.
  claim if result is some(deadline) { deadline >= start + cost }

  scaled_cost = i128(cost) * bandwidth.denominator
  deadline = start + (scaled_cost + bandwidth.numerator - 1) / bandwidth.numerator
  if deadline > Int.max_value() { return none }
  Int(deadline)
}
