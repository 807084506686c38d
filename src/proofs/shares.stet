// Lets claims add up shares of the processor as whole numbers, with nothing rounded. The processor
// is cut into (2^63 - 1)! parts, which every period and every denominator divides. It's only for
// proofs.
import /src/units { Micros, Period }

// The whole processor, in parts.
pub spec fn whole() -> Int {
  opaque

  claim result >= 1

  factorial(Int.max_value())
}

// Exactly `numerator / denominator` of the processor, in parts.
pub spec fn parts(numerator: Micros, denominator: Period) -> Int {
  opaque

  claim result * denominator == numerator * whole() by {
    divides_factorial(denominator, Int.max_value())
  }

  claim result >= 0

  numerator * (whole() / denominator)
}

// This lets a claim range over all times, even those that Micros can't hold.
pub spec data Instant { time: Int }

spec fn factorial(n: Int) -> Int {
  opaque

  claim result >= 1

  if n <= 1 { 1 } else { n * factorial(n - 1) }
}

proof fn divides_factorial(divisor: Int, n: Int) {
  require 1 <= divisor <= n
  claim factorial(n) % divisor == 0
  decreases n

  if divisor < n { divides_factorial(divisor, n - 1) }
}
