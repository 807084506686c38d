// The quantities that requests are made of.
import bytes { Bytes }
import ./proofs/shares

// A time or a length of time, in microseconds. The clients choose when time 0 is.
pub type Micros = Int where it >= 0
pub type Period = Int where it >= 1

// How far one job may move the last deadline.
pub type MaxAdvance = Int where it >= 1

pub const leap_year = 366 * 86_400 * 1_000_000

const name_characters = ascii_set_where(c => c.is_letter() or c.is_digit() or c is '-' | '_' | '.')

pub type TaskName = Text where 1 <= it.size <= 64 and it.skip(0, name_characters) == it.size

// A share of the processor, above zero and at most one.
pub data Bandwidth { numerator: Int, denominator: Int } where 1 <= numerator <= denominator

pub Bandwidth is Bytes

pub const whole_processor = Bandwidth { numerator: 1, denominator: 1 }

pub spec fn Bandwidth.share(self) -> Int { shares.parts(@numerator, @denominator) }

pub fn Bandwidth.is_less_than(self, other: Bandwidth) -> Bool {
  claim result == (@numerator * other.denominator < other.numerator * @denominator)
  claim result == (@share() < other.share())

  i128(@numerator) * other.denominator < i128(other.numerator) * @denominator
}

pub fn parse_micros(text: [u8]) -> Micros? { Micros.of(try text.parse_digits(10)) }

pub fn parse_period(text: [u8]) -> Period? { Period.of(try text.parse_digits(10)) }

// Reads a fraction such as "1/5".
pub fn parse_bandwidth(text: [u8]) -> Bandwidth? {
  (above, below) = text.cut('/')
  numerator = try above.parse_digits(10)
  denominator = try (try below).parse_digits(10)
  if 1 <= numerator <= denominator { Bandwidth { numerator, denominator } } else { none }
}
