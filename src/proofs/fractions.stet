// Lemmas about adding and comparing fractions. The server doesn't call this.
part of utilization

// Here and below, `a / b` is `x / scale` and `c / d` is `y / scale`.
pub proof fn fractions_add(a: Int, b: Int, x: Int, c: Int, d: Int, y: Int, scale: Int) {
  require a * scale == x * b, c * scale == y * d
  claim (a * d + c * b) * scale == (x + y) * (b * d)
}

pub proof fn fractions_fit(a: Int, b: Int, x: Int, c: Int, d: Int, y: Int, scale: Int) {
  require a * scale == x * b, c * scale == y * d, b >= 1, d >= 1, scale >= 1
  claim (a * d + c * b <= b * d) == (x + y <= scale)
}

proof fn Utilization.has_share(self, share: Int) {
  require @numerator.value() >= 0, @denominator.value() >= 1
  require @numerator.value() * whole() == share * @denominator.value()
  claim @is_exact() and @share() == share
}

// Making a fraction smaller never stops it from fitting.
proof fn smaller_fits(
  small: Utilization,
  large: Utilization,
  other: Utilization,
  bandwidth: Bandwidth,
) {
  require small.is_at_most(large), other.denominator.value() >= 1
  claim if fit_together(large, other, bandwidth) { fit_together(small, other, bandwidth) }
  claim if fit_together(other, large, bandwidth) { fit_together(other, small, bandwidth) }

  spec (c, d) = (other.numerator.value(), other.denominator.value())
  spec scale = d * bandwidth.denominator
  prove scale >= 1
}

proof fn fit_as_shares(first: Utilization, second: Utilization, bandwidth: Bandwidth) {
  require first.is_exact(), second.is_exact()
  claim fit_together(first, second, bandwidth)
    == (first.share() + second.share() + bandwidth.share() <= whole())

  spec (a, b) = (first.numerator.value(), first.denominator.value())
  spec (c, d) = (second.numerator.value(), second.denominator.value())
  fractions_fit(
    a * d + c * b,
    b * d,
    first.share() + second.share(),
    bandwidth.numerator,
    bandwidth.denominator,
    bandwidth.share(),
    whole(),
  )
}

// `c` and `d` are `a` and `b` divided by `unit`, rounded down.
proof fn cutting_gives_bounds(a: Int, b: Int, c: Int, d: Int, unit: Int) {
  require c * unit <= a < (c + 1) * unit, d * unit <= b < (d + 1) * unit, a >= 0, unit <= b
  claim d >= 1 and c * b <= a * (d + 1) and a * d <= (c + 1) * b
}
