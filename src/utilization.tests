const tenth = Bandwidth { numerator: 1, denominator: 10 }

test "two long sums that tie exactly fit together, and don't with the least more" {
  var half = Utilization.zero()
  for n in 1..=45 {
    half = half.plus(Task { name: "task", cost: n << 40, period: (100 * n) << 40, start: 0 })
  }

  expect half.fits_with(half, tenth)
  more = half.plus(Task { name: "task", cost: 1, period: Int.max_value(), start: 0 })
  expect not half.fits_with(more, tenth) and not more.fits_with(half, tenth)
}
