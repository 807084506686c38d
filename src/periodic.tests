fn TaskSet.offer(edit self, cost: Micros, period: Period, bandwidth: Bandwidth) -> Bool {
  @add_if_fits(Task { name: "task", cost, period, start: 0 }, bandwidth)
}

const tenth = Bandwidth { numerator: 1, denominator: 10 }

test "tasks may fill the processor exactly, and no further" {
  var set = TaskSet()
  for _ in 0..9 { expect set.offer(1, 10, tenth) }
  expect not set.offer(1, Int.max_value(), tenth)
  expect set.offer(0, 1, tenth)
}

test "a task that costs more than its period never fits" {
  var set = TaskSet()
  expect not set.offer(Int.max_value(), 1, tenth)
}

// Since 1/(n (n + 1)) = 1/n - 1/(n + 1), these add up to 1/first - 1/last.
test "a sum of many unlike fractions is exact" {
  (first, last) = (3_000_000_000, 3_000_000_050)
  bandwidth = Bandwidth { numerator: first - 1, denominator: first }
  var set = TaskSet()
  for n in first..last { expect set.offer(1, n * (n + 1), bandwidth) }
  expect not set.offer(1, last - 1, bandwidth)
  expect set.offer(1, last, bandwidth)
  expect not set.offer(1, Int.max_value(), bandwidth)
}

test "the utilization that's shown is rounded up" {
  var set = TaskSet()
  expect set.millionths() == 0
  expect set.offer(1, 2, tenth) and set.millionths() == 500_000
  expect set.offer(1, 3, tenth) and set.millionths() == 833_334
}
