fn TaskSet.offer(edit self, cost: Micros, period: Period, bandwidth: Bandwidth) -> Bool {
  @add_if_fits(Task { name: "task", cost, period, start: 0 }, bandwidth)
}

const tenth = Bandwidth { numerator: 1, denominator: 10 }

test "tasks may fill the processor exactly, and no further" {
  var set = TaskSet()
  for _ in 0..9 { expect set.offer(1, 10, tenth) }
  expect not set.offer(1, Int.max_value(), tenth)
  expect set.offer(0, 1, tenth)
}

test "a task that costs more than its period never fits" {
  var set = TaskSet()
  expect not set.offer(Int.max_value(), 1, tenth)
}

// Since 1/(n (n + 1)) = 1/n - 1/(n + 1), these add up to 1/first - 1/last.
test "a sum of many unlike fractions is exact" {
  (first, last) = (3_000_000_000, 3_000_000_050)
  bandwidth = Bandwidth { numerator: first - 1, denominator: first }
  var set = TaskSet()
  for n in first..last { expect set.offer(1, n * (n + 1), bandwidth) }
  expect not set.offer(1, last - 1, bandwidth)
  expect set.offer(1, last, bandwidth)
  expect not set.offer(1, Int.max_value(), bandwidth)
}

test "the utilization that's shown is rounded up" {
  var set = TaskSet()
  expect set.millionths() == 0
  expect set.offer(1, 2, tenth) and set.millionths() == 500_000
  expect set.offer(1, 3, tenth) and set.millionths() == 833_334
}

test "removing a task frees exactly its share" {
  var set = TaskSet()
  expect set.offer(1, 3, tenth) and set.offer(1, 2, tenth) and set.offer(1, 15, tenth)
  expect set.remove(1).period == 2
  expect set.offer(2, 4, tenth)
  expect not set.offer(1, Int.max_value(), tenth)
}

test "removing a task leaves the set that never had it" (tasks: List<Task>, choice: Size) {
  var set = TaskSet(), others = TaskSet()
  for task in tasks {
    _ = set.offer(task.cost / 8 % task.period, task.period, tenth)
  }

  if set.tasks.is_empty() { return }

  _ = set.remove(choice % set.tasks.size)
  for task in set.tasks { expect others.add_if_fits(task, tenth) }
  expect set == others
}
