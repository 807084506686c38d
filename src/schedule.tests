fn with_bandwidth(numerator: Int, denominator: Int) -> Schedule {
  Schedule(Bandwidth { numerator, denominator })
}

test "a job starts at the later of its arrival and the previous deadline" {
  var schedule = with_bandwidth(1, 4)
  expect schedule.admit_job(3, 1) == 7
  expect schedule.admit_job(9, 2) == 17
  expect schedule.admit_job(14, 1) == 21
  expect schedule.admit_job(21, 1) == 25
  expect schedule.admit_job(0, 0) == 25
}

test "the next job builds on the rounded deadline" {
  var schedule = with_bandwidth(2, 3)
  expect schedule.admit_job(0, 1) == 2
  expect schedule.admit_job(0, 1) == 4
}

test "a job whose deadline is out of range leaves the last deadline alone" {
  var schedule = with_bandwidth(1, 4)
  expect schedule.admit_job(Int.max_value() - 3, 1) fails :range
  expect schedule.admit_job(0, 1) == 4
}

test "a task is refused if it doesn't fit beside the others and the bandwidth" {
  var schedule = with_bandwidth(1, 4)
  schedule.register("flow", 1, 3)
  expect schedule.register("heat", 1, 2) fails :overload
  schedule.register("heat", 5, 12)
}

test "a task can be registered again, but not changed" {
  var schedule = with_bandwidth(1, 4)
  schedule.register("flow", 3, 4)
  schedule.register("flow", 3, 4)
  expect schedule.register("flow", 2, 4) fails :exists
  expect schedule.register("flow", 3, 5) fails :exists
  expect schedule.registered.tasks.size == 1
}
