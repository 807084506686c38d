import ./schedule { no_limit, pump, share, with_bandwidth, with_retired_half }

test "a job has the bandwidth that it was admitted under, and only during its turn" {
  var schedule = with_bandwidth(1, 4)
  expect schedule.admit_job(10, 5, no_limit) == 30
  schedule.set_bandwidth(share(1, 2))
  expect schedule.admit_job(0, 5, no_limit) == 40
  expect schedule.admit_job(50, 0, no_limit) == 50
  schedule.set_bandwidth(share(1, 10))

  for time in [0, 9, 40, 49] { expect job_bandwidth_at(schedule, time) is none }
  for time in [10, 29] { expect job_bandwidth_at(schedule, time) == share(1, 4) }
  for time in [30, 39] { expect job_bandwidth_at(schedule, time) == share(1, 2) }
  expect job_bandwidth_at(schedule, 50) == share(1, 10)
}

test "where jobs are no longer kept, they may have had any bandwidth since" {
  var schedule = with_bandwidth(1, 2)
  _ = schedule.admit_job(100, 0, no_limit)
  schedule.set_bandwidth(share(1, 4))
  for n in 0..1_000 { _ = schedule.admit_job(200 + n, 0, no_limit) }

  expect job_bandwidth_at(schedule, 99) == share(1, 2)
  expect job_bandwidth_at(schedule, 199) == share(1, 4)
  expect job_bandwidth_at(schedule, 200) is none
}

fn Schedule.expect_latest_end(edit self, name: Str, end: Micros, latest: Micros) {
  listing = @report()
  expect @correct_end(name, end, latest + 1, no_limit) fails :overload
  expect @report() == listing
  @correct_end(name, end, latest, no_limit)
}

test "an end can move up to the start of a task that needs its share, and no further" {
  var schedule = with_retired_half()
  _ = schedule.register("b", 1, 4, pump)
  schedule.retire(pump, "b", 5_000, no_limit)
  expect schedule.register("c", 3, 4, pump) == 5_000
  if each(false, true) { schedule.retire(pump, "c", 5_001, no_limit) }
  schedule.expect_latest_end("a", 1_000, 5_000)
}

test "a task that has ended, or never ran, leaves its share for a later end" {
  var schedule = with_retired_half()
  expect schedule.register("b", 1, 4, pump) == 0
  schedule.retire(pump, "b", 2_000, no_limit)
  expect schedule.register("c", 3, 4, pump) == 2_000
  expect schedule.replace(pump, "c", 1, 4, 2_000, no_limit) == 2_000
  schedule.correct_end("a", 1_000, Int.max_value(), no_limit)
}

test "a later end has to fit beside registered and retired tasks together" {
  var schedule = with_retired_half()
  expect schedule.register("b", 1, 4, pump) == 0
  schedule.retire(pump, "b", 2_000, no_limit)
  expect schedule.register("c", 1, 4, pump) == 1_000
  schedule.expect_latest_end("a", 1_000, 1_000)
}

test "a later end may fill the processor exactly, but the least more is refused" {
  var schedule = with_retired_half()
  expect schedule.register("b", 1, 4, pump) == 0
  schedule.correct_end("a", 1_000, 2_000, no_limit)
  expect schedule.register("tiny", 1, Int.max_value(), pump) == 2_000
  schedule.expect_latest_end("a", 2_000, 2_000)
}

test "an end can move up to where a raise took its share, even if that was lowered again" {
  var schedule = with_retired_half()
  expect schedule.admit_job(0, 750, no_limit) == 3_000
  schedule.set_bandwidth(share(3, 4))
  if each(false, true) {
    expect schedule.admit_job(0, 3, no_limit) == 3_004
    schedule.set_bandwidth(share(1, 4))
  }

  schedule.expect_latest_end("a", 1_000, 3_000)
}

test "a later end can use a bandwidth that no job had or can still get" {
  var schedule = with_retired_half()
  expect schedule.register("b", 1, 2, pump) == 1_000
  expect schedule.admit_job(4_000, 1, no_limit) == 4_004
  schedule.expect_latest_end("a", 1_000, 4_000)
}

test "a task needs no share before its start, or if it costs nothing" {
  var schedule = with_retired_half()
  _ = schedule.register("free", 0, 1, pump)
  expect schedule.register("b", 3, 4, pump) == 1_000
  for name in ["b", "free"] { schedule.retire(pump, name, 0, no_limit) }
  expect schedule.register("c", 3, 4, pump) == 1_000
  schedule.expect_latest_end("b", 0, 1_000)
  schedule.correct_end("free", 0, Int.max_value(), no_limit)
}

// A bandwidth of 1/4, the task `a` with 1/2, and a forgotten one that has 1/4 until 2,000.
fn with_forgotten_quarter() -> Schedule {
  var schedule = with_bandwidth(1, 4)
  _ = schedule.register("a", 1, 2, pump)
  _ = schedule.register("forgotten", 1, 4, pump)
  schedule.retire(pump, "forgotten", 2_000, no_limit)
  for _ in 0..1_000 {
    _ = schedule.register("free", 0, 1, pump)
    schedule.retire(pump, "free", 2_000, no_limit)
  }

  schedule
}

test "a later end can't take a share that a forgotten task has" {
  var schedule = with_forgotten_quarter()

  // So that this one is the next to be forgotten, and not the old `a`.
  schedule.correct_end("free", 2_000, 0, no_limit)
  expect schedule.replace(pump, "a", 1, 4, 1_000, no_limit) == 1_000
  schedule.expect_latest_end("a", 1_000, 1_000)
}

test "a correction to before the forgotten end can be undone, unless the share was given out" {
  var schedule = with_forgotten_quarter()
  schedule.retire(pump, "a", 3_000, no_limit)
  schedule.correct_end("a", 3_000, 30, no_limit)
  schedule.correct_end("a", 30, 300, no_limit)
  schedule = schedule.reloaded(share(1, 1))
  if each(false, true) {
    expect schedule.register("b", 3, 4, pump) == 2_000
    schedule.expect_latest_end("a", 300, 2_000)
  } else {
    schedule.correct_end("a", 300, 4_000, no_limit)
  }
}
