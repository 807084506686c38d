pub const pump = Client { role: :node, name: "pump" }
const fan = Client { role: :node, name: "fan" }
const ann = Client { role: :operator, name: "ann" }
pub const no_limit = Int.max_value()

pub fn share(numerator: Int, denominator: Int) -> Bandwidth { Bandwidth { numerator, denominator } }

pub fn with_bandwidth(numerator: Int, denominator: Int) -> Schedule {
  Schedule(share(numerator, denominator))
}

// ## Jobs

test "a job starts at the later of its arrival and the previous deadline" {
  var schedule = with_bandwidth(1, 4)
  expect schedule.admit_job(3, 1, no_limit) == 7
  expect schedule.admit_job(9, 2, no_limit) == 17
  expect schedule.admit_job(14, 1, no_limit) == 21
  expect schedule.admit_job(21, 1, no_limit) == 25
  expect schedule.admit_job(0, 0, no_limit) == 25
}

test "the next job builds on the rounded deadline" {
  var schedule = with_bandwidth(2, 3)
  expect schedule.admit_job(0, 1, no_limit) == 2
  expect schedule.admit_job(0, 1, no_limit) == 4
}

test "a job whose deadline is out of range leaves the last deadline alone" {
  var schedule = with_bandwidth(1, 4)
  expect schedule.admit_job(Int.max_value() - 3, 1, no_limit) fails :range
  expect schedule.admit_job(0, 1, no_limit) == 4
}

test "any arrival is taken on trust for as long as the last deadline is 0" {
  var schedule = with_bandwidth(1, 4)
  expect schedule.admit_job(0, 0, 1) == 0
  expect schedule.admit_job(5_000, 1, 3) fails :far
  expect schedule.admit_job(5_000, 0, 1) == 5_000
  expect schedule.admit_job(5_002, 0, 1) fails :far
}

test "jobs that cost nothing can step across a quiet spell that's longer than the limit" {
  var schedule = with_bandwidth(1, 4)
  for arrival in [1_000, 2_000, 3_000] { expect schedule.admit_job(arrival, 0, 1_000) == arrival }
  expect schedule.admit_job(3_500, 1, 1_000) == 3_504
}

test "the limit on a job's advance applies to the rounded deadline" {
  var schedule = with_bandwidth(2, 3)
  expect schedule.admit_job(0, 1, 1) fails :far
  expect schedule.admit_job(0, 1, 2) == 2
}

test "a report has the latest 1,000 jobs" {
  var schedule = with_bandwidth(1, 1)
  for arrival in 0..1_001 { _ = schedule.admit_job(arrival, 1, no_limit) }
  expect schedule.report().recent_jobs == List.filled_by(1_000, i => Job {
    arrival: i + 1,
    cost: 1,
    deadline: i + 2,
    bandwidth: share(1, 1),
  })
}

// ## Tasks

test "a task is refused if it doesn't fit beside the others and the bandwidth" {
  var schedule = with_bandwidth(1, 4)
  expect schedule.register("flow", 1, 3, pump) == 0
  expect schedule.register("heat", 1, 2, pump) fails :overload
  expect schedule.register("heat", 5, 12, pump) == 0
}

test "a task can be registered again, but not changed" {
  var schedule = with_bandwidth(1, 4)
  expect schedule.register("flow", 3, 4, pump) == 0
  expect schedule.register("flow", 3, 4, pump) == 0
  expect schedule.register("flow", 2, 4, pump) fails :exists
  expect schedule.register("flow", 3, 5, pump) fails :exists
  expect schedule.registered.tasks.size == 1
}

test "a task that was saved with no owner goes to the first client that repeats it" {
  var schedule = with_bandwidth(1, 4)
  schedule.restore(:task(Task { name: "flow", cost: 3, period: 4, start: 7 }))
  expect schedule.register("flow", 2, 4, fan) fails :exists
  expect schedule.register("flow", 3, 4, pump) == 7
  expect schedule.register("flow", 3, 4, fan) fails :exists
  expect schedule.register("flow", 3, 4, pump) == 7
  expect schedule.registered.tasks
    == [Task { name: "flow", cost: 3, period: 4, start: 7, owner: pump }]
}

test "when the quota is used up, a task can still be repeated" {
  var schedule = with_bandwidth(1, 4)

  // Loading these is quicker than registering them, which looks up each name.
  for n in 1..10_000 {
    schedule.restore(:task(Task { name: "t{n}", cost: 0, period: 1, start: 7, owner: pump }))
  }

  expect schedule.register("last", 3, 4, pump) == 0

  expect schedule.register("extra", each(0, 1), 1, pump) fails :full
  expect schedule.register("t1", 0, 1, pump) == 7
  expect schedule.register("last", 3, 4, pump) == 0
  expect schedule.register("last", 2, 4, pump) fails :exists
}

// ## The bandwidth

test "the bandwidth can rise as far as the tasks allow, and applies to later jobs" {
  var schedule = with_bandwidth(1, 4)
  _ = schedule.register("flow", 1, 3, pump)
  expect schedule.admit_job(0, 2, no_limit) == 8
  expect schedule.set_bandwidth(share(667, 1_000)) fails :overload
  expect schedule.admit_job(0, 2, no_limit) == 16
  schedule.set_bandwidth(share(2, 3))
  expect schedule.admit_job(0, 2, no_limit) == 19
}

test "after the bandwidth is lowered, a new task starts once the earlier jobs are due" {
  var schedule = with_bandwidth(1, 2)
  expect schedule.register("flow", 1, 10, pump) == 0
  expect schedule.admit_job(0, 50, no_limit) == 100
  schedule.set_bandwidth(share(1, 10))
  expect schedule.admit_job(0, 50, no_limit) == 600
  expect schedule.register("heat", 8, 10, pump) == 100
  expect schedule.register("flow", 1, 10, pump) == 0
}

test "a task that fits exactly beside the old bandwidth doesn't wait, but the least more does" {
  var schedule = with_bandwidth(1, 3)
  expect schedule.admit_job(0, 10, no_limit) == 30
  schedule.set_bandwidth(share(1, 10))
  expect schedule.register("flow", 2, 3, pump) == 0
  expect schedule.register("free", 0, 1, pump) == 0
  expect schedule.register("tiny", 1, Int.max_value(), pump) == 30
  expect schedule.register("also-free", 0, 1, pump) == 30
}

test "a lowering still counts after a raise, and after a later one from a smaller bandwidth" {
  var schedule = with_bandwidth(8, 10)
  expect schedule.admit_job(0, 8, no_limit) == 10
  schedule.set_bandwidth(share(1, 10))
  schedule.set_bandwidth(share(5, 10))
  expect schedule.admit_job(0, 5, no_limit) == 20
  schedule.set_bandwidth(share(1, 10))
  expect schedule.register("a", 2, 10, pump) == 0
  expect schedule.register("b", 3, 10, pump) == 10
  expect schedule.register("c", 1, 10, pump) == 20
}

test "going back and forth between two bandwidths keeps only the latest lowering" {
  var schedule = with_bandwidth(1, 2)
  for _ in 0..100 {
    _ = schedule.admit_job(0, 1, no_limit)
    schedule.set_bandwidth(share(1, 4))
    schedule.set_bandwidth(share(1, 2))
  }

  expect schedule.lowerings.kept == [Lowering { old_bandwidth: share(1, 2), last_deadline: 200 }]
}

test "a lowering whose old bandwidth wasn't saved is taken as one from 1/1" {
  var schedule = with_bandwidth(1, 2)
  schedule.restore(:old_head(share(1, 4), 5_000, 1_000))
  expect schedule.report().earliest_start == 1_000
  expect schedule.register("free", 0, 1, pump) == 0
  expect schedule.register("tiny", 1, Int.max_value(), pump) == 1_000
}

test "keeping or raising the bandwidth delays no task" {
  var schedule = with_bandwidth(1, 2)
  _ = schedule.admit_job(0, 50, no_limit)
  schedule.set_bandwidth(each(share(2, 4), share(3, 4)))
  expect schedule.register("flow", 1, 10, pump) == 0
}

// ## Retiring a task

test "a retired task's name is free at once, and its share at its end" {
  var schedule = with_bandwidth(1, 4)
  _ = schedule.register("flow", 1, 2, pump)
  schedule.retire(pump, "flow", 5_000, no_limit)
  expect schedule.register("heat", 1, 4, fan) == 0
  expect schedule.register("flow", 1, 2, fan) == 5_000
  expect schedule.register("tiny", 1, Int.max_value(), fan) fails :overload
}

test "a retirement is refused as missing, denied or far, in that order" {
  var schedule = with_bandwidth(1, 4)
  _ = schedule.register("flow", 1, 2, pump)
  _ = schedule.admit_job(5_000, 0, no_limit)
  expect schedule.retire(fan, "heat", 6_001, 1_000) fails :missing
  expect schedule.retire(fan, "flow", 6_001, 1_000) fails :denied
  expect schedule.retire(pump, "flow", 6_001, 1_000) fails :far
  schedule.retire(each(pump, ann), "flow", 6_000, 1_000)
  expect schedule.retire(ann, "flow", 6_000, 1_000) fails :missing
}

test "any end is taken on trust for as long as the last deadline is 0" {
  var schedule = with_bandwidth(1, 4)
  _ = schedule.register("flow", 3, 4, pump)
  schedule.retire(pump, "flow", Int.max_value(), 1)
  expect schedule.register("heat", 1, 4, pump) == Int.max_value()
}

test "a node can't retire a task that has no owner until it has repeated it" {
  var schedule = with_bandwidth(1, 4)
  for name in ["flow", "heat"] {
    schedule.restore(:task(Task { name, cost: 1, period: 4, start: 0 }))
  }

  expect schedule.retire(pump, "flow", 0, no_limit) fails :denied
  _ = schedule.register("flow", 1, 4, pump)
  schedule.retire(pump, "flow", 0, no_limit)
  schedule.retire(ann, "heat", 0, no_limit)
}

test "a task that fits beside an old bandwidth once another has ended waits only for that end" {
  var schedule = with_bandwidth(1, 2)
  _ = schedule.register("a", 1, 2, pump)
  expect schedule.admit_job(0, 2_000, no_limit) == 4_000
  schedule.set_bandwidth(share(1, 4))
  (end, start) = each((0, 0), (3_999, 3_999), (4_000, 4_000), (4_001, 4_000))
  schedule.retire(pump, "a", end, no_limit)
  expect schedule.register("b", 1, 4, pump) == start
}

test "a raise is held until the last deadline reaches the end of a task whose share it needs" {
  var schedule = with_bandwidth(1, 4)
  _ = schedule.register("a", 1, 2, pump)
  schedule.retire(pump, "a", 3_000, no_limit)
  schedule.set_bandwidth(share(1, 2))
  _ = schedule.admit_job(2_999, 0, no_limit)
  expect schedule.set_bandwidth(share(501, 1_000)) fails :held(3_000)
  _ = schedule.admit_job(3_000, 0, no_limit)
  schedule.set_bandwidth(share(1, 1))
}

test "before a forgotten end nothing fits, but an equal or lower bandwidth is accepted" {
  var schedule = with_bandwidth(1, 4)
  for end in 500..=1_500 {
    expect schedule.register("free", 0, 1, pump) == 0
    schedule.retire(pump, "free", end, no_limit)
  }

  schedule = schedule.reloaded(share(1, 1))
  expect schedule.register("free", 0, 1, pump) == 500
  expect schedule.set_bandwidth(share(1, 3)) fails :held(500)
  schedule.set_bandwidth(each(share(2, 8), share(1, 5)))
}

// ## Replacing a task

test "a replacement keeps the old start unless its utilization rises, by however little" {
  var schedule = with_bandwidth(1, 4)
  _ = schedule.register("a", 1, 4, pump)
  _ = schedule.register("b", 1, 2, pump)
  schedule.retire(pump, "b", 9_000, no_limit)
  expect schedule.register("c", 1, 3, pump) == 9_000

  (cost, period, start) = each((1, 5, 70), (2, 8, 70), (1 << 60, (1 << 62) - 1, 9_000))
  expect schedule.replace(pump, "a", cost, period, 70, no_limit) == start
  expect schedule.registered.tasks[1] == Task { name: "a", cost, period, start, owner: pump }
}

test "a smaller replacement can start before the old task could have" {
  var schedule = with_bandwidth(1, 4)
  _ = schedule.register("a", 1, 2, pump)
  schedule.retire(pump, "a", 9_000, no_limit)
  expect schedule.register("b", 1, 2, pump) == 9_000
  expect schedule.replace(pump, "b", 1, 4, 0, no_limit) == 0
}

test "a larger replacement waits for a forgotten end, but a smaller one keeps its start" {
  var schedule = with_bandwidth(1, 4)
  _ = schedule.register("a", 1, 10, pump)
  for _ in 0..1_001 {
    _ = schedule.register("free", 0, 1, pump)
    schedule.retire(pump, "free", 500, no_limit)
  }

  expect schedule.replace(pump, "a", 1, 11, 0, no_limit) == 0
  expect schedule.replace(pump, "a", 1, 10, 0, no_limit) == 500
}

test "an operator's replacement for a task that has no owner has none either" {
  var schedule = with_bandwidth(1, 4)
  schedule.restore(:task(Task { name: "flow", cost: 1, period: 4, start: 7 }))
  expect schedule.replace(pump, "flow", 1, 4, 0, no_limit) fails :denied
  expect schedule.replace(ann, "flow", 1, 2, 9, no_limit) == 9
  expect schedule.registered.tasks == [Task { name: "flow", cost: 1, period: 2, start: 9 }]
}

// ## Correcting an end

// A bandwidth of 1/4, and the task `a`, which has 1/2 from 0 to 1,000.
pub fn with_retired_half() -> Schedule {
  var schedule = with_bandwidth(1, 4)
  _ = schedule.register("a", 1, 2, pump)
  schedule.retire(pump, "a", 1_000, no_limit)
  schedule
}

test "a correction is refused as missing, far or overload, in that order" {
  var schedule = with_retired_half()
  _ = schedule.register("b", 1, 2, pump)
  _ = schedule.admit_job(500, 0, no_limit)
  expect schedule.correct_end("b", 1_000, 1_501, 1_000) fails :missing
  expect schedule.correct_end("a", 1_000, 1_501, 1_000) fails :far
  expect schedule.correct_end("a", 1_000, 1_500, 1_000) fails :overload
  schedule.correct_end("a", 1_000, each(1_000, 999, 0), 1)
}

test "an end that's too early is refused as far, at that refusal's place in each order" {
  var schedule = with_retired_half()
  expect schedule.register("b", 1, 2, pump) == 1_000
  _ = schedule.admit_job(1_800_000_000_000_000, 0, no_limit)
  expect schedule.retire(pump, "a", 5, 1) fails :missing
  expect schedule.retire(fan, "b", 5, 1) fails :denied
  expect schedule.replace(pump, "b", 1, 2, 5, 1) == 1_000
  expect schedule.replace(pump, "b", 1, 2, 1_001, 1) fails :exists
  expect schedule.replace(pump, "b", 1, 1, 5, 1) fails :far
  expect schedule.correct_end("a", 999, 5, 1) fails :missing
  expect schedule.correct_end("a", 1_000, 1_001, 1) fails :far
  schedule.correct_end("a", 1_000, 1_000, 1)
}
