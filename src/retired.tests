fn Retirements.retire(edit self, name: Str, end: Micros, cost: Micros = 0, period: Int = 1) {
  @add(Retired { task: Task { name, cost, period, start: 0 }, end })
}

test "retired tasks are in order of end, and then of retirement" {
  var retirements = Retirements()
  expect retirements.latest_end() == 0
  for (name, end) in [("d", 9), ("b", 5), ("a", 0), ("c", 5)] { retirements.retire(name, end) }
  expect retirements.remembered.map(retired => copy retired.task.name) == ["a", "b", "c", "d"]
  expect retirements.latest_end() == 9
}

test "at 1,001 the first in that order is forgotten, even if it's the newest" {
  var retirements = Retirements()
  for n in 0..1_000 { retirements.retire("t{n}", 100 + n / 2) }
  expect retirements.forgotten_end == 0

  retirements.retire("early", 50)
  expect retirements.forgotten_end == 50 and retirements.remembered[0].task.name == "t0"
  retirements.retire("tied", 100)
  expect retirements.forgotten_end == 100 and retirements.remembered[0].task.name == "t1"

  // Forgetting an earlier end doesn't bring back the load before a later one.
  retirements.retire("never-ran", 0)
  expect retirements.forgotten_end == 100 and retirements.remembered.size == 1_000
}
