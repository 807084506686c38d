fn Retirements.retire(edit self, name: Str, end: Micros, cost: Micros = 0, period: Int = 1) {
  @add(Retired { task: Task { name, cost, period, start: 0 }, end })
}

test "retired tasks are in order of end, and then of retirement" {
  var retirements = Retirements()
  expect retirements.latest_end() == 0
  for (name, end) in [("d", 9), ("b", 5), ("a", 0), ("c", 5)] { retirements.retire(name, end) }
  expect retirements.remembered.map(retired => copy retired.task.name) == ["a", "b", "c", "d"]
  expect retirements.latest_end() == 9
}

test "at 1,001 retired tasks, the first to end is forgotten, even if it's the newest" {
  var retirements = Retirements()
  for n in 0..1_000 { retirements.retire("t{n}", 100 + n / 2) }
  expect retirements.forgotten_end == 0

  retirements.retire("early", 50)
  expect retirements.forgotten_end == 50 and retirements.remembered[0].task.name == "t0"
  retirements.retire("tied", 100)
  expect retirements.forgotten_end == 100 and retirements.remembered[0].task.name == "t1"

  // Forgetting an earlier end doesn't bring back the load before a later one.
  retirements.retire("never-ran", 0)
  expect retirements.forgotten_end == 100 and retirements.remembered.size == 1_000
}

test "a corrected task comes after the others that have its new end" {
  var retirements = Retirements()
  for (name, end) in [("a", 1), ("b", 5), ("c", 9)] { retirements.retire(name, end) }
  (at, end, order) = each((0, 5, "bac"), (2, 1, "acb"), (2, 0, "cab"), (1, 6, "abc"))
  retirements.correct(at, end)
  expect retirements.remembered.map(retired => copy retired.task.name).join("") == order
}

test "of the tasks with one name and end, the last is found" {
  var retirements = Retirements()
  for (name, end) in [("a", 5), ("a", 5), ("b", 5), ("a", 9)] { retirements.retire(name, end) }
  expect retirements.find("a", 5) == 1
  expect retirements.find("b", 9) is none
}

test "a correction forgets no task, and leaves the forgotten end alone" {
  var retirements = Retirements()
  for n in 0..1_001 { retirements.retire("t{n}", 500) }
  retirements.correct(999, 0)
  expect retirements.remembered.size == 1_000 and retirements.find("t1000", 0) == 0
  expect retirements.forgotten_end == 500
}
