const pump = Client { role: :node, name: "pump" }
const limit = 1_000

test "a task has a name, a cost and a period" {
  expect parse("TASK Node-1.flow_a 5 7", pump, limit)
    == :change(:register(pump, "Node-1.flow_a", 5, 7))
  expect parse("TASK {"n".repeat(64)} 0 1", pump, limit) succeeds
  expect parse("TASK {"n".repeat(65)} 0 1", pump, limit) fails :bad
}

test "a job has an arrival and a cost" {
  expect parse("JOB 5 7", pump, limit) == :change(:admit_job(limit, 5, 7))
  expect parse(" JOB  0\t9223372036854775807 ", pump, limit)
    == :change(:admit_job(limit, 0, Int.max_value()))
}

test "a bandwidth is a fraction" {
  expect parse("BANDWIDTH 2/6", pump, limit)
    == :change(:set_bandwidth(units.Bandwidth { numerator: 2, denominator: 6 }))
  expect parse("BANDWIDTH 1/1", pump, limit) succeeds
}

test "every command can be asked for" (command: Command) {
  (sender, max_advance) = match command {
    :register(owner, _, _, _) => (owner, limit)
    :admit_job(given, _, _) | :correct_end(given, _, _, _) => (pump, given)
    :retire(client, given, _, _) | :replace(client, given, _, _, _, _) => (client, given)
    else => (pump, limit)
  }

  line = match command {
    :register(_, name, cost, period) => "TASK {name} {cost} {period}"
    :admit_job(_, arrival, cost) => "JOB {arrival} {cost}"
    :set_bandwidth(bandwidth) => "BANDWIDTH {bandwidth.numerator}/{bandwidth.denominator}"
    :retire(_, _, name, end) => "RETIRE {name} {end}"
    :replace(_, _, name, cost, period, end) => "REPLACE {name} {cost} {period} {end}"
    :correct_end(_, name, old_end, new_end) => "END {name} {old_end} {new_end}"
  }

  expect parse(line, sender, max_advance) == :change(command)
}

test "a request with a wrong argument is bad" {
  line = each(
    "TASK flow 1",
    "TASK flow 1 2 3",
    "TASK flow 1 0",
    "TASK flow -1 2",
    "TASK a/b 1 2",
    "TASK é 1 2",
    "JOB",
    "JOB 1",
    "JOB 1 2 3",
    "JOB -1 2",
    "JOB +1 2",
    "JOB 1 2.5",
    "JOB 9223372036854775808 1",
    "BANDWIDTH",
    "BANDWIDTH 1/2 1/3",
    "BANDWIDTH 1",
    "BANDWIDTH 0/1",
    "BANDWIDTH 1/0",
    "BANDWIDTH 3/2",
    "BANDWIDTH 1/2/3",
    "RETIRE flow",
    "RETIRE flow 1 2",
    "RETIRE flow -1",
    "RETIRE flow 9223372036854775808",
    "RETIRE a/b 1",
    "REPLACE flow 1 2",
    "REPLACE flow 1 2 3 4",
    "REPLACE flow 1 0 3",
    "REPLACE flow 1 2 -3",
    "REPLACE a/b 1 2 3",
    "END flow 1",
    "END flow 1 2 3",
    "END flow -1 2",
    "END flow 1 9223372036854775808",
    "END a/b 1 2",
    "SCHEDULE all",
  )
  expect parse(line, pump, limit) fails :bad
}

test "a line that doesn't begin with a request's name is unknown" {
  expect parse(each("", "job 1 2", "GET / HTTP/1.1"), pump, limit) fails :unknown
  expect parse([0xff], pump, limit) fails :unknown
}
