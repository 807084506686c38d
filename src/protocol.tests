const pump = Client { role: :node, name: "pump" }

test "a task has a name, a cost and a period" {
  expect parse("TASK Node-1.flow_a 5 7", pump)
    == :change(:register_for(pump, "Node-1.flow_a", 5, 7))
  expect parse("TASK {"n".repeat(64)} 0 1", pump) succeeds
  expect parse("TASK {"n".repeat(65)} 0 1", pump) fails :bad
}

test "a job has an arrival and a cost" {
  expect parse("JOB 5 7", pump) == :change(:admit_job(5, 7))
  expect parse(" JOB  0\t9223372036854775807 ", pump) == :change(:admit_job(0, Int.max_value()))
}

test "a bandwidth is a fraction" {
  expect parse("BANDWIDTH 2/6", pump)
    == :change(:set_bandwidth(units.Bandwidth { numerator: 2, denominator: 6 }))
  expect parse("BANDWIDTH 1/1", pump) succeeds
}

test "every command can be asked for" (command: Command) {
  sender = if command is :register_for(owner, _, _, _) { owner } else { pump }
  line = match command {
    :register_for(_, name, cost, period) => "TASK {name} {cost} {period}"
    :admit_job(arrival, cost) => "JOB {arrival} {cost}"
    :set_bandwidth(bandwidth) => "BANDWIDTH {bandwidth.numerator}/{bandwidth.denominator}"
    :register(_, _, _) => return  // Only old logs have this.
  }

  expect parse(line, sender) == :change(command)
}

test "a request with a wrong argument is bad" {
  line = each(
    "TASK flow 1",
    "TASK flow 1 2 3",
    "TASK flow 1 0",
    "TASK flow -1 2",
    "TASK a/b 1 2",
    "TASK é 1 2",
    "JOB",
    "JOB 1",
    "JOB 1 2 3",
    "JOB -1 2",
    "JOB +1 2",
    "JOB 1 2.5",
    "JOB 9223372036854775808 1",
    "BANDWIDTH",
    "BANDWIDTH 1/2 1/3",
    "BANDWIDTH 1",
    "BANDWIDTH 0/1",
    "BANDWIDTH 1/0",
    "BANDWIDTH 3/2",
    "BANDWIDTH 1/2/3",
    "SCHEDULE all",
  )
  expect parse(line, pump) fails :bad
}

test "any other line is unknown" {
  expect parse(each("", "job 1 2", "GET / HTTP/1.1"), pump) fails :unknown
  expect parse([0xff], pump) fails :unknown
}
