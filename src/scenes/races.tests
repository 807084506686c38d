// Clients that act at once.
import concurrency_check { Call, Timing }
import tasks
import server/scenarios
import /src/main { Connection, sign_in, with_server }
import ./model { Model, Step, random_step }

with scenarios

fn make_random_calls(client: Str) -> List<Call<Step, Text>> {
  connection = sign_in(:ann, client)
  var calls = List<Call<Step, Text>>()
  for i in 0..3 {
    step = random_step("{client}-{i}")
    pace = Timing { gaps: [0s, 1ms, 150ms] }
    calls.push(concurrency_check.call(step, pace, request => connection.send(request.line())))
  }

  calls
}

test "clients that act at once get replies that some order of their requests explains" {
  with_server(() => {
    histories =
      simulate(only: [], () => tasks.map(["a", "b", "c"], name => make_random_calls(name)))
    violation = concurrency_check.find_violation(
      Model {},
      concurrency_check.merge(histories),
      (model, call) => call.result == model.reply(call.request),
    )
    expect violation is none
  })
}

// Sends each request on its connection, all at once, and returns the replies.
fn race(requests: [(Connection, Text)]) -> List<Text> {
  simulate(only: [], () => tasks.map(requests, ((connection, request)) => connection.send(request)))
}

test "of two tasks and a new bandwidth that race for the same room, only one gets it" {
  with_server(() => {
    requests = ["TASK flow 3 4", "TASK heat 3 4", "BANDWIDTH 1/1"]
    replies = race(requests.map(request => (sign_in(:ann, request), copy request)))
    expect replies.count(reply => reply.starts_with("OK")) == 1
    expect replies.count(reply => reply == "ERR overload") == 2
  })
}

test "of two nodes that race for the same task, only one is confirmed" {
  with_server(() => {
    replies = race([(sign_in(:pump), "TASK flow 1 4"), (sign_in(:fan), "TASK flow 1 4")])
    expect replies.sorted() == ["ERR exists", "OK 0"]
  })
}

test "of a node's connections that race for a name, only those with the same task are confirmed" {
  with_server(() => {
    replies = race([
      (sign_in(:pump, "a"), "TASK flow 1 2"),
      (sign_in(:pump, "b"), "TASK flow 1 2"),
      (sign_in(:pump, "c"), "TASK flow 1 4"),
    ])
    expect replies == ["OK 0", "OK 0", "ERR exists"]
      or replies == ["ERR exists", "ERR exists", "OK 0"]
    ann = sign_in(:ann)
    expect ann.send("SCHEDULE").lines().count(line => line.starts_with("task")) == 1
  })
}

test "a task that races with a replacement never gets the share that's being replaced" {
  with_server(() => {
    pump = sign_in(:pump)
    fan = sign_in(:fan)
    expect pump.send("TASK flow 3 4") == "OK 0"
    replies = race([(pump, "REPLACE flow 6 8 500"), (fan, "TASK heat 3 4")])
    expect replies == ["OK 500", "ERR overload"]
  })
}

test "of a node and an operator that race to retire a task, only one does" {
  with_server(() => {
    pump = sign_in(:pump)
    ann = sign_in(:ann)
    expect pump.send("TASK flow 3 4") == "OK 0"
    replies = race([(pump, "RETIRE flow 500"), (ann, "RETIRE flow 900")])
    expect replies.sorted() == ["ERR missing", "OK"]
    expect pump.send("TASK flow 3 4") == if replies[0] == "OK" { "OK 500" } else { "OK 900" }
  })
}

test "a task that races with a later end either waits for it or has it refused" {
  with_server(() => {
    pump = sign_in(:pump)
    ann = sign_in(:ann)
    expect pump.send("TASK flow 3 4") == "OK 0"
    expect pump.send("RETIRE flow 500") == "OK"
    replies = race([(pump, "TASK heat 3 4"), (ann, "END flow 500 900")])
    expect replies == ["OK 900", "OK"] or replies == ["OK 500", "ERR overload"]
  })
}
