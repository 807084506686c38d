// Retiring and replacing a task.
import server/scenarios { power_loss, send_sigterm, start }
import /src/main { sign_in, start_with, start_with_max_advance, with_server }

with scenarios

test "a retired task's name is free at once, its share is held, and no other node can retire it" {
  with_server(() => {
    pump = sign_in(:pump)
    fan = sign_in(:fan)
    ann = sign_in(:ann)
    expect pump.send("TASK flow 500 1000") == "OK 0"
    expect pump.send("RETIRE flow 5000") == "OK"
    expect pump.send("RETIRE flow 5000") == "ERR missing"
    expect fan.send("TASK heat 1 4") == "OK 0"
    expect fan.send("TASK flow 1 2") == "OK 5000"
    expect fan.send("TASK x 1 1000") == "ERR overload"
    expect ann.send("SCHEDULE") == """
      OK 7
      bandwidth 1/4
      utilization 750000/1000000
      last-deadline 0
      earliest-start 5000
      task heat 1 4 0
      task flow 1 2 5000
      retired flow 500 1000 0 5000
      """

    expect pump.send("RETIRE flow 9000") == "ERR denied"
    expect pump.send("REPLACE flow 1 2 9000") == "ERR denied"
    expect pump.send("RETIRE flow") == "ERR bad"
    expect pump.send("REPLACE nope 1 0 0") == "ERR bad"
    expect pump.send("REPLACE nope 1 2 0") == "ERR missing"

    // An operator's replacement is still the node's task.
    expect ann.send("REPLACE heat 1 5 1000") == "OK 1000"
    expect ann.send("TASK heat 1 5") == "ERR exists"
    expect fan.send("TASK heat 1 5") == "OK 1000"
  })
}

test "a raise is held until the last deadline reaches the ends of the tasks whose shares it needs" {
  with_server(() => {
    ann = sign_in(:ann)
    for name in ["a", "b", "c"] { expect ann.send("TASK {name} 1 4") == "OK 0" }
    expect ann.send("RETIRE a 3000") == "OK"
    expect ann.send("RETIRE b 6000") == "OK"
    expect ann.send("BANDWIDTH 4/5") == "ERR overload"
    expect ann.send("BANDWIDTH 3/4") == "ERR held 6000"
    expect ann.send("JOB 2995 1") == "OK 2999"
    expect ann.send("BANDWIDTH 1/2") == "ERR held 3000"
    expect ann.send("JOB 3000 0") == "OK 3000"
    expect ann.send("BANDWIDTH 1/2") == "OK"
    expect ann.send("JOB 0 100") == "OK 3200"
  })
}

test "a task waits for both lowerings and retired tasks, even after a restart" {
  with_server(() => {
    start_with(["--data", "half", "--initial-bandwidth", "1/2"])
    ann = sign_in(:ann)
    expect ann.send("TASK a 1 2") == "OK 0"
    expect ann.send("JOB 0 2000") == "OK 4000"
    expect ann.send("BANDWIDTH 1/4") == "OK"
    expect ann.send("RETIRE a 7000") == "OK"
    if each(false, true) { power_loss() } else { send_sigterm() }
    start_with(["--data", "half"])
    ann.reconnect()
    expect ann.send("TASK b 1 4") == "OK 4000"
    expect ann.send("TASK c 1 2") == "OK 7000"
    expect ann.send("BANDWIDTH 2/8") == "OK"
    expect ann.send("BANDWIDTH 1/5") == "OK"
    expect ann.send("REPLACE b 1 8 0") == "OK 4000"
  })
}

test "an end is held to the limit, and a restart with another limit changes no answer" {
  with_server(() => {
    send_sigterm()
    start_with_max_advance(1_000)
    ann = sign_in(:ann)
    expect ann.send("TASK a 1 10") == "OK 0"
    expect ann.send("TASK b 1 10") == "OK 0"
    expect ann.send("RETIRE a 90000") == "OK"
    expect ann.send("JOB 5000 0") == "OK 5000"
    expect ann.send("RETIRE b 6001") == "ERR far"
    expect ann.send("REPLACE b 1 1 6001") == "ERR far"
    expect ann.send("REPLACE b 1 10 6001") == "ERR exists"
    expect ann.send("RETIRE b 6000") == "OK"

    scenarios.kill()
    start_with_max_advance(each(1, 1_000_000))
    ann.reconnect()
    listing = ann.send("SCHEDULE")
    expect listing.starts_with("OK 7\n")
    expect listing.ends_with("retired b 1 10 0 6000\nretired a 1 10 0 90000\njob 5000 0 5000")
  })
}

test "a replacement starts at the old task's end, or later if it needs a share that's held" {
  with_server(() => {
    ann = sign_in(:ann)
    expect ann.send("TASK a 1 4") == "OK 0"
    expect ann.send("TASK b 1 4") == "OK 0"
    expect ann.send("RETIRE b 8000") == "OK"
    expect ann.send("REPLACE a 4 5 2000") == "ERR overload"
    expect ann.send("REPLACE a 1 2 2000") == "OK 2000"
    expect ann.send("REPLACE a 1 2 2000") == "OK 2000"
    expect ann.send("REPLACE a 3 4 3000") == "OK 8000"

    if each(false, true) { scenarios.kill() } else { send_sigterm() }
    start([])
    ann.reconnect()
    listing = ann.send("SCHEDULE").lines()
    expect listing[0] == "OK 8"
      and listing.last_items(4) == [
        "task a 3 4 8000",
        "retired a 1 4 0 2000",
        "retired a 1 2 2000 3000",
        "retired b 1 4 0 8000",
      ]
  })
}

test "a REPLACE that's sent again with a later end is refused, and an operator corrects the end" {
  with_server(() => {
    pump = sign_in(:pump)
    fan = sign_in(:fan)
    ann = sign_in(:ann)
    expect pump.send("TASK a 3 4") == "OK 0"
    expect pump.send("REPLACE a 1 4 5000") == "OK 5000"
    expect pump.send("REPLACE a 1 4 50000") == "ERR exists"
    expect pump.send("REPLACE a 1 4 5001") == "ERR exists"
    expect pump.send("REPLACE a 1 4 5000") == "OK 5000"
    expect pump.send("REPLACE a 1 4 500") == "OK 5000"
    expect fan.send("REPLACE a 1 4 50000") == "ERR denied"

    expect ann.send("END a 5000 50000") == "ERR overload"
    expect pump.send("RETIRE a 0") == "OK"
    expect ann.send("END a 5000 50000") == "OK"
    expect pump.send("TASK a 1 4") == "OK 50000"
    expect fan.send("TASK b 1 2") == "OK 50000"
  })
}

test "a REPLACE with the task's own cost and period is answered before its end is held to a limit" {
  with_server(() => {
    send_sigterm()
    start_with_max_advance(1_000)
    ann = sign_in(:ann)
    expect ann.send("TASK b 1 10") == "OK 0"
    expect ann.send("JOB 5000 0") == "OK 5000"
    expect ann.send("REPLACE b 1 10 6001") == "ERR exists"
    expect ann.send("REPLACE b 1 10 0") == "OK 0"
    expect ann.send("RETIRE b 1") == "OK"
  })
}

test "a sensor's rate is doubled from its old task's end, as in README.md" {
  with_server(() => {
    pump = sign_in(:pump)
    expect pump.send("TASK flow 100 1000") == "OK 0"
    expect pump.send("REPLACE flow 100 500 60000") == "OK 60000"
  })
}

test "a sensor's rate can be changed again and again" {
  with_server(() => {
    pump = sign_in(:pump)
    expect pump.send("TASK flow 1 10") == "OK 0"
    for n in 2..=20 {
      expect pump.send("REPLACE flow {n} {10 * n} {1_000 * n}") == "OK {1_000 * n}"
    }
  })
}
