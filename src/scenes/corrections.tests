// Correcting a retired task's end.
import server/scenarios { send_sigterm, start }
import /src/main { sign_in, start_with_max_advance, with_server }

with scenarios

test "an operator's correction ends a long wait, and a refused one changes nothing" {
  with_server(() => {
    pump = sign_in(:pump)
    ann = sign_in(:ann)
    expect pump.send("TASK flow 1 2") == "OK 0"
    expect pump.send("RETIRE flow 9000000") == "OK"
    expect ann.send("BANDWIDTH 3/4") == "ERR held 9000000"
    expect ann.send("END flow 9000000 9000") == "OK"
    expect ann.send("END flow 9000000 9000") == "ERR missing"
    expect ann.send("BANDWIDTH 3/4") == "ERR held 9000"
    expect ann.send("TASK heat 1 2") == "OK 9000"
    listing = """
      OK 6
      bandwidth 1/4
      utilization 500000/1000000
      last-deadline 0
      earliest-start 9000
      task heat 1 2 9000
      retired flow 1 2 0 9000
      """
    expect ann.send("SCHEDULE") == listing

    expect pump.send("END flow 9000") == "ERR bad"
    expect pump.send("END flow 9000 8000") == "ERR denied"
    expect pump.send("END nope 1 0") == "ERR denied"
    expect ann.send("END flow 9000 -1") == "ERR bad"
    expect ann.send("END flow 8999 0") == "ERR missing"
    expect ann.send("END heat 9000 0") == "ERR missing"
    expect ann.send("END flow 9000 9001") == "ERR overload"
    expect ann.send("SCHEDULE") == listing
  })
}

test "a task keeps its start after a correction, until it's retired and registered again" {
  with_server(() => {
    pump = sign_in(:pump)
    ann = sign_in(:ann)
    expect pump.send("TASK a 1 2") == "OK 0"
    expect pump.send("REPLACE a 3 4 70000") == "OK 70000"
    expect ann.send("END a 70000 7000") == "OK"
    expect pump.send("TASK a 3 4") == "OK 70000"
    expect pump.send("RETIRE a 0") == "OK"
    expect pump.send("TASK a 3 4") == "OK 7000"
  })
}

test "a task whose end is before its start holds its share until that end" {
  with_server(() => {
    ann = sign_in(:ann)
    expect ann.send("TASK a 3 4") == "OK 0"
    expect ann.send("RETIRE a 1000") == "OK"
    expect ann.send("TASK b 1 2") == "OK 1000"
    expect ann.send("RETIRE b 600") == "OK"
    expect ann.send("END a 1000 0") == "OK"
    expect ann.send("TASK c 1 2") == "OK 600"
  })
}

test "an end can be corrected to after the start of its replacement, which keeps that start" {
  with_server(() => {
    pump = sign_in(:pump)
    fan = sign_in(:fan)
    ann = sign_in(:ann)
    expect pump.send("TASK a 1 4") == "OK 0"
    expect pump.send("REPLACE a 1 2 1000") == "OK 1000"
    expect ann.send("END a 1000 3000") == "OK"
    expect pump.send("TASK a 1 2") == "OK 1000"
    expect pump.send("REPLACE a 1 2 1000") == "OK 1000"
    expect pump.send("REPLACE a 1 2 3000") == "ERR exists"
    expect fan.send("TASK b 1 4") == "OK 3000"
  })
}

test "a corrected task is listed after the others with its end, even after a crash" {
  with_server(() => {
    ann = sign_in(:ann)
    expect ann.send("TASK a 1 10") == "OK 0"
    expect ann.send("TASK b 1 10") == "OK 0"
    for request in ["RETIRE a 1000", "RETIRE b 2000", "END a 1000 2000", "END b 2000 2000"] {
      expect ann.send(request) == "OK"
    }

    scenarios.kill()
    start([])
    ann.reconnect()
    listing = ann.send("SCHEDULE")
    expect listing.starts_with("OK 6\n")
    expect listing.ends_with("earliest-start 2000\nretired b 1 10 0 2000\nretired a 1 10 0 2000")
    expect ann.send("TASK c 13 20") == "OK 2000"
  })
}

test "of two retired tasks that match, the last one listed is corrected" {
  with_server(() => {
    ann = sign_in(:ann)
    expect ann.send("TASK a 1 10") == "OK 0"
    expect ann.send("REPLACE a 1 5 5000") == "OK 5000"
    expect ann.send("RETIRE a 5000") == "OK"
    expect ann.send("END a 5000 0") == "OK"

    send_sigterm()
    start([])
    ann.reconnect()
    listing = ann.send("SCHEDULE")
    expect listing.starts_with("OK 6\n")
    expect listing.ends_with("retired a 1 5 5000 0\nretired a 1 10 0 5000")

    // So a repeat corrects the other one.
    expect ann.send("END a 5000 0") == "OK"
    expect ann.send("END a 5000 0") == "ERR missing"
  })
}

test "only a later end is held to the limit, and a restart with another one keeps it" {
  with_server(() => {
    send_sigterm()
    start_with_max_advance(1_000)
    ann = sign_in(:ann)
    expect ann.send("TASK a 1 10") == "OK 0"
    expect ann.send("RETIRE a 90000") == "OK"
    expect ann.send("JOB 5000 0") == "OK 5000"
    expect ann.send("END a 90000 90001") == "ERR far"
    expect ann.send("END a 90000 80000") == "OK"
    expect ann.send("END a 80000 5500") == "OK"
    expect ann.send("END a 5500 6001") == "ERR far"
    expect ann.send("END a 5500 6000") == "OK"

    scenarios.kill()
    start_with_max_advance(each(1, 1_000_000))
    ann.reconnect()
    listing = ann.send("SCHEDULE")
    expect listing.starts_with("OK 6\n")
    expect listing.ends_with("retired a 1 10 0 6000\njob 5000 0 5000")
  })
}
