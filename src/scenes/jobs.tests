// Jobs' deadlines, and the limit on how far one can move the last deadline.
import server/scenarios { send_sigterm }
import /src/main {
  Caller, Shift, expect_no_start, sign_in, start_with_max_advance, with_server, without_server,
}

with scenarios

test "jobs from all clients share one chain of deadlines" {
  with_server(() => {
    pump = sign_in(:pump)
    expect pump.send("JOB 3 1") == "OK 7"
    expect pump.send("JOB 9 2") == "OK 17"
    pump_again = sign_in(:pump, "again")
    expect pump_again.send("JOB 14 1") == "OK 21"
  })
}

test "a job that's over 366 days ahead is refused, and doesn't hold up later ones" {
  with_server(() => {
    ann = sign_in(:ann)
    expect ann.send("JOB 1800000000000000 1000") == "OK 1800000000004000"
    expect ann.send("JOB 1800000000000000000 1000") == "ERR far"
    expect ann.send("JOB 9223372036854775807 0") == "ERR far"
    expect ann.send("JOB 9223372036854775807 1") == "ERR range"
    expect ann.send("JOB 1800000000000000 1000") == "OK 1800000000008000"

    expect ann.send("JOB 1831622400008001 0") == "ERR far"
    expect ann.send("JOB 1831622400008000 0") == "OK 1831622400008000"
  })
}

test "a new limit counts only for later jobs, even after a crash" {
  with_server(() => {
    send_sigterm()
    start_with_max_advance(1_000)
    ann = sign_in(:ann)
    expect ann.send("JOB 5000 251") == "ERR far"
    expect ann.send("JOB 5000 250") == "OK 6000"
    expect ann.send("JOB 6997 1") == "ERR far"
    expect ann.send("JOB 6996 1") == "OK 7000"
    expect ann.send("JOB 0 251") == "ERR far"
    expect ann.send("JOB 20000 0") == "ERR far"

    scenarios.kill()
    start_with_max_advance(1_000_000)
    ann.reconnect()
    jobs = "job 5000 250 6000\njob 6996 1 7000"
    expect ann.send("SCHEDULE").ends_with("last-deadline 7000\nearliest-start 0\n{jobs}")
    expect ann.send("JOB 20000 0") == "OK 20000"

    scenarios.kill()
    start_with_max_advance(1)
    ann.reconnect()
    expect ann.send("SCHEDULE")
      .ends_with("last-deadline 20000\nearliest-start 0\n{jobs}\njob 20000 0 20000")
    expect ann.send("JOB 20002 0") == "ERR far"
    expect ann.send("JOB 20001 0") == "OK 20001"
  })
}

test "the largest limit lets any job through that's in range" {
  with_server(() => {
    send_sigterm()
    start_with_max_advance(Int.max_value())
    pump = sign_in(:pump)
    expect pump.send("JOB 0 1") == "OK 4"
    expect pump.send("JOB 9223372036854775807 0") == "OK 9223372036854775807"
  })
}

test "a limit that's out of range or isn't a whole number stops the start" {
  without_server([], () => {
    limit = each("0", "-1", "9223372036854775808", "1.5", "1s")
    _ = expect_no_start("--max-advance {limit}", "--max-advance")
  })
}

test "whatever job one client sends, it puts off another's by 366 days at most" (
  arrival_shift: Shift,
  cost_shift: Shift,
) {
  with_server(() => {
    pump = sign_in(:pump)
    expect pump.send("JOB 1000 0") == "OK 1000"
    other = sign_in(each(Caller.fan, Caller.ann))
    _ = other.send("JOB {Int.max_value() >> arrival_shift} {Int.max_value() >> cost_shift}")

    deadline = pump.send("JOB 0 1").trim_prefix("OK ").to_int()
    expect deadline is some(due) and due <= 1_004 + (366 * 24h).micros()
  })
}
