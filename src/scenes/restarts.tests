// What a restart keeps, and how a data folder begins.
import server/scenarios { checkpoint, power_loss, send_sigterm, start }
import /src/main { Caller, expect_no_start, sign_in, start_with, with_server, without_server }

with scenarios

test "the last deadline survives a shutdown and a power failure" {
  with_server(() => {
    pump = sign_in(:pump)
    expect pump.send("JOB 0 1") == "OK 4"
    since = checkpoint()
    send_sigterm()
    expect since.exit_codes() == [0]

    start([])
    pump.reconnect()
    expect pump.send("JOB 0 1") == "OK 8"
    power_loss()
    start([])
    pump.reconnect()
    expect pump.send("JOB 0 1") == "OK 12"
  })
}

test "tasks keep their shares after a shutdown and a power failure" {
  with_server(() => {
    pump = sign_in(:pump)
    expect pump.send("TASK flow 1 3") == "OK 0"
    send_sigterm()
    start([])
    pump.reconnect()
    expect pump.send("TASK heat 5 12") == "OK 0"
    power_loss()
    start([])
    pump.reconnect()
    expect pump.send("TASK more 1 1000000") == "ERR overload"
    expect pump.send("TASK flow 1 4") == "ERR exists"
  })
}

test "a changed bandwidth outlasts a restart, and so does the start time that it set" {
  with_server(() => {
    ann = sign_in(:ann)
    expect ann.send("JOB 0 25") == "OK 100"
    expect ann.send("BANDWIDTH 1/10") == "OK"
    if each(false, true) { power_loss() } else { send_sigterm() }
    start([])
    ann.reconnect()
    expect ann.send("JOB 0 1") == "OK 110"
    expect ann.send("TASK flow 9 10") == "OK 100"
    expect ann.send("BANDWIDTH 1/9") == "ERR overload"
  })
}

test "the initial bandwidth is ignored on an old folder, even one that has had no request" {
  with_server(() => {
    if each(false, true) { power_loss() } else { send_sigterm() }
    start_with(["--initial-bandwidth", "1/2"])
    pump = sign_in(:pump)
    expect pump.send("JOB 0 1") == "OK 4"
    expect pump.send("TASK flow 3 4") == "OK 0"
  })
}

test "logged requests are run again under the old bandwidth, and not the new initial one" {
  with_server(() => {
    ann = sign_in(:ann)
    expect ann.send("JOB 0 1") == "OK 4"
    expect ann.send("TASK flow 3 4") == "OK 0"
    listing = ann.send("SCHEDULE")
    power_loss()
    start_with(["--initial-bandwidth", "1/2"])
    ann.reconnect()
    expect ann.send("SCHEDULE") == listing
  })
}

test "a new folder starts afresh, with a bandwidth of 1/10 by default" {
  with_server(() => {
    pump = sign_in(:pump)
    expect pump.send("JOB 0 1") == "OK 4"
    start_with(["--data", "other"])
    pump.reconnect()
    expect pump.send("JOB 0 1") == "OK 10"
  })
}

test "a bandwidth that isn't a share of the processor stops the start" {
  without_server([], () => {
    bandwidth = each("0/1", "3/2", "1/0", "0.5")
    _ = expect_no_start("--initial-bandwidth {bandwidth}", "--initial-bandwidth")
  })
}

test "with DATA_THERE=1, a missing data folder stops the start, and isn't made" {
  variables: List<Text> = [
    "NODE_TOKENS={Caller.pump.pair()}",
    "OPERATOR_TOKENS={Caller.ann.pair()}",
    "DATA_THERE=1",
  ]
  without_server(variables, () => {
    _ = expect_no_start("--data new", "DATA_THERE")
    expect scenarios.main_host().edit_disk(disk => not disk.folders.has("new"))
  })
}
