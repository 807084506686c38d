// Tasks, their owners, the bandwidth and the listing.
import server/scenarios { power_loss, send_sigterm, start }
import /src/main { Caller, Connection, sign_in, with_server }

with scenarios

test "the first example in README.md gets the replies that it shows" {
  with_server(() => {
    ann = sign_in(:ann)
    expect ann.send("TASK flow 1000 2000") == "OK 0"
    expect ann.send("TASK heat 1000 3000") == "ERR overload"
    expect ann.send("JOB 500 100") == "OK 900"
    expect ann.send("JOB 600 100") == "OK 1300"
    expect ann.send("SCHEDULE") == """
      OK 7
      bandwidth 1/4
      utilization 500000/1000000
      last-deadline 1300
      earliest-start 0
      task flow 1000 2000 0
      job 500 100 900
      job 600 100 1300
      """
  })
}

test "a node isn't confirmed for a task whose share is another node's" {
  with_server(() => {
    pump = sign_in(:pump)
    fan = sign_in(:fan)
    expect pump.send("TASK sensor 600 1000") == "OK 0"
    expect fan.send("TASK sensor 600 1000") == "ERR exists"
    expect pump.send("TASK sensor 600 1000") == "OK 0"
  })
}

test "a task stays its owner's through a restart, a new token and an operator of the same name" {
  with_server(() => {
    pump = sign_in(:pump)
    expect pump.send("TASK sensor 600 1000") == "OK 0"
    if each(false, true) { power_loss() } else { send_sigterm() }
    start([
      "NODE_TOKENS=pump:the-first-node's-new-token,{Caller.fan.pair()}",
      "OPERATOR_TOKENS=pump:{Caller.ann.token}",
    ])
    namesake = sign_in(:ann)
    expect namesake.send("TASK sensor 600 1000") == "ERR exists"
    fan = sign_in(:fan)
    expect fan.send("TASK sensor 600 1000") == "ERR exists"
    renewed = Connection { name: "renewed" }
    expect renewed.send("AUTH node the-first-node's-new-token") == "OK"
    expect renewed.send("TASK sensor 600 1000") == "OK 0"
  })
}

test "a node whose name is changed no longer owns its tasks, and an operator has to retire them" {
  with_server(() => {
    pump = sign_in(:pump)
    expect pump.send("TASK a 1 2") == "OK 0"
    start(["NODE_TOKENS=mixer:{Caller.pump.token}"])
    mixer = sign_in(:pump, "as mixer")
    ann = sign_in(:ann)
    expect mixer.send("TASK a 1 2") == "ERR exists"
    expect mixer.send("RETIRE a 500") == "ERR denied"
    expect mixer.send("TASK b 1 2") == "ERR overload"
    expect ann.send("RETIRE a 500") == "OK"
    expect mixer.send("TASK a 1 2") == "OK 500"
  })
}

test "a task that fits beside the old bandwidth too doesn't wait" {
  with_server(() => {
    ann = sign_in(:ann)
    expect ann.send("TASK flow 100 1000") == "OK 0"
    expect ann.send("JOB 86400000000 1000") == "OK 86400004000"
    expect ann.send("BANDWIDTH 1/5") == "OK"
    expect ann.send("TASK heat 1 1000") == "OK 0"
    expect ann.send("TASK level 699 1000") == "OK 86400004000"
  })
}

test "a task waits for the latest lowering whose share it needs, even after a restart" {
  with_server(() => {
    ann = sign_in(:ann)
    expect ann.send("BANDWIDTH 1/2") == "OK"
    expect ann.send("JOB 0 500") == "OK 1000"
    expect ann.send("BANDWIDTH 1/4") == "OK"
    expect ann.send("JOB 0 500") == "OK 3000"
    expect ann.send("BANDWIDTH 1/10") == "OK"
    expect ann.send("TASK a 1 2") == "OK 0"

    if each(false, true) { power_loss() } else { send_sigterm() }
    start([])
    ann.reconnect()
    expect ann.send("TASK b 1 4") == "OK 1000"
    expect ann.send("TASK c 1 10") == "OK 3000"
    expect ann.send("TASK d 1 10") == "ERR overload"
    expect ann.send("TASK a 1 2") == "OK 0"
    expect ann.send("SCHEDULE").lines().has("earliest-start 3000")
  })
}

test "the schedule shows what was admitted and nothing that was refused, even after a restart" {
  with_server(() => {
    ann = sign_in(:ann)
    expect ann.send("TASK flow 1 3") == "OK 0"
    expect ann.send("JOB 3 1") == "OK 7"
    expect ann.send("BANDWIDTH 1/5") == "OK"
    expect ann.send("JOB 0 2") == "OK 17"
    expect ann.send("TASK heat 45 100") == "OK 7"
    expect ann.send("TASK big 1 2") == "ERR overload"
    expect ann.send("TASK flow 1 4") == "ERR exists"
    expect ann.send("BANDWIDTH 3/5") == "ERR overload"
    expect ann.send("JOB 0 9223372036854775807") == "ERR range"
    listing = """
      OK 8
      bandwidth 1/5
      utilization 783334/1000000
      last-deadline 17
      earliest-start 7
      task flow 1 3 0
      task heat 45 100 7
      job 3 1 7
      job 0 2 17
      """
    expect ann.send("SCHEDULE") == listing

    if each(false, true) { power_loss() } else { send_sigterm() }
    start([])
    ann.reconnect()
    expect ann.send("SCHEDULE") == listing
  })
}

test "leading zeros are dropped, a name's case matters, and a bandwidth isn't reduced" {
  with_server(() => {
    ann = sign_in(:ann)
    expect ann.send("JOB 007 01") == "OK 11"
    expect ann.send("TASK a 1 10") == "OK 0"
    expect ann.send("TASK A 1 10") == "OK 0"
    expect ann.send("BANDWIDTH 02/08") == "OK"
    expect ann.send("REPLACE a 2 20 0") == "OK 0"
    expect ann.send("SCHEDULE") == """
      OK 8
      bandwidth 2/8
      utilization 200000/1000000
      last-deadline 11
      earliest-start 0
      task A 1 10 0
      task a 2 20 0
      retired a 1 10 0 0
      job 7 1 11
      """
  })
}
