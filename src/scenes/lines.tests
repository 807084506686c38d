// How a connection's lines are read, and when it's closed.
import server/scenarios
import /src/main { Caller, Connection, sign_in, with_server }

with scenarios

test "a refused request leaves the connection open" {
  with_server(() => {
    pump = sign_in(:pump)
    expect pump.send("JOB 1") == "ERR bad"
    expect pump.send("JOB 9223372036854775807 1") == "ERR range"
    expect pump.send("JOB 0 1") == "OK 4"
  })
}

test "requests that are sent together are answered in order, whichever of them are refused" {
  with_server(() => {
    pump = sign_in(:pump)
    ann = sign_in(:ann)
    from_node = "JOB 1\nJOB 9223372036854775807 1\nBANDWIDTH 1/2\nSCHEDULE\nJOB 3 1\nTASK a 1 2\n"
    expect pump.send_bytes(from_node, 10s).bytes()
      == "ERR bad\nERR range\nERR denied\nERR denied\nOK 7\nOK 0\n"

    from_operator = "TASK a 1 2\nBANDWIDTH 1/5\nREPLACE a 1 4 30\nRETIRE a 0\nEND a 30 20\nNOPE\n"
    expect ann.send_bytes(from_operator, 10s).bytes()
      == "ERR exists\nOK\nOK 30\nOK\nOK\nERR unknown\n"

    with_sign_in = "AUTH node {Caller.pump.token}\nTASK b 4 5\nTASK c 1 2\nJOB 0 2\n"
    newcomer = Connection { name: "newcomer" }
    expect newcomer.send_bytes(with_sign_in, 10s).bytes() == "OK\nOK 20\nERR overload\nOK 17\n"
  })
}

test "an argument that isn't UTF-8 is refused like any other malformed one" {
  with_server(() => {
    pump = sign_in(:pump)
    reply = pump.send_bytes(concat(["TASK caf", [0xe9], " 1 2\nJOB 0 1\n"]))
    expect reply.bytes() == "ERR bad\nOK 4\n" and not reply.is_closed()
  })
}

test "a line that isn't a request closes the connection, and the lines after it aren't run" {
  with_server(() => {
    line = each("HELLO", "JOB 0 {"0".repeat(1_024)}")
    pump = sign_in(:pump)
    reply = pump.send_bytes("{line}\nJOB 0 1\n")
    expect reply.bytes() == "ERR unknown\n" and reply.is_closed()
    pump.reconnect()
    expect pump.send("JOB 0 1") == "OK 4"
  })
}

test "a line may have 1,024 bytes, besides its ending, and no more" {
  with_server(() => {
    ending = each("\n", "\r\n")
    (pump, stranger) = (Connection { name: "pump" }, Connection { name: "stranger" })
    expect pump.send_bytes(Caller.pump.sign_in_line().pad_end(1_024) + ending).bytes() == "OK\n"
    expect pump.send_bytes("JOB 0 1".pad_end(1_024) + ending).bytes() == "OK 4\n"

    too_long = pump.send_bytes("JOB 0 1".pad_end(1_025) + ending)
    expect too_long.bytes() == "ERR unknown\n" and too_long.is_closed()
    first_line = stranger.send_bytes(Caller.pump.sign_in_line().pad_end(1_025) + ending)
    expect first_line.bytes() == "ERR unknown\n" and first_line.is_closed()
  })
}

test "a connection that's silent for a minute is closed, and half a request isn't run" {
  with_server(() => {
    (sent, replies) = each(
      ("", ""),
      ("AUTH node {Caller.pump.token}\n", "OK\n"),
      ("AUTH node {Caller.pump.token}\nJOB 0 1", "OK\n"),
    )
    silent = Connection { name: "silent" }
    expect silent.send_bytes(sent, 100ms).bytes() == replies
    expect not silent.send_bytes("", 59s).is_closed()
    last_reply = silent.send_bytes("", 2s)
    expect last_reply.bytes() == "" and last_reply.is_closed()
    pump = sign_in(:pump)
    expect pump.send("JOB 0 1") == "OK 4"
  })
}

test "each request gives a connection another minute" {
  with_server(() => {
    pump = sign_in(:pump)
    for deadline in [4, 8] {
      scenarios.wait(59s)
      expect pump.send("JOB 0 1") == "OK {deadline}"
    }
  })
}

test "a request that's cut short by a client that hangs up isn't run" {
  with_server(() => {
    pump = sign_in(:pump)
    expect pump.send_bytes("JOB 0 1").bytes() == ""
    pump.reconnect()
    expect pump.send("JOB 0 1") == "OK 4"
  })
}
