// The limit of 16 connections for each node.
import net
import sim
import tasks
import server/scenarios { set_disk_fault }
import /src/main { Caller, host, read_reply, sign_in, start_with, with_server }
import ./token_lists { with_token_list }

with scenarios

// Returns a new connection, and the reply to its sign-in.
fn try_to_sign_in(caller: Caller) -> (net.Conn, Text) {
  :ok(socket) = Net.connect(host, scenarios.port) else panic("the server is listening")
  expect Net.write(socket, "{caller.sign_in_line()}\n") is :sent
  reply = read_reply(socket).trim_end()
  (socket, reply)
}

// Tries a request that changes nothing, and doesn't wait for the disk.
fn is_served(socket: net.Conn) -> Bool {
  Net.write(socket, "JOB\n") is :sent and read_reply(socket) == "ERR bad\n"
}

// Signs pump in until it's refused, and returns the connections that it got.
fn sign_in_until_refused() -> List<net.Conn> {
  var sockets = List<net.Conn>()
  loop {
    (socket, reply) = try_to_sign_in(:pump)
    if reply == "ERR busy" { return sockets }
    expect reply == "OK" and sockets.size < 16
    sockets.push(socket)
  }
}

type Ending =
  | closes
  | resets
  | stops_sending
  | closes_in_mid_line
  | closes_before_its_reply
  | closes_while_the_disk_is_slow
  | resets_while_the_disk_is_slow
  | sends_unknown_line
  | sends_long_line

type Endings = List<Ending> where it.size <= 6

fn end_connection(socket: net.Conn, ending: Ending) {
  if ending is :closes_while_the_disk_is_slow | :resets_while_the_disk_is_slow {
    set_disk_fault(:slow(5s))
  }

  _ = Net.write(socket, match ending {
    :closes | :resets | :stops_sending => ""
    :closes_in_mid_line => "JOB 0"
    :closes_before_its_reply | :closes_while_the_disk_is_slow | :resets_while_the_disk_is_slow =>
      "JOB 0 0\nJOB 0 0\n"
    :sends_unknown_line => "NOPE\n"
    :sends_long_line => "x".repeat(2_000)
  })

  if ending is :resets_while_the_disk_is_slow { scenarios.wait(10ms) }
  if ending is :resets | :resets_while_the_disk_is_slow { Net.reset_on_close(socket) }
  match ending {
    :stops_sending => Net.shutdown(socket)
    :sends_unknown_line | :sends_long_line => {}  // The server closes these.
    else => Net.close(socket)
  }
}

test "a node has 16 connections, and gets one back within a second for each that ends, in any way" (
  endings: Endings,
) {
  with_server(() => {
    var open = sign_in_until_refused(), ended = List<net.Conn>()
    for ending in endings {
      socket = open.remove(Sim.below(open.size))
      end_connection(socket, ending)
      ended.push(socket)
      scenarios.wait(990ms)
      open.append(sign_in_until_refused())
      expect open.size == 16
    }

    expect open.size == 16 and open.all(socket => is_served(socket))
    for caller in [Caller.fan, Caller.ann] { _ = sign_in(caller) }
  })
}

test "a connection counts for as long as it waits for the disk, or its node doesn't read" {
  with_server(() => {
    open = sign_in_until_refused()
    if each(false, true) {
      set_disk_fault(:slow(5s))
      expect Net.write(open[0], "JOB 0 0\n") is :sent
    } else {
      expect Net.write(open[0], "JOB\n".repeat(15_000)) is :sent
      Net.shutdown(open[0])
    }

    scenarios.wait(2s)
    expect sign_in_until_refused().is_empty()
  })
}

test "a node that has stopped sending still gets its replies from a slow disk" {
  with_server(() => {
    (socket, _) = try_to_sign_in(:pump)
    set_disk_fault(:slow(1s))
    expect Net.write(socket, "JOB 0 1\nJOB 0 1\n") is :sent
    Net.shutdown(socket)
    for deadline in [4, 8] { expect read_reply(socket) == "OK {deadline}\n" }
  })
}

test "a connection that's closed for its silence stops counting" {
  with_server(() => {
    open = sign_in_until_refused()
    scenarios.wait(30s)
    for socket in open[3..] { expect is_served(socket) }
    scenarios.wait(31s)
    expect sign_in_until_refused().size == 3 and open.size == 16
  })
}

test "of sign-ins that race, each node gets 16, and an operator with a node's name gets them all" {
  with_token_list("OPERATOR_TOKENS", "pump:{Caller.ann.token}", () => {
    start_with(["NODE_TOKENS={Caller.pump.pair()},{Caller.fan.pair()}"])
    tries = simulate(only: [], () => tasks.map(Caller.all, caller => {
      tasks.map_index(18, _ => try_to_sign_in(caller))
    }))

    expect tries.map(all => all.count(one => one.1 == "OK")) == [16, 16, 18]
    expect tries.map(all => all.count(one => one.1 == "ERR busy")) == [2, 2, 0]
  })
}
