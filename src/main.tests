// These tests run the real main on a simulated network, disk and clock.
import codec
import concurrency_check { Call, Timing }
import fake_net
import json
import sim
import tasks
import server/scenarios { checkpoint, power_loss, send_sigterm, set_disk_fault, start }

with scenarios

pub const host = "127.0.0.1"
const address = "{host}:{scenarios.port}"

// The clients in the lists of tokens.
pub table Caller | role: Str  | token: Str {
  pump           | "node"     | "token-of-the-first-node"
  fan            | "node"     | "token-of-the-second-node"
  ann            | "operator" | "token-of-the-operator"
}

// How the caller is written in a list of tokens.
pub fn Caller.pair(self) -> Text { "{@name}:{@token}" }

pub fn Caller.sign_in_line(self) -> Text { "AUTH {@role} {@token}" }

// Runs the scene on a server that has a new data folder, and a bandwidth of 1/4.
pub fn with_server(scene: fn()) {
  scenarios.run(
    main,
    settings: [
      "--listen",
      address,
      "--initial-bandwidth",
      "1/4",
      "NODE_TOKENS={Caller.pump.pair()},{Caller.fan.pair()}",
      "OPERATOR_TOKENS={Caller.ann.pair()}",
    ],
    scene,
  )
}

// Runs the scene on a machine that has these variables, where no server has been started.
pub fn without_server(variables: [Text], scene: fn()) {
  scenarios.run(main, autostart: false, settings: variables.map(variable => variable[..]), scene)
}

// Starts the server, after stopping it with SIGTERM if it's running. Earlier options are dropped,
// where `start([])` keeps them.
pub fn start_with(options: [Text]) { start(["--listen", address] + options) }

pub fn start_with_max_advance(limit: Int) { start_with(["--max-advance", "{limit}"]) }

// Expects the server to refuse to start, with a message that has `complaint`. Returns all that it
// printed.
pub fn expect_no_start(options: Str, complaint: Str) -> Text {
  result = scenarios.run_command("--listen {address} {options}")
  expect result.exit_code == 2 and result.stderr.contains(complaint)
  result.stdout + result.stderr
}

// A scene's connection, which is opened when it's first used.
pub data Connection { name: Text, caller: Caller? = none }

// Returns the reply, which is empty if there wasn't one.
pub fn Connection.send(self, request: Str) -> Text {
  @send_bytes("{request}\n", 10s).bytes().utf8_lossy().trim_end()
}

pub fn Connection.send_bytes(self, bytes: [u8], timeout: Duration = 1s) -> scenarios.Reply {
  scenarios.write_bytes(@name, bytes, timeout)
}

// A caller's further connections each need a label.
pub fn sign_in(caller: Caller, label: Str = "") -> Connection {
  connection = Connection { name: "{caller.name} {label}", caller }
  expect connection.send(caller.sign_in_line()) == "OK"
  connection
}

// Hangs up, and signs in again on a new connection.
pub fn Connection.reconnect(self) {
  caller = @caller else panic("it came from sign_in")
  scenarios.close(@name)
  expect @send(caller.sign_in_line()) == "OK"
}

test "jobs from all clients share one chain of deadlines" {
  with_server(() => {
    pump = sign_in(:pump)
    expect pump.send("JOB 3 1") == "OK 7"
    expect pump.send("JOB 9 2") == "OK 17"
    pump_again = sign_in(:pump, "again")
    expect pump_again.send("JOB 14 1") == "OK 21"
  })
}

test "a job that's over 366 days ahead is refused, and doesn't hold up later ones" {
  with_server(() => {
    ann = sign_in(:ann)
    expect ann.send("JOB 1800000000000000 1000") == "OK 1800000000004000"
    expect ann.send("JOB 1800000000000000000 1000") == "ERR far"
    expect ann.send("JOB 9223372036854775807 0") == "ERR far"
    expect ann.send("JOB 9223372036854775807 1") == "ERR range"
    expect ann.send("JOB 1800000000000000 1000") == "OK 1800000000008000"

    expect ann.send("JOB 1831622400008001 0") == "ERR far"
    expect ann.send("JOB 1831622400008000 0") == "OK 1831622400008000"
  })
}

test "a new limit counts only for later jobs, even after a crash" {
  with_server(() => {
    send_sigterm()
    start_with_max_advance(1_000)
    ann = sign_in(:ann)
    expect ann.send("JOB 5000 251") == "ERR far"
    expect ann.send("JOB 5000 250") == "OK 6000"
    expect ann.send("JOB 6997 1") == "ERR far"
    expect ann.send("JOB 6996 1") == "OK 7000"
    expect ann.send("JOB 0 251") == "ERR far"
    expect ann.send("JOB 20000 0") == "ERR far"

    scenarios.kill()
    start_with_max_advance(1_000_000)
    ann.reconnect()
    jobs = "job 5000 250 6000\njob 6996 1 7000"
    expect ann.send("SCHEDULE").ends_with("last-deadline 7000\nearliest-start 0\n{jobs}")
    expect ann.send("JOB 20000 0") == "OK 20000"

    scenarios.kill()
    start_with_max_advance(1)
    ann.reconnect()
    expect ann.send("SCHEDULE")
      .ends_with("last-deadline 20000\nearliest-start 0\n{jobs}\njob 20000 0 20000")
    expect ann.send("JOB 20002 0") == "ERR far"
    expect ann.send("JOB 20001 0") == "OK 20001"
  })
}

test "the largest limit lets any job through that's in range" {
  with_server(() => {
    send_sigterm()
    start_with_max_advance(Int.max_value())
    pump = sign_in(:pump)
    expect pump.send("JOB 0 1") == "OK 4"
    expect pump.send("JOB 9223372036854775807 0") == "OK 9223372036854775807"
  })
}

test "a limit that's out of range or isn't a whole number stops the start" {
  without_server([], () => {
    limit = each("0", "-1", "9223372036854775808", "1.5", "1s")
    _ = expect_no_start("--max-advance {limit}", "--max-advance")
  })
}

// Numbers of every size are drawn, since a mistake in a unit is a mistake in size.
type Shift = Int where 0 <= it <= 62

test "whatever job one client sends, it puts off another's by 366 days at most" (
  arrival_shift: Shift,
  cost_shift: Shift,
) {
  with_server(() => {
    pump = sign_in(:pump)
    expect pump.send("JOB 1000 0") == "OK 1000"
    other = sign_in(each(Caller.fan, Caller.ann))
    _ = other.send("JOB {Int.max_value() >> arrival_shift} {Int.max_value() >> cost_shift}")

    deadline = pump.send("JOB 0 1").trim_prefix("OK ").to_int()
    expect deadline is some(due) and due <= 1_004 + (366 * 24h).micros()
  })
}

test "a refused request leaves the connection open" {
  with_server(() => {
    pump = sign_in(:pump)
    expect pump.send("JOB 1") == "ERR bad"
    expect pump.send("JOB 9223372036854775807 1") == "ERR range"
    expect pump.send("JOB 0 1") == "OK 4"
  })
}

test "requests that are sent together are answered in order, whichever of them are refused" {
  with_server(() => {
    pump = sign_in(:pump)
    ann = sign_in(:ann)
    from_node = "JOB 1\nJOB 9223372036854775807 1\nBANDWIDTH 1/2\nSCHEDULE\nJOB 3 1\nTASK a 1 2\n"
    expect pump.send_bytes(from_node, 10s).bytes()
      == "ERR bad\nERR range\nERR denied\nERR denied\nOK 7\nOK 0\n"

    from_operator = "TASK a 1 2\nBANDWIDTH 1/5\nREPLACE a 1 4 30\nRETIRE a 0\nEND a 30 20\nNOPE\n"
    expect ann.send_bytes(from_operator, 10s).bytes()
      == "ERR exists\nOK\nOK 30\nOK\nOK\nERR unknown\n"

    with_sign_in = "AUTH node {Caller.pump.token}\nTASK b 4 5\nTASK c 1 2\nJOB 0 2\n"
    newcomer = Connection { name: "newcomer" }
    expect newcomer.send_bytes(with_sign_in, 10s).bytes() == "OK\nOK 20\nERR overload\nOK 17\n"
  })
}

test "an argument that isn't UTF-8 is refused like any other malformed one" {
  with_server(() => {
    pump = sign_in(:pump)
    reply = pump.send_bytes(concat(["TASK caf", [0xe9], " 1 2\nJOB 0 1\n"]))
    expect reply.bytes() == "ERR bad\nOK 4\n" and not reply.is_closed()
  })
}

test "a line that isn't a request closes the connection, and the lines after it aren't run" {
  with_server(() => {
    line = each("HELLO", "JOB 0 {"0".repeat(1_024)}")
    pump = sign_in(:pump)
    reply = pump.send_bytes("{line}\nJOB 0 1\n")
    expect reply.bytes() == "ERR unknown\n" and reply.is_closed()
    pump.reconnect()
    expect pump.send("JOB 0 1") == "OK 4"
  })
}

test "a line may have 1,024 bytes, besides its ending, and no more" {
  with_server(() => {
    ending = each("\n", "\r\n")
    (pump, stranger) = (Connection { name: "pump" }, Connection { name: "stranger" })
    expect pump.send_bytes(Caller.pump.sign_in_line().pad_end(1_024) + ending).bytes() == "OK\n"
    expect pump.send_bytes("JOB 0 1".pad_end(1_024) + ending).bytes() == "OK 4\n"

    too_long = pump.send_bytes("JOB 0 1".pad_end(1_025) + ending)
    expect too_long.bytes() == "ERR unknown\n" and too_long.is_closed()
    first_line = stranger.send_bytes(Caller.pump.sign_in_line().pad_end(1_025) + ending)
    expect first_line.bytes() == "ERR unknown\n" and first_line.is_closed()
  })
}

test "a connection that's silent for a minute is closed, and half a request isn't run" {
  with_server(() => {
    (sent, replies) = each(
      ("", ""),
      ("AUTH node {Caller.pump.token}\n", "OK\n"),
      ("AUTH node {Caller.pump.token}\nJOB 0 1", "OK\n"),
    )
    silent = Connection { name: "silent" }
    expect silent.send_bytes(sent, 100ms).bytes() == replies
    expect not silent.send_bytes("", 59s).is_closed()
    last_reply = silent.send_bytes("", 2s)
    expect last_reply.bytes() == "" and last_reply.is_closed()
    pump = sign_in(:pump)
    expect pump.send("JOB 0 1") == "OK 4"
  })
}

test "each request gives a connection another minute" {
  with_server(() => {
    pump = sign_in(:pump)
    for deadline in [4, 8] {
      scenarios.wait(59s)
      expect pump.send("JOB 0 1") == "OK {deadline}"
    }
  })
}

test "a request that's cut short by a client that hangs up isn't run" {
  with_server(() => {
    pump = sign_in(:pump)
    expect pump.send_bytes("JOB 0 1").bytes() == ""
    pump.reconnect()
    expect pump.send("JOB 0 1") == "OK 4"
  })
}

test "the last deadline survives a shutdown and a power failure" {
  with_server(() => {
    pump = sign_in(:pump)
    expect pump.send("JOB 0 1") == "OK 4"
    since = checkpoint()
    send_sigterm()
    expect since.exit_codes() == [0]

    start([])
    pump.reconnect()
    expect pump.send("JOB 0 1") == "OK 8"
    power_loss()
    start([])
    pump.reconnect()
    expect pump.send("JOB 0 1") == "OK 12"
  })
}

test "tasks keep their shares after a shutdown and a power failure" {
  with_server(() => {
    pump = sign_in(:pump)
    expect pump.send("TASK flow 1 3") == "OK 0"
    send_sigterm()
    start([])
    pump.reconnect()
    expect pump.send("TASK heat 5 12") == "OK 0"
    power_loss()
    start([])
    pump.reconnect()
    expect pump.send("TASK more 1 1000000") == "ERR overload"
    expect pump.send("TASK flow 1 4") == "ERR exists"
  })
}

test "a node isn't confirmed for a task whose share is another node's" {
  with_server(() => {
    pump = sign_in(:pump)
    fan = sign_in(:fan)
    expect pump.send("TASK sensor 600 1000") == "OK 0"
    expect fan.send("TASK sensor 600 1000") == "ERR exists"
    expect pump.send("TASK sensor 600 1000") == "OK 0"
  })
}

test "a task stays its owner's through a restart, a new token and an operator of the same name" {
  with_server(() => {
    pump = sign_in(:pump)
    expect pump.send("TASK sensor 600 1000") == "OK 0"
    if each(false, true) { power_loss() } else { send_sigterm() }
    start([
      "NODE_TOKENS=pump:the-first-node's-new-token,{Caller.fan.pair()}",
      "OPERATOR_TOKENS=pump:{Caller.ann.token}",
    ])
    namesake = sign_in(:ann)
    expect namesake.send("TASK sensor 600 1000") == "ERR exists"
    fan = sign_in(:fan)
    expect fan.send("TASK sensor 600 1000") == "ERR exists"
    renewed = Connection { name: "renewed" }
    expect renewed.send("AUTH node the-first-node's-new-token") == "OK"
    expect renewed.send("TASK sensor 600 1000") == "OK 0"
  })
}

test "a changed bandwidth outlasts a restart, and so does the start time that it set" {
  with_server(() => {
    ann = sign_in(:ann)
    expect ann.send("JOB 0 25") == "OK 100"
    expect ann.send("BANDWIDTH 1/10") == "OK"
    if each(false, true) { power_loss() } else { send_sigterm() }
    start([])
    ann.reconnect()
    expect ann.send("JOB 0 1") == "OK 110"
    expect ann.send("TASK flow 9 10") == "OK 100"
    expect ann.send("BANDWIDTH 1/9") == "ERR overload"
  })
}

test "a task that fits beside the old bandwidth too doesn't wait" {
  with_server(() => {
    ann = sign_in(:ann)
    expect ann.send("TASK flow 100 1000") == "OK 0"
    expect ann.send("JOB 86400000000 1000") == "OK 86400004000"
    expect ann.send("BANDWIDTH 1/5") == "OK"
    expect ann.send("TASK heat 1 1000") == "OK 0"
    expect ann.send("TASK level 699 1000") == "OK 86400004000"
  })
}

test "a task waits for the latest lowering whose share it needs, even after a restart" {
  with_server(() => {
    ann = sign_in(:ann)
    expect ann.send("BANDWIDTH 1/2") == "OK"
    expect ann.send("JOB 0 500") == "OK 1000"
    expect ann.send("BANDWIDTH 1/4") == "OK"
    expect ann.send("JOB 0 500") == "OK 3000"
    expect ann.send("BANDWIDTH 1/10") == "OK"
    expect ann.send("TASK a 1 2") == "OK 0"

    if each(false, true) { power_loss() } else { send_sigterm() }
    start([])
    ann.reconnect()
    expect ann.send("TASK b 1 4") == "OK 1000"
    expect ann.send("TASK c 1 10") == "OK 3000"
    expect ann.send("TASK d 1 10") == "ERR overload"
    expect ann.send("TASK a 1 2") == "OK 0"
    expect ann.send("SCHEDULE").lines().has("earliest-start 3000")
  })
}

// What a build that saved no old bandwidths left after SIGTERM. It began with 1/2, and was sent
// `JOB 0 500`, `BANDWIDTH 1/4` and the operator's `TASK a 1 10`.
const old_snapshot =
  "0a0a0a0a0a0a0a0a0a0a0a0a0a0a0a0a0a0a0a0a0a0a0a0a0a0a0a0a0a0a0a0a0a0a0a0a0a0a0a0a0a"
    + "0a0a0a0a0a0a313732303431303635202332203136310a0a34393931323335303820302052c38c6c82"
    + "4e4a4cad010419e80319e803c1247c85df30f461b3b964dbcdde416119e80382df30e63d43616e6ec0"
    + "291501fb4ac108f283894bca9b64db19e8030019f4010a0a323138343231333439362031200a"

// Stops the server, and puts a snapshot or a log in the data folder `old`. One of its two files is
// in use.
fn write_old_folder(hex: Str, in_use: Int = 1) {
  send_sigterm()
  scenarios.write_file("old/state_machine.{1 - in_use}", "\n{"-".repeat(62)}\n")
  scenarios.write_file("old/state_machine.{in_use}", codec.from_hex(hex) else panic("it's hex"))
}

test "data with no old bandwidth opens as it was confirmed, and new tasks still wait" {
  with_server(() => {
    write_old_folder(old_snapshot)
    for task in ["b", "c"] {
      start_with(["--data", "old"])
      ann = sign_in(:ann, task)
      expect ann.send("TASK a 1 10") == "OK 1000"
      expect ann.send("TASK {task} 1 10") == "OK 1000"
      listing = ann.send("SCHEDULE")
      expect listing.contains("last-deadline 1000\nearliest-start 1000\ntask a 1 10 1000\n")
      expect listing.lines().has("bandwidth 1/4") and listing.ends_with("job 0 500 1000")
      send_sigterm()
    }
  })
}

test "the schedule shows what was admitted and nothing that was refused, even after a restart" {
  with_server(() => {
    ann = sign_in(:ann)
    expect ann.send("TASK flow 1 3") == "OK 0"
    expect ann.send("JOB 3 1") == "OK 7"
    expect ann.send("BANDWIDTH 1/5") == "OK"
    expect ann.send("JOB 0 2") == "OK 17"
    expect ann.send("TASK heat 45 100") == "OK 7"
    expect ann.send("TASK big 1 2") == "ERR overload"
    expect ann.send("TASK flow 1 4") == "ERR exists"
    expect ann.send("BANDWIDTH 3/5") == "ERR overload"
    expect ann.send("JOB 0 9223372036854775807") == "ERR range"
    listing = """
      OK 8
      bandwidth 1/5
      utilization 783334/1000000
      last-deadline 17
      earliest-start 7
      task flow 1 3 0
      task heat 45 100 7
      job 3 1 7
      job 0 2 17
      """
    expect ann.send("SCHEDULE") == listing

    if each(false, true) { power_loss() } else { send_sigterm() }
    start([])
    ann.reconnect()
    expect ann.send("SCHEDULE") == listing
  })
}

test "a job that can't be saved isn't admitted" {
  with_server(() => {
    pump = sign_in(:pump)
    set_disk_fault(:full)
    expect pump.send("JOB 0 100") == "ERR down"
    set_disk_fault(:ok)
    scenarios.wait(10s)
    pump.reconnect()
    expect pump.send("JOB 0 1") == "OK 4"
  })
}

test "a failed sync is answered with UNSURE, and the requests behind it aren't run" {
  with_server(() => {
    ann = sign_in(:ann)
    set_disk_fault(:error)
    reply = ann.send_bytes("JOB 0 1\nTASK flow 1 2\n", 30s)
    expect reply.bytes() == "UNSURE\n" and reply.is_closed()
    set_disk_fault(:ok)
    start([])
    ann.reconnect()
    expect ann.send("TASK flow 3 4") == "OK 0"
  })
}

test "the initial bandwidth is ignored on an old folder, even one that has had no request" {
  with_server(() => {
    if each(false, true) { power_loss() } else { send_sigterm() }
    start_with(["--initial-bandwidth", "1/2"])
    pump = sign_in(:pump)
    expect pump.send("JOB 0 1") == "OK 4"
    expect pump.send("TASK flow 3 4") == "OK 0"
  })
}

test "logged requests are run again under the old bandwidth, and not the new initial one" {
  with_server(() => {
    ann = sign_in(:ann)
    expect ann.send("JOB 0 1") == "OK 4"
    expect ann.send("TASK flow 3 4") == "OK 0"
    listing = ann.send("SCHEDULE")
    power_loss()
    start_with(["--initial-bandwidth", "1/2"])
    ann.reconnect()
    expect ann.send("SCHEDULE") == listing
  })
}

test "a new folder starts afresh, with a bandwidth of 1/10 by default" {
  with_server(() => {
    pump = sign_in(:pump)
    expect pump.send("JOB 0 1") == "OK 4"
    start_with(["--data", "other"])
    pump.reconnect()
    expect pump.send("JOB 0 1") == "OK 10"
  })
}

test "a bandwidth that isn't a share of the processor stops the start" {
  without_server([], () => {
    bandwidth = each("0/1", "3/2", "1/0", "0.5")
    _ = expect_no_start("--initial-bandwidth {bandwidth}", "--initial-bandwidth")
  })
}

test "a client that doesn't sign in is turned away, and its requests aren't run" {
  with_server(() => {
    first_line = each(
      "JOB 0 1",
      "AUTH node",
      "AUTH node guess",
      "AUTH operator {Caller.pump.token}",
      "AUTH pump {Caller.pump.token}",
      "AUTH node {Caller.ann.token}",
      "AUTH node {Caller.pump.token.first_bytes(20)}",
      "AUTH node {Caller.pump.token} extra",
    )
    stranger = Connection { name: "stranger" }
    reply = stranger.send_bytes("{first_line}\nJOB 0 1\n")
    expect reply.bytes() == "ERR denied\n" and reply.is_closed()
    pump = sign_in(:pump)
    expect pump.send("JOB 0 1") == "OK 4"
  })
}

table FirstLine  | bytes: Str                        | refusal: Str {
  wrong_token    | "AUTH node nope\n"                | "ERR denied\n"
  no_sign_in     | "JOB 0 1\n"                       | "ERR denied\n"
  guess_too_many | "AUTH node nope\n"                | "ERR busy\n"
  one_too_many   | "AUTH node {Caller.pump.token}\n" | "ERR busy\n"
  too_long       | "AUTH node "                      | "ERR unknown\n"
}

type GapMillis = Int where 5 <= it <= 1_000
type ChunkSize = Int where 1 <= it <= 2_000

test "a refused stranger gets its reply and is cut off within a second, whatever it goes on sending" (
  gap: GapMillis,
  size: ChunkSize,
) {
  with_server(() => {
    first_line = each(FirstLine.all)
    if first_line is :guess_too_many {
      _ = tasks.map_index(30, n => sign_in_from_public_address("guess-{n}"))
    }

    if first_line is :one_too_many {
      for n in 0..16 { _ = sign_in(:pump, "{n}") }
    }

    socket = connect_from_public_address()
    padding = if first_line is :too_long { "x".repeat(1_024) } else { "" }
    expect Net.write(socket, "{first_line.bytes}{padding}") is :sent
    expect read_reply(socket) == first_line.refusal

    // The end of the server's output says nothing, but a write fails once it has let go.
    _ = tasks.within(990ms, () => {
      while tasks.sleep(Duration.from_ms(gap)) is :woke { _ = Net.write(socket, "x".repeat(size)) }
    })

    _ = Net.write(socket, "x")
    _ = tasks.sleep(10ms)
    expect Net.write(socket, "x") is :closed
  })
}

test "after 30 wrong tokens, a public address can't guess for a while, but a long token works" {
  with_server(() => {
    replies = tasks.map_index(31, n => sign_in_from_public_address("guess-{n}"))
    expect replies.count(reply => reply == "ERR denied\n") == 30
    expect replies.count(reply => reply == "ERR busy\n") == 1
    expect sign_in_from_public_address(Caller.pump.token) == "OK\n"
    scenarios.wait(2s)
    expect sign_in_from_public_address("guess") == "ERR denied\n"
  })
}

fn sign_in_from_public_address(token: Str) -> Text {
  socket = connect_from_public_address()
  expect Net.write(socket, "AUTH node {token}\n") is :sent
  read_reply(socket)
}

// A scene's own connections all come from this machine, whose wrong tokens aren't counted.
fn connect_from_public_address() -> net.Conn {
  fake_net.at(fake_net.nth_address(1))
  :ok(socket) = Net.connect(host, scenarios.port) else panic("the server is listening")
  socket
}

fn read_reply(socket: net.Conn) -> Text {
  var reply = List<u8>()
  while not reply.ends_with("\n") { expect Net.read(socket, edit reply, 100) is :ok(_) }
  reply.utf8_lossy()
}

test "a node can't change the bandwidth or read the schedule" {
  with_server(() => {
    pump = sign_in(:pump)
    expect pump.send("BANDWIDTH 1/2") == "ERR denied"
    expect pump.send("SCHEDULE") == "ERR denied"
    expect pump.send("JOB 0 1") == "OK 4"
  })
}

test "a node can't become an operator by signing in again" {
  with_server(() => {
    pump = sign_in(:pump)
    reply = pump.send_bytes("AUTH operator {Caller.ann.token}\nSCHEDULE\n")
    expect reply.bytes() == "ERR unknown\n" and reply.is_closed()
  })
}

test "no token is logged or saved, even one that's sent in the wrong place" {
  with_server(() => {
    since = checkpoint()
    stranger = Connection { name: "stranger" }
    expect stranger.send("AUTH operator {Caller.pump.token}") == "ERR denied"
    ann = sign_in(:ann)
    expect ann.send("JOB 0 1") == "OK 4"
    expect ann.send("JOB {Caller.ann.token}") == "ERR bad"
    expect ann.send("{Caller.ann.token}") == "ERR unknown"
    send_sigterm()
    for token in [Caller.pump.token, Caller.ann.token] {
      expect since.places_reached(token) == [] and scenarios.count_writes_containing(token) == 0
    }
  })
}

test "a missing list of tokens stops the start" {
  (given, missing) = each(("NODE_TOKENS", "OPERATOR_TOKENS"), ("OPERATOR_TOKENS", "NODE_TOKENS"))
  without_server(["{given}={Caller.ann.pair()}"], () => { _ = expect_no_start("", missing) })
}

test "a token that both roles have stops the start" {
  variables: List<Text> = [
    "NODE_TOKENS={Caller.pump.pair()}",
    "OPERATOR_TOKENS=ann:{Caller.pump.token}",
  ]
  without_server(variables, () => { _ = expect_no_start("", "also in OPERATOR_TOKENS") })
}

// Starts the server with these tokens in the named list, and a good one in the other.
fn with_token_list(list: Str, tokens: Str, scene: fn()) {
  other = if list == "NODE_TOKENS" { "OPERATOR_TOKENS" } else { "NODE_TOKENS" }
  without_server(["{list}={tokens}", "{other}=pump:token-in-the-other-list"], scene)
}

fn expect_list_refused(list: Str, fault: Str, tokens: [Str]) {
  output = expect_no_start("--data new", "error: {list}: {fault}")
  for token in tokens { expect not output.contains(token) }
  expect scenarios.main_host()
    .edit_disk(disk => disk.files.is_empty() and not disk.folders.has("new"))
}

// Starts the server, and signs in with each token.
fn sign_in_each(list: Str, tokens: [Str]) -> List<Connection> {
  start_with(["--initial-bandwidth", "1/4"])
  role = if list == "NODE_TOKENS" { "node" } else { "operator" }
  clients = tokens.map(token => Connection { name: token })
  for at, client in clients { expect client.send("AUTH {role} {tokens[at]}") == "OK" }
  clients
}

test "a name that comes twice in a list stops the start" {
  (list, name) = each(("NODE_TOKENS", "pump"), ("OPERATOR_TOKENS", "ann"))
  tokens: [Str] = ["first-node-token-0001", "second-node-token-0002", "third-node-token-0003"]
  with_token_list(list, "{name}:{tokens[0]},fan:{tokens[1]},{name}:{tokens[2]}", () => {
    expect_list_refused(list, "has the same name twice", tokens)
  })
}

type Holder = pump | pump_2 | fan | ann
type Holders = List<Holder> where it.size <= 4

// The library reads both of these forms.
fn token_list(pairs: [(Text, Text)], is_json: Bool) -> Text {
  if is_json or pairs.is_empty() {
    " {json.encode(Map.of(pairs, ((name, token)) => (token, name)))}"
  } else {
    pairs.map(((name, token)) => "{name}:{token}").join(",")
  }
}

test "a list is accepted exactly when each token is a client of its own" (holders: Holders) {
  list = each("NODE_TOKENS", "OPERATOR_TOKENS")
  pairs = List.filled_by(holders.size, at => ("{holders[at].name}", "a-token:number-{at}"))
  tokens = pairs.map(((_, token)) => token[..])
  with_token_list(list, token_list(pairs, each(false, true)), () => {
    if Set.of(holders).size < holders.size {
      return expect_list_refused(list, "has the same name twice", tokens)
    }

    for at, client in sign_in_each(list, tokens) {
      expect client.send("TASK a 3 4") == if at == 0 { "OK 0" } else { "ERR exists" }
    }
  })
}

test "a token of 15 bytes stops the start, and one of 16 signs in" {
  (list, token) =
    (each("NODE_TOKENS", "OPERATOR_TOKENS"), each("0123456789abcde", "0123456789abcdef"))
  with_token_list(list, "ann:{token}", () => {
    if token.size == 16 {
      _ = sign_in_each(list, [token])
    } else {
      expect_list_refused(list, "has a token under 16 bytes", [token])
    }
  })
}

// What a token ends with. In JSON, a backslash takes two bytes to write.
table Letter | text: Str {
  ascii      | "q"
  colon      | ":"
  backslash  | "\\"
  two_bytes  | "é"
}

type TokenSize = Int where 12 <= it <= 19

test "wherever a token is in a list, and however it's written, it needs 16 bytes" (
  letter: Letter,
  size: TokenSize,
) {
  list = each("NODE_TOKENS", "OPERATOR_TOKENS")
  token = "X".repeat(size - 2 * letter.text.size) + letter.text.repeat(2)
  var pairs: List<(Text, Text)> = [("pump", Caller.pump.token), ("fan", Caller.fan.token)]
  pairs.insert(each(0..=2), ("a-name-of-over-16-bytes", token))
  tokens = pairs.map(pair => pair.1[..])
  with_token_list(list, token_list(pairs, each(false, true)), () => {
    if size >= 16 {
      _ = sign_in_each(list, tokens)
    } else {
      expect_list_refused(list, "has a token under 16 bytes", tokens)
    }
  })
}

test "a node and an operator may share a name" {
  list = each("NODE_TOKENS", "OPERATOR_TOKENS")
  with_token_list(list, "{Caller.pump.pair()}", () => {
    _ = sign_in_each(list, [Caller.pump.token])
  })
}

test "with DATA_THERE=1, a missing data folder stops the start, and isn't made" {
  variables: List<Text> = [
    "NODE_TOKENS={Caller.pump.pair()}",
    "OPERATOR_TOKENS={Caller.ann.pair()}",
    "DATA_THERE=1",
  ]
  without_server(variables, () => {
    _ = expect_no_start("--data new", "DATA_THERE")
    expect scenarios.main_host().edit_disk(disk => not disk.folders.has("new"))
  })
}

// ## Retiring and replacing a task

test "a retired task's name is free at once, its share is held, and no other node can retire it" {
  with_server(() => {
    pump = sign_in(:pump)
    fan = sign_in(:fan)
    ann = sign_in(:ann)
    expect pump.send("TASK flow 500 1000") == "OK 0"
    expect pump.send("RETIRE flow 5000") == "OK"
    expect pump.send("RETIRE flow 5000") == "ERR missing"
    expect fan.send("TASK heat 1 4") == "OK 0"
    expect fan.send("TASK flow 1 2") == "OK 5000"
    expect fan.send("TASK x 1 1000") == "ERR overload"
    expect ann.send("SCHEDULE") == """
      OK 7
      bandwidth 1/4
      utilization 750000/1000000
      last-deadline 0
      earliest-start 5000
      task heat 1 4 0
      task flow 1 2 5000
      retired flow 500 1000 0 5000
      """

    expect pump.send("RETIRE flow 9000") == "ERR denied"
    expect pump.send("REPLACE flow 1 2 9000") == "ERR denied"
    expect pump.send("RETIRE flow") == "ERR bad"
    expect pump.send("REPLACE nope 1 0 0") == "ERR bad"
    expect pump.send("REPLACE nope 1 2 0") == "ERR missing"

    // An operator's replacement is still the node's task.
    expect ann.send("REPLACE heat 1 5 1000") == "OK 1000"
    expect ann.send("TASK heat 1 5") == "ERR exists"
    expect fan.send("TASK heat 1 5") == "OK 1000"
  })
}

test "a raise is held until the last deadline reaches the ends of the tasks whose shares it needs" {
  with_server(() => {
    ann = sign_in(:ann)
    for name in ["a", "b", "c"] { expect ann.send("TASK {name} 1 4") == "OK 0" }
    expect ann.send("RETIRE a 3000") == "OK"
    expect ann.send("RETIRE b 6000") == "OK"
    expect ann.send("BANDWIDTH 4/5") == "ERR overload"
    expect ann.send("BANDWIDTH 3/4") == "ERR held 6000"
    expect ann.send("JOB 2995 1") == "OK 2999"
    expect ann.send("BANDWIDTH 1/2") == "ERR held 3000"
    expect ann.send("JOB 3000 0") == "OK 3000"
    expect ann.send("BANDWIDTH 1/2") == "OK"
    expect ann.send("JOB 0 100") == "OK 3200"
  })
}

test "a task waits for both lowerings and retired tasks, even after a restart" {
  with_server(() => {
    start_with(["--data", "half", "--initial-bandwidth", "1/2"])
    ann = sign_in(:ann)
    expect ann.send("TASK a 1 2") == "OK 0"
    expect ann.send("JOB 0 2000") == "OK 4000"
    expect ann.send("BANDWIDTH 1/4") == "OK"
    expect ann.send("RETIRE a 7000") == "OK"
    if each(false, true) { power_loss() } else { send_sigterm() }
    start_with(["--data", "half"])
    ann.reconnect()
    expect ann.send("TASK b 1 4") == "OK 4000"
    expect ann.send("TASK c 1 2") == "OK 7000"
    expect ann.send("BANDWIDTH 2/8") == "OK"
    expect ann.send("BANDWIDTH 1/5") == "OK"
    expect ann.send("REPLACE b 1 8 0") == "OK 4000"
  })
}

test "an end is held to the limit, and a restart with another limit changes no answer" {
  with_server(() => {
    send_sigterm()
    start_with_max_advance(1_000)
    ann = sign_in(:ann)
    expect ann.send("TASK a 1 10") == "OK 0"
    expect ann.send("TASK b 1 10") == "OK 0"
    expect ann.send("RETIRE a 90000") == "OK"
    expect ann.send("JOB 5000 0") == "OK 5000"
    expect ann.send("RETIRE b 6001") == "ERR far"
    expect ann.send("REPLACE b 1 1 6001") == "ERR far"
    expect ann.send("REPLACE b 1 10 6001") == "ERR exists"
    expect ann.send("RETIRE b 6000") == "OK"

    scenarios.kill()
    start_with_max_advance(each(1, 1_000_000))
    ann.reconnect()
    listing = ann.send("SCHEDULE")
    expect listing.starts_with("OK 7\n")
    expect listing.ends_with("retired b 1 10 0 6000\nretired a 1 10 0 90000\njob 5000 0 5000")
  })
}

test "a replacement starts at the old task's end, or later if it needs a share that's held" {
  with_server(() => {
    ann = sign_in(:ann)
    expect ann.send("TASK a 1 4") == "OK 0"
    expect ann.send("TASK b 1 4") == "OK 0"
    expect ann.send("RETIRE b 8000") == "OK"
    expect ann.send("REPLACE a 4 5 2000") == "ERR overload"
    expect ann.send("REPLACE a 1 2 2000") == "OK 2000"
    expect ann.send("REPLACE a 1 2 2000") == "OK 2000"
    expect ann.send("REPLACE a 3 4 3000") == "OK 8000"

    if each(false, true) { scenarios.kill() } else { send_sigterm() }
    start([])
    ann.reconnect()
    listing = ann.send("SCHEDULE").lines()
    expect listing[0] == "OK 8"
      and listing.last_items(4) == [
        "task a 3 4 8000",
        "retired a 1 4 0 2000",
        "retired a 1 2 2000 3000",
        "retired b 1 4 0 8000",
      ]
  })
}

test "a REPLACE that's sent again with a later end is refused, and an operator corrects the end" {
  with_server(() => {
    pump = sign_in(:pump)
    fan = sign_in(:fan)
    ann = sign_in(:ann)
    expect pump.send("TASK a 3 4") == "OK 0"
    expect pump.send("REPLACE a 1 4 5000") == "OK 5000"
    expect pump.send("REPLACE a 1 4 50000") == "ERR exists"
    expect pump.send("REPLACE a 1 4 5001") == "ERR exists"
    expect pump.send("REPLACE a 1 4 5000") == "OK 5000"
    expect pump.send("REPLACE a 1 4 500") == "OK 5000"
    expect fan.send("REPLACE a 1 4 50000") == "ERR denied"

    expect ann.send("END a 5000 50000") == "ERR overload"
    expect pump.send("RETIRE a 0") == "OK"
    expect ann.send("END a 5000 50000") == "OK"
    expect pump.send("TASK a 1 4") == "OK 50000"
    expect fan.send("TASK b 1 2") == "OK 50000"
  })
}

test "a REPLACE with the task's own cost and period is answered before its end is held to a limit" {
  with_server(() => {
    send_sigterm()
    start_with_max_advance(1_000)
    ann = sign_in(:ann)
    expect ann.send("TASK b 1 10") == "OK 0"
    expect ann.send("JOB 5000 0") == "OK 5000"
    expect ann.send("REPLACE b 1 10 6001") == "ERR exists"
    expect ann.send("REPLACE b 1 10 0") == "OK 0"
    expect ann.send("RETIRE b 1") == "OK"
  })
}

test "leading zeros are dropped, a name's case matters, and a bandwidth isn't reduced" {
  with_server(() => {
    ann = sign_in(:ann)
    expect ann.send("JOB 007 01") == "OK 11"
    expect ann.send("TASK a 1 10") == "OK 0"
    expect ann.send("TASK A 1 10") == "OK 0"
    expect ann.send("BANDWIDTH 02/08") == "OK"
    expect ann.send("REPLACE a 2 20 0") == "OK 0"
    expect ann.send("SCHEDULE") == """
      OK 8
      bandwidth 2/8
      utilization 200000/1000000
      last-deadline 11
      earliest-start 0
      task A 1 10 0
      task a 2 20 0
      retired a 1 10 0 0
      job 7 1 11
      """
  })
}

test "a node whose name is changed no longer owns its tasks, and an operator has to retire them" {
  with_server(() => {
    pump = sign_in(:pump)
    expect pump.send("TASK a 1 2") == "OK 0"
    start(["NODE_TOKENS=mixer:{Caller.pump.token}"])
    mixer = sign_in(:pump, "as mixer")
    ann = sign_in(:ann)
    expect mixer.send("TASK a 1 2") == "ERR exists"
    expect mixer.send("RETIRE a 500") == "ERR denied"
    expect mixer.send("TASK b 1 2") == "ERR overload"
    expect ann.send("RETIRE a 500") == "OK"
    expect mixer.send("TASK a 1 2") == "OK 500"
  })
}

test "the change of rate in README.md" {
  with_server(() => {
    pump = sign_in(:pump)
    expect pump.send("TASK flow 100 1000") == "OK 0"
    expect pump.send("REPLACE flow 100 500 60000") == "OK 60000"
  })
}

test "a sensor's rate can be changed again and again" {
  with_server(() => {
    pump = sign_in(:pump)
    expect pump.send("TASK flow 1 10") == "OK 0"
    for n in 2..=20 {
      expect pump.send("REPLACE flow {n} {10 * n} {1_000 * n}") == "OK {1_000 * n}"
    }
  })
}

// What the build before retirements left after SIGTERM. It began with 1/4, and was sent pump's
// `TASK flow 1 2`.
const snapshot_before_retirements =
  "0a0a0a0a0a0a0a0a0a0a0a0a0a0a0a0a0a0a0a0a0a0a0a0a0a0a0a0a0a0a0a0a0a0a0a0a0a0a0a0a0a"
    + "0a0a0a0a0a0a373535323431383633202332203134310a0a3332333832363833303820302052c2aa79"
    + "824e4a4cad010400c1247c85df30f461b3b964dbcdde44666c6f770082df30e63d4470756d70c0ccff"
    + "01020a0a323138343231333439362031200a"

test "a task that was saved before there were retirements can be replaced, by its owner" {
  with_server(() => {
    write_old_folder(snapshot_before_retirements)
    start_with(["--data", "old"])
    fan = sign_in(:fan)
    expect fan.send("RETIRE flow 500") == "ERR denied"
    pump = sign_in(:pump)
    expect pump.send("TASK flow 1 2") == "OK 0"
    expect pump.send("REPLACE flow 3 4 500") == "OK 500"
  })
}

// ## Correcting an end

test "an operator's correction ends a long wait, and a refused one changes nothing" {
  with_server(() => {
    pump = sign_in(:pump)
    ann = sign_in(:ann)
    expect pump.send("TASK flow 1 2") == "OK 0"
    expect pump.send("RETIRE flow 9000000") == "OK"
    expect ann.send("BANDWIDTH 3/4") == "ERR held 9000000"
    expect ann.send("END flow 9000000 9000") == "OK"
    expect ann.send("END flow 9000000 9000") == "ERR missing"
    expect ann.send("BANDWIDTH 3/4") == "ERR held 9000"
    expect ann.send("TASK heat 1 2") == "OK 9000"
    listing = """
      OK 6
      bandwidth 1/4
      utilization 500000/1000000
      last-deadline 0
      earliest-start 9000
      task heat 1 2 9000
      retired flow 1 2 0 9000
      """
    expect ann.send("SCHEDULE") == listing

    expect pump.send("END flow 9000") == "ERR bad"
    expect pump.send("END flow 9000 8000") == "ERR denied"
    expect pump.send("END nope 1 0") == "ERR denied"
    expect ann.send("END flow 9000 -1") == "ERR bad"
    expect ann.send("END flow 8999 0") == "ERR missing"
    expect ann.send("END heat 9000 0") == "ERR missing"
    expect ann.send("END flow 9000 9001") == "ERR overload"
    expect ann.send("SCHEDULE") == listing
  })
}

test "a task keeps its start after a correction, until it's retired and registered again" {
  with_server(() => {
    pump = sign_in(:pump)
    ann = sign_in(:ann)
    expect pump.send("TASK a 1 2") == "OK 0"
    expect pump.send("REPLACE a 3 4 70000") == "OK 70000"
    expect ann.send("END a 70000 7000") == "OK"
    expect pump.send("TASK a 3 4") == "OK 70000"
    expect pump.send("RETIRE a 0") == "OK"
    expect pump.send("TASK a 3 4") == "OK 7000"
  })
}

test "a task whose end is before its start holds its share until that end" {
  with_server(() => {
    ann = sign_in(:ann)
    expect ann.send("TASK a 3 4") == "OK 0"
    expect ann.send("RETIRE a 1000") == "OK"
    expect ann.send("TASK b 1 2") == "OK 1000"
    expect ann.send("RETIRE b 600") == "OK"
    expect ann.send("END a 1000 0") == "OK"
    expect ann.send("TASK c 1 2") == "OK 600"
  })
}

test "an end can be corrected to after the start of its replacement, which keeps that start" {
  with_server(() => {
    pump = sign_in(:pump)
    fan = sign_in(:fan)
    ann = sign_in(:ann)
    expect pump.send("TASK a 1 4") == "OK 0"
    expect pump.send("REPLACE a 1 2 1000") == "OK 1000"
    expect ann.send("END a 1000 3000") == "OK"
    expect pump.send("TASK a 1 2") == "OK 1000"
    expect pump.send("REPLACE a 1 2 1000") == "OK 1000"
    expect pump.send("REPLACE a 1 2 3000") == "ERR exists"
    expect fan.send("TASK b 1 4") == "OK 3000"
  })
}

test "a corrected task is listed after the others with its end, even after a crash" {
  with_server(() => {
    ann = sign_in(:ann)
    expect ann.send("TASK a 1 10") == "OK 0"
    expect ann.send("TASK b 1 10") == "OK 0"
    for request in ["RETIRE a 1000", "RETIRE b 2000", "END a 1000 2000", "END b 2000 2000"] {
      expect ann.send(request) == "OK"
    }

    scenarios.kill()
    start([])
    ann.reconnect()
    listing = ann.send("SCHEDULE")
    expect listing.starts_with("OK 6\n")
    expect listing.ends_with("earliest-start 2000\nretired b 1 10 0 2000\nretired a 1 10 0 2000")
    expect ann.send("TASK c 13 20") == "OK 2000"
  })
}

test "of two retired tasks that match, the last one listed is corrected" {
  with_server(() => {
    ann = sign_in(:ann)
    expect ann.send("TASK a 1 10") == "OK 0"
    expect ann.send("REPLACE a 1 5 5000") == "OK 5000"
    expect ann.send("RETIRE a 5000") == "OK"
    expect ann.send("END a 5000 0") == "OK"

    send_sigterm()
    start([])
    ann.reconnect()
    listing = ann.send("SCHEDULE")
    expect listing.starts_with("OK 6\n")
    expect listing.ends_with("retired a 1 5 5000 0\nretired a 1 10 0 5000")

    // So a repeat corrects the other one.
    expect ann.send("END a 5000 0") == "OK"
    expect ann.send("END a 5000 0") == "ERR missing"
  })
}

test "only a later end is held to the limit, and a restart with another one keeps it" {
  with_server(() => {
    send_sigterm()
    start_with_max_advance(1_000)
    ann = sign_in(:ann)
    expect ann.send("TASK a 1 10") == "OK 0"
    expect ann.send("RETIRE a 90000") == "OK"
    expect ann.send("JOB 5000 0") == "OK 5000"
    expect ann.send("END a 90000 90001") == "ERR far"
    expect ann.send("END a 90000 80000") == "OK"
    expect ann.send("END a 80000 5500") == "OK"
    expect ann.send("END a 5500 6001") == "ERR far"
    expect ann.send("END a 5500 6000") == "OK"

    scenarios.kill()
    start_with_max_advance(each(1, 1_000_000))
    ann.reconnect()
    listing = ann.send("SCHEDULE")
    expect listing.starts_with("OK 6\n")
    expect listing.ends_with("retired a 1 10 0 6000\njob 5000 0 5000")
  })
}

// What the build before corrections left after SIGTERM. It began with 1/4, and was sent pump's
// `TASK flow 1 2`, `JOB 2000 100`, `RETIRE flow 9000` and `TASK heat 1 2`.
const snapshot_before_corrections =
  "0a0a0a0a0a0a0a0a0a0a0a0a0a0a0a0a0a0a0a0a0a0a0a0a0a0a0a0a0a0a0a0a0a0a0a0a0a0a0a0a0a"
    + "0a0a0a0a0a31373531373535313030202332203231300a0a3239383837313637363820302052c2aa79"
    + "824e4a4cad0104196009c1247c85df30f461b3b964dbcdde446865617419282382df30e63d4470756d"
    + "70c0ccff0102c136cb00c11df182241f247c19282385df30f461b3b964dbcdde44666c6f770082df30"
    + "e63d4470756d70c0ccff0102c108f283894bca9b64db19600919d00718640a0a323138343231333439"
    + "362031200a"

test "an end that was saved before there were corrections can be corrected" {
  with_server(() => {
    write_old_folder(snapshot_before_corrections)
    start_with(["--data", "old"])
    ann = sign_in(:ann)
    expect ann.send("SCHEDULE") == """
      OK 7
      bandwidth 1/4
      utilization 500000/1000000
      last-deadline 2400
      earliest-start 9000
      task heat 1 2 9000
      retired flow 1 2 0 9000
      job 2000 100 2400
      """

    // The job's bandwidth wasn't saved, but its turn still counts.
    expect ann.send("END flow 9000 0") == "OK"
    expect ann.send("RETIRE heat 0") == "OK"
    expect ann.send("TASK level 1 2") == "OK 0"
    expect ann.send("END flow 0 2001") == "ERR overload"
    expect ann.send("END flow 0 2000") == "OK"
  })
}

// ## Ends that are too early

test "an end that's over 366 days before the last deadline is refused, unless it's 0" {
  with_server(() => {
    pump = sign_in(:pump)
    fan = sign_in(:fan)
    ann = sign_in(:ann)
    expect ann.send("JOB 1800000000000000 0") == "OK 1800000000000000"
    expect pump.send("TASK a 3 4") == "OK 0"
    expect pump.send("RETIRE a 180000006000000") == "ERR far"
    expect pump.send("REPLACE a 1 1 180000006000000") == "ERR far"
    expect pump.send("RETIRE a 1768377599999999") == "ERR far"
    expect pump.send("RETIRE a 1768377600000000") == "OK"
    expect ann.send("END a 1768377600000000 1768377599999999") == "ERR far"
    expect ann.send("END a 1768377600000000 0") == "OK"
    expect ann.send("END a 0 5") == "ERR far"
    expect ann.send("END a 0 1800000060000000") == "OK"
    expect fan.send("TASK b 3 4") == "OK 1800000060000000"
    expect fan.send("RETIRE b 0") == "OK"
  })
}

test "a larger limit lets an earlier end in, and a restart with another one changes no answer" {
  with_server(() => {
    send_sigterm()
    start_with_max_advance(1_700_000_000_000_000)
    ann = sign_in(:ann)
    expect ann.send("JOB 1800000000000000 0") == "OK 1800000000000000"
    expect ann.send("TASK a 1 10") == "OK 0"
    expect ann.send("TASK b 1 10") == "OK 0"
    expect ann.send("RETIRE a 100000000000000") == "OK"
    expect ann.send("RETIRE b 99999999999999") == "ERR far"

    scenarios.kill()
    if each(false, true) { start_with([]) } else { start_with_max_advance(Int.max_value()) }

    ann.reconnect()
    expect ann.send("END a 100000000000000 100000000000000") == "OK"
    listing = ann.send("SCHEDULE").lines()
    expect listing[0] == "OK 7"
      and listing.last_items(3) == [
        "task b 1 10 0",
        "retired a 1 10 0 100000000000000",
        "job 1800000000000000 0 1800000000000000",
      ]
  })
}

// What the build that took any early end left after SIGTERM. It began with 1/4, and was sent the
// operator's `JOB 1800000000000000 0`, `TASK a 3 4` and `RETIRE a 180000006000000`.
const snapshot_with_early_end =
  "0a0a0a0a0a0a0a0a0a0a0a0a0a0a0a0a0a0a0a0a0a0a0a0a0a0a0a0a0a0a0a0a0a0a0a0a0a0a0a0a0a"
    + "0a0a0a0a0a33343135383534373136202332203139370a0a323736383631303420302052c2aa79824e"
    + "4a4cad01041e00809828176506c136cb00c11df183241f3631247c1d80cd6a84b5a30085df30f461b3"
    + "b964dbcdde41610082df30e63d43616e6ec029150304c108f2840106894bca9b64db824e4a4cad0104"
    + "1e008098281765061e00809828176506000a0a323138343231333439362031200a"

test "an end that was saved before it could be too early is kept, and can be corrected" {
  with_server(() => {
    write_old_folder(snapshot_with_early_end)
    start_with(["--data", "old"])
    ann = sign_in(:ann)
    listing = ann.send("SCHEDULE").lines()
    expect listing[0] == "OK 6" and listing.has("retired a 3 4 0 180000006000000")
    expect ann.send("END a 180000006000000 1800000060000000") == "OK"
    expect ann.send("TASK b 3 4") == "OK 1800000060000000"
  })
}

// What that build left when it was killed. It was sent the same, and then `TASK b 1 4`,
// `REPLACE b 1 2 5000`, `END b 5000 4000` and `REPLACE b 1 2 1800000000000000`, which it confirmed,
// and `RETIRE b 1831622400000001`, which it refused.
const log_with_early_ends =
  "0a323138343231333439362031200a0a3539343434373239312031352052c2aa79824e4a4cad010400"
    + "c136cb000a0a32323830363530343920343620546275696c6443933c5d7a5656410a0a313633343735"
    + "333536352034362043c3d5041d0040eba9c21c1e00809828176506000a0a3337343334373836333020"
    + "3131312043c45d7782df30e63d43616e6ec02915416103040a0a313131383736373230362031343820"
    + "43c437f382df30e63d43616e6ec029151d0040eba9c21c41611d80cd6a84b5a30a0a32313338303438"
    + "363039203139372043c45d7782df30e63d43616e6ec02915416201040a0a3135323130323133303120"
    + "3233342043c6289682df30e63d43616e6ec029151d0040eba9c21c416201021988130a0a3137303437"
    + "3137323435203238312043c47d211d0040eba9c21c416219881319a00f0a0a34323337323331303937"
    + "203331372043c6289682df30e63d43616e6ec029151d0040eba9c21c416201021e008098281765060a"
    + "0a393737313834363238203336392046c437f382df30e63d43616e6ec029151d0040eba9c21c41621e"
    + "01c083d2d981060a"

test "so is one that was only logged, whichever request gave it" {
  with_server(() => {
    write_old_folder(log_with_early_ends, in_use: 0)
    start_with(["--data", "old", "DATA_NEW_RULES=1"])
    ann = sign_in(:ann)
    expect ann.send("SCHEDULE") == """
      OK 8
      bandwidth 1/4
      utilization 500000/1000000
      last-deadline 1800000000000000
      earliest-start 180000006000000
      task b 1 2 180000006000000
      retired b 1 4 180000006000000 4000
      retired a 3 4 0 180000006000000
      job 1800000000000000 0 1800000000000000
      """
  })
}

// What the first build to refuse early ends left after SIGTERM, and what it left when it was
// killed. It began with 1/4, and was sent pump's `TASK a 1 2` and `JOB 100 50`, the operator's
// `BANDWIDTH 1/10`, pump's `REPLACE a 4 5 200` and `REPLACE a 4 5 301`, which it refused, fan's
// `TASK b 1 10` and `RETIRE b 900`, and the operator's `END b 900 700`.
const snapshot_of_every_request =
  "0a0a0a0a0a0a0a0a0a0a0a0a0a0a0a0a0a0a0a0a0a0a0a0a0a0a0a0a0a0a0a0a0a0a0a0a0a0a0a0a0a"
    + "0a0a0a0a0a33353830363634393635202332203237370a0a32333436323239363620302052c2aa7982"
    + "4e4a4cad01fb4a192c01c1ba0e827652bef8192c01824e4a4cad0104c1247c85df30f461b3b964dbcd"
    + "de4161192c0182df30e63d4470756d70c0ccff0405c136cb00c11df183241f3631247c18c80085df30"
    + "f461b3b964dbcdde41610082df30e63d4470756d70c0ccff0102c11df183241f3631247c19bc020085"
    + "df30f461b3b964dbcdde4162192c0182df30e63d4366616ec0ccff01fb4ac108f2840106894bca9b64"
    + "db824e4a4cad0104192c01186418320a0a323138343231333439362031200a"

const log_of_every_request =
  "0a323138343231333439362031200a0a3539343434373239312031352052c2aa79824e4a4cad010400"
    + "c136cb000a0a3231353130353139303120343620546275696c642a4ff5c381ab32520a0a3232333633"
    + "34343839342034362043c45d7782df30e63d4470756d70c0ccff416101020a0a393731353330303220"
    + "3131332043c3d5041d0040eba9c21c186418320a0a32393030333236383734203134332043c12f6782"
    + "4e4a4cad01fb4a0a0a313732353230373737203137322043c605de82df30e63d4470756d70c0ccff1d"
    + "0040eba9c21c4161040518c80a0a32333238353230383335203231382046c605de82df30e63d447075"
    + "6d70c0ccff1d0040eba9c21c41610405192d010a0a353737383239303831203236362043c45d7782df"
    + "30e63d4366616ec0ccff416201fb4a0a0a33383031393833383630203330332043c46c9a82df30e63d"
    + "4366616ec0ccff1d0040eba9c21c41621984030a0a31353437303336363332203334382043c411c11d"
    + "0040eba9c21c416219840319bc020a"

test "a snapshot or a log that has every kind of request opens as it was confirmed" {
  with_server(() => {
    if each(false, true) {
      write_old_folder(log_of_every_request, in_use: 0)
      start_with(["--data", "old", "DATA_NEW_RULES=1"])
    } else {
      write_old_folder(snapshot_of_every_request)
      start_with(["--data", "old"])
    }

    ann = sign_in(:ann)
    expect ann.send("SCHEDULE") == """
      OK 8
      bandwidth 1/10
      utilization 800000/1000000
      last-deadline 300
      earliest-start 700
      task a 4 5 300
      retired a 1 2 0 200
      retired b 1 10 300 700
      job 100 50 300
      """
    fan = sign_in(:fan)
    expect fan.send("TASK c 1 10") == "OK 700"
  })
}

type WayToEnd = retire | replace | correct_to_earlier | correct_to_later

test "however an end is given, its share is passed on from that end only if it's recent or 0" (
  end_shift: Shift,
  limit_shift: Shift,
) {
  with_server(() => {
    (now, limit) = (1_800_000_000_000_000, Int.max_value() >> limit_shift)
    earliest = now - max(limit, (366 * 24h).micros())
    end = max(0, each(now >> end_shift, earliest - 1, earliest))
    send_sigterm()
    start_with_max_advance(limit)
    ann = sign_in(:ann)
    expect ann.send("JOB {now} 0") == "OK {now}"
    expect ann.send("TASK a 3 4") == "OK 0"

    // If the end is refused, the task ends now. Otherwise the last request has no effect.
    requests: List<Text> = match each(WayToEnd.all) {
      :retire => ["RETIRE a {end}", "RETIRE a {now}"]
      :replace => ["REPLACE a 0 1 {end}", "REPLACE a 0 1 {now}"]
      :correct_to_earlier => ["RETIRE a {now}", "END a {now} {end}"]
      :correct_to_later => [
        "RETIRE a 0",
        "END a 0 {end}",
        "END a 0 {if end == 0 { 0 } else { now }}",
      ]
    }

    for request in requests { _ = ann.send(request) }

    expect ann.send("TASK b 3 4")
      == if end == 0 or end >= earliest { "OK {end}" } else { "OK {now}" }
  })
}

// ## A node's connections

// Returns a new connection, and the reply to its sign-in.
fn try_to_sign_in(caller: Caller) -> (net.Conn, Text) {
  :ok(socket) = Net.connect(host, scenarios.port) else panic("the server is listening")
  expect Net.write(socket, "{caller.sign_in_line()}\n") is :sent
  reply = read_reply(socket).trim_end()
  (socket, reply)
}

// Tries a request that changes nothing, and doesn't wait for the disk.
fn is_served(socket: net.Conn) -> Bool {
  Net.write(socket, "JOB\n") is :sent and read_reply(socket) == "ERR bad\n"
}

// Signs pump in until it's refused, and returns the connections that it got.
fn sign_in_until_refused() -> List<net.Conn> {
  var sockets = List<net.Conn>()
  loop {
    (socket, reply) = try_to_sign_in(:pump)
    if reply == "ERR busy" { return sockets }
    expect reply == "OK" and sockets.size < 16
    sockets.push(socket)
  }
}

type Ending =
  | closes
  | resets
  | stops_sending
  | closes_in_mid_line
  | closes_before_its_reply
  | closes_while_the_disk_is_slow
  | resets_while_the_disk_is_slow
  | sends_unknown_line
  | sends_long_line

type Endings = List<Ending> where it.size <= 6

fn end_connection(socket: net.Conn, ending: Ending) {
  if ending is :closes_while_the_disk_is_slow | :resets_while_the_disk_is_slow {
    set_disk_fault(:slow(5s))
  }

  _ = Net.write(socket, match ending {
    :closes | :resets | :stops_sending => ""
    :closes_in_mid_line => "JOB 0"
    :closes_before_its_reply | :closes_while_the_disk_is_slow | :resets_while_the_disk_is_slow =>
      "JOB 0 0\nJOB 0 0\n"
    :sends_unknown_line => "NOPE\n"
    :sends_long_line => "x".repeat(2_000)
  })

  if ending is :resets_while_the_disk_is_slow { scenarios.wait(10ms) }
  if ending is :resets | :resets_while_the_disk_is_slow { Net.reset_on_close(socket) }
  match ending {
    :stops_sending => Net.shutdown(socket)
    :sends_unknown_line | :sends_long_line => {}  // The server closes these.
    else => Net.close(socket)
  }
}

test "a node has 16 connections, and gets one back within a second for each that ends, in any way" (
  endings: Endings,
) {
  with_server(() => {
    var open = sign_in_until_refused(), ended = List<net.Conn>()
    for ending in endings {
      socket = open.remove(Sim.below(open.size))
      end_connection(socket, ending)
      ended.push(socket)
      scenarios.wait(990ms)
      open.append(sign_in_until_refused())
      expect open.size == 16
    }

    expect open.size == 16 and open.all(socket => is_served(socket))
    for caller in [Caller.fan, Caller.ann] { _ = sign_in(caller) }
  })
}

test "a connection counts for as long as it waits for the disk, or its node doesn't read" {
  with_server(() => {
    open = sign_in_until_refused()
    if each(false, true) {
      set_disk_fault(:slow(5s))
      expect Net.write(open[0], "JOB 0 0\n") is :sent
    } else {
      expect Net.write(open[0], "JOB\n".repeat(15_000)) is :sent
      Net.shutdown(open[0])
    }

    scenarios.wait(2s)
    expect sign_in_until_refused().is_empty()
  })
}

test "a node that has stopped sending still gets its replies from a slow disk" {
  with_server(() => {
    (socket, _) = try_to_sign_in(:pump)
    set_disk_fault(:slow(1s))
    expect Net.write(socket, "JOB 0 1\nJOB 0 1\n") is :sent
    Net.shutdown(socket)
    for deadline in [4, 8] { expect read_reply(socket) == "OK {deadline}\n" }
  })
}

test "a connection that's closed for its silence stops counting" {
  with_server(() => {
    open = sign_in_until_refused()
    scenarios.wait(30s)
    for socket in open[3..] { expect is_served(socket) }
    scenarios.wait(31s)
    expect sign_in_until_refused().size == 3 and open.size == 16
  })
}

test "of sign-ins that race, each node gets 16, and an operator with a node's name gets them all" {
  with_token_list("OPERATOR_TOKENS", "pump:{Caller.ann.token}", () => {
    start_with(["NODE_TOKENS={Caller.pump.pair()},{Caller.fan.pair()}"])
    tries = simulate(only: [], () => tasks.map(Caller.all, caller => {
      tasks.map_index(18, _ => try_to_sign_in(caller))
    }))

    expect tries.map(all => all.count(one => one.1 == "OK")) == [16, 16, 18]
    expect tries.map(all => all.count(one => one.1 == "ERR busy")) == [2, 2, 0]
  })
}

// ## Races and failures

// Bandwidths and utilizations are in twelfths, so that a model can add them as whole numbers.
type Step =
  | task(name: Text, twelfths: Int)
  | job(arrival: Int, cost: Int)
  | bandwidth(twelfths: Int)
  | retire(name: Text, end: Int)
  | replace(name: Text, twelfths: Int, end: Int)
  | correct(name: Text, old_end: Int, end: Int)

fn Step.line(self) -> Text {
  match self {
    :task(name, twelfths) => "TASK {name} {twelfths} 12"
    :job(arrival, cost) => "JOB {arrival} {cost}"
    :bandwidth(twelfths) => "BANDWIDTH {twelfths}/12"
    :retire(name, end) => "RETIRE {name} {end}"
    :replace(name, twelfths, end) => "REPLACE {name} {twelfths} 12 {end}"
    :correct(name, old_end, end) => "END {name} {old_end} {end}"
  }
}

// A task gets either the fresh name, or one of two that retirements and replacements use too.
fn random_step(fresh_name: Str) -> Step {
  name = sim.one_of(["flow", "heat"])

  // Half of the ends are one of two, so that a correction often finds its task.
  end = if Sim.below(2) == 0 { sim.one_of([10, 40]) } else { Sim.below(60) }
  match Sim.below(9) {
    0 => :task(fresh_name, 1 + Sim.below(6))
    1 | 2 => :task(name, 1 + Sim.below(6))
    3 => :job(Sim.below(20), 1 + Sim.below(4))
    4 => :bandwidth(1 + Sim.below(9))
    5 => :retire(name, end)
    6 => :replace(name, 1 + Sim.below(6), end)
    else => :correct(name, sim.one_of([10, 40]), end)
  }
}

data ModelTask { name: Text, twelfths: Int, start: Int }

data Model {
  tasks: List<ModelTask> = [],
  reserved: Int = 3,
  last_deadline: Int = 0,
  lowerings: List<(Int, Int)> = [],  // each one's old bandwidth, and the last deadline then
  retired: List<(ModelTask, Int)> = [],  // each one with its end
  turns: List<(Int, Int, Int)> = [],  // each job's bandwidth, and from and until when it has that
}

fn Model.used(self) -> Int { @tasks.sum(task => task.twelfths) }

fn Model.load(self, time: Int) -> Int {
  @used() + @retired.sum(((task, end)) => if end > time { task.twelfths } else { 0 })
}

fn Model.in_use(self, time: Int) -> Int {
  @tasks.sum(task => if task.start <= time { task.twelfths } else { 0 })
    + @retired.sum(((task, end)) => if task.start <= time < end { task.twelfths } else { 0 })
    + @turns.sum(((twelfths, from, until)) => if from <= time < until { twelfths } else { 0 })
    + if time >= @last_deadline { @reserved } else { 0 }
}

fn Model.start_for(self, twelfths: Int) -> Int {
  var time = 0
  loop {
    room = 12 - @load(time) - twelfths
    if @reserved <= room and @lowerings.all(((from, until)) => until <= time or from <= room) {
      return time
    }

    time += 1
  }
}

fn Model.reply(edit self, step: Step) -> Text {
  match step {
    :task(name, twelfths) => {
      if @tasks.first_where(task => task.name == name) is some(known) {
        return if known.twelfths == twelfths { "OK {known.start}" } else { "ERR exists" }
      }

      if @used() + twelfths + @reserved > 12 { return "ERR overload" }
      time = @start_for(twelfths)
      @tasks.push(ModelTask { name, twelfths, start: time })
      "OK {time}"
    }
    :job(arrival, cost) => {
      from = max(arrival, @last_deadline)
      @last_deadline = from + (cost * 12).ceil_div(@reserved)
      @turns.push((@reserved, from, @last_deadline))
      "OK {@last_deadline}"
    }
    :bandwidth(twelfths) => {
      if @used() + twelfths > 12 { return "ERR overload" }
      var time = 0
      while @load(time) + twelfths > 12 { time += 1 }
      if twelfths > @reserved and time > @last_deadline { return "ERR held {time}" }
      if twelfths < @reserved { @lowerings.push((@reserved, @last_deadline)) }
      @reserved = twelfths
      "OK"
    }
    :retire(name, end) => {
      at = @tasks.find_where(task => task.name == name) else return "ERR missing"
      @retired.push((@tasks.remove(at), end))
      "OK"
    }
    :replace(name, twelfths, end) => {
      at = @tasks.find_where(task => task.name == name) else return "ERR missing"
      known = @tasks[at]
      if known.twelfths == twelfths {
        return if end > known.start { "ERR exists" } else { "OK {known.start}" }
      }

      if @used() - known.twelfths + twelfths + @reserved > 12 { return "ERR overload" }
      @retired.push((@tasks.remove(at), end))
      var time = @start_for(twelfths)
      if known.start < time and twelfths <= known.twelfths { time = known.start }
      if time < end { time = end }
      @tasks.push(ModelTask { name, twelfths, start: time })
      "OK {time}"
    }
    :correct(name, old_end, end) => {
      at = @retired.find_last_where(((task, until)) => task.name == name and until == old_end)
        else return "ERR missing"
      task = copy @retired[at].0
      for time in max(task.start, old_end)..end {
        if @in_use(time) + task.twelfths > 12 { return "ERR overload" }
      }

      if end != old_end { @retired.push((@retired.remove(at).0, end)) }
      "OK"
    }
  }
}

type Stop = shutdown | deploy | kill | power_loss
type Action = requests | restart(Stop)
type Actions = List<Action> where it.size <= 12

fn restart_after(stop: Stop) {
  match stop {
    :shutdown | :deploy => send_sigterm()
    :kill => scenarios.kill()
    :power_loss => power_loss()
  }

  if stop is :deploy { scenarios.start_build(1 + Sim.below(2), []) } else { start([]) }
}

test "the server agrees with the model through any mix of requests and restarts" (
  actions: Actions,
) {
  with_server(() => {
    ann = sign_in(:ann)
    var model = Model {}
    for at, action in actions {
      match action {
        :requests => {
          for i in 0..3 {
            step = random_step("t{at}-{i}")
            expect ann.send(step.line()) == model.reply(step)
          }
        }
        :restart(stop) => {
          listing = ann.send("SCHEDULE")
          restart_after(stop)
          ann.reconnect()
          expect ann.send("SCHEDULE") == listing
        }
      }
    }
  })
}

fn make_random_calls(client: Str) -> List<Call<Step, Text>> {
  connection = sign_in(:ann, client)
  var calls = List<Call<Step, Text>>()
  for i in 0..3 {
    step = random_step("{client}-{i}")
    pace = Timing { gaps: [0s, 1ms, 150ms] }
    calls.push(concurrency_check.call(step, pace, request => connection.send(request.line())))
  }

  calls
}

test "clients that act at once get replies that some order of their requests explains" {
  with_server(() => {
    histories =
      simulate(only: [], () => tasks.map(["a", "b", "c"], name => make_random_calls(name)))
    violation = concurrency_check.find_violation(
      Model {},
      concurrency_check.merge(histories),
      (model, call) => call.result == model.reply(call.request),
    )
    expect violation is none
  })
}

// Sends each request on its connection, all at once, and returns the replies.
fn race(requests: [(Connection, Text)]) -> List<Text> {
  simulate(only: [], () => tasks.map(requests, ((connection, request)) => connection.send(request)))
}

test "of two tasks and a new bandwidth that race for the same room, only one gets it" {
  with_server(() => {
    requests = ["TASK flow 3 4", "TASK heat 3 4", "BANDWIDTH 1/1"]
    replies = race(requests.map(request => (sign_in(:ann, request), copy request)))
    expect replies.count(reply => reply.starts_with("OK")) == 1
    expect replies.count(reply => reply == "ERR overload") == 2
  })
}

test "of two nodes that race for the same task, only one is confirmed" {
  with_server(() => {
    replies = race([(sign_in(:pump), "TASK flow 1 4"), (sign_in(:fan), "TASK flow 1 4")])
    expect replies.sorted() == ["ERR exists", "OK 0"]
  })
}

test "of a node's connections that race for a name, only those with the same task are confirmed" {
  with_server(() => {
    replies = race([
      (sign_in(:pump, "a"), "TASK flow 1 2"),
      (sign_in(:pump, "b"), "TASK flow 1 2"),
      (sign_in(:pump, "c"), "TASK flow 1 4"),
    ])
    expect replies == ["OK 0", "OK 0", "ERR exists"]
      or replies == ["ERR exists", "ERR exists", "OK 0"]
    ann = sign_in(:ann)
    expect ann.send("SCHEDULE").lines().count(line => line.starts_with("task")) == 1
  })
}

test "a task that races with a replacement never gets the share that's being replaced" {
  with_server(() => {
    pump = sign_in(:pump)
    fan = sign_in(:fan)
    expect pump.send("TASK flow 3 4") == "OK 0"
    replies = race([(pump, "REPLACE flow 6 8 500"), (fan, "TASK heat 3 4")])
    expect replies == ["OK 500", "ERR overload"]
  })
}

test "of a node and an operator that race to retire a task, only one does" {
  with_server(() => {
    pump = sign_in(:pump)
    ann = sign_in(:ann)
    expect pump.send("TASK flow 3 4") == "OK 0"
    replies = race([(pump, "RETIRE flow 500"), (ann, "RETIRE flow 900")])
    expect replies.sorted() == ["ERR missing", "OK"]
    expect pump.send("TASK flow 3 4") == if replies[0] == "OK" { "OK 500" } else { "OK 900" }
  })
}

test "a task that races with a later end either waits for it or has it refused" {
  with_server(() => {
    pump = sign_in(:pump)
    ann = sign_in(:ann)
    expect pump.send("TASK flow 3 4") == "OK 0"
    expect pump.send("RETIRE flow 500") == "OK"
    replies = race([(pump, "TASK heat 3 4"), (ann, "END flow 500 900")])
    expect replies == ["OK 900", "OK"] or replies == ["OK 500", "ERR overload"]
  })
}

// This runs many times, with a crash, a power loss, a full disk or a failed sync at each write.
test "whatever fails, a confirmed request is kept, and one that was turned down leaves no trace" {
  with_server(() => {
    (request, confirmation, change) = each(
      ("JOB 0 2", "OK 12", "job 0 2 12"),
      ("TASK flow 1 2", "OK 0", "task flow 1 2 0"),
      ("BANDWIDTH 1/3", "OK", "bandwidth 1/3"),
    )
    ann = sign_in(:ann)
    expect ann.send("JOB 0 1") == "OK 4"
    before = ann.send("SCHEDULE")
    reply = simulate(() => ann.send(request))

    after = sign_in(:ann, "reader").send("SCHEDULE")
    was_kept = after.lines().has(change) and after.lines().has("job 0 1 4")
    match reply {
      "ERR down" => expect after == before
      "UNSURE" | "" => expect was_kept or after == before
      else => expect reply == confirmation and was_kept
    }
  })
}

test "whatever fails, a retirement or a replacement is kept whole or not at all" {
  with_server(() => {
    (request, confirmation, lines) = each(
      ("RETIRE flow 70", "OK", "earliest-start 70\nretired flow 1 2 0 70"),
      (
        "REPLACE flow 3 4 70",
        "OK 70",
        "earliest-start 70\ntask flow 3 4 70\nretired flow 1 2 0 70",
      ),
    )
    ann = sign_in(:ann)
    expect ann.send("TASK flow 1 2") == "OK 0"
    before = ann.send("SCHEDULE")
    reply = simulate(() => ann.send(request))

    after = sign_in(:ann, "reader").send("SCHEDULE")
    match reply {
      "ERR down" => expect after == before
      "UNSURE" | "" => expect after.ends_with(lines) or after == before
      else => expect reply == confirmation and after.ends_with(lines)
    }
  })
}

test "whatever fails, a confirmed correction is kept, and no task is lost" {
  with_server(() => {
    end = each(7, 700)
    ann = sign_in(:ann)
    expect ann.send("TASK flow 1 2") == "OK 0"
    expect ann.send("RETIRE flow 70") == "OK"
    before = ann.send("SCHEDULE")
    corrected = before.replace(" 70", " {end}")
    reply = simulate(() => ann.send("END flow 70 {end}"))

    after = sign_in(:ann, "reader").send("SCHEDULE")
    match reply {
      "ERR down" => expect after == before
      "UNSURE" | "" => expect after == corrected or after == before
      else => expect reply == "OK" and after == corrected
    }
  })
}

test "whatever fails while a snapshot is saved or loaded, the schedule stays the same" {
  with_server(() => {
    ann = sign_in(:ann)
    expect ann.send("TASK flow 1 3") == "OK 0"
    expect ann.send("JOB 3 1") == "OK 7"
    expect ann.send("BANDWIDTH 1/5") == "OK"
    expect ann.send("TASK heat 45 100") == "OK 7"
    expect ann.send("JOB 0 2") == "OK 17"
    expect ann.send("REPLACE flow 1 4 30") == "OK 30"
    listing = ann.send("SCHEDULE")
    simulate(() => {
      send_sigterm()
      start([])
    })

    expect sign_in(:ann, "reader").send("SCHEDULE") == listing
  })
}

test "a shutdown answers a job that is being saved" {
  with_server(() => {
    pump = sign_in(:pump)
    set_disk_fault(:slow(1s))
    (reply, _) = tasks.all(
      () => pump.send("JOB 0 1"),
      () => {
        scenarios.wait(100ms)
        send_sigterm()
      },
    )
    expect reply == "OK 4"
  })
}
