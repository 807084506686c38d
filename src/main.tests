// Helpers for the tests in scenes/, which run the real main on a simulated network, disk and clock.
import server/scenarios { start }

pub const host = "127.0.0.1"
const address = "{host}:{scenarios.port}"

// The clients in the lists of tokens.
pub table Caller | role: Str  | token: Str {
  pump           | "node"     | "token-of-the-first-node"
  fan            | "node"     | "token-of-the-second-node"
  ann            | "operator" | "token-of-the-operator"
}

// How the caller is written in a list of tokens.
pub fn Caller.pair(self) -> Text { "{@name}:{@token}" }

pub fn Caller.sign_in_line(self) -> Text { "AUTH {@role} {@token}" }

// Runs the scene on a server that has a new data folder, and a bandwidth of 1/4.
pub fn with_server(scene: fn()) {
  scenarios.run(
    main,
    settings: [
      "--listen",
      address,
      "--initial-bandwidth",
      "1/4",
      "NODE_TOKENS={Caller.pump.pair()},{Caller.fan.pair()}",
      "OPERATOR_TOKENS={Caller.ann.pair()}",
    ],
    scene,
  )
}

// Runs the scene on a machine that has these variables, where no server has been started.
pub fn without_server(variables: [Text], scene: fn()) {
  scenarios.run(main, autostart: false, settings: variables.map(variable => variable[..]), scene)
}

// Starts the server, after stopping it with SIGTERM if it's running. Earlier options are dropped,
// where `start([])` keeps them.
pub fn start_with(options: [Text]) { start(["--listen", address] + options) }

pub fn start_with_max_advance(limit: Int) { start_with(["--max-advance", "{limit}"]) }

// Expects the server to refuse to start, with a message that has `complaint`. Returns all that it
// printed.
pub fn expect_no_start(options: Str, complaint: Str) -> Text {
  result = scenarios.run_command("--listen {address} {options}")
  expect result.exit_code == 2 and result.stderr.contains(complaint)
  result.stdout + result.stderr
}

// Numbers of every size are drawn, since a mistake in a unit is a mistake in size.
pub type Shift = Int where 0 <= it <= 62

// A scene's connection, which is opened when it's first used.
pub data Connection { name: Text, caller: Caller? = none }

// Returns the reply, which is empty if there wasn't one.
pub fn Connection.send(self, request: Str) -> Text {
  @send_bytes("{request}\n", 10s).bytes().utf8_lossy().trim_end()
}

pub fn Connection.send_bytes(self, bytes: [u8], timeout: Duration = 1s) -> scenarios.Reply {
  scenarios.write_bytes(@name, bytes, timeout)
}

// A caller's further connections each need a label.
pub fn sign_in(caller: Caller, label: Str = "") -> Connection {
  connection = Connection { name: "{caller.name} {label}", caller }
  expect connection.send(caller.sign_in_line()) == "OK"
  connection
}

// Hangs up, and signs in again on a new connection.
pub fn Connection.reconnect(self) {
  caller = @caller else panic("it came from sign_in")
  scenarios.close(@name)
  expect @send(caller.sign_in_line()) == "OK"
}

// Reads a line from a socket. Scenes use one where a Connection can't do what's needed.
pub fn read_reply(socket: net.Conn) -> Text {
  var reply = List<u8>()
  while not reply.ends_with("\n") { expect Net.read(socket, edit reply, 100) is :ok(_) }
  reply.utf8_lossy()
}
