// Who may sign in, and what each role may do.
import fake_net
import net
import tasks
import server/scenarios { checkpoint, send_sigterm }
import /src/main { Caller, Connection, host, read_reply, sign_in, with_server }

with scenarios

test "a client that doesn't sign in is turned away, and its requests aren't run" {
  with_server(() => {
    first_line = each(
      "JOB 0 1",
      "AUTH node",
      "AUTH node guess",
      "AUTH operator {Caller.pump.token}",
      "AUTH pump {Caller.pump.token}",
      "AUTH node {Caller.ann.token}",
      "AUTH node {Caller.pump.token.first_bytes(20)}",
      "AUTH node {Caller.pump.token} extra",
    )
    stranger = Connection { name: "stranger" }
    reply = stranger.send_bytes("{first_line}\nJOB 0 1\n")
    expect reply.bytes() == "ERR denied\n" and reply.is_closed()
    pump = sign_in(:pump)
    expect pump.send("JOB 0 1") == "OK 4"
  })
}

table FirstLine  | bytes: Str                        | refusal: Str {
  wrong_token    | "AUTH node nope\n"                | "ERR denied\n"
  no_sign_in     | "JOB 0 1\n"                       | "ERR denied\n"
  guess_too_many | "AUTH node nope\n"                | "ERR busy\n"
  one_too_many   | "AUTH node {Caller.pump.token}\n" | "ERR busy\n"
  too_long       | "AUTH node "                      | "ERR unknown\n"
}

type GapMillis = Int where 5 <= it <= 1_000
type ChunkSize = Int where 1 <= it <= 2_000

test "a refused stranger gets its reply and is cut off within a second, whatever it goes on sending" (
  gap: GapMillis,
  size: ChunkSize,
) {
  with_server(() => {
    first_line = each(FirstLine.all)
    if first_line is :guess_too_many {
      _ = tasks.map_index(30, n => sign_in_from_public_address("guess-{n}"))
    }

    if first_line is :one_too_many {
      for n in 0..16 { _ = sign_in(:pump, "{n}") }
    }

    socket = connect_from_public_address()
    padding = if first_line is :too_long { "x".repeat(1_024) } else { "" }
    expect Net.write(socket, "{first_line.bytes}{padding}") is :sent
    expect read_reply(socket) == first_line.refusal

    // The end of the server's output says nothing, but a write fails once it has let go.
    _ = tasks.within(990ms, () => {
      while tasks.sleep(Duration.from_ms(gap)) is :woke { _ = Net.write(socket, "x".repeat(size)) }
    })

    _ = Net.write(socket, "x")
    _ = tasks.sleep(10ms)
    expect Net.write(socket, "x") is :closed
  })
}

test "after 30 wrong tokens, a public address can't guess for a while, but a long token works" {
  with_server(() => {
    replies = tasks.map_index(31, n => sign_in_from_public_address("guess-{n}"))
    expect replies.count(reply => reply == "ERR denied\n") == 30
    expect replies.count(reply => reply == "ERR busy\n") == 1
    expect sign_in_from_public_address(Caller.pump.token) == "OK\n"
    scenarios.wait(2s)
    expect sign_in_from_public_address("guess") == "ERR denied\n"
  })
}

fn sign_in_from_public_address(token: Str) -> Text {
  socket = connect_from_public_address()
  expect Net.write(socket, "AUTH node {token}\n") is :sent
  read_reply(socket)
}

// A scene's own connections all come from this machine, whose wrong tokens aren't counted.
fn connect_from_public_address() -> net.Conn {
  fake_net.at(fake_net.nth_address(1))
  :ok(socket) = Net.connect(host, scenarios.port) else panic("the server is listening")
  socket
}

test "a node can't change the bandwidth or read the schedule" {
  with_server(() => {
    pump = sign_in(:pump)
    expect pump.send("BANDWIDTH 1/2") == "ERR denied"
    expect pump.send("SCHEDULE") == "ERR denied"
    expect pump.send("JOB 0 1") == "OK 4"
  })
}

test "a node can't become an operator by signing in again" {
  with_server(() => {
    pump = sign_in(:pump)
    reply = pump.send_bytes("AUTH operator {Caller.ann.token}\nSCHEDULE\n")
    expect reply.bytes() == "ERR unknown\n" and reply.is_closed()
  })
}

test "no token is logged or saved, even one that's sent in the wrong place" {
  with_server(() => {
    since = checkpoint()
    stranger = Connection { name: "stranger" }
    expect stranger.send("AUTH operator {Caller.pump.token}") == "ERR denied"
    ann = sign_in(:ann)
    expect ann.send("JOB 0 1") == "OK 4"
    expect ann.send("JOB {Caller.ann.token}") == "ERR bad"
    expect ann.send(Caller.ann.token) == "ERR unknown"
    send_sigterm()
    for token in [Caller.pump.token, Caller.ann.token] {
      expect since.places_reached(token) == [] and scenarios.count_writes_containing(token) == 0
    }
  })
}
