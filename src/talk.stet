// Handles one connection: it signs the client in, and then reads each line, runs the request, and
// sends the reply.
import error
import net
import tasks
import server/listener
import ./access { Credentials }
import ./client { Client, Role }
import ./engine
import ./protocol { ParseError, Request }
import ./schedule { Refusal }
import ./seats { Seat, Seats }
import ./units { MaxAdvance }

const max_line_size = 1_024

// Enough to build the report of a full schedule.
const report_memory = 12 << 20

// README.md promises that a connection stops counting toward its node's limit this soon after it
// closes.
const max_release_time = 1s

// How long a request waits before its connection is watched for a close. A node that has only
// stopped sending looks closed too, so a quick request isn't watched.
const close_watch_delay = 250ms

claim close_watch_delay < max_release_time

pub const options: listener.Options = listener.Options { shutdown_timeout: 4s }

data Denied {}

pub fn handle_connection(
  edit connection: listener.Connection,
  credentials: Credentials,
  max_advance: MaxAdvance,
) {
  // A stranger can do nothing, and a client has only the role and the name of its token.
  claim before serve_requests(_, client, _, _) {
    any Credentials.verify(_, _, sign_in) returned outcome {
      outcome == :valid(client.name) and sign_in.role == client.role
    }
  }

  // Each connection that's served has a seat.
  claim before serve_requests(_, client, _, _) {
    any Seats.hold(holder) returned seat { holder == client and seat is not none }
  }

  // After these endings the listener lets a client that goes on sending keep its place for up to 8
  // seconds, so they're only for one that has signed in.
  claim if succeeds or fails :too_long {
    any Credentials.verify(_, _, _) returned outcome { outcome is :valid(_) }
      and any Seats.hold(_) returned seat { seat is not none }
  }

  connection.mark_idle()
  line = connection.read_line(max_line_size) catch :too_long {
    return turn_away(edit connection, "ERR unknown\n")
  }

  sign_in = protocol.parse_sign_in(line) else return turn_away(edit connection, "ERR denied\n")
  match credentials.verify(connection.socket, sign_in) {
    :valid(name) => {
      client = Client { role: sign_in.role, name }
      seat = Seats.hold(client) else return turn_away(edit connection, "ERR busy\n")
      connection.send("OK\n")
      serve_requests(edit connection, client, seat, max_advance)
    }
    :invalid => turn_away(edit connection, "ERR denied\n")
    :try_later => turn_away(edit connection, "ERR busy\n")
  }
}

// After `:closed`, the listener lets the reply arrive but frees the place within half a second.
// Lowering `close_wait` would do that too, but could cost a client that has signed in its replies.
fn turn_away(edit connection: listener.Connection, reply: Str) {
  connection.send(reply) catch _ { fail listener.EndReason.aborted }
  connection.flush()
  connection.mark_idle()  // Otherwise the reply counts as unfinished, and the connection is reset.
  fail listener.EndReason.closed
}

fn serve_requests(
  edit connection: listener.Connection,
  client: Client,
  seat: Seat,
  max_advance: MaxAdvance,
) {
  // A node can't change the bandwidth, correct an end or read the schedule.
  claim before engine.execute(command) {
    client.role is :operator or command is not :set_bandwidth(_) | :correct_end(_, _, _, _)
  }

  claim before engine.report() { client.role is :operator }

  // A client registers tasks only as itself.
  claim before engine.execute(command) {
    if command is :register(owner, _, _, _) { owner == client }
  }

  // Every job and every correction is held to the limit, whoever sends it.
  claim before engine.execute(command) {
    if command is :admit_job(limit, _, _) | :correct_end(limit, _, _, _) { limit == max_advance }
  }

  // A client retires and replaces tasks only as itself, and each end is held to the limit.
  claim before engine.execute(command) {
    if command is :retire(sender, limit, _, _) | :replace(sender, limit, _, _, _, _) {
      sender == client and limit == max_advance
    }
  }

  loop {
    connection.mark_idle()  // A shutdown doesn't wait for a connection that is between requests.
    line = connection.read_line(max_line_size)
    socket = connection.socket
    reply = tasks.cancel_when(
      () => respond(edit connection, client.role, protocol.parse(line, client, max_advance)),
      () => release_on_close(seat, socket),
    ) catch e {
      match e {
        listener.EndReason(reason) => fail reason
        // The client may be speaking another protocol, so its later lines mustn't run.
        ParseError(:unknown) => return connection.send("ERR unknown\n")
        ParseError(:bad) => "ERR bad\n"
        Denied(_) => "ERR denied\n"
        Refusal(reason) => protocol.format_refusal(reason)
        error.Error(failure) => {
          Log.line("can't carry out a request: {failure}")

          // Requests that were sent behind this one may depend on it, so they don't run either.
          return connection.send(if failure.had_no_effect() { "ERR down\n" } else { "UNSURE\n" })
        }
      }
    }

    connection.send(reply)
    connection.flush()  // The next request may wait for the disk.
  }
}

// While a request waits for a slow disk, no read or write can show that its client has gone. This
// runs until it's canceled, so the request is still carried out.
fn release_on_close(seat: Seat, socket: net.Conn) {
  if tasks.sleep(close_watch_delay) is :woke and Net.wait_for_close(socket) is :closed {
    seat.release_early()
  }

  _ = tasks.sleep(forever)
}

fn respond(edit connection: listener.Connection, role: Role, request: Request) -> Text {
  // Nothing else is denied here, and a request that is denied doesn't reach the schedule.
  claim (fails Denied(_))
    == (role is :node
      and request is :report | :change(:set_bandwidth(_) | :correct_end(_, _, _, _)))
  claim if fails Denied(_) { engine.execute never called and engine.report never called }

  // The command that's run is the one that was asked for, and it's run only once.
  claim before engine.execute(command) { request == :change(command) }
  claim engine.execute.calls.size <= 1

  // A change is confirmed only with the answer that the engine gave.
  claim if succeeds and request is :change(_) {
    any engine.execute(_) returned answer { result == protocol.format_answer(answer) }
  }

  if not access.allows(role, request) { fail Denied {} }
  match request {
    :change(command) => protocol.format_answer(engine.execute(command))
    :report => {
      connection.reserve_memory(report_memory)
      protocol.format_report(engine.report())
    }
  }
}

pub fn send_goodbye(socket: net.Conn, reason: listener.EndReason) {
  match reason {
    :full => _ = Net.write(socket, "ERR busy\n")
    :too_long => _ = Net.write(socket, "ERR unknown\n")
    :draining | :idle | :stopped(_) | :closed | :aborted => {}
  }
}
