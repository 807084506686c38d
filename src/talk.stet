// Handles one connection: it reads each line, runs the request, and sends the reply.
import error
import net
import server/listener
import ./engine
import ./protocol { ParseError }
import ./schedule { Refusal }

const max_line_size = 1_024

// Enough to build the report of a full schedule.
const report_memory = 8 << 20

pub const options: listener.Options = listener.Options { shutdown_timeout: 4s }

pub fn handle_connection(edit connection: listener.Connection) {
  loop {
    connection.mark_idle()  // A shutdown doesn't wait for a connection that is between requests.
    line = connection.read_line(max_line_size)
    reply = respond(edit connection, line) catch e {
      match e {
        listener.EndReason(reason) => fail reason
        // The client may be speaking another protocol, so its later lines mustn't run.
        ParseError(:unknown) => return connection.send("ERR unknown\n")
        ParseError(:bad) => "ERR bad\n"
        Refusal(reason) => "ERR {reason.name}\n"
        error.Error(failure) => {
          Log.line("can't carry out a request: {failure}")

          // Requests that were sent behind this one may depend on it, so they don't run either.
          return connection.send(if failure.had_no_effect() { "ERR down\n" } else { "UNSURE\n" })
        }
      }
    }

    connection.send(reply)
    connection.flush()  // The next request may wait for the disk.
  }
}

fn respond(edit connection: listener.Connection, line: [u8]) -> Text {
  match protocol.parse(line) {
    :change(command) => protocol.format_answer(engine.execute(command))
    :report => {
      connection.reserve_memory(report_memory)
      protocol.format_report(engine.report())
    }
  }
}

pub fn send_goodbye(socket: net.Conn, reason: listener.EndReason) {
  match reason {
    :full => _ = Net.write(socket, "ERR busy\n")
    :too_long => _ = Net.write(socket, "ERR unknown\n")
    :draining | :idle | :stopped(_) | :closed | :aborted => {}
  }
}
