// admitter --listen HOST:PORT [--data DIR] [--initial-bandwidth N/D] [--max-advance MICROS]
//
// Admits aperiodic jobs beside periodic tasks. README.md describes the protocol, and the
// tokens in NODE_TOKENS and OPERATOR_TOKENS.

// This covers the imported modules too, since a panic in a command would end the whole server.
must only panic explicitly

import cli
import net
import system
import tasks
import server/listener
import server/state_machine
import ./access { Credentials }
import ./engine { Engine }
import ./seats { Seating, Seats }
import ./talk
import ./units { MaxAdvance }

// There's no way to the schedule that goes around the checks in talk.stet.
claim never uses Engine except [engine.run, engine.execute, engine.report]
claim never uses engine.execute except [talk.serve_requests]
claim never uses engine.report except [talk.serve_requests]
claim never uses talk.serve_requests except [talk.handle_connection]

const default_max_advance = units.leap_year

data Options is cli.Cli {
  listen: net.Address,               // where clients connect
  data: cli.File?,                   // the folder that holds the schedule (data by default)
  initial_bandwidth: Text = "1/10",  // the share reserved for jobs, if the folder is new
  // how far one job may move the last deadline, in microseconds
  max_advance: MaxAdvance = default_max_advance,
}

fn listen(address: net.Address, credentials: Credentials, max_advance: MaxAdvance) {
  has_listened = listener.serve(
    address.host,
    address.port,
    talk.options,
    port => Console.line("listening on {address.line_with_port(port)}"),
    connection => talk.handle_connection(edit connection, credentials, max_advance),
    talk.send_goodbye,
  )
  if not has_listened { tasks.quit(1) }
}

fn main() {
  system.private_file_modes()  // so that this machine's other users can't read what it saves
  options = cli.read<Options>("admitter")
  bandwidth = units.parse_bandwidth(options.initial_bandwidth)
    else fail cli.invalid("admitter", "--initial-bandwidth must be N/D, with 1 <= N <= D")
  credentials = Credentials.from_env()
  folder: Path = options.data?.path() else "data"
  with Engine = state_machine.new(), Seats = Seating() {
    engine.run(folder, bandwidth, () => listen(options.listen, credentials, options.max_advance))
  }
}
