// Turns lines into requests, and answers into lines. README.md describes the protocol.
import ./engine { Answer, Command }
import ./units { parse_micros, parse_bandwidth, Period, TaskName }

pub type ParseError =
  | unknown  // The line doesn't begin with a request's name.
  | bad      // An argument is missing, extra, malformed or out of range.

pub fn parse(line: [u8]) -> Command fails ParseError {
  words = (line.utf8() else fail ParseError.unknown).words().list()
  [name, ..] = words else fail ParseError.unknown
  command = match name {
    "TASK" => parse_task(words[1..])
    "JOB" => parse_job(words[1..])
    "BANDWIDTH" => parse_set_bandwidth(words[1..])
    else => fail ParseError.unknown
  }

  command else fail ParseError.bad
}

fn parse_task(arguments: [Str]) -> Command? {
  [name, cost, period] = arguments else return none
  :register(try TaskName.of(name), try parse_micros(cost), try Period.of(try parse_micros(period)))
}

fn parse_job(arguments: [Str]) -> Command? {
  [arrival, cost] = arguments else return none
  :admit_job(try parse_micros(arrival), try parse_micros(cost))
}

fn parse_set_bandwidth(arguments: [Str]) -> Command? {
  [fraction] = arguments else return none
  :set_bandwidth(try parse_bandwidth(fraction))
}

pub fn format_answer(answer: Answer) -> Text {
  match answer {
    :done => "OK\n"
    :start(time) | :deadline(time) => "OK {time}\n"
  }
}
