// Turns lines into requests, and answers into lines. README.md describes the protocol.
import ./client { Client, Role }
import ./engine { Answer, Command }
import ./schedule { Refusal, Report }
import ./units { parse_micros, parse_bandwidth, parse_period, Bandwidth, MaxAdvance, TaskName }

pub data SignIn { role: Role, token: Text }

pub type Request = change(Command) | report

pub type ParseError =
  | unknown  // The line doesn't begin with a request's name.
  | bad      // An argument is missing, extra, malformed or out of range.

// Reads a connection's first line.
pub fn parse_sign_in(line: [u8]) -> SignIn? {
  ["AUTH", role, token] = (try line.utf8()).words().list() else return none
  SignIn { role: try Role.from_name(role), token }
}

// Whether these words are the request's name, and then its arguments in the order of README.md.
spec fn spells(words: [List<u8>], request: Request) -> Bool {
  match request {
    :change(:register(_, name, cost, period)) => words.size == 4
      and words[0] == "TASK".bytes
      and words[1] == name.bytes
      and is_number(words[2], cost)
      and is_number(words[3], period)
    :change(:admit_job(_, arrival, cost)) => words.size == 3
      and words[0] == "JOB".bytes
      and is_number(words[1], arrival)
      and is_number(words[2], cost)
    :change(:set_bandwidth(bandwidth)) =>
      words.size == 2 and words[0] == "BANDWIDTH".bytes and is_fraction(words[1], bandwidth)
    :change(:retire(_, _, name, end)) => words.size == 3
      and words[0] == "RETIRE".bytes
      and words[1] == name.bytes
      and is_number(words[2], end)
    :change(:replace(_, _, name, cost, period, end)) => words.size == 5
      and words[0] == "REPLACE".bytes
      and words[1] == name.bytes
      and is_number(words[2], cost)
      and is_number(words[3], period)
      and is_number(words[4], end)
    :change(:correct_end(_, name, old_end, new_end)) => words.size == 4
      and words[0] == "END".bytes
      and words[1] == name.bytes
      and is_number(words[2], old_end)
      and is_number(words[3], new_end)
    :report => words.size == 1 and words[0] == "SCHEDULE".bytes
  }
}

spec fn names_a_request(words: [List<u8>]) -> Bool {
  words.first() is some(name)
    and (name == "TASK".bytes
      or name == "JOB".bytes
      or name == "BANDWIDTH".bytes
      or name == "RETIRE".bytes
      or name == "REPLACE".bytes
      or name == "END".bytes
      or name == "SCHEDULE".bytes)
}

spec fn is_number(word: [u8], number: Int) -> Bool { value_of_digits(word, 10) == number }

spec fn is_fraction(word: [u8], bandwidth: Bandwidth) -> Bool {
  word.find_where(c => c == '/') is some(slash)
    and is_number(word[..slash], bandwidth.numerator)
    and is_number(word[slash + 1..], bandwidth.denominator)
}

pub fn parse(line: [u8], sender: Client, max_advance: MaxAdvance) -> Request fails ParseError {
  claim if succeeds { spells(line.word_list(), result) }
  claim if succeeds and result is :change(:register(owner, _, _, _)) { owner == sender }
  claim if succeeds and result is :change(:admit_job(limit, _, _) | :correct_end(limit, _, _, _)) {
    limit == max_advance
  }

  claim if succeeds
      and result is :change(:retire(client, limit, _, _) | :replace(client, limit, _, _, _, _)) {
    client == sender and limit == max_advance
  }

  // An unknown line ends the connection, which a mistake in an argument mustn't do.
  claim (fails :unknown) == not names_a_request(line.word_list())

  words = line.words().list()
  [name, ..] = words else fail ParseError.unknown
  request = match name {
    "TASK" => parse_task(words[1..], sender)
    "JOB" => parse_job(words[1..], max_advance)
    "BANDWIDTH" => parse_set_bandwidth(words[1..])
    "RETIRE" => parse_retire(words[1..], sender, max_advance)
    "REPLACE" => parse_replace(words[1..], sender, max_advance)
    "END" => parse_end(words[1..], max_advance)
    "SCHEDULE" => if words.size == 1 { Request.report } else { none }
    else => fail ParseError.unknown
  }

  request else fail ParseError.bad
}

fn parse_task(arguments: [[u8]], owner: Client) -> Request? {
  [word, cost, period] = arguments else return none
  name = try TaskName.of(try word.utf8())
  :change(:register(owner, name, try parse_micros(cost), try parse_period(period)))
}

fn parse_job(arguments: [[u8]], max_advance: MaxAdvance) -> Request? {
  [arrival, cost] = arguments else return none
  :change(:admit_job(max_advance, try parse_micros(arrival), try parse_micros(cost)))
}

fn parse_set_bandwidth(arguments: [[u8]]) -> Request? {
  [fraction] = arguments else return none
  :change(:set_bandwidth(try parse_bandwidth(fraction)))
}

fn parse_retire(arguments: [[u8]], sender: Client, max_advance: MaxAdvance) -> Request? {
  [word, end] = arguments else return none
  name = try TaskName.of(try word.utf8())
  :change(:retire(sender, max_advance, name, try parse_micros(end)))
}

fn parse_replace(arguments: [[u8]], sender: Client, max_advance: MaxAdvance) -> Request? {
  [word, cost, period, end] = arguments else return none
  name = try TaskName.of(try word.utf8())
  :change(
    :replace(
      sender,
      max_advance,
      name,
      try parse_micros(cost),
      try parse_period(period),
      try parse_micros(end),
    )
  )
}

fn parse_end(arguments: [[u8]], max_advance: MaxAdvance) -> Request? {
  [word, old_end, new_end] = arguments else return none
  name = try TaskName.of(try word.utf8())
  :change(:correct_end(max_advance, name, try parse_micros(old_end), try parse_micros(new_end)))
}

pub fn format_answer(answer: Answer) -> Text {
  claim if answer is :start(time) | :deadline(time) {
    result.bytes == "OK ".bytes + signed_decimal(time) + "\n".bytes
  }

  match answer {
    :done => "OK\n"
    :start(time) | :deadline(time) => "OK {time}\n"
  }
}

pub fn format_refusal(refusal: Refusal) -> Text {
  match refusal {
    :overload => "ERR overload\n"
    :exists => "ERR exists\n"
    :full => "ERR full\n"
    :range => "ERR range\n"
    :far => "ERR far\n"
    :missing => "ERR missing\n"
    :denied => "ERR denied\n"
    :held(time) => "ERR held {time}\n"
  }
}

pub fn format_report(report: Report) -> Text {
  var lines: List<Text> = [
    "bandwidth {report.bandwidth.numerator}/{report.bandwidth.denominator}\n",
    "utilization {report.utilization_millionths}/1000000\n",
    "last-deadline {report.last_deadline}\n",
    "earliest-start {report.earliest_start}\n",
  ]
  for task in report.tasks {
    lines.push("task {task.name} {task.cost} {task.period} {task.start}\n")
  }

  for retired in report.retired {
    task = retired.task
    lines.push("retired {task.name} {task.cost} {task.period} {task.start} {retired.end}\n")
  }

  for job in report.recent_jobs { lines.push("job {job.arrival} {job.cost} {job.deadline}\n") }

  "OK {lines.size}\n{lines.join("")}"
}
