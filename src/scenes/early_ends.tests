// Ends that are too long before the last deadline.
import server/scenarios { send_sigterm }
import /src/main { Shift, sign_in, start_with, start_with_max_advance, with_server }

with scenarios

test "an end that's over 366 days before the last deadline is refused, unless it's 0" {
  with_server(() => {
    pump = sign_in(:pump)
    fan = sign_in(:fan)
    ann = sign_in(:ann)
    expect ann.send("JOB 1800000000000000 0") == "OK 1800000000000000"
    expect pump.send("TASK a 3 4") == "OK 0"
    expect pump.send("RETIRE a 180000006000000") == "ERR far"
    expect pump.send("REPLACE a 1 1 180000006000000") == "ERR far"
    expect pump.send("RETIRE a 1768377599999999") == "ERR far"
    expect pump.send("RETIRE a 1768377600000000") == "OK"
    expect ann.send("END a 1768377600000000 1768377599999999") == "ERR far"
    expect ann.send("END a 1768377600000000 0") == "OK"
    expect ann.send("END a 0 5") == "ERR far"
    expect ann.send("END a 0 1800000060000000") == "OK"
    expect fan.send("TASK b 3 4") == "OK 1800000060000000"
    expect fan.send("RETIRE b 0") == "OK"
  })
}

test "a larger limit lets an earlier end in, and a restart with another one changes no answer" {
  with_server(() => {
    send_sigterm()
    start_with_max_advance(1_700_000_000_000_000)
    ann = sign_in(:ann)
    expect ann.send("JOB 1800000000000000 0") == "OK 1800000000000000"
    expect ann.send("TASK a 1 10") == "OK 0"
    expect ann.send("TASK b 1 10") == "OK 0"
    expect ann.send("RETIRE a 100000000000000") == "OK"
    expect ann.send("RETIRE b 99999999999999") == "ERR far"

    scenarios.kill()
    if each(false, true) { start_with([]) } else { start_with_max_advance(Int.max_value()) }

    ann.reconnect()
    expect ann.send("END a 100000000000000 100000000000000") == "OK"
    listing = ann.send("SCHEDULE").lines()
    expect listing[0] == "OK 7"
      and listing.last_items(3) == [
        "task b 1 10 0",
        "retired a 1 10 0 100000000000000",
        "job 1800000000000000 0 1800000000000000",
      ]
  })
}

type WayToEnd = retire | replace | correct_to_earlier | correct_to_later

test "however an end is given, its share is passed on from that end only if it's recent or 0" (
  end_shift: Shift,
  limit_shift: Shift,
) {
  with_server(() => {
    (now, limit) = (1_800_000_000_000_000, Int.max_value() >> limit_shift)
    earliest = now - max(limit, (366 * 24h).micros())
    end = max(0, each(now >> end_shift, earliest - 1, earliest))
    send_sigterm()
    start_with_max_advance(limit)
    ann = sign_in(:ann)
    expect ann.send("JOB {now} 0") == "OK {now}"
    expect ann.send("TASK a 3 4") == "OK 0"

    // If the end is refused, the task ends now. Otherwise the last request has no effect.
    requests: List<Text> = match each(WayToEnd.all) {
      :retire => ["RETIRE a {end}", "RETIRE a {now}"]
      :replace => ["REPLACE a 0 1 {end}", "REPLACE a 0 1 {now}"]
      :correct_to_earlier => ["RETIRE a {now}", "END a {now} {end}"]
      :correct_to_later => [
        "RETIRE a 0",
        "END a 0 {end}",
        "END a 0 {if end == 0 { 0 } else { now }}",
      ]
    }

    for request in requests { _ = ann.send(request) }

    expect ann.send("TASK b 3 4")
      == if end == 0 or end >= earliest { "OK {end}" } else { "OK {now}" }
  })
}
