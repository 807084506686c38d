// Full and failing disks, crashes, power failures and shutdowns.
import tasks
import server/scenarios { send_sigterm, set_disk_fault, start }
import /src/main { Connection, sign_in, with_server }

with scenarios

test "a job that can't be saved isn't admitted" {
  with_server(() => {
    pump = sign_in(:pump)
    set_disk_fault(:full)
    expect pump.send("JOB 0 100") == "ERR down"
    set_disk_fault(:ok)
    scenarios.wait(10s)
    pump.reconnect()
    expect pump.send("JOB 0 1") == "OK 4"
  })
}

test "a failed sync is answered with UNSURE, and the requests behind it aren't run" {
  with_server(() => {
    ann = sign_in(:ann)
    set_disk_fault(:error)
    reply = ann.send_bytes("JOB 0 1\nTASK flow 1 2\n", 30s)
    expect reply.bytes() == "UNSURE\n" and reply.is_closed()
    set_disk_fault(:ok)
    start([])
    ann.reconnect()
    expect ann.send("TASK flow 3 4") == "OK 0"
  })
}

// Sends the request in many runs, with a crash, a power loss, a full disk or a failed sync at each
// write. `is_kept` says whether a listing shows the whole of its change.
fn expect_all_or_nothing(
  ann: Connection,
  request: Str,
  confirmation: Str,
  is_kept: fn(Str) -> Bool,
) {
  before = ann.send("SCHEDULE")
  reply = simulate(() => ann.send(request))

  after = sign_in(:ann, "reader").send("SCHEDULE")
  match reply {
    "ERR down" => expect after == before
    "UNSURE" | "" => expect is_kept(after) or after == before
    else => expect reply == confirmation and is_kept(after)
  }
}

test "whatever fails, a confirmed request is kept, and one that was turned down leaves no trace" {
  with_server(() => {
    (request, confirmation, change) = each(
      ("JOB 0 2", "OK 12", "job 0 2 12"),
      ("TASK flow 1 2", "OK 0", "task flow 1 2 0"),
      ("BANDWIDTH 1/3", "OK", "bandwidth 1/3"),
    )
    ann = sign_in(:ann)
    expect ann.send("JOB 0 1") == "OK 4"
    expect_all_or_nothing(ann, request, confirmation, listing => {
      listing.lines().has(change) and listing.lines().has("job 0 1 4")
    })
  })
}

test "whatever fails, a retirement or a replacement is kept whole or not at all" {
  with_server(() => {
    (request, confirmation, lines) = each(
      ("RETIRE flow 70", "OK", "earliest-start 70\nretired flow 1 2 0 70"),
      (
        "REPLACE flow 3 4 70",
        "OK 70",
        "earliest-start 70\ntask flow 3 4 70\nretired flow 1 2 0 70",
      ),
    )
    ann = sign_in(:ann)
    expect ann.send("TASK flow 1 2") == "OK 0"
    expect_all_or_nothing(ann, request, confirmation, listing => listing.ends_with(lines))
  })
}

test "whatever fails, a confirmed correction is kept, and no task is lost" {
  with_server(() => {
    end = each(7, 700)
    ann = sign_in(:ann)
    expect ann.send("TASK flow 1 2") == "OK 0"
    expect ann.send("RETIRE flow 70") == "OK"
    corrected = ann.send("SCHEDULE").replace(" 70", " {end}")
    expect_all_or_nothing(ann, "END flow 70 {end}", "OK", listing => listing == corrected)
  })
}

test "whatever fails while a snapshot is saved or loaded, the schedule stays the same" {
  with_server(() => {
    ann = sign_in(:ann)
    expect ann.send("TASK flow 1 3") == "OK 0"
    expect ann.send("JOB 3 1") == "OK 7"
    expect ann.send("BANDWIDTH 1/5") == "OK"
    expect ann.send("TASK heat 45 100") == "OK 7"
    expect ann.send("JOB 0 2") == "OK 17"
    expect ann.send("REPLACE flow 1 4 30") == "OK 30"
    listing = ann.send("SCHEDULE")
    simulate(() => {
      send_sigterm()
      start([])
    })

    expect sign_in(:ann, "reader").send("SCHEDULE") == listing
  })
}

test "a shutdown answers a job that is being saved" {
  with_server(() => {
    pump = sign_in(:pump)
    set_disk_fault(:slow(1s))
    (reply, _) = tasks.all(
      () => pump.send("JOB 0 1"),
      () => {
        scenarios.wait(100ms)
        send_sigterm()
      },
    )
    expect reply == "OK 4"
  })
}
