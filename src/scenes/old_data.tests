// Data that earlier builds wrote, oldest first. Each dump is one file of a data folder, in hex.
import codec
import server/scenarios { send_sigterm }
import /src/main { sign_in, start_with, with_server }

with scenarios

// Stops the server, and puts a snapshot or a log in the data folder `old`. One of its two files is
// in use.
fn write_old_folder(hex: Str, in_use: Int = 1) {
  send_sigterm()
  scenarios.write_file("old/state_machine.{1 - in_use}", "\n{"-".repeat(62)}\n")
  scenarios.write_file("old/state_machine.{in_use}", codec.from_hex(hex) else panic("it's hex"))
}

// What a build that saved no old bandwidths left after SIGTERM. It began with 1/2, and was sent
// `JOB 0 500`, `BANDWIDTH 1/4` and the operator's `TASK a 1 10`.
const snapshot_before_old_bandwidths =
  "0a0a0a0a0a0a0a0a0a0a0a0a0a0a0a0a0a0a0a0a0a0a0a0a0a0a0a0a0a0a0a0a0a0a0a0a0a0a0a0a0a"
    + "0a0a0a0a0a0a313732303431303635202332203136310a0a34393931323335303820302052c38c6c82"
    + "4e4a4cad010419e80319e803c1247c85df30f461b3b964dbcdde416119e80382df30e63d43616e6ec0"
    + "291501fb4ac108f283894bca9b64db19e8030019f4010a0a323138343231333439362031200a"

test "data with no old bandwidth opens as it was confirmed, and new tasks still wait" {
  with_server(() => {
    write_old_folder(snapshot_before_old_bandwidths)
    for task in ["b", "c"] {
      start_with(["--data", "old"])
      ann = sign_in(:ann, task)
      expect ann.send("TASK a 1 10") == "OK 1000"
      expect ann.send("TASK {task} 1 10") == "OK 1000"
      listing = ann.send("SCHEDULE")
      expect listing.contains("last-deadline 1000\nearliest-start 1000\ntask a 1 10 1000\n")
      expect listing.lines().has("bandwidth 1/4") and listing.ends_with("job 0 500 1000")
      send_sigterm()
    }
  })
}

// What the build before retirements left after SIGTERM. It began with 1/4, and was sent pump's
// `TASK flow 1 2`.
const snapshot_before_retirements =
  "0a0a0a0a0a0a0a0a0a0a0a0a0a0a0a0a0a0a0a0a0a0a0a0a0a0a0a0a0a0a0a0a0a0a0a0a0a0a0a0a0a"
    + "0a0a0a0a0a0a373535323431383633202332203134310a0a3332333832363833303820302052c2aa79"
    + "824e4a4cad010400c1247c85df30f461b3b964dbcdde44666c6f770082df30e63d4470756d70c0ccff"
    + "01020a0a323138343231333439362031200a"

test "a task that was saved before there were retirements can be replaced, by its owner" {
  with_server(() => {
    write_old_folder(snapshot_before_retirements)
    start_with(["--data", "old"])
    fan = sign_in(:fan)
    expect fan.send("RETIRE flow 500") == "ERR denied"
    pump = sign_in(:pump)
    expect pump.send("TASK flow 1 2") == "OK 0"
    expect pump.send("REPLACE flow 3 4 500") == "OK 500"
  })
}

// What the build before corrections left after SIGTERM. It began with 1/4, and was sent pump's
// `TASK flow 1 2`, `JOB 2000 100`, `RETIRE flow 9000` and `TASK heat 1 2`.
const snapshot_before_corrections =
  "0a0a0a0a0a0a0a0a0a0a0a0a0a0a0a0a0a0a0a0a0a0a0a0a0a0a0a0a0a0a0a0a0a0a0a0a0a0a0a0a0a"
    + "0a0a0a0a0a31373531373535313030202332203231300a0a3239383837313637363820302052c2aa79"
    + "824e4a4cad0104196009c1247c85df30f461b3b964dbcdde446865617419282382df30e63d4470756d"
    + "70c0ccff0102c136cb00c11df182241f247c19282385df30f461b3b964dbcdde44666c6f770082df30"
    + "e63d4470756d70c0ccff0102c108f283894bca9b64db19600919d00718640a0a323138343231333439"
    + "362031200a"

test "an end that was saved before there were corrections can be corrected" {
  with_server(() => {
    write_old_folder(snapshot_before_corrections)
    start_with(["--data", "old"])
    ann = sign_in(:ann)
    expect ann.send("SCHEDULE") == """
      OK 7
      bandwidth 1/4
      utilization 500000/1000000
      last-deadline 2400
      earliest-start 9000
      task heat 1 2 9000
      retired flow 1 2 0 9000
      job 2000 100 2400
      """

    // The job's bandwidth wasn't saved, but its turn still counts.
    expect ann.send("END flow 9000 0") == "OK"
    expect ann.send("RETIRE heat 0") == "OK"
    expect ann.send("TASK level 1 2") == "OK 0"
    expect ann.send("END flow 0 2001") == "ERR overload"
    expect ann.send("END flow 0 2000") == "OK"
  })
}

// What the build that took any early end left after SIGTERM. It began with 1/4, and was sent the
// operator's `JOB 1800000000000000 0`, `TASK a 3 4` and `RETIRE a 180000006000000`.
const snapshot_with_early_end =
  "0a0a0a0a0a0a0a0a0a0a0a0a0a0a0a0a0a0a0a0a0a0a0a0a0a0a0a0a0a0a0a0a0a0a0a0a0a0a0a0a0a"
    + "0a0a0a0a0a33343135383534373136202332203139370a0a323736383631303420302052c2aa79824e"
    + "4a4cad01041e00809828176506c136cb00c11df183241f3631247c1d80cd6a84b5a30085df30f461b3"
    + "b964dbcdde41610082df30e63d43616e6ec029150304c108f2840106894bca9b64db824e4a4cad0104"
    + "1e008098281765061e00809828176506000a0a323138343231333439362031200a"

test "an end that was saved before it could be too early is kept, and can be corrected" {
  with_server(() => {
    write_old_folder(snapshot_with_early_end)
    start_with(["--data", "old"])
    ann = sign_in(:ann)
    listing = ann.send("SCHEDULE").lines()
    expect listing[0] == "OK 6" and listing.has("retired a 3 4 0 180000006000000")
    expect ann.send("END a 180000006000000 1800000060000000") == "OK"
    expect ann.send("TASK b 3 4") == "OK 1800000060000000"
  })
}

// What the same build left when it was killed. It was sent those too, and then `TASK b 1 4`,
// `REPLACE b 1 2 5000`, `END b 5000 4000` and `REPLACE b 1 2 1800000000000000`, which it confirmed,
// and `RETIRE b 1831622400000001`, which it refused.
const log_with_early_ends =
  "0a323138343231333439362031200a0a3539343434373239312031352052c2aa79824e4a4cad010400"
    + "c136cb000a0a32323830363530343920343620546275696c6443933c5d7a5656410a0a313633343735"
    + "333536352034362043c3d5041d0040eba9c21c1e00809828176506000a0a3337343334373836333020"
    + "3131312043c45d7782df30e63d43616e6ec02915416103040a0a313131383736373230362031343820"
    + "43c437f382df30e63d43616e6ec029151d0040eba9c21c41611d80cd6a84b5a30a0a32313338303438"
    + "363039203139372043c45d7782df30e63d43616e6ec02915416201040a0a3135323130323133303120"
    + "3233342043c6289682df30e63d43616e6ec029151d0040eba9c21c416201021988130a0a3137303437"
    + "3137323435203238312043c47d211d0040eba9c21c416219881319a00f0a0a34323337323331303937"
    + "203331372043c6289682df30e63d43616e6ec029151d0040eba9c21c416201021e008098281765060a"
    + "0a393737313834363238203336392046c437f382df30e63d43616e6ec029151d0040eba9c21c41621e"
    + "01c083d2d981060a"

test "an end that was only logged before it could be too early is kept, whichever request gave it" {
  with_server(() => {
    write_old_folder(log_with_early_ends, in_use: 0)
    start_with(["--data", "old", "DATA_NEW_RULES=1"])
    ann = sign_in(:ann)
    expect ann.send("SCHEDULE") == """
      OK 8
      bandwidth 1/4
      utilization 500000/1000000
      last-deadline 1800000000000000
      earliest-start 180000006000000
      task b 1 2 180000006000000
      retired b 1 4 180000006000000 4000
      retired a 3 4 0 180000006000000
      job 1800000000000000 0 1800000000000000
      """
  })
}

// What the first build to refuse early ends left after SIGTERM, and what it left when it was
// killed. It began with 1/4, and was sent pump's `TASK a 1 2` and `JOB 100 50`, the operator's
// `BANDWIDTH 1/10`, pump's `REPLACE a 4 5 200` and `REPLACE a 4 5 301`, which it refused, fan's
// `TASK b 1 10` and `RETIRE b 900`, and the operator's `END b 900 700`.
const snapshot_of_every_request =
  "0a0a0a0a0a0a0a0a0a0a0a0a0a0a0a0a0a0a0a0a0a0a0a0a0a0a0a0a0a0a0a0a0a0a0a0a0a0a0a0a0a"
    + "0a0a0a0a0a33353830363634393635202332203237370a0a32333436323239363620302052c2aa7982"
    + "4e4a4cad01fb4a192c01c1ba0e827652bef8192c01824e4a4cad0104c1247c85df30f461b3b964dbcd"
    + "de4161192c0182df30e63d4470756d70c0ccff0405c136cb00c11df183241f3631247c18c80085df30"
    + "f461b3b964dbcdde41610082df30e63d4470756d70c0ccff0102c11df183241f3631247c19bc020085"
    + "df30f461b3b964dbcdde4162192c0182df30e63d4366616ec0ccff01fb4ac108f2840106894bca9b64"
    + "db824e4a4cad0104192c01186418320a0a323138343231333439362031200a"

const log_of_every_request =
  "0a323138343231333439362031200a0a3539343434373239312031352052c2aa79824e4a4cad010400"
    + "c136cb000a0a3231353130353139303120343620546275696c642a4ff5c381ab32520a0a3232333633"
    + "34343839342034362043c45d7782df30e63d4470756d70c0ccff416101020a0a393731353330303220"
    + "3131332043c3d5041d0040eba9c21c186418320a0a32393030333236383734203134332043c12f6782"
    + "4e4a4cad01fb4a0a0a313732353230373737203137322043c605de82df30e63d4470756d70c0ccff1d"
    + "0040eba9c21c4161040518c80a0a32333238353230383335203231382046c605de82df30e63d447075"
    + "6d70c0ccff1d0040eba9c21c41610405192d010a0a353737383239303831203236362043c45d7782df"
    + "30e63d4366616ec0ccff416201fb4a0a0a33383031393833383630203330332043c46c9a82df30e63d"
    + "4366616ec0ccff1d0040eba9c21c41621984030a0a31353437303336363332203334382043c411c11d"
    + "0040eba9c21c416219840319bc020a"

test "a snapshot or a log that has every kind of request opens as it was confirmed" {
  with_server(() => {
    if each(false, true) {
      write_old_folder(log_of_every_request, in_use: 0)
      start_with(["--data", "old", "DATA_NEW_RULES=1"])
    } else {
      write_old_folder(snapshot_of_every_request)
      start_with(["--data", "old"])
    }

    ann = sign_in(:ann)
    expect ann.send("SCHEDULE") == """
      OK 8
      bandwidth 1/10
      utilization 800000/1000000
      last-deadline 300
      earliest-start 700
      task a 4 5 300
      retired a 1 2 0 200
      retired b 1 10 300 700
      job 100 50 300
      """
    fan = sign_in(:fan)
    expect fan.send("TASK c 1 10") == "OK 700"
  })
}
