import codec

const pump = Client { role: :node, name: "pump" }

fn new_schedule() -> Schedule { Schedule(Bandwidth { numerator: 1, denominator: 2 }) }

test "each entry has the bytes that earlier builds wrote for it" {
  pump_hex = "82df30e63d4470756d70c0ccff"
  entries: List<(Entry, Text)> = [
    (:register_task(pump, "a", 1, 2), "c45d77{pump_hex}41610102"),
    (:admit_job_within(9, 1, 2), "c3d504090102"),
    (:set_bandwidth(Bandwidth { numerator: 1, denominator: 2 }), "c12f67824e4a4cad0102"),
    (:retire_within(pump, 9, "a", 3), "c46c9a{pump_hex}09416103"),
    (:replace_within(pump, 9, "a", 1, 2, 3), "c605de{pump_hex}094161010203"),
    (:correct_within(9, "a", 3, 4), "c411c10941610304"),
    (:old_register_unowned("a", 1, 2), "c3a85c41610102"),
    (:old_admit_job(1, 2), "c291730102"),
    (:old_register(pump, "a", 1, 2), "c49c7c{pump_hex}41610102"),
    (:old_retire(pump, 9, "a", 3), "c437f3{pump_hex}09416103"),
    (:old_replace(pump, 9, "a", 1, 2, 3), "c62896{pump_hex}094161010203"),
    (:old_correct_end(9, "a", 3, 4), "c47d210941610304"),
  ]
  for (entry, hex) in entries { expect codec.hex(bytes.encode(entry)) == hex }
}

test "a log from before owners were recorded gives the same answers" {
  var schedule = new_schedule()
  expect run(edit schedule, :old_register_unowned("flow", 1, 2)) == :start(0)
  expect run(edit schedule, :old_register_unowned("flow", 1, 2)) == :start(0)
  expect run(edit schedule, :old_register_unowned("heat", 1, 2)) fails :overload
}

test "a log from when a task waited for every lowering gives the same starts" {
  var schedule = new_schedule()
  expect run(edit schedule, :old_admit_job(0, 500)) == :deadline(1_000)
  expect run(edit schedule, :set_bandwidth(Bandwidth { numerator: 1, denominator: 4 })) == :done
  expect run(edit schedule, :old_register_unowned("free", 0, 10)) == :start(1_000)
  expect run(edit schedule, :old_register(pump, "flow", 1, 10)) == :start(1_000)

  expect run(edit schedule, :register_task(pump, "flow", 1, 10)) == :start(1_000)
  expect run(edit schedule, :register_task(pump, "heat", 1, 10)) == :start(0)
}

test "a log from before jobs had a limit gives the same answers" {
  var schedule = new_schedule()
  expect run(edit schedule, :old_admit_job(0, 1)) == :deadline(2)
  expect run(edit schedule, :old_admit_job(Int.max_value(), 0)) == :deadline(Int.max_value())
  expect run(edit schedule, :old_admit_job(0, 1)) fails :range
}

test "a log from when an end could only be refused as too late gives the same answers" {
  var schedule = new_schedule()
  _ = run(edit schedule, :old_admit_job(1_800_000_000_000_000, 0))
  _ = run(edit schedule, :register_task(pump, "flow", 1, 10))
  expect run(edit schedule, :old_replace(pump, 1, "flow", 1, 5, 30)) == :start(30)
  expect run(edit schedule, :old_replace(pump, 1, "flow", 1, 5, 300)) == :start(30)
  expect run(edit schedule, :old_retire(pump, 1, "flow", 1_800_000_000_000_002)) fails :far
  expect run(edit schedule, :old_retire(pump, 1, "flow", 40)) == :done
  expect run(edit schedule, :old_correct_end(1, "flow", 40, each(35, 50))) == :done
}

test "an old entry's end is still refused if it's too late, unless a REPLACE ignored it" {
  var schedule = new_schedule()
  _ = run(edit schedule, :old_admit_job(1_000, 0))
  _ = run(edit schedule, :old_register(pump, "flow", 1, 10))
  expect run(edit schedule, :old_replace(pump, 50, "flow", 1, 10, 1_051)) == :start(0)
  expect run(edit schedule, :old_replace(pump, 50, "flow", 1, 5, 1_051)) fails :far
  expect run(edit schedule, :old_replace(pump, 50, "flow", 1, 5, 1_050)) == :start(1_050)
  expect run(edit schedule, :old_correct_end(10, "flow", 1_050, 1_051)) fails :far
  expect run(edit schedule, :old_correct_end(10, "flow", 1_050, 1_049)) == :done
}
