// How tables are moved to a new ladder, and what happens to a core that it strands.
import io
import json
import server/scenarios { main_host, read_file, set_disk_fault, wait, write_file }
import ../policy { Limits, Mhz, Policy }
import ../sensor { Celsius }
import ../tables
import ../throttle
import ./chips { Chip, Temperature, special_limits }
import ./lab {
  all_calm, check_with, deny, far_ahead, forecast_of, in_lab, land, line, mhz_after, mhz_of, noon,
  saved_of, start_daemon, start_daemon_without, steps_of, stop, table_of, write_log, write_policy,
  write_table,
}

// Starts the daemon on another ladder, and checks that the forecasts and times stay as they were.
fn start_three_cores_on(ladder: [Int]) {
  cores: [(Str, Celsius, Int)] = [("a", 60, 3000), ("b", 87, 2400), ("c", 80, 1800)]
  for (core, forecast, mhz) in cores { write_table(core, forecast, mhz) }
  write_policy(ladder)
  _ = start_daemon()
  for (core, forecast, _) in cores {
    expect forecast_of(core) == forecast
    expect saved_of(core)?.latest_reading == noon
  }
}

test "tables are moved to a slower ladder at the start, with no readings" with scenarios {
  in_lab(() => {
    start_three_cores_on([1000, 1600, 2400])
    expect mhz_of("a") == 2400 and steps_of("a") == [2400, 2400, 1600, 1000]
    expect mhz_of("b") == 1600 and steps_of("b") == [2400, 1600, 1600, 1000]
    expect mhz_of("c") == 1600 and steps_of("c") == [2400, 1600, 1600, 1000]
  })
}

test "a faster top step raises no core until it has a reading" with scenarios {
  in_lab(() => {
    start_three_cores_on([1200, 1800, 2400, 3600])
    expect mhz_of("a") == 2400 and steps_of("a") == [2400, 2400, 2400, 1800, 1200]
    expect mhz_of("b") == 2400 and steps_of("b") == [3600, 2400, 2400, 1800, 1200]
    expect mhz_of("c") == 1800 and steps_of("c") == [3600, 1800, 1800, 1800, 1200]
    land("1.csv", line("a", 60, noon + 1m))
    expect mhz_of("a") == 3600
  })
}

test "a table that couldn't be moved is tried at its core's next reading, and holds up no other"
    with scenarios {
  in_lab(() => {
    write_table("cpu0", 87, 2400)
    write_file("out/cpu1.json", "damaged")
    write_table("cpu2", 60, 3000)
    write_policy(ladder: [1000, 1600, 2400])
    _ = start_daemon_without(["out/cpu0.json"])
    expect read_file("out/cpu1.json") == "damaged" and mhz_of("cpu2") == 2400

    // It's held at the step that it was moved to.
    write_file("testdata/lab/1.csv", line("cpu0", 80, noon + 1m))
    wait(1s)
    expect table_of("cpu0") == :saved(80, 1600)
  })
}

test "whatever fails, a table is on the old ladder or the new one, and a restart moves it"
    with scenarios {
  in_lab(() => {
    write_table("cpu0", 60, 3000)
    write_policy(ladder: [1200, 2400, 3600])
    main_host().run_function(() => io.sync_tree("."))

    first = simulate(() => start_daemon())
    expect table_of("cpu0") is :saved(60, 3000 | 2400)

    stop(first)
    _ = start_daemon()
    expect table_of("cpu0") == :saved(60, 2400)
  })
}

fn files_of(cores: [Str]) -> List<Text?> { cores.map(core => read_file("out/{core}.json")) }

fn expect_refusal(ladder: [Int], core: Str, mhz: Int, floors: Str = "") {
  cores: [Str] = ["node1-cpu0", "node2-cpu0", "node3-cpu0", "node4-cpu0", "node5-cpu0"]
  before = files_of(cores)
  write_policy(ladder, floors: floors)
  daemon = start_daemon()
  expect daemon.wait_for_exit(1s) == 2 and files_of(cores) == before
  place = if mhz < ladder[0] {
    "below the ladder's slowest step"
  } else {
    "below its floor and off the ladder"
  }

  expect daemon.stderr()
    == "throttle-forecaster: \"{core}\" is saved at {mhz} MHz, {place}: "
      + "put that step back, or remove its table\n"
}

test "it doesn't start if a held core is below the ladder" with scenarios {
  in_lab(() => {
    write_table("node1-cpu0", 80, 1800)
    expect_refusal([2000, 2400, 3000], "node1-cpu0", 1800)
  })
}

test "it doesn't start if a core is below the ladder, even if a log would release it"
    with scenarios {
  in_lab(() => {
    write_table("node2-cpu0", 92, 1800)
    land("cool.csv", line("node2-cpu0", 50, noon + 5m))
    expect_refusal([2000, 2400, 3000], "node2-cpu0", 1800)
  })
}

test "no table is moved if any core is below the ladder" with scenarios {
  in_lab(() => {
    write_table("node1-cpu0", 60, 3000)
    write_file("out/node2-cpu0.json", "\{\n")
    write_table("node3-cpu0", 97, 1200)
    write_table("node4-cpu0", 80, 1800)
    expect_refusal([1201, 1800, 2400], "node3-cpu0", 1200)
  })
}

test "it doesn't start if a core is below the ladder, whatever its table's date" with scenarios {
  in_lab(() => {
    write_table("node5-cpu0", 95, 1200, far_ahead)
    expect_refusal([1800, 2400, 3000], "node5-cpu0", 1200)
  })
}

test "it doesn't start if a core's step and its floor have both been raised" with scenarios {
  in_lab(() => {
    write_table("node1-cpu0", 80, 1800, noon - 1m)
    write_table("node4-cpu0", 80, 1800, noon - 1m, floor: 1800)
    expect_refusal([1200, 1900, 2400, 3000], "node4-cpu0", 1800, `"node4-cpu0": 1900`)
  })
}

test "it names the core that's both below its floor and off the ladder, even if a log would release it"
    with scenarios {
  in_lab(() => {
    write_log("cool.csv", [("node5-cpu0", 50, noon)])
    write_table("node2-cpu0", 80, 2400, noon - 1m, floor: 1800)
    write_table("node3-cpu0", 80, 1800, noon - 1m)
    write_table("node5-cpu0", 76, 2400, noon - 1m, floor: 2400)
    floors = `"node2-cpu0": 1800, "node3-cpu0": 2500, "node5-cpu0": 2500`
    expect_refusal([1200, 1800, 2500, 3000], "node5-cpu0", 2400, floors)
  })
}

test "with its step put back, a core stays below its floor and is reported until it's released"
    with scenarios {
  in_lab(() => {
    write_policy(floors: `"cpu0": 1800`)
    first = start_daemon()
    expect mhz_after(97, 1) == 1800 and mhz_after(80, 2) == 1800
    stop(first)

    write_policy(ladder: [1200, 1900, 2400, 3000], floors: `"cpu0": 1900`)
    expect start_daemon().wait_for_exit(1s) == 2

    write_policy(ladder: [1200, 1800, 1900, 2400, 3000], floors: `"cpu0": 1900`)
    expect start_daemon().wait_for_exit(1s) is none and mhz_of("cpu0") == 1800
    options = "--at {noon + 3m}"
    expect check_with(options).stdout.starts_with("cpu0 below-floor ")
    expect mhz_after(70, 3) == 3000 and check_with(options) == all_calm
  })
}

test "a core that turns out to be below its floor and off the ladder keeps its frequency"
    with scenarios {
  in_lab(() => {
    write_table("cpu0", 80, 1800)
    write_policy(ladder: [1200, 1900, 2400, 3000], floors: `"cpu0": 1900`)
    daemon = start_daemon_without(["out/cpu0.json"])
    wait(10s)
    expect mhz_of("cpu0") == 1800
    expect daemon.stderr().ends_with(
      "\"cpu0\": keeping its table, since its 1800 MHz is below its floor and off the ladder\n"
    )
    expect mhz_after(80, 1) == 1800 and mhz_after(97, 2) == 1800
    expect mhz_after(70, 3) == 3000 and mhz_after(97, 4) == 1900
  })
}

// Which of the steps from 1000 to 6000 MHz a ladder has.
type Rungs = [Bool; 6] where it.count(has_step => has_step) >= 2

fn ladder_of(rungs: Rungs) -> List<Int> {
  [1, 2, 3, 4, 5, 6].filter(rung => rungs[rung - 1]).map(rung => 1000 * rung)
}

type Trouble = no_trouble | unreadable | full_disk

test "after any change of ladder, a table is on it and no faster, or the daemon doesn't start" (
  old_rungs: Rungs,
  new_rungs: Rungs,
  chip: Chip,
  previous: u8,
  forecast: Temperature,
  trouble: Trouble,
  floor_rung: u8?,
) with scenarios {
  old_ladder = ladder_of(old_rungs)
  ladder = ladder_of(new_rungs)
  limits = Limits { release: 80, throttle: 90 }
  earlier = Policy { ladder_mhz: old_ladder.map(step => Mhz(step)), band_width: 3, limits }
  was = throttle.next_table(
    earlier,
    chip.core,
    old_ladder[previous % old_ladder.size],
    Celsius(forecast),
  ) else panic("it's one ladder")
  text = json.encode(tables.Saved { latest_reading: noon + 1m, table: was })
  path = "out/{chip.core}.json"
  floor = floor_rung.map(rung => ladder[rung % (ladder.size - 1)])

  in_lab(() => {
    write_file(path, text)
    floors = floor.map(mhz => "\"{chip.core}\": {mhz}") else ""
    write_policy(ladder, cores: special_limits, floors: floors)
    if trouble is :unreadable { deny([path]) }
    if trouble is :full_disk { set_disk_fault(:full, optional: true) }
    daemon = start_daemon()
    deny([])
    set_disk_fault(:ok)
    if trouble is not :no_trouble { wait(10s) }

    is_below = was.mhz < ladder[0] or (was.mhz < (floor else 0) and not ladder.has(was.mhz))
    expect daemon.wait_for_exit(1s)
      == if is_below and trouble is not :unreadable { 2 } else { none }
    if is_below or was.bands.all(band => ladder.has(band.mhz)) {
      expect read_file(path) == text
      return
    }

    // Each 5 degrees from the throttle limit up rules out another step, but never the slowest, or
    // the core's floor.
    var allowed = copy ladder, heat = chip.throttle
    while heat <= F64(forecast) and allowed.size > 1 and allowed.last() != floor {
      _ = allowed.pop()
      heat += 5.0
    }

    moved = saved_of(chip.core) else panic("no table is removed")
    expect moved.table.mhz == allowed.last_where(step => step <= was.mhz)
    expect moved.table.bands.all(band => ladder.has(band.mhz))
    expect moved.table.forecast == was.forecast and moved.latest_reading == noon + 1m
    expect moved.table.limits.release.units == chip.release * 100
  })
}
