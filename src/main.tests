import io
import sim
import server/scenarios {
  HostProcess, main_host, move_clock, remove_file, run_command, start_command, wait, write_file,
}
import ./ridge { Ridge }
import ./sensor { Celsius }
import ./scenes/chips { Chip, Floor, Floors, Minutes, Temperature, write_chip_policy }
import ./scenes/lab {
  all_calm, arguments, check_with, daemon_time, deny, expect_report, far_ahead, forecast_of, in_lab,
  land, line, mhz_after, mhz_of, noon, refusal, saved_of, start_daemon, stop, table_of, write_log,
  write_policy, write_table,
}

test "a second daemon can't keep the same tables" with scenarios {
  in_lab(() => {
    _ = start_daemon()
    expect run_command(arguments) == refusal(1, "another daemon is keeping these tables")
    expect mhz_after(91, 1) == 1800
  })
}

test "it doesn't start without weights, a valid policy and a folder of its own" with scenarios {
  in_lab(() => {
    expect run_command("--watch testdata/lab").exit_code == 2
    expect run_command(arguments.replace("out", "testdata/lab"))
      == refusal(1, "--tables and --watch must be different folders")

    remove_file("testdata/lab/weights-latest.json")
    expect run_command(arguments) == refusal(1, "the watched folder has no usable weights*.json")

    write_policy(limits: `"release": 85, "throttle": 85`)
    result = run_command(arguments)
    expect result.exit_code == 2 and result.stderr.contains("must be below the throttle limit")
  })
}

test "a table that's dated far ahead doesn't hold back a reading, but still holds its step"
    with scenarios {
  in_lab(() => {
    write_table("a", 50, 3000, far_ahead)
    write_table("b", 95, 1200, far_ahead)
    _ = start_daemon()
    taken = daemon_time() - 1m
    land("1.csv", line("a", 95, taken) + line("b", 80, taken))
    expect forecast_of("a") == 95 and mhz_of("a") == 1200
    expect forecast_of("b") == 80 and mhz_of("b") == 1200
    expect saved_of("a")?.latest_reading == taken and saved_of("b")?.latest_reading == taken
  })
}

test "a reading from before the clock was put right doesn't hold back a newer one" with scenarios {
  in_lab(() => {
    move_clock(24h)
    _ = start_daemon()
    land("1.csv", line("cpu0", 50, daemon_time()))
    expect table_of("cpu0") == :saved(50, 3000)

    move_clock(-24h)
    land("2.csv", line("cpu0", 95, daemon_time()))
    expect table_of("cpu0") == :saved(95, 1200)
  })
}

test "a check reports a core that runs away under a daemon, which goes on working" with scenarios {
  sim.allow_panics(2)
  in_lab(() => {
    land("weights-three.json", "-")
    _ = start_daemon()
    start = daemon_time()
    land("1.csv", line("cpu0", 60, start))
    expect check_with() == all_calm

    land(
      "2.csv",
      line("cpu0", 110, start + 1s) + line("cpu0", 120, start + 2s) + line("cpu0", 124, start + 3s),
    )
    result = check_with()
    expect result.exit_code == 3
    expect result.stdout
      == "cpu0 hot,no-forecast reading=124.00 forecast=- mhz=3000\nalarms: 1 of 1 cores\n"

    land("3.csv", line("cpu0", 124, start + 4s) + line("cpu0", 124, start + 5s))
    expect check_with().stdout.starts_with("cpu0 maxed reading=124.00 forecast=124.50 mhz=1200\n")
  })
}

// Starts a daemon, which gives cpu0 a recent table.
fn start_calm_daemon() -> HostProcess {
  land("calm.csv", line("cpu0", 60, daemon_time()))
  start_daemon()
}

test "a check names a log that can't be read, reports from the rest and exits with 1"
    with scenarios {
  in_lab(() => {
    stop(start_calm_daemon())
    land("a.csv", line("cpu1", 91, noon + 1m))
    deny(["testdata/lab/a.csv"])
    if each(true, false) { wait(10m) }
    result = check_with()
    expect result.exit_code == 1 and result.stderr.count("a.csv") == 1
    expect result.stdout.ends_with(" of 1 cores\n")
  })
}

test "a check counts a core whose table can't be read as at full speed" with scenarios {
  in_lab(() => {
    _ = start_calm_daemon()
    land("1.csv", line("cpu0", 91, daemon_time()))
    expect check_with() == all_calm
    deny(["out/cpu0.json"])
    result = check_with()
    expect result.exit_code == 3
    expect result.stdout.starts_with(
      "cpu0 hot,behind,stale,bad-table reading=91.00 forecast=91.00 mhz=-\n"
    )
  })
}

test "a check has no forecasts if the weights can't be handed to Python" with scenarios {
  in_lab(() => {
    stop(start_calm_daemon())
    Ridge.load.answer_next(:timed_out)
    result = check_with()
    expect result.exit_code == 3 and result.stdout.starts_with("cpu0 no-forecast ")
  })
}

test "a check prints no report if a folder can't be listed, or it covers no core" with scenarios {
  in_lab(() => {
    expect check_with() == refusal(1, "there are no cores to check")
    stop(start_calm_daemon())
    expect run_command("{arguments.replace("out", "testdata/lab")} --check")
      == refusal(1, "--tables and --watch must be different folders")

    folder = each("out", "testdata/lab")
    deny([folder])
    result = check_with()
    expect result.exit_code == 1 and result.stdout == "" and result.stderr.contains(folder)
  })
}

test "a check's options are refused without --check, even at their defaults" with scenarios {
  in_lab(() => {
    result =
      run_command("{arguments} {each("--within 10", "--only=", "--at 2026-01-01T12:00:00Z")}")
    expect result.exit_code == 2 and result.stderr.contains("need --check")
  })
}

test "a check exits with 2 for a bad option or policy" with scenarios {
  in_lab(() => {
    for options in [
      "--within 0",
      "--within 1441",
      "--within 1.5",
      "--within 10m",
      "--only",
      "--at noon",
      "--at 2026-01-01",
      "--at 2026-01-01T12:00:00",
      "--at 2026-01-01T12:00:00+01",
    ] {
      expect (options, check_with(options).exit_code) == (options, 2)
    }

    write_policy(limits: `"release": 85, "throttle": 85`)
    expect check_with().exit_code == 2
  })
}

test "--within and --at set which times are recent" with scenarios {
  in_lab(() => {
    write_table("cpu0", 60, 3000)
    (within, last_moment) = each(
      ("", "2026-01-01T12:10:00"),
      ("--within 1", "2026-01-01T12:01:00"),
      ("--within 1440", "2026-01-02T12:00:00"),
    )
    expect check_with("--at {last_moment}Z {within}") == all_calm
    expect check_with("--at {last_moment}.001Z {within}").stdout.starts_with("cpu0 silent ")
    expect check_with("--at {last_moment}.001+00:01 {within}") == all_calm
  })
}

test "--only leaves out other cores' readings, tables and limits, but not an unreadable log"
    with scenarios {
  in_lab(() => {
    write_policy(cores: `"d": {"release": 60, "throttle": 70.5}`)
    write_table("-a", 60, 3000)
    write_file("out/b-a.json", "damaged")
    land("c.csv", line("c", 99, noon))
    options = "--at {noon} --only -a"
    expect check_with(options) == all_calm
    deny(["testdata/lab/c.csv"])
    result = check_with(options)
    expect result.exit_code == 1 and result.stdout == all_calm.stdout
  })
}

// Each core has a reading at each of the last three minutes.
fn write_trends(trends: [(Str, Celsius, Celsius, Celsius)]) {
  for (core, first, second, third) in trends {
    write_log("{core}.csv", [
      (core, first, noon - 3m),
      (core, second, noon - 2m),
      (core, third, noon - 1m),
    ])
  }
}

test "a check passes cores that are cool, warm or held, despite a skipped line" with scenarios {
  in_lab(() => {
    land("weights-three.json", "-")
    write_trends([("cool", 60, 61, 62), ("warm", 80, 81, 83), ("held", 84, 86, 87)])
    land("row1.csv", "junk\n")
    write_table("cool", 63.5, 3000, noon - 1m)
    write_table("warm", 84.9, 3000, noon - 1m)
    write_table("held", 89.1, 2400, noon - 1m)
    expect_report(0, ["alarms: 0 of 3 cores"])
  })
}

test "a check reports cores that are hot, maxed, behind or without a forecast" with scenarios {
  sim.allow_panics(1)
  in_lab(() => {
    write_policy(cores: `"own": {"release": 60, "throttle": 70.5}`)
    land("weights-three.json", "-")
    write_trends([
      ("runaway", 110, 120, 124),
      ("own", 70.5, 70.5, 70.5),
      ("fan", 95, 95, 95),
      ("near", 94.99, 94.99, 94.99),
      ("late", 84, 86, 88),
      ("climbing", 76, 80, 84),
    ])
    write_table("runaway", 60.5, 3000, noon - 4m)
    write_table("fan", 95.5, 1200, noon - 1m)
    write_table("near", 95.49, 1200, noon - 1m)
    write_table("late", 88.1, 2400, noon - 2m)
    write_table("climbing", 82.1, 3000, noon - 2m)
    write_table("own", 65, 3000, noon - 4m, limits: (60.0, 70.5))
    expect_report(3, [
      "own hot,behind reading=70.50 forecast=71.00 mhz=3000",
      "runaway hot,no-forecast reading=124.00 forecast=- mhz=3000",
      "fan maxed reading=95.00 forecast=95.50 mhz=1200",
      "climbing behind reading=84.00 forecast=88.50 mhz=3000",
      "late behind reading=88.00 forecast=90.50 mhz=2400",
      "alarms: 5 of 6 cores",
    ])
  })
}

test "a check reports stale and silent cores, and ignores readings that a table is past"
    with scenarios {
  in_lab(() => {
    write_policy(cores: `"f": {"release": 60, "throttle": 70}`)
    write_log("row1.csv", [
      ("a", 60, noon - 10m),
      ("b", 60, noon - 10m - 1s),
      ("c", 61, noon - 1m),
      ("d", 95, noon - 1h),
      ("e", 60, noon + 5m),
      ("e", 99, noon + 5m + 1s),
    ])
    write_table("a", 60, 3000, noon - 10m)
    write_table("b", 60, 3000, noon - 10m - 1s)
    write_table("c", 60, 3000, noon - 10m - 1s)
    write_table("d", 60, 3000, noon - 2m)
    write_table("e", 60, 3000, noon + 5m)
    write_table("g", 80, 1800, noon - 1h)
    expect_report(3, [
      "c stale reading=61.00 forecast=61.00 mhz=3000",
      "b silent reading=60.00 forecast=60.00 mhz=3000",
      "f silent reading=- forecast=- mhz=-",
      "g silent reading=- forecast=- mhz=1800",
      "e bad-clock reading=60.00 forecast=60.00 mhz=3000",
      "alarms: 5 of 7 cores",
    ])
  })
}

test "a check of one node over an hour has alarms from readings of any age" with scenarios {
  in_lab(() => {
    write_log("row1.csv", [
      ("node1-cpu0", 60, noon - 1h),
      ("node1-cpu2", 62, noon - 1h - 1s),
      ("node1-cpu10", 63, noon - 1h - 1s),
      ("node1-cpu3", 85, noon - 3h + 1m),
      ("node10-cpu0", 99, noon - 1m),
    ])
    write_table("node1-cpu0", 60, 3000, noon - 1h)
    write_table("node1-cpu2", 62, 3000, noon - 1h - 1s)
    write_table("node1-cpu10", 63, 3000, noon - 1h - 1s)
    write_table("node1-cpu3", 84, 3000, noon - 3h)
    expect_report(
      3,
      [
        "node1-cpu3 hot,behind,silent reading=85.00 forecast=85.00 mhz=3000",
        "node1-cpu10 silent reading=63.00 forecast=63.00 mhz=3000",
        "node1-cpu2 silent reading=62.00 forecast=62.00 mhz=3000",
        "alarms: 3 of 4 cores",
      ],
      "--within 60 --only node1-",
    )
  })
}

test "a check reports tables that are damaged, off the ladder or far ahead" with scenarios {
  in_lab(() => {
    write_log("row1.csv", [
      ("a", 90, noon - 1m),
      ("b", 80, noon - 1m),
      ("c", 96, noon - 1m),
      ("d", 95, noon - 1m),
    ])
    write_file("out/a.json", "\{\"latest_reading\": \"2026-01-\n")
    write_table("b", 80, 2400, noon - 1m, top: 3600)
    write_table("c", 96, 800, noon - 1m)
    write_table("d", 50, 3000, far_ahead)
    expect_report(3, [
      "a hot,behind,stale,bad-table reading=90.00 forecast=90.00 mhz=-",
      "d hot,behind,stale,bad-table reading=95.00 forecast=95.00 mhz=3000",
      "c maxed,bad-table reading=96.00 forecast=96.00 mhz=800",
      "b bad-table reading=80.00 forecast=80.00 mhz=2400",
      "alarms: 4 of 4 cores",
    ])
  })
}

test "a check forecasts by the daemon's rules, and doesn't make a missing tables folder"
    with scenarios {
  in_lab(() => {
    land("weights-three.json", "-")
    land("weights-cut.json", "-")
    write_log("a.csv", [("new", 92, noon - 1m), ("tied", 70, noon - 1m), ("cold", -5.5, noon - 1m)])
    write_log("z.csv", [("new", 88, noon - 2m), ("tied", 50, noon - 1m)])
    expect_report(3, [
      "new hot,behind,stale reading=92.00 forecast=94.10 mhz=-",
      "cold stale reading=-5.50 forecast=-5.00 mhz=-",
      "tied stale reading=70.00 forecast=70.50 mhz=-",
      "alarms: 3 of 3 cores",
    ])
  })
}

test "a check still reports if no weights are usable" with scenarios {
  in_lab(() => {
    remove_file("testdata/lab/weights-latest.json")
    land("weights-cut.json", "-")
    write_log("row1.csv", [("a", 60, noon - 1m), ("b", 70, noon - 2m), ("b", 90, noon - 1m)])
    write_table("a", 60, 3000, noon - 1m)
    write_table("b", 70, 3000, noon - 2m)
    write_table("c", 60, 3000, noon - 1m)
    expect_report(3, [
      "b hot,no-forecast reading=90.00 forecast=- mhz=3000",
      "a no-forecast reading=60.00 forecast=- mhz=3000",
      "alarms: 2 of 3 cores",
    ])
  })
}

test "a check exits with 1 if --only leaves it no core" with scenarios {
  in_lab(() => {
    write_log("row1.csv", [("node1-cpu0", 60, noon - 1m)])
    write_table("node1-cpu0", 60, 3000, noon - 1m)
    expect_report(1, [], "--only node2-")
  })
}

test "a check reports a core that's maxed at its floor, and not as behind" with scenarios {
  in_lab(() => {
    write_policy(floors: `"above": 1800, "edge": 1800, "full": 1800, "held": 1800, "near": 1800`)
    write_log("row1.csv", [
      ("above", 97, noon - 1m),
      ("edge", 90, noon - 1m),
      ("full", 97, noon - 1m),
      ("held", 97, noon - 1m),
      ("near", 89.99, noon - 1m),
      ("plain", 97, noon - 1m),
    ])
    write_table("plain", 92, 1800, noon - 1m)
    write_table("above", 87, 2400, noon - 1m, floor: 1800)
    write_table("edge", 90, 1800, noon - 1m, floor: 1800)
    write_table("full", 60, 3000, noon - 1m, floor: 1800)
    write_table("held", 97, 1800, noon - 1m, floor: 1800)
    write_table("near", 89.99, 1800, noon - 1m, floor: 1800)
    expect_report(3, [
      "above hot,behind reading=97.00 forecast=97.00 mhz=2400",
      "full hot,behind reading=97.00 forecast=97.00 mhz=3000",
      "plain hot,behind reading=97.00 forecast=97.00 mhz=1800",
      "edge maxed reading=90.00 forecast=90.00 mhz=1800",
      "held maxed reading=97.00 forecast=97.00 mhz=1800",
      "alarms: 5 of 6 cores",
    ])
  })
}

test "a check covers each core that has a floor, and goes by its own limits" with scenarios {
  in_lab(() => {
    limits = `{"release": 60, "throttle": 70.5}`
    write_policy(
      cores: "\"own\": {limits}, \"own2\": {limits}",
      floors: `"own": 2400, "own2": 2400, "low": 1200, "tpyo": 1800`,
    )
    write_log("row1.csv", [
      ("own", 70.5, noon - 1m),
      ("own2", 70.49, noon - 1m),
      ("low", 94.99, noon - 1m),
    ])
    write_table("own", 70.5, 2400, noon - 1m, floor: 2400, limits: (60.0, 70.5))
    write_table("own2", 70.49, 2400, noon - 1m, floor: 2400, limits: (60.0, 70.5))
    write_table("low", 94.99, 1200, noon - 1m)
    expect_report(3, [
      "own maxed reading=70.50 forecast=70.50 mhz=2400",
      "tpyo silent reading=- forecast=- mhz=-",
      "alarms: 2 of 4 cores",
    ])
    expect_report(0, ["alarms: 0 of 1 cores"], "--only low")
  })
}

test "a check passes a core at its floor if only its forecast is hotter than that" with scenarios {
  in_lab(() => {
    write_policy(floors: `"rising": 1800`)
    land("weights-three.json", "-")
    write_trends([("rising", 78, 84, 89)])
    write_table("rising", 95.1, 1800, noon - 1m, floor: 1800)
    expect_report(0, ["alarms: 0 of 1 cores"])
  })
}

test "a check reports a core that's 10 degrees over its limit, whatever the weights forecast"
    with scenarios {
  in_lab(() => {
    write_policy(cores: `"own": {"release": 60, "throttle": 70.5}`)
    land("weights-flat.json", "-")
    write_log("row1.csv", [
      ("burning", 124, noon - 1m),
      ("edge", 95, noon - 1m),
      ("under", 94.99, noon - 1m),
      ("fan", 124, noon - 1m),
      ("own", 80.5, noon - 1m),
      ("cooled", 124, noon - 2m),
      ("cooled", 90, noon - 1m),
    ])
    for core in ["burning", "edge", "under", "cooled"] { write_table(core, 80, 2400, noon - 1m) }

    write_table("fan", 80, 1200, noon - 1m)
    write_table("own", 80, 1800, noon - 1m, limits: (60.0, 70.5))
    expect_report(3, [
      "burning hot reading=124.00 forecast=80.00 mhz=2400",
      "edge hot reading=95.00 forecast=80.00 mhz=2400",
      "own hot reading=80.50 forecast=80.00 mhz=1800",
      "fan maxed reading=124.00 forecast=80.00 mhz=1200",
      "alarms: 4 of 6 cores",
    ])
  })
}

test "a check reports a core that's far too hot on a ladder that's too fine to max it"
    with scenarios {
  in_lab(() => {
    write_policy(
      ladder: List.filled_by(19, rung => 1200 + 100 * rung),
      floors: `"a": 1800, "b": 2800`,
    )
    write_log("row1.csv", [("a", 125, noon - 1m), ("b", 100, noon - 1m), ("c", 94.99, noon - 1m)])

    // The daemon saves the tables.
    move_clock(noon - daemon_time())
    stop(start_daemon())
    expect mhz_of("c") == 2800
    expect_report(3, [
      "a hot reading=125.00 forecast=125.00 mhz=2100",
      "b maxed reading=100.00 forecast=100.00 mhz=2800",
      "alarms: 2 of 3 cores",
    ])
  })
}

test "a check reports a core whose wrong times hide its heat" with scenarios {
  in_lab(() => {
    wrong = List.filled_by(10, minute => line("a", 60, noon - 30s + 1m * minute))
    right = List.filled_by(7, minute => line("a", 110, noon - 6m + 1m * minute))
    land("row1.csv", (wrong + right).join(""))
    write_table("a", 60, 3000, noon + 4m + 30s)
    expect_report(3, ["a bad-clock reading=60.00 forecast=60.00 mhz=3000", "alarms: 1 of 1 cores"])
  })
}

test "a check reports a reading or a table that's over 1 minute ahead, and at most 5"
    with scenarios {
  in_lab(() => {
    write_log("row1.csv", [
      ("edge", 60, noon + 1m),
      ("past", 61, noon + 1m + 1s),
      ("gone", 110, noon - 1m),
      ("skipped", 62, noon - 1m),
      ("skipped", 99, noon + 5m + 1s),
      ("far", 63, noon - 1m),
    ])
    write_table("edge", 60, 3000, noon + 1m)
    write_table("past", 60, 3000, noon - 1m)
    write_table("gone", 60, 3000, noon + 4m)
    write_table("skipped", 62, 3000, noon - 1m)
    write_table("far", 63, 3000, noon + 5m + 1s)
    expect_report(3, [
      "far stale,bad-table reading=63.00 forecast=63.00 mhz=3000",
      "gone bad-clock reading=- forecast=- mhz=3000",
      "past bad-clock reading=61.00 forecast=61.00 mhz=3000",
      "alarms: 3 of 5 cores",
    ])
  })
}

test "a check reports each core that's saved below its floor" with scenarios {
  in_lab(() => {
    write_policy(floors: `"all": 1800, "at": 1800, "cut": 1800, "held": 1800, "warm": 1800`)
    write_log("row1.csv", [
      ("all", 80, noon + 2m),
      ("at", 80, noon - 1m),
      ("cut", 80, noon - 1m),
      ("held", 80, noon - 1m),
      ("warm", 97, noon - 1m),
      ("plain", 80, noon - 1m),
    ])
    write_table("all", 80, 1700, noon + 2m)
    write_table("held", 80, 1200, noon - 1m)
    write_table("warm", 97, 1200, noon - 1m)
    write_table("plain", 80, 1200, noon - 1m)
    write_table("at", 80, 1800, noon - 1m, floor: 1800)
    write_file("out/cut.json", "\{\n")
    expect_report(3, [
      "warm maxed,below-floor reading=97.00 forecast=97.00 mhz=1200",
      "cut stale,bad-table reading=80.00 forecast=80.00 mhz=-",
      "all bad-table,bad-clock,below-floor reading=80.00 forecast=80.00 mhz=1700",
      "held below-floor reading=80.00 forecast=80.00 mhz=1200",
      "alarms: 4 of 6 cores",
    ])
  })
}

type WrongLines = in_growing_log | in_rolling_log | removed

test "wrong times hide a hot core for as long as README.md says, and a check tells of them"
    with scenarios {
  in_lab(() => {
    kept = each(WrongLines.all)
    start = daemon_time()

    // The clock was 12 minutes fast, and has just been put right.
    var lines = List.filled_by(13, minute => line("cpu0", 60, start + 1m * minute))
    write_file("testdata/lab/a.csv", lines.join(""))
    _ = start_daemon()
    lines.remove_range(0, if kept is :removed { lines.size } else { 1 })
    for minute in 0..=12 {
      taken = start + 1m * minute + 30s
      wait(taken - daemon_time())
      reading = line("cpu0", 110, taken)
      lines.push(reading)
      if kept is :in_growing_log {
        main_host().run_function(() => io.append_lines("testdata/lab/a.csv", reading))
      } else {
        main_host().run_function(() => io.save("testdata/lab/a.csv", lines.join("")))
        lines.remove_range(0, 1)
      }

      wait(5s)
      expect mhz_of("cpu0")
        == if minute < (if kept is :in_rolling_log { 12 } else { 5 }) { 3000 } else { 1200 }

      // Only the minute before the last wrong time goes unreported.
      last = if kept is :removed { 5 } else { 12 }
      alarm = if minute < last - 1 {
        "cpu0 bad-clock "
      } else if minute < last {
        "alarms: 0 "
      } else {
        "cpu0 maxed "
      }

      expect check_with().stdout.starts_with(alarm)
    }
  })
}

type Upheaval = new_reading | log_renamed | log_rotated

test "a maxed core is reported, whenever its files change during the check" with scenarios {
  in_lab(() => {
    write_log("b.csv", [("cpu0", 96, noon - 2m)])
    write_table("cpu0", 96, 1200, noon - 2m)
    upheaval = each(Upheaval.all)
    operation = each(1..=40)
    (result, change) = sim.pause_at_file_operation(
      operation,
      1m,
      () => check_with("--at {noon}"),
      _ => match upheaval {
        :new_reading => {
          write_log("b.csv", [("cpu0", 96, noon - 2m), ("cpu0", 96, noon - 1m)])
          write_table("cpu0", 96, 1200, noon - 1m)
        }
        :log_renamed =>
          main_host().run_function(() => io.rename("testdata/lab/b.csv", "testdata/lab/a.csv"))
        :log_rotated => {
          write_log("a.csv", [("cpu0", 96, noon - 2m)])
          write_log("b.csv", [])
        }
      },
    )

    if operation == 40 { expect change is none }  // So no operation was left out.
    expect result.stdout
      == "cpu0 maxed reading=96.00 forecast=96.00 mhz=1200\nalarms: 1 of 1 cores\n"

    // A log that's renamed just as it's opened, or emptied in the middle of a read, can't be read.
    has_lost_log = match upheaval {
      :new_reading => false
      :log_renamed => result.stderr.contains(`b.csv": no such file`)
      :log_rotated => result.stderr.contains(`b.csv": it's busy`)
    }

    expect result.exit_code == if has_lost_log { 1 } else { 3 }
  })
}

test "a daemon starts and works while checks are running" with scenarios {
  in_lab(() => {
    stop(start_calm_daemon())
    land("1.csv", line("cpu0", 96, daemon_time()))

    // Otherwise a call to Python can be held up for seconds, and outlast the wait below.
    sim.set_max_delay(50ms)
    (checks, daemon) = simulate(only: [], () => {
      first = start_command("{arguments} --check")
      started = start_command(arguments)
      second = start_command("{arguments} --check")
      wait(5s)
      ([first, second], started)
    })

    // The core is hot until its table is saved, and maxed from then on.
    for running in checks { expect running.wait_for_exit(1s) == 3 }
    expect daemon.wait_for_exit(1s) is none and mhz_of("cpu0") == 1200
  })
}

// A log's line and a core's table, dated so many minutes from the clock.
data Sample { chip: Chip, celsius: Temperature, minute: Minutes, is_in_second_log: Bool }
type Samples = List<Sample> where it.size <= 8

table Step | mhz: Int {
  below    | 800
  slowest  | 1200
  slow     | 1800
  between  | 2000
  fast     | 2400
  top      | 3000
}

type TableFile = missing | damaged | saved(Step, Minutes)

// A core's readings as minutes and degrees, latest first.
fn plain_readings(samples: [Sample], chip: Chip) -> List<(Int, Int)> {
  own = samples.filter(sample => sample.chip == chip and sample.minute <= 5)
  timed = own.map(sample => (Int(sample.minute), Int(sample.celsius))).sorted().reversed()
  timed.chunks_by(((minute, _)) => minute).map(tied => tied[0])
}

// This is for weights-trend.json.
fn plain_forecast(latest_first: [(Int, Int)]) -> Int? {
  (_, latest) = try latest_first.first()
  forecast = 2 * latest - (latest_first.get(1)?.1 else latest)
  if forecast <= 125 { forecast } else { none }
}

// README.md's table of alarms, written without any of the program's code. Returns the core's line,
// after the position of its first alarm.
fn plain_line(chip: Chip, samples: [Sample], file: TableFile, floor: Floor) -> (Int, Text)? {
  (mhz, dated): (Int?, Int?) = match file {
    :saved(step, minute) => (step.mhz, Int(minute))
    :missing | :damaged => (none, none)
  }

  var own = plain_readings(samples, chip)
  if own.first() is some((last, _)) and dated is some(minute) and last < minute <= 5 { own.clear() }
  reading = own.first()?.1
  forecast = plain_forecast(own)
  speed = mhz else 3000
  is_table_recent = dated is some(minute) and -10 <= minute <= 5
  is_reading_recent = own.any(((minute, _)) => minute >= -10)
  lowest = floor.mhz else 1200
  caps = [(0.0, 2400), (5.0, 1800), (10.0, 1200)].filter(((_, cap)) => cap >= lowest)
  over = reading.map(degrees => F64(degrees) - chip.throttle) else -1.0
  is_maxed = over >= caps[caps.size - 1].0 and speed <= lowest

  rules: [(Str, Bool)] = [
    ("hot", (over >= 0.0 and speed == 3000) or (over >= 10.0 and not is_maxed)),
    ("maxed", is_maxed),
    (
      "behind",
      forecast is some(degrees)
        and caps.any(((past, cap)) => F64(degrees) >= chip.throttle + past and speed > cap),
    ),
    ("no-forecast", reading is not none and forecast is none),
    ("stale", is_reading_recent and not is_table_recent),
    ("silent", not is_reading_recent and not is_table_recent),
    ("bad-table", file is :damaged | :saved(:below | :between, _) | :saved(_, 6..=12)),
    ("bad-clock", dated is some(2..=5) or own.first() is some((2..=5, _))),
    ("below-floor", floor.mhz is not none and speed < lowest),
  ]
  first = try rules.find_where(((_, applies)) => applies)
  words = rules.filter(((_, applies)) => applies).map(((word, _)) => word).join(",")
  shown = [reading, forecast].map(value => value.map(degrees => "{degrees}.00") else "-")
  saved = mhz.map(step => "{step}") else "-"
  (first, "{chip.core} {words} reading={shown[0]} forecast={shown[1]} mhz={saved}\n")
}

test "a check agrees with a plain model, and a new daemon makes the same forecasts" (
  samples: Samples,
  files: [TableFile; 2],
  floors: Floors,
) with scenarios {
  sim.allow_panics(4)
  in_lab(() => {
    land("weights-trend.json", "-")
    write_chip_policy(floors)
    now = daemon_time()
    var logs: [Text; 2] = ["", ""]
    for sample in samples {
      text = line(sample.chip.core, Celsius(sample.celsius), now + 1m * sample.minute)
      logs[if sample.is_in_second_log { 1 } else { 0 }].add(text)
    }

    for index, text in logs { write_file("testdata/lab/{index}.csv", text) }
    for chip in Chip.all {
      match files[Int(chip)] {
        :missing => {}
        :damaged => write_file("out/{chip.core}.json", "damaged")
        :saved(step, minute) => write_table(chip.core, 80, step.mhz, now + 1m * minute)
      }
    }

    covered = Chip.all.filter(chip => {
      chip is :special
        or floors[Int(chip)] is not :no_floor
        or files[Int(chip)] is not :missing
        or plain_readings(samples, chip).size > 0
    })

    lines = covered
      .filter_map(chip => plain_line(chip, samples, files[Int(chip)], floors[Int(chip)]))
      .sorted()
    result = check_with("--at {now}")
    expect result.stdout
      == lines.map(((_, text)) => text).join("") + "alarms: {lines.size} of {covered.size} cores\n"
    expect result.exit_code == if lines.is_empty() { 0 } else { 3 }

    // With no tables to hold them back, all of the daemon's forecasts are saved.
    for chip in Chip.all {
      if files[Int(chip)] is not :missing { remove_file("out/{chip.core}.json") }
    }

    _ = start_daemon()
    for chip in Chip.all {
      expect forecast_of(chip.core)?.to_int(:down) == plain_forecast(plain_readings(samples, chip))
    }
  })
}
