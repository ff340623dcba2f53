// The report that a check prints for given logs and tables.
import sim
import server/scenarios { move_clock, remove_file, write_file }
import ./lab {
  daemon_time, expect_report, far_ahead, in_lab, land, mhz_of, noon, start_daemon, stop, write_log,
  write_policy, write_table, write_trends,
}

test "a check passes cores that are cool, warm or held, despite a skipped line" with scenarios {
  in_lab(() => {
    land("weights-three.json", "-")
    write_trends([("cool", 60, 61, 62), ("warm", 80, 81, 83), ("held", 84, 86, 87)])
    land("row1.csv", "junk\n")
    write_table("cool", 63.5, 3000, noon - 1m)
    write_table("warm", 84.9, 3000, noon - 1m)
    write_table("held", 89.1, 2400, noon - 1m)
    expect_report(0, ["alarms: 0 of 3 cores"])
  })
}

test "a check reports cores that are hot, maxed, behind or without a forecast" with scenarios {
  sim.allow_panics(1)
  in_lab(() => {
    write_policy(cores: `"own": {"release": 60, "throttle": 70.5}`)
    land("weights-three.json", "-")
    write_trends([
      ("runaway", 110, 120, 124),
      ("own", 70.5, 70.5, 70.5),
      ("fan", 95, 95, 95),
      ("near", 94.99, 94.99, 94.99),
      ("late", 84, 86, 88),
      ("climbing", 76, 80, 84),
    ])
    write_table("runaway", 60.5, 3000, noon - 4m)
    write_table("fan", 95.5, 1200, noon - 1m)
    write_table("near", 95.49, 1200, noon - 1m)
    write_table("late", 88.1, 2400, noon - 2m)
    write_table("climbing", 82.1, 3000, noon - 2m)
    write_table("own", 65, 3000, noon - 4m, limits: (60.0, 70.5))
    expect_report(3, [
      "own hot,behind reading=70.50 forecast=71.00 mhz=3000",
      "runaway hot,no-forecast reading=124.00 forecast=- mhz=3000",
      "fan maxed reading=95.00 forecast=95.50 mhz=1200",
      "climbing behind reading=84.00 forecast=88.50 mhz=3000",
      "late behind reading=88.00 forecast=90.50 mhz=2400",
      "alarms: 5 of 6 cores",
    ])
  })
}

test "a check reports stale and silent cores, and ignores readings that a table is past"
    with scenarios {
  in_lab(() => {
    write_policy(cores: `"f": {"release": 60, "throttle": 70}`)
    write_log("row1.csv", [
      ("a", 60, noon - 10m),
      ("b", 60, noon - 10m - 1s),
      ("c", 61, noon - 1m),
      ("d", 95, noon - 1h),
      ("e", 60, noon + 5m),
      ("e", 99, noon + 5m + 1s),
    ])
    write_table("a", 60, 3000, noon - 10m)
    write_table("b", 60, 3000, noon - 10m - 1s)
    write_table("c", 60, 3000, noon - 10m - 1s)
    write_table("d", 60, 3000, noon - 2m)
    write_table("e", 60, 3000, noon + 5m)
    write_table("g", 80, 1800, noon - 1h)
    expect_report(3, [
      "c stale reading=61.00 forecast=61.00 mhz=3000",
      "b silent reading=60.00 forecast=60.00 mhz=3000",
      "f silent reading=- forecast=- mhz=-",
      "g silent reading=- forecast=- mhz=1800",
      "e bad-clock reading=60.00 forecast=60.00 mhz=3000",
      "alarms: 5 of 7 cores",
    ])
  })
}

test "a check of one node over an hour has alarms from readings of any age" with scenarios {
  in_lab(() => {
    write_log("row1.csv", [
      ("node1-cpu0", 60, noon - 1h),
      ("node1-cpu2", 62, noon - 1h - 1s),
      ("node1-cpu10", 63, noon - 1h - 1s),
      ("node1-cpu3", 85, noon - 3h + 1m),
      ("node10-cpu0", 99, noon - 1m),
    ])
    write_table("node1-cpu0", 60, 3000, noon - 1h)
    write_table("node1-cpu2", 62, 3000, noon - 1h - 1s)
    write_table("node1-cpu10", 63, 3000, noon - 1h - 1s)
    write_table("node1-cpu3", 84, 3000, noon - 3h)
    expect_report(
      3,
      [
        "node1-cpu3 hot,behind,silent reading=85.00 forecast=85.00 mhz=3000",
        "node1-cpu10 silent reading=63.00 forecast=63.00 mhz=3000",
        "node1-cpu2 silent reading=62.00 forecast=62.00 mhz=3000",
        "alarms: 3 of 4 cores",
      ],
      "--within 60 --only node1-",
    )
  })
}

test "a check reports tables that are damaged, off the ladder or far ahead" with scenarios {
  in_lab(() => {
    write_log("row1.csv", [
      ("a", 90, noon - 1m),
      ("b", 80, noon - 1m),
      ("c", 96, noon - 1m),
      ("d", 95, noon - 1m),
    ])
    write_file("out/a.json", "\{\"latest_reading\": \"2026-01-\n")
    write_table("b", 80, 2400, noon - 1m, top: 3600)
    write_table("c", 96, 800, noon - 1m)
    write_table("d", 50, 3000, far_ahead)
    expect_report(3, [
      "a hot,behind,stale,bad-table reading=90.00 forecast=90.00 mhz=-",
      "d hot,behind,stale,bad-table reading=95.00 forecast=95.00 mhz=3000",
      "c maxed,bad-table reading=96.00 forecast=96.00 mhz=800",
      "b bad-table reading=80.00 forecast=80.00 mhz=2400",
      "alarms: 4 of 4 cores",
    ])
  })
}

test "a check forecasts by the daemon's rules, and doesn't make a missing tables folder"
    with scenarios {
  in_lab(() => {
    land("weights-three.json", "-")
    land("weights-cut.json", "-")
    write_log("a.csv", [("new", 92, noon - 1m), ("tied", 70, noon - 1m), ("cold", -5.5, noon - 1m)])
    write_log("z.csv", [("new", 88, noon - 2m), ("tied", 50, noon - 1m)])
    expect_report(3, [
      "new hot,behind,stale reading=92.00 forecast=94.10 mhz=-",
      "cold stale reading=-5.50 forecast=-5.00 mhz=-",
      "tied stale reading=70.00 forecast=70.50 mhz=-",
      "alarms: 3 of 3 cores",
    ])
  })
}

test "a check still reports if no weights are usable" with scenarios {
  in_lab(() => {
    remove_file("testdata/lab/weights-latest.json")
    land("weights-cut.json", "-")
    write_log("row1.csv", [("a", 60, noon - 1m), ("b", 70, noon - 2m), ("b", 90, noon - 1m)])
    write_table("a", 60, 3000, noon - 1m)
    write_table("b", 70, 3000, noon - 2m)
    write_table("c", 60, 3000, noon - 1m)
    expect_report(3, [
      "b hot,no-forecast reading=90.00 forecast=- mhz=3000",
      "a no-forecast reading=60.00 forecast=- mhz=3000",
      "alarms: 2 of 3 cores",
    ])
  })
}

test "a check reports a core that's 10 degrees over its limit, whatever the weights forecast"
    with scenarios {
  in_lab(() => {
    write_policy(cores: `"own": {"release": 60, "throttle": 70.5}`)
    land("weights-flat.json", "-")
    write_log("row1.csv", [
      ("burning", 124, noon - 1m),
      ("edge", 95, noon - 1m),
      ("under", 94.99, noon - 1m),
      ("fan", 124, noon - 1m),
      ("own", 80.5, noon - 1m),
      ("cooled", 124, noon - 2m),
      ("cooled", 90, noon - 1m),
    ])
    for core in ["burning", "edge", "under", "cooled"] { write_table(core, 80, 2400, noon - 1m) }

    write_table("fan", 80, 1200, noon - 1m)
    write_table("own", 80, 1800, noon - 1m, limits: (60.0, 70.5))
    expect_report(3, [
      "burning hot reading=124.00 forecast=80.00 mhz=2400",
      "edge hot reading=95.00 forecast=80.00 mhz=2400",
      "own hot reading=80.50 forecast=80.00 mhz=1800",
      "fan maxed reading=124.00 forecast=80.00 mhz=1200",
      "alarms: 4 of 6 cores",
    ])
  })
}

test "a check reports a core that's far too hot on a ladder that's too fine to max it"
    with scenarios {
  in_lab(() => {
    write_policy(
      ladder: List.filled_by(19, rung => 1200 + 100 * rung),
      floors: `"a": 1800, "b": 2800`,
    )
    write_log("row1.csv", [("a", 125, noon - 1m), ("b", 100, noon - 1m), ("c", 94.99, noon - 1m)])

    // The daemon saves the tables.
    move_clock(noon - daemon_time())
    stop(start_daemon())
    expect mhz_of("c") == 2800
    expect_report(3, [
      "a hot reading=125.00 forecast=125.00 mhz=2100",
      "b maxed reading=100.00 forecast=100.00 mhz=2800",
      "alarms: 2 of 3 cores",
    ])
  })
}
