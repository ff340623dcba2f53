// What the daemon and a check make of times that are ahead of the clock.
import io
import server/scenarios { main_host, move_clock, wait, write_file }
import ./lab {
  check_with, daemon_time, expect_report, far_ahead, forecast_of, in_lab, land, line, mhz_of, noon,
  saved_of, start_daemon, table_of, write_log, write_table,
}

test "a table that's dated far ahead doesn't hold back a reading, but still holds its step"
    with scenarios {
  in_lab(() => {
    write_table("a", 50, 3000, far_ahead)
    write_table("b", 95, 1200, far_ahead)
    _ = start_daemon()
    taken = daemon_time() - 1m
    land("1.csv", line("a", 95, taken) + line("b", 80, taken))
    expect forecast_of("a") == 95 and mhz_of("a") == 1200
    expect forecast_of("b") == 80 and mhz_of("b") == 1200
    expect saved_of("a")?.latest_reading == taken and saved_of("b")?.latest_reading == taken
  })
}

test "a reading from before the clock was put right doesn't hold back a newer one" with scenarios {
  in_lab(() => {
    move_clock(24h)
    _ = start_daemon()
    land("1.csv", line("cpu0", 50, daemon_time()))
    expect table_of("cpu0") == :saved(50, 3000)

    move_clock(-24h)
    land("2.csv", line("cpu0", 95, daemon_time()))
    expect table_of("cpu0") == :saved(95, 1200)
  })
}

test "a check reports a core whose wrong times hide its heat" with scenarios {
  in_lab(() => {
    wrong = List.filled_by(10, minute => line("a", 60, noon - 30s + 1m * minute))
    right = List.filled_by(7, minute => line("a", 110, noon - 6m + 1m * minute))
    land("row1.csv", (wrong + right).join(""))
    write_table("a", 60, 3000, noon + 4m + 30s)
    expect_report(3, ["a bad-clock reading=60.00 forecast=60.00 mhz=3000", "alarms: 1 of 1 cores"])
  })
}

test "a check reports a reading or a table that's over 1 minute ahead, and at most 5"
    with scenarios {
  in_lab(() => {
    write_log("row1.csv", [
      ("edge", 60, noon + 1m),
      ("past", 61, noon + 1m + 1s),
      ("gone", 110, noon - 1m),
      ("skipped", 62, noon - 1m),
      ("skipped", 99, noon + 5m + 1s),
      ("far", 63, noon - 1m),
    ])
    write_table("edge", 60, 3000, noon + 1m)
    write_table("past", 60, 3000, noon - 1m)
    write_table("gone", 60, 3000, noon + 4m)
    write_table("skipped", 62, 3000, noon - 1m)
    write_table("far", 63, 3000, noon + 5m + 1s)
    expect_report(3, [
      "far stale,bad-table reading=63.00 forecast=63.00 mhz=3000",
      "gone bad-clock reading=- forecast=- mhz=3000",
      "past bad-clock reading=61.00 forecast=61.00 mhz=3000",
      "alarms: 3 of 5 cores",
    ])
  })
}

type WrongLines = in_growing_log | in_rolling_log | removed

test "wrong times hide a hot core for as long as README.md says, and a check tells of them"
    with scenarios {
  in_lab(() => {
    kept = each(WrongLines.all)
    start = daemon_time()

    // The clock was 12 minutes fast, and has just been put right.
    var lines = List.filled_by(13, minute => line("cpu0", 60, start + 1m * minute))
    write_file("testdata/lab/a.csv", lines.join(""))
    _ = start_daemon()
    lines.remove_range(0, if kept is :removed { lines.size } else { 1 })
    for minute in 0..=12 {
      taken = start + 1m * minute + 30s
      wait(taken - daemon_time())
      reading = line("cpu0", 110, taken)
      lines.push(reading)
      if kept is :in_growing_log {
        main_host().run_function(() => io.append_lines("testdata/lab/a.csv", reading))
      } else {
        main_host().run_function(() => io.save("testdata/lab/a.csv", lines.join("")))
        lines.remove_range(0, 1)
      }

      wait(5s)
      expect mhz_of("cpu0")
        == if minute < (if kept is :in_rolling_log { 12 } else { 5 }) { 3000 } else { 1200 }

      // Only the minute before the last wrong time goes unreported.
      last = if kept is :removed { 5 } else { 12 }
      alarm = if minute < last - 1 {
        "cpu0 bad-clock "
      } else if minute < last {
        "alarms: 0 "
      } else {
        "cpu0 maxed "
      }

      expect check_with().stdout.starts_with(alarm)
    }
  })
}
