// Which files, lines and forecasts a check goes by.
import sim
import server/scenarios { write_file }
import ../sensor { Celsius }
import ./lab {
  all_calm, check_with, expect_report, in_lab, land, line, noon, write_log, write_table,
}

test "a check reads a mapped log up to its unused space, whatever its header and line endings"
    with scenarios {
  in_lab(() => {
    lines = [
      "\u{feff}core,celsius,time",
      "a,60,2026-01-01T11:58:00Z",
      "b,70,2026-01-01T11:59:00Z",
      "a,97,2026-01-01T12:59:00+01:00",
    ]
    land("mapped.csv", lines.join("\r\n") + "\u{0}".repeat(100))
    write_table("a", 60, 3000, noon - 2m)
    write_table("b", 70, 3000, noon - 1m)
    expect_report(3, ["a hot,behind reading=97.00 forecast=97.00 mhz=3000", "alarms: 1 of 2 cores"])
  })
}

test "a check loses a reading that follows zeros or a cut line, or is out of range" with scenarios {
  in_lab(() => {
    land("emptied.csv", "\u{0}".repeat(40) + line("c", 110, noon - 1m) + line("c", 86, noon - 2m))
    land(
      "cut.csv",
      line("node1-cpu0", 60, noon - 2m) + "node1-c" + line("node1-cpu0", 110, noon - 1m),
    )
    land("range.csv", line("d", 70, noon - 3m) + "d,125.01,{noon - 1m}\n")
    write_table("c", 60, 3000, noon - 3m)
    write_table("d", 70, 3000, noon - 3m)
    write_table("node1-cpu0", 60, 3000, noon - 2m)
    expect_report(3, [
      "c hot,behind reading=86.00 forecast=86.00 mhz=3000",
      "node1-cnode1-cpu0 hot,behind,stale reading=110.00 forecast=110.00 mhz=-",
      "alarms: 2 of 4 cores",
    ])
    expect check_with("--at {noon}").stderr.count("(lines skipped: 1)") == 2
  })
}

test "a check's window has the latest readings of all the logs, and the hotter of a tie"
    with scenarios {
  in_lab(() => {
    land("weights-eight.json", "-")
    rising = List.filled_by(18, minute => line("a", Celsius(60 + minute), noon - 20m + 1m * minute))
    land("1.csv", rising.join("") + line("a", 79, noon - 1m) + line("b", 100, noon - 1m))
    write_log("2.csv", [
      ("a", 78, noon - 2m),
      ("a", 90, noon - 8m),
      ("a", 120, noon - 9m),
      ("a", 50, noon - 1m),
      ("b", 70, noon - 2m),
      ("b", 88, noon - 3m),
    ])
    expect_report(3, [
      "b hot,behind,stale reading=100.00 forecast=86.50 mhz=-",
      "a stale reading=79.00 forecast=84.25 mhz=-",
      "alarms: 2 of 2 cores",
    ])
  })
}

test "a check keeps a forecast at either end of the sensor's range, and none past it"
    with scenarios {
  sim.allow_panics(2)
  in_lab(() => {
    land("weights-trend.json", "-")
    write_log("row1.csv", [
      ("top", 115, noon - 2m),
      ("top", 120, noon - 1m),
      ("over", 114.99, noon - 2m),
      ("over", 120, noon - 1m),
      ("bottom", 0, noon - 2m),
      ("bottom", -20, noon - 1m),
      ("under", 0.01, noon - 2m),
      ("under", -20, noon - 1m),
    ])
    expect_report(3, [
      "over hot,no-forecast,stale reading=120.00 forecast=- mhz=-",
      "top hot,behind,stale reading=120.00 forecast=125.00 mhz=-",
      "under no-forecast,stale reading=-20.00 forecast=- mhz=-",
      "bottom stale reading=-20.00 forecast=-40.00 mhz=-",
      "alarms: 4 of 4 cores",
    ])
  })
}

test "a check ignores files that aren't named as logs, weights or tables are" with scenarios {
  in_lab(() => {
    write_log("row1.csv", [("a", 60, noon - 2m)])
    write_log(".new.csv", [("a", 110, noon - 1m)])
    write_log("row1.csv.1", [("b", 110, noon - 1m)])
    write_log("old/row1.csv", [("c", 110, noon - 1m)])
    land("weights.json.new", "-")
    write_table("a", 60, 3000, noon - 2m)
    write_file("out/notes.txt", "-\n")
    write_file("out/.b.json", "\{\n")
    expect_report(0, ["alarms: 0 of 1 cores"])

    // Weights that were tried and refused would be named on standard error.
    expect check_with("--at {noon}") == all_calm
  })
}
