// How readings and forecasts move a core's table, across restarts and faults.
import glue
import io
import sim
import server/scenarios { main_host, read_file, remove_file, wait, write_file }
import ../ridge { Ridge }
import ./lab {
  forecast_of, in_lab, land, line, mhz_after, mhz_of, noon, start_daemon, stop, table_of,
}

test "a core is throttled, held between its limits and then released" with scenarios {
  in_lab(() => {
    daemon = start_daemon()
    expect mhz_after(80, 1) == 3000 and mhz_after(91, 2) == 1800
    expect mhz_after(76, 3) == 1800 and mhz_after(74, 4) == 3000
    daemon.signal(each(:term, :int, :hup))
    expect daemon.wait_for_exit(1s) == 0
  })
}

const example_policy: Str = embed "../../example/policy.json"

test "logs that were already there are read, and each core has its own limits" with scenarios {
  in_lab(() => {
    write_file("policy.json", example_policy)
    land("a.csv", line("node1-cpu0", 72, noon + 1m) + line("node9-cpu0", 72, noon + 1m))
    land(each("b.txt", ".b.csv", "old/b.csv"), line("ignored", 72, noon + 1m))
    _ = start_daemon()
    land(each("c.txt", "old/c.csv"), line("ignored", 72, noon + 1m))
    expect mhz_of("node1-cpu0") == 3000 and mhz_of("node9-cpu0") == 2400
    expect mhz_of("ignored") is none
  })
}

test "a restart doesn't release a core, even if only its cool log is left" with scenarios {
  in_lab(() => {
    first = start_daemon()
    expect mhz_after(50, 1) == 3000 and mhz_after(91, 2) == 1800
    first.signal(:kill)
    remove_file("testdata/lab/2.csv")
    _ = start_daemon()
    expect mhz_of("cpu0") == 1800 and mhz_after(80, 3) == 1800
  })
}

test "of two readings with the same time the hotter counts, even after a restart" with scenarios {
  in_lab(() => {
    first = start_daemon()
    land("z.csv", line("cpu0", 50, noon + 1m))
    land("a.csv", line("cpu0", 95, noon + 1m))
    expect table_of("cpu0") == :saved(95, 1200)

    stop(first)
    _ = start_daemon()
    expect table_of("cpu0") == :saved(95, 1200)
    land("m.csv", line("cpu0", 60, noon + 1m))
    expect table_of("cpu0") == :saved(95, 1200) and mhz_after(60, 2) == 3000
  })
}

test "a core is throttled before its window is full, but isn't raised until then" with scenarios {
  in_lab(() => {
    land("weights-three.json", "-")
    first = start_daemon()
    expect mhz_after(88, 1) == 2400 and forecast_of("cpu0") == 88.5
    expect mhz_after(92, 2) == 1800 and forecast_of("cpu0") == 94.1
    before = read_file("out/cpu0.json")

    stop(first)
    for name in ["1.csv", "2.csv"] { remove_file("testdata/lab/{name}") }
    _ = start_daemon()
    for minute in [3, 4] {
      expect mhz_after(60, minute) == 1800 and read_file("out/cpu0.json") == before
    }

    expect mhz_after(60, 5) == 3000 and forecast_of("cpu0") == 60.5
  })
}

test "an impossible forecast leaves the table alone, and other cores go on" with scenarios {
  sim.allow_panics(1)
  in_lab(() => {
    land("weights-trend.json", "-")
    daemon = start_daemon()
    expect mhz_after(80, 1) == 3000 and mhz_after(83, 2) == 2400
    before = read_file("out/cpu0.json")
    land(
      "3.csv",
      line("cpu0", 120, noon + 3m) + line("cpu1", 50, noon + 2m) + line("cpu1", 50, noon + 3m),
    )
    expect read_file("out/cpu0.json") == before and mhz_of("cpu1") == 3000
    expect daemon.stderr().contains("the forecast isn't a number in the sensor's range")
    expect mhz_after(110, 4) == 1200
  })
}

test "a core keeps its table if the model raises or is late, until its next reading"
    with scenarios {
  in_lab(() => {
    daemon = start_daemon()
    expect mhz_after(91, 1) == 1800
    before = read_file("out/cpu0.json")

    (answer, reason): (Ridge.forecast, Str) = each(
      (:timed_out, "the model didn't answer"),
      (:failed(glue.LibraryError { message: "overflow" }), "the model said overflow"),
    )
    Ridge.forecast.answer_next(answer)
    land("2.csv", line("cpu0", 50, noon + 2m) + line("cpu1", 86, noon + 2m))
    wait(1m)
    expect read_file("out/cpu0.json") == before and mhz_of("cpu1") == 2400
    expect daemon.stderr().contains(`"cpu0": keeping its table, since ` + reason)
    expect mhz_after(50, 3) == 3000
  })
}

test "whatever fails, a held core isn't raised, and a restart brings its table up to date"
    with scenarios {
  in_lab(() => {
    first = start_daemon()
    expect mhz_after(91, 1) == 1800
    first.signal(:kill)
    remove_file("testdata/lab/1.csv")
    land("2.csv", line("cpu0", 80, noon + 2m))
    main_host().run_function(() => io.sync_tree("testdata"))

    second = simulate(() => start_daemon())
    expect table_of("cpu0") is :saved(91 | 80, 1800)

    second.signal(:kill)
    wait(1s)
    _ = start_daemon()
    expect table_of("cpu0") == :saved(80, 1800)
  })
}
