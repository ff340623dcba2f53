// Which weights the daemon uses as their files come and go.
import file_details
import io
import server/scenarios { main_host, read_file, remove_file, wait, write_file }
import ../ridge { Ridge }
import ./lab { in_lab, land, mhz_after, mhz_of, start_daemon, table_of }

test "retrained weights take over at once, and removing them goes back to the old ones"
    with scenarios {
  in_lab(() => {
    _ = start_daemon()
    expect mhz_after(60, 1) == 3000 and mhz_after(74, 2) == 3000

    // These need a longer window than the first weights did.
    land("weights-trend.json", "-")
    expect mhz_of("cpu0") == 2400

    remove_file("testdata/lab/weights-trend.json")
    wait(5s)
    expect mhz_of("cpu0") == 3000
  })
}

test "the newest weights are used, whatever their name, and a tie goes to the later name"
    with scenarios {
  in_lab(() => {
    write_file("testdata/lab/weights-trend.json", "-")
    main_host().run_function(() => {
      trend = io.stat("testdata/lab/weights-trend.json") else panic("it was just written")
      file_details.set_times("testdata/lab/weights-latest.json", trend.modified, trend.modified)
    })

    _ = start_daemon()
    expect mhz_after(80, 1) == 3000 and mhz_after(86, 2) == 1800
    land("weights-latest.json", "-")
    expect table_of("cpu0") == :saved(86, 1800)
  })
}

test "the old weights stay in use if the new ones can't be handed to Python" with scenarios {
  in_lab(() => {
    daemon = start_daemon()
    expect mhz_after(60, 1) == 3000
    Ridge.load.answer_next(:timed_out)
    land("weights-trend.json", "-")
    expect daemon.stderr().contains(`"weights-trend.json": not using these weights`)
    expect mhz_after(80, 2) == 3000 and table_of("cpu0") == :saved(80, 3000)
  })
}

test "new weights don't raise a core that's between its limits" with scenarios {
  in_lab(() => {
    _ = start_daemon()
    expect mhz_after(92, 1) == 1800 and mhz_after(86, 2) == 1800
    land("weights-trend.json", "-")
    expect read_file("out/cpu0.json")?.contains(`"forecast": 80.00`) == true
    expect mhz_of("cpu0") == 1800
  })
}

test "bad weights are passed over, both when they land and at the next start" with scenarios {
  in_lab(() => {
    first = start_daemon()
    land(each("weights-nan.json", "weights-cut.json"), "-")
    expect first.stderr().contains("not using these weights") and mhz_after(86, 1) == 2400
    first.signal(:kill)
    wait(1s)
    _ = start_daemon()
    expect mhz_after(91, 2) == 1800
  })
}

test "a weights link that can't be followed is passed over, like any bad weights" with scenarios {
  in_lab(() => {
    first = start_daemon()
    target: Path = if each(true, false) { "weights-link.json" } else { "../../policy.json" }
    main_host()
      .run_function(() => file_details.make_symlink(target, "testdata/lab/weights-link.json"))
    expect mhz_after(86, 1) == 2400
    expect first.stderr().contains(`"weights-link.json": not using these weights`)
    first.signal(:kill)
    wait(1s)
    _ = start_daemon()
    expect mhz_after(91, 2) == 1800
  })
}
