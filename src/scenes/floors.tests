// Which floors the daemon accepts, and how they hold a core up.
import server/scenarios { read_file, run_command }
import ../sensor { Celsius }
import ./lab {
  arguments, check_with, in_lab, land, line, mhz_after, mhz_of, noon, refusal, saved_of,
  start_daemon, steps_of, stop, write_policy, write_table,
}

test "it doesn't start if a floor is off the ladder, and names that core" with scenarios {
  in_lab(() => {
    write_policy(floors: `"node4-cpu0": 1800, "node4-cpu1": 2000`)
    message = `the floor of node4-cpu1 must be a step of the ladder other than the top one`
    expect run_command(arguments) == refusal(2, message)
  })
}

test "the daemon and a check refuse any number that isn't a step below the top one" with scenarios {
  in_lab(() => {
    core = each("node5-cpu0", "row.5", "n".repeat(200))
    for number in [
      "3000",
      "3600",
      "1199",
      "1801",
      "1800.5",
      "0",
      "-1800",
      "1e999",
      "9".repeat(30),
    ] {
      write_policy(floors: "\"{core}\": {number}")
      for result in [run_command(arguments), check_with("--at {noon}")] {
        expect result.exit_code == 2 and result.stdout == "" and result.stderr.contains(core)
      }
    }
  })
}

test "a core stops at its floor, and one with none goes on down" with scenarios {
  in_lab(() => {
    write_policy(floors: `"a": 1800`)
    _ = start_daemon()
    var steps = List<(Int?, Int?)>()
    temperatures: [Celsius] = [87, 97, 80, 70]
    for minute, celsius in temperatures {
      taken = noon + 1m * minute
      land("{minute}.csv", line("a", celsius, taken) + line("b", celsius, taken))
      steps.push((mhz_of("a"), mhz_of("b")))
      if minute > 0 { continue }
      expect saved_of("a")?.table.bands.map(band => "{band.from}").join(" ")
        == "-40.00 75.00 85.00 90.00 95.00"
      expect steps_of("a") == [3000, 2400, 2400, 1800, 1800]
    }

    expect steps == [(2400, 2400), (1800, 1200), (1800, 1200), (3000, 3000)]
  })
}

test "a floor that's removed stops counting at the core's next forecast" with scenarios {
  in_lab(() => {
    write_policy(floors: `"a": 2400`)
    first = start_daemon()
    land("1.csv", line("a", 97, noon + 1m))
    expect mhz_of("a") == 2400
    stop(first)
    write_policy()
    _ = start_daemon()
    expect mhz_of("a") == 1200
  })
}

test "a new floor changes no table without a forecast, and raises no core that isn't released"
    with scenarios {
  in_lab(() => {
    write_table("cpu0", 97, 1200)
    before = read_file("out/cpu0.json")
    write_policy(floors: `"cpu0": 1800`)
    _ = start_daemon()
    expect read_file("out/cpu0.json") == before
    expect mhz_after(97, 1) == 1200 and mhz_after(86, 2) == 1200 and mhz_after(80, 3) == 1200
    expect mhz_after(70, 4) == 3000 and mhz_after(97, 5) == 1800
  })
}

test "a move to a new ladder stops at a core's floor, and doesn't raise one that's below it"
    with scenarios {
  in_lab(() => {
    write_table("at", 97, 1800, floor: 1800)
    write_table("below", 97, 1200)
    write_policy(ladder: [1200, 1800, 2400, 3600], floors: `"at": 1800, "below": 1800`)
    _ = start_daemon()
    expect mhz_of("at") == 1800 and steps_of("at") == [3600, 1800, 1800, 1800, 1800]
    expect mhz_of("below") == 1200 and steps_of("below") == [3600, 1200, 1200, 1200, 1200]
  })
}
