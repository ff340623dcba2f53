// What the command refuses to start with. Its other scenes are in scenes/, by subject.
import server/scenarios { remove_file, run_command }
import ./scenes/lab {
  arguments, check_with, in_lab, land, mhz_after, noon, refusal, start_daemon, whole_disk,
  write_log, write_policy, write_table,
}

test "a second daemon can't keep the same tables" with scenarios {
  in_lab(() => {
    _ = start_daemon()
    expect run_command(arguments) == refusal(1, "another daemon is keeping these tables")
    expect mhz_after(91, 1) == 1800
  })
}

test "it doesn't start without weights, a valid policy and a folder of its own" with scenarios {
  in_lab(() => {
    expect run_command("--watch testdata/lab").exit_code == 2
    expect run_command(arguments.replace("out", "testdata/lab"))
      == refusal(1, "--tables and --watch must be different folders")

    remove_file("testdata/lab/weights-latest.json")
    expect run_command(arguments) == refusal(1, "the watched folder has no usable weights*.json")

    write_policy(limits: `"release": 85, "throttle": 85`)
    result = run_command(arguments)
    expect result.exit_code == 2 and result.stderr.contains("must be below the throttle limit")
  })
}

test "it doesn't start if a core's own release limit isn't below its throttle limit"
    with scenarios {
  in_lab(() => {
    write_policy(cores: `"a": {"release": 70, "throttle": 70}`)
    result = run_command(arguments)
    expect result.exit_code == 2 and result.stdout == "" and result.stderr.contains("release")
  })
}

test "a start that fails for lack of weights moves no table to the ladder" with scenarios {
  in_lab(() => {
    remove_file("testdata/lab/weights-latest.json")
    land("weights-nan.json", "-")
    write_log("row1.csv", [("a", 97, noon - 1m)])
    write_table("a", 60, 3600, noon - 2m, top: 3600)
    before = whole_disk()
    result = run_command(arguments)
    expect result.exit_code == 1 and result.stdout == "" and result.stderr.contains("no usable")
    expect whole_disk() == before
  })
}

test "a check's options are refused without --check, even at their defaults" with scenarios {
  in_lab(() => {
    result =
      run_command("{arguments} {each("--within 10", "--only=", "--at 2026-01-01T12:00:00Z")}")
    expect result.exit_code == 2 and result.stdout == "" and result.stderr.contains("need --check")
  })
}

test "a check exits with 2 for a bad option or policy" with scenarios {
  in_lab(() => {
    for options in [
      "--within 0",
      "--within 1441",
      "--within 1.5",
      "--within 10m",
      "--only",
      "--at noon",
      "--at 2026-01-01",
      "--at 2026-01-01T12:00:00",
      "--at 2026-01-01T12:00:00+01",
    ] {
      expect (options, check_with(options).exit_code) == (options, 2)
    }

    write_policy(limits: `"release": 85, "throttle": 85`)
    expect check_with().exit_code == 2
  })
}
