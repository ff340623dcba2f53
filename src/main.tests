// What the command refuses to start with. Its other scenes are in scenes/, by subject.
import server/scenarios { remove_file, run_command }
import ./scenes/lab {
  arguments, check_with, in_lab, mhz_after, noon, refusal, start_daemon, write_policy,
}

test "a second daemon can't keep the same tables" with scenarios {
  in_lab(() => {
    _ = start_daemon()
    expect run_command(arguments) == refusal(1, "another daemon is keeping these tables")
    expect mhz_after(91, 1) == 1800
  })
}

test "it doesn't start without weights, a valid policy and a folder of its own" with scenarios {
  in_lab(() => {
    expect run_command("--watch testdata/lab").exit_code == 2
    expect run_command(arguments.replace("out", "testdata/lab"))
      == refusal(1, "--tables and --watch must be different folders")

    remove_file("testdata/lab/weights-latest.json")
    expect run_command(arguments) == refusal(1, "the watched folder has no usable weights*.json")

    write_policy(limits: `"release": 85, "throttle": 85`)
    result = run_command(arguments)
    expect result.exit_code == 2 and result.stderr.contains("must be below the throttle limit")
  })
}

test "a check's options are refused without --check, even at their defaults" with scenarios {
  in_lab(() => {
    result =
      run_command("{arguments} {each("--within 10", "--only=", "--at 2026-01-01T12:00:00Z")}")
    expect result.exit_code == 2 and result.stderr.contains("need --check")
  })
}

test "a check exits with 2 for a bad option or policy" with scenarios {
  in_lab(() => {
    for options in [
      "--within 0",
      "--within 1441",
      "--within 1.5",
      "--within 10m",
      "--only",
      "--at noon",
      "--at 2026-01-01",
      "--at 2026-01-01T12:00:00",
      "--at 2026-01-01T12:00:00+01",
    ] {
      expect (options, check_with(options).exit_code) == (options, 2)
    }

    write_policy(limits: `"release": 85, "throttle": 85`)
    expect check_with().exit_code == 2
  })
}
