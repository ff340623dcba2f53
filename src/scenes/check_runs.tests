// A check's options and exit codes, and how it copes with faults and a running daemon.
import io
import sim
import server/scenarios { HostProcess, main_host, run_command, start_command, wait, write_file }
import ../ridge { Ridge }
import ./lab {
  all_calm, arguments, check_with, daemon_time, deny, expect_report, in_lab, land, line, mhz_of,
  noon, refusal, start_daemon, stop, write_log, write_policy, write_table,
}

// Starts a daemon, which gives cpu0 a recent table.
fn start_calm_daemon() -> HostProcess {
  land("calm.csv", line("cpu0", 60, daemon_time()))
  start_daemon()
}

test "a check reports a core that runs away under a daemon, which goes on working" with scenarios {
  sim.allow_panics(2)
  in_lab(() => {
    land("weights-three.json", "-")
    _ = start_daemon()
    start = daemon_time()
    land("1.csv", line("cpu0", 60, start))
    expect check_with() == all_calm

    land(
      "2.csv",
      line("cpu0", 110, start + 1s) + line("cpu0", 120, start + 2s) + line("cpu0", 124, start + 3s),
    )
    result = check_with()
    expect result.exit_code == 3
    expect result.stdout
      == "cpu0 hot,no-forecast reading=124.00 forecast=- mhz=3000\nalarms: 1 of 1 cores\n"

    land("3.csv", line("cpu0", 124, start + 4s) + line("cpu0", 124, start + 5s))
    expect check_with().stdout.starts_with("cpu0 maxed reading=124.00 forecast=124.50 mhz=1200\n")
  })
}

test "a check names a log that can't be read, reports from the rest and exits with 1"
    with scenarios {
  in_lab(() => {
    stop(start_calm_daemon())
    land("a.csv", line("cpu1", 91, noon + 1m))
    deny(["testdata/lab/a.csv"])
    if each(true, false) { wait(10m) }
    result = check_with()
    expect result.exit_code == 1 and result.stderr.count("a.csv") == 1
    expect result.stdout.ends_with(" of 1 cores\n")
  })
}

test "a check counts a core whose table can't be read as at full speed" with scenarios {
  in_lab(() => {
    _ = start_calm_daemon()
    land("1.csv", line("cpu0", 91, daemon_time()))
    expect check_with() == all_calm
    deny(["out/cpu0.json"])
    result = check_with()
    expect result.exit_code == 3
    expect result.stdout.starts_with(
      "cpu0 hot,behind,stale,bad-table reading=91.00 forecast=91.00 mhz=-\n"
    )
  })
}

test "a check has no forecasts if the weights can't be handed to Python" with scenarios {
  in_lab(() => {
    stop(start_calm_daemon())
    Ridge.load.answer_next(:timed_out)
    result = check_with()
    expect result.exit_code == 3 and result.stdout.starts_with("cpu0 no-forecast ")
  })
}

test "a check prints no report if a folder can't be listed, or it covers no core" with scenarios {
  in_lab(() => {
    expect check_with() == refusal(1, "there are no cores to check")
    stop(start_calm_daemon())
    expect run_command("{arguments.replace("out", "testdata/lab")} --check")
      == refusal(1, "--tables and --watch must be different folders")

    folder = each("out", "testdata/lab")
    deny([folder])
    result = check_with()
    expect result.exit_code == 1 and result.stdout == "" and result.stderr.contains(folder)
  })
}

test "--within and --at set which times are recent" with scenarios {
  in_lab(() => {
    write_table("cpu0", 60, 3000)
    (within, last_moment) = each(
      ("", "2026-01-01T12:10:00"),
      ("--within 1", "2026-01-01T12:01:00"),
      ("--within 1440", "2026-01-02T12:00:00"),
    )
    expect check_with("--at {last_moment}Z {within}") == all_calm
    expect check_with("--at {last_moment}.001Z {within}").stdout.starts_with("cpu0 silent ")
    expect check_with("--at {last_moment}.001+00:01 {within}") == all_calm
  })
}

test "--only leaves out other cores' readings, tables and limits, but not an unreadable log"
    with scenarios {
  in_lab(() => {
    write_policy(cores: `"d": {"release": 60, "throttle": 70.5}`)
    write_table("-a", 60, 3000)
    write_file("out/b-a.json", "damaged")
    land("c.csv", line("c", 99, noon))
    options = "--at {noon} --only -a"
    expect check_with(options) == all_calm
    deny(["testdata/lab/c.csv"])
    result = check_with(options)
    expect result.exit_code == 1 and result.stdout == all_calm.stdout
  })
}

test "a check exits with 1 if --only leaves it no core" with scenarios {
  in_lab(() => {
    write_log("row1.csv", [("node1-cpu0", 60, noon - 1m)])
    write_table("node1-cpu0", 60, 3000, noon - 1m)
    expect_report(1, [], "--only node2-")
  })
}

type Upheaval = new_reading | log_renamed | log_rotated

test "a maxed core is reported, whenever its files change during the check" with scenarios {
  in_lab(() => {
    write_log("b.csv", [("cpu0", 96, noon - 2m)])
    write_table("cpu0", 96, 1200, noon - 2m)
    upheaval = each(Upheaval.all)
    operation = each(1..=40)
    (result, change) = sim.pause_at_file_operation(
      operation,
      1m,
      () => check_with("--at {noon}"),
      _ => match upheaval {
        :new_reading => {
          write_log("b.csv", [("cpu0", 96, noon - 2m), ("cpu0", 96, noon - 1m)])
          write_table("cpu0", 96, 1200, noon - 1m)
        }
        :log_renamed =>
          main_host().run_function(() => io.rename("testdata/lab/b.csv", "testdata/lab/a.csv"))
        :log_rotated => {
          write_log("a.csv", [("cpu0", 96, noon - 2m)])
          write_log("b.csv", [])
        }
      },
    )

    if operation == 40 { expect change is none }  // So no operation was left out.
    expect result.stdout
      == "cpu0 maxed reading=96.00 forecast=96.00 mhz=1200\nalarms: 1 of 1 cores\n"

    // A log that's renamed just as it's opened, or emptied in the middle of a read, can't be read.
    has_lost_log = match upheaval {
      :new_reading => false
      :log_renamed => result.stderr.contains(`b.csv": no such file`)
      :log_rotated => result.stderr.contains(`b.csv": it's busy`)
    }

    expect result.exit_code == if has_lost_log { 1 } else { 3 }
  })
}

test "a daemon starts and works while checks are running" with scenarios {
  in_lab(() => {
    stop(start_calm_daemon())
    land("1.csv", line("cpu0", 96, daemon_time()))

    // Otherwise a call to Python can be held up for seconds, and outlast the wait below.
    sim.set_max_delay(50ms)
    (checks, daemon) = simulate(only: [], () => {
      first = start_command("{arguments} --check")
      started = start_command(arguments)
      second = start_command("{arguments} --check")
      wait(5s)
      ([first, second], started)
    })

    // The core is hot until its table is saved, and maxed from then on.
    for running in checks { expect running.wait_for_exit(1s) == 3 }
    expect daemon.wait_for_exit(1s) is none and mhz_of("cpu0") == 1200
  })
}
