// What the daemon does about a log or a table that it can't read or save.
import server/scenarios { HostProcess, set_disk_fault, wait, write_file }
import ./lab {
  deny, in_lab, land, line, mhz_after, mhz_of, noon, start_daemon, start_daemon_without,
}

test "a log or a table that can't be read doesn't hold up the other cores" with scenarios {
  in_lab(() => {
    land("a.csv", line("cpu0", 91, noon + 1m))
    land("b.csv", line("cpu1", 91, noon + 1m) + line("cpu2", 91, noon + 1m))
    _ = start_daemon_without(["testdata/lab/a.csv", "out/cpu1.json"])
    expect mhz_of("cpu0") is none and mhz_of("cpu1") is none and mhz_of("cpu2") == 1800

    // The table is tried again after a while, and the log when it next changes.
    wait(10s)
    expect mhz_of("cpu1") == 1800
    land("a.csv", line("cpu0", 91, noon + 1m))
    expect mhz_of("cpu0") == 1800
  })
}

test "a log that couldn't be read is tried again, even if it doesn't change" with scenarios {
  in_lab(() => {
    land("a.csv", line("cpu0", 91, noon + 1m))
    _ = start_daemon_without(["testdata/lab/a.csv"])
    expect mhz_of("cpu0") is none
    wait(30s)
    expect mhz_of("cpu0") == 1800
  })
}

test "a table that couldn't be saved is saved once the disk has room" with scenarios {
  in_lab(() => {
    _ = start_daemon()
    expect mhz_after(50, 1) == 3000
    write_file("testdata/lab/2.csv", line("cpu0", 91, noon + 2m))
    set_disk_fault(:full)
    wait(25s)
    expect mhz_of("cpu0") == 3000
    set_disk_fault(:ok)
    wait(15s)
    expect mhz_of("cpu0") == 1800
  })
}

// Starts a daemon that can't get at cpu0's table, and has just tried to.
fn start_with_stuck_table() -> HostProcess {
  land("1.csv", line("cpu0", 91, noon + 1m))
  deny(["out/cpu0.json"])
  start_daemon()
}

fn retries(daemon: HostProcess) -> Int { daemon.stderr().count("will try its table again") - 1 }

test "the daemon's own messages in the watched folder don't make it try a table again"
    with scenarios {
  in_lab(() => {
    daemon = start_with_stuck_table()
    write_file("testdata/lab/daemon.log", daemon.stderr())
    wait(1s)
    expect retries(daemon) == 0
  })
}

type Noise = quiet | other_file | other_core | same_weights
type Noises = List<Noise> where 1 <= it.size <= 4

test "a table is tried again every 10 seconds, however busy the folder is" (noises: Noises)
    with scenarios {
  in_lab(() => {
    daemon = start_with_stuck_table()
    for second in 0..20 {
      match noises[second % noises.size] {
        :quiet => {}
        :other_file => write_file("testdata/lab/notes.txt", "-")
        :other_core => write_file("testdata/lab/2.csv", line("cpu1", 50, noon + 1m * second))
        :same_weights => write_file("testdata/lab/weights-latest.json", "-")
      }

      wait(1s)
    }

    expect retries(daemon) == 2
  })
}
