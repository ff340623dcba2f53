// How the daemon finds changes that the system doesn't report, and folders that have gone.
import file_details
import io
import server/scenarios { main_host, wait }
import ./lab {
  in_lab, land, land_unseen, line, mhz_after, mhz_of, noon, report_lost_events, start_daemon,
}

fn link(name: Str, target: Path) {
  main_host().run_function(() => file_details.make_symlink(target, "testdata/lab/{name}"))
  wait(5s)
}

test "a log that's a link is followed as its file grows" with scenarios {
  in_lab(() => {
    _ = start_daemon()
    land("run-7.log", line("cpu0", 50, noon + 1m))
    link("current.csv", "run-7.log")
    expect mhz_of("cpu0") == 3000
    land("run-7.log", line("cpu0", 50, noon + 1m) + line("cpu0", 91, noon + 2m))
    wait(30s)
    expect mhz_of("cpu0") == 1800
  })
}

test "weights that are a link are chosen again when their file is replaced" with scenarios {
  in_lab(() => {
    land("nightly.bin", "-")
    link("weights-trend.json", "nightly.bin")
    land("weights-latest.json", "-")
    _ = start_daemon()
    expect mhz_after(60, 1) == 3000 and mhz_after(74, 2) == 3000
    land("nightly.bin", "-")
    wait(30s)
    expect mhz_of("cpu0") == 2400
  })
}

test "a reading that's written through a memory map counts within about 30 seconds" with scenarios {
  in_lab(() => {
    first = line("cpu0", 60, noon + 1m)
    land("a.csv", first.pad_end(1 << 20, '\u{0}'))
    _ = start_daemon()
    expect mhz_of("cpu0") == 3000

    // This changes neither its size nor its date.
    both = (first + line("cpu0", 97, noon + 2m)).pad_end(1 << 20, '\u{0}')
    main_host().edit_disk(disk => disk.files["testdata/lab/a.csv"] = copy both.bytes)
    wait(31s)
    expect mhz_of("cpu0") == 1200
  })
}

test "new and grown logs are found after the watch has lost events" with scenarios {
  in_lab(() => {
    _ = start_daemon()
    expect mhz_after(50, 1) == 3000
    land_unseen("1.csv", line("cpu0", 50, noon + 1m) + line("cpu0", 91, noon + 2m))
    land_unseen("new.csv", line("cpu1", 86, noon + 2m))
    expect mhz_of("cpu0") == 3000 and mhz_of("cpu1") is none
    report_lost_events()
    expect mhz_of("cpu0") == 1800 and mhz_of("cpu1") == 2400
  })
}

test "retrained weights are found after the watch has lost events" with scenarios {
  in_lab(() => {
    _ = start_daemon()
    expect mhz_after(60, 1) == 3000 and mhz_after(74, 2) == 3000
    land_unseen("weights-trend.json", "-")
    expect mhz_of("cpu0") == 3000
    report_lost_events()
    expect mhz_of("cpu0") == 2400
  })
}

test "it exits with 1 if the watched folder is moved" with scenarios {
  in_lab(() => {
    daemon = start_daemon()
    expect mhz_after(91, 1) == 1800
    main_host().run_function(() => io.rename("testdata/lab", "testdata/moved"))
    expect daemon.wait_for_exit(5s) == 1 and mhz_of("cpu0") == 1800
    expect daemon.stderr()
      .ends_with("throttle-forecaster: the watched folder was moved or removed\n")
  })
}

test "it exits with 1 if the folder above the watched one is moved" with scenarios {
  in_lab(() => {
    daemon = start_daemon()
    main_host().run_function(() => io.rename("testdata", "moved"))
    land("1.csv", line("cpu0", 91, noon + 1m))
    expect daemon.wait_for_exit(5s) == 1
  })
}

test "it doesn't keep tables in a new folder, which it hasn't locked" with scenarios {
  in_lab(() => {
    daemon = start_daemon()
    expect mhz_after(91, 1) == 1800
    main_host().run_function(() => {
      io.rename("out", "old")
      io.make_folders("out")
    })

    expect mhz_after(80, 2) is none and daemon.wait_for_exit(5s) == 1
  })
}
