// Compares the daemon with a plain model of it, on generated events.
import sim
import server/scenarios { main_host, move_clock, remove_file, wait, write_file }
import ../sensor { Celsius }
import ./chips { Chip, Floors, Minutes, Temperature, write_chip_policy }
import ./lab {
  PlainTable, daemon_time, in_lab, land, line, noon, report_lost_events, saved_of, start_daemon,
  stop, table_of,
}

data PlainCore { readings: List<Int> = [], table: PlainTable = :missing, floor: Int? = none }

// The rules of README.md and NOTES.md, written without any of the program's code.
fn PlainCore.update(edit self, chip: Chip, follows_trend: Bool) {
  (forecast, has_too_few) = match @readings.reversed() {
    [] => return
    [latest, before, ..] if follows_trend => (2 * latest - before, false)
    [latest, ..] => (latest, follows_trend)
  }

  if forecast > 125 { return }
  previous = match @table {
    :missing => 3000
    :damaged => @floor else 1200
    :saved(_, saved) => saved
  }

  var mhz = previous
  if forecast < chip.release { mhz = 3000 }
  for (past, cap) in [(0.0, 2400), (5.0, 1800), (10.0, 1200)] {
    if F64(forecast) >= chip.throttle + past { mhz = min(mhz, cap) }
  }

  // It gets its floor instead of a step below it, unless that would raise it before it's released.
  if @floor is some(floor) and mhz < floor { mhz = min(floor, previous) }

  if has_too_few and mhz > previous { return }
  @table = :saved(forecast, mhz)
}

// What the system says about a change to a file.
type Report = reported | events_lost | nothing

type Event =
  | reading(Chip, Temperature, Report)
  | swap_weights(Report)
  | damage_table(Chip)
  | restart(keeps_log: Bool, floors: Floors)

type Events = List<Event> where it.size <= 12

// With no contents, this removes the file.
fn change_file(name: Str, contents: Str?, report: Report) {
  path = "testdata/lab/{name}"
  if report is :reported {
    return if contents is some(text) { write_file(path, text) } else { remove_file(path) }
  }

  main_host().edit_disk(disk => {
    if contents is some(text) {
      disk.write_file(path, text)
    } else {
      _ = disk.files.swap_remove(path)
    }
  })

  if report is :events_lost { report_lost_events() } else { wait(30s) }
}

test "the daemon agrees with a plain model" (first_floors: Floors, events: Events) with scenarios {
  // Each event may bring an impossible forecast for each core.
  sim.allow_panics(2 * events.size)
  in_lab(() => {
    write_chip_policy(first_floors)
    var daemon = start_daemon(), log = "", follows_trend = false
    var plain = first_floors.map(floor => PlainCore { floor: floor.mhz })
    for minute, event in events {
      match event {
        :reading(chip, celsius, report) => {
          log.add(line(chip.core, Celsius(celsius), noon + 1m * minute))
          change_file("soak.csv", log, report)
          plain[Int(chip)].readings.push(celsius)
          plain[Int(chip)].update(chip, follows_trend)
        }
        :swap_weights(report) => {
          follows_trend = not follows_trend
          change_file("weights-trend.json", if follows_trend { "-" } else { none }, report)
        }
        :damage_table(chip) => {
          write_file("out/{chip.core}.json", "damaged")
          plain[Int(chip)].table = :damaged
        }
        :restart(keeps_log, floors) => {
          stop(daemon)
          write_chip_policy(floors)
          for index, floor in floors { plain[index].floor = floor.mhz }
          if not keeps_log {
            log = ""
            write_file("testdata/lab/soak.csv", log)
            for edit core in plain { core.readings.clear() }
          }

          daemon = start_daemon()
        }
      }

      wait(5s)
      for chip in Chip.all {
        if event is :swap_weights(_) | :restart(_, _) {
          plain[Int(chip)].update(chip, follows_trend)
        }

        expect table_of(chip.core) == plain[Int(chip)].table
      }
    }
  })
}

// The clock is set, the daemon may be restarted without its logs, and then the core has a reading.
data Tick { clock_error: Minutes, restarts: Bool, celsius: Temperature }

test "however the clock is set, only a time up to 5 minutes ahead holds back a reading" (
  ticks: [Tick; 6],
  follows_trend: Bool,
) with scenarios {
  sim.allow_panics(ticks.size)
  in_lab(() => {
    if follows_trend { land("weights-trend.json", "-") }
    var daemon = start_daemon(), clock_error = 0
    var plain = PlainCore {}, window = List<(Moment, Int)>()
    for index, tick in ticks {
      move_clock(1m * (tick.clock_error - clock_error))
      clock_error = tick.clock_error
      if tick.restarts {
        stop(daemon)
        for earlier in 0..index { write_file("testdata/lab/{earlier}.csv", "") }
        window.clear()
        daemon = start_daemon()
      }

      now = daemon_time()
      dated = saved_of("cpu0")?.latest_reading else now
      land("{index}.csv", line("cpu0", Celsius(tick.celsius), now))

      before = copy window
      window.retain(((time, _)) => time <= now + 5m)
      window.push((now, tick.celsius))
      window = window.sorted().chunks_by(((time, _)) => time).map(tied => tied[tied.size - 1])
      window = copy window.last_items(if follows_trend { 2 } else { 1 })
      if window != before and not (window[window.size - 1].0 < dated <= now + 5m) {
        plain.readings = window.map(((_, celsius)) => celsius)
        plain.update(:common, follows_trend)
      }

      expect table_of("cpu0") == plain.table
    }
  })
}
