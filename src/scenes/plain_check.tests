// Compares a check with a plain model of it, on generated logs and tables.
import sim
import server/scenarios { remove_file, write_file }
import ../sensor { Celsius }
import ./chips { Chip, Floor, Floors, Minutes, Temperature, write_chip_policy }
import ./lab { check_with, daemon_time, forecast_of, in_lab, land, line, start_daemon, write_table }

// A log's line and a core's table, dated so many minutes from the clock.
data Sample { chip: Chip, celsius: Temperature, minute: Minutes, is_in_second_log: Bool }
type Samples = List<Sample> where it.size <= 8

table Step | mhz: Int {
  below    | 800
  slowest  | 1200
  slow     | 1800
  between  | 2000
  fast     | 2400
  top      | 3000
}

type TableFile = missing | damaged | saved(Step, Minutes)

// A core's readings as minutes and degrees, latest first.
fn plain_readings(samples: [Sample], chip: Chip) -> List<(Int, Int)> {
  own = samples.filter(sample => sample.chip == chip and sample.minute <= 5)
  timed = own.map(sample => (Int(sample.minute), Int(sample.celsius))).sorted().reversed()
  timed.chunks_by(((minute, _)) => minute).map(tied => tied[0])
}

// This is for weights-trend.json.
fn plain_forecast(latest_first: [(Int, Int)]) -> Int? {
  (_, latest) = try latest_first.first()
  forecast = 2 * latest - (latest_first.get(1)?.1 else latest)
  if forecast <= 125 { forecast } else { none }
}

// README.md's table of alarms, written without any of the program's code. Returns the core's line,
// after the position of its first alarm.
fn plain_line(chip: Chip, samples: [Sample], file: TableFile, floor: Floor) -> (Int, Text)? {
  (mhz, dated): (Int?, Int?) = match file {
    :saved(step, minute) => (step.mhz, Int(minute))
    :missing | :damaged => (none, none)
  }

  var own = plain_readings(samples, chip)
  if own.first() is some((last, _)) and dated is some(minute) and last < minute <= 5 { own.clear() }
  reading = own.first()?.1
  forecast = plain_forecast(own)
  speed = mhz else 3000
  is_table_recent = dated is some(minute) and -10 <= minute <= 5
  is_reading_recent = own.any(((minute, _)) => minute >= -10)
  lowest = floor.mhz else 1200
  caps = [(0.0, 2400), (5.0, 1800), (10.0, 1200)].filter(((_, cap)) => cap >= lowest)
  over = reading.map(degrees => F64(degrees) - chip.throttle) else -1.0
  is_maxed = over >= caps[caps.size - 1].0 and speed <= lowest

  rules: [(Str, Bool)] = [
    ("hot", (over >= 0.0 and speed == 3000) or (over >= 10.0 and not is_maxed)),
    ("maxed", is_maxed),
    (
      "behind",
      forecast is some(degrees)
        and caps.any(((past, cap)) => F64(degrees) >= chip.throttle + past and speed > cap),
    ),
    ("no-forecast", reading is not none and forecast is none),
    ("stale", is_reading_recent and not is_table_recent),
    ("silent", not is_reading_recent and not is_table_recent),
    ("bad-table", file is :damaged | :saved(:below | :between, _) | :saved(_, 6..=12)),
    ("bad-clock", dated is some(2..=5) or own.first() is some((2..=5, _))),
    ("below-floor", floor.mhz is not none and speed < lowest),
  ]
  first = try rules.find_where(((_, applies)) => applies)
  words = rules.filter(((_, applies)) => applies).map(((word, _)) => word).join(",")
  shown = [reading, forecast].map(value => value.map(degrees => "{degrees}.00") else "-")
  saved = mhz.map(step => "{step}") else "-"
  (first, "{chip.core} {words} reading={shown[0]} forecast={shown[1]} mhz={saved}\n")
}

test "a check agrees with a plain model, and a new daemon makes the same forecasts" (
  samples: Samples,
  files: [TableFile; 2],
  floors: Floors,
) with scenarios {
  sim.allow_panics(4)
  in_lab(() => {
    land("weights-trend.json", "-")
    write_chip_policy(floors)
    now = daemon_time()
    var logs: [Text; 2] = ["", ""]
    for sample in samples {
      text = line(sample.chip.core, Celsius(sample.celsius), now + 1m * sample.minute)
      logs[if sample.is_in_second_log { 1 } else { 0 }].add(text)
    }

    for index, text in logs { write_file("testdata/lab/{index}.csv", text) }
    for chip in Chip.all {
      match files[Int(chip)] {
        :missing => {}
        :damaged => write_file("out/{chip.core}.json", "damaged")
        :saved(step, minute) => write_table(chip.core, 80, step.mhz, now + 1m * minute)
      }
    }

    covered = Chip.all.filter(chip => {
      chip is :special
        or floors[Int(chip)] is not :no_floor
        or files[Int(chip)] is not :missing
        or plain_readings(samples, chip).size > 0
    })

    lines = covered
      .filter_map(chip => plain_line(chip, samples, files[Int(chip)], floors[Int(chip)]))
      .sorted()
    result = check_with("--at {now}")
    expect result.stdout
      == lines.map(((_, text)) => text).join("") + "alarms: {lines.size} of {covered.size} cores\n"
    expect result.exit_code == if lines.is_empty() { 0 } else { 3 }

    // With no tables to hold them back, all of the daemon's forecasts are saved.
    for chip in Chip.all {
      if files[Int(chip)] is not :missing { remove_file("out/{chip.core}.json") }
    }

    _ = start_daemon()
    for chip in Chip.all {
      expect forecast_of(chip.core)?.to_int(:down) == plain_forecast(plain_readings(samples, chip))
    }
  })
}
