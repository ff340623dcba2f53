// What the scenes share. A scene is a test that runs the real main and the real Python on a
// simulated machine. Python can't see the simulated disk, so it reads each weights file from the
// real testdata/lab, by the same name.
import json
import unix
import server/scenarios {
  CommandResult, HostProcess, main_host, read_file, run_command, start_command, wait, write_file,
}
import ../main
import ../sensor { Celsius }
import ../tables

pub const arguments = "--watch testdata/lab --tables out --policy policy.json"

// Readings and tables are dated from this. It's long before the simulated machine's own clock.
pub const noon = Moment.from_seconds(1_767_268_800)       // 2026-01-01T12:00:00Z
pub const far_ahead = Moment.from_seconds(4_070_908_800)  // 2099-01-01T00:00:00Z

// The lab starts with `write_policy`'s defaults, and weights that forecast the latest reading.
pub fn in_lab(scene: fn()) {
  files: [(Str, [u8])] = [("testdata/lab/weights-latest.json", "-")]
  scenarios.run(main.main, autostart: false, files: files, () => {
    write_policy()
    scene()
  })
}

// Replaces the whole policy. `limits`, `cores` and `floors` are what goes between those objects'
// braces in its JSON.
pub fn write_policy(
  ladder: [Int] = [1200, 1800, 2400, 3000],
  limits: Str = `"release": 75, "throttle": 85`,
  cores: Str = "",
  floors: Str = "",
) {
  text = """
    \{"ladder_mhz": {json.encode(copy ladder)}, "band_width": 5, "limits": \{{limits}},
      "cores": \{{cores}}, "floors": \{{floors}}}
    """
  write_file("policy.json", text)
}

pub fn land(name: Str, contents: Str) {
  write_file("testdata/lab/{name}", contents)
  wait(5s)
}

// Changes a file without the watch hearing of it.
pub fn land_unseen(name: Str, contents: Str) {
  main_host().edit_disk(disk => disk.write_file("testdata/lab/{name}", contents))
  wait(5s)
}

// The watch is already waiting in a read, so it takes some other change to bring on the next one.
pub fn report_lost_events() {
  Watch.read.answer_next(:ok([unix.Change { id: -1, kind: :events_lost }]))
  land("other.txt", "-")
}

// From now on the disk refuses access to these paths, and to no others.
pub fn deny(paths: List<Text>) { main_host().edit_disk(disk => disk.denied = paths) }

pub fn line(core: Str, celsius: Celsius, time: Moment) -> Text { "{core},{celsius},{time}\n" }

pub fn write_log(name: Str, rows: [(Str, Celsius, Moment)]) {
  lines = rows.map(((core, celsius, time)) => line(core, celsius, time))
  write_file("testdata/lab/{name}", lines.join(""))
}

// Each core has a reading at each of the last three minutes.
pub fn write_trends(trends: [(Str, Celsius, Celsius, Celsius)]) {
  for (core, first, second, third) in trends {
    write_log("{core}.csv", [
      (core, first, noon - 3m),
      (core, second, noon - 2m),
      (core, third, noon - 1m),
    ])
  }
}

// Writes the table of a core that has been held at `mhz`, on the default ladder with `top` as its
// top step. It's written by hand, so that it doesn't share a mistake with the program.
pub fn write_table(
  core: Str,
  forecast: Celsius,
  mhz: Int,
  dated: Moment = noon,
  floor: Int = 1200,
  limits: (F64, F64) = (75.0, 85.0),
  top: Int = 3000,
) {
  (release, throttle) = limits
  hot = [(0.0, 2400), (5.0, 1800), (10.0, 1200)].map(
    ((past, cap)) => (throttle + past, min(mhz, max(cap, floor)))
  )
  steps = [(-40.0, top), (release, mhz)] + hot
  bands = steps.map(((from, step)) => "\{\"from\": {from}, \"mhz\": {step}}")
  text = """
    \{"latest_reading": "{dated}", "table": \{
      "forecast": {forecast}, "mhz": {mhz},
      "limits": \{"release": {release}, "throttle": {throttle}},
      "bands": [{bands.join(", ")}]}}
    """
  write_file("out/{core}.json", text)
}

pub fn saved_of(core: Str) -> tables.Saved? {
  json.try_decode<tables.Saved>(try read_file("out/{core}.json")) else panic("a table is valid")
}

pub fn mhz_of(core: Str) -> Int? { saved_of(core)?.table.mhz }
pub fn forecast_of(core: Str) -> Celsius? { saved_of(core)?.table.forecast }

pub fn steps_of(core: Str) -> List<Int> {
  saved = saved_of(core) else return []
  saved.table.bands.map(band => Int(band.mhz))
}

pub type PlainTable = missing | damaged | saved(forecast: Int, mhz: Int)

pub fn table_of(core: Str) -> PlainTable {
  text = read_file("out/{core}.json") else return :missing
  saved = json.try_decode<tables.Saved>(text) else return :damaged
  :saved(saved.table.forecast.to_int(:down), saved.table.mhz)
}

// Lands a log with one reading of cpu0 at that minute past noon, and returns that core's frequency.
pub fn mhz_after(celsius: Celsius, minute: Int) -> Int? {
  land("{minute}.csv", line("cpu0", celsius, noon + 1m * minute))
  mhz_of("cpu0")
}

pub fn start_daemon() -> HostProcess {
  daemon = start_command(arguments)
  wait(5s)
  daemon
}

// Starts the daemon while it can't get at these files, and then lets it.
pub fn start_daemon_without(paths: List<Text>) -> HostProcess {
  deny(paths)
  daemon = start_daemon()
  deny([])
  daemon
}

pub fn stop(daemon: HostProcess) {
  daemon.signal(:kill)
  wait(1s)
}

pub fn daemon_time() -> Moment {
  Moment.from_seconds(main_host().run_function(() => Clock.now()).seconds())
}

pub fn refusal(exit_code: Int, message: Str) -> CommandResult {
  CommandResult { exit_code, stderr: "throttle-forecaster: {message}\n" }
}

pub fn check_with(options: Str = "") -> CommandResult {
  run_command("{arguments} --check {options}".trim())
}

pub const all_calm = CommandResult { stdout: "alarms: 0 of 1 cores\n" }

pub fn whole_disk() -> (Map<Text, List<u8>>, Map<Text, Bool>) {
  var files = Map<Text, List<u8>>(), folders = Map<Text, Bool>()
  main_host().edit_disk(disk => {
    files = disk.files
    folders = disk.folders
  })

  (files, folders)
}

// Runs a check at noon, which must print just these lines and change nothing.
pub fn expect_report(exit_code: Int, lines: [Str], options: Str = "") {
  before = whole_disk()
  result = check_with("--at {noon} {options}")
  expect result.stdout == lines.map(text => "{text}\n").join("")
  expect result.exit_code == exit_code and whole_disk() == before
}
