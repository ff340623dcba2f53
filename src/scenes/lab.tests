// What the scenes share. A scene is a test that runs the real main and the real Python on a
// simulated machine. Python can't see the simulated disk, so it reads each weights file from the
// real testdata/lab, by the same name.
import json
import unix
import server/scenarios {
  CommandResult, HostProcess, main_host, read_file, run_command, start_command, wait, write_file,
}
import ../main
import ../sensor { Celsius }
import ../tables

pub const arguments = "--watch testdata/lab --tables out --policy policy.json"

// The lab starts with `write_policy`'s defaults, and weights that forecast the latest reading.
pub fn in_lab(scene: fn()) {
  files: [(Str, [u8])] = [("testdata/lab/weights-latest.json", "-")]
  scenarios.run(main.main, autostart: false, files: files, () => {
    write_policy()
    scene()
  })
}

// Replaces the whole policy. `limits`, `cores` and `floors` are what goes between those objects'
// braces in its JSON.
pub fn write_policy(
  ladder: [Int] = [1200, 1800, 2400, 3000],
  limits: Str = `"release": 75, "throttle": 85`,
  cores: Str = "",
  floors: Str = "",
) {
  text = """
    \{"ladder_mhz": {json.encode(copy ladder)}, "band_width": 5, "limits": \{{limits}},
      "cores": \{{cores}}, "floors": \{{floors}}}
    """
  write_file("policy.json", text)
}

pub fn land(name: Str, contents: Str) {
  write_file("testdata/lab/{name}", contents)
  wait(5s)
}

// Changes a file without the watch hearing of it.
pub fn land_unseen(name: Str, contents: Str) {
  main_host().edit_disk(disk => disk.write_file("testdata/lab/{name}", contents))
  wait(5s)
}

// The watch is already waiting in a read, so it takes some other change to bring on the next one.
pub fn report_lost_events() {
  Watch.read.answer_next(:ok([unix.Change { id: -1, kind: :events_lost }]))
  land("other.txt", "-")
}

pub fn line(core: Str, celsius: Int, minute: Int) -> Text {
  "{core},{celsius},1970-01-01T00:{minute.zero_pad(2)}:00Z\n"
}

// These cases are checked at noon on this day.
pub fn at_time(time: Str) -> Text { "2026-01-01T{time}Z" }

pub fn write_log(name: Str, rows: [(Str, Celsius, Str)]) {
  lines = rows.map(((core, celsius, time)) => "{core},{celsius},{at_time(time)}\n")
  write_file("testdata/lab/{name}", lines.join(""))
}

// The table that the default policy gives a core that has been held at `mhz`.
pub fn table_json(forecast: Celsius, mhz: Int, dated: Str, floor: Int = 1200) -> Text {
  hot = [(85, 2400), (90, 1800), (95, 1200)].map(((from, cap)) => (from, min(mhz, max(cap, floor))))
  steps = [(-40, 3000), (75, mhz)] + hot
  bands = steps.map(((from, step)) => "\{\"from\": {from}, \"mhz\": {step}}")
  """
    \{"latest_reading": "{dated}", "table": \{
      "forecast": {forecast}, "mhz": {mhz}, "limits": \{"release": 75, "throttle": 85},
      "bands": [{bands.join(", ")}]}}
    """
}

pub fn write_table(core: Str, forecast: Int, mhz: Int, year: Int = 1970) {
  write_file("out/{core}.json", table_json(Celsius(forecast), mhz, "{year}-01-01T00:00:00.000Z"))
}

pub fn write_tables(rows: [(Str, Celsius, Int, Str)], floor: Int = 1200) {
  for (core, forecast, mhz, time) in rows {
    write_file("out/{core}.json", table_json(forecast, mhz, at_time(time), floor))
  }
}

// Moves a table's limits to 60 and 70.5, and its bands with them.
pub fn with_own_limits(table: Str) -> Text {
  table.replace("75", "60").replace("85", "70.5").replace("90", "75.5").replace("95", "80.5")
}

pub fn saved_of(core: Str) -> tables.Saved? {
  json.try_decode<tables.Saved>(try read_file("out/{core}.json")) else panic("a table is valid")
}

pub fn mhz_of(core: Str) -> Int? { saved_of(core)?.table.mhz }
pub fn forecast_of(core: Str) -> Celsius? { saved_of(core)?.table.forecast }

pub fn steps_of(core: Str) -> List<Int> {
  saved = saved_of(core) else return []
  saved.table.bands.map(band => Int(band.mhz))
}

// Lands a log with one reading of cpu0, and returns that core's frequency.
pub fn mhz_after(celsius: Int, minute: Int) -> Int? {
  land("{minute}.csv", line("cpu0", celsius, minute))
  mhz_of("cpu0")
}

pub fn start_daemon() -> HostProcess {
  daemon = start_command(arguments)
  wait(5s)
  daemon
}

pub fn stop(daemon: HostProcess) {
  daemon.signal(:kill)
  wait(1s)
}

pub fn daemon_time() -> Moment {
  Moment.from_seconds(main_host().run_function(() => Clock.now()).seconds())
}

pub fn refusal(exit_code: Int, message: Str) -> CommandResult {
  CommandResult { exit_code, stderr: "throttle-forecaster: {message}\n" }
}

pub fn check_with(options: Str = "") -> CommandResult {
  run_command("{arguments} --check {options}".trim())
}

pub const all_calm = CommandResult { stdout: "alarms: 0 of 1 cores\n" }

fn whole_disk() -> (Map<Text, List<u8>>, Map<Text, Bool>) {
  var files = Map<Text, List<u8>>(), folders = Map<Text, Bool>()
  main_host().edit_disk(disk => {
    files = disk.files
    folders = disk.folders
  })

  (files, folders)
}

pub fn expect_report(exit_code: Int, lines: [Str], options: Str = "") {
  before = whole_disk()
  result = check_with("--at {at_time("12:00:00")} {options}")
  expect result.stdout == lines.map(text => "{text}\n").join("")
  expect result.exit_code == exit_code and whole_disk() == before
}
