// One look at both folders, to report the cores that aren't protected.
import error
import grants
import io
import ./alarms { Period, Status }
import ./daemon { Setup }
import ./logs { Logs }
import ./model { Model }
import ./readings { History }
import ./report { Report }
import ./sensor { Celsius, Core }
import ./tables { Previous }
import ./weights

// Prints the report on the cores whose names begin with the prefix, and returns the exit code.
pub fn run(setup: Setup, readable: grants.Readable, prefix: Str, period: Period) -> u8 {
  claim never uses files except [files.read]

  // The tables come before the logs. Otherwise a daemon could save one from a reading that the
  // check had just missed, and the core would count as having no readings, however hot it was.
  saved = tables.load_all(setup.tables, prefix)
  loaded = newest_model(setup.watched, readable)
  (history, has_read_all) = read_logs(setup.watched, loaded?.window_size else 1, period.now)

  var cores = Set.of(history.by_core.keys())
  cores.extend(saved.keys())
  cores.extend(setup.policy.cores.keys())
  cores.retain(core => core.starts_with(prefix))
  if cores.is_empty() { fail error.other("there are no cores to check") }

  statuses = cores.map(core => {
    status_of(core, saved.get(core) else :missing, history, loaded, period.now)
  })

  found = Report(statuses, setup.policy, period)
  io.write_stdout(found.text())
  if not has_read_all { 1 } else if found.has_alarms() { 3 } else { 0 }
}

fn newest_model(watched: Path, readable: grants.Readable) -> Model? {
  choice = try weights.choose(weights.newest_first(watched), readable)
  Model.load(choice.weights) catch problem {
    Log.line("{choice.name}: not using these weights: {problem}")
    none
  }
}

// Also returns whether every log could be read.
fn read_logs(watched: Path, window_size: Size, now: Moment) -> (History, Bool) {
  var history = History.new(), seen = Logs.new(), unreadable = Set<Text>()

  // The second look finds the logs that were renamed before the first one reached them.
  for _ in 0..2 {
    for name in seen.out_of_date(watched) {
      if unreadable.has(name) { continue }
      seen.read_new(watched, name, now, (core, reading) => {
        _ = history.add(core, reading, window_size, now)
      }) catch e {
        Log.line("a log can't be read: {e}")
        unreadable.add(name)
      }
    }
  }

  (history, unreadable.is_empty())
}

fn status_of(core: Core, table: Previous, history: History, loaded: Model?, now: Moment) -> Status {
  latest = history.by_core.get(core)?.readings.last()
  if latest is some(reading) and not table.is_later_than(reading.time, now) {
    return Status { core, table, latest, forecast: forecast_of(core, history, loaded, now) }
  }

  Status { core, table, latest: none, forecast: none }
}

fn forecast_of(core: Core, history: History, loaded: Model?, now: Moment) -> Celsius? {
  usable = try loaded
  window = try history.by_core.get(core)?.window(usable.window_size, now)
  usable.forecast(window.temperatures) catch problem {
    Log.line("{core}: no forecast, since {problem}")
    none
  }
}
