// One look at both folders, to report the cores that aren't protected.
import error
import grants
import io
import ./alarms { Period, Status }
import ./history { History }
import ./logs { Logs }
import ./model { Model }
import ./policy { Policy }
import ./readings
import ./report { Report }
import ./sensor { Celsius, Core }
import ./setup { Setup }
import ./tables { Found }
import ./weights

// Prints the report on the cores whose names begin with the prefix, and returns the exit code.
pub fn run(setup: Setup, readable: grants.Readable, prefix: Str, period: Period) -> u8 {
  claim never uses files except [files.read]

  // It only returns 0 if every log that it found was read, and no core that it covers has an alarm.
  claim if succeeds and result == 0 {
    Logs.read_new never failed
      and last Report.new(statuses, used, judged) returned _
      and identical(used, setup.policy)
      and judged == period
      and every status in statuses { status.alarms(setup.policy, period).is_empty() }
  }

  // Each core that's covered is judged.
  claim before Report.new(statuses, _, _) {
    last covered_cores returned cores
      and statuses.size == cores.size
      and every i in 0..cores.size { statuses[i].core == cores[i] }
  }

  // It's judged by its own table and readings.
  claim before Report.new(statuses, _, _) {
    last tables.load_all returned saved
      and last read_logs returned (history, _)
      and every status in statuses {
        status.table == (saved.get(status.core) else :missing)
          and has_latest_reading(status, history, period.now)
      }
  }

  // The cores keep as many readings as the weights need.
  claim before read_logs(_, window_size, now) {
    now == period.now
      and any newest_model returned loaded { window_size == (loaded?.window_size else 1) }
  }

  // The tables come before the logs. Otherwise a daemon could save one from a reading that the
  // check had just missed, and the core would count as having no readings, however hot it was.
  saved = tables.load_all(setup.tables, prefix)
  loaded = newest_model(setup.watched, readable)
  (history, has_read_all) = read_logs(setup.watched, loaded?.window_size else 1, period.now)

  cores = covered_cores(history, saved, setup.policy, prefix)
  if cores.is_empty() { fail error.other("there are no cores to check") }

  statuses = cores.map(core => {
    status_of(core, saved.get(core) else :missing, history, loaded, period.now)
  })

  found = Report(statuses, setup.policy, period)
  io.write_stdout(found.text())
  if not has_read_all { 1 } else if found.has_alarms() { 3 } else { 0 }
}

fn newest_model(watched: Path, readable: grants.Readable) -> Model? {
  weights.choose(weights.newest_first(watched), readable)?.try_load()
}

// Also returns whether every log could be read.
fn read_logs(watched: Path, window_size: Size, now: Moment) -> (History, Bool) {
  claim if succeeds and result.1 { Logs.read_new never failed }

  // Each reading that's parsed is added under the core that its line names, and nothing else is.
  claim before History.add(_, core, reading, capacity, time) {
    capacity == window_size
      and time == now
      and last readings.parse returned parsed
      and parsed == (core, reading)
  }

  claim after readings.parse returned some((core, reading)) {
    History.add(core: core, reading: reading) called
  }

  var history = History.new(), seen = Logs.new(), unreadable = Set<Text>()

  // The second look finds the logs that were renamed before the first one reached them.
  for _ in 0..2 {
    invariant after readings.parse returned some((core, reading)) {
      History.add(core: core, reading: reading) called
    }

    for name in seen.out_of_date(watched) {
      invariant after readings.parse returned some((core, reading)) {
        History.add(core: core, reading: reading) called
      }

      if unreadable.has(name) { continue }
      seen.read_new(watched, name, now, (core, reading) => {
        _ = history.add(core, reading, window_size, now)
      }) catch e {
        Log.line("a log can't be read: {e}")
        unreadable.add(name)
      }
    }
  }

  (history, unreadable.is_empty())
}

fn covered_cores(
  history: History,
  saved: Map<Core, Found>,
  policy: Policy,
  prefix: Str,
) -> List<Core> {
  claim every core: Core {
    result.has(core)
      == (core.starts_with(prefix)
        and (history.by_core.has(core)
          or saved.has(core)
          or policy.cores.has(core)
          or policy.floors.has(core)))
  }

  var cores = Set.of(history.cores())
  cores.extend(saved.keys())
  cores.extend(policy.cores.keys())
  cores.extend(policy.floors.keys())
  prove every core: Core {
    cores.has(core)
      == (history.by_core.has(core)
        or saved.has(core)
        or policy.cores.has(core)
        or policy.floors.has(core))
  }

  cores.keys().filter(core => core.starts_with(prefix))
}

// A core is judged by its latest reading, unless its table comes from later ones.
spec fn has_latest_reading(status: Status, history: History, now: Moment) -> Bool {
  newest = history.by_core.get(status.core)?.readings().last()
  is_table_later = newest is some(own)
    and status.table is :saved(saved)
    and own.time < saved.latest_reading <= now + 5m
  status.latest == if is_table_later { none } else { newest }
}

fn status_of(core: Core, table: Found, history: History, loaded: Model?, now: Moment) -> Status {
  claim result.core == core and result.table == table and has_latest_reading(result, history, now)

  latest = history.latest(core)
  if latest is some(reading)
      and not (table is :saved(saved) and saved.is_later_than(reading.time, now)) {
    return Status { core, table, latest, forecast: forecast_of(core, history, loaded, now) }
  }

  Status { core, table, latest: none, forecast: none }
}

fn forecast_of(core: Core, history: History, loaded: Model?, now: Moment) -> Celsius? {
  // As in the daemon, it's the model's forecast from the core's own latest window.
  claim before Model.forecast(used, temperatures) {
    history.by_core.get(core)?.window(used.window_size, now) is some(own)
      and temperatures == own.temperatures
  }

  claim if result is some(forecast) { last Model.forecast returned forecast }

  usable = try loaded
  window = try history.window(core, usable.window_size, now)
  usable.forecast(window.temperatures) catch problem {
    Log.line("{core}: no forecast, since {problem}")
    none
  }
}
