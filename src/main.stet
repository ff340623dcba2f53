// throttle-forecaster --watch FOLDER --tables FOLDER --policy FILE
//   [--check [--within MINUTES] [--only PREFIX] [--at TIME]]
import cli
import error
import grants
import io
import sockets
import tasks
import ./alarms { Period }
import ./check
import ./daemon
import ./history
import ./model { Model }
import ./policy { Policy }
import ./readings
import ./setup { Setup }
import ./tables

// A table is only written to move it to the ladder, or from a forecast that wasn't discarded.
claim never uses files except [
  files.read,
  io.make_folders,
  io.lock,
  tables.move_to_ladder,
  tables.update,
]

claim before tables.update(_, _, _, forecast, _, _) { last Model.forecast returned forecast }

// The claims on these functions cover every reading and every forecast, since there's no other
// way.
claim never uses history.History.add except [daemon.Daemon.read_changed_logs, check.read_logs]
claim never uses tables.update except [daemon.Daemon.update_table]

// The ladder, the limits and the floors are the ones in the policy's file.
claim before tables.update(_, used, _, _, _, _) {
  any Policy.read(_) returned policy { identical(used, policy) }
}

claim before tables.move_to_ladder(_, used, _) {
  any Policy.read(_) returned policy { identical(used, policy) }
}

// No table is changed until they've all been checked against the ladder.
claim before tables.move_to_ladder(folder, used, _) { tables.check_ladder(folder, used) returned _ }

claim before tables.update(folder, used, _, _, _, _) {
  tables.check_ladder(folder, used) returned _
}

// Watches a folder of sensor logs, and keeps a throttle table for each core from its forecast
// temperature.
data Options {
  watch: cli.File,         // where the sensor logs and the model's weights land
  tables: cli.File,        // where to keep the throttle tables
  policy: cli.File,        // the frequency ladder, the limits and any floors, in JSON
  check: Bool,             // report the cores that aren't protected, and exit
  within: WithinMinutes?,  // for --check, how long a time stays recent, 10 by default
  only: cli.AnyText?,      // for --check, cover only the cores whose names begin with this
  at: Timestamp?,          // for --check, a time in RFC 3339 that stands for the clock
}

type WithinMinutes = Int where 1 <= it <= 1440

// A Moment would accept forms that aren't RFC 3339, and that a log can't have.
type Timestamp = Text
  where readings.parse_time(it) is not none,
    "must be in RFC 3339 form, such as 2027-01-06T12:00:00Z"

Options is cli.Cli {
  watch as "--watch FOLDER"
  tables as "--tables FOLDER"
  policy as "--policy FILE"
  within as "--within MINUTES"
  only as "--only PREFIX"
  at as "--at TIME"
}

// Says why the command is ending, and returns its exit code.
fn complain(exit_code: u8, message: LogLine) -> u8 {
  io.report(exit_code, "throttle-forecaster: {message}")
}

fn refuse_same_folder(setup: Setup) {
  if io.is_same_file(setup.tables, setup.watched) {
    fail error.other("--tables and --watch must be different folders")
  }
}

fn serve(setup: Setup, readable: grants.Readable) {
  refuse_same_folder(setup)

  // Two daemons could each raise a core that the other had just throttled.
  io.make_folders(setup.tables)
  _lock = io.lock("{setup.tables}/", 0s) catch io.Error { reason: :busy, .. } {
    fail error.other("another daemon is keeping these tables")
  }

  daemon.run(setup, readable)
}

fn run_check(options: Options, setup: Setup, readable: grants.Readable) -> u8 {
  claim never uses files except [files.read]

  refuse_same_folder(setup)
  now = if options.at is some(at) {
    readings.parse_time(at) else panic("a Timestamp parses")
  } else {
    Clock.now()
  }

  period = Period { now, within: 1m * (options.within else 10) }
  check.run(setup, readable, options.only?.text() else "", period)
}

fn main() -> u8 {
  // A check never takes the daemon's lock or makes its folder, and has no other way to exit with 0.
  claim never uses files except [files.read, serve]
  claim before serve(_, _) {
    last cli.read<Options>(_, _, _, _, _) returned options and not options.check
  }

  claim result != 0 or run_check never called or check.run returned 0

  options = cli.read<Options>("throttle-forecaster") catch e { return cli.report(e) }
  if not options.check and (options.within, options.only, options.at) is not (none, none, none) {
    return complain(2, "--within, --only and --at need --check")
  }

  policy = Policy.read(options.policy.path()) catch e { return complain(2, "{e}") }

  setup = Setup { watched: options.watch.path(), tables: options.tables.path(), policy }
  readable = grants.readable(options.watch.path())

  // This is outside until_signal, so that a check that's interrupted can't exit with 0.
  if options.check {
    return run_check(options, setup, readable) catch e { complain(1, "{e}") }
  }

  (exit_code, _) = sockets.until_signal([:int, :term, :hup], 10s, () => {
    serve(setup, readable) catch e {
      // A signal makes the call that's in progress fail, which isn't worth reporting.
      if not tasks.is_canceled() {
        return complain(if e is tables.Stranded(_) { 2 } else { 1 }, "{e}")
      }
    }

    u8(0)
  })

  exit_code
}
