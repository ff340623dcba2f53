// The event loop. It reads the logs that have changed, and then updates their cores' tables.
import error
import file_watch
import grants
import io
import system
import tasks
import unix
import ./history { History }
import ./logs { Logs }
import ./model { Model }
import ./readings
import ./sensor { Core }
import ./setup { Setup }
import ./tables
import ./weights

const retry_delay = 10s
const survey_delay = 30s

// The longest that the loop waits for a change before it sees whether an Interval has passed.
const patience = 1s

type Interval { length: Duration, began: MonotonicTime }

fn Interval.new(length: Duration) -> Interval { Interval { length, began: Clock.monotonic() } }

// If it has passed, the next one begins.
fn Interval.has_passed(edit self) -> Bool {
  now = Clock.monotonic()
  if now - @began < @length { return false }
  @began = now
  true
}

// A watch or a lock stays with its folder, so it's no use once the path leads somewhere else.
type HeldFolder { role: Text, path: Path, stat: io.Stat }

fn HeldFolder.new(role: Str, path: Path) -> HeldFolder {
  HeldFolder { role, path, stat: io.stat(path) else fail io.error(path, :missing) }
}

// A disk error is left to whatever next uses the folder.
fn HeldFolder.check(self) {
  found = io.stat(@path) catch _ { return }
  if found?.is_same_file(@stat) != true { fail lost_folder(@role) }
}

fn lost_folder(role: Str) -> error.Error { error.other("the {role} folder was moved or removed") }

type Daemon {
  setup: Setup,
  candidates: List<weights.Candidate>,  // the weights files when the choice was last made
  choice: weights.Choice,
  model: Model,
  have_weights_changed: Bool = false,
  logs: Logs = Logs.new(),
  history: History = History.new(),
  changed_logs: Set<Text> = Set(),
  due: Set<Core>,              // the cores whose tables need updating
  unmoved: Set<Core>,          // those whose tables may still be on another ladder
  unsaved: Set<Core> = Set(),  // those whose tables couldn't be read or saved
}
  // Readings only change as the logs are read, and the policy never does.
  claim every method except [read_changed_logs] { identical(@history, old @history) }
  claim every method { identical(@setup, old @setup) }

// Runs until the task is canceled. `readable` is the model's access to the watched folder.
pub fn run(setup: Setup, readable: grants.Readable) {
  folders = [HeldFolder("watched", setup.watched), HeldFolder("tables", setup.tables)]
  unmoved = tables.check_ladder(setup.tables, setup.policy)

  // The watch begins before the first listing, so that no file can land unseen between the two.
  var watch = file_watch.watch_tree_filtered(setup.watched, [], skips_subfolders)
  candidates = weights.newest_first(setup.watched)
  choice = weights.choose(candidates, readable)
    else fail error.other("the watched folder has no usable weights*.json")
  var daemon = Daemon {
    setup,
    candidates,
    choice,
    model: Model.load(choice.weights),
    due: unmoved,
    unmoved,
  }

  daemon.log_weights_in_use()

  // The tables are moved first, since a backlog of logs can take a while to read.
  daemon.update_due_tables()
  daemon.notice_all_logs()

  var retry = Interval(retry_delay), survey = Interval(survey_delay)
  while not tasks.is_canceled() {
    for folder in folders { folder.check() }
    if survey.has_passed() {
      daemon.notice_unreported_changes() catch e {
        Log.line("the watched folder can't be listed: {e}")
      }
    }

    if retry.has_passed() { daemon.due.add_all(daemon.unsaved) }
    if replace(edit daemon.have_weights_changed, false) { daemon.switch_weights(readable) }
    daemon.read_changed_logs()
    daemon.update_due_tables()
    changes = tasks.limit_waits(patience, () => watch.next_skipping(skips_subfolders)) else []
    for change in changes { daemon.notice(change) }
  }
}

fn skips_subfolders(_path: [u8], is_folder: Bool) -> Bool { is_folder }

fn Daemon.notice(edit self, change: unix.Change) {
  name = system.decode_file_name(change.name)
  if change.kind is :watch_ended { fail lost_folder("watched") }
  if change.kind is :events_lost {
    @notice_all_logs()
    @have_weights_changed = true
  }

  if logs.is_log(name) { @changed_logs.add(name) }
  if weights.is_weights_file(name) and not @is_being_written(name, change.kind) {
    @have_weights_changed = true
  }
}

// The system says nothing of a file that's changed through another name, such as a link's target,
// or by another machine.
fn Daemon.notice_unreported_changes(edit self) {
  @changed_logs.extend(@logs.out_of_date(@setup.watched))
  if weights.newest_first(@setup.watched) != @candidates { @have_weights_changed = true }
}

// A link is only ever reported as created, but unlike a new file it isn't empty.
fn Daemon.is_being_written(self, name: Str, kind: unix.ChangeKind) -> Bool {
  if kind is not :created { return kind is :written }
  (io.stat("{@setup.watched}/{name}") catch _ { none })?.size == 0
}

fn Daemon.log_weights_in_use(self) { Log.line("{@choice.name}: using these weights") }

fn Daemon.switch_weights(edit self, readable: grants.Readable) {
  @candidates = weights.newest_first(@setup.watched)
  choice = weights.choose(@candidates, readable, @choice.name) else return
  if choice == @choice { return }
  old_window_size = @model.window_size
  @model = choice.try_load() else return
  @choice = choice
  @log_weights_in_use()
  @due.extend(@history.cores())

  // The cores have kept only as many readings as the old model needed.
  if @model.window_size > old_window_size {
    @logs = Logs.new()
    @notice_all_logs()
  }
}

fn Daemon.notice_all_logs(edit self) {
  for name in io.list_names(@setup.watched) {
    if logs.is_log(name) { @changed_logs.add(name) }
  }
}

fn Daemon.read_changed_logs(edit self) {
  // Each reading that's parsed is added under the core that its line names, and nothing else is.
  claim before History.add(_, core, reading, capacity, now) {
    capacity == old @model.window_size
      and last Clock.now returned now
      and last readings.parse returned parsed
      and parsed == (core, reading)
  }

  claim after readings.parse returned some((core, reading)) {
    History.add(core: core, reading: reading) called
  }

  for name in replace(edit @changed_logs, Set()) {
    invariant after readings.parse returned some((core, reading)) {
      History.add(core: core, reading: reading) called
    }

    now = Clock.now()
    @logs.read_new(@setup.watched, name, now, (core, reading) => {
      if @history.add(core, reading, @model.window_size, now) { @due.add(core) }
    }) catch e {
      if tasks.is_canceled() { return }
      Log.line("a log can't be read: {e}")
    }
  }
}

fn Daemon.update_due_tables(edit self) {
  claim before Daemon.update_table(_, _, now) { last Clock.now returned now }

  for core in replace(edit @due, Set()) {
    if tasks.is_canceled() { return }
    _ = @unsaved.swap_remove(core)
    {
      @move_table(core)
      @update_table(core, Clock.now())
    } catch e {
      if tasks.is_canceled() { return }
      match e {
        model.Problem(problem) => Log.line("{core}: keeping its table, since {problem}")
        io.Error(cause) => {
          Log.line("{core}: will try its table again in {retry_delay}: {cause}")
          @unsaved.add(core)
        }
      }
    }
  }
}

fn Daemon.move_table(edit self, core: Core) {
  if not @unmoved.has(core) { return }
  tables.move_to_ladder(@setup.tables, @setup.policy, core)
  _ = @unmoved.swap_remove(core)
}

fn Daemon.update_table(self, core: Core, now: Moment) {
  // A core's table comes from the one forecast that's made of its own latest window.
  spec latest = @history.by_core.get(core)?.window(@model.window_size, now)
  claim Model.forecast.calls.size <= 1
  claim before Model.forecast(_, temperatures) {
    latest is some(own) and temperatures == own.temperatures
  }

  claim before tables.update(folder, policy, name, forecast, source, time) {
    name == core
      and latest == source
      and time == now
      and last Model.forecast returned forecast
      and identical(folder, @setup.tables)
      and identical(policy, @setup.policy)
  }

  claim if succeeds and latest is not none { tables.update returned _ }
  claim if fails { Model.forecast failed _ or tables.update failed _ }

  window = @history.window(core, @model.window_size, now) else return
  forecast = @model.forecast(window.temperatures)
  tables.update(@setup.tables, @setup.policy, core, forecast, window, now)
}
