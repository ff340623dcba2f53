// Follows the sensor logs, so that each look at one reads only what has been added to it.
import io
import ./bookmarks { Bookmark, Line, Look }
import ./readings { BadLine, Reading }
import ./sensor { Core }

pub fn is_log(name: Str) -> Bool { name.ends_with(".csv") and not name.starts_with(".") }

// The bad lines that one look at a log has found. Those up to `last` have been counted already.
type Skipped { last: Size, first: (Size, BadLine)? = none, count: Size = 0 }

fn Skipped.add(edit self, line_number: Size, problem: BadLine) {
  if line_number <= @last { return }
  @last = line_number
  @count += 1
  if @first is none { @first = (line_number, problem) }
}

fn Skipped.report(self, name: Str) {
  (line_number, problem) = @first else return
  Log.line("{name}: line {line_number}: {problem.message} (lines skipped: {@count})")
}

pub type Logs { bookmarks: Map<Text, Bookmark> = Map() }

pub fn Logs.new() -> Logs { Logs {} }
pub fn Logs.forget(edit self, name: Str) { _ = @bookmarks.swap_remove(name) }

// The logs that have been added, changed or removed since they were read, or that couldn't be.
pub fn Logs.out_of_date(self, folder: Path) -> List<Text> {
  var names = Set.of(io.list_names(folder).filter(name => is_log(name)))
  names.extend(@bookmarks.keys())
  names.keys().filter(name => {
    bookmark = @bookmarks.get(name) else return true
    not (bookmark.is_up_to_date("{folder}/{name}") catch _ { false })
  })
}

// Passes on a log's new readings, and reports its bad lines. A reading may be passed on twice.
pub fn Logs.read_new(edit self, folder: Path, name: Str, now: Moment, add: fn(Core, Reading)) {
  path: Path = "{folder}/{name}"

  // Reading a named pipe could block the daemon forever.
  if io.stat(path)?.kind != :file { return @forget(name) }
  file = io.open(path)

  var look = Look(file, @bookmarks.get(name))
  var skipped = Skipped { last: look.last_skipped }
  while look.advance(file) {
    line = look.line()
    parsed = readings.parse(line.text, now) catch problem {
      if not may_yet_be_mended(line, problem) { skipped.add(line.number, problem) }
      continue
    }

    if parsed is some((core, reading)) { add(core, reading) }
  }

  @bookmarks[name] = look.bookmark(skipped.last)
  skipped.report(name)
}

// A line that has no newline may still be growing. It's read again when it does.
fn may_yet_be_mended(line: Line, problem: BadLine) -> Bool {
  match line.ending {
    :newline => false
    :end_of_log => readings.may_be_cut_short(line.text, problem)
    :room => true
  }
}
