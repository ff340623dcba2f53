// Follows the sensor logs, so that each look at one reads only what has been added to it.
import io
import sha256 { Sha256 }
import tasks
import ./places { Cursor, Place, tail_bytes }
import ./readings { BadLine, Reading }
import ./sensor { Core }

pub fn is_log(name: Str) -> Bool { name.ends_with(".csv") and not name.starts_with(".") }

// A place, and what's needed to tell whether the log still has the bytes before it.
type Bookmark {
  place: Place,
  stat: io.Stat,
  tail_digest: [u8; 32],
  last_skipped: Size,   // the number of the latest line that has been reported
  may_be_mapped: Bool,  // whether the log has ever had unused space
}

// If a log ends in zeros, they're space that's still to be written, so its place is kept before
// them.
fn Bookmark.has_unused_space(self) -> Bool { @place.offset < @stat.size }

fn Bookmark.tail_in(self, file: io.File) -> List<u8>? {
  size = min(@place.offset, tail_bytes)
  tail = try file.read_exact(@place.offset - size, size)
  if sha256.sha256(tail) == @tail_digest { tail } else { none }
}

// A write through a memory map needn't change a log's size or date, so its unused space is read.
// So is its tail, in case the logger has cleared it and started over.
fn Bookmark.is_up_to_date(self, path: Path) -> Bool {
  if io.stat(path) != @stat { return false }
  if not @may_be_mapped { return true }

  // Counting is several times faster than stopping at the first byte that isn't zero.
  file = io.open(path)
  var written = 0
  file.read_with(at: @place.offset, chunk => written += chunk.count(byte => byte != 0))
  written == 0 and @tail_in(file) is not none
}

// Returns the cursor to go on from, or none if the file no longer has what was read from it. If it
// has only grown, just the tail is compared, or each new line would cost as much as the whole log.
fn Bookmark.find_in(self, file: io.File, stat: io.Stat) -> Cursor? {
  tail = try @tail_in(file)
  has_grown = stat.is_same_file(@stat) and stat.size > @stat.size
  if @has_unused_space() or not (stat == @stat or has_grown) {
    var hash = Sha256.new()
    file.read_with(max_bytes: @place.offset, chunk => hash.add(chunk))
    if hash.digest() != @place.hash.digest() { return none }
  }

  Cursor { place: @place, tail }
}

// The bad lines that one look at a log has found.
type Skipped { last: Size, first: (Size, BadLine)? = none, count: Size = 0 }

fn Skipped.add(edit self, line_number: Size, problem: BadLine) {
  if line_number <= @last { return }
  @last = line_number
  @count += 1
  if @first is none { @first = (line_number, problem) }
}

pub type Logs { bookmarks: Map<Text, Bookmark> = Map() }

pub fn Logs.new() -> Logs { Logs {} }
pub fn Logs.forget(edit self, name: Str) { _ = @bookmarks.swap_remove(name) }

// The logs that have been added, changed or removed since they were read, or that couldn't be.
pub fn Logs.out_of_date(self, folder: Path) -> List<Text> {
  var names = Set.of(io.list_names(folder).filter(name => is_log(name)))
  names.extend(@bookmarks.keys())
  names.keys().filter(name => {
    bookmark = @bookmarks.get(name) else return true
    not (bookmark.is_up_to_date("{folder}/{name}") catch _ { false })
  })
}

// Passes on a log's new readings, and reports its bad lines. A reading may be passed on twice.
pub fn Logs.read_new(edit self, folder: Path, name: Str, now: Moment, add: fn(Core, Reading)) {
  path: Path = "{folder}/{name}"

  // Reading a named pipe could block the daemon forever.
  if io.stat(path)?.kind != :file { return @forget(name) }
  file = io.open(path)
  stat = file.stat()

  resumed = @bookmarks.get(name)?.find_in(file, stat)
  var skipped = Skipped { last: if resumed is none { 0 } else { @bookmarks[name].last_skipped } }
  var cursor = resumed else Cursor.at_start()
  var at = cursor.place.offset, at_first_zero: Cursor? = none
  began_at = at
  while tasks.yield_now() and file.next_at(edit at) is some(chunk) {
    if at_first_zero is none and chunk.cut(0) is (written, some(_)) {
      var stopped = copy cursor
      stopped.pass(written, (_, _) => {})
      at_first_zero = stopped
    }

    cursor.pass(chunk, (line_number, line) => {
      read_line(line, now, add) catch problem { skipped.add(line_number, problem) }
    })
  }

  // A last line that has no newline may still be growing, so it's parsed again when it does.
  if at > began_at {
    read_line(cursor.place.line.cut(0).0, now, add) catch problem {
      if not readings.may_be_cut_short(cursor.place.line, problem) {
        skipped.add(cursor.place.line_number, problem)
      }
    }
  }

  // The place goes back to the first zero, since the logger may still fill in a gap there.
  ends_in_zero = cursor.tail.last() == 0
  if ends_in_zero and at_first_zero is some(stop) { cursor = stop }

  may_be_mapped = ends_in_zero or @bookmarks.get(name)?.may_be_mapped == true
  @bookmarks[name] = Bookmark {
    place: cursor.place,
    stat,
    tail_digest: sha256.sha256(cursor.tail),
    last_skipped: skipped.last,
    may_be_mapped,
  }

  if skipped.first is some((line_number, problem)) {
    Log.line("{name}: line {line_number}: {problem.message} (lines skipped: {skipped.count})")
  }
}

fn read_line(line: [u8], now: Moment, add: fn(Core, Reading)) {
  if readings.parse(line, now) is some((core, reading)) { add(core, reading) }
}
