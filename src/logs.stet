// Follows the sensor logs, so that each look at one reads only what has been added to it.
import io
import sha256 { Sha256 }
import streams
import system
import tasks
import ./readings { BadLine, Reading }
import ./sensor { Core }

pub fn is_log(name: Str) -> Bool { name.ends_with(".csv") and not name.starts_with(".") }

// How far a log has been read, and what's needed to tell whether it still has those bytes.
type Bookmark {
  stat: io.Stat,
  offset: Size,
  line_count: Size,
  hash: Sha256,  // of all the bytes before the offset
  tail_digest: [u8; 32],
}

const tail_bytes = 4096
const byte_order_mark = "\u{feff}"

// A place at the start of a line, and at least the `tail_bytes` before it if there are that many.
type Place {
  offset: Size = 0,
  line_count: Size = 0,
  hash: Sha256 = Sha256.new(),
  tail: List<u8> = [],
}

fn Place.pass(edit self, line: [u8]) {
  @offset += line.size
  @line_count += 1
  @hash.add(line)
  @tail.extend(line)
  if @tail.size > 2 * tail_bytes { @tail.remove_range(0, @tail.size - tail_bytes) }
}

fn Place.bookmark(self, stat: io.Stat) -> Bookmark {
  tail_digest = sha256.sha256(@tail.last_items(tail_bytes))
  Bookmark { stat, offset: @offset, line_count: @line_count, hash: @hash, tail_digest }
}

// Returns none if the file no longer has what was read from it. If it has only grown, just the tail
// is compared, or each new line would cost as much as the whole log.
fn Bookmark.find_in(self, file: io.File, stat: io.Stat) -> Place? {
  size = min(@offset, tail_bytes)
  tail = try file.read_exact(@offset - size, size)
  if sha256.sha256(tail) != @tail_digest { return none }

  has_grown = stat.is_same_file(@stat) and stat.size > @stat.size
  if stat != @stat and not has_grown {
    var hash = Sha256.new()
    file.read_with(max_bytes: @offset, chunk => hash.add(chunk))
    if hash.digest() != @hash.digest() { return none }
  }

  Place { offset: @offset, line_count: @line_count, hash: @hash, tail }
}

pub type Logs { bookmarks: Map<Text, Bookmark> = Map() }

pub fn Logs.new() -> Logs { Logs {} }
pub fn Logs.forget(edit self, name: Str) { _ = @bookmarks.swap_remove(name) }

// Passes on a log's new readings, and reports its bad lines. A reading may be passed on twice.
pub fn Logs.read_new(edit self, folder: Path, name: Str, add: fn(Core, Reading)) {
  path: Path = "{folder}/{name}"

  // Reading a named pipe could block the daemon forever.
  if io.stat(path)?.kind != :file { return @forget(name) }
  file = io.open(path)
  stat = file.stat()

  var place = @bookmarks.get(name)?.find_in(file, stat) else Place {}
  var lines = streams.LineReader.new(system.no_limit), at = place.offset
  var first_bad: (Int, BadLine)? = none, bad_count = 0
  now = Clock.now()
  while tasks.yield_now() and lines.next(() => file.next_at(edit at)) {
    // A last line that has no newline may still be growing, so it's read again next time.
    is_finished = lines.line_with_ending().ends_with("\n")
    if is_finished { place.pass(lines.line_with_ending()) }

    line = lines.line().strip_prefix(byte_order_mark) else lines.line()
    parsed = readings.parse(line, now) catch problem {
      if is_finished {
        bad_count += 1
        if first_bad is none { first_bad = (place.line_count, problem) }
      }

      continue
    }

    if parsed is some((core, reading)) { add(core, reading) }
  }

  @bookmarks[name] = place.bookmark(stat)
  if first_bad is some((line_number, problem)) {
    Log.line("{name}: line {line_number}: {problem.message} (lines skipped: {bad_count})")
  }
}
