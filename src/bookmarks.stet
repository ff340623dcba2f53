// Lets each look at a log begin where the last one stopped, if the log still has what was read.
//
// Most logs only grow, and their size and date show when they do. But a logger may set its log's
// size first and fill it in later, as through a memory map. The zeros at the end of such a log are
// its unused space. The logger can write there, or clear the log and start over, without changing
// its size or date. No other module knows of unused space, and this one does four things about it:
// - A last line stops where the zeros begin, and more of it may follow (`Look.take_last_line`).
// - The bookmark goes before the zeros, and not at the log's end (`Look.bookmark`).
// - The log is read to see whether it has changed (`Bookmark.is_up_to_date`).
// - All that was read is compared, to see whether it's still there (`Bookmark.find_in`).
import io
import sha256 { Sha256 }
import tasks
import ./places { Cursor, Lines, Place, tail_bytes }

// A place, and what's needed to tell whether the log still has the bytes before it.
pub type Bookmark {
  place: Place,
  stat: io.Stat,
  tail_digest: [u8; 32],  // The tail itself would take too much memory if there are many logs.
  last_skipped: Size,     // the number of the latest bad line that has been reported
  // This stays true once the space is full, since the logger can still start over unseen.
  has_had_unused_space: Bool,
}

fn Bookmark.has_unused_space(self) -> Bool { @place.offset < @stat.size }

// Returns none if the file no longer has the same tail.
fn Bookmark.tail_in(self, file: io.File) -> List<u8>? {
  size = min(@place.offset, tail_bytes)
  tail = try file.read_exact(@place.offset - size, size)
  if sha256.sha256(tail) == @tail_digest { tail } else { none }
}

// The size and date tell, unless the log has had unused space. Then that space has to be blank too,
// and the tail has to be as it was, or the logger has started over.
pub fn Bookmark.is_up_to_date(self, path: Path) -> Bool {
  if io.stat(path) != @stat { return false }
  if not @has_had_unused_space { return true }

  // Counting is several times faster than stopping at the first byte that isn't zero.
  file = io.open(path)
  var written = 0
  file.read_with(at: @place.offset, chunk => written += chunk.count(byte => byte != 0))
  written == 0 and @tail_in(file) is not none
}

// Returns the cursor to go on from, or none if the file no longer has what was read from it.
//
// If the size and date show that the log is unchanged or has grown, just the tail is compared, or
// each new line would cost as much as the whole log. For a log with unused space they show nothing,
// since its logger writes in place and could have changed any line. So there, as for a log that has
// been replaced or rewritten, all that was read is compared.
fn Bookmark.find_in(self, file: io.File, stat: io.Stat) -> Cursor? {
  tail = try @tail_in(file)
  has_grown = stat.is_same_file(@stat) and stat.size > @stat.size
  if @has_unused_space() or not (stat == @stat or has_grown) {
    var hash = Sha256.new()
    file.read_with(max_bytes: @place.offset, chunk => hash.add(chunk))
    if hash.digest() != @place.hash.digest() { return none }
  }

  Cursor { place: @place, tail }
}

// A log's last line may have no newline, or may run into zeros that are room for the rest of it.
pub type LineEnding = newline | end_of_log | room

pub data Line { number: Size, text: [u8], ending: LineEnding }

// One look at a log, from its bookmark or its start to its end.
pub type Look {
  stat: io.Stat,
  cursor: Cursor = Cursor.at_start(),
  pub readonly last_skipped: Size = 0,
  has_had_unused_space: Bool = false,
  lines: Lines = Lines.empty(),   // the ones that were read last
  ending: LineEnding = :newline,  // how those end
  has_read_any: Bool = false,
  first_zero: Cursor? = none,
}

pub fn Look.new(file: io.File, bookmark: read Bookmark?) -> Look {
  var look = Look { stat: file.stat() }
  earlier = bookmark else return look
  look.has_had_unused_space = earlier.has_had_unused_space
  look.cursor = earlier.find_in(file, look.stat) else return look
  look.last_skipped = earlier.last_skipped
  look
}

// Moves to the log's next line, or returns false if there's none.
pub fn Look.advance(edit self, file: io.File) -> Bool {
  while not @lines.advance() {
    if @ending is not :newline { return false }
    if not @read_chunk(file) { @take_last_line() }
  }

  true
}

pub fn Look.line(self) -> Line {
  Line { number: @lines.number, text: @lines.current(), ending: @ending }
}

// Returns false at the log's end, or if the task has been canceled.
fn Look.read_chunk(edit self, file: io.File) -> Bool {
  if not tasks.yield_now() { return false }
  var at = @cursor.place.offset
  chunk = file.next_at(edit at) else return false
  @has_read_any = true
  @note_first_zero(chunk)
  @lines = @cursor.pass(chunk)
  true
}

// Only the log's end shows whether a zero begins its unused space, so reading goes on past it.
fn Look.note_first_zero(edit self, next_chunk: [u8]) {
  if @first_zero is not none { return }
  (written, some(_)) = next_chunk.cut(0) else return
  var stopped = copy @cursor
  _ = stopped.pass(written)
  @first_zero = stopped
}

// What follows the last newline counts as a line too. If nothing is new, it's been seen already.
fn Look.take_last_line(edit self) {
  (written, after_zero) = @cursor.place.line.cut(0)
  @ending = if after_zero is none { :end_of_log } else { :room }
  if @has_read_any {
    @lines = Lines(concat([written, "\n"]), @cursor.place.line_number)
  }
}

// If the log ends in unused space, its bookmark goes back to the first zero that was read. That may
// be well before the zeros at the end, since the logger can leave a gap and fill it in later.
pub fn Look.bookmark(take self, last_skipped: Size) -> Bookmark {
  has_unused_space = @cursor.tail.last() == 0
  if has_unused_space and @first_zero.take() is some(stop) { @cursor = stop }
  Bookmark {
    tail_digest: sha256.sha256(@cursor.tail),
    place: @cursor.place,
    stat: @stat,
    last_skipped,
    has_had_unused_space: has_unused_space or @has_had_unused_space,
  }
}
