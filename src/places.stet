// How far a log has been read, and how its bytes are split into lines on the way.
import sha256 { Sha256 }
import ./readings

pub type Place {
  pub readonly offset: Size = 0,
  pub readonly hash: Sha256 = Sha256.new(),  // of all the bytes before the offset
  pub readonly line_number: Size = 1,
  // The line that the offset is in, up to there. It's cut off as soon as it's too long to parse.
  pub readonly line: List<u8> = [],
}

fn Place.extend_line(edit self, piece: [u8]) {
  @line.extend(piece.first_items(readings.max_line_bytes + 1 - @line.size))
}

fn Place.pass(edit self, chunk: [u8], finish: fn(Size, [u8])) {
  @offset += chunk.size
  @hash.add(chunk)

  var rest = chunk
  while rest.cut('\n') is (piece, some(after)) {
    @extend_line(piece)
    finish(@line_number, @line)
    @line.clear()
    @line_number += 1
    rest = after
  }

  @extend_line(rest)
}

pub const tail_bytes = 4096

// A place in a log that's being read. Its tail is the `tail_bytes` before it, or all that there
// are.
pub data Cursor { place: Place, tail: List<u8> }

pub fn Cursor.at_start() -> Cursor { Cursor { place: Place {}, tail: [] } }

// Moves past the next bytes of the log, and calls `finish` with each line that they end.
pub fn Cursor.pass(edit self, chunk: [u8], finish: fn(Size, [u8])) {
  @tail = concat([@tail.last_items(max(tail_bytes - chunk.size, 0)), chunk.last_items(tail_bytes)])
  @place.pass(chunk, finish)
}
