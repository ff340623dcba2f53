// How far a log has been read, and how its bytes are split into lines on the way.
import sha256 { Sha256 }
import ./readings

// Steps through some of a log's lines, each of which has its newline.
pub type Lines {
  text: List<u8>,
  begins: Size = 0,  // where the current line begins in the text
  next_begins: Size = 0,
  pub readonly number: Size,  // the current line's number in the log
}

pub fn Lines.new(take text: List<u8>, first_number: Size) -> Lines {
  Lines { text, number: first_number - 1 }
}

pub fn Lines.empty() -> Lines { Lines { text: [], number: 0 } }

// Moves to the next line, or returns false if there's none.
pub fn Lines.advance(edit self) -> Bool {
  newline = @text[@next_begins..].find('\n') else return false
  @begins = @next_begins
  @next_begins += newline + 1
  @number += 1
  true
}

pub fn Lines.current(self) -> [u8] { @text[@begins..@next_begins - 1] }

pub type Place {
  pub readonly offset: Size = 0,
  pub readonly hash: Sha256 = Sha256.new(),  // of all the bytes before the offset
  pub readonly line_number: Size = 1,
  // The line that the offset is in, up to there. It's cut off as soon as it's too long to parse.
  pub readonly line: List<u8> = [],
}

fn Place.extend_line(edit self, piece: [u8]) {
  @line.extend(piece.first_items(readings.max_line_bytes + 1 - @line.size))
}

fn Place.pass(edit self, chunk: [u8]) -> Lines {
  @offset += chunk.size
  @hash.add(chunk)

  newline = chunk.find_last('\n') else {
    @extend_line(chunk)
    return Lines.empty()
  }

  lines = Lines(concat([@line, chunk[..newline + 1]]), @line_number)
  @line_number += chunk.count(byte => byte == '\n')
  @line.clear()
  @extend_line(chunk[newline + 1..])
  lines
}

pub const tail_bytes = 4096

// A place in a log that's being read, and its tail, which is up to `tail_bytes` just before it.
pub data Cursor { place: Place, tail: List<u8> }

pub fn Cursor.at_start() -> Cursor { Cursor { place: Place {}, tail: [] } }

// Moves past the next bytes of the log, and returns the lines that they end.
pub fn Cursor.pass(edit self, chunk: [u8]) -> Lines {
  @tail = concat([@tail.last_items(max(tail_bytes - chunk.size, 0)), chunk.last_items(tail_bytes)])
  @place.pass(chunk)
}
