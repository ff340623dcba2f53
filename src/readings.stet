// Parses the lines of a sensor log.
import time
import ./clocks
import ./sensor { Celsius, Core }

pub data Reading { celsius: Celsius, time: Moment }

// The time comes last because a timestamp that's cut short is never valid. So a half-written line
// can't be mistaken for a reading, as it could if 85.5 were cut to 8.
const header = "core,celsius,time"

const byte_order_mark = "\u{feff}"

// This is many times what a reading takes.
pub const max_line_bytes = 4096

pub table BadLine | message: LogLine {
  too_long        | "the line is too long"
  wrong_fields    | "expected core,celsius,time"
  bad_core        | "the core's name isn't valid"
  bad_temperature | "the temperature isn't a number in the sensor's range"
  bad_time        | "the time isn't in RFC 3339 form"
  in_the_future   | "the time is in the future"
}

// time.parse also accepts an offset such as +01, which may be the start of +01:30.
pub fn parse_time(text: Str) -> Moment? {
  if text.get(text.size - 3) is some('+' | '-') { return none }
  time.parse(text)
}

fn trim(line: [u8]) -> [u8] { (line.strip_prefix(byte_order_mark) else line).trim() }

// Returns none for a header or a blank line.
pub fn parse(line: [u8], now: Moment) -> (Core, Reading)? {
  if line.size > max_line_bytes { fail BadLine.too_long }
  text = trim(line).utf8() else fail BadLine.wrong_fields
  if text.is_empty() or text == header { return none }
  (name, some(rest)) = text.cut(',') else fail BadLine.wrong_fields
  (number, some(timestamp)) = rest.cut(',') else fail BadLine.wrong_fields

  core = Core.of(name.trim()) else fail BadLine.bad_core
  degrees = number.trim().to_float() else fail BadLine.bad_temperature
  if not sensor.can_read(degrees) { fail BadLine.bad_temperature }
  taken = parse_time(timestamp.trim()) else fail BadLine.bad_time
  if clocks.is_far_ahead(taken, now) { fail BadLine.in_the_future }
  (core, Reading { celsius: sensor.from_float(degrees), time: taken })
}

// Whether the line's problem may only be that the rest of it is still to be written.
pub fn may_be_cut_short(line: [u8], problem: BadLine) -> Bool {
  if header.bytes.starts_with(trim(line)) { return true }
  problem is :wrong_fields | :bad_time and not trim(line).has('\r')
}
