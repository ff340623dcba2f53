import io
import system { FakeDisk, FakeLog }
import tasks

with Fs, Disk, FileInfo, FileControl = FakeDisk.new(), Log = FakeLog.new()

fn line(celsius: Int) -> Text { "cpu0,{celsius},1970-01-01T00:00:00Z\n" }

// Gives the log these contents, and returns the temperatures that are then read from it.
fn Logs.see(edit self, contents: Str) -> List<Int> {
  io.make_folders("lab")
  io.save("lab/a.csv", contents)
  var seen = List<Int>()
  @read_new("lab", "a.csv", Clock.now(), (_, reading) => seen.push(reading.celsius.to_int(:down)))
  seen
}

test "only what was added is read, however long the log is" {
  var logs = Logs.new()
  count = each(1, 141, 142, 1000)
  start = "\u{feff}core,celsius,time\r\n" + line(50).repeat(count)
  expect logs.see(start).size == count
  expect logs.see(start) == []
  expect logs.see(start + line(51) + line(52)) == [51, 52]
  expect logs.see(start + line(51) + line(52) + line(53)) == [53]
  expect Log.lines.is_empty()
}

test "a log that's rewritten is read from its start" {
  var logs = Logs.new()
  expect logs.see(line(50) + line(60)) == [50, 60]
  expect logs.see(line(51) + line(60)) == [51, 60]
  expect logs.see(line(52)) == [52]
  expect logs.see(line(53) + line(54)) == [53, 54]
}

test "a log that lands again is read again, even if it ends as it did before" {
  var logs = Logs.new()
  unchanged = line(30).repeat(200)
  _ = logs.see(line(50) + unchanged)
  expect logs.see(line(99) + unchanged).first() == 99
}

test "a half-written line is read when it's whole, with or without its newline" {
  var logs = Logs.new()
  whole = line(85)
  expect logs.see(whole[..each(1..whole.size - 1)]) == []
  expect logs.see(whole.trim_end()) == [85]
  expect logs.see(whole + line(86)) == [85, 86]
  expect Log.lines.is_empty()
}

test "bad lines are skipped, and reported once" {
  var logs = Logs.new()
  _ = logs.see(line(50))
  text = line(50) + line(999) + "nonsense\n" + line(51)
  expect logs.see(text) == [51] and logs.see(text) == []
  expect Log.lines
    == [`"a.csv": line 2: the temperature isn't a number in the sensor's range (lines skipped: 2)`]
}

test "a bad line is reported even if no newline follows it" {
  var logs = Logs.new()
  expect logs.see(each(line(130).trim_end(), line(90).replace("\n", "\r").repeat(2))) == []
  expect Log.lines.size == 1
}

test "wherever a log is cut, a line is reported once, as soon as nothing could mend it" {
  good = "\u{feff}core,celsius,time\r\ncpu0,85.5,1969-12-31T23:00:00+01:30\r\n"
  bad = each(
    "a b,50,1970-01-01T00:00:00Z",
    "cpu0,hot,1970-01-01T00:00:00Z",
    "cpu0,-41,1970-01-01T00:00:00Z",
    "cpu0,50,2999-01-01T00:00:00Z",
    "cpu0,50,1970-01-01T00:00:00Z\rcpu0",
    "x".repeat(4097),
  )

  var logs = Logs.new()
  for size in 3..=good.size { _ = logs.see(good[..size]) }
  expect Log.lines.is_empty()

  for size in max(bad.size - 40, 0)..=bad.size { _ = logs.see(good + bad[..size]) }
  expect Log.lines.size == 1 and Log.lines[0].starts_with(`"a.csv": line 3: `)
  expect logs.see(good + bad + "\n" + line(51)) == [51] and Log.lines.size == 1
}

test "a line that's too long is skipped, and no part of it is taken for a reading" {
  var logs = Logs.new()
  reading = each("", "\u{feff}") + line(50).trim_end()
  longest = reading + " ".repeat(4096 - reading.size)
  expect logs.see(longest + "\n") == [50]
  expect logs.see(longest + each(" \n", " ".repeat(100_000) + line(51)) + line(52)) == [52]
  expect Log.lines == [`"a.csv": line 1: the line is too long (lines skipped: 1)`]
}

test "a log that's gone, or is a folder, has no readings" {
  var logs = Logs.new()
  io.make_folders("lab/folder.csv")
  logs.read_new(
    "lab",
    each("gone.csv", "folder.csv"),
    Clock.now(),
    (_, _) => panic("there's no reading"),
  )
}

type Temperature = Int where 10 <= it <= 99
type LineCount = Int where 0 <= it <= 300

// A line's position is taken modulo the number of lines.
type Edit =
  | append(LineCount)
  | overwrite(position: u16, Temperature)
  | replace(position: u16, Temperature, added: LineCount)
  | truncate(position: u16)

type Edits = List<Edit> where it.size <= 8

// Each line has a core of its own, which is named for its position.
fn log_of(temperatures: [Int]) -> Text {
  var text = ""
  for position, celsius in temperatures { text.add("{position},{celsius},1970-01-01T00:00:00Z\n") }
  text
}

fn overwrite_log(contents: Str) {
  file = io.open_to_write("lab/a.csv")
  file.write_at(0, contents)
  file.resize(contents.size)
}

test "however a log changes, what was last read of each line is what it says now" (edits: Edits) {
  var logs = Logs.new(), lines = List.filled(200, 50), seen = Map<Text, Int>()
  io.make_folders("lab")
  for change in [Edit.append(0)] + edits {
    _ = tasks.sleep(1s)
    match change {
      :append(added) => lines.grow_by(added, 50)
      :overwrite(position, celsius) => lines[position % lines.size] = celsius
      :replace(position, celsius, added) => {
        lines[position % lines.size] = celsius
        lines.grow_by(added, 50)
      }
      :truncate(position) => lines.truncate(position % lines.size + 1)
    }

    if change is :replace(_, _, _) {
      io.save("lab/a.csv", log_of(lines))
    } else {
      overwrite_log(log_of(lines))
    }

    logs.read_new(
      "lab",
      "a.csv",
      Clock.now(),
      (core, reading) => seen[core] = reading.celsius.to_int(:down),
    )
    for position, celsius in lines { expect seen.get("{position}") == celsius }
  }
}

test "a log whose size is set before it's written is read as it's filled in" {
  var logs = Logs.new(), seen = List<Int>()
  io.make_folders("lab")
  growth = each(0, 10_000)
  for written, text in ["", line(50), line(50) + line(51)] {
    overwrite_log(text + "\u{0}".repeat(10_000 + written * growth - text.size))
    logs.read_new(
      "lab",
      "a.csv",
      Clock.now(),
      (_, reading) => seen.push(reading.celsius.to_int(:down)),
    )
  }

  expect seen.has(50) and seen.last() == 51 and Log.lines.is_empty()
}

type ByteCount = Int where 1 <= it <= 6000

// What a logger can do to a log that it has mapped. It writes any number of bytes at once.
type MappedStep =
  | write(ByteCount)
  | write_after_gap(gap: ByteCount, ByteCount)  // The next step fills the gap.
  | grow(ByteCount)
  | start_over

type MappedSteps = List<MappedStep> where it.size <= 8

// The lines that a logger has to write, of which one is too long. No two runs have the same cores.
fn lines_of_run(run: Int) -> List<Text> {
  List.filled_by(400, position => {
    if position == 50 { "x".repeat(5000) } else { "{run}-{position},50,1970-01-01T00:00:00Z" }
  })
}

// Returns the cores of the readings that are found in the logs that are out of date.
fn Logs.survey(edit self) -> Set<Text> {
  var cores = Set<Text>()
  for name in @out_of_date("lab") {
    @read_new("lab", name, Clock.now(), (core, _) => { _ = cores.add(core) })
  }

  cores
}

test "however a mapped log is filled in, a survey finds each line that's whole" (
  steps: MappedSteps,
) {
  var logs = Logs.new(), seen = Set<Text>(), run = 0, written = 0, size = 9000
  io.make_folders("lab")
  io.save("lab/a.csv", "")
  for step in [MappedStep.start_over] + steps {
    var gap = (0, 0)
    match step {
      :write(count) => written += count
      :write_after_gap(skipped, count) => {
        if written + skipped + count < size { gap = (written, written + skipped) }
        written += skipped + count
      }
      :grow(count) => size += count
      :start_over => {
        run += 1
        written = 0
      }
    }

    lines = lines_of_run(run)
    var contents = lines.join("\n").into_bytes()
    written = min(written, min(size, contents.size))
    contents.truncate(written)
    contents.grow_to(size, 0)
    for at in gap.0..gap.1 { contents[at] = 0 }

    // This doesn't change its date.
    Fs.files["lab/a.csv"] = contents
    seen.add_all(logs.survey())

    var begins = 0
    for text in lines {
      ends = begins + text.size
      if text.cut(',') is (core, some(_)) and (ends < gap.0 or begins > gap.1 or gap == (0, 0)) {
        expect (core, seen.has(core)) == (core, ends <= written)
      }

      begins = ends + 1
    }
  }
}

// Gives the log these contents and then unused space, and leaves its date alone.
fn fill_mapped_log(contents: Str, size: Size) {
  Fs.files["lab/a.csv"] = contents.pad_end(size, '\u{0}').into_bytes()
}

test "a mapped log that has filled up is read again if its logger starts over" {
  var logs = Logs.new()
  _ = logs.see("")
  for contents in [line(50), line(50) + line(51), line(52)] {
    fill_mapped_log(contents, 2 * line(50).size)
    expect logs.survey().has("cpu0")
  }
}

test "a mapped log is only read from its unused space on, and only once that's written" {
  var logs = Logs.new(), seen = List<Int>()
  start = line(50) + "nonsense\n"
  _ = logs.see(start.pad_end(200_000, '\u{0}'))
  expect logs.out_of_date("lab").is_empty()

  fill_mapped_log(start + line(51), 200_000)
  expect logs.out_of_date("lab") == ["a.csv"]
  logs.read_new(
    "lab",
    "a.csv",
    Clock.now(),
    (_, reading) => seen.push(reading.celsius.to_int(:down)),
  )
  expect seen == [51] and Log.lines.size == 1 and logs.out_of_date("lab").is_empty()
}
