import random

const noon = Moment.from_seconds(1_799_323_200)  // 2027-01-07T12:00:00Z

test "a line has a core, a temperature and a time" {
  line = each("cpu0,71.5,2027-01-07T12:00:00Z", " cpu0 , 71.499 , 2027-01-07T13:00:00+01:00\r")
  (core, reading) = parse(line, noon) else panic("it's a reading")
  expect core == "cpu0" and reading == Reading { celsius: 71.5, time: noon }
  expect parse(each("", "  ", "core,celsius,time"), noon) is none
}

test "a bad line says what's wrong" {
  expect parse("cpu0,71.5", noon) fails :wrong_fields
  expect parse("../cpu0,71.5,2027-01-07T12:00:00Z", noon) fails :bad_core
  expect parse(
    "cpu0,{each("nan", "inf", "125.1", "-41", "")},2027-01-07T12:00:00Z",
    noon,
  ) fails :bad_temperature
  expect parse("cpu0,71.5,noon", noon) fails :bad_time
  expect parse("cpu0,71.5,2027-01-07T12:05:01Z", noon) fails :in_the_future
  expect parse("cpu0,71.5,2027-01-07T12:05:00Z", noon) is not none
}

test "a line that's cut short is never a reading" {
  line = each("cpu12,85.5,2027-01-07T11:00:00.25Z", "cpu12,85.5,2027-01-07T11:00:00+01:30")
  for size in 1..line.size { expect parse(line[..size], noon) fails _ }
}

test "the window has the latest readings, in whatever order they came" (
  arrivals: List<(u8, Celsius)>,
  small: u8,
) {
  capacity = Size(small % 12 + 1)
  var recent = Recent {}, by_second = Map<Int, Celsius>()
  for (byte, celsius) in arrivals {
    second = Int(byte % 16)
    before = copy recent.readings()
    has_changed = recent.add(Reading { celsius, time: noon + 1s * second }, capacity)
    expect has_changed == (recent.readings() != before)
    by_second[second] = max(celsius, by_second.get(second) else celsius)
  }

  seconds = by_second.keys().sorted()
  if seconds.is_empty() {
    expect recent.window(capacity, noon) is none
  } else {
    padded = List.filled(capacity, seconds[0]) + seconds
    expect recent.window(capacity, noon) == Window {
      temperatures: padded.last_items(capacity).map(second => by_second[second]),
      ends: noon + 1s * seconds[seconds.size - 1],
      is_padded: seconds.size < capacity,
    }
  }
}

type Second = Int where 0 <= it <= 5
type Capacity = Int where 1 <= it <= 4

fn kept_of(arrivals: [(Second, Celsius)], capacity: Capacity) -> List<Reading> {
  var recent = Recent {}
  for (second, celsius) in arrivals {
    _ = recent.add(Reading { celsius, time: noon + 1s * second }, capacity)
  }

  recent.readings()
}

test "neither the order of readings nor reading them again changes which ones count" (
  arrivals: List<(Second, Celsius)>,
  capacity: Capacity,
  seed: u64,
) {
  var shuffled = arrivals + arrivals, rng = random.new(seed)
  rng.shuffle(edit shuffled)
  expect kept_of(shuffled, capacity) == kept_of(arrivals, capacity)
}

test "a reading that's far ahead is in no window, even before its core has another" {
  var history = History.new()
  for (celsius, minute) in [(95, 0), (60, 5), (50, 6)] {
    reading = Reading { celsius: Celsius(celsius), time: noon + 1m * minute }
    _ = history.add("cpu0", reading, 3, noon + 1h)
  }

  expect history.by_core["cpu0"].window(2, noon)?.temperatures == [95, 60]
  expect history.by_core["cpu0"].window(2, noon - 6m) is none
}
