import random

const noon = Moment.from_seconds(1_799_323_200)  // 2027-01-07T12:00:00Z

test "the window has the latest readings, in whatever order they came" (
  arrivals: List<(u8, Celsius)>,
  small: u8,
) {
  capacity = Size(small % 12 + 1)
  var recent = Recent {}, by_second = Map<Int, Celsius>()
  for (byte, celsius) in arrivals {
    second = Int(byte % 16)
    before = copy recent.readings()
    has_changed = recent.add(Reading { celsius, time: noon + 1s * second }, capacity)
    expect has_changed == (recent.readings() != before)
    by_second[second] = max(celsius, by_second.get(second) else celsius)
  }

  seconds = by_second.keys().sorted()
  if seconds.is_empty() {
    expect recent.window(capacity, noon) is none
  } else {
    padded = List.filled(capacity, seconds[0]) + seconds
    expect recent.window(capacity, noon) == Window {
      temperatures: padded.last_items(capacity).map(second => by_second[second]),
      ends: noon + 1s * seconds[seconds.size - 1],
      is_padded: seconds.size < capacity,
    }
  }
}

type Second = Int where 0 <= it <= 5
type Capacity = Int where 1 <= it <= 4

fn kept_of(arrivals: [(Second, Celsius)], capacity: Capacity) -> List<Reading> {
  var recent = Recent {}
  for (second, celsius) in arrivals {
    _ = recent.add(Reading { celsius, time: noon + 1s * second }, capacity)
  }

  recent.readings()
}

test "neither the order of readings nor reading them again changes which ones count" (
  arrivals: List<(Second, Celsius)>,
  capacity: Capacity,
  seed: u64,
) {
  var shuffled = arrivals + arrivals, rng = random.new(seed)
  rng.shuffle(edit shuffled)
  expect kept_of(shuffled, capacity) == kept_of(arrivals, capacity)
}

test "a reading that's far ahead is in no window, even before its core has another" {
  var history = History.new()
  for (celsius, minute) in [(95, 0), (60, 5), (50, 6)] {
    reading = Reading { celsius: Celsius(celsius), time: noon + 1m * minute }
    _ = history.add("cpu0", reading, 3, noon + 1h)
  }

  expect history.window("cpu0", 2, noon)?.temperatures == [95, 60]
  expect history.window("cpu0", 2, noon - 6m) is none
}
