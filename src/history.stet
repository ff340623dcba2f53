// Keeps each core's latest readings, and makes the windows that forecasts come from.
import ./clocks
import ./readings { Reading }
import ./sensor { Celsius, Core }

// One core's latest readings, oldest first. Logs can land in any order, and more than once.
pub type Recent {
  stored: List<Reading> = [],
  // How many at the front no longer count. They're removed in batches, since removing one takes as
  // long as the window is.
  dropped: Size = 0,
}
  claim @dropped <= @stored.size
  claim every later in @dropped..@stored.size {
    every earlier in @dropped..later { @stored[earlier].time < @stored[later].time }
  }

pub fn Recent.readings(self) -> [Reading] { @stored[@dropped..] }

// Whether the reading or a hotter one with its time is kept, or else it's too old for a window of
// this size.
spec fn Recent.accounts_for(self, reading: Reading, size: Size) -> Bool {
  (any kept in @readings() {
    kept.time == reading.time and kept.celsius >= reading.celsius
  })
    or (@readings().size >= size and every i in @readings().size - size..@readings().size {
      reading.time < @readings()[i].time
    })
}

fn Recent.new() -> Recent { Recent {} }

// Leaves out the readings that are far ahead, as they can be once the clock has been put right.
fn Recent.credible(self, now: Moment) -> [Reading] {
  claim result.size <= @readings().size and result == @readings()[..result.size]
  claim every i in 0..@readings().size {
    (i >= result.size) == clocks.is_far_ahead(@readings()[i].time, now)
  }

  if not clocks.is_far_ahead(@readings().last()?.time else now, now) { return @readings() }
  @readings()[..@readings().partition_point(kept => not clocks.is_far_ahead(kept.time, now))]
}

// Returns whether there were any.
fn Recent.forget_far_ahead(edit self, now: Moment) -> Bool {
  claim @readings() == (old self).credible(now)
  claim result == (@readings().size < (old self).readings().size)

  size = @readings().size
  @stored.truncate(@dropped + @credible(now).size)
  @readings().size < size
}

// Most readings belong at the end or near it, so a long window seldom has to be searched.
fn Recent.count_before(self, moment: Moment) -> Size {
  claim result <= @readings().size
  claim every i in 0..@readings().size { (i < result) == (@readings()[i].time < moment) }

  all = @readings()
  near_end = max(all.size - 4, 0)
  from = if near_end > 0 and all[near_end - 1].time < moment { near_end } else { 0 }
  from + all[from..].partition_point(kept => kept.time < moment)
}

// Keeps at most `capacity` readings, and returns whether they changed. Of two with the same time,
// the hotter is kept.
fn Recent.add(edit self, reading: Reading, capacity: Size) -> Bool {
  claim result == (@readings() != (old self).readings())
  claim @readings().size <= max(capacity, (old self).readings().size)
  claim @dropped <= max(capacity, old @dropped)

  // No reading is made up, and none is dropped except for a hotter one or a full window of later
  // ones.
  claim every kept in @readings() { kept == reading or (old self).readings().has(kept) }
  claim @accounts_for(reading, capacity)
  claim every had in (old self).readings() { @accounts_for(had, capacity) }

  at = @dropped + @count_before(reading.time)
  if @stored.get(at)?.time == reading.time {
    if reading.celsius <= @stored[at].celsius { return false }
    @stored[at] = reading
    return true
  }

  if @stored.size - at >= capacity { return false }
  @stored.insert(at, reading)
  @dropped = max(@dropped, @stored.size - capacity)
  if @dropped >= capacity {
    @stored.remove_range(0, @dropped)
    @dropped = 0
  }

  true
}

pub data Window { temperatures: List<Celsius>, ends: Moment, is_padded: Bool }

// Returns the latest `size` credible readings. If there are too few, it's padded with the oldest.
pub fn Recent.window(self, size: Size, now: Moment) -> Window? {
  spec usable = @credible(now)
  claim (result is not none) == (size > 0 and usable.size > 0)
  claim if result is some(window) {
    window.ends == usable[usable.size - 1].time
      and window.is_padded == (usable.size < size)
      and window.temperatures.size == size
      and every i in 0..size {
        window.temperatures[i] == usable[max(usable.size - size + i, 0)].celsius
      }
  }

  latest = @credible(now).last_items(size)
  padding = List.filled(size - latest.size, (try latest.first()).celsius)
  Window {
    temperatures: padding + latest.map(reading => reading.celsius),
    ends: latest[latest.size - 1].time,
    is_padded: latest.size < size,
  }
}

// Every core's latest readings. Only `add` can change them. `by_core` is public for other modules'
// claims, and their code goes through the methods.
pub type History { pub readonly by_core: Map<Core, Recent> = Map() }

pub fn History.new() -> History { History {} }

// The cores that have had a reading.
pub fn History.cores(self) -> List<Core> {
  claim every core: Core { result.has(core) == @by_core.has(core) }

  @by_core.keys()
}

pub fn History.latest(self, core: Core) -> Reading? { @by_core.get(core)?.readings().last() }

pub fn History.window(self, core: Core, size: Size, now: Moment) -> Window? {
  @by_core.get(core)?.window(size, now)
}

spec fn History.readings_of(self, core: Core) -> [Reading] {
  if @by_core.get(core) is some(recent) { recent.readings() } else { [] }
}

// Forgets the core's readings that are far ahead, and then adds this one as `Recent.add` does.
// Returns whether the core's readings changed.
pub fn History.add(edit self, core: Core, reading: Reading, capacity: Size, now: Moment) -> Bool {
  require not clocks.is_far_ahead(reading.time, now)
  spec before = (old self).readings_of(core)
  claim result == (@readings_of(core) != before)

  // The reading goes to its own core, and to no other.
  claim @by_core.get(core) is some(recent)
    and recent.accounts_for(reading, capacity)
    and every had in before {
      clocks.is_far_ahead(had.time, now) or recent.accounts_for(had, capacity)
    }

  claim every kept in @readings_of(core) { kept == reading or before.has(kept) }
  claim every kept in @readings_of(core) { not clocks.is_far_ahead(kept.time, now) }
  claim every other: Core {
    other == core or @by_core.get(other) == (old @by_core).get(other)
  }

  edit recent = @by_core.get_or_insert(core, Recent.new())
  has_forgotten = recent.forget_far_ahead(now)
  recent.add(reading, capacity) or has_forgotten
}
