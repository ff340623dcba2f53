// The folder of throttle tables. A core's file is the only record of its previous table, so a
// restart or a save that only seemed to fail can't make the daemon forget that it was throttled.
import io
import json { Json }
import ./clocks
import ./history { Window }
import ./policy { Mhz, Policy }
import ./sensor { Celsius, Core }
import ./throttle { Table }

pub data Saved { latest_reading: Moment, table: Table }

Saved is Json { is_saved = true }

// Whether the table comes from readings that are later than this. A date that's far ahead says
// nothing about that.
pub fn Saved.is_later_than(self, moment: Moment, now: Moment) -> Bool {
  claim result == (moment < @latest_reading <= now + 5m)

  moment < @latest_reading and not clocks.is_far_ahead(@latest_reading, now)
}

// What a core's file held when it was read, which its next table follows from.
pub type Previous = missing | damaged | saved(Saved)

fn path_of(folder: Path, core: Core) -> Path { "{folder}/{core}.json" }

// The cores that have an entry in the folder, whether or not it's a file.
fn cores_in(folder: Path) -> List<Core> {
  io.list_names(folder).filter_map(name => Core.of(try name.strip_suffix(".json")))
}

// Whether a file with these contents has this table.
spec fn holds(contents: [u8], saved: Saved) -> Bool {
  is_utf8(contents) and json.means(contents, saved)
}

pub fn load(folder: Path, core: Core) -> Previous {
  // A table is only taken to be missing if its file is, and not if that can't be read or decoded.
  claim before io.read(path, _) { identical(path, path_of(folder, core)) }
  claim if succeeds and result is :missing { io.read failed io.Error { reason: :missing, .. } }
  claim if fails { io.read failed _ }

  // Whatever `save` wrote is read back as it was, and no table is made up.
  claim every io.read(_, _) returned contents {
    every was: Saved {
      if succeeds and holds(contents, was) { result == :saved(was) }
    }
  }

  claim if succeeds and result is :saved(saved) {
    last io.read returned contents and json.decode<Saved>(contents) returns found and found == saved
  }

  contents = io.read(path_of(folder, core)) catch io.Error { reason: :missing, .. } {
    return :missing
  }

  :saved(json.decode<Saved>(contents) catch _ { return :damaged })
}

// What a walk of the folder finds under a core's name.
pub type Found = missing | not_a_file | unreadable | damaged | saved(Saved)

// This opens nothing but a file, since reading a named pipe could block forever. It fails as `load`
// does, and leaves any disk error to that.
fn find(folder: Path, core: Core) -> Found {
  stat = io.stat(path_of(folder, core)) catch _ { none }
  if stat is some(entry) and entry.kind is not :file { return :not_a_file }
  match load(folder, core) {
    :missing => :missing
    :damaged => :damaged
    :saved(saved) => :saved(saved)
  }
}

// Returns what's there for each core whose name begins with the prefix, for a check. That includes
// a named pipe or a folder, since it leaves its core without a table. A missing folder is empty.
pub fn load_all(folder: Path, prefix: Str) -> Map<Core, Found> {
  var all = Map<Core, Found>()
  cores = cores_in(folder) catch io.Error { reason: :missing, .. } { return all }
  for core in cores {
    if not core.starts_with(prefix) { continue }
    found = find(folder, core) catch e {
      Log.line("{core}: its table can't be read: {e}")
      Found.unreadable
    }

    if found is not :missing { all[core] = found }
  }

  all
}

fn save(folder: Path, core: Core, saved: Saved) {
  claim before io.save(path, _, _) { identical(path, path_of(folder, core)) }
  claim before io.save(_, contents, _) { holds(contents, saved) }
  claim if succeeds { io.save returned _ } else { io.save failed _ }

  io.save(path_of(folder, core), "{json.pretty(json.encode(saved))}\n")
}

// A core with no table hasn't been throttled. One whose table is damaged may have been on any step,
// so it counts as being on the lowest that it may be given.
fn Previous.mhz(self, policy: Policy, core: Core) -> Mhz {
  claim if self is :missing { result == policy.fastest() }
  claim if self is :saved(was) { result == was.table.mhz }

  match self {
    :missing => policy.fastest()
    :damaged => policy.floor_for(core)
    :saved(saved) => saved.table.mhz
  }
}

// Saves the core's next table, given a forecast from this window of its readings.
pub fn update(
  folder: Path,
  policy: Policy,
  core: Core,
  forecast: Celsius,
  window: Window,
  now: Moment,
) {
  claim never uses files except [files.read, save]
  claim before save(place, name, next) {
    identical(place, folder)
      and name == core
      and next.table.forecast == forecast
      and next.table.limits == policy.limits_for(core)
      and every band in next.table.bands { policy.ladder_mhz.has(band.mhz) }
  }

  // What's saved is the next table after the one in the file, so next_table's claims are true of
  // it.
  claim before save(_, _, next) {
    last load(folder, core) returned previous
      and throttle.next_table(policy, core, previous.mhz(policy, core), forecast) == next.table
  }

  // A core is only saved at a higher frequency than its file had if a full window puts it below its
  // release limit. A damaged file may have had any step, so until then the core gets its floor,
  // or the slowest step if it has none.
  claim before save(_, _, next) {
    last load(folder, core) returned previous
      and ((next.table.forecast < next.table.limits.release and not window.is_padded)
        or match previous {
          :missing => true
          :damaged => next.table.mhz == policy.floor_for(core)
          :saved(was) => next.table.mhz <= was.table.mhz
        })
  }

  // A core is only saved below its floor if its file shows that it was there already, and then it's
  // slowed no further.
  claim before save(_, _, next) {
    last load(folder, core) returned previous
      and if policy.floors.get(core) is some(floor) and not next.table.is_at_least(floor) {
        previous is :saved(was) and was.table.mhz < floor and next.table.is_at_least(was.table.mhz)
      }
  }

  // A hot core is never saved at full speed, and a cool one always is.
  claim before save(_, _, next) {
    policy.ladder_mhz.has(next.table.mhz)
      and (forecast < next.table.limits.throttle or next.table.mhz < policy.fastest())
      and (forecast >= next.table.limits.release or next.table.mhz == policy.fastest())
  }

  // A table is never replaced by one from older readings, unless its date is far ahead.
  claim before save(_, _, next) {
    next.latest_reading == window.ends
      and last load(folder, core) returned previous
      and if previous is :saved(was) {
        was.latest_reading <= window.ends or was.latest_reading > now + 5m
      }
  }

  // No forecast is dropped. The file is only left alone if a padded window would raise the core, or
  // the file already has this very table from these readings, comes from later readings that
  // aren't far ahead, or holds the core where it's stranded.
  claim if succeeds {
    save returned _
      or (last load(folder, core) returned previous
        and window.is_padded
        and forecast < policy.limits_for(core).release
        and previous.mhz(policy, core) < policy.fastest())
      or (last load(folder, core) returned previous
        and previous is :saved(was)
        and ((was.latest_reading == window.ends
            and throttle.next_table(policy, core, was.table.mhz, forecast) == was.table)
          or window.ends < was.latest_reading <= now + 5m
          or (policy.strands(core, was.table.mhz) and forecast >= policy.limits_for(core).release)))
  }

  claim if fails { load failed _ or save failed _ }

  previous = load(folder, core)

  // Old logs are read again after a restart, and their cool readings mustn't release a hot core.
  if previous is :saved(was) and was.is_later_than(window.ends, now) {
    return Log.line("{core}: keeping its table, which comes from later readings")
  }

  previous_mhz = previous.mhz(policy, core)
  table = throttle.next_table(policy, core, previous_mhz, forecast)
    else return Stranded(policy, core, previous_mhz).log_kept_table()

  if window.is_padded and table.mhz > previous_mhz {
    return Log.line("{core}: keeping its table, since it has too few readings to be raised")
  }

  next = Saved { latest_reading: window.ends, table }
  if previous == :saved(next) { return }
  if previous is :damaged {
    Log.line("{core}: its table is damaged, so it's being replaced")
  }

  save(folder, core, next)
  if previous is not :saved(_) or table.mhz != previous_mhz {
    Log.line("{core}: {table.mhz} MHz for a forecast of {forecast} C")
  }
}

// A core that the policy has no step to hold on. That stops the daemon if it's found at the start.
// If it's only found later, the core keeps its table.
pub data Stranded { core: Core, mhz: Mhz, reason: StrandedReason }

pub type StrandedReason = below_ladder | below_floor

fn Stranded.new(policy: Policy, core: Core, mhz: Mhz) -> Stranded {
  Stranded { core, mhz, reason: if mhz < policy.slowest() { :below_ladder } else { :below_floor } }
}

pub Stranded is Shown {
  fn text(self) -> LogLine {
    place: LogLine = match @reason {
      :below_ladder => "below the ladder's slowest step"
      :below_floor => "below its floor and off the ladder"
    }

    "{@core} is saved at {@mhz} MHz, {place}: put that step back, or remove its table"
  }
}

fn Stranded.log_kept_table(self) {
  since: LogLine = match @reason {
    :below_ladder => "every step is above its {@mhz} MHz"
    :below_floor => "its {@mhz} MHz is below its floor and off the ladder"
  }

  Log.line("{@core}: keeping its table, since {since}")
}

// Returns the cores whose tables are off the ladder, or may be since they can't be read. Unlike
// `load_all`, it passes over a named pipe or a folder. Neither holds a table, and the daemon would
// open it to move one, which for a pipe could block forever.
pub fn check_ladder(folder: Path, policy: Policy) -> Set<Core> {
  // It fails for a core that's stranded, and passes over no other table that's off the ladder.
  claim if fails Stranded(found) {
    last load(folder, found.core) returned previous
      and previous is :saved(was)
      and policy.strands(found.core, was.table.mhz)
  }

  claim every load(_, core) returned previous {
    if succeeds and previous is :saved(was) {
      not policy.strands(core, was.table.mhz)
        and (was.table.is_on_ladder(policy) or result.has(core))
    }
  }

  var cores = Set<Core>()
  for core in cores_in(folder) {
    found = find(folder, core) catch _ {
      cores.add(core)
      continue
    }

    :saved(was) = found else continue
    mhz = was.table.mhz
    if policy.strands(core, mhz) { fail Stranded(policy, core, mhz) }
    if not was.table.is_on_ladder(policy) { cores.add(core) }
  }

  cores
}

pub fn move_to_ladder(folder: Path, policy: Policy, core: Core) {
  claim never uses files except [files.read, save]

  // Only a table that's off the ladder is replaced, and moved_to's claims are true of the new one.
  claim before save(place, name, next) {
    identical(place, folder)
      and name == core
      and last load(folder, core) returned previous
      and previous is :saved(was)
      and not was.table.is_on_ladder(policy)
      and was.table.moved_to(policy, core) == next.table
      and next.latest_reading == was.latest_reading
  }

  // No table is left off the ladder, unless its core is stranded.
  claim if succeeds {
    save returned _
      or (last load(folder, core) returned previous
        and if previous is :saved(was) {
          was.table.is_on_ladder(policy) or policy.strands(core, was.table.mhz)
        })
  }

  claim if fails { load failed _ or save failed _ }

  :saved(was) = load(folder, core) else return
  if was.table.is_on_ladder(policy) { return }
  table = was.table.moved_to(policy, core)
    else return Stranded(policy, core, was.table.mhz).log_kept_table()
  save(folder, core, Saved { ..was, table })
  Log.line("{core}: {table.mhz} MHz on the new ladder")
}
