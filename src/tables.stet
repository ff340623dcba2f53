// The folder of throttle tables. A core's file is the only record of its previous table, so a
// restart or a save that only seemed to fail can't make the daemon forget that it was throttled.
import io
import json { Json }
import ./policy { Mhz, Policy }
import ./sensor { Celsius, Core }
import ./throttle { Table }

pub data Saved { latest_reading: Moment, table: Table }

Saved is Json { is_saved = true }

pub type Previous = missing | damaged | saved(Saved)

fn path_of(folder: Path, core: Core) -> Path { "{folder}/{core}.json" }

pub fn load(folder: Path, core: Core) -> Previous {
  contents = io.read(path_of(folder, core)) catch io.Error { reason: :missing, .. } {
    return :missing
  }

  :saved(json.decode<Saved>(contents) catch _ { return :damaged })
}

fn save(folder: Path, core: Core, saved: Saved) {
  io.save(path_of(folder, core), "{json.pretty(json.encode(saved))}\n")
}

// A core with no table hasn't been throttled. One whose table is damaged may have been on any step.
fn Previous.mhz(self, policy: Policy) -> Mhz {
  match self {
    :missing => policy.fastest()
    :damaged => policy.slowest()
    :saved(saved) => saved.table.mhz
  }
}

// Saves the core's next table, given a forecast from its readings up to `latest_reading`.
pub fn update(folder: Path, policy: Policy, core: Core, forecast: Celsius, latest_reading: Moment) {
  claim never uses files except [files.read, save]
  claim before save(place, name, next) {
    identical(place, folder)
      and name == core
      and next.table.forecast == forecast
      and next.table.limits == policy.limits_for(core)
      and every band in next.table.bands { policy.ladder_mhz.has(band.mhz) }
  }

  // A core is only saved at a higher frequency than its file had if it's below its release limit.
  claim before save(_, _, next) {
    last load(folder, core) returned previous
      and if previous is :saved(was) {
        next.table.mhz <= was.table.mhz or next.table.forecast < next.table.limits.release
      }
  }

  previous = load(folder, core)
  if previous is :damaged {
    Log.line("{core}: its table is damaged, so it's being replaced")
  }

  // Old logs are read again after a restart, and their cool readings mustn't release a hot core.
  if previous is :saved(was) and latest_reading < was.latest_reading {
    return Log.line("{core}: keeping its table, which comes from later readings")
  }

  previous_mhz = previous.mhz(policy)
  table = throttle.next_table(policy, policy.limits_for(core), previous_mhz, forecast)
    else return Log.line(
      "{core}: keeping its table, since every step is above its {previous_mhz} MHz"
    )

  next = Saved { latest_reading, table }
  if previous == :saved(next) { return }
  save(folder, core, next)
  if previous is not :saved(_) or table.mhz != previous_mhz {
    Log.line("{core}: {table.mhz} MHz for a forecast of {forecast} C")
  }
}
