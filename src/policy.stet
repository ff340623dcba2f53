// The lab's choices: the frequency ladder, and the temperatures at which each core moves on it.
import json { Json }
import settings
import ./sensor { Celsius, Core, Degrees }

pub type Mhz = Int where it > 0

// The steps, slowest first.
pub type Ladder = List<Mhz>
  where it.size >= 2, "needs at least two steps",
    is_rising(it), "must go from the slowest step to the fastest, with no repeats"

fn is_rising(steps: [Mhz]) -> Bool {
  every high in 0..steps.size {
    every low in 0..high { steps[low] < steps[high] }
  }
}

pub data Limits { release: Celsius, throttle: Celsius }
  where release < throttle, "the release limit must be below the throttle limit",
    release > sensor.coldest, "the release limit must be above the sensor's lowest reading"

pub type BandWidth = Degrees where 0 < it <= sensor.hottest - sensor.coldest

pub data Policy {
  ladder_mhz: Ladder,
  // Above its throttle limit, a core goes down another step for each this many degrees.
  band_width: BandWidth,
  limits: Limits,
  // The cores that have limits of their own.
  cores: Map<Core, Limits> = Map(),
  // The cores that have a lowest frequency of their own.
  floors: Map<Core, Mhz> = Map(),
} where every _, floor in floors { can_be_floor(floor, ladder_mhz) }

fn can_be_floor(mhz: Mhz, ladder: Ladder) -> Bool {
  ladder.has(mhz) and mhz < ladder[ladder.size - 1]
}

// A policy as its file has it. A floor can be any number here, since the JSON reader's errors
// wouldn't name its core.
data Draft {
  ladder_mhz: Ladder,
  band_width: BandWidth,
  limits: Limits,
  cores: Map<Core, Limits> = Map(),
  floors: Map<Core, json.Number> = Map(),
}

Draft is Json

pub data BadFloor { core: Core }

pub BadFloor is Shown {
  fn text(self) -> LogLine {
    "the floor of {@core} must be a step of the ladder other than the top one"
  }
}

pub fn Policy.read(file: Path) -> Policy {
  claim before settings.json_file<Draft>(path, _) { identical(path, file) }
  claim if succeeds {
    last settings.json_file<Draft> returned draft
      and result.ladder_mhz == draft.ladder_mhz
      and result.band_width == draft.band_width
      and result.limits == draft.limits
      and identical(result.cores, draft.cores)
      and result.has_floors(draft.floors)
  }

  settings.json_file<Draft>(file).to_policy()
}

// No floor is lost, changed or made up.
spec fn Policy.has_floors(self, written: Map<Core, json.Number>) -> Bool {
  every core: Core {
    @floors.has(core) == written.has(core)
      and if @floors.has(core) {
        written[core].compare(json.Number.from_int(@floors[core])) == 0
      }
  }
}

fn Draft.to_policy(self) -> Policy {
  var floors = Map<Core, Mhz>()
  for core, number in @floors {
    floors[core] = @ladder_mhz.first_where(step => {
      number.compare(json.Number.from_int(step)) == 0 and can_be_floor(step, @ladder_mhz)
    }) else fail BadFloor { core }
  }

  Policy {
    ladder_mhz: @ladder_mhz,
    band_width: @band_width,
    limits: @limits,
    cores: @cores,
    floors,
  }
}

pub fn Policy.limits_for(self, core: Core) -> Limits {
  claim result == if @cores.has(core) { @cores[core] } else { @limits }

  @cores.get(core) else @limits
}

// A core with no floor of its own can go down to the slowest step.
pub fn Policy.floor_for(self, core: Core) -> Mhz {
  claim result == if @floors.has(core) { @floors[core] } else { @slowest() }
  claim @ladder_mhz.has(result) and result < @fastest()

  @floors.get(core) else @slowest()
}

// Whether there's no step to hold a core on from this frequency, since each would either raise it
// or take it further below its floor. That takes a change of ladder.
pub fn Policy.strands(self, core: Core, mhz: Mhz) -> Bool {
  claim result
    == (mhz < @slowest()
      or (@floors.get(core) is some(floor) and mhz < floor and not @ladder_mhz.has(mhz)))

  mhz < @floor_for(core) and not @ladder_mhz.has(mhz)
}

// The step to hold a core on, if it's running at `mhz` and may not speed up.
pub fn Policy.held_step(self, core: Core, mhz: Mhz) -> Mhz? {
  if @strands(core, mhz) { return none }
  @ladder_mhz.last_where(step => step <= mhz)
}

pub fn Policy.slowest(self) -> Mhz {
  claim @ladder_mhz.has(result) and every step in @ladder_mhz { result <= step }

  @ladder_mhz[0]
}

pub fn Policy.fastest(self) -> Mhz {
  claim @ladder_mhz.has(result) and every step in @ladder_mhz { step <= result }

  @ladder_mhz[@ladder_mhz.size - 1]
}
