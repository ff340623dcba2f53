// The lab's choices: the frequency ladder, and the temperatures at which each core moves on it.
import json { Json }
import ./sensor { Celsius, Core, Degrees }

pub type Mhz = Int where it > 0

// The steps, slowest first.
pub type Ladder = List<Mhz>
  where it.size >= 2, "needs at least two steps",
    is_rising(it), "must go from the slowest step to the fastest, with no repeats"

fn is_rising(steps: [Mhz]) -> Bool {
  every high in 0..steps.size {
    every low in 0..high { steps[low] < steps[high] }
  }
}

pub data Limits { release: Celsius, throttle: Celsius }
  where release < throttle, "the release limit must be below the throttle limit",
    release > sensor.coldest, "the release limit must be above the sensor's lowest reading"

pub type BandWidth = Degrees where 0 < it <= sensor.hottest - sensor.coldest

pub data Policy {
  ladder_mhz: Ladder,
  // Above its throttle limit, a core goes down another step for each this many degrees.
  band_width: BandWidth,
  limits: Limits,
  // The cores that have limits of their own.
  cores: Map<Core, Limits> = Map(),
}

pub Policy is Json

pub fn Policy.limits_for(self, core: Core) -> Limits {
  claim result == if @cores.has(core) { @cores[core] } else { @limits }

  @cores.get(core) else @limits
}

pub fn Policy.slowest(self) -> Mhz {
  claim @ladder_mhz.has(result) and every step in @ladder_mhz { result <= step }

  @ladder_mhz[0]
}

pub fn Policy.fastest(self) -> Mhz {
  claim @ladder_mhz.has(result) and every step in @ladder_mhz { step <= result }

  @ladder_mhz[@ladder_mhz.size - 1]
}
