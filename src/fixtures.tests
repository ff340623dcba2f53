// The policies that the modules' own tests share.
import ./policy { Limits, Mhz, Policy }

pub const lab = Policy {
  ladder_mhz: [1200, 1800, 2400, 3000],
  band_width: 5,
  limits: Limits { release: 75, throttle: 85 },
}

// The lab's policy, with this floor for cpu0.
pub fn with_floor(floor: Mhz) -> Policy {
  Policy { ..lab, floors: Map.of_pairs([("cpu0", floor)]) }
}
