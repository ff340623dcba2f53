// What the generated scenes draw from: two cores, their floors, temperatures and times.
import ./lab { write_policy }

// One core has the policy's common limits, and the other has its own.
pub table Chip | core: Str    | release: Int | throttle: F64 {
  common       | "cpu0"       | 75           | 85.0
  special      | "node9-cpu0" | 60           | 70.5
}

pub const special_limits = `"node9-cpu0": {"release": 60, "throttle": 70.5}`

pub table Floor | mhz: Int? {
  no_floor      | none
  slowest       | 1200
  slow          | 1800
  fast          | 2400
}

// One for each chip.
pub type Floors = [Floor; 2]

pub fn write_chip_policy(floors: Floors) {
  entries = Chip.all.filter_map(chip => floors[Int(chip)].mhz.map(mhz => "\"{chip.core}\": {mhz}"))
  write_policy(cores: special_limits, floors: entries.join(", "))
}

pub type Temperature = Int where 55 <= it <= 105

pub type Minutes = Int where -12 <= it <= 12
