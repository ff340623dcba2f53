// Throttle tables, and how a forecast leads from one to the next.
import json { Json }
import ./policy { Limits, Mhz, Policy }
import ./sensor { Celsius, Core }

// A band begins at `from`, and ends just below the next one.
pub data Band { from: Celsius, mhz: Mhz }

pub type Table {
  pub readonly forecast: Celsius,
  // The core's frequency, which is that of the band that the forecast is in.
  pub readonly mhz: Mhz,
  pub readonly limits: Limits,
  pub readonly bands: List<Band>,
}
  claim are_in_order(@bands)
  claim @mhz == mhz_at(@bands, @forecast)

pub Table is Json

// The bands cover the sensor's whole range, and a hotter one never has a higher step.
fn are_in_order(bands: [Band]) -> Bool {
  bands.size > 0 and bands[0].from == sensor.coldest and every hot in 0..bands.size {
    every cool in 0..hot {
      bands[cool].from < bands[hot].from and bands[cool].mhz >= bands[hot].mhz
    }
  }
}

fn band_index(bands: [Band], forecast: Celsius) -> Size {
  require are_in_order(bands)
  claim result < bands.size and bands[result].from <= forecast
  claim every later in result + 1..bands.size { forecast < bands[later].from }

  bands.find_last_where(band => band.from <= forecast) else panic("the bands cover the range")
}

fn mhz_at(bands: [Band], forecast: Celsius) -> Mhz {
  require are_in_order(bands)

  bands[band_index(bands, forecast)].mhz
}

pub proof fn hotter_is_never_faster(table: Table, cooler: Celsius, hotter: Celsius) {
  require cooler <= hotter
  claim mhz_at(table.bands, hotter) <= mhz_at(table.bands, cooler)
}

// The most that a forecast at or above the throttle limit allows: one step below the top, and
// another for each whole band that it's past that limit, but always at least the core's floor.
pub spec fn hot_step(policy: Policy, core: Core, forecast: Celsius) -> Mhz {
  require forecast >= policy.limits_for(core).throttle

  bands_past = (forecast.units - policy.limits_for(core).throttle.units) / policy.band_width.units
  max(policy.ladder_mhz[max(policy.ladder_mhz.size - 2 - bands_past, 0)], policy.floor_for(core))
}

// Below the release limit a core gets full speed. From there up it gets at most `ceiling`, and from
// the throttle limit up each band is another step below full speed, down to its floor. The ceiling
// comes before the floor, so that a new floor can't raise a core that hasn't been released.
fn bands_under(policy: Policy, core: Core, ceiling: Mhz) -> List<Band> {
  require policy.ladder_mhz.has(ceiling)
  spec own = policy.limits_for(core)
  claim are_in_order(result)
  claim every band in result { policy.ladder_mhz.has(band.mhz) }
  claim every band in result { band.mhz >= min(ceiling, policy.floor_for(core)) }
  claim result.size >= 3 and result[1] == Band { from: own.release, mhz: ceiling }
  claim result[2].from == own.throttle and result[2].mhz < policy.fastest()
  claim every forecast: Celsius {
    if forecast >= own.throttle {
      mhz_at(result, forecast) == min(ceiling, hot_step(policy, core, forecast))
    }
  }

  limits = policy.limits_for(core)
  floor = policy.floor_for(core)
  var bands: List<Band> = [
    Band { from: sensor.coldest, mhz: policy.fastest() },
    Band { from: limits.release, mhz: ceiling },
  ]
  var from = limits.throttle
  for step in reverse 0..policy.ladder_mhz.size - 1 {
    invariant bands[bands.size - 1].from < from
    invariant bands[bands.size - 1].mhz >= min(ceiling, max(policy.ladder_mhz[step], floor))
    invariant bands.size == policy.ladder_mhz.size + 1 - step
    invariant from.units == limits.throttle.units + (bands.size - 2) * policy.band_width.units
    invariant every i in 2..bands.size {
      bands[i].from.units == limits.throttle.units + (i - 2) * policy.band_width.units
        and bands[i].mhz == min(ceiling, max(policy.ladder_mhz[policy.ladder_mhz.size - i], floor))
    }

    bands.push(Band { from, mhz: min(ceiling, max(policy.ladder_mhz[step], floor)) })
    from = Celsius.of(from + policy.band_width) else break
  }

  bands
}

// The step that this forecast sends a full-speed core to.
pub fn allowed_step(policy: Policy, core: Core, forecast: Celsius) -> Mhz {
  claim result
    == if forecast < policy.limits_for(core).throttle {
      policy.fastest()
    } else {
      hot_step(policy, core, forecast)
    }

  mhz_at(bands_under(policy, core, policy.fastest()), forecast)
}

// Returns the table for a core that's running at `previous`. Returns none if the core may not speed
// up and is stranded there.
pub fn next_table(policy: Policy, core: Core, previous: Mhz, forecast: Celsius) -> Table? {
  spec limits = policy.limits_for(core)
  claim (result is none) == (forecast >= limits.release and policy.strands(core, previous))
  claim if result is some(table) { table.forecast == forecast and table.limits == limits }

  // Every frequency is a step of the ladder.
  claim if result is some(table) {
    policy.ladder_mhz.has(table.mhz)
      and every band in table.bands { policy.ladder_mhz.has(band.mhz) }
  }

  // A core only speeds up once its forecast is below the release limit.
  claim if result is some(table) and forecast >= limits.release { table.mhz <= previous }

  // Whoever reads the bands can't raise it either, until a forecast is below the release limit.
  claim if result is some(table) {
    every later: Celsius {
      if later >= limits.release { mhz_at(table.bands, later) <= table.mhz }
    }
  }

  // A hot core never gets full speed.
  claim if result is some(table) and forecast >= limits.throttle { table.mhz < policy.fastest() }

  // No forecast takes a core below its floor, or slows one that's there already. Nor can the bands.
  claim if result is some(table) { table.is_at_least(min(previous, policy.floor_for(core))) }

  // No soak test is slowed for nothing.
  claim if result is some(table) and forecast < limits.release { table.mhz == policy.fastest() }
  claim if result is some(table) and limits.release <= forecast < limits.throttle {
    if policy.ladder_mhz.has(previous) { table.mhz == previous }
  }

  // From the release limit up, it gets the fastest step that's above neither its previous frequency
  // nor what its heat allows.
  claim if result is some(table) and forecast >= limits.throttle {
    table.mhz <= hot_step(policy, core, forecast)
  }

  claim if result is some(table) and forecast >= limits.release {
    every step in policy.ladder_mhz {
      step <= table.mhz
        or step > previous
        or (forecast >= limits.throttle and step > hot_step(policy, core, forecast))
    }
  }

  own = policy.limits_for(core)
  held: Mhz = if forecast < own.release {
    policy.fastest()
  } else {
    try policy.held_step(core, previous)
  }

  // The step that this forecast gets is the new ceiling, so the table shows what the next forecast
  // will get.
  ceiling = mhz_at(bands_under(policy, core, held), forecast)
  bands = bands_under(policy, core, ceiling)
  Table { forecast, mhz: mhz_at(bands, forecast), limits: own, bands }
}

pub spec fn Table.is_at_least(self, floor: Mhz) -> Bool {
  @mhz >= floor and every band in @bands { band.mhz >= floor }
}

pub fn Table.is_on_ladder(self, policy: Policy) -> Bool {
  claim result
    == (policy.ladder_mhz.has(@mhz) and every band in @bands { policy.ladder_mhz.has(band.mhz) })

  @bands.all(band => policy.ladder_mhz.has(band.mhz))
}

// Returns the table for the same forecast under another policy, or none if that strands the core.
pub fn Table.moved_to(self, policy: Policy, core: Core) -> Table? {
  spec limits = policy.limits_for(core)
  claim (result is none) == policy.strands(core, @mhz)
  claim if result is some(moved) {
    moved.is_on_ladder(policy) and moved.forecast == @forecast and moved.limits == limits
  }

  // It gets the fastest step that's above neither its frequency nor what its heat allows.
  claim if result is some(moved) {
    moved.mhz <= @mhz
      and (@forecast < limits.throttle or moved.mhz <= hot_step(policy, core, @forecast))
      and every step in policy.ladder_mhz {
        step <= moved.mhz
          or step > @mhz
          or (@forecast >= limits.throttle and step > hot_step(policy, core, @forecast))
      }
  }

  // No move takes a core below its floor, or slows one that's there already.
  claim if result is some(moved) { moved.is_at_least(min(@mhz, policy.floor_for(core))) }

  held = try policy.held_step(core, @mhz)
  next = try next_table(policy, core, held, @forecast)
  if next.mhz <= held { return next }

  // The forecast is below the release limit, but it takes a new one to release the core.
  bands = next.bands.map(band => Band { ..band, mhz: min(band.mhz, held) })
  Table { ..next, mhz: held, bands }
}

// Of two forecasts for the same core, the hotter one never leaves it on a higher step. A core that
// gets no new table stays at `previous`.
pub proof fn hotter_never_leads_to_faster(
  policy: Policy,
  core: Core,
  previous: Mhz,
  cooler: Celsius,
  hotter: Celsius,
) {
  require cooler <= hotter
  claim (next_table(policy, core, previous, hotter)?.mhz else previous)
    <= (next_table(policy, core, previous, cooler)?.mhz else previous)
}

// A core with no floor gets the step that it would if no core had one.
pub proof fn floors_leave_other_cores_alone(
  policy: Policy,
  core: Core,
  previous: Mhz,
  forecast: Celsius,
) {
  require not policy.floors.has(core)
  claim next_table(policy, core, previous, forecast)?.mhz
    == next_table(Policy { ..policy, floors: Map() }, core, previous, forecast)?.mhz
}
