import ./fixtures { lab, with_floor }
import ./policy { Limits }

const now = Moment.epoch() + 24h

// A table that holds a core at `mhz`, which is added to the ladder if it isn't a step.
fn held_at(mhz: Mhz, dated: Moment = now) -> Found {
  var steps: List<Mhz> = copy lab.ladder_mhz
  steps.push_unique(mhz)
  table = throttle.next_table(Policy { ..lab, ladder_mhz: steps.sorted() }, "cpu0", mhz, 80)
    else panic("it's a step of that ladder")
  :saved(tables.Saved { latest_reading: dated, table })
}

fn alarms_of(
  table: Found,
  celsius: Celsius?,
  forecast: Celsius?,
  taken: Moment = now,
  policy: Policy = lab,
) -> List<Alarm> {
  latest = celsius.map(degrees => Reading { celsius: degrees, time: taken })
  Status { core: "cpu0", table, latest, forecast }.alarms(policy, Period { now, within: 10m })
}

test "a core is hot from its throttle limit up, at the top step or above" {
  expect alarms_of(held_at(3000), 84.99, 60) == []
  expect alarms_of(held_at(3000), 85, 60) == [:hot]
  expect alarms_of(held_at(3001), 85, 60) == [:hot, :bad_table]
  expect alarms_of(held_at(2999), 85, 60) == [:bad_table]
}

test "a core is hot at any step from 10 degrees over its limit, unless it's maxed" {
  expect alarms_of(held_at(each(1800, 2400)), 94.99, 60) == []
  expect alarms_of(held_at(each(1800, 2400)), 95, 60) == [:hot]
  expect alarms_of(held_at(1200), 95, 60) == [:maxed]
}

test "a core is maxed if it needs the slowest step, and is at it or below" {
  expect alarms_of(held_at(1200), 94.99, 99) == []
  expect alarms_of(held_at(1200), 95, 60) == [:maxed]
  expect alarms_of(held_at(1199), 95, 60) == [:maxed, :bad_table]
  expect alarms_of(held_at(1800), 125, 60) == [:hot]

  // Here the slowest step's band would begin above the sensor's range.
  expect alarms_of(held_at(1200), 125, 125, policy: Policy { ..lab, band_width: 21 }) == [:hot]
}

test "a core is behind if it's faster than a hot forecast allows" {
  expect alarms_of(held_at(3000), 60, 84.99) == [] and alarms_of(held_at(3000), 60, 85) == [:behind]
  expect alarms_of(held_at(2400), 60, 89.99) == [] and alarms_of(held_at(2400), 60, 90) == [:behind]
  expect alarms_of(held_at(3600), 60, 60) == [:bad_table]
}

test "a floor stands for the slowest step, and every forecast allows it" {
  floored = with_floor(1800)
  expect alarms_of(held_at(1800), 89.99, 125, policy: floored) == []
  expect alarms_of(held_at(1200), 89.99, 125, policy: floored) == [:below_floor]
  expect alarms_of(held_at(1800), each(90, 125), 125, policy: floored) == [:maxed]
  expect alarms_of(held_at(1200), each(90, 125), 125, policy: floored) == [:maxed, :below_floor]
  expect alarms_of(held_at(2400), 125, 125, policy: floored) == [:hot, :behind]
}

test "a core is judged by the policy's limits for it, and not by its table's" {
  own = Policy { ..lab, cores: Map.of_pairs([("cpu0", Limits { release: 60, throttle: 70 })]) }
  expect alarms_of(held_at(3000), 70, 70, policy: own) == [:hot, :behind]
}

test "only a core that has a reading needs a forecast" {
  expect alarms_of(held_at(3000), 60, none) == [:no_forecast]
  expect alarms_of(held_at(3000), none, none) == []
}

test "a time is recent from the period's start to 5 minutes ahead, both included" {
  too_old = now - 10m - 1us
  expect alarms_of(held_at(3000, now - 10m), 60, 60, too_old) == []
  expect alarms_of(held_at(3000, now + 5m), 60, 60, too_old) == [:bad_clock]
  expect alarms_of(held_at(3000, too_old), 60, 60, now - 10m) == [:stale]
  expect alarms_of(held_at(3000, too_old), 60, 60, now + 5m) == [:stale, :bad_clock]
  expect alarms_of(held_at(3000, too_old), 60, 60, too_old) == [:silent]
  expect alarms_of(held_at(3000, now + 5m + 1us), 60, 60) == [:stale, :bad_table]
}

test "a clock is bad from just over 1 minute ahead" {
  expect alarms_of(held_at(3000, now + 1m), 60, 60, now + 1m) == []
  expect alarms_of(held_at(3000), 60, 60, now + 1m + 1us) == [:bad_clock]
  expect alarms_of(held_at(3000, now + 1m + 1us), none, none) == [:bad_clock]
}

test "a core with no usable table counts as at full speed" {
  expect alarms_of(:missing, 95, 95) == [:hot, :behind, :stale]
  expect alarms_of(each(:damaged, :unreadable, :not_a_file), 95, 95)
    == [:hot, :behind, :stale, :bad_table]
  expect alarms_of(:missing, none, none) == [:silent]
}
