// The ways in which a check can find a core unprotected.
import ./clocks
import ./policy { Mhz, Policy }
import ./readings { Reading }
import ./sensor { Celsius, Core, Degrees }
import ./tables { Found }
import ./throttle

// A report lists them in this order.
pub table Alarm | word: Str {
  hot           | "hot"
  maxed         | "maxed"
  behind        | "behind"
  no_forecast   | "no-forecast"
  stale         | "stale"
  silent        | "silent"
  bad_table     | "bad-table"
  bad_clock     | "bad-clock"
  below_floor   | "below-floor"
}

// A core that's this far above its throttle limit has an alarm at any step.
const far_too_hot: Degrees = 10

// The times that count as recent.
pub data Period { now: Moment, within: Duration }

fn Period.has(self, moment: Moment) -> Bool {
  claim result == (@now - @within <= moment <= @now + 5m)

  moment >= @now - @within and not clocks.is_far_ahead(moment, @now)
}

// What a check has found out about a core.
pub data Status { core: Core, table: Found, latest: Reading?, forecast: Celsius? }

pub fn Status.saved_mhz(self) -> Mhz? {
  :saved(saved) = @table else return none
  saved.table.mhz
}

fn Status.raises(self, alarm: Alarm, policy: Policy, period: Period) -> Bool {
  limits = policy.limits_for(@core)
  floor = policy.floor_for(@core)

  // The daemon takes a damaged table for the core's lowest step, so that it can't raise the core.
  // Here it's safer to assume that nothing holds the core back.
  mhz = @saved_mhz() else policy.fastest()
  has_recent_reading = @latest is some(reading) and period.has(reading.time)
  has_recent_table = @table is :saved(saved) and period.has(saved.latest_reading)
  is_maxed = @latest is some(reading)
    and mhz <= floor
    and throttle.allowed_step(policy, @core, reading.celsius) == floor

  match alarm {
    :hot => @latest is some(reading)
      and ((reading.celsius >= limits.throttle and mhz >= policy.fastest())
        or (reading.celsius >= limits.throttle + far_too_hot and not is_maxed))
    :maxed => is_maxed
    :behind => @forecast is some(forecast)
      and forecast >= limits.throttle
      and mhz > throttle.allowed_step(policy, @core, forecast)
    :no_forecast => @latest is not none and @forecast is none
    :stale => has_recent_reading and not has_recent_table
    :silent => not has_recent_reading and not has_recent_table
    :bad_table => match @table {
      :missing => false
      :not_a_file | :unreadable | :damaged => true
      :saved(found) => clocks.is_far_ahead(found.latest_reading, period.now)
        or not found.table.is_on_ladder(policy)
    }
    :bad_clock => (@latest is some(reading) and clocks.is_misleading(reading.time, period.now))
      or (@table is :saved(saved) and clocks.is_misleading(saved.latest_reading, period.now))
    :below_floor => policy.floors.has(@core) and mhz < floor
  }
}

pub fn Status.alarms(self, policy: Policy, period: Period) -> List<Alarm> {
  // A core with no alarm has a recent table on the ladder. If it has a reading then it has a
  // forecast too, and it's at full speed only if both are below its throttle limit.
  spec limits = policy.limits_for(@core)
  claim if result.is_empty() {
    @table is :saved(saved)
      and period.now - period.within <= saved.latest_reading <= period.now + 5m
      and saved.table.is_on_ladder(policy)
      and if @latest is some(reading) {
        @forecast is some(forecast)
          and (saved.table.mhz < policy.fastest()
            or (reading.celsius < limits.throttle and forecast < limits.throttle))
      }
  }

  // No step, ladder or forecast lets a core pass at 10 degrees over its throttle limit.
  claim if @latest is some(reading) and reading.celsius.units >= limits.throttle.units + 1000 {
    result.has(:hot) or result.has(:maxed)
  }

  // A reading or a table that's dated ahead hides any heat until then, so one that passes can hide
  // a minute at most. A reading that's over 5 minutes ahead is skipped, and hides nothing.
  claim if result.is_empty() {
    (if @table is :saved(saved) { saved.latest_reading <= period.now + 1m })
      and if @latest is some(reading) { not (period.now + 1m < reading.time <= period.now + 5m) }
  }

  // No core passes below its floor.
  claim if result.is_empty() and policy.floors.get(@core) is some(floor) {
    @table is :saved(saved) and saved.table.mhz >= floor
  }

  // The daemon wouldn't slow it for its forecast.
  claim if result.is_empty() and @table is :saved(saved) and @forecast is some(forecast) {
    throttle.next_table(policy, @core, saved.table.mhz, forecast) is some(next)
      and next.mhz >= saved.table.mhz
  }

  // A core at its floor or below is maxed just when its latest reading calls for that floor.
  claim if policy.floors.get(@core) is some(floor) and @latest is some(reading) {
    if @table is :saved(saved) and saved.table.mhz <= floor {
      result.has(:maxed)
        == (reading.celsius >= limits.throttle
          and throttle.hot_step(policy, @core, reading.celsius) == floor)
    }
  }

  // A core that's cool, up to date, on the ladder and not below its floor raises no false alarm.
  claim if @table is :saved(saved) and @latest is some(reading) and @forecast is some(forecast) {
    result.is_empty()
      or reading.celsius >= limits.throttle
      or forecast >= limits.throttle
      or not period.has(saved.latest_reading)
      or max(saved.latest_reading, reading.time) > period.now + 1m
      or not saved.table.is_on_ladder(policy)
      or saved.table.mhz < policy.floor_for(@core)
  }

  Alarm.all.filter(alarm => @raises(alarm, policy, period))
}
