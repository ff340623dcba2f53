// The ways in which a check can find a core unprotected.
import ./clocks
import ./policy { Mhz, Policy }
import ./readings { Reading }
import ./sensor { Celsius, Core, Degrees }
import ./tables { Found }
import ./throttle

// A report lists them in this order.
pub table Alarm | word: Str {
  hot           | "hot"
  maxed         | "maxed"
  behind        | "behind"
  no_forecast   | "no-forecast"
  stale         | "stale"
  silent        | "silent"
  bad_table     | "bad-table"
  bad_clock     | "bad-clock"
  below_floor   | "below-floor"
}

// A core that's this far above its throttle limit has an alarm at any step.
const far_too_hot: Degrees = 10

// The times that count as recent.
pub data Period { now: Moment, within: Duration }

fn Period.has(self, moment: Moment) -> Bool {
  claim result == (@now - @within <= moment <= @now + 5m)

  moment >= @now - @within and not clocks.is_far_ahead(moment, @now)
}

// What a check has found out about a core.
pub data Status { core: Core, table: Found, latest: Reading?, forecast: Celsius? }

pub fn Status.saved_mhz(self) -> Mhz? {
  :saved(saved) = @table else return none
  saved.table.mhz
}

// The daemon takes a damaged table for the core's lowest step, so that it can't raise the core.
// Here it's safer to assume that nothing holds back a core with no usable table.
fn Status.assumed_mhz(self, policy: Policy) -> Mhz { @saved_mhz() else policy.fastest() }

// A core that's too hot is `maxed` if it can't be slowed any further, and otherwise `hot`.
fn Status.heat_alarm(self, policy: Policy) -> Alarm? {
  celsius = (try @latest).celsius
  mhz = @assumed_mhz(policy)
  floor = policy.floor_for(@core)
  if mhz <= floor and throttle.allowed_step(policy, @core, celsius) == floor { return :maxed }

  limit = policy.limits_for(@core).throttle
  hot_from = if mhz >= policy.fastest() { limit } else { limit + far_too_hot }
  if celsius >= hot_from { :hot } else { none }
}

fn Status.is_behind(self, policy: Policy) -> Bool {
  @forecast is some(forecast)
    and forecast >= policy.limits_for(@core).throttle
    and @assumed_mhz(policy) > throttle.allowed_step(policy, @core, forecast)
}

// A core with no recent table is `stale` if it has a recent reading, and otherwise `silent`.
fn Status.age_alarm(self, period: Period) -> Alarm? {
  if @table is :saved(saved) and period.has(saved.latest_reading) { return none }
  if @latest is some(reading) and period.has(reading.time) { :stale } else { :silent }
}

fn Status.has_bad_table(self, policy: Policy, now: Moment) -> Bool {
  match @table {
    :missing => false
    :not_a_file | :unreadable | :damaged => true
    :saved(saved) =>
      clocks.is_far_ahead(saved.latest_reading, now) or not saved.table.is_on_ladder(policy)
  }
}

fn Status.has_bad_clock(self, now: Moment) -> Bool {
  (@latest is some(reading) and clocks.is_misleading(reading.time, now))
    or (@table is :saved(saved) and clocks.is_misleading(saved.latest_reading, now))
}

fn Status.is_below_floor(self, policy: Policy) -> Bool {
  policy.floors.get(@core) is some(floor) and @assumed_mhz(policy) < floor
}

// Returns the core's alarms, in the order of `Alarm`.
pub fn Status.alarms(self, policy: Policy, period: Period) -> List<Alarm> {
  spec limits = policy.limits_for(@core)

  // The first four claims say what's true of a core with no alarm. It has a recent table on the
  // ladder. If it has a reading then it has a forecast too, and it's at full speed only if both are
  // below its throttle limit.
  claim if result.is_empty() {
    @table is :saved(saved)
      and period.now - period.within <= saved.latest_reading <= period.now + 5m
      and saved.table.is_on_ladder(policy)
      and if @latest is some(reading) {
        @forecast is some(forecast)
          and (saved.table.mhz < policy.fastest()
            or (reading.celsius < limits.throttle and forecast < limits.throttle))
      }
  }

  // A reading or a table that's dated ahead hides any heat until then, so one that passes can hide
  // a minute at most. A reading that's over 5 minutes ahead is skipped, and hides nothing.
  claim if result.is_empty() {
    (if @table is :saved(saved) { saved.latest_reading <= period.now + 1m })
      and if @latest is some(reading) { not (period.now + 1m < reading.time <= period.now + 5m) }
  }

  // It isn't below its floor.
  claim if result.is_empty() and policy.floors.get(@core) is some(floor) {
    @table is :saved(saved) and saved.table.mhz >= floor
  }

  // The daemon wouldn't slow it for its forecast.
  claim if result.is_empty() and @table is :saved(saved) and @forecast is some(forecast) {
    throttle.next_table(policy, @core, saved.table.mhz, forecast) is some(next)
      and next.mhz >= saved.table.mhz
  }

  // The rest say which alarms a core gets. No step, ladder or forecast lets it pass at 10 degrees
  // over its throttle limit.
  claim if @latest is some(reading) and reading.celsius >= limits.throttle + 10 {
    result.has(:hot) or result.has(:maxed)
  }

  // A core at its floor or below is maxed just when its latest reading calls for that floor.
  claim if policy.floors.get(@core) is some(floor) and @latest is some(reading) {
    if @table is :saved(saved) and saved.table.mhz <= floor {
      result.has(:maxed)
        == (reading.celsius >= limits.throttle
          and throttle.hot_step(policy, @core, reading.celsius) == floor)
    }
  }

  // A core that's cool, up to date, on the ladder and not below its floor raises no false alarm.
  claim if @table is :saved(saved) and @latest is some(reading) and @forecast is some(forecast) {
    result.is_empty()
      or reading.celsius >= limits.throttle
      or forecast >= limits.throttle
      or not period.has(saved.latest_reading)
      or max(saved.latest_reading, reading.time) > period.now + 1m
      or not saved.table.is_on_ladder(policy)
      or saved.table.mhz < policy.floor_for(@core)
  }

  claim every i in 1..result.size { Int(result[i - 1]) < Int(result[i]) }

  var found = List<Alarm>()
  if @heat_alarm(policy) is some(alarm) { found.push(alarm) }
  if @is_behind(policy) { found.push(:behind) }
  if @latest is not none and @forecast is none { found.push(:no_forecast) }
  if @age_alarm(period) is some(alarm) { found.push(alarm) }
  if @has_bad_table(policy, period.now) { found.push(:bad_table) }
  if @has_bad_clock(period.now) { found.push(:bad_clock) }
  if @is_below_floor(policy) { found.push(:below_floor) }
  found
}
