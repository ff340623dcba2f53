import json
import ./fixtures { lab, with_floor }

fn after(previous: Mhz, forecast: Celsius, policy: Policy = lab) -> Table {
  next_table(policy, "cpu0", previous, forecast)
    else panic("the ladder has a step that's slow enough")
}

fn bands_of(table: Table) -> Text { table.bands.map(band => "{band.from}:{band.mhz}").join(" ") }

test "a core slows as it heats, and holds its step until it's below the release limit" {
  forecasts: List<Celsius> = [60, 84.99, 85, 90, 87, 85, 80, 75, 74.99, 80, 125, -40]
  var mhz: Mhz = 3000, steps = List<Int>()
  for forecast in forecasts {
    mhz = after(mhz, forecast).mhz
    steps.push(mhz)
  }

  expect steps == [3000, 3000, 2400, 1800, 1800, 1800, 1800, 1800, 3000, 3000, 1200, 3000]
}

test "a throttled core's bands are held at its step" {
  expect bands_of(after(3000, 60)) == "-40.00:3000 75.00:3000 85.00:2400 90.00:1800 95.00:1200"
  expect bands_of(after(3000, 91)) == "-40.00:3000 75.00:1800 85.00:1800 90.00:1800 95.00:1200"
}

test "no band begins above the sensor's range" {
  table =
    next_table(Policy { ..lab, limits: Limits { release: 100, throttle: 120 } }, "cpu0", 3000, 125)
  expect table.map(made => bands_of(made)) == "-40.00:3000 100.00:1800 120.00:1800 125.00:1800"
}

test "a frequency from another ladder is never raised between the limits" {
  expect after(2000, 80).mhz == 1800 and after(9000, 80).mhz == 3000
  expect next_table(lab, "cpu0", 800, 80) is none
  expect after(800, 70).mhz == 3000
}

test "a core below its floor stays where it is until it's released" {
  floored = with_floor(2400)
  held = after(1800, each(75, 84.99, 85, 97, 125), floored)
  expect held.mhz == 1800
  expect bands_of(held) == "-40.00:3000 75.00:1800 85.00:1800 90.00:1800 95.00:1800"
  expect bands_of(after(held.mhz, 74.99, floored))
    == "-40.00:3000 75.00:3000 85.00:2400 90.00:2400 95.00:2400"
}

test "a core that's below its floor and off the ladder gets no table until it's released" {
  expect next_table(with_floor(2400), "cpu0", 2000, each(75, 84.99, 85, 97, 125)) is none
  expect after(2000, 74.99, with_floor(2400)).mhz == 3000
}

test "a floor at the slowest step changes nothing" (previous: Mhz, forecast: Celsius) {
  expect next_table(with_floor(1200), "cpu0", previous, forecast)
    == next_table(lab, "cpu0", previous, forecast)
}

test "a table that breaks its rules can't be read" {
  text = json.encode(after(3000, 60))
  expect json.try_decode<Table>(text) == after(3000, 60)
  (part, replacement) = each(("1200", "2000"), (`"mhz":3000,`, `"mhz":1200,`), ("-40", "0"))
  expect json.try_decode<Table>(text.replace(part, replacement)) is none
}

test "matches a simple model, and each table foretells the next" (
  forecasts: List<Celsius>,
  own: Limits,
  band_width: policy.BandWidth,
) {
  lowest = each(0, 1, 2)
  floored = if lowest == 0 { lab } else { with_floor(lab.ladder_mhz[lowest]) }
  wide = Policy { ..floored, band_width, limits: own }
  var step = 3, previous: Table? = none
  for forecast in forecasts {
    if forecast < own.release { step = 3 }
    if forecast >= own.throttle {
      step = min(step, max(2 - (forecast - own.throttle).units / band_width.units, lowest))
    }

    table =
      next_table(wide, "cpu0", previous?.mhz else 3000, forecast) else panic("it's one ladder")
    expect table.mhz == lab.ladder_mhz[step]
    if previous is some(last) { expect table.mhz == mhz_at(last.bands, forecast) }
    unfloored = after(3000, forecast, Policy { ..wide, floors: Map() })
    expect table.bands.map(band => band.from) == unfloored.bands.map(band => band.from)
    previous = table
  }
}
