import ./fixtures { lab }
import ./readings { Reading }
import ./sensor { Celsius, Core }
import ./tables
import ./throttle

const now = Moment.epoch()

fn at_full_speed(core: Core, celsius: Celsius, forecast: Celsius?) -> Status {
  table = throttle.next_table(lab, core, 3000, 60) else panic("a cool core always gets a table")
  Status {
    core,
    table: :saved(tables.Saved { latest_reading: now, table }),
    latest: Reading { celsius, time: now },
    forecast,
  }
}

fn report_of(statuses: [Status]) -> Report { Report(statuses, lab, Period { now, within: 10m }) }

test "the count is always there, in the same words" {
  report = report_of([at_full_speed("a", 60, 60)])
  expect not report.has_alarms() and report.text() == "alarms: 0 of 1 cores\n"
}

test "lines go by their first alarm, and then by the name's bytes" {
  report = report_of([
    Status { core: "A", table: :damaged, latest: none, forecast: none },
    at_full_speed("cpu2", -0.5, none),
    at_full_speed("calm", 60, 60),
    at_full_speed("cpu10", 0, none),
    at_full_speed("a", 90, 90.1),
    at_full_speed("Z", 124, none),
  ])
  expect report.has_alarms()
  expect report.text().lines() == [
    "Z hot,no-forecast reading=124.00 forecast=- mhz=3000",
    "a hot,behind reading=90.00 forecast=90.10 mhz=3000",
    "cpu10 no-forecast reading=0.00 forecast=- mhz=3000",
    "cpu2 no-forecast reading=-0.50 forecast=- mhz=3000",
    "A silent,bad-table reading=- forecast=- mhz=-",
    "alarms: 5 of 6 cores",
  ]
}
