// What a check prints.
import ./alarms { Alarm, Period, Status }
import ./policy { Policy }

data Row { status: Status, alarms: List<Alarm> } where alarms.size > 0

pub type Report { rows: List<Row>, covered: Size }

pub fn Report.new(statuses: [Status], policy: Policy, period: Period) -> Report {
  claim result.has_alarms()
    == any status in statuses { not status.alarms(policy, period).is_empty() }

  var rows = List<Row>()
  for status in statuses {
    found = status.alarms(policy, period)
    if not found.is_empty() { rows.push(Row { status, alarms: found }) }
  }

  rows.sort_by(row => (Int(row.alarms[0]), row.status.core[..]))
  Report { rows, covered: statuses.size }
}

pub fn Report.has_alarms(self) -> Bool { not @rows.is_empty() }

pub fn Report.text(self) -> Text {
  @rows.map(row => row.line()).join("") + "alarms: {@rows.size} of {@covered} cores\n"
}

fn Row.line(self) -> Text {
  words = @alarms.map(alarm => alarm.word).join(",")
  reading = @status.latest.map(latest => "{latest.celsius}") else "-"
  forecast = @status.forecast.map(celsius => "{celsius}") else "-"
  mhz = @status.saved_mhz().map(saved => "{saved}") else "-"
  "{@status.core} {words} reading={reading} forecast={forecast} mhz={mhz}\n"
}
