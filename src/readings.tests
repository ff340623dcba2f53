const noon = Moment.from_seconds(1_799_323_200)  // 2027-01-07T12:00:00Z

test "a line has a core, a temperature and a time" {
  line = each("cpu0,71.5,2027-01-07T12:00:00Z", " cpu0 , 71.499 , 2027-01-07T13:00:00+01:00\r")
  (core, reading) = parse(line, noon) else panic("it's a reading")
  expect core == "cpu0" and reading == Reading { celsius: 71.5, time: noon }
  expect parse(each("", "  ", "core,celsius,time"), noon) is none
}

test "a bad line says what's wrong" {
  expect parse("cpu0,71.5", noon) fails :wrong_fields
  expect parse("../cpu0,71.5,2027-01-07T12:00:00Z", noon) fails :bad_core
  expect parse(
    "cpu0,{each("nan", "inf", "125.1", "-41", "")},2027-01-07T12:00:00Z",
    noon,
  ) fails :bad_temperature
  expect parse("cpu0,71.5,noon", noon) fails :bad_time
  expect parse("cpu0,71.5,2027-01-07T12:05:01Z", noon) fails :in_the_future
  expect parse("cpu0,71.5,2027-01-07T12:05:00Z", noon) is not none
}

test "a line that's cut short is never a reading" {
  line = each("cpu12,85.5,2027-01-07T11:00:00.25Z", "cpu12,85.5,2027-01-07T11:00:00+01:30")
  for size in 1..line.size { expect parse(line[..size], noon) fails _ }
}
