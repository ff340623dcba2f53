// What the sensors measure, and what they're called.

pub type Degrees = Decimal(2)

// The sensor's physical range, in degrees Celsius.
pub const coldest: Degrees = -40
pub const hottest: Degrees = 125

pub type Celsius = Degrees where coldest <= it <= hottest

pub fn to_float(degrees: Degrees) -> F64 { F64(degrees.units) / 100.0 }

pub fn can_read(degrees: F64) -> Bool {
  claim result == (not degrees.is_nan() and -40.0 <= degrees <= 125.0)

  to_float(coldest) <= degrees <= to_float(hottest)
}

// Rounds to the nearest hundredth of a degree.
pub fn from_float(degrees: F64) -> Celsius {
  require can_read(degrees)

  Degrees.from_float(degrees, :half_even) else panic("a number in the sensor's range fits")
}

expect from_float(-40.0) == coldest and from_float(125.0) == hottest and from_float(74.996) == 75
expect not can_read(each(-40.001, 125.001, F64.infinity(), F64.infinity() - F64.infinity()))

// A core's name is also the name of its table's file, so it has to be safe as one.
pub type Core = Text where is_core_name(it), "must be letters, digits, '-', '_' and '.'"

const name_characters =
  ascii_set_where(c => c is 'a'..='z' | 'A'..='Z' | '0'..='9' | '-' | '_' | '.')

fn is_core_name(name: Str) -> Bool {
  1 <= name.size <= 200
    and not name.starts_with(".")
    and name.bytes.all(c => name_characters.has(c))
}

expect Core.of("row1-node07.cpu_3") is not none
expect Core.of(each("", ".", "..", "../etc", "a/b", "a b", "x".repeat(201))) is none
