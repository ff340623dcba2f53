// What the sensors measure, and what they're called.

pub type Degrees = Decimal(2)

// The sensor's physical range, in degrees Celsius.
pub const coldest: Degrees = -40
pub const hottest: Degrees = 125

pub type Celsius = Degrees where coldest <= it <= hottest

// A core's name is also the name of its table's file, so it has to be safe as one.
pub type Core = Text where is_core_name(it), "must be letters, digits, '-', '_' and '.'"

const name_characters =
  ascii_set_where(c => c is 'a'..='z' | 'A'..='Z' | '0'..='9' | '-' | '_' | '.')

fn is_core_name(name: Str) -> Bool {
  1 <= name.size <= 200
    and not name.starts_with(".")
    and name.bytes.all(c => name_characters.has(c))
}

expect Core.of("row1-node07.cpu_3") is not none
expect Core.of(each("", ".", "..", "../etc", "a/b", "a b", "x".repeat(201))) is none
