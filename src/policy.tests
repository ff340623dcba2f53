import json

const example: Str = embed "../example/policy.json"

fn parse(text: Str) -> Policy { json.decode_strict<Draft>(text).to_policy() }

fn refusal(part: Str, replacement: Str) -> Text {
  _ = parse(example.replace(part, replacement)) catch e { return "{e}" }
  "accepted"
}

test "a core has the common limits unless it has its own" {
  policy = parse(example)
  expect policy.limits_for("node1-cpu0") == Limits { release: 75, throttle: 85 }
  expect policy.limits_for("node9-cpu0") == Limits { release: 60, throttle: 70.5 }
  expect policy.slowest() == 1200 and policy.fastest() == 3000
}

test "a release limit that isn't below its throttle limit is refused" {
  (part, replacement) = each(("75", "85"), ("75", "90"), ("60", "70.5"))
  expect refusal(part, replacement).contains("must be below the throttle limit")
}

test "a ladder has to rise" {
  expect refusal("1800", each("1200", "2500")).contains("from the slowest step to the fastest")
  expect refusal("1200, 1800, 2400, ", "").contains("at least two steps")
}

test "numbers are checked against their ranges" {
  expect refusal("1200", "0").contains("ladder_mhz[0]")
  expect refusal("85", "126").contains("limits.throttle")
  expect refusal("75", "-40").contains("lowest reading")
  expect refusal(`"band_width": 5`, `"band_width": 0`).contains("band_width")
}

test "a core's floor is any step but the top one, with or without limits of its own" {
  mhz: Mhz = each(1200, 1800, 2400)
  floors = "\"floors\": \{\"a\": {mhz}{each("", ".0")}, \"node9-cpu0\": {mhz}}, \"cores\""
  policy = parse(example.replace(`"cores"`, floors))
  expect policy.floor_for("a") == mhz and policy.limits_for("a") == policy.limits
  expect policy.floor_for("node9-cpu0") == mhz and policy.limits_for("node9-cpu0").release == 60
  expect policy.floor_for("b") == 1200
}
