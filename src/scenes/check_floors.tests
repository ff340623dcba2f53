// What a check reports of cores that have floors.
import server/scenarios { write_file }
import ./lab {
  expect_report, in_lab, land, noon, write_log, write_policy, write_table, write_trends,
}

test "a check reports a core that's maxed at its floor, and not as behind" with scenarios {
  in_lab(() => {
    write_policy(floors: `"above": 1800, "edge": 1800, "full": 1800, "held": 1800, "near": 1800`)
    write_log("row1.csv", [
      ("above", 97, noon - 1m),
      ("edge", 90, noon - 1m),
      ("full", 97, noon - 1m),
      ("held", 97, noon - 1m),
      ("near", 89.99, noon - 1m),
      ("plain", 97, noon - 1m),
    ])
    write_table("plain", 92, 1800, noon - 1m)
    write_table("above", 87, 2400, noon - 1m, floor: 1800)
    write_table("edge", 90, 1800, noon - 1m, floor: 1800)
    write_table("full", 60, 3000, noon - 1m, floor: 1800)
    write_table("held", 97, 1800, noon - 1m, floor: 1800)
    write_table("near", 89.99, 1800, noon - 1m, floor: 1800)
    expect_report(3, [
      "above hot,behind reading=97.00 forecast=97.00 mhz=2400",
      "full hot,behind reading=97.00 forecast=97.00 mhz=3000",
      "plain hot,behind reading=97.00 forecast=97.00 mhz=1800",
      "edge maxed reading=90.00 forecast=90.00 mhz=1800",
      "held maxed reading=97.00 forecast=97.00 mhz=1800",
      "alarms: 5 of 6 cores",
    ])
  })
}

test "a check covers each core that has a floor, and goes by its own limits" with scenarios {
  in_lab(() => {
    limits = `{"release": 60, "throttle": 70.5}`
    write_policy(
      cores: "\"own\": {limits}, \"own2\": {limits}",
      floors: `"own": 2400, "own2": 2400, "low": 1200, "tpyo": 1800`,
    )
    write_log("row1.csv", [
      ("own", 70.5, noon - 1m),
      ("own2", 70.49, noon - 1m),
      ("low", 94.99, noon - 1m),
    ])
    write_table("own", 70.5, 2400, noon - 1m, floor: 2400, limits: (60.0, 70.5))
    write_table("own2", 70.49, 2400, noon - 1m, floor: 2400, limits: (60.0, 70.5))
    write_table("low", 94.99, 1200, noon - 1m)
    expect_report(3, [
      "own maxed reading=70.50 forecast=70.50 mhz=2400",
      "tpyo silent reading=- forecast=- mhz=-",
      "alarms: 2 of 4 cores",
    ])
    expect_report(0, ["alarms: 0 of 1 cores"], "--only low")
  })
}

test "a check passes a core at its floor if only its forecast is hotter than that" with scenarios {
  in_lab(() => {
    write_policy(floors: `"rising": 1800`)
    land("weights-three.json", "-")
    write_trends([("rising", 78, 84, 89)])
    write_table("rising", 95.1, 1800, noon - 1m, floor: 1800)
    expect_report(0, ["alarms: 0 of 1 cores"])
  })
}

test "a check reports each core that's saved below its floor" with scenarios {
  in_lab(() => {
    write_policy(floors: `"all": 1800, "at": 1800, "cut": 1800, "held": 1800, "warm": 1800`)
    write_log("row1.csv", [
      ("all", 80, noon + 2m),
      ("at", 80, noon - 1m),
      ("cut", 80, noon - 1m),
      ("held", 80, noon - 1m),
      ("warm", 97, noon - 1m),
      ("plain", 80, noon - 1m),
    ])
    write_table("all", 80, 1700, noon + 2m)
    write_table("held", 80, 1200, noon - 1m)
    write_table("warm", 97, 1200, noon - 1m)
    write_table("plain", 80, 1200, noon - 1m)
    write_table("at", 80, 1800, noon - 1m, floor: 1800)
    write_file("out/cut.json", "\{\n")
    expect_report(3, [
      "warm maxed,below-floor reading=97.00 forecast=97.00 mhz=1200",
      "cut stale,bad-table reading=80.00 forecast=80.00 mhz=-",
      "all bad-table,bad-clock,below-floor reading=80.00 forecast=80.00 mhz=1700",
      "held below-floor reading=80.00 forecast=80.00 mhz=1200",
      "alarms: 4 of 6 cores",
    ])
  })
}
