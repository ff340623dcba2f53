import io
import system { FakeDisk, FakeLog }
import ./fixtures { lab, with_floor }

with Fs, Disk, FileInfo, FileControl = FakeDisk.new(), Log = FakeLog.new()

const now = Moment.epoch() + 1h

fn saved_mhz() -> Int? {
  :saved(saved) = load("out", "cpu0") else return none
  saved.table.mhz
}

fn mhz_after(
  forecast: Celsius,
  minute: Int,
  policy: Policy = lab,
  is_padded: Bool = false,
) -> Int? {
  io.make_folders("out")
  window = Window { temperatures: [forecast], ends: Moment.epoch() + 1m * minute, is_padded }
  update("out", policy, "cpu0", forecast, window, now)
  saved_mhz()
}

test "each table follows from the one in the file, and changes of step are logged" {
  expect mhz_after(80, 1) == 3000 and mhz_after(91, 2) == 1800
  expect mhz_after(80, 3) == 1800 and mhz_after(70, 4) == 3000
  expect Log.lines.size == 3 and Log.lines[1] == `"cpu0": 1800 MHz for a forecast of 91.00 C`
}

test "older readings don't replace a table, but a new forecast from the same ones does" {
  expect mhz_after(91, 2) == 1800 and mhz_after(50, 1) == 1800 and mhz_after(50, 2) == 3000
}

test "a table holds back older readings only if it's at most 5 minutes ahead of the clock" {
  expect mhz_after(50, 66) == 3000 and mhz_after(86, 60) == 2400
  expect mhz_after(86, 65) == 2400 and mhz_after(91, 60) == 2400
}

test "an unchanged forecast still brings a table up to its readings and its ladder" {
  expect mhz_after(91, 1) == 1800 and mhz_after(91, 3) == 1800 and mhz_after(50, 2) == 1800
  expect mhz_after(91, 3, Policy { ..lab, ladder_mhz: [1000, 2000] }) == 1000
}

test "a core whose table is damaged stays on the slowest step until it's released" {
  _ = mhz_after(50, 1)
  io.save("out/cpu0.json", each("", "\{}", "not json"))
  expect mhz_after(80, 2) == 1200 and mhz_after(70, 3) == 3000
}

test "a core whose table is damaged is held at its floor, and no lower" {
  floored = with_floor(1800)
  expect mhz_after(50, 1, floored) == 3000
  io.save("out/cpu0.json", "not json")
  expect mhz_after(each(80, 86, 97), 2, floored, each(false, true)) == 1800
}

test "a padded window doesn't raise a core whose table is damaged, but can replace the table" {
  io.make_folders("out")
  io.save("out/cpu0.json", "not json")
  expect mhz_after(50, 1, is_padded: true) is none and io.read_text("out/cpu0.json") == "not json"
  expect Log.lines == [`"cpu0": keeping its table, since it has too few readings to be raised`]
  expect mhz_after(80, 2, is_padded: true) == 1200
}

test "a table that can't be read isn't taken for a missing one" {
  _ = mhz_after(91, 1)
  Fs.denied = ["out/cpu0.json"]
  expect mhz_after(80, 2) fails io.Error { reason: :denied, .. }
  Fs.denied = []
  expect saved_mhz() == 1800
}

test "a faster ladder doesn't raise a throttled core" {
  faster = Policy { ..lab, ladder_mhz: [2000, 4000] }
  expect mhz_after(91, 1) == 1800
  expect mhz_after(80, 2, faster) == 1800 and mhz_after(70, 3, faster) == 4000
  expect Log.lines[1] == `"cpu0": keeping its table, since every step is above its 1800 MHz`
}

test "a power cut leaves the old table or the new one, and the next follows from it" {
  _ = mhz_after(86, 1)
  Disk.power_loss_after = each(0..10)
  _ = mhz_after(91, 2) catch _ { none }
  Disk.restart(each(0..10))
  survivor = saved_mhz()
  expect survivor == 2400 or survivor == 1800
  expect mhz_after(80, 3) == survivor
}

test "all the tables with a prefix are loaded, and each that can't be says why" {
  expect load_all("out", "").is_empty()
  _ = mhz_after(91, 1)
  for name in ["cpu1.json", "cpu2.json", "cpu3.txt", "cpu 4.json", "gpu0.json"] {
    io.save("out/{name}", "not json")
  }

  io.make_folders("out/cpu5.json")
  Fs.denied = ["out/cpu2.json"]
  found = load_all("out", "cpu")
  expect found.keys() == ["cpu0", "cpu1", "cpu2", "cpu5"]
  expect found["cpu0"] is :saved(saved) and load("out", "cpu0") == :saved(saved)
  expect found.values()[1..] == [:damaged, :unreadable, :not_a_file]
}

test "a folder that can't be listed isn't taken for an empty one" {
  io.save("out", "not a folder")
  expect load_all("out", "") fails io.Error { reason: :not_folder, .. }
}
