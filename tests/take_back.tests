// A meter that takes back its bad readings.

import time
import ../thumbdrive { Drive, Measurement, View }
import ./bench { Bench, every_sector, list, open }
import ./samples { first_sheet, sage, sheet_of_sage }

const bad = Measurement {
  sample: 1043,
  taken_at: time.UnixSeconds(1_799_314_260),
  lightness: 310,
  a: 2,
  b: -1,
}

const retaken = Measurement {
  sample: 1043,
  taken_at: time.UnixSeconds(1_799_314_320),
  lightness: 5198,
  a: -1215,
  b: 790,
}

test "a reading that's taken back is in no file and no row at the next connection" {
  var drive = Drive.connect([], view: :both)
  for reading in [sage, bad] { drive.add_measurement(reading) }
  expect drive.take_back_measurement() == bad
  expect drive.measurements == [sage]

  replugged = Drive.connect(drive.disconnect(), view: :both)
  expect list(replugged) == ["reading-0000000001.csv", first_sheet]
  expect open(replugged, first_sheet) == sheet_of_sage and sheet_of_sage.size == 99
}

test "the next reading takes the number that was given up, with any view" {
  view = each(View.all)
  var drive = Drive.connect([sage], view: view)
  drive.add_measurement(bad)
  expect drive.take_back_measurement() == bad
  drive.add_measurement(retaken)

  replugged = Drive.connect(drive.disconnect(), view: view)
  var names = List<Text>()
  if view != :sheets {
    names.append(["reading-0000000001.csv", "reading-0000000002.csv"])
    expect open(replugged, names[0])
      == "sample,taken_at,L*,a*,b*\n1042,2027-01-07T09:30:00Z,52.31,-12.40,8.05\n"
    expect open(replugged, names[1])
      == "sample,taken_at,L*,a*,b*\n1043,2027-01-07T09:32:00Z,51.98,-12.15,7.90\n"
  }

  if view != :single_files {
    names.push(first_sheet)
    sheet = sheet_of_sage + "         2,      1043,2027-01-07T09:32:00Z, 51.98, -12.15,   7.90\n"
    expect open(replugged, first_sheet) == sheet and sheet.size == 165
  }

  expect list(replugged) == names
}

test "readings are taken back last first, until there are none" {
  var drive = Drive.connect([], view: :both)
  for reading in [sage, bad, retaken] { drive.add_measurement(reading) }
  for reading in [retaken, bad, sage] { expect drive.take_back_measurement() == reading }

  expect drive.take_back_measurement() is none
  drive.add_measurement(bad)
  expect drive.disconnect() == [bad]
}

test "of two readings that are alike, just one is taken back" {
  var drive = Drive.connect([], view: :both)
  for _ in 0..2 { drive.add_measurement(sage) }
  expect drive.take_back_measurement() == sage
  expect drive.measurements == [sage]
}

test "a reading that's taken back begins no new sheet" {
  var drive = Drive.connect(samples.measurements(10_000), view: :sheets)
  before = open(drive, first_sheet)
  drive.add_measurement(bad)
  expect drive.take_back_measurement() == bad

  replugged = Drive.connect(drive.disconnect(), view: :sheets)
  expect list(replugged) == [first_sheet]
  expect open(replugged, first_sheet) == before and before.size == 660_033
}

test "taking a reading back leaves the slots, and a recipe that was put off" {
  var bench = Bench(Drive.connect([sage], view: :both))
  bench.save("a.rcp", "blue")
  _ = bench.ask(put_off: ["a.rcp"])

  free_slots = bench.drive.free_slots()
  bench.drive.add_measurement(bad)
  expect bench.drive.take_back_measurement() == bad
  expect bench.drive.free_slots() == free_slots and bench.waiting() == 1
  expect bench.ask() == [("a.rcp", "blue")] and bench.ask().is_empty()
}

test "a reading that the host can see isn't taken back, so no sector changes" {
  var drive = Drive.connect([sage], view: each(View.all))
  before = every_sector(drive)
  expect drive.take_back_measurement() is none

  drive.add_measurement(bad)
  expect drive.take_back_measurement() == bad
  expect drive.take_back_measurement() is none
  drive.add_measurement(retaken)
  expect every_sector(drive) == before
  expect drive.disconnect() == [sage, retaken]
}
