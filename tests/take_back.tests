// A meter that takes back its bad readings.

import time
import ../host { Host }
import ../thumbdrive { Drive, Measurement, Sector, View }
import ./samples

const reading_a = Measurement {
  sample: 1042,
  taken_at: time.UnixSeconds(1_799_314_200),
  lightness: 5231,
  a: -1240,
  b: 805,
}

const reading_b = Measurement {
  sample: 1043,
  taken_at: time.UnixSeconds(1_799_314_260),
  lightness: 310,
  a: 2,
  b: -1,
}

const reading_c = Measurement {
  sample: 1043,
  taken_at: time.UnixSeconds(1_799_314_320),
  lightness: 5198,
  a: -1215,
  b: 790,
}

const first_sheet = "sheet-000001.csv"

const sheet_of_a: Text = "reading,sample,taken_at,L*,a*,b*\n"
  + "         1,      1042,2027-01-07T09:30:00Z, 52.31, -12.40,   8.05\n"

fn list(drive: Drive) -> List<Text> { Host.mount(drive).list(drive) }

fn open(drive: Drive, name: Str) -> Text { Host.mount(drive).read(drive, name).utf8_lossy() }

fn every_sector(drive: Drive) -> List<Sector> {
  List.filled_by(drive.sector_count(), number => drive.read(number))
}

test "a reading that's taken back is in no file and no row at the next connection" {
  var drive = Drive.connect([], view: :both)
  for reading in [reading_a, reading_b] { drive.add_measurement(reading) }
  expect drive.take_back_measurement() == reading_b
  expect drive.measurements == [reading_a]

  replugged = Drive.connect(drive.disconnect(), view: :both)
  expect list(replugged) == ["reading-0000000001.csv", first_sheet]
  expect open(replugged, first_sheet) == sheet_of_a and sheet_of_a.size == 99
}

test "the next reading takes the number that was given up, with any view" {
  view = each(View.all)
  var drive = Drive.connect([reading_a], view: view)
  drive.add_measurement(reading_b)
  expect drive.take_back_measurement() == reading_b
  drive.add_measurement(reading_c)

  replugged = Drive.connect(drive.disconnect(), view: view)
  var names = List<Text>()
  if view != :sheets {
    names.append(["reading-0000000001.csv", "reading-0000000002.csv"])
    expect open(replugged, names[0])
      == "sample,taken_at,L*,a*,b*\n1042,2027-01-07T09:30:00Z,52.31,-12.40,8.05\n"
    expect open(replugged, names[1])
      == "sample,taken_at,L*,a*,b*\n1043,2027-01-07T09:32:00Z,51.98,-12.15,7.90\n"
  }

  if view != :single_files {
    names.push(first_sheet)
    sheet = sheet_of_a + "         2,      1043,2027-01-07T09:32:00Z, 51.98, -12.15,   7.90\n"
    expect open(replugged, first_sheet) == sheet and sheet.size == 165
  }

  expect list(replugged) == names
}

test "readings are taken back last first, until there are none" {
  var drive = Drive.connect([], view: :both)
  for reading in [reading_a, reading_b, reading_c] { drive.add_measurement(reading) }
  for reading in [reading_c, reading_b, reading_a] {
    expect drive.take_back_measurement() == reading
  }

  expect drive.take_back_measurement() is none
  drive.add_measurement(reading_b)
  expect drive.disconnect() == [reading_b]
}

test "of two readings that are alike, just one is taken back" {
  var drive = Drive.connect([], view: :both)
  for _ in 0..2 { drive.add_measurement(reading_a) }
  expect drive.take_back_measurement() == reading_a
  expect drive.measurements == [reading_a]
}

test "a reading that's taken back begins no new sheet" {
  var drive = Drive.connect(samples.measurements(10_000), view: :sheets)
  before = open(drive, first_sheet)
  drive.add_measurement(reading_b)
  expect drive.take_back_measurement() == reading_b

  replugged = Drive.connect(drive.disconnect(), view: :sheets)
  expect list(replugged) == [first_sheet]
  expect open(replugged, first_sheet) == before and before.size == 660_033
}

test "taking a reading back leaves the slots, and a recipe that was put off" {
  var drive = Drive.connect([reading_a], view: :both)
  var host = Host.mount(drive)
  host.save(drive, "a.rcp", "blue")
  for write in host.flush() { drive.write(write.number, write.bytes) }
  drive.offer_recipes(_ => :later)

  free_slots = drive.free_slots()
  drive.add_measurement(reading_b)
  expect drive.take_back_measurement() == reading_b
  expect drive.free_slots() == free_slots and drive.waiting_recipes() == 1

  var taken = List<Text>()
  for _ in 0..2 {
    drive.offer_recipes(recipe => {
      taken.push(recipe.contents().utf8_lossy())
      :taken
    })
  }

  expect taken == ["blue"]
}

test "a reading that the host can see isn't taken back, so no sector changes" {
  var drive = Drive.connect([reading_a], view: each(View.all))
  before = every_sector(drive)
  expect drive.take_back_measurement() is none

  drive.add_measurement(reading_b)
  expect drive.take_back_measurement() == reading_b
  expect drive.take_back_measurement() is none
  drive.add_measurement(reading_c)
  expect every_sector(drive) == before
  expect drive.disconnect() == [reading_a, reading_c]
}
