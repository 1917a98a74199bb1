// What a host finds when the meter shows its readings in sheets.

import time
import ../host { Host, Problem }
import ../thumbdrive { Drive, Measurement, View }
import ./bench { Bench, every_sector, list, open }
import ./samples { first_sheet, sage, sheet_heading, sheet_of_sage }

const single_files: List<Text> = ["reading-0000000001.csv", "reading-0000000002.csv"]

const two_readings: List<Measurement> = [
  sage,
  Measurement {
    sample: 7,
    taken_at: time.UnixSeconds(1_799_314_140),
    lightness: 10_000,
    a: -5,
    b: 0,
  },
]

const sheet_of_two: Text =
  sheet_of_sage + "         2,         7,2027-01-07T09:29:00Z,100.00,  -0.05,   0.00\n"

// Where a file's entry is, in bytes from the start of the drive.
fn entry_position(drive: Drive, name: Str) -> Int {
  header = drive.read(0)
  for number in Int(header.load_le32(16))..header.load_le32(20) {
    if drive.read(number).find_bytes(name) is some(at) { return 512 * number + at }
  }

  panic("no entry has that name")
}

fn chain(drive: Drive, name: Str) -> List<Int> {
  entry = entry_position(drive, name)
  var clusters = List<Int>(), cluster = Int(drive.read(entry / 512).load_le32(entry % 512 + 48))
  while cluster != 0xffff_ffff {
    clusters.push(cluster)
    cluster = drive.read(1 + cluster / 128).load_le32(4 * (cluster % 128))
  }

  clusters
}

test "two readings show as two single files and one sheet" {
  drive = Drive.connect(two_readings, view: :both)
  expect list(drive) == single_files + [first_sheet]
  expect open(drive, first_sheet) == sheet_of_two and sheet_of_two.size == 165
}

test "the meter can show sheets alone, and shows single files if it doesn't choose" {
  drive = Drive.connect(two_readings, view: :sheets)
  expect list(drive) == [first_sheet] and open(drive, first_sheet) == sheet_of_two
  expect list(Drive.connect(two_readings)) == single_files
}

test "with no readings there are no files" {
  expect list(Drive.connect([], view: each(View.all))).is_empty()
}

test "the widest values fit in their columns" {
  taken_at = time.UnixSeconds(253_402_300_799)
  widest = Measurement { sample: 0xffff_ffff, taken_at, lightness: 65535, a: -32768, b: 32767 }
  file = open(Drive.connect([widest], view: :both), first_sheet)
  expect file
    == sheet_heading + "         1,4294967295,9999-12-31T23:59:59Z,655.35,-327.68, 327.67\n"
  expect file.size == 99
}

test "a sheet's chain is just long enough" {
  (readings, size, clusters) = each((15, 1023, 1), (16, 1089, 2), (10_000, 660_033, 645))
  drive = Drive.connect(samples.measurements(readings), view: :both)
  expect list(drive).filter(name => name.starts_with("sheet")) == [first_sheet]
  expect open(drive, first_sheet).size == size and chain(drive, first_sheet).size == clusters
}

test "the last of nine sheets has the one reading that remains" {
  drive = Drive.connect(samples.measurements(80_001), view: :both)
  expect list(drive).count(name => name.starts_with("sheet")) == 9
  expect open(drive, "sheet-000009.csv")
    == sheet_heading + "     80001,    560000,2027-03-04T21:03:20Z, 21.85, -96.00, -32.00\n"
}

test "a new reading is in a sheet at the next connection, and a full sheet stays as it was" {
  measurements = samples.measurements(10_001)
  var drive = Drive.connect(measurements[..10_000], view: :both)
  before = every_sector(drive)
  full = open(drive, first_sheet)
  drive.add_measurement(measurements[10_000])
  expect every_sector(drive) == before

  replugged = Drive.connect(drive.disconnect(), view: :both)
  expect open(replugged, first_sheet) == full
  expect open(replugged, "sheet-000002.csv")
    == sheet_heading + "     10001,     70000,2027-01-14T10:56:40Z, 90.24, -28.00, -52.00\n"
}

test "the host can't save over a sheet, rename it or delete it" {
  drive = Drive.connect(two_readings, view: :both)
  var host = Host.mount(drive)
  expect host.save(drive, first_sheet, "mine") fails Problem.read_only
  expect host.rename(drive, first_sheet, "mine.csv") fails Problem.read_only
  expect host.delete(drive, first_sheet) fails Problem.read_only
}

test "a raw write over a sheet changes just that sector, until the next connection" {
  var drive = Drive.connect(two_readings, view: :both)
  var expected = every_sector(drive)
  singles = single_files.map(name => open(drive, name))
  number = Int(drive.read(0).load_le32(20)) + 2 * (chain(drive, first_sheet)[0] - 1)
  drive.write(number, [u8(0); 512])
  expected[number] = [u8(0); 512]

  expect every_sector(drive) == expected
  expect open(drive, first_sheet) fails Problem.damaged
  expect single_files.map(name => open(drive, name)) == singles
  expect drive.measurements == two_readings
  expect open(Drive.connect(drive.disconnect(), view: :both), first_sheet) == sheet_of_two
}

test "a sheet that's given a recipe's name is never offered, and holds up no recipe" {
  var drive = Drive.connect(two_readings, view: :both)
  entry = entry_position(drive, first_sheet)
  var entries = drive.read(entry / 512)
  entries[entry % 512..][..44].fill(0)
  entries[entry % 512..][..5].copy_from("x.rcp")
  drive.write(entry / 512, entries)

  var bench = Bench(drive)
  expect bench.deliver().is_empty() and bench.waiting() == 1
  bench.save("a.rcp", "blue")
  expect bench.deliver() == [("a.rcp", "blue")]
}
