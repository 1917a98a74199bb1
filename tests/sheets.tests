// What a host finds when the meter shows its readings in sheets.

import time
import ../host { Host }
import ../thumbdrive { Drive, Measurement, View }
import ./samples

const heading = "reading,sample,taken_at,L*,a*,b*\n"
const first_sheet = "sheet-000001.csv"
const single_files: List<Text> = ["reading-0000000001.csv", "reading-0000000002.csv"]

const two_readings: List<Measurement> = [
  Measurement {
    sample: 1042,
    taken_at: time.UnixSeconds(1_799_314_200),
    lightness: 5231,
    a: -1240,
    b: 805,
  },
  Measurement {
    sample: 7,
    taken_at: time.UnixSeconds(1_799_314_140),
    lightness: 10_000,
    a: -5,
    b: 0,
  },
]

const sheet_of_two: Text = heading
  + "         1,      1042,2027-01-07T09:30:00Z, 52.31, -12.40,   8.05\n"
  + "         2,         7,2027-01-07T09:29:00Z,100.00,  -0.05,   0.00\n"

fn list(drive: Drive) -> List<Text> { Host.mount(drive).list(drive) }

fn open(drive: Drive, name: Str) -> Text { Host.mount(drive).read(drive, name).utf8_lossy() }

// Where a file's entry is, in bytes from the start of the drive.
fn entry_position(drive: Drive, name: Str) -> Int {
  header = drive.read(0)
  for number in Int(header.load_le32(16))..header.load_le32(20) {
    if drive.read(number).find_bytes(name) is some(at) { return 512 * number + at }
  }

  panic("no entry has that name")
}

fn chain(drive: Drive, name: Str) -> List<Int> {
  entry = entry_position(drive, name)
  var clusters = List<Int>(), cluster = Int(drive.read(entry / 512).load_le32(entry % 512 + 48))
  while cluster != 0xffff_ffff {
    clusters.push(cluster)
    cluster = drive.read(1 + cluster / 128).load_le32(4 * (cluster % 128))
  }

  clusters
}

test "two readings show as two single files and one sheet" {
  drive = Drive.connect(two_readings, view: :both)
  expect list(drive) == single_files + [first_sheet]
  expect open(drive, first_sheet) == sheet_of_two and sheet_of_two.size == 165
}

test "the meter can show sheets alone, and shows single files if it doesn't choose" {
  drive = Drive.connect(two_readings, view: :sheets)
  expect list(drive) == [first_sheet] and open(drive, first_sheet) == sheet_of_two
  expect list(Drive.connect(two_readings)) == single_files
}

test "with no readings there are no files" {
  expect list(Drive.connect([], view: each(View.all))).is_empty()
}

test "the widest values fit in their columns" {
  taken_at = time.UnixSeconds(253_402_300_799)
  widest = Measurement { sample: 0xffff_ffff, taken_at, lightness: 65535, a: -32768, b: 32767 }
  file = open(Drive.connect([widest], view: :both), first_sheet)
  expect file == heading + "         1,4294967295,9999-12-31T23:59:59Z,655.35,-327.68, 327.67\n"
  expect file.size == 99
}

test "a sheet's chain is just long enough" {
  (readings, size, clusters) = each((15, 1023, 1), (16, 1089, 2), (10_000, 660_033, 645))
  drive = Drive.connect(samples.measurements(readings), view: :both)
  expect list(drive).filter(name => name.starts_with("sheet")) == [first_sheet]
  expect open(drive, first_sheet).size == size and chain(drive, first_sheet).size == clusters
}

test "the last of nine sheets has the one reading that remains" {
  drive = Drive.connect(samples.measurements(80_001), view: :both)
  expect list(drive).count(name => name.starts_with("sheet")) == 9
  expect open(drive, "sheet-000009.csv")
    == heading + "     80001,    560000,2027-03-04T21:03:20Z, 21.85, -96.00, -32.00\n"
}
