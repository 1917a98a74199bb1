import time
import ../tests/samples { sage }
import ./entry { valid_name }
import ./single_file

test "a row, worked by hand" {
  expect row_of(sage, 0) == "         1,      1042,2027-01-07T09:30:00Z, 52.31, -12.40,   8.05\n"
}

fn expect_row_matches_file(measurement: Measurement, index: ReadingCount) {
  file = single_file.file_of(measurement).contents().utf8_lossy()
  values = "{index + 1},{file.lines()[1]}"
  fields = values.split(',').list()
  padded = List.filled_by(6, at => fields[at].pad_start([10, 10, 20, 6, 7, 7][at]))
  expect row_of(measurement, index) == "{padded.join(",")}\n"
}

test "a row has its number and its single file's values" (
  measurement: Measurement,
  index: ReadingCount,
) {
  expect_row_matches_file(measurement, index)
}

test "the columns line up for every L*, a* and b*" {
  for value in 0..=0xffff {
    color = Measurement {
      ..sage,
      lightness: u16(value),
      a: i16(value - 32768),
      b: i16(32767 - value),
    }

    expect_row_matches_file(color, 0)
  }
}

test "they line up for numbers of every width, and for the first and last times" {
  sample = u32(10.pow(each(0..=9)) - each(0, 1))
  taken_at = time.UnixSeconds(each(-62_167_219_200, -1, 253_402_300_799))
  expect_row_matches_file(
    Measurement { ..sage, sample, taken_at },
    10.pow(each(1..=9)) - each(1, 2),
  )
}

// Joins the heading and the rows of the readings from `first` up to `end`.
fn joined(readings: [Measurement], first: Size, end: Size) -> List<u8> {
  var file = concat(["reading,sample,taken_at,L*,a*,b*\n"])
  for index in first..end { file.extend(row_of(readings[index], index)) }
  file
}

fn expect_contents(sheet: Sheet, file: [u8]) {
  entry = sheet.entry(7)
  expect entry.is_read_only and entry.first_cluster == 7
  expect entry.size == file.size and entry.checksum == xxh.xxh64(file)

  var sectors = List<u8>()
  for offset in 0..file.size / 512 + 2 {
    var sector = [u8(0); 512]
    sheet.write_sector(u16(offset), edit sector)
    sectors.extend(sector)
  }

  expect sectors.starts_with(file) and sectors[file.size..].all(byte => byte == 0)
}

test "a sheet's sectors hold its heading and its rows, wherever it ends" {
  // Where a row falls in its sector repeats every 256 rows.
  for rows in 1..=260 {
    readings = samples.measurements(rows)
    expect_contents(Sheet(readings, 0), joined(readings, 0, rows))
  }
}

test "each sheet has the next 10,000 readings, and the last has what remains" {
  readings = samples.measurements(20_003)
  expect_contents(Sheet(readings, 0), joined(readings, 0, 10_000))
  expect_contents(Sheet(readings, 1), joined(readings, 10_000, 20_000))
  expect_contents(Sheet(readings, 2), joined(readings, 20_000, 20_003))
  expect [0, 1, 10_000, 10_001, 20_003].map(size => count(size)) == [0, 1, 1, 2, 3]
}

test "the first and the last possible sheets have their numbers" {
  rows = samples.measurements(10_000)
  expect valid_name(Sheet(rows, 0).entry(7).name) == "sheet-000001.csv"

  last = Sheet { index: 199_999, rows }
  expect valid_name(last.entry(7).name) == "sheet-200000.csv"
  expect last.row(0).starts_with("1999990001,") and last.row(9999).starts_with("2000000000,")
}
