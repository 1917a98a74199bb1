import time
import ../tests/samples { sage }
import ./entry { valid_name }

fn file_text(measurement: Measurement) -> Text { file_of(measurement).contents().utf8_lossy() }

test "a single file, worked by hand" {
  expect file_text(sage)
    == "sample,taken_at,L*,a*,b*\n1042,2027-01-07T09:30:00Z,52.31,-12.40,8.05\n"
}

test "a number between -1 and 0 keeps its sign" {
  expect file_text(Measurement { ..sage, lightness: 0, a: -5, b: -99 })
    .ends_with(",0.00,-0.05,-0.99\n")
}

test "the widest reading just fits" {
  taken_at = time.UnixSeconds(253_402_300_799)
  widest = Measurement { sample: 0xffff_ffff, taken_at, lightness: 65535, a: -32768, b: -32768 }
  expect file_text(widest).ends_with("\n4294967295,9999-12-31T23:59:59Z,655.35,-327.68,-327.68\n")
  expect file_text(widest).size == max_file_size
}

test "a sample's number has all of its digits, and no more" {
  sample = u32(10.pow(each(0..=9)) - each(0, 1))
  expect file_text(Measurement { ..sage, sample }).contains("\n{sample},")
}

test "a file matches a plain version" (measurement: Measurement) {
  colors = [Int(measurement.lightness), Int(measurement.a), Int(measurement.b)].map(
    hundredths => (F64(hundredths) / 100.0).to_fixed(2)
  )

  taken_at = time.Timestamp.of(measurement.taken_at.moment())
  row = "{measurement.sample},{taken_at},{colors.join(",")}"
  expect file_text(measurement) == "sample,taken_at,L*,a*,b*\n{row}\n"
}

test "an entry describes its file" {
  entry = entry_for(sage, 41, 7)
  expect valid_name(entry.name) == "reading-0000000042.csv"
  expect entry.is_read_only and entry.first_cluster == 7 and entry.size == 69
  expect entry.checksum == 0xa3a8_98db_8f8e_1d51  // From a separate XXH64 in Python.
  expect valid_name(entry_for(sage, 1_999_999_999, 7).name) == "reading-2000000000.csv"
}

test "a single file's name has its number, however large that is" (index: ReadingCount) {
  expect valid_name(entry_for(sage, index, 7).name) == "reading-{(index + 1).zero_pad(10)}.csv"
}
