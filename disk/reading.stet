// The single file that shows a measurement, and its row in a sheet. Each is computed whenever it's
// needed, and never stored.

import time
import xxh
import ./entry { Entry, name_size }
import ./layout { ReadingCount }

// A color in CIELAB. Its three numbers are in hundredths, so a lightness of 5231 is an L* of 52.31.
pub data Measurement { sample: u32, taken_at: time.UnixSeconds, lightness: u16, a: i16, b: i16 }

const heading = "sample,taken_at,L*,a*,b*\n"
const name_template = "reading-0000000000.csv"
const name_digits_at = 8
const name_digits = 10

// The size of a file whose numbers are all as wide as they can be.
pub const max_file_size =
  heading.size + "4294967295,9999-12-31T23:59:59Z,655.35,-327.68,-327.68\n".size

pub const row_size = "2000000000,4294967295,9999-12-31T23:59:59Z,655.35,-327.68,-327.68\n".size

// Its bytes are padded with zeros.
pub data File { padded: [u8; max_file_size], size: Size } where size <= max_file_size

pub fn File.contents(self) -> [u8] { @padded[..@size] }

pub fn file_of(measurement: Measurement) -> File {
  claim never panics

  var out = [u8(0); max_file_size]
  out[..heading.size].copy_from(heading)
  var at = put_number(edit out, heading.size, measurement.sample, ',')
  at = put_time(edit out, at, measurement.taken_at)
  at = put_hundredths(edit out, at, measurement.lightness, ',')
  at = put_hundredths(edit out, at, measurement.a, ',')
  at = put_hundredths(edit out, at, measurement.b, '\n')
  File { padded: out, size: at }
}

// The entry for the file of the measurement at this index in the meter's list.
pub fn entry_for(measurement: Measurement, index: ReadingCount, first_cluster: u32) -> Entry {
  claim is_reading_name(result.name)
  claim describes(result, measurement) and result.first_cluster == first_cluster

  var name = [u8(0); name_size]
  name[..name_template.size].copy_from(name_template)
  _ = put_digits(edit name, name_digits_at, u32(index + 1), name_digits, '.')

  file = file_of(measurement)
  checksum = xxh.xxh64(file.contents())
  Entry { name, is_read_only: true, first_cluster, size: u32(file.size), checksum }
}

// The row for the measurement at this index in the meter's list. Each field is padded on the left
// to the most that it can need, so where a row is in its sheet doesn't depend on the rows before
// it.
pub fn row_of(measurement: Measurement, index: ReadingCount) -> [u8; row_size] {
  claim never panics

  Measurement { sample, taken_at, lightness, a, b } = measurement
  number = u32(index + 1)
  var out = [u8(' '); row_size]
  var at = put_number(edit out, 10 - digit_count(number), number, ',')
  at = put_number(edit out, at + 10 - digit_count(sample), sample, ',')
  at = put_time(edit out, at, taken_at)
  at = put_hundredths(edit out, at + 6 - hundredths_width(lightness), lightness, ',')
  at = put_hundredths(edit out, at + 7 - hundredths_width(a), a, ',')
  _ = put_hundredths(edit out, at + 7 - hundredths_width(b), b, '\n')
  out
}

// Each of these writes a field at `at`, with the separator that follows it, and returns its end.

fn put_time(edit out: [u8], at: Size, taken_at: time.UnixSeconds) -> Size {
  proved require at + 21 <= out.size

  date = time.date(taken_at.moment())
  clock = time.time_of_day(taken_at.moment())
  var end = put_digits(edit out, at, u32(date.year), 4, '-')
  end = put_digits(edit out, end, u32(date.month), 2, '-')
  end = put_digits(edit out, end, u32(date.day), 2, 'T')
  end = put_digits(edit out, end, u32(clock.hour), 2, ':')
  end = put_digits(edit out, end, u32(clock.minute), 2, ':')
  end = put_digits(edit out, end, u32(clock.second), 2, 'Z')
  out[end] = ','
  end + 1
}

fn put_hundredths(edit out: [u8], at: Size, hundredths: i32, separator: u8) -> Size {
  proved require at + hundredths_width(hundredths) < out.size

  var end = at
  if hundredths < 0 {
    out[end] = '-'
    end += 1
  }

  magnitude = u32(Int(hundredths).abs())
  end = put_number(edit out, end, magnitude / 100, '.')
  put_digits(edit out, end, magnitude % 100, 2, separator)
}

fn put_number(edit out: [u8], at: Size, number: u32, separator: u8) -> Size {
  proved require at + digit_count(number) < out.size

  put_digits(edit out, at, number, digit_count(number), separator)
}

pub inline fn put_digits(
  edit out: [u8],
  at: Size,
  number: u32,
  width: Size,
  separator: u8,
) -> Size {
  proved require at + width < out.size

  var rest = number
  for place in reverse 0..width {
    out[at + place] = '0' + u8(rest % 10)
    rest /= 10
  }

  out[at + width] = separator
  at + width + 1
}

fn hundredths_width(hundredths: i32) -> Size {
  Int(hundredths < 0) + digit_count(u32(Int(hundredths).abs()) / 100) + ".00".size
}

table digit_count(number: u32) -> Size {
  0..=9                     => 1
  10..=99                   => 2
  100..=999                 => 3
  1_000..=9_999             => 4
  10_000..=99_999           => 5
  100_000..=999_999         => 6
  1_000_000..=9_999_999     => 7
  10_000_000..=99_999_999   => 8
  100_000_000..=999_999_999 => 9
  else                      => 10
}

// A reading's name ends in a "v", which is enough to tell it from any recipe's.
pub spec fn is_reading_name(field: [u8]) -> Bool {
  field.size == 44 and field[21] == 'v' and field[22] == 0 and every at in 0..21 { field[at] != 0 }
}

// Whether an entry is read-only, and has the size and the checksum of this measurement's file.
pub spec fn describes(entry: Entry, measurement: Measurement) -> Bool {
  file = file_of(measurement)
  entry.is_read_only
    and entry.size == file.size
    and entry.checksum == xxh.xxh64_spec(file.contents(), 0)
}

pub spec fn begins_with_file(sector: [u8; 512], measurement: Measurement) -> Bool {
  file = file_of(measurement)
  sector[..file.size] == file.contents()
}
