// The small file that shows one reading. It's computed whenever it's needed, and never stored.

import xxh
import ./entry { Entry, name_size }
import ./fields { put_digits, put_hundredths, put_number, put_time }
import ./layout { ReadingCount }
import ./measurement { Measurement }

const heading = "sample,taken_at,L*,a*,b*\n"
const name_template = "reading-0000000000.csv"
const name_digits_at = 8
const name_digits = 10

// The size of a file whose numbers are all as wide as they can be.
pub const max_file_size =
  heading.size + "4294967295,9999-12-31T23:59:59Z,655.35,-327.68,-327.68\n".size

// Its bytes are padded with zeros.
pub data File { padded: [u8; max_file_size], size: Size } where size <= max_file_size

pub fn File.contents(self) -> [u8] { @padded[..@size] }

pub fn file_of(measurement: Measurement) -> File {
  claim never panics

  var out = [u8(0); max_file_size]
  out[..heading.size].copy_from(heading)
  var at = put_number(edit out, heading.size, measurement.sample, ',')
  at = put_time(edit out, at, measurement.taken_at)
  at = put_hundredths(edit out, at, measurement.lightness, ',')
  at = put_hundredths(edit out, at, measurement.a, ',')
  at = put_hundredths(edit out, at, measurement.b, '\n')
  File { padded: out, size: at }
}

// The entry for the file of the measurement at this index in the meter's list.
pub fn entry_for(measurement: Measurement, index: ReadingCount, first_cluster: u32) -> Entry {
  claim is_single_file_name(result.name)
  claim describes(result, measurement) and result.first_cluster == first_cluster

  var name = [u8(0); name_size]
  name[..name_template.size].copy_from(name_template)
  _ = put_digits(edit name, name_digits_at, u32(index + 1), name_digits, '.')

  file = file_of(measurement)
  checksum = xxh.xxh64(file.contents())
  Entry { name, is_read_only: true, first_cluster, size: u32(file.size), checksum }
}

// A single file's name ends in a "v", which is enough to tell it from any recipe's.
pub spec fn is_single_file_name(field: [u8]) -> Bool {
  field.size == 44 and field[21] == 'v' and field[22] == 0 and every at in 0..21 { field[at] != 0 }
}

// Whether an entry is read-only, and has the size and the checksum of this measurement's file.
pub spec fn describes(entry: Entry, measurement: Measurement) -> Bool {
  file = file_of(measurement)
  entry.is_read_only
    and entry.size == file.size
    and entry.checksum == xxh.xxh64_spec(file.contents(), 0)
}

pub spec fn begins_with_file(sector: [u8; 512], measurement: Measurement) -> Bool {
  file = file_of(measurement)
  sector[..file.size] == file.contents()
}
