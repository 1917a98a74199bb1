// Sample data that the tests share.

import time
import ../thumbdrive { Measurement }

// This is the reading in FORMAT.md's examples.
pub const sage = Measurement {
  sample: 1042,
  taken_at: time.UnixSeconds(1_799_314_200),
  lightness: 5231,
  a: -1240,
  b: 805,
}

pub const first_sheet = "sheet-000001.csv"
pub const sheet_heading = "reading,sample,taken_at,L*,a*,b*\n"

pub const sheet_of_sage: Text =
  sheet_heading + "         1,      1042,2027-01-07T09:30:00Z, 52.31, -12.40,   8.05\n"

// No two of these are alike, and their files have several sizes.
pub fn measurements(count: Size) -> List<Measurement> {
  List.filled_by(count, index => Measurement {
    sample: u32(index * 7),
    taken_at: time.UnixSeconds(1_799_314_200 + index * 61),
    lightness: u16(index * 977 % 10_001),
    a: i16(index * 1409 % 25_600 - 12_800),
    b: i16(index * 331 % 25_600 - 12_800),
  })
}

// The contents of a file. Each version differs from the others in every byte.
pub fn contents(size: Size, version: u8 = 0) -> List<u8> {
  List.filled_by(size, at => u8(at % 251) +% version)
}
