// The files that show the readings together, with a row for each. A full one is far larger than the
// drive's memory, so it's only ever computed a row at a time.

import xxh
import ./entry { Entry, name_size }
import ./fields { digit_count, hundredths_width, put_digits, put_hundredths, put_number, put_time }
import ./layout { ReadingCount, Sector, max_readings, sector_size, sectors_per_cluster }
import ./measurement { Measurement }

const rows_per_sheet = 10_000
const heading = "reading,sample,taken_at,L*,a*,b*\n"
const row_size = "2000000000,4294967295,9999-12-31T23:59:59Z,655.35,-327.68,-327.68\n".size
const name_template = "sheet-000000.csv"
const name_digits_at = 6
const name_digits = 6

pub const clusters_when_full = clusters_with(rows_per_sheet)

// The first sheet's index is 0.
pub type Sheet { index: Size, rows: [Measurement] }
  where index < max_readings / rows_per_sheet, rows.size <= rows_per_sheet

// How many sheets it takes to show this many readings.
pub fn count(readings: ReadingCount) -> Size { readings.ceil_div(rows_per_sheet) }

// How many clusters those sheets take.
pub fn cluster_count(readings: ReadingCount) -> Size {
  claim if readings == 0 { result == 0 } else { just_fit(readings, count(readings), result) }

  rest = readings % rows_per_sheet
  readings / rows_per_sheet * clusters_when_full + if rest > 0 { clusters_with(rest) } else { 0 }
}

pub fn Sheet.new(readings: [Measurement], index: Size) -> Sheet {
  proved require readings.size <= max_readings, index < count(readings.size)

  claim result.contents() == contents(readings, index)

  Sheet { index, rows: readings[index * rows_per_sheet..].first_items(rows_per_sheet) }
}

// This goes through every row for the checksum, since keeping one for each sheet would take memory
// that grows with the readings.
pub fn Sheet.entry(self, first_cluster: u32) -> Entry {
  claim is_sheet_name(result.name) and result.first_cluster == first_cluster
  claim describes(result, @contents())

  var name = [u8(0); name_size]
  name[..name_template.size].copy_from(name_template)
  _ = put_digits(edit name, name_digits_at, u32(@index + 1), name_digits, '.')

  size = u32(size_with(@rows.size))
  Entry { name, is_read_only: true, first_cluster, size, checksum: @checksum() }
}

fn Sheet.checksum(self) -> u64 {
  claim result == xxh.xxh64_spec(@contents(), 0)

  var hash = xxh.Xxh64()
  spec start = hash
  hash.add(heading)
  for at in 0..@rows.size {
    // Adding the lines one at a time is the same as adding them all at once.
    invariant hash.is_after_add(start, @lines_before(at))

    spec before = hash
    row = @row(at)
    hash.add(row)
    proof xxh.adds_join64(start, before, hash, @lines_before(at), row)
  }

  proof xxh.new_matches_spec64(start, 0, @contents())
  hash.digest()
}

// Fills in the sector that's `offset` sectors into the sheet, as far as the sheet goes.
pub fn Sheet.write_sector(self, offset: u16, edit out: Sector) {
  claim is_sector_of(out, @contents(), offset) by { lines_are_in_place(self, @rows.size) }

  start = Int(offset) * sector_size
  if offset == 0 { put_line(edit out, 0, heading) }

  first = max(start - heading.size, 0) / row_size
  end = min((start + sector_size - heading.size).ceil_div(row_size), @rows.size)
  for at in first..end {
    invariant every byte in 0..min(size_with(at) - start, sector_size) {
      out[byte] == @byte_at(start + byte)
    }

    put_line(edit out, size_with(at) - start, @row(at))
  }
}

// A line may cross either end of the sector, so this writes just the part that's inside.
fn put_line(edit out: Sector, at: Int, line: [u8]) {
  proved require -line.size <= at <= sector_size

  claim every byte in 0..sector_size {
    out[byte] == if at <= byte < at + line.size { line[byte - at] } else { (old out)[byte] }
  }

  start = max(at, 0)
  end = min(at + line.size, sector_size)
  out[start..end].copy_from(line[start - at..end - at])
}

fn Sheet.row(self, at: Size) -> [u8; row_size] {
  proved require at < @rows.size

  row_of(@rows[at], @index * rows_per_sheet + at)
}

// The row for the measurement at this index in the meter's list. Each field is padded on the left
// to the most that it can need, so where a row is in its sheet doesn't depend on the rows before
// it.
fn row_of(measurement: Measurement, index: ReadingCount) -> [u8; row_size] {
  claim never panics

  Measurement { sample, taken_at, lightness, a, b } = measurement
  number = u32(index + 1)
  var out = [u8(' '); row_size]
  var at = put_number(edit out, 10 - digit_count(number), number, ',')
  at = put_number(edit out, at + 10 - digit_count(sample), sample, ',')
  at = put_time(edit out, at, taken_at)
  at = put_hundredths(edit out, at + 6 - hundredths_width(lightness), lightness, ',')
  at = put_hundredths(edit out, at + 7 - hundredths_width(a), a, ',')
  _ = put_hundredths(edit out, at + 7 - hundredths_width(b), b, '\n')
  out
}

// The size of the heading and this many rows, which is also where the next row begins.
fn size_with(rows: ReadingCount) -> Size { heading.size + rows * row_size }

fn clusters_with(rows: ReadingCount) -> Size {
  size_with(rows).ceil_div(sectors_per_cluster * sector_size)
}

// The claims use these definitions, which follow FORMAT.md's words and numbers.

// The bytes of the sheet at this index.
pub spec fn contents(readings: [Measurement], index: Int) -> [u8] {
  first = 10_000 * index
  if not 0 <= first < readings.size { return [] }
  rows = readings[first..min(first + 10_000, readings.size)]
  lines(rows, first, rows.size)
}

// The heading and the first few rows. `first` is the first row's index in the meter's list.
pub spec fn lines(rows: [Measurement], first: Int, done: Int) -> [u8] {
  decreases done
  claim if 0 <= done <= rows.size and 0 <= first and first + done <= 2_000_000_000 {
    result.size == 33 + 66 * done
  }

  if not (0 < done <= rows.size and 0 <= first and first + done <= 2_000_000_000) {
    return "reading,sample,taken_at,L*,a*,b*\n"
  }

  lines(rows, first, done - 1) + row_of(rows[done - 1], first + done - 1)
}

pub spec fn Sheet.contents(self) -> [u8] { @lines_before(@rows.size) }

spec fn Sheet.lines_before(self, row: Int) -> [u8] { lines(@rows, 10_000 * @index, row) }

// Whether an entry is read-only, and has this file's size and checksum.
pub spec fn describes(entry: Entry, file: [u8]) -> Bool {
  entry.is_read_only and entry.size == file.size and entry.checksum == xxh.xxh64_spec(file, 0)
}

// Whether a sector begins with the part of a file that's `offset` sectors into it.
pub spec fn is_sector_of(sector: Sector, file: [u8], offset: Int) -> Bool {
  offset >= 0
    and every at in 0..min(file.size - 512 * offset, 512) { sector[at] == file[512 * offset + at] }
}

// Whether the readings need just this many sheets, and those need just this many clusters.
pub spec fn just_fit(readings: Int, sheets: Int, clusters: Int) -> Bool {
  last_rows = readings - 10_000 * (sheets - 1)
  last_clusters = clusters - 645 * (sheets - 1)
  sheets >= 1
    and 1 <= last_rows <= 10_000
    and 1024 * (last_clusters - 1) < 33 + 66 * last_rows <= 1024 * last_clusters
}

// A sheet's name ends in a "v", which is enough to tell it from any recipe's.
pub spec fn is_sheet_name(field: [u8]) -> Bool {
  field.size == 44 and field[15] == 'v' and field[16] == 0 and every at in 0..15 { field[at] != 0 }
}

spec fn Sheet.byte_at(self, position: Int) -> u8 {
  if 0 <= position < 33 { return heading.bytes[position] }
  row = (position - 33) / 66
  if position >= 33 and row < @rows.size { @row(row)[(position - 33) % 66] } else { 0 }
}

// The rows are all of one size, so a byte's position says which of them it's in.
proof fn lines_are_in_place(sheet: Sheet, done: Int) {
  require 0 <= done <= sheet.rows.size
  decreases done

  claim every position in 0..33 + 66 * done {
    sheet.lines_before(done)[position] == sheet.byte_at(position)
  }

  if done > 0 { lines_are_in_place(sheet, done - 1) }
}
