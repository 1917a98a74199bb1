// A plain version of the drive, which keeps every byte of it. It's written from FORMAT.md, and
// calls none of the drive's code.

import time
import xxh
import ../thumbdrive { Measurement, View }

// The parts' positions are in bytes.
pub type PlainDrive {
  image: List<u8>,
  table: Int,
  directory: Int,
  data: Int,
  cluster_count: Int,
  slots: Int,
  free_clusters: Int,
  kept: Set<Int> = Set(),
  delivered: Set<Int> = Set(),

  // An entry's date is the count of writes when it was last changed.
  write_count: Int = 0,
  dates: Map<Int, Int> = Map(),
}

// The format leaves the sizes of the parts to the drive, so they come from the real one's header.
pub fn PlainDrive.new(
  header: [u8; 512],
  measurements: [Measurement],
  slots: Int,
  view: View,
) -> PlainDrive {
  free = (slots - 2) * 128 / 273
  var drive = PlainDrive {
    image: List.filled(512 * Int(header.load_le32(8)), u8(0)),
    table: 512 * Int(header.load_le32(12)),
    directory: 512 * Int(header.load_le32(16)),
    data: 512 * Int(header.load_le32(20)),
    cluster_count: header.load_le32(24),
    slots,
    free_clusters: free,
  }

  drive.put(0, concat(["PRETEND1", header[8..28]]))
  for at in drive.table..drive.directory by 4 { drive.image.store_le32(at, 0xffff_fffe) }
  for cluster in 1..=free { drive.image.store_le32(drive.table + 4 * cluster, 0) }

  var cluster = free + 1
  for index, (name, file) in files(measurements, view) {
    entry = drive.directory + 64 * (free.round_up(8) + index)
    drive.put(entry, name)
    drive.image[entry + 44] = 2
    drive.image.store_le32(entry + 48, u32(cluster))
    drive.image.store_le32(entry + 52, u32(file.size))
    drive.image.store_le64(entry + 56, xxh.xxh64(file))

    drive.put(drive.data + 1024 * (cluster - 1), file)
    for at in 0..file.size by 1024 {
      link = if at + 1024 < file.size { cluster + 1 } else { 0xffff_ffff }
      drive.image.store_le32(drive.table + 4 * cluster, u32(link))
      cluster += 1
    }
  }

  drive
}

// The name and the contents of each file that a new connection shows.
fn files(measurements: [Measurement], view: View) -> List<(Text, Text)> {
  var singles = List<(Text, Text)>(), sheets = List<(Text, Text)>()
  for index, measurement in measurements {
    values = values_of(measurement)
    name = "reading-{(index + 1).zero_pad(10)}.csv"
    singles.push((name, "sample,taken_at,L*,a*,b*\n{values.join(",")}\n"))

    if index % 10_000 == 0 {
      sheets.push(
        ("sheet-{(sheets.size + 1).zero_pad(6)}.csv", "reading,sample,taken_at,L*,a*,b*\n")
      )
    }

    fields = ["{index + 1}"] + values
    padded = List.filled_by(6, at => fields[at].pad_start([10, 10, 20, 6, 7, 7][at]))
    sheets[sheets.size - 1].1.add("{padded.join(",")}\n")
  }

  match view {
    :single_files => singles
    :sheets => sheets
    :both => singles + sheets
  }
}

fn values_of(measurement: Measurement) -> List<Text> {
  colors = [Int(measurement.lightness), Int(measurement.a), Int(measurement.b)].map(
    hundredths => (F64(hundredths) / 100.0).to_fixed(2)
  )

  taken_at = time.Timestamp.of(measurement.taken_at.moment())
  ["{measurement.sample}", "{taken_at}"] + colors
}

fn PlainDrive.put(edit self, at: Int, bytes: [u8]) { @image[at..at + bytes.size].copy_from(bytes) }

pub fn PlainDrive.read(self, number: Int) -> [u8] { @image.chunk(number, 512) }

// Returns false if there's no slot for the sector.
pub fn PlainDrive.write(edit self, number: Int, bytes: [u8]) -> Bool {
  start = 512 * number
  if start < @data and @read(number) == bytes { return true }
  if not @kept.has(number) and @kept.size == @slots { return false }

  @write_count += 1
  for at in 0..512 by 64 {
    if essentials(@image[start + at..][..64]) != essentials(bytes[at..][..64]) {
      _ = @delivered.swap_remove(start + at)
      @dates[start + at] = @write_count
    }
  }

  @kept.add(number)
  @put(start, bytes)
  true
}

// The parts of an entry that make a new save if they change.
fn essentials(entry: [u8]) -> List<u8> {
  if entry[44] is 1 | 2 { concat([entry[..44], entry[52..]]) } else { [] }
}

// Returns the name and the contents of each recipe that's ready, or of the oldest few. Those that
// the meter puts off aren't delivered.
pub fn PlainDrive.deliver(
  edit self,
  most: Int = Int.max_value(),
  put_off: [Text] = [],
) -> List<(Text, List<u8>)> {
  var recipes = List<(Text, List<u8>)>()
  for at in @waiting().sorted_by(entry => (@dates[entry], entry)) {
    if recipes.size == most { break }
    field = @image[at..][..44]
    name = field.trim_end_chars(ascii_set("\u{0}")).utf8() else continue
    if name.bytes.any(byte => byte < 32 or byte is 127 | '/' | '\\') { continue }
    if @entries().count(other => @image[other..][..44] == field) > 1 { continue }
    contents = @contents(at) else continue
    if contents.size > 1024 * @free_clusters { continue }
    recipes.push((name, contents))
    if not put_off.has(name) { @delivered.add(at) }
  }

  recipes
}

pub fn PlainDrive.waiting(self) -> List<Int> {
  @entries().filter(at => {
    is_recipe = @image[at..][..44].cut(0).0.lower_ascii().ends_with(".rcp")
    is_recipe and @image.load_le32(at + 52) > 0 and not @delivered.has(at)
  })
}

fn PlainDrive.entries(self) -> List<Int> {
  List
    .filled_by((@data - @directory) / 64, index => @directory + 64 * index)
    .filter(at => @image[at + 44] is 1 | 2)
}

fn PlainDrive.contents(self, entry: Int) -> List<u8>? {
  var chain = List<Int>(), cluster = Int(@image.load_le32(entry + 48))
  while cluster != 0xffff_ffff {
    if cluster < 1 or cluster > @cluster_count or chain.has(cluster) { return none }
    chain.push(cluster)
    cluster = @image.load_le32(@table + 4 * cluster)
  }

  size = Int(@image.load_le32(entry + 52))
  if chain.size != size.ceil_div(1024) { return none }

  var contents = List<u8>()
  for index in 0..size.ceil_div(512) {
    number = @data / 512 + 2 * (chain[index / 2] - 1) + index % 2
    if not @kept.has(number) { return none }
    contents.extend(@read(number))
  }

  contents.truncate(size)
  if xxh.xxh64(contents) == @image.load_le64(entry + 56) { contents } else { none }
}
