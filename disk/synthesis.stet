// Computes what a sector holds before the host has written it.

import ./entry { Entry, entry_size }
import ./layout {
  Layout, Sector, entries_per_sector, links_per_sector, sector_size, sectors_per_cluster,
  table_start,
}
import ./reading { Measurement }

pub const free_link: u32 = 0
pub const last_link: u32 = 0xffff_ffff
pub const reserved_link: u32 = 0xffff_fffe

pub fn sector(layout: Layout, readings: [Measurement], number: Int) -> Sector {
  require readings.size == layout.reading_count, 0 <= number < layout.sector_count

  claim if table_start <= number < layout.directory_start {
    every at in 0..links_per_sector {
      result.load_le32(4 * at) == link(layout, u32((number - table_start) * links_per_sector + at))
    }
  }

  claim if number == 0 { layout.is_described_by(result) }
  claim if layout.first_reading_entries <= number < layout.data_start {
    every at in 0..entries_per_sector {
      lists_its_reading(layout, readings, number - layout.first_reading_entries, result, at)
    }
  }

  claim if layout.directory_start <= number < layout.data_start { lists_only_readings(result) }
  claim has_its_reading(layout, readings, number - layout.data_start, result)

  var out = [u8(0); sector_size]
  if number >= layout.data_start {
    write_data(layout, readings, number - layout.data_start, edit out)
  } else if number >= layout.first_reading_entries {
    write_entries(layout, readings, number - layout.first_reading_entries, edit out)
  } else if number >= layout.directory_start {
    // The spare entries are unused, so they're all zeros.
  } else if number >= table_start {
    write_links(layout, number - table_start, edit out)
  } else {
    layout.write_header(edit out)
  }

  out
}

pub fn link(layout: Layout, cluster: u32) -> u32 {
  last_free = u32(layout.free_clusters)
  last_reading = u32(layout.free_clusters + layout.reading_count)
  if cluster == 0 or cluster > last_reading {
    reserved_link
  } else if cluster > last_free {
    last_link
  } else {
    free_link
  }
}

// Each of these fills in the sector that's `offset` sectors into its part of the drive.

simd fn write_links(layout: Layout, offset: Size, edit out: Sector) {
  require offset < layout.directory_start - table_start

  claim every at in 0..links_per_sector {
    out.load_le32(4 * at) == link(layout, u32(offset * links_per_sector + at))
  }

  first = u32(offset * links_per_sector)
  for at in 0..links_per_sector { out.store_le32(4 * at, link(layout, first + u32(at))) }
}

fn write_entries(layout: Layout, readings: [Measurement], offset: Size, edit out: Sector) {
  proved require readings.size == layout.reading_count

  claim every at in 0..entries_per_sector { lists_its_reading(layout, readings, offset, out, at) }

  claim if lists_only_readings(old out) { lists_only_readings(out) }

  first = offset * entries_per_sector
  for index in first..min(first + entries_per_sector, readings.size) {
    invariant every at in 0..index - first { lists_its_reading(layout, readings, offset, out, at) }

    entry = reading.entry_for(readings[index], index, u32(layout.free_clusters + 1 + index))
    entry.encode(edit out.chunk(index - first, entry_size))
  }
}

fn write_data(layout: Layout, readings: [Measurement], offset: Size, edit out: Sector) {
  claim has_its_reading(layout, readings, offset, out)

  index = offset / sectors_per_cluster - layout.free_clusters
  if offset % sectors_per_cluster == 0 and readings.get(index) is some(measurement) {
    out[..reading.max_file_size].copy_from(reading.file_of(measurement).padded)
  }
}

pub spec fn lists_only_readings(sector: Sector) -> Bool {
  every at in 0..8 {
    sector[64 * at + 44] == 0 or reading.is_reading_name(sector[64 * at..64 * at + 44])
  }
}

// If a reading belongs at this entry of the sector, the entry describes it and gives its cluster.
pub spec fn lists_its_reading(
  layout: Layout,
  readings: [Measurement],
  offset: Int,
  sector: Sector,
  at: Int,
) -> Bool {
  index = 8 * offset + at
  if not (0 <= at < 8 and 0 <= index < readings.size) { return true }

  Entry.decode(sector[64 * at..64 * at + 64]) is some(found)
    and reading.describes(found, readings[index])
    and found.first_cluster == layout.free_clusters + 1 + index
}

// If this is the first sector of a reading's cluster, it begins with that reading's file.
pub spec fn has_its_reading(
  layout: Layout,
  readings: [Measurement],
  offset: Int,
  sector: Sector,
) -> Bool {
  index = offset / 2 - layout.free_clusters
  if not (offset % 2 == 0 and 0 <= index < readings.size) { return true }

  reading.begins_with_file(sector, readings[index])
}
