// Computes what a sector holds before the host has written it.

import ./entry { Entry, entry_size }
import ./layout {
  Layout, Sector, entries_per_sector, links_per_sector, sector_size, sectors_per_cluster,
  table_start,
}
import ./measurement { Measurement }
import ./sheet { Sheet }
import ./single_file

pub const free_link: u32 = 0
pub const last_link: u32 = 0xffff_ffff
pub const reserved_link: u32 = 0xffff_fffe

pub fn sector(layout: Layout, readings: [Measurement], number: Int) -> Sector {
  require readings.size == layout.reading_count, 0 <= number < layout.sector_count

  claim if table_start <= number < layout.directory_start {
    every at in 0..links_per_sector {
      result.load_le32(4 * at) == link(layout, u32((number - table_start) * links_per_sector + at))
    }
  }

  claim if number == 0 { layout.is_described_by(result) }
  claim if layout.computed_entries_start <= number < layout.data_start {
    every at in 0..entries_per_sector {
      lists_its_file(layout, readings, number - layout.computed_entries_start, result, at)
    }
  }

  claim if layout.directory_start <= number < layout.data_start {
    lists_only_computed_files(result)
      and lists_nothing_else(layout, number - layout.computed_entries_start, result)
  }

  claim has_its_single_file(layout, readings, number - layout.data_start, result)
  claim has_its_rows(layout, readings, number - layout.data_start, result)

  var out = [u8(0); sector_size]
  if number >= layout.data_start {
    write_data(layout, readings, number - layout.data_start, edit out)
  } else if number >= layout.computed_entries_start {
    write_entries(layout, readings, number - layout.computed_entries_start, edit out)
  } else if number >= layout.directory_start {
    // The spare entries are unused, so they're all zeros.
  } else if number >= table_start {
    write_links(layout, number - table_start, edit out)
  } else {
    layout.write_header(edit out)
  }

  out
}

pub fn link(layout: Layout, cluster: u32) -> u32 {
  if 0 <= cluster - layout.first_sheet_cluster() < layout.sheet_clusters {
    link_in_sheet(layout, cluster)
  } else {
    link_outside_sheets(layout, cluster)
  }
}

fn link_in_sheet(layout: Layout, cluster: u32) -> u32 {
  proved require 0 <= cluster - layout.first_sheet_cluster() < layout.sheet_clusters

  passed = cluster - layout.first_sheet_cluster() + 1
  is_last = passed % sheet.clusters_when_full == 0 or passed == layout.sheet_clusters
  if is_last { last_link } else { cluster + 1 }
}

fn link_outside_sheets(layout: Layout, cluster: u32) -> u32 {
  last_free = u32(layout.free_clusters)
  last_single = u32(layout.free_clusters + layout.single_file_count)
  if cluster == 0 or cluster > last_single {
    reserved_link
  } else if cluster > last_free {
    last_link
  } else {
    free_link
  }
}

// The index counts the single files, and then the sheets.
fn entry_for(layout: Layout, readings: [Measurement], index: Size) -> Entry {
  proved require readings.size == layout.reading_count, index < layout.file_count()

  claim describes_file(layout, readings, index, result)
  claim single_file.is_single_file_name(result.name) or sheet.is_sheet_name(result.name)

  if index < layout.single_file_count {
    return single_file.entry_for(readings[index], index, u32(layout.free_clusters + 1 + index))
  }

  sheet_index = index - layout.single_file_count
  first_cluster = layout.first_sheet_cluster() + sheet_index * sheet.clusters_when_full
  Sheet(readings, sheet_index).entry(u32(first_cluster))
}

// Each of these fills in the sector that's `offset` sectors into its part of the drive.

simd fn write_links(layout: Layout, offset: Size, edit out: Sector) {
  require offset < layout.directory_start - table_start

  claim every at in 0..links_per_sector {
    out.load_le32(4 * at) == link(layout, u32(offset * links_per_sector + at))
  }

  // A sheet's link takes a division, so those have their own loop, and don't slow the others.
  first = offset * links_per_sector
  for at in 0..links_per_sector {
    out.store_le32(4 * at, link_outside_sheets(layout, u32(first) + u32(at)))
  }

  sheets_at = layout.first_sheet_cluster() - first
  for at in max(sheets_at, 0)..min(sheets_at + layout.sheet_clusters, links_per_sector) {
    invariant every other in 0..links_per_sector {
      cluster = u32(first + other)
      out.load_le32(4 * other)
        == if other < at { link(layout, cluster) } else { link_outside_sheets(layout, cluster) }
    }

    out.store_le32(4 * at, link_in_sheet(layout, u32(first + at)))
  }
}

fn write_entries(layout: Layout, readings: [Measurement], offset: Size, edit out: Sector) {
  proved require readings.size == layout.reading_count

  claim every at in 0..entries_per_sector { lists_its_file(layout, readings, offset, out, at) }

  claim if lists_only_computed_files(old out) { lists_only_computed_files(out) }
  claim if lists_nothing_else(layout, offset, old out) { lists_nothing_else(layout, offset, out) }

  first = offset * entries_per_sector
  for index in first..min(first + entries_per_sector, layout.file_count()) {
    invariant every at in 0..index - first { lists_its_file(layout, readings, offset, out, at) }

    entry_for(layout, readings, index).encode(edit out.chunk(index - first, entry_size))
  }
}

fn write_data(layout: Layout, readings: [Measurement], offset: Size, edit out: Sector) {
  proved require readings.size == layout.reading_count

  claim has_its_single_file(layout, readings, offset, out)
  claim has_its_rows(layout, readings, offset, out)

  index = offset / sectors_per_cluster - layout.free_clusters
  within = offset % sectors_per_cluster
  into_sheets = index - layout.single_file_count
  if within == 0 and 0 <= index < layout.single_file_count {
    out[..single_file.max_file_size].copy_from(single_file.file_of(readings[index]).padded)
  } else if 0 <= into_sheets < layout.sheet_clusters {
    sector_in_sheet = into_sheets % sheet.clusters_when_full * sectors_per_cluster + within
    Sheet(readings, into_sheets / sheet.clusters_when_full)
      .write_sector(u16(sector_in_sheet), edit out)
  }
}

pub spec fn lists_only_computed_files(sector: Sector) -> Bool {
  every at in 0..8 {
    name = sector[64 * at..64 * at + 44]
    sector[64 * at + 44] == 0 or single_file.is_single_file_name(name) or sheet.is_sheet_name(name)
  }
}

// Wherever no file belongs, the sector's entry is unused.
pub spec fn lists_nothing_else(layout: Layout, offset: Int, sector: Sector) -> Bool {
  every at in 0..8 {
    0 <= 8 * offset + at < layout.file_count() or sector[64 * at + 44] == 0
  }
}

// If a file belongs at this entry of the sector, the entry describes it and gives its cluster.
pub spec fn lists_its_file(
  layout: Layout,
  readings: [Measurement],
  offset: Int,
  sector: Sector,
  at: Int,
) -> Bool {
  index = 8 * offset + at
  if not (0 <= at < 8 and 0 <= index < layout.file_count()) { return true }

  Entry.decode(sector[64 * at..64 * at + 64]) is some(found)
    and describes_file(layout, readings, index, found)
}

spec fn describes_file(layout: Layout, readings: [Measurement], index: Int, entry: Entry) -> Bool {
  sheet_index = index - layout.single_file_count
  if sheet_index >= 0 {
    return sheet.describes(entry, sheet.contents(readings, sheet_index))
      and entry.first_cluster == layout.first_sheet_cluster() + 645 * sheet_index
  }

  0 <= index < readings.size
    and single_file.describes(entry, readings[index])
    and entry.first_cluster == layout.free_clusters + 1 + index
}

// If this is the first sector of a single file's cluster, it begins with that file.
pub spec fn has_its_single_file(
  layout: Layout,
  readings: [Measurement],
  offset: Int,
  sector: Sector,
) -> Bool {
  index = offset / 2 - layout.free_clusters
  if not (offset % 2 == 0 and 0 <= index < layout.single_file_count <= readings.size) {
    return true
  }

  single_file.begins_with_file(sector, readings[index])
}

// If this sector is in one of a sheet's clusters, it has that part of the sheet.
pub spec fn has_its_rows(
  layout: Layout,
  readings: [Measurement],
  offset: Int,
  sector: Sector,
) -> Bool {
  into_sheets = offset - 2 * (layout.first_sheet_cluster() - 1)
  if not 0 <= into_sheets < 2 * layout.sheet_clusters { return true }

  sheet.is_sector_of(sector, sheet.contents(readings, into_sheets / 1290), into_sheets % 1290)
}
