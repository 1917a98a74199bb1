// Where each part of the drive is. FORMAT.md describes the parts.

import ./sheet

pub const sector_size = 512
pub const sectors_per_cluster = 2
pub const links_per_sector = 128
pub const entries_per_sector = 8
pub const table_start = 1

// The header counts sectors in 32 bits, which is 2 TiB. That's room for two billion readings.
pub const max_sectors = 0xffff_ffff
pub const max_readings = 2_000_000_000

pub type Sector = [u8; sector_size]
pub type SectorCount = Int where 0 <= it <= max_sectors
pub type ReadingCount = Int where 0 <= it <= max_readings

// How many written sectors a drive can keep. With fewer than five, it would show no free space.
// Slots are numbered in 16 bits.
pub type SlotCount = Int where 5 <= it <= 0xffff

// Which files a drive shows its readings in. Both kinds at once take more of the 2 TiB.
pub table View | has_single_files: Bool | has_sheets: Bool | max_readings: Size {
  single_files | true                   | false            | max_readings
  sheets       | false                  | true             | max_readings
  both         | true                   | true             | 1_800_000_000
}

// The free clusters come first, then one for each single file, then the sheets', and the rest are
// reserved. In the same way, the directory has spare entries, and then the computed files', which
// are the single files' and the sheets'. A gap between those two would show more unused entries
// than the slots allow for.
pub type Layout {
  pub readonly sector_count: SectorCount,
  pub readonly directory_start: SectorCount,
  pub readonly computed_entries_start: SectorCount,
  pub readonly data_start: SectorCount,
  pub readonly cluster_count: SectorCount,
  pub readonly free_clusters: SectorCount,
  pub readonly reading_count: ReadingCount,
  pub readonly single_file_count: ReadingCount,
  pub readonly sheet_count: ReadingCount,
  pub readonly sheet_clusters: SectorCount,
}
  // The parts are in order, and each has room for what's in it.
  claim table_start < @directory_start < @computed_entries_start <= @data_start
  claim @data_start + @cluster_count * sectors_per_cluster <= @sector_count
  claim @free_clusters + @single_file_count + @sheet_clusters <= @cluster_count
  claim @cluster_count < (@directory_start - table_start) * links_per_sector
  claim (@directory_start - table_start) * links_per_sector <= 1 << 31
  claim @free_clusters <= (@computed_entries_start - @directory_start) * entries_per_sector
  claim @single_file_count + @sheet_count
    <= (@data_start - @computed_entries_start) * entries_per_sector

  // Each kind of file shows all of the readings, or none.
  claim @single_file_count == 0 or @single_file_count == @reading_count
  claim (@sheet_count == 0 and @sheet_clusters == 0)
    or sheet.just_fit(@reading_count, @sheet_count, @sheet_clusters)

// Lays out a drive of `min_sectors`, or a larger one if the readings need it.
pub fn Layout.new(
  reading_count: ReadingCount,
  min_sectors: SectorCount,
  slots: SlotCount,
  view: View,
) -> Layout {
  require reading_count <= view.max_readings

  claim result.reading_count == reading_count and result.sector_count >= min_sectors
  claim result.single_file_count == if view == :sheets { 0 } else { reading_count }
  claim result.sheet_count
    == if view == :single_files { 0 } else { (reading_count + 9999) / 10_000 }

  claim result.free_clusters == (slots - 2) * 128 / 273
  claim result.free_space().size <= slots
  claim never allocates

  single_file_count = if view.has_single_files { reading_count } else { 0 }
  row_count = if view.has_sheets { reading_count } else { 0 }
  sheet_count = sheet.count(row_count)
  sheet_clusters = sheet.cluster_count(row_count)

  free_clusters = clusters_that_fit(slots)
  spare_entry_sectors = free_clusters.ceil_div(entries_per_sector)
  directory_sectors =
    spare_entry_sectors + (single_file_count + sheet_count).ceil_div(entries_per_sector)
  clusters = free_clusters + single_file_count + sheet_clusters

  // The table has a link for every cluster that the whole drive could hold. So it takes one sector
  // in 256, which is one for every 255 others, and one more.
  others = table_start + directory_sectors + clusters * sectors_per_cluster
  sector_count = max(min_sectors, others + others / 255 + 1)
  directory_start = table_start + sector_count / (links_per_sector * sectors_per_cluster) + 1
  data_start = directory_start + directory_sectors

  Layout {
    sector_count,
    directory_start,
    computed_entries_start: directory_start + spare_entry_sectors,
    data_start,
    cluster_count: (sector_count - data_start) / sectors_per_cluster,
    free_clusters,
    reading_count,
    single_file_count,
    sheet_count,
    sheet_clusters,
  }
}

pub fn Layout.free_bytes(self) -> Size { @free_clusters * sectors_per_cluster * sector_size }

pub fn Layout.file_count(self) -> Size { @single_file_count + @sheet_count }

pub fn Layout.first_sheet_cluster(self) -> Size { @free_clusters + @single_file_count + 1 }

// Every sector that a host may have to write to use the free clusters and the unused entries: their
// links, the spare entries, any entries after the last file's, and the clusters themselves.
pub spec fn Layout.free_space(self) -> [Int] {
  claim every number: Int {
    result.has(number)
      == (1 <= number <= 1 + @free_clusters / 128
        or @directory_start <= number < @computed_entries_start
        or @computed_entries_start + @file_count() / 8 <= number < @data_start + 2 * @free_clusters)
  }

  span(1, 1 + @free_clusters / 128 + 1)
    + span(@directory_start, @computed_entries_start)
    + span(@computed_entries_start + @file_count() / 8, @data_start)
    + span(@data_start, @data_start + 2 * @free_clusters)
}

// This is `range_list`, with a claim that says which numbers it has.
spec fn span(start: Int, end: Int) -> [Int] {
  decreases end - start
  claim result.size == max(end - start, 0)
  claim every number: Int { result.has(number) == (start <= number < end) }

  if start < end { span(start, end - 1) + [end - 1] } else { [] }
}

// How many clusters a host can fill with this many slots. Each takes its own sectors and a share of
// a table sector and of a directory sector. Two slots are set aside. Rounding those shares up never
// takes both, which leaves one for the sector that has the last file's entry.
fn clusters_that_fit(slots: SlotCount) -> Int {
  slots_per_table_sector =
    links_per_sector * sectors_per_cluster + 1 + links_per_sector / entries_per_sector

  (slots - 2) * links_per_sector / slots_per_table_sector
}

// The first of a cluster's sectors.
pub fn Layout.cluster_start(self, cluster: u32) -> Int {
  @data_start + (Int(cluster) - 1) * sectors_per_cluster
}

pub fn Layout.write_header(self, edit out: Sector) {
  claim @is_described_by(out)

  out[..8].copy_from("PRETEND1")
  out.store_le32(8, u32(@sector_count))
  out.store_le32(12, table_start)
  out.store_le32(16, u32(@directory_start))
  out.store_le32(20, u32(@data_start))
  out.store_le32(24, u32(@cluster_count))
}

pub spec fn Layout.is_described_by(self, header: Sector) -> Bool {
  header.load_le32(8) == @sector_count
    and header.load_le32(12) == 1
    and header.load_le32(16) == @directory_start
    and header.load_le32(20) == @data_start
    and header.load_le32(24) == @cluster_count
}
