// What the claims mean by showing the readings to the host, in single files or in sheets.

part of thumbdrive

// Whether this reading shows as a single file. That has an entry of its own, from which a host gets
// to its bytes by a chain of one cluster.
pub spec fn Drive.shows_reading(self, index: Int) -> Bool {
  number = @layout.computed_entries_start + index / 8
  0 <= index < @measurements.size
    and number < @layout.data_start
    and @read(number) returns entries
    and Entry.decode(entries[64 * (index % 8)..64 * (index % 8) + 64]) is some(found)
    and single_file.describes(found, @measurements[index])
    and @shows_link(found.first_cluster, 0xffff_ffff)
    and @read(@layout.data_start + 2 * (Int(found.first_cluster) - 1)) returns data
    and single_file.begins_with_file(data, @measurements[index])
}

proof fn single_file_is_shown(drive: Drive, index: Int) {
  require drive.is_new(), 0 <= index < drive.layout.single_file_count

  claim drive.shows_reading(index)
}

// Whether this sheet has an entry of its own, from which a host gets to the sheet's bytes.
pub spec fn Drive.shows_sheet(self, index: Int) -> Bool {
  file = sheet.contents(@measurements, index)
  position = @layout.single_file_count + index
  number = @layout.computed_entries_start + position / 8
  index >= 0
    and number < @layout.data_start
    and @read(number) returns entries
    and Entry.decode(entries[64 * (position % 8)..64 * (position % 8) + 64]) is some(found)
    and sheet.describes(found, file)
    and @shows_chain(found.first_cluster, (file.size + 1023) / 1024)
    and @shows_data(found.first_cluster, file)
}

// Whether the chain that begins at this cluster runs straight on, and ends after this many.
spec fn Drive.shows_chain(self, first: Int, length: Int) -> Bool {
  every cluster in first..first + length {
    @shows_link(cluster, if cluster == first + length - 1 { 0xffff_ffff } else { cluster + 1 })
  }
}

spec fn Drive.shows_data(self, first_cluster: Int, file: [u8]) -> Bool {
  every offset in 0..(file.size + 511) / 512 {
    @read(@layout.data_start + 2 * (first_cluster - 1) + offset) returns data
      and sheet.is_sector_of(data, file, offset)
  }
}

// Whether all of the directory's entries are unused, apart from a run of this many.
pub spec fn Drive.lists_at_most(self, count: Int) -> Bool {
  spare = 8 * (@layout.computed_entries_start - @layout.directory_start)
  every index in 0..8 * (@layout.data_start - @layout.directory_start) {
    spare <= index < spare + count or @shows_unused_entry(index)
  }
}

proof fn sheet_is_shown(drive: Drive, index: Int) {
  require drive.is_new(), 0 <= index < drive.layout.sheet_count
  require drive.measurements.size == drive.layout.reading_count

  claim drive.shows_sheet(index)

  file = sheet.contents(drive.measurements, index)
  first = drive.layout.first_sheet_cluster() + 645 * index
  prove drive.measurements[..drive.layout.reading_count] == drive.measurements
  prove file.size == 33 + 66 * min(drive.measurements.size - 10_000 * index, 10_000)
  prove (file.size + 1023) / 1024 == min(drive.layout.sheet_clusters - 645 * index, 645)
  prove drive.shows_chain(first, (file.size + 1023) / 1024)
  prove drive.shows_data(first, file)
}
