// What the claims mean by showing a measurement to the host.

part of thumbdrive

// Whether this measurement has an entry of its own, from which a host gets to its file's bytes, by
// a chain of one cluster.
pub spec fn Drive.shows_reading(self, index: Int) -> Bool {
  number = @layout.first_reading_entries + index / 8
  0 <= index < @measurements.size
    and number < @layout.data_start
    and @read(number) returns entries
    and Entry.decode(entries[64 * (index % 8)..64 * (index % 8) + 64]) is some(found)
    and reading.describes(found, @measurements[index])
    and @shows_link(found.first_cluster, 0xffff_ffff)
    and @read(@layout.data_start + 2 * (Int(found.first_cluster) - 1)) returns data
    and reading.begins_with_file(data, @measurements[index])
}

proof fn reading_is_shown(drive: Drive, index: Int) {
  require drive.is_new(), 0 <= index < drive.layout.single_file_count

  claim drive.shows_reading(index)
}
