// What the claims mean by keeping to the free space. The two lemmas show that it covers any choice
// that FORMAT.md leaves to a host.

part of thumbdrive

// Whether nothing has been kept yet, so that the host reads what a new connection shows.
pub spec fn Drive.is_new(self) -> Bool {
  every number: Int { not @has_slot_for(number) }
}

pub spec fn Drive.is_free_space(self, number: Int) -> Bool { @layout.free_space().has(number) }

pub spec fn Drive.has_kept_to_free_space(self) -> Bool { @written.is_within(@layout.free_space()) }

// The free space has every cluster that a new connection shows as free, and its link.
pub proof fn any_free_cluster_may_be_used(drive: Drive, cluster: u32) {
  require drive.is_new(), cluster <= drive.layout.cluster_count

  spec start = Int(drive.read(0).load_le32(20)) + 2 * (Int(cluster) - 1)
  claim if drive.read(1 + cluster / 128).load_le32(4 * (cluster % 128)) == 0 {
    drive.is_free_space(1 + cluster / 128)
      and drive.is_free_space(start)
      and drive.is_free_space(start + 1)
  }
}

// It also has every entry that's shown as unused, wherever that is in the directory.
pub proof fn any_unused_entry_may_be_used(drive: Drive, number: u32, index: Int) {
  require drive.is_new(), 0 <= index < 8

  spec is_in_directory = drive.read(0).load_le32(16) <= number < drive.read(0).load_le32(20)
  claim if is_in_directory and drive.read(number)[64 * index + 44] is not 1 | 2 {
    drive.is_free_space(number)
  }
}
