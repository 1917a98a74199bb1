// What the claims mean by showing the free space, and by keeping to it. The two lemmas show that it
// covers any choice that FORMAT.md leaves to a host.

part of thumbdrive

pub spec fn Drive.has_slot_for(self, number: Int) -> Bool { @written.get(number) is not none }

// Whether nothing has been kept yet, so that the host reads what a new connection shows.
pub spec fn Drive.is_new(self) -> Bool {
  every number: Int { not @has_slot_for(number) }
}

pub spec fn Drive.is_free_space(self, number: Int) -> Bool { @layout.free_space().has(number) }

pub spec fn Drive.has_kept_to_free_space(self) -> Bool { @written.is_within(@layout.free_space()) }

// Whether the host reads that this many clusters are free, and as many entries are unused.
pub spec fn Drive.shows_room_for(self, count: Int) -> Bool {
  every index in 0..count { @shows_link(index + 1, 0) and @shows_unused_entry(index) }
}

// Whether the host reads that just this many clusters are free.
pub spec fn Drive.shows_free_clusters(self, count: Int) -> Bool {
  count <= @layout.cluster_count
    and every cluster in 1..=@layout.cluster_count { @shows_link(cluster, 0) == (cluster <= count) }
}

internal spec fn Drive.max_recipe_size(self) -> Int { 1024 * @layout.free_clusters }

spec fn Drive.shows_link(self, cluster: Int, link: Int) -> Bool {
  1 <= cluster <= @layout.cluster_count
    and @read(1 + cluster / 128) returns links
    and links.load_le32(4 * (cluster % 128)) == link
}

spec fn Drive.shows_unused_entry(self, index: Int) -> Bool {
  number = @layout.directory_start + index / 8
  index >= 0
    and number < @layout.data_start
    and @read(number) returns entries
    and entries[64 * (index % 8) + 44] is not 1 | 2
}

// The free space has every cluster that a new connection shows as free, and its link.
pub proof fn any_free_cluster_may_be_used(drive: Drive, cluster: u32) {
  require drive.is_new(), cluster <= drive.layout.cluster_count

  spec start = Int(drive.read(0).load_le32(20)) + 2 * (Int(cluster) - 1)
  claim if drive.read(1 + cluster / 128).load_le32(4 * (cluster % 128)) == 0 {
    drive.is_free_space(1 + cluster / 128)
      and drive.is_free_space(start)
      and drive.is_free_space(start + 1)
  }
}

// It also has every entry that's shown as unused, wherever that is in the directory.
pub proof fn any_unused_entry_may_be_used(drive: Drive, number: u32, index: Int) {
  require drive.is_new(), 0 <= index < 8

  spec is_in_directory = drive.read(0).load_le32(16) <= number < drive.read(0).load_le32(20)
  claim if is_in_directory and drive.read(number)[64 * index + 44] is not 1 | 2 {
    drive.is_free_space(number)
  }
}

// The limit on a recipe's size is just the free space that a new connection shows.
internal proof fn free_space_limits_recipes(drive: Drive, count: Size) {
  require drive.is_new(), drive.shows_free_clusters(count)

  claim drive.max_recipe_size() == 1024 * count

  // The next cluster isn't free, so the drive can't have more than were counted.
  prove not drive.shows_link(count + 1, 0)
}
