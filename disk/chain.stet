// Follows a file from its entry, through the table, to the data sectors that the host has written.

import xxh
import ./entry { Entry }
import ./layout { Layout, links_per_sector, sector_size, sectors_per_cluster, table_start }
import ./overlay { Overlay }
import ./synthesis { last_link }

// Whether a file's entry, its chain and all of its data sectors agree.
pub fn agrees(layout: Layout, written: Overlay, entry: Entry) -> Bool {
  claim result == is_whole(layout, written, entry)

  // A file can't be larger than all that was written. This also cuts short a chain that loops.
  sectors = Int(entry.size).ceil_div(sector_size)
  proof if has_arrived(layout, written, entry) { fits_in_slots(layout, written, entry) }
  if sectors > written.used { return false }

  // Most files that are asked about are still arriving, so the checksum is left until last.
  var cluster = entry.first_cluster
  for index in 0..sectors {
    if step(layout, written, entry, index, edit cluster) is none { return false }
  }

  cluster == last_link and checksum(layout, written, entry) == entry.checksum
}

fn checksum(layout: Layout, written: Overlay, entry: Entry) -> u64 {
  proved require has_arrived(layout, written, entry)

  claim result == xxh.xxh64_spec(contents(layout, written, entry), 0)

  var cluster = entry.first_cluster, hash = xxh.Xxh64()
  spec start = hash
  for index in 0..Int(entry.size).ceil_div(sector_size) {
    // Adding the pieces one at a time is the same as adding them all at once.
    invariant if index == 0 {
      identical(hash, start)
    } else {
      hash.is_after_add(start, gathered(layout, written, entry, index))
    }

    spec before = hash
    piece = step(layout, written, entry, index, edit cluster) else never
    hash.add(piece)
    proof if index > 0 {
      xxh.adds_join64(start, before, hash, gathered(layout, written, entry, index), piece)
    }
  }

  // A new hash that has been given all of the contents has their XXH64.
  proof xxh.new_matches_spec64(start, 0, contents(layout, written, entry))
  hash.digest()
}

// Copies a file to the start of a buffer.
pub fn copy_file(layout: Layout, written: Overlay, entry: Entry, edit buffer: [u8]) {
  proved require has_arrived(layout, written, entry), entry.size <= buffer.size

  claim buffer[..entry.size] == contents(layout, written, entry)
  claim buffer[entry.size..] == (old buffer)[entry.size..]

  var cluster = entry.first_cluster
  for index in 0..Int(entry.size).ceil_div(sector_size) {
    invariant buffer[..min(index * sector_size, entry.size)]
      == gathered(layout, written, entry, index)

    piece = step(layout, written, entry, index, edit cluster) else never
    buffer[index * sector_size..index * sector_size + piece.size].copy_from(piece)
  }
}

// Returns the part of a file that's in its sector at this index, and follows the cluster's link if
// that finishes it. Returns none if there's no such cluster, or the sector hasn't been written.
fn step(layout: Layout, written: Overlay, entry: Entry, index: Size, edit cluster: u32) -> [u8]? {
  from written
  proved require index < sector_count(entry),
    cluster == cluster_after(layout, written, entry, index)

  claim (result is not none) == has_sector(layout, written, entry, index)
  claim if result is some(piece) {
    cluster == cluster_after(layout, written, entry, index + 1)
      and piece.size == min(entry.size - index * sector_size, sector_size)
      and gathered(layout, written, entry, index + 1)
        == gathered(layout, written, entry, index) + piece
  }

  if not 1 <= cluster <= layout.cluster_count { return none }
  within = index % sectors_per_cluster
  sector = try written.get(layout.cluster_start(cluster) + within)
  left = entry.size - index * sector_size
  if within == sectors_per_cluster - 1 or left <= sector_size {
    cluster = link(layout, written, cluster)
  }

  sector[..min(left, sector_size)]
}

// A cluster's link, as the host would read it now.
pub fn link(layout: Layout, written: Overlay, cluster: u32) -> u32 {
  match written.get(table_start + Int(cluster) / links_per_sector) {
    some(sector) => sector.load_le32(4 * (Int(cluster) % links_per_sector))
    none => synthesis.link(layout, cluster)
  }
}

// The claims use these definitions, which follow FORMAT.md's words and numbers.

pub spec fn is_whole(layout: Layout, written: Overlay, entry: Entry) -> Bool {
  has_arrived(layout, written, entry)
    and xxh.xxh64_spec(contents(layout, written, entry), 0) == entry.checksum
}

// The chain ends just where the file does, and every sector on the way has been written.
pub spec fn has_arrived(layout: Layout, written: Overlay, entry: Entry) -> Bool {
  cluster_at(layout, written, entry, (sector_count(entry) + 1) / 2) == 0xffff_ffff
    and every index in 0..sector_count(entry) { has_sector(layout, written, entry, index) }
}

pub spec fn contents(layout: Layout, written: Overlay, entry: Entry) -> [u8] {
  gathered(layout, written, entry, sector_count(entry))
}

pub spec fn sector_count(entry: Entry) -> Int { (Int(entry.size) + 511) / 512 }

pub spec fn cluster_at(layout: Layout, written: Overlay, entry: Entry, links: Int) -> u32 {
  if links <= 0 { return entry.first_cluster }
  link(layout, written, cluster_at(layout, written, entry, links - 1))
}

pub spec fn has_sector(layout: Layout, written: Overlay, entry: Entry, index: Int) -> Bool {
  cluster = cluster_at(layout, written, entry, index / 2)
  index >= 0
    and 1 <= cluster <= layout.cluster_count
    and written.get(layout.data_start + 2 * (Int(cluster) - 1) + index % 2) is not none
}

// The part of a file that's in its first few sectors.
pub spec fn gathered(layout: Layout, written: Overlay, entry: Entry, sectors: Int) -> [u8] {
  if sectors <= 0 { return [] }
  index = sectors - 1
  cluster = cluster_at(layout, written, entry, index / 2)
  sector = written.get(layout.data_start + 2 * (Int(cluster) - 1) + index % 2) else return []
  gathered(layout, written, entry, index) + sector[..max(0, min(entry.size - 512 * index, 512))]
}

// Where a walk is once it has passed some sectors. After the last, it's at the chain's end.
spec fn cluster_after(layout: Layout, written: Overlay, entry: Entry, sectors: Int) -> u32 {
  links = if sectors == sector_count(entry) { (sectors + 1) / 2 } else { sectors / 2 }
  cluster_at(layout, written, entry, links)
}

// A chain that ends has no loop, so each of its sectors has a slot of its own.
proof fn fits_in_slots(layout: Layout, written: Overlay, entry: Entry) {
  require has_arrived(layout, written, entry)

  claim sector_count(entry) <= written.used

  numbers = range_list(0, sector_count(entry)).map(index => {
    layout.data_start + 2 * (Int(cluster_at(layout, written, entry, index / 2)) - 1) + index % 2
  })

  prove every later in 0..numbers.size {
    every index in 0..later { numbers[index] != numbers[later] }
  } by {
    has_no_loop(layout, written, entry, index / 2, later / 2)
  }

  overlay.each_takes_a_slot(written, numbers)
}

proof fn has_no_loop(layout: Layout, written: Overlay, entry: Entry, first: Int, second: Int) {
  spec length = (sector_count(entry) + 1) / 2

  require has_arrived(layout, written, entry), 0 <= first <= second < length

  claim first == second
    or cluster_at(layout, written, entry, first) != cluster_at(layout, written, entry, second)

  // Otherwise the chain would reach its end from the first one too soon.
  go_on_together(layout, written, entry, first, second, length - second)
  prove first == second or has_sector(layout, written, entry, 2 * (first + length - second))
}

proof fn go_on_together(
  layout: Layout,
  written: Overlay,
  entry: Entry,
  first: Int,
  second: Int,
  links: Int,
) {
  require first >= 0, second >= 0, links >= 0
  decreases links

  claim if cluster_at(layout, written, entry, first) == cluster_at(layout, written, entry, second) {
    cluster_at(layout, written, entry, first + links)
      == cluster_at(layout, written, entry, second + links)
  }

  if links > 0 {
    go_on_together(layout, written, entry, first, second, links - 1)
  }
}

// Whether two overlays have the same links and the same data sectors.
pub spec fn hold_the_same_files(layout: Layout, one: Overlay, other: Overlay) -> Bool {
  (every cluster: u32 {
    cluster > layout.cluster_count or link(layout, one, cluster) == link(layout, other, cluster)
  })
    and every number in layout.data_start..layout.sector_count {
      one.get(number) == other.get(number)
    }
}

pub proof fn is_whole_in_both(layout: Layout, one: Overlay, other: Overlay, entry: Entry) {
  require hold_the_same_files(layout, one, other), is_whole(layout, one, entry)

  claim is_whole(layout, other, entry)
    and contents(layout, one, entry) == contents(layout, other, entry)

  same_so_far(layout, one, other, entry, sector_count(entry))
}

proof fn same_so_far(layout: Layout, one: Overlay, other: Overlay, entry: Entry, sectors: Int) {
  require hold_the_same_files(layout, one, other), has_arrived(layout, one, entry)
  require 0 <= sectors <= sector_count(entry)
  decreases sectors

  claim every links in 0..=(sectors + 1) / 2 {
    cluster_at(layout, one, entry, links) == cluster_at(layout, other, entry, links)
  }

  claim every index in 0..sectors { has_sector(layout, other, entry, index) }
  claim gathered(layout, one, entry, sectors) == gathered(layout, other, entry, sectors)

  if sectors > 0 { same_so_far(layout, one, other, entry, sectors - 1) }
}
