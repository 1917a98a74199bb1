// Follows a file from its entry, through the table, to the data sectors that the host has written.

import crc
import ./entry { Entry }
import ./layout { Layout, links_per_sector, sector_size, sectors_per_cluster, table_start }
import ./overlay { Overlay }
import ./synthesis { last_link }

// Whether a file's entry, its chain and all of its data sectors agree.
pub fn agrees(layout: Layout, written: Overlay, entry: Entry) -> Bool {
  // Most files that are asked about are still arriving, so the checksum is left until last.
  if not walk(layout, written, entry, (_, _) => {}) { return false }

  var checksum: u32 = 0
  _ = walk(layout, written, entry, (_, piece) => { checksum = crc.crc32(checksum, piece) })
  checksum == entry.checksum
}

// Calls visit with each sector's part of a file, and where that part begins. It stops and returns
// false if the chain is broken or has the wrong length, or if a sector hasn't been written.
pub inline fn walk(layout: Layout, written: Overlay, entry: Entry, visit: fn(Size, [u8])) -> Bool {
  // A file can't be larger than all that was written. This also cuts short a chain that loops.
  sectors = Int(entry.size).ceil_div(sector_size)
  if sectors > written.used { return false }

  var cluster = entry.first_cluster
  for index in 0..sectors {
    if not 1 <= cluster <= layout.cluster_count { return false }
    within = index % sectors_per_cluster
    sector = written.get(layout.cluster_start(cluster) + within) else return false
    start = index * sector_size
    visit(start, sector[..min(entry.size - start, sector_size)])

    if within == sectors_per_cluster - 1 or index == sectors - 1 {
      cluster = link(layout, written, cluster)
    }
  }

  cluster == last_link
}

// A cluster's link, as the host would read it now.
fn link(layout: Layout, written: Overlay, cluster: u32) -> u32 {
  match written.get(table_start + Int(cluster) / links_per_sector) {
    some(sector) => sector.load_le32(4 * (Int(cluster) % links_per_sector))
    none => synthesis.link(layout, cluster)
  }
}
