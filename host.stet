// A simulated computer, for trying a drive without a real one. Like a real one, it keeps its
// changes in a cache, and flushes them as raw sectors that say nothing of files.
//
// It's written from FORMAT.md, and shares none of the drive's code, so that each tests the other.

pub module

import xxh
import ./host/cache { Cache }
import ./host/entries { File, entry_size, padded_name }
import ./thumbdrive { Drive, NoSuchSector, Sector }

const free_link = 0
const end_of_chain = 0xffff_ffff

pub type Problem = not_found | read_only | name_taken | bad_name | no_space | damaged

Problem is Shown {
  fn text(self) -> Text {
    match self {
      :not_found => "there's no such file"
      :read_only => "the file is read-only"
      :name_taken => "another file has that name"
      :bad_name => "a name has 1 to 44 bytes, with no slash or control character"
      :no_space => "there isn't enough free space"
      :damaged => "the drive's contents are damaged"
    }
  }
}

pub data Write { number: Int, bytes: Sector }

pub type Host {
  // These three are positions, which count bytes from the start of the drive.
  table: Int,
  directory: Int,
  data: Int,

  cluster_count: Int,
  cache: Cache,
}

// A host is good for one connection, and each of its methods needs that same drive. It mustn't be
// used again once anything else has written to the drive, since its cache would undo those writes.
pub fn Host.mount(drive: Drive) -> Host fails Problem | NoSuchSector {
  header = drive.read(0)
  if not header.starts_with("PRETEND1") { fail Problem.damaged }

  first_data_sector = Int(header.load_le32(20))
  Host {
    table: 512 * Int(header.load_le32(12)),
    directory: 512 * Int(header.load_le32(16)),
    data: 512 * first_data_sector,
    cluster_count: header.load_le32(24),
    cache: Cache(first_data_sector),
  }
}

pub fn Host.list(self, drive: Drive) -> List<Text> fails NoSuchSector {
  @files(drive).map(file => file.name)
}

pub fn Host.read(self, drive: Drive, name: Str) -> List<u8> fails Problem | NoSuchSector {
  @contents(drive, @find(drive, name) else fail Problem.not_found)
}

// Creates or replaces a file, even a damaged one, and leaves one entry with its name. A file that's
// replaced is overwritten in place, apart from any clusters that another file needs.
pub fn Host.save(edit self, drive: Drive, name: Str, contents: [u8]) fails Problem | NoSuchSector {
  name_field = padded_name(name)
  files = @files(drive)
  existing = writable_entries(files, name)
  position = @entry_for_save(drive, existing)
  needed = contents.size.ceil_div(1024)
  var chain = @own_clusters(drive, files, name)
  chain.append(@free_clusters(drive, needed - chain.size))

  // Nothing has changed until here, so a save that's refused leaves the old file as it was.
  for cluster in chain.split_off(needed) { @set_link(drive, cluster, free_link) }
  for at, cluster in chain {
    @set_link(drive, cluster, chain.get(at + 1) else end_of_chain)
  }

  for at in 0..contents.size by 512 {
    start = @cluster_position(chain[at / 1024]) + at % 1024
    @cache.change(drive, start, contents[at..].first_items(512))
  }

  @cache.change(drive, position, entries.for_save(name_field, chain.first() else 0, contents))
  for file in existing {
    if file.position != position { @remove_entry(drive, file) }
  }
}

pub fn Host.rename(edit self, drive: Drive, name: Str, new_name: Str) fails Problem | NoSuchSector {
  file = @find(drive, name) else fail Problem.not_found
  if file.is_read_only { fail Problem.read_only }
  if @find(drive, new_name) is not none { fail Problem.name_taken }
  @cache.change(drive, file.position, padded_name(new_name))
}

// Deletes a file, even a damaged one, and leaves no entry with its name.
pub fn Host.delete(edit self, drive: Drive, name: Str) fails Problem | NoSuchSector {
  files = @files(drive)
  existing = writable_entries(files, name)
  if existing.is_empty() { fail Problem.not_found }
  for cluster in @own_clusters(drive, files, name) { @set_link(drive, cluster, free_link) }
  for file in existing { @remove_entry(drive, file) }
}

// Returns the sectors that have changed since the last flush, each once. If there are any, it also
// repeats the earlier ones that may not have arrived. Give them to the drive in any order, and
// before those of the next flush.
pub fn Host.flush(edit self) -> List<Write> {
  if not @cache.has_unflushed() { return [] }

  // A free cluster's data isn't repeated. The drive may have refused it, and would go on doing so.
  repeated = @cache.possibly_lost().filter(number => not @is_in_freed_cluster(number))
  @cache.flush(repeated)
}

// Whether a sector that this host has changed holds data, in a cluster that's now free.
fn Host.is_in_freed_cluster(self, number: Int) -> Bool {
  if number < @data / 512 { return false }

  // A save sets the link of each cluster that it writes, so that's in the cache.
  cluster = (512 * number - @data) / 1024 + 1
  link_in(@cache.read_changed(@link_sector(cluster)), cluster) == free_link
}

fn Host.files(self, drive: Drive) -> List<File> {
  var files = List<File>()
  for start in @directory..@data by 512 {
    sector = @cache.read(drive, start / 512)
    for at in 0..512 by entry_size {
      entry = sector[at..at + entry_size]
      if entries.is_in_use(entry) { files.push(File.decode(entry, start + at)) }
    }
  }

  files
}

fn Host.find(self, drive: Drive, name: Str) -> File? {
  @files(drive).first_where(file => file.name == name)
}

// An interruption can leave several entries with one name.
fn writable_entries(files: [File], name: Str) -> List<File> {
  named = files.filter(file => file.name == name)
  if named.any(file => file.is_read_only) { fail Problem.read_only }
  named
}

// Of several entries, a save keeps a damaged one if it can. The others' removal may arrive first,
// and the meter would then be offered what a readable one held.
fn Host.entry_for_save(self, drive: Drive, existing: [File]) -> Int {
  if existing.size > 1
      and existing.first_where(file => not @is_readable(drive, file)) is some(damaged) {
    return damaged.position
  }

  existing.first()?.position else @unused_entry(drive)
}

fn Host.unused_entry(self, drive: Drive) -> Int {
  for position in @directory..@data by entry_size {
    sector = @cache.read(drive, position / 512)
    if not entries.is_in_use(sector[position % 512..][..entry_size]) { return position }
  }

  fail Problem.no_space
}

fn Host.contents(self, drive: Drive, file: File) -> List<u8> {
  var contents = List<u8>()
  for cluster in @chain(drive, file) {
    for half in 0..2 {
      contents.extend(@cache.read(drive, @cluster_position(cluster) / 512 + half))
    }
  }

  contents.truncate(file.size)
  if xxh.xxh64(contents) != file.checksum { fail Problem.damaged }
  contents
}

fn Host.chain(self, drive: Drive, file: File) -> List<Int> {
  var chain = List<Int>(), cluster = file.first_cluster
  for _ in 0..file.size.ceil_div(1024) {
    if not 1 <= cluster <= @cluster_count { fail Problem.damaged }

    // A chain that loops soon meets its own midpoint, so a huge size can't make this walk long.
    if chain.get(chain.size / 2) == cluster { fail Problem.damaged }
    chain.push(cluster)
    cluster = link_in(@cache.read(drive, @link_sector(cluster)), cluster)
  }

  if file.size > 0 and cluster != end_of_chain { fail Problem.damaged }
  chain
}

// The clusters that may be overwritten or freed along with a name's entries. An interruption can
// leave a chain leading into another file's, so this leaves out all that a readable file needs.
// A broken chain can't be trusted, and gives none.
fn Host.own_clusters(self, drive: Drive, files: [File], name: Str) -> List<Int> {
  var own = Set<Int>()
  for file in files {
    if file.name == name {
      own.extend(@chain(drive, file) catch Problem.damaged { continue })
    }
  }

  if own.is_empty() { return [] }
  for other in files {
    if other.name == name { continue }
    chain = @chain(drive, other) catch Problem.damaged { continue }
    if chain.any(cluster => own.has(cluster)) and @is_readable(drive, other) {
      needed = Set.of(chain)
      own.retain(cluster => not needed.has(cluster))
    }
  }

  own.into_list()
}

fn Host.is_readable(self, drive: Drive, file: File) -> Bool {
  _ = @contents(drive, file) catch Problem.damaged { return false }
  true
}

// Returns the lowest free clusters, or none of them if the count isn't positive.
fn Host.free_clusters(self, drive: Drive, count: Int) -> List<Int> {
  var found = List<Int>()
  for first in 0..=@cluster_count by 128 {
    links = @cache.read(drive, @link_sector(first))
    for cluster in max(first, 1)..min(first + 128, @cluster_count + 1) {
      if link_in(links, cluster) == free_link and found.size < count { found.push(cluster) }
    }

    if found.size >= count { return found }
  }

  fail Problem.no_space
}

fn Host.cluster_position(self, cluster: Int) -> Int { @data + 1024 * (cluster - 1) }

// A cluster's link is in this sector of the table, and this many bytes into that.
fn Host.link_sector(self, cluster: Int) -> Int { @table / 512 + cluster / 128 }

fn link_offset(cluster: Int) -> Int { 4 * cluster.floor_mod(128) }

fn link_in(links: Sector, cluster: Int) -> Int { links.load_le32(link_offset(cluster)) }

fn Host.set_link(edit self, drive: Drive, cluster: Int, link: Int) {
  position = 512 * @link_sector(cluster) + link_offset(cluster)
  @cache.change(drive, position, u32(link).le_bytes())
}

fn Host.remove_entry(edit self, drive: Drive, file: File) {
  @cache.change(drive, file.position + entries.kind_at, [entries.unused_kind])
}
