// The simulated host's cache, which holds each sector that it has changed. It knows nothing of
// files.
//
// A changed sector is unflushed until the next flush. Its write may then be lost or late, so it's
// also unconfirmed until reading the drive shows that it arrived, and later flushes can repeat it.

import xxh
import ../host { Write }
import ../thumbdrive { Drive, Sector }

pub type Cache {
  first_data_sector: Int,
  sectors: Map<Int, Sector> = Map(),
  unflushed: Set<Int> = Set(),

  // For each sector that may not have arrived, the checksums of what the drive may hold now or
  // later: what it was last seen to hold, and then each version that has been flushed since.
  unconfirmed: Map<Int, List<u64>> = Map(),
}

pub fn Cache.new(first_data_sector: Int) -> Cache { Cache { first_data_sector } }

// A sector as the host has it, whether or not its changes have reached the drive.
pub fn Cache.read(self, drive: Drive, number: Int) -> Sector {
  @sectors.get(number) else drive.read(number)
}

// The same with no drive, for a sector that the host is known to have changed.
pub fn Cache.read_changed(self, number: Int) -> read Sector { @sectors[number] }

// Changes some bytes that are all in one sector. The position counts bytes from the drive's start.
pub fn Cache.change(edit self, drive: Drive, position: Int, bytes: [u8]) {
  // A flush has no drive to read, so the first change after one checks what has arrived. A later
  // change mustn't. An unflushed sector's new version isn't among its checksums yet, so it would
  // pass for confirmed. That would also read every unconfirmed sector again for each change.
  if not @has_unflushed() { @confirm_arrivals(drive) }

  number = position / 512
  var sector = @read(drive, number)
  if not @unconfirmed.has(number) { @unconfirmed[number] = [xxh.xxh64(sector)] }
  sector[position % 512..][..bytes.size].copy_from(bytes)
  @sectors[number] = sector
  @unflushed.add(number)
}

pub fn Cache.has_unflushed(self) -> Bool { not @unflushed.is_empty() }

// The sectors that may not have arrived, and that the next flush only has if it repeats them.
pub fn Cache.possibly_lost(self) -> List<Int> {
  @unconfirmed.keys().filter(number => not @unflushed.has(number))
}

// Returns the writes of the sectors that are to be repeated, and then those of the unflushed ones.
pub fn Cache.flush(edit self, repeated: [Int]) -> List<Write> {
  changed = replace(edit @unflushed, Set()).keys()
  for number in changed { @unconfirmed[number].push(xxh.xxh64(@sectors[number])) }
  (repeated + changed).map(number => Write { number, bytes: @sectors[number] })
}

// Reads back the sectors that may not have arrived. It isn't enough for one to match the cache,
// since another version may still be on its way, with the write that undoes it lost.
fn Cache.confirm_arrivals(edit self, drive: Drive) {
  for number, edit versions in @unconfirmed {
    if versions.find(xxh.xxh64(drive.read(number))) is some(held) { versions.remove_range(0, held) }
  }

  // A recipe needs even its zeros to be written, and no read can show that they were.
  zeros = xxh.xxh64([u8(0); 512])
  @unconfirmed.retain((number, versions) => {
    versions.any(version => version != versions[0])
      or (number >= @first_data_sector and versions[0] == zeros)
  })
}
