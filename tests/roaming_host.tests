// A host that takes any free cluster and any unused entry, where the package's own takes the
// lowest. It finds them by reading the drive, as FORMAT.md says, and shares none of its code.

import random
import xxh
import ../host { Write }
import ../thumbdrive { Drive }

// It keeps a copy of the whole drive. The parts' positions are in bytes.
pub type RoamingHost {
  image: List<u8>,
  directory: Int,
  pub readonly data: Int,
  unflushed: Set<Int> = Set(),
}

pub fn RoamingHost.mount(drive: Drive) -> RoamingHost {
  var image = List<u8>()
  for number in 0..drive.sector_count() { image.extend(drive.read(number)) }
  directory = 512 * Int(image.load_le32(16))
  data = 512 * Int(image.load_le32(20))
  RoamingHost { image, directory, data }
}

fn RoamingHost.link(self, cluster: Int) -> Int { @image.load_le32(512 + 4 * cluster) }

pub fn RoamingHost.free_clusters(self) -> List<Int> {
  List.filled_by(@image.load_le32(24), index => index + 1).filter(cluster => @link(cluster) == 0)
}

fn RoamingHost.entries(self) -> List<Int> {
  List.filled_by((@data - @directory) / 64, index => @directory + 64 * index)
}

pub fn RoamingHost.unused_entries(self) -> List<Int> {
  @entries().filter(at => @image[at + 44] is not 1 | 2)
}

pub fn RoamingHost.put(edit self, at: Int, bytes: [u8]) {
  @image[at..][..bytes.size].copy_from(bytes)
  for number in at / 512..=(at + bytes.size - 1) / 512 { @unflushed.add(number) }
}

pub fn RoamingHost.set_link(edit self, cluster: Int, link: Int) {
  @put(512 + 4 * cluster, u32(link).le_bytes())
}

fn RoamingHost.find(self, name: Str) -> Int? {
  @entries().first_where(at => @image[at + 44] is 1 | 2 and @image[at..][..44].cut(0).0 == name)
}

pub fn RoamingHost.delete(edit self, name: Str) {
  entry = @find(name) else return
  var cluster = Int(@image.load_le32(entry + 48))
  while cluster != 0xffff_ffff {
    next = @link(cluster)
    @set_link(cluster, 0)
    cluster = next
  }

  @put(entry + 44, [0])
}

// Saves a file that isn't empty to a random entry and random clusters, in place of any of that
// name.
pub fn RoamingHost.save(edit self, edit rng: random.Rng, name: Str, contents: [u8]) {
  @delete(name)
  var chain = @free_clusters()
  rng.shuffle(edit chain)
  for at, piece in contents.chunks(1024).list() {
    @put(@data + 1024 * (chain[at] - 1), piece)
    @set_link(chain[at], if 1024 * (at + 1) < contents.size { chain[at + 1] } else { 0xffff_ffff })
  }

  var entry = concat([name, List.filled(44 - name.size, u8(0))])
  for field in [1, chain[0], contents.size] { entry.put_le32(u32(field)) }
  entry.put_le64(xxh.xxh64(contents))
  unused = @unused_entries()
  @put(unused[rng.below(unused.size)], entry)
}

// Changes a recipe's entry in a way that isn't a save, since its name and contents stay the same.
pub fn RoamingHost.tidy(edit self, edit rng: random.Rng, name: Str) {
  entry = @find(name) else return
  match rng.below(3) {
    0 => @put(entry + 44, [u8(rng.between(1, 2))])
    1 => @put(entry + 45, rng.bytes(3))
    else => {
      first = Int(@image.load_le32(entry + 48))
      free = @free_clusters()
      moved = rng.choice(free) else return
      @put(@data + 1024 * (moved - 1), copy @image[@data + 1024 * (first - 1)..][..1024])
      @set_link(moved, @link(first))
      @set_link(first, 0)
      @put(entry + 48, u32(moved).le_bytes())
    }
  }
}

pub fn RoamingHost.flush(edit self) -> List<Write> {
  replace(edit @unflushed, Set()).keys().map(number => {
    var bytes = [u8(0); 512]
    bytes.copy_from(@image.chunk(number, 512))
    Write { number, bytes }
  })
}

pub fn RoamingHost.shuffled_flush(edit self, edit rng: random.Rng) -> List<Write> {
  var writes = @flush()
  rng.shuffle(edit writes)
  writes
}
