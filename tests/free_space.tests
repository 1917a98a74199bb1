// Hosts that take any free cluster and any unused entry, where the package's own takes the lowest.
// They find the free space by reading the drive, as FORMAT.md says.

import random
import xxh
import ../host { Host, Write }
import ../thumbdrive { Drive, View }
import ./samples

// It keeps a copy of the whole drive. The parts' positions are in bytes.
type RoamingHost { image: List<u8>, directory: Int, data: Int, unflushed: Set<Int> = Set() }

fn RoamingHost.mount(drive: Drive) -> RoamingHost {
  var image = List<u8>()
  for number in 0..drive.sector_count() { image.extend(drive.read(number)) }
  directory = 512 * Int(image.load_le32(16))
  data = 512 * Int(image.load_le32(20))
  RoamingHost { image, directory, data }
}

fn RoamingHost.link(self, cluster: Int) -> Int { @image.load_le32(512 + 4 * cluster) }

fn RoamingHost.free_clusters(self) -> List<Int> {
  List.filled_by(@image.load_le32(24), index => index + 1).filter(cluster => @link(cluster) == 0)
}

fn RoamingHost.entries(self) -> List<Int> {
  List.filled_by((@data - @directory) / 64, index => @directory + 64 * index)
}

fn RoamingHost.unused_entries(self) -> List<Int> {
  @entries().filter(at => @image[at + 44] is not 1 | 2)
}

fn RoamingHost.put(edit self, at: Int, bytes: [u8]) {
  @image[at..][..bytes.size].copy_from(bytes)
  for number in at / 512..=(at + bytes.size - 1) / 512 { @unflushed.add(number) }
}

fn RoamingHost.set_link(edit self, cluster: Int, link: Int) {
  @put(512 + 4 * cluster, u32(link).le_bytes())
}

fn RoamingHost.find(self, name: Str) -> Int? {
  @entries().first_where(at => @image[at + 44] is 1 | 2 and @image[at..][..44].cut(0).0 == name)
}

fn RoamingHost.delete(edit self, name: Str) {
  entry = @find(name) else return
  var cluster = Int(@image.load_le32(entry + 48))
  while cluster != 0xffff_ffff {
    next = @link(cluster)
    @set_link(cluster, 0)
    cluster = next
  }

  @put(entry + 44, [0])
}

// Saves a file that isn't empty to a random entry and random clusters, in place of any of that
// name.
fn RoamingHost.save(edit self, edit rng: random.Rng, name: Str, contents: [u8]) {
  @delete(name)
  var chain = @free_clusters()
  rng.shuffle(edit chain)
  for at, piece in contents.chunks(1024).list() {
    @put(@data + 1024 * (chain[at] - 1), piece)
    @set_link(chain[at], if 1024 * (at + 1) < contents.size { chain[at + 1] } else { 0xffff_ffff })
  }

  var entry = concat([name, List.filled(44 - name.size, u8(0))])
  for field in [1, chain[0], contents.size] { entry.put_le32(u32(field)) }
  entry.put_le64(xxh.xxh64(contents))
  unused = @unused_entries()
  @put(unused[rng.below(unused.size)], entry)
}

// Changes a recipe's entry in a way that isn't a save, since its name and contents stay the same.
fn RoamingHost.tidy(edit self, edit rng: random.Rng, name: Str) {
  entry = @find(name) else return
  match rng.below(3) {
    0 => @put(entry + 44, [u8(rng.between(1, 2))])
    1 => @put(entry + 45, rng.bytes(3))
    else => {
      first = Int(@image.load_le32(entry + 48))
      free = @free_clusters()
      moved = rng.choice(free) else return
      @put(@data + 1024 * (moved - 1), copy @image[@data + 1024 * (first - 1)..][..1024])
      @set_link(moved, @link(first))
      @set_link(first, 0)
      @put(entry + 48, u32(moved).le_bytes())
    }
  }
}

fn RoamingHost.flush(edit self) -> List<Write> {
  replace(edit @unflushed, Set()).keys().map(number => {
    var bytes = [u8(0); 512]
    bytes.copy_from(@image.chunk(number, 512))
    Write { number, bytes }
  })
}

// Flushes in a random order, and returns what the meter got by asking after each write.
fn RoamingHost.sync(edit self, edit rng: random.Rng, edit drive: Drive) -> List<(Text, List<u8>)> {
  var writes = @flush(), delivered = List<(Text, List<u8>)>()
  rng.shuffle(edit writes)
  for write in writes {
    expect drive.write(write.number, write.bytes) succeeds
    drive.deliver_recipes(recipe => delivered.push((recipe.name, recipe.contents())))
  }

  delivered
}

// Writes to every free cluster, link and unused entry. Returns how many slots are left.
fn use_all_free_space(
  reading_count: Size,
  slots: thumbdrive.SlotCount,
  view: View = :single_files,
) -> Int {
  var drive = Drive.connect(samples.measurements(reading_count), 0, slots, view)
  var host = RoamingHost.mount(drive)
  clusters = host.free_clusters()
  entries = host.unused_entries()
  expect entries.size >= clusters.size and clusters.size == (slots - 2) * 128 / 273

  for at in entries { host.put(at, [u8(1); 64]) }
  for cluster in clusters {
    host.set_link(cluster, 0xffff_ffff)
    host.put(host.data + 1024 * (cluster - 1), [u8(1); 1024])
  }

  for write in host.flush() { expect drive.write(write.number, write.bytes) succeeds }

  // The readings' own entries and links can still be flushed.
  for number in 0..host.data / 512 { expect drive.write(number, drive.read(number)) succeeds }
  drive.free_slots()
}

test "a host can use all of the free space at once" {
  // How the shares of a table sector and a directory sector round repeats every 273 slots.
  reading_count = each(0, 1, 8, 15)
  for slots in 5..=280 { _ = use_all_free_space(reading_count, slots) }
}

test "the entries after the last reading take the default drive's last slot" {
  expect use_all_free_space(8, 64) == 1
  expect use_all_free_space(9, 64) == 0
}

test "sheets take none of the free space, and a host can still use all of it" {
  view = each(View.all)
  reading_count = each(0, 1, 7, 8, 9, 10_001)
  (slots, free_clusters) = each((64, 29), (5, 1))
  drive = Drive.connect(samples.measurements(reading_count), 0, slots, view)
  expect RoamingHost.mount(drive).free_clusters().size == free_clusters
  _ = use_all_free_space(reading_count, slots, view)
}

test "each save arrives once and is never refused, wherever the host puts it" (seed: Int) {
  var rng = random.new(seed)
  var drive =
    Drive.connect(samples.measurements(rng.below(20)), rng.below(300), rng.between(28, 70))
  var host = RoamingHost.mount(drive)
  for version in 0..40 {
    // Four files of up to three clusters fit in the twelve that 28 slots give.
    name = "{rng.below(4)}.rcp"
    contents = samples.contents(rng.between(1, 3072), u8(version))
    host.save(edit rng, name, contents)
    expect host.sync(edit rng, edit drive) == [(name, contents)]
    expect drive.waiting_recipes() == 0
    expect Host.mount(drive).read(drive, name) == contents
  }
}

test "only a save delivers a recipe, however the host marks it or moves its data" (seed: Int) {
  var rng = random.new(seed), drive = Drive.connect(samples.measurements(rng.below(20)))
  var host = RoamingHost.mount(drive)
  for version in 0..20 {
    name = "{rng.below(4)}.rcp"
    contents = samples.contents(rng.between(1, 3072), u8(version))
    host.save(edit rng, name, contents)
    host.tidy(edit rng, "{rng.below(4)}.rcp")
    expect host.sync(edit rng, edit drive) == [(name, contents)]

    for _ in 0..3 { host.tidy(edit rng, "{rng.below(4)}.rcp") }
    expect host.sync(edit rng, edit drive).is_empty() and drive.waiting_recipes() == 0
    expect Host.mount(drive).read(drive, name) == contents
  }
}

test "a busy meter is offered recipes in the order of their saves, wherever they are" (seed: Int) {
  var rng = random.new(seed), drive = Drive.connect(samples.measurements(rng.below(20)))
  var host = RoamingHost.mount(drive), saved = List<Text>()
  for version in 0..60 {
    name = "{rng.below(12)}.rcp"
    saved.retain(other => other != name)
    if rng.chance(0.2) {
      host.delete(name)
    } else {
      host.save(edit rng, name, samples.contents(rng.between(1, 2048), u8(version)))
      saved.push(name)
    }

    host.tidy(edit rng, "{rng.below(12)}.rcp")
    var writes = host.flush(), offered = List<Text>()
    rng.shuffle(edit writes)
    for write in writes { drive.write(write.number, write.bytes) }

    taken = "{rng.below(36)}.rcp"
    drive.offer_recipes(recipe => {
      offered.push(recipe.name)
      if recipe.name == taken { :taken } else { :later }
    })

    expect offered == saved
    saved.retain(other => other != taken)
  }
}
