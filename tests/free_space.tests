// How a host uses up the slots. One that keeps to the free space is never refused.

import random
import ../thumbdrive { Drive, Full, View }
import ./bench { Bench, SmallSave, open }
import ./roaming_host { RoamingHost }
import ./samples

// Writes to every free cluster, link and unused entry. Returns how many slots are left.
fn use_all_free_space(
  reading_count: Size,
  slots: thumbdrive.SlotCount,
  view: View = :single_files,
) -> Int {
  var drive = Drive.connect(samples.measurements(reading_count), 0, slots, view)
  var host = RoamingHost.mount(drive)
  clusters = host.free_clusters()
  entries = host.unused_entries()
  expect entries.size >= clusters.size and clusters.size == (slots - 2) * 128 / 273

  for at in entries { host.put(at, [u8(1); 64]) }
  for cluster in clusters {
    host.set_link(cluster, 0xffff_ffff)
    host.put(host.data + 1024 * (cluster - 1), [u8(1); 1024])
  }

  for write in host.flush() { expect drive.write(write.number, write.bytes) succeeds }

  // The computed files' own entries and links can still be flushed.
  for number in 0..host.data / 512 { expect drive.write(number, drive.read(number)) succeeds }
  drive.free_slots()
}

test "a host can use all of the free space at once" {
  // How the shares of a table sector and a directory sector round repeats every 273 slots.
  reading_count = each(0, 1, 8, 15)
  for slots in 5..=280 { _ = use_all_free_space(reading_count, slots) }
}

test "the entries after the last single file take the default drive's last slot" {
  expect use_all_free_space(8, 64) == 1
  expect use_all_free_space(9, 64) == 0
}

test "sheets take none of the free space, and a host can still use all of it" {
  view = each(View.all)
  reading_count = each(0, 1, 7, 8, 9, 10_001)
  (slots, free_clusters) = each((64, 29), (5, 1))
  drive = Drive.connect(samples.measurements(reading_count), 0, slots, view)
  expect RoamingHost.mount(drive).free_clusters().size == free_clusters
  _ = use_all_free_space(reading_count, slots, view)
}

test "each save arrives once and is never refused, wherever the host puts it" (seed: Int) {
  var rng = random.new(seed)
  drive = Drive.connect(samples.measurements(rng.below(20)), rng.below(300), rng.between(28, 70))
  var host = RoamingHost.mount(drive), bench = Bench(drive)
  for version in 0..40 {
    // Four files of up to three clusters fit in the twelve that 28 slots give.
    name = "{rng.below(4)}.rcp"
    contents = samples.contents(rng.between(1, 3072), u8(version))
    host.save(edit rng, name, contents)
    expect bench.send_and_deliver(host.shuffled_flush(edit rng)) == [(name, contents)]
    expect bench.waiting() == 0
    expect open(bench.drive, name) == contents
  }
}

test "deleting a file frees no slots, and writing its clusters again takes none" {
  var bench = Bench()
  first_data_sector = Int(bench.drive.read(0).load_le32(20))
  bench.save("a.rcp", samples.contents(1024))
  expect bench.drive.free_slots() == 60

  bench.delete("a.rcp")
  expect bench.drive.free_slots() == 60
  expect bench.drive.read(first_data_sector) == samples.contents(512)

  bench.save("b.rcp", samples.contents(1024, version: 1))
  expect bench.drive.free_slots() == 60
}

test "a host that marks the single files' entries uses up the room for recipes" {
  var drive = Drive.connect(samples.measurements(400))
  data = Int(drive.read(0).load_le32(20))
  for number in data - 50..data {
    var entries = drive.read(number)
    expect entries.starts_with("reading-")
    entries[45] = 1
    drive.write(number, entries)
  }

  expect drive.free_slots() == 14

  var bench = Bench(drive)
  writes = bench.writes_to_save("a.rcp", samples.contents(6144))
  expect writes.size == 14 and bench.send(writes) succeeds
  expect bench.drive.free_slots() == 0 and bench.ask() == [("a.rcp", samples.contents(6144))]

  save = SmallSave(bench.writes_to_save("b.rcp", "blue"))
  expect bench.send([save.table, save.directory]) succeeds
  expect bench.send([save.data]) fails Full {}
  expect bench.ask().is_empty() and bench.waiting() == 1
}
