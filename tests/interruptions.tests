// A host's flush is cut short, and a new host mounts on the same connection.

import random
import ../host { Host, Problem }
import ./bench { Bench, File, filler }
import ./samples

fn Bench.directory_start(self) -> Int { @drive.read(0).load_le32(16) }

// Sends the host's changes to the sectors that are chosen, and mounts a new host.
fn Bench.interrupt(edit self, arrives: fn(Int) -> Bool) {
  writes = @host.flush().filter(write => arrives(write.number))
  @send(writes)
  @host = Host.mount(@drive)
}

fn Bench.entries_named(self, name: Str) -> Int {
  @host.list(@drive).count(listed => listed == name)
}

fn Bench.read(self, name: Str) -> List<u8> { @host.read(@drive, name) }

// A host has saved a.rcp, and only its directory sector has arrived.
fn with_entry_alone() -> Bench {
  var bench = Bench()
  directory = bench.directory_start()
  bench.host.save(bench.drive, "a.rcp", "first")
  bench.interrupt(number => number == directory)
  bench
}

test "saving over an interrupted file spares the file that took its cluster" {
  var bench = with_entry_alone()
  bench.save("b.rcp", "blue")
  bench.save("a.rcp", "again")
  expect bench.read("b.rcp") == "blue" and bench.read("a.rcp") == "again"
  expect bench.deliver() == [("b.rcp", "blue"), ("a.rcp", "again")] and bench.waiting() == 0
}

test "deleting an interrupted file spares the file that took its cluster" {
  var bench = with_entry_alone()
  bench.save("b.rcp", "blue")
  bench.delete("a.rcp")
  expect bench.host.list(bench.drive) == ["b.rcp"] and bench.read("b.rcp") == "blue"
  expect bench.deliver() == [("b.rcp", "blue")] and bench.waiting() == 0
}

test "two readable files can share a cluster, which is free again when both have gone" {
  var bench = with_entry_alone()
  bench.save("b.rcp", "first")
  expect bench.read("a.rcp") == "first"
  (changed, other) = each(("a.rcp", "b.rcp"), ("b.rcp", "a.rcp"))
  if each(true, false) { bench.save(changed, "again") }
  bench.delete(changed)
  expect bench.read(other) == "first"

  bench.delete(other)
  expect bench.save("all", samples.contents(29 * 1024)) succeeds
}

test "a damaged entry doesn't stop another file from being overwritten in place" {
  var bench = with_entry_alone()
  bench.save("b.rcp", "blue")
  bench.save("rest", samples.contents(28 * 1024))
  bench.save("b.rcp", "green")
  expect bench.read("b.rcp") == "green"
}

test "a new host can save over an interrupted file" {
  var bench = with_entry_alone()
  expect bench.read("a.rcp") fails Problem.damaged
  bench.save("a.rcp", "again")
  expect bench.deliver() == [("a.rcp", "again")] and bench.deliver().is_empty()
}

test "a new host can delete an interrupted file" {
  var bench = with_entry_alone()
  bench.delete("a.rcp")
  expect bench.host.list(bench.drive).is_empty() and bench.waiting() == 0
}

// A host has moved a.rcp to the directory's first sector, and its second sector hasn't arrived.
fn with_two_entries() -> Bench {
  var bench = Bench()
  for n in 1..=8 { bench.save("{n}.txt", "") }
  bench.save("a.rcp", "first")
  expect bench.deliver() == [("a.rcp", "first")]

  bench.host.delete(bench.drive, "1.txt")
  bench.host.delete(bench.drive, "a.rcp")
  bench.host.save(bench.drive, "a.rcp", "second")
  lost = bench.directory_start() + 1
  bench.interrupt(number => number != lost)
  expect bench.entries_named("a.rcp") == 2
  bench
}

test "a save leaves one of two entries with its name" {
  var bench = with_two_entries()
  bench.save("a.rcp", "third")
  expect bench.entries_named("a.rcp") == 1
  expect bench.deliver() == [("a.rcp", "third")] and bench.waiting() == 0
}

test "in every order, a save over two entries gives the meter nothing older" {
  var bench = with_two_entries(), recipes = List<File>()
  bench.host.save(bench.drive, "a.rcp", "third")
  var writes = bench.host.flush()
  while not writes.is_empty() {
    write = writes.remove(each(0..writes.size))
    recipes.append(bench.send_and_deliver([write]))
  }

  expect recipes == [("a.rcp", "third")]
}

test "a deletion leaves neither of two entries with its name" {
  var bench = with_two_entries()
  bench.delete("a.rcp")
  expect bench.entries_named("a.rcp") == 0
  expect bench.deliver().is_empty() and bench.waiting() == 0
}

test "a name is refused if any of its entries is read-only, even a damaged one" {
  var bench = with_two_entries()
  number = bench.directory_start() + each(0, 1)
  var sector = bench.drive.read(number)
  sector[44] = 2
  bench.drive.write(number, sector)

  expect bench.host.save(bench.drive, "a.rcp", "third") fails Problem.read_only
  expect bench.host.delete(bench.drive, "a.rcp") fails Problem.read_only
  expect bench.host.flush().is_empty()
}

test "a file whose data was lost can be saved again on a full drive" {
  var bench = Bench()
  directory = bench.directory_start()
  bench.host.save(bench.drive, "a.rcp", samples.contents(29 * 1024))
  bench.interrupt(number => number <= directory)
  expect bench.read("a.rcp") fails Problem.damaged
  bench.save("a.rcp", samples.contents(29 * 1024))
  expect bench.deliver().size == 1
}

test "a broken chain's clusters stay lost, so a save over it can run out of room" {
  var bench = Bench()
  directory = bench.directory_start()
  bench.save("a.rcp", samples.contents(29 * 1024))
  bench.host.save(bench.drive, "a.rcp", "short")
  bench.interrupt(number => number == directory)

  expect bench.host.save(bench.drive, "a.rcp", "again") fails Problem.no_space
  expect bench.host.flush().is_empty()
  bench.delete("a.rcp")
  expect bench.waiting() == 0 and bench.free_bytes() == 0
}

const names: List<Text> = ["a.rcp", "b.rcp", "c.rcp", "d.rcp", "e.rcp"]

// Files are often alike, so that two entries can lead to the same clusters and both be readable.
fn draw_similar_contents(edit rng: random.Rng) -> List<u8> {
  samples.contents(rng.below(5) * 700, u8(rng.below(2)))
}

fn Bench.readable(self) -> Map<Text, List<u8>> {
  var files = Map<Text, List<u8>>()
  for name in names {
    files[name] = @host.read(@drive, name) catch Problem(_) { continue }
  }

  files
}

fn Bench.expect_to_read(self, files: Map<Text, List<u8>>) {
  for name, contents in files { expect @host.read(@drive, name) == contents }
}

// Saves or deletes a few files, and loses any of the writes. Each change has to spare the other
// files, both as its own host sees them and as the next one does.
fn Bench.run_interrupted_host(edit self, edit rng: random.Rng) {
  var untouched = @readable()
  for _ in 0..rng.between(1, 3) {
    name = names[rng.below(names.size)]
    var others = @readable()
    _ = others.swap_remove(name)
    _ = untouched.swap_remove(name)
    if rng.chance(0.3) {
      @host.delete(@drive, name) catch Problem(_) {}
    } else {
      @host.save(@drive, name, draw_similar_contents(edit rng)) catch Problem(_) {}
    }

    @expect_to_read(others)
  }

  share = if rng.chance(0.3) { 1.0 } else { 0.6 }
  @interrupt(_ => rng.chance(share))
  @expect_to_read(untouched)
}

test "saving or deleting a file spares the others, whichever writes were lost" (seed: Int) {
  var rng = random.new(seed), bench = Bench.crowded()
  for _ in 0..30 { bench.run_interrupted_host(edit rng) }
  expect bench.read("filler") == filler()
}

fn Bench.free_bytes(self) -> Int {
  var free = 0
  for number in 1..@directory_start() {
    free += 1024 * @drive.read(number).chunks(4).list().count(link => link.load_le32(0) == 0)
  }

  free
}

test "a new host can save or delete any file, whichever writes were lost" (seed: Int) {
  var rng = random.new(seed), bench = Bench.crowded()
  for _ in 0..rng.between(1, 30) { bench.run_interrupted_host(edit rng) }

  // Each file is dealt with once, so each is still as the interruptions left it.
  for name in names {
    _ = bench.deliver()
    contents = samples.contents(rng.between(1, 3000), version: 2)
    if contents.size <= bench.free_bytes() and rng.chance(0.6) {
      bench.save(name, contents)
      expect bench.entries_named(name) == 1 and bench.read(name) == contents
      expect bench.deliver().count(recipe => recipe == (name, contents)) == 1
    } else if bench.host.list(bench.drive).has(name) {
      bench.delete(name)
      expect bench.entries_named(name) == 0
    }
  }

  expect bench.waiting() == 0
}
