// A host's writes are lost or late, and the same host carries on.

import random
import ../host { Host, Problem, Write }
import ../thumbdrive { Drive }
import ./bench { Bench, SmallSave, filler, list, open }
import ./samples

test "a save that was lost arrives with the next" {
  var bench = Bench()
  bench.save("a.rcp", "old")
  expect bench.deliver() == [("a.rcp", "old")]
  for write in bench.writes_to_save("a.rcp", "new") {
    if each(false, true) { bench.send([write]) }
  }

  bench.save("b.rcp", "blue")
  expect open(bench.drive, "a.rcp") == "new" and open(bench.drive, "b.rcp") == "blue"
  expect bench.deliver() == [("a.rcp", "new"), ("b.rcp", "blue")] and bench.waiting() == 0
}

test "a deletion that was lost arrives with the next save" {
  var bench = Bench()
  eight = List.filled_by(8, index => "{index + 1}.txt")
  for name in eight { bench.save(name, "") }
  bench.save("a.rcp", "old")
  bench.host.delete(bench.drive, "a.rcp")
  _ = bench.host.flush()

  bench.save("1.txt", "hello")
  expect list(bench.drive) == eight
  expect open(bench.drive, "1.txt") == "hello"
  expect bench.deliver().is_empty() and bench.waiting() == 0
}

test "a host can save again while its writes are on their way" {
  var bench = Bench()
  first = bench.writes_to_save("a.rcp", "red")
  second = bench.writes_to_save("b.rcp", "blue")
  expect bench.send_and_deliver(first + second) == [("a.rcp", "red"), ("b.rcp", "blue")]
}

test "a lost write is repeated, even if the drive matches it until an earlier one arrives" {
  var bench = Bench()
  bench.save("a.rcp", "old")
  late = bench.writes_to_save("a.rcp", "new")
  _ = bench.writes_to_save("a.rcp", "old")
  whole = bench.writes_to_save("b.rcp", "blue")
  bench.send(late + whole)
  expect open(bench.drive, "a.rcp") == "old"
}

test "a lost sector of zeros reads right, but its recipe waits until the write is repeated" {
  var bench = Bench()
  zeros = List.filled(512, u8(0))
  save = SmallSave(bench.writes_to_save("a.rcp", zeros))
  bench.send([save.table, save.directory])
  expect open(bench.drive, "a.rcp") == zeros
  expect bench.ask().is_empty() and bench.waiting() == 1

  bench.save("b.rcp", "blue")
  expect bench.ask() == [("a.rcp", zeros), ("b.rcp", "blue")]
}

test "a write that was seen to arrive isn't repeated, and nor is any without a change" {
  var bench = Bench()
  _ = bench.writes_to_save("a.rcp", samples.contents(5000))
  expect bench.host.flush().is_empty()
  bench.save("b.rcp", "blue")
  expect bench.writes_to_save("c.rcp", "red").size == 3
}

test "deleting a file that the drive had no room for ends the refused writes" {
  var drive = Drive.connect([], 1000)
  for number in 900..960 { drive.write(number, [u8(1); 512]) }
  var bench = Bench(drive)
  bench.save("a.rcp", "")
  expect bench.save("a.rcp", samples.contents(5000)) fails thumbdrive.Full {}

  bench.host.delete(bench.drive, "a.rcp")
  bench.save("b.rcp", "blue")
  expect bench.deliver() == [("b.rcp", "blue")]
}

const names: List<Text> = ["a.rcp", "b.rcp", "c.rcp", "d.tmp", "e.tmp"]

// Files are often alike, so a sector often goes back to what it held before. Some are all zeros,
// which read the same whether or not they arrive.
fn draw_contents_or_zeros(edit rng: random.Rng) -> List<u8> {
  size = rng.below(4) * 700
  if rng.chance(0.2) { List.filled(size, u8(0)) } else { samples.contents(size, u8(rng.below(2))) }
}

// Saves, renames or deletes a file, and returns the names that it changed.
fn Bench.change_a_file(edit self, edit rng: random.Rng) -> List<Text> {
  name = names[rng.below(names.size)]
  other = names[rng.below(names.size)]
  listed = @host.list(@drive)
  if listed.has(name) and not listed.has(other) and rng.chance(0.5) {
    @host.rename(@drive, name, other)
    return [name, other]
  }

  if listed.has(name) and rng.chance(0.3) {
    @host.delete(@drive, name)
  } else {
    @host.save(@drive, name, draw_contents_or_zeros(edit rng))
  }

  [name]
}

fn contents_of(host: Host, drive: Drive, name: Str) -> List<u8>? {
  host.read(drive, name) catch Problem.not_found { return none }
}

fn Bench.expect_hosts_to_agree(self, name: Str) {
  expect contents_of(Host.mount(@drive), @drive, name) == contents_of(@host, @drive, name)
}

test "a whole flush leaves every file as its host has it, whatever was lost or late" (seed: Int) {
  var rng = random.new(seed), bench = Bench.crowded()
  var on_their_way = List<Write>(), changed = Set<Text>()
  for _ in 0..40 {
    for _ in 0..rng.between(1, 2) { changed.extend(bench.change_a_file(edit rng)) }
    var writes = bench.host.flush()
    rng.shuffle(edit writes)
    is_whole = rng.chance(0.25)
    share = if is_whole { 1.0 } else { F64(rng.below(3)) / 2.0 }
    on_their_way.append(writes.filter(_ => rng.chance(share)))

    if not is_whole and rng.chance(0.6) { continue }
    for _ in 0..if is_whole { on_their_way.size } else { rng.between(0, on_their_way.size) } {
      bench.send([on_their_way.remove(0)])
    }

    if is_whole {
      changed.clear()
      expect list(bench.drive) == bench.host.list(bench.drive)
      _ = bench.deliver()
      expect bench.waiting() == 0
    }

    for name in names {
      if not changed.has(name) { bench.expect_hosts_to_agree(name) }
    }
  }

  expect open(bench.drive, "filler") == filler()
}
