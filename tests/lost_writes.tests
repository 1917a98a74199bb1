// A host's writes are lost or late, and the same host carries on.

import random
import ../host { Host, Problem, Write }
import ../thumbdrive { Drive }
import ./samples

type Bench { drive: Drive, host: Host }

fn Bench.new(slots: thumbdrive.SlotCount = 64) -> Bench {
  drive = Drive.connect([], slots: slots)
  Bench { host: Host.mount(drive), drive }
}

fn Bench.send(edit self, writes: [Write]) {
  for write in writes { @drive.write(write.number, write.bytes) }
}

fn Bench.save(edit self, name: Str, file: [u8]) -> List<Write> {
  @host.save(@drive, name, file)
  @host.flush()
}

fn Bench.save_and_send(edit self, name: Str, file: [u8]) {
  writes = @save(name, file)
  @send(writes)
}

fn Bench.read_afresh(self, name: Str) -> List<u8> { Host.mount(@drive).read(@drive, name) }

fn Bench.ask(edit self) -> List<Text> {
  var recipes = List<Text>()
  @drive.deliver_recipes(recipe => recipes.push(recipe.contents().utf8_lossy()))
  recipes
}

test "a save that was lost arrives with the next" {
  var bench = Bench()
  bench.save_and_send("a.rcp", "old")
  expect bench.ask() == ["old"]
  for write in bench.save("a.rcp", "new") {
    if each(false, true) { bench.send([write]) }
  }

  bench.save_and_send("b.rcp", "blue")
  expect bench.read_afresh("a.rcp") == "new" and bench.read_afresh("b.rcp") == "blue"
  expect bench.ask() == ["new", "blue"] and bench.drive.waiting_recipes() == 0
}

test "a deletion that was lost arrives with the next save" {
  var bench = Bench()
  eight = List.filled_by(8, index => "{index + 1}.txt")
  for name in eight { bench.save_and_send(name, "") }
  bench.save_and_send("a.rcp", "old")
  bench.host.delete(bench.drive, "a.rcp")
  _ = bench.host.flush()

  bench.save_and_send("1.txt", "hello")
  expect Host.mount(bench.drive).list(bench.drive) == eight
  expect bench.read_afresh("1.txt") == "hello"
  expect bench.ask().is_empty() and bench.drive.waiting_recipes() == 0
}

test "a host can save again while its writes are on their way" {
  var bench = Bench(), recipes = List<Text>()
  first = bench.save("a.rcp", "red")
  second = bench.save("b.rcp", "blue")
  for write in first + second {
    bench.send([write])
    recipes.append(bench.ask())
  }

  expect recipes == ["red", "blue"]
}

test "a lost write is repeated, even if the drive matches it until an earlier one arrives" {
  var bench = Bench()
  bench.save_and_send("a.rcp", "old")
  late = bench.save("a.rcp", "new")
  _ = bench.save("a.rcp", "old")
  whole = bench.save("b.rcp", "blue")
  bench.send(late + whole)
  expect bench.read_afresh("a.rcp") == "old"
}

test "a write that was seen to arrive isn't repeated, and nor is any without a change" {
  var bench = Bench()
  _ = bench.save("a.rcp", samples.contents(5000))
  expect bench.host.flush().is_empty()
  bench.save_and_send("b.rcp", "blue")
  expect bench.save("c.rcp", "red").size == 3
}

test "deleting a file that the drive had no room for ends the refused writes" {
  var drive = Drive.connect([], 1000)
  for number in 900..960 { drive.write(number, [u8(1); 512]) }
  var bench = Bench { host: Host.mount(drive), drive }
  bench.save_and_send("a.rcp", "")
  expect bench.save_and_send("a.rcp", samples.contents(5000)) fails thumbdrive.Full {}

  bench.host.delete(bench.drive, "a.rcp")
  bench.save_and_send("b.rcp", "blue")
  expect bench.ask() == ["blue"]
}

const names: List<Text> = ["a.rcp", "b.rcp", "c.rcp", "d.tmp", "e.tmp"]

// Files are often alike, so a sector often goes back to what it held before. Some are all zeros,
// which read the same whether or not they arrive.
fn draw_contents(edit rng: random.Rng) -> List<u8> {
  size = rng.below(4) * 700
  if rng.chance(0.2) { List.filled(size, u8(0)) } else { samples.contents(size, u8(rng.below(2))) }
}

// Saves, renames or deletes a file, and returns the names that it changed.
fn Bench.change_a_file(edit self, edit rng: random.Rng) -> List<Text> {
  name = names[rng.below(names.size)]
  other = names[rng.below(names.size)]
  listed = @host.list(@drive)
  if listed.has(name) and not listed.has(other) and rng.chance(0.5) {
    @host.rename(@drive, name, other)
    return [name, other]
  }

  if listed.has(name) and rng.chance(0.3) {
    @host.delete(@drive, name)
  } else {
    @host.save(@drive, name, draw_contents(edit rng))
  }

  [name]
}

fn contents_of(host: Host, drive: Drive, name: Str) -> List<u8>? {
  host.read(drive, name) catch Problem.not_found { return none }
}

fn Bench.expect_hosts_to_agree(self, name: Str) {
  expect contents_of(Host.mount(@drive), @drive, name) == contents_of(@host, @drive, name)
}

test "a whole flush leaves every file as its host has it, whatever was lost or late" (seed: Int) {
  // The files straddle two table sectors and two directory sectors.
  var rng = random.new(seed), bench = Bench(slots: 300)
  bench.save_and_send("filler", samples.contents(124 * 1024))
  for n in 0..5 { bench.save_and_send("{n}.txt", "") }

  var on_their_way = List<Write>(), changed = Set<Text>()
  for _ in 0..40 {
    for _ in 0..rng.between(1, 2) { changed.extend(bench.change_a_file(edit rng)) }
    var writes = bench.host.flush()
    rng.shuffle(edit writes)
    is_whole = rng.chance(0.25)
    share = if is_whole { 1.0 } else { F64(rng.below(3)) / 2.0 }
    on_their_way.append(writes.filter(_ => rng.chance(share)))

    if not is_whole and rng.chance(0.6) { continue }
    for _ in 0..if is_whole { on_their_way.size } else { rng.between(0, on_their_way.size) } {
      bench.send([on_their_way.remove(0)])
    }

    if is_whole {
      changed.clear()
      expect Host.mount(bench.drive).list(bench.drive) == bench.host.list(bench.drive)
      _ = bench.ask()
      expect bench.drive.waiting_recipes() == 0
    }

    for name in names {
      if not changed.has(name) { bench.expect_hosts_to_agree(name) }
    }
  }

  expect bench.read_afresh("filler") == samples.contents(124 * 1024)
}
