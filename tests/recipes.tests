// When a save reaches the meter, and when it doesn't.

import crc
import random
import ../host { Host, Problem, Write }
import ../thumbdrive { Drive }
import ./bench { Bench, Rejected, SmallSave, open }
import ./roaming_host { RoamingHost }
import ./samples { contents }

fn with_readings() -> Bench { Bench(Drive.connect(samples.measurements(3), 10_000)) }

// Each number below the factorial of their count picks a different order.
fn in_order(writes: [Write], order: Int) -> List<Write> {
  var left = copy writes, rest = order, picked = List<Write>()
  for choices in reverse 1..=writes.size {
    picked.push(left.remove(rest % choices))
    rest /= choices
  }

  picked
}

test "in every order, a recipe is delivered by its last write" {
  for order in 0..720 {
    var bench = with_readings()
    writes = in_order(bench.writes_to_save("sage.rcp", contents(1600)), order)
    expect writes.size == 6
    expect bench.send_and_deliver(writes[..5]).is_empty()
    expect bench.send_and_deliver(writes[5..]) == [("sage.rcp", contents(1600))]
    expect bench.send_and_deliver(writes).is_empty()
  }
}

test "in every order, a recipe that's overwritten in place is never a mix of the two" {
  for order in 0..120 {
    var bench = with_readings()
    expect bench.save_and_deliver("sage.rcp", contents(1500, 1))
      == [("sage.rcp", contents(1500, 1))]
    writes = in_order(bench.writes_to_save("sage.rcp", contents(1500, 2)), order)
    expect writes.size == 5
    expect bench.send_and_deliver(writes) == [("sage.rcp", contents(1500, 2))]
  }
}

test "a recipe can grow, shrink and go back to what it was" {
  var bench = with_readings()
  for size in [1, 1024, 1025, 29 * 1024, 512, 1] {
    expect bench.save_and_deliver("a.rcp", contents(size)) == [("a.rcp", contents(size))]
  }
}

test "saving one recipe doesn't deliver its neighbors again" {
  var bench = with_readings()
  for n in 0..20 {
    expect bench.save_and_deliver("{n}.rcp", "{n}") == [("{n}.rcp", "{n}".bytes)]
  }
}

test "one write can complete several recipes" {
  var bench = with_readings()
  bench.host.save(bench.drive, "a.rcp", "a")
  writes = bench.writes_to_save("b.rcp", "b").sorted_by(write => -write.number)
  expect bench.send_and_deliver(writes[..writes.size - 1]).is_empty()
  expect bench.waiting() == 2
  expect bench.send_and_deliver(writes) == [("a.rcp", "a"), ("b.rcp", "b")]
  expect bench.waiting() == 0
}

test "a save only counts as waiting once its entry has arrived" {
  var bench = Bench(), counts = List<Int>()
  SmallSave { table, directory, data } = SmallSave(bench.writes_to_save("a.rcp", "blue"))
  for write in [table, data, directory] {
    bench.send([write])
    counts.push(bench.waiting())
  }

  expect counts == [0, 0, 1]
  expect bench.ask() == [("a.rcp", "blue")] and bench.waiting() == 0
}

test "a recipe that's replaced waits once, and one that's deleted doesn't wait" {
  var bench = Bench()
  bench.save("a.rcp", "red")
  bench.save("b.rcp", "green")
  bench.save("a.rcp", "blue")
  bench.delete("b.rcp")
  expect bench.waiting() == 1
  expect bench.ask() == [("a.rcp", "blue")] and bench.waiting() == 0
}

test "an empty file, or one with another suffix, isn't a recipe" {
  var bench = with_readings()
  (name, text) = each(("a.rcp", ""), ("a.txt", "x"), ("a.rcp.bak", "x"), ("rcp", "x"))
  expect bench.save_and_deliver(name, text).is_empty()
  expect bench.waiting() == 0
}

test "a recipe's suffix may be in capitals, and its name may fill the field" {
  var bench = with_readings()
  name = each("SAGE.RCP", "é".repeat(20) + ".rcp")
  expect bench.save_and_deliver(name, "x") == [(name, "x")]
}

test "names may differ only in a capital, and the suffix alone is a name" {
  var bench = Bench()
  bench.save("a.rcp", "red")
  bench.save("A.rcp", "green")
  bench.save(".rcp", "blue")
  expect bench.ask() == [("a.rcp", "red"), ("A.rcp", "green"), (".rcp", "blue")]
}

test "a recipe with an invalid name waits" {
  var bench = with_readings()
  var writes = bench.writes_to_save("a.rcp", "x").sorted_by(write => write.number)
  writes[1].bytes[0] = '/'
  expect bench.send_and_deliver(writes).is_empty() and bench.waiting() == 1
}

test "a temporary file is delivered when it's renamed" {
  var bench = with_readings()
  expect bench.save_and_deliver("a.tmp", "x").is_empty()
  bench.host.rename(bench.drive, "a.tmp", "a.rcp")
  writes = bench.host.flush()
  expect bench.send_and_deliver(writes) == [("a.rcp", "x")]
}

test "a recipe is delivered again if it's deleted and then saved again" {
  var bench = with_readings()
  expect bench.save_and_deliver("a.rcp", "x") == [("a.rcp", "x")]
  bench.host.delete(bench.drive, "a.rcp")
  writes = bench.host.flush()
  expect bench.send_and_deliver(writes).is_empty()
  expect bench.save_and_deliver("a.rcp", "x") == [("a.rcp", "x")]
}

test "deleting a recipe and saving it again in one flush doesn't deliver it again" {
  var bench = with_readings()
  expect bench.save_and_deliver("a.rcp", "x") == [("a.rcp", "x")]
  bench.host.delete(bench.drive, "a.rcp")
  expect bench.save_and_deliver("a.rcp", "x").is_empty()
}

test "a recipe that moves to another entry is delivered again" {
  var bench = with_readings()
  var writes = bench.writes_to_save("a.rcp", "x").sorted_by(write => write.number)
  expect bench.send_and_deliver(writes) == [("a.rcp", "x")]

  writes[1].bytes.copy_items(0, 64, 64)
  writes[1].bytes[44] = 0
  expect bench.send_and_deliver(writes) == [("a.rcp", "x")]
}

test "marking a recipe as read-only, or setting a spare byte, doesn't deliver it again" {
  var bench = with_readings()
  var writes = bench.writes_to_save("a.rcp", "x").sorted_by(write => write.number)
  expect bench.send_and_deliver(writes) == [("a.rcp", "x")]

  writes[1].bytes[each(44..48)] = 2
  expect bench.send_and_deliver(writes).is_empty() and bench.waiting() == 0
}

test "only a save delivers a recipe, however the host marks it or moves its data" (seed: Int) {
  var rng = random.new(seed), bench = Bench(Drive.connect(samples.measurements(rng.below(20))))
  var host = RoamingHost.mount(bench.drive)
  for version in 0..20 {
    name = "{rng.below(4)}.rcp"
    contents = samples.contents(rng.between(1, 3072), u8(version))
    host.save(edit rng, name, contents)
    host.tidy(edit rng, "{rng.below(4)}.rcp")
    expect bench.send_and_deliver(host.shuffled_flush(edit rng)) == [(name, contents)]

    for _ in 0..3 { host.tidy(edit rng, "{rng.below(4)}.rcp") }
    expect bench.send_and_deliver(host.shuffled_flush(edit rng)).is_empty() and bench.waiting() == 0
    expect open(bench.drive, name) == contents
  }
}

test "while two entries have one name, neither is delivered" {
  var bench = with_readings()
  for n in 0..8 { _ = bench.save_and_deliver("{n}.txt", "") }
  _ = bench.save_and_deliver("a.tmp", "new")
  bench.host.delete(bench.drive, "0.txt")

  // The meter is too busy to ask for the old recipe before the host replaces it.
  bench.save("a.rcp", "old")
  bench.host.delete(bench.drive, "a.rcp")
  deletion = bench.host.flush()
  bench.host.rename(bench.drive, "a.tmp", "a.rcp")
  renaming = bench.host.flush().filter(write => not deletion.has(write))
  expect bench.send_and_deliver(renaming).is_empty() and bench.waiting() == 2
  expect bench.send_and_deliver(deletion) == [("a.rcp", "new")]
}

test "a recipe can be copied into a larger buffer" {
  var bench = with_readings(), buffer = [u8(9); 700]
  bench.save("a.rcp", contents(600))
  bench.drive.deliver_recipes(recipe => recipe.copy_to(edit buffer))
  expect buffer == contents(600) + List.filled(100, u8(9))
}

// A write has marked two reserved clusters as free, so the host finds 31 KiB and not 29.
fn with_reserved_clusters_freed() -> Bench {
  var drive = Drive.connect([], 1 << 21), table = drive.read(1)
  for cluster in [30, 31] { table.store_le32(4 * cluster, 0) }
  drive.write(1, table)
  Bench(drive)
}

test "a recipe that's larger than the free space waits, until one that fits replaces it" {
  var bench = with_reserved_clusters_freed()
  for size in [31_744, 29_697] {
    writes = bench.writes_to_save("a.rcp", contents(size))
    expect bench.send_and_deliver(writes).size == 0 and bench.waiting() == 1
    for write in writes { expect bench.drive.read(write.number) == write.bytes }
  }

  var buffer = List.filled(29_696, u8(0))
  bench.save("a.rcp", contents(29_696))

  bench.drive.deliver_recipes(recipe => recipe.copy_to(edit buffer))
  expect buffer == contents(29_696) and bench.waiting() == 0
}

test "a recipe that's too large holds up no other, and waits until it's deleted" {
  var bench = with_reserved_clusters_freed()
  bench.save("a.rcp", contents(29_697))
  bench.save("b.rcp", "blue")
  expect bench.ask() == [("b.rcp", "blue")] and bench.waiting() == 1
  bench.delete("a.rcp")
  expect bench.waiting() == 0
}

test "only its size holds back a recipe that's in reserved clusters" {
  (slots, free) = each((5, 1), (7, 2), (64, 29))
  var drive = Drive.connect([], 1000, slots), table = drive.read(1)
  for cluster in 1..128 {
    table.store_le32(4 * cluster, if cluster > free { 0 } else { 0xffff_fffe })
  }

  drive.write(1, table)

  var bench = Bench(drive)
  expect bench.save_and_deliver("a.rcp", contents(1024 * free + 1)).size == 0
  expect bench.save_and_deliver("a.rcp", contents(1024 * free))
    == [("a.rcp", contents(1024 * free))]
}

test "a host that writes over the header can still save a recipe" {
  var bench = Bench()
  bench.drive.write(0, [u8(0); 512])
  expect bench.drive.read(0) == [u8(0); 512] and bench.drive.free_slots() == 63
  bench.save("a.rcp", "blue")
  expect bench.ask() == [("a.rcp", "blue")]
  expect Host.mount(bench.drive) fails Problem.damaged
}

fn reject(recipe: thumbdrive.Recipe) { fail Rejected { name: recipe.name } }

test "a recipe that the meter rejects doesn't block the others" {
  var bench = with_readings()
  bench.host.save(bench.drive, "a.rcp", "a")
  bench.save("b.rcp", "b")
  for name in ["a.rcp", "b.rcp"] {
    expect bench.drive.deliver_recipes(reject) fails Rejected(rejected) and rejected.name == name
  }

  expect bench.drive.deliver_recipes(reject) succeeds
}

test "a recipe that was rejected isn't waiting, and saving it unchanged doesn't offer it again" {
  var bench = with_readings()
  bench.save("a.rcp", "a")
  expect bench.drive.deliver_recipes(reject) fails Rejected(_)
  expect bench.waiting() == 0
  expect bench.save_and_deliver("a.rcp", "a").is_empty()
}

// Instruments' files often end each block with its own CRC-32. All such files of one size have the
// same CRC-32, and so does any mix of their blocks.
fn with_own_checksums(version: u8) -> List<u8> {
  block = contents(508, version)
  concat([block, crc.crc32(0, block).le_bytes()]).repeat(3)
}

test "recipes that have their own checksums are still told apart" {
  for order in 0..120 {
    var bench = with_readings()
    _ = bench.save_and_deliver("a.rcp", with_own_checksums(1))
    writes = in_order(bench.writes_to_save("a.rcp", with_own_checksums(2)), order)
    expect bench.send_and_deliver(writes) == [("a.rcp", with_own_checksums(2))]
  }
}
