// Runs the drive at full size, checks its answers and its memory, and prints how long it took.

import random
import thumbdrive { Drive, Measurement, View }
import time
import unix { Process }
import xxh
import ../host { Host }

const reading_count = 1_000_000

data Wrong { what: Text }

fn check(is_right: Bool, what: Str) {
  if not is_right { fail Wrong { what } }
}

fn peak_memory() -> Int {
  :ok(_, _, peak) = Process.resource_usage() else fail Wrong { what: "the memory can't be read" }
  peak
}

fn timed(
  what: Str,
  count: Int,
  work: fn() fails Wrong | thumbdrive.NoSuchSector | thumbdrive.Full,
) {
  start = Clock.monotonic()
  work()
  taken = Clock.monotonic() - start
  Console.print("{what}: {count} in {taken}, or {taken.micros() * 1000 / count} ns each")
}

fn measurements() -> List<Measurement> {
  var rng = random.new(1)
  List.filled_by(reading_count, index => Measurement {
    sample: u32(index),
    taken_at: time.UnixSeconds(1_799_314_200 + index * 61),
    lightness: u16(rng.below(10_001)),
    a: i16(rng.below(25_600) - 12_800),
    b: i16(rng.below(25_600) - 12_800),
  })
}

fn read_everything(drive: Drive) {
  header = drive.read(0)
  directory = Int(header.load_le32(16))
  data = Int(header.load_le32(20))

  var chains = 0
  timed("table sectors", directory - 1, () => {
    for number in 1..directory {
      links = drive.read(number)
      for at in 0..128 { chains += Int(links.load_le32(4 * at) == 0xffff_ffff) }
    }
  })

  var files = 0
  timed("single files, with their entries", reading_count, () => {
    for number in directory..data {
      for entry in drive.read(number).chunks(64) {
        if entry[44] == 0 { continue }
        file = drive.read(data + 2 * (Int(entry.load_le32(48)) - 1))
        check(xxh.xxh64(file[..entry.load_le32(52)]) == entry.load_le64(56), "a checksum")
        files += 1
      }
    }
  })

  check(chains == reading_count and files == reading_count, "the count of single files")
}

// A million readings make 100 full sheets, whose entries and clusters come after the other files'.
fn time_sheets(drive: Drive, view: View) {
  data = Int(drive.read(0).load_le32(20))

  // Each is timed at its best of three, so that another program can't make it look slow.
  var slowest = 0s
  for number in data - 13..data {
    var best = 1h
    for _ in 0..3 {
      start = Clock.monotonic()
      check(drive.read(number).starts_with("sheet-"), "a sheet's entry")
      best = min(best, Clock.monotonic() - start)
    }

    slowest = max(slowest, best)
  }

  Console.print("slowest sector with {view}: {slowest}")
  check(slowest <= 50ms, "the slowest sector's time")

  // The step is a prime, so this reaches each sector once, and never two running in one sheet.
  first = data + 2 * (29 + if view == :both { reading_count } else { 0 })
  count = 100 * 2 * 645
  start = Clock.monotonic()
  for step in 0..count {
    check(drive.read(first + step * 79_999 % count).has('\n'), "a sheet's sector")
  }

  taken = Clock.monotonic() - start
  Console.print("scattered data sectors with {view}: {count} in {taken}")
  check(taken <= 2s, "the time for the sheets' data")
}

// Adds a reading and takes it back, over and over, and returns the best time of three runs.
fn time_taking_back(edit drive: Drive) -> Duration {
  var best = 1h
  for _ in 0..3 {
    start = Clock.monotonic()
    for sample in 0..1_000_000 {
      bad = Measurement { ..drive.measurements[0], sample: u32(sample) }
      drive.add_measurement(bad)
      check(drive.take_back_measurement() == bad, "the reading that was taken back")
    }

    best = min(best, Clock.monotonic() - start)
  }

  Console.print("1000000 take-backs with {drive.measurements.size} in the list: {best}")
  best
}

fn take_back_a_million(view: View) {
  list = measurements()
  var drive = Drive.connect([], thumbdrive.max_sectors, view: view)
  drive.add_measurement(list[0])
  with_one = time_taking_back(edit drive)

  // Even one pass over the list for each would take thousands of times as long.
  for measurement in list[1..] { drive.add_measurement(measurement) }
  check(time_taking_back(edit drive) <= with_one * 10, "the time to take one back")

  for measurement in reverse list {
    check(drive.take_back_measurement() == measurement, "the order of the take-backs")
  }

  check(drive.take_back_measurement() is none, "a take-back from an empty list")
}

// Compares each row of each sheet with its reading's single file, on a drive that shows both.
fn compare_rows(drive: Drive) {
  header = drive.read(0)
  data = Int(header.load_le32(20))
  var rows = 0
  for number in Int(header.load_le32(16))..data {
    for entry in drive.read(number).chunks(64) {
      if not entry.starts_with("sheet-") { continue }
      check(entry.starts_with("sheet-{(rows / 10_000 + 1).zero_pad(6)}.csv"), "a sheet's name")

      var file = List<u8>(), cluster = Int(entry.load_le32(48))
      while cluster != 0xffff_ffff {
        for half in 0..2 { file.extend(drive.read(data + 2 * (cluster - 1) + half)) }
        cluster = drive.read(1 + cluster / 128).load_le32(4 * (cluster % 128))
      }

      file.truncate(entry.load_le32(52))
      check(xxh.xxh64(file) == entry.load_le64(56), "a sheet's checksum")
      for row in file[33..].chunks(66) {
        single = drive.read(data + 2 * (29 + rows))
        rows += 1
        check(row.replace(" ", "") == concat(["{rows},", single[25..].cut(0).0]), "a row")
      }
    }
  }

  check(rows == reading_count, "the count of rows")
}

// Writes all over the drive, with no regard for its free space.
fn flood(edit drive: Drive) {
  var rng = random.new(2), kept = 0
  timed("writes at random", 1_000_000, () => {
    for _ in 0..1_000_000 {
      drive.write(rng.below(drive.sector_count()), [u8(1); 512]) catch thumbdrive.Full(_) {
        continue
      }

      kept += 1
    }
  })

  check(kept == 64, "the count of writes that were kept")
}

// Saves a recipe that fills the free space, and asks for it after each write. Each later save goes
// over the first, which is the slowest case, since only the checksum shows that it isn't whole yet.
fn save_largest(slots: thumbdrive.SlotCount, saves: Int) {
  var drive = Drive.connect([], thumbdrive.max_sectors, slots)
  var host = Host.mount(drive), rng = random.new(3)
  for save in 1..=saves {
    recipe = rng.bytes((slots - 2) * 128 / 273 * 1024)
    host.save(drive, "large.rcp", recipe)
    var writes = host.flush(), delivered = List<List<u8>>()
    rng.shuffle(edit writes)

    timed("shuffled writes in save {save} of {recipe.size} bytes", writes.size, () => {
      for write in writes {
        drive.write(write.number, write.bytes)
        drive.deliver_recipes(arrived => delivered.push(arrived.contents()))
      }
    })

    check(delivered.size == 1 and delivered[0] == recipe, "the recipe")
  }
}

// Only a recipe's entry arrives. A new host gives all of its clusters to another, and deletes the
// first. The meter puts the other off before it takes it.
fn recover_and_put_off() {
  var drive = Drive.connect([], thumbdrive.max_sectors, 0xffff)
  var host = Host.mount(drive), rng = random.new(4)
  size = (0xffff - 2) * 128 / 273 * 1024
  directory = Int(drive.read(0).load_le32(16))
  host.save(drive, "cut.rcp", rng.bytes(size))
  for write in host.flush() {
    if write.number == directory { drive.write(write.number, write.bytes) }
  }

  recipe = rng.bytes(size)
  host = Host.mount(drive)
  host.save(drive, "large.rcp", recipe)
  host.delete(drive, "cut.rcp")
  for write in host.flush() { drive.write(write.number, write.bytes) }

  var offers = List<Text>()
  timed("askings that put off {size} bytes", 10, () => {
    for _ in 0..10 {
      drive.offer_recipes(offered => {
        offers.push(offered.name)
        :later
      })
    }
  })

  check(offers.size == 10 and drive.waiting_recipes() == 1, "the count of offers")
  drive.deliver_recipes(arrived => check(arrived.contents() == recipe, "the recipe that waited"))
  check(drive.waiting_recipes() == 0, "the count of waiting recipes")
}

// Fills the directory with recipes that share one byte of data, from its last sector to its first.
fn offer_a_full_directory(slots: thumbdrive.SlotCount) {
  var drive = Drive.connect([], thumbdrive.max_sectors, slots), saved = List<Text>()
  data = Int(drive.read(0).load_le32(20))
  for number in reverse Int(drive.read(0).load_le32(16))..data {
    var sector = List<u8>()
    for _ in 0..8 {
      name = "{saved.size}.rcp"
      sector.extend(concat([name, List.filled(44 - name.size, u8(0))]))
      for _ in 0..3 { sector.put_le32(1) }
      sector.put_le64(xxh.xxh64([u8(0)]))
      saved.push(name)
    }

    drive.write(number, sector)
  }

  var offered = List<Text>()
  timed("askings with {saved.size} recipes that aren't whole", 100, () => {
    for _ in 0..100 { drive.deliver_recipes(recipe => offered.push(recipe.name)) }
  })

  var links = drive.read(1)
  links.store_le32(4, 0xffff_ffff)
  drive.write(1, links)
  drive.write(data, [u8(0); 512])
  timed("recipes delivered in one asking", saved.size, () => {
    drive.deliver_recipes(recipe => offered.push(recipe.name))
  })

  check(offered == saved, "the order of the recipes")
}

fn main() {
  list = measurements()
  before = peak_memory()
  var drive = Drive.connect(list, thumbdrive.max_sectors)
  read_everything(drive)
  flood(edit drive)
  for view in [View.sheets, View.both] {
    drive = Drive.connect(drive.disconnect(), thumbdrive.max_sectors, view: view)
    time_sheets(drive, view)
  }

  // The drive takes 37 KiB, and the rest of the margin is for the program's own code and stack.
  // A byte for each reading, or for each MiB of the drive, would go over it.
  growth = peak_memory() - before
  Console.print("memory grew by {growth / 1024} KiB")
  check(growth < 768 << 10, "the memory")

  compare_rows(drive)
  check(drive.disconnect().size == reading_count, "the count of measurements")

  for view in View.all { take_back_a_million(view) }

  save_largest(64, saves: 2)
  save_largest(2048, saves: 2)
  save_largest(0xffff, saves: 1)
  recover_and_put_off()
  offer_a_full_directory(10_000)
}
