// A meter that is plugged into the simulated host. It only asks for recipes when a test says so.

import ../host { Host, Write }
import ../thumbdrive { Drive, Sector }
import ./samples

// A file's name and its contents.
pub type File = (Text, List<u8>)

pub data Rejected { name: Text }

// `offers` has what the last `ask` was offered, even if it failed.
pub data Bench { drive: Drive, host: Host, offers: List<File> = [] }

pub fn Bench.new(take drive: Drive = Drive.connect([])) -> Bench {
  Bench { host: Host.mount(drive), drive }
}

// Files here straddle two table sectors and two directory sectors, either of which can arrive
// alone. Only 15 clusters are left, so they're often reused and sometimes run out.
pub fn Bench.crowded() -> Bench {
  var bench = Bench(Drive.connect([], slots: 300))
  bench.save("filler", filler())
  for n in 0..5 { bench.save("{n}.txt", "") }
  bench
}

pub fn filler() -> List<u8> { samples.contents(124 * 1024) }

// Gives some writes to the drive.
pub fn Bench.send(edit self, writes: [Write]) {
  for write in writes { @drive.write(write.number, write.bytes) }
}

// Has the host flush, and sends all of its writes.
pub fn Bench.sync(edit self) {
  writes = @host.flush()
  @send(writes)
}

// Each of these changes a file, in a flush whose writes all arrive.

pub fn Bench.save(edit self, name: Str, contents: [u8]) {
  @host.save(@drive, name, contents)
  @sync()
}

pub fn Bench.rename(edit self, name: Str, new_name: Str) {
  @host.rename(@drive, name, new_name)
  @sync()
}

pub fn Bench.delete(edit self, name: Str) {
  @host.delete(@drive, name)
  @sync()
}

// Has the host save a file and flush, and returns the writes without sending them.
pub fn Bench.writes_to_save(edit self, name: Str, contents: [u8]) -> List<Write> {
  @host.save(@drive, name, contents)
  @host.flush()
}

// The writes that save a file of one sector.
pub data SmallSave { table: Write, directory: Write, data: Write }

pub fn SmallSave.new(writes: [Write]) -> SmallSave {
  [table, directory, data] =
    writes.sorted_by(write => write.number) else panic("a small save has three writes")
  SmallSave { table, directory, data }
}

// Calls `offer_recipes`, and returns what was offered. The meter takes each that isn't named here.
pub fn Bench.ask(edit self, put_off: [Str] = [], reject: [Str] = []) -> List<File> {
  @offers.clear()
  @drive.offer_recipes(recipe => {
    @offers.push((recipe.name, recipe.contents()))
    if reject.has(recipe.name) { fail Rejected { name: recipe.name } }
    if put_off.has(recipe.name) { :later } else { :taken }
  })

  @offers
}

// Calls `deliver_recipes`, and returns what the meter got.
pub fn Bench.deliver(edit self) -> List<File> {
  var delivered = List<File>()
  @drive.deliver_recipes(recipe => delivered.push((recipe.name, recipe.contents())))
  delivered
}

// Sends some writes, and returns what the meter got by calling `deliver_recipes` after each.
pub fn Bench.send_and_deliver(edit self, writes: [Write]) -> List<File> {
  var delivered = List<File>()
  for write in writes {
    @send([write])
    delivered.append(@deliver())
  }

  delivered
}

// The same, for the writes that save a file.
pub fn Bench.save_and_deliver(edit self, name: Str, contents: [u8]) -> List<File> {
  writes = @writes_to_save(name, contents)
  @send_and_deliver(writes)
}

pub fn Bench.waiting(self) -> Int { @drive.waiting_recipes() }

// These two show what a host that has just mounted would find.

pub fn list(drive: Drive) -> List<Text> { Host.mount(drive).list(drive) }

pub fn open(drive: Drive, name: Str) -> List<u8> { Host.mount(drive).read(drive, name) }

pub fn every_sector(drive: Drive) -> List<Sector> {
  List.filled_by(drive.sector_count(), number => drive.read(number))
}
