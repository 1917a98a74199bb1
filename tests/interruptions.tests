// A host's flush is cut short, and a new host mounts on the same connection.

import ../host { Host, Problem }
import ../thumbdrive { Drive }

type Bench { drive: Drive, host: Host }

fn Bench.new() -> Bench {
  drive = Drive.connect([])
  Bench { host: Host.mount(drive), drive }
}

fn Bench.directory_start(self) -> Int { @drive.read(0).load_le32(16) }

// Sends the host's changes to the sectors that are chosen, and mounts a new host.
fn Bench.interrupt(edit self, arrives: fn(Int) -> Bool) {
  for write in @host.flush() {
    if arrives(write.number) { @drive.write(write.number, write.bytes) }
  }

  @host = Host.mount(@drive)
}

fn Bench.sync(edit self) {
  for write in @host.flush() { @drive.write(write.number, write.bytes) }
}

fn Bench.save(edit self, name: Str, file: [u8]) {
  @host.save(@drive, name, file)
  @sync()
}

fn Bench.delete(edit self, name: Str) {
  @host.delete(@drive, name)
  @sync()
}

fn Bench.list(self) -> List<Text> { @host.list(@drive) }

fn Bench.read(self, name: Str) -> Text { @host.read(@drive, name).utf8_lossy() }

// Returns what the meter gets, each as "name: contents".
fn Bench.ask(edit self) -> List<Text> {
  var recipes = List<Text>()
  @drive.deliver_recipes(recipe => recipes.push("{recipe.name}: {recipe.contents().utf8_lossy()}"))
  recipes
}

// A host has saved a.rcp, and only its directory sector has arrived.
fn with_entry_alone() -> Bench {
  var bench = Bench()
  directory = bench.directory_start()
  bench.host.save(bench.drive, "a.rcp", "first")
  bench.interrupt(number => number == directory)
  bench
}

test "saving over an interrupted file spares the file that took its cluster" {
  var bench = with_entry_alone()
  bench.save("b.rcp", "blue")
  bench.save("a.rcp", "again")
  expect bench.read("b.rcp") == "blue" and bench.read("a.rcp") == "again"
  expect bench.ask() == ["a.rcp: again", "b.rcp: blue"] and bench.drive.waiting_recipes() == 0
}

test "deleting an interrupted file spares the file that took its cluster" {
  var bench = with_entry_alone()
  bench.save("b.rcp", "blue")
  bench.delete("a.rcp")
  expect bench.list() == ["b.rcp"] and bench.read("b.rcp") == "blue"
  expect bench.ask() == ["b.rcp: blue"] and bench.drive.waiting_recipes() == 0
}
