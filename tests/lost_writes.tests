// A host's writes are lost or late, and the same host carries on.

import ../host { Host, Write }
import ../thumbdrive { Drive }

type Bench { drive: Drive, host: Host }

fn Bench.new(slots: thumbdrive.SlotCount = 64) -> Bench {
  drive = Drive.connect([], slots: slots)
  Bench { host: Host.mount(drive), drive }
}

fn Bench.send(edit self, writes: [Write]) {
  for write in writes { @drive.write(write.number, write.bytes) }
}

fn Bench.save(edit self, name: Str, file: [u8]) -> List<Write> {
  @host.save(@drive, name, file)
  @host.flush()
}

fn Bench.save_and_send(edit self, name: Str, file: [u8]) {
  writes = @save(name, file)
  @send(writes)
}

fn Bench.read_afresh(self, name: Str) -> List<u8> { Host.mount(@drive).read(@drive, name) }

fn Bench.ask(edit self) -> List<Text> {
  var recipes = List<Text>()
  @drive.deliver_recipes(recipe => recipes.push(recipe.contents().utf8_lossy()))
  recipes
}

test "a save that was lost arrives with the next" {
  var bench = Bench()
  bench.save_and_send("a.rcp", "old")
  expect bench.ask() == ["old"]
  for write in bench.save("a.rcp", "new") {
    if each(false, true) { bench.send([write]) }
  }

  bench.save_and_send("b.rcp", "blue")
  expect bench.read_afresh("a.rcp") == "new" and bench.read_afresh("b.rcp") == "blue"
  expect bench.ask() == ["new", "blue"] and bench.drive.waiting_recipes() == 0
}

test "a deletion that was lost arrives with the next save" {
  var bench = Bench()
  eight = List.filled_by(8, index => "{index + 1}.txt")
  for name in eight { bench.save_and_send(name, "") }
  bench.save_and_send("a.rcp", "old")
  bench.host.delete(bench.drive, "a.rcp")
  _ = bench.host.flush()

  bench.save_and_send("1.txt", "hello")
  expect Host.mount(bench.drive).list(bench.drive) == eight
  expect bench.read_afresh("1.txt") == "hello"
  expect bench.ask().is_empty() and bench.drive.waiting_recipes() == 0
}

test "a host can save again while its writes are on their way" {
  var bench = Bench(), recipes = List<Text>()
  first = bench.save("a.rcp", "red")
  second = bench.save("b.rcp", "blue")
  for write in first + second {
    bench.send([write])
    recipes.append(bench.ask())
  }

  expect recipes == ["red", "blue"]
}
