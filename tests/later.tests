// A meter that's sometimes too busy for a recipe.

import sim
import ../thumbdrive { Answer, Recipe }
import ./bench { Bench, Rejected, SmallSave, every_sector }

test "a recipe that's put off waits, and is offered each time until it's taken" {
  var bench = Bench()
  bench.save("a.rcp", "first")
  for _ in 0..3 {
    expect bench.ask(put_off: ["a.rcp"]) == [("a.rcp", "first")] and bench.waiting() == 1
  }

  expect bench.ask() == [("a.rcp", "first")] and bench.waiting() == 0
  expect bench.ask().is_empty()
}

test "a save only counts as waiting once its entry has arrived" {
  var bench = Bench(), counts = List<Int>()
  SmallSave { table, directory, data } = SmallSave(bench.writes_to_save("a.rcp", "blue"))
  for write in [table, data, directory] {
    bench.send([write])
    counts.push(bench.waiting())
  }

  expect counts == [0, 0, 1]
  expect bench.ask() == [("a.rcp", "blue")] and bench.waiting() == 0
}

test "one asking can put off one recipe, take another and reject a third" {
  var bench = Bench()
  for name in ["a", "b", "c"] { bench.save("{name}.rcp", name) }
  expect bench.ask(put_off: ["a.rcp"], reject: ["c.rcp"]) fails Rejected { name: "c.rcp" }
  expect bench.offers == [("a.rcp", "a"), ("b.rcp", "b"), ("c.rcp", "c")] and bench.waiting() == 1
  expect bench.ask() == [("a.rcp", "a")]
}

test "a recipe that's put off isn't offered once it's replaced or deleted" {
  var bench = Bench()
  bench.save("a.rcp", "first")
  expect bench.ask(put_off: ["a.rcp"]) == [("a.rcp", "first")]

  SmallSave { table, directory, data } = SmallSave(bench.writes_to_save("a.rcp", "second"))
  bench.send([data])
  expect bench.ask().is_empty() and bench.waiting() == 1
  bench.send([table, directory])
  expect bench.ask(put_off: ["a.rcp"]) == [("a.rcp", "second")]

  bench.delete("a.rcp")
  expect bench.ask().is_empty() and bench.waiting() == 0
}

test "a recipe that was put off can be rejected for good" {
  var bench = Bench()
  bench.save("a.rcp", "a")
  expect bench.ask(put_off: ["a.rcp"]) == [("a.rcp", "a")]
  expect bench.ask(reject: ["a.rcp"]) fails Rejected { name: "a.rcp" }
  bench.save("a.rcp", "a")
  expect bench.ask().is_empty() and bench.waiting() == 0
}

test "a rejection ends the asking, and a recipe that was put off waits for the next" {
  var bench = Bench()
  bench.save("a.rcp", "a")
  bench.save("b.rcp", "b")
  expect bench.ask(put_off: ["a.rcp", "b.rcp"]) == [("a.rcp", "a"), ("b.rcp", "b")]
  expect bench.ask(reject: ["a.rcp"]) fails Rejected { name: "a.rcp" }
  expect bench.offers == [("a.rcp", "a")] and bench.waiting() == 1
  expect bench.ask() == [("b.rcp", "b")]
}

fn always_later(_recipe: Recipe) -> Answer { :later }

test "putting a recipe off takes no memory, and changes no sector" {
  var bench = Bench()
  bench.save("a.rcp", "a")
  sectors = every_sector(bench.drive)
  free_slots = bench.drive.free_slots()

  expect sim.bytes_allocated(() => bench.drive.offer_recipes(always_later)) == 0
  expect bench.drive.free_slots() == free_slots and bench.waiting() == 1
  expect every_sector(bench.drive) == sectors
}

test "a newer recipe in an earlier entry is offered last" {
  var bench = Bench()
  is_busy = each(true, false)
  bench.save("notes.txt", "hello")
  bench.save("v1.rcp", "one")
  if is_busy { expect bench.ask(put_off: ["v1.rcp"]) == [("v1.rcp", "one")] }
  bench.delete("notes.txt")
  bench.save("v2.rcp", "two")

  if is_busy {
    expect bench.ask(put_off: ["v1.rcp", "v2.rcp"]) == [("v1.rcp", "one"), ("v2.rcp", "two")]
    expect bench.ask() == [("v1.rcp", "one"), ("v2.rcp", "two")]
  } else {
    expect bench.deliver() == [("v1.rcp", "one"), ("v2.rcp", "two")]
  }
}

test "a new name or new contents send a recipe to the back, and nothing else does" {
  var bench = Bench()
  for name in ["a.rcp", "b.rcp", "c.rcp"] { bench.save(name, "red") }
  bench.save("a.rcp", "blue")
  offers = bench.ask(put_off: ["a.rcp", "b.rcp", "c.rcp"])
  expect offers == [("b.rcp", "red"), ("c.rcp", "red"), ("a.rcp", "blue")]

  bench.rename("b.rcp", "d.rcp")
  bench.save("c.rcp", "red")
  expect bench.ask(reject: ["c.rcp"]) fails Rejected { name: "c.rcp" }
  expect bench.offers == [("c.rcp", "red")] and bench.waiting() == 2
  expect bench.ask() == [("a.rcp", "blue"), ("d.rcp", "red")]
}

test "recipes that date from one write go in the directory's order" {
  var bench = Bench()
  bench.save("y.tmp", "red")
  bench.save("x.tmp", "blue")
  bench.host.rename(bench.drive, "x.tmp", "x.rcp")
  bench.host.rename(bench.drive, "y.tmp", "y.rcp")
  bench.sync()
  expect bench.ask() == [("y.rcp", "red"), ("x.rcp", "blue")]
}
