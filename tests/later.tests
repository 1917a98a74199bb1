// A meter that's sometimes too busy for a recipe.

import sim
import ../thumbdrive { Answer, Recipe }
import ./bench { Bench, Rejected, SmallSave, every_sector }

test "a recipe that's put off waits, and is offered each time until it's taken" {
  var bench = Bench()
  bench.save("a.rcp", "first")
  for _ in 0..3 {
    expect bench.ask(put_off: ["a.rcp"]) == [("a.rcp", "first")] and bench.waiting() == 1
  }

  expect bench.ask() == [("a.rcp", "first")] and bench.waiting() == 0
  expect bench.ask().is_empty()
}

test "one asking can put off one recipe, take another and reject a third" {
  var bench = Bench()
  for name in ["a", "b", "c"] { bench.save("{name}.rcp", name) }
  expect bench.ask(put_off: ["a.rcp"], reject: ["c.rcp"]) fails Rejected { name: "c.rcp" }
  expect bench.offers == [("a.rcp", "a"), ("b.rcp", "b"), ("c.rcp", "c")] and bench.waiting() == 1
  expect bench.ask() == [("a.rcp", "a")]
}

test "a recipe that's put off isn't offered once it's replaced or deleted" {
  var bench = Bench()
  bench.save("a.rcp", "first")
  expect bench.ask(put_off: ["a.rcp"]) == [("a.rcp", "first")]

  SmallSave { table, directory, data } = SmallSave(bench.writes_to_save("a.rcp", "second"))
  bench.send([data])
  expect bench.ask().is_empty() and bench.waiting() == 1
  bench.send([table, directory])
  expect bench.ask(put_off: ["a.rcp"]) == [("a.rcp", "second")]

  bench.delete("a.rcp")
  expect bench.ask().is_empty() and bench.waiting() == 0
}

test "a recipe whose deletion has only reached the table waits, but isn't offered" {
  var bench = Bench()
  bench.save("a.rcp", "wrong")
  expect bench.ask(put_off: ["a.rcp"]) == [("a.rcp", "wrong")]

  bench.host.delete(bench.drive, "a.rcp")
  [table, directory] =
    bench.host.flush().sorted_by(write => write.number) else panic("a deletion has two writes")
  bench.send([table])
  expect bench.ask().is_empty() and bench.waiting() == 1
  bench.send([directory])
  expect bench.ask().is_empty() and bench.waiting() == 0
}

test "a recipe that was put off can be rejected for good" {
  var bench = Bench()
  bench.save("a.rcp", "a")
  expect bench.ask(put_off: ["a.rcp"]) == [("a.rcp", "a")]
  expect bench.ask(reject: ["a.rcp"]) fails Rejected { name: "a.rcp" }
  bench.save("a.rcp", "a")
  expect bench.ask().is_empty() and bench.waiting() == 0
}

test "a rejection ends the asking, and a recipe that was put off waits for the next" {
  var bench = Bench()
  bench.save("a.rcp", "a")
  bench.save("b.rcp", "b")
  expect bench.ask(put_off: ["a.rcp", "b.rcp"]) == [("a.rcp", "a"), ("b.rcp", "b")]
  expect bench.ask(reject: ["a.rcp"]) fails Rejected { name: "a.rcp" }
  expect bench.offers == [("a.rcp", "a")] and bench.waiting() == 1
  expect bench.ask() == [("b.rcp", "b")]
}

fn always_later(_recipe: Recipe) -> Answer { :later }

test "putting a recipe off takes no memory, and changes no sector" {
  var bench = Bench()
  bench.save("a.rcp", "a")
  sectors = every_sector(bench.drive)
  free_slots = bench.drive.free_slots()

  expect sim.bytes_allocated(() => bench.drive.offer_recipes(always_later)) == 0
  expect bench.drive.free_slots() == free_slots and bench.waiting() == 1
  expect every_sector(bench.drive) == sectors
}
