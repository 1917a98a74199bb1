// The order in which the meter is offered recipes.

import random
import ../thumbdrive { Drive, View }
import ./bench { Bench, Rejected }
import ./roaming_host { RoamingHost }
import ./samples
import ./sessions { Session }

test "a newer recipe in an earlier entry is offered last" {
  var bench = Bench()
  is_busy = each(true, false)
  bench.save("notes.txt", "hello")
  bench.save("v1.rcp", "one")
  if is_busy { expect bench.ask(put_off: ["v1.rcp"]) == [("v1.rcp", "one")] }
  bench.delete("notes.txt")
  bench.save("v2.rcp", "two")

  if is_busy {
    expect bench.ask(put_off: ["v1.rcp", "v2.rcp"]) == [("v1.rcp", "one"), ("v2.rcp", "two")]
    expect bench.ask() == [("v1.rcp", "one"), ("v2.rcp", "two")]
  } else {
    expect bench.deliver() == [("v1.rcp", "one"), ("v2.rcp", "two")]
  }
}

test "a new name or new contents send a recipe to the back, and nothing else does" {
  var bench = Bench()
  for name in ["a.rcp", "b.rcp", "c.rcp"] { bench.save(name, "red") }
  bench.save("a.rcp", "blue")
  offers = bench.ask(put_off: ["a.rcp", "b.rcp", "c.rcp"])
  expect offers == [("b.rcp", "red"), ("c.rcp", "red"), ("a.rcp", "blue")]

  bench.rename("b.rcp", "d.rcp")
  bench.save("c.rcp", "red")
  expect bench.ask(reject: ["c.rcp"]) fails Rejected { name: "c.rcp" }
  expect bench.offers == [("c.rcp", "red")] and bench.waiting() == 2
  expect bench.ask() == [("a.rcp", "blue"), ("d.rcp", "red")]
}

test "recipes that date from one write go in the directory's order" {
  var bench = Bench()
  bench.save("y.tmp", "red")
  bench.save("x.tmp", "blue")
  bench.host.rename(bench.drive, "x.tmp", "x.rcp")
  bench.host.rename(bench.drive, "y.tmp", "y.rcp")
  bench.sync()
  expect bench.ask() == [("y.rcp", "red"), ("x.rcp", "blue")]
}

test "a busy meter is offered recipes in the order of their saves, wherever they are" (seed: Int) {
  var rng = random.new(seed), bench = Bench(Drive.connect(samples.measurements(rng.below(20))))
  var host = RoamingHost.mount(bench.drive), saved = List<Text>()
  for version in 0..60 {
    name = "{rng.below(12)}.rcp"
    saved.retain(other => other != name)
    if rng.chance(0.2) {
      host.delete(name)
    } else {
      host.save(edit rng, name, samples.contents(rng.between(1, 2048), u8(version)))
      saved.push(name)
    }

    host.tidy(edit rng, "{rng.below(12)}.rcp")
    bench.send(host.shuffled_flush(edit rng))

    var offered = List<Text>()
    taken = "{rng.below(36)}.rcp"
    bench.drive.offer_recipes(recipe => {
      offered.push(recipe.name)
      if recipe.name == taken { :taken } else { :later }
    })

    expect offered == saved
    saved.retain(other => other != taken)
  }
}

test "recipes that pile up in two directory sectors are offered oldest first" (seed: Int) {
  var session = Session(seed, 64, each(View.all))
  for n in 0..session.rng.between(3, 7) { session.host.save(session.drive, "{n}.txt", "") }
  for _ in 0..60 {
    _ = session.change_a_file()
    for _ in 0..session.rng.below(20) { session.send_one() }
    session.poll_while_busy(share: 0.9)
  }
}
