// This file is only here for its proofs, and the package's users can't import it.
//
// A generic function is only proved for the closures that it's given. So these give
// `deliver_recipes` and `offer_recipes` some that can fail and some that can't.

import ./disk/directory { Place }
import ./disk/entry { is_same_file }
import ./disk/inbox { times_handed, was_put_off, was_taken_or_rejected }
import ./disk/recipe { place_of }
import ./host { Write }
import ./thumbdrive {
  Answer, Drive, Measurement, Recipe, View, entries_are_as_shown, free_space_limits_recipes,
  history_is_ignored,
}

pub data Rejected {}

// A meter's whole response to a write. A claim on `deliver_recipes` itself would have to hold for
// any closure, so this one passes a closure that doesn't allocate.
pub fn write_and_deliver(edit drive: Drive, number: Int, bytes: [u8; 512], edit buffer: [u8]) {
  claim never allocates
  claim never panics
  claim terminates

  drive.write(number, bytes)
  drive.deliver_recipes(recipe => if recipe.size() <= buffer.size { recipe.copy_to(edit buffer) })
}

// The same, for a meter that rejects a recipe that's too large for it.
pub fn deliver_or_reject(edit drive: Drive, edit buffer: [u8]) fails Rejected {
  claim never allocates
  claim never panics
  claim terminates

  drive.deliver_recipes(recipe => copy_or_reject(recipe, edit buffer))
}

fn copy_or_reject(recipe: Recipe, edit buffer: [u8]) fails Rejected {
  if recipe.size() > buffer.size { fail Rejected {} }
  recipe.copy_to(edit buffer)
}

// The same, for a meter that puts a recipe off until it has a large enough buffer.
pub fn take_or_put_off(edit drive: Drive, edit buffer: [u8]) {
  claim never allocates
  claim never panics
  claim terminates

  drive.offer_recipes(recipe => {
    if recipe.size() > buffer.size { return :later }
    recipe.copy_to(edit buffer)
    :taken
  })
}

// A meter's buffer is as large as the free space that its new drive shows. No recipe is too large
// for it, whatever the host writes.
pub fn copy_every_recipe(
  edit drive: Drive,
  free_clusters: Size,
  writes: [Write],
  edit buffer: [u8],
) {
  proved require drive.is_new(), drive.shows_free_clusters(free_clusters)
  proved require buffer.size == 1024 * free_clusters

  claim succeeds
  claim never panics

  // So the buffer is just as large as the drive's limit on a recipe.
  proof free_space_limits_recipes(drive, free_clusters)
  for write in writes {
    invariant buffer.size == drive.max_recipe_size()

    drive.write(write.number, write.bytes) catch _ {}
    drive.offer_recipes(recipe => {
      copy_or_reject(recipe, edit buffer)
      :later
    })

    drive.deliver_recipes(recipe => copy_or_reject(recipe, edit buffer))
  }
}

// Stands for any meter, since it may take, put off or reject each recipe as it likes.
pub port Meter {
  accepts(place: Place) -> Bool
  is_busy() -> Bool
}

fn receive(recipe: Recipe) fails Rejected {
  if not Meter.accepts(place_of(recipe)) { fail Rejected {} }
}

fn answer(recipe: Recipe) -> Answer fails Rejected {
  receive(recipe)
  if Meter.is_busy() { :later } else { :taken }
}

// The drive's claims count the calls of `hand_over`. This rule and the next function show that
// those are just the calls that the meter gets, and that they end as the meter chose.
claim before Meter.accepts(_) inside inbox.hand_over { Meter.accepts never called }

fn hand_over_once(recipe: Recipe) fails Rejected {
  claim Meter.accepts.calls.size == 1 and Meter.accepts(place_of(recipe)) called
  claim fails == (Meter.accepts returned false)
  claim was_put_off(place_of(recipe)) == (Meter.is_busy returned true)

  _ = inbox.hand_over(place_of(recipe), recipe, answer)
}

// This is an export so that the rule above covers it.
export fn ask_for_recipes(edit drive: Drive) fails Rejected {
  claim before Meter.accepts(place) { (old drive).is_due(place) }
  claim fails == (inbox.hand_over failed _)
  claim if succeeds {
    every place: Place { times_handed(place) == Int((old drive).is_due(place)) }
  }

  drive.deliver_recipes(receive)
}

// A meter that rejects one recipe and asks again loses none of the others, and gets none twice.
fn ask_twice(edit drive: Drive) fails Rejected {
  claim every place: Place { times_handed(place) <= 1 }
  claim if succeeds {
    every place: Place { times_handed(place) == Int((old drive).is_due(place)) }
  }

  drive.deliver_recipes(receive) catch _ {}
  drive.deliver_recipes(receive)
}

// A host saves a file to an entry that was unused. It may send any writes, in any order and however
// often, as long as those to the entry's sector all have that file there. The meter asks after each
// write and at the end, and may reject any recipe.
fn save_arrives_once(edit drive: Drive, writes: [Write], place: Place, saved: [u8; 64]) {
  proved require drive.is_in_directory(place), drive.entry_bytes(place)[44] is not 1 | 2
  proved require not drive.was_delivered(place)
  proved require every write in writes {
    write.number != place.number
      or is_same_file(saved, write.bytes[64 * place.index..64 * place.index + 64])
  }

  claim times_handed(place) <= 1
  claim if succeeds and drive.is_ready(place) { times_handed(place) == 1 }

  for write in writes {
    invariant drive.is_in_directory(place)
    invariant times_handed(place) == Int(drive.was_delivered(place))
    invariant is_same_file(saved, drive.entry_bytes(place))
      or (drive.entry_bytes(place)[44] is not 1 | 2 and not drive.was_delivered(place))

    drive.write(write.number, write.bytes) catch _ {}
    prove times_handed(place) == Int(drive.was_delivered(place))
    drive.deliver_recipes(receive) catch _ {}
  }

  drive.deliver_recipes(receive)
}

// A recipe is waiting, and the host sends any writes that don't replace or delete it. The meter
// asks after each, and may put off, take or reject any recipe.
fn waits_until_taken(edit drive: Drive, writes: [Write], place: Place, saved: [u8; 64]) {
  proved require drive.is_waiting(place), is_same_file(saved, drive.entry_bytes(place))
  proved require every write in writes {
    write.number != place.number
      or is_same_file(saved, write.bytes[64 * place.index..64 * place.index + 64])
  }

  claim drive.is_waiting(place) == not was_taken_or_rejected(place) by {
    entries_are_as_shown(drive, place)
  }

  claim before inbox.hand_over(offered) { offered != place or not was_taken_or_rejected(place) }

  for write in writes {
    invariant drive.is_in_directory(place) and is_same_file(saved, drive.entry_bytes(place))
    invariant drive.was_delivered(place) == was_taken_or_rejected(place)

    drive.write(write.number, write.bytes) catch _ {}
    prove drive.was_delivered(place) == was_taken_or_rejected(place)
    drive.offer_recipes(answer) catch _ {}
  }
}

// Two drives that look alike still do after they accept two writes in opposite orders. Any order
// can be reached by such swaps, so every order leaves the same recipes ready.
fn swap_two_writes(edit one: Drive, edit other: Drive, first: Write, second: Write, place: Place) {
  proved require one.looks_like(other), first.number != second.number

  claim if succeeds { one.looks_like(other) }
  claim if succeeds and one.is_ready(place) { other.is_ready(place) } by {
    history_is_ignored(one, other, place)
  }

  one.write(first.number, first.bytes)
  one.write(second.number, second.bytes)
  other.write(second.number, second.bytes)
  other.write(first.number, first.bytes)
}

// A meter connects, adds some readings, presses undo any number of times, and is unplugged. It
// loses one of those readings for each press, from the end, and none that it connected with.
fn measure_and_take_back(
  connected_with: [Measurement],
  view: View,
  added: [Measurement],
  presses: Size,
) -> List<Measurement> {
  proved require connected_with.size <= view.max_readings

  claim result == connected_with + added[..max(added.size - presses, 0)]

  var drive = Drive.connect(connected_with, view: view)
  for measurement in added { drive.add_measurement(measurement) }

  for done in 0..presses {
    invariant drive.measurements == connected_with + added[..max(added.size - done, 0)]

    _ = drive.take_back_measurement()
  }

  drive.disconnect()
}
