// Finds the recipes among the host's files, and remembers which ones the meter has taken or
// rejected.
//
// It keeps no picture of a save in progress. It only looks at the sectors as they are now, so the
// order in which they arrived can't matter.

import xxh
import ./chain
import ./entry { Entry, entry_size, is_same_file, is_valid_name, valid_name }
import ./layout { Layout, Sector, SlotCount, entries_per_sector, sector_size }
import ./overlay { Held, Overlay }

// A file that the host has finished saving. It's read straight from the drive's memory.
pub type Recipe {
  pub readonly name: Str,
  entry: Entry,
  layout: Layout,
  written: read Overlay,
  place: Place,
}
  claim chain.is_whole(@layout, @written, @entry)
  claim entry_in(@layout, @written, @place) == @entry and valid_name(@entry.name) == @name
  claim is_ready(@layout, @written, @place)

pub fn Recipe.size(self) -> Size { @entry.size }

// This isn't a method, since the package's users have no need of it.
pub fn place_of(recipe: Recipe) -> Place { recipe.place }

// Copies the recipe to the start of a buffer, without allocating.
pub fn Recipe.copy_to(self, edit buffer: [u8]) {
  require buffer.size >= @size()

  claim buffer[..@size()] == chain.contents(@layout, @written, @entry)
  claim buffer[@size()..] == (old buffer)[@size()..]
  claim never allocates

  chain.copy_file(@layout, @written, @entry, edit buffer)
}

pub fn Recipe.contents(self) -> List<u8> {
  claim result == chain.contents(@layout, @written, @entry)
  claim result.size == @entry.size and xxh.xxh64(result) == @entry.checksum

  var contents = List.filled(@size(), u8(0))
  @copy_to(edit contents)
  contents
}

// What the meter says of a recipe that it's offered. To reject one, it fails instead.
pub type Answer = taken | later

pub type EntryIndex = Int where 0 <= it < entries_per_sector

// Where an entry is: the number of its sector, and which of that sector's entries it is.
pub data Place { number: u32, index: EntryIndex }

// For each slot of the overlay that has a directory sector, which of its entries were delivered.
pub type Inbox { delivered: List<[Bool; entries_per_sector]> }

pub fn Inbox.new(slots: SlotCount) -> Inbox {
  claim result.capacity() == slots and result.is_clear_from(0)

  Inbox { delivered: List.filled(slots, [false; entries_per_sector]) }
}

pub fn Inbox.capacity(self) -> Size { @delivered.size }

// Forgets the delivery of each file that this write deletes, renames or gives new contents.
pub fn Inbox.forget_changed(edit self, slot: u16, before: Sector, after: [u8]) {
  require after.size == sector_size
  proved require slot < @capacity()

  claim @capacity() == (old self).capacity()
  claim every other in 0..@capacity() {
    other == slot or @delivered[other] == (old @delivered)[other]
  }

  claim every index in 0..8 {
    @delivered[slot][index]
      == ((old @delivered)[slot][index]
        and is_same_file(before[64 * index..64 * index + 64], after[64 * index..64 * index + 64]))
  }

  for index in 0..entries_per_sector {
    if not @delivered[slot][index] { continue }
    was = Entry.decode(before.chunk(index, entry_size))
    now = Entry.decode(after.chunk(index, entry_size))
    if was?.identity() != now?.identity() { @delivered[slot][index] = false }
  }
}

// A claim can't see what a closure answers. So a caller whose `receive` never says `:later` also
// passes false for `can_put_off`, which lets it prove that all that's offered is delivered.
pub fn Inbox.offer<E>(
  edit self,
  layout: Layout,
  written: Overlay,
  can_put_off: Bool,
  receive: fn(Recipe) -> Answer fails E,
) fails E {
  proved require @capacity() == written.capacity()

  spec start = old self
  claim @capacity() == start.capacity()
  claim if start.is_clear_from(written.used) { @is_clear_from(written.used) }
  claim @has_marked_those_handed(start, layout, written, can_put_off)
  claim if succeeds {
    every place: Place {
      times_handed(place) == Int(start.is_due(layout, written, place))
    }
  }

  claim fails == (hand_over failed _)
  claim before hand_over(_, recipe) {
    recipe.layout == layout and identical(recipe.written, written)
  }

  claim before hand_over(offered) {
    not start.was_delivered(written, offered) and hand_over(offered) never called
  }

  sectors = directory(layout, written)
  for at, held in sectors {
    invariant every place: Place {
      times_handed(place)
        == Int(place.number < next_number(sectors, at) and start.is_due(layout, written, place))
    }

    for index in 0..entries_per_sector {
      invariant if start.is_clear_from(written.used) { @is_clear_from(written.used) }
      invariant @has_marked_those_handed(start, layout, written, can_put_off)
      invariant every place: Place {
        times_handed(place)
          == Int(comes_before(place, held.number, index) and start.is_due(layout, written, place))
      }

      entry = @waiting_entry(written, held.slot, index) else continue
      if not chain.agrees(layout, written, entry) { continue }
      name = valid_name(entry.name) else continue

      // While a host replaces one file with another, both entries may be there. Nothing says which
      // is the newer, and delivering both could leave the meter with the older.
      place = Place { number: held.number, index }
      if is_named_elsewhere(layout, written, place, entry.name) { continue }

      // It's marked first, so that it stays marked if the meter rejects it.
      @delivered[held.slot][index] = true
      answer = hand_over(place, Recipe { name, entry, layout, written, place }, receive)
      if can_put_off and answer is :later { @delivered[held.slot][index] = false }
    }
  }
}

// A claim can't name the calls of a closure, so `receive` is only called through this.
pub fn hand_over<E>(place: Place, recipe: Recipe, receive: fn(Recipe) -> Answer fails E) -> Answer
    fails E {
  proved require place_of(recipe) == place

  receive(recipe)
}

pub fn Inbox.count_waiting(self, layout: Layout, written: Overlay) -> Size {
  proved require @capacity() == written.capacity()

  claim (result == 0) == every place: Place { not @is_waiting(layout, written, place) }

  var count: Size = 0
  sectors = directory(layout, written)
  for at, held in sectors {
    invariant (count == 0) == every place: Place {
      place.number >= next_number(sectors, at) or not @is_waiting(layout, written, place)
    }

    for index in 0..entries_per_sector {
      invariant (count == 0) == every place: Place {
        not comes_before(place, held.number, index) or not @is_waiting(layout, written, place)
      }

      prove @is_waiting(layout, written, Place { number: held.number, index })
        == (@waiting_entry(written, held.slot, index) is not none)
      if @waiting_entry(written, held.slot, index) is not none { count += 1 }
    }
  }

  count
}

// Returns an entry if it's a recipe's and hasn't been delivered.
fn Inbox.waiting_entry(self, written: Overlay, slot: u16, index: EntryIndex) -> Entry? {
  proved require slot < @capacity(), @capacity() == written.capacity()

  if @delivered[slot][index] { return none }
  entry = try entry_at(written, slot, index)
  if entry.is_recipe() { entry } else { none }
}

fn is_named_elsewhere(layout: Layout, written: Overlay, place: Place, name: [u8]) -> Bool {
  claim result == not has_name_alone(layout, written, place, name)

  sectors = directory(layout, written)
  for at, held in sectors {
    invariant every other: Place {
      if other != place and other.number < next_number(sectors, at) {
        not has_name(layout, written, other, name)
      }
    }

    for index in 0..entries_per_sector {
      invariant every other: Place {
        if other != place and other.number == held.number and other.index < index {
          not has_name(layout, written, other, name)
        }
      }

      other = Place { number: held.number, index }
      if other != place
          and entry_at(written, held.slot, index) is some(entry)
          and entry.name == name {
        return true
      }
    }
  }

  false
}

// The directory sectors that the host has written. The others have only readings.
fn directory(layout: Layout, written: Overlay) -> [Held] {
  written.between(layout.directory_start, layout.data_start)
}

fn entry_at(written: Overlay, slot: u16, index: EntryIndex) -> Entry? {
  proved require slot < written.capacity()

  Entry.decode(written.in_slot(slot).chunk(index, entry_size))
}

// The claims use these definitions, which follow FORMAT.md's words and numbers.

pub spec fn times_handed(place: Place) -> Int { hand_over(place).calls.size }

pub spec fn was_put_off(place: Place) -> Bool { hand_over(place) returned :later }

pub spec fn was_taken_or_rejected(place: Place) -> Bool {
  hand_over(place) returned :taken or hand_over(place) failed _
}

pub spec fn Inbox.was_delivered(self, written: Overlay, place: Place) -> Bool {
  written.slot_of(place.number) is some(slot)
    and slot < @capacity()
    and @delivered[slot][place.index]
}

// Whether nothing is marked as delivered in this slot or a later one.
pub spec fn Inbox.is_clear_from(self, first: Size) -> Bool {
  every slot in first..@capacity() {
    every index in 0..8 { not @delivered[slot][index] }
  }
}

pub spec fn Inbox.is_waiting(self, layout: Layout, written: Overlay, place: Place) -> Bool {
  entry_in(layout, written, place) is some(found)
    and found.is_recipe()
    and not @was_delivered(written, place)
}

pub spec fn Inbox.is_due(self, layout: Layout, written: Overlay, place: Place) -> Bool {
  is_ready(layout, written, place) and not @was_delivered(written, place)
}

// Each call of `hand_over` was for another recipe that was due, and has marked it as delivered
// unless the meter put it off.
spec fn Inbox.has_marked_those_handed(
  self,
  start: Inbox,
  layout: Layout,
  written: Overlay,
  can_put_off: Bool,
) -> Bool {
  every place: Place {
    times_handed(place) <= Int(start.is_due(layout, written, place))
      and was_taken_or_rejected(place) == (times_handed(place) == 1 and not was_put_off(place))
      and @was_delivered(written, place)
        == (start.was_delivered(written, place)
          or (times_handed(place) == 1 and not (can_put_off and was_put_off(place))))
  }
}

// Whether there's a recipe at this place that meets all the conditions for delivery.
pub spec fn is_ready(layout: Layout, written: Overlay, place: Place) -> Bool {
  entry_in(layout, written, place) is some(found)
    and found.is_recipe()
    and is_valid_name(found.name)
    and has_name_alone(layout, written, place, found.name)
    and chain.is_whole(layout, written, found)
}

// The entry that the host has written at a place in the directory, if it's in use.
pub spec fn entry_in(layout: Layout, written: Overlay, place: Place) -> Entry? {
  if not layout.directory_start <= place.number < layout.data_start { return none }
  sector = try written.get(place.number)
  Entry.decode(sector[64 * place.index..64 * place.index + 64])
}

pub spec fn has_name_alone(layout: Layout, written: Overlay, place: Place, name: [u8]) -> Bool {
  every other: Place { other == place or not has_name(layout, written, other, name) }
}

pub spec fn has_name(layout: Layout, written: Overlay, place: Place, name: [u8]) -> Bool {
  entry_in(layout, written, place) is some(found) and found.name == name
}

// A walk that has passed some of the written sectors is done with every number below this.
spec fn next_number(sectors: [Held], passed: Int) -> Int {
  if 0 <= passed < sectors.size { sectors[passed].number } else { 1 << 32 }
}

spec fn comes_before(place: Place, number: Int, index: Int) -> Bool {
  place.number < number or (place.number == number and place.index < index)
}
