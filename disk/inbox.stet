// Finds the recipes among the host's files, and remembers which ones the meter has been given.
//
// It keeps no picture of a save in progress. It only looks at the sectors as they are now, so the
// order in which they arrived can't matter.

import cost
import xxh
import ./chain
import ./entry { Entry, entry_size, valid_name }
import ./layout { Layout, Sector, SlotCount, entries_per_sector, sector_size }
import ./overlay { Held, Overlay }

// A file that the host has finished saving. It's read straight from the drive's memory.
pub type Recipe { pub readonly name: Str, entry: Entry, layout: Layout, written: read Overlay }
  claim chain.is_whole(@layout, @written, @entry)
  claim is_listed(@layout, @written, @entry) and valid_name(@entry.name) == @name

pub fn Recipe.size(self) -> Size { @entry.size }

// Copies the recipe to the start of a buffer, without allocating.
pub fn Recipe.copy_to(self, edit buffer: [u8]) {
  require buffer.size >= @size()

  claim buffer[..@size()] == chain.contents(@layout, @written, @entry)
  claim never allocates

  chain.copy_file(@layout, @written, @entry, edit buffer)
}

pub fn Recipe.contents(self) -> List<u8> {
  claim result == chain.contents(@layout, @written, @entry)
  claim result.size == @entry.size and xxh.xxh64(result) == @entry.checksum

  var contents = List.filled(@size(), u8(0))
  @copy_to(edit contents)
  contents
}

type EntryIndex = Int where 0 <= it < entries_per_sector

// For each slot of the overlay that has a directory sector, which of its entries were delivered.
pub type Inbox { delivered: List<[Bool; entries_per_sector]> }

pub fn Inbox.new(slots: SlotCount) -> Inbox {
  claim cost.memory() <= 16 * (slots + 1)

  Inbox { delivered: List.filled(slots, [false; entries_per_sector]) }
}

pub fn Inbox.capacity(self) -> Size { @delivered.size }

// An entry that changes is a new save. Its neighbors are written along with it, and aren't.
pub fn Inbox.forget_changed(edit self, slot: u16, before: Sector, after: [u8]) {
  require after.size == sector_size
  proved require slot < @capacity()

  for index in 0..entries_per_sector {
    if before.chunk(index, entry_size) != after.chunk(index, entry_size) {
      @delivered[slot][index] = false
    }
  }
}

pub fn Inbox.deliver<E>(edit self, layout: Layout, written: Overlay, receive: fn(Recipe) fails E)
    fails E {
  proved require @capacity() == written.capacity()

  for held in directory(layout, written) {
    for index in 0..entries_per_sector {
      entry = @waiting_entry(written, held.slot, index) else continue
      if not chain.agrees(layout, written, entry) { continue }
      name = valid_name(entry.name) else continue

      // While a host replaces one file with another, both entries may be there. Nothing says which
      // is the newer, and delivering both could leave the meter with the older.
      if count_named(layout, written, entry.name) > 1 { continue }

      prove lists(written, held.number, index, entry)
      @delivered[held.slot][index] = true
      receive(Recipe { name, entry, layout, written })
    }
  }
}

pub fn Inbox.count_waiting(self, layout: Layout, written: Overlay) -> Size {
  proved require @capacity() == written.capacity()

  var count: Size = 0
  for held in directory(layout, written) {
    for index in 0..entries_per_sector {
      if @waiting_entry(written, held.slot, index) is not none { count += 1 }
    }
  }

  count
}

// Returns an entry if it's a recipe's and hasn't been delivered.
fn Inbox.waiting_entry(self, written: Overlay, slot: u16, index: EntryIndex) -> Entry? {
  proved require slot < @capacity(), @capacity() == written.capacity()

  if @delivered[slot][index] { return none }
  entry = try entry_at(written, slot, index)
  if entry.is_recipe() { entry } else { none }
}

fn count_named(layout: Layout, written: Overlay, name: [u8]) -> Size {
  var count: Size = 0
  for held in directory(layout, written) {
    for index in 0..entries_per_sector {
      if entry_at(written, held.slot, index) is some(entry) and entry.name == name { count += 1 }
    }
  }

  count
}

// The directory sectors that the host has written. The others have only readings.
fn directory(layout: Layout, written: Overlay) -> [Held] {
  written.between(layout.directory_start, layout.data_start)
}

fn entry_at(written: Overlay, slot: u16, index: EntryIndex) -> Entry? {
  proved require slot < written.capacity()

  Entry.decode(written.in_slot(slot).chunk(index, entry_size))
}

// Whether an entry is in the directory now.
spec fn is_listed(layout: Layout, written: Overlay, entry: Entry) -> Bool {
  any number in layout.directory_start..layout.data_start {
    any index in 0..8 { lists(written, number, index, entry) }
  }
}

spec fn lists(written: Overlay, number: Int, index: Int, entry: Entry) -> Bool {
  written.get(number) is some(sector)
    and 0 <= index < 8
    and Entry.decode(sector[64 * index..64 * index + 64]) == entry
}
