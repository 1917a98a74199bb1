// Searches the directory sectors that the host has written. The others list only the files that
// the drive computes, so they have no recipes.

import ./entry { Entry, entry_size }
import ./layout { Layout, entries_per_sector }
import ./overlay { Held, Overlay }
import ./queue

pub type EntryIndex = Int where 0 <= it < entries_per_sector

// The code knows an entry by its id, which counts eight to each of the overlay's slots. So an id is
// small enough to go in the queue, and leads to the entry's bytes with no search.
pub type EntryId = queue.Item

// The claims know an entry by its place, as a host would: the number of its sector, and which of
// that sector's entries it is.
pub data Place { number: u32, index: EntryIndex }

pub fn entry_id(slot: u16, index: EntryIndex) -> EntryId {
  claim slot_of(result) == slot and index_of(result) == index

  u32(Int(slot) * entries_per_sector + index)
}

fn slot_of(id: EntryId) -> u16 { u16(id / entries_per_sector) }

fn index_of(id: EntryId) -> EntryIndex { id % entries_per_sector }

pub fn place_for(written: Overlay, id: EntryId) -> Place {
  proved require slot_of(id) < written.capacity()

  claim if is_kept(written, id) {
    every place: Place { (place == result) == (id_at(written, place) == id) }
  }

  Place { number: written.number_in(slot_of(id)), index: index_of(id) }
}

pub fn entry_bytes(written: Overlay, id: EntryId) -> [u8] {
  proved require slot_of(id) < written.capacity()

  written.in_slot(slot_of(id)).chunk(index_of(id), entry_size)
}

// This stands apart from `ready_recipe`, which is inlined into the generic `Inbox.offer`. A user's
// release would be refused if the `never` were there, since claims can't rule out such a guard.
pub fn recipe_entry(layout: Layout, written: Overlay, id: EntryId) -> Entry {
  proved require is_recipe_id(layout, written, id)

  Entry.decode(entry_bytes(written, id)) else never
}

pub fn is_named_elsewhere(layout: Layout, written: Overlay, id: EntryId, name: [u8]) -> Bool {
  proved require is_kept(written, id)

  spec place = place_for(written, id)
  claim result == not has_name_alone(layout, written, place, name)

  sectors = written.between(layout.directory_start, layout.data_start)
  for at, held in sectors {
    invariant every other: Place {
      if other != place and other.number < next_number(sectors, at) {
        not has_name(layout, written, other, name)
      }
    }

    entries = written.in_slot(held.slot)
    for index in 0..entries_per_sector {
      invariant every other: Place {
        if other != place and other.number == held.number and other.index < index {
          not has_name(layout, written, other, name)
        }
      }

      if Entry.decode(entries.chunk(index, entry_size)) is some(entry)
          and entry.name == name
          and entry_id(held.slot, index) != id {
        prove has_name(layout, written, Place { number: held.number, index }, name)
        return true
      }
    }
  }

  false
}

// The claims use these definitions, which keep their own numbers.

// The id of the entry at a place, if its sector has a slot.
pub spec fn id_at(written: Overlay, place: Place) -> EntryId? {
  slot = try written.slot_of(place.number)
  u32(8 * Int(slot) + place.index)
}

// Whether this id's slot has been given to a sector.
pub spec fn is_kept(written: Overlay, id: EntryId) -> Bool {
  slot = u16(id / 8)
  slot < written.capacity() and written.slot_of(written.number_in(slot)) == slot
}

// The entry that the host has written at a place in the directory, if it's in use.
pub spec fn entry_in(layout: Layout, written: Overlay, place: Place) -> Entry? {
  if not layout.directory_start <= place.number < layout.data_start { return none }
  sector = try written.get(place.number)
  Entry.decode(sector[64 * place.index..64 * place.index + 64])
}

pub spec fn has_recipe(layout: Layout, written: Overlay, place: Place) -> Bool {
  entry_in(layout, written, place) is some(found) and found.is_recipe()
}

pub spec fn is_recipe_id(layout: Layout, written: Overlay, id: EntryId) -> Bool {
  is_kept(written, id)
    and has_recipe(layout, written, Place { number: written.number_in(u16(id / 8)), index: id % 8 })
}

pub spec fn has_name_alone(layout: Layout, written: Overlay, place: Place, name: [u8]) -> Bool {
  every other: Place { other == place or not has_name(layout, written, other, name) }
}

pub spec fn has_name(layout: Layout, written: Overlay, place: Place, name: [u8]) -> Bool {
  entry_in(layout, written, place) is some(found) and found.name == name
}

// A walk that has passed some of the written sectors is done with every number below this.
spec fn next_number(sectors: [Held], passed: Int) -> Int {
  if 0 <= passed < sectors.size { sectors[passed].number } else { 1 << 32 }
}
