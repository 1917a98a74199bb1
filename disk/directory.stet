// Searches the directory sectors that the host has written. The others list only the files that
// the drive computes, so they have no recipes.

import ./entry { Entry, entry_size }
import ./layout { Layout, entries_per_sector }
import ./overlay { Held, Overlay }

pub type EntryIndex = Int where 0 <= it < entries_per_sector

// Where an entry is: the number of its sector, and which of that sector's entries it is.
pub data Place { number: u32, index: EntryIndex }

pub fn is_named_elsewhere(layout: Layout, written: Overlay, place: Place, name: [u8]) -> Bool {
  claim result == not has_name_alone(layout, written, place, name)

  sectors = written_sectors(layout, written)
  for at, held in sectors {
    invariant every other: Place {
      if other != place and other.number < next_number(sectors, at) {
        not has_name(layout, written, other, name)
      }
    }

    for index in 0..entries_per_sector {
      invariant every other: Place {
        if other != place and other.number == held.number and other.index < index {
          not has_name(layout, written, other, name)
        }
      }

      other = Place { number: held.number, index }
      if other != place
          and entry_at(written, held.slot, index) is some(entry)
          and entry.name == name {
        return true
      }
    }
  }

  false
}

pub fn written_sectors(layout: Layout, written: Overlay) -> [Held] {
  written.between(layout.directory_start, layout.data_start)
}

pub fn entry_at(written: Overlay, slot: u16, index: EntryIndex) -> Entry? {
  proved require slot < written.capacity()

  Entry.decode(written.in_slot(slot).chunk(index, entry_size))
}

// The claims use these definitions, which follow FORMAT.md's words and numbers.

// The entry that the host has written at a place in the directory, if it's in use.
pub spec fn entry_in(layout: Layout, written: Overlay, place: Place) -> Entry? {
  if not layout.directory_start <= place.number < layout.data_start { return none }
  sector = try written.get(place.number)
  Entry.decode(sector[64 * place.index..64 * place.index + 64])
}

pub spec fn has_recipe(layout: Layout, written: Overlay, place: Place) -> Bool {
  entry_in(layout, written, place) is some(found) and found.is_recipe()
}

pub spec fn has_name_alone(layout: Layout, written: Overlay, place: Place, name: [u8]) -> Bool {
  every other: Place { other == place or not has_name(layout, written, other, name) }
}

pub spec fn has_name(layout: Layout, written: Overlay, place: Place, name: [u8]) -> Bool {
  entry_in(layout, written, place) is some(found) and found.name == name
}

// A walk that has passed some of the written sectors is done with every number below this.
pub spec fn next_number(sectors: [Held], passed: Int) -> Int {
  if 0 <= passed < sectors.size { sectors[passed].number } else { 1 << 32 }
}
