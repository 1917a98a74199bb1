// Makes a color meter look like a thumb drive that's full of readings.
//
// There's no disk behind it. Each sector is computed from the meter's measurements when the host
// asks for it. FORMAT.md describes what the host sees.

pub module

part rules/delivery, rules/free_space, rules/readings

// Whatever a host sends, the meter has to keep running. This covers the modules in disk/ too.
must not panic

import ./disk/chain
import ./disk/directory { Place }
import ./disk/entry { Entry, has_recipe_suffix, is_same_file, unpadded }
import ./disk/inbox { Inbox, times_handed, was_put_off, was_taken_or_rejected }
import ./disk/layout { Layout }
import ./disk/measurement
import ./disk/overlay { Overlay }
import ./disk/recipe
import ./disk/sheet
import ./disk/single_file
import ./disk/synthesis

pub const sector_size = layout.sector_size
pub const max_sectors = layout.max_sectors
pub const max_readings = layout.max_readings

pub type Answer = inbox.Answer
pub type Measurement = measurement.Measurement
pub type Recipe = recipe.Recipe
pub type Sector = layout.Sector
pub type SectorCount = layout.SectorCount
pub type SlotCount = layout.SlotCount
pub type View = layout.View

pub data NoSuchSector { number: Int }

NoSuchSector is Shown {
  fn text(self) -> Text { "the drive has no sector {@number}" }
}

// A write needed a slot, and all of them hold other sectors. They're freed by disconnecting.
pub data Full {}

Full is Shown {
  fn text(self) -> Text { "the drive has no memory left for another written sector" }
}

// One connection to a host. The drive holds the meter's list until it's disconnected, so that
// nothing can change a measurement that the host may already have seen.
pub unique type Drive {
  pub readonly measurements: List<Measurement>,
  layout: Layout,
  written: Overlay,
  inbox: Inbox,
}
  claim @layout.reading_count <= @measurements.size
  claim @layout.free_space().size <= @written.capacity()
  claim @inbox.is_for(@layout, @written)

// Plugs the meter in. The drive appears to have `min_sectors`, or more if its readings need them.
// It sets aside memory for `slots` written sectors, and never takes more.
// It shows the readings as `:single_files`, in `:sheets`, or as `:both`.
// The list is moved and not copied, unless the caller goes on using it.
pub fn Drive.connect(
  take measurements: List<Measurement>,
  min_sectors: SectorCount = 0,
  slots: SlotCount = 64,
  view: View = :single_files,
) -> Drive {
  require measurements.size <= view.max_readings

  claim result.measurements == old measurements and result.free_slots() == slots
  claim result.sector_count() >= min_sectors
  claim result.is_new() and result.has_kept_to_free_space()

  // The free space depends on the slots alone, so sheets cost none of it.
  spec free_clusters = (slots - 2) * 128 / 273
  claim result.shows_free_clusters(free_clusters) and result.shows_room_for(free_clusters)

  claim every index in 0..result.measurements.size {
    if view != :sheets { result.shows_reading(index) }
  } by {
    if view != :sheets { single_file_is_shown(result, index) }
  }

  spec single_files = if view == :sheets { 0 } else { (old measurements).size }
  spec sheets = if view == :single_files { 0 } else { ((old measurements).size + 9999) / 10_000 }
  claim every index in 0..sheets { result.shows_sheet(index) } by { sheet_is_shown(result, index) }
  claim result.lists_at_most(single_files + sheets)

  claim every place: Place { not result.was_delivered(place) }

  // Beside the list and the layout, which takes no heap, all that it holds is made from `slots`.
  claim identical(result, Drive {
    layout: Layout(result.measurements.size, min_sectors, slots, view),
    written: Overlay(slots),
    inbox: Inbox(slots),
    measurements: result.measurements,
  })

  Drive {
    layout: Layout(measurements.size, min_sectors, slots, view),
    written: Overlay(slots),
    inbox: Inbox(slots),
    measurements,
  }
}

// Unplugs the meter, and gives back its list. All that the host wrote is forgotten.
pub fn Drive.disconnect(take self) -> List<Measurement> {
  claim result == old @measurements
  claim never allocates

  take @measurements
}

// Adds to the meter's list. The host won't see the new reading until the next connection, since it
// may have cached the directory.
pub fn Drive.add_measurement(edit self, measurement: Measurement) {
  claim @measurements == old @measurements + [measurement]
  claim @sector_count() == (old self).sector_count()
  claim every number in 0..@sector_count() { @read(number) == (old self).read(number) }
  claim identical(self, Drive { ..old self, measurements: @measurements })

  @measurements.push(measurement)
}

// Removes the last reading that was added during this connection, and returns it. If there's none
// left, it returns none and changes nothing. The readings that the meter connected with have to
// stay, since the host's sectors are computed from them.
pub fn Drive.take_back_measurement(edit self) -> Measurement? {
  claim (result is none) == ((old @measurements).size == @layout.reading_count)
  claim if result is some(taken) {
    @measurements + [taken] == old @measurements
  } else {
    identical(self, old self)
  }

  claim @sector_count() == (old self).sector_count()
  claim every number in 0..@sector_count() { @read(number) == (old self).read(number) }
  claim identical(self, Drive { ..old self, measurements: @measurements })
  claim never allocates

  if @measurements.size > @layout.reading_count { @measurements.pop() } else { none }
}

pub fn Drive.sector_count(self) -> SectorCount { @layout.sector_count }

// How many more sectors the drive can keep.
pub fn Drive.free_slots(self) -> Size { @written.room() }

pub fn Drive.read(self, number: Int) -> Sector fails NoSuchSector {
  claim succeeds == (0 <= number < @sector_count())
  claim never allocates

  if not 0 <= number < @layout.sector_count { fail NoSuchSector { number } }
  @written.get(number) else @computed(number)
}

// The host may write any sector, even a computed file's. That only changes what it reads back.
pub fn Drive.write(edit self, number: Int, bytes: [u8]) fails NoSuchSector | Full {
  require bytes.size == sector_size

  claim @measurements == old @measurements
  claim if succeeds { @read(number) == bytes } else { identical(self, old self) }
  claim @sector_count() == (old self).sector_count()
  claim every other in 0..@sector_count() {
    other == number or @read(other) == (old self).read(other)
  }

  // A sector of the drive is only refused when the slots have run out, and it takes at most one.
  claim (fails NoSuchSector) == (not 0 <= number < @sector_count())
  claim if fails Full { @free_slots() == 0 and not @has_slot_for(number) }
  claim @free_slots() >= (old self).free_slots() - Int(not (old self).has_slot_for(number))

  // A host that has always kept to the free space is never refused. It may also flush any of the
  // header, the table and the directory that it hasn't changed.
  claim if (old self).has_kept_to_free_space() and @is_free_space(number) {
    succeeds and @has_kept_to_free_space()
  } by {
    overlay.has_room_for(old @written, number, @layout.free_space())
  }

  claim if 0 <= number < @layout.data_start and (old self).read(number) == bytes {
    succeeds and @has_kept_to_free_space() == (old self).has_kept_to_free_space()
  }

  // A recipe stays delivered for just as long as its entry describes the same file.
  claim every place: Place {
    if @is_in_directory(place) {
      @was_delivered(place)
        == ((old self).was_delivered(place)
          and is_same_file((old self).entry_bytes(place), @entry_bytes(place)))
    }
  }

  // A recipe that this write saves is newer than the rest, which keep their turns. Several that it
  // saves go in the directory's order.
  claim every place: Place {
    if @is_waiting(place) {
      if @has_same_file(old self, place) {
        (old self).is_waiting(place) and @turn(place) == (old self).turn(place)
      } else {
        every other: Place {
          if (old self).is_waiting(other) { (old self).turn(other) < @turn(place) }
        }
      }
    }
  } by {
    entries_are_as_shown(old self, place)
  }

  claim every place: Place {
    if @is_waiting(place) and not @has_same_file(old self, place) {
      every index in 0..place.index {
        earlier = Place { ..place, index }
        if @is_waiting(earlier) { @turn(earlier) < @turn(place) }
      }
    }
  }

  // The drive knows which data sectors have been written, even with the bytes that they had.
  claim every data in @layout.data_start..@sector_count() {
    @has_slot_for(data) == ((old self).has_slot_for(data) or (succeeds and data == number))
  }

  claim @layout == old @layout
  claim never allocates

  if not 0 <= number < @layout.sector_count { fail NoSuchSector { number } }

  // A host may flush all of the table or the directory, so what it hasn't changed takes no slot. A
  // data sector always takes one, which is the evidence that it has arrived.
  if number < @layout.data_start and @written.get(number) is none and @computed(number) == bytes {
    return
  }

  // A new slot's zeros list no recipes, and nor did the computed sector that they stand for.
  slot = @written.take_slot(u32(number)) else fail Full {}
  if @layout.directory_start <= number < @layout.data_start {
    @inbox.note_write(slot, @written.in_slot(slot), bytes)
  }

  @written.fill(slot, bytes)
}

fn Drive.computed(self, number: Int) -> Sector {
  proved require 0 <= number < @layout.sector_count

  synthesis.sector(@layout, @measurements[..@layout.reading_count], number)
}

// Calls `receive` with each recipe whose entry, chain and data sectors agree, and that hasn't been
// delivered before, oldest first. Call it after each write, or a recipe may be replaced before it's
// seen.
//
// If `receive` answers `:later`, its recipe stays waiting, and the next call offers it again.
// If `receive` fails, its recipe still counts as delivered, so that a bad one can't block the rest.
// Those are left for the next call.
pub fn Drive.offer_recipes<E>(edit self, receive: fn(Recipe) -> Answer fails E) fails E {
  claim @measurements == old @measurements
  claim @sector_count() == (old self).sector_count()
  claim every number in 0..@sector_count() { @read(number) == (old self).read(number) }
  claim identical(self, Drive { ..old self, inbox: @inbox })

  // Each recipe that's due is offered once, and nothing else is. Only a failure leaves any out.
  claim every place: Place { times_handed(place) <= Int((old self).is_due(place)) }
  claim before inbox.hand_over(offered) {
    not (old self).was_delivered(offered) and inbox.hand_over(offered) never called
  }

  claim if succeeds {
    every place: Place { times_handed(place) == Int((old self).is_due(place)) }
  }

  // One that's offered counts as delivered, unless the meter puts it off.
  claim every place: Place {
    @was_delivered(place) == ((old self).was_delivered(place) or was_taken_or_rejected(place))
  }

  // The "don't unplug" light stays on for a recipe that's put off.
  claim every place: Place {
    if was_put_off(place) { @is_due(place) and @is_waiting(place) }
  }

  // Just the older recipes come before each offer, and no answer changes the order.
  claim before inbox.hand_over(offered) { (old self).has_handed_those_older(offered) }
  claim every place: Place { @turn(place) == (old self).turn(place) }

  claim fails == (inbox.hand_over failed _)

  @inbox.offer(@layout, @written, receive)
}

// The same, for a meter that never puts a recipe off. It takes each one that it doesn't fail on.
pub fn Drive.deliver_recipes<E>(edit self, receive: fn(Recipe) fails E) fails E {
  claim @measurements == old @measurements
  claim @sector_count() == (old self).sector_count()
  claim every number in 0..@sector_count() { @read(number) == (old self).read(number) }
  claim identical(self, Drive { ..old self, inbox: @inbox })

  // No recipe is put off, which is why this can claim more than `offer_recipes` does.
  claim inbox.hand_over never returned :later

  // Each recipe that's due is handed over once, and nothing else is. A failure leaves the rest due.
  claim every place: Place {
    times_handed(place) == Int((old self).is_due(place) and not @is_due(place))
  }

  claim every place: Place {
    @was_delivered(place) == ((old self).was_delivered(place) or times_handed(place) == 1)
  }

  claim if succeeds {
    every place: Place { times_handed(place) == Int((old self).is_due(place)) }
  }

  // Just the older recipes come before each offer, and no answer changes the order.
  claim before inbox.hand_over(offered) { (old self).has_handed_those_older(offered) }
  claim every place: Place { @turn(place) == (old self).turn(place) }

  claim fails == (inbox.hand_over failed _)

  @inbox.offer(@layout, @written, recipe => {
    receive(recipe)
    :taken
  })
}

// How many recipes have an entry, but haven't been delivered. They'd be lost by disconnecting now.
// So would a save whose entry hasn't arrived, which this doesn't count.
pub fn Drive.waiting_recipes(self) -> Size {
  claim (result == 0) == every place: Place { not @is_waiting(place) }
  claim never allocates

  @inbox.count_waiting()
}
