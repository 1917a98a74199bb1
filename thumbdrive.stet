// Makes a color meter look like a thumb drive that's full of readings.
//
// There's no disk behind it. Each sector is computed from the meter's measurements when the host
// asks for it. FORMAT.md describes what the host sees.

pub module

import ./disk/inbox { Inbox }
import ./disk/layout { Layout }
import ./disk/overlay { Overlay }
import ./disk/reading
import ./disk/synthesis

pub const sector_size = layout.sector_size
pub const max_sectors = layout.max_sectors
pub const max_readings = layout.max_readings

pub type Measurement = reading.Measurement
pub type Recipe = inbox.Recipe
pub type Sector = layout.Sector
pub type SectorCount = layout.SectorCount
pub type SlotCount = layout.SlotCount

pub data NoSuchSector { number: Int }

NoSuchSector is Shown {
  fn text(self) -> Text { "the drive has no sector {@number}" }
}

// A write needed a slot, and all of them hold other sectors. They're freed by disconnecting.
pub data Full {}

Full is Shown {
  fn text(self) -> Text { "the drive has no memory left for another written sector" }
}

// One connection to a host. The drive holds the meter's list until it's disconnected, so that
// nothing can change a measurement that the host may already have seen.
pub unique type Drive {
  pub readonly measurements: List<Measurement>,
  layout: Layout,
  written: Overlay,
  inbox: Inbox,
}

// Plugs the meter in. The drive appears to have `min_sectors`, or more if its readings need them.
// It sets aside memory for `slots` written sectors, and never takes more.
// The list is moved and not copied, unless the caller goes on using it.
pub fn Drive.connect(
  take measurements: List<Measurement>,
  min_sectors: SectorCount = 0,
  slots: SlotCount = 64,
) -> Drive {
  require measurements.size <= max_readings

  Drive {
    layout: Layout(measurements.size, min_sectors, slots),
    written: Overlay(slots),
    inbox: Inbox(slots),
    measurements,
  }
}

// Unplugs the meter, and gives back its list. All that the host wrote is forgotten.
pub fn Drive.disconnect(take self) -> List<Measurement> { take @measurements }

// Adds to the meter's list. The host won't see the new reading until the next connection, since it
// may have cached the directory.
pub fn Drive.add_measurement(edit self, measurement: Measurement) {
  @measurements.push(measurement)
}

pub fn Drive.sector_count(self) -> SectorCount { @layout.sector_count }

// How many more sectors the drive can keep.
pub fn Drive.free_slots(self) -> Size { @written.room() }

pub fn Drive.read(self, number: Int) -> Sector fails NoSuchSector {
  if not 0 <= number < @layout.sector_count { fail NoSuchSector { number } }
  @written.get(number) else @computed(number)
}

// The host may write any sector, even a reading's. That only changes what it reads back.
pub fn Drive.write(edit self, number: Int, bytes: [u8]) fails NoSuchSector | Full {
  require bytes.size == sector_size

  if not 0 <= number < @layout.sector_count { fail NoSuchSector { number } }

  if number < @layout.data_start {
    if @written.slot_of(number) is some(slot) {
      @inbox.forget_changed(slot, @written.in_slot(slot), bytes)
    } else if @computed(number) == bytes {
      // A host may flush all of the table or the directory, so what it hasn't changed takes no
      // slot. A data sector always takes one, which is the evidence that it has arrived.
      return
    }
  }

  if not @written.put(u32(number), bytes) { fail Full {} }
}

fn Drive.computed(self, number: Int) -> Sector {
  synthesis.sector(@layout, @measurements[..@layout.reading_count], number)
}

// Calls `receive` with each recipe whose entry, chain and data sectors agree, and that hasn't been
// delivered before. Call it after each write, or a recipe may be replaced before it's seen.
//
// If `receive` fails, its recipe still counts as delivered, so that a bad one can't block the rest.
// Those are left for the next call.
pub fn Drive.deliver_recipes<E>(edit self, receive: fn(Recipe) fails E) fails E {
  @inbox.deliver(@layout, @written, receive)
}

// How many recipes have an entry, but haven't been delivered. They'd be lost by disconnecting now.
pub fn Drive.waiting_recipes(self) -> Size { @inbox.count_waiting(@layout, @written) }
