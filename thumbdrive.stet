// Makes a color meter look like a thumb drive that's full of readings.
//
// There's no disk behind it. Each sector is computed from the meter's measurements when the host
// asks for it. FORMAT.md describes what the host sees.

pub module

import ./disk/layout { Layout }
import ./disk/reading
import ./disk/synthesis

pub const sector_size = layout.sector_size
pub const max_sectors = layout.max_sectors
pub const max_readings = layout.max_readings

pub type Measurement = reading.Measurement
pub type Sector = layout.Sector
pub type SectorCount = layout.SectorCount
pub type SlotCount = layout.SlotCount

pub data NoSuchSector { number: Int }

NoSuchSector is Shown {
  fn text(self) -> Text { "the drive has no sector {@number}" }
}

// One connection to a host. The drive holds the meter's list until it's disconnected, so that
// nothing can change a measurement that the host may already have seen.
pub unique type Drive { pub readonly measurements: List<Measurement>, layout: Layout }

// Plugs the meter in. The drive appears to have `min_sectors`, or more if its readings need them.
// The list is moved and not copied, unless the caller goes on using it.
pub fn Drive.connect(
  take measurements: List<Measurement>,
  min_sectors: SectorCount = 0,
  slots: SlotCount = 64,
) -> Drive {
  require measurements.size <= max_readings

  Drive { layout: Layout(measurements.size, min_sectors, slots), measurements }
}

// Unplugs the meter, and gives back its list.
pub fn Drive.disconnect(take self) -> List<Measurement> { take @measurements }

// Adds to the meter's list. The host won't see the new reading until the next connection, since it
// may have cached the directory.
pub fn Drive.add_measurement(edit self, measurement: Measurement) {
  @measurements.push(measurement)
}

pub fn Drive.sector_count(self) -> SectorCount { @layout.sector_count }

pub fn Drive.read(self, number: Int) -> Sector fails NoSuchSector {
  if not 0 <= number < @layout.sector_count { fail NoSuchSector { number } }
  synthesis.sector(@layout, @measurements[..@layout.reading_count], number)
}
