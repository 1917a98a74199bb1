// A color meter is plugged into a simulated computer, which opens a reading and saves a recipe.

import random
import thumbdrive { Drive, Measurement }
import time
import ../host { Host }

fn measure(sample: u32, lightness: u16, a: i16, b: i16) -> Measurement {
  Measurement { sample, taken_at: time.UnixSeconds.of(Clock.now()), lightness, a, b }
}

// The meter's side. Its USB driver would call this for each sector that the host writes.
fn on_write(edit drive: Drive, number: Int, bytes: [u8]) {
  drive.write(number, bytes)
  drive.deliver_recipes(recipe => {
    Console.print("  the meter gets {recipe.name}, which has {recipe.size()} bytes")
  })
}

// The computer's side. It sends the sectors of a save in no particular order.
fn save(edit host: Host, edit drive: Drive, edit rng: random.Rng, recipe: Str) {
  host.save(drive, "sage.rcp", recipe)
  var writes = host.flush()
  rng.shuffle(edit writes)
  for write in writes {
    Console.print("  the host writes sector {write.number}")
    on_write(edit drive, write.number, write.bytes)
  }
}

fn main() {
  measurements: List<Measurement> = [measure(1041, 9612, -85, 240), measure(1042, 5231, -1240, 805)]
  var drive = Drive.connect(measurements, min_sectors: 1 << 31)
  var host = Host.mount(drive), rng = random.new(7)
  Console.print("A drive of {drive.sector_count() >> 21} GiB has {host.list(drive).join(", ")}")
  Console.print(host.read(drive, "reading-0000000002.csv").utf8_lossy())

  Console.print("The host saves a recipe:")
  save(edit host, edit drive, edit rng, "add 5 ml of chrome green\n".repeat(50))
  Console.print("It saves another over it, of the same size:")
  save(edit host, edit drive, edit rng, "add 4 ml of chrome green\n".repeat(50))

  drive.add_measurement(measure(1043, 5302, -1188, 790))
  Console.print("\nThe meter measures again. The host still sees {host.list(drive).join(", ")}")
  replugged = Drive.connect(drive.disconnect())
  Console.print("Plugged in again, it has {Host.mount(replugged).list(replugged).join(", ")}")
}
