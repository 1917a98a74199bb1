// Counts the bytes that the drive asks the heap for. The claim on `connect` only says what a drive
// holds, so it can't see a list's spare room, or memory that's used for a moment and freed.

import sim
import ../thumbdrive { Drive, View, max_sectors }
import ./samples

test "connecting takes 596 bytes a slot, whatever the drive's size and its readings" {
  var measurements = samples.measurements(each(0, 1, 10_000))
  min_sectors = each(0, 1 << 21, max_sectors)
  slots = each(5, 64, 0xffff)
  view = each(View.all)
  taken = sim.bytes_allocated(() => {
    drive = Drive.connect(replace(edit measurements, []), min_sectors, slots, view)
    measurements = drive.disconnect()
  })

  expect taken == 596 * slots
}

test "by default, connecting takes 37.25 KiB, of the 40 that it may" {
  expect sim.bytes_allocated(() => _ = Drive.connect([], max_sectors)) == 37 * 1024 + 256
}

test "a new measurement takes no memory beyond its place in the list" {
  var measurements = samples.measurements(3)
  measurements.reserve(100)
  more = samples.measurements(50)
  var drive = Drive.connect(measurements, max_sectors)
  expect sim.bytes_allocated(() => for measurement in more { drive.add_measurement(measurement) })
    == 0
}
