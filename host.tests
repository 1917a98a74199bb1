import sim
import ./tests/bench { Bench, open }
import ./tests/samples { contents }

fn with_two_free_clusters() -> Drive { Drive.connect(samples.measurements(1), 100, 8) }

const first_single_file = "reading-0000000001.csv"

test "a host can list and read every single file" {
  count = each(0, 1, 8, 9, 130)
  drive = Drive.connect(samples.measurements(count), each(0, thumbdrive.max_sectors))
  host = Host.mount(drive)
  names = host.list(drive)
  expect names == List.filled_by(count, index => "reading-{(index + 1).zero_pad(10)}.csv")

  for index, name in names {
    expect host.read(drive, name).starts_with("sample,taken_at,L*,a*,b*\n{index * 7},")
  }
}

test "a saved file can be read by a host that has no cache" {
  var bench = Bench(with_two_free_clusters())
  bench.host.save(bench.drive, "notes.txt", contents(1500, 1))
  size = each(0, 1, 512, 513, 1024, 1025, 2048)
  bench.save("notes.txt", contents(size))
  expect open(bench.drive, "notes.txt") == contents(size)
  expect bench.host.flush().is_empty()
}

test "a file can be renamed, and deleting it frees its space" {
  var drive = with_two_free_clusters(), host = Host.mount(drive)
  host.save(drive, "a", contents(2048))
  host.rename(drive, "a", "b")
  expect host.list(drive) == ["b", first_single_file]
  expect host.save(drive, "c", "x") fails Problem.no_space

  host.delete(drive, "b")
  host.save(drive, "c", contents(2048))
  expect host.list(drive) == ["c", first_single_file]
}

test "a change that's refused writes nothing" {
  var bench = Bench(with_two_free_clusters())
  bench.save("a", "x")

  expect bench.host.save(bench.drive, "a", contents(2049)) fails Problem.no_space
  expect bench.host.save(bench.drive, each("", "a/b", "x".repeat(45)), "x") fails Problem.bad_name
  expect bench.host.save(bench.drive, first_single_file, "x") fails Problem.read_only
  expect bench.host.delete(bench.drive, first_single_file) fails Problem.read_only
  expect bench.host.rename(bench.drive, "a", first_single_file) fails Problem.name_taken
  expect bench.host.delete(bench.drive, "b") fails Problem.not_found
  expect bench.host.flush().is_empty()
}

test "a host notices a damaged header, chain or data sector" {
  var drive = with_two_free_clusters()
  drive.write(each(0, 1, 8), [u8(0); 512])
  expect open(drive, first_single_file) fails Problem.damaged
}

test "a host that keeps to the free space is never refused a write" {
  var bench = Bench(Drive.connect(samples.measurements(3), 5000, each(5, 6, 20, 64, 280)))
  for round in 0..3 {
    var saved = 0
    loop {
      file = contents(1024, u8(round))
      bench.host.save(bench.drive, "{saved}.txt", file) catch Problem.no_space { break }
      saved += 1
    }

    bench.sync()
    expect saved > 0
    for file in 0..saved { bench.host.delete(bench.drive, "{file}.txt") }
    bench.sync()
  }
}

test "a host doesn't use a cluster that's marked as free but doesn't exist" {
  var drive = with_two_free_clusters(), table = drive.read(1)
  table.store_le32(4 * each(0, Int(drive.read(0).load_le32(24)) + 1), 0)
  drive.write(1, table)
  var host = Host.mount(drive)
  expect host.save(drive, "a", contents(2049)) fails Problem.no_space
}

test "a file whose chain loops doesn't make it costly to save another" {
  var drive = Drive.connect([]), host = Host.mount(drive)
  host.save(drive, "loop", contents(5 * 1024))
  host.save(drive, "a", "x")
  host.set_link(drive, 5, each(1..=5))
  host.cache.change(drive, host.directory + 52, u32(0xffff_ffff).le_bytes())

  expect sim.bytes_allocated(() => host.save(drive, "a", "y")) < 10_000
  expect host.read(drive, "loop") fails Problem.damaged
}
