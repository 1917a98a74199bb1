import ./tests/bench { every_sector }
import ./tests/samples

// With 9 readings and 8 slots, this has its table at sector 1, its spare entries at 2, the
// single files' entries at 3 and 4, its two free clusters at 5 to 8, and the files from 9 on.
fn small_drive() -> Drive { Drive.connect(samples.measurements(9), 100, 8) }

const zeros = [u8(0); 512]

test "the table shows the free clusters, then the single files, and reserves the rest" {
  table = small_drive().read(1)
  links = List.filled_by(128, cluster => Int(table.load_le32(4 * cluster)))
  expect links[..3] == [0xffff_fffe, 0, 0]
  expect links[3..12].all(link => link == 0xffff_ffff)
  expect links[12..].all(link => link == 0xffff_fffe)
}

test "a single file's entry leads to its data" {
  drive = small_drive()
  directory = drive.read(4)
  expect directory.starts_with("reading-0000000009.csv") and directory.load_le32(48) == 11
  expect directory[64..] == zeros[64..]

  file = "sample,taken_at,L*,a*,b*\n56,2027-01-07T09:38:08Z,78.16,-15.28,-101.52\n"
  expect directory.load_le32(52) == file.size
  expect drive.read(25) == concat([file, zeros[file.size..]])
}

test "what isn't in use reads as zeros" {
  expect small_drive().read(each(2, 5, 8, 10, 26, 27, 99)) == zeros
}

test "a sector outside the drive can't be read" {
  expect small_drive().read(each(-1, 100, Int.max_value())) fails NoSuchSector { .. }
}

test "a meter with no measurements still has a drive" {
  drive = Drive.connect([])
  for number in 0..drive.sector_count() { expect drive.read(number) succeeds }
}

test "the largest drive can be read at the edges of its parts" {
  drive = Drive.connect(samples.measurements(9), max_sectors)
  expect drive.read(0).load_le32(8) == 0xffff_ffff
  expect drive.read(drive.layout.directory_start - 1).load_le32(508) == 0xffff_fffe
  expect drive.read(max_sectors - 1) == zeros
}

test "a new measurement changes no sector until the next connection" {
  var drive = small_drive()
  before = every_sector(drive)
  drive.add_measurement(samples.measurements(10)[9])
  expect every_sector(drive) == before

  measurements = drive.disconnect()
  expect measurements == samples.measurements(10)
  expect Drive.connect(measurements, 100, 8).read(4)[64..].starts_with("reading-0000000010.csv")
}

test "any sector reads back as written, and no other sector or measurement changes" {
  var drive = small_drive()
  var expected = every_sector(drive)
  target = each(0, 1, 2, 3, 5, 9, 99)
  for bytes in [[u8(7); 512], zeros, copy expected[target]] {
    drive.write(target, bytes)
    expected[target] = bytes
    expect every_sector(drive) == expected
  }

  expect drive.disconnect() == samples.measurements(9)
}

test "a sector outside the drive can't be written" {
  var drive = small_drive()
  expect drive.write(each(-1, 100, 1 << 32), zeros) fails NoSuchSector { .. }
  expect drive.free_slots() == 8
}

test "a full drive refuses a new sector, and still takes those that it has" {
  var drive = small_drive()
  for number in 50..58 { drive.write(number, [u8(number); 512]) }
  expect drive.write(49, [u8(1); 512]) fails Full {}
  expect drive.read(49) == zeros

  drive.write(50, [u8(2); 512])
  expect drive.read(50) == [u8(2); 512]
  for number in 51..58 { expect drive.read(number) == [u8(number); 512] }
}

test "flushing an unchanged header, table and directory takes no memory" {
  var drive = Drive.connect(samples.measurements(200), 100_000, 5)
  for number in 0..drive.layout.data_start { drive.write(number, drive.read(number)) }
  expect drive.free_slots() == 5
}

test "a new connection forgets what the host wrote" {
  var drive = small_drive()
  drive.write(9, zeros)
  expect Drive.connect(drive.disconnect(), 100, 8).read(9) == small_drive().read(9)
}
