import ./samples

// With 9 readings and 8 slots, this has its table at sector 1, its spare entries at 2, the
// readings' entries at 3 and 4, its two free clusters at 5 to 8, and the readings from 9 on.
fn small_drive() -> Drive { Drive.connect(samples.measurements(9), 100, 8) }

const zeros = [u8(0); 512]

test "the table shows the free clusters, then the readings, and reserves the rest" {
  table = small_drive().read(1)
  links = List.filled_by(128, cluster => Int(table.load_le32(4 * cluster)))
  expect links[..3] == [0xffff_fffe, 0, 0]
  expect links[3..12].all(link => link == 0xffff_ffff)
  expect links[12..].all(link => link == 0xffff_fffe)
}

test "a reading's entry leads to its data" {
  drive = small_drive()
  directory = drive.read(4)
  expect directory.starts_with("reading-0000000009.csv") and directory.load_le32(52) == 11
  expect directory[64..] == zeros[64..]

  file = "sample,taken_at,L*,a*,b*\n56,2027-01-07T09:38:08Z,78.16,-15.28,-101.52\n"
  expect directory.load_le32(56) == file.size
  expect drive.read(25) == concat([file, zeros[file.size..]])
}

test "what isn't in use reads as zeros" {
  expect small_drive().read(each(2, 5, 8, 10, 26, 27, 99)) == zeros
}

test "a sector outside the drive can't be read" {
  expect small_drive().read(each(-1, 100, Int.max_value())) fails NoSuchSector { .. }
}

test "a meter with no measurements still has a drive" {
  drive = Drive.connect([])
  for number in 0..drive.sector_count() { expect drive.read(number) succeeds }
}

test "the largest drive can be read at the edges of its parts" {
  drive = Drive.connect(samples.measurements(9), max_sectors)
  expect drive.read(0).load_le32(8) == 0xffff_ffff
  expect drive.read(drive.layout.directory_start - 1).load_le32(508) == 0xffff_fffe
  expect drive.read(max_sectors - 1) == zeros
}

test "a new measurement changes no sector until the next connection" {
  var drive = small_drive()
  before = List.filled_by(100, number => drive.read(number))
  drive.add_measurement(samples.measurements(10)[9])
  expect List.filled_by(100, number => drive.read(number)) == before

  measurements = drive.disconnect()
  expect measurements == samples.measurements(10)
  expect Drive.connect(measurements, 100, 8).read(4)[64..].starts_with("reading-0000000010.csv")
}
