fn named(name: [u8]) -> Entry {
  var padded = [u8(0); name_size]
  for at, byte in name.first_items(name_size) { padded[at] = byte }
  Entry { name: padded, is_read_only: false, first_cluster: 3, size: 0x0102, checksum: 0xa1b2_c3d4 }
}

test "an entry, worked by hand" {
  var bytes = [u8(0); 64]
  named("a.rcp").encode(edit bytes)
  expect bytes[..44] == concat(["a.rcp", List.filled(39, u8(0))])
  expect bytes[44..] == [1, 0, 0, 0, 3, 0, 0, 0, 2, 1, 0, 0, 0xd4, 0xc3, 0xb2, 0xa1, 0, 0, 0, 0]
}

test "decoding undoes encoding" (entry: Entry) {
  var bytes = [u8(0); 64]
  entry.encode(edit bytes)
  expect Entry.decode(bytes) == entry
}

test "an entry of an unknown kind is unused" {
  var bytes = [u8(0); 64]
  named("a.rcp").encode(edit bytes)
  bytes[44] = each(0, 3, 255)
  expect Entry.decode(bytes) is none
}

test "a name may be in any language, and may fill its field" {
  name = each("crème brûlée.rcp", "藍.rcp", "x".repeat(44))
  expect valid_name(named(name).name) == name
}

test "a name that could mislead the meter is invalid" {
  expect valid_name(named(each("../a.rcp", "a\\b.rcp", "a\n.rcp")).name) is none
  expect valid_name(named([0x61, 0, 0x62]).name) is none
  expect valid_name(named([0x61, 0x7f]).name) is none
  expect valid_name(named([0x61, 0xff]).name) is none
}
