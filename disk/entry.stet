// A directory entry, which gives a file's name, size and checksum, and where its chain begins.

pub const entry_size = 64
pub const name_size = 44

const kind_at = 44
const first_cluster_at = 48
const size_at = 52
const checksum_at = 56

const writable_file = 1
const read_only_file = 2

// The name is padded with zeros. The checksum is an XXH64 and not a CRC, because files that end in
// their own CRC all have the same one, and a recipe may be such a file.
pub data Entry {
  name: [u8; name_size],
  is_read_only: Bool,
  first_cluster: u32,
  size: u32,
  checksum: u64,
}

// Returns none if the entry is unused.
pub fn Entry.decode(bytes: [u8]) -> Entry? {
  require bytes.size == entry_size

  kind = bytes[kind_at]
  if kind != writable_file and kind != read_only_file { return none }

  var name = [u8(0); name_size]
  name.copy_from(bytes[..name_size])
  Entry {
    name,
    is_read_only: kind == read_only_file,
    first_cluster: bytes.load_le32(first_cluster_at),
    size: bytes.load_le32(size_at),
    checksum: bytes.load_le64(checksum_at),
  }
}

pub fn Entry.encode(self, edit out: [u8]) {
  require out.size == entry_size

  out[..name_size].copy_from(@name)
  out[kind_at] = if @is_read_only { read_only_file } else { writable_file }
  out.store_le32(first_cluster_at, @first_cluster)
  out.store_le32(size_at, @size)
  out.store_le64(checksum_at, @checksum)
}

// Returns an entry's name without its padding, or none if the format doesn't allow it. A meter may
// show a name or use it in a path, and two that differed only in their padding would look the same.
pub fn valid_name(padded: [u8]) -> Str? {
  end = padded.find_or_end(0)
  if padded[end..].any(byte => byte != 0) { return none }
  if padded[..end].any(byte => byte is 0..=31 | 127 | '/' | '\\') { return none }
  padded[..end].utf8()
}
