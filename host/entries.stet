// A directory entry's bytes, as the simulated host reads and writes them. The numbers come from
// FORMAT.md, and not from the drive's code.

import xxh
import ../host { Problem }

pub const entry_size = 64

// The name comes first, and the kind is followed by three spare bytes.
const name_size = 44
pub const kind_at = 44
const first_cluster_at = 48
const size_at = 52
const checksum_at = 56

pub const unused_kind: u8 = 0
const writable_kind: u8 = 1
const read_only_kind: u8 = 2

// `position` is where the file's entry is.
pub data File {
  name: Text,
  position: Int,
  is_read_only: Bool,
  first_cluster: Int,
  size: Int,
  checksum: u64,
}

pub fn is_in_use(entry: [u8]) -> Bool {
  require entry.size == entry_size

  entry[kind_at] == writable_kind or entry[kind_at] == read_only_kind
}

// Reads an entry that's in use.
pub fn File.decode(entry: [u8], position: Int) -> File {
  require entry.size == entry_size

  File {
    name: entry[..name_size].cut(0).0.utf8_lossy(),
    position,
    is_read_only: entry[kind_at] == read_only_kind,
    first_cluster: entry.load_le32(first_cluster_at),
    size: entry.load_le32(size_at),
    checksum: entry.load_le64(checksum_at),
  }
}

// The entry for a file that has just been saved. It's writable, and its spare bytes are zeros.
pub fn for_save(name_field: [u8], first_cluster: Int, contents: [u8]) -> [u8; entry_size] {
  require name_field.size == name_size

  var entry = [u8(0); entry_size]
  entry[..name_size].copy_from(name_field)
  entry[kind_at] = writable_kind
  entry.store_le32(first_cluster_at, u32(first_cluster))
  entry.store_le32(size_at, u32(contents.size))
  entry.store_le64(checksum_at, xxh.xxh64(contents))
  entry
}

pub fn padded_name(name: Str) -> List<u8> {
  has_bad_byte = name.bytes.any(byte => byte < 32 or byte is 127 | '/' | '\\')
  if has_bad_byte or not 1 <= name.size <= name_size { fail Problem.bad_name }
  concat([name, List.filled(name_size - name.size, u8(0))])
}
