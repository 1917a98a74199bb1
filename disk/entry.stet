// A directory entry, which gives a file's name, size and checksum, and where its chain begins.

pub const entry_size = 64
pub const name_size = 44

const kind_at = 44
const first_cluster_at = 48
const size_at = 52
const checksum_at = 56

const writable_file = 1
const read_only_file = 2

const recipe_suffix = ".rcp"

// The name is padded with zeros. The checksum is an XXH64 and not a CRC, because files that end in
// their own CRC all have the same one, and a recipe may be such a file.
pub data Entry {
  name: [u8; name_size],
  is_read_only: Bool,
  first_cluster: u32,
  size: u32,
  checksum: u64,
}

// Returns none if the entry is unused.
pub fn Entry.decode(bytes: [u8]) -> Entry? {
  require bytes.size == entry_size

  // The claims in this file repeat FORMAT.md's numbers, and don't use the constants above.
  claim (result is not none) == (bytes[44] is 1 | 2)
  claim if result is some(entry) {
    entry.name == bytes[..44]
      and entry.is_read_only == (bytes[44] == 2)
      and entry.first_cluster == bytes.load_le32(48)
      and entry.size == bytes.load_le32(52)
      and entry.checksum == bytes.load_le64(56)
  }

  kind = bytes[kind_at]
  if kind != writable_file and kind != read_only_file { return none }

  var name = [u8(0); name_size]
  name.copy_from(bytes[..name_size])
  Entry {
    name,
    is_read_only: kind == read_only_file,
    first_cluster: bytes.load_le32(first_cluster_at),
    size: bytes.load_le32(size_at),
    checksum: bytes.load_le64(checksum_at),
  }
}

pub fn Entry.encode(self, edit out: [u8]) {
  require out.size == entry_size

  claim Entry.decode(out) == self

  out[..name_size].copy_from(@name)
  out[kind_at] = if @is_read_only { read_only_file } else { writable_file }
  out.store_le32(first_cluster_at, @first_cluster)
  out.store_le32(size_at, @size)
  out.store_le64(checksum_at, @checksum)
}

// What tells one save from another. A host may mark a file or move its data without saving it.
pub fn Entry.identity(self) -> ([u8; name_size], u32, u64) { (@name, @size, @checksum) }

// Returns an entry's name without its padding, or none if the format doesn't allow it. A meter may
// show a name or use it in a path, and two that differed only in their padding would look the same.
pub fn valid_name(padded: [u8]) -> Str? {
  claim (result is not none) == is_valid_name(padded)
  claim if result is some(name) { name.bytes == unpadded(padded) }

  end = padded.find_or_end(0)
  if padded[end..].any(byte => byte != 0) { return none }
  if padded[..end].any(byte => byte is 0..=31 | 127 | '/' | '\\') { return none }
  padded[..end].utf8()
}

// An empty file isn't a recipe, since hosts often create one before they save into it.
pub fn Entry.is_recipe(self) -> Bool {
  claim result == (@size > 0 and has_recipe_suffix(unpadded(@name)))

  @size > 0 and @name[..@name.find_or_end(0)].ends_with_no_case_ascii(recipe_suffix)
}

// Whether two entries give the same name, size and checksum, or are both unused. Nothing else in an
// entry makes any difference to what the meter gets.
pub spec fn is_same_file(one: [u8], other: [u8]) -> Bool {
  if one.size != 64 or other.size != 64 { return false }
  if one[44] is not 1 | 2 { return other[44] is not 1 | 2 }

  other[44] is 1 | 2
    and one[..44] == other[..44]
    and one.load_le32(52) == other.load_le32(52)
    and one.load_le64(56) == other.load_le64(56)
}

pub spec fn unpadded(field: [u8]) -> [u8] { field[..field.find_or_end(0)] }

pub spec fn is_valid_name(field: [u8]) -> Bool {
  name = unpadded(field)
  name.utf8() is not none
    and every byte in name { byte >= 32 and byte != 127 and byte != '/' and byte != '\\' }
    and every at in name.size..field.size { field[at] == 0 }
}

pub spec fn has_recipe_suffix(name: [u8]) -> Bool {
  end = name.size
  end >= 4
    and name[end - 4] == '.'
    and name[end - 3] is 'r' | 'R'
    and name[end - 2] is 'c' | 'C'
    and name[end - 1] is 'p' | 'P'
}
