// This drive has its table at sectors 1 to 3, and a single file in cluster 8.
const sample_layout = Layout(1, 600, 17, :single_files)
const end = 0xffff_ffff

fn file(size: Size) -> List<u8> { List.filled_by(size, at => u8(at % 251)) }

fn entry_of(bytes: [u8], first_cluster: u32) -> Entry {
  checksum = xxh.xxh64(bytes)
  Entry { name: [0; 44], is_read_only: false, first_cluster, size: u32(bytes.size), checksum }
}

fn Overlay.put(edit self, number: u32, bytes: [u8]) {
  slot = @take_slot(number) else panic("these tests leave room")
  @fill(slot, bytes)
}

fn Overlay.set_link(edit self, cluster: u32, next: u32) {
  number = 1 + cluster / 128
  var sector = copy @get(number) else [u8(0); 512]
  sector.store_le32(4 * (cluster % 128), next)
  @put(number, sector)
}

// Writes a file to these clusters, apart from one of its sectors if that's to be missing.
fn saved(bytes: [u8], clusters: [u32], missing: Int = -1) -> Overlay {
  var written = Overlay(17)
  for at, cluster in clusters { written.set_link(cluster, clusters.get(at + 1) else end) }
  for index, piece in bytes.chunks(512).list() {
    var sector = [u8(0xee); 512]
    sector[..piece.size].copy_from(piece)
    number = sample_layout.cluster_start(clusters[index / 2]) + index % 2
    if index != missing { written.put(u32(number), sector) }
  }

  written
}

test "a file can be scattered, run backward, and end anywhere in a cluster" {
  bytes = file(each(2049, 2560, 2561, 3072))
  written = saved(bytes, [200, 1, u32(sample_layout.cluster_count)])
  expect agrees(sample_layout, written, entry_of(bytes, 200))

  var copied = List.filled(bytes.size, u8(0))
  copy_file(sample_layout, written, entry_of(bytes, 200), edit copied)
  expect copied == bytes
}

test "a sector that wasn't written is missing, even if the file has zeros there" {
  bytes = List.filled(2100, u8(0))
  var written = saved(bytes, [1, 2, 3], missing: each(0..5))
  written.put(599, [u8(0); 512])
  expect not agrees(sample_layout, written, entry_of(bytes, 1))
}

test "a chain that's short, long, free, reserved, looped or off the drive doesn't agree" {
  var written = saved(file(2100), [1, 2, 3])
  written.set_link(4, end)
  past_end = u32(sample_layout.cluster_count + 1)
  (cluster, next) =
    each((2, end), (3, 4), (3, 0), (2, 0), (3, end - 1), (3, 1), (2, 2), (1, past_end))
  written.set_link(u32(cluster), u32(next))
  expect not agrees(sample_layout, written, entry_of(file(2100), 1))
}

test "an entry with the wrong start, size or checksum doesn't agree" {
  right = entry_of(file(2100), 1)
  wrong = each(
    Entry { ..right, first_cluster: 0 },
    Entry { ..right, first_cluster: 2 },
    Entry { ..right, first_cluster: end },
    Entry { ..right, size: 2099 },
    Entry { ..right, size: 2101 },
    Entry { ..right, size: end },
    Entry { ..right, checksum: right.checksum ^ 1 },
  )

  expect not agrees(sample_layout, saved(file(2100), [1, 2, 3]), wrong)
}

test "a sector that's left from an older file doesn't agree" {
  var older = file(2100)
  older[each(0, 511, 512, 1024, 2099)] ^= 1
  expect not agrees(sample_layout, saved(older, [1, 2, 3]), entry_of(file(2100), 1))
}

test "a link needn't be written if it was already right" {
  var written = Overlay(17)
  written.put(u32(sample_layout.cluster_start(8)), file(512))
  expect agrees(sample_layout, written, entry_of(file(100), 8))
}
