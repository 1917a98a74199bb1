test "a small drive, worked by hand" {
  // Eight slots hold a table sector, a directory sector and two clusters, with two to spare.
  expect Layout(9, 100, 8, :single_files) == Layout {
    sector_count: 100,
    directory_start: 2,
    computed_entries_start: 3,
    data_start: 5,
    cluster_count: 47,
    free_clusters: 2,
    reading_count: 9,
    single_file_count: 9,
    sheet_count: 0,
    sheet_clusters: 0,
  }
}

test "the header says where the parts are" {
  var sector = [u8(0); sector_size]
  Layout(9, 100, 8, :single_files).write_header(edit sector)
  expect sector.starts_with("PRETEND1")
  expect [8, 12, 16, 20, 24].map(at => sector.load_le32(at)) == [100, 1, 2, 5, 47]
}

fn expect_room(layout: Layout) {
  expect layout.cluster_count
    >= layout.free_clusters + layout.single_file_count + layout.sheet_clusters
  expect (layout.directory_start - 1) * 128 > layout.cluster_count
  expect (layout.computed_entries_start - layout.directory_start) * 8 >= layout.free_clusters
  expect (layout.data_start - layout.computed_entries_start) * 8 >= layout.file_count()
  expect layout.data_start + 2 * layout.cluster_count <= layout.sector_count
}

test "every part has room for what's in it" (
  readings: ReadingCount,
  min_sectors: SectorCount,
  slots: SlotCount,
) {
  view = each(View.all)
  layout = Layout(min(readings, view.max_readings), min_sectors, slots, view)
  expect layout.sector_count >= min_sectors
  expect_room(layout)
}

test "a drive grows to hold its readings" {
  for readings in 0..3000 {
    for view in View.all { expect_room(Layout(readings, 0, 5, view)) }
  }

  expect_room(Layout(2_000_000_000, 0, 0xffff, :single_files))
  expect_room(Layout(2_000_000_000, 0, 0xffff, :sheets))
  expect_room(Layout(1_800_000_000, 0, 0xffff, :both))
}

test "the free space, with its links and its entries, fits in the slots" {
  for slots in 5..=0xffff {
    layout = Layout(0, 0, slots, :single_files)
    table_sectors = layout.free_clusters / 128 + 1
    directory_sectors = layout.computed_entries_start - layout.directory_start
    expect layout.free_clusters >= 1
    expect 2 * layout.free_clusters + table_sectors + directory_sectors <= slots
  }
}
