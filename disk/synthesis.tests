import ./layout { View }

// No test has the memory for the most readings, but their table only needs a layout.
test "the last sheet has its whole chain on the fullest drives" {
  (view, readings, last) = each(
    (View.sheets, 2_000_000_000, 29 + 200_000 * 645),
    (View.both, 1_800_000_000, 29 + 1_800_000_000 + 180_000 * 645),
  )

  layout = Layout(readings, 0, 64, view)
  links = List.filled_by(647, at => {
    cluster = last - 645 + at
    var out = [u8(0); 512]
    write_links(layout, cluster / 128, edit out)
    Int(out.load_le32(4 * (cluster % 128)))
  })

  expect last <= layout.cluster_count and links[0] == 0xffff_ffff
  expect links[1..645] == List.filled_by(644, at => last - 643 + at)
  expect links[645..] == [0xffff_ffff, 0xffff_fffe]
}
