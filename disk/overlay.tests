// With so few numbers, sectors are often written twice, and the slots often run out.
type Number = u32 where it < 10

test "it behaves like a Map with a limited size" (writes: List<(Number, u8)>) {
  var overlay = Overlay(5), model = Map<Int, Sector>()
  for (number, byte) in writes {
    fits = model.has(number) or model.size < 5
    expect overlay.put(number, [byte; 512]) == fits
    if fits { model[number] = [byte; 512] }

    expect overlay.room() == 5 - model.size
    for other in -1..=10 { expect overlay.get(other) == model.get(other) }
  }
}

test "every slot of the largest overlay can be used" {
  var overlay = Overlay(0xffff), bytes = [u8(0); 512]
  for n in 0..0xffff {
    bytes.store_le32(0, u32(n))
    expect overlay.put(u32(n * 0x1_0001), bytes)
  }

  expect not overlay.put(1, bytes)
  for n in 0..0xffff { expect overlay.get(n * 0x1_0001)?.load_le32(0) == u32(n) }
}
