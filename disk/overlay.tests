// With so few numbers, sectors are often written twice, and the slots often run out.
type Number = u32 where it < 10

test "it behaves like a Map with a limited size" (writes: List<(Number, u8)>) {
  var overlay = Overlay(5), model = Map<Int, Sector>()
  for (number, byte) in writes {
    fits = model.has(number) or model.size < 5
    taken = overlay.take_slot(number)
    expect (taken is not none) == fits
    if taken is some(slot) {
      expect overlay.in_slot(slot) == (model.get(number) else [u8(0); 512])
      overlay.fill(slot, [byte; 512])
      model[number] = [byte; 512]
    }

    expect overlay.room() == 5 - model.size
    for other in -1..=10 { expect overlay.get(other) == model.get(other) }
  }
}

test "every slot of the largest overlay can be used" {
  var overlay = Overlay(0xffff), bytes = [u8(0); 512]
  for n in 0..0xffff {
    bytes.store_le32(0, u32(n))
    slot = overlay.take_slot(u32(n * 0x1_0001)) else panic("there should be a slot left")
    overlay.fill(slot, bytes)
  }

  expect overlay.take_slot(1) is none
  for n in 0..0xffff { expect overlay.get(n * 0x1_0001)?.load_le32(0) == u32(n) }
}
