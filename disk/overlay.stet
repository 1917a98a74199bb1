// The sectors that the host has written, which hide the computed ones.
//
// All of its memory is allocated at the start. A sector keeps its slot until the connection ends,
// even if its file is deleted, since it still has to read back as it was written.

import ./layout { Sector, SlotCount, sector_size }

pub data Held { number: u32, slot: u16 }

// The first `used` items of the index are sorted by sector number. `numbers` leads the other way,
// from a slot to its sector.
pub type Overlay {
  slots: List<Sector>,
  numbers: List<u32>,
  index: List<Held>,
  pub readonly used: Size,
}
  where used <= slots.size,
    numbers.size == slots.size,
    index.size == slots.size,
    slots.size <= 0xffff
  claim every at in 0..@used {
    @index[at].slot < @used and @numbers[@index[at].slot] == @index[at].number
  }

  claim every slot in @used..@slots.size { @slots[slot] == [u8(0); sector_size] }
  claim every later in 0..@used {
    every at in 0..later {
      @index[at].number < @index[later].number and @index[at].slot != @index[later].slot
    }
  }

pub fn Overlay.new(capacity: SlotCount) -> Overlay {
  claim result.room() == capacity and every number: Int { result.get(number) is none }

  Overlay {
    slots: List.filled(capacity, [u8(0); sector_size]),
    numbers: List.filled(capacity, u32(0)),
    index: List.filled(capacity, Held { number: 0, slot: 0 }),
    used: 0,
  }
}

pub fn Overlay.capacity(self) -> Size { @slots.size }

pub fn Overlay.room(self) -> Size { @capacity() - @used }

pub fn Overlay.slot_of(self, number: Int) -> u16? {
  at = @position(number)
  if at < @used and @index[at].number == number { @index[at].slot } else { none }
}

pub fn Overlay.get(self, number: Int) -> read Sector? { @slots[try @slot_of(number)] }

pub fn Overlay.in_slot(self, slot: u16) -> read Sector {
  proved require slot < @capacity()

  @slots[slot]
}

// The number of the sector that has this slot.
pub fn Overlay.number_in(self, slot: u16) -> u32 {
  proved require slot < @capacity()

  @numbers[slot]
}

// The sectors whose numbers are at least `start` and less than `end`, in order.
pub fn Overlay.between(self, start: Int, end: Int) -> [Held] {
  require start <= end

  claim every held in result {
    start <= held.number < end and @slot_of(held.number) == held.slot
  }

  claim every later in 0..result.size {
    every at in 0..later { result[at].number < result[later].number }
  }

  claim every number in start..end {
    if @get(number) is not none {
      any held in result { held.number == number }
    }
  }

  @index[@position(start)..@position(end)]
}

// Returns a sector's slot. One that has none is given the next, which holds zeros until it's
// filled. Returns none, and changes nothing, if there's no slot left for it.
pub fn Overlay.take_slot(edit self, number: u32) -> u16? {
  spec is_new = (old self).get(number) is none
  claim (result is not none) == (not is_new or (old self).room() > 0)
  claim if result is some(slot) and is_new {
    slot == old @used and @get(number) == [u8(0); sector_size]
  } else {
    identical(self, old self)
  }

  claim result == @slot_of(number)
  claim every other: Int { other == number or @get(other) == (old self).get(other) }
  claim every other: Int {
    other == number or @slot_of(other) == (old self).slot_of(other)
  }

  claim @capacity() == (old self).capacity()
  claim @used == old @used + Int(result is not none and is_new)

  at = @position(number)
  if at == @used or @index[at].number != number {
    if @room() == 0 { return none }
    @index.copy_items(at, at + 1, @used - at)
    @index[at] = Held { number, slot: u16(@used) }
    @numbers[@used] = number
    @used += 1
  }

  @index[at].slot
}

pub fn Overlay.fill(edit self, slot: u16, bytes: [u8]) {
  require bytes.size == sector_size
  proved require slot < @used

  claim every number: Int {
    if @slot_of(number) == slot {
      @get(number) is some(kept) and kept == bytes
    } else {
      @get(number) == (old self).get(number)
    }
  }

  claim every number: Int { @slot_of(number) == (old self).slot_of(number) }
  claim @capacity() == (old self).capacity() and @used == old @used

  @slots[slot].copy_from(bytes)
}

// Where a sector is in the index, or else where it would go.
fn Overlay.position(self, number: Int) -> Size {
  claim result <= @used
  claim every at in 0..@used { (at < result) == (@index[at].number < number) }

  @index[..@used].partition_point(held => held.number < number)
}

// Whether all the sectors that have been kept are among these.
pub spec fn Overlay.is_within(self, numbers: [Int]) -> Bool {
  every number: Int { @get(number) is none or numbers.has(number) }
}

// If there are as many slots as sectors that may be written, the slots can't run out.
pub proof fn has_room_for(written: Overlay, number: Int, numbers: [Int]) {
  require written.is_within(numbers), numbers.has(number), numbers.size <= written.capacity()

  claim written.get(number) is not none or written.room() > 0

  held = written.index[..written.used]
  pigeonhole(held, one => Int(one.number), numbers)
}

// No two sectors share a slot.
pub proof fn each_takes_a_slot(written: Overlay, numbers: [Int]) {
  require numbers.all_distinct(number => number)
  require every number in numbers {
    0 <= number <= 0xffff_ffff and written.get(number) is not none
  }

  claim numbers.size <= written.used

  pigeonhole_in_range(
    numbers,
    number => if 0 <= number <= 0xffff_ffff { Int(written.position(number)) } else { 0 },
    0,
    written.used,
  )
}
