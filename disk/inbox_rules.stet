// What the claims mean by a recipe that's waiting, by its turn, and by handing it to the meter.

part of inbox

pub spec fn times_handed(place: Place) -> Int { hand_over(place).calls.size }

pub spec fn was_put_off(place: Place) -> Bool { hand_over(place) returned :later }

pub spec fn was_taken_or_rejected(place: Place) -> Bool {
  hand_over(place) returned :taken or hand_over(place) failed _
}

pub spec fn Inbox.capacity(self) -> Int { @waiting.capacity() }

// Whether each id in the queue is that of a recipe's entry in these sectors.
pub spec fn Inbox.is_for(self, layout: Layout, written: Overlay) -> Bool {
  @capacity() == 8 * written.capacity()
    and every id: EntryId { not @waiting.has(id) or is_recipe_id(layout, written, id) }
}

// Whether the queue has followed a write as far as this many of its sector's entries.
pub spec fn has_followed(
  queue: Queue,
  start: Queue,
  slot: Int,
  before: Sector,
  after: [u8],
  passed: Int,
) -> Bool {
  if after.size != 512 or passed > 8 { return false }

  first = 8 * slot
  queue.capacity() == start.capacity()
    and queue.next_turn() >= start.next_turn()
    and every id: Int {
      at = 64 * (id - first)
      if first <= id < first + passed
          and not is_same_file(before[at..at + 64], after[at..at + 64]) {
        queue.has(id) == is_recipe_entry(after[at..at + 64])
          and (not queue.has(id)
            or (queue.turn(id) >= start.next_turn() and every earlier in first..id {
              not queue.has(earlier) or queue.turn(earlier) < queue.turn(id)
            }))
      } else {
        queue.has(id) == start.has(id) and queue.turn(id) == start.turn(id)
      }
    }
}

spec fn is_recipe_entry(bytes: [u8]) -> Bool {
  bytes.size == 64 and Entry.decode(bytes) is some(found) and found.is_recipe()
}

pub spec fn Inbox.is_waiting(self, layout: Layout, written: Overlay, place: Place) -> Bool {
  has_recipe(layout, written, place) and id_at(written, place) is some(id) and @waiting.has(id)
}

pub spec fn Inbox.was_delivered(self, layout: Layout, written: Overlay, place: Place) -> Bool {
  has_recipe(layout, written, place) and not @is_waiting(layout, written, place)
}

// Of two waiting recipes, the older has the lower turn.
pub spec fn Inbox.turn(self, written: Overlay, place: Place) -> Int {
  id = id_at(written, place) else return 0
  @waiting.turn(id)
}

pub spec fn Inbox.has_the_turns_of(self, start: Inbox) -> Bool {
  @waiting.next_turn() == start.waiting.next_turn()
    and every id: Int { @waiting.turn(id) == start.waiting.turn(id) }
}

spec fn Inbox.has_handed_all_before(self, layout: Layout, written: Overlay, turn: Int) -> Bool {
  every place: Place {
    times_handed(place) == Int(@is_due(layout, written, place) and @turn(written, place) < turn)
  }
}

pub spec fn Inbox.is_due(self, layout: Layout, written: Overlay, place: Place) -> Bool {
  is_ready(layout, written, place) and not @was_delivered(layout, written, place)
}

// Each call of `hand_over` was for another recipe that was due, which has left the queue unless
// the meter put it off.
spec fn Inbox.has_removed_those_delivered(
  self,
  start: Inbox,
  layout: Layout,
  written: Overlay,
) -> Bool {
  every place: Place {
    times_handed(place) <= Int(start.is_due(layout, written, place))
      and was_taken_or_rejected(place) == (times_handed(place) == 1 and not was_put_off(place))
      and @was_delivered(layout, written, place)
        == (start.was_delivered(layout, written, place) or was_taken_or_rejected(place))
  }
}
