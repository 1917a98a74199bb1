// Queues the host's recipes, oldest first, until the meter takes or rejects them.

import ./directory { EntryId, Place, entry_id, has_recipe, id_at, is_recipe_id }
import ./entry { Entry, entry_size, is_same_file }
import ./layout { Layout, Sector, SlotCount, entries_per_sector, sector_size }
import ./overlay { Overlay }
import ./queue { Queue }
import ./recipe { Recipe, is_read_from, is_ready, place_of, ready_recipe }

// What the meter says of a recipe that it's offered. To reject one, it fails instead.
pub type Answer = taken | later

// The queue has the entries' ids for the recipes that haven't been delivered.
pub type Inbox { waiting: Queue }

pub fn Inbox.new(slots: SlotCount) -> Inbox {
  claim result.capacity() == 8 * slots and every id: Int { not result.waiting.has(id) }

  Inbox { waiting: Queue(slots * entries_per_sector) }
}

pub spec fn Inbox.capacity(self) -> Int { @waiting.capacity() }

// Follows a write to the directory. Each file that it deletes, renames or gives new contents loses
// its turn, and each recipe that's new goes to the back.
pub fn Inbox.note_write(edit self, slot: u16, before: Sector, after: [u8]) {
  require after.size == sector_size
  proved require 8 * Int(slot) + 8 <= @capacity()

  spec start = old @waiting
  claim has_followed(@waiting, start, slot, before, after, 8)

  for index in 0..entries_per_sector {
    invariant has_followed(@waiting, start, slot, before, after, index)

    if before.chunk(index, entry_size) == after.chunk(index, entry_size) { continue }
    was = Entry.decode(before.chunk(index, entry_size))
    now = Entry.decode(after.chunk(index, entry_size))
    if was?.identity() == now?.identity() { continue }

    id = entry_id(slot, index)
    @waiting.remove(id)
    if now is some(entry) and entry.is_recipe() { @waiting.push_back(id) }
  }
}

// A claim can't see what a closure answers. So a caller whose `receive` never says `:later` also
// passes false for `can_put_off`, which lets it prove that all that's offered is delivered.
pub fn Inbox.offer<E>(
  edit self,
  layout: Layout,
  written: Overlay,
  can_put_off: Bool,
  receive: fn(Recipe) -> Answer fails E,
) fails E {
  proved require @is_for(layout, written)

  spec start = old self
  claim @is_for(layout, written) and @has_the_turns_of(start)
  claim @has_marked_those_handed(start, layout, written, can_put_off)
  claim if succeeds {
    every place: Place {
      times_handed(place) == Int(start.is_due(layout, written, place))
    }
  }

  claim fails == (hand_over failed _)
  claim before hand_over(_, recipe) { is_read_from(recipe, layout, written) }

  claim before hand_over(offered) {
    not start.was_delivered(layout, written, offered) and hand_over(offered) never called
  }

  claim before hand_over(offered) {
    start.has_handed_all_before(layout, written, start.turn(written, offered))
  }

  var next = @waiting.front
  while next is some(id) {
    invariant @is_for(layout, written) and @has_the_turns_of(start) and @waiting.has_if_some(next)
    invariant @has_marked_those_handed(start, layout, written, can_put_off)
    invariant start.has_handed_all_before(layout, written, @waiting.turn_or_end(next))
    decreases @waiting.next_turn() - @waiting.turn_or_end(next)

    next = @waiting.behind(id)
    recipe = ready_recipe(layout, written, id) else continue
    answer = hand_over(place_of(recipe), recipe, receive) catch rejection {
      @waiting.remove(id)
      fail rejection
    }

    if not (can_put_off and answer is :later) { @waiting.remove(id) }
  }
}

// A claim can't name the calls of a closure, so `receive` is only called through this.
pub fn hand_over<E>(place: Place, recipe: Recipe, receive: fn(Recipe) -> Answer fails E) -> Answer
    fails E {
  proved require place_of(recipe) == place

  receive(recipe)
}

pub fn Inbox.count_waiting(self) -> Size { @waiting.size }

// The claims use these definitions, which follow FORMAT.md's words and numbers.

pub spec fn times_handed(place: Place) -> Int { hand_over(place).calls.size }

pub spec fn was_put_off(place: Place) -> Bool { hand_over(place) returned :later }

pub spec fn was_taken_or_rejected(place: Place) -> Bool {
  hand_over(place) returned :taken or hand_over(place) failed _
}

// Whether each id in the queue is that of a recipe's entry in these sectors.
pub spec fn Inbox.is_for(self, layout: Layout, written: Overlay) -> Bool {
  @capacity() == 8 * written.capacity()
    and every id: EntryId { not @waiting.has(id) or is_recipe_id(layout, written, id) }
}

// Whether the queue has followed a write as far as this many of its sector's entries.
pub spec fn has_followed(
  queue: Queue,
  start: Queue,
  slot: Int,
  before: Sector,
  after: [u8],
  passed: Int,
) -> Bool {
  if after.size != 512 or passed > 8 { return false }

  first = 8 * slot
  queue.capacity() == start.capacity()
    and queue.next_turn() >= start.next_turn()
    and every id: Int {
      at = 64 * (id - first)
      if first <= id < first + passed
          and not is_same_file(before[at..at + 64], after[at..at + 64]) {
        queue.has(id) == is_recipe_entry(after[at..at + 64])
          and (not queue.has(id)
            or (queue.turn(id) >= start.next_turn() and every earlier in first..id {
              not queue.has(earlier) or queue.turn(earlier) < queue.turn(id)
            }))
      } else {
        queue.has(id) == start.has(id) and queue.turn(id) == start.turn(id)
      }
    }
}

spec fn is_recipe_entry(bytes: [u8]) -> Bool {
  bytes.size == 64 and Entry.decode(bytes) is some(found) and found.is_recipe()
}

pub spec fn Inbox.is_waiting(self, layout: Layout, written: Overlay, place: Place) -> Bool {
  has_recipe(layout, written, place) and id_at(written, place) is some(id) and @waiting.has(id)
}

pub spec fn Inbox.was_delivered(self, layout: Layout, written: Overlay, place: Place) -> Bool {
  has_recipe(layout, written, place) and not @is_waiting(layout, written, place)
}

// Of two waiting recipes, the older has the lower turn.
pub spec fn Inbox.turn(self, written: Overlay, place: Place) -> Int {
  id = id_at(written, place) else return 0
  @waiting.turn(id)
}

pub spec fn Inbox.has_the_turns_of(self, start: Inbox) -> Bool {
  @waiting.next_turn() == start.waiting.next_turn()
    and every id: Int { @waiting.turn(id) == start.waiting.turn(id) }
}

spec fn Inbox.has_handed_all_before(self, layout: Layout, written: Overlay, turn: Int) -> Bool {
  every place: Place {
    times_handed(place) == Int(@is_due(layout, written, place) and @turn(written, place) < turn)
  }
}

pub spec fn Inbox.is_due(self, layout: Layout, written: Overlay, place: Place) -> Bool {
  is_ready(layout, written, place) and not @was_delivered(layout, written, place)
}

// Each call of `hand_over` was for another recipe that was due, and has marked it as delivered
// unless the meter put it off.
spec fn Inbox.has_marked_those_handed(
  self,
  start: Inbox,
  layout: Layout,
  written: Overlay,
  can_put_off: Bool,
) -> Bool {
  every place: Place {
    times_handed(place) <= Int(start.is_due(layout, written, place))
      and was_taken_or_rejected(place) == (times_handed(place) == 1 and not was_put_off(place))
      and @was_delivered(layout, written, place)
        == (start.was_delivered(layout, written, place)
          or (times_handed(place) == 1 and not (can_put_off and was_put_off(place))))
  }
}
