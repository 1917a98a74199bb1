// Queues the host's recipes, oldest first, until the meter takes or rejects them.

part inbox_rules

import ./directory { EntryId, Place, entry_id, has_recipe, id_at, is_recipe_id }
import ./entry { Entry, entry_size, is_same_file }
import ./layout { Layout, Sector, SlotCount, entries_per_sector, sector_size }
import ./overlay { Overlay }
import ./queue { Queue }
import ./recipe { Recipe, is_read_from, is_ready, place_of, ready_recipe }

// What the meter says of a recipe that it's offered. To reject one, it fails instead.
pub type Answer = taken | later

// The queue has the entries' ids for the recipes that haven't been delivered.
pub type Inbox { waiting: Queue }

pub fn Inbox.new(slots: SlotCount) -> Inbox {
  claim result.capacity() == 8 * slots and every id: Int { not result.waiting.has(id) }

  Inbox { waiting: Queue(slots * entries_per_sector) }
}

// Follows a write to the directory. Each file that it deletes, renames or gives new contents loses
// its turn, and each recipe that's new goes to the back.
pub fn Inbox.note_write(edit self, slot: u16, before: Sector, after: [u8]) {
  require after.size == sector_size
  proved require 8 * Int(slot) + 8 <= @capacity()

  spec start = old @waiting
  claim has_followed(@waiting, start, slot, before, after, 8)

  for index in 0..entries_per_sector {
    invariant has_followed(@waiting, start, slot, before, after, index)

    if before.chunk(index, entry_size) == after.chunk(index, entry_size) { continue }
    was = Entry.decode(before.chunk(index, entry_size))
    now = Entry.decode(after.chunk(index, entry_size))
    if was?.identity() == now?.identity() { continue }

    id = entry_id(slot, index)
    @waiting.remove(id)
    if now is some(entry) and entry.is_recipe() { @waiting.push_back(id) }
  }
}

// Offers each recipe that's ready, from the front of the queue. One that's put off keeps its turn.
pub fn Inbox.offer<E>(
  edit self,
  layout: Layout,
  written: Overlay,
  receive: fn(Recipe) -> Answer fails E,
) fails E {
  proved require @is_for(layout, written)

  spec start = old self
  claim @is_for(layout, written) and @has_the_turns_of(start)
  claim @has_removed_those_delivered(start, layout, written)
  claim if succeeds {
    every place: Place {
      times_handed(place) == Int(start.is_due(layout, written, place))
    }
  }

  claim fails == (hand_over failed _)
  claim before hand_over(_, recipe) { is_read_from(recipe, layout, written) }
  claim before hand_over(offered) {
    not start.was_delivered(layout, written, offered) and hand_over(offered) never called
  }

  claim before hand_over(offered) {
    start.has_handed_all_before(layout, written, start.turn(written, offered))
  }

  var next = @waiting.front
  while next is some(id) {
    invariant @is_for(layout, written) and @has_the_turns_of(start) and @waiting.has_if_some(next)
    invariant @has_removed_those_delivered(start, layout, written)
    invariant start.has_handed_all_before(layout, written, @waiting.turn_or_end(next))
    decreases @waiting.next_turn() - @waiting.turn_or_end(next)

    next = @waiting.behind(id)
    recipe = ready_recipe(layout, written, id) else continue
    answer = hand_over(place_of(recipe), recipe, receive) catch rejection {
      @waiting.remove(id)
      fail rejection
    }

    if answer is :taken { @waiting.remove(id) }
  }
}

// A claim can't name the calls of a closure, so `receive` is only called through this.
pub fn hand_over<E>(place: Place, recipe: Recipe, receive: fn(Recipe) -> Answer fails E) -> Answer
    fails E {
  proved require place_of(recipe) == place

  receive(recipe)
}

pub fn Inbox.count_waiting(self) -> Size { @waiting.size }
