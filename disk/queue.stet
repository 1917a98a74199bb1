// A queue of small numbers, any of which can leave it in constant time. All of its memory is
// allocated at the start.

const max_capacity = 1 << 19

pub type Item = u32 where it < max_capacity

// An optional would take twice the memory, so a missing neighbor is a number that isn't an item.
data Neighbors { ahead: u32 = nobody, behind: u32 = nobody }

const nobody: u32 = max_capacity

// For the claims alone, each item draws a higher turn than any before as it joins.
spec data Turns { drawn: List<Int>, next: Int }

pub type Queue {
  is_queued: List<Bool>,
  neighbors: List<Neighbors>,
  pub readonly front: Item?,
  back: Item?,
  pub readonly size: Size,
  turns: ProofOnly<Turns>,
} where neighbors.size == is_queued.size, is_queued.size <= max_capacity
  claim @turns.drawn.size == @capacity() and @next_turn() >= 0
  claim @size == @is_queued.count(is_queued => is_queued)
  claim @has_if_some(@front) and @has_if_some(@back)
  claim every item in 0..@capacity() {
    if @has(item) {
      0 <= @turn(item) < @next_turn()
        and @turn_or_end(@front) <= @turn(item) <= @turn_or_start(@back)
        and @has_if_some(@ahead(item))
        and @has_if_some(@behind(item))
        and @turn_or_start(@ahead(item)) < @turn(item) < @turn_or_end(@behind(item))
    }
  }

  // No item's turn comes between those of another's neighbors.
  claim every item in 0..@capacity() {
    every other in 0..@capacity() {
      if @has(item) and @has(other) and other != item {
        @turn(other) <= @turn_or_start(@ahead(item)) or @turn(other) >= @turn_or_end(@behind(item))
      }
    }
  }

pub fn Queue.new(capacity: Size) -> Queue {
  proved require capacity <= max_capacity

  claim result.capacity() == capacity and every item: Int { not result.has(item) }

  Queue {
    is_queued: List.filled(capacity, false),
    neighbors: List.filled(capacity, Neighbors {}),
    front: none,
    back: none,
    size: 0,
    turns: proof_only(Turns { drawn: range_list(0, capacity), next: 0 }),
  }
}

pub fn Queue.capacity(self) -> Size { @is_queued.size }

pub fn Queue.has(self, item: Int) -> Bool { 0 <= item < @capacity() and @is_queued[item] }

fn Queue.ahead(self, item: Int) -> Item? {
  proved require @has(item)

  Item.of(@neighbors[item].ahead)
}

pub fn Queue.behind(self, item: Int) -> Item? {
  proved require @has(item)

  Item.of(@neighbors[item].behind)
}

pub fn Queue.push_back(edit self, item: Item) {
  proved require item < @capacity(), not @has(item)

  claim @has(item) and @turn(item) == (old self).next_turn()
  claim @next_turn() == (old self).next_turn() + 1
  claim @differs_only_at(item, old self)

  if @back is some(last) { @neighbors[last].behind = item } else { @front = item }
  @neighbors[item] = Neighbors { ahead: @back else nobody }
  @back = item
  @is_queued[item] = true
  @size += 1
  @turns = proof_only(
    Turns {
      drawn: @turns.drawn[..item] + [@turns.next] + @turns.drawn[item + 1..],
      next: @turns.next + 1,
    }
  )
}

// Does nothing if the item isn't in the queue.
pub fn Queue.remove(edit self, item: Item) {
  claim not @has(item) and @turn(item) == (old self).turn(item)
  claim @next_turn() == (old self).next_turn()
  claim @differs_only_at(item, old self)

  if not @has(item) { return }
  ahead = @ahead(item)
  behind = @behind(item)
  if ahead is some(other) { @neighbors[other].behind = behind else nobody } else { @front = behind }
  if behind is some(other) { @neighbors[other].ahead = ahead else nobody } else { @back = ahead }
  @is_queued[item] = false
  @size -= 1
}

pub spec fn Queue.turn(self, item: Int) -> Int { @turns.drawn.get(item) else 0 }

pub spec fn Queue.next_turn(self) -> Int { @turns.next }

pub spec fn Queue.turn_or_end(self, item: Item?) -> Int {
  if item is some(found) { @turn(found) } else { @next_turn() }
}

spec fn Queue.turn_or_start(self, item: Item?) -> Int {
  if item is some(found) { @turn(found) } else { -1 }
}

pub spec fn Queue.has_if_some(self, item: Item?) -> Bool {
  if item is some(found) { @has(found) } else { true }
}

pub spec fn Queue.differs_only_at(self, item: Int, before: Queue) -> Bool {
  @capacity() == before.capacity() and every other: Int {
    other == item or (@has(other) == before.has(other) and @turn(other) == before.turn(other))
  }
}
