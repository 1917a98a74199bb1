fn Queue.items(self) -> List<Item> {
  var items = List<Item>(), next = @front
  while next is some(item) {
    items.push(item)
    next = @behind(item)
  }

  items
}

test "a queue has the same items as a list, in the same order" (steps: List<(u8, Bool)>) {
  var queue = Queue(6), list = List<Item>()
  for (number, joins) in steps {
    item: Item = u32(number % 6)
    queue.remove(item)
    list.retain(other => other != item)
    if joins {
      queue.push_back(item)
      list.push(item)
    }

    expect queue.items() == list and queue.size == list.size and queue.has(item) == joins
  }
}
