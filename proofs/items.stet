// Why a Queue always has the same items as its plain queue.

part of twoends

spec fn Queued.key(self) -> Key {
  Key { priority: @item.priority, arrival: @handle.arrival, home: @handle.home }
}

// Whether a table has exactly the items' keys, and each item's home holds its value.
spec fn PlainQueue.is_stored(self, table: Table, contents: [T?]) -> Bool {
  opaque

  claim if result {
    table.size == contents.size and @items.size + @vacant.size == table.size
  }

  table.size == contents.size
    and @items.size + @vacant.size == table.size
    and (every j in 0..@vacant.size { @vacant[j] < table.size })
    and (every i in 0..@items.size {
      lists(table, @items[i].key())
        and identical(contents[@items[i].handle.home], some(@items[i].item.value))
    })
    and every home in 0..table.size {
      table[home] is none or any i in 0..@items.size { @items[i].handle.home == home }
    }
}

// Whether the positions from `size` on stand for the vacant homes, in order.
spec fn lists_vacant(keys: [Key], size: Int, homes_used: Int, vacant: [u32]) -> Bool {
  0 <= size and size + vacant.size == keys.size and every j in 0..vacant.size {
    Int(vacant[j]) == if size + j < homes_used { Int(keys[size + j].home) } else { size + j }
  }
}

// Whether an item can be put in: it has the first vacant home, and an arrival that no other has.
spec fn PlainQueue.can_include(self, handle: Handle<T>) -> Bool {
  @vacant.size > 0
    and @vacant[0] == handle.home
    and 0 <= handle.arrival < @next_arrival
    and every i in 0..@items.size { @items[i].handle.arrival != handle.arrival }
}

proof fn item_leaves<T: Owned>(plain: PlainQueue<T>, table: Table, contents: [T?], index: Int) {
  spec after = plain.without(index)
  spec gone = plain.items[index]

  require plain.is_valid(), plain.is_stored(table, contents), 0 <= index < plain.items.size

  claim lists(table, gone.key()) and identical(contents[gone.handle.home], some(gone.item.value))
  claim after.is_valid()
    and after.can_include(gone.handle)
    and after.next_arrival == plain.next_arrival
  claim after.vacant == [gone.handle.home] + plain.vacant
  claim after.is_stored(
    without_key(table, gone.key()),
    contents.with_item_at(gone.handle.home, none),
  )
}

proof fn item_joins<T: Owned>(
  plain: PlainQueue<T>,
  table: Table,
  contents: [T?],
  queued: Queued<T>,
) {
  spec after = plain.including(queued)
  spec filled = contents.with_item_at(queued.handle.home, some(queued.item.value))

  require plain.is_valid(), plain.is_stored(table, contents), plain.can_include(queued.handle)

  claim is_vacant(table, queued.handle.home)
  claim after.is_valid()
    and after.vacant == plain.vacant[1..]
    and after.next_arrival == plain.next_arrival
  claim after.is_stored(with_key(table, queued.key()), filled)
}

proof fn newcomer_joins<T: Owned>(
  plain: PlainQueue<T>,
  table: Table,
  contents: [T?],
  item: Item<T>,
) {
  spec after = plain.admitting(item)
  spec queued = Queued { handle: plain.next_handle(), item }

  require plain.is_valid(),
    plain.is_stored(table, contents),
    plain.vacant.size > 0,
    plain.next_arrival <= Int.max_value()

  claim is_vacant(table, plain.vacant[0])
  claim after.is_valid()
    and after.vacant == plain.vacant[1..]
    and after.next_arrival == plain.next_arrival + 1
  claim after.is_stored(
    with_key(table, queued.key()),
    contents.with_item_at(plain.vacant[0], some(item.value)),
  )
}

spec fn PlainQueue.end_index(self, side: Side) -> Int {
  if side == low { 0 } else { @items.size - 1 }
}

proof fn nearest_key_is_at_end<T: Owned>(
  plain: PlainQueue<T>,
  table: Table,
  contents: [T?],
  key: Key,
  side: Side,
) {
  require plain.is_valid(),
    plain.is_stored(table, contents),
    lists(table, key),
    bounds(key, table, side)
  claim plain.items.size > 0 and plain.items[plain.end_index(side)].key() == key
}

proof fn item_is_stored<T: Owned>(plain: PlainQueue<T>, table: Table, contents: [T?], index: Int) {
  spec queued = plain.items[index]

  require plain.is_stored(table, contents), 0 <= index < plain.items.size

  claim lists(table, queued.key())
    and identical(contents[queued.handle.home], some(queued.item.value))
}

spec fn Queue.table(self) -> Table { @tree.table(layout(@slots)) }

// Whether a tree and its slots hold exactly a plain queue's items.
spec fn Tree.stores<T: Owned>(self, slots: [Slot<T>], plain: PlainQueue<T>) -> Bool {
  @is_sound(layout(slots)) and plain.is_stored(@table(layout(slots)), values(slots))
}

// That's true of a new or a drained queue too, whatever is in its slots.
proof fn queue_is_sound<T: Owned>(queue: Queue<T>) {
  claim queue.tree.stores(queue.slots, queue.plain)

  if queue.homes.used == 0 {
    heap = layout(queue.slots)
    heap_is_all(queue.tree, heap)
  }
}

proof fn offer_keeps_the_best<T: Owned>(plain: PlainQueue<T>, item: Item<T>) {
  spec offer = plain.offer(item)

  require plain.is_valid()

  claim if offer.admission is (:replaced(_, out) | :refused(out)) {
    every kept in offer.queue.items { kept.item.priority <= out.priority }
  }
}

proof fn item_changes_rank<T: Owned>(
  plain: PlainQueue<T>,
  table: Table,
  contents: [T?],
  index: Int,
  priority: Int,
) {
  spec after = plain.reprioritized(index, priority)

  require plain.is_valid(), plain.is_stored(table, contents), 0 <= index < plain.items.size

  claim after.is_valid()
    and after.vacant == plain.vacant
    and after.next_arrival == plain.next_arrival
  claim after.is_stored(with_key(table, Key { ..plain.items[index].key(), priority }), contents)

  was = plain.items[index]
  now = Queued { handle: was.handle, item: Item { ..was.item, priority } }
  emptied = contents.with_item_at(was.handle.home, none)
  item_joins(plain.without(index), without_key(table, was.key()), emptied, now)
}
