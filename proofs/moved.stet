// Why a tree that's copied to the start of a longer array has the same keys, in the same order.

part of twoends

// Whether a table has another's keys, and its extra homes are vacant.
spec fn extends(longer: [Key?], table: [Key?]) -> Bool {
  table.size <= longer.size and every home in 0..longer.size {
    longer[home] == if home < table.size { table[home] } else { none }
  }
}

// Whether a layout is at least as long as another, and has its first `used` keys and hints.
spec fn Layout.starts_as(self, before: Layout, used: Int) -> Bool {
  0 <= used <= before.keys.size <= @keys.size <= max_capacity
    and before.hints.size == before.keys.size
    and @hints.size == @keys.size
    and every index in 0..used {
      @keys[index] == before.keys[index] and @hints[index] == before.hints[index]
    }
}

spec fn is_vacant_from(table: [Key?], used: Int) -> Bool {
  every home in 0..table.size { home < used or table[home] is none }
}

proof fn heap_moves(before: Layout, after: Layout, size: Int, used: Int) {
  spec filled = Filled { end: size }

  require before.is_linked(filled), after.starts_as(before, used), size <= used
  require is_vacant_from(before.table(filled), used)

  claim after.is_linked(filled) and extends(after.table(filled), before.table(filled))
  claim if is_heap(before.keys, size) { is_heap(after.keys, size) }

  prove every position in 0..size {
    after.keys[position].home < used
      and leads_to(after.hints[after.keys[position].home], position, after.keys.size)
  } by {
    key_is_listed(before.keys, filled, before.keys.size, position)
  }
}

proof fn row_moves(row: Row, before: Layout, after: Layout, used: Int) {
  require row.is_linked(before.hints), after.starts_as(before, used)
  require is_vacant_from(row.table(before.keys.size), used)
  claim row.is_linked(after.hints)
  claim extends(row.table(after.keys.size), row.table(before.keys.size))

  prove every index in 0..run_capacity {
    if row.filled.has(index) { row.keys[index].home < used }
  } by {
    if row.filled.has(index) { key_is_listed(row.keys, row.filled, before.keys.size, index) }
  }
}

proof fn tree_moves(tree: Tree, before: Layout, after: Layout, used: Int) {
  require tree.is_sound(before), after.starts_as(before, used), tree.count() <= used
  require is_vacant_from(tree.table(before), used)
  claim tree.is_sound(after) and extends(tree.table(after), tree.table(before))

  heap_moves(before, after, tree.heap_size, used)
  row_moves(tree.row(low), before, after, used)
  row_moves(tree.row(high), before, after, used)
}

// No item's home is past those that have been given out.
proof fn later_homes_are_vacant<T: Owned>(queue: Queue<T>) {
  claim every queued in queue.plain.items { queued.handle.home < queue.homes.used }
  claim is_vacant_from(queue.table(), queue.homes.used)
}

// Whether a queue's slots have been copied to the start of an array, as far as they're in use.
spec fn Queue.is_copied_to(self, slots: [Slot<T>]) -> Bool {
  @slots.size <= slots.size <= max_capacity
    and every index in 0..@homes.used { identical(slots[index], @slots[index]) }
}

proof fn items_move<T: Owned>(queue: Queue<T>, slots: [Slot<T>], next_arrival: Int) {
  spec after = queue.plain.moved(slots.size, next_arrival)

  require queue.is_copied_to(slots), next_arrival >= queue.plain.next_arrival

  claim after.is_valid() and after.follows(queue.plain) and queue.tree.stores(slots, after)
  claim lists_vacant(keys_in(slots), queue.size, queue.homes.used, after.vacant)

  queue_is_sound(queue)
  later_homes_are_vacant(queue)
  tree_moves(queue.tree, layout(queue.slots), layout(slots), queue.homes.used)
}
