// Why a sweep does to each item just what its verdict says.

part of twoends

// Whether the items from `first` on have had their verdicts, and the earlier ones are as they were.
spec fn PlainQueue.is_swept_from(
  self,
  items: [Queued<T>],
  verdicts: [Verdict],
  first: Int,
) -> Bool {
  opaque

  verdicts.size == items.size and every i in 0..items.size {
    identical(
      @get(items[i].handle),
      if i < first { some(items[i].item) } else { verdicts[i].outcome(items[i].item) },
    )
  }
}

// Whether the first `size` positions have all of a plain queue's items, in any order.
spec fn is_sweeping<T: Owned>(
  slots: [Slot<T>],
  size: Int,
  homes: Homes,
  plain: PlainQueue<T>,
) -> Bool {
  is_linked(slots, size)
    and plain.is_stored(heap_table(slots, size), values(slots))
    and lists_vacant(keys_in(slots), size, homes.used, plain.vacant)
}

proof fn sweep_can_start<T: Owned>(queue: Queue<T>) {
  spec items = queue.listing()

  claim queue.tree.stores(queue.slots, queue.plain)
  claim items.all_distinct(queued => queued.handle) and is_permutation(items, queue.plain.items)
  claim every number in 0..queue.size {
    items[number].key() == queue.tree.nth_key(layout(queue.slots), number)
  } by {
    nth_item_is_stored(queue, number)
  }

  queue_is_sound(queue)
  listing_has_each_item_once(queue)
}

// This is a lemma of its own because a rule that keeps state has no list of verdicts, and its
// proof leaves out each step that names one.
proof fn nothing_is_swept_yet<T: Owned>(queue: Queue<T>, verdicts: [Verdict]) {
  require verdicts.size == queue.size
  claim queue.plain.is_swept_from(queue.listing(), verdicts, queue.size)
}

proof fn key_has_its_item<T: Owned>(
  plain: PlainQueue<T>,
  heap: Layout,
  contents: [T?],
  size: Int,
  position: Int,
) {
  spec filled = Filled { end: size }
  spec key = heap.keys[position]

  require plain.is_valid(),
    heap.is_linked(filled),
    plain.is_stored(heap.table(filled), contents),
    0 <= position < size

  claim key.home < contents.size
    and plain.index_of(key.handle()) is some(index)
    and plain.items[index].key() == key
    and identical(contents[key.home], some(plain.items[index].item.value))

  key_is_listed(heap.keys, filled, heap.keys.size, position)
}

// What the array has to hold once the key at a position has had its verdict.
proof fn verdict_is_stored<T: Owned>(
  plain: PlainQueue<T>,
  heap: Layout,
  contents: [T?],
  size: Int,
  position: Int,
  verdict: Verdict,
) {
  spec filled = Filled { end: size }
  spec table = heap.table(filled)
  spec key = heap.keys[position]
  spec after = plain.after_verdict(key.handle(), verdict)

  require plain.is_valid(),
    heap.is_linked(filled),
    plain.is_stored(table, contents),
    0 <= position < size

  claim after.is_valid() and after.follows(plain) and after.next_arrival == plain.next_arrival
  claim if verdict is :reprioritize(priority) {
    changed = heap.set(position, Key { ..key, priority })
    changed.is_linked(filled)
      and after.is_stored(changed.table(filled), contents)
      and after.vacant == plain.vacant
  }

  claim if verdict is :remove {
    after.is_stored(without_key(table, key), contents.with_item_at(key.home, none))
      and after.vacant == [key.home] + plain.vacant
  }

  key_has_its_item(plain, heap, contents, size, position)
  if plain.index_of(key.handle()) is some(index) {
    if verdict is :reprioritize(priority) {
      item_changes_rank(plain, table, contents, index, priority)
      new_priority_spares_the_rest(plain, index, priority)
      key_changes_in_place(heap, size, position, priority)
    } else {
      item_leaves(plain, table, contents, index)
    }
  }
}

proof fn verdict_spares_the_rest<T: Owned>(
  plain: PlainQueue<T>,
  items: [Queued<T>],
  verdicts: [Verdict],
  at: Int,
) {
  spec after = plain.after_verdict(items[at].handle, verdicts[at])

  require 0 <= at < items.size,
    verdicts.size == items.size,
    items.all_distinct(queued => queued.handle)
  require plain.is_valid(), plain.is_swept_from(items, verdicts, at + 1)

  claim after.is_swept_from(items, verdicts, at)

  if plain.index_of(items[at].handle) is some(index) {
    if verdicts[at] is :reprioritize(priority) {
      new_priority_spares_the_rest(plain, index, priority)
    }
  }
}

// A key's hint still leads to it when it gets a new priority.
proof fn key_changes_in_place(heap: Layout, size: Int, position: Int, priority: Int) {
  spec key = Key { ..heap.keys[position], priority }
  spec filled = Filled { end: size }
  spec after = heap.set(position, key)

  require heap.is_linked(filled), 0 <= position < size

  claim after.is_linked(filled) and after.table(filled) == with_key(heap.table(filled), key)
}
