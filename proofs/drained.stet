// Why a drain leaves exactly the queue's items in the array, in order.

part of twoends

// Whether a slot has the key that was at a position, apart from its home, and that key's value.
spec fn has_own_value<T: Owned>(before: [Slot<T>], slot: Slot<T>, position: Int) -> Bool {
  keys_in(before).get(position) is some(key)
    and key.home < before.size
    and slot.priority == key.priority
    and slot.arrival == key.arrival
    and identical(slot.content, values(before)[key.home])
}

// Whether each key's home still has that key's value, and the first `done` keys are in their homes.
spec fn is_gathering<T: Owned>(
  before: [Slot<T>],
  heap: Layout,
  contents: [T?],
  size: Int,
  done: Int,
) -> Bool {
  opaque

  (was, now, capacity) = (keys_in(before), heap.keys, before.size)
  0 <= done <= size <= capacity
    and now.size == capacity
    and heap.hints.size == capacity
    and contents.size == capacity
    and (every a in 0..size {
      every b in 0..size { a == b or now[a].home != now[b].home }
    })
    and every at in 0..size {
      now[at].priority == was[at].priority
        and now[at].arrival == was[at].arrival
        and now[at].home < capacity
        and was[at].home < capacity
        and identical(contents[now[at].home], values(before)[was[at].home])
        and if at < done {
          now[at].home == at
        } else {
          leads_to(heap.hints[now[at].home], at, capacity)
        }
    }
}

proof fn value_is_gathered<T: Owned>(
  before: [Slot<T>],
  heap: Layout,
  contents: [T?],
  size: Int,
  position: Int,
  displaced: Size?,
) {
  spec home = heap.keys[position].home
  spec moved = if displaced is some(later) {
    heap.rehome(later, home).hint(home, later)
  } else {
    heap
  }

  spec is_found = if displaced is some(later) {
    later < size and heap.keys[later].home == position
  } else {
    every at in 0..size {
      heap.keys[at].home != position or not leads_to(heap.hints[position], at, before.size)
    }
  }

  require 0 <= position < size <= before.size <= max_capacity,
    heap.keys.size == before.size,
    heap.hints.size == before.size,
    contents.size == before.size
  require is_gathering(before, heap, contents, size, position)

  claim home < before.size
  claim if home == position { is_gathering(before, heap, contents, size, position + 1) }
  claim if home != position and home < before.size and is_found {
    is_gathering(
      before,
      moved.rehome(position, u32(position)),
      contents.swapped(position, home),
      size,
      position + 1,
    )
  }
}

spec fn Slot.matches(self, queued: Queued<T>) -> Bool {
  @holds(queued.item) and @arrival == queued.handle.arrival
}

spec fn slot_of<T: Owned>(slots: [Slot<T>], queued: Queued<T>) -> Int {
  opaque

  claim if result < 0 {
    every slot in slots { not slot.matches(queued) }
  } else {
    result < slots.size and slots[result].matches(queued)
  }

  slots.find_where(slot => slot.matches(queued)) else -1
}

spec fn has_every_item<T: Owned>(slots: [Slot<T>], plain: PlainQueue<T>) -> Bool {
  slots.size == plain.items.size
    and every i in 0..plain.items.size { slot_of(slots, plain.items[i]) >= 0 }
}

proof fn every_item_is_gathered<T: Owned>(
  plain: PlainQueue<T>,
  before: [Slot<T>],
  gathered: [Slot<T>],
) {
  require plain.is_stored(heap_table(before, gathered.size), values(before)),
    gathered.size == plain.items.size
  require every position in 0..gathered.size { has_own_value(before, gathered[position], position) }
  claim has_every_item(gathered, plain)
}

// A better item is in an earlier slot, and there are just enough slots, so each is at its own
// index.
proof fn sorted_slots_match<T: Owned>(plain: PlainQueue<T>, gathered: [Slot<T>], slots: [Slot<T>]) {
  require plain.is_valid(),
    has_every_item(gathered, plain),
    is_permutation(slots, gathered),
    is_sorted(slots)
  claim slots.size == plain.items.size
    and every i in 0..slots.size { slots[i].matches(plain.items[i]) }

  prove every i in 0..slots.size { slots[i].matches(plain.items[i]) } by {
    items_are_spread_out(plain, slots, 0, i)
    items_are_spread_out(plain, slots, i, slots.size - 1)
  }
}

proof fn items_are_spread_out<T: Owned>(plain: PlainQueue<T>, slots: [Slot<T>], i: Int, j: Int) {
  require plain.is_valid(), has_every_item(slots, plain), is_sorted(slots), 0 <= i <= j < slots.size
  decreases j - i
  claim slot_of(slots, plain.items[j]) - slot_of(slots, plain.items[i]) >= j - i

  if i < j { items_are_spread_out(plain, slots, i, j - 1) }
}
