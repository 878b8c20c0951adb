// Empties a queue into its own array, where the heap of keys becomes a sorted list of whole items.

part of twoends

// Empties the queue, and returns the start of its array, which now holds the items from best to
// worst. It takes O(n log n) time. A value that isn't taken out of its slot stays there until the
// queue next fills that slot, gives its array back or is dropped.
pub fn Queue.drain(edit self) -> edit [Slot<T>] {
  count = @sort_and_empty()
  lend(edit @slots[..count], @homes)
}

// Gives the array back. It starts with the queue's items, from best to worst, and the rest of its
// slots are empty. The queue is left with no items and no slots.
//
// With `take self`, a caller who went on using the queue would silently get a copy's array.
pub fn Queue.into_slots(edit self) -> List<Slot<T>> {
  spec before = old @plain
  claim result.size == old @capacity()
  claim every index, slot in result {
    if before.items.get(index) is some(queued) { slot.holds(queued.item) } else { slot.is_empty() }
  }

  claim every slot in result { slot.arrival == before.next_arrival }
  claim @size == 0 and @capacity() == 0
  claim identical(@plain, empty_queue<T>(0, before.next_arrival))
  claim never panics except ["deep recursion"]

  count = @sort_and_empty()
  drop_values(edit @slots[count..])
  @plain = proof_only(empty_queue<T>(0, @homes.next_arrival))
  @homes.change_array(edit @slots, [], first_safe: 0)
}

// Leaves the items at the start of the array, with their own arrivals, and returns their count.
fn Queue.sort_and_empty(edit self) -> Size {
  claim result == old @size and @homes.used == 0
  claim every index in 0..result { @slots[index].matches((old @plain).items[index]) }
  claim identical(@plain, empty_queue<T>(@slots.size, old @homes.next_arrival))
  claim never panics except ["deep recursion"]

  proof queue_is_sound(self)
  count = @size
  @tree.append_runs(edit @slots)
  spec scattered = @slots
  gather_values(edit @slots, count)
  spec gathered = @slots[..count]
  proof every_item_is_gathered(@plain, scattered, gathered)
  sort_slots(edit @slots[..count])
  proof sorted_slots_match(@plain, gathered, @slots[..count])
  @tree.heap_size = 0
  @size = 0
  @homes.used = 0
  @plain = proof_only(empty_queue<T>(@slots.size, @homes.next_arrival))
  count
}

// How many slots ahead `gather_values` asks for the two scattered slots that each one needs.
const gather_lookahead = 16

// Brings each value to the slot that has its key, so that a slot can then be moved as a whole.
fn gather_values<T: Owned>(edit slots: [Slot<T>], size: Size) {
  require size <= slots.size
  proved require is_linked(slots, size), slots.size <= max_capacity
  claim slots.size == old slots.size
    and every position in 0..size { has_own_value(old slots, slots[position], position) }
  claim never panics

  for position in 0..size {
    invariant is_gathering(old slots, layout(slots), values(slots), size, position)

    if position + gather_lookahead < size {
      slots.prefetch(slots[position + gather_lookahead].home)
      slots.prefetch(slots[position + gather_lookahead].hint())
    }

    home = slots[position].home
    spec (heap, contents) = (layout(slots), values(slots))
    if home == position { continue }

    // If this slot is the home of an item further on, that item will move to the other slot.
    displaced = find_key(slots, size, u32(position))
    proof value_is_gathered(old slots, heap, contents, size, position, displaced)
    swap_values(edit slots, position, home)
    if displaced is some(later) {
      set_home(edit slots, later, home)
      set_hint(edit slots, home, later)
    }

    set_home(edit slots, position, u32(position))
  }
}

inline fn swap_values<T: Owned>(edit slots: [Slot<T>], first: Size, second: Size) {
  proved require first < slots.size, second < slots.size, first != second
  claim layout(slots) == layout(old slots)
  claim identical(values(slots), values(old slots).swapped(first, second))
  claim never panics

  slots.edit_two(first, second, (edit a, edit b) => swap(edit a.content, edit b.content))
}
