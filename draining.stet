// Turns a heap of keys into a sorted list of whole items, in the same array.

part of twoends

// How many slots ahead `gather_values` asks for the two scattered slots that each one needs.
const gather_lookahead = 16

// Brings each value to the slot that has its key, so that a slot can then be moved as a whole.
fn gather_values<T: Owned>(edit slots: [Slot<T>], size: Size) {
  require size <= slots.size
  proved require is_linked(slots, size), slots.size <= max_capacity
  claim slots.size == old slots.size
    and every position in 0..size { has_own_value(old slots, slots[position], position) }
  claim never panics

  for position in 0..size {
    invariant is_gathering(old slots, layout(slots), values(slots), size, position)

    if position + gather_lookahead < size {
      slots.prefetch(slots[position + gather_lookahead].home)
      slots.prefetch(slots[position + gather_lookahead].hint())
    }

    home = slots[position].home
    spec (heap, contents) = (layout(slots), values(slots))
    if home == position { continue }

    // If this slot is the home of an item further on, that item will move to the other slot.
    displaced = find_key(slots, size, u32(position))
    proof value_is_gathered(old slots, heap, contents, size, position, displaced)
    swap_values(edit slots, position, home)
    if displaced is some(later) {
      set_home(edit slots, later, home)
      set_hint(edit slots, home, later)
    }

    set_home(edit slots, position, u32(position))
  }
}

inline fn swap_values<T: Owned>(edit slots: [Slot<T>], first: Size, second: Size) {
  proved require first < slots.size, second < slots.size, first != second
  claim layout(slots) == layout(old slots)
  claim identical(values(slots), values(old slots).swapped(first, second))
  claim never panics

  slots.edit_two(first, second, (edit a, edit b) => swap(edit a.content, edit b.content))
}
