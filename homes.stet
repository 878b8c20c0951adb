// Gives each value a home, which is a slot that it stays in while its key moves about.

part of twoends

// The homes below `used` have been given out. In a queue of `size` items, those that are vacant
// again are listed in the `home` fields of the positions `size..used`, which the heap isn't using.
type Homes { used: Size, next_arrival: Int }

// Gives a value a home. The caller has to put the key in the tree.
inline fn Homes.move_in<T: Owned>(
  edit self,
  edit slots: [Slot<T>],
  size: Size,
  priority: Int,
  take value: T,
) -> Key {
  proved require size < slots.size <= max_capacity
  proved require size >= @used or keys_in(slots)[size].home < slots.size
  claim Int(result.home) == if size < old @used { Int(keys_in(old slots)[size].home) } else { size }
  claim result.priority == priority and result.arrival == old @next_arrival
  claim @used == max(old @used, size + 1) and @next_arrival == old @next_arrival + 1
  claim layout(slots) == layout(old slots)
  claim result.home < slots.size
    and identical(values(slots), values(old slots).with_item_at(result.home, some(value)))
  claim never panics except [arrivals_ran_out]

  home = if size < @used { slots[size].home } else { u32(size) }
  slots[home].content = value
  @used = max(@used, size + 1)
  @next_arrival = @next_arrival.checked_add(1) else arrivals_ran_out(self)
  Key { priority, arrival: @next_arrival - 1, home }
}

// At a billion items a second, this would take 292 years.
fn arrivals_ran_out(homes: Homes) -> never {
  // The claims that a call never panics leave this one out, so it mustn't come any sooner.
  proved require homes.next_arrival == Int.max_value()

  panic("a queue can admit only 2^63 - 1 items in its life")
}

// Returns the item of a key that has left the tree, and lists its home as vacant. There are now
// `size` items.
inline fn move_out<T: Owned>(edit slots: [Slot<T>], size: Size, key: Key) -> Item<T> {
  proved require size < slots.size, key.home < slots.size, values(slots)[key.home] is not none
  claim result.priority == key.priority
    and identical(some(result.value), values(old slots)[key.home])
  claim layout(slots)
    == layout(old slots).set(size, Key { ..keys_in(old slots)[size], home: key.home })
  claim identical(values(slots), values(old slots).with_item_at(key.home, none))
  claim never panics

  slots[size].home = key.home
  value = slots[key.home].content.take() else panic("a queued item's home holds its value")
  Item { priority: key.priority, value }
}
