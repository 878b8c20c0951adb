// The keys that the tree orders, and the links between each key and its item's home.

part of twoends

// What the tree orders. `home` is the slot that holds the item's value.
type Key { priority: Int, arrival: Int, home: u32 }

// No two items have the same arrival, so of any two keys, exactly one outranks the other.
inline fn Key.outranks(self, other: Key) -> Bool {
  claim result == (rank(self) < rank(other))

  @rank().less(other.rank())
}

// The priority and then the arrival, as one number. Comparing two of these takes no branch, however
// often priorities tie. Flipping the sign bit puts the Ints in order as u64s.
inline fn Key.rank(self) -> U128 {
  U128 { high: u64.wrap(@priority) ^ (1 << 63), low: u64.wrap(@arrival) }
}

// An end of the queue, and the keys that face it. The best is at the low end.
type Side = Int where 0 <= it <= 1
const low = 0
const high = 1

inline fn opposite(side: Side) -> Side { 1 - side }

// Whether one priority is nearer to an end of the queue than another is.
inline fn is_beyond(priority: Int, other: Int, side: Side) -> Bool {
  if side == low { priority < other } else { priority > other }
}

// Whether this key is nearer to one end of the queue than another key is.
inline fn Key.is_beyond(self, other: Key, side: Side) -> Bool {
  claim result == (distance(self, side) < distance(other, side))

  if side == low { @outranks(other) } else { other.outranks(self) }
}

inline fn Slot.key(self) -> Key { Key { priority: @priority, arrival: @arrival, home: @home } }

// A home has a hint of where its item's key is. Most moves take a key straight toward an end of the
// queue, and those leave the hint alone, which in a large queue saves a cache miss for each. So the
// key is where the hint says, or further along that way.
//
// There's room for only 24 bits. That's a whole position in a queue of up to 2^24 slots, and in a
// larger one it leaves up to 256 to try.
const hint_range = 1 << 24

inline fn Slot.hint(self) -> Size {
  claim result == @hinted()

  Int(@hint_low) | Int(@hint_high) << 16
}

inline fn set_hint<T: Owned>(edit slots: [Slot<T>], home: u32, position: Size) {
  proved require home < slots.size
  claim layout(slots) == layout(old slots).hint(home, position)
  claim identical(values(slots), values(old slots))
  claim never panics

  edit slot = slots[home]
  slot.hint_low = u16.wrap(position)
  slot.hint_high = u8.wrap(position >> 16)
}

// Writes a key, and leaves its home's hint as it is.
inline fn set_key<T: Owned>(edit slots: [Slot<T>], position: Size, key: Key) {
  proved require position < slots.size
  claim layout(slots) == layout(old slots).set(position, key)
  claim identical(values(slots), values(old slots))
  claim never panics

  edit slot = slots[position]
  slot.priority = key.priority
  slot.arrival = key.arrival
  slot.home = key.home
}

inline fn set_home<T: Owned>(edit slots: [Slot<T>], position: Size, home: u32) {
  proved require position < slots.size
  claim layout(slots) == layout(old slots).rehome(position, home)
  claim identical(values(slots), values(old slots))
  claim never panics

  slots[position].home = home
}

// Writes a key, and tells its home where it now is.
inline fn put_key<T: Owned>(edit slots: [Slot<T>], position: Size, key: Key) {
  proved require position < slots.size, key.home < slots.size
  claim layout(slots) == layout(old slots).put(position, key)
  claim identical(values(slots), values(old slots))
  claim never panics

  set_key(edit slots, position, key)
  set_hint(edit slots, key.home, position)
}

inline fn move_key<T: Owned>(edit slots: [Slot<T>], source: Size, target: Size) {
  put_key(edit slots, target, slots[source].key())
}
