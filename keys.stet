// The keys that the tree orders, and the links between each key and its item's home.

part of twoends

// What the tree orders. `home` is the slot that holds the item's value.
type Key { priority: Int, arrival: Int, home: u32 }

// No two items have the same arrival, so of any two keys, exactly one outranks the other.
inline fn Key.outranks(self, other: Key) -> Bool { @rank().less(other.rank()) }

// The priority and then the arrival, as one number. Comparing two of these takes no branch, however
// often priorities tie. Flipping the sign bit puts the Ints in order as u64s.
inline fn Key.rank(self) -> U128 {
  U128 { high: u64.wrap(@priority) ^ (1 << 63), low: u64.wrap(@arrival) }
}

// An end of the queue, and the keys that face it. The best is at the low end.
type Side = Int where 0 <= it <= 1
const low = 0
const high = 1

inline fn opposite(side: Side) -> Side { 1 - side }

// Whether this key is nearer to one end of the queue than another key is.
inline fn Key.is_beyond(self, other: Key, side: Side) -> Bool {
  if side == low { @outranks(other) } else { other.outranks(self) }
}

inline fn Slot.key(self) -> Key { Key { priority: @priority, arrival: @arrival, home: @home } }

// Writes a key, and tells its home where it now is.
inline fn put_key<T: Owned>(edit slots: [Slot<T>], position: Size, key: Key) {
  edit slot = slots[position]
  slot.priority = key.priority
  slot.arrival = key.arrival
  slot.home = key.home
  slots[key.home].set_hint(position)
}

// A home has room for only the low 24 bits of its key's position, which is its hint. That's the
// whole position in a queue of up to 2^24 slots. In a larger one it leaves up to 256 to try.
const hint_range = 1 << 24

inline fn Slot.hint(self) -> Size { Int(@hint_low) | Int(@hint_high) << 16 }

inline fn Slot.set_hint(edit self, position: Size) {
  @hint_low = u16.wrap(position)
  @hint_high = u8.wrap(position >> 16)
}

// The position of a home's key, or none if the home has no key in the heap.
inline fn find_key<T: Owned>(slots: [Slot<T>], size: Size, home: u32) -> Size? {
  var position = slots[home].hint()
  while position < size {
    if slots[position].home == home { return position }
    position += hint_range
  }

  none
}

inline fn move_key<T: Owned>(edit slots: [Slot<T>], source: Size, target: Size) {
  put_key(edit slots, target, slots[source].key())
}
