// The interval heap. Nothing here knows about values or handles, and only keys are moved.
//
// The heap is the first `size` positions of the array. Node n has its low key at position 2n and
// its high key at 2n + 1, and its children are the nodes 2n + 1 and 2n + 2. Every key beneath a
// node lies between that node's two. So the even positions form a min-heap, and the odd ones a
// max-heap. If the size is odd, the last node has a single key, which is both its low and its high.
//
// A change takes a key out, and moves the hole that it leaves. Each step is then one write, where a
// swap would be two.

part of twoends

// What the heap orders. `home` is the slot that holds the item's value.
type Key { priority: Int, arrival: Int, home: u32 }

// No two items have the same arrival, so of any two keys, exactly one outranks the other.
inline fn Key.outranks(self, other: Key) -> Bool {
  if @priority == other.priority { @arrival < other.arrival } else { @priority < other.priority }
}

// An end of the queue, and the keys that face it. The best is at the low end.
type Side = Int where 0 <= it <= 1
const low = 0
const high = 1

inline fn opposite(side: Side) -> Side { 1 - side }

// Whether this key is nearer to one end of the queue than another key is.
inline fn Key.is_beyond(self, other: Key, side: Side) -> Bool {
  if side == low { @outranks(other) } else { other.outranks(self) }
}

inline fn Slot.key(self) -> Key { Key { priority: @priority, arrival: @arrival, home: @home } }

// Writes a key, and tells its home where it now is.
inline fn put_key<T: Owned>(edit slots: [Slot<T>], position: Size, key: Key) {
  edit slot = slots[position]
  slot.priority = key.priority
  slot.arrival = key.arrival
  slot.home = key.home
  slots[key.home].set_hint(position)
}

// A home has room for only the low 24 bits of its key's position, which is its hint. That's the
// whole position in a queue of up to 2^24 slots. In a larger one it leaves up to 256 to try.
const hint_range = 1 << 24

inline fn Slot.hint(self) -> Size { Int(@hint_low) | Int(@hint_high) << 16 }

inline fn Slot.set_hint(edit self, position: Size) {
  @hint_low = u16.wrap(position)
  @hint_high = u8.wrap(position >> 16)
}

// The position of a home's key, or none if the home has no key in the heap.
inline fn find_key<T: Owned>(slots: [Slot<T>], size: Size, home: u32) -> Size? {
  var position = slots[home].hint()
  while position < size {
    if slots[position].home == home { return position }
    position += hint_range
  }

  none
}

inline fn move_key<T: Owned>(edit slots: [Slot<T>], source: Size, target: Size) {
  put_key(edit slots, target, slots[source].key())
}

// The position of the low key in the node above this position's.
inline fn parent_low(position: Size) -> Size {
  require position >= 2

  ((position - 2) >> 2) * 2
}

// Overwrites the key at a position, and restores the order. Nothing above the node `top` is
// touched.
//
// The hole goes all the way down before the key is looked at. Most keys belong near the bottom, so
// this takes one comparison for each level, where sinking the key itself would take three.
fn replace_key<T: Owned>(
  edit slots: [Slot<T>],
  size: Size,
  position: Size,
  key: Key,
  top: Size = 0,
) {
  require position < size <= slots.size

  leaf = if position % 2 == 0 {
    sink_low_hole(edit slots, size, position)
  } else {
    sink_high_hole(edit slots, size, position)
  }

  fill_leaf(edit slots, size, leaf, key, top)
}

// Takes a key out of a heap of `size` keys, which is then one shorter.
inline fn remove_key<T: Owned>(edit slots: [Slot<T>], size: Size, position: Size) {
  if position < size - 1 {
    replace_key(edit slots, size - 1, position, slots[size - 1].key())
  }
}

// Takes out the key at one end.
inline fn pop_key<T: Owned>(edit slots: [Slot<T>], size: Size, side: Side) -> Key {
  position = min(side, size - 1)
  key = slots[position].key()
  remove_key(edit slots, size, position)
  key
}

// Moves a hole from a low position down to a leaf, and returns where it ends up.
inline fn sink_low_hole<T: Owned>(edit slots: [Slot<T>], size: Size, start: Size) -> Size {
  var hole = start
  while 2 * hole + 4 < size {
    decreases size - hole

    left = 2 * hole + 2
    prefetch_children(slots, 2 * left + 2)
    child = left + 2 * Int(slots[left + 2].key().outranks(slots[left].key()))
    move_key(edit slots, child, hole)
    hole = child
  }

  only_child = 2 * hole + 2
  if only_child >= size { return hole }
  move_key(edit slots, only_child, hole)
  only_child
}

// The same for a high position. The hole ends up at a low one if it reaches a single key.
inline fn sink_high_hole<T: Owned>(edit slots: [Slot<T>], size: Size, start: Size) -> Size {
  var hole = start
  while 2 * hole + 3 < size {
    decreases size - hole

    left = 2 * hole + 1
    prefetch_children(slots, 2 * left + 1)
    child = left + 2 * Int(slots[left].key().outranks(slots[left + 2].key()))
    move_key(edit slots, child, hole)
    hole = child
  }

  if 2 * hole >= size { return hole }

  // The heap ends among the children, so its last key is the high of one of them.
  left = min(2 * hole + 1, size - 1)
  child = if slots[left].key().outranks(slots[size - 1].key()) { size - 1 } else { left }
  move_key(edit slots, child, hole)
  child
}

// Asks for the four keys that the next level may compare. A sinking hole picks its child without a
// branch, so the processor wouldn't run ahead to them. This halves the time in a large queue.
inline fn prefetch_children<T: Owned>(slots: [Slot<T>], first: Int) {
  for k in 0..4 { slots.prefetch(first + 2 * k) }
}

// Puts a key in the heap, given a hole in a leaf. It rises no higher than the node `top`.
fn fill_leaf<T: Owned>(edit slots: [Slot<T>], size: Size, leaf: Size, key: Key, top: Size = 0) {
  require leaf < size <= slots.size

  // If the key belongs on the other side of the leaf, its neighbor crosses over.
  var hole = leaf
  neighbor = leaf ^ 1
  if neighbor < size and key.outranks(slots[neighbor].key()) == (neighbor < leaf) {
    move_key(edit slots, neighbor, hole)
    hole = neighbor
  }

  // The key can be outside its parent's interval on one side only, so at most one loop runs.
  while hole >= 2 * top + 2 and key.outranks(slots[parent_low(hole)].key()) {
    decreases hole

    move_key(edit slots, parent_low(hole), hole)
    hole = parent_low(hole)
  }

  while hole >= 2 * top + 2 and slots[parent_low(hole) + 1].key().outranks(key) {
    decreases hole

    move_key(edit slots, parent_low(hole) + 1, hole)
    hole = parent_low(hole) + 1
  }

  put_key(edit slots, hole, key)
}

// Makes a heap of the first `size` keys, given that those before `start` are one already.
//
// This is Floyd's bottom-up build, but of just the new nodes and their ancestors. For k new keys it
// takes O(k + log² size) time.
fn rebuild<T: Owned>(edit slots: [Slot<T>], start: Size, size: Size) {
  require start < size <= slots.size

  var first = start / 2, last = (size - 1) / 2
  loop {
    decreases first

    for node in reverse first..last + 1 { settle_node(edit slots, size, node) }
    if first == 0 { return }
    (first, last) = ((first - 1) / 2, min((last - 1) / 2, first - 1))
  }
}

// Makes a heap of a node and all beneath it, given that each of its children heads one.
inline fn settle_node<T: Owned>(edit slots: [Slot<T>], size: Size, node: Size) {
  (first, second) = (2 * node, 2 * node + 1)
  if second >= size { return }

  // With the node's own keys in order, neither can displace the other as it comes back up.
  swapped = Int(slots[second].key().outranks(slots[first].key()))
  (better, worse) = (slots[first + swapped].key(), slots[second - swapped].key())
  put_key(edit slots, first, better)
  put_key(edit slots, second, worse)
  if 2 * first + 2 >= size { return }
  replace_key(edit slots, size, first, better, top: node)
  replace_key(edit slots, size, second, worse, top: node)
}
