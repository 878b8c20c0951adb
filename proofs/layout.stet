// The array as the proofs see it: its keys and hints, which the tree moves, apart from its values,
// which it doesn't. So the lemmas about the tree are proved once, and not for each type of value.

part of twoends

// The key at each position, and the hint in each home.
spec data Layout { keys: List<Key>, hints: List<Int> }

spec fn layout<T: Owned>(slots: [Slot<T>]) -> Layout {
  opaque

  claim result.keys.size == slots.size and result.hints.size == slots.size

  Layout { keys: slots.map(slot => slot.key()), hints: slots.map(slot => Int(slot.hint())) }
}

spec fn keys_in<T: Owned>(slots: [Slot<T>]) -> List<Key> { layout(slots).keys }

proof fn slot_is_laid_out<T: Owned>(slots: [Slot<T>], index: Int) {
  about layout(slots), slots[index]

  require 0 <= index < slots.size

  claim keys_in(slots)[index] == slots[index].key()

  unfold layout(slots)
}

// A key's priority and then its arrival, as one number.
spec fn rank(key: Key) -> Int {
  opaque

  key.priority * (1 << 64) + key.arrival + if key.arrival < 0 { 1 << 64 } else { 0 }
}

// How far a key is from one end of the queue.
spec fn distance(key: Key, side: Int) -> Int {
  if side == low { rank(key) } else { -rank(key) }
}
