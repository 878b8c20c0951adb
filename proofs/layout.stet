// The array as the proofs see it: its keys and hints, which the tree moves, apart from its values,
// which it doesn't. So the lemmas about the tree are proved once, and not for each type of value.

part of twoends

// The key at each position, and the hint in each home.
spec data Layout { keys: List<Key>, hints: List<Int> }

spec fn layout<T: Owned>(slots: [Slot<T>]) -> Layout {
  opaque

  claim result.keys.size == slots.size and result.hints.size == slots.size

  Layout { keys: slots.map(slot => slot.key()), hints: slots.map(slot => slot.hinted()) }
}

spec fn keys_in<T: Owned>(slots: [Slot<T>]) -> List<Key> { layout(slots).keys }

spec fn values<T: Owned>(slots: [Slot<T>]) -> List<T?> {
  opaque

  claim result.size == slots.size

  slots.map(slot => slot.content)
}

proof fn slot_is_laid_out<T: Owned>(slots: [Slot<T>], index: Int) {
  about layout(slots), slots[index]

  require 0 <= index < slots.size

  claim keys_in(slots)[index] == slots[index].key()
    and layout(slots).hints[index] == slots[index].hinted()
}

proof fn slot_has_its_value<T: Owned>(slots: [Slot<T>], index: Int) {
  about values(slots), slots[index]

  require 0 <= index < slots.size

  claim identical(values(slots)[index], slots[index].content)
}

spec fn Slot.hinted(self) -> Int { @hint_low + @hint_high * 65_536 }

// What `set_key` does.
spec fn Layout.set(self, position: Int, key: Key) -> Layout {
  if 0 <= position < @keys.size {
    Layout { ..self, keys: @keys.with_item_at(position, key) }
  } else {
    self
  }
}

// What `set_hint` does.
spec fn Layout.hint(self, home: Int, position: Int) -> Layout {
  if 0 <= home < @hints.size {
    Layout { ..self, hints: @hints.with_item_at(home, position % (1 << 24)) }
  } else {
    self
  }
}

// What `set_home` does.
spec fn Layout.rehome(self, position: Int, home: u32) -> Layout {
  if @keys.get(position) is some(key) { @set(position, Key { ..key, home }) } else { self }
}

// What `put_key` does.
spec fn Layout.put(self, position: Int, key: Key) -> Layout {
  @set(position, key).hint(key.home, position)
}

// A key's priority and then its arrival, as one number.
spec fn rank(key: Key) -> Int {
  opaque

  key.priority * (1 << 64) + key.arrival + if key.arrival < 0 { 1 << 64 } else { 0 }
}

// How far a key is from one end of the queue.
spec fn distance(key: Key, side: Int) -> Int {
  if side == low { rank(key) } else { -rank(key) }
}
