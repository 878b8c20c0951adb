// Why `sort_slots` leaves the slots in order.

part of twoends

// Whether the slots are in order from best to worst.
spec fn is_sorted<T: Owned>(slots: [Slot<T>]) -> Bool {
  every j in 0..slots.size {
    every i in 0..j { rank(slots[i].key()) <= rank(slots[j].key()) }
  }
}

// Whether the first `end` slots are in order, apart from one that may belong earlier.
spec fn is_sorted_but_one<T: Owned>(slots: [Slot<T>], end: Int, stray: Int) -> Bool {
  end <= slots.size and every j in 0..end {
    every i in 0..j { j == stray or rank(slots[i].key()) <= rank(slots[j].key()) }
  }
}

spec fn is_split<T: Owned>(slots: [Slot<T>], middle: Int) -> Bool {
  0 <= middle < slots.size
    and (every i in 0..middle { rank(slots[i].key()) <= rank(slots[middle].key()) })
    and every i in middle + 1..slots.size { rank(slots[middle].key()) <= rank(slots[i].key()) }
}

// Whether the first `end` slots are a binary heap, apart from the parents before `start`.
spec fn has_worst_on_top<T: Owned>(slots: [Slot<T>], start: Int, end: Int) -> Bool {
  0 <= start and end <= slots.size and every parent in start..end {
    every child in 0..end {
      if is_child(child, parent) { rank(slots[child].key()) <= rank(slots[parent].key()) }
    }
  }
}

spec fn is_child(child: Int, parent: Int) -> Bool { 2 * parent + 1 <= child <= 2 * parent + 2 }

// The same, except that the slot at `at` may belong further down.
spec fn is_sifting<T: Owned>(slots: [Slot<T>], start: Int, at: Int, end: Int) -> Bool {
  0 <= start <= at and end <= slots.size and every upper in start..end {
    every lower in 0..end {
      if (upper != at and is_child(lower, upper)) or (is_child(at, upper) and is_child(lower, at)) {
        rank(slots[lower].key()) <= rank(slots[upper].key())
      }
    }
  }
}

// Whether each slot from `start` on is where it belongs.
spec fn is_final_from<T: Owned>(slots: [Slot<T>], start: Int) -> Bool {
  0 <= start and every j in start..slots.size {
    every i in 0..j { rank(slots[i].key()) <= rank(slots[j].key()) }
  }
}

proof fn top_is_worst<T: Owned>(slots: [Slot<T>], end: Int, at: Int) {
  require has_worst_on_top(slots, 0, end), 0 <= at < end
  decreases at
  claim rank(slots[at].key()) <= rank(slots[0].key())

  if at > 0 { top_is_worst(slots, end, (at - 1) / 2) }
}
