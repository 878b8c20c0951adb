// The guard that keeps an old handle from finding a newer item.
//
// A handle finds the item that has its arrival, and a queue never gives out the same arrival twice.
// But a queue may start on slots that an earlier one used, while that one's handles are still
// about. Queues have no ids, so the count of arrivals has to travel with the slots:
//
// - Each slot that a caller gets has a *mark* in its `arrival`, which is the queue's next arrival.
//   They all need it, since any one may be the only slot that's used again. A new slot's mark is 0.
// - A queue that takes slots over gives out no more arrivals below their highest mark.
// - An item that keeps its handle keeps its arrival, so a move is refused if any is below that
//   mark. A shrink is never refused, since it gives each item a new arrival.
//
// A queue's slots reach a caller only through `lend` or `change_array`, which write the marks.

part of twoends

// The highest mark on some slots. A caller that's sure to take them over can have their values
// dropped too, which saves a second pass through the array.
inline fn first_safe_arrival<T: Owned>(edit slots: [Slot<T>], drops_values: Bool) -> Int {
  claim result >= 0 and every slot in old slots { slot.arrival <= result }
  claim result == 0 or (old slots).any(slot => slot.arrival == result)
  claim every index, slot in slots {
    identical(slot, Slot {
      ..(old slots)[index],
      content: if drops_values { none } else { (old slots)[index].content },
    })
  }

  claim never panics

  var highest = 0
  for edit slot in slots {
    highest = max(highest, slot.arrival)
    if drops_values { slot.content = none }
  }

  highest
}

// Whether the earlier queue that left a mark may have given out a queued item's handle.
fn Queue.has_arrival_before(self, mark: Int) -> Bool {
  claim result == @plain.items.any(queued => queued.handle.arrival < mark)
  claim never panics

  if mark <= 0 { return false }
  for entry in @walk() {
    spec done = @size - _rest.remaining().size

    invariant every queued in @listing()[..done] { queued.handle.arrival >= mark }

    if entry.handle.arrival < mark { return true }
  }

  false
}

// Marks some of a queue's slots, for a caller to see while the queue keeps them.
inline fn lend<T: Owned>(edit slots: [Slot<T>], homes: Homes) -> edit [Slot<T>] {
  homes.mark(edit slots)
  slots
}

// Puts another array in place of a queue's own, which it marks and returns. Arrivals carry on from
// this queue or the new array's last one, whichever had got further.
inline fn Homes.change_array<T: Owned>(
  edit self,
  edit slots: List<Slot<T>>,
  take new_slots: List<Slot<T>>,
  first_safe: Int,
) -> List<Slot<T>> {
  @mark(edit slots)
  @next_arrival = max(@next_arrival, first_safe)
  replace(edit slots, new_slots)
}

inline fn Homes.mark<T: Owned>(self, edit slots: [Slot<T>]) {
  for edit slot in slots { slot.arrival = @next_arrival }
}
