// Why items that are admitted again in their order of arrival end up in the order that they had.

part of twoends

spec fn Slot.flipped(self) -> Slot<T> { Slot { ..self, priority: @arrival, arrival: @priority } }

spec fn is_by_arrival<T: Owned>(slots: [Slot<T>]) -> Bool {
  every j in 0..slots.size {
    every i in 0..j { slots[i].arrival <= slots[j].arrival }
  }
}

// The index of the item that has an arrival, or -1.
spec fn PlainQueue.arrived_at(self, arrival: Int) -> Int {
  opaque

  claim if result < 0 {
    every queued in @items { queued.handle.arrival != arrival }
  } else {
    result < @items.size and @items[result].handle.arrival == arrival
  }

  @items.find_where(queued => queued.handle.arrival == arrival) else -1
}

// Whether the items are those of the first `count` slots, with the arrivals from `first` on.
spec fn PlainQueue.has_admitted(self, slots: [Slot<T>], count: Int, first: Int) -> Bool {
  @items.size == count
    and count <= slots.size
    and @next_arrival == first + count
    and (every queued in @items {
      first <= queued.handle.arrival < first + count
        and slots[queued.handle.arrival - first].holds(queued.item)
    })
    and every turn in 0..count { @arrived_at(first + turn) >= 0 }
}

proof fn another_is_admitted<T: Owned>(
  plain: PlainQueue<T>,
  slots: [Slot<T>],
  count: Int,
  first: Int,
  item: Item<T>,
) {
  require 0 <= count < slots.size, 0 <= first, first + count <= Int.max_value()
  require plain.has_admitted(slots, count, first), slots[count].holds(item)
  claim plain.admitting(item).has_admitted(slots, count + 1, first)
}

// Whether `after` is made of `before`'s best items, which were admitted from these slots.
spec fn is_readmitted<T: Owned>(
  before: PlainQueue<T>,
  slots: [Slot<T>],
  after: PlainQueue<T>,
  first: Int,
) -> Bool {
  before.is_valid()
    and after.is_valid()
    and slots.size <= before.items.size
    and (every i in 0..slots.size { slot_of(slots, before.items[i]) >= 0 })
    and is_by_arrival(slots)
    and after.has_admitted(slots, slots.size, first)
}

// A better item has an earlier index, and there are just enough indexes, so each keeps its own.
proof fn shrunk_queue_matches<T: Owned>(
  before: PlainQueue<T>,
  slots: [Slot<T>],
  after: PlainQueue<T>,
  first: Int,
) {
  require is_readmitted(before, slots, after, first)
  claim after.keeps_the_best_of(before)

  prove every i in 0..slots.size {
    after.arrived_at(first + slot_of(slots, before.items[i])) == i
  } by {
    readmitted_items_are_spread_out(before, slots, after, first, 0, i)
    readmitted_items_are_spread_out(before, slots, after, first, i, slots.size - 1)
  }
}

proof fn readmitted_items_are_spread_out<T: Owned>(
  before: PlainQueue<T>,
  slots: [Slot<T>],
  after: PlainQueue<T>,
  first: Int,
  i: Int,
  j: Int,
) {
  require is_readmitted(before, slots, after, first), 0 <= i <= j < slots.size
  decreases j - i
  claim after.arrived_at(first + slot_of(slots, before.items[j]))
      - after.arrived_at(first + slot_of(slots, before.items[i]))
    >= j - i

  if i < j {
    (better, worse) = (slot_of(slots, before.items[j - 1]), slot_of(slots, before.items[j]))
    prove after.items[after.arrived_at(first + better)].outranks(
      after.items[after.arrived_at(first + worse)]
    )
    readmitted_items_are_spread_out(before, slots, after, first, i, j - 1)
  }
}
