// The terms that the queue's claims are written in. None of this is compiled.

part of twoends

// What each call relies on, and has to leave true.
spec fn Queue.is_sound(self) -> Bool {
  is_interval_heap(@slots[..@size]) and @homes_are_sound() and @arrivals_are_sound()
}

// Each node's two keys are in order, and enclose those of its children.
spec fn is_interval_heap<T: Owned>(heap: [Slot<T>]) -> Bool {
  (every high in 1..heap.size { high % 2 == 0 or rank(heap[high - 1]) < rank(heap[high]) })
    and every position in 2..heap.size {
      rank(heap[(position / 2 - 1) / 2 * 2]) < rank(heap[position])
        and rank(heap[position]) < rank(heap[(position / 2 - 1) / 2 * 2 + 1])
    }
}

spec fn rank<T: Owned>(slot: Slot<T>) -> (Int, Int) { (slot.priority, slot.arrival) }

// Each key's home has a value and leads back to the key, and no home is listed twice.
spec fn Queue.homes_are_sound(self) -> Bool {
  @slots[..@homes_used].map(slot => Int(slot.home)).sorted() == range_list(0, @homes_used)
    and every position, slot in @slots[..@size] {
      @slots[slot.home].hint() == position % hint_range and @slots[slot.home].content is not none
    }
}

spec fn Queue.arrivals_are_sound(self) -> Bool {
  @arrivals().size == @size and every slot in @slots[..@size] { slot.arrival < @next_arrival }
}

spec fn Queue.arrivals(self) -> Set<Int> { Set.of(@slots[..@size].map(slot => slot.arrival)) }

// If this holds across each change, an arrival that has left never comes back.
spec fn Queue.revives_nothing(self, before: Queue<T>) -> Bool {
  @next_arrival >= before.next_arrival
    and before.arrivals().has_all(@arrivals().filter(arrival => arrival < before.next_arrival))
}
