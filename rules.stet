// The terms that the queue's claims are written in. None of this is compiled.

part of twoends

// What each call relies on, and has to leave true.
spec fn Queue.is_sound(self) -> Bool {
  @tree.heap_size <= @size
    and @keys().size == @size
    and is_interval_heap(@heap_keys())
    and @root_is_sound()
    and @homes_are_sound()
    and @arrivals_are_sound()
}

spec fn Queue.run(self, side: Side) -> List<Key> {
  @tree.runs[side].keys[..@tree.runs[side].size].list()
}

spec fn Queue.heap_keys(self) -> List<Key> { @slots[..@tree.heap_size].map(slot => slot.key()) }
spec fn Queue.keys(self) -> List<Key> { @run(low) + @heap_keys() + @run(high) }

// The runs are sorted and enclose the heap. Each has room, and is empty only if the heap is.
spec fn Queue.root_is_sound(self) -> Bool {
  (@run(low).reversed() + @run(high)).map(standing).is_sorted()
    and @run(low).size < run_capacity
    and @run(high).size < run_capacity
    and if @run(low).is_empty() or @run(high).is_empty() {
      @tree.heap_size == 0
    } else {
      every slot in @slots[..@tree.heap_size] {
        standing(@tree.runs[low].keys[0])
          < standing(slot.key())
          < standing(@tree.runs[high].keys[0])
      }
    }
}

// Each node's two keys are in order, and enclose those of its children.
spec fn is_interval_heap(heap: [Key]) -> Bool {
  (every position in 4..heap.size {
    position % 8 < 4 or standing(heap[position - 4]) < standing(heap[position])
  })
    and every position in 8..heap.size {
      standing(heap[low_above(position)])
        < standing(heap[position])
        < standing(heap[low_above(position) + 4])
    }
}

spec fn low_above(position: Int) -> Int { (position - 8) / 32 * 8 + (position - 8) / 8 % 4 }

spec fn standing(key: Key) -> (Int, Int) { (key.priority, key.arrival) }

// Each key's home has a value and leads back to the key, and no home is listed twice.
spec fn Queue.homes_are_sound(self) -> Bool {
  (
    @keys().map(key => Int(key.home)) + @slots[@size..@homes_used].map(slot => Int(slot.home))
  ).sorted() == range_list(0, @homes_used)
    and every key in @keys() {
      @tree.find(@slots, key.home) is some(place) and @tree.key_at(@slots, place) == key
    }
}

spec fn Queue.arrivals_are_sound(self) -> Bool {
  @arrivals().size == @size and every key in @keys() { key.arrival < @next_arrival }
}

spec fn Queue.arrivals(self) -> Set<Int> { Set.of(@keys().map(key => key.arrival)) }

// If this holds across each change, an arrival that has left never comes back.
spec fn Queue.revives_nothing(self, before: Queue<T>) -> Bool {
  @next_arrival >= before.next_arrival
    and before.arrivals().has_all(@arrivals().filter(arrival => arrival < before.next_arrival))
}
