// Why a home's hint always leads to its key in the heap.

part of twoends

// Whether a key gets from `start` to `position` by moving straight up its side.
spec fn rises_to(start: Int, position: Int) -> Bool {
  decreases max(start, 0)

  start == position or (start >= 8 and rises_to(parent_at(start), position))
}

spec fn parent_at(position: Int) -> Int { above(position) + 4 * side_at(position) }

// A hint is the low 24 bits of a position that the key has risen from.
spec fn leads_to(hint: Int, position: Int, capacity: Int) -> Bool {
  opaque

  any start in 0..capacity { start % (1 << 24) == hint and rises_to(start, position) }
}

proof fn hint_leads_further(hint: Int, position: Int, capacity: Int) {
  require leads_to(hint, position, capacity), position >= 8
  claim leads_to(hint, parent_at(position), capacity)

  prove every start in 0..capacity {
    if rises_to(start, position) { rises_to(start, parent_at(position)) }
  }
}

// Whether a search up from `start` meets a home's key.
spec fn meets(keys: [Key], size: Int, home: Int, start: Int) -> Bool {
  decreases max(start, 0)

  (0 <= start < min(size, keys.size) and keys[start].home == home)
    or (start >= 8 and meets(keys, size, home, parent_at(start)))
}

proof fn search_misses_nothing(keys: [Key], size: Int, home: Int, hint: Int) {
  require every start in 0..keys.size {
    if start % (1 << 24) == hint { not meets(keys, size, home, start) }
  }

  claim every position in 0..min(size, keys.size) {
    if keys[position].home == home { not leads_to(hint, position, keys.size) }
  } by {
    prove every start in 0..keys.size {
      if rises_to(start, position) { meets(keys, size, home, start) }
    }
  }
}

// Whether each key has a home of its own, whose hint leads back to it.
spec fn Layout.is_linked(self, filled: Filled) -> Bool {
  opaque

  claim if result {
    @hints.size == @keys.size
      and @keys.size <= max_capacity
      and has_distinct_homes(@keys, filled, @keys.size)
  }

  @hints.size == @keys.size
    and @keys.size <= max_capacity
    and has_distinct_homes(@keys, filled, @keys.size)
    and every position in 0..@keys.size {
      if filled.has(position) {
        @keys[position].home < @hints.size
          and leads_to(@hints[@keys[position].home], position, @keys.size)
      }
    }
}

spec fn Layout.table(self, filled: Filled) -> Table { table_of(@keys, filled, @keys.size) }

// The same two, for a heap that has no holes.
spec fn is_linked<T: Owned>(slots: [Slot<T>], size: Int) -> Bool {
  layout(slots).is_linked(Filled { end: size })
}

spec fn heap_table<T: Owned>(slots: [Slot<T>], size: Int) -> Table {
  layout(slots).table(Filled { end: size })
}

// Whether the values are as they were, and so are the hints of the homes that a table doesn't list.
spec fn touched_only<T: Owned>(before: [Slot<T>], after: [Slot<T>], table: Table) -> Bool {
  after.size == before.size
    and table.size == before.size
    and identical(values(after), values(before))
    and every home in 0..table.size {
      table[home] is not none or layout(after).hints[home] == layout(before).hints[home]
    }
}

// Whether a change has left the heap with exactly the keys in a table, and touched no other home.
spec fn now_holds<T: Owned>(
  before: [Slot<T>],
  after: [Slot<T>],
  filled: Filled,
  table: Table,
) -> Bool {
  layout(after).is_linked(filled)
    and layout(after).table(filled) == table
    and touched_only(before, after, table)
}

proof fn heap_is_the_same(before: Layout, was: Filled, after: Layout, now: Filled) {
  require before.is_linked(was),
    after.keys.size == before.keys.size,
    after.hints.size == before.hints.size
  require 0 <= now.start, now.end <= after.keys.size
  require every position in 0..after.keys.size {
    now.has(position) == was.has(position)
      and (not now.has(position) or after.keys[position] == before.keys[position])
  }

  require every home in 0..after.hints.size {
    before.table(was)[home] is none or after.hints[home] == before.hints[home]
  }

  claim after.is_linked(now) and after.table(now) == before.table(was)
}

proof fn heap_loses_key(heap: Layout, was: Filled, now: Filled, position: Int) {
  spec key = heap.keys[position]

  require heap.is_linked(was), differ_at(now, was, position, heap.keys.size)

  claim heap.is_linked(now) and heap.table(now) == without_key(heap.table(was), key)
  claim lists(heap.table(was), key) and leads_to(heap.hints[key.home], position, heap.keys.size)
}

proof fn heap_gains_hinted_key(
  heap: Layout,
  was: Filled,
  after: Layout,
  now: Filled,
  position: Int,
  key: Key,
) {
  require heap.is_linked(was),
    differ_at(was, now, position, heap.keys.size),
    is_vacant(heap.table(was), key.home)
  require after.keys == heap.keys.with_item_at(position, key), after.hints.size == heap.hints.size
  require every home in 0..heap.hints.size {
    home == key.home or after.hints[home] == heap.hints[home]
  }

  require leads_to(after.hints[key.home], position, heap.keys.size)
  claim after.is_linked(now) and after.table(now) == with_key(heap.table(was), key)
}

proof fn heap_gains_key(heap: Layout, was: Filled, now: Filled, position: Int, key: Key) {
  spec after = heap.put(position, key)

  require heap.is_linked(was),
    differ_at(was, now, position, heap.keys.size),
    is_vacant(heap.table(was), key.home)

  claim after.is_linked(now) and after.table(now) == with_key(heap.table(was), key)
}

// A key can move to the hole from anywhere, if its hint follows.
proof fn moving_keeps_keys(heap: Layout, was: Filled, source: Int) {
  spec now = Filled { ..was, hole: source }
  spec after = heap.put(was.hole, heap.keys[source])

  require heap.is_linked(was), was.has(source), now.has(was.hole)

  claim lists(heap.table(was), heap.keys[source])
  claim after.is_linked(now) and after.table(now) == heap.table(was)
}

// If it's straight beneath the hole, its hint can stay.
proof fn lifting_keeps_keys(heap: Layout, was: Filled, child: Int) {
  spec now = Filled { ..was, hole: child }
  spec after = heap.set(was.hole, heap.keys[child])

  require heap.is_linked(was),
    was.has(child),
    now.has(was.hole),
    child >= 8,
    parent_at(child) == was.hole

  claim after.is_linked(now) and after.table(now) == heap.table(was)

  between = Filled { ..was, holes: was.holes + [child] }
  heap_loses_key(heap, was, between, child)
  hint_leads_further(heap.hints[heap.keys[child].home], child, heap.keys.size)
  heap_gains_hinted_key(heap, between, after, now, was.hole, heap.keys[child])
}

spec fn children_have_homes(keys: [Key], size: Int, parent: Size) -> Bool {
  size <= keys.size <= max_capacity
    and every child in below(parent)..min(below(parent) + 8, size) { keys[child].home < keys.size }
}

proof fn filled_children_have_homes(heap: Layout, filled: Filled, parent: Size) {
  require heap.is_linked(filled),
    every child in below(parent)..min(below(parent) + 8, filled.end) { filled.has(child) }
  claim children_have_homes(heap.keys, filled.end, parent)
}

// When a key leaves, the heap's last one is taken out to fill its hole.
proof fn last_key_is_spare(heap: Layout, size: Int, position: Int) {
  spec table = heap.table(Filled { end: size })
  spec rest = Filled { end: size - 1, hole: if position < size - 1 { position } else { -1 } }
  spec last = heap.keys[size - 1]

  require heap.is_linked(Filled { end: size }), 0 <= position < size

  claim lists(table, heap.keys[position]) and heap.is_linked(rest)
  claim if position < size - 1 {
    is_vacant(heap.table(rest), last.home)
      and with_key(heap.table(rest), last) == without_key(table, heap.keys[position])
  } else {
    heap.table(rest) == without_key(table, last)
  }
}

// The other holes that are open while one is filled. Only `pop_keys` has any.
spec data Holes { positions: List<Int> }

fn no_holes() -> ProofOnly<Holes> {
  claim result.positions == []

  proof_only(Holes { positions: [] })
}

spec fn Holes.are_leaves(self, size: Int) -> Bool {
  every position in @positions { below(position) >= size }
}
