// Why `pop_keys` can have several holes open at once: no two of them ever meet in a node.

part of twoends

// Whether the next pop's hole would pass through a position.
spec fn is_on_path(keys: [Key], position: Int, side: Side) -> Bool {
  decreases max(position, 0)
  claim if result { 0 <= position < keys.size and side_at(position) == side }

  position >= 0
    and is_pick(keys, position, position - position % 8, side)
    and (position < 8 or is_on_path(keys, parent_at(position), side))
}

proof fn path_goes_on(keys: [Key], family: Int, sibling: Sibling, side: Side) {
  spec picked = family + 4 * side + sibling

  require family >= 0, family % 8 == 0, is_pick(keys, picked, family, side)
  require family == 0 or is_on_path(keys, above(family) + 4 * side, side)

  claim is_on_path(keys, picked, side) and above(4 * family + 8 + 8 * sibling) == family + sibling
}

proof fn parent_is_in_top(position: Int) {
  require 8 <= position < top_size
  claim parent_at(position) < last_level_start
    and (parent_at(position) >= next_to_last_level_start) == (position >= last_level_start)
  claim below(parent_at(position)) == position - position % 8
}

// Whether a path has been shifted up as far as a position, which has taken a key from beneath it.
spec fn is_shifted(before: [Key], after: [Key], position: Int, side: Side) -> Bool {
  after.size == before.size
    and is_on_path(before, position, side)
    and distance(before[position], side) <= distance(after[position], side)
    and every other in 0..min(position - position % 8 + 8, before.size) {
      other == position or after[other] == before[other]
    }
}

proof fn shifting_keeps_order(before: [Key], keys: [Key], size: Int, position: Int, side: Side) {
  spec parent = parent_at(position)
  spec after = keys.with_item_at(parent, before[position])

  require is_heap(keys, size),
    8 <= position < top_size <= size,
    is_heap(before, size),
    is_shifted(before, keys, position, side)

  claim is_heap(after, size) and is_shifted(before, after, parent, side)

  one_side_decides(before, size, whole_heap, -1, below(parent), position, side)
  lifting_restores_order(before, size, whole_heap, parent, position)
}

// Whether a heap has all of a table's keys but one, which has been taken out from a position.
spec fn Layout.lacks_only(self, filled: Filled, table: Table, key: Key, position: Int) -> Bool {
  @is_linked(filled)
    and lists(table, key)
    and @table(filled) == without_key(table, key)
    and leads_to(@hints[key.home], position, @keys.size)
}

proof fn shifting_keeps_keys(
  heap: Layout,
  filled: Filled,
  table: Table,
  rising: Key,
  position: Int,
) {
  spec parent = parent_at(position)

  require heap.lacks_only(filled, table, rising, position), position >= 8, filled.has(parent)

  claim heap.set(parent, rising).lacks_only(filled, table, heap.keys[parent], parent)

  between = Filled { ..filled, holes: filled.holes + [parent] }
  heap_loses_key(heap, filled, between, parent)
  hint_leads_further(heap.hints[rising.home], position, heap.keys.size)
  heap_gains_hinted_key(heap, between, heap.set(parent, rising), filled, parent, rising)
}

proof fn path_ends_at_nearest(heap: Layout, filled: Filled, position: Int, side: Side) {
  require is_heap(heap.keys, filled.end),
    filled.end >= 8,
    position < 8,
    is_on_path(heap.keys, position, side)
  claim bounds(heap.keys[position], heap.table(filled), side)

  first_family_decides(heap.keys, filled.end, position, side)
}

spec fn are_apart(holes: [Int]) -> Bool {
  every j in 0..holes.size {
    every i in 0..j { node_of(holes[i]) != node_of(holes[j]) }
  }
}

// Whether each hole is on the top's last level, and has a copy of the key that's now above it.
spec fn are_waiting(keys: [Key], holes: [Int], side: Side) -> Bool {
  opaque

  keys.size >= top_size and are_apart(holes) and every hole in holes {
    last_level_start <= hole < top_size
      and side_at(hole) == side
      and keys[hole] == keys[parent_at(hole)]
  }
}

// A path that reached a waiting hole's family would end at a copy of the key above it.
proof fn another_hole_waits(
  before: [Key],
  after: [Key],
  size: Int,
  holes: [Int],
  hole: Int,
  side: Side,
) {
  spec parent = parent_at(hole)

  require is_heap(before, size),
    last_level_start <= hole < top_size <= size,
    after.size == before.size
  require are_waiting(before, holes, side), is_on_path(before, hole, side)
  require holes.is_empty() or before[hole].arrival != before[parent].arrival

  claim not holes.has(hole) and every other in holes { other >= last_level_start }
  claim if has_lifted(before, after, hole) { are_waiting(after, holes + [hole], side) }

  prove holes.is_empty() or rank(before[hole]) != rank(before[parent])
}

// Whether the only change beneath the first three levels is that a key was copied to its parent.
spec fn has_lifted(before: [Key], after: [Key], child: Int) -> Bool {
  0 <= child < before.size
    and after.size == before.size
    and every position in next_to_last_level_start..before.size {
      after[position] == before[if position == parent_at(child) { child } else { position }]
    }
}

// Whether a hole is in a leaf before `level`, or on its side of the level just above that one.
spec fn has_reached(hole: Int, level: Int, size: Int, side: Side) -> Bool {
  8 <= hole < min(level, size)
    and (below(hole) >= size or (below(hole) >= level and side_at(hole) == side))
}

// Whether the first `done` holes have sunk into `level`, where they can, and the rest are above it.
spec fn are_sinking(holes: [Int], done: Int, level: Int, size: Int, side: Side) -> Bool {
  opaque

  level >= 8
    and level % 8 == 0
    and 0 <= done <= holes.size
    and are_apart(holes)
    and (every i in 0..holes.size {
      has_reached(holes[i], if i < done { 4 * level + 8 } else { level }, size, side)
    })
    and every i in 0..done {
      every j in done..holes.size { holes[i] < level or above(holes[i]) != node_of(holes[j]) }
    }
}

proof fn hole_can_sink(holes: [Int], index: Int, level: Int, size: Int, side: Side) {
  require are_sinking(holes, index, level, size, side), 0 <= index < holes.size
  claim has_reached(holes[index], level, size, side)
  claim every child in below(holes[index])..min(below(holes[index]) + 8, size) {
    not holes.has(child)
  }
}

// Whether a hole has moved down to `child`, or has stayed because it's in a leaf.
spec fn has_sunk(
  heap: Layout,
  after: Layout,
  size: Int,
  hole: Int,
  child: Int,
  side: Side,
) -> Bool {
  if below(hole) >= size {
    child == hole and after == heap
  } else {
    0 <= below(hole) <= child < min(below(hole) + 8, size)
      and size <= heap.keys.size
      and (after == heap.put(hole, heap.keys[child])
        or (side_at(child) == side and after == heap.set(hole, heap.keys[child])))
      and (side_at(child) == side or below(child) >= size)
  }
}

proof fn hole_sinks(
  heap: Layout,
  after: Layout,
  holes: [Int],
  index: Int,
  child: Int,
  level: Int,
  size: Int,
  side: Side,
) {
  spec hole = holes[index]
  spec was = Filled { end: size, holes }
  spec now = Filled { end: size, holes: holes.with_item_at(index, child) }

  require are_sinking(holes, index, level, size, side), 0 <= index < holes.size, heap.is_linked(was)
  require has_sunk(heap, after, size, hole, child, side)

  claim are_sinking(now.holes, index + 1, level, size, side)
  claim after.is_linked(now) and after.table(now) == heap.table(was)
  claim child == hole or lists(heap.table(was), heap.keys[child])

  holes_stay_apart(holes, index, child, level, size, side)
  if below(hole) < size {
    between = Filled { ..was, hole: child }
    heap_loses_key(heap, was, between, child)
    if after == heap.put(hole, heap.keys[child]) {
      heap_gains_key(heap, between, now, hole, heap.keys[child])
    } else {
      hint_leads_further(heap.hints[heap.keys[child].home], child, heap.keys.size)
      heap_gains_hinted_key(heap, between, after, now, hole, heap.keys[child])
    }
  }
}

proof fn holes_stay_apart(holes: [Int], index: Int, child: Int, level: Int, size: Int, side: Side) {
  spec hole = holes[index]
  spec after = holes.with_item_at(index, child)

  require are_sinking(holes, index, level, size, side), 0 <= index < holes.size
  require if below(hole) >= size {
    child == hole
  } else {
    below(hole) <= child < min(below(hole) + 8, size)
      and (side_at(child) == side or below(child) >= size)
  }

  claim are_sinking(after, index + 1, level, size, side) and has_reached(hole, level, size, side)
  claim if below(hole) < size {
    not holes.has(child) and not after.has(hole) and after.has(child)
  }

  claim every position in 0..size {
    position == hole or position == child or after.has(position) == holes.has(position)
  }

  if below(hole) < size {
    above_undoes_below(hole, child)
    prove level <= child < 4 * level + 8
  }
}

spec fn are_in_leaves(holes: [Int], size: Int) -> Bool {
  are_apart(holes) and every hole in holes { 0 <= hole < size <= below(hole) }
}

// Whether holes can be filled in this order, without one being taken for the heap's last key.
spec fn can_fill_in_turn(holes: [Int], size: Int) -> Bool {
  opaque

  are_in_leaves(holes, size)
    and ((every hole in holes { hole < size - holes.size }) or every j in 0..holes.size {
      every i in 0..j { holes[i] >= holes[j] }
    })
}

proof fn first_hole_can_fill(heap: Layout, holes: [Int], size: Int) {
  spec table = heap.table(Filled { end: size, holes })
  spec others = holes[1..]
  spec rest = Filled {
    end: size - 1,
    hole: if holes[0] < size - 1 { holes[0] } else { -1 },
    holes: others,
  }

  require holes.size > 0, can_fill_in_turn(holes, size), heap.is_linked(Filled { end: size, holes })

  claim 0 <= holes[0] < size <= below(holes[0]) and can_fill_in_turn(others, size - 1)
  claim (Holes { positions: others }).are_leaves(size - 1)
    and not others.has(holes[0])
    and not others.has(partner_at(holes[0]))
  claim heap.is_linked(rest)
  claim if 0 <= holes[0] < size - 1 {
    is_vacant(heap.table(rest), heap.keys[size - 1].home)
      and with_key(heap.table(rest), heap.keys[size - 1]) == table
  } else {
    heap.table(rest) == table
  }

  prove every position in 0..size {
    holes.has(position) == (position == holes[0] or others.has(position))
  }
}

// Whether the keys from `start` on have been popped from a table, which has left `rest`.
spec fn has_popped(table: Table, rest: Table, keys: [Key], start: Int, side: Side) -> Bool {
  opaque

  popped = Filled { start, end: keys.size }
  has_distinct_homes(keys, popped, table.size)
    and splits(table, rest, table_of(keys, popped, table.size))
    and is_sorted_toward(keys, popped, side)
    and every index in start..keys.size { bounds(keys[index], rest, side) }
}

proof fn another_is_popped(
  table: Table,
  rest: Table,
  keys: [Key],
  start: Int,
  key: Key,
  side: Side,
) {
  spec after = keys.with_item_at(start - 1, key)

  require has_popped(table, rest, keys, start, side),
    0 < start <= keys.size,
    lists(rest, key),
    bounds(key, rest, side)

  claim has_popped(table, without_key(rest, key), after, start - 1, side)
  claim is_part(rest, table)
}

// Whether a heap of `size` keys now has just those that are `filled`, and the others are at the end
// of `keys`.
spec fn is_popping<T: Owned>(
  before: [Slot<T>],
  after: [Slot<T>],
  size: Int,
  filled: Filled,
  keys: [Key],
  side: Side,
) -> Bool {
  table = heap_table(before, size)
  popped = size - filled.end + filled.holes.size
  is_heap(keys_in(after), filled.end)
    and layout(after).is_linked(filled)
    and changed_within(keys_in(before), keys_in(after), size, whole_heap)
    and touched_only(before, after, table)
    and has_popped(table, layout(after).table(filled), keys, keys.size - popped, side)
}
