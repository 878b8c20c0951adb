// Takes several keys at once from one end of the heap.
//
// In a large heap, most of a pop's time goes in waiting for the lowest levels to come from memory.
// So each hole first sinks only through the top of the heap, which stays in the cache. The holes
// then go the rest of the way side by side, and all their waits overlap.

part of twoends

// The number of positions that count as the top. It has to be whole levels, and this is five.
const top_size = 2728

// Where the top's last two levels start. The five have 8, 32, 128, 512 and 2,048 positions.
const next_to_last_level_start = 168
const last_level_start = 680

// Fills `keys` from one end of a heap of `size` keys, with the outermost last.
inline fn pop_keys<T: Owned>(edit slots: [Slot<T>], size: Size, side: Side, edit keys: [Key]) {
  spec table = heap_table(old slots, size)
  require keys.size <= min(size, refill_size)
  proved require is_heap(keys_in(slots), size), is_linked(slots, size)
  claim is_popping(old slots, slots, size, Filled { end: size - keys.size }, keys, side)
  claim never panics

  var holes = [Size(0); refill_size], done = 0
  while size >= 2 * top_size and done < keys.size {
    invariant 0 <= done <= keys.size
      and is_popping(old slots, slots, size, Filled { end: size - done }, keys, side)

    var open = 0
    while done + open < keys.size {
      invariant 0 <= open <= keys.size - done and are_waiting(keys_in(slots), holes[..open], side)
      invariant is_popping(
        old slots,
        slots,
        size,
        Filled { end: size - done, holes: holes[..open] },
        keys,
        side,
      )

      spec filled = Filled { end: size - done, holes: holes[..open] }
      spec before = layout(slots)
      hole = end_of_path(slots, side)

      // A hole still has a copy of the key that moved up from it. A path that leads to one has to
      // wait until it's filled.
      if open > 0 and slots[hole].arrival == slots[parent_of(hole, side)].arrival { break }
      prefetch_side(slots, children_of(hole), side)
      key = shift_path_up(edit slots, hole, side, proof_only(filled))
      proof another_hole_waits(before.keys, keys_in(slots), size - done, filled.holes, hole, side)
      proof another_is_popped(table, before.table(filled), keys, keys.size - done - open, key, side)
      slots.prefetch(key.home)
      keys[keys.size - 1 - done - open] = key
      holes[open] = hole
      open += 1
      proof heap_is_the_same(layout(slots), Filled { ..filled, hole }, layout(slots), Filled {
        ..filled,
        holes: holes[..open],
      })
    }

    sink_holes(edit slots, size - done, edit holes[..open], side)
    fill_holes(edit slots, size - done, edit holes[..open])
    done += open

    // Keys that came in order lie beneath one another, so their holes can't sink side by side.
    if open == 1 { break }
  }

  for index in done..keys.size {
    invariant is_popping(old slots, slots, size, Filled { end: size - index }, keys, side)

    spec rest = heap_table(slots, size - index)
    key = pop_key(edit slots, size - index, side)
    proof another_is_popped(table, rest, keys, keys.size - index, key, side)
    keys[keys.size - 1 - index] = key
  }
}

// The last position in the top that the next pop's hole would pass through.
inline fn end_of_path<T: Owned>(slots: [Slot<T>], side: Side) -> Size {
  claim last_level_start <= result < top_size and is_on_path(keys_in(slots), result, side)
  claim never panics
  proved require slots.size >= top_size

  var family = 0
  loop {
    invariant 0 <= family < top_size and family % 8 == 0

    // Each key on the way here was the nearest in its family.
    invariant family == 0 or is_on_path(keys_in(slots), above(family) + 4 * side, side)

    sibling = pick_sibling(slots, family, side)
    proof path_goes_on(keys_in(slots), family, sibling, side)
    if children_in(family, sibling) >= top_size { return family + side * siblings + sibling }
    family = children_in(family, sibling)
  }
}

// Moves the key at `start` and each one above it up a level, and returns the one that was topmost.
inline fn shift_path_up<T: Owned>(
  edit slots: [Slot<T>],
  start: Size,
  side: Side,
  was: ProofOnly<Filled>,
) -> Key {
  spec table = layout(old slots).table(was)
  spec filled = Filled { ..was, hole: start }
  proved require is_heap(keys_in(slots), was.end),
    layout(slots).is_linked(was),
    was.start == 0,
    was.hole == -1
  proved require last_level_start <= start < top_size <= was.end,
    is_on_path(keys_in(slots), start, side)
  proved require was.has(start), every hole in was.holes { hole >= last_level_start }
  claim is_heap(keys_in(slots), was.end) and has_lifted(keys_in(old slots), keys_in(slots), start)
  claim lists(table, result) and bounds(result, table, side)
  claim now_holds(old slots, slots, filled, without_key(table, result))
  claim never panics

  var position = start, rising = slots[start].key()
  proof heap_loses_key(layout(slots), was, filled, start)
  while position >= family_size {
    invariant is_heap(keys_in(slots), was.end)
      and is_shifted(keys_in(old slots), keys_in(slots), position, side)
    invariant rising == keys_in(old slots)[position]
      and layout(slots).lacks_only(filled, table, rising, position)
    invariant layout(slots).hints == layout(old slots).hints
      and identical(values(slots), values(old slots))
    invariant if position == start {
      keys_in(slots) == keys_in(old slots)
    } else {
      position < last_level_start and has_lifted(keys_in(old slots), keys_in(slots), start)
    }

    proof parent_is_in_top(position)
    proof shifting_keeps_order(keys_in(old slots), keys_in(slots), was.end, position, side)
    proof shifting_keeps_keys(layout(slots), filled, table, rising, position)
    position = parent_of(position, side)
    above = slots[position].key()
    set_key(edit slots, position, rising)
    rising = above
  }

  proof path_ends_at_nearest(layout(old slots), was, position, side)
  rising
}

// Moves holes from the last level of the top down to leaves, each a level at a time.
inline fn sink_holes<T: Owned>(edit slots: [Slot<T>], size: Size, edit holes: [Size], side: Side) {
  spec table = layout(old slots).table(Filled { end: size, holes: old holes })
  proved require is_heap(keys_in(slots), size), layout(slots).is_linked(Filled { end: size, holes })
  proved require are_sinking(holes, 0, top_size, size, side)
  claim is_heap(keys_in(slots), size)
    and changed_within(keys_in(old slots), keys_in(slots), size, whole_heap)
  claim now_holds(old slots, slots, Filled { end: size, holes }, table)
    and are_in_leaves(holes, size)
  claim never panics

  var next_level: Int = top_size
  while next_level < size {
    decreases size - next_level
    invariant is_heap(keys_in(slots), size)
      and changed_within(keys_in(old slots), keys_in(slots), size, whole_heap)
    invariant now_holds(old slots, slots, Filled { end: size, holes }, table)

    spec level = next_level
    next_level = children_of(next_level)
    for index in 0..holes.size {
      // The holes before `index` have sunk into this level, and no two holes share a node.
      invariant are_sinking(holes, index, level, size, side)

      spec before = layout(slots)
      proof hole_can_sink(holes, index, level, size, side)
      hole = sink_one_level(edit slots, size, holes[index], side)
      proof hole_sinks(before, layout(slots), holes, index, hole, level, size, side)
      holes[index] = hole
    }
  }
}

// Returns where the hole now is, having asked for the keys that its next step will need.
inline fn sink_one_level<T: Owned>(
  edit slots: [Slot<T>],
  size: Size,
  parent: Size,
  side: Side,
) -> Size {
  proved require is_heap(keys_in(slots), size),
    family_size <= parent < size,
    side_at(parent) == side or below(parent) >= size
  claim is_heap(keys_in(slots), size) and identical(values(slots), values(old slots))
  claim has_sunk(layout(old slots), layout(slots), size, parent, result, side)
  claim changed_within(keys_in(old slots), keys_in(slots), size, whole_heap)
  claim never panics
  proved require children_have_homes(keys_in(slots), size, parent)

  if children_of(parent) + family_size > size {
    return lift_last_child(edit slots, size, parent, side)
  }

  hole = lift_child(edit slots, parent, side)
  proof lifting_one_side_restores_order(keys_in(old slots), size, whole_heap, parent, hole)
  if children_of(hole) < size {
    prefetch_side(slots, children_of(hole), side)
  } else {
    slots.prefetch(partner_of(hole))
    slots.prefetch(partner_of(parent))
    slots.prefetch(parent_of(parent, opposite(side)))
  }

  hole
}

// Fills holes in different leaves with the heap's last keys.
inline fn fill_holes<T: Owned>(edit slots: [Slot<T>], size: Size, edit holes: [Size]) {
  spec table = layout(old slots).table(Filled { end: size, holes: old holes })
  proved require is_heap(keys_in(slots), size),
    layout(slots).is_linked(Filled { end: size, holes }),
    are_in_leaves(holes, size)
  claim is_heap(keys_in(slots), size - holes.size)
    and changed_within(keys_in(old slots), keys_in(slots), size, whole_heap)
  claim now_holds(old slots, slots, Filled { end: size - holes.size }, table)
  claim never panics
  proved require holes.size <= refill_size

  // A hole among those last positions has to go before it's taken for a key.
  if holes.any(hole => hole >= size - holes.size) { sort_last_first(edit holes) }

  proof heap_is_the_same(
    layout(slots),
    Filled { end: size, holes: old holes },
    layout(slots),
    Filled { end: size, holes },
  )
  prove can_fill_in_turn(holes, size)
  for index, hole in holes {
    invariant now_holds(
      old slots,
      slots,
      Filled { end: size - index, holes: holes[index..] },
      table,
    )

    proof first_hole_can_fill(layout(slots), holes[index..], size - index)
    proof less_is_ordered(
      keys_in(slots),
      size - index,
      whole_heap,
      size - index - 1,
      if hole < size - index - 1 { hole } else { -1 },
    )
    last = size - 1 - index
    if hole < last {
      fill_leaf(
        edit slots,
        last,
        hole,
        slots[last].key(),
        others: proof_only(Holes { positions: holes[index + 1..] }),
      )
    }
  }
}

// There are only a few holes, and `sorted.sort_unstable` doesn't claim to leave them in order.
fn sort_last_first(edit holes: [Size]) {
  proved require are_apart(holes)
  claim is_permutation(holes, old holes) and are_apart(holes)
  claim every j in 0..holes.size {
    every i in 0..j { holes[i] >= holes[j] }
  }

  claim never panics
  proved require holes.size <= refill_size

  for end in 0..holes.size {
    var at = end
    while at > 0 and holes[at - 1] < holes[at] {
      invariant every j in 0..=end {
        every i in 0..j { j == at or holes[i] >= holes[j] }
      }

      holes.swap(at - 1, at)
      at -= 1
    }
  }
}

inline fn prefetch_side<T: Owned>(slots: [Slot<T>], family: Int, side: Side) {
  for node in 0..siblings { slots.prefetch(family + side * siblings + node) }
}
