// Takes several keys at once from one end of the heap.
//
// In a large heap, most of a pop's time goes in waiting for the lowest levels to come from memory.
// So each hole first sinks only through the top of the heap, which stays in the cache. The holes
// then go the rest of the way side by side, and all their waits overlap.

part of twoends

// The number of positions that count as the top. It has to be whole levels, and this is five.
const top_size = 2728

// Fills `keys` from one end of a heap of `size` keys, with the outermost last.
inline fn pop_keys<T: Owned>(edit slots: [Slot<T>], size: Size, side: Side, edit keys: [Key]) {
  require keys.size <= min(size, refill_size)

  var holes = [Size(0); refill_size], done = 0
  while size >= 2 * top_size and done < keys.size {
    var open = 0
    while done + open < keys.size {
      hole = end_of_path(slots, side)

      // A hole still has a copy of the key that moved up from it. A path that leads to one has to
      // wait until it's filled.
      if open > 0 and slots[hole].arrival == slots[parent_of(hole, side)].arrival { break }
      prefetch_side(slots, children_of(hole), side)
      key = shift_path_up(edit slots, hole, side)
      slots.prefetch(key.home)
      keys[keys.size - 1 - done - open] = key
      holes[open] = hole
      open += 1
    }

    sink_holes(edit slots, size - done, edit holes[..open], side)
    fill_holes(edit slots, size - done, edit holes[..open])
    done += open

    // Keys that came in order lie beneath one another, so their holes can't sink side by side.
    if open == 1 { break }
  }

  for index in done..keys.size {
    keys[keys.size - 1 - index] = pop_key(edit slots, size - index, side)
  }
}

// The last position in the top that the next pop's hole would pass through.
inline fn end_of_path<T: Owned>(slots: [Slot<T>], side: Side) -> Size {
  var family = 0
  loop {
    sibling = pick_sibling(slots, family, side)
    if children_in(family, sibling) >= top_size { return family + side * siblings + sibling }
    family = children_in(family, sibling)
  }
}

// Moves the key at `start` and each one above it up a level, and returns the one that was topmost.
inline fn shift_path_up<T: Owned>(edit slots: [Slot<T>], start: Size, side: Side) -> Key {
  var position = start, rising = slots[start].key()
  while position >= family_size {
    position = parent_of(position, side)
    above = slots[position].key()
    set_key(edit slots, position, rising)
    rising = above
  }

  rising
}

// Moves holes from the last level of the top down to leaves, each a level at a time.
inline fn sink_holes<T: Owned>(edit slots: [Slot<T>], size: Size, edit holes: [Size], side: Side) {
  var next_level: Int = top_size
  while next_level < size {
    decreases size - next_level

    next_level = children_of(next_level)
    for edit hole in holes {
      if children_of(hole) + family_size > size {
        hole = lift_last_child(edit slots, size, hole, side)
        continue
      }

      parent = hole
      hole = lift_child(edit slots, parent, side)
      if children_of(hole) < size {
        prefetch_side(slots, children_of(hole), side)
      } else {
        slots.prefetch(partner_of(hole))
        slots.prefetch(partner_of(parent))
        slots.prefetch(parent_of(parent, opposite(side)))
      }
    }
  }
}

// Fills holes in different leaves with the heap's last keys.
inline fn fill_holes<T: Owned>(edit slots: [Slot<T>], size: Size, edit holes: [Size]) {
  // A hole among those last positions has to go before it's taken for a key.
  if holes.any(hole => hole >= size - holes.size) {
    sorted.sort_unstable(edit holes, (a, b) => a > b)
  }

  for index, hole in holes {
    last = size - 1 - index
    if hole < last { fill_leaf(edit slots, last, hole, slots[last].key()) }
  }
}

inline fn prefetch_side<T: Owned>(slots: [Slot<T>], family: Int, side: Side) {
  for node in 0..siblings { slots.prefetch(family + side * siblings + node) }
}
