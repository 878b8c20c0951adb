// The interval heap beneath the root. Nothing here knows about values or handles, and only keys are
// moved.
//
// The heap is the first `size` positions of the array. Each node has a low key and a high key, and
// every key beneath it lies between the two. So the low keys form a min-heap, and the high ones a
// max-heap.
//
// A node has four children, which are stored together as a family: their four low keys, and then
// their four high ones. The first family is the root's, and the children of node n are family
// n + 1. The last family may be short. A node there may have a single key, which is both its low
// and its high.
//
// A change takes a key out, and moves the hole that it leaves. Each step is then one write, where a
// swap would be two.

part of twoends

const siblings = 4
const family_size = 2 * siblings

// A node's number in its family.
type Sibling = Int where 0 <= it < siblings

inline fn side_of(position: Size) -> Side {
  claim result == side_at(position)

  position / siblings % 2
}

// The position of the other key in the same node.
inline fn partner_of(position: Size) -> Size {
  claim result == partner_at(position)
  proved require position < max_capacity
  claim never panics

  position ^ siblings
}

// Where the family of this position's children starts.
inline fn children_of(position: Size) -> Int {
  claim result == below(position)

  children_in(position - position % family_size, position % siblings)
}

// The same for a node of the family that starts at `family`.
inline fn children_in(family: Size, sibling: Sibling) -> Int {
  family * siblings + family_size + sibling * family_size
}

// The position of one of the keys in the node above.
inline fn parent_of(position: Size, side: Side) -> Size {
  require position >= family_size
  claim result == above(position) + 4 * side

  node = position / family_size - 1
  node / siblings * family_size + side * siblings + node % siblings
}

// The position of a home's key, or none if the home has no key in the heap. The heap may have
// shrunk since the hint was given.
inline fn find_key<T: Owned>(slots: [Slot<T>], size: Size, home: u32) -> Size? {
  claim if result is some(position) {
    position < min(size, slots.size) and slots[position].home == home
  }

  claim if result is none {
    every position in 0..min(size, slots.size) {
      keys_in(slots)[position].home != home
        or not leads_to(slots[home].hinted(), position, slots.size)
    }
  }

  claim never panics
  proved require home < slots.size

  for hinted in slots[home].hint()..slots.size by hint_range {
    invariant hinted % hint_range == slots[home].hinted()
    invariant every start in 0..hinted {
      if start % hint_range == slots[home].hinted() { not meets(keys_in(slots), size, home, start) }
    }

    var position = hinted
    loop {
      decreases position
      invariant meets(keys_in(slots), size, home, position)
        == meets(keys_in(slots), size, home, hinted)

      if position < size and slots[position].home == home { return position }
      if position < family_size { break }
      position = parent_of(position, side_of(position))
    }
  }

  proof search_misses_nothing(keys_in(slots), size, home, slots[home].hinted())
  none
}

// Which node of a whole family has the key that's nearest to one end. The processor couldn't
// predict that, so the only branch is on whether priorities tie.
inline fn pick_sibling<T: Owned>(slots: [Slot<T>], family: Size, side: Side) -> Sibling {
  claim is_pick(keys_in(slots), family + 4 * side + result, family, side)
  proved require family + family_size <= slots.size
  claim never panics

  first = family + side * siblings
  keys = slots[first..first + siblings]
  (a, b, c, d) = (keys[0].priority, keys[1].priority, keys[2].priority, keys[3].priority)
  (ab, cd) = if side == low { (min(a, b), min(c, d)) } else { (max(a, b), max(c, d)) }
  if a != b and c != d and ab != cd {
    (left, right) = (Int(is_beyond(b, a, side)), 2 + Int(is_beyond(d, c, side)))
    if is_beyond(cd, ab, side) { right } else { left }
  } else {
    left = Int(keys[1].key().is_beyond(keys[0].key(), side))
    right = 2 + Int(keys[3].key().is_beyond(keys[2].key(), side))
    if keys[right].key().is_beyond(keys[left].key(), side) { right } else { left }
  }
}

// The position of that key.
inline fn pick_in_family<T: Owned>(slots: [Slot<T>], family: Size, side: Side) -> Size {
  family + side * siblings + pick_sibling(slots, family, side)
}

// The same for a short family at the end of the heap, where a single key counts for both sides.
fn pick_in_last_family<T: Owned>(slots: [Slot<T>], size: Size, family: Size, side: Side) -> Size {
  proved require family < size <= slots.size
  claim is_nearest(keys_in(slots), result, family, size, side)
  claim never panics

  var picked = family
  for position in family + 1..size {
    if slots[position].key().is_beyond(slots[picked].key(), side) { picked = position }
  }

  picked
}

// Fills a hole from its whole family of children, and returns the hole that this leaves.
inline fn lift_child<T: Owned>(edit slots: [Slot<T>], hole: Size, side: Side) -> Size {
  child = pick_in_family(slots, children_of(hole), side)
  set_key(edit slots, hole, slots[child].key())
  child
}

// The same for a hole with a short family, or with none. A single key may change sides as it rises,
// so its hint has to follow.
inline fn lift_last_child<T: Owned>(
  edit slots: [Slot<T>],
  size: Size,
  hole: Size,
  side: Side,
  scope: ProofOnly<Scope> = everywhere(),
) -> Size {
  proved require can_sink(keys_in(slots), size, scope, hole), below(hole) + 8 > size
  proved require side_at(hole) == side or below(hole) >= size
  claim is_ordered(keys_in(slots), size, scope, -1)
    and changed_within(keys_in(old slots), keys_in(slots), size, scope)
  claim result < size <= below(result) and scope.has(result)
  claim if below(hole) >= size {
    result == hole and layout(slots) == layout(old slots)
  } else {
    below(hole) <= result < below(hole) + 8
      and layout(slots) == layout(old slots).put(hole, keys_in(old slots)[result])
  }

  claim identical(values(slots), values(old slots))
  claim never panics
  proved require children_have_homes(keys_in(slots), size, hole)

  if children_of(hole) >= size { return hole }
  child = pick_in_last_family(slots, size, children_of(hole), side)
  proof lifting_restores_order(keys_in(slots), size, scope, hole, child)
  move_key(edit slots, child, hole)
  child
}

// Takes a key out of a heap of `size` keys, which is then one shorter.
inline fn remove_key<T: Owned>(edit slots: [Slot<T>], size: Size, position: Size) {
  proved require is_heap(keys_in(slots), size), position < size
  claim is_heap(keys_in(slots), size - 1)
    and changed_within(keys_in(old slots), keys_in(slots), size, whole_heap)
  proved require is_linked(slots, size)
  claim now_holds(
    old slots,
    slots,
    Filled { end: size - 1 },
    without_key(heap_table(old slots, size), keys_in(old slots)[position]),
  )
  claim never panics

  proof last_key_is_spare(layout(slots), size, position)
  if position < size - 1 {
    replace_key(edit slots, size - 1, position, slots[size - 1].key())
  }
}

// Takes out the key at one end.
inline fn pop_key<T: Owned>(edit slots: [Slot<T>], size: Size, side: Side) -> Key {
  proved require is_heap(keys_in(slots), size), size > 0
  claim is_heap(keys_in(slots), size - 1)
    and changed_within(keys_in(old slots), keys_in(slots), size, whole_heap)
  proved require is_linked(slots, size)
  claim lists(heap_table(old slots, size), result)
    and bounds(result, heap_table(old slots, size), side)
  claim now_holds(
    old slots,
    slots,
    Filled { end: size - 1 },
    without_key(heap_table(old slots, size), result),
  )
  claim never panics

  position = if size >= family_size {
    pick_in_family(slots, 0, side)
  } else {
    pick_in_last_family(slots, size, 0, side)
  }

  key = slots[position].key()
  proof first_family_decides(keys_in(slots), size, position, side)
  proof last_key_is_spare(layout(slots), size, position)
  if position < size - 1 {
    last = slots[size - 1].key()
    fill_leaf(edit slots, size - 1, sink_hole(edit slots, size - 1, position, side), last)
  }

  key
}

// Overwrites the key at a position, and restores the order.
fn replace_key<T: Owned>(edit slots: [Slot<T>], size: Size, position: Size, key: Key) {
  spec filled = Filled { end: size, hole: position }
  spec table = layout(old slots).table(filled)
  require position < size <= slots.size
  proved require is_heap(keys_in(slots), size), position < size
  claim is_heap(keys_in(slots), size)
    and changed_within(keys_in(old slots), keys_in(slots), size, whole_heap)
  proved require layout(slots).is_linked(filled), is_vacant(table, key.home)
  claim now_holds(old slots, slots, Filled { end: size }, with_key(table, key))
  claim never panics

  if side_of(position) == low {
    replace_on_side(edit slots, size, position, key, low)
  } else {
    replace_on_side(edit slots, size, position, key, high)
  }
}

// Unless the key can only rise, the hole goes all the way down before the key is looked at again.
// Most keys belong near the bottom, so that saves comparing it at each level.
inline fn replace_on_side<T: Owned>(
  edit slots: [Slot<T>],
  size: Size,
  position: Size,
  key: Key,
  side: Side,
) {
  spec filled = Filled { end: size, hole: position }
  spec table = layout(old slots).table(filled)
  proved require is_heap(keys_in(slots), size), position < size, side_at(position) == side
  claim is_heap(keys_in(slots), size)
    and changed_within(keys_in(old slots), keys_in(slots), size, whole_heap)
  proved require layout(slots).is_linked(filled), is_vacant(table, key.home)
  claim now_holds(old slots, slots, Filled { end: size }, with_key(table, key))
  claim never panics

  if key.is_beyond(slots[position].key(), side) {
    hole = raise_hole(edit slots, position, key, side, 0, proof_only(size))
    proof stopping_restores_order(keys_in(slots), size, whole_heap, hole, key)
    proof heap_gains_key(layout(slots), Filled { end: size, hole }, Filled { end: size }, hole, key)
    put_key(edit slots, hole, key)
  } else {
    fill_leaf(edit slots, size, sink_hole(edit slots, size, position, side), key)
  }
}

// Moves a hole down one side to a leaf, and returns where it ends up.
inline fn sink_hole<T: Owned>(
  edit slots: [Slot<T>],
  size: Size,
  start: Size,
  side: Side,
  scope: ProofOnly<Scope> = everywhere(),
) -> Size {
  proved require can_sink(keys_in(slots), size, scope, start)
  proved require side_at(start) == side or below(start) >= size
  claim is_ordered(keys_in(slots), size, scope, result)
    and changed_within(keys_in(old slots), keys_in(slots), size, scope)
  claim result < size <= below(result) and scope.has(result)
  proved require layout(slots).is_linked(Filled { end: size, hole: start })
  claim now_holds(
    old slots,
    slots,
    Filled { end: size, hole: result },
    layout(old slots).table(Filled { end: size, hole: start }),
  )
  claim never panics

  var hole = start, family = children_of(start)
  while family + family_size <= size {
    decreases size - family

    // Each key that moves up leaves the heap in order, so the hole can go on.
    invariant can_sink(keys_in(slots), size, scope, hole)
    invariant family == below(hole) and (side_at(hole) == side or family >= size)
    invariant now_holds(
      old slots,
      slots,
      Filled { end: size, hole },
      layout(old slots).table(Filled { end: size, hole: start }),
    )

    if family >= cached_size and siblings * family < size { prefetch_below(slots, family) }
    sibling = pick_sibling(slots, family, side)
    child = family + side * siblings + sibling
    proof lifting_one_side_restores_order(keys_in(slots), size, scope, hole, child)
    prove below(child) == children_in(family, sibling)
    proof lifting_keeps_keys(layout(slots), Filled { end: size, hole }, child)
    set_key(edit slots, hole, slots[child].key())
    (hole, family) = (child, children_in(family, sibling))
  }

  spec sunk = layout(slots)
  proof filled_children_have_homes(sunk, Filled { end: size, hole }, hole)
  leaf = lift_last_child(edit slots, size, hole, side, scope)
  proof if leaf != hole { moving_keeps_keys(sunk, Filled { end: size, hole }, leaf) }
  leaf
}

// The number of positions that are likely to stay in the processor's cache.
const cached_size = 1 << 14

// Asks for the children of all four nodes of a family, before a hole has picked one. They lie
// together, and when keys leave in the order that they came, the next holes need the others.
inline fn prefetch_below<T: Owned>(slots: [Slot<T>], family: Size) {
  for offset in 0..siblings * family_size by 2 { slots.prefetch(children_in(family, 0) + offset) }
}

// Puts a key in the heap, given a hole in a leaf. It rises no higher than the family at `top`.
inline fn fill_leaf<T: Owned>(
  edit slots: [Slot<T>],
  size: Size,
  leaf: Size,
  key: Key,
  top: Size = 0,
  scope: ProofOnly<Scope> = everywhere(),
  others: ProofOnly<Holes> = no_holes(),
) {
  spec filled = Filled { end: size, hole: leaf, holes: others.positions }
  spec table = layout(old slots).table(filled)
  require leaf < size <= slots.size
  proved require can_fill(keys_in(slots), size, scope, leaf),
    stays_in_scope(keys_in(slots), scope, key),
    top == scope.top()
  claim is_ordered(keys_in(slots), size, scope, -1)
    and changed_within(keys_in(old slots), keys_in(slots), size, scope)
  proved require layout(slots).is_linked(filled), is_vacant(table, key.home)
  proved require others.are_leaves(size),
    not others.positions.has(leaf),
    not others.positions.has(partner_at(leaf))
  claim now_holds(old slots, slots, Filled { ..filled, hole: -1 }, with_key(table, key))
  claim never panics

  // If the key belongs on the other side of the leaf, its partner crosses over.
  var hole = leaf
  partner = partner_of(leaf)
  proof leaf_has_room(keys_in(slots), size, scope, leaf, key)
  if partner < size and key.outranks(slots[partner].key()) == (partner < leaf) {
    proof moving_keeps_keys(layout(slots), filled, partner)
    move_key(edit slots, partner, hole)
    hole = partner
  }

  // The key can be outside its parent's interval on one side only, so at most one loop runs.
  hole = raise_hole(edit slots, hole, key, low, top, proof_only(size), scope, others)
  hole = raise_hole(edit slots, hole, key, high, top, proof_only(size), scope, others)
  proof stopping_restores_order(keys_in(slots), size, scope, hole, key)
  proof heap_gains_key(
    layout(slots),
    Filled { ..filled, hole },
    Filled { ..filled, hole: -1 },
    hole,
    key,
  )
  put_key(edit slots, hole, key)
}

// Moves a hole up one side, past each key that `key` is beyond, and returns where it ends up.
inline fn raise_hole<T: Owned>(
  edit slots: [Slot<T>],
  start: Size,
  key: Key,
  side: Side,
  top: Size,
  size: ProofOnly<Size>,
  scope: ProofOnly<Scope> = everywhere(),
  others: ProofOnly<Holes> = no_holes(),
) -> Size {
  spec filled = Filled { end: size, hole: start, holes: others.positions }
  proved require can_rise(keys_in(slots), size, scope, start, key), top == scope.top()
  claim can_rise(keys_in(slots), size, scope, result, key)
  claim stops_at(keys_in(slots), scope, result, key, side)
  claim if stops_at(keys_in(old slots), scope, start, key, 1 - side) {
    stops_at(keys_in(slots), scope, result, key, 1 - side)
  }

  claim changed_within(keys_in(old slots), keys_in(slots), size, scope)
  proved require layout(slots).is_linked(filled),
    others.are_leaves(size),
    not others.positions.has(start)
  claim now_holds(
    old slots,
    slots,
    Filled { ..filled, hole: result },
    layout(old slots).table(filled),
  )
  claim not others.positions.has(result)
  claim never panics

  var hole = start
  while hole >= top + family_size and key.is_beyond(slots[parent_of(hole, side)].key(), side) {
    decreases hole

    // The key could go in the hole, if it weren't for the keys above.
    invariant can_rise(keys_in(slots), size, scope, hole, key)
    invariant not others.positions.has(hole)

    proof rising_keeps_order(keys_in(slots), size, scope, hole, key, side)
    proof moving_keeps_keys(layout(slots), Filled { ..filled, hole }, parent_of(hole, side))
    move_key(edit slots, parent_of(hole, side), hole)
    hole = parent_of(hole, side)
  }

  hole
}

// Makes a heap of the first `size` keys, given that those before `start` are one already.
//
// This is Floyd's bottom-up build, but of just the new families and their ancestors. For k new keys
// it takes O(k + log² size) time.
fn rebuild<T: Owned>(edit slots: [Slot<T>], start: Size, size: Size) {
  require start < size <= slots.size
  proved require is_heap(keys_in(slots), start)
  claim is_heap(keys_in(slots), size)
    and changed_within(keys_in(old slots), keys_in(slots), size, whole_heap)
  proved require is_linked(slots, size)
  claim now_holds(old slots, slots, Filled { end: size }, heap_table(old slots, size))
  claim never panics

  var first = start / family_size, last = (size - 1) / family_size
  loop {
    decreases first
    invariant 0 <= first <= last and is_settled(keys_in(slots), size, before_level(first, last))
    invariant changed_within(keys_in(old slots), keys_in(slots), size, whole_heap)

    for family in reverse first..last + 1 {
      invariant is_settled(keys_in(slots), size, Progress { first, last, family, nodes: 4 })

      for node in 0..siblings {
        spec progress = Progress { first, last, family, nodes: node }

        invariant is_settled(keys_in(slots), size, progress)

        spec before = keys_in(slots)
        proof later_families_are_ordered(before, size, progress)
        settle_node(edit slots, size, family * family_size + node)
        proof settling_makes_progress(before, keys_in(slots), size, progress, 8 * family + node)
      }
    }

    if first == 0 { return }
    (first, last) = ((first - 1) / siblings, min((last - 1) / siblings, first - 1))
  }
}

// Makes a heap of the node whose low key is at `position`, given that each of its children heads
// one.
inline fn settle_node<T: Owned>(edit slots: [Slot<T>], size: Size, position: Size) {
  proved require side_at(position) == low,
    size <= slots.size,
    is_ordered_from(keys_in(slots), position - position % 8 + 8, size)
  claim is_ordered(keys_in(slots), size, Scope { root: position }, -1)
  claim changed_within(keys_in(old slots), keys_in(slots), size, Scope { root: position })
  proved require is_linked(slots, size)
  claim now_holds(old slots, slots, Filled { end: size }, heap_table(old slots, size))
  claim never panics

  partner = position + siblings
  if partner >= size { return }

  // With the node's own keys in order, neither can displace the other as it comes back up.
  swapped = siblings * Int(slots[partner].key().outranks(slots[position].key()))
  (better, worse) = (slots[position + swapped].key(), slots[partner - swapped].key())
  proof node_keeps_keys(layout(slots), size, position, better, worse)
  put_key(edit slots, position, better)
  put_key(edit slots, partner, worse)
  proof node_can_settle(keys_in(old slots), keys_in(slots), size, position)
  proof scope_has_its_root(position)
  if children_of(position) >= size { return }
  resink(
    edit slots,
    size,
    position,
    better,
    low,
    proof_only(Scope { root: position, loose: partner }),
  )
  proof loose_key_becomes_a_hole(keys_in(slots), size, position)
  resink(edit slots, size, partner, worse, high, proof_only(Scope { root: position }))
}

// Takes one of a node's keys out, and puts it back where it belongs in that node's own heap.
inline fn resink<T: Owned>(
  edit slots: [Slot<T>],
  size: Size,
  position: Size,
  key: Key,
  side: Side,
  scope: ProofOnly<Scope>,
) {
  proved require can_sink(keys_in(slots), size, scope, position), side_at(position) == side
  proved require scope.root == node_of(position),
    below(position) < size,
    stays_in_scope(keys_in(slots), scope, key)
  claim is_ordered(keys_in(slots), size, scope, -1)
    and changed_within(keys_in(old slots), keys_in(slots), size, scope)
  proved require is_linked(slots, size), keys_in(slots)[position] == key
  claim now_holds(old slots, slots, Filled { end: size }, heap_table(old slots, size))
  claim never panics

  proof heap_loses_key(
    layout(slots),
    Filled { end: size },
    Filled { end: size, hole: position },
    position,
  )
  leaf = sink_hole(edit slots, size, position, side, scope)
  fill_leaf(edit slots, size, leaf, key, position - position % family_size, scope)
}
