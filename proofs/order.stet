// Why the heap stays in order.
//
// A hole keeps a copy of the key that moved out of it. The order here allows ties, so with those
// copies the whole heap is in order at nearly every step, however many holes it has.

part of twoends

// The position of the low key in the node above.
spec fn above(position: Int) -> Int {
  opaque

  claim if position >= 8 { 0 <= result and result % 8 < 4 and result / 8 < position / 8 }

  (position - 8) / 32 * 8 + (position - 8) / 8 % 4
}

// Where the family beneath a position starts.
spec fn below(position: Int) -> Int {
  opaque

  claim if position >= 0 { result % 8 == 0 and result >= position / 8 * 32 + 8 }

  position / 8 * 32 + position % 4 * 8 + 8
}

// The position of the low key in the same node.
spec fn node_of(position: Int) -> Int {
  if position % 8 < 4 { position } else { position - 4 }
}

spec fn side_at(position: Int) -> Int {
  if position % 8 < 4 { low } else { high }
}

spec fn partner_at(position: Int) -> Int {
  if position % 8 < 4 { position + 4 } else { position - 4 }
}

proof fn above_undoes_below(parent: Int, child: Int) {
  about below(parent), above(child)

  require parent >= 0, child >= 8

  claim (above(child) == node_of(parent)) == (below(parent) <= child < below(parent) + 8)
}

// Whether an interval heap has the key at one position ahead of that at another: a node's low key
// is ahead of its high one, and the two enclose its children.
spec fn precedes(first: Int, second: Int) -> Bool {
  (first % 8 < 4 and second == first + 4)
    or (second >= 8 and first == above(second))
    or (first >= 8 and second == above(first) + 4)
}

// Whether a position is in the node whose low key is at `root`, or anywhere beneath it.
spec fn is_under(position: Int, root: Int) -> Bool {
  decreases max(position, 0)
  claim if result and position >= 0 { node_of(position) == root or position / 8 > root / 8 }

  node_of(position) == root or (position >= 8 and is_under(above(position), root))
}

// The part of the heap that's in order. That's all of it, except in a rebuild. There it's what is
// under `root`, apart from a `loose` key whose turn is still to come. -1 stands for no position.
type Scope { root: Int = -1, loose: Int = -1 }

const whole_heap = Scope {}

fn everywhere() -> ProofOnly<Scope> {
  claim result == whole_heap

  proof_only(whole_heap)
}

spec fn Scope.has(self, position: Int) -> Bool {
  opaque

  @root < 0 or (position != @loose and is_under(position, @root))
}

spec fn Scope.is_valid(self) -> Bool {
  self == whole_heap or (@root >= 0 and @root % 8 < 4 and (@loose == -1 or @loose == @root + 4))
}

// Where the scope's first family starts.
spec fn Scope.top(self) -> Int {
  if @root < 0 { 0 } else { @root - @root % 8 }
}

proof fn whole_heap_has(scope: Scope, position: Int) {
  about scope.has(position)

  require scope.root < 0

  claim scope.has(position)
}

proof fn scope_has_relatives(scope: Scope, position: Int) {
  require scope.is_valid(), position >= 0, scope.has(position)
  claim position >= scope.top() and position != scope.loose
  claim scope.has(node_of(position))
  claim scope.has(node_of(position) + 4) == (node_of(position) + 4 != scope.loose)
  claim if position >= scope.top() + 8 {
    scope.has(above(position))
      and scope.has(above(position) + 4) == (above(position) + 4 != scope.loose)
  }

  claim if 8 <= position < scope.top() + 8 {
    not scope.has(above(position)) and not scope.has(above(position) + 4)
  }
}

proof fn partners_go_together(node: Int, root: Int) {
  require node >= 0, node % 8 < 4
  claim below(node + 4) == below(node)
  claim if node >= 8 { above(node + 4) == above(node) }
  claim is_under(node + 4, root) == is_under(node, root)
}

// Whether the first `size` keys are an interval heap, within a scope and apart from one hole.
spec fn is_ordered(keys: [Key], size: Int, scope: Scope, hole: Int) -> Bool {
  opaque

  claim if result { 0 <= size <= keys.size }

  0 <= size <= keys.size and every a in 0..size {
    every b in 0..size {
      if a != hole and b != hole and scope.has(a) and scope.has(b) and precedes(a, b) {
        rank(keys[a]) <= rank(keys[b])
      }
    }
  }
}

spec fn is_heap(keys: [Key], size: Int) -> Bool { is_ordered(keys, size, whole_heap, -1) }

proof fn less_is_ordered(keys: [Key], size: Int, scope: Scope, shorter: Int, hole: Int) {
  require is_ordered(keys, size, scope, -1), 0 <= shorter <= size
  claim is_ordered(keys, shorter, scope, hole)
}

proof fn pair_is_ordered(keys: [Key], size: Int, scope: Scope, hole: Int, a: Int, b: Int) {
  require is_ordered(keys, size, scope, hole)
  claim if 0 <= a < size
      and 0 <= b < size
      and a != hole
      and b != hole
      and scope.has(a)
      and scope.has(b)
      and precedes(a, b) {
    rank(keys[a]) <= rank(keys[b])
  }
}

proof fn parent_encloses(keys: [Key], size: Int, scope: Scope, child: Int) {
  require is_ordered(keys, size, scope, -1), scope.is_valid(), 0 <= child < size, scope.has(child)
  claim if child >= scope.top() + 8 {
    rank(keys[above(child)]) <= rank(keys[child])
      and (above(child) + 4 == scope.loose or rank(keys[child]) <= rank(keys[above(child) + 4]))
  }
}

// Whether a key in a hole would be in order with the key at another position.
spec fn agrees(keys: [Key], hole: Int, key: Key, other: Int) -> Bool {
  0 <= other < keys.size
    and (not precedes(hole, other) or rank(key) <= rank(keys[other]))
    and (not precedes(other, hole) or rank(keys[other]) <= rank(key))
}

proof fn filling_restores_order(keys: [Key], size: Int, scope: Scope, hole: Int, key: Key) {
  require is_ordered(keys, size, scope, hole), 0 <= hole < size
  require every other in 0..size {
    if scope.has(other) { agrees(keys, hole, key, other) }
  }

  claim is_ordered(keys.with_item_at(hole, key), size, scope, -1)
}

// Whether a position has the key that's nearest to one end, of those in `start..end`.
spec fn is_nearest(keys: [Key], picked: Int, start: Int, end: Int, side: Int) -> Bool {
  0 <= start <= picked < end <= keys.size
    and every other in start..end { distance(keys[picked], side) <= distance(keys[other], side) }
}

// The same, of the four keys on that side of a family.
spec fn is_pick(keys: [Key], picked: Int, family: Int, side: Int) -> Bool {
  is_nearest(keys, picked, family + 4 * side, family + 4 * side + 4, side)
}

proof fn one_side_decides(
  keys: [Key],
  size: Int,
  scope: Scope,
  hole: Int,
  family: Int,
  picked: Int,
  side: Side,
) {
  require is_ordered(keys, size, scope, hole),
    hole < family,
    0 <= family <= size - 8,
    family % 8 == 0
  require every child in family..family + 8 { scope.has(child) }
  require is_nearest(keys, picked, family + 4 * side, family + 4 * side + 4, side)
  claim is_nearest(keys, picked, family, family + 8, side)

  prove every other in family..family + 8 {
    distance(keys[picked], side) <= distance(keys[other], side)
  } by {
    pair_is_ordered(keys, size, scope, hole, node_of(other), node_of(other) + 4)
  }
}

// A hole that's to sink either has a key that's in order, or has nothing above it.
spec fn can_sink(keys: [Key], size: Int, scope: Scope, hole: Int) -> Bool {
  scope.is_valid()
    and 0 <= hole < size
    and scope.has(hole)
    and (is_ordered(keys, size, scope, -1)
      or (hole < scope.top() + 8 and below(hole) < size and is_ordered(keys, size, scope, hole)))
}

proof fn lifting_restores_order(keys: [Key], size: Int, scope: Scope, hole: Int, child: Int) {
  require can_sink(keys, size, scope, hole)
  require is_nearest(keys, child, below(hole), min(below(hole) + 8, size), side_at(hole))
  claim is_ordered(keys.with_item_at(hole, keys[child]), size, scope, -1) and scope.has(child)

  partner = partner_at(hole)

  scope_has_relatives(scope, hole)
  pair_is_ordered(keys, size, scope, hole, child, partner)
  if hole >= scope.top() + 8 {
    partners_go_together(node_of(hole), 0)
    parent_encloses(keys, size, scope, partner)
    parent_encloses(keys, size, scope, child)
  }
}

// In a whole family, only the keys on the hole's own side need comparing.
proof fn lifting_one_side_restores_order(
  keys: [Key],
  size: Int,
  scope: Scope,
  hole: Int,
  child: Int,
) {
  require can_sink(keys, size, scope, hole), below(hole) + 8 <= size
  require is_pick(keys, child, below(hole), side_at(hole))
  claim is_ordered(keys.with_item_at(hole, keys[child]), size, scope, -1) and scope.has(child)

  one_side_decides(keys, size, scope, hole, below(hole), child, side_at(hole))
  lifting_restores_order(keys, size, scope, hole, child)
}

// Whether a key would be in order with a hole's partner and children, so that it can only rise.
// Either the hole is in a leaf, or the key is beyond one that was in order there.
spec fn can_rise(keys: [Key], size: Int, scope: Scope, hole: Int, key: Key) -> Bool {
  opaque

  claim if result { 0 <= hole < size <= keys.size }

  scope.is_valid()
    and 0 <= hole < size <= keys.size
    and scope.has(hole)
    and stays_in_scope(keys, scope, key)
    and ((is_ordered(keys, size, scope, -1)
        and distance(key, side_at(hole)) <= distance(keys[hole], side_at(hole)))
      or (is_ordered(keys, size, scope, hole)
        and below(hole) >= size
        and (partner_at(hole) >= size or agrees(keys, hole, key, partner_at(hole)))))
}

spec fn stays_in_scope(keys: [Key], scope: Scope, key: Key) -> Bool {
  scope.loose < 0 or (scope.loose < keys.size and rank(key) <= rank(keys[scope.loose]))
}

// Whether a key in a hole has nothing to pass on one side.
spec fn stops_at(keys: [Key], scope: Scope, hole: Int, key: Key, side: Side) -> Bool {
  hole < scope.top() + 8
    or (0 <= above(hole) + 4 * side < keys.size
      and distance(keys[above(hole) + 4 * side], side) <= distance(key, side))
}

proof fn rising_keeps_order(keys: [Key], size: Int, scope: Scope, hole: Int, key: Key, side: Side) {
  spec parent = above(hole) + 4 * side
  spec after = keys.with_item_at(hole, keys[parent])

  require can_rise(keys, size, scope, hole, key), not stops_at(keys, scope, hole, key, side)

  claim can_rise(after, size, scope, parent, key) and stops_at(after, scope, parent, key, 1 - side)
  claim scope.has(hole)

  prove scope.has(parent)

  filling_restores_order(keys, size, scope, hole, keys[parent])
  parent_encloses(after, size, scope, parent)
}

proof fn stopping_restores_order(keys: [Key], size: Int, scope: Scope, hole: Int, key: Key) {
  require can_rise(keys, size, scope, hole, key)
  require stops_at(keys, scope, hole, key, low), stops_at(keys, scope, hole, key, high)
  claim is_ordered(keys.with_item_at(hole, key), size, scope, -1) and scope.has(hole)
}

// A leaf's other key can cross over to its hole, and the new key then takes the side that suits it.
proof fn leaf_has_room(keys: [Key], size: Int, scope: Scope, leaf: Int, key: Key) {
  spec partner = partner_at(leaf)

  require can_fill(keys, size, scope, leaf), stays_in_scope(keys, scope, key)

  claim if partner < size and (rank(key) < rank(keys[partner])) == (partner < leaf) {
    can_rise(keys.with_item_at(leaf, keys[partner]), size, scope, partner, key)
  } else {
    can_rise(keys, size, scope, leaf, key)
  }

  if partner < size {
    filling_restores_order(keys, size, scope, leaf, keys[partner])
  }
}

spec fn can_fill(keys: [Key], size: Int, scope: Scope, leaf: Int) -> Bool {
  scope.is_valid()
    and 0 <= leaf < size <= below(leaf)
    and scope.has(leaf)
    and partner_at(leaf) != scope.loose
    and is_ordered(keys, size, scope, leaf)
}

// Whether only the keys in a scope of the heap have changed.
spec fn changed_within(before: [Key], after: [Key], size: Int, scope: Scope) -> Bool {
  after.size == before.size and every position in 0..before.size {
    (position < size and scope.has(position)) or after[position] == before[position]
  }
}

// The key that's nearest to one end in the first family is the nearest in the whole heap.
proof fn first_family_decides(keys: [Key], size: Int, picked: Int, side: Side) {
  require is_heap(keys, size)
  require if size >= 8 {
    is_pick(keys, picked, 0, side)
  } else {
    is_nearest(keys, picked, 0, size, side)
  }

  claim is_nearest(keys, picked, 0, size, side)

  if size >= 8 {
    one_side_decides(keys, size, whole_heap, -1, 0, picked, side)
  }

  prove every other in 0..size { distance(keys[picked], side) <= distance(keys[other], side) } by {
    first_family_encloses(keys, size, picked, side, other)
  }
}

proof fn first_family_encloses(keys: [Key], size: Int, picked: Int, side: Side, other: Int) {
  require is_heap(keys, size), is_nearest(keys, picked, 0, min(size, 8), side), 0 <= other < size
  decreases other
  claim distance(keys[picked], side) <= distance(keys[other], side)

  if other >= 8 {
    first_family_encloses(keys, size, picked, side, above(other) + 4 * side)
  }
}

proof fn heap_is_untouched(before: [Key], after: [Key], size: Int) {
  require is_heap(before, size),
    after.size == before.size,
    every position in 0..size { after[position] == before[position] }
  claim is_heap(after, size)
}
