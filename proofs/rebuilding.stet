// Why a rebuild leaves the heap in order, though it visits only the new families and their
// ancestors.

part of twoends

// Whether a rebuild has yet to visit a family, once it has done those in `first..=last`.
spec fn comes_later(family: Int, first: Int, last: Int) -> Bool {
  decreases max(first, 0)
  claim if result { family < first }

  if first <= 0 { return false }
  (next_first, next_last) = ((first - 1) / 4, min((last - 1) / 4, first - 1))
  next_first <= family <= next_last or comes_later(family, next_first, next_last)
}

// How far a rebuild has got in the families `first..=last`. It goes through those backward, and has
// done the first `nodes` nodes of `family`.
spec data Progress { first: Int, last: Int, family: Int, nodes: Int }

spec fn Progress.is_pending(self, position: Int) -> Bool {
  @first <= position / 8 < @family
    or (position / 8 == @family and position % 4 >= @nodes)
    or comes_later(position / 8, @first, @last)
}

// Whether every node that isn't pending is in order, and encloses its children.
spec fn is_settled(keys: [Key], size: Int, progress: Progress) -> Bool {
  opaque

  0 <= size <= keys.size and every a in 0..size {
    every b in 0..size {
      if precedes(a, b) and not progress.is_pending(min(a, b)) { rank(keys[a]) <= rank(keys[b]) }
    }
  }
}

spec fn before_level(first: Int, last: Int) -> Progress {
  Progress { first, last, family: last + 1, nodes: 4 }
}

proof fn parent_family(position: Int) {
  about above(position)

  require position >= 8

  claim above(position) / 8 == (position / 8 - 1) / 4
}

// Whether the keys in `start..size` are in order among themselves.
spec fn is_ordered_from(keys: [Key], start: Int, size: Int) -> Bool {
  opaque

  0 <= start and size <= keys.size and every a in start..size {
    every b in start..size {
      if precedes(a, b) { rank(keys[a]) <= rank(keys[b]) }
    }
  }
}

proof fn later_families_are_ordered(keys: [Key], size: Int, progress: Progress) {
  require is_settled(keys, size, progress), 0 <= progress.first <= progress.family
  claim is_ordered_from(keys, 8 * progress.family + 8, size)
}

// Whatever a node's own two keys are, what's beneath it is in order.
proof fn node_can_settle(before: [Key], keys: [Key], size: Int, root: Size) {
  require is_ordered_from(before, root - root % 8 + 8, size),
    root % 8 < 4,
    0 <= size,
    keys.size == before.size
  require every position in root + 5..keys.size { keys[position] == before[position] }
  claim is_ordered(keys, size, Scope { root, loose: root + 4 }, root)
  claim if below(root) >= size and (root + 4 >= size or rank(keys[root]) <= rank(keys[root + 4])) {
    is_ordered(keys, size, Scope { root }, -1)
  }
}

proof fn scope_has_its_root(root: Size) {
  require root % 8 < 4
  claim (Scope { root }).has(root) and (Scope { root }).has(root + 4)
  claim every position: Size {
    (Scope { root, loose: root + 4 }).has(position)
      == (position != root + 4 and (Scope { root }).has(position))
  }
}

proof fn loose_key_becomes_a_hole(keys: [Key], size: Int, root: Size) {
  require is_ordered(keys, size, Scope { root, loose: root + 4 }, -1)
  claim is_ordered(keys, size, Scope { root }, root + 4)
}

// Settling a node can only upset its parent, which is still pending.
proof fn settling_makes_progress(
  before: [Key],
  after: [Key],
  size: Int,
  progress: Progress,
  root: Size,
) {
  spec next = Progress { ..progress, nodes: progress.nodes + 1 }

  require 0 <= progress.first <= progress.family <= progress.last, 0 <= progress.nodes < 4
  require root == 8 * progress.family + progress.nodes, is_settled(before, size, progress)
  require is_ordered(after, size, Scope { root }, -1),
    changed_within(before, after, size, Scope { root })

  claim is_settled(after, size, next)

  prove every a in 0..size {
    every b in 0..size {
      if precedes(a, b) and not next.is_pending(min(a, b)) { rank(after[a]) <= rank(after[b]) }
    }
  }
}

// A node's two keys can be written back either way round.
proof fn node_keeps_keys(heap: Layout, size: Int, node: Size, better: Key, worse: Key) {
  spec all = Filled { end: size }
  spec after = heap.put(node, better).put(node + 4, worse)

  require heap.is_linked(all), node + 4 < size
  require (better, worse) == (heap.keys[node], heap.keys[node + 4])
    or (worse, better) == (heap.keys[node], heap.keys[node + 4])

  claim after.is_linked(all) and after.table(all) == heap.table(all)
  claim lists(heap.table(all), better) and lists(heap.table(all), worse)

  one_out = Filled { end: size, hole: node + 4 }
  both_out = Filled { ..one_out, holes: [node] }
  heap_loses_key(heap, all, one_out, node + 4)
  heap_loses_key(heap, one_out, both_out, node)
  heap_gains_key(heap, both_out, one_out, node, better)
  heap_gains_key(heap.put(node, better), one_out, all, node + 4, worse)
}
