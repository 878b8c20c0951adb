// Why the nearest of a preview's candidates is the heap's next key.

part of twoends

// A search of the heap that has shown the keys up to `previous`.
spec data Search { keys: List<Key>, size: Int, side: Side, previous: Key }

spec fn Search.awaits(self, position: Int) -> Bool {
  0 <= position < min(@size, @keys.size)
    and distance(@previous, @side) < distance(@keys[position], @side)
}

// Whether a key is the nearest of those in `start..end` that are still to be shown.
spec fn Search.is_next(self, candidate: Candidate, start: Int, end: Int) -> Bool {
  start <= candidate.position < end
    and @awaits(candidate.position)
    and candidate.key == @keys[candidate.position]
    and every other in start..end {
      if @awaits(other) {
        distance(candidate.key, @side) <= distance(@keys[other], @side)
      }
    }
}

// What `next_in_family` returns.
spec fn Search.finds(self, found: Candidate?, start: Int, end: Int) -> Bool {
  if found is some(candidate) {
    @is_next(candidate, start, end)
  } else {
    every position in start..end { not @awaits(position) }
  }
}

// A candidate is the next in a family whose parent has been shown.
spec fn Search.is_candidate(self, candidate: Candidate) -> Bool {
  opaque

  family = candidate.position - candidate.position % 8
  @is_next(candidate, family, family + 8)
    and (family == 0 or not @awaits(above(candidate.position) + 4 * @side))
}

// Whether a list has each candidate once, and nothing else.
spec fn Search.has_candidates(self, list: [Candidate]) -> Bool {
  opaque

  every candidate: Candidate { list.count_of(candidate) == Int(@is_candidate(candidate)) }
}

// Whether the keys are a heap, and no two of them tie.
spec fn Search.is_valid(self) -> Bool {
  is_heap(@keys, @size) and @size <= max_capacity and every a in 0..@size {
    every b in 0..@size { a == b or rank(@keys[a]) != rank(@keys[b]) }
  }
}

proof fn ordered_keys_differ(heap: Layout, size: Int, order: [Key], side: Side, a: Int, b: Int) {
  spec table = heap.table(Filled { end: size })

  require heap.is_linked(Filled { end: size }), is_order(order, table, side)
  require 0 <= a < size, 0 <= b < size

  claim a == b or rank(heap.keys[a]) != rank(heap.keys[b])

  position_has_a_turn(heap, size, order, side, a)
  position_has_a_turn(heap, size, order, side, b)
}

proof fn position_has_a_turn(heap: Layout, size: Int, order: [Key], side: Side, position: Int) {
  spec table = heap.table(Filled { end: size })
  spec turn = turn_of(order, heap.keys[position])

  require heap.is_linked(Filled { end: size }), is_order(order, table, side), 0 <= position < size

  claim 0 <= turn < order.size and order[turn] == heap.keys[position]

  key_is_listed(heap.keys, Filled { end: size }, heap.keys.size, position)
}

proof fn search_can_start(heap: Layout, search: Search, order: [Key]) {
  spec (size, side) = (search.size, search.side)

  require search.keys == heap.keys, heap.is_linked(Filled { end: size }), is_heap(heap.keys, size)
  require is_order(order, heap.table(Filled { end: size }), side), order.size > 0
  require distance(search.previous, side) < distance(order[0], side)

  claim search.is_valid() and every position in 0..size { search.awaits(position) }

  prove every a in 0..size {
    every b in 0..size { a == b or rank(heap.keys[a]) != rank(heap.keys[b]) }
  } by {
    ordered_keys_differ(heap, size, order, side, a, b)
  }

  prove every position in 0..size { search.awaits(position) } by {
    position_has_a_turn(heap, size, order, side, position)
  }
}

proof fn first_family_has_the_candidate(search: Search, found: Candidate?, list: [Candidate]) {
  require search.is_valid(), every position in 0..search.size { search.awaits(position) }
  require search.finds(found, 0, 8)
  require every other: Candidate { list.count_of(other) == Int(found == other) }
  claim search.has_candidates(list)
}

// The key whose turn it is, and where it is.
spec fn next_in_order(keys: [Key], size: Int, key: Key) -> Candidate {
  require 0 <= size <= keys.size

  position = position_of(keys, Filled { end: size }, key.home, keys.size)
  Candidate { key, position: Size.of(position) else 0 }
}

proof fn turn_is_next(heap: Layout, search: Search, order: [Key], turn: Int) {
  spec (size, side) = (search.size, search.side)
  spec table = heap.table(Filled { end: size })

  require search.keys == heap.keys, heap.is_linked(Filled { end: size }), 0 <= size
  require is_order(order, table, side), 0 <= turn < order.size
  require if turn == 0 {
    distance(search.previous, side) < distance(order[0], side)
  } else {
    search.previous == order[turn - 1]
  }

  claim search.is_next(next_in_order(heap.keys, size, order[turn]), 0, size)

  prove every other in 0..size {
    if search.awaits(other) {
      distance(order[turn], side) <= distance(heap.keys[other], side)
    }
  } by {
    position_has_a_turn(heap, size, order, side, other)
  }
}

proof fn next_is_a_candidate(search: Search, list: [Candidate], next: Candidate) {
  require search.is_valid(), search.has_candidates(list), search.is_next(next, 0, search.size)
  claim search.is_candidate(next) and list.has(next)
}

proof fn nearest_candidate_is_next(
  search: Search,
  list: [Candidate],
  next: Candidate,
  top: Candidate,
) {
  require search.is_valid(), search.has_candidates(list), search.is_next(next, 0, search.size)
  require list.has(top), distance(top.key, search.side) <= distance(next.key, search.side)
  claim top == next
}

// Whether `sibling` and `child` are what takes the place of a key that has just been shown.
spec fn Search.are_successors(self, position: Int, sibling: Candidate?, child: Candidate?) -> Bool {
  family = position - position % 8
  @finds(sibling, family, family + 8)
    and if side_at(position) == @side {
      @finds(child, below(position), below(position) + 8)
    } else {
      child is none
    }
}

// Showing a key changes the candidate of its own family, and of the one beneath it, but no other.
proof fn candidate_is_replaced(
  search: Search,
  shown: Candidate,
  sibling: Candidate?,
  child: Candidate?,
  other: Candidate,
) {
  spec after = Search { ..search, previous: shown.key }

  require search.is_valid(), search.is_next(shown, 0, search.size), search.is_candidate(shown)
  require after.are_successors(shown.position, sibling, child)

  claim Int(after.is_candidate(other)) + Int(other == shown)
    == Int(search.is_candidate(other)) + Int(sibling == other) + Int(child == other)
}

proof fn search_goes_on(
  search: Search,
  before: [Candidate],
  shown: Candidate,
  sibling: Candidate?,
  child: Candidate?,
  list: [Candidate],
) {
  spec after = Search { ..search, previous: shown.key }

  require search.is_valid(), search.is_next(shown, 0, search.size), search.is_candidate(shown)
  require search.has_candidates(before), after.are_successors(shown.position, sibling, child)
  require every other: Candidate {
    list.count_of(other) + Int(other == shown)
      == before.count_of(other) + Int(sibling == other) + Int(child == other)
  }

  claim after.has_candidates(list)

  prove every other: Candidate { list.count_of(other) == Int(after.is_candidate(other)) } by {
    candidate_is_replaced(search, shown, sibling, child, other)
  }
}
