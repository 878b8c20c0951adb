// Why each of the root's runs stays sorted, and why a home's hint leads to its key there.

part of twoends

// A run, which may be partway through a change.
spec data Row { keys: List<Key>, filled: Filled, side: Side }

spec fn Row.table(self, capacity: Int) -> Table { table_of(@keys, @filled, capacity) }

// Whether the keys are sorted, and each has a home of its own, whose hint is at or before it.
spec fn Row.is_linked(self, hints: [Int]) -> Bool {
  opaque

  claim if result {
    @keys.size == run_capacity and has_distinct_homes(@keys, @filled, hints.size)
  }

  @keys.size == run_capacity
    and has_distinct_homes(@keys, @filled, hints.size)
    and is_sorted_toward(@keys, @filled, @side)
    and every index in 0..run_capacity {
      if @filled.has(index) {
        @keys[index].home < hints.size
          and 0 <= hints[@keys[index].home] - run_capacity * @side <= index
      }
    }
}

// Whether a key at an index would keep the row sorted.
spec fn Row.suits(self, index: Int, key: Key) -> Bool {
  every other in 0..@keys.size {
    if @filled.has(other) {
      if other < index {
        distance(key, @side) <= distance(@keys[other], @side)
      } else {
        distance(@keys[other], @side) <= distance(key, @side)
      }
    }
  }
}

spec fn keeps_hints(before: [Int], after: [Int], table: [Key?]) -> Bool {
  before.size == table.size
    and after.size == table.size
    and every home in 0..table.size { table[home] is none or after[home] == before[home] }
}

proof fn row_stays_linked(row: Row, before: [Int], after: [Int]) {
  require row.is_linked(before), keeps_hints(before, after, row.table(before.size))
  claim row.is_linked(after)
}

proof fn row_loses_key(row: Row, hints: [Int], now: Filled, index: Int) {
  spec after = Row { ..row, filled: now }
  spec key = row.keys[index]

  require row.is_linked(hints), differ_at(now, row.filled, index, run_capacity)

  claim after.is_linked(hints) and after.suits(index, key)
  claim lists(row.table(hints.size), key)
    and 0 <= hints[key.home] - run_capacity * row.side <= index
  claim after.table(hints.size) == without_key(row.table(hints.size), key)
}

proof fn row_gains_key(row: Row, hints: [Int], now: Filled, index: Int, key: Key, hint: Int) {
  spec after = Row { ..row, keys: row.keys.with_item_at(index, key), filled: now }

  require row.is_linked(hints),
    differ_at(row.filled, now, index, run_capacity),
    row.suits(index, key)
  require is_vacant(row.table(hints.size), key.home), 0 <= hint - run_capacity * row.side <= index

  claim after.is_linked(hints.with_item_at(key.home, hint))
  claim after.table(hints.size) == with_key(row.table(hints.size), key)
}

// A row's first and last keys enclose the rest.
proof fn row_is_bounded(row: Row, hints: [Int], key: Key) {
  spec start = row.filled.start
  spec last = row.filled.end - 1

  require row.is_linked(hints)

  claim if last < start
      or (row.filled.has(start)
        and distance(row.keys[start], row.side) <= distance(key, row.side)) {
    bounds(key, row.table(hints.size), 1 - row.side)
  }

  claim if last < start
      or (row.filled.has(last) and distance(key, row.side) <= distance(row.keys[last], row.side)) {
    bounds(key, row.table(hints.size), row.side)
  }
}

// Keys that were popped into a run become part of it as their hints are set.
proof fn popped_keys_make_a_row(table: Table, rest: Table, row: Row) {
  require row.keys.size == run_capacity,
    row.filled == Filled { end: row.filled.end },
    0 <= row.filled.end <= run_capacity
  require has_popped(table, rest, row.keys[..row.filled.end], 0, row.side)
  claim has_distinct_homes(row.keys, row.filled, table.size)
    and is_sorted_toward(row.keys, row.filled, row.side)
  claim splits(table, rest, row.table(table.size))
    and is_nearer(row.table(table.size), rest, row.side)
}

// Whether each of one table's keys is at least as near to an end as all of another's.
spec fn is_nearer(table: [Key?], other: [Key?], side: Int) -> Bool {
  every home in 0..table.size {
    if table[home] is some(key) { bounds(key, other, side) }
  }
}

// Whether the homes of a row's first `count` keys have exact hints.
spec fn Row.is_hinted(self, hints: [Int], count: Int) -> Bool {
  count <= @keys.size
    and every index in 0..count { hints.get(@keys[index].home) == run_capacity * @side + index }
}

proof fn another_is_hinted(row: Row, heap: Layout, index: Int) {
  require has_distinct_homes(row.keys, row.filled, heap.hints.size),
    row.filled == Filled { end: row.filled.end }
  require 0 <= index < row.filled.end <= run_capacity, row.is_hinted(heap.hints, index)
  claim lists(row.table(heap.hints.size), row.keys[index])
  claim row.is_hinted(
    heap.hint(row.keys[index].home, run_capacity * row.side + index).hints,
    index + 1,
  )
}
