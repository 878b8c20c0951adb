// Which keys an array holds, wherever they are in it. A *table* has an entry for each home, which
// is that home's key or none. Moving keys about leaves it the same, so none is lost or doubled.

part of twoends

type Table = List<Key?>

// The positions that have a key of their own. Those are `start..end`, apart from any holes.
spec data Filled { start: Int = 0, end: Int, hole: Int = -1, holes: List<Int> = [] }

spec fn Filled.has(self, position: Int) -> Bool {
  @start <= position < @end and position != @hole and not @holes.has(position)
}

// The last filled position below `end` that has a home's key, or -1.
spec fn position_of(keys: [Key], filled: Filled, home: Int, end: Int) -> Int {
  opaque

  require 0 <= end <= keys.size
  decreases end
  claim result == -1 or (0 <= result < end and filled.has(result) and keys[result].home == home)
  claim every position in 0..end {
    if filled.has(position) and keys[position].home == home { result >= 0 }
  }

  if end == 0 { return -1 }
  if filled.has(end - 1) and keys[end - 1].home == home { return end - 1 }
  position_of(keys, filled, home, end - 1)
}

spec fn table_of(keys: [Key], filled: Filled, capacity: Int) -> Table {
  opaque

  claim result.size == max(capacity, 0)

  range_list(0, max(capacity, 0)).map(home => keys.get(position_of(keys, filled, home, keys.size)))
}

spec fn has_distinct_homes(keys: [Key], filled: Filled, capacity: Int) -> Bool {
  opaque

  claim if result { 0 <= filled.start and filled.end <= keys.size }

  0 <= filled.start
    and filled.end <= keys.size
    and (every a in 0..keys.size {
      if filled.has(a) { keys[a].home < capacity }
    })
    and every a in 0..keys.size {
      every b in 0..keys.size {
        if filled.has(a) and filled.has(b) and keys[a].home == keys[b].home { a == b }
      }
    }
}

spec fn lists(table: [Key?], key: Key) -> Bool { key.home < table.size and table[key.home] == key }

spec fn is_vacant(table: [Key?], home: Int) -> Bool {
  0 <= home < table.size and table[home] is none
}

spec fn with_key(table: Table, key: Key) -> Table {
  if key.home < table.size { table.with_item_at(key.home, key) } else { table }
}

spec fn without_key(table: Table, key: Key) -> Table {
  if key.home < table.size { table.with_item_at(key.home, none) } else { table }
}

proof fn key_is_listed(keys: [Key], filled: Filled, capacity: Int, position: Int) {
  require has_distinct_homes(keys, filled, capacity), filled.has(position)
  claim lists(table_of(keys, filled, capacity), keys[position])
}

// A table depends only on the keys at the filled positions.
proof fn table_is_the_same(before: [Key], was: Filled, after: [Key], now: Filled, capacity: Int) {
  require has_distinct_homes(before, was, capacity),
    was.end <= after.size,
    0 <= now.start,
    now.end <= after.size
  require every position in 0..after.size {
    now.has(position) == was.has(position)
      and (not now.has(position) or after[position] == before[position])
  }

  claim has_distinct_homes(after, now, capacity)
  claim table_of(after, now, capacity) == table_of(before, was, capacity)
}

// Whether `more` has one position that `fewer` lacks, and is otherwise the same.
spec fn differ_at(fewer: Filled, more: Filled, extra: Int, size: Int) -> Bool {
  0 <= min(fewer.start, more.start)
    and max(fewer.end, more.end) <= size
    and more.has(extra)
    and not fewer.has(extra)
    and every position in 0..size {
      position == extra or more.has(position) == fewer.has(position)
    }
}

// Whether no key in a table is nearer to one end than `key` is.
spec fn bounds(key: Key, table: [Key?], side: Int) -> Bool {
  every home in 0..table.size {
    if table[home] is some(other) { distance(key, side) <= distance(other, side) }
  }
}

spec fn is_part(piece: [Key?], whole: [Key?]) -> Bool {
  piece.size == whole.size
    and every home in 0..whole.size { piece[home] is none or piece[home] == whole[home] }
}

// Whether each of a table's keys is in exactly one of two others, which have no more.
spec fn splits(whole: [Key?], a: [Key?], b: [Key?]) -> Bool {
  a.size == whole.size and b.size == whole.size and every home in 0..whole.size {
    (a[home] is none and whole[home] == b[home]) or (b[home] is none and whole[home] == a[home])
  }
}

proof fn table_is_empty(keys: [Key], filled: Filled, capacity: Int) {
  require 0 <= filled.start, filled.end <= min(filled.start, keys.size)
  claim has_distinct_homes(keys, filled, capacity)

  claim every home in 0..capacity { table_of(keys, filled, capacity)[home] is none }
}

// Whether each key is at least as near to one end as those before it.
spec fn is_sorted_toward(keys: [Key], filled: Filled, side: Int) -> Bool {
  every b in 0..keys.size {
    every a in 0..b {
      if filled.has(a) and filled.has(b) { distance(keys[b], side) <= distance(keys[a], side) }
    }
  }
}
