// Which keys an array holds, wherever they are in it. A *table* has an entry for each home, which
// is that home's key or none. Moving keys about leaves it the same, so none is lost or doubled.

part of twoends

type Table = List<Key?>

// The positions that have a key of their own. Those are `start..end`, apart from any holes.
spec data Filled { start: Int = 0, end: Int, hole: Int = -1, holes: List<Int> = [] }

spec fn Filled.has(self, position: Int) -> Bool {
  @start <= position < @end and position != @hole and not @holes.has(position)
}

// The last filled position below `end` that has a home's key, or -1.
spec fn position_of(keys: [Key], filled: Filled, home: Int, end: Int) -> Int {
  opaque

  require 0 <= end <= keys.size
  decreases end
  claim result == -1 or (0 <= result < end and filled.has(result) and keys[result].home == home)
  claim every position in 0..end {
    if filled.has(position) and keys[position].home == home { result >= 0 }
  }

  if end == 0 { return -1 }
  if filled.has(end - 1) and keys[end - 1].home == home { return end - 1 }
  position_of(keys, filled, home, end - 1)
}

spec fn table_of(keys: [Key], filled: Filled, capacity: Int) -> Table {
  opaque

  claim result.size == max(capacity, 0)

  range_list(0, max(capacity, 0)).map(home => keys.get(position_of(keys, filled, home, keys.size)))
}

spec fn has_distinct_homes(keys: [Key], filled: Filled, capacity: Int) -> Bool {
  opaque

  claim if result { 0 <= filled.start and filled.end <= keys.size }

  0 <= filled.start
    and filled.end <= keys.size
    and (every a in 0..keys.size {
      if filled.has(a) { keys[a].home < capacity }
    })
    and every a in 0..keys.size {
      every b in 0..keys.size {
        if filled.has(a) and filled.has(b) and keys[a].home == keys[b].home { a == b }
      }
    }
}

spec fn lists(table: [Key?], key: Key) -> Bool { key.home < table.size and table[key.home] == key }

spec fn is_vacant(table: [Key?], home: Int) -> Bool {
  0 <= home < table.size and table[home] is none
}

spec fn with_key(table: Table, key: Key) -> Table {
  if key.home < table.size { table.with_item_at(key.home, key) } else { table }
}

spec fn without_key(table: Table, key: Key) -> Table {
  if key.home < table.size { table.with_item_at(key.home, none) } else { table }
}

proof fn key_is_listed(keys: [Key], filled: Filled, capacity: Int, position: Int) {
  require has_distinct_homes(keys, filled, capacity), filled.has(position)
  claim lists(table_of(keys, filled, capacity), keys[position])

  unfold has_distinct_homes(keys, filled, capacity)
  unfold table_of(keys, filled, capacity)
}

proof fn listed_key_is_there(keys: [Key], filled: Filled, capacity: Int, home: Int) {
  spec position = position_of(keys, filled, home, keys.size)

  require 0 <= home < capacity

  claim if table_of(keys, filled, capacity)[home] is some(key) {
    0 <= position < keys.size
      and filled.has(position)
      and keys[position] == key
      and key.home == home
  }

  unfold table_of(keys, filled, capacity)
}

// A table depends only on the keys at the filled positions.
proof fn table_is_the_same(before: [Key], was: Filled, after: [Key], now: Filled, capacity: Int) {
  require has_distinct_homes(before, was, capacity),
    was.end <= after.size,
    0 <= now.start,
    now.end <= after.size
  require every position in 0..after.size {
    now.has(position) == was.has(position)
      and (not now.has(position) or after[position] == before[position])
  }

  claim has_distinct_homes(after, now, capacity)
  claim table_of(after, now, capacity) == table_of(before, was, capacity)

  prove has_distinct_homes(after, now, capacity) by {
    unfold has_distinct_homes(before, was, capacity)
    unfold has_distinct_homes(after, now, capacity)
  }

  prove every home in 0..capacity {
    table_of(after, now, capacity)[home] == table_of(before, was, capacity)[home]
  } by {
    entry_carries_over(before, was, after, now, capacity, home)
    entry_carries_over(after, now, before, was, capacity, home)
  }
}

proof fn entry_carries_over(
  before: [Key],
  was: Filled,
  after: [Key],
  now: Filled,
  capacity: Int,
  home: Int,
) {
  spec position = position_of(before, was, home, before.size)

  require has_distinct_homes(after, now, capacity), 0 <= home < capacity

  claim if table_of(before, was, capacity)[home] is some(key) {
    0 <= position < before.size
      and was.has(position)
      and before[position] == key
      and key.home == home
      and (not now.has(position) or lists(table_of(after, now, capacity), after[position]))
  }

  listed_key_is_there(before, was, capacity, home)
  if now.has(position) { key_is_listed(after, now, capacity, position) }
}

// Whether `more` has one position that `fewer` lacks, and is otherwise the same.
spec fn differ_at(fewer: Filled, more: Filled, extra: Int, size: Int) -> Bool {
  0 <= min(fewer.start, more.start)
    and max(fewer.end, more.end) <= size
    and more.has(extra)
    and not fewer.has(extra)
    and every position in 0..size {
      position == extra or more.has(position) == fewer.has(position)
    }
}

proof fn table_loses_key(keys: [Key], was: Filled, now: Filled, capacity: Int, position: Int) {
  require has_distinct_homes(keys, was, capacity), differ_at(now, was, position, keys.size)
  claim has_distinct_homes(keys, now, capacity)
    and lists(table_of(keys, was, capacity), keys[position])
  claim table_of(keys, now, capacity) == without_key(table_of(keys, was, capacity), keys[position])

  key_is_listed(keys, was, capacity, position)
  prove has_distinct_homes(keys, now, capacity) by {
    unfold has_distinct_homes(keys, was, capacity)
    unfold has_distinct_homes(keys, now, capacity)
  }

  prove every home in 0..capacity {
    table_of(keys, now, capacity)[home]
      == without_key(table_of(keys, was, capacity), keys[position])[home]
  } by {
    entry_carries_over(keys, was, keys, now, capacity, home)
    entry_carries_over(keys, now, keys, was, capacity, home)
    unfold has_distinct_homes(keys, was, capacity)
  }
}

proof fn table_gains_key(
  keys: [Key],
  was: Filled,
  now: Filled,
  capacity: Int,
  position: Int,
  key: Key,
) {
  spec after = keys.with_item_at(position, key)

  require has_distinct_homes(keys, was, capacity), differ_at(was, now, position, keys.size)
  require is_vacant(table_of(keys, was, capacity), key.home)

  claim has_distinct_homes(after, now, capacity)
  claim table_of(after, now, capacity) == with_key(table_of(keys, was, capacity), key)

  prove every other in 0..keys.size {
    if was.has(other) { keys[other].home != key.home }
  } by {
    key_is_listed(keys, was, capacity, other)
  }

  prove has_distinct_homes(after, now, capacity) by {
    unfold has_distinct_homes(keys, was, capacity)
    unfold has_distinct_homes(after, now, capacity)
  }

  table_is_the_same(keys, was, after, was, capacity)
  table_loses_key(after, now, was, capacity, position)
}

// Whether no key in a table is nearer to one end than `key` is.
spec fn bounds(key: Key, table: [Key?], side: Int) -> Bool {
  every home in 0..table.size {
    if table[home] is some(other) { distance(key, side) <= distance(other, side) }
  }
}

proof fn key_bounds_table(keys: [Key], filled: Filled, capacity: Int, key: Key, side: Int) {
  require every position in 0..keys.size {
    if filled.has(position) { distance(key, side) <= distance(keys[position], side) }
  }

  claim bounds(key, table_of(keys, filled, capacity), side)

  prove every home in 0..capacity {
    if table_of(keys, filled, capacity)[home] is some(other) {
      distance(key, side) <= distance(other, side)
    }
  } by {
    listed_key_is_there(keys, filled, capacity, home)
  }
}

spec fn is_part(piece: [Key?], whole: [Key?]) -> Bool {
  piece.size == whole.size
    and every home in 0..whole.size { piece[home] is none or piece[home] == whole[home] }
}

// Whether each of a table's keys is in exactly one of two others, which have no more.
spec fn splits(whole: [Key?], a: [Key?], b: [Key?]) -> Bool {
  a.size == whole.size and b.size == whole.size and every home in 0..whole.size {
    (a[home] is none and whole[home] == b[home]) or (b[home] is none and whole[home] == a[home])
  }
}

proof fn table_is_empty(keys: [Key], filled: Filled, capacity: Int) {
  require 0 <= filled.start, filled.end <= min(filled.start, keys.size)
  claim has_distinct_homes(keys, filled, capacity) by {
    unfold has_distinct_homes(keys, filled, capacity)
  }

  claim every home in 0..capacity { table_of(keys, filled, capacity)[home] is none } by {
    listed_key_is_there(keys, filled, capacity, home)
  }
}

// Whether each key is at least as near to one end as those before it.
spec fn is_sorted_toward(keys: [Key], filled: Filled, side: Int) -> Bool {
  every b in 0..keys.size {
    every a in 0..b {
      if filled.has(a) and filled.has(b) { distance(keys[b], side) <= distance(keys[a], side) }
    }
  }
}
