// Tests of the heap by itself, with no root above it.

// A heap of scattered keys with some ties, and their ranks in order. It's built in two batches.
fn heap_of(size: Size, first_batch: Size) -> (List<Slot<Int>>, List<(Int, Int)>) {
  var slots = empty_slots<Int>(size), ranks = List<(Int, Int)>()
  for (start, end) in [(0, first_batch), (first_batch, size)] {
    for number in start..end {
      key = Key { priority: (number * 37 + size) % 29, arrival: number, home: u32(number) }
      put_key(edit slots, number, key)
      ranks.push((key.priority, number))
    }

    if start < end { rebuild(edit slots, start, end) }
  }

  (slots, ranks.sorted())
}

// Empties a heap from both ends in turn, and looks up each key before it goes.
fn expect_heap_holds(take slots: List<Slot<Int>>, take ranks: List<(Int, Int)>) {
  while not ranks.is_empty() {
    (size, side) = (ranks.size, ranks.size % 2)
    (priority, arrival) = ranks.remove(if side == low { 0 } else { size - 1 })
    expect find_key(slots, size, u32(arrival)) is some(at) and slots[at].arrival == arrival
    expect pop_key(edit slots, size, side) == Key { priority, arrival, home: u32(arrival) }
    expect find_key(slots, size - 1, u32(arrival)) is none
  }
}

// A small queue keeps all its keys in the root, so these two use the heap directly. Their sizes
// give the last family each length, on each of three levels.
test "a batch of any size can join a heap of any size" {
  size = each(1..=50)
  for first_batch in 0..size {
    (slots, ranks) = heap_of(size, first_batch)
    expect_heap_holds(slots, ranks)
  }
}

test "any key of a small heap can be removed, or moved to either end or between" {
  size = each(1..=50)
  (built, built_ranks) = heap_of(size, 0)
  for position in 0..size {
    key = built[position].key()
    others = built_ranks.filter(((_, arrival)) => arrival != key.arrival)
    var shorter = copy built
    remove_key(edit shorter, size, position)
    expect_heap_holds(shorter, others)
    for priority in [-1, 7, 14, 21, 29] {
      var changed = copy built
      replace_key(edit changed, size, position, Key { ..key, priority })
      expect_heap_holds(changed, (others + [(priority, key.arrival)]).sorted())
    }
  }
}

// Scattered keys send the holes down separate paths. Sorted ones send them down the same one.
test "a large heap gives up its keys in order, several at a time" {
  set_time_limit(120s)
  (side, step) = (each(low, high), each(0, 1, -1, 7919))
  count = 4 * top_size + 2000
  var slots = empty_slots<Int>(count), ranks = List<(Int, Int)>()
  for number in 0..count {
    key = Key { priority: number * step % count, arrival: number, home: u32(number) }
    put_key(edit slots, number, key)
    ranks.push((key.priority, number))
  }

  rebuild(edit slots, 0, count)
  ranks.sort()
  if side == high { ranks.reverse() }
  var keys = [slots[0].key(); refill_size]
  for done in 0..3200 by refill_size {
    pop_keys(edit slots, count - done, side, edit keys)
    expect keys.reversed().map(key => (key.priority, key.arrival))
      == ranks[done..done + refill_size]
  }
}
