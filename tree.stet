// The queue's keys, in order. They form one tree, whose root is wider than the nodes beneath it.
//
// Where an ordinary node has a low and a high key, the root has a short sorted run of each: the
// best few keys, and the worst few. The two still enclose everything beneath them, which is the
// heap in the array.
//
// In a busy queue most newcomers belong at one end, and soon leave by it. Those never enter the
// heap, where each would have to climb every level, and leave a hole to be sunk again.

part of twoends

// The most keys that a run holds. A full run spills half of them into the heap.
const run_capacity = 64

// How many keys an empty run takes from the heap.
const refill_size = 32

type RunSize = Int where 0 <= it <= run_capacity

// The keys at one end, from the innermost to the outermost, so that a pop moves none.
type Run { keys: [Key; run_capacity], size: RunSize }

// The runs are indexed by their Side. Neither is empty unless the heap is.
type Tree { runs: [Run; 2], heap_size: Size }

// Where a key is.
type Place = in_run(Side, Size) | in_heap(Size)

fn Tree.new() -> Tree {
  claim result.count() == 0

  run = Run { keys: [Key { priority: 0, arrival: 0, home: 0 }; run_capacity], size: 0 }
  Tree { runs: [run; 2], heap_size: 0 }
}

// The best or the worst key, of a tree that isn't empty.
inline fn Tree.end(self, side: Side) -> Key {
  size = @runs[side].size
  if size > 0 { @runs[side].keys[size - 1] } else { @runs[opposite(side)].keys[0] }
}

inline fn Tree.key_at<T: Owned>(self, slots: [Slot<T>], place: Place) -> Key {
  claim if @key_in(layout(slots), place) is some(key) { result == key }

  match place {
    :in_run(side, index) => @runs[side].keys[index]
    :in_heap(position) => slots[position].key()
  }
}

// The place of a home's key, or none if it has no key. For a key in a run, a home's hint counts
// through the low run and then the high one.
inline fn Tree.find<T: Owned>(self, slots: [Slot<T>], home: u32) -> Place? {
  proved require @is_linked(layout(slots)), home < slots.size
  claim if result is some(place) {
    @key_in(layout(slots), place)?.home == home
  } else {
    slots[home].is_empty() or @table(layout(slots))[home] is none
  }

  claim never panics

  proof listed_key_is_hinted(self, layout(slots), home)
  if slots[home].is_empty() { return none }
  hint = slots[home].hint()
  if hint < 2 * run_capacity {
    side = hint / run_capacity
    for index in hint % run_capacity..@runs[side].size {
      if @runs[side].keys[index].home == home { return :in_run(side, index) }
    }
  }

  :in_heap(try find_key(slots, @heap_size, home))
}

// Writes a key in a run, and tells its home where it now is.
inline fn Tree.put<T: Owned>(edit self, edit slots: [Slot<T>], side: Side, index: Size, key: Key) {
  @runs[side].keys[index] = key
  set_hint(edit slots, key.home, side * run_capacity + index)
}

inline fn Tree.insert<T: Owned>(edit self, edit slots: [Slot<T>], key: Key) {
  spec table = (old self).table(layout(old slots))
  proved require @is_sound(layout(slots)), @count() < slots.size, is_vacant(table, key.home)
  claim @is_sound(layout(slots)) and @table(layout(slots)) == with_key(table, key)
  claim @count() == old @count() + 1 and spares(old slots, slots, @count())
  claim never panics

  proof {
    views_agree(self, layout(slots), low, high)
    innermost_decides(@view(layout(slots), low), key)
    innermost_decides(@view(layout(slots), high), key)
  }

  if @belongs_in_run(low, key) {
    @insert_in_run(edit slots, low, key)
  } else if @belongs_in_run(high, key) {
    @insert_in_run(edit slots, high, key)
  } else if @heap_size > 0 {
    @insert_in_heap(edit slots, key)
    proof heap_takes_key((old self).view(layout(old slots), low), @view(layout(slots), low), key)
  } else {
    proof table_is_empty(keys_in(slots), Filled { end: 0 }, slots.size)

    // The key is between the runs, so either can take it. A short queue never uses the heap.
    @insert_in_run(edit slots, if @runs[low].size <= @runs[high].size { low } else { high }, key)
  }
}

inline fn Tree.belongs_in_run(self, side: Side, key: Key) -> Bool {
  @runs[side].size > 0 and key.is_beyond(@runs[side].keys[0], side)
}

inline fn Tree.insert_in_run<T: Owned>(edit self, edit slots: [Slot<T>], side: Side, key: Key) {
  spec table = (old self).table(layout(old slots))
  proved require @is_sound(layout(slots)), @count() < slots.size, is_vacant(table, key.home)
  proved require @view(layout(slots), side).suits_run(key)
  claim @is_sound(layout(slots)) and @table(layout(slots)) == with_key(table, key)
  claim @count() == old @count() + 1 and spares(old slots, slots, @count())
  claim never panics

  var index: Size = @runs[side].size
  proof views_agree(self, layout(slots), low, side)
  proof run_is_the_same(@view(layout(slots), side), with_gap(index + 1, index, 1))
  @runs[side].size += 1
  while index > 0 and @runs[side].keys[index - 1].is_beyond(key, side) {
    invariant index < @runs[side].size and @runs[side].size == old @runs[side].size + 1
    invariant @runs[1 - side] == old @runs[1 - side] and @heap_size == old @heap_size
    invariant @view(layout(slots), side)
      .near_only(with_gap(@runs[side].size, index, 1))
      .holds(table)
    invariant every later in index + 1..@runs[side].size {
      distance(@runs[side].keys[later], side) <= distance(key, side)
    }

    spec before = @view(layout(slots), side).near_only(with_gap(@runs[side].size, index, 1))
    @runs[side].keys[index] = @runs[side].keys[index - 1]
    index -= 1
    proof run_moves_key(
      before,
      @view(layout(slots), side).near_only(with_gap(@runs[side].size, index, 1)),
      index,
      index + 1,
    )
  }

  spec view = @view(layout(slots), side).near_only(with_gap(@runs[side].size, index, 1))
  prove view.near.suits(index, key)
  proof run_takes_key(
    view,
    Filled { end: @runs[side].size },
    index,
    key,
    side * run_capacity + index,
  )
  @put(edit slots, side, index, key)
  prove @view(layout(slots), side)
    == view.with_near_key(Filled { end: @runs[side].size }, index, key, side * run_capacity + index)
  proof views_agree(self, layout(slots), side, low)
  if @runs[side].size == run_capacity { @spill(edit slots, side) }
}

inline fn Tree.insert_in_heap<T: Owned>(edit self, edit slots: [Slot<T>], key: Key) {
  proved require is_heap(keys_in(slots), @heap_size)
  proved require is_linked(slots, @heap_size),
    @heap_size < slots.size,
    is_vacant(heap_table(slots, @heap_size), key.home)
  claim @runs == old @runs
    and @heap_size == old @heap_size + 1
    and spares(old slots, slots, @heap_size)
  claim now_holds(
    old slots,
    slots,
    Filled { end: @heap_size },
    with_key(heap_table(old slots, old @heap_size), key),
  )
  claim is_heap(keys_in(slots), @heap_size)
  claim never panics

  proof heap_is_the_same(layout(slots), Filled { end: @heap_size }, layout(slots), Filled {
    end: @heap_size + 1,
    hole: @heap_size,
  })

  @heap_size += 1
  fill_leaf(edit slots, @heap_size, @heap_size - 1, key)
}

// Removes the best or the worst key, from a tree that isn't empty.
inline fn Tree.pop<T: Owned>(edit self, edit slots: [Slot<T>], side: Side) -> Key {
  spec table = (old self).table(layout(old slots))
  proved require @is_sound(layout(slots)), @count() > 0
  claim lists(table, result) and bounds(result, table, side)
  claim @is_sound(layout(slots)) and @table(layout(slots)) == without_key(table, result)
  claim @count() == old @count() - 1 and spares(old slots, slots, old @count())
  claim never panics

  if @runs[side].size == 0 { @share_run(edit slots, side) }
  proof {
    end_is_nearest(self, layout(slots), side)
    views_agree(self, layout(slots), low, side)
    run_gives_key(
      @view(layout(slots), side),
      Filled { end: @runs[side].size - 1 },
      @runs[side].size - 1,
    )
  }

  @runs[side].size -= 1
  proof views_agree(self, layout(slots), side, low)
  key = @runs[side].keys[@runs[side].size]
  if @runs[side].size == 0 and @heap_size > 0 { @restock(edit slots) }
  key
}

inline fn Tree.remove<T: Owned>(edit self, edit slots: [Slot<T>], place: Place) {
  spec table = (old self).table(layout(old slots))
  spec gone = (old self).key_in(layout(old slots), place)
  proved require @is_sound(layout(slots)), gone is not none
  claim @is_sound(layout(slots))
    and gone is some(key)
    and @table(layout(slots)) == without_key(table, key)
  claim @count() == old @count() - 1 and spares(old slots, slots, old @count())
  claim never panics

  match place {
    :in_run(side, index) => {
      proof views_agree(self, layout(slots), low, side)
      proof run_gives_key(@view(layout(slots), side), with_gap(@runs[side].size, index, 1), index)
      @remove_from_run(edit slots, side, index, 1)
      if @runs[side].size == 0 and @heap_size > 0 { @restock(edit slots) }
    }
    :in_heap(position) => {
      remove_key(edit slots, @heap_size, position)
      @heap_size -= 1
      proof key_is_listed(keys_in(old slots), Filled { end: old @heap_size }, slots.size, position)
      proof heap_gives_key(
        (old self).view(layout(old slots), low),
        @view(layout(slots), low),
        keys_in(old slots)[position],
      )
    }
  }
}

// Replaces the key at a place with one that may belong anywhere.
inline fn Tree.replace<T: Owned>(edit self, edit slots: [Slot<T>], place: Place, key: Key) {
  spec table = (old self).table(layout(old slots))
  proved require @is_sound(layout(slots)), @key_in(layout(slots), place)?.home == key.home
  claim @is_sound(layout(slots)) and @table(layout(slots)) == with_key(table, key)
  claim @count() == old @count() and spares(old slots, slots, @count())
  claim never panics

  if place is :in_heap(position)
      and @runs[low].keys[0].outranks(key)
      and key.outranks(@runs[high].keys[0]) {
    spec view = @view(layout(slots), low)
    spec between = View { ..view, filled: Filled { end: @heap_size, hole: position } }
    proof {
      heap_loses_key(view.heap, view.filled, between.filled, position)
      heap_gives_key(view, between, view.heap.keys[position])
      row_is_bounded(view.near, view.heap.hints, key)
      row_is_bounded(view.far, view.heap.hints, key)
    }

    replace_key(edit slots, @heap_size, position, key)
    proof heap_takes_key(between, @view(layout(slots), low), key)
  } else {
    @remove(edit slots, place)
    @insert(edit slots, key)
  }
}

inline fn Tree.remove_from_run<T: Owned>(
  edit self,
  edit slots: [Slot<T>],
  side: Side,
  start: Size,
  count: Size,
) {
  spec end = old @runs[side].size
  spec view = (old self).view(layout(old slots), side).near_only(with_gap(end, start, count))
  proved require view.is_linked(), view.is_ordered(), 0 < count <= end - start
  claim @view(layout(slots), low).holds(view.table()) and spares(old slots, slots, 0)
  claim @runs[side].size == end - count
    and @runs[1 - side] == old @runs[1 - side]
    and @heap_size == old @heap_size
  claim never panics

  @runs[side].size -= count
  for index in start..@runs[side].size {
    invariant @view(layout(slots), side).near_only(with_gap(end, index, count)).holds(view.table())
      and spares(old slots, slots, 0)
    invariant @runs[side].size == end - count
      and @runs[1 - side] == old @runs[1 - side]
      and @heap_size == old @heap_size

    spec before = @view(layout(slots), side).near_only(with_gap(end, index, count))
    @put(edit slots, side, index, @runs[side].keys[index + count])
    proof run_moves_key(
      before,
      @view(layout(slots), side).near_only(with_gap(end, index + 1, count)),
      index + count,
      index,
    )
  }

  proof run_is_the_same(
    @view(layout(slots), side).near_only(with_gap(end, end - count, count)),
    Filled { end: end - count },
  )
  proof views_agree(self, layout(slots), side, low)
}

// Moves the inner half of a full run to the heap.
fn Tree.spill<T: Owned>(edit self, edit slots: [Slot<T>], side: Side) {
  spec table = (old self).table(layout(old slots))
  proved require @is_ordered(layout(slots)),
    @runs[side].size == run_capacity,
    @runs[1 - side].size < run_capacity
  claim @is_sound(layout(slots)) and @table(layout(slots)) == table
  claim @count() == old @count() and spares(old slots, slots, @count())
  claim never panics

  proof views_agree(self, layout(slots), low, side)
  for index in 0..run_capacity / 2 {
    invariant @view(layout(slots), side)
      .near_only(Filled { start: index, end: @runs[side].size })
      .holds(table)
    invariant @runs == old @runs
      and @heap_size == old @heap_size + index
      and spares(old slots, slots, @heap_size)

    proof run_gives_innermost(@view(layout(slots), side)
      .near_only(Filled { start: index, end: @runs[side].size }))
    spec before =
      @view(layout(slots), side).near_only(Filled { start: index + 1, end: @runs[side].size })
    @insert_in_heap(edit slots, @runs[side].keys[index])
    proof heap_takes_key(
      before,
      @view(layout(slots), side).near_only(Filled { start: index + 1, end: @runs[side].size }),
      @runs[side].keys[index],
    )
  }

  proof run_is_the_same(
    @view(layout(slots), side).near_only(Filled { start: run_capacity / 2, end: @runs[side].size }),
    with_gap(run_capacity, 0, run_capacity / 2),
  )
  @remove_from_run(edit slots, side, 0, run_capacity / 2)
  @restock(edit slots)
}

// Gives an empty run the inner half of the other, when there's nothing between them.
fn Tree.share_run<T: Owned>(edit self, edit slots: [Slot<T>], side: Side) {
  spec table = (old self).table(layout(old slots))
  proved require @is_sound(layout(slots)), @runs[side].size == 0, @count() > 0
  claim @is_sound(layout(slots)) and @table(layout(slots)) == table
  claim @count() == old @count() and spares(old slots, slots, @count()) and @runs[side].size > 0
  claim never panics

  other = opposite(side)
  count = (@runs[other].size + 1) / 2
  proof views_agree(self, layout(slots), low, side)
  proof run_is_the_same(@view(layout(slots), side), Filled { start: count, end: count })
  for index in 0..count {
    invariant @sharing(layout(slots), side, count, index).holds(table)
      and spares(old slots, slots, 0)
    invariant @runs[other] == old @runs[1 - side] and @heap_size == 0

    spec before = @sharing(layout(slots), side, count, index)
    @put(edit slots, side, count - 1 - index, @runs[other].keys[index])
    proof key_changes_runs(before, @sharing(layout(slots), side, count, index + 1))
  }

  @runs[side].size = count
  proof either_end_will_do(@sharing(layout(slots), side, count, count))
  proof run_is_the_same(
    @sharing(layout(slots), side, count, count).flipped(),
    with_gap(@runs[other].size, 0, count),
  )
  @remove_from_run(edit slots, other, 0, count)
}

// Gives each empty run some keys from the heap.
fn Tree.restock<T: Owned>(edit self, edit slots: [Slot<T>]) {
  spec table = (old self).table(layout(old slots))
  proved require @is_ordered(layout(slots)), @has_room()
  claim @is_sound(layout(slots)) and @table(layout(slots)) == table
  claim @count() == old @count() and spares(old slots, slots, @count())
  claim never panics

  if @runs[low].size == 0 { @refill(edit slots, low) }
  if @runs[high].size == 0 { @refill(edit slots, high) }
}

inline fn Tree.refill<T: Owned>(edit self, edit slots: [Slot<T>], side: Side) {
  spec table = (old self).table(layout(old slots))
  proved require @is_ordered(layout(slots)), @runs[side].size == 0
  claim @is_ordered(layout(slots)) and @table(layout(slots)) == table
  claim @runs[side].size == min(refill_size, old @heap_size)
    and @runs[1 - side] == old @runs[1 - side]
  claim @count() == old @count() and spares(old slots, slots, @count())
  claim never panics

  count = min(refill_size, @heap_size)
  pop_keys(edit slots, @heap_size, side, edit @runs[side].keys[..count])
  @heap_size -= count
  @runs[side].size = count
  spec popped = slots
  proof popped_keys_make_a_row(
    heap_table(old slots, old @heap_size),
    heap_table(slots, @heap_size),
    @row(side),
  )
  for index in 0..count {
    invariant @row(side).is_hinted(layout(slots).hints, index)

    proof another_is_hinted(@row(side), layout(slots), index)
    set_hint(edit slots, @runs[side].keys[index].home, side * run_capacity + index)
  }

  proof {
    views_agree(old self, layout(old slots), low, side)
    run_is_refilled(
      (old self).view(layout(old slots), side),
      layout(popped),
      @view(layout(slots), side),
    )
    views_agree(self, layout(slots), side, low)
  }
}

// Puts a key at the end of the heap, out of order.
inline fn Tree.append<T: Owned>(edit self, edit slots: [Slot<T>], key: Key) {
  proved require is_linked(slots, @heap_size),
    @heap_size < slots.size,
    is_vacant(heap_table(slots, @heap_size), key.home)
  claim @runs == old @runs
    and @heap_size == old @heap_size + 1
    and spares(old slots, slots, @heap_size)
  claim now_holds(
    old slots,
    slots,
    Filled { end: @heap_size },
    with_key(heap_table(old slots, old @heap_size), key),
  )
  claim every position in 0..old @heap_size {
    keys_in(slots)[position] == keys_in(old slots)[position]
  }

  claim never panics

  proof heap_gains_key(
    layout(slots),
    Filled { end: @heap_size },
    Filled { end: @heap_size + 1 },
    @heap_size,
    key,
  )
  put_key(edit slots, @heap_size, key)
  @heap_size += 1
}

// The same for a key that's new to the tree. The heap's first `start` keys stay in order.
inline fn Tree.append_newcomer<T: Owned>(
  edit self,
  edit slots: [Slot<T>],
  key: Key,
  start: ProofOnly<Size>,
) {
  spec table = (old self).table(layout(old slots))
  proved require @is_linked(layout(slots)), @count() < slots.size, is_vacant(table, key.home)
  proved require is_heap(keys_in(slots), start), start <= @heap_size
  claim @is_linked(layout(slots)) and @table(layout(slots)) == with_key(table, key)
  claim @runs == old @runs and @heap_size == old @heap_size + 1
  claim is_heap(keys_in(slots), start) and spares(old slots, slots, @count())
  claim never panics

  @append(edit slots, key)
  proof heap_takes_key((old self).view(layout(old slots), low), @view(layout(slots), low), key)
}

// Takes a key out of a heap that's out of order, and fills the gap with the last one.
inline fn Tree.swap_remove<T: Owned>(edit self, edit slots: [Slot<T>], position: Size) {
  spec table = heap_table(old slots, old @heap_size)
  proved require is_linked(slots, @heap_size), position < @heap_size
  claim @runs == old @runs and @heap_size == old @heap_size - 1
  claim now_holds(
    old slots,
    slots,
    Filled { end: @heap_size },
    without_key(table, keys_in(old slots)[position]),
  )
  claim every other in 0..slots.size {
    other == position or keys_in(slots)[other] == keys_in(old slots)[other]
  }

  claim never panics

  proof last_key_is_spare(layout(slots), @heap_size, position)
  @heap_size -= 1
  proof if position < @heap_size {
    heap_gains_key(
      layout(slots),
      Filled { end: @heap_size, hole: position },
      Filled { end: @heap_size },
      position,
      keys_in(slots)[@heap_size],
    )
  }

  if position < @heap_size { move_key(edit slots, @heap_size, position) }
}

// Empties both runs onto the end of the heap, out of order.
fn Tree.append_runs<T: Owned>(edit self, edit slots: [Slot<T>]) {
  spec table = (old self).table(layout(old slots))
  proved require @is_linked(layout(slots))
  claim is_linked(slots, @heap_size) and heap_table(slots, @heap_size) == table
  claim @heap_size == old @count()
    and @count() == old @count()
    and spares(old slots, slots, @count())
  claim every position in 0..old @heap_size {
    keys_in(slots)[position] == keys_in(old slots)[position]
  }

  claim every number in 0..@heap_size {
    keys_in(slots)[number] == (old self).nth_key(layout(old slots), number)
  }

  claim never panics

  @append_run(edit slots, low)
  @append_run(edit slots, high)
  proof heap_is_all(self, layout(slots))
}

fn Tree.append_run<T: Owned>(edit self, edit slots: [Slot<T>], side: Side) {
  spec table = (old self).table(layout(old slots))
  proved require @is_linked(layout(slots))
  claim @is_linked(layout(slots)) and @table(layout(slots)) == table
  claim @runs[side].size == 0
    and @runs[1 - side] == old @runs[1 - side]
    and @count() == old @count()
    and spares(old slots, slots, @count())
  claim every position in 0..old @heap_size {
    keys_in(slots)[position] == keys_in(old slots)[position]
  }

  claim every position in old @heap_size..@heap_size {
    keys_in(slots)[position] == (old @runs[side]).keys[position - old @heap_size]
  }

  claim never panics

  proof views_agree(self, layout(slots), low, side)
  for index in 0..@runs[side].size {
    spec view = @view(layout(slots), side).near_only(Filled { start: index, end: @runs[side].size })

    invariant view.is_linked() and view.table() == table
    invariant @runs == old @runs
      and @heap_size == old @heap_size + index
      and spares(old slots, slots, @heap_size)
    invariant every position in old @heap_size..@heap_size {
      keys_in(slots)[position] == @runs[side].keys[position - old @heap_size]
    }

    proof run_gives_innermost(view)
    spec before =
      @view(layout(slots), side).near_only(Filled { start: index + 1, end: @runs[side].size })
    @append(edit slots, @runs[side].keys[index])
    proof heap_takes_key(
      before,
      @view(layout(slots), side).near_only(Filled { start: index + 1, end: @runs[side].size }),
      @runs[side].keys[index],
    )
  }

  proof run_is_the_same(
    @view(layout(slots), side).near_only(Filled { start: @runs[side].size, end: @runs[side].size }),
    Filled { end: 0 },
  )
  @runs[side].size = 0
  proof views_agree(self, layout(slots), side, low)
}

// Restores the order, after keys have been appended to a heap that had `start` of them.
fn Tree.reorder<T: Owned>(edit self, edit slots: [Slot<T>], start: Size) {
  spec table = (old self).table(layout(old slots))
  proved require @is_linked(layout(slots)), is_heap(keys_in(slots), start), start < @heap_size
  claim @is_sound(layout(slots)) and @table(layout(slots)) == table
  claim @count() == old @count() and spares(old slots, slots, @count())
  claim never panics

  @append_runs(edit slots)
  proof heap_is_untouched(keys_in(old slots), keys_in(slots), start)
  rebuild(edit slots, start, @heap_size)
  proof heap_is_all(self, layout(slots))
  @restock(edit slots)
}
