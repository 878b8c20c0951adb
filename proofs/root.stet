// Why keys can pass between the runs and the heap, with none lost and the three still in order.

part of twoends

// The tree as it's seen from one end, perhaps partway through a change.
spec data View { near: Row, far: Row, heap: Layout, filled: Filled }

spec fn View.side(self) -> Side { @near.side }
spec fn View.flipped(self) -> View { View { ..self, near: @far, far: @near } }

spec fn View.near_only(self, filled: Filled) -> View {
  View { ..self, near: Row { ..@near, filled } }
}

spec fn View.near_table(self) -> Table { @near.table(@heap.keys.size) }
spec fn View.far_table(self) -> Table { @far.table(@heap.keys.size) }
spec fn View.heap_table(self) -> Table { @heap.table(@filled) }

spec fn View.table(self) -> Table {
  opaque

  claim result.size == @heap.keys.size

  range_list(0, @heap.keys.size).map(home => @key_of(home))
}

spec fn View.key_of(self, home: Int) -> Key? {
  if not (0 <= home < @heap.keys.size) { return none }
  if @near_table()[home] is not none { return @near_table()[home] }
  if @far_table()[home] is not none { @far_table()[home] } else { @heap_table()[home] }
}

// Whether every key can be found from its home, and no home has a key in two of the parts.
spec fn View.is_linked(self) -> Bool {
  opaque

  claim if result {
    @near.is_linked(@heap.hints)
      and @far.is_linked(@heap.hints)
      and @heap.is_linked(@filled)
      and @far.side == 1 - @side()
  }

  @near.is_linked(@heap.hints)
    and @far.is_linked(@heap.hints)
    and @heap.is_linked(@filled)
    and @far.side == 1 - @side()
    and every home in 0..@heap.keys.size {
      if @heap_table()[home] is none {
        @near_table()[home] is none or @far_table()[home] is none
      } else {
        @near_table()[home] is none and @far_table()[home] is none
      }
    }
}

// Whether the heap is in order, and lies between the runs.
spec fn View.is_ordered(self) -> Bool {
  opaque

  claim if result { is_heap(@heap.keys, @filled.end) }

  is_heap(@heap.keys, @filled.end)
    and is_nearer(@near_table(), @heap_table(), @side())
    and is_nearer(@near_table(), @far_table(), @side())
    and is_nearer(@heap_table(), @far_table(), @side())
}

spec fn View.holds(self, table: Table) -> Bool {
  @is_linked() and @is_ordered() and @table() == table
}

spec fn View.suits_run(self, key: Key) -> Bool {
  bounds(key, @heap_table(), @side()) and bounds(key, @far_table(), @side())
}

spec fn View.suits_heap(self, key: Key) -> Bool {
  bounds(key, @near_table(), 1 - @side()) and bounds(key, @far_table(), @side())
}

proof fn either_end_will_do(view: View) {
  spec other = view.flipped()

  require view.is_linked()

  claim other.is_linked()

  claim other.table() == view.table()

  claim if view.is_ordered() { other.is_ordered() }
}

proof fn run_gives_key(view: View, now: Filled, index: Int) {
  spec after = view.near_only(now)
  spec key = view.near.keys[index]

  require view.is_linked(), differ_at(now, view.near.filled, index, run_capacity)

  claim after.is_linked()
    and lists(view.table(), key)
    and after.table() == without_key(view.table(), key)
  claim if view.is_ordered() { after.is_ordered() and after.suits_run(key) }

  row_loses_key(view.near, view.heap.hints, now, index)
}

spec fn View.with_near_key(self, now: Filled, index: Int, key: Key, hint: Int) -> View {
  require 0 <= index < @near.keys.size

  View {
    ..self,
    near: Row { ..@near, keys: @near.keys.with_item_at(index, key), filled: now },
    heap: @heap.hint(key.home, hint),
  }
}

proof fn run_takes_key(view: View, now: Filled, index: Int, key: Key, hint: Int) {
  spec after = view.with_near_key(now, index, key, hint)

  require view.is_linked(),
    differ_at(view.near.filled, now, index, run_capacity),
    is_vacant(view.table(), key.home)
  require view.near.suits(index, key), 0 <= hint - run_capacity * view.side() <= index
  require view.is_ordered(), view.suits_run(key)

  claim after.holds(with_key(view.table(), key))

  home_is_vacant(view, key.home)
  row_gains_key(view.near, view.heap.hints, now, index, key, hint)
  row_stays_linked(view.far, view.heap.hints, after.heap.hints)
  heap_is_the_same(view.heap, view.filled, after.heap, view.filled)
}

proof fn home_is_vacant(view: View, home: Int) {
  require is_vacant(view.table(), home)
  claim is_vacant(view.near_table(), home)
    and is_vacant(view.far_table(), home)
    and is_vacant(view.heap_table(), home)
}

// A key can cross a gap in its run. If that's toward the end, it may keep its hint.
proof fn run_moves_key(view: View, after: View, source: Int, target: Int) {
  spec between = Filled { ..view.near.filled, hole: source }
  spec key = view.near.keys[source]

  require view.is_linked(),
    view.is_ordered(),
    view.near.filled.hole == -1,
    view.near.filled.has(source)
  require differ_at(between, after.near.filled, target, run_capacity)
  require every index in min(source, target) + 1..max(source, target) { not between.has(index) }
  require after.near.keys == view.near.keys.with_item_at(target, key), after.side() == view.side()
  require after.far == view.far, after.filled == view.filled
  require after.heap
    == if source < target {
      view.heap
    } else {
      view.heap.hint(key.home, run_capacity * view.side() + target)
    }

  claim after.holds(view.table())

  run_gives_key(view, between, source)
  hint = if source < target {
    view.heap.hints[key.home]
  } else {
    run_capacity * view.side() + target
  }

  run_takes_key(view.near_only(between), after.near.filled, target, key, hint)
}

// Whether only the heap has changed, along with the hints of the homes in `table`.
spec fn View.differs_in_heap(self, before: View, table: Table) -> Bool {
  @near == before.near
    and @far == before.far
    and @heap.is_linked(@filled)
    and before.is_linked()
    and @heap.keys.size == before.heap.keys.size
    and table.size == @heap.keys.size
    and every home in 0..table.size {
      table[home] is not none or @heap.hints[home] == before.heap.hints[home]
    }
}

proof fn runs_stay_linked(view: View, after: View) {
  require after.differs_in_heap(view, after.heap_table())
  require every home in 0..view.heap.keys.size {
    after.heap_table()[home] is none
      or view.heap_table()[home] is not none
      or view.key_of(home) is none
  }

  claim after.is_linked()
}

proof fn heap_takes_key(view: View, after: View, key: Key) {
  require after.differs_in_heap(view, after.heap_table()), is_vacant(view.table(), key.home)
  require after.heap_table() == with_key(view.heap_table(), key)
  claim after.is_linked() and after.table() == with_key(view.table(), key)
  claim if view.is_ordered()
      and view.suits_heap(key)
      and is_heap(after.heap.keys, after.filled.end) {
    after.is_ordered()
  }

  runs_stay_linked(view, after)
}

proof fn heap_gives_key(view: View, after: View, key: Key) {
  require after.differs_in_heap(view, after.heap_table()), lists(view.heap_table(), key)
  require after.heap_table() == without_key(view.heap_table(), key)
  require view.is_ordered(), is_heap(after.heap.keys, after.filled.end)
  claim lists(view.table(), key) and after.holds(without_key(view.table(), key))

  runs_stay_linked(view, after)
}

// With nothing between the runs, the far one's innermost key can become the near one's.
proof fn key_changes_runs(view: View, after: View) {
  spec source = view.far.filled.start
  spec target = view.near.filled.start - 1
  spec rest = Filled { start: source + 1, end: view.far.filled.end }
  spec now = Filled { start: target, end: view.near.filled.end }
  spec between = view.flipped().near_only(rest).flipped()

  require view.is_linked(), view.is_ordered(), view.filled == Filled { end: 0 }
  require view.far.filled == Filled { ..rest, start: source }, source < rest.end
  require view.near.filled == Filled { ..now, start: target + 1 }, 0 <= target < now.end
  require after == between.with_near_key(
    now,
    target,
    view.far.keys[source],
    run_capacity * view.side() + target,
  )

  claim after.holds(view.table())

  key = view.far.keys[source]
  either_end_will_do(view)
  run_gives_key(view.flipped(), rest, source)
  either_end_will_do(between.flipped())
  prove between.near.suits(target, key) by {
    prove every index in 0..run_capacity {
      if view.near.filled.has(index) { lists(view.near_table(), view.near.keys[index]) }
    } by {
      key_is_listed(view.near.keys, view.near.filled, view.heap.keys.size, index)
    }
  }

  prove between.suits_run(key) by {
    table_is_empty(view.heap.keys, view.filled, view.heap.keys.size)
    row_loses_key(view.far, view.heap.hints, rest, source)
    row_is_bounded(between.far, view.heap.hints, key)
  }

  run_takes_key(between, now, target, key, run_capacity * view.side() + target)
}

proof fn run_gives_innermost(view: View) {
  spec start = view.near.filled.start
  spec after = view.near_only(Filled { ..view.near.filled, start: start + 1 })
  spec key = view.near.keys[start]

  require view.is_linked(),
    view.near.filled == Filled { start, end: view.near.filled.end },
    start < view.near.filled.end

  claim after.is_linked()
    and is_vacant(after.table(), key.home)
    and is_vacant(view.heap_table(), key.home)
  claim with_key(after.table(), key) == view.table()
  claim if view.is_ordered() { after.is_ordered() and after.suits_heap(key) }

  row_loses_key(view.near, view.heap.hints, after.near.filled, start)
}

proof fn run_is_refilled(view: View, popped: Layout, after: View) {
  spec rest = popped.table(after.filled)
  spec count = after.near.filled.end

  require view.is_ordered(), view.near.filled == Filled { end: 0 }
  require (View { ..view, heap: popped, filled: after.filled }).differs_in_heap(
    view,
    view.heap_table(),
  )
  require after.far == view.far, after.side() == view.side(), after.near.keys.size == run_capacity
  require after.near.filled == Filled { end: count }, 0 <= count <= run_capacity
  require has_popped(view.heap_table(), rest, after.near.keys[..count], 0, view.side())
  require is_heap(popped.keys, after.filled.end),
    after.heap.keys == popped.keys,
    after.heap.hints.size == popped.hints.size
  require after.near.is_hinted(after.heap.hints, count)
  require every home in 0..popped.hints.size {
    after.near_table()[home] is not none or after.heap.hints[home] == popped.hints[home]
  }

  claim after.holds(view.table())

  popped_keys_make_a_row(view.heap_table(), rest, after.near)
  table_is_empty(view.near.keys, view.near.filled, view.heap.keys.size)
  heap_is_the_same(popped, after.filled, after.heap, after.filled)
  prove after.is_linked() by {
    row_stays_linked(view.far, view.heap.hints, after.heap.hints)
  }
}

// Comparing a key with a run's innermost one is enough to say where it belongs.
proof fn innermost_decides(view: View, key: Key) {
  spec size = view.near.filled.end

  require view.is_linked(), view.is_ordered(), view.near.filled == Filled { end: size }

  claim if size > 0 and distance(key, view.side()) < distance(view.near.keys[0], view.side()) {
    view.suits_run(key)
  } else {
    bounds(key, view.near_table(), 1 - view.side())
  }

  row_is_bounded(view.near, view.heap.hints, key)
  if size > 0 { run_gives_key(view, Filled { start: 1, end: size }, 0) }
}

spec fn Tree.row(self, side: Side) -> Row {
  Row { keys: @runs[side].keys, filled: Filled { end: @runs[side].size }, side }
}

spec fn Tree.view(self, heap: Layout, side: Side) -> View {
  View { near: @row(side), far: @row(1 - side), heap, filled: Filled { end: @heap_size } }
}

spec fn Tree.count(self) -> Int { @runs[low].size + @heap_size + @runs[high].size }
spec fn Tree.table(self, heap: Layout) -> Table { @view(heap, low).table() }

spec fn Tree.is_linked(self, heap: Layout) -> Bool {
  @view(heap, low).is_linked() and @count() <= heap.keys.size
}

spec fn Tree.is_ordered(self, heap: Layout) -> Bool {
  @is_linked(heap) and @view(heap, low).is_ordered()
}

spec fn Tree.has_room(self) -> Bool {
  @runs[low].size < run_capacity and @runs[high].size < run_capacity
}

// What's true of the tree between calls. A run is empty only if the heap is.
spec fn Tree.is_sound(self, heap: Layout) -> Bool {
  @is_ordered(heap)
    and @has_room()
    and (@heap_size == 0 or (@runs[low].size > 0 and @runs[high].size > 0))
}

proof fn views_agree(tree: Tree, heap: Layout, side: Side, other: Side) {
  require tree.view(heap, side).is_linked()
  claim tree.view(heap, other).is_linked()
    and tree.view(heap, other).table() == tree.view(heap, side).table()
  claim if tree.view(heap, side).is_ordered() { tree.view(heap, other).is_ordered() }
}

// Whether a change has left the values alone, and the keys from position `end` on.
spec fn spares<T: Owned>(before: [Slot<T>], after: [Slot<T>], end: Int) -> Bool {
  after.size == before.size
    and identical(values(after), values(before))
    and every position in 0..before.size {
      position < end or keys_in(after)[position] == keys_in(before)[position]
    }
}

// The indexes of a run of `end` keys, apart from `count` of them.
spec fn with_gap(end: Int, start: Int, count: Int) -> Filled {
  opaque

  claim result.start == 0 and result.end == end and result.hole == -1
  claim every index in 0..=run_capacity {
    result.holes.has(index) == (start <= index < start + count)
  } by {
    prove if start <= index < start + count { result.holes[index - start] == index }
  }

  prove every index in start..start + count {
    range_list(start, start + count)[index - start] == index
  }

  Filled { end, holes: range_list(start, start + count) }
}

proof fn run_is_the_same(view: View, now: Filled) {
  require view.is_linked(), 0 <= now.start, now.end <= run_capacity
  require every index in 0..run_capacity { now.has(index) == view.near.filled.has(index) }
  claim view.near_only(now).is_linked() and view.near_only(now).table() == view.table()
  claim if view.is_ordered() { view.near_only(now).is_ordered() }

  table_is_the_same(view.near.keys, view.near.filled, view.near.keys, now, view.heap.keys.size)
}

spec fn Tree.key_in(self, heap: Layout, place: Place) -> Key? {
  match place {
    :in_run(side, index) => if index < @runs[side].size { @runs[side].keys[index] } else { none }
    :in_heap(position) => if position < @heap_size { heap.keys.get(position) } else { none }
  }
}

proof fn placed_key_is_listed(tree: Tree, heap: Layout, place: Place) {
  require tree.is_linked(heap)
  claim if tree.key_in(heap, place) is some(key) { lists(tree.table(heap), key) }
}

// Whether a home's key is at or beyond its hint in one of the runs.
spec fn Tree.hints_at_run(self, hint: Int, home: Int) -> Bool {
  0 <= hint < 2 * run_capacity
    and any index in hint % run_capacity..@runs[hint / run_capacity].size {
      @runs[hint / run_capacity].keys[index].home == home
    }
}

proof fn listed_key_is_hinted(tree: Tree, heap: Layout, home: Int) {
  spec position = position_of(heap.keys, Filled { end: tree.heap_size }, home, heap.keys.size)

  require tree.is_linked(heap), 0 <= home < heap.keys.size

  claim tree.table(heap)[home] is none
    or tree.hints_at_run(heap.hints[home], home)
    or (0 <= position < tree.heap_size
      and heap.keys[position].home == home
      and leads_to(heap.hints[home], position, heap.keys.size))
}

// The outermost key of a run is the nearest to that end. If the run is empty, so is the heap.
proof fn end_is_nearest(tree: Tree, heap: Layout, side: Side) {
  spec size = tree.runs[side].size
  spec key = if size > 0 { tree.runs[side].keys[size - 1] } else { tree.runs[1 - side].keys[0] }

  require tree.is_ordered(heap), size > 0 or (tree.heap_size == 0 and tree.count() > 0)

  claim lists(tree.table(heap), key) and bounds(key, tree.table(heap), side)

  view = tree.view(heap, side)
  views_agree(tree, heap, low, side)
  row_is_bounded(view.near, heap.hints, key)
  if size > 0 {
    run_gives_key(view, Filled { end: size - 1 }, size - 1)
  } else {
    placed_key_is_listed(tree, heap, :in_run(1 - side, 0))
    row_is_bounded(view.far, heap.hints, key)
    table_is_empty(heap.keys, view.filled, heap.keys.size)
  }
}

proof fn heap_is_all(tree: Tree, heap: Layout) {
  spec view = tree.view(heap, low)

  require tree.runs[low].size == 0, tree.runs[high].size == 0, heap.is_linked(view.filled)

  claim view.is_linked() and view.table() == view.heap_table()
  claim if is_heap(heap.keys, tree.heap_size) { view.is_ordered() }
}

// The tree once `done` of `count` keys have gone from the far run to the near one.
spec fn Tree.sharing(self, heap: Layout, side: Side, count: Int, done: Int) -> View {
  far = Row { ..@row(1 - side), filled: Filled { start: done, end: @runs[1 - side].size } }
  (View { ..@view(heap, side), far }).near_only(Filled { start: count - done, end: count })
}

// The position after the tree's last is free to list a vacant home.
proof fn spare_position_is_free(tree: Tree, heap: Layout, home: u32) {
  spec after = heap.set(tree.count(), Key { ..heap.keys[tree.count()], home })

  require tree.is_sound(heap), tree.count() < heap.keys.size

  claim tree.is_sound(after) and tree.table(after) == tree.table(heap)

  (was, now) = (tree.view(heap, low), tree.view(after, low))
  heap_is_the_same(heap, was.filled, after, was.filled)
}
