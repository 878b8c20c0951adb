// Why a preview shows the keys in the order that pops would take them.

part of twoends

// The items' keys, from one end to the other.
spec fn PlainQueue.keys_from(self, side: Side) -> List<Key> {
  range_list(0, @items.size)
    .map(turn => @items[if side == low { turn } else { @items.size - 1 - turn }].key())
}

// Whether a list has just the keys in a table, from the nearest to the furthest.
spec fn is_order(order: [Key], table: [Key?], side: Int) -> Bool {
  opaque

  (every turn in 0..order.size { lists(table, order[turn]) })
    and (every later in 0..order.size {
      every earlier in 0..later {
        distance(order[earlier], side) < distance(order[later], side)
      }
    })
    and every home in 0..table.size {
      table[home] is none or any turn in 0..order.size { order[turn].home == home }
    }
}

proof fn items_are_the_order<T: Owned>(
  plain: PlainQueue<T>,
  table: Table,
  contents: [T?],
  side: Side,
) {
  spec order = plain.keys_from(side)

  require plain.is_valid(), plain.is_stored(table, contents)

  claim is_order(order, table, side)

  prove every i in 0..plain.items.size {
    order[if side == low { i } else { order.size - 1 - i }] == plain.items[i].key()
  }
}

// Where a key comes in an order.
spec fn turn_of(order: [Key], key: Key) -> Int {
  opaque

  order.find_where(other => other == key) else -1
}

proof fn turns_are_in_order(order: [Key], table: [Key?], side: Int, first: Int, second: Int) {
  require is_order(order, table, side), 0 <= first < order.size, 0 <= second < order.size
  claim lists(table, order[first])
  claim (first < second) == (distance(order[first], side) < distance(order[second], side))
  claim (first > second) == (distance(order[first], side) > distance(order[second], side))
}

proof fn order_can_be_reversed(order: [Key], table: [Key?], side: Side) {
  require is_order(order, table, side)
  claim is_order(order.reversed(), table, 1 - side)
}

// A key that's no further off than one in the near run is in that run too.
proof fn run_has_the_nearest(view: View, index: Int, key: Key) {
  spec at = position_of(view.near.keys, view.near.filled, key.home, view.near.keys.size)

  require view.is_linked(), view.is_ordered(), view.near.filled.has(index), lists(view.table(), key)

  claim lists(view.table(), view.near.keys[index])
  claim if distance(key, view.side()) < distance(view.near.keys[index], view.side()) {
    index < at and view.near.filled.has(at) and view.near.keys[at] == key
  }
}

proof fn run_comes_first(view: View, order: [Key], turn: Int) {
  spec size = view.near.filled.end

  require view.is_linked(), view.is_ordered(), view.near.filled == Filled { end: size }
  require is_order(order, view.table(), view.side()), 0 <= turn < size <= order.size
  decreases turn

  claim every earlier in 0..=turn { order[earlier] == view.near.keys[size - 1 - earlier] }

  if turn > 0 { run_comes_first(view, order, turn - 1) }
  run_has_the_nearest(view, size - 1 - turn, order[turn])
}

// Whether an order has the near run's keys first, and the far run's last.
spec fn View.encloses(self, order: [Key]) -> Bool {
  (near_size, far_size) = (@near.filled.end, @far.filled.end)
  0 <= near_size <= @near.keys.size
    and 0 <= far_size <= @far.keys.size
    and near_size + far_size <= order.size
    and (every index in 0..near_size { @near.keys[index] == order[near_size - 1 - index] })
    and every index in 0..far_size { @far.keys[index] == order[order.size - far_size + index] }
}

proof fn order_has_three_parts(tree: Tree, heap: Layout, side: Side, order: [Key]) {
  spec view = tree.view(heap, side)
  spec start = tree.runs[side].size

  require tree.is_ordered(heap), is_order(order, tree.table(heap), side), order.size == tree.count()

  claim view.is_linked() and view.is_ordered() and view.encloses(order)
  claim is_order(order[start..start + tree.heap_size], view.heap_table(), side)

  views_agree(tree, heap, low, side)
  views_agree(tree, heap, low, 1 - side)
  order_can_be_reversed(order, tree.table(heap), side)
  if start > 0 { run_comes_first(view, order, start - 1) }
  if tree.runs[1 - side].size > 0 {
    run_comes_first(tree.view(heap, 1 - side), order.reversed(), tree.runs[1 - side].size - 1)
  }

  heap_comes_between(view, order)
}

proof fn heap_comes_between(view: View, order: [Key]) {
  spec (start, end) = (view.near.filled.end, order.size - view.far.filled.end)

  require view.is_linked(), is_order(order, view.table(), view.side()), view.encloses(order)
  require view.near.filled == Filled { end: start },
    view.far.filled == Filled { end: view.far.filled.end }

  claim is_order(order[start..end], view.heap_table(), view.side())

  prove every turn in 0..order.size {
    lists(view.heap_table(), order[turn]) == (start <= turn < end)
  } by {
    turn_decides_the_part(view, order, turn)
  }
}

proof fn turn_decides_the_part(view: View, order: [Key], turn: Int) {
  spec (start, end) = (view.near.filled.end, order.size - view.far.filled.end)

  require view.is_linked(), is_order(order, view.table(), view.side()), view.encloses(order)
  require view.near.filled == Filled { end: start },
    view.far.filled == Filled { end: view.far.filled.end }
  require 0 <= turn < order.size

  claim lists(view.heap_table(), order[turn]) == (start <= turn < end)

  turns_are_in_order(order, view.table(), view.side(), turn, turn)
}

// Whether the first `count` places show the first keys of an order.
spec fn show_keys<T>(places: [Upcoming<T>], order: [Key], count: Int) -> Bool {
  count <= min(places.size, order.size) and every turn in 0..count {
    places[turn].handle == order[turn].handle<T>() and places[turn].priority == order[turn].priority
  }
}
