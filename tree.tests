// Tests of how keys are shared between the root and the heap.
import ./tests/helpers { queue_of }

// A rebuild empties the root and then refills it. Single adds would pile these keys in one run.
test "a large batch is put in order by a rebuild" {
  var queue = queue_of(2000, List.filled(each(0, 1000), 0))
  step = each(1, -1)
  queue.load_by(999, number => Item { priority: step * number, value: number }, (_, take _) => {})
  expect queue.tree.runs.all(run => run.size == refill_size)
}

test "any Int can be a priority in the heap too" {
  extremes = [Int.max_value(), 0, Int.min_value(), -1, Int.min_value() + 1, 1, Int.max_value()]
  priorities = extremes.repeat(40)
  var queue = queue_of(priorities.size, priorities)
  ranks = List.filled_by(priorities.size, number => (priorities[number], number)).sorted()
  side = each(low, high)
  for (priority, value) in if side == low { ranks } else { ranks.reversed() } {
    expect queue.pop(side) == Item { priority, value }
  }
}
