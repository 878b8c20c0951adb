fn queue_of(capacity: Size, priorities: [Int]) -> Queue<Int> {
  var queue = Queue<Int>.new(empty_slots(capacity))
  for number, priority in priorities { queue.add(priority, number) }
  queue
}

test "an empty queue has no ends" {
  var queue = queue_of(each(0, 3), [])
  expect queue.pop_best() is none and queue.pop_worst() is none and queue.is_empty()
}

test "a single item is both the best and the worst" {
  var queue = queue_of(1, [7])
  item = if each(true, false) { queue.pop_best() } else { queue.pop_worst() }
  expect item == Item { priority: 7, value: 0 } and queue.is_empty()
}

test "among equals, the first to arrive is the best and the last is the worst" {
  var queue = queue_of(5, [4, 4, 4, 4, 4])
  expect queue.pop_best()?.value == 0 and queue.pop_worst()?.value == 4
  expect queue.pop_best()?.value == 1 and queue.pop_worst()?.value == 3
}

test "any Int can be a priority" {
  var queue = queue_of(4, [0, Int.max_value(), Int.min_value(), -1])
  expect queue.pop_best()?.priority == Int.min_value()
  expect queue.pop_worst()?.priority == Int.max_value()
}

unique type Ticket { number: Int }

test "a value needn't be one that can be copied" {
  var queue = Queue<Ticket>.new(empty_slots(2))
  queue.add(2, Ticket { number: 20 })
  queue.add(1, Ticket { number: 10 })
  expect queue.pop_best()?.value.number == 10
}
