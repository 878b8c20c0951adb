// Examples of the everyday calls. tests/ has the other calls, and a part's own .tests file has the
// tests of its insides.
import ./tests/helpers { Ticket, queue_of }

test "an empty queue has no ends" {
  var queue = queue_of(each(0, 3), [])
  expect queue.best() is none and queue.worst() is none
  expect queue.pop_best() is none and queue.pop_worst() is none and queue.is_empty()
}

test "a single item is both the best and the worst" {
  var queue = queue_of(1, [7])
  item = if each(true, false) { queue.pop_best() } else { queue.pop_worst() }
  expect item == Item { priority: 7, value: 0 } and queue.is_empty()
}

test "among equals, the first to arrive is the best and the last is the worst" {
  var queue = queue_of(5, [4, 4, 4, 4, 4])
  expect queue.pop_best()?.value == 0 and queue.pop_worst()?.value == 4
  expect queue.pop_best()?.value == 1 and queue.pop_worst()?.value == 3
}

test "any Int can be a priority" {
  var queue = queue_of(4, [0, Int.max_value(), Int.min_value(), -1])
  expect queue.pop_best()?.priority == Int.min_value()
  expect queue.pop_worst()?.priority == Int.max_value()
}

test "a value needn't be one that can be copied" {
  var queue = Queue<Ticket>.new(empty_slots(2))
  _ = queue.add(2, Ticket { number: 20 })
  _ = queue.add(1, Ticket { number: 10 })
  expect queue.worst()?.value.number == 20
  expect queue.pop_best()?.value.number == 10
}

test "a reprioritized item keeps its handle and its arrival" {
  var queue = queue_of(3, [1, 9, 1])
  handle = try queue.worst()?.handle
  expect queue.reprioritize(handle, 1) == 9
  expect queue.pop_best()?.value == 0 and queue.best()?.handle == handle
}

test "a handle from a larger queue doesn't reach outside this one's array" {
  handle = try queue_of(3, [1, 2, 3]).worst()?.handle
  expect not queue_of(1, [1]).has(handle)
}

test "a full queue evicts the latest of its worst items for a better one" {
  var queue = queue_of(3, [8, 1, 8])
  evicted = try queue.worst()?.handle
  expect queue.add(7, 3) is :replaced(_, Item { priority: 8, value: 2 })
  expect queue.size == 3 and queue.worst()?.value == 0 and not queue.has(evicted)
}

test "a full queue refuses a newcomer that ties with its worst item, or is worse" {
  var queue = queue_of(2, [1, 8])
  priority = each(8, 9)
  expect queue.add(priority, 2) == :refused(Item { priority, value: 2 })
  expect queue.worst()?.value == 1
}

test "a queue with no slots refuses everything" {
  var queue = queue_of(0, [])
  expect queue.add(Int.min_value(), 0) is :refused(_)
}

test "a batch that overflows the queue reports on each item, in order" {
  var queue = Queue<Text>.new(empty_slots(2)), reports = List<Text>()
  batch: List<Item<Text>> = [(5, "a"), (9, "b"), (9, "c"), (1, "d")].map(((priority, name)) => {
    Item<Text> { priority, value: name }
  })

  queue.load(batch, (index, take admission) => reports.push(match admission {
    :added(_) => "{index} added"
    :replaced(_, item) => "{index} evicted {item.value}"
    :refused(item) => "{index} refused {item.value}"
  }))

  expect reports == ["0 added", "1 added", "2 refused c", "3 evicted b"]
}

test "a batch can be made as it's loaded, of values that can't be copied" {
  var queue = Queue<Ticket>.new(empty_slots(50))
  queue.load_by(
    99,
    number => Item { priority: -number, value: Ticket { number } },
    (_, take _) => {},
  )
  expect queue.best()?.value.number == 98 and queue.worst()?.value.number == 49
}
