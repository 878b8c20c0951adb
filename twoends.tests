import ./tests/helpers { Ticket }

fn queue_of(capacity: Size, priorities: [Int]) -> Queue<Int> {
  var queue = Queue<Int>.new(empty_slots(capacity))
  for number, priority in priorities { _ = queue.add(priority, number) }
  queue
}

test "an empty queue has no ends" {
  var queue = queue_of(each(0, 3), [])
  expect queue.best() is none and queue.worst() is none
  expect queue.pop_best() is none and queue.pop_worst() is none and queue.is_empty()
}

test "a single item is both the best and the worst" {
  var queue = queue_of(1, [7])
  item = if each(true, false) { queue.pop_best() } else { queue.pop_worst() }
  expect item == Item { priority: 7, value: 0 } and queue.is_empty()
}

test "among equals, the first to arrive is the best and the last is the worst" {
  var queue = queue_of(5, [4, 4, 4, 4, 4])
  expect queue.pop_best()?.value == 0 and queue.pop_worst()?.value == 4
  expect queue.pop_best()?.value == 1 and queue.pop_worst()?.value == 3
}

test "any Int can be a priority" {
  var queue = queue_of(4, [0, Int.max_value(), Int.min_value(), -1])
  expect queue.pop_best()?.priority == Int.min_value()
  expect queue.pop_worst()?.priority == Int.max_value()
}

test "a value needn't be one that can be copied" {
  var queue = Queue<Ticket>.new(empty_slots(2))
  _ = queue.add(2, Ticket { number: 20 })
  _ = queue.add(1, Ticket { number: 10 })
  expect queue.worst()?.value.number == 20
  expect queue.pop_best()?.value.number == 10
}

test "a removed item's handle doesn't touch the item that takes its slot" {
  var queue = Queue<Text>.new(empty_slots(1))
  gone = try queue.add(5, "gone").handle()
  expect queue.remove(gone) == Item<Text> { priority: 5, value: "gone" }
  kept = try queue.add(5, "kept").handle()
  expect kept.home == gone.home
  expect not queue.has(gone) and queue.get(gone) is none
  expect queue.reprioritize(gone, 1) is none and queue.remove(gone) is none
  expect queue.get(kept)?.priority == 5
}

test "a reprioritized item keeps its handle and its arrival" {
  var queue = queue_of(3, [1, 9, 1])
  handle = try queue.worst()?.handle
  expect queue.reprioritize(handle, 1) == 9
  expect queue.pop_best()?.value == 0 and queue.best()?.handle == handle
}

test "a handle from a larger queue doesn't reach outside this one's array" {
  handle = try queue_of(3, [1, 2, 3]).worst()?.handle
  expect not queue_of(1, [1]).has(handle)
}

test "a full queue evicts the latest of its worst items for a better one" {
  var queue = queue_of(3, [8, 1, 8])
  evicted = try queue.worst()?.handle
  expect queue.add(7, 3) is :replaced(_, Item { priority: 8, value: 2 })
  expect queue.size == 3 and queue.worst()?.value == 0 and not queue.has(evicted)
}

test "a full queue refuses a newcomer that ties with its worst item, or is worse" {
  var queue = queue_of(2, [1, 8])
  priority = each(8, 9)
  expect queue.add(priority, 2) == :refused(Item { priority, value: 2 })
  expect queue.worst()?.value == 1
}

test "a queue with no slots refuses everything" {
  var queue = queue_of(0, [])
  expect queue.add(Int.min_value(), 0) is :refused(_)
}

test "a batch that overflows the queue reports on each item, in order" {
  var queue = Queue<Text>.new(empty_slots(2)), reports = List<Text>()
  batch: List<Item<Text>> = [(5, "a"), (9, "b"), (9, "c"), (1, "d")].map(((priority, name)) => {
    Item<Text> { priority, value: name }
  })

  queue.load(batch, (index, take admission) => reports.push(match admission {
    :added(_) => "{index} added"
    :replaced(_, item) => "{index} evicted {item.value}"
    :refused(item) => "{index} refused {item.value}"
  }))

  expect reports == ["0 added", "1 added", "2 refused c", "3 evicted b"]
}

test "a batch can be made as it's loaded, of values that can't be copied" {
  var queue = Queue<Ticket>.new(empty_slots(50))
  queue.load_by(
    99,
    number => Item { priority: -number, value: Ticket { number } },
    (_, take _) => {},
  )
  expect queue.best()?.value.number == 98 and queue.worst()?.value.number == 49
}

// A rebuild empties the root and then refills it. Single adds would pile these keys in one run.
test "a large batch is put in order by a rebuild" {
  var queue = queue_of(2000, List.filled(each(0, 1000), 0))
  step = each(1, -1)
  queue.load_by(999, number => Item { priority: step * number, value: number }, (_, take _) => {})
  expect queue.tree.runs.all(run => run.size == refill_size)
}

test "draining sorts the queue's own array, and leaves the queue ready for more" {
  var queue = queue_of(6, [0, 3, 1, 3, 2, 1])
  _ = queue.pop_best()
  handle = try queue.best()?.handle
  expect queue.drain().map(slot => (slot.priority, slot.value()))
    == [(1, 2), (1, 5), (2, 4), (3, 1), (3, 3)]
  expect queue.slots[..5].map(slot => slot.value()) == [2, 5, 4, 1, 3]
  expect queue.is_empty() and queue.drain().is_empty()
  for number in 0..6 { expect queue.add(1, number) is :added(_) }
  expect not queue.has(handle)
}

test "a drained item can be taken from its slot, once" {
  var queue = Queue<Ticket>.new(empty_slots(1))
  _ = queue.add(1, Ticket { number: 10 })
  edit slot = queue.drain()[0]
  expect slot.take_item()?.value.number == 10
  expect slot.is_empty() and slot.take_item() is none
}

test "the array comes back with the queued items in order, and nothing from an earlier drain" {
  var queue = queue_of(4, [1, 2, 3, 4])
  _ = queue.drain()
  for number, priority in [9, 7] { _ = queue.add(priority, number) }
  expect queue.into_slots().map(slot => slot.content) == [some(1), some(0), none, none]
}

fn run_all(edit jobs: Queue<Text>) -> List<Text> {
  jobs.into_slots().filter(slot => not slot.is_empty()).map(slot => slot.value())
}

test "a function that's lent a queue and takes its array back runs each job once" {
  var jobs = Queue<Text>.new(empty_slots(4))
  _ = jobs.add(2, "invoice")
  _ = jobs.add(1, "payroll")
  expect run_all(edit jobs) == ["payroll", "invoice"]
  expect run_all(edit jobs) == []
  expect jobs.size == 0
}

test "a handle doesn't come back to life in a new queue on the same slots" {
  var first = Queue<Int>.new(empty_slots(2))
  handle = try first.add(1, 0).handle()
  var slots = first.into_slots()
  _ = slots.remove(each(0, 1))
  var second = Queue<Int>.new(slots)
  expect second.is_empty() and second.add(1, 0) is :added(_)
  expect not second.has(handle)
}

test "a handle doesn't come back to life in a new queue on drained slots" {
  var jobs = Queue<Text>.new(empty_slots(2))
  _ = jobs.add(1, "backup")
  _ = jobs.add(2, "cleanup")
  _ = jobs.pop_best()
  report = try jobs.add(3, "report").handle()
  if each(false, true) { _ = jobs.remove(report) }
  jobs = Queue.new(jobs.drain())
  for _ in 0..4 {
    payroll = try jobs.add(1, "payroll").handle()
    expect jobs.remove(report) is none
    expect jobs.remove(payroll)?.value == "payroll"
  }
}

test "old handles find nothing in a new queue on an emptied array that's been resized" {
  var jobs = queue_of(2, [5])
  handle = try jobs.best()?.handle
  var slots = jobs.into_slots()
  item = try slots[0].take_item()
  capacity = each(1, 4)
  slots.append(empty_slots(2))
  slots.truncate(capacity)
  jobs = Queue.new(slots)
  expect jobs.add(item.priority, item.value) is :added(_)
  expect jobs.capacity() == capacity and jobs.best()?.priority == 5 and not jobs.has(handle)
}

test "after a rollback to a copy, handles from before the copy find their own item or nothing" {
  var jobs = Queue<Text>.new(empty_slots(2))
  gone = try jobs.add(1, "gone").handle()
  backup = try jobs.add(2, "backup").handle()
  _ = jobs.pop_best()
  saved = copy jobs
  expect jobs.remove(backup)?.value == "backup"
  jobs = saved
  expect jobs.add(5, "payroll") is :added(_)
  expect jobs.remove(gone) is none and jobs.remove(backup)?.value == "backup"
  expect jobs.pop_best()?.value == "payroll"
}

test "a new queue drops the values that its slots held" {
  queue = Queue<Int>.new(queue_of(2, [1, 2]).into_slots())
  expect queue.is_empty() and queue.slots.all(slot => slot.is_empty())
}

test "a move drops the values that the new slots held, and those that a drain left" {
  var queue = queue_of(3, [1, 2, 3])
  _ = queue.drain()
  _ = queue.add(4, 40)
  var slots = empty_slots<Int>(4)
  for edit slot in slots { slot.content = 99 }
  expect queue.move_to(slots) is :moved(old_slots) and old_slots.all(slot => slot.is_empty())
  expect queue.slots.map(slot => slot.content) == [some(40), none, none, none]
}

// Scattered keys send the holes down separate paths. Sorted ones send them down the same one.
test "a large heap gives up its keys in order, several at a time" {
  set_time_limit(120s)
  (side, step) = (each(low, high), each(0, 1, -1, 7919))
  count = 4 * top_size + 2000
  var slots = empty_slots<Int>(count), ranks = List<(Int, Int)>()
  for number in 0..count {
    key = Key { priority: number * step % count, arrival: number, home: u32(number) }
    put_key(edit slots, number, key)
    ranks.push((key.priority, number))
  }

  rebuild(edit slots, 0, count)
  ranks.sort()
  if side == high { ranks.reverse() }
  var keys = [slots[0].key(); refill_size]
  for done in 0..3200 by refill_size {
    pop_keys(edit slots, count - done, side, edit keys)
    expect keys.reversed().map(key => (key.priority, key.arrival))
      == ranks[done..done + refill_size]
  }
}

// A heap of scattered keys with some ties, and their ranks in order. It's built in two batches.
fn heap_of(size: Size, first_batch: Size) -> (List<Slot<Int>>, List<(Int, Int)>) {
  var slots = empty_slots<Int>(size), ranks = List<(Int, Int)>()
  for (start, end) in [(0, first_batch), (first_batch, size)] {
    for number in start..end {
      key = Key { priority: (number * 37 + size) % 29, arrival: number, home: u32(number) }
      put_key(edit slots, number, key)
      ranks.push((key.priority, number))
    }

    if start < end { rebuild(edit slots, start, end) }
  }

  (slots, ranks.sorted())
}

// Empties a heap from both ends in turn, and looks up each key before it goes.
fn expect_heap_holds(take slots: List<Slot<Int>>, take ranks: List<(Int, Int)>) {
  while not ranks.is_empty() {
    (size, side) = (ranks.size, ranks.size % 2)
    (priority, arrival) = ranks.remove(if side == low { 0 } else { size - 1 })
    expect find_key(slots, size, u32(arrival)) is some(at) and slots[at].arrival == arrival
    expect pop_key(edit slots, size, side) == Key { priority, arrival, home: u32(arrival) }
    expect find_key(slots, size - 1, u32(arrival)) is none
  }
}

// A small queue keeps all its keys in the root, so these two use the heap directly. Their sizes
// give the last family each length, on each of three levels.
test "a batch of any size can join a heap of any size" {
  size = each(1..=50)
  for first_batch in 0..size {
    (slots, ranks) = heap_of(size, first_batch)
    expect_heap_holds(slots, ranks)
  }
}

test "any key of a small heap can be removed, or moved to either end or between" {
  size = each(1..=50)
  (built, built_ranks) = heap_of(size, 0)
  for position in 0..size {
    key = built[position].key()
    others = built_ranks.filter(((_, arrival)) => arrival != key.arrival)
    var shorter = copy built
    remove_key(edit shorter, size, position)
    expect_heap_holds(shorter, others)
    for priority in [-1, 7, 14, 21, 29] {
      var changed = copy built
      replace_key(edit changed, size, position, Key { ..key, priority })
      expect_heap_holds(changed, (others + [(priority, key.arrival)]).sorted())
    }
  }
}

test "any Int can be a priority in the heap too" {
  extremes = [Int.max_value(), 0, Int.min_value(), -1, Int.min_value() + 1, 1, Int.max_value()]
  priorities = extremes.repeat(40)
  var queue = queue_of(priorities.size, priorities)
  ranks = List.filled_by(priorities.size, number => (priorities[number], number)).sorted()
  side = each(low, high)
  for (priority, value) in if side == low { ranks } else { ranks.reversed() } {
    expect queue.pop(side) == Item { priority, value }
  }
}

// Real drains seldom run out of splits, which is when the heapsort takes over.
test "slots are sorted, however few splits the quicksort may make" {
  (splits, step) = (each(0, 2, 20), each(0, 1, -1, 7919))
  for size in [0, 1, 2, 9, 10, 33, 127, 128, 500] {
    var slots = empty_slots<Int>(size)
    for number in 0..size {
      key = Key { priority: number * step % 501, arrival: number, home: u32(number) }
      put_key(edit slots, number, key)
    }

    in_order = slots.map(slot => (slot.priority, slot.arrival)).sorted()
    quicksort(edit slots, splits)
    expect slots.map(slot => (slot.priority, slot.arrival)) == in_order
  }
}
