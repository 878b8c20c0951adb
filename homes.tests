// Tests that look at which slots of the queue's own array hold values.
import ./tests/helpers { queue_of }

test "a removed item's handle doesn't touch the item that takes its slot" {
  var queue = Queue<Text>.new(empty_slots(1))
  gone = try queue.add(5, "gone").handle()
  expect queue.remove(gone) == Item<Text> { priority: 5, value: "gone" }
  kept = try queue.add(5, "kept").handle()
  expect kept.home == gone.home
  expect not queue.has(gone) and queue.get(gone) is none
  expect queue.reprioritize(gone, 1) is none and queue.remove(gone) is none
  expect queue.get(kept)?.priority == 5
}

test "draining sorts the queue's own array, and leaves the queue ready for more" {
  var queue = queue_of(6, [0, 3, 1, 3, 2, 1])
  _ = queue.pop_best()
  handle = try queue.best()?.handle
  expect queue.drain().map(slot => (slot.priority, slot.value()))
    == [(1, 2), (1, 5), (2, 4), (3, 1), (3, 3)]
  expect queue.slots[..5].map(slot => slot.value()) == [2, 5, 4, 1, 3]
  expect queue.is_empty() and queue.drain().is_empty()
  for number in 0..6 { expect queue.add(1, number) is :added(_) }
  expect not queue.has(handle)
}

test "a new queue drops the values that its slots held" {
  queue = Queue<Int>.new(queue_of(2, [1, 2]).into_slots())
  expect queue.is_empty() and queue.slots.all(slot => slot.is_empty())
}

test "a move drops the values that the new slots held, and those that a drain left" {
  var queue = queue_of(3, [1, 2, 3])
  _ = queue.drain()
  _ = queue.add(4, 40)
  var slots = empty_slots<Int>(4)
  for edit slot in slots { slot.content = 99 }
  expect queue.move_to(slots) is :moved(old_slots) and old_slots.all(slot => slot.is_empty())
  expect queue.slots.map(slot => slot.content) == [some(40), none, none, none]
}
