// Tests that an old handle stays dead when a queue changes its array, or its slots are used again.
import twoends { Handle, Queue, Slot }
import ./helpers { Jobs, contents, queue_of }

test "a handle doesn't come back to life in a new queue on the same slots" {
  var first = Queue<Int>.new(twoends.empty_slots(2))
  handle = try first.add(1, 0).handle()
  var slots = first.into_slots()
  _ = slots.remove(each(0, 1))
  var second = Queue<Int>.new(slots)
  expect second.is_empty() and second.add(1, 0) is :added(_)
  expect not second.has(handle)
}

test "a handle doesn't come back to life in a new queue on drained slots" {
  var jobs = Queue<Text>.new(twoends.empty_slots(2))
  _ = jobs.add(1, "backup")
  _ = jobs.add(2, "cleanup")
  _ = jobs.pop_best()
  report = try jobs.add(3, "report").handle()
  if each(false, true) { _ = jobs.remove(report) }
  jobs = Queue.new(jobs.drain())
  for _ in 0..4 {
    payroll = try jobs.add(1, "payroll").handle()
    expect jobs.remove(report) is none
    expect jobs.remove(payroll)?.value == "payroll"
  }
}

test "old handles find nothing in a new queue on an emptied array that's been resized" {
  var jobs = queue_of(2, [5])
  handle = try jobs.best()?.handle
  var slots = jobs.into_slots()
  item = try slots[0].take_item()
  capacity = each(1, 4)
  slots.append(twoends.empty_slots(2))
  slots.truncate(capacity)
  jobs = Queue.new(slots)
  expect jobs.add(item.priority, item.value) is :added(_)
  expect jobs.capacity() == capacity and jobs.best()?.priority == 5 and not jobs.has(handle)
}

test "a handle from before a move finds nothing in a new queue on the old array" {
  var jobs = Jobs(2, [(1, "a"), (2, "b")])
  _ = jobs.queue.pop_best()
  :moved(slots) = jobs.queue.move_to(twoends.empty_slots(4)) else panic("the move was refused")
  var later = Jobs { queue: Queue.new(slots[each(0, 1)..]), handles: jobs.handles }
  for name in ["x", "y"] { _ = later.add(1, name) }
  expect later.found("a") is none and later.found("b") is none
}

test "an old handle finds nothing after a queue shrinks to no slots and grows again" {
  var jobs = Jobs(4, [(1, "backup")])
  expect jobs.popped() == "1:backup"
  expect jobs.shrink_to(0) == "" and jobs.add(1, "x") == "refused"
  expect jobs.grow_to(4) == 0 and jobs.add(5, "payroll") == "added"
  backup = jobs.handles["backup"]
  expect jobs.queue.get(backup) is none and jobs.queue.reprioritize(backup, 1) is none
  expect jobs.queue.remove(backup) is none
  expect jobs.popped() == "5:payroll"
}

test "old handles stay dead however often a queue shrinks to no slots" {
  var jobs = Jobs(4, [])
  for round in 0..3 {
    for number in 0..4 { expect jobs.add(number, "{round}.{number}") == "added" }
    _ = jobs.popped()
    expect jobs.shrink_to(0) == "" and jobs.grow_to(4) == 0
  }

  earlier = jobs.handles.values()
  for name in ["a", "b", "c", "d"] { expect jobs.add(1, name) == "added" }
  expect earlier.size == 12 and earlier.all(handle => not jobs.queue.has(handle))
  for name in ["a", "b", "c", "d"] { expect jobs.found(name) == "1:{name}" }
}

// The array of a queue that has admitted x and y, and their handles.
fn used_array(source: Str) -> (List<Slot<Text>>, List<Handle<Text>>) {
  var jobs = Jobs(2, [(1, "x"), (2, "y")])
  slots = match source {
    "into_slots" => jobs.queue.into_slots()
    "drain" => copy jobs.queue.drain()
    else => match jobs.queue.move_to(twoends.empty_slots(2)) {
      :moved(old_slots) => old_slots
      :refused(_) => panic("the move was refused")
    }
  }

  (slots, jobs.handles.values())
}

test "a move is refused if a handle from the array's earlier queue could find an item" {
  (used, earlier) = used_array(each("into_slots", "drain", "move_to"))
  var jobs = Jobs(2, [(5, "a")])
  expect jobs.handles["a"] == earlier[0]

  // One used slot is enough, wherever it is.
  var offered = twoends.empty_slots<Text>(3)
  offered.insert(each(0..=3), used[each(0, 1)])
  expect jobs.queue.move_to(offered) is :refused(slots) and contents(slots) == contents(offered)
  expect jobs.queue.capacity() == 2 and jobs.walked() == "5:a"
}

test "an empty queue can move onto a used array, whose earlier handles stay dead" {
  (used, earlier) = used_array(each("into_slots", "drain", "move_to"))
  var jobs = Jobs(1, [])
  expect jobs.queue.move_to(used) is :moved(_) and jobs.queue.is_empty()
  expect jobs.add(5, "a") == "added" and jobs.add(5, "b") == "added"
  expect earlier.all(handle => not jobs.queue.has(handle))
}

test "a used array is accepted as soon as every queued item is too late to clash" {
  (used, earlier) = used_array(each("into_slots", "drain", "move_to"))
  var jobs = Jobs(2, [(1, "a"), (2, "b")])
  _ = jobs.queue.pop_best()
  _ = jobs.add(3, "c")
  expect jobs.queue.move_to(used) is :refused(_)
  expect jobs.queue.pop_best()?.value == "b"
  expect jobs.queue.move_to(used) is :moved(_) and jobs.walked() == "3:c"
  expect jobs.add(3, "d") == "added" and earlier.all(handle => not jobs.queue.has(handle))
  expect jobs.popped() == "3:c 3:d"
}

test "a shrink accepts a used array that a move refuses, and both queues' handles stay dead" {
  var first = Jobs(3, [(1, "x"), (2, "y"), (3, "z")]), jobs = Jobs(2, [(5, "a"), (4, "b")])
  earlier = first.handles.values() + jobs.handles.values()
  :refused(used) = jobs.queue.move_to(first.queue.into_slots()) else panic("the move was accepted")
  expect contents(used) == "1:x 2:y 3:z"
  expect contents(jobs.queue.shrink_to(used)) == "- -" and jobs.queue.capacity() == 3
  expect jobs.add(4, "c") == "added"
  expect earlier.size == 5 and earlier.all(handle => not jobs.queue.has(handle))
  expect jobs.popped() == "4:b 4:c 5:a"
}

test "a used array is refused once its items are taken, and accepted once its slots are replaced" {
  var first = Jobs(3, [(1, "x"), (2, "y"), (3, "z")]), jobs = Jobs(2, [(5, "a"), (4, "b")])
  var slots = first.queue.into_slots()
  for edit slot in slots { expect slot.take_item() is not none }
  :refused(returned) = jobs.queue.move_to(slots) else panic("the move was accepted")
  slots = returned
  for edit slot in slots { slot = Slot.empty() }
  expect jobs.queue.move_to(slots) is :moved(_) and jobs.queue.capacity() == 3
  expect jobs.found("a") == "5:a" and jobs.found("b") == "4:b"

  // That has given up the guard, as README.md warns.
  expect jobs.queue.get(first.handles["x"])?.value == "a"
}
