// A home holds only 24 bits of its key's position, so this uses a queue with more slots than that.
import twoends { Handle, Item, Queue }

const capacity = (1 << 24) + 200_000
const sample_step = 997

fn check(is_true: Bool, problem: Str) {
  if not is_true { panic("{problem}") }
}

// Scatters the items, and has those that are 2^24 apart tie.
fn priority_of(number: Int) -> Int { number * 7_368_787 % (1 << 24) }

fn main() {
  var queue = Queue<u32>.new(twoends.empty_slots(capacity)), sample = List<Handle<u32>>()
  queue.load_by(
    capacity,
    number => Item { priority: priority_of(number), value: u32(number) },
    (number, take admission) => if number % sample_step == 0 {
      sample.push(admission.handle() else panic("the queue has room"))
    },
  )

  for index, handle in sample {
    number = index * sample_step
    item = Item { priority: priority_of(number), value: u32(number) }
    check(queue.get(handle)?.value == item.value, "get is wrong")
    if index % 2 == 0 {
      check(queue.remove(handle) == item, "remove is wrong")
      check(not queue.has(handle), "a removed item is still there")
    }
  }

  drained = queue.drain()
  check(drained.size == capacity - sample.size.ceil_div(2), "the drain has the wrong size")
  var last = (-1, 0)
  for slot in drained {
    number = Int(slot.value())
    check(slot.priority == priority_of(number), "a value has the wrong priority")
    check(number % (2 * sample_step) != 0, "a removed item was drained")
    check(last < (slot.priority, number), "the drain isn't sorted")
    last = (slot.priority, number)
  }
}
