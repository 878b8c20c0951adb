// Loads a queue of a million items past its capacity, then removes, reprioritizes, pops and drains
// them, and compares each answer with a plain sorted list.
import random
import twoends { Handle, Item, Queue }
import ./helpers { Rank, check, matches }

const capacity = 1_000_000
const offered = 1_500_000

fn run(priority_of: fn(Int) -> Int) {
  var queue = Queue<u32>.new(twoends.empty_slots(capacity)), handles = List<Handle<u32>?>()

  // The second batch joins a large heap, and then overflows it.
  for (start, end) in [(0, capacity / 2), (capacity / 2, offered)] {
    queue.load_by(
      end - start,
      i => Item { priority: priority_of(start + i), value: u32(start + i) },
      (_, take admission) => { handles.push(admission.handle()) },
    )
  }

  var ranks = List.filled_by(offered, number => (priority_of(number), number))
  ranks.sort()

  var kept = List<Rank>()
  for index, (priority, number) in ranks {
    if index >= capacity {
      check(not (handles[number] is some(handle) and queue.has(handle)), "a worse item was kept")
      continue
    }

    handle = handles[number] else panic("a better item was refused")
    match number % 5 {
      0 => check(matches(queue.remove(handle), (priority, number)), "remove is wrong")
      1 => {
        check(queue.reprioritize(handle, number % 1000) == priority, "reprioritize is wrong")
        kept.push((number % 1000, number))
      }
      else => kept.push((priority, number))
    }
  }

  kept.sort()
  quarter = kept.size / 4
  for index in 0..quarter {
    check(matches(queue.pop_best(), kept[index]), "pop_best is wrong")
    check(matches(queue.pop_worst(), kept[kept.size - 1 - index]), "pop_worst is wrong")
  }

  drained = queue.drain().map(slot => (slot.priority, Int(slot.value())))
  check(drained == kept[quarter..kept.size - quarter], "drain is wrong")
}

fn main() {
  var rng = random.new(1)
  scattered = List.filled_by(offered, _ => rng.below(100_000))
  run(number => scattered[number])
  run(number => number)
  run(number => -number)
  run(_ => 7)
}
