// A home holds only 24 bits of its key's position, so this uses a queue with more than 2^24 slots.
// It loads, adds, looks up, removes, reprioritizes and pops items, and then sweeps, walks,
// previews, moves and drains the queue. It doesn't shrink it, or take its array back.
import twoends { Handle, Item, Queue, Upcoming }
import ./helpers { Rank, check, matches }

const capacity = (1 << 24) + 200_000
const sample_step = 997
const evictions = 20_000
const pops = 20_000

// Scatters the items, and has those that are 2^24 apart tie.
fn priority_of(number: Int) -> Int { number * 7_368_787 % (1 << 24) }

// Moves an item to either end, or to somewhere between.
fn new_priority_of(number: Int) -> Int {
  [-number, (1 << 24) + number, priority_of(number + 1)][number % 3]
}

// Fills the queue, and returns the handle of every 997th item.
fn fill(edit queue: Queue<u32>) -> List<Handle<u32>> {
  var sample = List<Handle<u32>>()
  queue.load_by(
    capacity,
    number => Item { priority: priority_of(number), value: u32(number) },
    (number, take admission) => if number % sample_step == 0 {
      sample.push(admission.handle() else panic("the queue has room"))
    },
  )

  sample
}

// Sweeps out some items that aren't in the sample, and moves the others' keys by turning the order
// round and back. Returns the ranks that are left.
fn sweep(edit queue: Queue<u32>, ranks: [Rank]) -> List<Rank> {
  first = queue.sweep(
    entry => if entry.value % sample_step == 1 { :remove } else { :reprioritize(-entry.priority) },
    (_, take item) => check(item.value % sample_step == 1, "the wrong item was swept out"),
  )

  _ = queue.sweep(entry => :reprioritize(-entry.priority), (_, take _) => {})
  kept = ranks.filter(rank => rank.1 % sample_step != 1)
  check(first.removed == ranks.size - kept.size, "the sweep's count is wrong")
  check(queue.walk().count() == kept.size, "the walk has the wrong size")
  var next = List.filled(pops, Upcoming<u32>.empty())
  check(queue.preview(:best, edit next) == pops, "the preview is short")
  for index, place in next {
    check(queue.get(place.handle)?.value == u32(kept[index].1), "the preview is wrong")
  }

  kept
}

fn main() {
  var queue = Queue<u32>.new(twoends.empty_slots(capacity))
  var ranks = List.filled_by(capacity, number => (priority_of(number), number))
  var offered = capacity
  sample = fill(edit queue)

  // A newcomer takes the place of each item that's removed, so the queue stays full.
  for index, handle in sample {
    number = index * sample_step
    check(queue.get(handle)?.value == u32(number), "get is wrong")
    if index % 2 == 0 {
      check(matches(queue.remove(handle), ranks[number]), "remove is wrong")
      check(queue.add(priority_of(offered), u32(offered)) is :added(_), "there should be room")
      check(not queue.has(handle), "a removed item is still there")
      ranks[number] = (priority_of(offered), offered)
      offered += 1
    } else {
      check(
        queue.reprioritize(handle, new_priority_of(number)) == priority_of(number),
        "reprioritize is wrong",
      )
      ranks[number] = (new_priority_of(number), number)
    }
  }

  ranks.sort()
  check(queue.add(ranks[capacity - 1].0, 0) is :refused(_), "a tie with the worst was admitted")

  // These newcomers are all in the better half, so none of them is evicted in its turn.
  for index in reverse capacity - evictions..capacity {
    priority = priority_of(offered) / 2
    admission = queue.add(priority, u32(offered))
    check(
      admission is :replaced(_, evicted) and matches(evicted, ranks[index]),
      "the wrong item was evicted",
    )
    ranks[index] = (priority, offered)
    offered += 1
  }

  ranks.sort()
  for index in 0..pops {
    check(matches(queue.pop_best(), ranks[index]), "pop_best is wrong")
    check(matches(queue.pop_worst(), ranks[capacity - 1 - index]), "pop_worst is wrong")
  }

  kept = sweep(edit queue, ranks[pops..capacity - pops])
  check(queue.move_to(twoends.empty_slots(capacity + 1)) is :moved(_), "the move was refused")
  priorities = Map.of(kept.filter(rank => rank.1 % sample_step == 0), rank => (rank.1, rank.0))
  for index, handle in sample {
    check(
      queue.get(handle)?.priority == priorities.get(index * sample_step),
      "a handle has lost track of its item",
    )
  }

  drained = queue.drain()
  check(drained.size == kept.size, "the drain has the wrong size")
  for index, slot in drained {
    check((slot.priority, Int(slot.value())) == kept[index], "drain is wrong")
  }
}
