// Runs a busy work queue, as bench/work_queue.stet does, and compares each answer with that of a
// plain queue that's made of a sorted set.
import random
import sorted { SortedSet }
import twoends { Admission, Handle, Item, Queue }

// Each value is the number of jobs that were offered before it, so it also gives the arrival.
type PlainQueue {
  capacity: Size,
  ranks: SortedSet<(Int, Int)> = SortedSet(),
  priorities: Map<Int, Int> = Map(),
}

fn PlainQueue.insert(edit self, job: Item<Int>) {
  _ = @ranks.add((job.priority, job.value))
  @priorities[job.value] = job.priority
}

fn PlainQueue.remove(edit self, value: Int) -> Item<Int>? {
  priority = try @priorities.swap_remove(value)
  _ = @ranks.remove((priority, value))
  Item { priority, value }
}

fn PlainQueue.pop_best(edit self) -> Item<Int>? { @remove((try @ranks.first()).1) }
fn PlainQueue.pop_worst(edit self) -> Item<Int>? { @remove((try @ranks.last()).1) }

// Returns the job that there's no room for, which may be the new one.
fn PlainQueue.add(edit self, job: Item<Int>) -> Item<Int>? {
  @insert(job)
  if @ranks.size() > @capacity { @pop_worst() } else { none }
}

fn PlainQueue.reprioritize(edit self, value: Int, priority: Int) -> Int? {
  job = try @remove(value)
  @insert(Item { priority, value })
  job.priority
}

type Priorities = levels | deadlines | random | rising | falling

// Makes the jobs, and keeps the plain queue in step. `admitted` has each handle with its value.
type Caller {
  priorities: Priorities,
  plain: PlainQueue,
  rng: random.Rng = random.new(1),
  clock: Int = 0,
  admitted: List<(Handle<Int>, Int)> = [],
}

fn Caller.check(self, is_true: Bool, call: Str) {
  if not is_true {
    panic("{call} is wrong, with {@plain.capacity} slots and {@priorities}")
  }
}

fn Caller.next_priority(edit self) -> Int {
  match @priorities {
    :levels => @rng.below(8)
    :deadlines => @clock + @rng.below(@plain.capacity)
    :random => @rng.below(1_000_000_000)
    :rising => @clock
    :falling => -@clock
  }
}

fn Caller.next_job(edit self) -> Item<Int> {
  @clock += 1
  Item { priority: @next_priority(), value: @clock }
}

fn Caller.check_admission(edit self, job: Item<Int>, admission: Admission<Int>) {
  left_out = @plain.add(job)
  is_right = match admission {
    :added(_) => left_out is none
    :replaced(_, evicted) => left_out == evicted and evicted != job
    :refused(refused) => left_out == job and refused == job
  }

  @check(is_right, "add")
  if admission.handle() is some(handle) { @admitted.push((handle, job.value)) }
}

fn Caller.load_batch(edit self, edit queue: Queue<Int>, count: Size) {
  batch = List.filled_by(count, _ => @next_job())
  queue.load(batch, (index, take admission) => @check_admission(batch[index], admission))
}

fn Caller.pick_recent(edit self) -> (Handle<Int>, Int) {
  @admitted[@admitted.size - 1 - @rng.below(min(@admitted.size, 1024))]
}

fn Caller.make_call(edit self, edit queue: Queue<Int>) {
  match @rng.below(100) {
    0..=49 => {
      job = @next_job()
      @check_admission(job, queue.add(job.priority, job.value))
    }
    50..=79 => @check(queue.pop_best() == @plain.pop_best(), "pop_best")
    80..=82 => @check(queue.pop_worst() == @plain.pop_worst(), "pop_worst")
    83..=89 => {
      (handle, value) = @pick_recent()
      @check(queue.remove(handle) == @plain.remove(value), "remove")
    }
    else => {
      (handle, value) = @pick_recent()
      priority = @next_priority()
      before = queue.reprioritize(handle, priority)
      @check(before == @plain.reprioritize(value, priority), "reprioritize")
    }
  }
}

fn run(capacity: Size, priorities: Priorities) {
  var caller = Caller { priorities, plain: PlainQueue { capacity } }
  var queue = Queue<Int>.new(twoends.empty_slots(capacity))
  caller.load_batch(edit queue, capacity)
  for _ in 0..3 {
    for _ in 0..100_000 { caller.make_call(edit queue) }
    caller.load_batch(edit queue, capacity / 10)
  }

  drained = queue.drain().map(slot => (slot.priority, slot.value()))
  caller.check(drained == caller.plain.ranks.keys(), "drain")
}

fn main() {
  for capacity in [5, 40, 1000, 65_536, 1_000_000] {
    for priorities in Priorities.all { run(capacity, priorities) }
  }
}
