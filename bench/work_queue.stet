// Times a busy work queue, at three capacities and with three kinds of priority. Each run is filled
// by one batch, takes ten million mixed calls with a further batch after each million, and is then
// drained.
//
// The times go to standard error. A checksum of each run's answers goes to standard output, so that
// two builds can be compared.
import io
import random
import twoends { Admission, Handle, Item, Queue }

const rounds = 10
const calls_per_round = 1_000_000

// Removals and changes of priority go through the handles of this many of the latest jobs.
const recent_jobs = 1024

type Priorities = levels | deadlines | random

// The caller's side of the load. Its clock ticks once for each job, and is that job's value.
type Caller {
  priorities: Priorities,
  max_delay: Int,
  rng: random.Rng = random.new(1),
  clock: Int = 0,
  recent: [Handle<Int>?; recent_jobs] = [none; recent_jobs],
  admitted: Int = 0,
  checksum: Int = 0,
}

fn Caller.next_priority(edit self) -> Int {
  match @priorities {
    :levels => @rng.below(8)
    :deadlines => @clock + @rng.below(@max_delay)
    :random => @rng.below(1_000_000_000)
  }
}

fn Caller.next_job(edit self) -> Item<Int> {
  @clock += 1
  Item { priority: @next_priority(), value: @clock }
}

fn Caller.note(edit self, number: Int) { @checksum = @checksum *% 31 +% number }

fn Caller.note_job(edit self, job: Item<Int>?) {
  @note(if job is some(Item { priority, value }) { priority ^ value } else { -1 })
}

fn Caller.remember(edit self, handle: Handle<Int>) {
  @recent[@admitted % recent_jobs] = handle
  @admitted += 1
}

fn Caller.note_admission(edit self, admission: Admission<Int>) {
  match admission {
    :added(handle) => @remember(handle)
    :replaced(handle, evicted) => {
      @remember(handle)
      @note_job(evicted)
    }
    :refused(job) => @note_job(job)
  }
}

fn Caller.load_batch(edit self, edit queue: Queue<Int>, count: Size) {
  batch = List.filled_by(count, _ => @next_job())
  queue.load(batch, (_, take admission) => @note_admission(admission))
}

fn Caller.make_call(edit self, edit queue: Queue<Int>) {
  match @rng.below(100) {
    0..=49 => {
      job = @next_job()
      @note_admission(queue.add(job.priority, job.value))
    }
    50..=79 => @note_job(queue.pop_best())
    80..=82 => @note_job(queue.pop_worst())
    83..=89 => if @recent[@rng.below(recent_jobs)] is some(handle) {
      @note_job(queue.remove(handle))
    }
    else => if @recent[@rng.below(recent_jobs)] is some(handle) {
      @note(queue.reprioritize(handle, @next_priority()) else -1)
    }
  }
}

fn timed(work: fn()) -> Duration {
  start = Clock.monotonic()
  work()
  Clock.monotonic() - start
}

fn run(capacity: Size, priorities: Priorities) -> Duration {
  var caller = Caller { priorities, max_delay: capacity }
  var queue = Queue<Int>.new(twoends.empty_slots(capacity))
  fill = timed(() => caller.load_batch(edit queue, capacity))

  var calls = 0s, batches = 0s
  for _ in 0..rounds {
    calls += timed(() => for _ in 0..calls_per_round { caller.make_call(edit queue) })
    batches += timed(() => caller.load_batch(edit queue, capacity / 10))
  }

  drain = timed(() => for job in queue.drain() { caller.note(job.priority ^ job.value()) })

  name = "{capacity.with_commas().pad_start(9)} {priorities.name.pad_end(9)}"
  total = fill + calls + batches + drain
  Console.print("{name} {caller.checksum}")
  io.print_error("{name}{columns([fill, calls, batches, drain, total].map(time => "{time.ms()}"))}")
  total
}

fn columns(cells: [Text]) -> Text { cells.map(cell => cell.pad_start(8)).join("") }

fn main() {
  io.print_error("milliseconds       {columns(["fill", "calls", "batches", "drain", "total"])}")
  var total = 0s
  for capacity in [1000, 65_536, 1_000_000] {
    for priorities in Priorities.all { total += run(capacity, priorities) }
  }

  io.print_error("all nine runs: {total.ms()} ms")
}
