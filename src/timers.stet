// What the backbone has yet to do for its paths, and when. Timers for the same time go off in the
// order that they were set.
//
// Those that are due soon are on a wheel, with a queue for each microsecond. The rest are in a
// heap.

import ./paths { PathId, Slot }
import ./topology { Link }

pub type Task =
  | install       // The reply to a move's request has reached a router.
  | retire        // An old tunnel's last packet has had time to arrive.
  | clear_detour  // The last packet that went around a repaired link has had time to arrive.
  | forget        // A released path's last packet has had time to arrive.
  | hear_of_cut(Link)
  | hear_of_repair
  | nothing

// Names a timer until it goes off.
pub type TimerId = u32

const no_timer: TimerId = u32.max_value()

// A timer with `waits` sets itself again for each of them, in microseconds and from the last to the
// first, and goes off only after that.
pub data Timer { at: Duration, path: PathId, task: Task, waits: List<u32> = [] }

type Entry {
  path: PathId,
  task: Task,
  waits: List<u32>,
  next: TimerId = no_timer,
  is_interrupted: Bool = false,
}

type Queue { first: TimerId = no_timer, last: TimerId = no_timer }

type Distant { at: Duration, order: Int, id: TimerId, slot: Slot }

const wheel_size = 1 << 14

// A backbone that never has this many timers does without a wheel.
const least_for_wheel = 8

pub type Timers {
  entries: List<Entry> = [],
  free: List<TimerId> = [],
  now: Duration = 0s,

  wheel: List<Queue> = [],
  occupied: List<u64> = [],  // A bit for each queue.
  wheel_count: Size = 0,
  wheel_next: Duration = 0s,  // The earliest time on the wheel, if it isn't empty.

  heap: Heap<Distant> = Heap(),
  heap_count: Int = 0,  // Of all that it has ever had.
}

pub fn Timers.new() -> Timers { Timers {} }

pub fn Timers.set(
  edit self,
  at: Duration,
  path: PathId,
  task: Task,
  take waits: List<u32> = [],
) -> ignorable TimerId {
  require at >= @now

  entry = Entry { path, task, waits }
  id = @free.pop() else u32(@entries.size)
  if id < @entries.size { @entries[id] = entry } else { @entries.push(entry) }
  @enqueue(id, at)
  id
}

// Has a timer go off when its present wait is over, with the waits that it has left.
pub fn Timers.interrupt(edit self, id: TimerId) { @entries[id].is_interrupted = true }

// The timer still goes off once, with nothing to do, as a message on a link would still arrive.
pub fn Timers.cancel(edit self, id: TimerId) {
  @interrupt(id)
  @entries[id].task = :nothing
}

// When the next wait is over.
pub fn Timers.next_time(self) -> Duration? {
  if @is_wheel_next() { @wheel_next } else { @heap.peek()?.at }
}

// Times mustn't fall from one call to the next. `warn` is told of some paths whose timers will go
// off soon, and of whether that's the last warning.
pub fn Timers.pop_due(edit self, by: Duration, warn: fn(Slot, Bool)) -> Timer? {
  while @next_time() is some(time) and time <= by {
    @now = time
    id = if @is_wheel_next() { @pop_wheel() } else { @pop_heap(warn) }

    edit entry = @entries[id]
    if not entry.is_interrupted and entry.waits.pop() is some(wait) {
      if entry.waits.size < 2 { warn(entry.path.slot(), entry.waits.is_empty()) }
      @enqueue(id, time + wait * 1us)
      continue
    }

    @free.push(id)
    return Timer { at: time, path: entry.path, task: entry.task, waits: entry.waits.take() }
  }

  @now = by
  none
}

// In a tie, the timer in the heap was set first, since its time was further off then.
fn Timers.is_wheel_next(self) -> Bool {
  @wheel_count > 0 and not (@heap.peek() is some(distant) and distant.at <= @wheel_next)
}

fn Timers.enqueue(edit self, id: TimerId, at: Duration) {
  if (at - @now).micros() >= @wheel.size {
    @push_heap(id, at)
    return
  }

  place = at.micros() & (wheel_size - 1)
  bit = u64(1) << (place % 64)
  edit queue = @wheel[place]
  if @occupied[place / 64] & bit == 0 { queue.first = id } else { @entries[queue.last].next = id }
  queue.last = id
  @occupied[place / 64] |= bit
  @wheel_next = if @wheel_count == 0 { at } else { min(@wheel_next, at) }
  @wheel_count += 1
}

fn Timers.push_heap(edit self, id: TimerId, at: Duration) {
  @heap.push(Distant { at, order: @heap_count, id, slot: @entries[id].path.slot() }, is_earlier)
  @heap_count += 1
  if @heap.size >= least_for_wheel and @wheel.is_empty() {
    @wheel = List.filled(wheel_size, Queue {})
    @occupied = List.filled(wheel_size / 64, u64(0))
  }
}

fn Timers.pop_heap(edit self, warn: fn(Slot, Bool)) -> TimerId {
  first = @heap.pop(is_earlier) else panic("there is a next timer")
  for at, distant in @heap.unordered().first_items(3) { warn(distant.slot, at == 0) }
  if @heap.peek() is some(next) { @entries.prefetch(next.id) }
  first.id
}

fn Timers.pop_wheel(edit self) -> TimerId {
  place = @wheel_next.micros() & (wheel_size - 1)
  id = @wheel[place].first
  @wheel[place].first = replace(edit @entries[id].next, no_timer)
  @wheel_count -= 1
  if @wheel[place].first != no_timer { return id }

  @occupied[place / 64] &= ~(u64(1) << (place % 64))
  if @wheel_count > 0 { @wheel_next += @distance_to_next(place) * 1us }
  id
}

fn Timers.distance_to_next(self, place: Size) -> Int {
  var word = place / 64, bits = @occupied[word] >> (place % 64) << (place % 64)
  while bits == 0 {
    word += 1
    bits = @occupied[word % (wheel_size / 64)]
  }

  word * 64 + bits.trailing_zeros() - place
}

fn is_earlier(a: Distant, b: Distant) -> Bool { (a.at, a.order) < (b.at, b.order) }
