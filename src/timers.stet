// What the backbone has yet to do for its paths, and when.

import ./paths { PathId }
import ./topology { Link }

pub type Task =
  | install(Int)  // The path's move with this number has reached its next router.
  | retire        // An old tunnel's last packet has had time to arrive.
  | clear_detour  // The last packet that went around a repaired link has had time to arrive.
  | forget        // A released path's last packet has had time to arrive.
  | hear_of_cut(Link)
  | hear_of_repair

pub type Timer { pub at: Duration, pub path: PathId, pub task: Task, order: Int }

// Timers for the same time go off in the order that they were set.
pub type Timers { queue: Heap<Timer> = Heap(), count: Int = 0 }

pub fn Timers.new() -> Timers { Timers {} }

pub fn Timers.set(edit self, at: Duration, path: PathId, task: Task) {
  @queue.push(Timer { at, path, task, order: @count }, is_earlier)
  @count += 1
}

pub fn Timers.next_time(self) -> Duration? { @queue.peek()?.at }

pub fn Timers.pop_due(edit self, by: Duration) -> Timer? {
  next = try @next_time()
  if next <= by { @queue.pop(is_earlier) } else { none }
}

fn is_earlier(a: Timer, b: Timer) -> Bool { (a.at, a.order) < (b.at, b.order) }
