// Letting simulated time pass.

part of backbone

// The time since the backbone was made.
pub fn Backbone.now(self) -> Duration { @clock }

// Lets time pass, and returns all that has happened since events were last returned, in order.
pub fn Backbone.advance(edit self, by: Duration) -> List<Event> {
  require by >= 0s

  @dispatch()

  // A step tends to have about as many events as the last, so the list seldom has to grow.
  time = @clock + by
  @events.reserve(min(@last_event_count, @traffic.most_express_due(time)) * 5 / 4)
  @run_until(time)
  @last_event_count = @events.size
  replace(edit @events, [])
}

// Like `advance`, but goes on until nothing more is going to happen.
pub fn Backbone.settle(edit self) -> List<Event> {
  @dispatch()
  while @some_pending_time() is some(time) { @run_until(time) }
  replace(edit @events, [])
}

// A time at which something is still to happen, or none if all is quiet. It needn't be the
// earliest, since `run_until` does all that comes before it in order, and the clock has to reach it
// anyway. Packets are asked last, because that may mean looking through them.
fn Backbone.some_pending_time(self) -> Duration? {
  @timers.next_time() else @retries_due() else @traffic.some_arrival()
}

// Timers change only tunnels that have no packets, so all the packets can move first. At any one
// instant, broken paths are tried last.
fn Backbone.run_until(edit self, time: Duration) {
  @traffic.run_until(time, @topology, @fabric)
  loop {
    until = min(time, @retries_due() else time)
    if @timers.pop_due(until, (slot, is_next) => @paths.prefetch_one(slot, is_next))
        is some(timer) {
      @clock = timer.at
      @handle(timer)
    } else if @retries_due() == until {
      @clock = until
      @retry_broken_paths()
    } else {
      break
    }
  }

  @clock = time
  @traffic.report_until(time, edit @events)
}

fn Backbone.handle(edit self, take timer: Timer) {
  match timer.task {
    :install => @continue_move(timer.path, take timer.waits)
    :retire => @retire(timer.path)
    :clear_detour => @clear_detour(timer.path)
    :forget => @forget(timer.path)
    :hear_of_cut(link) => @hear_of_cut(timer.path, link)
    :hear_of_repair => @recover(timer.path)
    :nothing => {}
  }
}

// At any one instant, packets are reported first.
fn Backbone.report(edit self, path: PathId, kind: EventKind) {
  @traffic.report_until(@clock, edit @events)
  @events.push(Event { at: @clock, path, kind })
}
