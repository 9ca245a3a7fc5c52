// Sending packets, and letting simulated time pass.

part of backbone

// The time since the backbone was made.
pub fn Backbone.now(self) -> Duration { @traffic.now() }

// Sends a packet on a path now, and returns its number. The backbone numbers packets from 0.
pub fn Backbone.send(edit self, id: PathId) -> ignorable Int fails Refusal {
  now = @now()
  edit path = @path(id)
  path.last_sent = now
  (source, label) = (path.request.source, path.entrance)
  @traffic.send(@topology, @fabric, id, source, label, edit @events)
}

// Lets time pass, and returns all that has happened since events were last returned, in order.
pub fn Backbone.advance(edit self, by: Duration) -> List<Event> {
  require by >= 0s

  @run_until(@now() + by)
  replace(edit @events, [])
}

// Like `advance`, but goes on until nothing more is going to happen.
pub fn Backbone.settle(edit self) -> List<Event> {
  while (@next_time() else @traffic.last_arrival()) is some(time) { @run_until(time) }
  replace(edit @events, [])
}

fn Backbone.next_time(self) -> Duration? {
  [@timers.next_time(), @retry_at].filter_map(time => time).min()
}

// At any one instant, packets move before timers go off, and broken paths are tried last.
fn Backbone.run_until(edit self, time: Duration) {
  while @next_time() is some(next) and next <= time {
    @traffic.run_until(next, @topology, @fabric, edit @events)
    if @timers.pop_due(next) is some(timer) { @handle(timer) } else { @retry_broken_paths() }
  }

  @traffic.run_until(time, @topology, @fabric, edit @events)
}

fn Backbone.handle(edit self, timer: Timer) {
  match timer.task {
    :install(move_number) => @continue_move(timer.path, move_number)
    :retire => @retire(timer.path)
    :clear_detour => @clear_detour(timer.path)
    :forget => @forget(timer.path)
    :hear_of_cut(link) => @hear_of_cut(timer.path, link)
    :hear_of_repair => @recover(timer.path)
  }
}

fn Backbone.report(edit self, path: PathId, kind: EventKind) {
  at = @now()
  @events.push(Event { at, path, kind })
}
