// Sending packets, and letting simulated time pass.

part of backbone

// The time since the backbone was made.
pub fn Backbone.now(self) -> Duration { @traffic.now() }

// Sends a packet on a path now, and returns its number. The backbone numbers packets from 0.
pub fn Backbone.send(edit self, id: PathId) -> ignorable Int fails Refusal {
  path = @path(id)
  (source, label) = (path.request.source, path.entrance)
  @traffic.send(@topology, @fabric, id, source, label, edit @events)
}

// Lets time pass, and returns all that has happened since events were last returned, in order.
pub fn Backbone.advance(edit self, by: Duration) -> List<Event> {
  require by >= 0s

  @run_until(@now() + by)
  replace(edit @events, [])
}

// Like `advance`, but goes on until nothing more is going to happen.
pub fn Backbone.settle(edit self) -> List<Event> {
  while @traffic.last_arrival() is some(time) { @run_until(time) }
  replace(edit @events, [])
}

fn Backbone.run_until(edit self, time: Duration) {
  @traffic.run_until(time, @topology, @fabric, edit @events)
}
