import labelpaths { Backbone, Event, Link, Router, Topology }
import ../src/shapes

test "the largest bandwidth and the longest delay work together" {
  var topology = Topology.new()
  routers = List.filled_by(5, _ => topology.add_router())
  for at, router in routers {
    topology.add_link(router, routers[(at + 1) % 5], 1 << 48, 1h)
  }

  var net = Backbone.new(topology)
  path = net.reserve(routers[0], routers[1], 1 << 48)
  net.cut(Link(0))
  net.send(path)
  expect net.settle().first_where(event => event.kind is :delivered(_, _))?.at == 4h
}

test "a path grows from nothing to the largest bandwidth, even on its detour" {
  var net = Backbone.new(shapes.ring(3, 1 << 48))
  path = net.reserve(Router(0), Router(1), 0)
  if each(false, true) { net.cut(Link(0)) }
  net.set_bandwidth(path, 1 << 48)
  expect net.bandwidth(path) == 1 << 48 and net.usage(Router(0), Link(0)).working == 1 << 48
}

// Packets go by express if their trip takes under 4,095 pages of 1,024 µs, and a gate has room for
// a trip of under 4,096.
test "packets arrive on time when their trip is near the express limit" {
  delay = (each(4094..=4098) * 1024 + each(-1, 0, 1)) * 1us
  var topology = Topology.new()
  (a, b) = (topology.add_router(), topology.add_router())
  link = topology.add_link(a, b, 1, delay)

  var net = Backbone.new(topology), expected = List<Event>(), events = List<Event>()
  path = net.reserve(a, b, 1, :best_effort)
  for wait in [1023us, 1us, 1023us, 1us, delay - 2049us, 1us, 1023us, 1us] {
    packet = net.send(path)
    expected.push(Event { at: net.now() + delay, path, kind: :delivered(packet, b) })
    events.append(net.advance(wait))
    expect net.packets_carried(a, link) == events.size
  }

  expect events + net.settle() == expected
}

test "a path's packets stay in order as a detour takes it over the express limit and back" {
  var topology = Topology.new()
  (a, b) = (topology.add_router(), topology.add_router())
  direct = topology.add_link(a, b, 1, 4_193_279us)
  topology.add_link(a, b, 1, 4_194_304us)

  var net = Backbone.new(topology)
  path = net.reserve(a, b, 1)
  net.cut(direct)
  slow = net.send(path)
  net.repair(direct)
  _ = net.advance(1025us)
  quick = net.send(path)
  expect net.settle().filter(event => event.kind is :delivered(_, _)) == [
    Event { at: 4_194_304us, path, kind: :delivered(slow, b) },
    Event { at: 4_194_304us, path, kind: :delivered(quick, b) },
  ]
}

test "a packet goes around a ring of 1,000 routers on two labels" {
  var net = Backbone.new(shapes.ring(1000, 10))
  path = net.reserve(Router(0), Router(20), 10)
  net.cut(Link(10))
  net.send(path)
  expect net.traceroute(path).map(visit => visit.labels.size).max() == 2
  expect net.settle().first_where(event => event.kind is :delivered(_, _))?.at == 1018ms
}

test "packets and moves still finish when the clock has reached its end" {
  var net = Backbone.new(shapes.ring(3, 10))
  path = net.reserve(Router(0), Router(1), 10)
  _ = net.advance(Duration.from_seconds(Int.max_value()))
  packet = net.send(path)
  net.reroute(path)
  expect net.settle().map(event => event.kind) == [:delivered(packet, Router(1)), :moved]
}

test "a backbone with no routers has nothing to do" {
  var net = Backbone.new(Topology.new())
  expect net.settle() == []
  expect net.reserve(Router(0), Router(1), 0) fails :unknown_router(0)
}
