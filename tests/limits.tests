import labelpaths { Backbone, Link, Router, Topology }
import ../src/shapes

test "the largest bandwidth and the longest delay work together" {
  var topology = Topology.new()
  routers = List.filled_by(5, _ => topology.add_router())
  for at, router in routers {
    topology.add_link(router, routers[(at + 1) % 5], 1 << 48, 1h)
  }

  var net = Backbone.new(topology)
  path = net.reserve(routers[0], routers[1], 1 << 48)
  net.cut(Link(0))
  net.send(path)
  expect net.settle().first_where(event => event.kind is :delivered(_, _))?.at == 4h
}

test "a packet goes around a ring of 1,000 routers on two labels" {
  var net = Backbone.new(shapes.ring(1000, 10))
  path = net.reserve(Router(0), Router(20), 10)
  net.cut(Link(10))
  net.send(path)
  expect net.traceroute(path).map(visit => visit.labels.size).max() == 2
  expect net.settle().first_where(event => event.kind is :delivered(_, _))?.at == 1018ms
}

test "packets and moves still finish when the clock has reached its end" {
  var net = Backbone.new(shapes.ring(3, 10))
  path = net.reserve(Router(0), Router(1), 10)
  _ = net.advance(Duration.from_seconds(Int.max_value()))
  packet = net.send(path)
  net.reroute(path)
  expect net.settle().map(event => event.kind) == [:delivered(packet, Router(1)), :moved]
}

test "a backbone with no routers has nothing to do" {
  var net = Backbone.new(Topology.new())
  expect net.settle() == []
  expect net.reserve(Router(0), Router(1), 0) fails :unknown_router(0)
}
