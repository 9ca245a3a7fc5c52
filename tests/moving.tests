import labelpaths { Backbone, Event, Link, Router, Usage }
import ../src/shapes

test "traffic stays on the old route until the new one is installed, and none is lost" {
  var net = Backbone.new(shapes.ring(5, 10)), events = List<Event>()
  path = net.reserve(Router(0), Router(2), 10)
  net.move_to(path, shapes.links([4, 3, 2]))

  // It takes a round trip of the new route, which is 6 ms.
  for tick in 0..20 {
    expect net.route(path).size == if tick < 12 { 2 } else { 3 }
    expect net.status(path) == :protected
    net.send(path)
    events.append(net.advance(500us))
  }

  events.append(net.settle())
  expect events.has(Event { at: 6ms, path, kind: :moved })
  expect events.count(event => event.kind is :delivered(_, 2)) == 20
  expect net.packets_carried(Router(0), Link(0)) == 12
  expect net.usage(Router(0), Link(0)) == Usage { capacity: 10, working: 0, spare: 10 }
}

test "a path that fills its links can still be rerouted over them" {
  var net = Backbone.new(shapes.ring(3, 10))
  path = net.reserve(Router(0), Router(1), 10)
  net.reroute(path)
  expect net.usage(Router(0), Link(0)).working == 10
  expect net.settle() == [Event { at: 2ms, path, kind: :moved }]
  expect net.labels_in_use(Router(1)) == 1
}

test "a path may keep its own links while other paths' detours crowd them" {
  var net = Backbone.new(shapes.ring(3, 10))
  _ = net.reserve(Router(0), Router(1), 5)
  _ = net.reserve(Router(1), Router(2), 5)
  path = net.reserve(Router(0), Router(2), 5, :best_effort)
  net.cut(Link(0))

  net.reroute(path)
  expect net.usage(Router(0), Link(2)) == Usage { capacity: 10, working: 10, spare: 5 }
}

test "an old route keeps its bandwidth and its detours until its packets are out" {
  var net = Backbone.new(shapes.ring(5, 10))
  path = net.reserve(Router(0), Router(2), 10)
  net.move_to(path, shapes.links([4, 3, 2]))
  _ = net.advance(5500us)
  packet = net.send(path)
  expect net.advance(500us).map(event => event.kind) == [:moved]

  net.cut(Link(1))
  expect net.usage(Router(0), Link(0)).working == 10
  expect net.settle().has(Event { at: 10500us, path, kind: :delivered(packet, Router(2)) })
  expect net.usage(Router(0), Link(0)).working == 0
}

test "a second move takes the place of one that isn't finished" {
  var net = Backbone.new(shapes.of([(0, 1, 10, 1), (0, 1, 10, 2), (0, 1, 10, 5)]))
  path = net.reserve(Router(0), Router(1), 10)
  net.move_to(path, [Link(1)])
  expect net.advance(3ms) == []
  net.move_to(path, [Link(2)])
  expect net.settle() == [Event { at: 13ms, path, kind: :moved }]
  expect net.route(path)[0].link == Link(2) and net.labels_in_use(Router(1)) == 1
}

test "traffic doesn't move to a replacement that was cut while it was being installed" {
  var net = Backbone.new(shapes.of([(0, 1, 10, 1), (0, 1, 10, 2), (0, 1, 10, 5)]))
  path = net.reserve(Router(0), Router(1), 10)
  net.move_to(path, [Link(2)])
  _ = net.advance(each(0ms, 9ms))
  net.cut(Link(2))

  expect net.settle().last()?.kind == :move_abandoned
  expect net.route(path)[0].link == Link(0) and net.status(path) == :protected
  expect net.usage(Router(0), Link(2)).working == 0
}

test "a bad route is refused, with the reason" {
  var net = Backbone.new(shapes.of([(0, 1, 10, 1), (1, 2, 10, 1), (2, 0, 10, 1), (0, 1, 3, 9)]))
  path = net.reserve(Router(0), Router(1), 4)

  expect net.move_to(path, []) fails :route_ends_elsewhere(0)
  expect net.move_to(path, [Link(2)]) fails :route_ends_elsewhere(2)
  expect net.move_to(path, [Link(1)]) fails :link_not_at(1, 0)
  expect net.move_to(path, [Link(9)]) fails :unknown_link(9)
  expect net.move_to(path, [Link(3)]) fails :link_full(3)
  expect net.move_to(path, shapes.links([2, 2, 0])) fails :route_loops(0)

  net.cut(Link(1))
  expect net.move_to(path, shapes.links([2, 1])) fails :link_down(1)
  expect net.move_to(path, [Link(0)]) fails :no_detour(0)
  expect net.reroute(path) fails :no_detour(0)
}

test "a rerouted path leaves a link that others' detours crowd, if it can be protected elsewhere" {
  // The detours around links 3 and 4 both cross link 0, and are too large for links 1 and 2.
  var net = Backbone.new(shapes.of([
    (0, 1, 7, 1),
    (0, 1, 2, 2),
    (0, 1, 2, 3),
    (2, 1, 5, 1),
    (3, 1, 5, 1),
    (2, 0, 5, 9),
    (3, 0, 5, 9),
  ]))
  path = net.reserve(Router(0), Router(1), 2)
  for source in [Router(2), Router(3)] { _ = net.reserve(source, Router(1), 5) }
  net.cut(Link(3))
  _ = net.settle()
  expect net.status(path) == :unprotected

  net.reroute(path)
  _ = net.settle()
  expect net.status(path) == :protected and net.route(path)[0].link == Link(1)
}
