import labelpaths { Backbone, Event, Link, Router }
import ../src/shapes
import ./helpers { links_of }

test "packets go around a cut before the source hears of it, and then the source moves the path" {
  // Router 0 is 10 ms from a triangle of 1, 2 and 3, and has a slow link straight to 2.
  var net = Backbone.new(shapes.of([
    (0, 1, 10, 10),
    (1, 2, 10, 1),
    (1, 3, 30, 1),
    (3, 2, 30, 1),
    (0, 2, 10, 20),
  ]))
  path = net.reserve(Router(0), Router(2), 10)
  packet = net.send(path)
  _ = net.advance(5ms)
  net.cut(Link(1))

  expect net.settle() == [
    Event { at: 12ms, path, kind: :delivered(packet, Router(2)) },
    Event { at: 15ms, path, kind: :heard_of_cut(Link(1)) },
    Event { at: 39ms, path, kind: :moved },
  ]
  expect links_of(net, path) == shapes.links([0, 2, 3])
  expect net.status(path) == :protected
}

test "a path whose detour is cut gets another, and keeps its route" {
  var net = Backbone.new(shapes.of([(0, 1, 10, 1), (0, 1, 10, 2), (0, 1, 10, 5)]))
  path = net.reserve(Router(0), Router(1), 10)
  net.cut(Link(1))
  expect net.status(path) == :unprotected

  expect net.settle().map(event => event.kind) == [:heard_of_cut(Link(1)), :moved]
  expect net.route(path).map(leg => (leg.link, leg.detour)) == [(Link(0), [Link(2)])]
  expect net.status(path) == :protected
}

test "a path that is left without detours says so, and gets them back after the repair" {
  var net = Backbone.new(shapes.ring(3, 10))
  path = net.reserve(Router(0), Router(1), 10)
  net.cut(Link(0))
  expect net.settle().map(event => event.kind)
    == [:heard_of_cut(Link(0)), :moved, :left_unguarded(Link(2))]
  expect net.status(path) == :unprotected

  net.repair(Link(0))
  expect net.settle().map(event => event.kind) == [:moved]
  expect net.status(path) == :protected and net.route(path).size == 2
}

test "a broken path comes back when any way through is repaired" {
  var net = Backbone.new(shapes.of([(0, 1, 10, 1), (0, 1, 10, 2), (0, 1, 10, 5)]))
  path = net.reserve(Router(0), Router(1), 10)
  for link in shapes.links([0, 1, 2]) { net.cut(link) }
  expect net.settle().last()?.kind == :no_new_route
  expect net.status(path) == :broken

  repaired = Link(each(0, 1, 2))
  net.repair(repaired)
  _ = net.settle()
  expect net.route(path)[0].link == repaired and net.status(path) == :unprotected
}

test "a path replaces its cut detours, and keeps one that another path is crowding" {
  // Links 3 and 4 are two ways around links 0 and 1. The detours around 2 and 7 both cross 5.
  var net = Backbone.new(shapes.of([
    (0, 1, 10, 1),
    (1, 2, 10, 1),
    (2, 3, 10, 1),
    (0, 2, 10, 3),
    (0, 2, 10, 4),
    (2, 4, 10, 1),
    (4, 3, 10, 1),
    (2, 5, 10, 1),
    (4, 5, 10, 1),
  ]))
  path = net.reserve(Router(each(0, 1)), Router(3), 10)
  _ = net.reserve(Router(2), Router(5), 10)
  net.cut(Link(7))
  _ = net.settle()

  net.cut(Link(3))
  expect net.settle().map(event => event.kind) == [:heard_of_cut(Link(3)), :moved]
  expect net.route(path).all(leg => leg.detour.has(Link(4)) or leg.detour == shapes.links([5, 6]))
}

test "a broken path that required protection can be moved once another frees a route" {
  var net = Backbone.new(shapes.of([(0, 1, 10, 1), (0, 1, 10, 2), (0, 1, 10, 5)]))
  path = net.reserve(Router(0), Router(1), 10)
  other = net.reserve(Router(0), Router(1), 10)
  for link in shapes.links([0, 1]) { net.cut(link) }
  expect net.settle().any(event => event.path == path and event.kind is :no_new_route)

  net.release(other)
  if each(true, false) { net.reroute(path) } else { net.move_to(path, [Link(2)]) }
  expect net.settle().map(event => event.kind) == [:moved, :left_unguarded(Link(2))]
  expect net.status(path) == :unprotected
}

test "a path that another's detour crowds loses its protection silently, until it's rerouted" {
  var net = Backbone.new(shapes.of([(0, 1, 10, 1), (0, 1, 5, 2), (0, 1, 10, 3), (0, 1, 5, 4)]))
  first = net.reserve(Router(0), Router(1), 10)
  second = net.reserve(Router(0), Router(1), 5)
  expect net.route(first).map(leg => (leg.link, leg.detour)) == [(Link(0), [Link(2)])]
  expect net.route(second).map(leg => (leg.link, leg.detour)) == [(Link(1), [Link(2)])]

  net.cut(Link(0))
  expect not net.settle().any(event => event.path == second)
  expect net.status(second) == :unprotected

  net.reroute(second)
  expect net.settle() == [Event { at: 4ms, path: second, kind: :moved }]
  expect net.status(second) == :protected
  expect net.route(second).map(leg => (leg.link, leg.detour)) == [(Link(1), [Link(3)])]
}

test "a brief cut still moves a path, which stays unprotected until it's rerouted" {
  topology = shapes.of([(0, 1, 10, 1), (0, 2, 10, 5), (2, 1, 10, 5)])
  var net = Backbone.new(shapes.with_ducts(topology, [[1, 2]]))
  path = net.reserve(Router(0), Router(1), 1)
  net.cut(Link(0))
  _ = net.advance(1ms)
  net.repair(Link(0))
  expect net.settle().filter(event => event.kind is :moved).map(event => event.at) == [20ms]
  expect links_of(net, path) == shapes.links([1, 2]) and net.status(path) == :unprotected

  net.reroute(path)
  _ = net.settle()
  expect links_of(net, path) == [Link(0)] and net.status(path) == :protected
}
