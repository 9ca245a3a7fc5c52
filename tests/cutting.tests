import labelpaths { Backbone, Event, Link, Router, Usage }
import ../src/shapes

test "a cut loses only the packet that is on the cable, and the one behind it goes around" {
  var net = Backbone.new(shapes.ring(5, 10))
  path = net.reserve(Router(0), Router(2), 10)
  ahead = net.send(path)
  _ = net.advance(1ms)
  behind = net.send(path)
  net.cut(Link(1))

  expect net.status(path) == :on_detour
  expect net.traceroute(path).map(visit => visit.labels.size) == [1, 2, 2, 2, 1, 0]
  expect net.settle().filter(event => event.kind is :lost(_, _) | :delivered(_, _)) == [
    Event { at: 1ms, path, kind: :lost(ahead, Link(1)) },
    Event { at: 6ms, path, kind: :delivered(behind, Router(2)) },
  ]
}

test "a repair brings a path and its bookings back" {
  var net = Backbone.new(shapes.ring(3, 10))
  path = net.reserve(Router(0), Router(1), 4)
  before = net.traceroute(path)

  for _ in 0..2 { net.cut(Link(0)) }
  expect net.usage(Router(0), Link(2)) == Usage { capacity: 10, working: 4, spare: 0 }

  for _ in 0..2 { net.repair(Link(0)) }
  expect net.usage(Router(0), Link(2)) == Usage { capacity: 10, working: 0, spare: 4 }
  expect net.status(path) == :protected and net.traceroute(path) == before
}

test "after a repair, a path isn't protected until its packets are off the detour" {
  var net = Backbone.new(shapes.ring(5, 10))
  path = net.reserve(Router(0), Router(1), 4)
  net.cut(Link(0))
  net.send(path)
  net.repair(Link(0))

  _ = net.advance(3ms)
  expect net.status(path) == :unprotected
  _ = net.advance(1ms)
  expect net.status(path) == :protected
}

test "a second cut, on the detour, breaks the path" {
  var net = Backbone.new(shapes.ring(3, 10))
  path = net.reserve(Router(0), Router(1), 4)
  second = Link(each(1, 2))
  net.cut(second)
  expect net.status(path) == :unprotected

  net.cut(Link(0))
  packet = net.send(path)
  expect net.status(path) == :broken
  expect net.traceroute(path).last()?.link == second
  expect net.settle().any(event => event.kind == :lost(packet, second))
}

test "a path isn't protected while another's detour is using the spare capacity that they share" {
  capacity = each(19, 20)

  // The detours around links 0 and 1 both cross link 2.
  var net = Backbone.new(shapes.of([
    (0, 1, 10, 1),
    (2, 3, 10, 1),
    (4, 5, capacity, 1),
    (0, 4, 10, 1),
    (5, 1, 10, 1),
    (2, 4, 10, 1),
    (5, 3, 10, 1),
  ]))
  _ = net.reserve(Router(0), Router(1), 10)
  bystander = net.reserve(Router(2), Router(3), 10)
  expect net.usage(Router(4), Link(2)).spare == 10

  net.cut(Link(0))
  expect (net.status(bystander) == :protected) == (capacity == 20)
}

test "a link that doesn't exist can't be cut or repaired" {
  var net = Backbone.new(shapes.ring(3, 10))
  expect net.cut(Link(3)) fails :unknown_link(3)
  expect net.repair(Link(3)) fails :unknown_link(3)
}
