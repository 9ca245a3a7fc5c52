import labelpaths { Backbone, Event, Link, Router, Usage }
import ../src/shapes

test "an idle path gives everything back at once, and its id finds nothing afterward" {
  var net = Backbone.new(shapes.ring(3, 10))
  path = net.reserve(Router(0), Router(1), 10)
  net.release(path)
  expect net.usage(Router(0), Link(each(0, 2))) == Usage { capacity: 10, working: 0, spare: 0 }
  expect net.labels_in_use(Router(each(0, 1, 2))) == 0

  _ = net.reserve(Router(0), Router(1), 10)
  expect net.send(path) fails :unknown_path
  expect net.release(path) fails :unknown_path
}

test "a released path keeps its labels and bandwidth for a packet that takes the long way" {
  var net = Backbone.new(shapes.ring(5, 10))
  path = net.reserve(Router(0), Router(2), 10)
  packet = net.send(path)
  net.release(path)
  expect net.send(path) fails :unknown_path
  expect net.usage(Router(0), Link(0)).working == 10

  net.cut(Link(1))
  expect net.settle() == [Event { at: 5ms, path, kind: :delivered(packet, Router(2)) }]
  expect net.usage(Router(0), Link(0)).working == 0 and net.labels_in_use(Router(2)) == 0
}

test "a packet arrives even if its links take no time and its path is released at once" {
  var net = Backbone.new(shapes.of([(0, 1, 10, 0), (0, 1, 10, 0)]))
  path = net.reserve(Router(0), Router(1), 10)
  packet = net.send(path)
  net.release(path)
  expect net.advance(0s) == [Event { at: 0s, path, kind: :delivered(packet, Router(1)) }]
}

test "a released path holds its bandwidth for as long as its last packet could have taken" {
  var net = Backbone.new(shapes.of([(0, 1, 10, 1), (0, 1, 10, 200)]))
  path = net.reserve(Router(0), Router(1), 10)
  net.send(path)
  _ = net.settle()
  net.release(path)
  expect net.now() == 1ms

  _ = net.advance(199_999us - net.now())
  expect net.reserve(Router(0), Router(1), 10) fails :no_route
  _ = net.advance(1us)
  _ = net.reserve(Router(0), Router(1), 10)
}
