import labelpaths { Backbone, Event, Link, Router }
import ../src/shapes

test "a packet arrives after the sum of its links' delays" {
  var net = Backbone.new(shapes.of([(0, 1, 10, 2), (1, 2, 10, 3), (0, 2, 10, 9)]))
  path = net.reserve(Router(0), Router(2), 4)
  packet = net.send(path)

  expect net.advance(4999us) == []
  expect net.advance(1us) == [Event { at: 5ms, path, kind: :delivered(packet, Router(2)) }]
  expect net.packets_carried(Router(0), Link(0)) == 1
  expect net.packets_carried(Router(1), Link(0)) == 0
}

test "packets are reported in order of arrival, and then in the order that they were sent" {
  var net = Backbone.new(shapes.ring(5, 10))
  long = net.reserve(Router(0), Router(2), 1)
  short = net.reserve(Router(0), Router(1), 1)
  for path in [long, short, long, short] { net.send(path) }

  expect net.settle().map(event => event.kind) == [
    :delivered(1, Router(1)),
    :delivered(3, Router(1)),
    :delivered(0, Router(2)),
    :delivered(2, Router(2)),
  ]
  expect net.now() == 2ms
}
