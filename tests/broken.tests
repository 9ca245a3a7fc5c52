// A broken path's source tries again by itself when room comes free.

import labelpaths { Backbone, Link, PathId, Router }
import ../src/shapes

const a = Router(0)
const b = Router(1)
const c = Router(2)

fn links_of(net: Backbone, path: PathId) -> List<Link> { net.route(path).map(leg => leg.link) }

test "a broken path takes the route that another has just moved off" {
  var net = Backbone.new(shapes.of([
    (0, 1, 10, 1),
    (0, 1, 10, 2),
    (0, 1, 10, 3),
    (1, 2, 10, 1),
    (0, 2, 10, 20),
  ]))
  (first, second) = (net.reserve(a, b, 10), net.reserve(a, c, 10))
  expect links_of(net, first) == [Link(0)] and links_of(net, second) == [Link(2), Link(3)]

  for link in shapes.links([0, 1, 3]) { net.cut(link) }
  _ = net.settle()
  expect links_of(net, second) == [Link(4)]
  expect links_of(net, first) == [Link(2)] and net.status(first) == :unprotected

  (sent_at, packet) = (net.now(), net.send(first))
  expect net.settle().map(event => (event.at, event.kind))
    == [(sent_at + 3ms, :delivered(packet, b))]
}

// The first path is broken, and the second fills link 2, which is the only one left.
fn broken_beside_another() -> (Backbone, PathId, PathId) {
  var net = Backbone.new(shapes.of([(0, 1, 10, 1), (0, 1, 10, 2), (0, 1, 10, 3)]))
  (first, second) = (net.reserve(a, b, 10), net.reserve(a, b, 10))
  for link in shapes.links([0, 1]) { net.cut(link) }
  _ = net.settle()
  (net, first, second)
}

test "a broken path takes a released path's route, once the clock runs" {
  var (net, first, second) = broken_beside_another()
  expect net.status(first) == :broken and links_of(net, second) == [Link(2)]

  net.release(second)
  expect net.status(first) == :broken and net.usage(a, Link(2)).working == 0

  expect net.settle().map(event => event.kind) == [:moved, :left_unguarded(Link(2))]
  expect links_of(net, first) == [Link(2)] and net.status(first) == :unprotected
}

test "a broken path stays silent while too little has come free, and moves once it's enough" {
  var (net, first, second) = broken_beside_another()
  net.set_bandwidth(second, 1)
  expect net.settle() == [] and net.status(first) == :broken

  net.set_bandwidth(second, 0)
  _ = net.settle()
  expect links_of(net, first) == [Link(2)] and links_of(net, second) == [Link(2)]
  expect net.usage(a, Link(2)).working == 10
}
