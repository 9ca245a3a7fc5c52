import labelpaths { Backbone, Link, Router, Usage }
import ../src/shapes
import ./helpers { links_of }

test "a path has a detour around each link, and its packets leave with no labels" {
  var net = Backbone.new(shapes.ring(5, 10))
  path = net.reserve(Router(0), Router(2), 4)

  expect net.status(path) == :protected
  expect links_of(net, path) == shapes.links([0, 1])
  expect net.route(path)[0].detour == shapes.links([4, 3, 2, 1])
  expect net.route(path)[1].detour == shapes.links([0, 4, 3, 2])
  expect net.traceroute(path).map(visit => (Int(visit.router), visit.labels.size))
    == [(0, 1), (1, 1), (2, 0)]
}

test "sharing lets every link of a ring run half full" {
  var net = Backbone.new(shapes.ring(6, 10))
  for n in 0..6 {
    (a, b) = (Router(u32(n)), Router(u32((n + 1) % 6)))
    _ = net.reserve(a, b, 5)
    _ = net.reserve(b, a, 5)
  }

  // Five detours of 5 cross each hop, and they need only 5 between them.
  expect net.usage(Router(0), Link(0)) == Usage { capacity: 10, working: 5, spare: 5 }
  expect net.reserve(Router(0), Router(1), 1, :best_effort) fails :no_route
}

test "a path over a link with no way around is refused, unless the caller accepts that" {
  var net = Backbone.new(shapes.of([(0, 1, 10, 1), (0, 1, 10, 2), (1, 2, 10, 1)]))
  expect net.reserve(Router(0), Router(2), 4) fails :no_detour(2)
  expect net.usage(Router(0), Link(0)).working == 0 and net.labels_in_use(Router(0)) == 0

  path = net.reserve(Router(0), Router(2), 4, :best_effort)
  expect net.status(path) == :unprotected
  expect net.route(path).map(leg => leg.detour.size) == [1, 0]
}

test "routers and links that don't exist are refused" {
  var net = Backbone.new(shapes.ring(3, 10))
  expect net.reserve(Router(0), Router(3), 1) fails :unknown_router(3)
  expect net.reserve(Router(1), Router(1), 1) fails :same_router
  expect net.labels_in_use(Router(3)) fails :unknown_router(3)
  expect net.usage(Router(0), Link(3)) fails :unknown_link(3)
  expect net.usage(Router(0), Link(1)) fails :link_not_at(1, 0)
}
