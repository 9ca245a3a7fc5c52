import labelpaths { Backbone, Event, Link, Router, Usage }
import ../src/shapes
import ./helpers { links_of }

const a = Router(0)
const b = Router(1)
const c = Router(2)

// Links 0 and 1 lead from a to c, and each has a slower and larger one beside it.
fn two_spans() -> Backbone {
  Backbone.new(shapes.of([(0, 1, 100, 1), (1, 2, 80, 1), (0, 1, 1000, 5), (1, 2, 1000, 5)]))
}

test "a rise takes effect at once, and the path keeps its route, labels and status" {
  var net = two_spans()
  path = net.reserve(a, c, 40)
  before = (net.route(path), net.traceroute(path), net.status(path))
  expect links_of(net, path) == shapes.links([0, 1]) and net.bandwidth(path) == 40

  net.set_bandwidth(path, 70)
  expect net.bandwidth(path) == 70
  expect net.usage(a, Link(0)).working == 70 and net.usage(b, Link(1)).working == 70
  expect net.usage(a, Link(2)) == Usage { capacity: 1000, working: 0, spare: 70 }
  expect (net.route(path), net.traceroute(path), net.status(path)) == before
  expect net.settle() == []
}

test "a rise needs only the difference, and a refusal names the first link that lacks it" {
  var net = two_spans()
  path = net.reserve(a, c, 60)
  net.set_bandwidth(path, 80)
  expect net.set_bandwidth(path, 81) fails :link_full(1)
  expect net.set_bandwidth(path, 101) fails :link_full(0)

  expect net.bandwidth(path) == 80 and links_of(net, path) == shapes.links([0, 1])
  expect net.usage(a, Link(0)).working == 80 and net.usage(b, Link(1)).working == 80
}

test "lowering frees the difference at once, and a path of no bandwidth still delivers" {
  var net = two_spans()
  path = net.reserve(a, c, 80)
  net.set_bandwidth(path, 30)
  other = net.reserve(a, c, 50)
  expect links_of(net, other) == shapes.links([0, 1])

  expect net.set_bandwidth(path, 31) fails :link_full(1)
  net.set_bandwidth(path, 30)
  net.set_bandwidth(path, 0)
  expect net.usage(b, Link(1)).working == 50

  packet = net.send(path)
  expect net.settle() == [Event { at: 2ms, path, kind: :delivered(packet, c) }]
}

test "a change loses and delays no packet" {
  var net = two_spans()
  path = net.reserve(a, c, 40)
  first = net.send(path)
  expect net.advance(500us) == []

  net.set_bandwidth(path, 70)
  second = net.send(path)
  expect net.settle() == [
    Event { at: 2ms, path, kind: :delivered(first, c) },
    Event { at: 2500us, path, kind: :delivered(second, c) },
  ]
}

test "a later move goes by the new amount" {
  var net = two_spans()
  path = net.reserve(a, c, 40)
  net.set_bandwidth(path, 70)
  net.move_to(path, shapes.links([2, 3]))
  _ = net.settle()

  expect net.bandwidth(path) == 70
  expect net.usage(a, Link(2)).working == 70 and net.usage(a, Link(0)).working == 0
}

test "a released path gives everything back, however often its bandwidth was changed" {
  var net = two_spans()
  path = net.reserve(a, c, 40)
  net.set_bandwidth(path, 70)
  net.set_bandwidth(path, 10)
  if each(false, true) { net.send(path) }
  net.release(path)
  expect net.set_bandwidth(path, each(0, 10, 20)) fails :unknown_path
  expect net.bandwidth(path) fails :unknown_path

  _ = net.settle()
  for (router, link) in [(a, 0), (b, 0), (b, 1), (c, 1), (a, 2), (b, 2), (b, 3), (c, 3)] {
    usage = net.usage(router, Link(u32(link)))
    expect usage.working == 0 and usage.spare == 0 and net.labels_in_use(router) == 0
  }
}

test "a rise needs room on the path's detours, and no other detour is tried" {
  var net = Backbone.new(shapes.of([(0, 1, 100, 1), (0, 1, 50, 2), (0, 1, 100, 3)]))
  path = net.reserve(a, b, 40, each(:required, :best_effort))
  net.set_bandwidth(path, 50)
  expect net.set_bandwidth(path, 51) fails :link_full(1)
  expect net.set_bandwidth(path, 101) fails :link_full(0)
  expect net.status(path) == :protected
}

// The detours around links 0 and 1 both cross link 2, from router 3 to router 4.
fn shared_detours(ducts: [List<u32>]) -> Backbone {
  topology = shapes.of([
    (0, 1, 1000, 1),
    (2, 5, 1000, 1),
    (3, 4, 100, 1),
    (0, 3, 1000, 1),
    (2, 3, 1000, 1),
    (4, 1, 1000, 1),
    (4, 5, 1000, 1),
  ])
  Backbone.new(shapes.with_ducts(topology, ducts))
}

test "detours share the room for a rise, unless one duct would start them together" {
  (ducts, most): (List<List<u32>>, Int) = each(([], 100), ([[0, 1]], 60))
  var net = shared_detours(ducts)
  path = net.reserve(Router(0), Router(1), 40)
  other = net.reserve(Router(2), Router(5), 40)

  net.set_bandwidth(path, most)
  expect net.set_bandwidth(path, most + 1) fails :link_full(2)
  expect net.status(path) == :protected and net.status(other) == :protected
}

test "on an overfilled link a path may keep its amount, or lower it and protect another" {
  var net = shared_detours([])
  path = net.reserve(Router(0), Router(1), 60)
  other = net.reserve(Router(2), Router(5), 60)
  net.cut(Link(0))
  expect net.set_bandwidth(path, 61) fails :link_full(2)

  net.set_bandwidth(path, 60)
  net.set_bandwidth(path, 41)
  expect net.status(other) == :unprotected
  net.set_bandwidth(path, 40)
  expect net.status(other) == :protected
}

test "a link of the route lacks room if a detour would overfill its other direction" {
  var net = Backbone.new(shapes.of([(0, 1, 100, 1), (1, 2, 60, 1), (2, 0, 1000, 5)]))
  path = net.reserve(a, c, 10)
  _ = net.reserve(b, a, 50, :best_effort)
  expect net.route(path)[1].detour == shapes.links([0, 2])
  expect net.set_bandwidth(path, each(51, 61)) fails :link_full(0)
}

test "a moving path needs room on its coming route, and on its old one until that is empty" {
  var net = Backbone.new(shapes.of([(0, 1, 50, 1), (0, 1, 1000, 2), (0, 1, 70, 3)]))
  path = net.reserve(a, b, 40)
  net.set_bandwidth(path, 50)
  net.move_to(path, [Link(2)])
  expect net.set_bandwidth(path, 71) fails :link_full(0)
  expect net.advance(6ms).map(event => event.kind) == [:moved]
  expect net.set_bandwidth(path, 71) fails :link_full(2)
  expect net.set_bandwidth(path, 51) fails :link_full(0)

  net.set_bandwidth(path, 20)
  expect net.usage(a, Link(0)).working == 20 and net.usage(a, Link(2)).working == 20
}

test "a path on a detour may grow, as far as its cut link could take it back" {
  var net = Backbone.new(shapes.of([(0, 1, 60, 1), (0, 1, 100, 2)]))
  path = net.reserve(a, b, 40)
  net.cut(Link(0))
  net.set_bandwidth(path, 60)
  expect net.set_bandwidth(path, 61) fails :link_full(0)
  expect net.status(path) == :on_detour and net.usage(a, Link(1)).working == 60

  net.repair(Link(0))
  expect net.usage(a, Link(0)).working == 60 and net.status(path) == :protected
}

test "a broken path may grow, as far as its cut link could take it back" {
  var net = Backbone.new(shapes.of([(0, 1, 10, 1)]))
  path = net.reserve(a, b, 1, :best_effort)
  net.cut(Link(0))
  _ = net.settle()
  net.set_bandwidth(path, 10)
  expect net.set_bandwidth(path, 11) fails :link_full(0)
  expect net.status(path) == :broken

  net.repair(Link(0))
  expect net.status(path) == :unprotected and net.usage(a, Link(0)).working == 10
}

test "a path whose detour is cut may grow, as far as that could guard it again" {
  var net = Backbone.new(shapes.of([(0, 1, 100, 1), (0, 1, 60, 2)]))
  path = net.reserve(a, b, 40)
  net.cut(Link(1))
  _ = net.settle()
  net.set_bandwidth(path, 60)
  expect net.set_bandwidth(path, 61) fails :link_full(1)

  net.repair(Link(1))
  expect net.status(path) == :protected
}

test "a source recovers by the new amount" {
  var net = Backbone.new(shapes.of([(0, 1, 100, 1), (0, 1, 100, 2), (0, 1, 50, 3), (0, 1, 99, 4)]))
  path = net.reserve(a, b, 40)
  net.cut(Link(0))
  net.cut(Link(1))
  net.set_bandwidth(path, 70)
  _ = net.settle()
  expect net.route(path)[0].link == Link(3) and net.usage(a, Link(3)).working == 70
}
