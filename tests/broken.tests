// A broken path's source tries again by itself when room comes free.

import labelpaths { Backbone, Event, Link, PathId, Router, Usage }
import ../src/shapes
import ./helpers { links_of }
import ./world { World }

const a = Router(0)
const b = Router(1)
const c = Router(2)

test "a broken path takes the route that another has just moved off" {
  var net = Backbone.new(shapes.of([
    (0, 1, 10, 1),
    (0, 1, 10, 2),
    (0, 1, 10, 3),
    (1, 2, 10, 1),
    (0, 2, 10, 20),
  ]))
  (first, second) = (net.reserve(a, b, 10), net.reserve(a, c, 10))
  expect links_of(net, first) == [Link(0)] and links_of(net, second) == [Link(2), Link(3)]

  for link in shapes.links([0, 1, 3]) { net.cut(link) }
  _ = net.settle()
  expect links_of(net, second) == [Link(4)]
  expect links_of(net, first) == [Link(2)] and net.status(first) == :unprotected

  (sent_at, packet) = (net.now(), net.send(first))
  expect net.settle().map(event => (event.at, event.kind))
    == [(sent_at + 3ms, :delivered(packet, b))]
}

// The first path is broken, and the second fills link 2, which is the only one left.
fn broken_beside_another() -> (Backbone, PathId, PathId) {
  var net = Backbone.new(shapes.of([(0, 1, 10, 1), (0, 1, 10, 2), (0, 1, 10, 3)]))
  (first, second) = (net.reserve(a, b, 10), net.reserve(a, b, 10))
  for link in shapes.links([0, 1]) { net.cut(link) }
  _ = net.settle()
  (net, first, second)
}

test "a broken path takes a released path's route, once the clock runs" {
  var (net, first, second) = broken_beside_another()
  expect net.status(first) == :broken and links_of(net, second) == [Link(2)]

  net.release(second)
  expect net.status(first) == :broken and net.usage(a, Link(2)).working == 0

  expect net.settle().map(event => event.kind) == [:moved, :left_unguarded(Link(2))]
  expect links_of(net, first) == [Link(2)] and net.status(first) == :unprotected
}

test "a broken path stays silent while too little has come free, and moves once it's enough" {
  var (net, first, second) = broken_beside_another()
  net.set_bandwidth(second, 1)
  expect net.settle() == [] and net.status(first) == :broken

  net.set_bandwidth(second, 0)
  _ = net.settle()
  expect links_of(net, first) == [Link(2)] and links_of(net, second) == [Link(2)]
  expect net.usage(a, Link(2)).working == 10
}

test "a broken path that shrinks to fit tries 5 ms later" {
  var (net, first, second) = broken_beside_another()
  net.set_bandwidth(second, 6)
  expect net.settle() == []

  net.set_bandwidth(first, 4)
  moves_at = net.now() + 5ms + 2 * 3ms
  expect net.advance(4999us) == [] and net.usage(a, Link(2)).working == 6
  expect net.advance(1us) == [] and net.usage(a, Link(2)).working == 10
  expect net.settle()[0] == Event { at: moves_at, path: first, kind: :moved }
}

test "room that comes free later doesn't put off a try" {
  var (net, first, second) = broken_beside_another()
  expect net.status(first) == :broken and net.now() == 0s

  net.set_bandwidth(second, 5)
  expect net.advance(3ms) == []
  net.set_bandwidth(second, 0)
  expect net.settle()[0] == Event { at: 11ms, path: first, kind: :moved }
}

test "a broken path that is released before its try takes nothing" {
  var (net, first, second) = broken_beside_another()
  net.release(second)
  expect net.advance(4ms) == []

  net.release(first)
  expect net.settle() == []
  for router in [a, b] {
    expect net.usage(router, Link(2)) == Usage { capacity: 10, working: 0, spare: 0 }
    expect net.labels_in_use(router) == 0
  }
}

test "of the broken paths that would fit, the one whose source gave up first goes first" {
  // Each path has a link of its own, which is cut while no other has room.
  var net = Backbone.new(shapes.of([(0, 1, 5, 1), (0, 1, 5, 2), (0, 1, 9, 3), (0, 1, 5, 4)]))
  for link in shapes.links([1, 2, 3]) { net.cut(link) }
  var paths = List<PathId>()
  for link in shapes.links([0, 1, 2, 3]) {
    net.repair(link)
    paths.push(net.reserve(a, b, net.topology.capacity(link), :best_effort))
  }

  (earlier, later) = each((0, 1), (1, 0))
  for link in shapes.links([2, u32(earlier), u32(later)]) {
    net.cut(link)
    _ = net.settle()
  }

  net.release(paths[3])
  _ = net.settle()
  expect links_of(net, paths[earlier]) == [Link(3)]
  expect net.status(paths[later]) == :broken and net.status(paths[2]) == :broken
}

test "a repair that ends detours frees their room for a source that has yet to hear of it" {
  // The detours around links 2 and 3 both cross link 1. Their paths begin far off, at router 2.
  var net = Backbone.new(shapes.of([
    (0, 1, 10, 1),
    (0, 1, 20, 2),
    (3, 4, 10, 1),
    (3, 4, 10, 1),
    (3, 0, 20, 100),
    (1, 4, 20, 100),
    (2, 3, 20, 200),
  ]))
  for link in shapes.links([1, 2, 3]) { net.cut(link) }
  path = net.reserve(a, b, 10, :best_effort)
  net.cut(Link(0))
  net.repair(Link(1))
  for link in shapes.links([2, 3]) {
    net.repair(link)
    _ = net.reserve(c, Router(4), 10, :best_effort)
  }

  for link in shapes.links([2, 3]) { net.cut(link) }
  expect net.advance(1ms).last() == Event { at: 0s, path, kind: :no_new_route }

  for link in shapes.links([2, 3]) { net.repair(link) }
  expect net.advance(9ms) == [Event { at: 1ms + 5ms + 2 * 2ms, path, kind: :moved }]
}

test "a link that comes back, and frees nothing else, is news that a source has to wait for" {
  var net = Backbone.new(shapes.of([(0, 1, 10, 50), (1, 2, 10, 1), (1, 2, 10, 2), (1, 2, 10, 3)]))
  path = net.reserve(a, c, 10, :best_effort)
  for link in shapes.links([1, 2, 3]) { net.cut(link) }
  _ = net.settle()

  net.repair(Link(3))
  moves_at = net.now() + 50ms + 2 * 53ms
  expect net.settle()[0] == Event { at: moves_at, path, kind: :moved }
}

// The broken paths that `reroute` would find a route for.
fn needlessly_broken(world: World) -> List<PathId> {
  world.paths().filter(id => {
    if world.net.status(id) != :broken { return false }

    var net = copy world.net
    net.reroute(id) catch _ { return false }
    true
  })
}

test "once all is quiet, no path is broken if rerouting it would find a route" (seed: u32) {
  var world = World.full(seed)
  for step in 0..60 {
    if world.rng.chance(0.3) { world.cut(world.random_failure()) }

    world.step()
    if step % 2 == seed % 2 { expect needlessly_broken(world.settled()) == [] }
    if world.rng.chance(0.1) { _ = world.net.settle() }
  }
}

fn labels_in_use(world: World) -> List<Int> {
  world.routers().map(router => world.net.labels_in_use(router))
}

test "when room comes free, a broken path that it helps tries within 10 ms, and no other acts" (
  seed: u32,
) {
  var world = World.full(seed)
  for _ in 0..4 { world.cut(world.random_failure()) }

  _ = world.net.settle()

  for _ in 0..20 {
    id = world.rng.choice(world.paths()) else return
    if world.rng.chance(0.3) {
      world.net.release(id)
    } else {
      world.set_bandwidth(id, world.order(id).bandwidth / 2)
    }

    before = copy world
    helped = needlessly_broken(before)
    var events = world.net.advance(10ms)

    // A move that has begun and not finished holds labels.
    has_acted = not events.is_empty() or labels_in_use(world) != labels_in_use(before)
    expect has_acted == not helped.is_empty()

    events += world.net.settle()
    expect events.all(event => before.net.status(event.path) == :broken)
    expect events.all(event => event.kind is :moved | :left_unguarded(_))
    expect before.paths()
      .all(each => before.net.status(each) != :protected or world.net.status(each) == :protected)
  }
}
