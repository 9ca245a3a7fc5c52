// A broken path's source tries again by itself when room comes free.

import labelpaths { Backbone, Link, PathId, Router }
import ../src/shapes
import ./world { World }

const a = Router(0)
const b = Router(1)
const c = Router(2)

fn links_of(net: Backbone, path: PathId) -> List<Link> { net.route(path).map(leg => leg.link) }

test "a broken path takes the route that another has just moved off" {
  var net = Backbone.new(shapes.of([
    (0, 1, 10, 1),
    (0, 1, 10, 2),
    (0, 1, 10, 3),
    (1, 2, 10, 1),
    (0, 2, 10, 20),
  ]))
  (first, second) = (net.reserve(a, b, 10), net.reserve(a, c, 10))
  expect links_of(net, first) == [Link(0)] and links_of(net, second) == [Link(2), Link(3)]

  for link in shapes.links([0, 1, 3]) { net.cut(link) }
  _ = net.settle()
  expect links_of(net, second) == [Link(4)]
  expect links_of(net, first) == [Link(2)] and net.status(first) == :unprotected

  (sent_at, packet) = (net.now(), net.send(first))
  expect net.settle().map(event => (event.at, event.kind))
    == [(sent_at + 3ms, :delivered(packet, b))]
}

// The first path is broken, and the second fills link 2, which is the only one left.
fn broken_beside_another() -> (Backbone, PathId, PathId) {
  var net = Backbone.new(shapes.of([(0, 1, 10, 1), (0, 1, 10, 2), (0, 1, 10, 3)]))
  (first, second) = (net.reserve(a, b, 10), net.reserve(a, b, 10))
  for link in shapes.links([0, 1]) { net.cut(link) }
  _ = net.settle()
  (net, first, second)
}

test "a broken path takes a released path's route, once the clock runs" {
  var (net, first, second) = broken_beside_another()
  expect net.status(first) == :broken and links_of(net, second) == [Link(2)]

  net.release(second)
  expect net.status(first) == :broken and net.usage(a, Link(2)).working == 0

  expect net.settle().map(event => event.kind) == [:moved, :left_unguarded(Link(2))]
  expect links_of(net, first) == [Link(2)] and net.status(first) == :unprotected
}

test "a broken path stays silent while too little has come free, and moves once it's enough" {
  var (net, first, second) = broken_beside_another()
  net.set_bandwidth(second, 1)
  expect net.settle() == [] and net.status(first) == :broken

  net.set_bandwidth(second, 0)
  _ = net.settle()
  expect links_of(net, first) == [Link(2)] and links_of(net, second) == [Link(2)]
  expect net.usage(a, Link(2)).working == 10
}

// The broken paths that `reroute` would find a route for.
fn needlessly_broken(world: World) -> List<PathId> {
  world.paths().filter(id => {
    if world.net.status(id) != :broken { return false }

    var net = copy world.net
    net.reroute(id) catch _ { return false }
    true
  })
}

test "once all is quiet, no path is broken if rerouting it would find a route" (seed: u32) {
  var world = World.full(seed)
  for step in 0..60 {
    if world.rng.chance(0.3) {
      world.cut(world.failures[world.rng.below(world.failures.size)])
    }

    world.step()
    if step % 2 == seed % 2 { expect needlessly_broken(world.settled()) == [] }
    if world.rng.chance(0.1) { _ = world.net.settle() }
  }
}

fn labels_in_use(world: World) -> List<Int> {
  world.routers().map(router => world.net.labels_in_use(router))
}

test "when room comes free, a broken path that it helps tries within 10 ms, and no other acts" (
  seed: u32,
) {
  var world = World.full(seed)
  for _ in 0..4 {
    world.cut(world.failures[world.rng.below(world.failures.size)])
  }

  _ = world.net.settle()

  for _ in 0..20 {
    id = world.rng.choice(world.paths()) else return
    if world.rng.chance(0.3) {
      world.net.release(id)
    } else {
      world.set_bandwidth(id, world.order(id).bandwidth / 2)
    }

    before = copy world
    helped = needlessly_broken(before)
    var events = world.net.advance(10ms)

    // A move that has begun and not finished holds labels.
    has_acted = not events.is_empty() or labels_in_use(world) != labels_in_use(before)
    expect has_acted == not helped.is_empty()

    events += world.net.settle()
    expect events.all(event => before.net.status(event.path) == :broken)
    expect events.all(event => event.kind is :moved | :left_unguarded(_))
    expect before.paths()
      .all(each => before.net.status(each) != :protected or world.net.status(each) == :protected)
  }
}
