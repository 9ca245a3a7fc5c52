// Loads that a shortcut could make far slower than plain searching. Each step has a time limit, and
// the program fails at the first that is over it. The arguments name the loads to run.

import labelpaths { Backbone, Duct, Event, Link, PathId, Router, Topology }
import random { Rng }

data Overdue { step: Text, took: Duration, limit: Duration }

data WrongCount { what: Text, found: Int, expected: Int }

fn within<E>(limit: Duration, step: Str, work: fn() fails E) fails E | Overdue {
  start = Clock.monotonic()
  work()
  took = Clock.monotonic() - start
  Console.print("{step}: {took.ms()} ms")
  if took > limit { fail Overdue { step, took, limit } }
}

fn check_count(what: Str, found: Int, expected: Int) {
  if found != expected { fail WrongCount { what, found, expected } }
}

fn router(number: Int) -> Router { Router(u32(number)) }

fn with_routers(count: Int) -> Topology {
  var topology = Topology.new()
  for _ in 0..count { _ = topology.add_router() }
  topology
}

// Another router's number, after a first has been drawn.
fn other_than(edit rng: Rng, first: Int, count: Int) -> Int {
  (first + 1 + rng.below(count - 1)) % count
}

// What keeps some paths broken. They run between router 0 and the rest of a mesh.
type Obstacle = links_cut | link_full

// Thousands of paths stay broken while others come and go, which frees room again and again.
fn churn_beside_broken_paths(obstacle: Obstacle) {
  size = 300
  var rng = random.new(1), topology = with_routers(size + 1)
  uplinks = List.filled_by(8, n => topology.add_link(router(0), router(1 + n), 1_000_000, 1ms))
  thin = topology.add_link(router(0), router(9), 3, 50ms)
  for n in 0..3 * size {
    from = n % size
    to = if n < size { (from + 1) % size } else { other_than(edit rng, from, size) }
    topology.add_link(router(1 + from), router(1 + to), 1_000_000, (200 + rng.below(2000)) * 1us)
  }

  var net = Backbone.new(topology)
  broken = List.filled_by(10_000, n => {
    far = router(1 + rng.below(size))
    if n % 2 == 0 { net.reserve(router(0), far, 5) } else { net.reserve(far, router(0), 5) }
  })

  for each in uplinks { net.cut(each) }
  if obstacle is :links_cut { net.cut(thin) }
  _ = net.settle()

  within(3s, "50,000 paths replaced beside 10,000 broken ones, {obstacle}", () => {
    for n in 0..50_000 {
      from = if obstacle is :link_full and n % 2 == 0 { 0 } else { 1 + rng.below(size) }
      to = 1 + other_than(edit rng, max(from - 1, 0), size)
      net.release(net.reserve(router(from), router(to), 1, :best_effort))
      check_count("events", net.advance(10ms).size, 0)
    }
  })

  check_count("broken paths", broken.count(path => net.status(path) is :broken), broken.size)
}

fn main() {
  for name in Env.args() {
    match name {
      "broken" => for obstacle in Obstacle.all { churn_beside_broken_paths(obstacle) }
      else => panic("there is no load called {name}")
    }
  }
}
