// Times the package on a backbone far larger than most: 1,024 routers in a grid that wraps around.

import labelpaths { Backbone, Bandwidth, Event, Link, PathId, Router, Topology }
import random { Rng }

const side = 32
const path_count = 100_000

fn router_at(x: Int, y: Int) -> Router { Router(u32(x % side + (y % side) * side)) }

fn build_backbone(edit rng: Rng, capacity: Bandwidth) -> Backbone {
  var topology = Topology.new()
  for _ in 0..side * side { _ = topology.add_router() }
  for y in 0..side {
    for x in 0..side {
      for neighbor in [router_at(x + 1, y), router_at(x, y + 1)] {
        topology.add_link(router_at(x, y), neighbor, capacity, (500 + rng.below(2500)) * 1us)
      }
    }
  }

  Backbone.new(topology)
}

fn reserve_paths(edit net: Backbone, edit rng: Rng, count: Int) -> List<PathId> {
  var paths = List<PathId>()
  for _ in 0..count {
    source = rng.below(side * side)
    destination = (source + 1 + rng.below(side * side - 1)) % (side * side)
    paths.push(net.reserve(Router(u32(source)), Router(u32(destination)), 1) catch _ { continue })
  }

  paths
}

fn deliveries(events: [Event]) -> Int { events.count(event => event.kind is :delivered(_, _)) }

// Sends a packet on every path in each round, and returns how many were delivered.
fn send_rounds(edit net: Backbone, paths: [PathId], rounds: Int, pause: Duration) -> Int {
  var delivered = 0
  for _ in 0..rounds {
    for path in paths { net.send(path) }
    delivered += deliveries(net.advance(pause))
  }

  delivered + deliveries(net.settle())
}

// Runs some work that returns how many things it did, and prints how long each took.
fn measure<E>(what: Str, work: fn() -> Int fails E) fails E {
  start = Clock.monotonic()
  count = work()
  time = Clock.monotonic() - start
  each = (time.micros() * 1000 / count).with_commas()
  Console.print("{count.with_commas()} {what}: {time.ms()} ms, or {each} ns each")
}

fn main() {
  var rng = random.new(1), net = build_backbone(edit rng, 1_000_000), paths = List<PathId>()
  measure("paths reserved", () => {
    paths = reserve_paths(edit net, edit rng, path_count)
    paths.size
  })

  Console.print(
    "A path has {paths.sum(path => net.route(path).size) / paths.size} links on average"
  )
  measure("packets on all the paths", () => send_rounds(edit net, paths, 50, 100ms))
  measure("packets on 1,000 paths", () => send_rounds(edit net, paths[..1000], 5000, 100ms))
  measure(
    "packets on 1,000 paths, in steps of 1 ms",
    () => send_rounds(edit net, paths[..1000], 5000, 1ms),
  )

  measure("cuts and repairs, with all the moves that follow", () => {
    for n in 0..20 {
      net.cut(Link(u32(n * 100)))
      _ = net.settle()
      net.repair(Link(u32(n * 100)))
      _ = net.settle()
    }

    20
  })

  measure("changes of bandwidth", () => {
    for bandwidth in [2, 1] {
      for path in paths { net.set_bandwidth(path, bandwidth) }
    }

    2 * paths.size
  })

  var crowded = build_backbone(edit rng, 50)
  measure("requests of a backbone that fills up", () => {
    _ = reserve_paths(edit crowded, edit rng, 20_000)
    20_000
  })
}
