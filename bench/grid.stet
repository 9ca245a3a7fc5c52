// Times the package on a backbone far larger than most: 1,024 routers in a grid that wraps around.

import labelpaths { Backbone, Bandwidth, Event, Link, PathId, Router, Topology }
import random { Rng }
import ./common { always_one, measure, request_paths, router }

const side = 32
const path_count = 100_000

fn router_at(x: Int, y: Int) -> Router { router(x % side + (y % side) * side) }

fn build_backbone(edit rng: Rng, capacity: Bandwidth) -> Backbone {
  var topology = Topology.new()
  for _ in 0..side * side { _ = topology.add_router() }
  for y in 0..side {
    for x in 0..side {
      for neighbor in [router_at(x + 1, y), router_at(x, y + 1)] {
        topology.add_link(router_at(x, y), neighbor, capacity, (500 + rng.below(2500)) * 1us)
      }
    }
  }

  Backbone.new(topology)
}

fn deliveries(events: [Event]) -> Int { events.count(event => event.kind is :delivered(_, _)) }

// Sends a packet on every path in each round, and returns how many were delivered.
fn send_rounds(edit net: Backbone, paths: [PathId], rounds: Int, pause: Duration) -> Int {
  var delivered = 0
  for _ in 0..rounds {
    for path in paths { net.send(path) }
    delivered += deliveries(net.advance(pause))
  }

  delivered + deliveries(net.settle())
}

fn main() {
  var rng = random.new(1), net = build_backbone(edit rng, 1_000_000), paths = List<PathId>()
  measure("paths reserved", () => {
    paths = request_paths(edit net, edit rng, path_count, side * side, always_one)
    paths.size
  })

  Console.print(
    "A path has {paths.sum(path => net.route(path).size) / paths.size} links on average"
  )
  measure("packets on all the paths", () => send_rounds(edit net, paths, 50, 100ms))
  measure("packets on 1,000 paths", () => send_rounds(edit net, paths[..1000], 5000, 100ms))
  measure(
    "packets on 1,000 paths, in steps of 1 ms",
    () => send_rounds(edit net, paths[..1000], 5000, 1ms),
  )

  measure("cuts and repairs, with all the moves that follow", () => {
    for n in 0..20 {
      net.cut(Link(u32(n * 100)))
      _ = net.settle()
      net.repair(Link(u32(n * 100)))
      _ = net.settle()
    }

    20
  })

  measure("changes of bandwidth", () => {
    for bandwidth in [2, 1] {
      for path in paths { net.set_bandwidth(path, bandwidth) }
    }

    2 * paths.size
  })

  var crowded = build_backbone(edit rng, 50)
  measure("requests of a backbone that fills up", () => {
    _ = request_paths(edit crowded, edit rng, 20_000, side * side, always_one)
    20_000
  })
}
