// Times loads that are unlike the study's, to see that tuning for that hasn't slowed them. What
// it counts is events, but for the last load.

import labelpaths { Backbone, Link, PathId, Router, Topology }
import random { Rng }
import ./common { always_one, measure, other_than, request_path }

// A ring, with this many more links between random routers.
fn build(edit rng: Rng, size: Int, chords: Int, delay_of: fn(Int) -> Duration) -> Backbone {
  var topology = Topology.new()
  routers = List.filled_by(size, _ => topology.add_router())
  for n in 0..size + chords {
    a = if n < size { n } else { rng.below(size) }
    b = if n < size { (a + 1) % size } else { other_than(edit rng, a, size) }
    topology.add_link(routers[a], routers[b], 1_000_000, delay_of(rng.below(1000)))
  }

  Backbone.new(topology)
}

// These backbones are roomy, so a refusal ends the program.
fn reserve(edit net: Backbone, edit rng: Rng, count: Int) -> List<PathId> {
  size = net.topology.router_count()
  List.filled_by(count, _ => request_path(edit net, edit rng, size, always_one))
}

// Returns the number of events.
fn send(edit net: Backbone, paths: [PathId], steps: Int, each_step: Int, pause: Duration) -> Int {
  var events = 0
  for step in 0..steps {
    for n in 0..each_step { net.send(paths[(step * each_step + n) % paths.size]) }
    events += net.advance(pause).size
  }

  events
}

fn cut_and_repair(edit net: Backbone) -> Int {
  net.cut(Link(0))
  events = net.settle().size
  net.repair(Link(0))
  events + net.settle().size
}

fn exercise(
  edit rng: Rng,
  size: Int,
  chords: Int,
  paths: Int,
  delay_of: fn(Int) -> Duration,
) -> Int {
  var net = build(edit rng, size, chords, delay_of)
  ids = reserve(edit net, edit rng, paths)
  send(edit net, ids, 20, paths, 1ms) + cut_and_repair(edit net)
}

fn usual_delay(draw: Int) -> Duration { (200 + 15 * draw) * 1us }

fn main() {
  var rng = random.new(1)
  measure("20,000 triangles", () => {
    List.filled_by(20_000, _ => exercise(edit rng, 3, 0, 1, usual_delay)).sum()
  })

  measure("2,000 backbones of 8 routers", () => {
    List.filled_by(2000, _ => exercise(edit rng, 8, 4, 20, usual_delay)).sum()
  })

  measure("a ring of 600", () => exercise(edit rng, 600, 0, 100, usual_delay))
  measure("100,000 routers", () => exercise(edit rng, 100_000, 100_000, 30, usual_delay))
  measure("equal delays", () => exercise(edit rng, 300, 400, 5000, _ => 1ms))
  measure("no delays", () => exercise(edit rng, 300, 400, 5000, _ => 0s))
  measure("delays of 1 us to 1 hour", () => {
    exercise(edit rng, 300, 400, 5000, draw => (1 << (draw % 32)) * 1us)
  })

  var net = build(edit rng, 300, 400, usual_delay), near = build(edit rng, 300, 400, _ => 5us)
  (paths, near_paths) = (reserve(edit net, edit rng, 5000), reserve(edit near, edit rng, 5000))
  measure("one packet a microsecond", () => send(edit net, paths, 2_000_000, 1, 1us))
  measure("one packet a second", () => send(edit net, paths, 2_000_000, 1, 1s))
  measure("5 million packets at once", () => send(edit net, paths, 1, 5_000_000, 1s))
  measure("links of 5 us", () => send(edit near, near_paths, 2000, 1000, 1ms))

  var total = 0
  measure("steps with ten counters read at each", () => {
    for _ in 0..2000 {
      _ = send(edit net, paths, 1, 1000, 1ms)
      for n in 0..10 { total += net.packets_carried(Router(u32(n)), Link(u32(n))) }
    }

    2000
  })

  Console.print("The counters added up to {total.with_commas()}")
}
