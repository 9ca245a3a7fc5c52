// What the benchmarks share. Their findings depend on the order of the draws here.

import labelpaths { Backbone, Bandwidth, PathId, Router }
import random { Rng }

pub fn router(number: Int) -> Router { Router(u32(number)) }

// Another router's number, after a first has been drawn.
pub fn other_than(edit rng: Rng, first: Int, count: Int) -> Int {
  (first + 1 + rng.below(count - 1)) % count
}

// Asks for a path between two of the first routers. It draws the source, then the destination, and
// then the bandwidth.
pub fn request_path(
  edit net: Backbone,
  edit rng: Rng,
  among: Int,
  draw_bandwidth: fn(edit Rng) -> Bandwidth,
) -> PathId {
  source = rng.below(among)
  destination = other_than(edit rng, source, among)
  net.reserve(router(source), router(destination), draw_bandwidth(edit rng))
}

// Makes this many such requests, and returns the paths that are accepted.
pub fn request_paths(
  edit net: Backbone,
  edit rng: Rng,
  count: Int,
  among: Int,
  draw_bandwidth: fn(edit Rng) -> Bandwidth,
) -> List<PathId> {
  var paths = List<PathId>()
  for _ in 0..count {
    paths.push(request_path(edit net, edit rng, among, draw_bandwidth) catch _ { continue })
  }

  paths
}

pub fn always_one(edit _rng: Rng) -> Bandwidth { 1 }

pub fn one_to_ten(edit rng: Rng) -> Bandwidth { 1 + rng.below(10) }

// Runs some work that returns how many things it did, and prints how long it and each took.
pub fn measure<E>(what: Str, work: fn() -> Int fails E) fails E {
  start = Clock.monotonic()
  count = work()
  time = Clock.monotonic() - start
  each = (time.micros() * 1000 / count).with_commas()
  Console.print("{what}: {count.with_commas()} in {time.ms()} ms, or {each} ns each")
}
