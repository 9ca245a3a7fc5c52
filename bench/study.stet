// Times an operator's study of a busy backbone: an irregular mesh is filled with paths, and then
// carries packets while paths are moved and replaced, and links or ducts are cut and repaired.
//
// What it finds goes to standard output, so that two builds can be compared. Times go to the log.

import labelpaths { Backbone, Bandwidth, Duct, Event, Link, PathId, Topology }
import random { Rng }
import ./common { request_path }

const router_count = 500
const link_count = 1200
const busy_routers = 40
const request_count = 50_000
const busy_paths = 2000
const step_count = 20_000
const packets_per_step = 1000
const steps_per_cut = 200

const capacities: List<Bandwidth> = [10_000, 40_000, 40_000, 100_000]  // In Mb/s.
const bandwidths: List<Bandwidth> = [1, 2, 5, 10, 20, 50, 100, 155, 200]

data Place { x: Int, y: Int }  // In the microseconds that light takes.

fn Place.distance(self, other: Place) -> Int {
  ((@x - other.x).pow(2) + (@y - other.y).pow(2)).isqrt()
}

// Each router is joined to the two nearest of those before it, so the first ones form a core of
// long links. The remaining links join routers that are fairly near each other.
fn build_mesh(edit rng: Rng, duct_count: Int) -> Topology {
  places = List.filled_by(router_count, _ => Place { x: rng.below(30_000), y: rng.below(20_000) })
  var ends = List<(Int, Int)>()
  for a in 1..router_count {
    for b in nearest_first(places[..a], places[a]).first_items(2) { ends.push((a, b)) }
  }

  while ends.size < link_count {
    a = rng.below(router_count)
    ends.push((a, nearest_first(places, places[a])[3 + rng.below(60)]))
  }

  var topology = Topology.new()
  routers = places.map(_ => topology.add_router())
  for (a, b) in ends {
    delay = places[a].distance(places[b]).clamp(200, 15_000) * 1us
    topology.add_link(routers[a], routers[b], capacities[rng.below(capacities.size)], delay)
  }

  for _ in 0..duct_count { topology.add_duct(neighbouring_links(ends, edit rng)) }
  topology
}

// Two to six links, each of which touches one of those before it.
fn neighbouring_links(ends: [(Int, Int)], edit rng: Rng) -> List<Link> {
  var chosen = [rng.below(ends.size)].list()
  size = 2 + rng.below(5)
  while chosen.size < size {
    (a, b) = ends[chosen[rng.below(chosen.size)]]
    touching =
      List.filled_by(ends.size, n => n).filter(n => [a, b].has(ends[n].0) or [a, b].has(ends[n].1))
    chosen.push_unique(touching[rng.below(touching.size)])
  }

  chosen.map(n => Link(u32(n)))
}

fn nearest_first(places: [Place], from: Place) -> List<Int> {
  distances = places.map(place => place.distance(from))
  var numbers = List.filled_by(places.size, n => n)
  numbers.sort_by_int(n => distances[n])
  numbers
}

data Findings {
  refused: Int = 0,
  delivered: Int = 0,
  lost: Int = 0,
  moved: Int = 0,
  other_events: Int = 0,
  seen_protected: Int = 0,
  digest: u64 = 0,  // Of every event, in order.
}

fn Findings.read(edit self, events: [Event]) {
  for event in events {
    var detail = 0
    match event.kind {
      :delivered(packet, _) => (@delivered, detail) = (@delivered + 1, packet)
      :lost(packet, _) => (@lost, detail) = (@lost + 1, packet)
      :moved => @moved += 1
      else => @other_events += 1
    }

    @digest = @digest.rotate_left(5) +% (u64(event.path) ^ u64.wrap(event.at.micros() ^ detail))
  }
}

type Study { net: Backbone, rng: Rng, paths: List<PathId> = [], findings: Findings = Findings {} }

fn draw_bandwidth(edit rng: Rng) -> Bandwidth { bandwidths[rng.below(bandwidths.size)] }

fn Study.request(edit self) -> PathId? {
  among = if @rng.below(2) == 0 { busy_routers } else { router_count }
  request_path(edit @net, edit @rng, among, draw_bandwidth) catch _ {
    @findings.refused += 1
    return none
  }
}

fn Study.send_packets(edit self) {
  for n in 0..packets_per_step {
    among = if n % 5 == 4 { @paths.size } else { busy_paths }
    @net.send(@paths[@rng.below(among)])
  }
}

fn Study.reroute_one(edit self) {
  @net.reroute(@paths[@rng.below(@paths.size)]) catch _ { @findings.refused += 1 }
}

fn Study.replace_one(edit self) {
  at = @rng.below(@paths.size)
  @net.release(@paths[at])
  loop {
    @paths[at] = @request() else continue
    return
  }
}

fn Study.carry_packets(edit self) {
  duct_count = @net.topology.duct_count()
  var cut: u32 = 0
  for step in 0..step_count {
    @send_packets()
    if step % 2 == 0 { @reroute_one() } else { @replace_one() }

    if step % steps_per_cut == 50 {
      cut = u32(@rng.below(if duct_count > 0 { duct_count } else { link_count }))
      if duct_count > 0 { @net.cut_duct(Duct(cut)) } else { @net.cut(Link(cut)) }
      @findings.seen_protected += @paths.count(path => @net.status(path) is :protected)
    }

    if step % steps_per_cut == 150 {
      if duct_count > 0 { @net.repair_duct(Duct(cut)) } else { @net.repair(Link(cut)) }
    }

    @findings.read(@net.advance(1ms))
  }

  @findings.read(@net.settle())
}

fn run_study(seed: Int, duct_count: Int) {
  var rng = random.new(seed)
  var study = Study { net: Backbone.new(build_mesh(edit rng, duct_count)), rng }

  start = Clock.monotonic()
  for _ in 0..request_count {
    if study.request() is some(path) { study.paths.push(path) }
  }

  filled = Clock.monotonic()
  study.carry_packets()
  Log.line(
    "reserving: {(filled - start).ms()} ms, the rest: {(Clock.monotonic() - filled).ms()} ms"
  )
  Console.print("{study.paths.size} paths, {study.findings}")
}

// The arguments are how many studies to run, each on a mesh of its own, and how many ducts each
// has. If there are any, the cuts are of ducts.
fn main() {
  args = Env.args()
  for seed in 0..(args.get(0)?.to_int() else 5) { run_study(seed, args.get(1)?.to_int() else 0) }
}
