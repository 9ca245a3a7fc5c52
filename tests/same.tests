// The package gives every answer that the plain backbone does, down to ties, ids and label numbers.

import labelpaths { Backbone, Duct, Link, PathId, Protection, Router, Topology }
import random { Rng }
import ./plain/backbone as plain
import ./plain/label_path as plain_path
import ./plain/topology as plain_topology

// What the links' delays are like.
type Delays = equal | often_zero | metro | continental | extreme

fn Delays.draw(self, edit rng: Rng) -> Duration {
  match self {
    :equal => 1ms
    :often_zero => rng.below(3) * 1ms
    :metro => rng.below(700) * 1us
    :continental => (200 + rng.below(14_800)) * 1us
    :extreme => [0s, 1us, 1024us, 30ms, 2s, 1h][rng.below(6)]
  }
}

// Two backbones that are given the same calls. Their types differ, so answers are compared as text.
type Twins {
  fast: Backbone,
  slow: plain.Backbone,
  rng: Rng,
  delays: Delays,
  ends: List<(u32, u32)>,  // By link.
  paths: List<u64> = [],   // Some of these have been released.
  cut_ducts: List<u32> = [],
}

// A random tree, with up to twice as many links again.
fn Twins.new(seed: Int, delays: Delays, size: Int, capacity: Int) -> Twins {
  var rng = random.new(seed)
  var ends = List.filled_by(size - 1, n => (u32(n + 1), u32(rng.below(n + 1))))
  for _ in 0..size + rng.below(size) {
    a = rng.below(size)
    ends.push((u32(a), u32((a + 1 + rng.below(size - 1)) % size)))
  }

  Twins.joining(ends, rng, delays, size, capacity)
}

// A test that calls this is run with just these ducts, and again with some random ones too.
fn Twins.joining(
  ends: [(u32, u32)],
  take rng: Rng,
  delays: Delays,
  size: Int,
  capacity: Int,
  ducts: [List<u32>] = [],
) -> Twins {
  var fast = Topology.new(), slow = plain_topology.Topology.new()
  for _ in 0..size { _ = (fast.add_router(), slow.add_router()) }
  for (a, b) in ends {
    (room, delay) = (capacity / 4 + rng.below(capacity), delays.draw(edit rng))
    fast.add_link(Router(a), Router(b), room, delay)
    slow.add_link(plain_topology.Router(a), plain_topology.Router(b), room, delay)
  }

  for _ in 0..each(0, 1 + rng.below(ends.size / 2)) {
    links = List.filled_by(1 + rng.below(4), _ => u32(rng.below(ends.size)))
    fast.add_duct(links.map(n => Link(n)))
    slow.add_duct(links.map(n => plain_topology.Link(n)))
  }

  for links in ducts {
    fast.add_duct(links.map(n => Link(n)))
    slow.add_duct(links.map(n => plain_topology.Link(n)))
  }

  Twins { fast: Backbone.new(fast), slow: plain.Backbone.new(slow), rng, delays, ends }
}

fn answer<E: Shown>(call: fn() -> Text fails E) -> Text {
  call() catch e { "{e}" }
}

fn outcome<E: Shown>(call: fn() fails E) -> Text {
  call() catch e { return "{e}" }
  "done"
}

fn Twins.reserve(edit self) {
  size = @fast.topology.router_count()
  (a, b, bandwidth) = (u32(@rng.below(size)), u32(@rng.below(size)), @rng.below(6))
  is_required = @rng.chance(0.7)
  (from, to) = (plain_topology.Router(a), plain_topology.Router(b))

  wish: Protection = if is_required { :required } else { :best_effort }
  slow_wish: plain_path.Protection = if is_required { :required } else { :best_effort }
  got = answer(() => "{@fast.reserve(Router(a), Router(b), bandwidth, wish)}")
  expect got == answer(() => "{@slow.reserve(from, to, bandwidth, slow_wish)}")

  if got.to_u64() is some(id) { @paths.push(id) }
}

fn Twins.any_path(edit self) -> (PathId, plain_path.PathId) {
  id = @rng.choice(@paths) else 0
  (PathId(id), plain_path.PathId(id))
}

fn Twins.release(edit self) {
  (a, b) = @any_path()
  expect outcome(() => @fast.release(a)) == outcome(() => @slow.release(b))
  if @rng.chance(0.7) { @paths.retain(id => id != u64(a)) }
}

fn Twins.set_bandwidth(edit self) {
  ((a, b), bandwidth) = (@any_path(), @rng.below(10))
  expect outcome(() => @fast.set_bandwidth(a, bandwidth))
    == outcome(() => @slow.set_bandwidth(b, bandwidth))
}

fn Twins.reroute(edit self) {
  (a, b) = @any_path()
  expect outcome(() => @fast.reroute(a)) == outcome(() => @slow.reroute(b))
}

// Moves a path to a random walk, which may stop short of its destination.
fn Twins.move(edit self) {
  (a, b) = @any_path()
  legs = @fast.route(a) catch _ { return }
  var at = u32(legs[0].from), seen = [at].list(), links = List<u32>()
  while at != u32(legs[legs.size - 1].to) {
    var ways = List<(u32, u32)>()
    for link, (x, y) in @ends {
      if x == at and not seen.has(y) { ways.push((u32(link), y)) }
      if y == at and not seen.has(x) { ways.push((u32(link), x)) }
    }

    (link, next) = @rng.choice(ways) else break
    links.push(link)
    seen.push(next)
    at = next
  }

  expect outcome(() => @fast.move_to(a, links.map(n => Link(n))))
    == outcome(() => @slow.move_to(b, links.map(n => plain_topology.Link(n))))
}

// The duct may be cut already, or whole, or unknown.
fn Twins.cut_or_repair_duct(edit self) {
  if @rng.below(3) < @cut_ducts.size {
    duct = @cut_ducts.swap_remove(@rng.below(@cut_ducts.size))
    expect outcome(() => @fast.repair_duct(Duct(duct)))
      == outcome(() => @slow.repair_duct(plain_topology.Duct(duct)))
  } else {
    duct = u32(@rng.below(@fast.topology.duct_count() + 1))
    @cut_ducts.push(duct)
    expect outcome(() => @fast.cut_duct(Duct(duct)))
      == outcome(() => @slow.cut_duct(plain_topology.Duct(duct)))
  }
}

fn Twins.cut_or_repair(edit self) {
  if @fast.topology.duct_count() > 0 and @rng.chance(0.4) {
    @cut_or_repair_duct()
    return
  }

  down = List.filled_by(@ends.size, n => u32(n)).filter(n => not @fast.topology.is_up(Link(n)))
  if @rng.below(4) < down.size {
    link = down[@rng.below(down.size)]
    @fast.repair(Link(link))
    @slow.repair(plain_topology.Link(link))
  } else {
    @cut_link()
  }
}

fn Twins.cut_link(edit self) {
  link = u32(@rng.below(@ends.size))
  @fast.cut(Link(link))
  @slow.cut(plain_topology.Link(link))
}

fn Twins.send(edit self, count: Int) {
  for _ in 0..count {
    (a, b) = @any_path()
    expect (@fast.send(a) catch _ { -1 }) == (@slow.send(b) catch _ { -1 })
  }
}

fn Twins.advance(edit self, by: Duration) { expect "{@fast.advance(by)}" == "{@slow.advance(by)}" }

fn Twins.settle(edit self) {
  expect "{@fast.settle()}" == "{@slow.settle()}"
  expect @fast.now() == @slow.now()
}

fn Twins.compare_statuses(self) {
  for id in @paths {
    (a, b) = (PathId(id), plain_path.PathId(id))
    expect @fast.has(a) == @slow.has(b)
    expect answer(() => "{@fast.status(a)}") == answer(() => "{@slow.status(b)}")
  }
}

fn Twins.compare_reports(self) {
  for id in @paths {
    (a, b) = (PathId(id), plain_path.PathId(id))
    expect answer(() => "{@fast.bandwidth(a)}") == answer(() => "{@slow.bandwidth(b)}")
    expect answer(() => "{@fast.route(a)}") == answer(() => "{@slow.route(b)}")
    expect answer(() => "{@fast.traceroute(a)}") == answer(() => "{@slow.traceroute(b)}")
  }

  for n, (x, y) in @ends {
    for end in [x, y] {
      (router, link) = (Router(end), Link(u32(n)))
      (slow_router, slow_link) = (plain_topology.Router(end), plain_topology.Link(u32(n)))
      expect "{@fast.usage(router, link)}" == "{@slow.usage(slow_router, slow_link)}"
      expect @fast.packets_carried(router, link) == @slow.packets_carried(slow_router, slow_link)
      expect @fast.topology.is_up(link) == @slow.topology.is_up(slow_link)
      expect @fast.labels_in_use(router) == @slow.labels_in_use(slow_router)
    }
  }
}

fn Twins.play(edit self, steps: Int, most_packets: Int) {
  for _ in 0..steps {
    match @rng.below(12) {
      0..=3 => @reserve()
      4 => @release()
      5..=6 => @reroute()
      7..=8 => @move()
      else => @cut_or_repair()
    }

    if @rng.chance(0.3) { @set_bandwidth() }
    @compare_statuses()
    @send(@rng.below(most_packets))
    if @rng.chance(0.7) { @advance(@delays.draw(edit @rng) * @rng.below(4) / 2) }
    if @rng.chance(0.02) { @settle() }
    if @rng.chance(0.1) { @compare_reports() }
  }

  @settle()
  @compare_statuses()
  @compare_reports()
}

test "a small, crowded backbone gives the plain one's answers" (seed: u32, delays: Delays) {
  var twins = Twins.new(seed, delays, 2 + seed % 11, 12)
  twins.play(80, 8)
}

test "a backbone with many broken paths gives the plain one's answers" (seed: u32, delays: Delays) {
  var twins = Twins.new(seed, delays, 3 + seed % 6, 24)
  for _ in 0..60 { twins.reserve() }
  for _ in 0..twins.ends.size / 3 { twins.cut_link() }
  for _ in 0..60 {
    match twins.rng.below(8) {
      0 => twins.reserve()
      1 => twins.release()
      2 => twins.reroute()
      3 => twins.cut_link()
      4 => twins.cut_or_repair()
      else => twins.set_bandwidth()
    }

    if twins.rng.chance(0.3) { twins.settle() } else { twins.advance(twins.rng.below(8) * 1ms) }
  }

  twins.settle()
  twins.compare_reports()
}

test "a busy mesh gives the plain one's answers" {
  set_time_limit(120s)
  var twins = Twins.new(1, each(Delays.all), 60, 80)
  for _ in 0..600 { twins.reserve() }
  twins.play(150, 400)
}

test "a long history on a few routers gives the plain one's answers" {
  set_time_limit(120s)
  var twins = Twins.new(2, each(Delays.all), 9, 30)
  twins.play(1500, 6)
}

test "a clock that runs into its end gives the plain one's answers" (seed: u32) {
  var twins = Twins.new(seed, :continental, 6, 20)
  twins.advance(Duration.from_seconds(Int.max_value()) - 100ms)
  twins.play(40, 8)
}

test "thousands of packets on one path are counted as the plain backbone counts them" {
  var twins = Twins.new(3, :continental, 6, 100)
  while twins.paths.is_empty() { twins.reserve() }
  for _ in 0..4 {
    twins.send(2500)
    twins.compare_reports()
    twins.advance(4ms)
  }

  twins.play(5, 2500)
}

test "a slot that is used hundreds of times gives the plain backbone's ids" {
  var twins = Twins.new(4, :equal, 3, 100)
  for _ in 0..600 {
    twins.reserve()
    id = twins.paths.last() else continue
    expect outcome(() => twins.fast.release(PathId(id)))
      == outcome(() => twins.slow.release(plain_path.PathId(id)))
  }

  expect twins.paths.size > 256
  twins.play(20, 8)
}

test "a ring, whose long detours are swept away when unused, gives the plain backbone's answers" {
  set_time_limit(120s)
  ends = List.filled_by(60, n => (u32(n), u32((n + 1) % 60))) + [(u32(0), u32(2))]
  var twins = Twins.joining(ends, random.new(5), each(:often_zero, :continental), 60, 60)
  twins.play(200, 6)
}

test "a ring of ducts with several links each gives the plain one's answers" (
  seed: u32,
  delays: Delays,
) {
  var rng = random.new(seed), ends = List<(u32, u32)>(), ducts = List<List<u32>>()
  size = 3 + rng.below(3)
  for n in 0..size + rng.below(3) {
    fibres = 1 + rng.below(6)
    ducts.push(List.filled_by(fibres, k => u32(ends.size + k)))
    ends.grow_by(fibres, (u32(n % size), u32((n + 1 + n / size) % size)))
  }

  var twins = Twins.joining(ends, rng, delays, size, 6, ducts)
  for _ in 0..20 { twins.reserve() }
  twins.play(40, 2)
}

test "a backbone that begins with links down gives the plain one's answers" (seed: u32) {
  var twins = Twins.new(seed, :continental, 6, 20)
  for _ in 0..3 { twins.cut_or_repair() }
  twins.fast = Backbone.new(twins.fast.topology)
  twins.slow = plain.Backbone.new(twins.slow.topology)
  twins.play(40, 8)
}
