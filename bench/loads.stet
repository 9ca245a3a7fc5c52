// Loads that a shortcut could make far slower than plain searching. Each step has a time limit, and
// the program fails at the first that is over it. The arguments name the loads to run.

import labelpaths { Backbone, Duct, Link, PathId, Topology, TopologyError }
import random { Rng }
import ./common { one_to_ten, other_than, request_paths, router }

data Overdue { step: Text, took: Duration, limit: Duration }

data WrongCount { what: Text, found: Int, expected: Int }

fn within<E>(limit: Duration, step: Str, work: fn() fails E) fails E | Overdue {
  start = Clock.monotonic()
  work()
  check_time(step, Clock.monotonic() - start, limit)
}

fn check_time(step: Str, took: Duration, limit: Duration) {
  Console.print("{step}: {took.ms()} ms, of {limit.ms()}")
  if took > limit { fail Overdue { step, took, limit } }
}

fn check_count(what: Str, found: Int, expected: Int) {
  if found != expected { fail WrongCount { what, found, expected } }
}

fn with_routers(count: Int) -> Topology {
  var topology = Topology.new()
  for _ in 0..count { _ = topology.add_router() }
  topology
}

// What keeps some paths broken. They run between router 0 and the rest of a mesh.
type Obstacle = links_cut | link_full

// Thousands of paths stay broken while others come and go, which frees room again and again.
fn churn_beside_broken_paths(obstacle: Obstacle) {
  size = 300
  var rng = random.new(1), topology = with_routers(size + 1)
  uplinks = List.filled_by(8, n => topology.add_link(router(0), router(1 + n), 1_000_000, 1ms))
  thin = topology.add_link(router(0), router(9), 3, 50ms)
  for n in 0..3 * size {
    from = n % size
    to = if n < size { (from + 1) % size } else { other_than(edit rng, from, size) }
    topology.add_link(router(1 + from), router(1 + to), 1_000_000, (200 + rng.below(2000)) * 1us)
  }

  var net = Backbone.new(topology)
  broken = List.filled_by(10_000, n => {
    far = router(1 + rng.below(size))
    if n % 2 == 0 { net.reserve(router(0), far, 5) } else { net.reserve(far, router(0), 5) }
  })

  for each in uplinks { net.cut(each) }
  if obstacle is :links_cut { net.cut(thin) }
  _ = net.settle()

  within(3s, "50,000 paths replaced beside 10,000 broken ones, {obstacle}", () => {
    for n in 0..50_000 {
      from = if obstacle is :link_full and n % 2 == 0 { 0 } else { 1 + rng.below(size) }
      to = 1 + other_than(edit rng, max(from - 1, 0), size)
      net.release(net.reserve(router(from), router(to), 1, :best_effort))
      check_count("events", net.advance(10ms).size, 0)
    }
  })

  check_count("broken paths", broken.count(path => net.status(path) is :broken), broken.size)
}

// Each leaf is joined to each spine. The leaves are the first routers.
fn two_tiers(leaves: Int, spines: Int, capacity: Int) -> Topology {
  var topology = with_routers(leaves + spines)
  for n in 0..leaves * spines {
    topology.add_link(router(n / spines), router(leaves + n % spines), capacity, 1ms)
  }

  topology
}

fn set_spine_cut(edit net: Backbone, spine: Int, spines: Int, is_cut: Bool) {
  for n in spine..net.topology.link_count() by spines {
    if is_cut { net.cut(Link(u32(n))) } else { net.repair(Link(u32(n))) }
  }
}

fn cut_a_spine(leaves: Int, spines: Int, requests: Int, limit_when_empty: Duration) {
  var net = Backbone.new(two_tiers(leaves, spines, 100)), rng = random.new(1)
  paths = request_paths(edit net, edit rng, requests, leaves, one_to_ten)
  set_spine_cut(edit net, 0, spines, true)
  _ = net.settle()
  within(3s, "a busy spine's links repaired", () => {
    set_spine_cut(edit net, 0, spines, false)
    _ = net.settle()
  })

  for path in paths { net.release(path) }
  _ = net.settle()
  within(limit_when_empty, "the same links cut and repaired, with no paths", () => {
    for is_cut in [true, false] {
      set_spine_cut(edit net, 0, spines, is_cut)
      check_count("events", net.settle().size, 0)
    }
  })
}

fn reroute_after_brief_cuts() {
  var net = Backbone.new(two_tiers(128, 32, 20)), rng = random.new(1)
  paths = request_paths(edit net, edit rng, 20_000, 160, one_to_ten)
  check_count("paths", paths.size, 14_833)

  for _ in 0..10 {
    link = Link(u32(rng.below(128 * 32)))
    net.cut(link)
    _ = net.settle()
    net.repair(link)
    _ = net.settle()
  }

  within(10s, "every path rerouted after ten brief cuts", () => {
    for path in paths { net.reroute(path) }
    _ = net.settle()
  })
}

// A backbone that is put through a whole life. Whatever came before, a call or an event may cost no
// more on average than about ten searches of the backbone for each link of a long route.
type Trial { name: Text, net: Backbone, rng: Rng, route_size: Int, paths: List<PathId> = [] }

// `work` makes this many calls, and then the backbone is run until all is quiet.
fn Trial.step<E>(edit self, what: Str, calls: Int, work: fn(edit Trial) fails E) fails E | Overdue {
  start = Clock.monotonic()
  work(edit self)
  count = calls + @net.settle().size
  limit = 3s + count * @route_size * @net.topology.link_count() / 20 * 1us
  check_time("{@name}, {what}", Clock.monotonic() - start, limit)
}

fn Trial.request(edit self, count: Int) {
  @paths += request_paths(edit @net, edit @rng, count, @net.topology.router_count(), one_to_ten)
}

// `set_cut` starts or ends some failures, in this many calls.
fn Trial.live(
  edit self,
  requests: Int,
  calls: Int,
  set_cut: fn(edit Backbone, Bool) fails TopologyError,
) {
  @step("filling", requests, (edit trial) => trial.request(requests))
  @step("cuts", calls, (edit trial) => set_cut(edit trial.net, true))
  @step("requests while cut", 2000, (edit trial) => trial.request(2000))
  @step("repairs", calls, (edit trial) => set_cut(edit trial.net, false))
  @step("reroutes", @paths.size, (edit trial) => {
    for path in trial.paths {
      trial.net.reroute(path) catch _ {}
    }
  })

  for path in @paths { @net.release(path) }
  within(500ms, "{@name}, cuts and repairs with no paths", () => {
    for is_cut in [true, false] { set_cut(edit @net, is_cut) }
  })
}

// There are about as many requests as will fit.
fn try_drawn_tiers(seed: Int) {
  var rng = random.new(seed)
  (leaves, spines, capacity) = (64 + rng.below(64), 16 + rng.below(16), 15 + rng.below(25))
  spine = rng.below(spines)
  name = "{leaves} leaves and {spines} spines with links of {capacity}"
  net = Backbone.new(two_tiers(leaves, spines, capacity))
  var trial = Trial { name, net, rng, route_size: 2 }
  trial.live(leaves * spines * capacity / 6, leaves, (edit each, is_cut) => {
    set_spine_cut(edit each, spine, spines, is_cut)
  })
}

// Each router is joined to the next by a duct of many links.
fn ring_of_ducts(size: Int, fibres: Int, capacity: Int) -> Topology {
  var topology = with_routers(size)
  for n in 0..size {
    topology.add_duct(List.filled_by(fibres, _ => {
      topology.add_link(router(n), router((n + 1) % size), capacity, 1ms)
    }))
  }

  topology
}

fn cut_a_duct(fibres: Int, rounds: Int, event_count: Int) {
  var net = Backbone.new(ring_of_ducts(20, fibres, 1_000_000))
  for n in 0..rounds * 400 {
    (from, to) = (n / 20 % 20, n % 20)
    if from != to { _ = net.reserve(router(from), router(to), 1) }
  }

  within(10s, "a duct of {fibres} cut under {rounds * 380} paths, and 100 refusals", () => {
    net.cut_duct(Duct(0))
    events = net.settle()
    check_count("events", events.size, event_count)
    check_count("moves", events.count(event => event.kind is :moved), rounds * 102)

    var refusals = 0
    for _ in 0..100 {
      _ = net.reserve(router(0), router(1), 1) catch _ { refusals += 1 }
    }

    check_count("refusals", refusals, 100)
  })
}

// The ring may be crowded or roomy, and may have a chord.
fn try_drawn_ring(seed: Int) {
  var rng = random.new(seed)
  (size, fibres) = (8 + rng.below(24), 16 + rng.below(128))
  capacity = [20, 100, 1_000_000][seed % 3]
  var topology = ring_of_ducts(size, fibres, capacity)
  if rng.chance(0.5) {
    topology.add_link(router(0), router(size / 2), capacity, 50ms)
  }

  duct = Duct(u32(rng.below(size)))
  name = "a ring of {size} ducts with {fibres} links of {capacity}"
  var trial = Trial { name, net: Backbone.new(topology), rng, route_size: size }
  trial.live(1000, 1, (edit net, is_cut) => {
    if is_cut { net.cut_duct(duct) } else { net.repair_duct(duct) }
  })
}

// Two rails, with a rung between each pair of routers. Link n leaves router n along the first rail.
fn ladder(length: Int) -> Topology {
  var topology = with_routers(2 * length)
  for n in 0..2 * length {
    if n % length < length - 1 { topology.add_link(router(n), router(n + 1), 1_000_000, 1ms) }
  }

  for n in 0..length {
    topology.add_link(router(n), router(length + n), 1_000_000, 1ms)
  }

  topology
}

// Reads the count of the link in the middle of a rail 100 times.
fn read_counts(net: Backbone) {
  middle = net.topology.router_count() / 4
  for _ in 0..100 { _ = net.packets_carried(router(middle), Link(u32(middle))) }
}

fn count_on_a_ladder() {
  var net = Backbone.new(ladder(300)), rng = random.new(1)
  for path in request_paths(edit net, edit rng, 8500, 600, one_to_ten) {
    for _ in 0..10 { net.send(path) }
  }

  within(1500ms, "100 counts on a ladder with 85,000 packets", () => read_counts(net))
}

// A count may cost something for each link of each route, and something for each packet, but not
// the product. Some of the packets are on routes that their paths have left.
fn count_on_a_drawn_ladder(seed: Int) {
  var rng = random.new(seed)
  (length, count, packets) = (100 + rng.below(400), 50 + rng.below(500), 20 + rng.below(200))
  var net = Backbone.new(ladder(length))
  paths = request_paths(edit net, edit rng, count, 2 * length, one_to_ten)
  for path in paths.first_items(count / 2) { net.reroute(path) }
  for _ in 0..packets {
    for path in paths { net.send(path) }
    _ = net.advance(length * 1ms / packets)
  }

  links = paths.sum(path => net.route(path).size)
  limit = 200ms + 100 * (links + count * packets) / 20 * 1us
  within(limit, "100 counts on a ladder of {length}, {packets} packets a path", () => {
    read_counts(net)
  })
}

fn main() {
  for name in Env.args() {
    match name {
      "broken" => for obstacle in Obstacle.all { churn_beside_broken_paths(obstacle) }
      "spine" => cut_a_spine(128, 32, 40_000, 1s)
      "large-spine" => cut_a_spine(256, 64, 100_000, 3s)
      "brief" => reroute_after_brief_cuts()
      "tiers" => for seed in 0..3 { try_drawn_tiers(seed) }
      "ducts" => {
        cut_a_duct(48, 50, 43_100)
        cut_a_duct(96, 1, 862)
        cut_a_duct(96, 50, 43_100)
      }
      "rings" => for seed in 0..6 { try_drawn_ring(seed) }
      "ladder" => count_on_a_ladder()
      "ladders" => for seed in 0..6 { count_on_a_drawn_ladder(seed) }
      else => panic("there is no load called {name}")
    }
  }
}
