// A small, crowded backbone that an operator does random things to, through the public calls alone.

import labelpaths { Backbone, Duct, Event, Leg, Link, PathId, Protection, Router, Topology }
import random

pub data Order { source: Router, destination: Router, bandwidth: Int }

// One direction of a link.
pub data Way { from: Router, to: Router, link: Link, delay: Duration }

// The cut of a duct, or else of one link.
pub data Failure { links: List<Link>, duct: Duct? = none }

pub data World {
  net: Backbone,
  rng: random.Rng,
  ways: List<Way>,
  failures: List<Failure>,
  cuts: List<Failure> = [],            // Those that haven't been repaired.
  spur: Link,                          // No detour goes around it, or over it.
  orders: Map<PathId, Order> = Map(),  // This keeps released paths too.
  in_flight: Map<Int, PathId> = Map(),
}

// A ring with a few more links, some of them parallel or taking no time, and one router on a spur.
// A test that calls this is run without ducts, and again with them.
pub fn World.new(seed: Int) -> World {
  var rng = random.new(seed), topology = Topology.new(), ways = List<Way>()
  size = 3 + rng.below(4)
  routers = List.filled_by(size + 1, _ => topology.add_router())

  var ends = List.filled_by(size, n => (n, (n + 1) % size))
  ends.push((0, size))
  for _ in 0..rng.below(7) {
    n = rng.below(size)
    ends.push((n, (n + 1 + rng.below(size - 1)) % size))
  }

  for (a, b) in ends {
    (from, to) = (routers[a], routers[b])
    (capacity, delay) = (3 + rng.below(8), rng.below(4) * 1ms)
    link = topology.add_link(from, to, capacity, delay)
    ways.extend([Way { from, to, link, delay }, Way { from: to, to: from, link, delay }])
  }

  spur = Link(u32(size))
  var failures = List.filled_by(ends.size, n => Failure { links: [Link(u32(n))] })
  others = failures.map(failure => failure.links[0]).filter(link => link != spur)
  for _ in 0..each(0, 1 + rng.below(4)) {
    links = rng.sample(others, 2 + rng.below(2))
    failures.push(Failure { links, duct: topology.add_duct(links) })
  }

  World { net: Backbone.new(topology), rng, ways, failures, spur }
}

// One that has about as many paths as will fit.
pub fn World.full(seed: Int) -> World {
  var world = World.new(seed)
  for _ in 0..40 {
    world.reserve() catch _ {}
  }

  world
}

pub fn World.paths(self) -> List<PathId> { @orders.keys().filter(id => @net.has(id)) }

pub fn World.order(self, id: PathId) -> Order { @orders.get(id) else panic("it was reserved") }

pub fn World.links(self) -> List<Link> {
  List.filled_by(@net.topology.link_count(), n => Link(u32(n)))
}

pub fn World.routers(self) -> List<Router> {
  List.filled_by(@net.topology.router_count(), n => Router(u32(n)))
}

pub fn World.way(self, from: Router, link: Link) -> Way {
  @ways.first_where(way => way.from == from and way.link == link) else panic("the link isn't there")
}

pub fn World.across(self, from: Router, link: Link) -> Router { @way(from, link).to }

pub fn World.ways_of(self, id: PathId) -> List<Way> {
  @net.route(id).map(leg => @way(leg.from, leg.link))
}

pub fn World.detour_of(self, leg: Leg) -> List<Way> {
  var ways = List<Way>()
  for link in leg.detour { ways.push(@way(ways.last()?.to else leg.from, link)) }
  ways
}

// A plain count of the bandwidth on each way, from the routes alone, if these links were down too.
// It leaves out the old and coming routes of paths that are moving.
pub fn World.loads(self, also_down: [Link]) -> Map<Way, Int> {
  var totals = Map.of(@ways, way => (way, 0))
  for id in @paths() {
    for leg in @net.route(id) {
      var taken = [@way(leg.from, leg.link)].list()
      if not @net.topology.is_up(leg.link) or also_down.has(leg.link) { taken += @detour_of(leg) }
      for way in taken { totals.get_or_insert(way, 0) += @order(id).bandwidth }
    }
  }

  totals
}

// A copy in which all the moves are over, and all the packets have ended.
pub fn World.settled(self) -> World {
  var world = copy self
  _ = world.net.settle()
  world
}

// Makes one random request, and returns false if it was refused.
pub fn World.request(edit self) -> Bool {
  @make_request() catch _ { return false }
  true
}

fn World.make_request(edit self) {
  paths = @paths()
  match @rng.below(15) {
    0..=3 => @reserve()
    4 => if @rng.choice(paths) is some(id) { @net.release(id) }
    5 => if @rng.choice(paths) is some(id) { @net.reroute(id) }
    6..=8 => if @rng.choice(paths) is some(id) {
      route = @wander(@order(id))
      @net.move_to(id, route)
    }
    9..=11 => if @rng.choice(paths) is some(id) { @set_bandwidth(id, @rng.below(7)) }
    else => @cut_or_repair()
  }
}

pub fn World.cut(edit self, failure: Failure) {
  if failure.duct is some(duct) { @net.cut_duct(duct) } else { @net.cut(failure.links[0]) }
  @cuts.push_unique(failure)
}

pub fn World.repair(edit self, failure: Failure) {
  if failure.duct is some(duct) { @net.repair_duct(duct) } else { @net.repair(failure.links[0]) }
  @cuts.retain(other => other != failure)
}

pub fn World.random_failure(edit self) -> Failure { @failures[@rng.below(@failures.size)] }

pub fn World.cut_or_repair(edit self) {
  if @rng.below(3) < @cuts.size {
    @repair(@cuts[@rng.below(@cuts.size)])
  } else {
    @cut(@random_failure())
  }
}

// The failures that take a link out.
pub fn World.failures_of(self, link: Link) -> List<Failure> {
  @failures.filter(failure => failure.links.has(link))
}

pub fn World.random_order(edit self) -> Order {
  routers = @routers()
  ends = @rng.sample(routers, 2)
  Order { source: ends[0], destination: ends[1], bandwidth: @rng.below(5) }
}

fn World.reserve(edit self) {
  order = @random_order()
  protection: Protection = if @rng.chance(0.8) { :required } else { :best_effort }
  id = @net.reserve(order.source, order.destination, order.bandwidth, protection)
  @orders[id] = order
}

pub fn World.set_bandwidth(edit self, id: PathId, bandwidth: Int) {
  @net.set_bandwidth(id, bandwidth)
  @orders[id] = Order { ..@order(id), bandwidth }
}

// A random route without loops, which may stop short of the destination.
fn World.wander(edit self, order: Order) -> List<Link> {
  var at = order.source, seen = Set.of([at]), links = List<Link>()
  while at != order.destination {
    way = @rng.choice(@ways.filter(each => each.from == at and not seen.has(each.to))) else break
    links.push(way.link)
    seen.add(way.to)
    at = way.to
  }

  links
}

pub fn World.send_on_every_path(edit self) {
  for id in @paths() {
    packet = @net.send(id)
    @in_flight[packet] = id
  }
}

// Makes a request, sends some packets, and lets too little time pass for much to finish.
pub fn World.step(edit self) -> ignorable List<Event> {
  _ = @request()
  @send_on_every_path()
  @net.advance(@rng.below(6) * 500us)
}
