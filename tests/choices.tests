// Which routes, detours and statuses a backbone gives, checked by trying every route and every cut.
// This shares no code with the package or with tests/plain.

import labelpaths { Event, Leg, Link, PathId, Router, Status }
import ./world { Order, Way, World }

type Route = List<Way>

// What each way that is up would have left if a link were cut.
type Room { left: Map<(Way, Link), Int>, ways: List<Way>, links: List<Link> }

fn Room.of(world: World) -> Room {
  ways = world.ways.filter(way => world.net.topology.is_up(way.link))
  var left = Map<(Way, Link), Int>()
  for cut in world.links() {
    for way, load in world.loads(cut) {
      if ways.has(way) {
        left[(way, cut)] = world.net.topology.capacity(way.link) - load
      }
    }
  }

  Room { left, ways, links: world.links() }
}

fn Room.without(world: World, id: PathId) -> Room {
  var others = copy world
  others.net.release(id)
  Room.of(others)
}

fn Room.fits(self, way: Way, cut: Link, amount: Int) -> Bool {
  @left.get((way, cut)) is some(left) and amount <= left
}

fn Room.always_fits(self, way: Way, amount: Int) -> Bool {
  @links.all(cut => @fits(way, cut, amount))
}

// The ways that a route may take. `held` has those that may be used though they have no room.
fn Room.open_ways(self, bandwidth: Int, held: [Way]) -> List<Way> {
  @ways.filter(way => held.has(way) or @always_fits(way, bandwidth))
}

// Every route over these ways that has no loop.
fn routes(ways: [Way], from: Router, to: Router) -> List<Route> {
  var found = List<Route>()
  onward = ways.filter(way => way.from != from and way.to != from)
  for way in ways.filter(each => each.from == from) {
    if way.to == to {
      found.push([way])
    } else {
      for rest in routes(onward, way.to, to) { found.push([way].list() + rest) }
    }
  }

  found
}

fn delay(route: [Way]) -> Int { route.sum(way => way.delay.micros()) }

fn least_delay(candidates: [Route]) -> Int? { candidates.map(route => delay(route)).min() }

// The detours around a way that have room. One that repeats a way of the route needs twice as much.
fn Room.detours(self, around: Way, route: [Way], bandwidth: Int) -> List<Route> {
  open = @ways.filter(way => {
    way.link != around.link
      and @fits(way, around.link, if route.has(way) { 2 * bandwidth } else { bandwidth })
  })

  routes(open, around.from, around.to)
}

fn Room.can_guard(self, route: [Way], bandwidth: Int) -> Bool {
  route.all(way => not @detours(way, route, bandwidth).is_empty())
}

fn Room.expect_best_detours(self, world: World, legs: [Leg], bandwidth: Int) {
  route = legs.map(leg => world.way(leg.from, leg.link))
  for at, leg in legs {
    (chosen, candidates) = (world.detour_of(leg), @detours(route[at], route, bandwidth))
    expect chosen.is_empty() == candidates.is_empty()
    expect chosen.is_empty()
      or (candidates.has(chosen) and least_delay(candidates) == delay(chosen))
  }
}

fn Room.expect_best_route(self, world: World, legs: [Leg], order: Order, held: [Way]) {
  Order { source, destination, bandwidth } = order
  chosen = legs.map(leg => world.way(leg.from, leg.link))
  open = @open_ways(bandwidth, held)
  candidates = routes(open, source, destination)
  expect candidates.has(chosen)

  // A slower route is taken only to get detours that a quickest one lacks.
  is_guarded = legs.all(leg => not leg.detour.is_empty())
  quickest = candidates.filter(route => least_delay(candidates) == delay(route))
  expect quickest.has(chosen)
    or (is_guarded and quickest.any(route => not @can_guard(route, bandwidth)))

  // The search is greedy, but it never gives up a way that has a detour whatever the route is.
  safe = open.filter(way => not @detours(way, open, bandwidth).is_empty())
  if least_delay(routes(safe, source, destination)) is some(least) {
    expect is_guarded and delay(chosen) <= least
  }
}

test "a new path gets the quickest route and detours that have room" (seed: u32) {
  var world = World.new(seed)
  for step in 0..60 {
    world.step()
    if step % 6 != seed % 6 { continue }

    order = world.random_order()
    var after = world.settled()
    room = Room.of(after)
    id = after.net.reserve(order.source, order.destination, order.bandwidth, :best_effort) catch _ {
      continue
    }

    legs = after.net.route(id)
    room.expect_best_route(after, legs, order, [])
    room.expect_best_detours(after, legs, order.bandwidth)
  }
}

test "a rerouted path gets the quickest that would have room without it" (seed: u32) {
  var world = World.new(seed)
  for step in 0..60 {
    world.step()
    if step % 6 != seed % 6 { continue }

    var after = world.settled()
    id = after.rng.choice(world.paths()) else continue
    room = Room.without(after, id)
    held = if route_of_successor(after, id) is none { after.ways_of(id) } else { List<Way>() }
    after.net.reroute(id) catch _ { continue }
    while not after.net.advance(500us).any(event => event.kind is :moved) {}

    legs = after.net.route(id)
    room.expect_best_route(after, legs, after.order(id), held)
    room.expect_best_detours(after, legs, after.order(id).bandwidth)
  }
}

// The protected route that a new path would get in this one's place, if there is one.
fn route_of_successor(world: World, id: PathId) -> List<Leg>? {
  Order { source, destination, bandwidth } = world.order(id)
  var net = copy world.net
  net.release(id)
  _ = net.settle()
  successor = net.reserve(source, destination, bandwidth) catch _ { return none }
  net.route(successor)
}

test "a rerouted path is protected whenever a new path in its place would be" (seed: u32) {
  var world = World.full(seed)
  for _ in 0..6 {
    world.cut_or_repair()
    _ = world.net.settle()
    if world.rng.choice(world.paths()) is some(id) { world.net.release(id) }

    for id in world.paths() {
      expected = route_of_successor(world, id) else continue
      var net = copy world.net
      net.reroute(id)
      _ = net.settle()
      expect net.status(id) == :protected and net.route(id) == expected
    }
  }
}

fn Room.status(self, world: World, id: PathId) -> Status {
  legs = world.net.route(id)
  cut_legs = legs.filter(leg => not world.net.topology.is_up(leg.link))
  is_guarded = legs.map(leg => {
    not leg.detour.is_empty() and leg.detour.all(link => world.net.topology.is_up(link))
  })

  for at, leg in legs {
    if cut_legs.has(leg) and not is_guarded[at] { return :broken }
  }

  if not cut_legs.is_empty() { return :on_detour }
  if is_guarded.has(false) { return :unprotected }

  for cut in @links {
    for leg in legs {
      taken = if leg.link == cut { world.detour_of(leg) } else { [world.way(leg.from, leg.link)] }
      if not taken.all(way => @fits(way, cut, 0)) { return :unprotected }
    }
  }

  :protected
}

test "once moves are over, a path is protected exactly if it would survive every cut" (seed: u32) {
  var world = World.new(seed)
  for step in 0..60 {
    world.step()
    if step % 3 != seed % 3 { continue }

    calm = world.settled()
    room = Room.of(calm)
    for id in calm.paths() { expect calm.net.status(id) == room.status(calm, id) }
  }
}

// Has the sources hear of repairs until none of them moves, and returns what they then report. So
// nothing has been booked or freed since they looked.
fn last_attempts(edit world: World) -> List<Event> {
  loop {
    world.net.cut(world.spur)
    world.net.repair(world.spur)
    events = world.net.settle()
    if not events.any(event => event.kind is :moved) { return events }
  }
}

test "a source gives up on a route or a detour only if none has room" (seed: u32) {
  var world = World.full(seed)
  for _ in 0..12 {
    world.cut_or_repair()
    _ = world.net.settle()

    for event in last_attempts(edit world) {
      Order { source, destination, bandwidth } = world.order(event.path)
      held = world.ways_of(event.path)
      if event.kind is :left_unguarded(link) {
        around = held.first_where(way => way.link == link) else panic("it's on the route")
        expect Room.without(world, event.path).detours(around, held, bandwidth) == []
      }

      if event.kind is :no_new_route {
        open = Room.without(world, event.path).open_ways(bandwidth, held)
        expect routes(open, source, destination) == []
      }
    }
  }
}

test "a path whose route is cut can be moved to any route that has room" (seed: u32) {
  var world = World.full(seed)
  for _ in 0..12 {
    world.cut_or_repair()
    _ = world.net.settle()
    if world.rng.choice(world.paths()) is some(id) { world.net.release(id) }

    for id in world.paths().filter(each => world.net.status(each) is :on_detour | :broken) {
      Order { source, destination, bandwidth } = world.order(id)
      open = Room.without(world, id).open_ways(bandwidth, world.ways_of(id))
      for route in routes(open, source, destination) {
        var rerouted = copy world.net, moved = copy world.net
        rerouted.reroute(id)
        moved.move_to(id, route.map(way => way.link))
        _ = (rerouted.settle(), moved.settle())

        expect rerouted.status(id) is :protected | :unprotected
        expect moved.route(id).map(leg => leg.link) == route.map(way => way.link)
      }
    }
  }
}
