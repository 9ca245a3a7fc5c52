// Which routes, detours and statuses a backbone gives, checked by trying every route and every
// failure. This shares no code with the package or with tests/plain.

import labelpaths { Event, Leg, Link, PathId, Router, Status }
import ./helpers { links_of }
import ./world { Failure, Order, Way, World }

type Route = List<Way>

// What each way that is up would have left after each failure, which is named by its position.
type Room { left: Map<(Way, Int), Int>, ways: List<Way>, failures: List<Failure> }

fn Room.of(world: World) -> Room {
  ways = world.ways.filter(way => world.net.topology.is_up(way.link))
  var left = Map<(Way, Int), Int>()
  for cut, failure in world.failures {
    for way, load in world.loads(failure.links) {
      if ways.has(way) {
        left[(way, cut)] = world.net.topology.capacity(way.link) - load
      }
    }
  }

  Room { left, ways, failures: world.failures }
}

fn Room.without(world: World, id: PathId) -> Room {
  var others = copy world
  others.net.release(id)
  Room.of(others)
}

fn Room.fits(self, way: Way, cut: Int, amount: Int) -> Bool {
  @left.get((way, cut)) is some(left) and amount <= left
}

fn Room.always_fits(self, way: Way, amount: Int) -> Bool {
  every cut in 0..@failures.size { @fits(way, cut, amount) }
}

// The ways that a route may take. `held` has those that may be used though they have no room.
fn Room.open_ways(self, bandwidth: Int, held: [Way]) -> List<Way> {
  @ways.filter(way => held.has(way) or @always_fits(way, bandwidth))
}

// Every route over these ways that has no loop.
fn routes(ways: [Way], from: Router, to: Router) -> List<Route> {
  var found = List<Route>()
  onward = ways.filter(way => way.from != from and way.to != from)
  for way in ways.filter(each => each.from == from) {
    if way.to == to {
      found.push([way])
    } else {
      for rest in routes(onward, way.to, to) { found.push([way].list() + rest) }
    }
  }

  found
}

fn delay(route: [Way]) -> Int { route.sum(way => way.delay.micros()) }

fn least_delay(candidates: [Route]) -> Int? { candidates.map(route => delay(route)).min() }

// A link of a route, and the ways that its detour takes.
type Choice = (Link, List<Way>)

// The detours around a way that have room beside the route and those already chosen, after each
// failure that would start them.
fn Room.detours(self, around: Way, route: [Way], chosen: [Choice], bandwidth: Int) -> List<Route> {
  var open = copy @ways
  for cut, failure in @failures {
    if not failure.links.has(around.link) { continue }

    started = chosen.filter(((link, _)) => failure.links.has(link))
    open.retain(way => {
      times = 1 + Int(route.has(way)) + started.count(((_, detour)) => detour.has(way))
      not failure.links.has(way.link) and @fits(way, cut, times * bandwidth)
    })
  }

  routes(open, around.from, around.to)
}

// Whether the rest of a route gets all its detours, whichever of the quickest is chosen each time.
fn Room.can_guard(self, route: [Way], chosen: [Choice], bandwidth: Int) -> Bool {
  way = route.get(chosen.size) else return true
  candidates = @detours(way, route, chosen, bandwidth)
  shares_a_duct = @failures.any(failure => {
    failure.links.has(way.link)
      and route[chosen.size + 1..].any(later => failure.links.has(later.link))
  })

  least = least_delay(candidates) else return false
  quickest = candidates.filter(detour => delay(detour) == least)
  quickest.first_items(if shares_a_duct { quickest.size } else { 1 })
    .all(detour => @can_guard(route, chosen + [(way.link, detour)], bandwidth))
}

fn Room.expect_best_detours(self, world: World, legs: [Leg], bandwidth: Int) {
  route = legs.map(leg => world.way(leg.from, leg.link))
  choices = legs.map(leg => (leg.link, world.detour_of(leg)))
  for at, (_, chosen) in choices {
    candidates = @detours(route[at], route, choices[..at], bandwidth)
    expect chosen.is_empty() == candidates.is_empty()
    expect chosen.is_empty()
      or (candidates.has(chosen) and least_delay(candidates) == delay(chosen))
  }
}

fn Room.expect_best_route(self, world: World, legs: [Leg], order: Order, held: [Way]) {
  Order { source, destination, bandwidth } = order
  chosen = legs.map(leg => world.way(leg.from, leg.link))
  open = @open_ways(bandwidth, held)
  candidates = routes(open, source, destination)
  expect candidates.has(chosen)

  // A slower route is taken only to get detours that a quickest one lacks.
  is_guarded = legs.all(leg => not leg.detour.is_empty())
  quickest = candidates.filter(route => least_delay(candidates) == delay(route))
  expect quickest.has(chosen)
    or (is_guarded and quickest.any(route => not @can_guard(route, [], bandwidth)))

  // The search is greedy, but it never gives up a way that has a detour whatever the route is.
  safe = open.filter(way => {
    others = Set.of(open.map(other => other.link)).filter(link => link != way.link)
    rivals = others.map(link => (link, @ways))
    not @detours(way, open, rivals, bandwidth).is_empty()
  })

  if least_delay(routes(safe, source, destination)) is some(least) {
    expect is_guarded and delay(chosen) <= least
  }
}

test "a new path gets the quickest route and detours that have room" (seed: u32) {
  var world = World.new(seed)
  for step in 0..60 {
    world.step()
    if step % 6 != seed % 6 { continue }

    order = world.random_order()
    var after = world.settled()
    room = Room.of(after)
    id = after.net.reserve(order.source, order.destination, order.bandwidth, :best_effort) catch _ {
      continue
    }

    legs = after.net.route(id)
    room.expect_best_route(after, legs, order, [])
    room.expect_best_detours(after, legs, order.bandwidth)
  }
}

test "a rerouted path gets the quickest that would have room without it" (seed: u32) {
  var world = World.new(seed)
  for step in 0..60 {
    world.step()
    if step % 6 != seed % 6 { continue }

    var after = world.settled()
    _ = after.net.advance(1h)
    id = after.rng.choice(world.paths()) else continue
    room = Room.without(after, id)
    held = if route_of_successor(after, id) is none { after.ways_of(id) } else { List<Way>() }
    after.net.reroute(id) catch _ { continue }
    while not after.net.advance(500us).any(event => event.kind is :moved) {}

    legs = after.net.route(id)
    room.expect_best_route(after, legs, after.order(id), held)
    room.expect_best_detours(after, legs, after.order(id).bandwidth)
  }
}

// The protected route that a new path would get in this one's place, if there is one. The path has
// to be long empty, so that its room comes free at once, before a broken path can take that.
fn route_of_successor(world: World, id: PathId) -> List<Leg>? {
  Order { source, destination, bandwidth } = world.order(id)
  var net = copy world.net
  net.release(id)
  successor = net.reserve(source, destination, bandwidth) catch _ { return none }
  net.route(successor)
}

test "a rerouted path is protected whenever a new path in its place would be" (seed: u32) {
  var world = World.full(seed)
  for _ in 0..6 {
    world.cut_or_repair()
    _ = world.net.settle()
    if world.rng.choice(world.paths()) is some(id) { world.net.release(id) }

    for id in world.paths() {
      expected = route_of_successor(world, id) else continue
      var net = copy world.net
      net.reroute(id)
      _ = net.settle()
      expect net.status(id) == :protected and net.route(id) == expected
    }
  }
}

fn Room.status(self, world: World, id: PathId) -> Status {
  legs = world.net.route(id)
  cut_legs = legs.filter(leg => not world.net.topology.is_up(leg.link))
  is_guarded = legs.map(leg => {
    not leg.detour.is_empty() and leg.detour.all(link => world.net.topology.is_up(link))
  })

  for at, leg in legs {
    if cut_legs.has(leg) and not is_guarded[at] { return :broken }
  }

  if not cut_legs.is_empty() { return :on_detour }
  if is_guarded.has(false) { return :unprotected }

  for cut, failure in @failures {
    for leg in legs {
      taken = if failure.links.has(leg.link) {
        world.detour_of(leg)
      } else {
        [world.way(leg.from, leg.link)]
      }

      if not taken.all(way => @fits(way, cut, 0)) { return :unprotected }
    }
  }

  :protected
}

test "once moves are over, a path is protected exactly if it would survive every failure" (
  seed: u32,
) {
  var world = World.new(seed)
  for step in 0..60 {
    world.step()
    if step % 3 != seed % 3 { continue }

    calm = world.settled()
    room = Room.of(calm)
    for id in calm.paths() { expect calm.net.status(id) == room.status(calm, id) }
  }
}

// The links that some failure would overfill, and more so than now, if a path had this bandwidth.
fn links_lacking_room(world: World, id: PathId, bandwidth: Int) -> List<Link> {
  var changed = copy world, links = List<Link>()
  changed.orders[id] = Order { ..world.order(id), bandwidth }
  for failure in world.failures {
    before = world.loads(failure.links)
    for way, load in changed.loads(failure.links) {
      if before.get(way) is some(was) and load > max(was, world.net.topology.capacity(way.link)) {
        links.push(way.link)
      }
    }
  }

  links
}

test "a change of bandwidth is refused exactly if a link lacks the room, and names the first" (
  seed: u32,
) {
  var world = World.full(seed)
  for step in 0..60 {
    world.step()
    if step % 3 != seed % 3 { continue }

    var calm = world.settled()
    id = calm.rng.choice(calm.paths()) else continue
    bandwidth = calm.rng.below(9)
    lacking = links_lacking_room(calm, id, bandwidth)
    on_route = calm.ways_of(id).map(way => way.link).filter(link => lacking.has(link))

    if (on_route.first() else lacking.min()) is some(link) {
      expect calm.net.set_bandwidth(id, bandwidth) fails :link_full(named) and named == link
    } else {
      calm.net.set_bandwidth(id, bandwidth)
    }
  }
}

// Has the sources hear of repairs until none of them moves, and returns what they then report. So
// nothing has been booked or freed since they looked.
fn last_attempts(edit world: World) -> List<Event> {
  loop {
    world.net.cut(world.spur)
    world.net.repair(world.spur)
    events = world.net.settle()
    if not events.any(event => event.kind is :moved) { return events }
  }
}

test "a source gives up on a route or a detour only if none has room" (seed: u32) {
  var world = World.full(seed)
  for _ in 0..12 {
    world.cut_or_repair()
    _ = world.net.settle()

    for event in last_attempts(edit world) {
      Order { source, destination, bandwidth } = world.order(event.path)
      held = world.ways_of(event.path)
      if event.kind is :left_unguarded(link) {
        around = held.first_where(way => way.link == link) else panic("it's on the route")
        kept = world.net.route(event.path)
          .filter(leg => leg.detour.all(step => world.net.topology.is_up(step)))
          .map(leg => (leg.link, world.detour_of(leg)))
        expect Room.without(world, event.path).detours(around, held, kept, bandwidth) == []
      }

      if event.kind is :no_new_route {
        open = Room.without(world, event.path).open_ways(bandwidth, held)
        expect routes(open, source, destination) == []
      }
    }
  }
}

test "a path whose route is cut can be moved to any route that has room" (seed: u32) {
  var world = World.full(seed)
  for _ in 0..12 {
    world.cut_or_repair()
    _ = world.net.settle()
    if world.rng.choice(world.paths()) is some(id) { world.net.release(id) }

    for id in world.paths().filter(each => world.net.status(each) is :on_detour | :broken) {
      Order { source, destination, bandwidth } = world.order(id)
      open = Room.without(world, id).open_ways(bandwidth, world.ways_of(id))
      for route in routes(open, source, destination) {
        var rerouted = copy world.net, moved = copy world.net
        rerouted.reroute(id)
        moved.move_to(id, route.map(way => way.link))
        _ = (rerouted.settle(), moved.settle())

        expect rerouted.status(id) is :protected | :unprotected
        expect links_of(moved, id) == route.map(way => way.link)
      }
    }
  }
}
