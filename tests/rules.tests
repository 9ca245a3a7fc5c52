// The rules in NOTES.md, tried on random histories.

import labelpaths { Backbone, Event, Leg, Link, PathId, Router, Usage, Visit }
import ./world { Failure, Order, Way, World }

const steps = 60

// The bandwidth that the label tables really send over each link, from each router.
fn loads(world: World) -> Map<(Router, Link), Int> {
  var totals = Map<(Router, Link), Int>()
  for id in world.paths() {
    for visit in world.net.traceroute(id) {
      if visit.link is some(link) {
        totals.get_or_insert((visit.router, link), 0) += world.order(id).bandwidth
      }
    }
  }

  totals
}

fn expect_survival(before: World, cut: Failure) {
  protected = before.paths().filter(id => before.net.status(id) == :protected)
  var after = copy before
  after.cut(cut)

  totals = loads(after)
  for id in protected {
    visits = after.net.traceroute(id)
    last = visits[visits.size - 1]
    expect last.router == before.order(id).destination and last.link is none and last.labels == []

    for visit in visits {
      link = visit.link else continue
      usage = before.net.usage(visit.router, link)
      expect totals.get((visit.router, link)) is some(load)
        and load <= min(usage.working + usage.spare, usage.capacity)
    }
  }

  // The cut itself reports the packets that were on the cable. No other is lost, however the
  // sources then move their paths.
  expect after.net.advance(0s).all(
    event => not (protected.has(event.path)
      and event.kind is :lost(_, link)
      and not cut.links.has(link))
  )

  var events = List<Event>()
  for _ in 0..4 {
    after.send_on_every_path()
    events.append(after.net.advance(3ms))
  }

  events.append(after.net.settle())
  expect not events.any(event => protected.has(event.path) and event.kind is :lost(_, _))
}

test "a protected path survives any one more failure, within what was reserved" (seed: u32) {
  var world = World.new(seed)
  for step in 0..steps {
    world.step()
    if step % 5 == seed % 5 {
      for failure in world.failures { expect_survival(world, failure) }
    }
  }
}

test "a detour joins the ends of its link, and never uses it or its ducts" (seed: u32) {
  var world = World.new(seed)
  for _ in 0..steps {
    world.step()
    for leg in world.paths().flat_map(id => world.net.route(id)) {
      var at = leg.from
      for link in leg.detour {
        expect not world.failures_of(leg.link).any(failure => failure.links.has(link))
        at = world.across(at, link)
      }

      expect leg.detour.is_empty() or at == leg.to
    }
  }
}

test "each packet ends once, at its own destination or on a link that is down" (seed: u32) {
  var world = World.new(seed), latest = 0s
  for step in 0..=steps {
    events = if step < steps { world.step() } else { world.net.settle() }
    for event in events {
      expect latest <= event.at <= world.net.now()
      latest = event.at

      if event.kind is :delivered(_, router) {
        expect router == world.order(event.path).destination
      }

      if event.kind is :lost(_, link) { expect not world.net.topology.is_up(link) }
      if event.kind is :delivered(packet, _) | :lost(packet, _) {
        expect world.in_flight.swap_remove(packet) == event.path
      }
    }
  }

  expect world.in_flight.is_empty()
}

test "whenever all the links are up, each has room for the worst failure" (seed: u32) {
  var world = World.new(seed)
  for _ in 0..steps {
    world.step()

    var after = copy world
    for failure in world.cuts { after.repair(failure) }
    for way in world.ways {
      usage = after.net.usage(way.from, way.link)
      expect usage.working + usage.spare <= usage.capacity
    }
  }
}

test "once moves are over, a link holds just its traffic and what the worst failure would add" (
  seed: u32,
) {
  var world = World.new(seed)
  for _ in 0..steps { world.step() }
  _ = world.net.settle()

  after_cuts = world.failures.map(failure => world.loads(failure.links))
  for way, load in world.loads([]) {
    usage = world.net.usage(way.from, way.link)
    expect usage.working == load
    expect after_cuts.filter_map(each => each.get(way)).max() == usage.working + usage.spare
  }
}

fn has_plain_route(world: World, order: Order) -> Bool {
  open = world.ways.filter(way => {
    usage = world.net.usage(way.from, way.link)
    world.net.topology.is_up(way.link)
      and usage.working + usage.spare + order.bandwidth <= usage.capacity
  })

  var reached = Set.of([order.source])
  for _ in world.routers() {
    for way in open {
      if reached.has(way.from) { reached.add(way.to) }
    }
  }

  reached.has(order.destination)
}

test "a path is admitted whenever a route has room, and takes no other's protection" (seed: u32) {
  var world = World.new(seed)
  for _ in 0..steps {
    world.step()
    order = world.random_order()

    var net = copy world.net, is_admitted = true
    _ = net.reserve(order.source, order.destination, order.bandwidth, :best_effort) catch _ {
      is_admitted = false
    }

    expect is_admitted == has_plain_route(world, order)
    expect world.paths().all(id => net.status(id) == world.net.status(id))
  }
}

test "a repair takes no path's protection away" (seed: u32) {
  var world = World.full(seed)
  for _ in 0..steps {
    world.step()
    protected = world.paths().filter(id => world.net.status(id) == :protected)
    for failure in world.cuts {
      var after = copy world
      after.repair(failure)
      expect protected.all(id => after.net.status(id) == :protected)
    }
  }
}

test "a link is down just while some cut of it hasn't been repaired" (seed: u32) {
  var world = World.new(seed)
  for _ in 0..steps {
    failure = world.random_failure()
    if world.rng.chance(0.3) { world.cut(failure) } else { world.repair(failure) }
    for link in world.links() {
      expect world.net.topology.is_up(link) == not world.cuts.any(cut => cut.links.has(link))
    }
  }
}

// The ways that would be over their capacity after some failure.
fn overfilled(world: World) -> List<Way> {
  world.ways.filter(way => {
    usage = world.net.usage(way.from, way.link)
    usage.working + usage.spare > usage.capacity
  })
}

test "sources that recover all at once overfill no link" (seed: u32) {
  var world = World.full(seed)
  for _ in 0..12 {
    world.cut_or_repair()
    for _ in 0..world.rng.below(20) {
      before = overfilled(world)
      _ = world.net.advance(500us)
      expect overfilled(world).all(way => before.has(way))
    }
  }
}

test "a path that required protection starts out protected" (seed: u32) {
  var world = World.new(seed)
  for _ in 0..steps {
    world.step()
    order = world.random_order()

    var net = copy world.net
    id = net.reserve(order.source, order.destination, order.bandwidth) catch _ { continue }
    expect net.status(id) == :protected
  }
}

fn holdings(world: World) -> (List<Usage>, List<Int>) {
  (
    world.ways.map(way => world.net.usage(way.from, way.link)),
    world.routers().map(router => world.net.labels_in_use(router)),
  )
}

test "a refused request changes nothing" (seed: u32) {
  var world = World.new(seed)
  for _ in 0..steps {
    world.step()

    var before = copy world, after = copy world
    if after.request() { continue }

    expect holdings(after) == holdings(before)
    expect after.net.settle() == before.net.settle()
  }
}

fn courses(world: World) -> List<(List<Leg>, List<Visit>)> {
  world.paths().map(id => (world.net.route(id), world.net.traceroute(id)))
}

// Reserves a path of no bandwidth, and releases it.
fn prompt_retries(edit world: World) {
  for way in world.ways {
    id = world.net.reserve(way.from, way.to, 0, :best_effort) catch _ { continue }
    world.net.release(id)
    return
  }
}

test "a change of bandwidth moves nothing, takes no protection away, and can be taken back" (
  seed: u32,
) {
  var world = World.full(seed)
  for _ in 0..steps {
    world.step()
    id = world.rng.choice(world.paths()) else continue
    (was, bandwidth) = (world.order(id).bandwidth, world.rng.below(7))

    var before = copy world, after = copy world
    after.set_bandwidth(id, bandwidth) catch _ { expect bandwidth > was }
    for each in world.paths() {
      expect after.net.bandwidth(each) == after.order(each).bandwidth
      expect after.net.status(each) == world.net.status(each)
        or (bandwidth < was and after.net.status(each) == :protected)
    }

    expect courses(after) == courses(before)
    expect holdings(after).1 == holdings(before).1

    // Only an overfilled link can keep a path from having its old amount back.
    has_changed = after.net.bandwidth(id) != was
    after.set_bandwidth(id, was) catch _ {
      expect not overfilled(before).is_empty()
      continue
    }

    expect holdings(after) == holdings(before)

    // One of the two changes was a fall, which has broken paths' sources try again.
    if has_changed and world.paths().any(each => world.net.status(each) == :broken) {
      prompt_retries(edit before)
    }

    expect after.net.settle() == before.net.settle()
  }
}

test "released paths give back all their bandwidth and labels" (seed: u32) {
  var world = World.new(seed)
  at_first = holdings(world)
  for _ in 0..steps { world.step() }
  for id in world.paths() { world.net.release(id) }
  _ = world.net.settle()
  expect holdings(world) == at_first
}

test "one long step of the clock gives the same events as many short ones" (seed: u32) {
  var world = World.new(seed)
  for _ in 0..steps { world.step() }

  var net = copy world.net, events = List<Event>()
  for _ in 0..400 { events.append(net.advance(250us)) }
  expect world.net.advance(100ms) == events
}
