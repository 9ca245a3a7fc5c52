// When and where packets end, worked out from their routes and the links' delays alone. This knows
// nothing of labels, and shares no code with the package or with tests/plain.

import labelpaths { Event, EventKind, Leg, Link, PathId }
import ./world { Way, World }

// A packet that is on a link, and gets to its far end at the time `arrives`.
type Walker {
  number: Int,
  path: PathId,
  way: Way,
  arrives: Duration,
  detour: List<Link> = [],  // What's left of the one that it's on.
  legs: List<Leg>,          // What's left of the route that it was sent on.
}

type Model { walkers: List<Walker> = [], ends: List<Event> = [], crossed: List<Way> = [] }

fn Model.end(edit self, walker: Walker, at: Duration, kind: EventKind) {
  @ends.push(Event { at, path: walker.path, kind })
}

// The router that a packet has reached delivers it, loses it or sends it on.
fn Model.pass_on(edit self, world: World, take walker: Walker) {
  var next = walker
  if next.detour.is_empty() {
    if next.legs.is_empty() {
      @end(next, next.arrives, :delivered(next.number, next.way.to))
      return
    }

    leg = next.legs.remove(0)
    goes_around = not world.net.topology.is_up(leg.link) and not leg.detour.is_empty()
    next.detour = if goes_around { leg.detour } else { [leg.link] }
  }

  link = next.detour.remove(0)
  if not world.net.topology.is_up(link) {
    @end(next, next.arrives, :lost(next.number, link))
    return
  }

  next.way = world.way(next.way.to, link)
  next.arrives += next.way.delay
  @walkers.push(next)
}

fn Model.send(edit self, world: World, path: PathId, number: Int) {
  legs = world.net.route(path)
  into_source = world.way(legs[0].to, legs[0].link)
  @pass_on(world, Walker { number, path, way: into_source, arrives: world.net.now(), legs })
}

fn Model.lose_those_on_cut_links(edit self, world: World) {
  for walker in replace(edit @walkers, []) {
    if world.net.topology.is_up(walker.way.link) {
      @walkers.push(walker)
    } else {
      @end(walker, world.net.now(), :lost(walker.number, walker.way.link))
    }
  }
}

fn Model.catch_up(edit self, world: World) {
  while @walkers.find_where(walker => walker.arrives <= world.net.now()) is some(at) {
    walker = @walkers.swap_remove(at)
    @crossed.push(walker.way)
    @pass_on(world, walker)
  }
}

fn packet_of(event: Event) -> Int? {
  if event.kind is :delivered(packet, _) | :lost(packet, _) { packet } else { none }
}

fn by_packet(events: [Event]) -> List<Event> {
  events.filter(event => packet_of(event) is not none).sorted_by(event => packet_of(event) else 0)
}

test "each packet ends just when and where its route, the delays and the cuts say" (seed: u32) {
  var world = World.new(seed), model = Model {}
  for step in 0..=60 {
    _ = world.request()
    model.lose_those_on_cut_links(world)
    for id in world.paths() {
      number = world.net.send(id)
      model.send(world, id, number)
    }

    // Some requests come at the very moment that packets were sent.
    if step < 60 and world.rng.chance(0.2) { continue }

    wait = world.rng.below(6) * 500us + world.rng.below(2) * 1us
    events = if step < 60 { world.net.advance(wait) } else { world.net.settle() }
    model.catch_up(world)
    expect by_packet(events) == by_packet(replace(edit model.ends, []))

    for way in world.ways {
      expect world.net.packets_carried(way.from, way.link) == model.crossed.count(one => one == way)
    }
  }

  expect model.walkers.is_empty()
}
