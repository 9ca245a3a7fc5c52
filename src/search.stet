// Finds the quickest way between two routers, over the hops that the caller allows.
//
// Of equally quick ways it returns the one that graph.Search would, which visits equally distant
// routers in order of their numbers, and keeps the first way that it finds to each.

import graph
import ./topology { Hop, Router, Topology }
import ./wave { Wave, unreached }

// Once this many are kept, searches for other goals go unguided, which only makes them slower.
const max_estimates = 1 << 22

const border_count = 64

pub type Search {
  wave: Wave,

  // Each router's delay to a goal if no link were full or cut. A goal's row is empty until it has
  // been aimed at twice.
  estimates: List<List<u32>>,
  was_aimed_at: List<Bool>,
  estimate_count: Int = 0,
  zeros: List<u32>,
  is_inside: List<Bool>,  // By router. These are all false between calls.

  // Where the latest searches that went far and failed came to a stop. A border is all the hops
  // into some part of the backbone, whether or not they're usable now. Each router has a bit for
  // each border that it's inside.
  borders: List<List<Hop>> = [],
  borders_around: List<u64>,
  borders_found: Size = 0,

  // A link that takes no time upsets the order of visits, so then this has to break the ties.
  tie_breaker: graph.Search?,
}

pub fn Search.new(topology: Topology) -> Search {
  size = topology.router_count()
  Search {
    wave: Wave.new(topology),
    estimates: List.filled(size, List<u32>()),
    was_aimed_at: List.filled(size, false),
    zeros: List.filled(size, u32(0)),
    is_inside: List.filled(size, false),
    borders_around: List.filled(size, u64(0)),
    tie_breaker: if topology.has_instant_link() { graph.Search.new(size) } else { none },
  }
}

// Says that this router is likely to be sought again, so that it's worth preparing for.
pub fn Search.aim_at(edit self, goal: Router) {
  if not @estimates[Int(goal)].is_empty() or @estimate_count >= max_estimates { return }
  if not replace(edit @was_aimed_at[Int(goal)], true) { return }

  // An estimate may be too low, so the largest u32 can stand for any longer delay.
  @wave.spread([goal], none, @zeros, _ => true)
  @estimates[Int(goal)] = @wave.costs.map(cost => u32.of(cost) else u32.max_value())
  @estimate_count += @zeros.size
}

// Puts the quickest way in `hops`, or empties it and returns false if there is none.
pub fn Search.find(
  edit self,
  from: Router,
  to: Router,
  edit hops: List<Hop>,
  is_usable: fn(Hop) -> Bool,
) -> Bool {
  @wave.spread([from], to, or_else(@estimates[Int(to)], @zeros), is_usable)
  @read_way(from, to, edit hops, is_usable)
}

// Like `find`, for a caller that doesn't need the way itself.
pub fn Search.has_way(edit self, from: Router, to: Router, is_usable: fn(Hop) -> Bool) -> Bool {
  @wave.spread([from], to, or_else(@estimates[Int(to)], @zeros), is_usable)
  @wave.costs[Int(to)] != unreached
}

fn Search.read_way(
  edit self,
  from: Router,
  to: Router,
  edit hops: List<Hop>,
  is_usable: fn(Hop) -> Bool,
) -> ignorable Bool {
  hops.clear()
  if @wave.costs[Int(to)] == unreached { return false }

  if edit @tie_breaker is some(search) {
    hops = retrace_in_order(@wave, edit search, from, to, is_usable)
  } else {
    retrace(@wave, from, to, edit hops, is_usable)
  }

  true
}

// Like `find`, but it's quick to fail for a reason that it has met before.
pub fn Search.find_or_recall_failure(
  edit self,
  from: Router,
  to: Router,
  edit hops: List<Hop>,
  is_usable: fn(Hop) -> Bool,
) -> Bool {
  hops.clear()
  if not @wave.arcs_from(u32(to)).any(arc => is_usable(arc.hop.opposite())) { return false }

  var between = @borders_around[Int(to)] & ~@borders_around[Int(from)]
  while between != 0 {
    if not @borders[between.trailing_zeros()].any(is_usable) { return false }
    between &= between - 1
  }

  if @find(from, to, edit hops, is_usable) { return true }
  if @wave.went_far() { @remember_border(to) }
  false
}

fn Search.remember_border(edit self, goal: Router) {
  place = @borders_found % border_count
  @borders_found += 1

  var border = List<Hop>()
  for edit bits in @borders_around { bits &= ~(u64(1) << place) }
  for router in @list_border(goal, edit border) { @borders_around[router] |= u64(1) << place }
  @borders.grow_to(place + 1, [])
  @borders[place] = border
}

// Like `find`, between the ends of a hop and without its link. It also lists the blockers, which
// are hops that aren't usable, and such that allowing every other hop wouldn't change the answer.
pub fn Search.find_around(
  edit self,
  topology: Topology,
  hop: Hop,
  edit hops: List<Hop>,
  edit blockers: List<Hop>,
  has_room: fn(Hop) -> Bool,
) {
  (from, to, link) = (topology.source(hop), topology.target(hop), hop.link())
  estimates = or_else(@estimates[Int(to)], @zeros)
  @wave.spread([from], to, estimates, step => (step.link() != link) & has_room(step))

  blockers.clear()
  if @wave.costs[Int(to)] == unreached {
    @list_border(to, edit blockers)
  } else {
    list_rivals(@wave, estimates, @wave.costs[Int(to)], edit blockers)
  }

  blockers.retain(step => step.link() != link and not has_room(step))
  @read_way(from, to, edit hops, step => (step.link() != link) & has_room(step))
}

// Lists the hops that could be on a way that takes no longer than `total`, if they were usable.
fn list_rivals(wave: Wave, estimates: [u32], total: Int, edit rivals: List<Hop>) {
  wave.each_reached(router => {
    if wave.costs[router] + estimates[router] > total { return }

    for arc in wave.arcs_from(router) {
      cost = wave.costs[router] + arc.delay
      if (cost <= wave.costs[arc.target]) & (cost + estimates[arc.target] <= total) {
        rivals.push(arc.hop)
      }
    }
  })
}

// Lists the hops into the part of the backbone, around the goal, that the wave didn't reach.
// Returns the routers there.
fn Search.list_border(edit self, goal: Router, edit border: List<Hop>) -> ignorable List<u32> {
  var inside = [u32(goal)].list(), at = 0
  @is_inside[Int(goal)] = true
  while at < inside.size {
    for arc in @wave.arcs_from(inside[at]) {
      if @wave.costs[arc.target] != unreached {
        border.push(arc.hop.opposite())
      } else if not replace(edit @is_inside[arc.target], true) {
        inside.push(arc.target)
      }
    }

    at += 1
  }

  for router in inside { @is_inside[router] = false }
  inside
}

// A wall is some hops that aren't usable, such that every way between two routers takes one of
// them. This returns none if there's a way. It spreads from both ends, and so finds the wall around
// whichever has less room to move in.
pub fn find_wall(
  topology: Topology,
  from: Router,
  to: Router,
  is_usable: fn(Hop) -> Bool,
) -> List<Hop>? {
  var side_of = Map.of_pairs([(from, 0), (to, 1)]), at = 0
  var routers = [[from].list(), [to].list()], exits = [List<Hop>(), List<Hop>()]
  loop {
    for side in 0..2 {
      router = routers[side].get(at) else {
        wall = exits[side].filter(exit => side_of.get(topology.target(exit)) != side)
        return wall.map(exit => if side == 0 { exit } else { exit.opposite() })
      }

      for exit in topology.hops_from(router) {
        next = topology.target(exit)
        if not is_usable(if side == 0 { exit } else { exit.opposite() }) {
          exits[side].push(exit)
        } else if not side_of.has(next) {
          side_of[next] = side
          routers[side].push(next)
        } else if side_of[next] != side {
          return none
        }
      }
    }

    at += 1
  }
}

// The least delay from any of the starts to each of these routers, or none if there's no way there.
pub fn Search.delays(
  edit self,
  starts: [Router],
  routers: [Router],
  is_usable: fn(Hop) -> Bool,
) -> List<Duration?> {
  @wave.spread(starts, none, @zeros, is_usable)
  routers.map(router => {
    cost = @wave.costs[Int(router)]
    if cost == unreached { none } else { some(cost * 1us) }
  })
}

fn or_else(estimates: [u32], others: [u32]) -> [u32] {
  if estimates.is_empty() { others } else { estimates }
}

// Walks back from the goal. Of the routers that a quickest way could have come from, the first to
// be visited is the one at the end of the slowest link.
fn retrace(wave: Wave, from: Router, to: Router, edit hops: List<Hop>, is_usable: fn(Hop) -> Bool) {
  var at = u32(to)
  while at != u32(from) {
    cost = wave.costs[at]
    var best_rank: u64 = 0, best_hop = Hop(0)
    for arc in wave.arcs_from(at) {
      hop = arc.hop.opposite()
      is_quickest = (wave.costs[arc.target] == cost - arc.delay) & is_usable(hop)
      rank = ((u64(arc.delay) << 32) | ~arc.target) * u64(Int(is_quickest))
      best_hop = if rank > best_rank { hop } else { best_hop }
      best_rank = max(best_rank, rank)
    }

    hops.push(best_hop)
    at = ~u32.wrap(best_rank)
  }

  hops.reverse()
}

fn retrace_in_order(
  wave: Wave,
  edit search: graph.Search,
  from: Router,
  to: Router,
  is_usable: fn(Hop) -> Bool,
) -> List<Hop> {
  // allow(slow-guard): there is one start.
  search.start([graph.Step { to: Int(from), cost: 0 }])
  while search.next() is some((at, cost)) and at != Int(to) {
    for arc in wave.arcs_from(u32(at)) {
      if cost + arc.delay == wave.costs[arc.target] and is_usable(arc.hop) {
        _ = search.relax(graph.Step { to: arc.target, cost: arc.delay, edge: u32(arc.hop) })
      }
    }
  }

  path = search.paths.path(Int(to)) else panic("the wave reached the goal")
  path.edges.map(edge => Hop(edge))
}
