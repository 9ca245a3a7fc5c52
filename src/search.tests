import random { Rng }
import ./shapes

// With few different delays, there are many ties.
fn random_topology(edit rng: Rng) -> Topology {
  var topology = Topology.new()
  routers = List.filled_by(2 + rng.below(30), _ => topology.add_router())
  (least, spread) = (rng.below(2), [1, 3, 1000][rng.below(3)])
  for _ in 0..rng.below(4 * routers.size) {
    ends = rng.sample(routers, 2)
    delay = if rng.chance(0.05) { 1h } else { (least + rng.below(spread)) * 10us }
    topology.add_link(ends[0], ends[1], 1, delay)
  }

  topology
}

fn plain_find(topology: Topology, from: Router, to: Router, is_open: [Bool]) -> List<Hop> {
  var search = graph.Search.new(topology.router_count())
  search.start([graph.Step { to: Int(from), cost: 0 }])
  while search.next() is some((at, _)) {
    for hop in topology.hops_from(Router(u32(at))).filter(each => is_open[Int(each)]) {
      cost = u32(topology.delay(hop).micros())
      _ = search.relax(graph.Step { to: Int(topology.target(hop)), cost, edge: u32(hop) })
    }
  }

  path = search.paths.path(Int(to)) else return []
  path.edges.map(edge => Hop(edge))
}

// In half of these, there's memory for only a few goals' estimates, or for none.
fn random_search(topology: Topology, edit rng: Rng) -> Search {
  var search = Search.new(topology)
  if rng.chance(0.5) {
    search.estimate_count = max_estimates - rng.below(4) * topology.router_count()
  }

  search
}

test "a search finds the very way that Dijkstra's algorithm does" (seed: u32) {
  var rng = random.new(seed)
  topology = random_topology(edit rng)
  routers = List.filled_by(topology.router_count(), n => Router(u32(n)))
  var search = random_search(topology, edit rng), hops = List<Hop>()
  for _ in 0..40 {
    ends = rng.sample(routers, 2)
    is_open = List.filled_by(2 * topology.link_count(), _ => rng.chance(0.7))
    search.aim_at(ends[1])
    is_found = search.find(ends[0], ends[1], edit hops, hop => is_open[Int(hop)])
    expect hops == plain_find(topology, ends[0], ends[1], is_open)
    expect is_found == not hops.is_empty()
    expect search.has_way(ends[0], ends[1], hop => is_open[Int(hop)]) == is_found

    for _ in 0..2 {
      var again = List<Hop>()
      expect search.find_or_recall_failure(ends[0], ends[1], edit again, hop => is_open[Int(hop)])
        == is_found
      expect again == hops
    }
  }
}

test "there's a wall exactly if there's no way, and closing just the wall leaves none" (seed: u32) {
  var rng = random.new(seed)
  topology = random_topology(edit rng)
  routers = List.filled_by(topology.router_count(), n => Router(u32(n)))
  all = List.filled_by(2 * topology.link_count(), n => Hop(u32(n)))
  for _ in 0..40 {
    (ends, is_open) = (rng.sample(routers, 2), all.map(_ => rng.chance(0.5)))
    found = find_wall(topology, ends[0], ends[1], hop => is_open[Int(hop)])
    expect (found is not none) == plain_find(topology, ends[0], ends[1], is_open).is_empty()

    wall = found else continue
    expect not wall.any(hop => is_open[Int(hop)])
    expect plain_find(topology, ends[0], ends[1], all.map(hop => not wall.has(hop))) == []
  }
}

test "a way around a link would be the same if only its blockers were closed" (seed: u32) {
  var rng = random.new(seed)
  topology = random_topology(edit rng)
  all = List.filled_by(2 * topology.link_count(), n => Hop(u32(n)))
  var search = random_search(topology, edit rng), hops = List<Hop>(), blockers = List<Hop>()
  for hop in all.first_items(40) {
    for _ in 0..5 {
      search.aim_at(Router(u32(rng.below(topology.router_count()))))
    }

    has_room = all.map(_ => rng.chance(0.7))
    search.find_around(topology, hop, edit hops, edit blockers, step => has_room[Int(step)])

    (from, to) = (topology.source(hop), topology.target(hop))
    is_open = all.map(step => step.link() != hop.link() and has_room[Int(step)])
    is_unblocked = all.map(step => step.link() != hop.link() and not blockers.has(step))
    expect hops == plain_find(topology, from, to, is_open)
    expect hops == plain_find(topology, from, to, is_unblocked)
    expect not blockers.any(step => has_room[Int(step)])
  }
}

test "a backbone with too many goals keeps its estimates within the limit, and finds every way" {
  set_time_limit(120s)
  size = max_estimates.isqrt() + 50
  topology = shapes.of(List.filled_by(2 * size, n => {
    from = n / 2
    (u32(from), u32((from + [1, 45][n % 2]) % size), 1, u8(1 + n % 7))
  }))

  var search = Search.new(topology), hops = List<Hop>()
  for n in 0..2 * size { search.aim_at(Router(u32(n / 2))) }
  expect max_estimates <= search.estimates.sum(row => row.size) < max_estimates + size
  expect not search.estimates[0].is_empty() and search.estimates[size - 1].is_empty()

  is_open = List.filled_by(2 * topology.link_count(), n => n % 11 != 0)
  for n in size - 110..size by 5 {
    (from, to) = (Router(u32(n / 2)), Router(u32(n)))
    expect search.find(from, to, edit hops, hop => is_open[Int(hop)])
    expect hops == plain_find(topology, from, to, is_open)
  }
}
