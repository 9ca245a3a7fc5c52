import random { Rng }

// With few different delays, there are many ties.
fn random_topology(edit rng: Rng) -> Topology {
  var topology = Topology.new()
  routers = List.filled_by(2 + rng.below(30), _ => topology.add_router())
  (least, spread) = (rng.below(2), [1, 3, 1000][rng.below(3)])
  for _ in 0..rng.below(4 * routers.size) {
    ends = rng.sample(routers, 2)
    delay = if rng.chance(0.05) { 1h } else { (least + rng.below(spread)) * 10us }
    topology.add_link(ends[0], ends[1], 1, delay)
  }

  topology
}

fn plain_find(topology: Topology, from: Router, to: Router, is_open: [Bool]) -> List<Hop> {
  var search = graph.Search.new(topology.router_count())
  search.start([graph.Step { to: Int(from), cost: 0 }])
  while search.next() is some((at, _)) {
    for hop in topology.hops_from(Router(u32(at))).filter(each => is_open[Int(each)]) {
      cost = u32(topology.delay(hop).micros())
      _ = search.relax(graph.Step { to: Int(topology.target(hop)), cost, edge: u32(hop) })
    }
  }

  path = search.paths.path(Int(to)) else return []
  path.edges.map(edge => Hop(edge))
}

test "a search finds the very way that Dijkstra's algorithm does" (seed: u32) {
  var rng = random.new(seed)
  topology = random_topology(edit rng)
  routers = List.filled_by(topology.router_count(), n => Router(u32(n)))
  var search = Search.new(topology), hops = List<Hop>()
  for _ in 0..40 {
    ends = rng.sample(routers, 2)
    is_open = List.filled_by(2 * topology.link_count(), _ => rng.chance(0.7))
    search.aim_at(ends[1])
    is_found = search.find(ends[0], ends[1], edit hops, hop => is_open[Int(hop)])
    expect hops == plain_find(topology, ends[0], ends[1], is_open)
    expect is_found == not hops.is_empty()

    for _ in 0..2 {
      var again = List<Hop>()
      expect search.find_or_recall_failure(ends[0], ends[1], edit again, hop => is_open[Int(hop)])
        == is_found
      expect again == hops
    }
  }
}

test "a way around a link would be the same if only its blockers were closed" (seed: u32) {
  var rng = random.new(seed)
  topology = random_topology(edit rng)
  all = List.filled_by(2 * topology.link_count(), n => Hop(u32(n)))
  var search = Search.new(topology), hops = List<Hop>(), blockers = List<Hop>()
  for hop in all.first_items(40) {
    for _ in 0..5 {
      search.aim_at(Router(u32(rng.below(topology.router_count()))))
    }

    has_room = all.map(_ => rng.chance(0.7))
    search.find_around(topology, hop, edit hops, edit blockers, step => has_room[Int(step)])

    (from, to) = (topology.source(hop), topology.target(hop))
    is_open = all.map(step => step.link() != hop.link() and has_room[Int(step)])
    is_unblocked = all.map(step => step.link() != hop.link() and not blockers.has(step))
    expect hops == plain_find(topology, from, to, is_open)
    expect hops == plain_find(topology, from, to, is_unblocked)
    expect not blockers.any(step => has_room[Int(step)])
  }
}
