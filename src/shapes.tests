// Small backbones for tests.

import ./topology { Bandwidth, Hop, Link, Router, Topology }

// Each link is two routers, a capacity and a delay in milliseconds.
pub fn of(links: [(u32, u32, Bandwidth, u8)]) -> Topology {
  var topology = Topology.new()
  for (a, b, capacity, ms) in links {
    while topology.router_count() <= max(a, b) { _ = topology.add_router() }
    topology.add_link(Router(a), Router(b), capacity, Duration.from_ms(ms)) catch e { panic("{e}") }
  }

  topology
}

pub fn with_ducts(take topology: Topology, ducts: [List<u32>]) -> Topology {
  for duct in ducts {
    topology.add_duct(links(duct)) catch e { panic("{e}") }
  }

  topology
}

// Link n joins router n to the next, and takes 1 ms.
pub fn ring(size: u32, capacity: Bandwidth) -> Topology {
  of(List.filled_by(size, n => (u32(n), (u32(n) + 1) % size, capacity, u8(1))))
}

// The hops that visit these routers in order.
pub fn hops(topology: Topology, routers: [u32]) -> List<Hop> {
  List.filled_by(routers.size - 1, at => {
    topology.hops_from(Router(routers[at]))
        .first_where(hop => topology.target(hop) == Router(routers[at + 1]))
      else panic("no such link")
  })
}

pub fn links(numbers: [u32]) -> List<Link> { numbers.map(number => Link(number)) }
