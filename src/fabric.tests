import ./ledger { Ledger }
import ./planner { Planner }
import ./shapes

fn Fabric.prepare_along(edit self, topology: Topology, routers: [u32]) -> Tunnel {
  var planner = Planner.new(topology)
  route = shapes.hops(topology, routers)
  @prepare(topology, planner.add_detours(topology, Ledger.new(topology), route, 1))
}

fn Fabric.install_along(edit self, topology: Topology, routers: [u32]) -> Tunnel {
  var tunnel = @prepare_along(topology, routers)
  for _ in routers { @install_next_router(topology, edit tunnel) }
  tunnel
}

// Each router that a packet visits, with the number of labels that it leaves there with.
fn Fabric.walk(self, topology: Topology, tunnel: Tunnel) -> List<(Int, Int)> {
  var router = tunnel.plan.router_at(topology, 0), visits = List<(Int, Int)>()
  var stack = LabelStack.of(@entrance(topology, tunnel))
  loop {
    next = @next_hop(router, edit stack)
    visits.push((Int(router), stack.list().size))
    hop = next else return visits
    router = topology.target(hop)
  }
}

test "a packet takes a second label around a cut link, until it's repaired" {
  var topology = shapes.ring(5, 10), fabric = Fabric.new(topology)
  tunnel = fabric.install_along(topology, [0, 1, 2])
  expect fabric.walk(topology, tunnel) == [(0, 1), (1, 1), (2, 0)]

  topology.set_up(Link(1), false)
  fabric.follow_link_state(topology, tunnel, Link(1))
  expect fabric.walk(topology, tunnel) == [(0, 1), (1, 2), (0, 2), (4, 2), (3, 1), (2, 0)]

  topology.set_up(Link(1), true)
  fabric.follow_link_state(topology, tunnel, Link(1))
  expect fabric.walk(topology, tunnel) == [(0, 1), (1, 1), (2, 0)]
}

test "a tunnel isn't installed until its last router is" {
  topology = shapes.ring(5, 10)
  var fabric = Fabric.new(topology), tunnel = fabric.prepare_along(topology, [0, 1, 2])
  for _ in 0..3 {
    expect not fabric.is_installed(topology, tunnel)
    fabric.install_next_router(topology, edit tunnel)
  }

  expect fabric.is_installed(topology, tunnel)
}

test "tunnels share a detour's labels, which go when the last of them does" {
  topology = shapes.ring(3, 10)
  var fabric = Fabric.new(topology)
  first = fabric.install_along(topology, [0, 1])
  second = fabric.install_along(topology, [0, 1])
  expect fabric.tables.map(each => each.labels_in_use()) == [2, 2, 1]

  fabric.remove(topology, first)
  expect fabric.tables.map(each => each.labels_in_use()) == [1, 1, 1]

  fabric.remove(topology, second)
  expect fabric.tables.map(each => each.labels_in_use()) == [0, 0, 0]
  expect fabric.bypasses.is_empty()
}
