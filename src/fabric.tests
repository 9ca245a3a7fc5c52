import ./shapes
import ./workbench { Workbench }

fn Fabric.prepare_along(edit self, edit bench: Workbench, routers: [u32]) -> Tunnel {
  plan = bench.plan_along(routers, 1)
  @prepare(bench.topology, edit bench.legs, plan, 0, (_, _) => none)
}

fn Fabric.install_along(edit self, edit bench: Workbench, routers: [u32]) -> Tunnel {
  tunnel = @prepare_along(edit bench, routers)
  @install(bench.topology, bench.legs, tunnel, proof_only(0))
  tunnel
}

// Each router that a packet visits, with the number of labels that it leaves there with.
fn Fabric.walk(self, bench: Workbench, tunnel: Tunnel) -> List<(Int, Int)> {
  var router = bench.legs.at(tunnel.plan()[0]).source, visits = List<(Int, Int)>()
  var stack = LabelStack.of(tunnel.entrance())
  loop {
    next = @next_hop(router, edit stack)
    visits.push((Int(router), stack.list().size))
    hop = next else return visits
    router = bench.topology.target(hop)
  }
}

test "a packet takes a second label around a cut link, until it's repaired" {
  var bench = Workbench.new(shapes.ring(5, 10)), fabric = Fabric.new(bench.topology)
  tunnel = fabric.install_along(edit bench, [0, 1, 2])
  expect fabric.walk(bench, tunnel) == [(0, 1), (1, 1), (2, 0)]

  bench.set_up(Link(1), false)
  fabric.follow_link_states(bench.topology, bench.legs, tunnel, [Link(1)], proof_only(0))
  expect fabric.walk(bench, tunnel) == [(0, 1), (1, 2), (0, 2), (4, 2), (3, 1), (2, 0)]

  bench.set_up(Link(1), true)
  fabric.follow_link_states(bench.topology, bench.legs, tunnel, [Link(1)], proof_only(0))
  expect fabric.walk(bench, tunnel) == [(0, 1), (1, 1), (2, 0)]
}

test "no router of a tunnel has an action until it's installed, and then they all do" {
  var bench = Workbench.new(shapes.ring(5, 10)), fabric = Fabric.new(bench.topology)
  tunnel = fabric.prepare_along(edit bench, [0, 1, 2])
  for at, label in tunnel.labels() { expect fabric.tables[at].action(label) is :unassigned }

  fabric.install(bench.topology, bench.legs, tunnel, proof_only(0))
  for at, label in tunnel.labels() { expect fabric.tables[at].action(label) is not :unassigned }
}

test "tunnels share a detour's labels, which go when the last of them does" {
  var bench = Workbench.new(shapes.ring(3, 10)), fabric = Fabric.new(bench.topology)
  first = fabric.install_along(edit bench, [0, 1])
  second = fabric.install_along(edit bench, [0, 1])
  expect fabric.tables.map(each => each.labels_in_use()) == [2, 2, 1]

  fabric.remove(
    bench.topology,
    edit bench.legs,
    first,
    proof_only(0),
    proof_only([]),
    (_, _) => none,
  )
  expect fabric.tables.map(each => each.labels_in_use()) == [1, 1, 1]

  fabric.remove(
    bench.topology,
    edit bench.legs,
    second,
    proof_only(0),
    proof_only([]),
    (_, _) => none,
  )
  expect fabric.tables.map(each => each.labels_in_use()) == [0, 0, 0]
  expect fabric.bypasses.is_empty()
}
