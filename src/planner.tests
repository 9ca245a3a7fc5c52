import ./ledger { Demand }
import ./shapes
import ./topology { Link }

fn plan_for(topology: Topology, ledger: Ledger, from: u32, to: u32, bandwidth: Bandwidth) -> Plan? {
  var planner = Planner.new(topology)
  planner.plan(
    topology,
    ledger,
    Request { source: Router(from), destination: Router(to), bandwidth },
    [],
  )
}

fn first_plan(topology: Topology, from: u32, to: u32, bandwidth: Bandwidth) -> Plan {
  plan_for(topology, Ledger.new(topology), from, to, bandwidth) else panic("there is a route")
}

test "on a ring, each detour goes the other way around" {
  topology = shapes.ring(5, 10)
  plan = first_plan(topology, 0, 2, 10)
  expect plan.route() == shapes.hops(topology, [0, 1, 2])
  expect plan.legs[0].detour == shapes.hops(topology, [0, 4, 3, 2, 1])
  expect plan.legs[1].detour == shapes.hops(topology, [1, 0, 4, 3, 2])
}

test "a route avoids links that are cut or too small" {
  var topology = shapes.of([(0, 1, 5, 1), (0, 1, 10, 2), (0, 1, 10, 3)])
  expect first_plan(topology, 0, 1, 6).legs[0].hop.link() == Link(1)

  topology.set_up(Link(1), false)
  expect first_plan(topology, 0, 1, 6).legs == [Leg { hop: Link(2).hops()[0], detour: [] }]
  expect plan_for(topology, Ledger.new(topology), 0, 1, 11) is none
}

test "a route leaves the spare capacity alone" {
  topology = shapes.ring(3, 10)
  var ledger = Ledger.new(topology)
  ledger.book(Demand.of(first_plan(topology, 0, 1, 7), topology), 7)
  expect plan_for(topology, ledger, 0, 1, 3) is not none
  expect plan_for(topology, ledger, 0, 1, 4) is none
}

test "a slower route with detours beats a quicker one without" {
  topology = shapes.of([(0, 1, 10, 1), (1, 2, 10, 1), (0, 2, 10, 5), (0, 2, 10, 6)])

  // Every detour from 0 to 1 ends with the hop from 2 to 1, so fill that.
  blocker = Plan { legs: [Leg { hop: shapes.hops(topology, [2, 1])[0], detour: [] }] }
  var ledger = Ledger.new(topology)
  ledger.book(Demand.of(blocker, topology), 10)

  plan = plan_for(topology, ledger, 0, 2, 1) else panic("there is a route")
  expect plan.legs == [Leg { hop: Link(2).hops()[0], detour: shapes.hops(topology, [0, 1, 2]) }]
}

test "a detour that repeats a hop of its own route needs room there twice" {
  capacity = each(19, 20)
  topology =
    shapes.of([(0, 1, 10, 1), (1, 2, 10, 1), (2, 3, capacity, 1), (0, 2, 10, 9), (3, 1, 10, 9)])

  // With the hop from 2 to 1 full, the only way around the first link is by 2, 3 and 1.
  blocker = Plan { legs: [Leg { hop: shapes.hops(topology, [2, 1])[0], detour: [] }] }
  var ledger = Ledger.new(topology), planner = Planner.new(topology)
  ledger.book(Demand.of(blocker, topology), 10)

  plan = planner.add_detours(topology, ledger, shapes.hops(topology, [0, 1, 2, 3]), 10)
  expect plan.legs[0].has_detour() == (capacity == 20)
}
