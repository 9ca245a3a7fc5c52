import ./plan { Leg }
import ./shapes

fn one_leg(topology: Topology, ends: [u32], detour: [u32]) -> Plan {
  Plan {
    legs: [Leg { hop: shapes.hops(topology, ends)[0], detour: shapes.hops(topology, detour) }],
  }
}

// The working and the spare bandwidth between two routers.
fn Ledger.between(self, topology: Topology, ends: [u32]) -> (Int, Int) {
  budget = @budget(shapes.hops(topology, ends)[0])
  (budget.working, budget.spare)
}

test "a plan books its route as working and its detour as spare, in one direction" {
  topology = shapes.ring(3, 10)
  demand = Demand.of(one_leg(topology, [0, 1], [0, 2, 1]), topology)
  var ledger = Ledger.new(topology)
  ledger.book(demand, 4)

  expect ledger.between(topology, [0, 1]) == (4, 0)
  expect ledger.between(topology, [2, 1]) == (0, 4)
  expect ledger.between(topology, [1, 0]) == (0, 0)

  ledger.cancel(demand, 4)
  expect ledger == Ledger.new(topology)
}

test "a detour in use takes the spare capacity that it shared" {
  var topology = shapes.ring(3, 10), ledger = Ledger.new(topology)
  first = one_leg(topology, [0, 1], [0, 2, 1])
  second = one_leg(topology, [1, 2], [1, 0, 2])
  ledger.book(Demand.of(first, topology), 6)
  ledger.book(Demand.of(second, topology), 6)
  expect ledger.between(topology, [0, 2]) == (0, 6)
  expect ledger.covers(first) and ledger.covers(second)

  ledger.cancel(Demand.of(first, topology), 6)
  topology.set_up(Link(0), false)
  ledger.book(Demand.of(first, topology), 6)
  expect ledger.between(topology, [0, 2]) == (6, 6)
  expect not ledger.covers(second)
}

type Few = u32 where it < 3

fn demand_of(working: [Few], standby: [(Few, Few)]) -> Demand {
  Demand {
    working: working.map(hop => Hop(hop)),
    standby: Set.of(standby)
      .keys()
      .map(((hop, link)) => Standby { hop: Hop(hop), guarded: Link(link) }),
  }
}

fn load(demand: Demand, hop: Hop, cut: Link) -> Int {
  demand.working.count(each => each == hop)
    + demand.standby.count(need => need == Standby { hop, guarded: cut })
}

test "two routes of one path need the larger of their loads, under every cut" (
  a: ([Few], [(Few, Few)]),
  b: ([Few], [(Few, Few)]),
) {
  (first, second) = (demand_of(a.0, a.1), demand_of(b.0, b.1))
  both = first.either(second)
  for hop in [Hop(0), Hop(1), Hop(2)] {
    for cut in shapes.links([0, 1, 2, 3]) {
      expect load(both, hop, cut) == max(load(first, hop, cut), load(second, hop, cut))
    }
  }
}
