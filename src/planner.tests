import ./shapes
import ./users { Seat }
import ./workbench { Workbench }

test "on a ring, each detour goes the other way around" {
  var bench = Workbench.new(shapes.ring(5, 10))
  plan = bench.plan(0, 2, 10)
  expect bench.legs.route(plan) == bench.hops([0, 1, 2])
  expect bench.spell(plan)[0].1 == bench.hops([0, 4, 3, 2, 1])
  expect bench.spell(plan)[1].1 == bench.hops([1, 0, 4, 3, 2])
}

test "a route avoids links that are cut or too small" {
  var bench = Workbench.new(shapes.of([(0, 1, 5, 1), (0, 1, 10, 2), (0, 1, 10, 3)]))
  before = bench.plan(0, 1, 6)
  expect bench.legs.route(before) == [Link(1).hops()[0]]

  bench.set_up(Link(1), false)
  after = bench.plan(0, 1, 6)
  expect bench.spell(after) == [(Link(2).hops()[0], [])]
  expect bench.plan(0, 1, 11).is_empty()
}

test "a route leaves the spare capacity alone" {
  var bench = Workbench.new(shapes.ring(3, 10))
  plan = bench.plan(0, 1, 7)
  bench.book(plan, 7)
  expect not bench.plan(0, 1, 3).is_empty()
  expect bench.plan(0, 1, 4).is_empty()
}

test "a slower route with detours beats a quicker one without" {
  var bench = Workbench.new(shapes.of([(0, 1, 10, 1), (1, 2, 10, 1), (0, 2, 10, 5), (0, 2, 10, 6)]))

  // Every detour from 0 to 1 ends with the hop from 2 to 1, so fill that.
  full = bench.hops([2, 1])[0]
  bench.ledger.change_working(full, 10)

  plan = bench.plan(0, 2, 1)
  expect bench.spell(plan) == [(Link(2).hops()[0], bench.hops([0, 1, 2]))]
}

test "a detour that repeats a hop of its own route needs room there twice" {
  capacity = each(19, 20)
  var bench = Workbench.new(shapes.of([
    (0, 1, 10, 1),
    (1, 2, 10, 1),
    (2, 3, capacity, 1),
    (0, 2, 10, 9),
    (3, 1, 10, 9),
  ]))

  // With the hop from 2 to 1 full, the only way around the first link is by 2, 3 and 1.
  full = bench.hops([2, 1])[0]
  bench.ledger.change_working(full, 10)

  plan = bench.plan_along([0, 1, 2, 3], 10)
  expect bench.legs.at(plan[0]).has_detour() == (capacity == 20)
}

test "a known detour gives way to a quicker one as soon as that has room" {
  var bench = Workbench.new(shapes.of([(0, 1, 10, 1), (0, 1, 5, 2), (0, 1, 8, 3)]))
  for bandwidth in [9, 8, 5, 8, 9] {
    plan = bench.plan(0, 1, bandwidth)
    expect bench.spell(plan)[0].1.map(hop => Int(hop.link())) == match bandwidth {
      5 => [1].list()
      8 => [2].list()
      else => []
    }
  }
}

test "a duct that has cost several detours doesn't end the search while its cut leaves a way" {
  // Links 0 to 2 share a duct with each of the others from 0 to 1, so only link 3 has a detour.
  var links = List.filled_by(6, n => (u32(0), u32(1), Bandwidth(10), u8(1 + n)))
  links.extend([(1, 2, 10, 1), (1, 2, 10, 2)])
  var bench = Workbench.new(shapes.with_ducts(shapes.of(links), [[0, 1, 2, 3, 7], [0, 1, 2, 4]]))
  hops = List.filled_by(8, n => Link(u32(n)).hops()[0])

  // Link 4 has room only because detours share, and link 6 only because the path is on it.
  other = bench.legs.put(bench.topology, edit bench.ledger, hops[5], [hops[4]], [])
  bench.book([other], 10)
  held = bench.legs.put(bench.topology, edit bench.ledger, hops[6], [hops[7]], [])
  _ = bench.legs.join(held, Seat { slot: 0, at: 0 })
  bench.ledger.change_working(hops[6], 10)

  request = Request { source: Router(0), destination: Router(2), bandwidth: 10 }
  plan = bench.planner.plan(bench.topology, edit bench.ledger, edit bench.legs, request, [held])
  expect bench.spell(plan else []) == [(hops[3], [hops[4]]), (hops[6], [hops[7]])]
}
