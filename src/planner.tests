import ./shapes
import ./workbench { Workbench }

test "on a ring, each detour goes the other way around" {
  var bench = Workbench.new(shapes.ring(5, 10))
  plan = bench.plan(0, 2, 10)
  expect bench.legs.route(plan) == bench.hops([0, 1, 2])
  expect bench.spell(plan)[0].1 == bench.hops([0, 4, 3, 2, 1])
  expect bench.spell(plan)[1].1 == bench.hops([1, 0, 4, 3, 2])
}

test "a route avoids links that are cut or too small" {
  var bench = Workbench.new(shapes.of([(0, 1, 5, 1), (0, 1, 10, 2), (0, 1, 10, 3)]))
  before = bench.plan(0, 1, 6)
  expect bench.legs.route(before) == [Link(1).hops()[0]]

  bench.set_up(Link(1), false)
  after = bench.plan(0, 1, 6)
  expect bench.spell(after) == [(Link(2).hops()[0], [])]
  expect bench.plan(0, 1, 11).is_empty()
}

test "a route leaves the spare capacity alone" {
  var bench = Workbench.new(shapes.ring(3, 10))
  plan = bench.plan(0, 1, 7)
  bench.book(plan, 7)
  expect not bench.plan(0, 1, 3).is_empty()
  expect bench.plan(0, 1, 4).is_empty()
}

test "a slower route with detours beats a quicker one without" {
  var bench = Workbench.new(shapes.of([(0, 1, 10, 1), (1, 2, 10, 1), (0, 2, 10, 5), (0, 2, 10, 6)]))

  // Every detour from 0 to 1 ends with the hop from 2 to 1, so fill that.
  full = bench.hops([2, 1])[0]
  bench.ledger.change_working(full, 10)

  plan = bench.plan(0, 2, 1)
  expect bench.spell(plan) == [(Link(2).hops()[0], bench.hops([0, 1, 2]))]
}

test "a detour that repeats a hop of its own route needs room there twice" {
  capacity = each(19, 20)
  var bench = Workbench.new(shapes.of([
    (0, 1, 10, 1),
    (1, 2, 10, 1),
    (2, 3, capacity, 1),
    (0, 2, 10, 9),
    (3, 1, 10, 9),
  ]))

  // With the hop from 2 to 1 full, the only way around the first link is by 2, 3 and 1.
  full = bench.hops([2, 1])[0]
  bench.ledger.change_working(full, 10)

  plan = bench.plan_along([0, 1, 2, 3], 10)
  expect bench.legs.at(plan[0]).has_detour() == (capacity == 20)
}

test "a known detour gives way to a quicker one as soon as that has room" {
  var bench = Workbench.new(shapes.of([(0, 1, 10, 1), (0, 1, 5, 2), (0, 1, 8, 3)]))
  for bandwidth in [9, 8, 5, 8, 9] {
    plan = bench.plan(0, 1, bandwidth)
    expect bench.spell(plan)[0].1.map(hop => Int(hop.link())) == match bandwidth {
      5 => [1].list()
      8 => [2].list()
      else => []
    }
  }
}
