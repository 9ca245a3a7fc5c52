import ./shapes
import ./workbench { Workbench }

test "a sweep keeps the legs in use, and lets the others' numbers and cells be used again" {
  var bench = Workbench.new(shapes.ring(4, 10))
  (kept, dropped) = (bench.plan(0, 1, 1), bench.plan(1, 2, 1))
  _ = bench.legs.join(kept[0], Seat { slot: 0, at: 0 })
  bench.book(kept, 3)
  for amount in [7, -7] { bench.book(dropped, amount) }
  cell_count = bench.ledger.cell_count()

  bench.legs.sweep(edit bench.ledger)
  plan = bench.plan(3, 2, 1)
  expect plan == dropped and bench.ledger.cell_count() == cell_count
  expect bench.spell(plan)[0].1 == bench.hops([3, 0, 1, 2])

  bench.book(plan, 5)
  expect bench.plan(0, 1, 1) == kept
  expect bench.hops([0, 3, 2, 1, 2]).map(hop => bench.ledger.spare(hop)) == [3, 3, 3, 5]
}

test "a blocker holds no cell, and a sweep takes it off one that is closed" {
  var bench = Workbench.new(shapes.of([(0, 1, 10, 1), (0, 1, 5, 2), (0, 1, 10, 3)]))
  blocker = Link(1).hops()[0]
  kept = bench.plan(0, 1, 6)
  expect bench.ledger.guarded_links(blocker) == []

  // A smaller path's detour gives the blocker a cell, and the leg is told of that.
  _ = bench.plan(0, 1, 5)
  _ = bench.legs.put(
    bench.topology,
    edit bench.ledger,
    Link(0).hops()[0],
    [Link(2).hops()[0]],
    [bench.ledger.find_step(blocker, :link(Link(0)))],
  )
  _ = bench.legs.join(kept[0], Seat { slot: 0, at: 0 })
  bench.legs.sweep(edit bench.ledger)

  // Another hop is given that cell, and fills it.
  other = bench.plan(1, 0, 5)
  bench.book(other, 5)
  expect bench.spell(bench.plan(0, 1, 5))[0].1 == [blocker]
}
