import ./shapes
import ./workbench { Workbench }

test "a sweep keeps the legs in use, and lets the others' numbers and cells be used again" {
  var bench = Workbench.new(shapes.ring(4, 10))
  (kept, dropped) = (bench.plan(0, 1, 1), bench.plan(1, 2, 1))
  _ = bench.legs.join(kept[0], Seat { slot: 0, at: 0 })
  bench.book(kept, 3)
  for amount in [7, -7] { bench.book(dropped, amount) }
  cell_count = bench.ledger.cell_count()

  bench.legs.sweep(edit bench.ledger)
  plan = bench.plan(3, 2, 1)
  expect plan == dropped and bench.ledger.cell_count() == cell_count
  expect bench.spell(plan)[0].1 == bench.hops([3, 0, 1, 2])

  bench.book(plan, 5)
  expect bench.plan(0, 1, 1) == kept
  expect bench.hops([0, 3, 2, 1, 2]).map(hop => bench.ledger.spare(hop)) == [3, 3, 3, 5]
}
