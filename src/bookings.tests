import random { Rng }
import ./fabric { Fabric }
import ./label_path { Replacement }
import ./planner { Request }
import ./shapes
import ./topology { Link, Router }
import ./workbench { Workbench }

// The working and the spare bandwidth between two routers.
fn between(bench: Workbench, ends: [u32]) -> (Int, Int) {
  hop = bench.hops(ends)[0]
  (bench.ledger.working(bench.topology, hop), bench.ledger.spare(hop))
}

fn all_hops(bench: Workbench) -> List<Hop> {
  List.filled_by(2 * bench.topology.link_count(), n => Hop(u32(n)))
}

fn is_unbooked(bench: Workbench) -> Bool {
  all_hops(bench)
    .all(hop => bench.ledger.working(bench.topology, hop) == 0 and bench.ledger.spare(hop) == 0)
}

test "a plan books its route as working and its detour as spare, in one direction" {
  var bench = Workbench.new(shapes.ring(3, 10))
  leg = bench.leg([0, 1], [0, 2, 1])
  bench.book([leg], 4)

  expect between(bench, [0, 1]) == (4, 0)
  expect between(bench, [2, 1]) == (0, 4)
  expect between(bench, [1, 0]) == (0, 0)

  bench.book([leg], -4)
  expect is_unbooked(bench)
}

test "a detour in use takes the spare capacity that it shared" {
  var bench = Workbench.new(shapes.ring(3, 10))
  first = bench.leg([0, 1], [0, 2, 1])
  second = bench.leg([1, 2], [1, 0, 2])
  bench.book([first], 6)
  bench.book([second], 6)
  expect between(bench, [0, 2]) == (0, 6)
  expect [first, second].all(id => bench.legs.is_protected(bench.ledger, id))

  bench.book([first], -6)
  bench.set_up(Link(0), false)
  bench.book([first], 6)
  expect between(bench, [0, 2]) == (6, 6)
  expect not bench.legs.is_protected(bench.ledger, second)
}

// The bookings don't depend on whether hops join up, so these needn't.
fn random_plan(edit bench: Workbench, edit rng: Rng) -> List<LegId> {
  links = rng.sample(shapes.links([0, 1, 2]), 1 + rng.below(3))
  links.map(link => {
    open = all_hops(bench).filter(hop => {
      hop.link() != link and not bench.topology.ducts.are_shared_by(hop.link(), link)
    })

    detour = rng.sample(open, min(rng.below(4), open.size))
    bench.legs.put(bench.topology, edit bench.ledger, link.hops()[rng.below(2)], detour, [])
  })
}

fn load(bench: Workbench, plan: [LegId], hop: Hop, cut: [Link]) -> Int {
  bench.spell(plan).sum(((guarded, detour)) => {
    is_taken = cut.has(guarded.link()) or not bench.topology.is_up(guarded.link())
    Int(guarded == hop) + Int(is_taken and detour.has(hop))
  })
}

fn expect_largest_load(before: Workbench, plans: [List<LegId>]) {
  var ledger = copy before.ledger
  links = shapes.links([0, 1, 2])
  for link in links.filter(each => not before.topology.is_up(each)) {
    ledger.follow_link_state(link, true)
  }

  for hop in all_hops(before) {
    uncut = plans.map(plan => load(before, plan, hop, [])).max()
    expect before.ledger.working(before.topology, hop) == uncut
    for failure in Set.of(links.flat_map(link => before.topology.ducts.failures_of(link))) {
      ledger.focus_on(failure)
      cut = before.topology.ducts.links_cut_by(failure)
      left = 10 - (plans.map(plan => load(before, plan, hop, cut)).max() else 0)
      expect ledger.has_room_if_cut(hop, left) and not ledger.has_room_if_cut(hop, left + 1)
    }
  }
}

test "the routes of one path need the largest of their loads, under every cut" (seed: u32) {
  ducts: List<List<u32>> = each([], [[0, 1]], [[0, 1], [1], [1, 0]])
  var rng = random.new(seed), bench = Workbench.new(shapes.with_ducts(shapes.ring(3, 10), ducts))
  var fabric = Fabric.new(bench.topology), keeper = Bookkeeper.new(bench.topology)
  for link in rng.sample(shapes.links([0, 1, 2]), rng.below(3)) { bench.set_up(link, false) }

  plans = List.filled_by(3, _ => random_plan(edit bench, edit rng))
  var path = LabelPath {
    request: Request { source: Router(0), destination: Router(1), bandwidth: 1 },
    protection: :best_effort,
    active: fabric.prepare(bench.topology, edit bench.legs, plans[0], 0, (_, _) => none),
  }

  keeper.change_path(edit bench.ledger, bench.legs, path, 1)
  for at in 1..3 {
    keeper.change_extra(edit bench.ledger, bench.legs, path, plans[at], 1)
    tunnel = fabric.prepare(bench.topology, edit bench.legs, plans[at], 0, (_, _) => none)
    path.set_replacement(Replacement { tunnel, timer: none })
    path.switch_over(0s, 0)
    expect_largest_load(bench, plans[..at + 1])
  }

  keeper.change_path(edit bench.ledger, bench.legs, path, -1)
  expect is_unbooked(bench)
}
