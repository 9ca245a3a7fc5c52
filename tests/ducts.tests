import labelpaths { Backbone, Bandwidth, Duct, Event, Link, PathId, Router }
import ../src/shapes
import ./helpers { links_of }

test "a duct needs some links that exist, and counts each once" {
  var topology = shapes.ring(3, 100)
  expect topology.add_duct([]) fails :empty_duct
  expect topology.add_duct(shapes.links([0, 3])) fails :unknown_link(3)
  expect topology.duct_count() == 0 and topology.ducts_of(Link(0)) == []

  expect topology.add_duct(shapes.links([2, 0, 2])) == Duct(0)
  expect topology.links_in(Duct(0)) == shapes.links([0, 2])
  expect topology.ducts_of(Link(2)) == [Duct(0)] and topology.ducts_of(Link(1)) == []
  expect topology.links_in(Duct(1)) fails :unknown_duct(1)
  expect topology.ducts_of(Link(3)) fails :unknown_link(3)
}

test "a link may lie in several ducts, and may be added after them" {
  var topology = shapes.ring(3, 100)
  topology.add_duct(shapes.links([1, 0]))
  topology.add_duct(shapes.links([1, 0]))
  late = topology.add_link(Router(0), Router(1), 100, 1ms)
  expect topology.ducts_of(late) == []

  expect topology.add_duct([late, Link(1)]) == Duct(2)
  expect topology.ducts_of(Link(1)) == [Duct(0), Duct(1), Duct(2)]
  expect topology.links_in(Duct(2)) == [Link(1), late]
}

// Three links between two routers, with links 0 and 1 in one duct, and 1 and 2 in another.
fn overlapping_ducts() -> Backbone {
  topology = shapes.of([(0, 1, 100, 1), (0, 1, 100, 2), (0, 1, 100, 3)])
  Backbone.new(shapes.with_ducts(topology, [[0, 1], [1, 2]]))
}

fn links_up(net: Backbone) -> List<Int> {
  List.filled_by(net.topology.link_count(), n => n).filter(n => net.topology.is_up(Link(u32(n))))
}

test "a link is down while it or any of its ducts is cut, and a repair ends only one cut" {
  var net = overlapping_ducts()
  _ = net.reserve(Router(0), Router(1), 40)
  net.cut_duct(Duct(0))
  net.cut_duct(Duct(1))
  net.repair_duct(Duct(0))
  expect links_up(net) == [0]

  net.repair(Link(1))
  expect links_up(net) == [0]

  net.cut(Link(2))
  net.repair_duct(Duct(1))
  expect links_up(net) == [0, 1]

  net.repair(Link(2))
  expect links_up(net) == [0, 1, 2]
}

test "cutting a duct that is cut, or repairing one that isn't, does nothing" {
  var net = overlapping_ducts()
  _ = net.reserve(Router(0), Router(1), 40)
  net.cut_duct(Duct(0))
  _ = net.settle()

  net.cut_duct(Duct(0))
  net.repair_duct(Duct(1))
  expect net.settle() == [] and links_up(net) == [2]

  net.repair_duct(Duct(0))
  expect links_up(net) == [0, 1, 2]
}

test "a duct that doesn't exist can't be cut or repaired" {
  var net = Backbone.new(shapes.with_ducts(shapes.ring(3, 100), [[2, 0, 2]]))
  _ = net.reserve(Router(1), Router(2), 40)
  expect net.cut_duct(Duct(1)) fails :unknown_duct(1)
  expect net.repair_duct(Duct(1)) fails :unknown_duct(1)
  expect net.settle() == [] and links_up(net) == [0, 1, 2]
}

test "news of a duct's cut doesn't travel over the duct's other links" {
  topology = shapes.of([(0, 1, 100, 2), (1, 2, 100, 2), (0, 1, 0, 1), (0, 2, 100, 10)])
  var net = Backbone.new(shapes.with_ducts(topology, [[1, 2]]))
  path = net.reserve(Router(0), Router(2), 10)
  expect links_of(net, path) == shapes.links([0, 1])

  is_duct = each(false, true)
  if is_duct { net.cut_duct(Duct(0)) } else { net.cut(Link(1)) }
  expect net.settle().filter(event => event.kind is :heard_of_cut(_))
    == [Event { at: if is_duct { 2ms } else { 1ms }, path, kind: :heard_of_cut(Link(1)) }]
}

test "a duct's cut loses the packets on all its links at once" {
  var net = Backbone.new(shapes.with_ducts(shapes.of([(0, 1, 100, 2), (1, 2, 100, 2)]), [[0, 1]]))
  path = net.reserve(Router(0), Router(2), 10, :best_effort)
  ahead = net.send(path)
  _ = net.advance(3ms)
  behind = net.send(path)
  net.cut_duct(Duct(0))

  // The source is cut off from both ends of link 1.
  expect net.settle().map(event => (event.at, event.kind)) == [
    (3ms, :lost(ahead, Link(1))),
    (3ms, :lost(behind, Link(0))),
    (3ms, :heard_of_cut(Link(0))),
    (3ms, :no_new_route),
  ]
}

// Each link of a path's route, with its detour.
fn spell(net: Backbone, path: PathId) -> List<(u32, List<u32>)> {
  net.route(path).map(leg => (u32(leg.link), leg.detour.map(link => u32(link))))
}

test "a detour leaves its link's duct, and carries the packets once that is cut" {
  topology = shapes.of([(0, 1, 100, 1), (0, 1, 100, 2), (0, 2, 100, 3), (2, 1, 100, 3)])
  var net = Backbone.new(shapes.with_ducts(topology, [[0, 1]]))
  path = net.reserve(Router(0), Router(1), 40)
  expect spell(net, path) == [(0, [2, 3])] and net.status(path) == :protected

  first = net.send(path)
  _ = net.advance(500us)
  net.cut_duct(Duct(0))
  second = net.send(path)
  expect net.settle().filter(event => event.kind is :lost(_, _) | :delivered(_, _)) == [
    Event { at: 500us, path, kind: :lost(first, Link(0)) },
    Event { at: 6500us, path, kind: :delivered(second, Router(1)) },
  ]
}

test "a link has no detour if the only way around is in its own duct" {
  var net = Backbone.new(shapes.with_ducts(shapes.of([(0, 1, 100, 1), (0, 1, 100, 2)]), [[0, 1]]))
  expect net.reserve(Router(0), Router(1), 40) fails :no_detour(0)

  path = net.reserve(Router(0), Router(1), 40, :best_effort)
  expect spell(net, path) == [(0, [])] and net.status(path) == :unprotected
}

test "only a duct that holds both links keeps a detour off one, and not a chain of ducts" {
  var net = overlapping_ducts()
  path = net.reserve(Router(0), Router(1), 40)
  expect spell(net, path) == [(0, [2])] and net.status(path) == :protected
}

// Routers 0 to 3 are in a row. The detours around its first and last links can both cross link 3,
// which leads from router 4 to router 5.
fn ladder(shared_capacity: Bandwidth, ducts: [List<u32>]) -> Backbone {
  topology = shapes.of([
    (0, 1, 100, 1),
    (1, 2, 100, 5),
    (2, 3, 100, 1),
    (4, 5, shared_capacity, 1),
    (0, 4, 100, 10),
    (5, 1, 100, 11),
    (2, 4, 100, 10),
    (5, 3, 100, 11),
  ])
  Backbone.new(shapes.with_ducts(topology, ducts))
}

test "detours that one failure would start add up, and the others share" {
  has_duct = each(true, false)
  var net = ladder(100, if has_duct { [[0, 2]] } else { [] })
  first = net.reserve(Router(0), Router(1), 30)
  second = net.reserve(Router(2), Router(3), 20)
  expect spell(net, first) == [(0, [4, 3, 5])] and spell(net, second) == [(2, [6, 3, 7])]
  expect net.usage(Router(4), Link(3)).spare == if has_duct { 50 } else { 30 }

  third = net.reserve(Router(1), Router(2), 40)
  expect spell(net, third) == [(1, [0, 4, 6])]
  expect net.usage(Router(0), Link(4)).spare == 40
}

test "two detours of one path add up, and a packet takes both" {
  var net = ladder(100, [[0, 2]])
  path = net.reserve(Router(0), Router(3), 30)
  expect spell(net, path)[0] == (0, [4, 3, 5]) and spell(net, path)[2] == (2, [6, 3, 7])
  expect spell(net, path)[1].0 == 1 and net.status(path) == :protected
  expect net.usage(Router(4), Link(3)).spare == 60

  net.cut_duct(Duct(0))
  expect net.status(path) == :on_detour and net.usage(Router(4), Link(3)).working == 60

  packet = net.send(path)
  expect net.traceroute(path).filter_map(visit => visit.link) == shapes.links([4, 3, 5, 1, 6, 3, 7])
  expect net.settle().has(Event { at: 49ms, path, kind: :delivered(packet, Router(3)) })
}

test "a detour leaves the room that another path needs when their duct is cut" {
  var net = ladder(49, [[0, 2]])
  first = net.reserve(Router(0), Router(1), 30)
  second = net.reserve(Router(2), Router(3), 20)
  expect spell(net, second) == [(2, [1, 5, 7])]
  expect net.status(first) == :protected and net.status(second) == :protected
}

test "a detour needs room beside those that its route has chosen already" {
  var net = ladder(50, [[0, 2]])
  path = net.reserve(Router(0), Router(3), 30)
  expect spell(net, path)[0] == (0, [4, 3, 5]) and spell(net, path)[2] == (2, [1, 5, 7])
  expect net.status(path) == :protected and net.usage(Router(4), Link(3)).spare == 30
}

// Links 0 and 1 are in a row, and share a duct. Link 2 is a quick way around link 0. Link 3 has
// room for just one path, and any other way around either has to cross it, unless it's in `more`.
// Two more ducts keep each of those ways off the other's links.
fn bottleneck(more: [(u32, u32, Bandwidth, u8)]) -> Backbone {
  links: List<(u32, u32, Bandwidth, u8)> = [
    (0, 1, 10, 1),
    (1, 2, 10, 1),
    (0, 1, 10, 2),
    (3, 4, 10, 1),
    (0, 3, 10, 10),
    (4, 1, 10, 10),
    (1, 3, 10, 10),
    (4, 2, 10, 10),
  ]
  Backbone.new(shapes.with_ducts(shapes.of(links + more), [[0, 1], [0, 6], [1, 5]]))
}

test "a new detour doesn't overfill a link together with one that its path keeps" {
  var net = bottleneck([])
  path = net.reserve(Router(0), Router(2), 10)
  expect spell(net, path) == [(0, [2]), (1, [6, 3, 7])]

  net.cut(Link(2))
  expect net.settle().map(event => event.kind) == [:heard_of_cut(Link(2)), :left_unguarded(Link(0))]
  expect spell(net, path)[1] == (1, [6, 3, 7]) and net.usage(Router(3), Link(3)).spare == 10
}

test "a new detour goes a slower way, to leave room for one that its path keeps" {
  var net = bottleneck([(0, 1, 10, 50)])
  path = net.reserve(Router(0), Router(2), 10)
  net.cut(Link(2))
  _ = net.settle()
  expect spell(net, path) == [(0, [8]), (1, [6, 3, 7])] and net.status(path) == :protected
}

test "a source chooses its detours afresh and in order, if it loses none by that" {
  var net = bottleneck([(0, 1, 10, 50), (1, 2, 10, 50)])
  path = net.reserve(Router(0), Router(2), 10)
  net.cut(Link(2))
  _ = net.settle()
  expect spell(net, path) == [(0, [4, 3, 5]), (1, [9])] and net.status(path) == :protected
}

test "a source keeps all its detours, if a quicker one would take the room that it needs" {
  var net = bottleneck([(0, 1, 10, 50), (1, 2, 10, 2)])
  net.cut(Link(2))
  net.cut(Link(3))
  path = net.reserve(Router(0), Router(2), 10)
  net.repair(Link(3))
  expect spell(net, path) == [(0, [8]), (1, [9])]

  net.cut(Link(9))
  _ = net.settle()
  expect spell(net, path) == [(0, [8]), (1, [6, 3, 7])] and net.status(path) == :protected
}
