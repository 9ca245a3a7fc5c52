import labelpaths { Duct, Link, Router }
import ../src/shapes

test "a duct needs some links that exist, and counts each once" {
  var topology = shapes.ring(3, 100)
  expect topology.add_duct([]) fails :empty_duct
  expect topology.add_duct(shapes.links([0, 3])) fails :unknown_link(3)
  expect topology.duct_count() == 0 and topology.ducts_of(Link(0)) == []

  expect topology.add_duct(shapes.links([2, 0, 2])) == Duct(0)
  expect topology.links_in(Duct(0)) == shapes.links([0, 2])
  expect topology.ducts_of(Link(2)) == [Duct(0)] and topology.ducts_of(Link(1)) == []
  expect topology.links_in(Duct(1)) fails :unknown_duct(1)
  expect topology.ducts_of(Link(3)) fails :unknown_link(3)
}

test "a link may lie in several ducts, and may be added after them" {
  var topology = shapes.ring(3, 100)
  topology.add_duct(shapes.links([1, 0]))
  topology.add_duct(shapes.links([1, 0]))
  late = topology.add_link(Router(0), Router(1), 100, 1ms)
  expect topology.ducts_of(late) == []

  expect topology.add_duct([late, Link(1)]) == Duct(2)
  expect topology.ducts_of(Link(1)) == [Duct(0), Duct(1), Duct(2)]
  expect topology.links_in(Duct(2)) == [Link(1), late]
}
