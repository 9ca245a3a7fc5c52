test "a link has a hop in each direction" {
  var topology = Topology.new()
  (a, b, c) = (topology.add_router(), topology.add_router(), topology.add_router())
  topology.add_link(a, b, 10, 1ms)
  link = topology.add_link(b, c, 20, 3ms)
  [there, back] = link.hops()

  expect topology.source(there) == b and topology.target(there) == c
  expect topology.source(back) == c and topology.target(back) == b
  expect there.link() == link and back.link() == link
  expect topology.delay(back) == 3ms and topology.capacity(link) == 20
  expect topology.hop_from(c, link) == back and topology.hop_from(a, link) is none
  expect topology.hops_from(b).map(hop => topology.target(hop)) == [a, c]
}

test "a link needs two different routers that exist" {
  var topology = Topology.new()
  a = topology.add_router()
  expect topology.add_link(a, a, 10, 1ms) fails :same_router
  expect topology.add_link(a, Router(1), 10, 1ms) fails :unknown_router(_)
  expect topology.add_link(Router(1), a, 10, 1ms) fails :unknown_router(_)
  expect topology.check_link(Link(0)) fails :unknown_link(_)
}
