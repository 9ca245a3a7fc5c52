// The routers of a backbone, the links between them, the ducts that those lie in, and what is cut.

import ./ducts { Duct, Ducts, Failure, are_rising }

// Routers and links are each numbered from 0, in the order that they were added.
pub type Router = distinct u32
pub type Link = distinct u32

// One direction of a link. Link n has the hops 2n and 2n + 1.
pub type Hop = distinct u32

// A rate, in a unit that the caller chooses. The limit leaves room to add rates up in an Int, and
// is 281 Tb/s if the unit is one bit a second.
pub type Bandwidth = Int where 0 <= it <= 1 << 48

// The time to cross a link. The route search counts it in microseconds, in a u32.
pub type Delay = Duration where 0s <= it <= 1h

pub type TopologyError =
  | unknown_router(Router)
  | unknown_link(Link)
  | same_router
  | unknown_duct(Duct)
  | empty_duct

pub TopologyError is Shown {
  fn text(self) -> Text {
    match self {
      :unknown_router(router) => "there is no router {router}"
      :unknown_link(link) => "there is no link {link}"
      :same_router => "the two ends are the same router"
      :unknown_duct(duct) => "there is no duct {duct}"
      :empty_duct => "a duct needs at least one link"
    }
  }
}

internal fn Link.hops(self) -> [Hop; 2] { [Hop(u32(self) * 2), Hop(u32(self) * 2 + 1)] }

pub fn Hop.link(self) -> Link { Link(u32(self) / 2) }

internal fn Hop.opposite(self) -> Hop { Hop(u32(self) ^ 1) }

// What a packet or a search needs to know about a hop.
type Wire { target: Router, delay: Delay }

// `is_cut` is about the link's own cut, and not its ducts'.
type Cable { capacity: Bandwidth, is_cut: Bool = false, is_up: Bool = true }

pub type Topology {
  exits: List<List<Hop>> = [],  // By router.
  wires: List<Wire> = [],       // By hop.
  cables: List<Cable> = [],     // By link.
  internal readonly ducts: Ducts = Ducts.new(),
  is_duct_cut: List<Bool> = [],
}
  claim @ducts.link_count() == @cables.size and @ducts.count() == @is_duct_cut.size
  claim @links_follow_cuts()

// A link is down just while it's cut itself, or any of its ducts is cut.
spec fn Topology.links_follow_cuts(self) -> Bool {
  opaque
  every link: Link {
    @is_down(link) == any cut: Failure { @ducts.covers(cut, link) and @is_cut(cut) }
  }
}

pub fn Topology.new() -> Topology { Topology {} }

pub fn Topology.add_router(edit self) -> Router {
  router = Router(u32(@exits.size))
  @exits.push([])
  router
}

// Joins two routers. Each direction has the whole capacity, and a cut takes out both. Two routers
// may have several links between them.
pub fn Topology.add_link(
  edit self,
  a: Router,
  b: Router,
  capacity: Bandwidth,
  delay: Delay,
) -> ignorable Link fails TopologyError {
  @check_ends(a, b)

  link = Link(u32(@cables.size))
  [there, back] = link.hops()
  @cables.push(Cable { capacity })
  @wires.extend([Wire { target: b, delay }, Wire { target: a, delay }])
  @exits[Int(a)].push(there)
  @exits[Int(b)].push(back)
  @ducts.add_link()
  link
}

// Says that these links run together, so that one cut can take them all out. They needn't touch
// each other, and a link may lie in any number of ducts. One that is listed twice counts once.
pub fn Topology.add_duct(edit self, links: [Link]) -> ignorable Duct fails TopologyError {
  claim fails == (links.size == 0 or any link in links { Int(link) >= @link_count() })
  claim if fails { identical(self, old self) }
  claim if succeeds {
    Int(result) == (old self).duct_count()
      and every link: Link { @ducts.covers(:duct(result), link) == links.has(link) }
  }

  if links.is_empty() { fail TopologyError.empty_duct }
  for link in links { @check_link(link) }
  @is_duct_cut.push(false)
  @ducts.add(links)
}

pub fn Topology.router_count(self) -> Size { @exits.size }

pub fn Topology.link_count(self) -> Size { @cables.size }

pub fn Topology.duct_count(self) -> Size { @ducts.count() }

// A duct's links, in rising order.
pub fn Topology.links_in(self, duct: Duct) -> List<Link> fails TopologyError {
  claim fails == (Int(duct) >= @duct_count())
  claim if succeeds {
    are_rising(result) and every link: Link { result.has(link) == @ducts.covers(:duct(duct), link) }
  }

  @check_duct(duct)
  @ducts.links_in(duct)
}

// The ducts that a link lies in, in rising order.
pub fn Topology.ducts_of(self, link: Link) -> List<Duct> fails TopologyError {
  claim fails == (Int(link) >= @link_count())
  claim if succeeds {
    (every duct: Duct { result.has(duct) == @ducts.covers(:duct(duct), link) })
      and every at in 1..result.size { result[at - 1] < result[at] }
  }

  @check_link(link)
  @ducts.ducts_of(link)
}

// Fails unless these could be the two ends of a link or a path.
internal fn Topology.check_ends(self, a: Router, b: Router) {
  @check_router(a)
  @check_router(b)
  if a == b { fail TopologyError.same_router }
}

internal fn Topology.check_router(self, router: Router) {
  if Int(router) >= @exits.size { fail TopologyError.unknown_router(router) }
}

internal fn Topology.check_link(self, link: Link) {
  if Int(link) >= @cables.size { fail TopologyError.unknown_link(link) }
}

internal fn Topology.check_duct(self, duct: Duct) {
  if Int(duct) >= @ducts.count() { fail TopologyError.unknown_duct(duct) }
}

internal fn Topology.hops_from(self, router: Router) -> [Hop] { @exits[Int(router)] }

// Returns the direction of a link that leaves this router, or none if the link doesn't touch it.
internal fn Topology.hop_from(self, router: Router, link: Link) -> Hop? {
  for hop in link.hops() {
    if @source(hop) == router { return hop }
  }

  none
}

internal fn Topology.source(self, hop: Hop) -> Router { @target(hop.opposite()) }

internal fn Topology.target(self, hop: Hop) -> Router { @wires[Int(hop)].target }

internal fn Topology.delay(self, hop: Hop) -> Delay { @wires[Int(hop)].delay }

internal fn Topology.delay_along(self, hops: [Hop]) -> Duration {
  var total = 0s
  for hop in hops { total += @delay(hop) }
  total
}

// Whether there are some hops, and they lead from one router to the other.
internal spec fn Topology.is_way(self, hops: [Hop], from: Router, to: Router) -> Bool {
  hops.size > 0
    and @source_of(hops[0]) == from
    and @target_of(hops[hops.size - 1]) == to
    and every at in 1..hops.size { @target_of(hops[at - 1]) == @source_of(hops[at]) }
}

internal fn Topology.leads(self, hops: [Hop], from: Router, to: Router) -> Bool {
  claim result == @is_way(hops, from, to)

  var router = from
  for at, hop in hops {
    invariant if at == 0 { router == from } else { @is_way(hops[..at], from, router) }

    if @source(hop) != router { return false }
    router = @target(hop)
  }

  not hops.is_empty() and router == to
}

internal fn Topology.has_instant_link(self) -> Bool { @wires.any(wire => wire.delay == 0s) }

pub fn Topology.capacity(self, link: Link) -> Bandwidth { @cables[Int(link)].capacity }

// A link is down while it's cut itself, or any of its ducts is cut.
pub fn Topology.is_up(self, link: Link) -> Bool { @cables[Int(link)].is_up }

internal spec fn Topology.capacity_of(self, hop: Hop) -> Int {
  @cables.get(Int(hop.link()))?.capacity else 0
}

internal spec fn Topology.target_of(self, hop: Hop) -> Router {
  @wires.get(Int(hop))?.target else Router(0)
}

internal spec fn Topology.source_of(self, hop: Hop) -> Router { @target_of(hop.opposite()) }

// Whether the two differ at most in what is cut.
internal spec fn Topology.has_wires_of(self, other: Topology) -> Bool {
  @wires == other.wires and identical(@ducts, other.ducts)
}

// Whether every other link is up in both, or down in both.
internal spec fn Topology.differs_only_in(self, links: [Link], before: Topology) -> Bool {
  @has_wires_of(before)
    and every other: Link { links.has(other) or @is_down(other) == before.is_down(other) }
}

internal spec fn Topology.is_down(self, link: Link) -> Bool {
  @cables.get(Int(link)) is some(cable) and not cable.is_up
}

// Whether this has been cut, and not repaired since.
internal fn Topology.is_cut(self, cut: Failure) -> Bool {
  match cut {
    :link(link) => @cables.get(Int(link)) is some(cable) and cable.is_cut
    :duct(duct) => @is_duct_cut.get(Int(duct)) == true
  }
}

// Whether this failure has begun or ended since, and no other has.
internal spec fn Topology.has_set(self, cut: Failure, is_cut: Bool, before: Topology) -> Bool {
  @has_wires_of(before) and every other: Failure {
    @is_cut(other) == if other == cut { is_cut } else { before.is_cut(other) }
  }
}

// Whether a link goes down with a failure and comes back with its repair, since nothing else keeps
// it down.
internal spec fn Topology.changes_with(self, cut: Failure, link: Link) -> Bool {
  @ducts.covers(cut, link) and every other: Failure {
    other == cut or not (@ducts.covers(other, link) and @is_cut(other))
  }
}

internal fn Topology.links_changed_by(self, cut: Failure) -> List<Link> {
  claim are_rising(result) and every link: Link { result.has(link) == @changes_with(cut, link) }

  @ducts.links_cut_by(cut)
    .filter(link => not @ducts.failures_of(link).any(other => other != cut and @is_cut(other)))
}

internal fn Topology.set_cut(edit self, cut: Failure, is_cut: Bool) {
  claim @has_set(cut, is_cut, old self)
  claim every hop: Hop { @capacity_of(hop) == (old self).capacity_of(hop) }
  claim every link: Link {
    @is_down(link)
      == if (old self).changes_with(cut, link) { is_cut } else { (old self).is_down(link) }
  }

  links = @links_changed_by(cut)
  for at, link in links {
    invariant every each in links[..at] { Int(each) < @cables.size }
    invariant every number, cable in @cables {
      is_done = any each in links[..at] { Int(each) == number }
      before = (old @cables)[number]
      cable == Cable { ..before, is_up: if is_done { not is_cut } else { before.is_up } }
    }

    @cables[Int(link)].is_up = not is_cut
  }

  match cut {
    :link(link) => @cables[Int(link)].is_cut = is_cut
    :duct(duct) => @is_duct_cut[Int(duct)] = is_cut
  }
}
