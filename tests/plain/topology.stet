// The routers of a backbone, the links between them, and which of those links are cut.

// Routers, links and ducts are each numbered from 0, in the order that they were added.
pub type Router = distinct u32
pub type Link = distinct u32
pub type Duct = distinct u32

pub type Failure = link(Link) | duct(Duct)

// One direction of a link. Link n has the hops 2n and 2n + 1.
pub type Hop = distinct u32

// A rate, in a unit that the caller chooses. The limit leaves room to add rates up in an Int, and
// is 281 Tb/s if the unit is one bit a second.
pub type Bandwidth = Int where 0 <= it <= 1 << 48

// The time to cross a link. The route search counts it in microseconds, in a u32.
pub type Delay = Duration where 0s <= it <= 1h

pub type TopologyError =
  | unknown_router(Router)
  | unknown_link(Link)
  | same_router
  | unknown_duct(Duct)

pub TopologyError is Shown {
  fn text(self) -> Text {
    match self {
      :unknown_router(router) => "there is no router {router}"
      :unknown_link(link) => "there is no link {link}"
      :same_router => "the two ends are the same router"
      :unknown_duct(duct) => "there is no duct {duct}"
    }
  }
}

internal fn Link.hops(self) -> [Hop; 2] { [Hop(u32(self) * 2), Hop(u32(self) * 2 + 1)] }

pub fn Hop.link(self) -> Link { Link(u32(self) / 2) }

fn Hop.opposite(self) -> Hop { Hop(u32(self) ^ 1) }

// What a packet or a search needs to know about a hop.
type Wire { target: Router, delay: Delay }

type Cable { capacity: Bandwidth, is_up: Bool = true }

pub type Topology {
  exits: List<List<Hop>> = [],  // By router.
  wires: List<Wire> = [],       // By hop.
  cables: List<Cable> = [],     // By link.
  ducts: List<List<Link>> = [],
  cuts: List<Failure> = [],
}

pub fn Topology.new() -> Topology { Topology {} }

pub fn Topology.add_router(edit self) -> Router {
  router = Router(u32(@exits.size))
  @exits.push([])
  router
}

// Joins two routers. Each direction has the whole capacity, and a cut takes out both. Two routers
// may have several links between them.
pub fn Topology.add_link(
  edit self,
  a: Router,
  b: Router,
  capacity: Bandwidth,
  delay: Delay,
) -> ignorable Link fails TopologyError {
  @check_ends(a, b)

  link = Link(u32(@cables.size))
  [there, back] = link.hops()
  @cables.push(Cable { capacity })
  @wires.extend([Wire { target: b, delay }, Wire { target: a, delay }])
  @exits[Int(a)].push(there)
  @exits[Int(b)].push(back)
  link
}

pub fn Topology.add_duct(edit self, links: [Link]) { @ducts.push(links) }

pub fn Topology.links(self) -> List<Link> { List.filled_by(@cables.size, n => Link(u32(n))) }

pub fn Topology.router_count(self) -> Size { @exits.size }

pub fn Topology.link_count(self) -> Size { @cables.size }

// Fails unless these could be the two ends of a link or a path.
internal fn Topology.check_ends(self, a: Router, b: Router) {
  @check_router(a)
  @check_router(b)
  if a == b { fail TopologyError.same_router }
}

internal fn Topology.check_router(self, router: Router) {
  if Int(router) >= @exits.size { fail TopologyError.unknown_router(router) }
}

internal fn Topology.check_link(self, link: Link) {
  if Int(link) >= @cables.size { fail TopologyError.unknown_link(link) }
}

internal fn Topology.check_duct(self, duct: Duct) {
  if Int(duct) >= @ducts.size { fail TopologyError.unknown_duct(duct) }
}

internal fn Topology.hops_from(self, router: Router) -> [Hop] { @exits[Int(router)] }

// Returns the direction of a link that leaves this router, or none if the link doesn't touch it.
internal fn Topology.hop_from(self, router: Router, link: Link) -> Hop? {
  for hop in link.hops() {
    if @source(hop) == router { return hop }
  }

  none
}

internal fn Topology.source(self, hop: Hop) -> Router { @target(hop.opposite()) }

internal fn Topology.target(self, hop: Hop) -> Router { @wires[Int(hop)].target }

internal fn Topology.delay(self, hop: Hop) -> Delay { @wires[Int(hop)].delay }

internal fn Topology.delay_along(self, hops: [Hop]) -> Duration {
  var total = 0s
  for hop in hops { total += @delay(hop) }
  total
}

pub fn Topology.capacity(self, link: Link) -> Bandwidth { @cables[Int(link)].capacity }

pub fn Topology.is_up(self, link: Link) -> Bool { @cables[Int(link)].is_up }

pub fn Topology.takes_out(self, cut: Failure, link: Link) -> Bool {
  match cut {
    :link(itself) => itself == link
    :duct(duct) => @ducts[Int(duct)].has(link)
  }
}

// The failures that take a link out.
pub fn Topology.failures_of(self, link: Link) -> List<Failure> {
  var failures: List<Failure> = [:link(link)]
  for number, links in @ducts {
    if links.has(link) { failures.push(:duct(Duct(u32(number)))) }
  }

  failures
}

// Returns the links that went down or came back.
internal fn Topology.set_cut(edit self, cut: Failure, is_cut: Bool) -> List<Link> {
  @cuts.retain(each => each != cut)
  if is_cut { @cuts.push(cut) }

  var changed = List<Link>()
  for link in @links() {
    is_up = not @failures_of(link).any(each => @cuts.has(each))
    if replace(edit @cables[Int(link)].is_up, is_up) != is_up { changed.push(link) }
  }

  changed
}
