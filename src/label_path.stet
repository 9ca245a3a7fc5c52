// What the backbone remembers about one path.

part proofs/label_path

import bitset { BitSet }
import ./ducts { Failure }
import ./fabric { Fabric, Tunnel, is_ticket_among, tunnel_is_left_alone }
import ./ledger { Ledger }
import ./legs { LegId, Legs, are_all_safe }
import ./paths { Slot }
import ./planner { Request }
import ./stage { Stage, is_broken, is_whole, load_of }
import ./timers { TimerId }
import ./topology { Hop, Link, Topology }

pub type Protection =
  | required     // Refuse a route unless every link has a detour.
  | best_effort  // Accept it, with the detours that there are.

pub type Status =
  | protected    // It would survive any one failure, at its full bandwidth.
  | unprotected  // Its route is whole, but a failure could lose its packets or overload its links.
  | on_detour    // A link of its route is down, and its packets are going around.
  | broken       // A link of its route is down, with no way around, so its packets are lost.

pub data LabelPath {
  request: Request,
  protection: Protection,
  active: Tunnel,
  transition: Box<Transition>? = none,  // Few paths have one, so it's boxed.

  // Those that may still have packets, though their links are repaired.
  emptying_detours: u32 = 0,
}

// The tunnels that a moving path has beside its active one.
pub data Transition { replacement: Replacement? = none, draining: List<Draining> = [] }

// A tunnel that is being set up, and has no packets. Its timer is none if it has been canceled or
// has just gone off.
pub data Replacement { tunnel: Tunnel, timer: TimerId? }

// A tunnel that the path has moved off, but that may still have packets in it.
pub data Draining {
  tunnel: Tunnel,
  empty_at: Duration,
  next_packet: Int,  // All its packets have lower numbers than this.
}

// The tunnel that one of its packets, which hasn't arrived yet, was sent into.
pub fn LabelPath.tunnel_of(self, packet: Int) -> read Tunnel {
  if @transition is some(transition)
      and transition.draining.first_where(each => packet < each.next_packet) is some(draining) {
    return draining.tunnel
  }

  @active
}

pub fn LabelPath.is_moving(self) -> Bool { @transition is not none }

pub fn LabelPath.replacement(self) -> edit Replacement? {
  if edit @transition is some(transition) { transition.replacement } else { none }
}

pub fn LabelPath.set_replacement(edit self, take replacement: Replacement) {
  proved require @replacement() is none
  claim identical(self, LabelPath { ..old self, transition: @transition })
  claim @has_tunnels((old self).tunnels() + [replacement.tunnel])
  claim @newest() == replacement.tunnel and @carrying() == (old self).carrying()
  claim if (old self).has_distinct_tunnels() and not (old self).tunnels().has(replacement.tunnel) {
    @has_distinct_tunnels()
  }

  if edit @transition is some(transition) {
    transition.replacement = replacement
  } else {
    @transition = Box.of(Transition { replacement })
  }
}

// Makes the replacement the active tunnel, and leaves the old one to drain.
pub fn LabelPath.switch_over(edit self, empty_at: Duration, next_packet: Int) {
  claim @request == old @request and @emptying_detours == old @emptying_detours
  claim @has_tunnels((old self).tunnels())
  claim @active == (old self).newest() and @replacement() is none
  claim every tunnel in @carrying() { tunnel == @active or (old self).carrying().has(tunnel) }
  claim if (old self).has_distinct_tunnels() { @has_distinct_tunnels() }

  edit transition = @transition else panic("only a moving path switches over")
  Replacement { tunnel: ready, .. } =
    transition.replacement.take() else panic("it has a replacement")
  transition.draining.push(Draining { tunnel: replace(edit @active, ready), empty_at, next_packet })
}

// A tunnel that has no packets: the replacement, or an old one whose last packet has had time to
// arrive by now.
pub type Unused = replacement | drained(Duration)

pub fn LabelPath.take_tunnel(edit self, which: Unused) -> Tunnel {
  claim identical(self, LabelPath { ..old self, transition: @transition })
  claim (old self).has_tunnels(@tunnels() + [result])
  claim if which is :replacement { @replacement() is none }
  claim every tunnel in @carrying() { (old self).carrying().has(tunnel) }
  claim if (old self).has_distinct_tunnels() {
    @has_distinct_tunnels() and not @tunnels().has(result)
  }

  edit transition = @transition else panic("only a moving path has a second tunnel")
  tunnel = match which {
    :replacement => (transition.replacement.take() else panic("it has a replacement")).tunnel
    :drained(now) => {
      at = transition.draining.find_where(each => each.empty_at <= now)
        else panic("each has its own timer")
      transition.draining.remove(at).tunnel
    }
  }

  if transition.draining.is_empty() and transition.replacement is none { @transition = none }
  tunnel
}

// The plan that the path will be on once it has finished moving.
pub fn LabelPath.newest_plan(self) -> [LegId] {
  claim result == @newest().legs()

  if @replacement() is some(replacement) { replacement.tunnel.plan() } else { @active.plan() }
}

// What a request to move has to meet. A path that has no whole route, and isn't about to get one,
// has no protection to lose.
pub fn LabelPath.protection_for_move(self, legs: Legs) -> Protection {
  is_stranded = legs.is_cut(@active.plan()) and legs.is_cut(@newest_plan())
  if is_stranded { :best_effort } else { @protection }
}

// Turns the tunnels that may have packets into their detours around links that just went down, or
// back once they're up.
pub fn LabelPath.follow_link_states(
  self,
  edit fabric: Fabric,
  topology: Topology,
  legs: Legs,
  links: [Link],
  slot: ProofOnly<Slot>,
  before: ProofOnly<Topology>,
) {
  proved require fabric.matches(topology, legs) and @is_seated(legs, slot)
  proved require @is_installed(fabric, before, slot) and topology.differs_only_in(links, before)
  claim @is_installed(fabric, topology, slot)
  claim fabric.differs_only_in_actions(old fabric)
    and fabric.changes_only(@tunnels(), slot, old fabric)

  for at in 0..@tunnel_count() {
    invariant every k, tunnel in @tunnels() {
      if k != 1 or @replacement() is none {
        fabric.has_installed(tunnel, if k < at { topology } else { before })
      }
    }

    if at == 1 and @replacement() is not none { continue }

    spec earlier = fabric
    fabric.follow_link_states(topology, legs, @tunnel(at), links, slot)
    proof rest_stays_installed(self, slot, earlier, fabric, legs, [@tunnels()[at]], slot, topology)
    proof rest_stays_installed(self, slot, earlier, fabric, legs, [@tunnels()[at]], slot, before)
  }
}

pub fn LabelPath.tunnel_count(self) -> Int {
  claim result == @tunnels().size

  transition = @transition else return 1
  1 + Int(transition.replacement is not none) + transition.draining.size
}

pub fn LabelPath.tunnel(self, at: Size) -> read Tunnel {
  claim @tunnels().get(at) == result

  if at == 0 { return @active }
  transition = @transition else panic("only a moving path has a second tunnel")
  replacement = transition.replacement else return transition.draining[at - 1].tunnel
  if at == 1 { replacement.tunnel } else { transition.draining[at - 2].tunnel }
}

pub fn LabelPath.list_tunnels(self) -> List<Tunnel> {
  claim result == @tunnels()

  List.filled_by(@tunnel_count(), at => copy @tunnel(at))
}

pub fn LabelPath.each_tunnel(self, visit: fn(Tunnel)) {
  visit(@active)
  transition = @transition else return
  if transition.replacement is some(replacement) { visit(replacement.tunnel) }
  for each in transition.draining { visit(each.tunnel) }
}

pub inline fn LabelPath.ticket_for(self, at: Size, id: LegId) -> u32? {
  claim is_ticket_among(@tunnels(), at, id, result)

  var ticket = @active.ticket_for(at, id)
  if @is_moving() {
    @each_tunnel(tunnel => { ticket = ticket else tunnel.ticket_for(at, id) })
  }

  ticket
}

// The first of these links from the source on its active route, or else on its others in turn. If
// none is on a route, it's the one with the lowest number.
pub fn LabelPath.first_among(self, legs: Legs, links: Set<Link>) -> Link? {
  proved require @is_spelled_by(legs)
  claim if result is some(link) {
    links.has(link)
  } else {
    every link: Link { not links.has(link) }
  }

  claim every at, stage in @active.route {
    if links.has(stage.hop.link()) {
      any earlier in @active.route[..at + 1] { result == earlier.hop.link() }
    }
  }

  if links.is_empty() { return none }

  for at in 0..@tunnel_count() {
    invariant at == 0 or every stage in @active.route { not links.has(stage.hop.link()) }

    route = legs.route(@tunnel(at).plan())
    if route.first_where(hop => links.has(hop.link())) is some(hop) { return hop.link() }
  }

  links.keys().min()
}

// The hops of all its routes and detours.
pub fn LabelPath.booked_hops(self, legs: Legs) -> BitSet {
  var hops = BitSet.new()
  @each_tunnel(tunnel => legs.each_hop_booked(tunnel.plan(), hop => { hops.add(u32(hop)) }))
  hops
}

// How many times it has its bandwidth booked on a hop, after one more failure.
pub fn LabelPath.crossings(self, legs: Legs, topology: Topology, hop: Hop, cut: Failure) -> Int {
  var most = 0
  @each_tunnel(tunnel => {
    most = max(most, legs.crossings(topology, tunnel.plan(), hop, cut))
  })

  most
}

// The longest that a packet can take in any of its tunnels.
pub fn LabelPath.longest_transit(self, legs: Legs) -> Duration {
  var longest = 0s
  @each_tunnel(tunnel => { longest = max(longest, legs.longest_transit(tunnel.plan())) })
  longest
}

pub fn LabelPath.status(self, legs: Legs, ledger: Ledger) -> Status {
  proved require legs.is_wired_to(ledger) and legs.are_rightly_sure(ledger) and @is_spelled_by(legs)
  claim result == @true_status(legs.topology, ledger)

  if legs.is_broken(@active.plan()) { return :broken }
  if legs.is_cut(@active.plan()) { return :on_detour }

  // A detour has no detours of its own.
  if @emptying_detours > 0 { return :unprotected }

  // The promise covers the packets that are still on an old route, and those about to take a new
  // one.
  for at in 0..@tunnel_count() {
    invariant every tunnel in @tunnels()[..at] { are_all_safe(tunnel.route, legs.topology, ledger) }

    if not legs.are_protected(ledger, @tunnel(at).plan()) { return :unprotected }
  }

  :protected
}

// Whether the path is protected. The legs remember what this finds out about them.
pub fn LabelPath.review(self, edit legs: Legs, ledger: Ledger) -> Bool {
  proved require legs.is_wired_to(ledger) and legs.are_rightly_sure(ledger)
  claim legs.has_only_grown_sure(old legs) and legs.are_rightly_sure(ledger)
  claim if result { @is_vouched_for(legs) }

  if @emptying_detours > 0 { return false }
  for at in 0..@tunnel_count() {
    if not legs.review_plan(ledger, @tunnel(at).plan()) { return false }
  }

  true
}
