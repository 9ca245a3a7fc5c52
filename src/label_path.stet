// What the backbone remembers about one path.

import ./fabric { Tunnel }
import ./forwarding { Label }
import ./ledger { Ledger }
import ./legs { LegId, Legs }
import ./planner { Request }

pub type Protection =
  | required     // Refuse a route unless every link has a detour.
  | best_effort  // Accept it, with the detours that there are.

pub type Status =
  | protected    // It would survive any one cut, at its full bandwidth.
  | unprotected  // Its route is whole, but some cut could lose its packets or overload its links.
  | on_detour    // A link of its route is down, and its packets are going around.
  | broken       // A link of its route is down, with no way around, so its packets are lost.

pub data LabelPath {
  request: Request,
  protection: Protection,
  active: Tunnel,
  entrance: Label,  // What the source puts on each new packet, to send it into the active tunnel.
  replacement: Tunnel? = none,  // This is being installed, and has no packets.
  draining: List<Draining> = [],
  // Those that may still have packets, though their links are repaired.
  emptying_detours: Size = 0,
  moves_begun: Int = 0,
}

// A tunnel that the path has moved off, but that may still have packets in it.
pub data Draining {
  tunnel: Tunnel,
  entrance: Label,
  empty_at: Duration,
  next_packet: Int,  // All its packets have lower numbers than this.
}

// The label that one of its packets, which hasn't arrived yet, was sent with.
pub fn LabelPath.entrance_of(self, packet: Int) -> Label {
  @draining.first_where(each => packet < each.next_packet)?.entrance else @entrance
}

pub fn LabelPath.is_moving(self) -> Bool { @replacement is not none or not @draining.is_empty() }

// The plan that the path will be on once it has finished moving.
pub fn LabelPath.newest_plan(self) -> [LegId] {
  if @replacement is some(tunnel) { tunnel.plan() } else { @active.plan() }
}

pub fn LabelPath.each_tunnel(self, visit: fn(Tunnel)) {
  visit(@active)
  if @replacement is some(tunnel) { visit(tunnel) }
  for each in @draining { visit(each.tunnel) }
}

pub fn LabelPath.any_plan(self, matches: fn([LegId]) -> Bool) -> Bool {
  var is_found = false
  @each_tunnel(tunnel => { is_found = is_found or matches(tunnel.plan()) })
  is_found
}

// The longest that a packet can take in any of its tunnels.
pub fn LabelPath.longest_transit(self, legs: Legs) -> Duration {
  var longest = 0s
  @each_tunnel(tunnel => { longest = max(longest, legs.longest_transit(tunnel.plan())) })
  longest
}

pub fn LabelPath.status(self, legs: Legs, ledger: Ledger) -> Status {
  if legs.is_broken(@active.plan()) { return :broken }
  if legs.is_cut(@active.plan()) { return :on_detour }

  // A detour has no detours of its own.
  if @emptying_detours > 0 { return :unprotected }

  // The promise covers the packets that are still on an old route, and those about to take a new
  // one.
  if @any_plan(plan => not plan.all(id => legs.is_protected(ledger, id))) {
    :unprotected
  } else {
    :protected
  }
}
