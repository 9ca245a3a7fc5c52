// The rule for which hops a route may take. A hop has to have room, unless the path is on it
// already and it's up. The planner may then rule more out, as it looks for a protected route.

import ./ledger { Ledger }
import ./legs { LegId, Legs }
import ./stage { Stage, takes }
import ./topology { Bandwidth, Hop, Topology }

// A crowded hop is one of the path's own that is up, and has no room.
type Marks { is_crowded: Bool = false, is_ruled_out: Bool = false }

// It's for one request at a time, and is kept between them only for its memory.
pub type Usable {
  marks: List<Marks>,      // By hop.
  marked: List<Hop> = [],  // Those that the next request has to clear.
}
  claim every hop: Hop { @marks_on(hop) == Marks {} or @marked.has(hop) }

spec fn Usable.marks_on(self, hop: Hop) -> Marks { @marks.get(Int(hop)) else Marks {} }

pub spec fn Usable.waives_room_on(self, hop: Hop) -> Bool { @marks_on(hop).is_crowded }

// Whether only hops of this route that are up may be taken without room.
pub spec fn Usable.waives_only(self, held: [Stage], topology: Topology) -> Bool {
  every hop: Hop {
    if @waives_room_on(hop) { takes(held, hop) and not topology.is_down(hop.link()) }
  }
}

pub fn Usable.new(topology: Topology) -> Usable {
  Usable { marks: List.filled(2 * topology.link_count(), Marks {}) }
}

// Begins a request. `held` has the legs that its path is on, and the ledger has only the others.
pub fn Usable.start(edit self, ledger: Ledger, legs: Legs, held: [LegId], bandwidth: Bandwidth) {
  proved require legs.are_in_use(held)
  claim @waives_only(legs.stages_of(held), legs.topology)

  for hop in @marked { @marks[Int(hop)] = Marks {} }
  @marked.clear()

  for id in held {
    leg = legs.at(id)
    if not leg.is_cut and not ledger.has_room(leg.hop, bandwidth) {
      @marked.push(leg.hop)
      @marks[Int(leg.hop)].is_crowded = true
    }
  }
}

pub fn Usable.rule_out(edit self, hop: Hop) {
  claim every each: Hop { @waives_room_on(each) == (old self).waives_room_on(each) }

  @marked.push(hop)
  @marks[Int(hop)].is_ruled_out = true
}

pub inline fn Usable.allows(self, ledger: Ledger, hop: Hop, bandwidth: Bandwidth) -> Bool {
  claim result
    == ((ledger.always_fits(hop, bandwidth) or @waives_room_on(hop))
      and not @marks_on(hop).is_ruled_out)

  marks = @marks[Int(hop)]
  (ledger.has_room(hop, bandwidth) | marks.is_crowded) & (not marks.is_ruled_out)
}

pub inline fn Usable.is_crowded(self, hop: Hop) -> Bool { @marks[Int(hop)].is_crowded }

// Whether it allows just the hops that have room.
pub fn Usable.goes_by_room_alone(self) -> Bool { @marked.is_empty() }
