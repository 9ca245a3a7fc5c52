// The packets that are crossing the backbone, and the simulated clock.
//
// Packets don't affect each other. So while the label tables stay the same, they can be moved in
// any order, and only the outcomes have to be sorted.

import ./calendar { Calendar }
import ./event { Event, EventKind }
import ./fabric { Fabric }
import ./forwarding { Label, LabelStack }
import ./label_path { PathId }
import ./topology { Hop, Link, Router, Topology }

// A packet on its way along a hop, whose far end it reaches at the time `arrives`.
type Packet { number: Int, path: PathId, labels: LabelStack, hop: Hop, arrives: Duration }

// The end of a packet's journey.
type Outcome { number: Int, event: Event }

pub type Traffic {
  in_flight: Calendar<Packet> = Calendar.new(),
  sent: Int = 0,
  carried: List<Int>,  // By hop.

  // These are empty between calls, and kept only for their memory.
  moving: List<Packet> = [],
  outcomes: List<Outcome> = [],
}

pub fn Traffic.new(topology: Topology) -> Traffic {
  Traffic { carried: List.filled(2 * topology.link_count(), 0) }
}

pub fn Traffic.now(self) -> Duration { @in_flight.now }

pub fn Traffic.carried_by(self, hop: Hop) -> Int { @carried[Int(hop)] }

// When every packet will have finished the hop that it's on, or none if there are no packets.
pub fn Traffic.last_arrival(self) -> Duration? { @in_flight.latest(packet => packet.arrives) }

// Hands a new packet to a router, which sends it on at once. Returns the packet's number.
pub fn Traffic.send(
  edit self,
  topology: Topology,
  fabric: Fabric,
  path: PathId,
  source: Router,
  label: Label,
  edit events: List<Event>,
) -> Int {
  number = @sent
  @sent += 1

  var labels = LabelStack.of(label)
  hop = fabric.next_hop(source, edit labels) else panic("a path has at least one hop")
  if topology.is_up(hop.link()) {
    arrives = @now() + topology.delay(hop)
    @in_flight.add(arrives, Packet { number, path, labels, hop, arrives })
  } else {
    events.push(Event { at: @now(), path, kind: :lost(number, hop.link()) })
  }

  number
}

// Moves the clock and the packets on, and appends what became of them, in order of time.
pub fn Traffic.run_until(
  edit self,
  time: Duration,
  topology: Topology,
  fabric: Fabric,
  edit events: List<Event>,
) {
  @in_flight.advance_to(time, edit @moving)

  // Each pass takes every packet one hop. Their lookups don't depend on each other, so the cache
  // misses overlap, as they wouldn't if one packet were followed to its end.
  while not @moving.is_empty() {
    var kept = 0
    for at in 0..@moving.size {
      var packet = @moving[at]
      if packet.arrives > time {
        @in_flight.add(packet.arrives, packet)
        continue
      }

      @carried[Int(packet.hop)] += 1
      if packet.pass_router(topology, fabric) is some(kind) {
        @outcomes.push(packet.outcome(packet.arrives, kind))
      } else {
        @moving[kept] = packet
        kept += 1
      }
    }

    @moving.truncate(kept)
  }

  @report_outcomes(edit events)
}

// Drops the packets that are on these links as they go down.
pub fn Traffic.lose_packets_on(edit self, links: [Link], edit events: List<Event>) {
  for packet in @in_flight.remove_where(each => links.has(each.hop.link())) {
    @outcomes.push(packet.outcome(@now(), :lost(packet.number, packet.hop.link())))
  }

  @report_outcomes(edit events)
}

fn Traffic.report_outcomes(edit self, edit events: List<Event>) {
  @outcomes.sort_by(outcome => (outcome.event.at, outcome.number))
  for outcome in @outcomes { events.push(outcome.event) }
  @outcomes.clear()
}

// Takes a packet through the router at the end of its hop. Returns how its journey ended, or none
// if it's now on the next link.
fn Packet.pass_router(edit self, topology: Topology, fabric: Fabric) -> EventKind? {
  router = topology.target(@hop)
  @hop = fabric.next_hop(router, edit @labels) else return :delivered(@number, router)
  if not topology.is_up(@hop.link()) { return :lost(@number, @hop.link()) }

  @arrives += topology.delay(@hop)
  none
}

fn Packet.outcome(self, at: Duration, kind: EventKind) -> Outcome {
  Outcome { number: @number, event: Event { at, path: @path, kind } }
}
