// The packets that are crossing the backbone.
//
// Packets don't affect each other. So while the label tables stay the same, they can be moved in
// any order, and only the outcomes have to be sorted.

import ./calendar { Calendar }
import ./event { Event, EventKind }
import ./express { Express, Transit, ExpressPacket }
import ./fabric { Fabric, Trail }
import ./forwarding { Label, LabelStack }
import ./gate { Gate }
import ./paths { PathId }
import ./topology { Hop, Link, Router, Topology }

// A packet on its way along a hop, whose far end it reaches at the time `arrives`.
type Packet { number: Int, path: PathId, labels: LabelStack, hop: Hop, arrives: Duration }

// The end of a packet's journey.
type Outcome { number: Int, event: Event }

pub type Traffic {
  in_flight: Calendar<Packet> = Calendar.new(),  // Those that go hop by hop.
  express: Express = Express.new(),
  pub readonly sent: Int = 0,
  started: Int = 0,  // The packets from this number on were sent since the clock last ran.

  // By hop. An express packet is counted for its whole way at once, before or after it arrives.
  carried: List<Int>,

  outcomes: List<Outcome> = [],  // Those not reported yet, with the earliest last.
  moving: List<Packet> = [],     // This is empty between calls, and kept only for its memory.
}

pub fn Traffic.new(topology: Topology) -> Traffic {
  Traffic { carried: List.filled(2 * topology.link_count(), 0) }
}

fn Traffic.now(self) -> Duration { @in_flight.now }

// A time at which some packet reaches a router, or none if there are no packets.
pub fn Traffic.some_arrival(self) -> Duration? {
  @express.last_arrival() else @in_flight.latest(packet => packet.arrives)
}

// Returns none if packets that take this long can't go by express.
pub fn Traffic.prepare_express(edit self, transit: Duration) -> Transit? {
  @express.prepare_for(transit.micros())
}

// Sends a packet on each of these paths by express, and returns how many it sent. It stops at one
// that can't go that way, or whose gate is full.
pub fn Traffic.send_express(edit self, edit gates: [Gate], paths: [PathId]) -> Size {
  (now, first) = (@now(), @sent)
  for at, path in paths {
    if paths.get(at + 32) is some(later) { gates.prefetch(later.slot()) }

    edit gate = gates[path.slot()]
    gate.note_sent(now)
    if gate.is_full()
        or not @express.add(now.micros() + gate.transit(), first + at, path, gate.destination) {
      @sent += at
      return at
    }

    gate.count_one()
  }

  @sent += paths.size
  paths.size
}

pub fn Traffic.count_express(edit self, hop: Hop, count: Int) { @carried[Int(hop)] += count }

pub fn Traffic.most_express_due(self, time: Duration) -> Int { @express.most_due(time.micros()) }

// This includes the express packets that have been counted, even if they have yet to cross the hop.
pub fn Traffic.counted_on(self, hop: Hop) -> Int { @carried[Int(hop)] }

// The express packets in flight on the paths that match.
pub fn Traffic.find_express(self, matches: fn(PathId) -> Bool) -> List<ExpressPacket> {
  @express.find_all(matches)
}

// Whether an express packet has passed the router from which it has this long left to go. Until the
// clock runs, a packet stays on its first hop, even if that takes no time.
pub fn Traffic.has_passed(self, packet: ExpressPacket, time_left: Duration) -> Bool {
  packet.arrives - time_left <= @now() and packet.number < @started
}

// Puts the express packets of the paths that match on the hops that they have reached. They have to
// have been counted, and `trail_of` gives the way of a path's packet.
pub fn Traffic.recall(
  edit self,
  topology: Topology,
  matches: fn(PathId) -> Bool,
  trail_of: fn(PathId, Int) -> Trail,
) {
  for packet in @express.remove_all(matches) {
    trail = trail_of(packet.path, packet.number)
    (at, arrives) = @locate(topology, packet, trail)
    for (ahead, _) in trail[at..] { @carried[Int(ahead)] -= 1 }

    (hop, labels) = trail[at]
    @in_flight.add(arrives, Packet {
      number: packet.number,
      path: packet.path,
      labels,
      hop,
      arrives,
    })
  }
}

// Which hop of its trail an express packet is on, and when it gets to the end of that hop.
fn Traffic.locate(
  self,
  topology: Topology,
  packet: ExpressPacket,
  trail: Trail,
) -> (Int, Duration) {
  var at = trail.size - 1, time_left = 0s
  while at > 0 {
    before = time_left + topology.delay(trail[at].0)
    if @has_passed(packet, before) { break }
    (at, time_left) = (at - 1, before)
  }

  (at, packet.arrives - time_left)
}

// Hands a new packet to a router, which sends it on at once.
pub fn Traffic.send(
  edit self,
  topology: Topology,
  fabric: Fabric,
  path: PathId,
  source: Router,
  label: Label,
  edit events: List<Event>,
) {
  number = @sent
  @sent += 1

  var labels = LabelStack.of(label)
  hop = fabric.next_hop(source, edit labels) else panic("a path has at least one hop")
  if topology.is_up(hop.link()) {
    arrives = @now() + topology.delay(hop)
    @in_flight.add(arrives, Packet { number, path, labels, hop, arrives })
  } else {
    events.push(Event { at: @now(), path, kind: :lost(number, hop.link()) })
  }
}

// Moves the packets on. The caller then has to report on them until the same time.
pub fn Traffic.run_until(edit self, time: Duration, topology: Topology, fabric: Fabric) {
  @started = @sent
  @in_flight.advance_to(time, edit @moving)

  // Each pass takes every packet one hop. Their lookups don't depend on each other, so the cache
  // misses overlap, as they wouldn't if one packet were followed to its end.
  while not @moving.is_empty() {
    var kept = 0
    for at in 0..@moving.size {
      var packet = @moving[at]
      if packet.arrives > time {
        @in_flight.add(packet.arrives, packet)
        continue
      }

      @carried[Int(packet.hop)] += 1
      if packet.pass_router(topology, fabric) is some(kind) {
        @outcomes.push(packet.outcome(packet.arrives, kind))
      } else {
        @moving[kept] = packet
        kept += 1
      }
    }

    @moving.truncate(kept)
  }

  @sort_outcomes()
}

// Drops the packets that are on these links as they go down. Express ones have to be recalled
// first.
pub fn Traffic.lose_packets_on(edit self, links: [Link], edit events: List<Event>) {
  for packet in @in_flight.remove_where(each => links.has(each.hop.link())) {
    @outcomes.push(packet.outcome(@now(), :lost(packet.number, packet.hop.link())))
  }

  @sort_outcomes()
  @report_until(@now(), edit events)
}

fn Traffic.sort_outcomes(edit self) {
  @outcomes.sort_by(outcome => (outcome.event.at, outcome.number))
  @outcomes.reverse()
}

// Appends what has become of packets by this time, in order of time and then of number.
pub fn Traffic.report_until(edit self, time: Duration, edit events: List<Event>) {
  while @outcomes.last() is some(outcome) and outcome.event.at <= time {
    @express.deliver_before(outcome.event.at.micros(), outcome.number, edit events)
    events.push(outcome.event)
    @outcomes.pop()
  }

  @express.deliver_before(time.micros(), @sent, edit events)
}

// Takes a packet through the router at the end of its hop. Returns how its journey ended, or none
// if it's now on the next link.
fn Packet.pass_router(edit self, topology: Topology, fabric: Fabric) -> EventKind? {
  router = topology.target(@hop)
  @hop = fabric.next_hop(router, edit @labels) else return :delivered(@number, router)
  if not topology.is_up(@hop.link()) { return :lost(@number, @hop.link()) }

  @arrives += topology.delay(@hop)
  none
}

fn Packet.outcome(self, at: Duration, kind: EventKind) -> Outcome {
  Outcome { number: @number, event: Event { at, path: @path, kind } }
}
